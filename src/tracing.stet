// Drives some orders a grade at a time and in plain code, to take the readings that `heat` defines.
import parallel
import ./heat { Run, is_safe_for, run_from, run_of, set_off_c }
import ./physics { Brake, Slope, brakes_of, numbered_brake, pace_of, slope_of, slopes_of }
import ./plan { Leg, Orders }
import ./route { Minutes, Stretch }
import ./trip { Trip }
import ./truck { Speed, Truck }

// One axle's temperature at one point, in one condition.
pub data Reading {
  leg_number: Size,
  meters: Int,  // from the start of the route
  brake_c: F64,
  emergency_c: F64,  // what an emergency stop here would bring it to
}

// The worst of one brake's readings in a stretch, or in a wait.
pub data Tally { thinnest: Reading, peak_c: F64, end_c: F64 }

// `head` and `foot` are the drive's first and last readings. A leg has a `parked` tally if it ends
// with a stop.
pub data Tallies { driving: Tally, head: Reading, foot: Reading, parked: Tally? = none }

// How one brake stands at some point on the route.
pub data State { celsius: F64, kmh: Speed, meters: Int }

// One axle's way along the route, in one condition. Each reading is checked and tallied as it's
// taken, and none is kept.
pub data Trace {
  state: State,
  opening: Tally? = none,
  tallies: List<Tallies> = [],
  is_safe: Bool = true,
}

// The wait before the first leg, the drive through a leg's stretch, or the stop at its end.
pub type Phase = opening | drive | stop

// Returns none for a wait that wasn't made. The opening wait goes with the first leg.
pub fn Trace.tally(self, leg_number: Size, phase: Phase) -> Tally? {
  require leg_number < @tallies.size

  match phase {
    :opening => @opening
    :drive => @tallies[leg_number].driving
    :stop => @tallies[leg_number].parked
  }
}

// The trace has true tallies for any opening wait, and for the first `count` legs.
pub spec fn Trace.sums_up(self, trip: Trip, brake: Brake, orders: Orders, count: Int) -> Bool {
  require count <= orders.legs.size <= trip.ahead().size

  @sums_up_opening(brake, orders.opening)
    and @tallies.size == count
    and every at, tallies in @tallies { tallies.sum_up(run_of(trip, brake, orders, at), at) }
}

pub spec fn Trace.sums_up_opening(self, brake: Brake, minutes: Minutes) -> Bool {
  (@opening is not none) == (minutes > 0)
    and if @opening is some(tally) {
      tally.has_numbers() and tally.sums_up_wait(brake, brake.start_c, set_off_c(brake, minutes))
    }
}

pub spec fn Tallies.sum_up(self, run: Run, leg_number: Int) -> Bool {
  opaque

  claim if result {
    @driving.has_numbers() and if @parked is some(tally) { tally.has_numbers() }
  }

  @driving.sums_up_drive(run, leg_number, run.stretch.grades.size)
    and @has_ends_of(run, leg_number)
    and (@parked is not none) == (run.leg.stop_minutes > 0)
    and if @parked is some(tally) { tally.sums_up_stop(run) }
}

pub spec fn Tallies.has_ends_of(self, run: Run, leg_number: Int) -> Bool {
  @head.is_taken_on(run, 0)
    and @foot.is_taken_on(run, run.stretch.grades.size)
    and @head.leg_number == leg_number
    and @foot.leg_number == leg_number
}

// No reading up to the end of this many grades is worse than the tally, and each of the tally's
// figures is from one of them.
pub spec fn Tally.sums_up_drive(self, run: Run, leg_number: Int, count: Int) -> Bool {
  require 0 <= count <= run.stretch.grades.size

  (every done in 0..=count {
    @peak_c >= run.moving_c(done) and @thinnest.emergency_c >= run.emergency_c(done)
  })
    and (any done in 0..=count { @peak_c == run.moving_c(done) })
    and (any done in 0..=count { @thinnest.is_taken_on(run, done) })
    and @thinnest.leg_number == leg_number
    and @end_c == run.moving_c(count)
}

pub spec fn Tally.sums_up_stop(self, run: Run) -> Bool {
  @sums_up_wait(run.brake, run.pulled_in_c(), run.end_c())
}

pub spec fn Tally.sums_up_wait(self, brake: Brake, first_c: F64, last_c: F64) -> Bool {
  at_rest = brake.stop_heat(0)
  @peak_c == max(first_c, last_c)
    and @thinnest.emergency_c == max(first_c + at_rest, last_c + at_rest)
    and @end_c == last_c
}

// A NaN is neither hotter nor cooler than anything, so it would slip past a comparison.
pub spec fn Tally.has_numbers(self) -> Bool {
  not (@peak_c.is_nan() or @end_c.is_nan() or @thinnest.emergency_c.is_nan())
}

// This is the run's reading after that many grades.
pub spec fn Reading.is_taken_on(self, run: Run, done: Int) -> Bool {
  require 0 <= done <= run.stretch.grades.size

  @meters == run.meters(done)
    and identical(@brake_c, run.moving_c(done))
    and identical(@emergency_c, run.emergency_c(done))
}

// How far under the limit the brakes would be after an emergency stop.
pub fn Reading.margin(self, rig: Truck) -> F64 { rig.limit_c - @emergency_c }

fn Reading.passes(self, rig: Truck) -> Bool {
  @margin(rig) > rig.margin_c and @brake_c < rig.limit_c
}

// Returns a trace for each of `brakes_of(trip)`. The legs may cover just the first part of the
// route.
pub fn drive(trip: Trip, orders: Orders) -> List<Trace> {
  require orders.legs.size <= trip.ahead().size
  claim result.size == trip.truck.conditions.size * trip.truck.axles.size
  claim every trace in result { trace.tallies.size == orders.legs.size }
  claim every number, trace in result {
    trace.is_safe == is_safe_for(trip, numbered_brake(trip, number), orders, orders.legs.size)
  }

  claim every number, trace in result {
    if trace.is_safe {
      trace.sums_up(trip, numbered_brake(trip, number), orders, orders.legs.size)
    }
  }

  road = List.filled_by(orders.legs.size, at => slopes_of(trip, trip.ahead()[at]))
  parallel.map(brakes_of(trip), brake => trace_for(trip, road, orders, brake))
}

pub spec fn are_slopes_of(trip: Trip, stretch: Stretch, slopes: [Slope]) -> Bool {
  slopes.size == stretch.grades.size
    and every at, grade in stretch.grades { identical(slopes[at], slope_of(trip, grade)) }
}

fn trace_for(trip: Trip, road: [List<Slope>], orders: Orders, brake: Brake) -> Trace {
  require road.size == orders.legs.size <= trip.ahead().size
  proved require every at, slopes in road { are_slopes_of(trip, trip.ahead()[at], slopes) }
  claim result.tallies.size == orders.legs.size
  claim result.is_safe == is_safe_for(trip, brake, orders, orders.legs.size)
  claim if result.is_safe { result.sums_up(trip, brake, orders, orders.legs.size) }

  var trace = Trace { state: State { celsius: brake.start_c, kmh: 0, meters: trip.start_meters() } }
  if orders.opening > 0 {
    trace.opening = trace.wait(trip.truck, brake, 0, orders.opening)
  }

  trace.tallies.reserve_exact(orders.legs.size)
  for at, leg in orders.legs {
    // The trace is right about the legs so far, and stands where the last of them ended.
    invariant trace.is_safe == is_safe_for(trip, brake, orders, at)
    invariant if trace.is_safe { trace.sums_up(trip, brake, orders, at) }
    invariant if at == 0 {
      identical(trace.state.celsius, set_off_c(brake, orders.opening))
        and trace.state.kmh == 0
        and trace.state.meters == trip.meters_behind()
    } else {
      trace.state.is_end_of(run_of(trip, brake, orders, at - 1))
    }

    prove identical(
      run_from(trip, brake, trip.ahead()[at], leg, trace.state),
      run_of(trip, brake, orders, at),
    )
    trace.follow(trip, brake, at, road[at], leg)
  }

  trace
}

spec fn State.is_on(self, run: Run, done: Int) -> Bool {
  require 0 <= done <= run.stretch.grades.size

  identical(@celsius, run.moving_c(done)) and @kmh == run.leg.kmh and @meters == run.meters(done)
}

spec fn State.is_end_of(self, run: Run) -> Bool {
  identical(@celsius, run.end_c())
    and @kmh == run.end_kmh()
    and @meters == run.meters(run.stretch.grades.size)
}

// Takes a reading as the stretch begins, at the end of each grade, and at both ends of its stop.
// No point between two readings is hotter than both.
fn Trace.follow(edit self, trip: Trip, brake: Brake, leg_number: Size, slopes: [Slope], leg: Leg) {
  require slopes.size > 0, leg_number < trip.ahead().size
  proved require are_slopes_of(trip, trip.ahead()[leg_number], slopes)
  spec run = run_from(trip, brake, trip.ahead()[leg_number], leg, old @state)
  claim @state.is_end_of(run)
  claim @is_safe == (old @is_safe and run.is_safe())
  claim @tallies.size == old @tallies.size + 1
  claim every at, tallies in old @tallies { identical(@tallies[at], tallies) }
  claim if @is_safe { @tallies[old @tallies.size].sum_up(run, leg_number) }

  driven = @drive_through(trip, brake, leg_number, slopes, leg)
  parked = if leg.stop_minutes > 0 {
    @pull_in(trip.truck, brake, leg_number, leg.stop_minutes, proof_only(run))
  } else {
    none
  }

  @tallies.push(Tallies { ..driven, parked })
}

fn Trace.drive_through(
  edit self,
  trip: Trip,
  brake: Brake,
  leg_number: Size,
  slopes: [Slope],
  leg: Leg,
) -> Tallies {
  require slopes.size > 0, leg_number < trip.ahead().size
  proved require are_slopes_of(trip, trip.ahead()[leg_number], slopes)
  spec run = run_from(trip, brake, trip.ahead()[leg_number], leg, old @state)
  claim @state.is_on(run, slopes.size)
  claim @is_safe == (old @is_safe and run.is_safe_until(slopes.size))
  claim if @is_safe { result.driving.sums_up_drive(run, leg_number, slopes.size) }
  claim result.has_ends_of(run, leg_number)

  @state.celsius += brake.slowing_heat(@state.kmh, leg.kmh)
  @state.kmh = leg.kmh
  head = @take_reading(trip.truck, brake, leg_number)
  var tally = Tally(head), reading = head

  pace = pace_of(trip, leg.kmh, trip.truck.gears[leg.gear])
  var meters = slopes[0].meters, cooling = brake.cooling(leg.kmh, meters)
  for at, slope in slopes {
    invariant identical(cooling, brake.cooling(leg.kmh, meters))
    invariant @state.is_on(run, at)
    invariant @is_safe == (old @is_safe and run.is_safe_until(at))
    invariant if @is_safe { tally.sums_up_drive(run, leg_number, at) }

    if slope.meters != meters {
      (meters, cooling) = (slope.meters, brake.cooling(leg.kmh, slope.meters))
    }

    @state.celsius = brake.driving(slope, pace, cooling).on(@state.celsius)
    @state.meters += slope.meters
    prove @state.is_on(run, at + 1)
    reading = @take_reading(trip.truck, brake, leg_number)
    proof if @is_safe { one_more_grade(tally, reading, run, leg_number, at) }
    tally = tally.including(reading)
  }

  Tallies { driving: tally, head, foot: reading }
}

proof fn one_more_grade(tally: Tally, reading: Reading, run: Run, leg_number: Int, done: Int) {
  require 0 <= done < run.stretch.grades.size, tally.sums_up_drive(run, leg_number, done)
  require reading.is_taken_on(run, done + 1), reading.leg_number == leg_number
  require reading.passes(run.trip.truck)
  claim tally.including(reading).sums_up_drive(run, leg_number, done + 1)
}

fn Trace.pull_in(
  edit self,
  rig: Truck,
  brake: Brake,
  leg_number: Size,
  minutes: Minutes,
  run: ProofOnly<Run>,
) -> Tally {
  proved require identical(run.trip.truck, rig),
    identical(run.brake, brake),
    run.leg.stop_minutes == minutes,
    minutes > 0
  proved require @state.is_on(run, run.stretch.grades.size)
  claim @state.is_end_of(run)
  claim @is_safe
    == (old @is_safe and run.has_room(run.pulled_in_c(), 0) and run.has_room(run.end_c(), 0))
  claim if @is_safe { result.sums_up_stop(run) }

  @state.celsius += brake.stop_heat(@state.kmh)
  @state.kmh = 0
  @wait(rig, brake, leg_number, minutes)
}

fn Trace.wait(edit self, rig: Truck, brake: Brake, leg_number: Size, minutes: Minutes) -> Tally {
  tally = Tally(@take_reading(rig, brake, leg_number))
  @state.celsius = brake.parked(minutes).on(@state.celsius)
  tally.including(@take_reading(rig, brake, leg_number))
}

inline fn Trace.take_reading(edit self, rig: Truck, brake: Brake, leg_number: Size) -> Reading {
  State { celsius, kmh, meters } = @state
  emergency_c = celsius + brake.stop_heat(kmh)
  reading = Reading { leg_number, meters, brake_c: celsius, emergency_c }
  if not reading.passes(rig) { @is_safe = false }
  reading
}

fn Tally.new(first: Reading) -> Tally {
  Tally { thinnest: first, peak_c: first.brake_c, end_c: first.brake_c }
}

inline fn Tally.including(self, reading: Reading) -> Tally {
  Tally {
    thinnest: if reading.emergency_c > @thinnest.emergency_c { reading } else { @thinnest },
    peak_c: if reading.brake_c > @peak_c { reading.brake_c } else { @peak_c },
    end_c: reading.brake_c,
  }
}
