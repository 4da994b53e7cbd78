// What makes a plan fit to offer. The search only proposes legs. Here they're driven again, a grade
// at a time and in plain code, and only `approve` can make them a Plan.
import parallel
import ./heat { Run, run_from, run_of }
import ./physics { Brake, Slope, Trip }
import ./route { Minutes, Stretch }
import ./truck { Kmh, Truck }

// How to drive one stretch, and how long to wait at its end.
pub data Leg { kmh: Kmh, gear: Size, stop_minutes: Minutes = 0 }

// One axle's temperature at one point, in one condition.
pub data Reading {
  stretch: Size,
  meters: Int,      // from the start of the route
  is_parked: Bool,  // in the pullout at the stretch's end
  brake_c: F64,
  emergency_c: F64,  // what an emergency stop here would bring it to
}

// The worst of one brake's readings in a stretch, or in the stop at its end.
pub data Tally { thinnest: Reading, peak_c: F64, end_c: F64 }

// A leg has a `parked` tally if it ends with a stop.
pub data Tallies { driving: Tally, parked: Tally? }

// The speed is 0 for a truck at rest.
pub type Speed = Int where 0 <= it <= 300

pub spec fn Leg.end_kmh(self) -> Speed {
  if @stop_minutes > 0 { 0 } else { @kmh }
}

// How one brake stands at some point on the route.
pub data State { celsius: F64, kmh: Speed, meters: Int }

// One axle's way along the route, in one condition. Each reading is checked and tallied as it's
// taken, and none is kept.
pub data Trace { state: State, tallies: List<Tallies> = [], is_safe: Bool = true }

// There's a trace for each axle in the first condition, then in the second, and so on.
pub type Plan {
  pub readonly trip: Trip,
  pub readonly legs: List<Leg>,
  pub readonly traces: List<Trace>,
}
  claim @legs.size == @trip.route.stretches.size

  // The truck stops only at a listed pullout, and for no longer than that allows.
  claim every at, leg in @legs {
    if leg.stop_minutes > 0 {
      @trip.route.stretches[at].pullout is some(pullout) and leg.stop_minutes <= pullout.max_minutes
    }
  }

  // The road and the gear both allow each speed.
  claim every at, leg in @legs {
    @trip.route.stretches[at].min_kmh <= leg.kmh <= @trip.route.stretches[at].max_kmh
      and leg.gear < @trip.truck.gears.size
      and @trip.truck.gears[leg.gear].low_kmh <= leg.kmh <= @trip.truck.gears[leg.gear].high_kmh
  }

  // Every axle, in every condition, is under the limit at every reading, and an emergency stop
  // there leaves more than the margin.
  claim keeps_margin(@trip, @legs)

  // Each brake has its own trace, which has the worst of its readings on each leg.
  claim @traces.size == @trip.truck.conditions.size * @trip.truck.axles.size
  claim every number, trace in @traces {
    trace.sums_up(@trip, @trip.numbered_brake(number), @legs, @legs.size)
  }

pub spec fn keeps_margin(trip: Trip, legs: [Leg]) -> Bool {
  require legs.size <= trip.route.stretches.size

  every state in trip.truck.conditions {
    every axle in trip.truck.axles {
      is_safe_for(trip, trip.brake_of(state, axle), legs, legs.size)
    }
  }
}

// The brake is safe on the first `count` legs.
spec fn is_safe_for(trip: Trip, brake: Brake, legs: [Leg], count: Int) -> Bool {
  require count <= legs.size <= trip.route.stretches.size

  every at in 0..count { run_of(trip, brake, legs, at).is_safe() }
}

// The trace has true tallies for the first `count` legs.
pub spec fn Trace.sums_up(self, trip: Trip, brake: Brake, legs: [Leg], count: Int) -> Bool {
  require count <= legs.size <= trip.route.stretches.size

  @tallies.size == count
    and every at, tallies in @tallies { tallies.sum_up(run_of(trip, brake, legs, at), at) }
}

pub spec fn Tallies.sum_up(self, run: Run, stretch: Int) -> Bool {
  opaque

  @driving.sums_up_drive(run, stretch, run.stretch.grades.size)
    and (@parked is not none) == (run.leg.stop_minutes > 0)
    and if @parked is some(tally) { tally.sums_up_stop(run) }
}

// No reading up to the end of this many grades is worse than the tally, and each of the tally's
// figures is from one of them.
pub spec fn Tally.sums_up_drive(self, run: Run, stretch: Int, count: Int) -> Bool {
  require 0 <= count <= run.stretch.grades.size

  (every done in 0..=count {
    @peak_c >= run.moving_c(done) and @thinnest.emergency_c >= run.emergency_c(done)
  })
    and (any done in 0..=count { @peak_c == run.moving_c(done) })
    and (any done in 0..=count { @thinnest.is_taken_on(run, done) })
    and @thinnest.stretch == stretch
    and @end_c == run.moving_c(count)
}

pub spec fn Tally.sums_up_stop(self, run: Run) -> Bool {
  at_rest = run.brake.stop_heat(0)
  @peak_c == max(run.pulled_in_c(), run.end_c())
    and @thinnest.emergency_c == max(run.pulled_in_c() + at_rest, run.end_c() + at_rest)
    and @end_c == run.end_c()
}

// This is the run's reading after that many grades.
pub spec fn Reading.is_taken_on(self, run: Run, done: Int) -> Bool {
  require 0 <= done <= run.stretch.grades.size

  @meters == run.meters(done)
    and identical(@brake_c, run.moving_c(done))
    and identical(@emergency_c, run.emergency_c(done))
}

// Returns none if the legs break any rule.
pub fn approve(trip: Trip, legs: [Leg]) -> Plan? {
  claim if result is some(plan) { plan.legs == legs and identical(plan.trip, trip) }

  // Legs that keep the rules are never refused.
  claim if result is none {
    legs.size != trip.route.stretches.size
      or (any at, leg in legs { not leg.is_allowed(trip.truck, trip.route.stretches[at]) })
      or not keeps_margin(trip, legs)
  }

  if legs.size != trip.route.stretches.size { return none }
  for at, leg in legs {
    if not leg.is_allowed(trip.truck, trip.route.stretches[at]) { return none }
  }

  traces = drive(trip, legs)
  proof numbers_cover_the_brakes(trip, legs)
  if not traces.all(trace => trace.is_safe) { return none }
  Plan { trip, legs: copy legs, traces }
}

proof fn numbers_cover_the_brakes(trip: Trip, legs: [Leg]) {
  require legs.size <= trip.route.stretches.size
  claim keeps_margin(trip, legs)
    == every number in 0..trip.truck.conditions.size * trip.truck.axles.size {
      is_safe_for(trip, trip.numbered_brake(number), legs, legs.size)
    }

  axles = trip.truck.axles
  prove every row, state in trip.truck.conditions {
    every column, axle in axles {
      0 <= row * axles.size + column < trip.truck.conditions.size * axles.size
        and identical(trip.brake_of(state, axle), trip.numbered_brake(row * axles.size + column))
    }
  }
}

fn Leg.is_allowed(self, rig: Truck, stretch: Stretch) -> Bool {
  gear = rig.gears.get(@gear) else return false
  stretch.min_kmh <= @kmh <= stretch.max_kmh
    and gear.low_kmh <= @kmh <= gear.high_kmh
    and @stop_minutes <= (stretch.pullout?.max_minutes else 0)
}

// How far under the limit the brakes would be after an emergency stop.
pub fn Reading.margin(self, rig: Truck) -> F64 { rig.limit_c - @emergency_c }

fn Reading.passes(self, rig: Truck) -> Bool {
  @margin(rig) > rig.margin_c and @brake_c < rig.limit_c
}

// Returns a trace for each of `trip.brakes()`. The legs may cover just the first part of the route.
pub fn drive(trip: Trip, legs: [Leg]) -> List<Trace> {
  require legs.size <= trip.route.stretches.size
  claim result.size == trip.truck.conditions.size * trip.truck.axles.size
  claim every number, trace in result {
    trace.is_safe == is_safe_for(trip, trip.numbered_brake(number), legs, legs.size)
  }

  claim every number, trace in result {
    if trace.is_safe {
      trace.sums_up(trip, trip.numbered_brake(number), legs, legs.size)
    }
  }

  road = List.filled_by(legs.size, at => trip.slopes(trip.route.stretches[at]))
  parallel.map(trip.brakes(), brake => trace_for(trip, road, legs, brake))
}

pub spec fn are_slopes_of(trip: Trip, stretch: Stretch, slopes: [Slope]) -> Bool {
  slopes.size == stretch.grades.size
    and every at, grade in stretch.grades { identical(slopes[at], trip.slope(grade)) }
}

fn trace_for(trip: Trip, road: [List<Slope>], legs: [Leg], brake: Brake) -> Trace {
  require road.size == legs.size <= trip.route.stretches.size
  proved require every at, slopes in road { are_slopes_of(trip, trip.route.stretches[at], slopes) }
  claim result.is_safe == is_safe_for(trip, brake, legs, legs.size)
  claim if result.is_safe { result.sums_up(trip, brake, legs, legs.size) }

  var trace = Trace { state: State { celsius: trip.route.start_c, kmh: 0, meters: 0 } }
  trace.tallies.reserve_exact(legs.size)
  for at, leg in legs {
    invariant trace.is_safe == is_safe_for(trip, brake, legs, at)
    invariant if trace.is_safe { trace.sums_up(trip, brake, legs, at) }
    invariant if at == 0 {
      identical(trace.state, State { celsius: trip.route.start_c, kmh: 0, meters: 0 })
    } else {
      trace.state.is_end_of(run_of(trip, brake, legs, at - 1))
    }

    prove identical(
      run_from(trip, brake, trip.route.stretches[at], leg, trace.state),
      run_of(trip, brake, legs, at),
    )
    trace.follow(trip, brake, at, road[at], leg)
  }

  trace
}

spec fn State.is_on(self, run: Run, done: Int) -> Bool {
  require 0 <= done <= run.stretch.grades.size

  identical(@celsius, run.moving_c(done)) and @kmh == run.leg.kmh and @meters == run.meters(done)
}

spec fn State.is_end_of(self, run: Run) -> Bool {
  identical(@celsius, run.end_c())
    and @kmh == run.leg.end_kmh()
    and @meters == run.meters(run.stretch.grades.size)
}

// Takes a reading as the stretch begins, at the end of each grade, and at both ends of its stop.
// No point between two readings is hotter than both.
pub fn Trace.follow(edit self, trip: Trip, brake: Brake, stretch: Size, slopes: [Slope], leg: Leg) {
  require slopes.size > 0, stretch < trip.route.stretches.size
  proved require are_slopes_of(trip, trip.route.stretches[stretch], slopes)
  spec run = run_from(trip, brake, trip.route.stretches[stretch], leg, old @state)
  claim @state.is_end_of(run)
  claim @is_safe == (old @is_safe and run.is_safe())
  claim @tallies.size == old @tallies.size + 1
  claim every at, tallies in old @tallies { identical(@tallies[at], tallies) }
  claim if @is_safe { @tallies[old @tallies.size].sum_up(run, stretch) }

  driving = @drive_through(trip, brake, stretch, slopes, leg)
  parked = if leg.stop_minutes > 0 {
    @pull_in(trip.truck, brake, stretch, leg.stop_minutes, proof_only(run))
  } else {
    none
  }

  @tallies.push(Tallies { driving, parked })
}

fn Trace.drive_through(
  edit self,
  trip: Trip,
  brake: Brake,
  stretch: Size,
  slopes: [Slope],
  leg: Leg,
) -> Tally {
  require slopes.size > 0, stretch < trip.route.stretches.size
  proved require are_slopes_of(trip, trip.route.stretches[stretch], slopes)
  spec run = run_from(trip, brake, trip.route.stretches[stretch], leg, old @state)
  claim @state.is_on(run, slopes.size)
  claim @is_safe == (old @is_safe and run.is_safe_until(slopes.size))
  claim if @is_safe { result.sums_up_drive(run, stretch, slopes.size) }

  @state.celsius += brake.slowing_heat(@state.kmh, leg.kmh)
  @state.kmh = leg.kmh
  var tally = Tally(@take_reading(trip.truck, brake, stretch))

  pace = trip.pace(leg.kmh, trip.truck.gears[leg.gear])
  var meters = slopes[0].meters, cooling = brake.cooling(leg.kmh, meters)
  for at, slope in slopes {
    invariant identical(cooling, brake.cooling(leg.kmh, meters))
    invariant @state.is_on(run, at)
    invariant @is_safe == (old @is_safe and run.is_safe_until(at))
    invariant if @is_safe { tally.sums_up_drive(run, stretch, at) }

    if slope.meters != meters {
      (meters, cooling) = (slope.meters, brake.cooling(leg.kmh, slope.meters))
    }

    @state.celsius = brake.driving(slope, pace, cooling).on(@state.celsius)
    @state.meters += slope.meters
    prove @state.is_on(run, at + 1)
    reading = @take_reading(trip.truck, brake, stretch)
    proof if @is_safe { one_more_grade(tally, reading, run, stretch, at) }
    tally = tally.including(reading)
  }

  tally
}

proof fn one_more_grade(tally: Tally, reading: Reading, run: Run, stretch: Int, done: Int) {
  require 0 <= done < run.stretch.grades.size, tally.sums_up_drive(run, stretch, done)
  require reading.is_taken_on(run, done + 1), reading.stretch == stretch
  require reading.passes(run.trip.truck)
  claim tally.including(reading).sums_up_drive(run, stretch, done + 1)
}

fn Trace.pull_in(
  edit self,
  rig: Truck,
  brake: Brake,
  stretch: Size,
  minutes: Minutes,
  run: ProofOnly<Run>,
) -> Tally {
  proved require identical(run.trip.truck, rig),
    identical(run.brake, brake),
    run.leg.stop_minutes == minutes,
    minutes > 0
  proved require @state.is_on(run, run.stretch.grades.size)
  claim @state.is_end_of(run)
  claim @is_safe
    == (old @is_safe and run.has_room(run.pulled_in_c(), 0) and run.has_room(run.end_c(), 0))
  claim if @is_safe { result.sums_up_stop(run) }

  @state.celsius += brake.stop_heat(@state.kmh)
  @state.kmh = 0
  tally = Tally(@take_reading(rig, brake, stretch))
  @state.celsius = brake.parked(minutes).on(@state.celsius)
  tally.including(@take_reading(rig, brake, stretch))
}

inline fn Trace.take_reading(edit self, rig: Truck, brake: Brake, stretch: Size) -> Reading {
  State { celsius, kmh, meters } = @state
  emergency_c = celsius + brake.stop_heat(kmh)
  reading = Reading { stretch, meters, is_parked: kmh == 0, brake_c: celsius, emergency_c }
  if not reading.passes(rig) { @is_safe = false }
  reading
}

fn Tally.new(first: Reading) -> Tally {
  Tally { thinnest: first, peak_c: first.brake_c, end_c: first.brake_c }
}

inline fn Tally.including(self, reading: Reading) -> Tally {
  Tally {
    thinnest: if reading.emergency_c > @thinnest.emergency_c { reading } else { @thinnest },
    peak_c: if reading.brake_c > @peak_c { reading.brake_c } else { @peak_c },
    end_c: reading.brake_c,
  }
}

// Times are whole milliseconds, so that they add up the same in any order.
pub fn driving_ms(stretch: Stretch, kmh: Kmh) -> Int { (stretch.meters() * 3600).ceil_div(kmh) }

pub fn waiting_ms(minutes: Minutes) -> Int { minutes * 60_000 }

pub fn Plan.ms(self) -> Int {
  var total = 0
  for at, leg in @legs {
    total += driving_ms(@trip.route.stretches[at], leg.kmh) + waiting_ms(leg.stop_minutes)
  }

  total
}
