// What makes a plan fit to offer. The search only proposes legs. Here they're driven again, a grade
// at a time and in plain code, and only `approve` can make them a Plan.
import parallel
import ./physics { Brake, Slope, Trip }
import ./route { Minutes, Stretch }
import ./truck { Kmh, Truck }

// How to drive one stretch, and how long to wait at its end.
pub data Leg { kmh: Kmh, gear: Size, stop_minutes: Minutes = 0 }

// One axle's temperature at one point, in one condition.
pub data Reading {
  stretch: Size,
  meters: Int,      // from the start of the route
  is_parked: Bool,  // in the pullout at the stretch's end
  brake_c: F64,
  emergency_c: F64,  // what an emergency stop here would bring it to
}

// The worst of one brake's readings in a stretch, or in the stop at its end.
pub data Tally { thinnest: Reading, peak_c: F64, end_c: F64 }

// How one brake stands at some point on the route. The speed is 0 for a truck at rest.
pub data State { celsius: F64, kmh: Int, meters: Int }

// One axle's way along the route, in one condition. Each reading is checked and tallied as it's
// taken, so only proofs need the readings themselves.
pub data Trace {
  state: State,
  tallies: List<Tally> = [],
  is_safe: Bool = true,
  readings: ProofOnly<List<Reading>> = proof_only([]),
}

// There's a trace for each axle in the first condition, then in the second, and so on.
pub type Plan {
  pub readonly trip: Trip,
  pub readonly legs: List<Leg>,
  pub readonly traces: List<Trace>,
}
  claim @legs.size == @trip.route.stretches.size

  // The truck stops only at a listed pullout, and for no longer than that allows.
  claim every at, leg in @legs {
    if leg.stop_minutes > 0 {
      @trip.route.stretches[at].pullout is some(pullout) and leg.stop_minutes <= pullout.max_minutes
    }
  }

  // The road and the gear both allow each speed.
  claim every at, leg in @legs {
    @trip.route.stretches[at].min_kmh <= leg.kmh <= @trip.route.stretches[at].max_kmh
      and leg.gear < @trip.truck.gears.size
      and @trip.truck.gears[leg.gear].low_kmh <= leg.kmh <= @trip.truck.gears[leg.gear].high_kmh
  }

  // No condition, axle, grade or stop is left out.
  claim @traces.size == @trip.truck.conditions.size * @trip.truck.axles.size
  claim every trace in @traces {
    trace.readings.size == reading_count(@trip.route.stretches, @legs)
  }

  // An emergency stop always leaves more than the margin.
  claim every trace in @traces {
    every reading in trace.readings {
      @trip.truck.limit_c - reading.emergency_c > @trip.truck.margin_c
    }
  }

  // The brakes never reach the limit, with or without that stop.
  claim every trace in @traces {
    every reading in trace.readings {
      reading.brake_c < @trip.truck.limit_c and reading.emergency_c < @trip.truck.limit_c
    }
  }

spec fn reading_count(stretches: [Stretch], legs: [Leg]) -> Int {
  last = legs.last() else return 0
  stretch = stretches.get(legs.size - 1) else return 0
  reading_count(stretches, legs[..legs.size - 1])
    + 1
    + stretch.grades.size
    + 2 * min(last.stop_minutes, 1)
}

// Returns none if the legs break any rule.
pub fn approve(trip: Trip, legs: [Leg]) -> Plan? {
  claim if result is some(plan) { plan.legs == legs and identical(plan.trip, trip) }

  if legs.size != trip.route.stretches.size { return none }
  for at, leg in legs {
    if not leg.is_allowed(trip.truck, trip.route.stretches[at]) { return none }
  }

  traces = drive(trip, legs)
  if not traces.all(trace => trace.is_safe) { return none }
  Plan { trip, legs: copy legs, traces }
}

fn Leg.is_allowed(self, rig: Truck, stretch: Stretch) -> Bool {
  gear = rig.gears.get(@gear) else return false
  stretch.min_kmh <= @kmh <= stretch.max_kmh
    and gear.low_kmh <= @kmh <= gear.high_kmh
    and @stop_minutes <= (stretch.pullout?.max_minutes else 0)
}

// How far under the limit the brakes would be after an emergency stop.
pub fn Reading.margin(self, rig: Truck) -> F64 { rig.limit_c - @emergency_c }

fn Reading.passes(self, rig: Truck) -> Bool {
  @margin(rig) > rig.margin_c and @brake_c < rig.limit_c
}

// A trace is only marked safe if all of its readings pass.
spec fn is_honest(trace: Trace, rig: Truck) -> Bool {
  if trace.is_safe {
    every reading in trace.readings { reading.passes(rig) }
  }
}

// Returns a trace for each of `trip.brakes()`. The legs may cover just the first part of the route.
pub fn drive(trip: Trip, legs: [Leg]) -> List<Trace> {
  require legs.size <= trip.route.stretches.size
  claim result.size == trip.truck.conditions.size * trip.truck.axles.size
  claim every trace in result {
    trace.readings.size == reading_count(trip.route.stretches, legs)
  }

  claim every trace in result { is_honest(trace, trip.truck) }

  road = List.filled_by(legs.size, at => trip.slopes(trip.route.stretches[at]))
  parallel.map(trip.brakes(), brake => trace_for(trip, road, legs, brake))
}

fn trace_for(trip: Trip, road: [List<Slope>], legs: [Leg], brake: Brake) -> Trace {
  require road.size == legs.size <= trip.route.stretches.size
  proved require every at, slopes in road { slopes.size == trip.route.stretches[at].grades.size }
  claim result.readings.size == reading_count(trip.route.stretches, legs)
  claim is_honest(result, trip.truck)

  var trace = Trace { state: State { celsius: trip.route.start_c, kmh: 0, meters: 0 } }
  for at, leg in legs { trace.follow(trip, brake, at, road[at], leg) }

  trace
}

// Takes a reading as the stretch begins, at the end of each grade, and at both ends of its stop.
// No point between two readings is hotter than both.
pub fn Trace.follow(edit self, trip: Trip, brake: Brake, stretch: Size, slopes: [Slope], leg: Leg) {
  require slopes.size > 0
  claim @readings.size == (old @readings).size + 1 + slopes.size + 2 * min(leg.stop_minutes, 1)
  claim if is_honest(old self, trip.truck) { is_honest(self, trip.truck) }

  @state.celsius += brake.slowing_heat(@state.kmh, leg.kmh)
  @state.kmh = leg.kmh
  var tally = @start_tally(trip.truck, brake, stretch)

  pace = trip.pace(leg.kmh, trip.truck.gears[leg.gear])
  var meters = slopes[0].meters, cooling = brake.cooling(leg.kmh, meters)
  for at, slope in slopes {
    invariant @readings.size == (old @readings).size + 1 + at
    invariant if is_honest(old self, trip.truck) { is_honest(self, trip.truck) }

    if slope.meters != meters {
      (meters, cooling) = (slope.meters, brake.cooling(leg.kmh, slope.meters))
    }

    @state.celsius = brake.driving(slope, pace, cooling).on(@state.celsius)
    @state.meters += slope.meters
    tally.add(@take_reading(trip.truck, brake, stretch))
  }

  @tallies.push(tally)
  if leg.stop_minutes > 0 {
    @state.celsius += brake.stop_heat(leg.kmh)
    @state.kmh = 0
    tally = @start_tally(trip.truck, brake, stretch)
    @state.celsius = brake.parked(leg.stop_minutes).on(@state.celsius)
    tally.add(@take_reading(trip.truck, brake, stretch))
    @tallies.push(tally)
  }
}

inline fn Trace.take_reading(edit self, rig: Truck, brake: Brake, stretch: Size) -> Reading {
  State { celsius, kmh, meters } = @state
  emergency_c = celsius + brake.stop_heat(kmh)
  reading = Reading { stretch, meters, is_parked: kmh == 0, brake_c: celsius, emergency_c }
  if not reading.passes(rig) { @is_safe = false }
  @readings = proof_only(@readings + [reading])
  reading
}

fn Trace.start_tally(edit self, rig: Truck, brake: Brake, stretch: Size) -> Tally {
  first = @take_reading(rig, brake, stretch)
  Tally { thinnest: first, peak_c: first.brake_c, end_c: first.brake_c }
}

inline fn Tally.add(edit self, reading: Reading) {
  if reading.emergency_c > @thinnest.emergency_c { @thinnest = reading }
  if reading.brake_c > @peak_c { @peak_c = reading.brake_c }
  @end_c = reading.brake_c
}

// Times are whole milliseconds, so that they add up the same in any order.
pub fn driving_ms(stretch: Stretch, kmh: Kmh) -> Int { (stretch.meters() * 3600).ceil_div(kmh) }

pub fn waiting_ms(minutes: Minutes) -> Int { minutes * 60_000 }

pub fn Plan.ms(self) -> Int {
  var total = 0
  for at, leg in @legs {
    total += driving_ms(@trip.route.stretches[at], leg.kmh) + waiting_ms(leg.stop_minutes)
  }

  total
}
