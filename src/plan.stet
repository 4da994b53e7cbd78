// What makes a plan fit to offer. The search only proposes legs. Here they're driven again, a grade
// at a time and in the plainest way, and only `approve` can make them a Plan.
import ./physics { Brake, Trip }
import ./route { Minutes, Stretch }
import ./truck { Kmh, Truck }

// How to drive one stretch, and how long to wait at its end.
pub data Leg { kmh: Kmh, gear: Size, stop_minutes: Minutes = 0 }

// One axle's temperature at one point, in one condition.
pub data Reading {
  stretch: Size,
  meters: Int,      // from the start of the route
  is_parked: Bool,  // in the pullout at the stretch's end
  brake_c: F64,
  emergency_c: F64,  // what an emergency stop here would bring it to
}

// `readings[condition][axle]` runs from the start of the route to its end.
pub type Plan {
  pub readonly trip: Trip,
  pub readonly legs: List<Leg>,
  pub readonly readings: List<List<List<Reading>>>,
}
  claim @legs.size == @trip.route.stretches.size

  // The truck stops only at a listed pullout, and for no longer than that allows.
  claim every at, leg in @legs {
    if leg.stop_minutes > 0 {
      @trip.route.stretches[at].pullout is some(pullout) and leg.stop_minutes <= pullout.max_minutes
    }
  }

  // The road and the gear both allow each speed.
  claim every at, leg in @legs {
    @trip.route.stretches[at].min_kmh <= leg.kmh <= @trip.route.stretches[at].max_kmh
      and leg.gear < @trip.truck.gears.size
      and @trip.truck.gears[leg.gear].low_kmh <= leg.kmh <= @trip.truck.gears[leg.gear].high_kmh
  }

  // No condition, axle, grade or stop is left out.
  claim @readings.size == @trip.truck.conditions.size
  claim every axles in @readings { axles.size == @trip.truck.axles.size }
  claim every axles in @readings {
    every trace in axles { trace.size == reading_count(@trip.route.stretches, @legs) }
  }

  // An emergency stop always leaves more than the margin.
  claim every axles in @readings {
    every trace in axles {
      every reading in trace {
        @trip.truck.limit_c - reading.emergency_c > @trip.truck.margin_c
      }
    }
  }

  // The brakes never reach the limit, with or without that stop.
  claim every axles in @readings {
    every trace in axles {
      every reading in trace {
        reading.brake_c < @trip.truck.limit_c and reading.emergency_c < @trip.truck.limit_c
      }
    }
  }

spec fn reading_count(stretches: [Stretch], legs: [Leg]) -> Int {
  last = legs.last() else return 0
  stretch = stretches.get(legs.size - 1) else return 0
  reading_count(stretches, legs[..legs.size - 1])
    + 1
    + stretch.grades.size
    + 2 * min(last.stop_minutes, 1)
}

// Returns none if the legs break any rule.
pub fn approve(trip: Trip, legs: [Leg]) -> Plan? {
  claim if result is some(plan) { plan.legs == legs and identical(plan.trip, trip) }

  if legs.size != trip.route.stretches.size { return none }
  for at, leg in legs {
    if not leg.is_allowed(trip.truck, trip.route.stretches[at]) { return none }
  }

  readings = drive(trip, legs)
  if not readings.all(axles => axles.all(trace => trace.all(each => each.passes(trip.truck)))) {
    return none
  }

  Plan { trip, legs: copy legs, readings }
}

fn Leg.is_allowed(self, rig: Truck, stretch: Stretch) -> Bool {
  gear = rig.gears.get(@gear) else return false
  stretch.min_kmh <= @kmh <= stretch.max_kmh
    and gear.low_kmh <= @kmh <= gear.high_kmh
    and @stop_minutes <= (stretch.pullout?.max_minutes else 0)
}

// How far under the limit the brakes would be after an emergency stop.
pub fn Reading.margin(self, rig: Truck) -> F64 { rig.limit_c - @emergency_c }

fn Reading.passes(self, rig: Truck) -> Bool {
  @margin(rig) > rig.margin_c and @brake_c < rig.limit_c
}

// Returns the readings for each condition, and within that for each axle. The legs may cover just
// the first part of the route.
pub fn drive(trip: Trip, legs: [Leg]) -> List<List<List<Reading>>> {
  require legs.size <= trip.route.stretches.size

  List.filled_by(trip.truck.conditions.size, condition => {
    List.filled_by(trip.truck.axles.size, axle => follow(trip, legs, trip.brake(condition, axle)))
  })
}

// Takes a reading as each stretch begins, at the end of each grade, and at both ends of each stop.
// No point between two readings is hotter than both.
fn follow(trip: Trip, legs: [Leg], brake: Brake) -> List<Reading> {
  require legs.size <= trip.route.stretches.size
  claim result.size == reading_count(trip.route.stretches, legs)

  var readings = List<Reading>(), celsius: F64 = trip.route.start_c, kmh = 0, meters = 0
  for at, leg in legs {
    celsius += brake.slowing_heat(kmh, leg.kmh)
    kmh = leg.kmh
    readings.push(reading_at(at, meters, celsius, kmh, brake))

    for grade in trip.route.stretches[at].grades {
      celsius = brake.driving(grade, leg.kmh, trip.truck.gears[leg.gear]).on(celsius)
      meters += grade.meters
      readings.push(reading_at(at, meters, celsius, kmh, brake))
    }

    if leg.stop_minutes > 0 {
      celsius += brake.stop_heat(kmh)
      kmh = 0
      readings.push(reading_at(at, meters, celsius, kmh, brake))
      celsius = brake.parked(leg.stop_minutes).on(celsius)
      readings.push(reading_at(at, meters, celsius, kmh, brake))
    }
  }

  readings
}

fn reading_at(stretch: Size, meters: Int, celsius: F64, kmh: Int, brake: Brake) -> Reading {
  emergency_c = celsius + brake.stop_heat(kmh)
  Reading { stretch, meters, is_parked: kmh == 0, brake_c: celsius, emergency_c }
}

// Times are whole milliseconds, so that they add up the same in any order.
pub fn driving_ms(stretch: Stretch, kmh: Kmh) -> Int { (stretch.meters() * 3600).ceil_div(kmh) }

pub fn waiting_ms(minutes: Minutes) -> Int { minutes * 60_000 }

pub fn Plan.ms(self) -> Int {
  var total = 0
  for at, leg in @legs {
    total += driving_ms(@trip.route.stretches[at], leg.kmh) + waiting_ms(leg.stop_minutes)
  }

  total
}
