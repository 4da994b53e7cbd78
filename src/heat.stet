// How hot a plan makes each brake, at every point where a reading is taken. Nothing here is built:
// these are the terms that the claims about a plan are stated in. What one grade, wait or stop does
// comes from `physics`.
import ./physics { Brake, brake_of, numbered_brake, pace_of, slope_of }
import ./plan { Leg, Orders }
import ./route { Minutes, Stretch }
import ./tracing { State }
import ./trip { Trip }
import ./truck { Speed }

// Rule 1 in NOTES.md, at every reading of every axle in every condition.
pub spec fn keeps_margin(trip: Trip, orders: Orders) -> Bool {
  require orders.legs.size <= trip.ahead().size

  every state in trip.truck.conditions {
    every axle in 0..trip.truck.axles.size {
      is_safe_for(trip, brake_of(trip, state, axle), orders, orders.legs.size)
    }
  }
}

// The brake is safe in any opening wait, and on the first `count` legs.
pub spec fn is_safe_for(trip: Trip, brake: Brake, orders: Orders, count: Int) -> Bool {
  require count <= orders.legs.size <= trip.ahead().size

  opens_safely(trip, brake, orders.opening)
    and every at in 0..count { run_of(trip, brake, orders, at).is_safe() }
}

// An opening wait has a reading at each end. The first is the measurement, which already includes
// the heat of pulling in.
pub spec fn opens_safely(trip: Trip, brake: Brake, opening: Minutes) -> Bool {
  if opening > 0 {
    has_room(trip, brake, brake.start_c, 0) and has_room(trip, brake, set_off_c(brake, opening), 0)
  }
}

// The temperature as the truck sets off, after any opening wait.
pub spec fn set_off_c(brake: Brake, opening: Minutes) -> F64 {
  if opening == 0 { return brake.start_c }
  effect = brake.parked(opening)
  effect.keep * brake.start_c + effect.gain
}

// One brake's way through one stretch. It has `start_c` once the truck has slowed for the stretch.
pub spec data Run {
  trip: Trip,
  brake: Brake,
  stretch: Stretch,
  leg: Leg,
  start_c: F64,
  start_meters: Int,
}

// The run that begins with the brake and the truck in this state.
pub spec fn run_from(trip: Trip, brake: Brake, stretch: Stretch, leg: Leg, state: State) -> Run {
  start_c = state.celsius + brake.slowing_heat(state.kmh, leg.kmh)
  Run { trip, brake, stretch, leg, start_c, start_meters: state.meters }
}

// The truck sets off from rest, and each run begins as the one before it ended.
pub spec fn run_of(trip: Trip, brake: Brake, orders: Orders, at: Int) -> Run {
  require 0 <= at < orders.legs.size <= trip.ahead().size
  claim identical(result.trip, trip)
    and identical(result.brake, brake)
    and result.leg == orders.legs[at]
  claim identical(result.stretch, trip.ahead()[at])

  (stretch, leg) = (trip.ahead()[at], orders.legs[at])
  if at == 0 {
    start_c = set_off_c(brake, orders.opening) + brake.slowing_heat(0, leg.kmh)
    return Run { trip, brake, stretch, leg, start_c, start_meters: trip.meters_behind() }
  }

  before = run_of(trip, brake, orders, at - 1)
  start_c = before.end_c() + brake.slowing_heat(before.end_kmh(), leg.kmh)
  Run {
    trip,
    brake,
    stretch,
    leg,
    start_c,
    start_meters: before.meters(before.stretch.grades.size),
  }
}

// How far the truck is along the route after this many of the stretch's grades.
pub spec fn Run.meters(self, done: Int) -> Int {
  require 0 <= done <= @stretch.grades.size

  @start_meters + @stretch.grades[..done].sum(grade => grade.meters)
}

// The temperature after this many of the stretch's grades.
pub spec fn Run.moving_c(self, done: Int) -> F64 {
  decreases done

  if not (0 < done <= @stretch.grades.size) { return @start_c }
  grade = @stretch.grades[done - 1]
  gear = @trip.truck.gears.get(@leg.gear) else return @start_c
  cooling = @brake.cooling(@leg.kmh, grade.meters)
  effect = @brake.driving(slope_of(@trip, grade), pace_of(@trip, @leg.kmh, gear), cooling)
  effect.keep * @moving_c(done - 1) + effect.gain
}

// What an emergency stop would bring it to there.
pub spec fn Run.emergency_c(self, done: Int) -> F64 { @moving_c(done) + @brake.stop_heat(@leg.kmh) }

// Pulling in heats the brakes as much as an emergency stop.
pub spec fn Run.pulled_in_c(self) -> F64 { @emergency_c(@stretch.grades.size) }

// The temperature after the last grade, and after any wait.
pub spec fn Run.end_c(self) -> F64 {
  if @leg.stop_minutes == 0 { return @moving_c(@stretch.grades.size) }
  effect = @brake.parked(@leg.stop_minutes)
  effect.keep * @pulled_in_c() + effect.gain
}

pub spec fn Run.end_kmh(self) -> Speed {
  if @leg.stop_minutes > 0 { 0 } else { @leg.kmh }
}

// The brake is under the limit at every reading, and an emergency stop leaves more than the margin.
pub spec fn Run.is_safe(self) -> Bool {
  opaque

  @is_safe_until(@stretch.grades.size)
    and if @leg.stop_minutes > 0 { @has_room(@pulled_in_c(), 0) and @has_room(@end_c(), 0) }
}

// The same, for the readings up to the end of this many grades.
pub spec fn Run.is_safe_until(self, done: Int) -> Bool {
  decreases done
  claim if result {
    every earlier in 0..=done { @has_room(@moving_c(earlier), @leg.kmh) }
  }

  @has_room(@moving_c(done), @leg.kmh) and (done <= 0 or @is_safe_until(done - 1))
}

pub spec fn Run.has_room(self, celsius: F64, kmh: Speed) -> Bool {
  has_room(@trip, @brake, celsius, kmh)
}

pub spec fn Run.margin_c(self, celsius: F64, kmh: Speed) -> F64 {
  margin_left(@trip, @brake, celsius, kmh)
}

pub spec fn has_room(trip: Trip, brake: Brake, celsius: F64, kmh: Speed) -> Bool {
  // Even with no margin, an emergency stop never reaches the limit.
  claim if result { celsius + brake.stop_heat(kmh) < trip.truck.limit_c }

  celsius < trip.truck.limit_c and margin_left(trip, brake, celsius, kmh) > trip.truck.margin_c
}

// How far under the limit an emergency stop would leave the brake.
pub spec fn margin_left(trip: Trip, brake: Brake, celsius: F64, kmh: Speed) -> F64 {
  trip.truck.limit_c - (celsius + brake.stop_heat(kmh))
}

// Going by the numbers in `brakes_of` leaves out no axle and no condition.
pub proof fn numbers_cover_the_brakes(trip: Trip, orders: Orders) {
  require orders.legs.size <= trip.ahead().size
  claim keeps_margin(trip, orders)
    == every number in 0..trip.truck.conditions.size * trip.truck.axles.size {
      is_safe_for(trip, numbered_brake(trip, number), orders, orders.legs.size)
    }

  axles = trip.truck.axles
  prove every row, state in trip.truck.conditions {
    every column in 0..axles.size {
      0 <= row * axles.size + column < trip.truck.conditions.size * axles.size
        and identical(
          brake_of(trip, state, column),
          numbered_brake(trip, row * axles.size + column),
        )
    }
  }
}
