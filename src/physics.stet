// How brakes heat and cool. Each axle's brakes are one lump of metal, which takes a share of the
// braking work, and loses heat in proportion to how much warmer it is than the air.
import ./route { Grade, Minutes, Stretch }
import ./trip { Trip }
import ./truck { Celsius, Condition, Gear, Kmh }

const gravity = 9.81
const air_kg_per_m3 = 0.9   // This is thin air, at about 3,000 m, so drag isn't overrated.
const turning_parts = 1.05  // Wheels and shafts add to the energy of a moving truck.

// What some time on the road, or parked, does to a temperature.
pub data Effect { keep: F64, gain: F64 }

pub fn Effect.on(self, celsius: F64) -> F64 { @keep * celsius + @gain }

// One axle's brakes, in one condition.
pub type Brake {
  pub readonly start_c: Celsius,
  pub readonly engine: F64,
  air_c: F64,
  // How far these brakes warm for each joule that the whole truck's brakes absorb.
  pub readonly c_per_joule: F64,
  // The share of their excess heat that they lose each second.
  parked_rate: F64,
  extra_rate_per_kmh: F64,
  // The heat of a stop grows with the square of the speed.
  pub readonly stop_c_per_kmh2: F64,
}
  claim 0.0 <= @engine <= 10.0

// Returns every axle's brakes in the first condition, then in the second, and so on.
pub fn brakes_of(trip: Trip) -> List<Brake> {
  claim result.size == trip.truck.conditions.size * trip.truck.axles.size
  claim every number, brake in result { identical(brake, numbered_brake(trip, number)) }

  joules_per_kmh2 = stop_joules_per_kmh2(trip)
  axles = trip.truck.axles.size
  List.filled_by(trip.truck.conditions.size * axles, number => {
    brake_for(trip, trip.truck.conditions[number / axles], number % axles, joules_per_kmh2)
  })
}

pub spec fn brake_of(trip: Trip, state: Condition, axle: Int) -> Brake {
  require 0 <= axle < trip.truck.axles.size

  // An axle starts from its own measurement, whatever the condition.
  claim if trip.measured_c is some(temps) { result.start_c == temps[axle] }

  brake_for(trip, state, axle, stop_joules_per_kmh2(trip))
}

pub spec fn numbered_brake(trip: Trip, number: Int) -> Brake {
  require 0 <= number < trip.truck.conditions.size * trip.truck.axles.size

  brake_of(
    trip,
    trip.truck.conditions[number / trip.truck.axles.size],
    number % trip.truck.axles.size,
  )
}

fn brake_for(trip: Trip, state: Condition, axle: Size, joules_per_kmh2: F64) -> Brake {
  require axle < trip.truck.axles.size

  own = trip.truck.axles[axle]

  // Work is shared by load, so an axle that grips badly leaves more to the others.
  var all_effort = 0.0
  for other in trip.truck.axles { all_effort += F64(other.load_kg) * state.grip(other) }
  share = F64(own.load_kg) * state.grip(own) / all_effort

  joules_per_c = own.capacity_kj_per_c * 1000.0 * state.capacity_percent / 100.0
  cooling = state.cooling_percent / 100.0 / joules_per_c
  Brake {
    start_c: if trip.measured_c is some(temps) { temps[axle] } else { trip.route.start_c },
    engine: state.engine_percent / 100.0,
    air_c: trip.route.air_c,
    c_per_joule: share / joules_per_c,
    parked_rate: own.parked_w_per_c * cooling,
    extra_rate_per_kmh: own.extra_w_per_c_per_kmh * cooling,
    stop_c_per_kmh2: joules_per_kmh2 * share / joules_per_c,
  }
}

// In a stop, the brakes absorb the truck's motion, and the height that it loses meanwhile. The
// stop may run on into the next grade, so every stop is reckoned on the whole route's steepest.
fn stop_joules_per_kmh2(trip: Trip) -> F64 {
  var steepest = 0.0
  for stretch in trip.route.stretches {
    for grade in stretch.grades { steepest = max(steepest, grade.drop()) }
  }

  downhill = gravity * steepest / trip.truck.emergency_m_per_s2
  0.5 * F64(trip.truck.mass_kg()) * (turning_parts + downhill) / (3.6 * 3.6)
}

// How far a stop from this speed warms the brakes. The speed is 0 for a truck at rest.
pub fn Brake.stop_heat(self, kmh: Int) -> F64 { @stop_c_per_kmh2 * F64(kmh) * F64(kmh) }

// Slowing down is reckoned as the first part of a stop. Speeding up leaves the brakes alone.
pub fn Brake.slowing_heat(self, from_kmh: Int, to_kmh: Int) -> F64 {
  if to_kmh < from_kmh { @stop_heat(from_kmh) - @stop_heat(to_kmh) } else { 0.0 }
}

// A grade, and the force with which it pulls the truck on, less what the tires hold back.
pub data Slope { meters: Int, pull: F64 }

pub fn slopes_of(trip: Trip, stretch: Stretch) -> List<Slope> {
  claim result.size == stretch.grades.size and every slope in result { slope.meters > 0 }
  claim every at, grade in stretch.grades { identical(result[at], slope_of(trip, grade)) }

  stretch.grades.map(grade => slope_of(trip, grade))
}

pub fn slope_of(trip: Trip, grade: Grade) -> Slope {
  claim result.meters == grade.meters

  weight = F64(trip.truck.mass_kg()) * gravity
  rolling = trip.truck.rolling_percent / 100.0
  drop = grade.drop()
  Slope { meters: grade.meters, pull: weight * (drop - rolling * (1.0 - drop * drop).sqrt()) }
}

// What holds the truck back at one speed and in one gear. The speed is in meters a second.
pub data Pace { speed: F64, drag: F64, engine_watts: F64 }

pub fn pace_of(trip: Trip, kmh: Kmh, gear: Gear) -> Pace {
  speed = F64(kmh) / 3.6
  along = F64(kmh - gear.low_kmh) / F64(gear.high_kmh - gear.low_kmh)
  Pace {
    speed,
    drag: 0.5 * air_kg_per_m3 * trip.truck.drag_area_m2 * speed * speed,
    engine_watts: 1000.0 * (gear.low_kw + along * (gear.high_kw - gear.low_kw)),
  }
}

// How a brake loses heat over some time. It's slow to work out, but doesn't depend on the slope or
// the gear, so one serves for a run of grades that are the same length.
pub data Cooling {
  seconds: F64,
  keep: F64,
  from_air: F64,
  still_there: F64,  // the share of the heat that's added meanwhile which is left at the end
}

pub fn Brake.cooling(self, kmh: Kmh, meters: Int) -> Cooling {
  rate = @parked_rate + @extra_rate_per_kmh * F64(kmh)
  @settle(F64(meters) / (F64(kmh) / 3.6), rate)
}

// The brakes hold back whatever the tires, the air and the engine don't. `engine` is the share of
// its usual braking that the engine gives.
pub inline fn braking_watts(slope: Slope, pace: Pace, engine: F64) -> F64 {
  excess = (slope.pull - pace.drag) * pace.speed - engine * pace.engine_watts
  if excess > 0.0 { excess } else { 0.0 }
}

pub inline fn Cooling.with_heat(self, c_per_second: F64) -> Effect {
  Effect { keep: @keep, gain: @from_air + c_per_second * @seconds * @still_there }
}

pub inline fn Brake.driving(self, slope: Slope, pace: Pace, cooling: Cooling) -> Effect {
  cooling.with_heat(braking_watts(slope, pace, @engine) * @c_per_joule)
}

pub fn Brake.parked(self, minutes: Minutes) -> Effect {
  @settle(F64(minutes) * 60.0, @parked_rate).with_heat(0.0)
}

// Solves dT/dt = c_per_second - rate * (T - air) exactly. T moves only one way meanwhile, so a
// grade's hottest point is at one of its ends.
fn Brake.settle(self, seconds: F64, rate: F64) -> Cooling {
  decay = rate * seconds
  lost = -(-decay).expm1()
  still_there = if decay > 0.0 { lost / decay } else { 1.0 }
  Cooling { seconds, keep: 1.0 - lost, from_air: lost * @air_c, still_there }
}
