// How brakes heat and cool. Each axle's brakes are one lump of metal, which takes a share of the
// braking work, and loses heat in proportion to how much warmer it is than the air.
import ./route { Grade, Minutes, Route }
import ./truck { Gear, Kmh, Truck }

const gravity = 9.81
const air_kg_per_m3 = 0.9   // This is thin air, at about 3,000 m, so drag isn't overrated.
const turning_parts = 1.05  // Wheels and shafts add to the energy of a moving truck.

pub data Trip { truck: Truck, route: Route }

// What some time on the road, or parked, does to a temperature.
pub data Effect { keep: F64, gain: F64 }

pub fn Effect.on(self, celsius: F64) -> F64 { @keep * celsius + @gain }

// One axle's brakes, in one condition.
pub type Brake {
  mass_kg: F64,
  rolling: F64,
  drag_area_m2: F64,
  engine: F64,
  air_c: F64,
  // How far these brakes warm for each joule that the whole truck's brakes absorb.
  c_per_joule: F64,
  // The share of their excess heat that they lose each second.
  parked_rate: F64,
  extra_rate_per_kmh: F64,
  // The heat of a stop grows with the square of the speed.
  pub readonly stop_c_per_kmh2: F64,
}

pub fn Trip.brake(self, condition: Size, axle: Size) -> Brake {
  require condition < @truck.conditions.size, axle < @truck.axles.size

  state = @truck.conditions[condition]
  own = @truck.axles[axle]

  // Work is shared by load, so an axle that grips badly leaves more to the others.
  var all_effort = 0.0
  for other in @truck.axles { all_effort += F64(other.load_kg) * state.grip(other) }
  share = F64(own.load_kg) * state.grip(own) / all_effort

  joules_per_c = own.capacity_kj_per_c * 1000.0 * state.capacity_percent / 100.0
  cooling = state.cooling_percent / 100.0 / joules_per_c
  Brake {
    mass_kg: F64(@truck.mass_kg()),
    rolling: @truck.rolling_percent / 100.0,
    drag_area_m2: @truck.drag_area_m2,
    engine: state.engine_percent / 100.0,
    air_c: @route.air_c,
    c_per_joule: share / joules_per_c,
    parked_rate: own.parked_w_per_c * cooling,
    extra_rate_per_kmh: own.extra_w_per_c_per_kmh * cooling,
    stop_c_per_kmh2: @stop_joules_per_kmh2() * share / joules_per_c,
  }
}

// Returns every axle's brakes in every condition.
pub fn Trip.brakes(self) -> List<Brake> {
  var brakes = List<Brake>()
  for condition in 0..@truck.conditions.size {
    for axle in 0..@truck.axles.size { brakes.push(@brake(condition, axle)) }
  }

  brakes
}

// In a stop, the brakes absorb the truck's motion, and the height that it loses meanwhile. The
// stop may run on into the next grade, so every stop is reckoned on the steepest.
fn Trip.stop_joules_per_kmh2(self) -> F64 {
  var steepest = 0.0
  for stretch in @route.stretches {
    for grade in stretch.grades { steepest = max(steepest, grade.drop()) }
  }

  downhill = gravity * steepest / @truck.emergency_m_per_s2
  0.5 * F64(@truck.mass_kg()) * (turning_parts + downhill) / (3.6 * 3.6)
}

// How far a stop from this speed warms the brakes. The speed is 0 for a truck at rest.
pub fn Brake.stop_heat(self, kmh: Int) -> F64 { @stop_c_per_kmh2 * F64(kmh) * F64(kmh) }

// Slowing down is reckoned as the first part of a stop. Speeding up leaves the brakes alone.
pub fn Brake.slowing_heat(self, from_kmh: Int, to_kmh: Int) -> F64 {
  if to_kmh < from_kmh { @stop_heat(from_kmh) - @stop_heat(to_kmh) } else { 0.0 }
}

// The brakes hold back whatever the tires, the air and the engine don't.
pub fn Brake.driving(self, grade: Grade, kmh: Kmh, gear: Gear) -> Effect {
  speed = F64(kmh) / 3.6
  drop = grade.drop()
  pull = @mass_kg * gravity * (drop - @rolling * (1.0 - drop * drop).sqrt())
  drag = 0.5 * air_kg_per_m3 * @drag_area_m2 * speed * speed
  watts = max((pull - drag) * speed - @engine * engine_watts(gear, kmh), 0.0)
  rate = @parked_rate + @extra_rate_per_kmh * F64(kmh)
  @settle(F64(grade.meters) / speed, rate, watts * @c_per_joule)
}

pub fn Brake.parked(self, minutes: Minutes) -> Effect {
  @settle(F64(minutes) * 60.0, @parked_rate, 0.0)
}

fn engine_watts(gear: Gear, kmh: Kmh) -> F64 {
  along = F64(kmh - gear.low_kmh) / F64(gear.high_kmh - gear.low_kmh)
  1000.0 * (gear.low_kw + along * (gear.high_kw - gear.low_kw))
}

// Solves dT/dt = c_per_second - rate * (T - air) exactly. T moves only one way meanwhile, so a
// grade's hottest point is at one of its ends.
fn Brake.settle(self, seconds: F64, rate: F64, c_per_second: F64) -> Effect {
  decay = rate * seconds
  lost = -(-decay).expm1()
  still_there = if decay > 0.0 { lost / decay } else { 1.0 }
  Effect { keep: 1.0 - lost, gain: lost * @air_c + c_per_second * seconds * still_there }
}
