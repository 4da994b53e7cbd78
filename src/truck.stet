// The truck, as the crew describes it in a JSON file.
//
// The ranges are far wider than any real truck needs. They keep the arithmetic finite, and they
// bound the rounding in the search.
import json { Json }
import ./names { Name, are_distinct }

pub const min_load_kg = 100  // A load that's given in tonnes is less than this.
pub const max_load_kg = 1_000_000

pub type Kmh = Int where 1 <= it <= 300
pub type Speed = Int where 0 <= it <= 300  // This may be a truck at rest.
pub type Kilograms = Int where min_load_kg <= it <= max_load_kg
pub type Celsius = F64 where -100.0 <= it <= 1000.0
pub type Percent = F64 where 0.0 <= it <= 1000.0
type Kilowatts = F64 where 0.0 <= it <= 10_000.0
type Cooling = F64 where 0.0 <= it <= 10_000.0

// Celsius doesn't use these, since the JSON reader would then word its error differently.
pub const min_celsius = -100.0
pub const max_celsius = 1000.0

claim every figure: F64 {
  (Celsius.of(figure) is not none) == (min_celsius <= figure <= max_celsius)
}

// The heat capacity and the cooling are for all of the axle's brakes together.
pub data Axle {
  name: Name,
  load_kg: Kilograms,
  capacity_kj_per_c: F64 where 1.0 <= it <= 10_000.0,
  parked_w_per_c: Cooling,
  extra_w_per_c_per_kmh: Cooling,
}

// Engine braking rises in a straight line from the gear's lowest speed to its highest.
pub data Gear { name: Name, low_kmh: Kmh, high_kmh: Kmh, low_kw: Kilowatts, high_kw: Kilowatts }
  where low_kmh < high_kmh, "low_kmh has to be below high_kmh"

// A state that the brakes might be in. Each number is a percentage of what the truck normally has.
pub data Condition {
  name: Name,
  engine_percent: Percent = 100.0,
  cooling_percent: Percent = 100.0,
  capacity_percent: F64 where 1.0 <= it <= 1000.0 = 100.0,
  // How hard each axle's brakes grip, by the axle's name. One that isn't named grips at 100.
  grip_percent: Map<Text, Percent> = Map(),
}

pub data Truck {
  name: Name,
  limit_c: Celsius,
  margin_c: F64 where 0.0 <= it <= 1000.0,
  emergency_m_per_s2: F64 where 0.1 <= it <= 20.0 = 3.0,
  rolling_percent: F64 where 0.0 <= it <= 10.0 = 0.0,
  drag_area_m2: F64 where 0.0 <= it <= 100.0 = 0.0,
  axles: List<Axle>,
  gears: List<Gear>,
  conditions: List<Condition>,
}
  where axles.size > 0, "needs at least one axle",
    gears.size > 0, "needs at least one gear",
    conditions.size > 0, "needs at least one condition",
    are_distinct(axles.map(axle => axle.name)), "two axles have the same name",
    are_distinct(gears.map(gear => gear.name)), "two gears have the same name",
    are_distinct(conditions.map(each => each.name)), "two conditions have the same name",
    conditions.all(each => each.names_only(axles)), "a grip_percent names an unknown axle",
    conditions.all(each => each.has_brakes(axles)), "a grip_percent leaves no axle braking"

pub Truck is Json

// A misspelled field is refused, since it would otherwise leave a condition milder than was meant.
pub fn parse(source: [u8]) -> Truck {
  json.decode_strict<Truck>(source) catch e {
    // The reader gives a range only for a whole number, but a load in tonnes may be 5.4.
    is_load = e.path.starts_with("axles[") and e.path.ends_with("].load_kg")
    if not is_load or e.cause is not :invalid { fail e }
    fail json.Error { ..e, reason: "must be {min_load_kg} to {max_load_kg} kg, in digits alone" }
  }
}

// Returns the truck with other axle loads, from a list such as "5400,7700". Returns none unless
// that has a load for each axle, so that no axle keeps an old one by accident.
pub fn Truck.with_loads(take self, list: Str) -> Truck? {
  loads = list.split(',').list()
  if loads.size != @axles.size { return none }

  var axles = List<Axle>()
  for at, axle in @axles {
    axles.push(Axle { ..axle, load_kg: try Kilograms.of(try loads[at].trim().to_int()) })
  }

  // allow(slow-guard): this runs once.
  Truck { ..self, axles }
}

pub fn Truck.mass_kg(self) -> Int { @axles.sum(axle => axle.load_kg) }

pub fn Condition.grip(self, axle: Axle) -> F64 { (@grip_percent.get(axle.name) else 100.0) / 100.0 }

fn Condition.names_only(self, axles: [Axle]) -> Bool {
  @grip_percent.all((name, _) => axles.any(axle => axle.name == name))
}

fn Condition.has_brakes(self, axles: [Axle]) -> Bool { axles.any(axle => @grip(axle) > 0.0) }
