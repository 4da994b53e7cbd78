// Brake temperatures that the driver has measured, one for each axle in the truck's order.
import ./truck { Celsius, Truck }

// Decimals aren't exact in an F64, where 68.1 - 18.1 is just under 50. So a figure that's this
// close to a threshold counts as on it.
const rounding_c = 1e-11

// Until some brake is this far above the air, a cold one tells nothing.
const telling_rise_c = 50.0

// Reads a list such as "170,188.5". Returns none unless it has a temperature for each axle.
pub fn parse(rig: Truck, list: Str) -> List<Celsius>? {
  figures = list.split(',').list()
  if figures.size != rig.axles.size { return none }

  var temps = List<Celsius>()
  for figure in figures {
    celsius = try figure.trim().to_float()
    temps.push(try Celsius.of(celsius + 0.0))  // Adding 0 turns -0 into 0.
  }

  temps
}

// Returns the hottest axle, or the first of several, if it's at or above the limit less the margin.
pub fn too_hot_axle(rig: Truck, temps: [Celsius]) -> Size? {
  claim if result is some(axle) {
    axle < temps.size
      and rig.limit_c - temps[axle] <= rig.margin_c + 1e-11
      and (every other in temps { other <= temps[axle] })
      and every earlier in temps[..axle] { earlier < temps[axle] }
  } else {
    every celsius in temps { rig.limit_c - celsius > rig.margin_c }
  }

  hottest = try temps.find_max_by(celsius => celsius)
  if rig.limit_c - temps[hottest] > rig.margin_c + rounding_c { none } else { hottest }
}

// Returns the axles that are less than half as far above the air as the hottest, in order. A cold
// brake among hot ones has often failed.
pub fn cold_axles(temps: [Celsius], air_c: Celsius) -> List<Int> {
  rise_c = (temps.max() else return []) - air_c
  if rise_c < telling_rise_c - rounding_c { return [] }
  List.filled_by(temps.size, at => at).filter(at => temps[at] - air_c < rise_c / 2.0 - rounding_c)
}
