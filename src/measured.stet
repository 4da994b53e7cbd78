// Brake temperatures that the driver has measured, one for each axle in the truck's order.
import ./truck { Celsius, Truck }

// Reads a list such as "170,188.5". Returns none unless it has a temperature for each axle.
pub fn parse(rig: Truck, list: Str) -> List<Celsius>? {
  figures = list.split(',').list()
  if figures.size != rig.axles.size { return none }

  var temps = List<Celsius>()
  for figure in figures {
    celsius = try figure.trim().to_float()
    temps.push(try Celsius.of(celsius + 0.0))  // Adding 0 turns -0 into 0.
  }

  temps
}
