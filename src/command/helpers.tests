// What the tests of the whole command share: ways to run it, and roads to run it on.
import json
import server/scenarios { CommandResult, run_command, write_file }
import ../route { Grade, Minutes, Pullout, Route, Stretch }
import ../truck { Celsius, Kmh, Truck }

// How the command ends when it can't use its input.
pub fn bad_input(message: Str) -> CommandResult {
  CommandResult { exit_code: 2, stderr: "brakes: {message}\n" }
}

// Expects the options to be bad input, and returns the first line of the error.
pub fn option_error(options: Str) -> Text {
  ended = run_command("truck.json route.json {options}")
  expect (ended.exit_code, ended.stdout) == (2, "")
  ended.stderr.lines()[0]
}

// Expects a plan, and returns it.
pub fn plan_for(options: Str) -> Text {
  ended = run_command("truck.json route.json {options}")
  expect (ended.exit_code, ended.stderr) == (0, "")
  verdict(ended.stdout)
}

// Expects no plan, and returns the reason.
pub fn no_plan_for(options: Str) -> Text {
  ended = run_command("truck.json route.json {options}")
  expect (ended.exit_code, ended.stdout) == (1, "")
  verdict(ended.stderr)
}

// What a sheet or a refusal says after its heading.
pub fn verdict(printed: Str) -> Text { printed.lines()[7..].join("\n") }

pub fn from_turnout(options: Str) -> CommandResult {
  run_command(`truck.json route.json --from "Miner's turnout" ` + options)
}

pub fn write_truck(rig: Truck) { write_file("truck.json", json.encode(rig)) }

pub fn write_route(
  take stretches: List<Stretch>,
  name: Str = "Canyon road",
  air_c: Celsius = 18.0,
  start_c: Celsius = 60.0,
) {
  write_file("route.json", json.encode(Route { name, air_c, start_c, stretches }))
}

// Each grade is its meters and its percent.
pub fn road(name: Str, min_kmh: Kmh, max_kmh: Kmh, grades: [(Int, F64)]) -> Stretch {
  Stretch {
    name,
    min_kmh,
    max_kmh,
    grades: grades.map(((meters, percent)) => Grade { meters, percent }),
  }
}

// A stretch that drops at 5% all the way.
pub fn hill(meters: Int, min_kmh: Kmh = 1, max_kmh: Kmh = 80) -> Stretch {
  road("The hill", min_kmh, max_kmh, [(meters, -5.0)])
}

pub fn ending_at(take stretch: Stretch, name: Str, max_minutes: Minutes) -> Stretch {
  Stretch { ..stretch, pullout: Pullout { name, max_minutes } }
}

pub fn upper_canyon(max_minutes: Minutes = 20) -> Stretch {
  grades = [(2500, -5.0), (4000, -7.0), (1500, -6.0)]
  ending_at(road("Upper canyon", 40, 80, grades), "Miner's turnout", max_minutes)
}

pub fn lower_canyon() -> Stretch {
  road("Lower canyon", 50, 55, [(3000, -7.0), (800, -2.0), (3500, -7.0)])
}

pub fn elk_flats() -> Stretch { road("Elk Flats", 60, 70, [(4000, -1.0)]) }

// The two canyons, each at 50 to 55 km/h. With `has_flats`, a rest area and more road follow.
pub fn write_slow_canyon(has_flats: Bool = false, air_c: Celsius = 18.0) {
  var stretches: List<Stretch> = [Stretch { ..upper_canyon(), min_kmh: 50, max_kmh: 55 }]
  if has_flats {
    stretches.push(ending_at(lower_canyon(), "Elk Creek rest area", 35))
    stretches.push(road("Elk Flats", 60, 80, [(9000, -0.5), (7000, 0.5)]))
  } else {
    stretches.push(lower_canyon())
  }

  write_route(stretches, air_c: air_c, start_c: 40.0)
}

pub fn write_last_hill() {
  write_route([road("Mill hill", 50, 60, [(3000, -7.0)])], name: "Last hill", start_c: 40.0)
}

pub const at_turnout = ` --rest-at "Miner's turnout"`
pub const at_elk_creek = ` --rest-at "Elk Creek rest area"`
