// brakes TRUCK ROUTE
//
// Reads a truck and a route, and prints a planning sheet.
import cli
import io
import json
import system
import ./route
import ./truck

// Plans the speeds, gears and cooling stops that keep a truck's brakes under their limit.
data Options {
  truck: cli.File,  // the axles, gears and brake conditions, as JSON
  route: cli.File,  // the grades and pullouts, as JSON
}

Options is cli.Cli { truck as "TRUCK", route as "ROUTE" }

data BadInput { message: Text }

fn load<T: Owned>(file: cli.File, parse: fn([u8]) -> T fails json.Error) -> T {
  source = io.read(file.path()) catch e { fail BadInput { message: "{e.unquoted()}" } }
  parse(source) catch e { fail BadInput { message: "{file.path()}: {e}" } }
}

fn run(options: Options) -> Text {
  rig = load(options.truck, source => truck.parse(source))
  road = load(options.route, source => route.parse(source))
  "{rig.name}, {rig.mass_kg()} kg, on {road.name}, {road.meters()} m\n"
}

fn report_error(exit_code: u8, message: Str) -> u8 {
  io.report(exit_code, "brakes: {system.unquoted_line(message)}")
}

fn main() -> u8 {
  options = cli.read<Options>("brakes") catch e { return cli.report(e) }
  sheet = run(options) catch e { return report_error(2, e.message) }
  io.write_stdout(sheet) catch e { return report_error(3, "the sheet is incomplete: {e}") }
  0
}
