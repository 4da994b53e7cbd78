// brakes TRUCK ROUTE
//
// Reads a truck and a route, and prints a planning sheet.
import cli
import cores
import io
import json
import system
import ./measured
import ./route { Minutes, Route }
import ./search { Settings, fewest_batches, search }
import ./sheet { planning_sheet, refusal }
import ./shortlist { Width }
import ./trip { DriverRest, RestMinutes, Stay, Trip }
import ./truck { Celsius, Kmh, Truck }

// Apart from the help, all that's printed is the sheet for a Plan, and for the trip that was read.
claim before io.write_stdout(text) {
  any planning_sheet(plan, _) returned sheet {
    text == sheet.bytes and any read_trip(_) returned trip { identical(plan.trip, trip) }
  }
}

claim never uses Stdout except [io.write_stdout, cli.read, cli.report]

// Plans the speeds, gears and cooling stops that keep a truck's brakes under their limit.
data Options {
  truck: cli.File,     // the axles, gears and brake conditions, as JSON
  route: cli.File,     // the grades and pullouts, as JSON
  loads: Text?,        // tonight's axle loads, in the order of the truck's axles
  temps: Text?,        // the brakes' measured temperatures, in the same order
  from: Text?,         // plan from the pullout with this name, where they were measured
  waited: Minutes?,    // the minutes already spent there by then
  rest: RestMinutes?,  // the driver rests for at least this many minutes
  rest_at: Text?,      // at the pullout with this name
  step: Kmh = 5,       // test speeds this many km/h apart
  width: Width = 256,  // follow about this many plans for each brake and speed
}
  where from is none or temps is not none, "--from needs --temps",
    waited is none or from is not none, "--waited needs --from",
    rest is none or rest_at is not none, "--rest needs --rest-at",
    rest_at is none or rest is not none, "--rest-at needs --rest"

Options is cli.Cli {
  truck as "TRUCK",
  route as "ROUTE",
  loads as "--loads KG,KG,...",
  temps as "--temps C,C,...",
  from as "--from PULLOUT",
  waited as "--waited MIN",
  rest as "--rest MIN",
  rest_at as "--rest-at PULLOUT",
  step as "--step KMH"
}

data BadInput { message: Text }

fn load<T: Owned>(file: cli.File, parse: fn([u8]) -> T fails json.Error) -> T {
  source = io.read(file.path()) catch e { fail BadInput { message: "{e.unquoted()}" } }
  parse(source) catch e { fail BadInput { message: "{file.path()}: {e}" } }
}

fn read_trip(options: Options) -> Trip {
  // The trip has the rest that was asked for, at the pullout that was named.
  claim if succeeds and options.rest is some(minutes) {
    result.rest is some(rest)
      and rest.minutes == minutes
      and result.route.stretches[rest.stretch].pullout?.name == options.rest_at
  }

  // Only the minutes that were given can count toward it, and only where they were spent.
  claim if succeeds and result.stay is some(stay) {
    stay.waited == (options.waited else 0)
      and result.route.stretches[stay.stretch].pullout?.name == options.from
  }

  rig = read_truck(options.truck, options.loads)
  var trip = Trip { truck: rig, route: load(options.route, source => route.parse(source)) }
  if options.temps is some(temps) { trip.measured_c = read_temps(trip.truck, temps) }
  if options.from is some(name) {
    stretch = find_pullout(trip.route, "--from", name)
    trip.stay = Stay { stretch, waited: options.waited else 0 }
  }

  if options.rest is some(minutes) and options.rest_at is some(name) {
    trip.rest = read_rest(trip, minutes, name)
  }

  trip
}

fn read_truck(file: cli.File, loads: Text?) -> Truck {
  rig = load(file, source => truck.parse(source))
  list = loads else return rig
  count = rig.axles.size.with_noun("load", "loads")
  range = "{truck.min_load_kg} to {truck.max_load_kg}"
  message = "--loads needs {count}, one for each axle, in whole kg from {range}"
  rig.with_loads(list) else fail BadInput { message }
}

fn read_temps(rig: Truck, list: Str) -> List<Celsius> {
  count = rig.axles.size.with_noun("temperature", "temperatures")
  range = "{truck.min_celsius} to {truck.max_celsius}"
  message = "--temps needs {count}, one for each axle, in C from {range}"
  measured.parse(rig, list) else fail BadInput { message }
}

fn read_rest(trip: Trip, minutes: RestMinutes, name: Str) -> DriverRest {
  rest = DriverRest { stretch: find_pullout(trip.route, "--rest-at", name), minutes }
  if rest.is_behind(trip.stay) {
    fail BadInput { message: "--rest-at: that pullout is behind the truck" }
  }

  rest
}

// Returns the stretch that ends at the pullout which this option names.
fn find_pullout(road: Route, option: Str, name: Str) -> Size {
  road.find_pullout(name) catch e { fail BadInput { message: "{option}: {e.reason}" } }
}

fn report_error(exit_code: u8, message: Str) -> u8 {
  io.report(exit_code, "brakes: {system.unquoted_line(message)}")
}

fn main() -> u8 {
  options = cli.read<Options>("brakes", reject_repeats: true) catch e { return cli.report(e) }
  trip = read_trip(options) catch e { return report_error(2, e.message) }
  batches = max(cores.count(), fewest_batches)
  (outcome, effort) = search(trip, Settings { step: options.step, width: options.width, batches })
  match outcome {
    :found(plan) => {
      io.write_stdout(planning_sheet(plan, effort)) catch e {
        return report_error(3, "the sheet is incomplete: {e}")
      }

      0
    }
    :blocked(obstacle) => {
      io.print_error(refusal(trip, obstacle, effort).trim_end())
      1
    }
  }
}
