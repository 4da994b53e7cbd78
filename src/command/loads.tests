// The axle loads, from --loads or from the truck's file.
import json
import server/scenarios { CommandResult, run_command, write_file }
import ../main { with_tool }
import ../samples { edited, expected_warning, truck_json }
import ../truck
import ./helpers { bad_input, road, write_last_hill, write_route }

const wrong_loads = "--loads needs 5 loads, one for each axle, in whole kg from 100 to 1000000"

test "a lighter load needs no stop, and a heavier one has no plan" with scenarios {
  with_tool(() => {
    light = run_command("truck.json route.json --width 16 --loads 5200,6000,6000,5000,5000")
    expect light.stdout.contains("27200 kg (steer 5200, drive 1 6000,")
    expect light.stdout.contains("with no stops")
    heavy = run_command("truck.json route.json --width 16 --loads 5500,9000,9000,9000,9000")
    expect (heavy.exit_code, heavy.stdout) == (1, "")
    expect run_command("truck.json route.json --loads 5200") == bad_input(wrong_loads)
  })
}

test "a load of 100 kg gets its sheet" with scenarios {
  with_tool(() => {
    write_last_hill()
    stdout = """
      Backline rig: Last hill
      Load        28200 kg (steer 5400, drive 1 7700, drive 2 7700, trailer 1 100, trailer 2 7300)
      Route       3.0 km, 0 m up and 209 m down
      Start       air at 18 C, brakes at 40 C
      Limit       260 C, with over 15 C to spare after an emergency stop
      Conditions  as serviced, worn drums, weak trailer, weak engine brake

      Quickest tested plan: 0:03:00, with no stops
      At km  Stretch    km/h  Gear    Takes  Peak C  End C  Margin C
        0.0  Mill hill    60  8th   0:03:00     131    131       100

      {expected_warning}

      Thinnest margins
      At km  Stretch    Axle     Condition          Brakes C  Emergency C  Margin C
        3.0  Mill hill  drive 2  weak engine brake       131          160       100

      Ran 16 trials, covering every combination of the tested speeds and stops.

      """
    expect run_command("truck.json route.json --loads 5400,7700,7700,100,7300")
      == CommandResult { stdout }
  })
}

test "loads in tonnes are refused, with the range in kg" with scenarios {
  with_tool(() => {
    expect run_command("truck.json route.json --loads 5,8,8,7,7") == bad_input(wrong_loads)
    write_file("light.json", edited(truck_json, "5400", "99"))
    expect run_command("light.json route.json")
      == bad_input(`light.json: "axles[0].load_kg": must be 100 to 1000000 kg, in digits alone`)
    write_file("tonnes.json", edited(truck_json, "5400", "5.4"))
    expect run_command("tonnes.json route.json")
      == bad_input(`tonnes.json: "axles[0].load_kg": must be 100 to 1000000 kg, in digits alone`)
  })
}

// Gives one of the example's axles this load, by --loads and then by the truck's file.
fn expect_only_loads_in_range(axle: Size, load: Str) {
  var loads: List<Text> = ["5400", "7700", "7700", "7300", "7300"], rig = truck.parse(truck_json)
  loads[axle] = load
  rig.axles[axle].load_kg = 123_456
  write_file("loaded.json", json.encode(rig).replace("123456", load))
  write_route([road("Flats", 60, 60, [(100, 0.0)])])
  for (command, source) in [
    ("truck.json route.json --loads {loads.join(",")}", "--loads"),
    ("loaded.json route.json", "load_kg"),
  ] {
    ended = run_command(command)
    if load.to_int() is some(kg) and 100 <= kg <= 1_000_000 {
      expect ended.exit_code <= 1
      expect (ended.stdout + ended.stderr).lines()[1].contains("{rig.axles[axle].name} {kg}")
    } else {
      expect (ended.exit_code, ended.stdout) == (2, "")
      expect ended.stderr.contains(source) and ended.stderr.contains("100 to 1000000")
    }
  }
}

type ExampleAxle = Int where 0 <= it < 5

test "a load is used only if it's whole kg in range" (axle: ExampleAxle, kg: i32) with scenarios {
  with_tool(() => {
    expect_only_loads_in_range(axle, "{kg}")
    expect_only_loads_in_range(axle, (F64(kg) / 1000.0).to_fixed(1))
  })
}

test "that holds at both ends of the range, on every axle" with scenarios {
  (axle, kg) = (each(0..5), each(99, 100, 1_000_000, 1_000_001))
  with_tool(() => expect_only_loads_in_range(axle, "{kg}"))
}
