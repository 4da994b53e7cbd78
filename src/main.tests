// These tests run the real main on a simulated machine.
import server/scenarios { CommandResult, run_command, write_file }
import ./samples { edited, route_json, truck_json }

const example_sheet: [u8] = embed "../examples/sheet.txt"

fn with_tool(scene: fn()) {
  scenarios.run(main, autostart: false, () => {
    write_file("truck.json", truck_json)
    write_file("route.json", route_json)
    scene()
  })
}

fn refused(message: Str) -> CommandResult {
  CommandResult { exit_code: 2, stderr: "brakes: {message}\n" }
}

test "the example prints its sheet" with scenarios {
  with_tool(() => {
    sheet = example_sheet.utf8() else panic("the sheet is UTF-8")
    expect run_command("truck.json route.json") == CommandResult { stdout: sheet }
  })
}

test "if no plan passes, none is printed" with scenarios {
  with_tool(() => {
    write_file("truck.json", edited(truck_json, `"limit_c": 260`, `"limit_c": 200`))
    ended = run_command("truck.json route.json --width 16")
    expect (ended.exit_code, ended.stdout) == (1, "")
    expect ended.stderr.lines()[7..11].join("\n") == """
      No plan is offered: none that was tested keeps its margin through Lower canyon.
      The coolest attempt fails here:
      At km  Stretch       Axle     Condition          Brakes C  Emergency C  Margin C
       26.3  Lower canyon  drive 2  weak engine brake       201          223       -23
      """
  })
}

test "a stretch that no gear suits has no plan" with scenarios {
  with_tool(() => {
    write_file("route.json", edited(route_json, `"max_kmh": 55`, `"max_kmh": 15`))
    stderr = "No plan is offered: no gear runs at the 1 to 15 km/h that Crow Ridge climb allows.\n"
    expect run_command("truck.json route.json --width 16") == CommandResult { exit_code: 1, stderr }
  })
}

test "a lighter load needs no stop, and a heavier one has no plan" with scenarios {
  with_tool(() => {
    light = run_command("truck.json route.json --width 16 --loads 5200,6000,6000,5000,5000")
    expect light.stdout.contains("27200 kg (steer 5200, drive 1 6000,")
    expect light.stdout.contains("with no stops")
    heavy = run_command("truck.json route.json --width 16 --loads 5500,9000,9000,9000,9000")
    expect (heavy.exit_code, heavy.stdout) == (1, "")
    expect run_command("truck.json route.json --loads 5200")
      == refused("--loads needs 5 loads, one for each axle, in whole kg from 1 to 1000000")
  })
}

test "bad input exits with 2, and says where it is" with scenarios {
  with_tool(() => {
    expect run_command("x route.json") == refused("x: no such file or folder")
    write_file("bad.json", edited(truck_json, "5400", "0"))
    expect run_command("bad.json route.json")
      == refused(`bad.json: "axles[0].load_kg": must be 1 to 1000000`)
    expect run_command("truck.json").exit_code == 2
    expect run_command("truck.json route.json --step 0").exit_code == 2
    expect run_command("truck.json route.json --width 1").exit_code == 2
  })
}
