// These tests run the real main on a simulated machine.
import server/scenarios { CommandResult, run_command, write_file }
import ./samples { edited, route_json, truck_json }

const example_sheet: [u8] = embed "../examples/sheet.txt"

fn with_tool(scene: fn()) {
  scenarios.run(main, autostart: false, () => {
    write_file("truck.json", truck_json)
    write_file("route.json", route_json)
    scene()
  })
}

fn refused(message: Str) -> CommandResult {
  CommandResult { exit_code: 2, stderr: "brakes: {message}\n" }
}

test "the example prints its sheet" with scenarios {
  with_tool(() => {
    sheet = example_sheet.utf8() else panic("the sheet is UTF-8")
    expect run_command("truck.json route.json") == CommandResult { stdout: sheet }
  })
}

test "if no plan passes, none is printed" with scenarios {
  with_tool(() => {
    write_file("truck.json", edited(truck_json, `"limit_c": 260`, `"limit_c": 200`))
    expect run_command("truck.json route.json --width 16")
      == CommandResult { exit_code: 1, stderr: "brakes: no plan passes\n" }
  })
}

test "bad input exits with 2, and says where it is" with scenarios {
  with_tool(() => {
    expect run_command("x route.json") == refused("x: no such file or folder")
    write_file("bad.json", edited(truck_json, "5400", "0"))
    expect run_command("bad.json route.json")
      == refused(`bad.json: "axles[0].load_kg": must be 1 to 1000000`)
    expect run_command("truck.json").exit_code == 2
    expect run_command("truck.json route.json --step 0").exit_code == 2
    expect run_command("truck.json route.json --width 1").exit_code == 2
  })
}
