// These tests run the real main on a simulated machine. So do those in command/, which has a file
// for each subject.
import server/scenarios { CommandResult, run_command, write_file }
import ./samples { edited, route_json, truck_json }

const example_sheet: [u8] = embed "../examples/sheet.txt"

// Runs the scene on a machine that has the example's truck.json and route.json.
pub fn with_tool(scene: fn()) {
  scenarios.run(main, autostart: false, () => {
    write_file("truck.json", truck_json)
    write_file("route.json", route_json)
    scene()
  })
}

test "the example prints its sheet" with scenarios {
  with_tool(() => {
    sheet = example_sheet.utf8() else panic("the sheet is UTF-8")
    expect run_command("truck.json route.json") == CommandResult { stdout: sheet }
  })
}

test "if no plan passes, none is printed" with scenarios {
  with_tool(() => {
    write_file("truck.json", edited(truck_json, `"limit_c": 260`, `"limit_c": 200`))
    ended = run_command("truck.json route.json --width 16")
    expect (ended.exit_code, ended.stdout) == (1, "")
    expect ended.stderr.lines()[7..11].join("\n") == """
      No plan is offered: none that was tested keeps its margin through Lower canyon.
      The coolest attempt fails here:
      At km  Stretch       Axle     Condition          Brakes C  Emergency C  Margin C
       26.3  Lower canyon  drive 2  weak engine brake       201          223       -23
      """
    expect ended.stderr.contains("trials, following only the most promising plans.")
  })
}

test "a stretch that no gear suits has no plan" with scenarios {
  with_tool(() => {
    write_file("route.json", edited(route_json, `"max_kmh": 55`, `"max_kmh": 15`))
    stderr = "No plan is offered: no gear runs at the 1 to 15 km/h that Crow Ridge climb allows.\n"
    expect run_command("truck.json route.json --width 16") == CommandResult { exit_code: 1, stderr }
  })
}

test "the example's sheet warns that going slower can be hotter" with scenarios {
  with_tool(() => {
    expect run_command("truck.json route.json").stdout
      .contains("\nThe margins are for these very speeds. Going slower in the same gear can heat")
  })
}
