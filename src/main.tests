// These tests run the real main on a simulated machine. So do those in command/, which has a file
// for each subject.
import server/scenarios { CommandResult, run_command, write_file }
import ./command/helpers { plan_for, road, write_route }
import ./samples { edited, expected_warning, route_json, truck_json }

const example_sheet: [u8] = embed "../examples/sheet.txt"
const long_stop_json: [u8] = embed "../examples/long_stop.json"

// Runs the scene on a machine that has the example's truck.json and route.json.
pub fn with_tool(scene: fn()) {
  scenarios.run(main, autostart: false, () => {
    write_file("truck.json", truck_json)
    write_file("route.json", route_json)
    scene()
  })
}

test "the example prints its sheet" with scenarios {
  with_tool(() => {
    sheet = example_sheet.utf8() else panic("the sheet is UTF-8")
    expect run_command("truck.json route.json") == CommandResult { stdout: sheet }
  })
}

test "a narrow search finds a slower plan for the example, and says that it was narrow"
    with scenarios {
  with_tool(() => {
    stdout = """
      Backline rig: Silver Pass to Riverton
      Load        35400 kg (steer 5400, drive 1 7700, drive 2 7700, trailer 1 7300, trailer 2 7300)
      Route       64.0 km, 839 m up and 1778 m down
      Start       air at 18 C, brakes at 60 C
      Limit       260 C, with over 15 C to spare after an emergency stop
      Conditions  as serviced, worn drums, weak trailer, weak engine brake

      Quickest tested plan: 1:23:21, 17 min of it in pullouts
      At km  Stretch                            km/h  Gear    Takes  Peak C  End C  Margin C
        0.0  Silver Pass climb                    60  8th   0:11:00      60     39       164
       11.0  Upper canyon                         52  7th   0:09:14     138    138        99
       19.0  STOP 10 min at Miner's turnout                 0:10:00     161    122        99
       19.0  Lower canyon                         52  7th   0:08:25     222    222        16
       26.3  STOP 7 min at Elk Creek rest area              0:07:00     244    200        16
       26.3  Elk Flats                            70  9th   0:13:43     200     87        19
       42.3  Crow Ridge climb                     55  8th   0:07:38     103     71       132
       49.3  The switchbacks                      38  6th   0:08:13     163    163        85
       54.5  Riverton grade                       70  8th   0:08:09     183    156        36

      {expected_warning}

      Thinnest margins
      At km  Stretch           Axle     Condition          Brakes C  Emergency C  Margin C
       26.3  Lower canyon      drive 2  weak engine brake       222          244        16
       61.0  Riverton grade    drive 2  weak engine brake       183          224        36
       54.5  Riverton grade    drive 2  weak engine brake       163          204        56
       19.0  Upper canyon      drive 2  weak engine brake       138          161        99
       42.3  Crow Ridge climb  drive 2  weak engine brake       103          128       132

      Ran 34,480 trials, following only the most promising plans. A larger --width follows more.

      """
    expect run_command("truck.json route.json --width 4") == CommandResult { stdout }
  })
}

test "a larger width shortens a long stop, as README.md says" with scenarios {
  with_tool(() => {
    write_file("route.json", long_stop_json)
    expect plan_for("").starts_with("Quickest tested plan: 2:38:56,")
    expect plan_for("--width 4096").starts_with("Quickest tested plan: 1:54:06,")
  })
}

test "if no plan passes, none is printed" with scenarios {
  with_tool(() => {
    write_file("truck.json", edited(truck_json, `"limit_c": 260`, `"limit_c": 200`))
    ended = run_command("truck.json route.json --width 16")
    expect (ended.exit_code, ended.stdout) == (1, "")
    expect ended.stderr.lines()[7..11].join("\n") == """
      No plan is offered: none that was tested keeps its margin through Lower canyon.
      The coolest attempt fails here:
      At km  Stretch       Axle     Condition          Brakes C  Emergency C  Margin C
       26.3  Lower canyon  drive 2  weak engine brake       201          223       -23
      """
    expect ended.stderr.contains("trials, following only the most promising plans.")
  })
}

test "a stretch that no gear suits has no plan" with scenarios {
  with_tool(() => {
    write_file("route.json", edited(route_json, `"max_kmh": 55`, `"max_kmh": 15`))
    stderr = "No plan is offered: no gear runs at the 1 to 15 km/h that Crow Ridge climb allows.\n"
    expect run_command("truck.json route.json --width 16") == CommandResult { exit_code: 1, stderr }
  })
}

test "a stretch that no gear suits gets one line, even after a stretch that passes" with scenarios {
  with_tool(() => {
    stretches = [
      road("Mill hill", 50, 60, [(1000, -5.0)]),
      road("Yard ramp", 5, 10, [(200, -12.0)]),
    ]

    write_route(stretches, name: "Yard road", start_c: 40.0)
    stderr = "No plan is offered: no gear runs at the 5 to 10 km/h that Yard ramp allows.\n"
    expect run_command("truck.json route.json") == CommandResult { exit_code: 1, stderr }
  })
}

test "the example's sheet warns that going slower can be hotter" with scenarios {
  with_tool(() => {
    expect run_command("truck.json route.json").stdout
      .contains("\nThe margins are for these very speeds. Going slower in the same gear can heat")
  })
}
