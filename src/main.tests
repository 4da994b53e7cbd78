// These tests run the real main on a simulated machine.
import server/scenarios { CommandResult, run_command, write_file }
import ./samples { edited, route_json, truck_json }

fn with_tool(scene: fn()) {
  scenarios.run(main, autostart: false, () => {
    write_file("truck.json", truck_json)
    write_file("route.json", route_json)
    scene()
  })
}

fn refused(message: Str) -> CommandResult {
  CommandResult { exit_code: 2, stderr: "brakes: {message}\n" }
}

test "the examples are read" with scenarios {
  with_tool(() => {
    expect run_command("truck.json route.json")
      == CommandResult { stdout: "Backline rig, 35400 kg, on Silver Pass to Riverton, 64000 m\n" }
  })
}

test "bad input exits with 2, and says where it is" with scenarios {
  with_tool(() => {
    expect run_command("x route.json") == refused("x: no such file or folder")
    write_file("bad.json", edited(truck_json, "5400", "0"))
    expect run_command("bad.json route.json")
      == refused(`bad.json: "axles[0].load_kg": must be 1 to 1000000`)
    expect run_command("truck.json").exit_code == 2
  })
}
