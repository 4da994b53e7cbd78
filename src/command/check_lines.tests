// The Check lines, which name each brake that was measured cold among hot ones.
import server/scenarios { CommandResult, run_command }
import ../main { with_tool }
import ../samples { expected_warning, truck_json }
import ../truck
import ./helpers { from_turnout, road, write_last_hill, write_route, write_truck }

test "each cold brake gets a Check line, and there's still a plan" with scenarios {
  with_tool(() => {
    write_route([road("The hill", 50, 60, [(3000, -7.0), (1000, -3.0)])], air_c: -12.0)
    stdout = """
      Backline rig: Canyon road
      Load        35400 kg (steer 5400, drive 1 7700, drive 2 7700, trailer 1 7300, trailer 2 7300)
      Route       4.0 km, 0 m up and 239 m down
      Start       air at -12 C, brakes as measured (steer -12, drive 1 38, drive 2 36.5, trailer 1 13, trailer 2 12.5)
      Check       steer is cold, and may not be braking. This plan counts on it, and may be unsafe
      Check       trailer 2 is cold, and may not be braking. This plan counts on it, and may be unsafe
      Limit       260 C, with over 15 C to spare after an emergency stop
      Conditions  as serviced, worn drums, weak trailer, weak engine brake

      Quickest tested plan: 0:04:00, with no stops
      At km  Stretch   km/h  Gear    Takes  Peak C  End C  Margin C
        0.0  The hill    60  8th   0:04:00     160    149        72

      {expected_warning}

      Thinnest margins
      At km  Stretch   Axle     Condition          Brakes C  Emergency C  Margin C
        3.0  The hill  drive 1  weak engine brake       160          188        72

      Ran 16 trials, covering every combination of the tested speeds and stops.

      """
    expect run_command("truck.json route.json --temps -12,38,36.5,13,12.5")
      == CommandResult { stdout }
  })
}

test "the example's sheet says that it counts on a cold trailer 2" with scenarios {
  with_tool(() => {
    expect from_turnout("--temps 210,210,210,210,20").stdout.lines()[5]
      == "Check       trailer 2 is cold, and may not be braking. "
        + "This plan counts on it, and may be unsafe"
  })
}

test "a plan counts on a cold brake unless its grip is 0 in every condition" with scenarios {
  with_tool(() => {
    var rig = truck.parse(truck_json)
    for edit condition in rig.conditions { condition.grip_percent["trailer 2"] = 0.0 }
    rig.conditions[2].grip_percent["trailer 1"] = 0.0
    write_truck(rig)
    write_last_hill()
    stdout = """
      Backline rig: Last hill
      Load        35400 kg (steer 5400, drive 1 7700, drive 2 7700, trailer 1 7300, trailer 2 7300)
      Route       3.0 km, 0 m up and 209 m down
      Start       air at 18 C, brakes as measured (steer 110, drive 1 120, drive 2 120, trailer 1 25, trailer 2 20)
      Check       trailer 1 is cold, and may not be braking. This plan counts on it, and may be unsafe
      Check       trailer 2 is cold, and may not be braking
      Limit       260 C, with over 15 C to spare after an emergency stop
      Conditions  as serviced, worn drums, weak trailer, weak engine brake

      Quickest tested plan: 0:03:28, with no stops
      At km  Stretch    km/h  Gear    Takes  Peak C  End C  Margin C
        0.0  Mill hill    52  7th   0:03:28     195    195        38

      {expected_warning}

      Thinnest margins
      At km  Stretch    Axle     Condition          Brakes C  Emergency C  Margin C
        3.0  Mill hill  drive 2  weak engine brake       195          222        38

      Ran 16 trials, covering every combination of the tested speeds and stops.

      """
    expect run_command("truck.json route.json --temps 110,120,120,25,20")
      == CommandResult { stdout }
  })
}

test "a refusal has its Check lines too" with scenarios {
  hottest = each(244, 245)
  with_tool(() => {
    write_route([road("The hill", 50, 60, [(3000, -7.0)])])
    ended = run_command("truck.json route.json --temps 200,{hottest},200,200,31")
    expect (ended.exit_code, ended.stdout) == (1, "")
    expect ended.stderr.lines()[4] == "Check       trailer 2 is cold, and may not be braking"
  })
}
