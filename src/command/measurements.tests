// Planning from measured brakes, at the route's start or from a pullout.
import server/scenarios { CommandResult, run_command }
import ../main { with_tool }
import ../samples { expected_warning }
import ./helpers {
  elk_flats, ending_at, from_turnout, hill, lower_canyon, plan_for, road, upper_canyon, verdict,
  write_route,
}

test "measured brakes replace the route's, and the whole route is planned" with scenarios {
  with_tool(() => {
    write_route([hill(3600)])
    usual = run_command("truck.json route.json").stdout
    heading = "brakes as measured (steer 60, drive 1 60, drive 2 60, trailer 1 60, trailer 2 60)"
    expect run_command("truck.json route.json --temps 60,60,60,60,60")
      == CommandResult { stdout: usual.replace("brakes at 60 C", heading) }
    expect plan_for("--temps 180,180,200.5,180,180") != verdict(usual)
  })
}

test "a measurement with too little margin is refused, ahead of any other refusal" with scenarios {
  with_tool(() => {
    write_route([hill(3600, max_kmh: 10)], name: "Hills")
    stderr = """
      Backline rig: Hills
      Load        35400 kg (steer 5400, drive 1 7700, drive 2 7700, trailer 1 7300, trailer 2 7300)
      Route       3.6 km, 0 m up and 180 m down
      Start       air at 18 C, brakes as measured (steer 245, drive 1 250.5, drive 2 250.5, trailer 1 181, trailer 2 183)
      Limit       260 C, with over 15 C to spare after an emergency stop
      Conditions  as serviced, worn drums, weak trailer, weak engine brake

      No plan is offered: drive 1 measures 250.5 C, which leaves too little margin. Let the brakes cool, and measure again.

      """
    expect run_command("truck.json route.json --temps 245,250.5,250.5,181,183")
      == CommandResult { exit_code: 1, stderr }
  })
}

test "no wait makes up for a measurement with too little margin" with scenarios {
  with_tool(() => {
    write_route([upper_canyon(1440), lower_canyon()])
    ended = from_turnout("--temps 170,245,245,181,183")
    expect (ended.exit_code, ended.stdout) == (1, "")
    expect ended.stderr.ends_with(
      "\n\nNo plan is offered: drive 1 measures 245 C, which leaves too little margin. "
        + "Let the brakes cool, and measure again.\n"
    )
  })
}

// No gear suits the ramp, but it's the steepest downgrade.
test "a ramp that's behind isn't driven, but stops are still reckoned on it" with scenarios {
  with_tool(() => {
    write_route([
      road("Yard ramp", 5, 10, [(200, -12.0)]),
      upper_canyon(),
      ending_at(road("Valley grade", 50, 70, [(3000, -6.0), (1000, -1.0)]), "Elk Creek", 3),
      elk_flats(),
    ])

    stdout = """
      Backline rig: Canyon road
      Load        35400 kg (steer 5400, drive 1 7700, drive 2 7700, trailer 1 7300, trailer 2 7300)
      Route       16.2 km, 0 m up and 748 m down
      From        Miner's turnout at km 8.2, parked 25 of 20 min
      Start       air at 18 C, brakes as measured (steer 120, drive 1 141.5, drive 2 150, trailer 1 138, trailer 2 139)
      Limit       260 C, with over 15 C to spare after an emergency stop
      Conditions  as serviced, worn drums, weak trailer, weak engine brake

      Quickest tested plan: 0:08:03, with no stops
      At km  Stretch       km/h  Gear    Takes  Peak C  End C  Margin C
        8.2  Valley grade    52  7th   0:04:37     158    148        78
       12.2  Elk Flats       70  9th   0:03:26     148    120        68

      {expected_warning}

      Thinnest margins
      At km  Stretch       Axle     Condition          Brakes C  Emergency C  Margin C
       12.2  Elk Flats     drive 2  weak engine brake       148          192        68
       11.2  Valley grade  drive 2  weak engine brake       158          182        78

      Ran 144 trials, covering every combination of the tested speeds and stops.

      """
    expect from_turnout("--temps 120,141.5,150,138,139 --waited 25") == CommandResult { stdout }
  })
}

test "a refusal from a pullout names a stretch ahead, at its distance on the route" with scenarios {
  with_tool(() => {
    write_route([upper_canyon(), lower_canyon()])
    ended = from_turnout("--temps 170,188,190,181,183 --waited 20")
    expect (ended.exit_code, ended.stdout) == (1, "")
    lines = ended.stderr.lines()
    expect lines[3] == "From        Miner's turnout at km 8.0, parked 20 of 20 min"
    expect lines[8].ends_with("through Lower canyon.")
      and lines[11].starts_with(" 15.3  Lower canyon")

    write_route([upper_canyon(), road("Yard ramp", 5, 10, [(200, -12.0)])])
    stderr = "No plan is offered: no gear runs at the 5 to 10 km/h that Yard ramp allows.\n"
    expect from_turnout("--temps 60,60,60,60,60") == CommandResult { exit_code: 1, stderr }
  })
}

test "a plan from a pullout opens with a wait, if the stay has time left for it" with scenarios {
  with_tool(() => {
    write_route([upper_canyon(), lower_canyon()])
    stdout = """
      Backline rig: Canyon road
      Load        35400 kg (steer 5400, drive 1 7700, drive 2 7700, trailer 1 7300, trailer 2 7300)
      Route       15.3 km, 0 m up and 964 m down
      From        Miner's turnout at km 8.0, parked 5 of 20 min
      Start       air at 18 C, brakes as measured (steer 170, drive 1 188, drive 2 190, trailer 1 181, trailer 2 183)
      Limit       260 C, with over 15 C to spare after an emergency stop
      Conditions  as serviced, worn drums, weak trailer, weak engine brake

      Quickest tested plan: 0:23:25, 15 min of it in pullouts
      At km  Stretch                         km/h  Gear    Takes  Peak C  End C  Margin C
        8.0  STOP 15 min at Miner's turnout              0:15:00     190    126        70
        8.0  Lower canyon                      52  7th   0:08:25     224    224        15

      {expected_warning}

      Thinnest margins
      At km  Stretch       Axle     Condition          Brakes C  Emergency C  Margin C
       15.3  Lower canyon  drive 2  weak engine brake       224          245        15

      Ran 252 trials, covering every combination of the tested speeds and stops.

      """
    expect from_turnout("--temps 170,188,190,181,183 --waited 5") == CommandResult { stdout }

    late = from_turnout("--temps 170,188,190,181,183 --waited 6")
    expect (late.exit_code, late.stdout) == (1, "")
    expect late.stderr.contains("keeps its margin through Lower canyon.")
  })
}

test "an opening wait works with new loads, cold brakes and a later stop" with scenarios {
  with_tool(() => {
    write_route([
      upper_canyon(12),
      ending_at(road("Middle canyon", 52, 52, [(4000, -7.0)]), "Elk Creek", 15),
      road("Lower canyon", 50, 52, [(3500, -7.0)]),
    ])

    stdout = """
      Backline rig: Canyon road
      Load        35600 kg (steer 5400, drive 1 7900, drive 2 7900, trailer 1 7200, trailer 2 7200)
      Route       15.5 km, 0 m up and 1018 m down
      From        Miner's turnout at km 8.0, parked 0 of 12 min
      Start       air at 18 C, brakes as measured (steer 109, drive 1 196, drive 2 200, trailer 1 108, trailer 2 31)
      Check       trailer 1 is cold, and may not be braking. This plan counts on it, and may be unsafe
      Check       trailer 2 is cold, and may not be braking. This plan counts on it, and may be unsafe
      Limit       260 C, with over 15 C to spare after an emergency stop
      Conditions  as serviced, worn drums, weak trailer, weak engine brake

      Quickest tested plan: 0:31:39, 23 min of it in pullouts
      At km  Stretch                        km/h  Gear    Takes  Peak C  End C  Margin C
        8.0  STOP 9 min at Miner's turnout              0:09:00     200    156        60
        8.0  Middle canyon                    52  7th   0:04:37     222    222        16
       12.0  STOP 14 min at Elk Creek                   0:14:00     244    164        16
       12.0  Lower canyon                     52  7th   0:04:02     222    222        16

      {expected_warning}

      Thinnest margins
      At km  Stretch        Axle     Condition          Brakes C  Emergency C  Margin C
       12.0  Middle canyon  drive 2  weak engine brake       222          244        16
       15.5  Lower canyon   drive 2  weak engine brake       222          244        16

      Ran 852 trials, covering every combination of the tested speeds and stops.

      """
    expect from_turnout("--temps 109,196,200,108,31 --loads 5400,7900,7900,7200,7200")
      == CommandResult { stdout }
  })
}

test "the example's brakes at 210 C need 19 minutes at Miner's turnout" with scenarios {
  with_tool(() => {
    expect from_turnout("--temps 210,210,210,210,210").stdout
      .contains(" 19.0  STOP 19 min at Miner's turnout ")
  })
}
