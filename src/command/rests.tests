// Fitting in the driver's rest.
import server/scenarios { CommandResult, run_command }
import ../main { with_tool }
import ../samples { expected_warning }
import ../truck { Celsius }
import ./helpers { at_elk_creek, at_turnout, from_turnout, write_slow_canyon }

test "a rest is an ordinary stop, and has a line in the heading" with scenarios {
  with_tool(() => {
    write_slow_canyon()
    stdout = """
      Backline rig: Canyon road
      Load        35400 kg (steer 5400, drive 1 7700, drive 2 7700, trailer 1 7300, trailer 2 7300)
      Route       15.3 km, 0 m up and 964 m down
      Rest        at least 18 min at Miner's turnout
      Start       air at 18 C, brakes at 40 C
      Limit       260 C, with over 15 C to spare after an emergency stop
      Conditions  as serviced, worn drums, weak trailer, weak engine brake

      Quickest tested plan: 0:35:39, 18 min of it in pullouts
      At km  Stretch                         km/h  Gear    Takes  Peak C  End C  Margin C
        0.0  Upper canyon                      52  7th   0:09:14     135    135       104
        8.0  STOP 18 min at Miner's turnout              0:18:00     156     97       104
        8.0  Lower canyon                      52  7th   0:08:25     206    206        32

      {expected_warning}

      Thinnest margins
      At km  Stretch       Axle     Condition          Brakes C  Emergency C  Margin C
       15.3  Lower canyon  drive 2  weak engine brake       206          228        32
        8.0  Upper canyon  drive 2  weak engine brake       135          156       104

      Ran 108 trials, covering every combination of the tested speeds and stops.

      """
    expect run_command("truck.json route.json --rest 18" + at_turnout) == CommandResult { stdout }
  })
}

test "a rest is made longer if that gets the truck through" with scenarios {
  with_tool(() => {
    write_slow_canyon()
    stdout = """
      Backline rig: Canyon road
      Load        35400 kg (steer 5400, drive 1 7700, drive 2 7700, trailer 1 7300, trailer 2 7300)
      Route       15.3 km, 0 m up and 964 m down
      Rest        at least 5 min at Miner's turnout
      Start       air at 18 C, brakes at 40 C
      Limit       260 C, with over 15 C to spare after an emergency stop
      Conditions  as serviced, worn drums, weak trailer, weak engine brake

      Quickest tested plan: 0:25:39, 8 min of it in pullouts
      At km  Stretch                        km/h  Gear    Takes  Peak C  End C  Margin C
        0.0  Upper canyon                     52  7th   0:09:14     135    135       104
        8.0  STOP 8 min at Miner's turnout              0:08:00     156    126       104
        8.0  Lower canyon                     52  7th   0:08:25     224    224        15

      {expected_warning}

      Thinnest margins
      At km  Stretch       Axle     Condition          Brakes C  Emergency C  Margin C
       15.3  Lower canyon  drive 2  weak engine brake       224          245        15
        8.0  Upper canyon  drive 2  weak engine brake       135          156       104

      Ran 524 trials, covering every combination of the tested speeds and stops.

      """
    expect run_command("truck.json route.json --rest 5" + at_turnout) == CommandResult { stdout }
  })
}

test "the opening wait makes up the rest that --waited doesn't" with scenarios {
  with_tool(() => {
    write_slow_canyon()
    stdout = """
      Backline rig: Canyon road
      Load        35400 kg (steer 5400, drive 1 7700, drive 2 7700, trailer 1 7300, trailer 2 7300)
      Route       15.3 km, 0 m up and 964 m down
      From        Miner's turnout at km 8.0, parked 6 of 20 min
      Rest        at least 15 min at Miner's turnout
      Start       air at 18 C, brakes as measured (steer 70, drive 1 85, drive 2 88, trailer 1 80, trailer 2 81)
      Limit       260 C, with over 15 C to spare after an emergency stop
      Conditions  as serviced, worn drums, weak trailer, weak engine brake

      Quickest tested plan: 0:17:25, 9 min of it in pullouts
      At km  Stretch                        km/h  Gear    Takes  Peak C  End C  Margin C
        8.0  STOP 9 min at Miner's turnout              0:09:00      88     71       172
        8.0  Lower canyon                     52  7th   0:08:25     191    191        48

      {expected_warning}

      Thinnest margins
      At km  Stretch       Axle     Condition          Brakes C  Emergency C  Margin C
       15.3  Lower canyon  drive 2  weak engine brake       191          212        48

      Ran 96 trials, covering every combination of the tested speeds and stops.

      """
    expect from_turnout("--temps 70,85,88,80,81 --waited 6 --rest 15" + at_turnout)
      == CommandResult { stdout }
  })
}

test "a driver who has had the rest may leave at once" with scenarios {
  with_tool(() => {
    write_slow_canyon()
    stdout = """
      Backline rig: Canyon road
      Load        35400 kg (steer 5400, drive 1 7700, drive 2 7700, trailer 1 7300, trailer 2 7300)
      Route       15.3 km, 0 m up and 964 m down
      From        Miner's turnout at km 8.0, parked 16 of 20 min
      Rest        at least 15 min at Miner's turnout
      Start       air at 18 C, brakes as measured (steer 70, drive 1 85, drive 2 88, trailer 1 80, trailer 2 81)
      Limit       260 C, with over 15 C to spare after an emergency stop
      Conditions  as serviced, worn drums, weak trailer, weak engine brake

      Quickest tested plan: 0:08:25, with no stops
      At km  Stretch       km/h  Gear    Takes  Peak C  End C  Margin C
        8.0  Lower canyon    52  7th   0:08:25     201    201        37

      {expected_warning}

      Thinnest margins
      At km  Stretch       Axle     Condition          Brakes C  Emergency C  Margin C
       15.3  Lower canyon  drive 2  weak engine brake       201          223        37

      Ran 76 trials, covering every combination of the tested speeds and stops.

      """
    expect from_turnout("--temps 70,85,88,80,81 --waited 16 --rest 15" + at_turnout)
      == CommandResult { stdout }
  })
}

test "time at another pullout doesn't count toward the rest" with scenarios {
  with_tool(() => {
    write_slow_canyon(has_flats: true)
    stdout = """
      Backline rig: Canyon road
      Load        35400 kg (steer 5400, drive 1 7700, drive 2 7700, trailer 1 7300, trailer 2 7300)
      Route       31.3 km, 35 m up and 1009 m down
      From        Miner's turnout at km 8.0, parked 10 of 20 min
      Rest        at least 30 min at Elk Creek rest area
      Start       air at 18 C, brakes as measured (steer 120, drive 1 141, drive 2 150, trailer 1 138, trailer 2 139)
      Limit       260 C, with over 15 C to spare after an emergency stop
      Conditions  as serviced, worn drums, weak trailer, weak engine brake

      Quickest tested plan: 0:57:25, 37 min of it in pullouts
      At km  Stretch                             km/h  Gear    Takes  Peak C  End C  Margin C
        8.0  STOP 7 min at Miner's turnout                   0:07:00     150    125       110
        8.0  Lower canyon                          52  7th   0:08:25     223    223        16
       15.3  STOP 30 min at Elk Creek rest area              0:30:00     244    107        16
       15.3  Elk Flats                             80  10th  0:12:00     107     54       102

      {expected_warning}

      Thinnest margins
      At km  Stretch       Axle     Condition          Brakes C  Emergency C  Margin C
       15.3  Lower canyon  drive 2  weak engine brake       223          244        16

      Ran 1,180 trials, covering every combination of the tested speeds and stops.

      """
    expect from_turnout("--temps 120,141,150,138,139 --waited 10 --rest 30" + at_elk_creek)
      == CommandResult { stdout }
  })
}

test "the example with half an hour at Elk Creek takes 1:42:15" with scenarios {
  with_tool(() => {
    expect run_command("truck.json route.json --rest 30" + at_elk_creek).stdout
      .contains("Quickest tested plan: 1:42:15,")
  })
}

test "a refusal has the Rest line too" with scenarios {
  with_tool(() => {
    write_slow_canyon()
    ended = from_turnout("--temps 210,210,210,210,210 --waited 4 --rest 10" + at_turnout)
    expect (ended.exit_code, ended.stdout) == (1, "")
    expect ended.stderr.lines()[4] == "Rest        at least 10 min at Miner's turnout"
    expect ended.stderr.contains("keeps its margin through Lower canyon.")
  })
}

test "a rest that's longer than its pullout allows has no plan" with scenarios {
  with_tool(() => {
    write_slow_canyon()
    fault = "the rest is longer than the 20 min that Miner's turnout allows."
    for ended in [
      run_command("truck.json route.json --rest 21" + at_turnout),
      from_turnout("--temps 70,85,88,80,81 --waited 20 --rest 21" + at_turnout),
    ] {
      expect (ended.exit_code, ended.stdout) == (1, "")
      expect ended.stderr.contains("\nRest        at least 21 min at Miner's turnout\nStart ")
      expect ended.stderr.ends_with("\n\nNo plan is offered: {fault}\n")
    }

    expect from_turnout("--temps 70,85,88,80,81 --waited 21 --rest 21" + at_turnout).stdout
      .contains("Quickest tested plan: 0:08:25, with no stops")
    expect from_turnout("--temps 245,85,88,80,81 --rest 21" + at_turnout).stderr
      .contains("No plan is offered: steer measures 245 C")
  })
}

test "a rest that's too long is refused with a heading, and no trials" with scenarios {
  with_tool(() => {
    write_slow_canyon()
    stderr = """
      Backline rig: Canyon road
      Load        35400 kg (steer 5400, drive 1 7700, drive 2 7700, trailer 1 7300, trailer 2 7300)
      Route       15.3 km, 0 m up and 964 m down
      Rest        at least 21 min at Miner's turnout
      Start       air at 18 C, brakes at 40 C
      Limit       260 C, with over 15 C to spare after an emergency stop
      Conditions  as serviced, worn drums, weak trailer, weak engine brake

      No plan is offered: the rest is longer than the 20 min that Miner's turnout allows.

      """
    expect run_command("truck.json route.json --rest 21" + at_turnout)
      == CommandResult { exit_code: 1, stderr }
  })
}

test "a rest that --waited covers is had, even if its pullout doesn't allow that long"
    with scenarios {
  with_tool(() => {
    write_slow_canyon()
    stdout = """
      Backline rig: Canyon road
      Load        35400 kg (steer 5400, drive 1 7700, drive 2 7700, trailer 1 7300, trailer 2 7300)
      Route       15.3 km, 0 m up and 964 m down
      From        Miner's turnout at km 8.0, parked 25 of 20 min
      Rest        at least 25 min at Miner's turnout
      Start       air at 18 C, brakes as measured (steer 70, drive 1 85, drive 2 88, trailer 1 80, trailer 2 81)
      Limit       260 C, with over 15 C to spare after an emergency stop
      Conditions  as serviced, worn drums, weak trailer, weak engine brake

      Quickest tested plan: 0:08:25, with no stops
      At km  Stretch       km/h  Gear    Takes  Peak C  End C  Margin C
        8.0  Lower canyon    52  7th   0:08:25     201    201        37

      {expected_warning}

      Thinnest margins
      At km  Stretch       Axle     Condition          Brakes C  Emergency C  Margin C
       15.3  Lower canyon  drive 2  weak engine brake       201          223        37

      Ran 12 trials, covering every combination of the tested speeds and stops.

      """
    expect from_turnout("--temps 70,85,88,80,81 --waited 25 --rest 25" + at_turnout)
      == CommandResult { stdout }
  })
}

test "a refusal names the rest, if that's what no plan gets through" with scenarios {
  air_c = each(600.0, 1000.0)
  with_tool(() => {
    write_slow_canyon(air_c: Celsius(air_c))
    ended = from_turnout("--temps 70,85,88,80,81 --rest 18" + at_turnout)
    expect (ended.exit_code, ended.stdout) == (1, "")
    expect ended.stderr.lines()[8..].join("\n") == """

      No plan is offered: none that was tested keeps its margin through the rest at Miner's turnout.

      Ran 12 trials, covering every combination of the tested speeds and stops.
      """
  })
}
