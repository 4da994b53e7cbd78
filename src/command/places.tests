// The list of thinnest places.
import server/scenarios { CommandResult, run_command }
import ../main { with_tool }
import ../samples { expected_warning }
import ./helpers { ending_at, road, write_route }

test "the example's km 54.5 has the margin that's left after speeding up" with scenarios {
  with_tool(() => {
    expect run_command("truck.json route.json").stdout.contains(
      " 54.5  Riverton grade    drive 2  weak engine brake       159          200        60\n"
    )
  })
}

test "a place at the foot of a stretch can show the head of the next" with scenarios {
  with_tool(() => {
    stretches = [road("Bends", 1, 25, [(1000, -15.0)]), road("Straight", 1, 100, [(100, -5.0)])]
    write_route(stretches, name: "Bends road", start_c: 120.0)
    stdout = """
      Backline rig: Bends road
      Load        35400 kg (steer 5400, drive 1 7700, drive 2 7700, trailer 1 7300, trailer 2 7300)
      Route       1.1 km, 0 m up and 153 m down
      Start       air at 18 C, brakes at 120 C
      Limit       260 C, with over 15 C to spare after an emergency stop
      Conditions  as serviced, worn drums, weak trailer, weak engine brake

      Quickest tested plan: 0:02:30, with no stops
      At km  Stretch   km/h  Gear    Takes  Peak C  End C  Margin C
        0.0  Bends       25  5th   0:02:24     202    202        52
        1.0  Straight    65  8th   0:00:06     202    202        17

      {expected_warning}

      Thinnest margins
      At km  Stretch   Axle     Condition          Brakes C  Emergency C  Margin C
        1.1  Straight  drive 2  weak engine brake       202          243        17
        1.0  Straight  drive 2  weak engine brake       202          242        18

      Ran 264 trials, covering every combination of the tested speeds and stops.

      """
    expect run_command("truck.json route.json") == CommandResult { stdout }
  })
}

test "a place after a stop can show the foot of the stretch before it" with scenarios {
  with_tool(() => {
    stretches = [
      ending_at(road("Upper grade", 50, 52, [(6000, -7.0), (1000, 0.0)]), "Gravel turnout", 10),
      road("Flats", 60, 60, [(4000, 0.0)]),
      road("Town", 30, 30, [(1000, 0.0)]),
    ]

    write_route(stretches, name: "Dip road", start_c: 40.0)
    stdout = """
      Backline rig: Dip road
      Load        35400 kg (steer 5400, drive 1 7700, drive 2 7700, trailer 1 7300, trailer 2 7300)
      Route       12.0 km, 0 m up and 419 m down
      Rest        at least 10 min at Gravel turnout
      Start       air at 18 C, brakes at 40 C
      Limit       260 C, with over 15 C to spare after an emergency stop
      Conditions  as serviced, worn drums, weak trailer, weak engine brake

      Quickest tested plan: 0:24:05, 10 min of it in pullouts
      At km  Stretch                        km/h  Gear    Takes  Peak C  End C  Margin C
        0.0  Upper grade                      52  7th   0:08:05     168    158        71
        7.0  STOP 10 min at Gravel turnout              0:10:00     179    136        81
        7.0  Flats                            60  8th   0:04:00     136    109        95
       11.0  Town                             30  6th   0:02:00     131    120       122

      {expected_warning}

      Thinnest margins
      At km  Stretch      Axle     Condition          Brakes C  Emergency C  Margin C
        6.0  Upper grade  drive 2  weak engine brake       168          189        71
        7.0  Upper grade  drive 2  weak engine brake       158          179        81
       11.0  Town         drive 2  weak engine brake       131          138       122

      Ran 32 trials, covering every combination of the tested speeds and stops.

      """
    expect run_command(`truck.json route.json --rest 10 --rest-at "Gravel turnout"`)
      == CommandResult { stdout }
  })
}

test "only the five thinnest places are listed" with scenarios {
  with_tool(() => {
    stretches = [
      road("First dip", 52, 52, [(2000, -7.0), (4500, 2.0)]),
      road("Second dip", 50, 52, [(2500, -7.0), (6000, 1.0)]),
      road("Third dip", 52, 52, [(1500, -8.0), (5000, 3.0)]),
      road("Fourth dip", 52, 52, [(2200, -7.0), (3900, 0.0)]),
      road("Fifth dip", 50, 52, [(1800, -8.0), (8000, 2.0)]),
      road("Sixth dip", 52, 52, [(1000, -7.0), (5000, 1.0)]),
      ending_at(road("Last dip", 52, 52, [(2400, -7.0), (500, 0.0)]), "Venue yard", 30),
    ]

    write_route(stretches, name: "Seven dips", start_c: 40.0)
    stdout = """
      Backline rig: Seven dips
      Load        35400 kg (steer 5400, drive 1 7700, drive 2 7700, trailer 1 7300, trailer 2 7300)
      Route       46.3 km, 510 m up and 968 m down
      Start       air at 18 C, brakes at 40 C
      Limit       260 C, with over 15 C to spare after an emergency stop
      Conditions  as serviced, worn drums, weak trailer, weak engine brake

      Quickest tested plan: 0:53:25, with no stops
      At km  Stretch     km/h  Gear    Takes  Peak C  End C  Margin C
        0.0  First dip     52  7th   0:07:30      89     70       149
        6.5  Second dip    52  7th   0:09:48     125     89       113
       15.0  Third dip     52  7th   0:07:30     143    106        95
       21.5  Fourth dip    52  7th   0:07:02     150    119        88
       27.6  Fifth dip     52  7th   0:11:18     180    111        58
       37.4  Sixth dip     52  7th   0:06:55     131     98       107
       43.4  Last dip      52  7th   0:03:21     147    142        91

      {expected_warning}

      Thinnest margins
      At km  Stretch     Axle     Condition          Brakes C  Emergency C  Margin C
       29.4  Fifth dip   drive 2  weak engine brake       180          202        58
       23.7  Fourth dip  drive 2  weak engine brake       150          172        88
       45.8  Last dip    drive 2  weak engine brake       147          169        91
       16.5  Third dip   drive 2  weak engine brake       143          165        95
       38.4  Sixth dip   drive 2  weak engine brake       131          153       107

      Ran 76 trials, covering every combination of the tested speeds and stops.

      """
    expect run_command("truck.json route.json") == CommandResult { stdout }
  })
}

test "a meeting names the thinner stretch, though both margins print the same" with scenarios {
  with_tool(() => {
    stretches = [
      road("Mill bends", 25, 25, [(1000, -14.0)]),
      road("Mill run-out", 26, 26, [(300, -12.0), (500, 0.0)]),
    ]

    write_route(stretches, name: "Mill road")
    stdout = """
      Backline rig: Mill road
      Load        35400 kg (steer 5400, drive 1 7700, drive 2 7700, trailer 1 7300, trailer 2 7300)
      Route       1.8 km, 0 m up and 174 m down
      Start       air at 18 C, brakes at 60 C
      Limit       260 C, with over 15 C to spare after an emergency stop
      Conditions  as serviced, worn drums, weak trailer, weak engine brake

      Quickest tested plan: 0:04:15, with no stops
      At km  Stretch       km/h  Gear    Takes  Peak C  End C  Margin C
        0.0  Mill bends      25  5th   0:02:24     134    134       120
        1.0  Mill run-out    26  5th   0:01:51     145    138       109

      {expected_warning}

      Thinnest margins
      At km  Stretch       Axle     Condition          Brakes C  Emergency C  Margin C
        1.3  Mill run-out  drive 2  weak engine brake       145          151       109
        1.0  Mill run-out  drive 2  weak engine brake       134          140       120

      Ran 8 trials, covering every combination of the tested speeds and stops.

      """
    expect run_command("truck.json route.json") == CommandResult { stdout }
  })
}
