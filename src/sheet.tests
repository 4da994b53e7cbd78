import ./plan { Leg, approve }
import ./samples { simple_trip }

// By hand: each hill adds 58.57 degrees, and a stop 8.25. Three minutes parked keep 83.5% of the
// excess over 20. So the readings are 78.57, 86.82, 75.81 and 133.82, with 142.07 in an emergency.
test "the sheet for two hills and a stop" {
  legs = [Leg { kmh: 36, gear: 0, stop_minutes: 3 }, Leg { kmh: 36, gear: 0 }]
  plan = approve(simple_trip(), legs) else panic("that's well under the limit")
  expect planning_sheet(plan, Effort { lanes: 1234 }) == """
    Van: Two hills
    Load        10000 kg (only 10000)
    Route       0.2 km, 0 m up and 120 m down
    Start       air at 20 C, brakes at 20 C
    Limit       200 C, with over 0 C to spare after an emergency stop
    Conditions  normal

    Quickest tested plan: 0:03:20, 3 min of it in pullouts
    At km  Stretch                    km/h  Gear    Takes  Peak C  End C  Margin C
      0.0  first hill                   36  low   0:00:10      79     79       113
      0.1  STOP 3 min at the turnout              0:03:00      87     76       113
      0.1  second hill                  36  low   0:00:10     134    134        57

    Thinnest margins
    At km  Stretch      Axle  Condition  Brakes C  Emergency C  Margin C
      0.2  second hill  only  normal          134          143        57
      0.1  first hill   only  normal           79           87       113

    Ran 1,234 trials, covering every combination of the tested speeds and stops.

    """
}

expect "{shown_heat(-0.5)} {shown_heat(99.01)} {shown_margin(15.99)}" == "0 100 15"
expect [clock(59_499), clock(59_500), clock(90_061_000)] == ["0:00:59", "0:01:00", "25:01:01"]
