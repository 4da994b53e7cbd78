// Hills that can only be taken at the slowest speed that the road and the gears allow.
import server/scenarios
import ../main { with_tool }
import ../route { Pullout, Stretch }
import ../samples { expected_warning, truck_json }
import ../truck { Condition, Gear, Truck }
import ./helpers { hill, no_plan_for, plan_for, write_route, write_truck }

// The example truck with one more condition, in which only its brakes hold it back.
fn without_engine_brake() -> Truck {
  var rig = truck.parse(truck_json)
  rig.conditions.push(Condition { name: "no engine brake", engine_percent: 0.0 })
  rig
}

test "a hill that takes the slowest crawl has a plan, whatever the step" with scenarios {
  (options, trials) = each(("", 85), ("--step 300", 30))
  with_tool(() => {
    write_truck(without_engine_brake())
    write_route([hill(3600)])
    expect plan_for(options) == """
      Quickest tested plan: 0:12:00, with no stops
      At km  Stretch   km/h  Gear    Takes  Peak C  End C  Margin C
        0.0  The hill    18  5th   0:12:00     239    239        18

      {expected_warning}

      Thinnest margins
      At km  Stretch   Axle     Condition        Brakes C  Emergency C  Margin C
        3.6  The hill  drive 2  no engine brake       239          242        18

      Ran {trials} trials, covering every combination of the tested speeds and stops.
      """
  })
}

test "a crawl that the step already reaches is tried just once" with scenarios {
  with_tool(() => {
    write_truck(without_engine_brake())
    write_route([hill(3600)])
    expect plan_for("--step 1") == """
      Quickest tested plan: 0:11:22, with no stops
      At km  Stretch   km/h  Gear    Takes  Peak C  End C  Margin C
        0.0  The hill    19  5th   0:11:22     242    242        16

      {expected_warning}

      Thinnest margins
      At km  Stretch   Axle     Condition        Brakes C  Emergency C  Margin C
        3.6  The hill  drive 2  no engine brake       242          244        16

      Ran 315 trials, covering every combination of the tested speeds and stops.
      """
  })
}

test "where the minimum is between two gears, the crawl is in the taller" with scenarios {
  with_tool(() => {
    var rig = without_engine_brake()
    rig.gears = [
      Gear { name: "high", low_kmh: 46, high_kmh: 70, low_kw: 160.0, high_kw: 300.0 },
      Gear { name: "middle", low_kmh: 33, high_kmh: 52, low_kw: 160.0, high_kw: 300.0 },
      Gear { name: "low", low_kmh: 18, high_kmh: 28, low_kw: 160.0, high_kw: 300.0 },
    ]

    write_truck(rig)
    write_route([hill(3120, min_kmh: 30)])
    expect plan_for("") == """
      Quickest tested plan: 0:05:40, with no stops
      At km  Stretch   km/h  Gear      Takes  Peak C  End C  Margin C
        0.0  The hill    33  middle  0:05:40     236    236        16

      {expected_warning}

      Thinnest margins
      At km  Stretch   Axle     Condition        Brakes C  Emergency C  Margin C
        3.1  The hill  drive 2  no engine brake       236          244        16

      Ran 50 trials, covering every combination of the tested speeds and stops.
      """
  })
}

test "a crawl can follow a stop" with scenarios {
  with_tool(() => {
    pullout = Pullout { name: "The turnout", max_minutes: 10 }
    upper = Stretch { ..hill(3000, max_kmh: 30), name: "Upper hill", pullout }
    lower = Stretch { ..hill(1740, max_kmh: 30), name: "Lower hill" }
    write_truck(without_engine_brake())
    write_route([upper, lower])
    expect plan_for("") == """
      Quickest tested plan: 0:24:48, 10 min of it in pullouts
      At km  Stretch                     km/h  Gear    Takes  Peak C  End C  Margin C
        0.0  Upper hill                    20  5th   0:09:00     219    219        38
        3.0  STOP 10 min at The turnout              0:10:00     222    167        38
        3.0  Lower hill                    18  5th   0:05:48     242    242        16

      {expected_warning}

      Thinnest margins
      At km  Stretch     Axle     Condition        Brakes C  Emergency C  Margin C
        4.7  Lower hill  drive 2  no engine brake       242          244        16
        3.0  Upper hill  drive 2  no engine brake       219          222        38

      Ran 1,650 trials, covering every combination of the tested speeds and stops.
      """
  })
}

test "a crawl that the road doesn't allow isn't offered" with scenarios {
  with_tool(() => {
    write_truck(without_engine_brake())
    write_route([hill(3600, min_kmh: 20)])
    expect no_plan_for("") == """
      No plan is offered: none that was tested keeps its margin through The hill.
      The coolest attempt fails here:
      At km  Stretch   Axle     Condition        Brakes C  Emergency C  Margin C
        3.6  The hill  drive 2  no engine brake       244          247        13

      Ran 80 trials, covering every combination of the tested speeds and stops.
      """
  })
}

test "a crawl can be a refusal's coolest attempt" with scenarios {
  with_tool(() => {
    write_truck(without_engine_brake())
    write_route([hill(5000)])
    expect no_plan_for("") == """
      No plan is offered: none that was tested keeps its margin through The hill.
      The coolest attempt fails here:
      At km  Stretch   Axle     Condition        Brakes C  Emergency C  Margin C
        5.0  The hill  drive 2  no engine brake       288          291       -31

      Ran 85 trials, covering every combination of the tested speeds and stops.
      """
  })
}
