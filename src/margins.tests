import ./tracing { State, Tallies }

fn moving(leg_number: Size, meters: Int, brake_c: F64, emergency_c: F64) -> Reading {
  Reading { leg_number, meters, brake_c, emergency_c }
}

fn at_rest(brake_c: F64) -> Reading {
  Reading { leg_number: 0, meters: 20, brake_c, emergency_c: brake_c }
}

fn trace_of(driving: Tally, stop: Tally) -> Trace {
  Trace {
    state: State { celsius: 0.0, kmh: 0, meters: 0 },
    tallies: [Tallies { driving, head: driving.thinnest, foot: driving.thinnest, parked: stop }],
  }
}

test "each figure comes from whichever brake is worst for it" {
  light = Tally { thinnest: moving(0, 10, 150.0, 180.0), peak_c: 150.0, end_c: 90.0 }
  heavy = Tally { thinnest: moving(0, 10, 160.0, 170.0), peak_c: 160.0, end_c: 100.0 }
  traces = [
    trace_of(heavy, Tally { thinnest: at_rest(110.0), peak_c: 110.0, end_c: 95.0 }),
    trace_of(light, Tally { thinnest: at_rest(120.0), peak_c: 120.0, end_c: 70.0 }),
  ]

  thinnest = Spot { condition: 1, axle: 0, reading: light.thinnest }
  expect summary_of(traces, 1, 0, :drive) == Summary { thinnest, peak_c: 160.0, end_c: 100.0 }

  stop = summary_of(traces, 1, 0, :stop)
  expect (stop.peak_c, stop.end_c) == (120.0, 95.0)
}

test "places come thinnest first, and a shared boundary is listed once" {
  thinnest = [
    moving(0, 10, 0.0, 150.0),
    moving(1, 10, 0.0, 150.0),
    moving(2, 30, 0.0, 180.0),
    moving(3, 30, 0.0, 190.0),
    moving(4, 50, 0.0, 60.0),
  ]

  own = thinnest.map(each => thinnest_of([each], 1))
  stretches = [
    ThinPlace(own[0]).including(own[1]),
    ThinPlace(own[1]).including(own[0]),
    ThinPlace(own[2]).including(own[3]),
    ThinPlace(own[3]).including(own[2]),
    ThinPlace(own[4]).including(own[3]),
  ]

  places = thinnest_places(stretches, 5).map(thin => (thin.spot.reading.leg_number, thin.meters()))
  expect places == [(3, 30), (0, 10), (4, 50)]
  expect thinnest_places(stretches, 2).size == 2
}

test "a spot that's hotter only by rounding thins a place's margin, and leaves its reading alone" {
  foot = thinnest_of([moving(0, 10, 120.0, 150.0)], 1)
  head = thinnest_of([moving(1, 10, 140.0, 150.0 + 1e-10)], 1)
  expect ThinPlace(foot).including(head) == ThinPlace { spot: foot, emergency_c: 150.0 + 1e-10 }
}
