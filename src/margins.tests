import ./tracing { State, Tallies }

fn moving(leg_number: Size, meters: Int, brake_c: F64, emergency_c: F64) -> Reading {
  Reading { leg_number, meters, is_parked: false, brake_c, emergency_c }
}

fn at_rest(brake_c: F64) -> Reading {
  Reading { leg_number: 0, meters: 20, is_parked: true, brake_c, emergency_c: brake_c }
}

fn trace_of(driving: Tally, stop: Tally) -> Trace {
  Trace {
    state: State { celsius: 0.0, kmh: 0, meters: 0 },
    tallies: [Tallies { driving, head: driving.thinnest, foot: driving.thinnest, parked: stop }],
  }
}

test "each figure comes from whichever brake is worst for it" {
  light = Tally { thinnest: moving(0, 10, 150.0, 180.0), peak_c: 150.0, end_c: 90.0 }
  heavy = Tally { thinnest: moving(0, 10, 160.0, 170.0), peak_c: 160.0, end_c: 100.0 }
  traces = [
    trace_of(heavy, Tally { thinnest: at_rest(110.0), peak_c: 110.0, end_c: 95.0 }),
    trace_of(light, Tally { thinnest: at_rest(120.0), peak_c: 120.0, end_c: 70.0 }),
  ]

  thinnest = Spot { condition: 1, axle: 0, reading: light.thinnest }
  expect summary_of(traces, 1, 0, :drive) == Summary { thinnest, peak_c: 160.0, end_c: 100.0 }

  stop = summary_of(traces, 1, 0, :stop)
  expect (stop.peak_c, stop.end_c) == (120.0, 95.0)
}

test "places come thinnest first, and a shared boundary is listed once" {
  thinnest = [
    moving(0, 10, 0.0, 150.0),
    moving(1, 10, 0.0, 150.0),
    moving(2, 30, 0.0, 180.0),
    moving(3, 30, 0.0, 190.0),
    moving(4, 50, 0.0, 60.0),
  ]

  own = thinnest.map(each => thinnest_of([each], 1))
  stretches = [
    own[0].or_thinner(own[1]),
    own[1].or_thinner(own[0]),
    own[2].or_thinner(own[3]),
    own[3].or_thinner(own[2]),
    own[4].or_thinner(own[3]),
  ]

  places = thinnest_places(stretches, 5).map(spot => (spot.reading.leg_number, spot.reading.meters))
  expect places == [(3, 30), (0, 10), (4, 50)]
  expect thinnest_places(stretches, 2).size == 2
}
