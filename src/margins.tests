fn moving(stretch: Size, meters: Int, brake_c: F64, emergency_c: F64) -> Reading {
  Reading { stretch, meters, is_parked: false, brake_c, emergency_c }
}

fn parked(brake_c: F64) -> Reading {
  Reading { stretch: 0, meters: 20, is_parked: true, brake_c, emergency_c: brake_c }
}

test "each figure comes from whichever brake is worst for it" {
  light = [moving(0, 0, 50.0, 80.0), moving(0, 10, 150.0, 180.0), moving(0, 20, 90.0, 120.0)]
  heavy = [moving(0, 0, 50.0, 60.0), moving(0, 10, 160.0, 170.0), moving(0, 20, 100.0, 110.0)]
  readings: List<List<List<Reading>>> = [
    [heavy + [parked(110.0), parked(95.0)]],
    [light + [parked(120.0), parked(70.0)]],
  ]

  thinnest = Spot { condition: 1, axle: 0, reading: light[1] }
  expect summaries(readings, false).get(0) == Summary { thinnest, peak_c: 160.0, end_c: 100.0 }

  stop = summaries(readings, true).get(0) else panic("there's a stop")
  expect (stop.peak_c, stop.end_c) == (120.0, 95.0)
}

test "places come thinnest first, and a shared boundary is listed once" {
  trace: List<Reading> = [
    moving(0, 0, 0.0, 10.0),
    moving(0, 10, 0.0, 150.0),
    moving(1, 10, 0.0, 150.0),
    moving(1, 20, 0.0, 100.0),
    moving(2, 20, 0.0, 100.0),
    moving(2, 30, 0.0, 180.0),
    moving(3, 30, 0.0, 190.0),
    moving(3, 40, 0.0, 50.0),
    moving(4, 40, 0.0, 50.0),
    moving(4, 50, 0.0, 60.0),
  ]

  driven = summaries([[trace]], false)
  places = thinnest_places(driven, 5).map(spot => (spot.reading.stretch, spot.reading.meters))
  expect places == [(3, 30), (0, 10), (4, 50)]
  expect thinnest_places(driven, 2).size == 2
}
