import ./samples { example_trip, is_close, simple_trip, uncooled_trip }

fn Trip.brake(self, condition: Size, axle: Size) -> Brake {
  brakes_of(self)[condition * @truck.axles.size + axle]
}

fn after_hill(trip: Trip) -> F64 {
  hill = slopes_of(trip, trip.route.stretches[0])[0]
  brake = trip.brake(0, 0)
  brake.driving(hill, pace_of(trip, 36, trip.truck.gears[0]), brake.cooling(36, 100)).on(20.0)
}

test "with no cooling, the height that's lost all becomes heat" {
  // 10,000 kg * 9.81 * 60 m is 5,886 kJ.
  expect is_close(after_hill(uncooled_trip()), 20.0 + 58.86)
}

test "the engine, the tires and the air each take their part" {
  var trip = uncooled_trip()
  trip.truck.gears[0].low_kw = 40.0
  trip.truck.gears[0].high_kw = 80.0  // That's 66 kW at 36 km/h, so 660 kJ in 10 s.
  expect is_close(after_hill(trip), 78.86 - 6.6)
  trip.truck.conditions[0].engine_percent = 50.0
  expect is_close(after_hill(trip), 78.86 - 3.3)
  trip.truck.rolling_percent = 1.0  // 1% of the 78,480 N that press on the road, for 100 m
  expect is_close(after_hill(trip), 78.86 - 3.3 - 0.7848)
  trip.truck.drag_area_m2 = 10.0  // 450 N, for 100 m
  expect is_close(after_hill(trip), 78.86 - 3.3 - 0.7848 - 0.45)
}

test "an engine that holds the truck by itself doesn't chill the brakes" {
  var trip = uncooled_trip()
  trip.truck.gears[0].high_kw = 5000.0
  expect after_hill(trip) == 20.0
}

test "parked brakes approach the air's temperature, from either side" {
  wait = simple_trip().brake(0, 0).parked(10)
  expect is_close(wait.on(120.0), 20.0 + 100.0 * (-0.6).exp())
  expect is_close(wait.on(0.0), 20.0 - 20.0 * (-0.6).exp())
}

test "a stop absorbs the truck's motion, and the height that it loses" {
  // 525 kJ at 10 m/s, and 300 kJ from dropping 0.6 of each of 5.097 m.
  brake = simple_trip().brake(0, 0)
  expect is_close(brake.stop_heat(36), 8.25)
  expect is_close(brake.slowing_heat(72, 36), 3.0 * 8.25)
  expect brake.slowing_heat(36, 72) == 0.0
}

test "a climb isn't counted on to help a stop" {
  var trip = simple_trip()
  for edit stretch in trip.route.stretches { stretch.grades[0].percent = 10.0 }
  expect is_close(trip.brake(0, 0).stop_heat(36), 5.25)
}

test "weak brakes on one axle move heat to the others, and none is lost" {
  trip = example_trip()
  joules = [0, 2].map(condition => {
    var total = 0.0
    for at, axle in trip.truck.axles {
      total += trip.brake(condition, at).stop_heat(80) * axle.capacity_kj_per_c
    }

    total
  })

  expect is_close(joules[0], joules[1])
  expect trip.brake(2, 0).stop_heat(80) > trip.brake(0, 0).stop_heat(80)
  expect trip.brake(2, 4).stop_heat(80) < trip.brake(0, 4).stop_heat(80)
}

test "worn drums warm faster" {
  var trip = uncooled_trip()
  trip.truck.conditions[0].capacity_percent = 50.0
  expect is_close(after_hill(trip), 20.0 + 2.0 * 58.86)
}
