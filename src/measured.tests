import ./samples { example_trip }

test "there's a temperature in range for each axle, or the list is refused" {
  rig = example_trip().truck
  expect "{parse(rig, "-100, 188.5,1000,-0,.25") else []}" == "[-100, 188.5, 1000, 0, 0.25]"
  expect parse(rig, each("", "1,2,3,4", "1,2,3,4,5,6", "1,2,3,4,5,")) is none
  expect parse(rig, "1,2,{each("", "3C", "-100.1", "1000.1", "NaN", "inf")},4,5") is none
}

test "a measurement is too hot from the limit less the margin on" {
  rig = example_trip().truck
  expect too_hot_axle(rig, [20.0, 244.999, 20.0]) is none
  expect too_hot_axle(rig, [20.0, 245.0, 20.0]) == 1
  expect too_hot_axle(rig, [250.0, 1000.0, 1000.0]) == 1
}

fn tenths(count: Int) -> Celsius { Celsius(F64(count) / 10.0) }

test "that holds of the decimals as they're written" {
  var rig = example_trip().truck
  for limit in 2500..2600 {
    for margin in 0..200 {
      (rig.limit_c, rig.margin_c) = (tenths(limit), F64(margin) / 10.0)
      expect too_hot_axle(rig, [tenths(limit - margin)]) == 0
      expect too_hot_axle(rig, [tenths(limit - margin - 1)]) is none
    }
  }
}

test "an axle is cold if it's under half as far above the air as one that's 50 above" {
  expect cold_axles([-12.0, 38.0, 36.5, 13.0, 12.5], -12.0) == [0, 4]
  expect cold_axles([-40.0, 37.9], -12.0) == []
  expect cold_axles([200.0, 200.0], 18.0) == []
  expect cold_axles([-100.0, 0.0], 18.0) == []
}

test "cold axles are those that sums in whole tenths of a degree give" {
  for air in -200..400 {
    for rise in [499, 500, 501, 502, 1234] {
      counts = [air + rise / 2 - 1, air + rise / 2, air + rise, air + rise / 2 + 1]
      cold = [0, 1, 2, 3].filter(at => rise >= 500 and 2 * (counts[at] - air) < rise)
      expect cold_axles(counts.map(count => tenths(count)), tenths(air)) == cold
    }
  }
}
