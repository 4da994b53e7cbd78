import ./samples { example_trip }

test "there's a temperature in range for each axle, or the list is refused" {
  rig = example_trip().truck
  expect "{parse(rig, "-100, 188.5,1000,-0,.25") else []}" == "[-100, 188.5, 1000, 0, 0.25]"
  expect parse(rig, each("", "1,2,3,4", "1,2,3,4,5,6", "1,2,3,4,5,")) is none
  expect parse(rig, "1,2,{each("", "3C", "-100.1", "1000.1", "NaN", "inf")},4,5") is none
}

test "a measurement is too hot from the limit less the margin on" {
  rig = example_trip().truck
  expect too_hot_axle(rig, [20.0, 244.999, 20.0]) is none
  expect too_hot_axle(rig, [20.0, 245.0, 20.0]) == 1
  expect too_hot_axle(rig, [250.0, 1000.0, 1000.0]) == 1
}

fn tenths(count: Int) -> Celsius { Celsius(F64(count) / 10.0) }

test "that holds of the decimals as they're written" {
  var rig = example_trip().truck
  for limit in 2500..2600 {
    for margin in 0..200 {
      (rig.limit_c, rig.margin_c) = (tenths(limit), F64(margin) / 10.0)
      expect too_hot_axle(rig, [tenths(limit - margin)]) == 0
      expect too_hot_axle(rig, [tenths(limit - margin - 1)]) is none
    }
  }
}
