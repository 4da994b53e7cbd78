import ./samples { example_trip }

test "there's a temperature in range for each axle, or the list is refused" {
  rig = example_trip().truck
  expect "{parse(rig, "-100, 188.5,1000,-0,.25") else []}" == "[-100, 188.5, 1000, 0, 0.25]"
  expect parse(rig, each("", "1,2,3,4", "1,2,3,4,5,6", "1,2,3,4,5,")) is none
  expect parse(rig, "1,2,{each("", "3C", "-100.1", "1000.1", "NaN", "inf")},4,5") is none
}
