import ./samples { parse_error, truck_json }

test "the example is read" {
  rig = parse(truck_json)
  expect rig.mass_kg() == 35_400
  expect rig.axles.map(axle => rig.conditions[2].grip(axle)) == [1.0, 1.0, 1.0, 0.6, 0.6]
}

test "a number out of range is refused" {
  expect parse_error(parse, truck_json, "5400", "0").contains("axles[0].load_kg")
  expect parse_error(parse, truck_json, `"limit_c": 260`, `"limit_c": "NaN"`).contains("limit_c")
  expect parse_error(parse, truck_json, `"margin_c": 15`, `"margin_c": -1`).contains("margin_c")
  expect parse_error(parse, truck_json, `"low_kmh": 18`, `"low_kmh": 28`)
    .contains("has to be below high_kmh")
}

test "a slip that would make a condition milder is refused" {
  expect parse_error(parse, truck_json, "engine_percent", "engine_pct")
    .contains("Did you mean engine_percent?")
  expect parse_error(parse, truck_json, `"trailer 1": 60`, `"trailer one": 60`)
    .contains("unknown axle")
}

test "some axle has to brake" {
  all_off = `"steer": 0, "drive 1": 0, "drive 2": 0, "trailer 1": 0, "trailer 2": 0`
  expect parse_error(parse, truck_json, `"trailer 1": 60, "trailer 2": 60`, all_off)
    .contains("no axle braking")
}

test "names are printable and can be told apart" {
  expect parse_error(parse, truck_json, "Backline rig", `\u001b[2J`).contains("one line of text")
  expect parse_error(parse, truck_json, "Backline rig", " ").contains("not blank")
  expect parse_error(parse, truck_json, "6th", "5th").contains("two gears")
  expect parse_error(parse, truck_json, "drive 2", "drive 1").contains("two axles")
  expect parse_error(parse, truck_json, "worn drums", "as serviced").contains("two conditions")
}

test "new loads replace all of the old ones, or are refused" {
  rig = parse(truck_json)
  lighter = rig.with_loads("100, 200,300,400,500") else panic("that's a load for each axle")
  expect lighter.axles.map(axle => axle.load_kg) == [100, 200, 300, 400, 500]
  expect rig.with_loads(each("", "100,200,300,400", "100,200,300,400,500,600")) is none
  expect rig.with_loads("100,200,{each("", "0", "99", "300t")},400,500") is none
}
