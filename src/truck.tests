import ./samples { edited, truck_json }

fn refusal(from: Str, to: Str) -> Text {
  _ = parse(edited(truck_json, from, to)) catch e { return "{e}" }
  "accepted"
}

test "the example is read" {
  rig = parse(truck_json)
  expect rig.mass_kg() == 35_400
  expect rig.axles.map(axle => rig.conditions[2].grip(axle)) == [1.0, 1.0, 1.0, 0.6, 0.6]
}

test "a number out of range is refused" {
  expect refusal("5400", "0").contains("axles[0].load_kg")
  expect refusal(`"limit_c": 260`, `"limit_c": "NaN"`).contains("limit_c")
  expect refusal(`"margin_c": 15`, `"margin_c": -1`).contains("margin_c")
  expect refusal(`"low_kmh": 18`, `"low_kmh": 28`).contains("has to be below high_kmh")
}

test "a slip that would make a condition milder is refused" {
  expect refusal("engine_percent", "engine_pct").contains("Did you mean engine_percent?")
  expect refusal(`"trailer 1": 60`, `"trailer one": 60`).contains("unknown axle")
}

test "some axle has to brake" {
  all_off = `"steer": 0, "drive 1": 0, "drive 2": 0, "trailer 1": 0, "trailer 2": 0`
  expect refusal(`"trailer 1": 60, "trailer 2": 60`, all_off).contains("no axle braking")
}

test "names are printable and can be told apart" {
  expect refusal("Backline rig", `\u001b[2J`).contains("one line of text")
  expect refusal("Backline rig", " ").contains("not blank")
  expect refusal("6th", "5th").contains("two gears")
  expect refusal("drive 2", "drive 1").contains("two axles")
  expect refusal("worn drums", "as serviced").contains("two conditions")
}

test "new loads replace all of the old ones, or are refused" {
  rig = parse(truck_json)
  lighter = rig.with_loads("100, 200,300,400,500") else panic("that's a load for each axle")
  expect lighter.axles.map(axle => axle.load_kg) == [100, 200, 300, 400, 500]
  expect rig.with_loads(each("", "100,200,300,400", "100,200,300,400,500,600")) is none
  expect rig.with_loads("100,200,{each("", "0", "99", "300t")},400,500") is none
}
