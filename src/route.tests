import ./samples { edited, route_json }

fn refusal(from: Str, to: Str) -> Text {
  _ = parse(edited(route_json, from, to)) catch e { return "{e}" }
  "accepted"
}

expect parse(route_json).meters() == 64_000

// A 75% grade is a 3-4-5 triangle.
expect Grade { meters: 5, percent: -75.0 }.drop() == 0.6
expect Grade { meters: 5, percent: 75.0 }.drop() == -0.6

test "a route that makes no sense is refused" {
  expect refusal(`"meters": 6000`, `"meters": 0`).contains("stretches[0].grades[0].meters")
  expect refusal(`"min_kmh": 60`, `"min_kmh": 101`).contains("min_kmh is above max_kmh")
  expect refusal(`[{"meters": 7000, "percent": 5}]`, "[]").contains("at least one grade")
  expect refusal(`"max_minutes": 30`, `"max_minutes": 2.5`).contains("max_minutes")
  expect refusal("pullout", "pulout").contains("pulout")
}
