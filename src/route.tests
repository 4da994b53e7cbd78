import ./samples { parse_error, route_json }

expect parse(route_json).meters() == 64_000

// A 75% grade is a 3-4-5 triangle.
expect Grade { meters: 5, percent: -75.0 }.drop() == 0.6
expect Grade { meters: 5, percent: 75.0 }.drop() == -0.6

test "a route that makes no sense is refused" {
  expect parse_error(parse, route_json, `"meters": 6000`, `"meters": 0`)
    .contains("stretches[0].grades[0].meters")
  expect parse_error(parse, route_json, `"min_kmh": 60`, `"min_kmh": 101`)
    .contains("min_kmh is above max_kmh")
  expect parse_error(parse, route_json, `[{"meters": 7000, "percent": 5}]`, "[]")
    .contains("at least one grade")
  expect parse_error(parse, route_json, `"max_minutes": 30`, `"max_minutes": 2.5`)
    .contains("max_minutes")
  expect parse_error(parse, route_json, "pullout", "pulout").contains("pulout")
}
