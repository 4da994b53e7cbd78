import ./model
import ./plain
import ./samples {
  as_measured, example_trip, from_a_pullout, hilly_trip, simple_trip, wild_trip, with_a_rest,
}
import ./route
import ./trip { DriverRest, RestMinutes, Stay }

const usual = Settings { step: 5, width: 256 }

fn found(trip: Trip, settings: Settings) -> Plan? {
  if search(trip, settings).0 is :found(plan) { plan } else { none }
}

fn stops(trip: Trip) -> List<Int>? {
  (try found(trip, usual)).orders.legs.map(leg => Int(leg.stop_minutes))
}

test "a stop is made only if it's needed, and is as short as it can be" {
  // With no stop, an emergency at the bottom reaches 144.8 degrees. Pulling in adds 8.25, and each
  // minute takes off 6% of the 66.8 by which the brakes are then warmer than the air.
  var trip = simple_trip()
  trip.truck.limit_c = 145.0
  expect stops(trip) == [0, 0]
  trip.truck.limit_c = 144.0
  expect stops(trip) == [3, 0]
  trip.truck.limit_c = 124.0
  expect stops(trip) == [10, 0]
  trip.truck.limit_c = 123.0
  expect search(trip, usual).0 is :blocked(:too_hot(spot)) and spot.reading.meters == 200
}

test "a pullout can't help the hill that comes before it" {
  var trip = simple_trip()
  trip.truck.limit_c = 80.0
  expect search(trip, usual).0 is :blocked(:too_hot(spot)) and spot.reading.meters == 100
}

test "a refusal doesn't show a stop that only makes things worse" {
  // The brakes reach the turnout cold. Driving past, an emergency at the bottom reaches 86.82.
  // Pulling in adds 8.25, and ten minutes take off less than half of that.
  var trip = simple_trip()
  trip.route.stretches[0].grades[0].percent = 0.0
  trip.truck.limit_c = 80.0
  :blocked(:too_hot(spot)) = search(trip, usual).0 else panic("the hill is too much")
  expect spot.reading.emergency_c.to_fixed(2) == "86.82"
}

test "a stretch that no gear suits is named" {
  var trip = simple_trip()
  trip.route.stretches[1].max_kmh = 90
  trip.route.stretches[1].min_kmh = 51
  expect search(trip, usual).0 is :blocked(:no_gear(1))
}

test "a pullout at the very end, or one with no time to spare, isn't used" {
  var trip = simple_trip()
  trip.route.stretches[1].pullout = trip.route.stretches[0].pullout
  trip.route.stretches[0].pullout = route.Pullout { name: "no waiting", max_minutes: 0 }
  expect stops(trip) == [0, 0]
}

// Compares a wide search with trying every plan, and returns the legs that it found. The search and
// the model may differ about a plan that's within 0.02 degrees of the margin.
fn expect_quickest_of_all(trip: Trip) -> List<Leg>? {
  (outcome, effort) = search(trip, Settings { step: 20, width: 100_000 })
  expect effort.is_exhaustive

  best = model.best_seconds(trip, 20, 0.02)
  if outcome is :found(plan) {
    seconds = model.seconds(trip, plan.orders.legs, plan.orders.opening)
    expect seconds <= (best else F64.infinity()) + 0.01
    expect (F64(plan.ms()) / 1000.0 - seconds).abs() < 0.01
    expect model.least_margin(trip, plan.orders.legs, 50, plan.orders.opening) > trip.truck.margin_c
    expect model.has_rest(trip, plan.orders.opening, plan.orders.legs)
    plan.orders.legs
  } else {
    expect best is none
    none
  }
}

test "a wide search finds the quickest of all plans" (seed: u64) {
  _ = expect_quickest_of_all(model.small_trip(seed))
}

test "a wide search finds the quickest of all plans where that takes one stop, or two" (seed: u64) {
  for needed in [1, 2] {
    legs = expect_quickest_of_all(model.trip_needing(needed, 20, seed))
    expect legs is some(chosen) and model.stop_count(chosen) >= needed
  }
}

test "a wide search finds the quickest of all plans, however the gears lie" (seed: u64) {
  _ = expect_quickest_of_all(model.oddly_geared_trip(seed))
}

test "a wide search finds the quickest of all plans from measured brakes" (seed: u64) {
  _ = expect_quickest_of_all(as_measured(model.small_trip(seed), seed))
  _ = expect_quickest_of_all(from_a_pullout(model.small_trip(seed), seed))
}

test "trips from a pullout include some that need an opening wait, and some that it can't save" {
  var waited = 0, refused = 0
  for seed in 0..200 {
    trip = from_a_pullout(model.small_trip(u64(seed)), u64(seed))
    if trip.max_opening() == 0 { continue }
    _ = expect_quickest_of_all(trip)
    match search(trip, usual).0 {
      :found(plan) => if plan.orders.opening > 0 { waited += 1 }
      :blocked(obstacle) => if obstacle is :too_hot(_) { refused += 1 }
    }
  }

  expect waited >= 10 and refused >= 10
}

test "an opening wait is as short as it can be, and only as long as the stay has left" {
  // The hill has to be begun at under 134.5 degrees. From 180, that takes 5.6 minutes.
  (waited, opening) = each((0, some(6)), (4, some(6)), (5, none), (11, none))
  trip = Trip { ..simple_trip(), measured_c: [180.0], stay: Stay { stretch: 0, waited } }
  expect found(trip, usual)?.orders.opening == opening
}

test "a wide search finds the quickest of all plans that have the rest" (seed: u64) {
  _ = expect_quickest_of_all(with_a_rest(model.small_trip(seed), seed))
  _ = expect_quickest_of_all(with_a_rest(from_a_pullout(model.small_trip(seed), seed), seed))
}

test "trips with a rest include some that need a longer one, or another stop as well" {
  var longer = 0, elsewhere = 0
  for seed in 0..40 {
    trip = with_a_rest(model.trip_needing(1 + seed % 2, 20, u64(seed)), u64(seed))
    rest = trip.rest else panic("these trips have pullouts")
    legs = expect_quickest_of_all(trip) else continue
    if legs[rest.stretch].stop_minutes > rest.minutes { longer += 1 }
    if model.stop_count(legs) > 1 { elsewhere += 1 }
  }

  expect longer >= 5 and elsewhere >= 5
}

fn resting(trip: Trip, minutes: RestMinutes) -> Trip {
  Trip { ..trip, rest: DriverRest { stretch: 0, minutes } }
}

test "a rest is lengthened only if that's needed, and only as far as its pullout allows" {
  var trip = simple_trip()
  expect stops(resting(trip, 1)) == [1, 0]
  trip.truck.limit_c = 144.0
  expect stops(resting(trip, each(1, 3))) == [3, 0]
  expect stops(resting(trip, 10)) == [10, 0]
  expect search(resting(trip, 11), usual) is (:blocked(:rest_too_long), Effort { trials: 0, .. })
}

test "an opening wait makes up what's left of a rest, if the stay has time for it" {
  (minutes, waited, opening) = each(
    (6, 0, some(6)),
    (6, 5, some(1)),
    (6, 6, some(0)),
    (10, 9, some(1)),
    (11, 10, none),
    (13, 12, none),
    (12, 12, some(0)),
  )

  trip = Trip { ..simple_trip(), measured_c: [50.0], stay: Stay { stretch: 0, waited } }
  expect found(resting(trip, minutes), usual)?.orders.opening == opening
}

test "a rest in air that uses up the margin is refused, though driving on would do" {
  // A minute in this air warms the brakes by over 50 degrees.
  var trip = simple_trip()
  trip.route.air_c = 1000.0
  if each(false, true) {
    trip = Trip { ..trip, measured_c: [100.0], stay: Stay { stretch: 0, waited: 0 } }
  }

  expect found(trip, usual) is not none
  expect search(resting(trip, 3), usual).0 is :blocked(:hot_rest)
  expect_plain_answer(resting(trip, 3), usual)
}

test "a rest that's reached within the allowance for rounding is taken or refused" {
  // Pulling in is the hottest point, since the road after the turnout is flat.
  var trip = resting(simple_trip(), 3), answers = List<Text>()
  trip.route.stretches[1].grades[0].percent = 0.0
  reached = hottest_reading(trip, found(trip, usual) else panic("that's well under the limit"))
  for spare in 0..50 {
    trip.truck.limit_c = reached + 0.0001 * F64(spare)
    answers.push(match search(trip, usual).0 {
      :found(_) => "plan"
      :blocked(:hot_rest) => "rest"
      :blocked(_) => "hill"
    })
  }

  answers.dedup()
  expect answers == ["hill", "rest", "plan"]
}

test "a refusal shows the coolest of all attempts at the first stretch that none passes" (
  seed: u64,
) {
  var trip = if each(false, true) { model.oddly_geared_trip(seed) } else { model.small_trip(seed) }
  if each(false, true) { trip = from_a_pullout(trip, seed) }
  expect_coolest_attempt(trip)
}

test "a refusal shows the coolest of the attempts that have the rest" (seed: u64) {
  trip = each(model.small_trip(seed), from_a_pullout(model.small_trip(seed), seed))
  expect_coolest_attempt(with_a_rest(trip, seed))
}

// Lowers the limit until the trip is refused.
fn expect_coolest_attempt(take trip: Trip) {
  loop {
    (outcome, effort) = search(trip, Settings { step: 20, width: 100_000 })
    if outcome is :blocked(:too_hot(spot)) {
      expect effort.is_exhaustive
      (leg_number, shown) = (spot.reading.leg_number, spot.reading.margin(trip.truck))
      expect shown < trip.truck.margin_c + 0.02
      expect model.best_margin(trip, 20, leg_number, -0.02) is some(most) and shown < most + 0.02
      if model.best_margin(trip, 20, leg_number, 0.02) is some(least) {
        expect shown > least - 0.02
      }

      return
    }

    if outcome is :blocked(:measured_hot(_)) { return }
    if trip.rest is not none and outcome is :blocked(:rest_too_long | :hot_rest) { return }
    trip.truck.limit_c -= 10.0
  }
}

test "a route that can be crawled down is never refused, whatever the step" (seed: u64, step: Kmh) {
  var trip = model.oddly_geared_trip(seed)
  legs =
    trip.route.stretches.map(stretch => model.crawl(trip, stretch) else panic("a gear suits it"))

  // The crawl only just passes.
  trip.truck.limit_c += trip.truck.margin_c + 0.05 - model.least_margin(trip, legs, 50)
  plan = found(trip, Settings { step, width: 100_000 })
  expect plan is some(chosen)
    and model.least_margin(trip, chosen.orders.legs, 50) > trip.truck.margin_c
}

test "however narrow the search, its plan is safe all the way" (seed: u64, width: u8) {
  trip = model.small_trip(seed)
  plan = found(trip, Settings { step: 5, width: 2 + width % 16 }) else return
  margin = model.least_margin(trip, plan.orders.legs, 50)
  expect margin > trip.truck.margin_c

  // The model also agrees about how much margin there is.
  var least = F64.infinity()
  for trace in plan.traces {
    for tallies in trace.tallies {
      least = min(least, tallies.driving.thinnest.margin(trip.truck))
      if tallies.parked is some(tally) { least = min(least, tally.thinnest.margin(trip.truck)) }
    }
  }

  expect (least - margin).abs() < 1e-4
}

test "shortlists lose little on small trips, and never the only way through" {
  var solved = 0, stopped = 0
  for seed in 0..60 {
    trip = model.small_trip(u64(seed))
    best = found(trip, Settings { step: 10, width: 100_000 })
    narrow = found(trip, Settings { step: 10, width: 16 })
    expect (narrow is none) == (best is none)
    if best is some(ideal) and narrow is some(plan) {
      expect ideal.ms() <= plan.ms() <= ideal.ms() * 102 / 100
      solved += 1
      if ideal.orders.legs.any(leg => leg.stop_minutes > 0) { stopped += 1 }
    }
  }

  // The trips include every kind of answer.
  expect 20 <= solved <= 55 and stopped >= 2
}

test "shortlists lose little on trips that need one stop, or two" {
  needed = each(1, 2)
  var shortened = 0, ideal_ms = 0, narrow_ms = 0
  for seed in 0..20 {
    trip = model.trip_needing(needed, 10, u64(seed))
    ideal = found(trip, Settings { step: 10, width: 100_000 }) else panic("the trip has a plan")
    (outcome, effort) = search(trip, Settings { step: 10, width: 16 })
    :found(plan) = outcome else panic("a shortlist lost the only way through")

    expect model.stop_count(plan.orders.legs) >= needed
    expect model.least_margin(trip, plan.orders.legs, 50) > trip.truck.margin_c
    expect_plain_answer(trip, Settings { step: 10, width: 16 })
    expect ideal.ms() <= plan.ms()
    if effort.is_exhaustive { expect plan.ms() == ideal.ms() } else { shortened += 1 }
    (ideal_ms, narrow_ms) = (ideal_ms + ideal.ms(), narrow_ms + plan.ms())
  }

  // One trip may lose 3% at this width, when the plan that only just passes is between two steps.
  expect narrow_ms <= ideal_ms * 101 / 100

  // A trip on which few plans get through needs no shortlist, and shows nothing here.
  expect shortened >= 10
}

test "the example's plan is safe all the way" {
  trip = example_trip()
  plan = found(trip, Settings { step: 5, width: 32 }) else panic("the example has a plan")
  expect model.least_margin(trip, plan.orders.legs, 50) > trip.truck.margin_c
}

fn expect_plain_answer(trip: Trip, settings: Settings) {
  (outcome, effort) = search(trip, settings)
  answer: plain.Outcome = match outcome {
    :found(plan) => :found(plan.orders)
    :blocked(obstacle) => :blocked(obstacle)
  }

  expect (answer, effort) == plain.search(trip, settings)
}

test "the search gives the plain version's answer" (seed: u64, width: u8, step: u8, batches: u8) {
  settings = Settings { step: 2 + step % 9, width: 2 + width % 40, batches: 1 + batches % 9 }
  expect_plain_answer(hilly_trip(seed), settings)
}

test "measured brakes get the plain version's answer" (seed: u64, width: u8) {
  (trip, step) = each((hilly_trip(seed), Kmh(10)), (wild_trip(seed), Kmh(40)))
  settings = Settings { step, width: 2 + width % 16 }
  expect_plain_answer(as_measured(trip, seed), settings)
  expect_plain_answer(from_a_pullout(trip, seed), settings)
}

test "a trip with a rest gets the plain version's answer" (seed: u64, width: u8, batches: u8) {
  (trip, step) = each((hilly_trip(seed), Kmh(10)), (wild_trip(seed), Kmh(40)))
  settings = Settings { step, width: 2 + width % 16, batches: 1 + batches % 9 }
  expect_plain_answer(with_a_rest(trip, seed), settings)
  expect_plain_answer(with_a_rest(from_a_pullout(trip, seed), seed), settings)
}

test "gears with gaps between them get the plain version's answer" (seed: u64, step: Kmh) {
  expect_plain_answer(model.oddly_geared_trip(seed), Settings { step, width: 8 })
}

test "the example gets the plain version's answer" {
  expect_plain_answer(example_trip(), Settings { step: 5, width: each(2, 64) })
}

test "plans that are years apart get the plain version's answer" {
  var trip = example_trip()
  trip.truck.gears[0].low_kmh = 1
  trip.truck.conditions[1].cooling_percent = 0.0
  trip.route.stretches.truncate(4)
  for edit stretch in trip.route.stretches {
    stretch.min_kmh = 1
    stretch.grades.insert(0, route.Grade { meters: 10_000_000, percent: 0.0 })
  }

  expect_plain_answer(trip, Settings { step: 3, width: 12 })
}

test "a long stop, with many groups and many rows of brakes, gets the plain version's answer" {
  var trip = example_trip()
  trip.truck.conditions = List.filled_by(each(7, 14), at => truck.Condition {
    name: "condition {at}",
    engine_percent: 100.0 - F64(at),
    cooling_percent: 80.0 + 3.0 * F64(at),
  })

  trip.route.stretches.truncate(4)
  trip.route.stretches[1].pullout = route.Pullout { name: "campground", max_minutes: 140 }
  trip.route.stretches[2].pullout = none
  expect_plain_answer(trip, Settings { step: 10, width: 8 })
}

test "figures anywhere in their ranges get the plain version's answer" (seed: u64, width: u8) {
  expect_plain_answer(wild_trip(seed), Settings { step: 40, width: 2 + width % 8 })
}

fn hottest_reading(trip: Trip, plan: Plan) -> F64 {
  readings = plain.opening_readings(trip, plan.orders.opening) + plain.readings(trip, plan.orders)
  all = readings.flatten().map(reading => reading.emergency_c)
  all.max() else panic("each leg has readings")
}

// If the lanes ran cool, they'd take the same plan under a limit that it only just reaches, and the
// search would panic. If they ran far too hot, they'd miss it under a limit that it just keeps.
test "a plan is taken or left by a hair's breadth, whatever the figures" {
  is_measured = each(false, true)
  var close_calls = 0
  settings = Settings { step: 150, width: 100_000 }
  for seed in 0..500 {
    var trip = wild_trip(u64(seed))
    if is_measured { trip = from_a_pullout(trip, u64(seed)) }
    plan = found(trip, settings) else continue
    reached = hottest_reading(trip, plan) + trip.truck.margin_c
    if reached > 999.0 { continue }

    close_calls += 1
    trip.truck.limit_c = reached
    if found(trip, settings) is some(other) {
      expect trip.truck.limit_c - hottest_reading(trip, other) > trip.truck.margin_c
    }

    trip.truck.limit_c = reached + 0.02
    expect found(trip, settings)?.ms() == plan.ms()
  }

  expect close_calls >= 50
}
