import random
import ./plain
import ./plan { Leg, Orders, approve }
import ./samples { from_a_pullout, hilly_trip }

// Any speeds and stops on a hilly trip, under a limit that's high enough to pass most of them.
fn any_plan(seed: u64) -> Plan? {
  var trip = hilly_trip(seed), rng = random.new(seed)
  if rng.chance(0.3) { trip = from_a_pullout(trip, seed) }
  trip.truck.limit_c = 1000.0
  var legs = List<Leg>()
  for stretch in trip.ahead() {
    kmh = rng.between(stretch.min_kmh, stretch.max_kmh)
    gear = try trip.truck.gears.find_where(gear => gear.low_kmh <= kmh <= gear.high_kmh)
    stop_minutes = if rng.chance(0.5) { stretch.pullout?.max_minutes else 0 } else { 0 }
    legs.push(Leg { kmh, gear, stop_minutes })
  }

  approve(trip, Orders { opening: trip.max_opening(), legs })
}

test "no place shows more margin than any reading on the road there" (seed: u64) {
  plan = any_plan(seed) else return
  readings = plain.readings(plan.trip, plan.orders).flatten()
  for place in places(plan, 5) {
    for reading in readings.filter(each => each.meters == place.meters and not each.is_parked) {
      expect place.margin_c <= plan.trip.truck.limit_c - reading.emergency_c
    }
  }
}

test "the places are the plain version's" {
  var named_twice = 0, cut_short = 0
  for seed in 0..1000 {
    plan = any_plan(u64(seed)) else continue
    all = plain.thinnest_places(plan.trip, plain.readings(plan.trip, plan.orders))
    expect places(plan, 5) == all.first_items(5).map(thin => Place(plan.trip.truck, thin))
    if Set.of(all.map(thin => thin.spot.reading.leg_number)).size < all.size { named_twice += 1 }
    if all.size > 5 { cut_short += 1 }
  }

  expect named_twice >= 20 and cut_short >= 20
}
