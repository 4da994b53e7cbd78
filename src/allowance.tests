import random
import ./physics { brakes_of }
import ./samples { from_a_pullout, wild_trip }

// Stet tries the claim on each call.
fn try_orders(_trip: Trip, _orders: Orders) {
  tested claim if _orders.legs.size == _trip.ahead().size {
    every brake in brakes_of(_trip) {
      opens_ordinarily(brake, _orders.opening)
        and every at in 0.._orders.legs.size { is_ordinary(run_of(_trip, brake, _orders, at)) }
    }
  }
}

test "any run is as the lanes' proof takes for granted" (seed: u64) {
  trip = each(wild_trip(seed), from_a_pullout(wild_trip(seed), seed))
  var rng = random.new(seed)
  legs = trip.ahead().map(stretch => Leg {
    kmh: rng.between(stretch.min_kmh, stretch.max_kmh),
    gear: 0,
    stop_minutes: [0, 1, 1440][rng.below(3)],
  })

  opening: Minutes = if trip.stay is none { 0 } else { [0, 1, 1440][rng.below(3)] }
  try_orders(trip, Orders { opening, legs })
}
