import random
import ./samples { wild_trip }

// Stet tries the claim on each call.
fn try_legs(_trip: Trip, _legs: [Leg]) {
  tested claim if _legs.size == _trip.route.stretches.size {
    every brake in _trip.brakes() {
      every at in 0.._legs.size { is_ordinary(run_of(_trip, brake, 0, _legs, at)) }
    }
  }
}

test "any run is as the lanes' proof takes for granted" (seed: u64) {
  trip = wild_trip(seed)
  var rng = random.new(seed)
  legs = trip.route.stretches.map(stretch => Leg {
    kmh: rng.between(stretch.min_kmh, stretch.max_kmh),
    gear: 0,
    stop_minutes: [0, 1, 1440][rng.below(3)],
  })

  try_legs(trip, legs)
}
