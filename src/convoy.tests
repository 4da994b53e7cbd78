import random
import ./moves { driving_moves, waiting_moves }
import ./physics { Trip }
import ./plan { Leg, drive }
import ./samples { example_trip }

fn after_move(legs: [Leg], move: Move) -> List<Leg> {
  var longer = copy legs
  match move.action {
    :drive(kmh, gear) => longer.push(Leg { kmh, gear })
    :wait(minutes) => longer[legs.size - 1].stop_minutes = minutes
  }

  longer
}

// Drives the legs in the plain way. Returns the hottest heat at their end, and the least margin.
fn plain_result(trip: Trip, legs: [Leg]) -> (F64, F64) {
  var hottest = -F64.infinity(), margin = F64.infinity()
  for axles in drive(trip, legs) {
    for trace in axles {
      hottest = max(hottest, trace[trace.size - 1].emergency_c)
      for reading in trace { margin = min(margin, reading.margin(trip.truck)) }
    }
  }

  (hottest, margin)
}

// Checks a few of the moves against the plain drive, for every plan. Then carries on with a random
// few of the plans that pass.
fn random_step(
  trip: Trip,
  moves: [Move],
  edit convoy: Convoy,
  edit plans: List<List<Leg>>,
  edit rng: random.Rng,
) {
  var picks = List<Pick>()
  for index, move in moves {
    is_checked = rng.below(moves.size) < 2
    for at, heat in convoy.try_move(move) {
      if heat.is_finite() { picks.push(Pick { plan: u32(at), move: u16(index) }) }
      if not is_checked { continue }

      (hottest, margin) = plain_result(trip, after_move(plans[at], move))
      if heat.is_finite() {
        expect margin > trip.truck.margin_c
        expect hottest < F64(heat) < hottest + 0.02
      } else {
        expect margin < trip.truck.margin_c + 0.02
      }
    }
  }

  if moves[0].action is :wait(_) {
    for at in 0..plans.size { picks.push(Pick { plan: u32(at), move: none }) }
  }

  picks = rng.sample(picks, min(picks.size, rng.between(1, 2 * lanes + 1)))
  convoy = convoy.advance(moves, picks)
  plans = picks.map(pick => {
    if pick.move is some(index) {
      after_move(plans[pick.plan], moves[index])
    } else {
      plans[pick.plan]
    }
  })
}

test "each lane is a shade hotter than the plain drive, and never cooler" (seed: u64) {
  var trip = example_trip(), rng = random.new(seed)
  trip.truck.limit_c = F64(rng.between(230, 330))
  trip.truck.conditions = rng.sample(trip.truck.conditions, 2)
  brakes = trip.brakes()

  var convoy = at_rest(brakes.size, trip.route.start_c), plans: List<List<Leg>> = [[]]
  for stretch in trip.route.stretches {
    random_step(trip, driving_moves(trip, brakes, stretch, 20), edit convoy, edit plans, edit rng)
    if stretch.pullout is some(pullout) {
      random_step(trip, waiting_moves(trip, brakes, pullout), edit convoy, edit plans, edit rng)
    }
  }
}
