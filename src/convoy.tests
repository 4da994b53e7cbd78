import random
import ./physics { Trip }
import ./plain
import ./plan { Leg }
import ./samples { driving_moves, example_trip, waiting_moves }

fn after_move(legs: [Leg], move: Move) -> List<Leg> {
  var longer = copy legs
  match move.action {
    :drive(kmh, gear) => longer.push(Leg { kmh, gear })
    :wait(minutes) => longer[legs.size - 1].stop_minutes = minutes
  }

  longer
}

// Drives the legs in the plain way. Returns what each gauge should read, and the least margin.
fn plain_result(trip: Trip, legs: [Leg]) -> (List<F64>, F64) {
  var heats = List<F64>(), hottest = -F64.infinity(), margin = F64.infinity()
  for trace in plain.readings(trip, legs) {
    heats.push(trace[trace.size - 1].emergency_c)
    hottest = max(hottest, trace[trace.size - 1].emergency_c)
    for reading in trace { margin = min(margin, reading.margin(trip.truck)) }
  }

  (heats + [hottest], margin)
}

fn gauges_of(trial: Trial, plan: Size) -> List<F32> {
  trial.rows(plan / lanes).map(row => row[plan % lanes])
}

// Checks a few of the moves against the plain drive, for every plan. Then carries on with a random
// few of the plans that pass.
fn random_step(
  trip: Trip,
  moves: [Move],
  edit convoy: Convoy,
  edit plans: List<List<Leg>>,
  edit rng: random.Rng,
) {
  var picks = List<Pick>()
  for index, move in moves {
    is_checked = rng.below(moves.size) < 2
    trial = convoy.try_move(move)
    for at in plans.size..plans.size.round_up(lanes) {
      expect gauges_of(trial, at).all(heat => heat == F32.infinity())
    }

    for at in 0..plans.size {
      heats = gauges_of(trial, at)
      heat = heats[0]
      if heat.is_finite() { picks.push(Pick { plan: u32(at), move: u16(index) }) }
      if not is_checked { continue }

      (expected, margin) = plain_result(trip, after_move(plans[at], move))
      if heat.is_finite() {
        expect margin > trip.truck.margin_c
        for gauge, exact in expected { expect exact < F64(heats[gauge]) < exact + 0.02 }
      } else {
        expect heats.all(other => other == F32.infinity())
        expect margin < trip.truck.margin_c + 0.02
      }
    }
  }

  if moves[0].action is :wait(_) {
    for at in 0..plans.size { picks.push(Pick { plan: u32(at), move: none }) }
  }

  picks = rng.sample(picks, min(picks.size, rng.between(1, 2 * lanes + 1)))
  convoy = convoy.advance(moves, edit picks)
  expect convoy.ms.is_sorted()
  plans = picks.map(pick => {
    if pick.move is some(index) {
      after_move(plans[pick.plan], moves[index])
    } else {
      plans[pick.plan]
    }
  })
}

test "each lane is a shade hotter than the plain drive, and never cooler" (seed: u64) {
  var trip = example_trip(), rng = random.new(seed)
  trip.truck.limit_c = F64(rng.between(230, 330))
  trip.truck.conditions = rng.sample(trip.truck.conditions, 2)
  brakes = trip.brakes()

  var convoy = at_rest(brakes.size, trip.route.start_c), plans: List<List<Leg>> = [[]]
  for stretch in trip.route.stretches {
    random_step(trip, driving_moves(trip, brakes, stretch, 20), edit convoy, edit plans, edit rng)
    if stretch.pullout is some(pullout) {
      random_step(trip, waiting_moves(trip, brakes, pullout), edit convoy, edit plans, edit rng)
    }
  }
}
