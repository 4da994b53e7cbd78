import random
import ./moves { Action }
import ./physics { brakes_of }
import ./plain
import ./plan { Leg }
import ./rows { brake_at, lanes }
import ./samples { driving_moves, example_trip, stages, waiting_moves }
import ./shortlist { shortlists }
import ./trip { Trip }

fn after_move(legs: [Leg], action: Action) -> List<Leg> {
  var longer = copy legs
  match action {
    :drive(kmh, gear) => longer.push(Leg { kmh, gear })
    :wait(minutes) => longer[legs.size - 1].stop_minutes = minutes
  }

  longer
}

// Drives the legs in the plain way. Returns each brake's heat at the end, and the least margin.
fn plain_result(trip: Trip, legs: [Leg]) -> (List<F64>, F64) {
  var heats = List<F64>(), margin = F64.infinity()
  for trace in plain.readings(trip, Orders { legs }) {
    heats.push(trace[trace.size - 1].emergency_c)
    for reading in trace {
      margin = min(margin, trip.truck.limit_c - reading.emergency_c)
    }
  }

  (heats, margin)
}

// Each plan's legs, and its heats.
fn Convoy.plans(self) -> List<(List<Leg>, List<Row>)> {
  @groups.flat_map(group => group.parents.map(parent => {
    var heats = List.filled(@rows, row_of(0.0))
    group.work_out(parent, edit heats)
    (@history.orders_of(group.link_of(parent)).legs, heats)
  }))
}

// Checks a few of the moves against the plain drive, for every plan. Then carries on with a few
// plans from each. Returns false if there are none.
fn random_step(trip: Trip, moves: [Move], edit convoy: Convoy, edit rng: random.Rng) -> Bool {
  chosen = rng.sample(moves, 2)
  tried = convoy.plans().flat_map(((legs, _)) => chosen.map(move => after_move(legs, move.action)))

  var wide = copy convoy
  all = shortlists(convoy, convoy.blocks(), chosen, 1000)
  wide.clear()
  wide.add(all.groups, all.links)
  passed = wide.plans()
  expect passed.all(((legs, _)) => tried.has(legs))
  for legs in tried {
    (expected, margin) = plain_result(trip, legs)
    if passed.first_where(plan => plan.0 == legs) is some((_, heats)) {
      expect margin > trip.truck.margin_c
      for k in 0..lanes {
        exact = expected[brake_at(0, k, expected.size)]
        expect exact < F64(heats[0][k]) < exact + 0.02
      }
    } else {
      expect margin < trip.truck.margin_c + 0.02
    }
  }

  few = shortlists(convoy, convoy.blocks(), chosen, rng.between(2, 12))
  if moves[0].action is :drive(_, _) { convoy.clear() }
  convoy.add(few.groups, few.links)
  convoy.size > 0
}

test "each lane is a shade hotter than the plain drive, and never cooler" (seed: u64) {
  var trip = example_trip(), rng = random.new(seed)
  trip.truck.limit_c = F64(rng.between(230, 330))
  trip.truck.conditions = rng.sample(trip.truck.conditions, 2)
  brakes = brakes_of(trip)

  var convoy = at_rest(brakes)
  for stretch in trip.route.stretches {
    if not random_step(trip, driving_moves(trip, brakes, stretch, 20), edit convoy, edit rng) {
      return
    }

    if stretch.pullout is some(pullout) {
      _ = random_step(trip, waiting_moves(trip, brakes, pullout), edit convoy, edit rng)
    }
  }
}

test "the quickest and the coolest are the ones that a look at every plan finds" (seed: u64) {
  for stage in stages(seed) {
    times = stage.convoy.groups.flat_map(group => group.parents.map(parent => group.ms_of(parent)))
    var plans = List<(List<Leg>, Int, F32)>()
    for at, plan in stage.convoy.plans() {
      hottest = plan.1.flat_map(row => row.list()).max() else panic("a plan has heats")
      plans.push((plan.0, times[at], hottest))
    }

    expect stage.convoy.quickest().legs == plans.min_by(((_, ms, hottest)) => (ms, hottest))?.0
    coolest = stage.convoy.first_by((ms, heats, _) => (hottest_of(heats), ms)).1.legs
    expect coolest == plans.min_by(((_, ms, hottest)) => (hottest, ms))?.0
  }
}
