// Looks for the quickest plan, a stretch at a time. Every plan so far tries every move, and a
// shortlist of the results goes on to the next.
import parallel
import ./convoy { Convoy }
import ./margins { Spot }
import ./moves { Move, driving_move, tested_speeds, waiting_move }
import ./physics { Brake, Trip }
import ./plan { Leg, Plan, approve }
import ./shortlist { Shortlists, Width, shortlists }
import ./tracing { Trace, drive }
import ./truck { Kmh }

// Moves in a batch share much of their work, but each has to look at plans that only the others
// want. So fewer batches than this are no quicker, even on one core.
pub const fewest_batches = 4

// The moves at each step are split into `batches`, which run side by side. That never changes the
// answer.
pub data Settings { step: Kmh, width: Width, batches: Size where it > 0 = fewest_batches }

// `lanes` counts each plan, move and condition that was tried, even where bounds gave the answer.
pub data Effort { lanes: Int = 0, is_exhaustive: Bool = true }

pub type Outcome = found(Plan) | blocked(Obstacle)

// Why no plan got through a stretch. The spot is where a cautious attempt at it was hottest.
pub type Obstacle = no_gear(stretch: Size) | too_hot(Spot)

pub fn search(trip: Trip, settings: Settings) -> (Outcome, Effort) {
  claim if result.0 is :found(plan) { identical(plan.trip, trip) }

  brakes = trip.brakes()
  conditions = trip.truck.conditions.size
  var followed = convoy.at_rest(brakes.size, trip.route.start_c), effort = Effort {}
  for at, stretch in trip.route.stretches {
    speeds = tested_speeds(stretch, trip.truck.gears, settings.step)
    if speeds.is_empty() { return (:blocked(:no_gear(at)), effort) }

    slopes = trip.slopes(stretch)
    effort.lanes += followed.size * speeds.size * conditions
    driven = try_moves(
      followed,
      speeds.size,
      settings,
      move => driving_move(trip, brakes, stretch, slopes, speeds[move]),
    )
    if driven.all(batch => batch.groups.is_empty()) {
      return (:blocked(:too_hot(near_miss(trip, brakes, followed.coolest(), speeds))), effort)
    }

    followed.clear()
    carry_on(edit followed, edit effort, driven)
    followed.prune()

    // There's nothing to cool down for at the end of the route. Plans that drive past stay as they
    // are.
    if stretch.pullout is some(pullout) and at + 1 < trip.route.stretches.size {
      effort.lanes += followed.size * pullout.max_minutes * conditions
      waited = try_moves(
        followed,
        pullout.max_minutes,
        settings,
        move => waiting_move(trip, brakes, move + 1),
      )
      carry_on(edit followed, edit effort, waited)
    }
  }

  plan = approve(trip, followed.quickest())
    else panic("the lanes err on the hot side, so their plan is approved")
  (:found(plan), effort)
}

inline fn try_moves(
  followed: Convoy,
  count: Size,
  settings: Settings,
  move: pure fn(Int) -> Move,
) -> List<Shortlists> {
  blocks = followed.blocks()
  parts = min(settings.batches, count)
  parallel.filled_by(parts, part => {
    (first, end) = (part * count / parts, (part + 1) * count / parts)
    shortlists(
      followed,
      blocks,
      List.filled_by(end - first, at => move(first + at)),
      settings.width,
    )
  })
}

fn carry_on(edit followed: Convoy, edit effort: Effort, take lists: List<Shortlists>) {
  claim effort.is_exhaustive == (old effort.is_exhaustive and lists.all(batch => batch.is_complete))

  for batch in take lists {
    if not batch.is_complete { effort.is_exhaustive = false }
    followed.add(take batch.groups, batch.links)
  }
}

// Drives on from the legs at each speed, and returns the thinnest place on the best attempt.
fn near_miss(trip: Trip, brakes: [Brake], legs: [Leg], speeds: [Kmh]) -> Spot {
  so_far = drive(trip, legs)
  stretch = trip.route.stretches[legs.size]
  slopes = trip.slopes(stretch)
  spots = parallel.map(speeds, speed => {
    :drive(kmh, gear) =
      driving_move(trip, brakes, stretch, slopes, speed).action else panic("that's a drive")
    var traces = so_far.map(trace => Trace { state: trace.state })
    for at, edit trace in traces {
      trace.follow(trip, brakes[at], legs.size, slopes, Leg { kmh, gear })
    }

    margins.driven(traces, trip.truck.axles.size, 0).thinnest
  })

  spots.min_by(spot => spot.reading.emergency_c) else panic("some speed was tried")
}
