// Looks for the quickest plan, a stretch at a time. Every plan so far tries every move, and a
// shortlist of the results goes on to the next.
import parallel
import ./convoy { Convoy }
import ./margins { Spot, summary_of }
import ./moves { Move, best_gear, driving_move, tested_speeds, waiting_move }
import ./physics { Brake, Effect, brakes_of, pace_of, slopes_of }
import ./plan { Leg, Orders, Plan, approve }
import ./route { Minutes }
import ./rows { Row, lanes }
import ./shortlist { Shortlists, Width, shortlists }
import ./tracing { drive }
import ./trip { Trip }
import ./truck { Kmh }

// Moves in a batch share much of their work, but each has to look at plans that only the others
// want. So fewer batches than this are no quicker, even on one core.
pub const fewest_batches = 4

// The moves at each step are split into `batches`, which run side by side. That never changes the
// answer.
pub data Settings { step: Kmh, width: Width, batches: Size where it > 0 = fewest_batches }

// `trials` counts each plan, move and condition that was tried, even where bounds gave the answer.
pub data Effort { trials: Int = 0, is_exhaustive: Bool = true }

pub type Outcome = found(Plan) | blocked(Obstacle)

// Why no plan set off, or got through a stretch or the driver's rest.
pub type Obstacle =
  | measured_hot(axle: Size)
  | rest_too_long
  | no_gear(leg_number: Size)
  | too_hot(Spot)  // where the coolest attempt at the stretch was hottest
  | hot_rest       // a wait can use up the margin, as it does in very hot air

pub fn search(trip: Trip, settings: Settings) -> (Outcome, Effort) {
  claim if result.0 is :found(plan) { identical(plan.trip, trip) }

  if trip.too_hot_axle() is some(axle) { return (:blocked(:measured_hot(axle)), Effort {}) }
  if trip.is_rest_too_long() { return (:blocked(:rest_too_long), Effort {}) }

  brakes = brakes_of(trip)
  conditions = trip.truck.conditions.size
  var followed = convoy.at_rest(brakes), effort = Effort {}
  for at, stretch in trip.ahead() {
    (shortest, longest) = trip.waits_before(at)
    if longest > 0 {
      try_waits(edit followed, edit effort, trip, brakes, shortest, longest, settings)
      if followed.size == 0 { return (:blocked(:hot_rest), effort) }
    }

    speeds = tested_speeds(stretch, trip.truck.gears, settings.step)
    if speeds.is_empty() { return (:blocked(:no_gear(at)), effort) }

    slopes = slopes_of(trip, stretch)
    effort.trials += followed.size * speeds.size * conditions
    driven = try_moves(
      followed,
      speeds.size,
      settings,
      move => driving_move(trip, brakes, stretch, slopes, speeds[move]),
    )
    if driven.all(batch => batch.groups.is_empty()) {
      return (:blocked(:too_hot(near_miss(trip, brakes, followed, at, speeds))), effort)
    }

    followed.clear()
    carry_on(edit followed, edit effort, driven)
    followed.prune()
  }

  plan = approve(trip, followed.quickest())
    else panic("the lanes err on the hot side, so their plan is approved")
  (:found(plan), effort)
}

// Has each plan wait for each whole minute between the limits. If the least is 0, those that don't
// wait stay as they are. Otherwise they're dropped, which may leave none.
fn try_waits(
  edit followed: Convoy,
  edit effort: Effort,
  trip: Trip,
  brakes: [Brake],
  min_minutes: Minutes,
  max_minutes: Minutes,
  settings: Settings,
) {
  require min_minutes <= max_minutes

  shortest = max(min_minutes, 1)
  count = max_minutes - shortest + 1
  effort.trials += followed.size * count * trip.truck.conditions.size
  waited = try_moves(followed, count, settings, move => waiting_move(trip, brakes, shortest + move))
  if min_minutes > 0 { followed.clear() }
  carry_on(edit followed, edit effort, waited)
}

inline fn try_moves(
  followed: Convoy,
  count: Size,
  settings: Settings,
  move: pure fn(Int) -> Move,
) -> List<Shortlists> {
  blocks = followed.blocks()
  parts = min(settings.batches, count)
  parallel.filled_by(parts, part => {
    (first, end) = (part * count / parts, (part + 1) * count / parts)
    shortlists(
      followed,
      blocks,
      List.filled_by(end - first, at => move(first + at)),
      settings.width,
    )
  })
}

fn carry_on(edit followed: Convoy, edit effort: Effort, take lists: List<Shortlists>) {
  claim effort.is_exhaustive == (old effort.is_exhaustive and lists.all(batch => batch.is_complete))

  for batch in take lists {
    if not batch.is_complete { effort.is_exhaustive = false }
    followed.add(take batch.groups, batch.links)
  }
}

// Returns the thinnest place on the coolest attempt at a stretch, by any plan at any of the speeds.
// Which plan that is depends on the speed, and on which brakes the stretch is hard on.
fn near_miss(trip: Trip, brakes: [Brake], followed: Convoy, at: Size, speeds: [Kmh]) -> Spot {
  slopes = slopes_of(trip, trip.ahead()[at])
  attempts = parallel.map(speeds, kmh => {
    gear = best_gear(trip, brakes, slopes, kmh)
    pace = pace_of(trip, kmh, trip.truck.gears[gear])
    effects = brakes.map(brake => {
      slopes.map(slope => brake.driving(slope, pace, brake.cooling(kmh, slope.meters)))
    })

    ((peak, _), before) =
      followed.first_by((ms, heats, kmh2) => (peak_heat(brakes, effects, kmh, heats, kmh2), ms))
    (peak, Orders { ..before, legs: before.legs + [Leg { kmh, gear }] })
  })

  (_, orders) = attempts.min_by(attempt => attempt.0) else panic("some speed was tried")
  summary_of(drive(trip, orders), trip.truck.axles.size, orders.legs.size - 1, :drive).thinnest
}

// The most heat that any brake has on the way through its effects, for a plan that arrives with
// these heats.
fn peak_heat(
  brakes: [Brake],
  effects: [List<Effect>],
  kmh: Kmh,
  heats: [Row],
  kmh2_before: F32,
) -> F64 {
  // This is the part of the room for an emergency stop that slowing down hasn't spent.
  unspent = min(F64(kmh2_before), F64(kmh * kmh))
  var peak = -F64.infinity()
  for number, brake in brakes {
    var celsius = F64(heats[number / lanes][number % lanes]) - brake.stop_c_per_kmh2 * unspent
    var hottest = celsius
    for effect in effects[number] {
      celsius = effect.on(celsius)
      if celsius > hottest { hottest = celsius }
    }

    peak = max(peak, hottest + brake.stop_heat(kmh))
  }

  peak
}
