// The lanes' allowance for rounding, and the proof that it's enough.
part proofs/allowance

import ./heat {
  Run, has_room, is_safe_for, keeps_margin, numbers_cover_the_brakes, opens_safely, run_of,
  set_off_c,
}
import ./moves { Move, Passage, Tail, allowed_c, brake_in, effects_of, hottest_start, tail_of }
import ./physics { Brake, Effect, Slope, numbered_brake, pace_of }
import ./plan { Leg, Orders }
import ./route { Minutes }
import ./rows { Lane, greater, lanes, rows_for }
import ./tracing { are_slopes_of }
import ./trip { Trip }
import ./truck { Speed }

// The lanes work in F32. Erring this much on the hot side in each move means that whatever passes
// in the lanes will be approved.
pub const allowance_c = 0.001

// The moves for one leg. The wait only counts if the leg has a stop.
pub spec data Moves { slopes: List<Slope>, drive: Move, wait: Move }

// If every lane gets through the moves for some orders, those keep their margin. The move for the
// opening wait only counts if they have one.
pub proof fn lanes_never_run_cool(
  trip: Trip,
  brakes: [Brake],
  orders: Orders,
  opening_wait: Move,
  route: [Moves],
) {
  require route.size == orders.legs.size <= trip.ahead().size
  require brakes.size == trip.truck.conditions.size * trip.truck.axles.size
  require every number, brake in brakes { identical(brake, numbered_brake(trip, number)) }
  require if orders.opening > 0 { opening_wait.waits(trip, brakes, orders.opening) }
  require every brake in brakes { opens_ordinarily(brake, orders.opening) }
  require every at, moves in route { moves.are_for(trip, brakes, at, orders.legs[at]) }
  require every brake in brakes {
    every at in 0..orders.legs.size { is_ordinary(run_of(trip, brake, orders, at)) }
  }

  require every row in 0..rows_for(brakes.size) {
    every k in 0..lanes {
      lane_after(brake_in(brakes, row, k), orders, opening_wait, route, row, k, orders.legs.size)
        is not none
    }
  }

  claim keeps_margin(trip, orders)

  prove every number, brake in brakes { is_safe_for(trip, brake, orders, orders.legs.size) } by {
    lane_stays_hot(
      trip,
      brakes,
      orders,
      opening_wait,
      route,
      number / lanes,
      number % lanes,
      orders.legs.size,
    )
  }

  numbers_cover_the_brakes(trip, orders)
}

// They're what `driving_move` and `waiting_move` make for the leg.
pub spec fn Moves.are_for(self, trip: Trip, brakes: [Brake], at: Int, leg: Leg) -> Bool {
  stretch = trip.ahead().get(at) else return false
  are_slopes_of(trip, stretch, @slopes)
    and @drive.drives(trip, brakes, @slopes, leg.kmh, leg.gear)
    and if leg.stop_minutes > 0 { @wait.waits(trip, brakes, leg.stop_minutes) }
}

// A lane's heat, and the square of its plan's speed.
pub spec data Heat { celsius: F32, kmh2: F32 }

pub spec fn starting_heat(brake: Brake) -> F32 { F32(brake.start_c + allowance_c) }

// This brake's lane after any opening wait and the first `count` legs, or none if it doesn't get
// through them.
pub spec fn lane_after(
  brake: Brake,
  orders: Orders,
  opening_wait: Move,
  route: [Moves],
  row: Size,
  k: Lane,
  count: Int,
) -> Heat? {
  require route.size == orders.legs.size
  decreases count

  if not (0 < count <= orders.legs.size) {
    start = Heat { celsius: starting_heat(brake), kmh2: 0.0 }
    return if orders.opening > 0 { start.through(opening_wait, row, k) } else { start }
  }

  before = lane_after(brake, orders, opening_wait, route, row, k, count - 1) else return none
  driven = before.through(route[count - 1].drive, row, k) else return none
  if orders.legs[count - 1].stop_minutes > 0 {
    driven.through(route[count - 1].wait, row, k)
  } else {
    driven
  }
}

pub spec fn Heat.through(self, move: Move, row: Size, k: Lane) -> Heat? {
  passage = move.passages.get(row) else return none
  entry = passage.entry(k, @celsius, move.speedup(@kmh2))
  if entry < passage.ceiling[k] {
    Heat { celsius: passage.exit(k, entry), kmh2: move.kmh2 }
  } else {
    none
  }
}

// What the proof takes for granted. The ranges in `truck` and `route` make it so for any stretch of
// up to a million grades and any truck of up to a thousand axles, but the prover can't follow
// `expm1`.
pub spec fn is_ordinary(run: Run) -> Bool {
  opaque

  grades = run.stretch.grades
  grades.size <= 1_000_000
    and 0.0 <= run.brake.stop_c_per_kmh2 <= 1e9
    and (every grade in grades { is_share(run.brake.cooling(run.leg.kmh, grade.meters).keep) })
    and is_share(run.brake.parked(run.leg.stop_minutes).keep)
    and (every done in 0..=grades.size { run.moving_c(done) >= -200.0 })
    and run.end_c() >= -200.0
}

// The same, of an opening wait.
pub spec fn opens_ordinarily(brake: Brake, minutes: Minutes) -> Bool {
  if minutes > 0 {
    0.0 <= brake.stop_c_per_kmh2 <= 1e9
      and is_share(brake.parked(minutes).keep)
      and set_off_c(brake, minutes) >= -200.0
  }
}

// Any F64 that's 1 less a share is like this.
pub spec fn is_share(keep: F64) -> Bool { keep == 0.0 or 1e-17 <= keep <= 1.0 }
