// A quick test of whether any move in a batch might keep a plan. It may let through a plan that
// none will keep, but it must never turn away one that some move would.
//
// It runs each move's bars backward, to the heat that a plan would have to enter with. A plan
// enters with the greater of its heat and what it would have at the move's speed. So to be under a
// limit, it has to be under it as it is, and also with the room for an emergency stop taken out of
// both. Neither of those depends on the move, so only the batch's highest limits matter.
import ./moves { Move, Passage }
import ./rows { Row, all_lanes, greater, lanes, lanes_below, lesser, row_of }

// This covers the rounding here and in the lanes. Where a plan gets through, every heat and every
// room for a stop is under 2,048 degrees, so each of some twenty operations is out by at most
// 0.00007.
const slack_c = 0.002

// Dividing by a `keep` of 0 could give a NaN, and any limit this far out means the same.
const most_growth = 1e30

data Limit { moving: Row, at_rest: Row }

// One brake under `one` is enough for its own gauge. The hottest brake's gauge needs all of them
// under `all`.
data Limits { stop_c_per_kmh2: Row, one: Limit, all: Limit }

pub type Gate { rows: List<Limits> }

// The moves in a batch differ in everything but what a stop adds, so any of them will do.
pub fn Gate.new(move: Move) -> Gate {
  Gate {
    rows: move.passages.map(passage => Limits {
      stop_c_per_kmh2: passage.stop_c_per_kmh2,
      one: shut(),
      all: shut(),
    }),
  }
}

inline fn shut() -> Limit {
  Limit { moving: row_of(-F32.infinity()), at_rest: row_of(-F32.infinity()) }
}

pub inline fn Gate.close(edit self, rows: Size) {
  for edit limits in @rows[..rows] { (limits.one, limits.all) = (shut(), shut()) }
}

// How many degrees on entry make one on exit.
pub fn growth(passage: Passage) -> Row {
  var row = row_of(0.0)
  for k in 0..lanes { row[k] = lesser(1.0 / passage.keep[k], most_growth) }
  row
}

// Lets through whatever gets under these bars after the move, in one row of brakes.
pub inline fn Gate.open_for(
  edit self,
  move: Move,
  row: Size,
  growth: Row,
  bars: Row,
  hottest_bar: F32,
) {
  passage = move.passages[row]
  edit limits = @rows[row]
  var one = row_of(0.0), all = row_of(0.0)
  for k in 0..lanes {
    one[k] = (bars[k] + slack_c - passage.gain[k]) * growth[k]
    all[k] =
      lesser((hottest_bar + slack_c - passage.gain[k]) * growth[k], passage.ceiling[k] + slack_c)
  }

  limits.all.raise(all, passage.stop_c_per_kmh2, move.kmh2)

  // Until the bars first drop, a move keeps whatever gets through it, which `all` covers more
  // tightly.
  if hottest_bar < F32.infinity() { limits.one.raise(one, passage.stop_c_per_kmh2, move.kmh2) }
}

inline fn Limit.raise(edit self, entry: Row, stop_c_per_kmh2: Row, kmh2: F32) {
  for k in 0..lanes {
    @moving[k] = greater(entry[k], @moving[k])
    @at_rest[k] = greater(entry[k] - stop_c_per_kmh2[k] * kmh2, @at_rest[k])
  }
}

inline fn Limit.at(self, stop_c_per_kmh2: Row, kmh2: F32) -> Row {
  var row = row_of(0.0)
  for k in 0..lanes {
    row[k] = lesser(@at_rest[k] + stop_c_per_kmh2[k] * kmh2, @moving[k])
  }

  row
}

// Says whether a plan with these heats and this speed might be kept. If not, nor will a hotter one.
pub inline fn Gate.admits(self, heats: [Row], kmh2: F32) -> Bool {
  var one: u16 = 0, all = all_lanes
  for row, limits in @rows[..heats.size] {
    one |= lanes_below(heats[row], limits.one.at(limits.stop_c_per_kmh2, kmh2))
    all &= lanes_below(heats[row], limits.all.at(limits.stop_c_per_kmh2, kmh2))
  }

  (one != 0) | (all == all_lanes)
}
