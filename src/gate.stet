// A quick test of whether any move in a batch might keep a plan. It may let through a plan that
// none will keep, but it must never turn away one that some move would.
//
// It runs each move's bars backward, to the heat that a plan would have to enter with. A plan
// enters with the greater of its heat and what it would have at the move's speed. So to be under a
// limit, it has to be under it as it is, and also with the room for an emergency stop taken out of
// both. Neither of those depends on the move, so only the batch's highest limits matter.
part proofs/gate

import ./moves { Move, Passage, is_under_ceilings }
import ./rows { Lane, Row, all_lanes, greater, lanes, lanes_below, lesser, row_of }

// This covers the rounding here and in the lanes, as `never_turns_away` proves.
const slack_c = 0.002

// Dividing by a `keep` of 0 could give a NaN, and any limit this far out means the same.
const most_growth = 1e30

type Limit { moving: Row, at_rest: Row }
  claim every k in 0..lanes { not @moving[k].is_nan() and not @at_rest[k].is_nan() }

// One brake under `one` is enough for its own gauge. The hottest brake's gauge needs all of them
// under `all`.
data Limits { stop_c_per_kmh2: Row, one: Limit, all: Limit }

pub type Gate { rows: List<Limits> }

// The moves in a batch differ in everything but what a stop adds, so any of them will do.
pub fn Gate.new(move: Move) -> Gate {
  Gate {
    rows: move.passages.map(passage => Limits {
      stop_c_per_kmh2: passage.stop_c_per_kmh2,
      one: shut(),
      all: shut(),
    }),
  }
}

inline fn shut() -> Limit {
  Limit { moving: row_of(-F32.infinity()), at_rest: row_of(-F32.infinity()) }
}

pub inline fn Gate.close(edit self, rows: Size) {
  for edit limits in @rows[..rows] { (limits.one, limits.all) = (shut(), shut()) }
}

// How many degrees on entry make one on exit.
pub fn growth(passage: Passage) -> Row {
  claim every k in 0..lanes { identical(result[k], growth_of(passage.keep[k])) }

  var row = row_of(0.0)
  for k in 0..lanes { row[k] = lesser(1.0 / passage.keep[k], most_growth) }
  row
}

// Lets through whatever gets under these bars after the move, in one row of brakes.
pub inline fn Gate.open_for(
  edit self,
  move: Move,
  row: Size,
  growth: Row,
  bars: Row,
  hottest_bar: F32,
) {
  require row < @rows.size, row < move.passages.size
  proved require is_growth_of(growth, move.passages[row])
  claim @is_open_for(move, row, bars, hottest_bar)

  // It stays open for whatever it was.
  claim @is_as_open_as(old self)

  passage = move.passages[row]
  edit limits = @rows[row]
  var one = row_of(0.0), all = row_of(0.0)
  for k in 0..lanes {
    one[k] = (bars[k] + slack_c - passage.gain[k]) * growth[k]
    all[k] =
      lesser((hottest_bar + slack_c - passage.gain[k]) * growth[k], passage.ceiling[k] + slack_c)
  }

  limits.all.raise(all, passage.stop_c_per_kmh2, move.kmh2)

  // Until the bars first drop, a move keeps whatever gets through it, which `all` covers more
  // tightly.
  if hottest_bar < F32.infinity() { limits.one.raise(one, passage.stop_c_per_kmh2, move.kmh2) }
}

inline fn Limit.raise(edit self, entry: Row, stop_c_per_kmh2: Row, kmh2: F32) {
  claim every k in 0..lanes {
    identical(@moving[k], greater(entry[k], old @moving[k]))
      and identical(@at_rest[k], greater(entry[k] - stop_c_per_kmh2[k] * kmh2, old @at_rest[k]))
  }

  for k in 0..lanes {
    @moving[k] = greater(entry[k], @moving[k])
    @at_rest[k] = greater(entry[k] - stop_c_per_kmh2[k] * kmh2, @at_rest[k])
  }
}

inline fn Limit.at(self, stop_c_per_kmh2: Row, kmh2: F32) -> Row {
  claim every k in 0..lanes { identical(result[k], @in_lane(k, stop_c_per_kmh2[k], kmh2)) }

  var row = row_of(0.0)
  for k in 0..lanes {
    row[k] = lesser(@at_rest[k] + stop_c_per_kmh2[k] * kmh2, @moving[k])
  }

  row
}

// Says whether a plan with these heats and this speed might be kept. If not, nor will a hotter one.
pub inline fn Gate.admits(self, heats: [Row], kmh2: F32) -> Bool {
  require heats.size <= @rows.size
  claim result == @lets_in(heats, kmh2)

  var one: u16 = 0, all = all_lanes
  for row, limits in @rows[..heats.size] {
    invariant (one != 0) == any done in 0..row { @rows[done].has_one_under(heats[done], kmh2) }
    invariant (all == all_lanes)
      == every done in 0..row { @rows[done].has_all_under(heats[done], kmh2) }

    one |= lanes_below(heats[row], limits.one.at(limits.stop_c_per_kmh2, kmh2))
    all &= lanes_below(heats[row], limits.all.at(limits.stop_c_per_kmh2, kmh2))
  }

  (one != 0) | (all == all_lanes)
}

// The gate never turns away a plan that a move would keep, nor the bounds on a block that has one.
pub proof fn never_turns_away(
  gate: Gate,
  move: Move,
  bars: [Row],
  hottest_bar: F32,
  heats: [Row],
  kmh2: F32,
  low: [Row],
) {
  require move.passages.size == heats.size == bars.size == low.size
  require every row, own in bars { gate.is_open_for(move, row, own, hottest_bar) }
  require gate.suits(move), is_in_range(move, heats, kmh2)
  require would_keep(move, bars, hottest_bar, heats, kmh2)
  require every row, own in low {
    every k in 0..lanes { own[k] <= heats[row][k] }
  }

  claim gate.lets_in(low, kmh2)

  speedup = move.speedup(kmh2)
  prove every row, passage in move.passages {
    every k in 0..lanes {
      gate.rows[row].lets_lane_in(
        k,
        passage.after(k, heats[row][k], speedup),
        bars[row][k],
        hottest_bar,
        low[row][k],
        kmh2,
      )
    }
  } by {
    row_gets_in(gate.rows[row], move, row, bars[row], hottest_bar, heats[row], kmh2, low[row])
  }
}

// The plan gets through the move, and comes out under one brake's bar, or the hottest brake's.
pub spec fn would_keep(move: Move, bars: [Row], hottest_bar: F32, heats: [Row], kmh2: F32) -> Bool {
  require move.passages.size == heats.size == bars.size

  speedup = move.speedup(kmh2)
  is_under_ceilings(move.passages, heats, speedup)
    and ((any row, passage in move.passages {
      any k in 0..lanes { passage.after(k, heats[row][k], speedup) < bars[row][k] }
    })
      or every row, passage in move.passages {
        every k in 0..lanes { passage.after(k, heats[row][k], speedup) < hottest_bar }
      })
}

// The slack is only enough for figures of the size that a plan which gets through can have.
pub spec fn is_in_range(move: Move, heats: [Row], kmh2: F32) -> Bool {
  require move.passages.size == heats.size

  every row, passage in move.passages {
    every k in 0..lanes { is_lane_in_range(passage, k, move.kmh2, heats[row][k], kmh2) }
  }
}

spec fn is_lane_in_range(
  passage: Passage,
  k: Lane,
  kmh2: F32,
  heat: F32,
  kmh2_before: F32,
) -> Bool {
  stop_c = passage.stop_c_per_kmh2[k]
  entry = passage.entry(k, heat, greater(kmh2 - kmh2_before, 0.0))
  -200.0 <= heat
    and entry <= 1000.0
    and -200.0 <= passage.exit(k, entry) <= 1001.0
    and is_share(passage.keep[k])
    and 0.0 <= kmh2 <= 90_000.0
    and 0.0 <= kmh2_before <= 90_000.0
    and 0.0 <= stop_c <= 1e20
    and stop_c * kmh2 <= 1201.0
    and stop_c * kmh2_before <= 1201.0
}

// It was made for a move with the same brakes.
pub spec fn Gate.suits(self, move: Move) -> Bool {
  @rows.size == move.passages.size and every row, limits in @rows {
    identical(limits.stop_c_per_kmh2, move.passages[row].stop_c_per_kmh2)
  }
}

// A `keep` of -0 would turn the growth's sign.
spec fn is_share(keep: F32) -> Bool { 0.0 <= keep <= 1.0 and 1.0 / keep > 0.0 }
