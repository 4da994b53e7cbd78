// Sums up what a move would do to a whole convoy, which sets the steps in its shortlist.
//
// A hotter plan never comes out of a move cooler, even after rounding. So the bounds on a group or
// a block give exactly the least and greatest heats that its plans would, and single plans only
// have to be driven where some in a block get through and others don't.
part proofs/spread

import ./convoy { Convoy, Group, block_size }
import ./moves { Move, Passage, is_under_ceilings }
import ./rows {
  Lane, Row, all_lanes, greater_row, greatest, has_no_nan, lanes, lanes_below, lesser_row, row_of,
}

// How many plans get through, and the lowest and highest heats that they come out with.
pub data Spread { count: Int, lows: List<Row>, highs: List<Row> }

pub inline fn spread_of(convoy: Convoy, move: Move, rows: Size) -> Spread {
  proved require rows == convoy.rows, rows == move.passages.size
  claim result.lows.size == rows

  // The count is just what driving each plan would give.
  claim if has_only_numbers(convoy) { result.count == count_through(convoy, move) }

  var heats = List.filled(rows, row_of(0.0))
  var spread = Spread {
    count: 0,
    lows: List.filled(rows, row_of(F32.infinity())),
    highs: List.filled(rows, row_of(-F32.infinity())),
  }

  for group in convoy.groups { spread.add(group, move, rows, edit heats) }

  spread
}

// How many of the convoy's plans get through the move.
pub spec fn count_through(convoy: Convoy, move: Move) -> Int {
  opaque

  convoy.groups.sum(group => passing(group, move, 0, group.parents.size))
}

// The same, for one group's plans between these positions.
spec fn passing(group: Group, move: Move, from: Int, to: Int) -> Int {
  require 0 <= from <= to <= group.parents.size

  group.parents[from..to].count(parent => passes(group, move, parent))
}

spec fn passes(group: Group, move: Move, parent: Int) -> Bool {
  opaque

  speedup = move.speedup(group.move.kmh2)
  every row, passage in move.passages {
    every k in 0..lanes {
      passage.entry(k, group.heats(parent, row)[k], speedup) < passage.ceiling[k]
    }
  }
}

// None of the heats is NaN.
pub spec fn has_only_numbers(convoy: Convoy) -> Bool {
  every group in convoy.groups { has_numbers(group) }
}

spec fn has_numbers(group: Group) -> Bool {
  opaque

  every parent in group.parents {
    every row in 0..group.move.passages.size { has_no_nan(group.heats(parent, row)) }
  }
}

// `heats` is just space to work in.
inline fn Spread.add(edit self, group: Group, move: Move, rows: Size, edit heats: [Row]) {
  proved require rows == move.passages.size == group.move.passages.size == heats.size
  claim @lows.size == old @lows.size
  claim if has_numbers(group) {
    @count == old @count + passing(group, move, 0, group.parents.size)
  }

  passages = move.passages[..rows]
  speedup = move.speedup(group.move.kmh2)
  (low, high) = (group.low(group.blocks(), rows), group.high(group.blocks(), rows))
  proof bounds_decide(group, move, 0, group.parents.size, low, high)
  if @settle(passages, speedup, group.parents.size, low, high) { return }

  for block in 0..group.blocks() {
    spec start = min(block * block_size, group.parents.size)

    invariant if has_numbers(group) { @count == old @count + passing(group, move, 0, start) }

    parents = group.block(block)
    (block_low, block_high) = (group.low(block, rows), group.high(block, rows))
    proof bounds_decide(group, move, start, start + parents.size, block_low, block_high)
    if @settle(passages, speedup, parents.size, block_low, block_high) { continue }

    for at, parent in parents {
      invariant if has_numbers(group) { @count == old @count + passing(group, move, 0, start + at) }

      group.work_out(parent, edit heats[..rows])
      prove passes(group, move, parent) == is_under_ceilings(passages, heats[..rows], speedup)
      _ = @settle(passages, speedup, 1, heats[..rows], heats[..rows])
    }
  }
}

// Accounts for some plans by their bounds. Returns false, having done nothing, unless those show
// that all of them get through or that none does.
inline fn Spread.settle(
  edit self,
  passages: [Passage],
  speedup: F32,
  plans: Size,
  low: [Row],
  high: [Row],
) -> Bool {
  proved require passages.size == low.size == high.size
  spec some_may = is_under_ceilings(passages, low, speedup)
  spec all_do = is_under_ceilings(passages, high, speedup)
  claim result == (all_do or not some_may)
  claim @count == old @count + if some_may and all_do { plans } else { 0 }
  claim @lows.size == old @lows.size

  if not gets_through(passages, low, speedup) { return true }
  if not gets_through(passages, high, speedup) { return false }

  @count += plans
  for row, passage in passages {
    @lows[row] = lesser_row(passage.on_exit(passage.on_entry(low[row], speedup)), @lows[row])
    @highs[row] = greater_row(passage.on_exit(passage.on_entry(high[row], speedup)), @highs[row])
  }

  true
}

pub inline fn gets_through(passages: [Passage], heats: [Row], speedup: F32) -> Bool {
  require passages.size <= heats.size
  claim result == is_under_ceilings(passages, heats, speedup)

  var under = all_lanes
  for row, passage in passages {
    invariant (under == all_lanes) == is_under_ceilings(passages[..row], heats, speedup)

    under &= lanes_below(passage.on_entry(heats[row], speedup), passage.ceiling)
  }

  under == all_lanes
}

// Returns how cool the hottest brake can be after the move. Different plans may be coolest in
// different lanes, so bounds can only rule plans out here.
pub inline fn least_hottest(convoy: Convoy, move: Move, rows: Size) -> F32 {
  passages = move.passages[..rows]
  var least = F32.infinity(), heats = List.filled(rows, row_of(0.0))

  // The slowest plans are among the coolest, so starting with those rules out most of the others.
  for group in convoy.groups {
    group.work_out(group.parents[group.parents.size - 1], edit heats[..rows])
    least =
      hottest_below(passages, heats[..rows], move.speedup(group.move.kmh2), least) else continue
  }

  for group in convoy.groups {
    speedup = move.speedup(group.move.kmh2)
    if hottest_below(passages, group.low(group.blocks(), rows), speedup, least) is none { continue }
    for block in reverse 0..group.blocks() {
      if hottest_below(passages, group.low(block, rows), speedup, least) is none { continue }

      for parent in reverse group.block(block) {
        group.work_out(parent, edit heats[..rows])
        least = hottest_below(passages, heats[..rows], speedup, least) else continue
      }
    }
  }

  least
}

// Returns the hottest brake's heat after the move, if the plan gets through with that under the
// bar.
inline fn hottest_below(passages: [Passage], heats: [Row], speedup: F32, bar: F32) -> F32? {
  var under = all_lanes, hottest = row_of(-F32.infinity())
  for row, passage in passages {
    entry = passage.on_entry(heats[row], speedup)
    under &= lanes_below(entry, passage.ceiling)
    hottest = greater_row(passage.on_exit(entry), hottest)
  }

  if (under & lanes_below(hottest, row_of(bar))) == all_lanes { greatest(hottest) } else { none }
}
