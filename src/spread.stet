// Sums up what a move would do to a whole convoy, which sets the steps in its shortlist.
//
// A hotter plan never comes out of a move cooler, even after rounding. So the bounds on a group or
// a block give exactly the least and greatest heats that its plans would, and single plans only
// have to be driven where some in a block get through and others don't.
import ./convoy { Convoy, Group, hottest_of }
import ./moves { Move, Passage, is_under_ceilings }
import ./rows { Row, all_lanes, greater_row, greatest, lanes_below, lesser_row, row_of }

// How many plans get through, and the lowest and highest heats that they come out with.
pub data Spread { count: Int, lows: List<Row>, highs: List<Row> }

pub inline fn spread_of(convoy: Convoy, move: Move, rows: Size) -> Spread {
  claim result.lows.size == rows

  passages = move.passages[..rows]
  var heats = List.filled(rows, row_of(0.0))
  var spread = Spread {
    count: 0,
    lows: List.filled(rows, row_of(F32.infinity())),
    highs: List.filled(rows, row_of(-F32.infinity())),
  }

  for group in convoy.groups {
    speedup = move.speedup(group.move.kmh2)
    (low, high) = (group.low(group.blocks(), rows), group.high(group.blocks(), rows))
    if spread.settle(passages, speedup, group.parents.size, low, high) { continue }

    for block in 0..group.blocks() {
      parents = group.block(block)
      (block_low, block_high) = (group.low(block, rows), group.high(block, rows))
      if spread.settle(passages, speedup, parents.size, block_low, block_high) { continue }

      for parent in parents {
        group.work_out(parent, edit heats[..rows])
        _ = spread.settle(passages, speedup, 1, heats[..rows], heats[..rows])
      }
    }
  }

  spread
}

// Accounts for some plans by their bounds. Returns false, having done nothing, unless those show
// that all of them get through or that none does.
inline fn Spread.settle(
  edit self,
  passages: [Passage],
  speedup: F32,
  plans: Size,
  low: [Row],
  high: [Row],
) -> Bool {
  if not gets_through(passages, low, speedup) { return true }
  if not gets_through(passages, high, speedup) { return false }

  @count += plans
  for row, passage in passages {
    @lows[row] = lesser_row(passage.on_exit(passage.on_entry(low[row], speedup)), @lows[row])
    @highs[row] = greater_row(passage.on_exit(passage.on_entry(high[row], speedup)), @highs[row])
  }

  true
}

pub inline fn gets_through(passages: [Passage], heats: [Row], speedup: F32) -> Bool {
  require passages.size <= heats.size
  claim result == is_under_ceilings(passages, heats, speedup)

  var passing = all_lanes
  for row, passage in passages {
    invariant (passing == all_lanes) == is_under_ceilings(passages[..row], heats, speedup)

    passing &= lanes_below(passage.on_entry(heats[row], speedup), passage.ceiling)
  }

  passing == all_lanes
}

// Returns how cool the hottest brake can be after the move. Different plans may be coolest in
// different lanes, so bounds can only rule plans out here.
pub inline fn least_hottest(convoy: Convoy, move: Move, rows: Size) -> F32 {
  passages = move.passages[..rows]
  var least = F32.infinity(), heats = List.filled(rows, row_of(0.0))

  // The slowest plans are among the coolest, so starting with those rules out most of the others.
  for group in convoy.groups {
    group.work_out(group.parents[group.parents.size - 1], edit heats[..rows])
    least =
      hottest_below(passages, heats[..rows], move.speedup(group.move.kmh2), least) else continue
  }

  for group in convoy.groups {
    speedup = move.speedup(group.move.kmh2)
    if hottest_below(passages, group.low(group.blocks(), rows), speedup, least) is none { continue }
    for block in reverse 0..group.blocks() {
      if hottest_below(passages, group.low(block, rows), speedup, least) is none { continue }

      for parent in reverse group.block(block) {
        group.work_out(parent, edit heats[..rows])
        least = hottest_below(passages, heats[..rows], speedup, least) else continue
      }
    }
  }

  least
}

// Returns the hottest brake's heat after the move, if the plan gets through with that under the
// bar.
inline fn hottest_below(passages: [Passage], heats: [Row], speedup: F32, bar: F32) -> F32? {
  var passing = all_lanes, hottest = row_of(-F32.infinity())
  for row, passage in passages {
    entry = passage.on_entry(heats[row], speedup)
    passing &= lanes_below(entry, passage.ceiling)
    hottest = greater_row(passage.on_exit(entry), hottest)
  }

  if (passing & lanes_below(hottest, row_of(bar))) == all_lanes { greatest(hottest) } else { none }
}
