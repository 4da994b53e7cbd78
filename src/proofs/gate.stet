// What a gate's limits mean, and why their slack covers the rounding.
part of gate

spec fn growth_of(keep: F32) -> F32 { lesser(1.0 / keep, most_growth) }

pub spec fn is_growth_of(row: Row, passage: Passage) -> Bool {
  every k in 0..lanes { identical(row[k], growth_of(passage.keep[k])) }
}

// The heat on entry that would come out at the bar, with the slack.
spec fn entry_for(bar: F32, keep: F32, gain: F32) -> F32 {
  (bar + slack_c - gain) * growth_of(keep)
}

spec fn Limit.in_lane(self, k: Lane, stop_c: F32, kmh2: F32) -> F32 {
  lesser(@at_rest[k] + stop_c * kmh2, @moving[k])
}

// The limit has been raised to this heat on entry. A NaN raises nothing.
spec fn Limit.reaches(self, k: Lane, entry: F32, stop_c: F32, kmh2: F32) -> Bool {
  not (@moving[k] < entry) and not (@at_rest[k] < entry - stop_c * kmh2)
}

spec fn Limit.is_as_high_as(self, other: Limit) -> Bool {
  every k in 0..lanes {
    @moving[k] >= other.moving[k] and @at_rest[k] >= other.at_rest[k]
  }
}

spec fn Limits.is_open_for(self, passage: Passage, kmh2: F32, bars: Row, hottest_bar: F32) -> Bool {
  every k in 0..lanes {
    (stop_c, keep, gain) = (passage.stop_c_per_kmh2[k], passage.keep[k], passage.gain[k])
    @all.reaches(
      k,
      lesser(entry_for(hottest_bar, keep, gain), passage.ceiling[k] + slack_c),
      stop_c,
      kmh2,
    )
      and if hottest_bar < F32.infinity() {
        @one.reaches(k, entry_for(bars[k], keep, gain), stop_c, kmh2)
      }
  }
}

pub spec fn Gate.is_open_for(self, move: Move, row: Int, bars: Row, hottest_bar: F32) -> Bool {
  limits = @rows.get(row) else return false
  passage = move.passages.get(row) else return false
  limits.is_open_for(passage, move.kmh2, bars, hottest_bar)
}

pub spec fn Gate.is_as_open_as(self, other: Gate) -> Bool {
  @rows.size == other.rows.size and every row, limits in @rows {
    identical(limits.stop_c_per_kmh2, other.rows[row].stop_c_per_kmh2)
      and limits.one.is_as_high_as(other.rows[row].one)
      and limits.all.is_as_high_as(other.rows[row].all)
  }
}

spec fn Limits.has_one_under(self, heats: Row, kmh2: F32) -> Bool {
  any k in 0..lanes { heats[k] < @one.in_lane(k, @stop_c_per_kmh2[k], kmh2) }
}

spec fn Limits.has_all_under(self, heats: Row, kmh2: F32) -> Bool {
  every k in 0..lanes { heats[k] < @all.in_lane(k, @stop_c_per_kmh2[k], kmh2) }
}

pub spec fn Gate.lets_in(self, heats: [Row], kmh2: F32) -> Bool {
  require heats.size <= @rows.size

  (any row in 0..heats.size { @rows[row].has_one_under(heats[row], kmh2) })
    or every row in 0..heats.size { @rows[row].has_all_under(heats[row], kmh2) }
}

// If a lane comes out under a bar, then `low` is under the limit that stands for that bar.
spec fn Limits.lets_lane_in(
  self,
  k: Lane,
  exit: F32,
  bar: F32,
  hottest_bar: F32,
  low: F32,
  kmh2: F32,
) -> Bool {
  (if exit < bar and hottest_bar < F32.infinity() {
    low < @one.in_lane(k, @stop_c_per_kmh2[k], kmh2)
  })
    and if exit < hottest_bar or not (hottest_bar < F32.infinity()) {
      low < @all.in_lane(k, @stop_c_per_kmh2[k], kmh2)
    }
}

proof fn row_gets_in(
  limits: Limits,
  move: Move,
  row: Int,
  bars: Row,
  hottest_bar: F32,
  heats: Row,
  kmh2: F32,
  low: Row,
) {
  require 0 <= row < move.passages.size

  spec passage = move.passages[row]

  require limits.is_open_for(passage, move.kmh2, bars, hottest_bar)
  require identical(limits.stop_c_per_kmh2, passage.stop_c_per_kmh2)
  require every k in 0..lanes { is_lane_in_range(passage, k, move.kmh2, heats[k], kmh2) }
  require every k in 0..lanes {
    low[k] <= heats[k] and passage.entry(k, heats[k], move.speedup(kmh2)) < passage.ceiling[k]
  }

  claim every k in 0..lanes {
    limits.lets_lane_in(
      k,
      passage.after(k, heats[k], move.speedup(kmh2)),
      bars[k],
      hottest_bar,
      low[k],
      kmh2,
    )
  } by {
    lane_gets_in(limits, passage, k, move.kmh2, bars[k], hottest_bar, heats[k], kmh2, low[k])
  }
}

proof fn lane_gets_in(
  limits: Limits,
  passage: Passage,
  k: Lane,
  kmh2: F32,
  bar: F32,
  hottest_bar: F32,
  heat: F32,
  before: F32,
  low: F32,
) {
  spec stop_c = passage.stop_c_per_kmh2[k]
  spec keep = passage.keep[k]
  spec gain = passage.gain[k]
  spec entry = passage.entry(k, heat, greater(kmh2 - before, 0.0))
  spec all = lesser(entry_for(hottest_bar, keep, gain), passage.ceiling[k] + slack_c)

  require limits.all.reaches(k, all, stop_c, kmh2)
  require if hottest_bar < F32.infinity() {
    limits.one.reaches(k, entry_for(bar, keep, gain), stop_c, kmh2)
  }

  require identical(limits.stop_c_per_kmh2, passage.stop_c_per_kmh2)
  require is_lane_in_range(passage, k, kmh2, heat, before), low <= heat, entry < passage.ceiling[k]

  claim limits.lets_lane_in(k, passage.exit(k, entry), bar, hottest_bar, low, before)

  prove -200.0 <= heat <= entry
  if passage.exit(k, entry) < bar and hottest_bar < F32.infinity() {
    slack_covers_the_exit(entry, keep, gain, bar)
    slack_covers_the_entry(limits.one, k, entry_for(bar, keep, gain), heat, stop_c, kmh2, before)
  }

  if passage.exit(k, entry) < hottest_bar or not (hottest_bar < F32.infinity()) {
    if not hottest_bar.is_nan() { slack_covers_the_exit(entry, keep, gain, hottest_bar) }
    prove entry + 0.001 <= entry + slack_c <= passage.ceiling[k] + slack_c
    slack_covers_the_entry(limits.all, k, all, heat, stop_c, kmh2, before)
  }
}

// Half of the slack is enough for running a move backward.
proof fn slack_covers_the_exit(entry: F32, keep: F32, gain: F32, bar: F32) {
  spec exit = keep * entry + gain

  require -200.0 <= entry <= 1000.0, is_share(keep), -200.0 <= exit <= 1001.0, exit < bar

  claim entry + 0.001 <= entry_for(bar, keep, gain)

  prove -1300.0 <= gain <= 1300.0
  room = exit + slack_c - gain
  prove F64(keep) * F64(entry) + 0.0013 <= F64(room) and room <= 3000.0
  growth = growth_of(keep)
  if keep < 1e-20 {
    prove room >= 0.001
    prove 1.0 / keep >= 1.0 / F32(1e-20) by { cases keep == 0.0 }
    prove 1e19 <= growth <= 1e30
    prove entry + 0.001 <= room * growth
  } else {
    prove growth == 1.0 / keep
    prove entry + 0.001 <= room * (1.0 / keep)
  }

  prove 0.5 <= growth <= 1e30
  prove room <= bar + slack_c - gain
  more_grows_to_more(room, bar + slack_c - gain, growth)
}

proof fn more_grows_to_more(less: F32, more: F32, growth: F32) {
  require less <= more, 0.5 <= growth <= 1e30
  claim less * growth <= more * growth
}

// The other half is enough for taking out the room for a stop at one speed, and putting back that
// at another.
proof fn slack_covers_the_entry(
  limit: Limit,
  k: Lane,
  most: F32,
  heat: F32,
  stop_c: F32,
  kmh2: F32,
  before: F32,
) {
  spec entry = heat + stop_c * greater(kmh2 - before, 0.0)

  require -200.0 <= heat <= entry <= 1000.0,
    entry + 0.001 <= most,
    limit.reaches(k, most, stop_c, kmh2)
  require 0.0 <= kmh2 <= 90_000.0, 0.0 <= before <= 90_000.0
  require 0.0 <= stop_c <= 1e20, stop_c * kmh2 <= 1201.0, stop_c * before <= 1201.0

  claim heat < limit.in_lane(k, stop_c, before)

  least = entry + 0.001 - stop_c * kmh2
  prove heat < least + stop_c * before by { cases kmh2 - before > 0.0 }
  prove least <= most - stop_c * kmh2 <= limit.at_rest[k]
  prove heat < limit.at_rest[k] + stop_c * before
  prove heat < limit.moving[k]
}
