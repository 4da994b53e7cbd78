// Why bounds can stand in for the plans between them, even after rounding.
part of spread

proof fn bounds_decide(group: Group, move: Move, from: Int, to: Int, low: [Row], high: [Row]) {
  spec speedup = move.speedup(group.move.kmh2)

  require 0 <= from <= to <= group.parents.size
  require move.passages.size == group.move.passages.size == low.size == high.size
  require every at in from..to {
    group.is_at_least(group.parents[at], low) and group.is_at_most(group.parents[at], high)
  }

  claim if not is_under_ceilings(move.passages, low, speedup) {
    passing(group, move, from, to) == 0
  }

  claim if is_under_ceilings(move.passages, high, speedup) and has_numbers(group) {
    passing(group, move, from, to) == to - from
  }

  prove every at in from..to {
    (if passes(group, move, group.parents[at]) { is_under_ceilings(move.passages, low, speedup) })
      and if is_under_ceilings(move.passages, high, speedup) and has_numbers(group) {
        passes(group, move, group.parents[at])
      }
  } by {
    bounds_decide_one(group, move, at, low, high)
  }
}

proof fn bounds_decide_one(group: Group, move: Move, at: Int, low: [Row], high: [Row]) {
  spec speedup = move.speedup(group.move.kmh2)

  require 0 <= at < group.parents.size

  spec parent = group.parents[at]

  require move.passages.size == group.move.passages.size == low.size == high.size
  require group.is_at_least(parent, low), group.is_at_most(parent, high)

  claim if passes(group, move, parent) { is_under_ceilings(move.passages, low, speedup) }
  claim if is_under_ceilings(move.passages, high, speedup) and has_numbers(group) {
    passes(group, move, parent)
  }

  prove every row, passage in move.passages {
    every k in 0..lanes {
      heat = group.heats(parent, row)[k]
      is_through = passage.entry(k, heat, speedup) < passage.ceiling[k]
      (if is_through { passage.entry(k, low[row][k], speedup) < passage.ceiling[k] })
        and if passage.entry(k, high[row][k], speedup) < passage.ceiling[k] and not heat.is_nan() {
          is_through
        }
    }
  } by {
    entry_keeps_order(passage, k, speedup, low[row][k], group.heats(parent, row)[k])
    entry_keeps_order(passage, k, speedup, group.heats(parent, row)[k], high[row][k])
  }
}

proof fn entry_keeps_order(passage: Passage, k: Lane, speedup: F32, cooler: F32, hotter: F32) {
  claim if cooler <= hotter and passage.entry(k, hotter, speedup) < passage.ceiling[k] {
    passage.entry(k, cooler, speedup) < passage.ceiling[k]
  }
}
