// What the bounds on blocks mean while they're being made.
part of convoy

spec fn blocks_for(plans: Int) -> Int { (plans + block_size - 1) / block_size }

spec fn are_bounds(lows: [Row], highs: [Row]) -> Bool {
  lows.size == highs.size and every at, low in lows { has_no_nan(low) and has_no_nan(highs[at]) }
}

// The first bounds take in each of the second, and may go on past them.
spec fn are_as_wide(lows: [Row], highs: [Row], other_lows: [Row], other_highs: [Row]) -> Bool {
  other_highs.size == other_lows.size <= lows.size == highs.size
    and every at, low in other_lows { takes_in(lows[at], highs[at], low, other_highs[at]) }
}

pub spec fn Picks.has_rows(self, rows: Int) -> Bool {
  @lows.size == blocks_for(@parents.size) * rows
}

pub spec fn Picks.is_as_wide_as(self, other: Picks) -> Bool {
  are_as_wide(@lows, @highs, other.lows, other.highs)
}

// The bounds for the pick at this position take in one row of heats.
pub spec fn Picks.covers(self, at: Int, rows: Int, row: Int, heats: Row) -> Bool {
  is_between(
    heats,
    row_in(@lows, at / block_size, rows, row),
    row_in(@highs, at / block_size, rows, row),
  )
}

pub spec fn Picks.are_bounded(self, move: Move, family: Family) -> Bool {
  rows = move.passages.size
  @has_rows(rows) and every at, parent in @parents {
    every row in 0..rows {
      @covers(at, rows, row, heats_after(move, family, parent, row))
    }
  }
}

pub proof fn still_covers(picks: Picks, wider: Picks, at: Int, rows: Int, row: Int, heats: Row) {
  require picks.has_rows(rows),
    wider.is_as_wide_as(picks),
    0 <= at < picks.parents.size,
    0 <= row < rows
  require picks.covers(at, rows, row, heats)
  claim wider.covers(at, rows, row, heats)
}

spec fn takes_in_blocks(
  low: Row,
  high: Row,
  lows: [Row],
  highs: [Row],
  blocks: Int,
  rows: Int,
  row: Int,
) -> Bool {
  every block in 0..blocks {
    takes_in(low, high, row_in(lows, block, rows, row), row_in(highs, block, rows, row))
  }
}

proof fn whole_takes_in_each(
  move: Move,
  family: Family,
  parents: [u32],
  block_lows: [Row],
  block_highs: [Row],
  lows: [Row],
  highs: [Row],
) {
  spec rows = move.passages.size
  spec blocks = blocks_for(parents.size)

  require block_lows.size == block_highs.size == blocks * rows,
    lows.size == highs.size == blocks * rows + rows
  require every at in 0..blocks * rows {
    identical(lows[at], block_lows[at]) and identical(highs[at], block_highs[at])
  }

  require every row in 0..rows {
    takes_in_blocks(
      lows[blocks * rows + row],
      highs[blocks * rows + row],
      block_lows,
      block_highs,
      blocks,
      rows,
      row,
    )
  }

  require every at, parent in parents {
    is_within(move, family, parent, block_lows, block_highs, at / block_size)
  }

  claim every at, parent in parents {
    is_within(move, family, parent, lows, highs, at / block_size)
      and is_within(move, family, parent, lows, highs, blocks)
  }
}
