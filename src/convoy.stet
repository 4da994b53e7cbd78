// The unfinished plans that the search is following. A lane is one history of speeds, gears and
// stops for one axle in one brake condition, and carries its heat from one move to the next.
//
// There can be hundreds of thousands of plans, but they come from far fewer *parents*. So a plan is
// just a parent's number, in the *group* for the move that it made, and its heats are worked out
// when they're wanted. Most never are, since the bounds on its *block* show that it doesn't matter.
part proofs/convoy

import ./allowance { allowance_c, starting_heat }
import ./history { History, Link }
import ./moves { Move, brake_in, no_move }
import ./physics { Brake }
import ./plan { Orders }
import ./rows {
  Row, greater_row, greatest, has_no_nan, is_between, lanes, lesser_row, row_in, row_of, takes_in,
  rows_for,
}

pub const block_size = 32

pub data Parent { ms: Int, kmh2: F32 }

// The parents that some groups share, quickest first. Each has a few rows of heats.
pub data Family { parents: List<Parent> = [], heats: List<Row> = [] }

// The parents that are to make a move, quickest first, and the least and greatest heats that each
// block of them comes out with.
pub type Picks { pub readonly parents: List<u32> = [], lows: List<Row> = [], highs: List<Row> = [] }
  claim are_bounds(@lows, @highs)

// The plans that made the same last move. After each block's bounds come those of the whole group.
pub type Group {
  pub readonly move: Move,
  pub readonly family: Frozen<Family>,
  pub readonly parents: List<u32>,
  starts: List<Int>,  // the time of each block's first plan
  lows: List<Row>,
  highs: List<Row>,
  // Where the history has the family's first parent, and the move.
  first_link: Size = 0,
  action: u32 = 0,
}
  claim @starts.size == blocks_for(@parents.size)
  claim @lows.size == @highs.size == (@starts.size + 1) * @move.passages.size

  // Each plan's heats are within its block's bounds, and within the whole group's.
  claim every at, parent in @parents {
    is_within(@move, @family, parent, @lows, @highs, at / block_size)
      and is_within(@move, @family, parent, @lows, @highs, @starts.size)
  }

// One row of the heats of the plan that comes from this parent by this move.
pub spec fn heats_after(move: Move, family: Family, parent: Int, row: Int) -> Row {
  before = family.parents.get(parent) else return row_of(0.0)
  move.exit_row(row, row_in(family.heats, parent, move.passages.size, row), before.kmh2)
}

pub spec fn Group.heats(self, parent: Int, row: Int) -> Row {
  heats_after(@move, @family, parent, row)
}

spec fn is_within(
  move: Move,
  family: Family,
  parent: Int,
  lows: [Row],
  highs: [Row],
  block: Int,
) -> Bool {
  rows = move.passages.size
  every row in 0..rows {
    is_between(
      heats_after(move, family, parent, row),
      row_in(lows, block, rows, row),
      row_in(highs, block, rows, row),
    )
  }
}

// Where a block begins.
pub data Block { ms: Int, group: u32, number: u32 }

// Plans are in order of time. Those that tie are in the order of their groups.
pub type Convoy {
  pub readonly rows: Size,  // how many rows of heats a plan has
  pub readonly size: Int = 0,
  pub readonly groups: List<Group> = [],
  history: History = History.new(),
}
  claim every group in @groups { group.move.passages.size == @rows }

  // No group's links come before the first one's.
  claim every group in @groups { @groups[0].first_link <= group.first_link <= @history.size() }

// The one plan that hasn't begun.
pub fn at_rest(brakes: [Brake]) -> Convoy {
  require brakes.size > 0

  rows = rows_for(brakes.size)
  heats = List.filled_by(rows, row => starting_heats(brakes, row))
  move = no_move(rows)
  var picks = Picks(1, rows)
  picks.push(
    0,
    rows,
    row => move.passages[row].on_exit(move.passages[row].on_entry(heats[row], move.speedup(0.0))),
  )
  family = Frozen.of(Family { parents: [Parent { ms: 0, kmh2: 0.0 }], heats })
  Convoy { rows, size: 1, groups: [Group(move, family, picks)] }
}

fn starting_heats(brakes: [Brake], row: Size) -> Row {
  require brakes.size > 0
  claim every k in 0..lanes {
    identical(result[k], starting_heat(brake_in(brakes, row, k)))
  }

  var heats = row_of(0.0)
  for k in 0..lanes {
    heats[k] = F32(brake_in(brakes, row, k).start_c + allowance_c)
  }

  heats
}

// Makes room for about this many.
pub fn Picks.new(plans: Size, rows: Size) -> Picks {
  claim result.parents.is_empty() and result.has_rows(rows)

  var picks = Picks {}
  picks.parents.reserve(plans)
  picks.lows.reserve((plans / block_size + 2) * rows)
  picks.highs.reserve((plans / block_size + 2) * rows)
  picks
}

// `exit` gives each row of the heats that the parent comes out with.
pub inline fn Picks.push(edit self, parent: u32, rows: Size, exit: fn(Int) -> Row) {
  proved require @has_rows(rows)
  claim @has_rows(rows) and @parents == old @parents + [parent]
  claim @is_as_wide_as(old self)
  claim every row in 0..rows { @covers(old @parents.size, rows, row, exit(row)) }

  if @parents.size % block_size == 0 {
    for added in 0..rows {
      invariant @lows.size == old @lows.size + added and are_bounds(@lows, @highs)

      @lows.push(row_of(F32.infinity()))
      @highs.push(row_of(-F32.infinity()))
    }
  }

  spec first = @parents.size / block_size * rows
  prove @lows.size == first + rows
  widen(edit @lows[@lows.size - rows..], edit @highs[@highs.size - rows..], rows, exit)

  @parents.push(parent)
}

inline fn widen(edit lows: [Row], edit highs: [Row], rows: Size, exit: fn(Int) -> Row) {
  proved require lows.size == rows, are_bounds(lows, highs)
  claim are_bounds(lows, highs) and are_as_wide(lows, highs, old lows, old highs)
  claim every row in 0..rows { is_between(exit(row), lows[row], highs[row]) }

  for row in 0..rows {
    heats = exit(row)
    (lows[row], highs[row]) = (lesser_row(heats, lows[row]), greater_row(heats, highs[row]))
  }
}

pub simd fn Group.new(take move: Move, take family: Frozen<Family>, take picks: Picks) -> Group {
  proved require picks.are_bounded(move, family)
  claim result.move.passages.size == move.passages.size and result.parents == picks.parents

  spec (parents, block_lows, block_highs) = (picks.parents, picks.lows, picks.highs)
  var lows = take picks.lows, highs = take picks.highs
  (rows, blocks) = (move.passages.size, picks.parents.size.ceil_div(block_size))
  for row in 0..rows {
    invariant every done in 0..row {
      takes_in_blocks(
        lows[blocks * rows + done],
        highs[blocks * rows + done],
        block_lows,
        block_highs,
        blocks,
        rows,
        done,
      )
    }

    var lowest = row_of(F32.infinity()), highest = row_of(-F32.infinity())
    for block in 0..blocks {
      invariant has_no_nan(lowest) and has_no_nan(highest)
      invariant takes_in_blocks(lowest, highest, block_lows, block_highs, block, rows, row)

      at = block * rows + row
      (lowest, highest) = (lesser_row(lows[at], lowest), greater_row(highs[at], highest))
    }

    lows.push(lowest)
    highs.push(highest)
  }

  proof whole_takes_in_each(move, family, parents, block_lows, block_highs, lows, highs)
  starts = picks.parents.chunks(block_size).map(block => family.parents[block[0]].ms + move.ms)
  Group { move, family, parents: take picks.parents, starts, lows, highs }
}

pub inline fn Group.blocks(self) -> Int {
  claim result == blocks_for(@parents.size)

  @starts.size
}

// The parents of the plans in a block.
pub inline fn Group.block(self, number: Int) -> [u32] {
  claim result == @parents[number * block_size..min((number + 1) * block_size, @parents.size)]

  @parents.chunk_up_to(number, block_size)
}

// No plan in the block is cooler than this in any lane. Block `blocks()` stands for all of them.
pub inline fn Group.low(self, block: Int, rows: Size) -> [Row] {
  claim result.size == rows
  claim if rows == @move.passages.size {
    every at, parent in @parents {
      if @is_in(at, block) { @is_at_least(parent, result) }
    }
  }

  @lows[block * rows..][..rows]
}

pub inline fn Group.high(self, block: Int, rows: Size) -> [Row] {
  claim result.size == rows
  claim if rows == @move.passages.size {
    every at, parent in @parents {
      if @is_in(at, block) { @is_at_most(parent, result) }
    }
  }

  @highs[block * rows..][..rows]
}

pub spec fn Group.is_in(self, at: Int, block: Int) -> Bool {
  block == at / block_size or block == @starts.size
}

pub spec fn Group.is_at_least(self, parent: Int, low: [Row]) -> Bool {
  every row, bound in low {
    every k in 0..lanes {
      @heats(parent, row)[k].is_nan() or bound[k] <= @heats(parent, row)[k]
    }
  }
}

pub spec fn Group.is_at_most(self, parent: Int, high: [Row]) -> Bool {
  every row, bound in high {
    every k in 0..lanes {
      @heats(parent, row)[k].is_nan() or @heats(parent, row)[k] <= bound[k]
    }
  }
}

// Another core probably wrote these, so they take a long time to arrive.
pub inline fn Group.prefetch_block(self, block: Int, rows: Size) {
  for row in 0..rows { @lows.prefetch(block * rows + row) }
  @parents.prefetch(block * block_size)
}

pub inline fn Group.prefetch_plan(self, parent: u32, rows: Size) {
  @family.parents.prefetch(parent)
  for row in 0..rows { @family.heats.prefetch(Int(parent) * rows + row) }
}

pub inline fn Group.ms_of(self, parent: u32) -> Int { @family.parents[parent].ms + @move.ms }

// Writes a plan's heats.
pub inline fn Group.work_out(self, parent: u32, edit heats: [Row]) {
  claim if heats.size == @move.passages.size {
    every row, own in heats { identical(own, @heats(parent, row)) }
  }

  rows = heats.size
  speedup = @move.speedup(@family.parents[parent].kmh2)
  before = @family.heats[Int(parent) * rows..][..rows]
  for row, passage in @move.passages[..rows] {
    heats[row] = passage.on_exit(passage.on_entry(before[row], speedup))
  }
}

pub inline fn Group.link_of(self, parent: u32) -> Link {
  Link { before: u32(@first_link + parent), action: @action }
}

// Adds groups that share a family. It has to have come from this convoy's plans, by these links.
pub fn Convoy.add(edit self, take groups: List<Group>, links: [Link]) {
  // allow(slow-guard): checking a link costs far less than making it did.
  first_link = @history.add_links(links)
  for group in take groups {
    if group.move.passages.size != @rows { panic("every move has a row for each row of brakes") }
    @size += group.parents.size
    action = @history.add_action(group.move.action)
    @groups.push(Group { ..group, first_link, action })
  }
}

// Drops the plans, but keeps their history for those that came from them.
pub fn Convoy.clear(edit self) {
  @size = 0
  @groups.clear()
}

// Lets go of the history of plans that came to nothing.
pub fn Convoy.prune(edit self) {
  claim @groups.size == old @groups.size

  // Every plan that's being followed has the opening wait and the legs that it had.
  claim every at, was in old @groups {
    identical(@groups[at], Group { ..was, first_link: @groups[at].first_link })
      and every parent in was.parents {
        if was.first_link + parent < (old @history).size() {
          @history.plan(@groups[at].first_link + parent, was.action)
            == (old @history).plan(was.first_link + parent, was.action)
        }
      }
  }

  if not @history.is_overgrown() { return }
  dropped = @history.prune(@groups[0].first_link)
  for edit group in @groups { group.first_link -= dropped }
}

// Returns every group's blocks, in order of time.
pub fn Convoy.blocks(self) -> List<Block> {
  var blocks = List<Block>()
  for at, group in @groups {
    for number, ms in group.starts {
      blocks.push(Block { ms, group: u32(at), number: u32(number) })
    }
  }

  blocks.sort_by_int(block => block.ms)
  blocks
}

// Returns the plan that has taken least time, and of several such, the one with the least heat.
pub fn Convoy.quickest(self) -> Orders { @first_by((ms, heats, _) => (ms, hottest_of(heats))).1 }

// Returns the least key, and the first plan that has it. A key is made from a plan's time, its
// heats and the square of its speed. It mustn't fall as the time or any heat grows, so that bounds
// can rule plans out.
pub fn Convoy.first_by<K: Ordered + Plain>(self, key: fn(Int, [Row], F32) -> K) -> (K, Orders) {
  var heats = List.filled(@rows, row_of(0.0))

  // The slowest plans are among the coolest, so where heat comes first they rule out most others.
  slowest = List.filled_by(@groups.size, at => {
    group = @groups[at]
    parent = group.parents[group.parents.size - 1]
    group.work_out(parent, edit heats)
    (key(group.ms_of(parent), heats, group.move.kmh2), at, parent)
  })

  var best = slowest.min() else panic("a convoy has a plan")
  for at, group in @groups {
    kmh2 = group.move.kmh2
    if best.0 < key(group.starts[0], group.low(group.blocks(), @rows), kmh2) { continue }
    for block in 0..group.blocks() {
      if best.0 < key(group.starts[block], group.low(block, @rows), kmh2) { continue }

      for parent in group.block(block) {
        group.work_out(parent, edit heats)
        own = (key(group.ms_of(parent), heats, kmh2), at, parent)
        if own < best { best = own }
      }
    }
  }

  (least, group, parent) = best
  (least, @history.orders_of(@groups[group].link_of(parent)))
}

pub inline fn hottest_of(heats: [Row]) -> F32 {
  var hottest = row_of(-F32.infinity())
  for row in heats { hottest = greater_row(row, hottest) }
  greatest(hottest)
}
