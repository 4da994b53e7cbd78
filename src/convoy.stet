// The unfinished plans that the search is following. A lane is one history of speeds, gears and
// stops for one axle in one brake condition, and carries its heat from one move to the next.
//
// There can be hundreds of thousands of plans, but they come from far fewer *parents*. So a plan is
// just a parent's number, in the *group* for the move that it made, and its heats are worked out
// when they're wanted. Most never are, since the bounds on a *block* of plans show that none
// matters.
import ./history { History, Link }
import ./moves { Move, allowance_c, no_move }
import ./plan { Leg }
import ./rows { Row, greater_row, greatest, lesser_row, row_of, rows_for }
import ./truck { Celsius }

pub const block_size = 16

pub data Parent { ms: Int, kmh2: F32 }

// The parents that some groups share, quickest first. Each has a link and a few rows of heats.
pub data Family { parents: List<Parent> = [], heats: List<Row> = [], links: List<Link> = [] }

// The plans that made the same last move, quickest first.
pub type Group {
  pub readonly move: Move,
  pub readonly parents: List<u32>,
  // The least and greatest heats in each block, and after those, in the whole group.
  lows: List<Row>,
  highs: List<Row>,
  family: Size = 0,
  action: u32 = 0,
}

// Where a block begins.
pub data Block { ms: Int, group: u32, number: u32 }

// Plans are in order of time. Those that tie are in the order of their groups.
pub type Convoy {
  pub readonly rows: Size,  // how many rows of heats a plan has
  pub readonly size: Int = 0,
  pub readonly groups: List<Group> = [],
  families: List<Family> = [],
  first_links: List<Size> = [],  // where each family's links are in the history
  history: History = History.new(),
}

// The one plan that hasn't begun.
pub fn at_rest(brakes: Size, start_c: Celsius) -> Convoy {
  rows = rows_for(brakes)
  family = Family {
    parents: [Parent { ms: 0, kmh2: 0.0 }],
    heats: List.filled(rows, row_of(F32(start_c + allowance_c))),
  }

  var convoy = Convoy { rows }
  convoy.add(family, [Group(family, no_move(rows), [0])])
  convoy.first_links = [0]
  convoy
}

pub simd fn Group.new(family: Family, take move: Move, take parents: List<u32>) -> Group {
  rows = move.passages.size
  blocks = parents.size.ceil_div(block_size)
  var lows = List.filled((blocks + 1) * rows, row_of(0.0)), highs = copy lows
  for row, passage in move.passages {
    var lowest = row_of(F32.infinity()), highest = row_of(-F32.infinity())
    for block in 0..blocks {
      var low = row_of(F32.infinity()), high = row_of(-F32.infinity())
      for parent in parents.chunk_up_to(block, block_size) {
        speedup = move.speedup(family.parents[parent].kmh2)
        entry = passage.on_entry(family.heats[Int(parent) * rows + row], speedup)
        (low, high) = (lesser_row(low, entry), greater_row(high, entry))
      }

      (low, high) = (passage.on_exit(low), passage.on_exit(high))
      (lows[block * rows + row], highs[block * rows + row]) = (low, high)
      (lowest, highest) = (lesser_row(lowest, low), greater_row(highest, high))
    }

    (lows[blocks * rows + row], highs[blocks * rows + row]) = (lowest, highest)
  }

  Group { move, parents, lows, highs }
}

pub inline fn Group.blocks(self) -> Int { @parents.size.ceil_div(block_size) }

// The plans in a block run from the first of these up to the second.
pub inline fn Group.span(self, block: Int) -> (Int, Int) {
  (block * block_size, min((block + 1) * block_size, @parents.size))
}

// No plan in the block is cooler than this in any lane. Block `blocks()` stands for all of them.
pub inline fn Group.low(self, block: Int, rows: Size) -> [Row] { @lows[block * rows..][..rows] }

pub inline fn Group.high(self, block: Int, rows: Size) -> [Row] { @highs[block * rows..][..rows] }

// Adds plans that come from this convoy's, such as those that waited at a pullout.
pub fn Convoy.add(edit self, take family: Family, take groups: List<Group>) {
  for group in take groups {
    @size += group.parents.size
    action = @history.add_action(group.move.action)
    @groups.push(Group { ..group, family: @families.size, action })
  }

  @first_links.push(@history.add_links(family.links.take()))
  @families.push(family)
}

// Drops the plans, but keeps their history for those that came from them.
pub fn Convoy.clear(edit self) {
  @size = 0
  @groups.clear()
  @families.clear()
  @first_links.clear()
}

pub inline fn Convoy.family_of(self, group: Group) -> read Family { @families[group.family] }

pub inline fn Group.ms_of(self, family: Family, plan: Int) -> Int {
  family.parents[@parents[plan]].ms + @move.ms
}

// Writes a plan's heats.
pub inline fn Group.work_out(self, family: Family, plan: Int, edit heats: [Row]) {
  rows = heats.size
  parent = Int(@parents[plan])
  speedup = @move.speedup(family.parents[parent].kmh2)
  before = family.heats[parent * rows..][..rows]
  for row, passage in @move.passages[..rows] {
    heats[row] = passage.on_exit(passage.on_entry(before[row], speedup))
  }
}

pub inline fn Convoy.link_of(self, group: Group, plan: Int) -> Link {
  Link { before: u32(@first_links[group.family] + group.parents[plan]), action: group.action }
}

// Returns every group's blocks, in order of time.
pub fn Convoy.blocks(self) -> List<Block> {
  var blocks = List<Block>()
  for at, group in @groups {
    family = @family_of(group)
    for number in 0..group.blocks() {
      blocks.push(Block {
        ms: group.ms_of(family, number * block_size),
        group: u32(at),
        number: u32(number),
      })
    }
  }

  blocks.sort_by_int(block => block.ms)
  blocks
}

// Returns the plan that has taken least time, and of several such, the coolest.
pub fn Convoy.quickest(self) -> List<Leg> { @first_by((ms, hottest) => (ms, hottest)) }

// Returns the coolest plan, and of several such, the quickest.
pub fn Convoy.coolest(self) -> List<Leg> { @first_by((ms, hottest) => (hottest, ms)) }

// A key has to grow with both the time and the hottest brake's heat, so that a block's bounds can
// rule it out.
fn Convoy.first_by<K: Ordered + Plain>(self, key: fn(Int, F32) -> K) -> List<Leg> {
  var best: (K, Link)? = none, heats = List.filled(@rows, row_of(0.0))
  for group in @groups {
    family = @family_of(group)
    for block in 0..group.blocks() {
      (start, end) = group.span(block)
      bound = key(group.ms_of(family, start), hottest_of(group.low(block, @rows)))
      if best is some((least, _)) and least <= bound { continue }

      for plan in start..end {
        group.work_out(family, plan, edit heats)
        own = key(group.ms_of(family, plan), hottest_of(heats))
        if best is some((least, _)) and least <= own { continue }
        best = (own, @link_of(group, plan))
      }
    }
  }

  (_, link) = best else panic("a convoy has a plan")
  @history.legs_of(link)
}

pub inline fn hottest_of(heats: [Row]) -> F32 {
  var hottest = row_of(-F32.infinity())
  for row in heats { hottest = greater_row(row, hottest) }
  greatest(hottest)
}
