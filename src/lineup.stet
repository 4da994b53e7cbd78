// Merges a convoy's groups, to give their plans in order of time, a short window at a time. It
// leaves out the blocks that a gate turns away, so most plans are never sorted.
import masks
import sorted/numbers
import ./convoy { Block, Convoy, block_size }
import ./gate { Gate }
import ./rows { Row, row_of }

// A short window has its blocks judged by fresher bars, and a long one visits each group less
// often.
const fewest_blocks = 4
const most_blocks = 64

// A sort key has a time within the window above a place in it, and both have to fit.
const place_bits = 32
const longest_window_ms = 1 << 30

// A plan, as the numbers of its group and its parent.
pub data Member { group: u32, parent: u32 }

// One row of its heats.
pub spec fn Member.heats(self, convoy: Convoy, row: Int) -> Row {
  opaque

  group = convoy.groups.get(@group) else return row_of(0.0)
  group.heats(@parent, row)
}

// The square of its speed.
pub spec fn Member.kmh2(self, convoy: Convoy) -> F32 {
  convoy.groups.get(@group)?.move.kmh2 else 0.0
}

// The plans in a group from `next` up to `end` have yet to be lined up.
data Cursor { next: Int = 0, end: Int = 0 }

pub type Lineup {
  from_ms: Int,
  next_block: Size = 0,
  cursors: List<Cursor>,
  pending: List<u64>,  // a bit for each group whose cursor has plans left
  keys: List<Int> = [],
  members: List<Member> = [],
}

pub fn Lineup.new(convoy: Convoy, blocks: [Block]) -> Lineup {
  Lineup {
    from_ms: blocks[0].ms,
    cursors: List.filled(convoy.groups.size, Cursor {}),
    pending: List.filled(convoy.groups.size.ceil_div(64), u64(0)),
  }
}

pub inline fn Lineup.is_finished(self, blocks: [Block]) -> Bool {
  @next_block == blocks.size and @pending.all(word => word == 0)
}

// Moves on to the next window, and returns how many plans it has.
pub inline fn Lineup.advance(
  edit self,
  convoy: Convoy,
  blocks: [Block],
  gate: Gate,
  rows: Size,
) -> Size {
  size = (convoy.groups.size / 3).clamp(fewest_blocks, most_blocks)
  window = blocks[@next_block..].first_items(size)
  @next_block += window.size
  for block in blocks[@next_block..].first_items(size) {
    convoy.groups[block.group].prefetch_block(block.number, rows)
  }

  var wanted: u64 = 0
  for at, block in window {
    group = convoy.groups[block.group]
    wanted |= u64(Int(gate.admits(group.low(block.number, rows), group.move.kmh2))) << at
  }

  while wanted != 0 {
    block = window[masks.first_set_bit(wanted)]
    wanted = masks.clear_first_set_bit(wanted)
    group = convoy.groups[block.group]
    for parent in group.block(block.number) { group.prefetch_plan(parent, rows) }

    start = Int(block.number) * block_size

    // A cursor has no gaps, so it may take in a block that was turned away, which does no harm.
    edit cursor = @cursors[block.group]
    if cursor.next == cursor.end { cursor.next = start }
    cursor.end = start + group.block(block.number).size
    @pending[block.group / 64] |= u64(1) << (block.group % 64)
  }

  @fill(convoy, min(blocks.get(@next_block)?.ms else Int.max_value(), @from_ms + longest_window_ms))
  @keys.size
}

// Lines up the pending plans that take less than this long.
fn Lineup.fill(edit self, convoy: Convoy, until_ms: Int) {
  @keys.clear()
  @members.clear()
  for word, edit pending in @pending {
    var bits = pending
    while bits != 0 {
      bit = masks.first_set_bit(bits)
      bits = masks.clear_first_set_bit(bits)
      number = word * 64 + bit
      group = convoy.groups[number]
      parents = group.family.parents[..]
      edit cursor = @cursors[number]
      (offset, span, before) = (group.move.ms - @from_ms, until_ms - @from_ms, @keys.size)
      for parent in group.parents[cursor.next..cursor.end] {
        ms = parents[parent].ms + offset
        if ms >= span { break }
        @keys.push((ms << place_bits) + @members.size)
        @members.push(Member { group: u32(number), parent })
      }

      cursor.next += @keys.size - before
      pending ^= u64(Int(cursor.next == cursor.end)) << bit
    }
  }

  numbers.sort_ints(edit @keys)
  @from_ms = until_ms
}

// The window's plans come quickest first.
pub inline fn Lineup.plan(self, at: Size) -> Member {
  claim result == @member(at)

  @members[@keys[at] & ((1 << place_bits) - 1)]
}

pub spec fn Lineup.member(self, at: Int) -> Member {
  opaque

  @members.get((@keys.get(at) else 0) & ((1 << place_bits) - 1)) else Member { group: 0, parent: 0 }
}
