// Merges a convoy's groups, to give their plans in order of time, a short window at a time.
import masks
import sorted/numbers
import ./convoy { Block, Convoy }
import ./gate { Gate }
import ./history { Link }
import ./rows { Row, row_of }

const blocks_per_window = 16

// A sort key has a time within the window above a place in it, and both have to fit.
const place_bits = 32
const longest_window_ms = 1 << 30

pub data Candidate { ms: Int, kmh2: F32, link: Link }

// The plans in a group from `next` up to `end` have yet to be lined up.
data Cursor { next: Int = 0, end: Int = 0 }

pub type Lineup {
  from_ms: Int,
  next_block: Size = 0,
  cursors: List<Cursor>,
  pending: List<u64>,  // a bit for each group whose cursor has plans left
  // These are reused, so they may be longer than the window.
  keys: List<Int> = [],
  candidates: List<Candidate> = [],
  heats: List<Row> = [],
}

pub fn Lineup.new(convoy: Convoy, blocks: [Block]) -> Lineup {
  Lineup {
    from_ms: blocks[0].ms,
    cursors: List.filled(convoy.groups.size, Cursor {}),
    pending: List.filled(convoy.groups.size.ceil_div(64), u64(0)),
  }
}

pub inline fn Lineup.is_finished(self, blocks: [Block]) -> Bool {
  @next_block == blocks.size and @pending.all(word => word == 0)
}

// Moves on to the next window, and returns how many candidates it has.
pub inline fn Lineup.advance(
  edit self,
  convoy: Convoy,
  blocks: [Block],
  gate: Gate,
  rows: Size,
) -> Size {
  for block in blocks[@next_block..].first_items(blocks_per_window) {
    @next_block += 1
    group = convoy.groups[block.group]
    if not gate.admits(group.low(block.number, rows), group.move.kmh2) { continue }

    (start, end) = group.span(block.number)
    edit cursor = @cursors[block.group]
    if cursor.next == cursor.end { cursor.next = start }
    cursor.end = end
    @pending[block.group / 64] |= u64(1) << (block.group % 64)
  }

  until_ms = min(blocks.get(@next_block)?.ms else Int.max_value(), @from_ms + longest_window_ms)
  var count: Size = 0
  for word in 0..@pending.size {
    var bits = @pending[word]
    while bits != 0 {
      bit = masks.first_set_bit(bits)
      bits = masks.clear_first_set_bit(bits)
      count = @gather(convoy, gate, word * 64 + bit, until_ms, count, rows)
      cursor = @cursors[word * 64 + bit]
      @pending[word] ^= u64(Int(cursor.next == cursor.end)) << bit
    }
  }

  numbers.sort_ints(edit @keys[..count])
  @from_ms = until_ms
  count
}

// Adds a group's plans that are in the window to the first `count`, and returns the new count.
inline fn Lineup.gather(
  edit self,
  convoy: Convoy,
  gate: Gate,
  number: Int,
  until_ms: Int,
  count: Size,
  rows: Size,
) -> Size {
  group = convoy.groups[number]
  family = convoy.family_of(group)
  Cursor { next, end } = @cursors[number]
  if @keys.size < count + end - next { @make_room(count + end - next, rows) }

  var plan = next, place = count
  while plan < end {
    ms = group.ms_of(family, plan)
    if ms >= until_ms { break }

    group.work_out(family, plan, edit @heats[place * rows..][..rows])
    @keys[place] = ((ms - @from_ms) << place_bits) + place
    @candidates[place] = Candidate { ms, kmh2: group.move.kmh2, link: convoy.link_of(group, plan) }
    place += Int(gate.admits(@heats[place * rows..][..rows], group.move.kmh2))
    plan += 1
  }

  @cursors[number].next = plan
  place
}

fn Lineup.make_room(edit self, count: Size, rows: Size) {
  @keys.grow_to(count, 0)
  @candidates.grow_to(count, Candidate { ms: 0, kmh2: 0.0, link: Link { before: 0, action: 0 } })
  @heats.grow_to(count * rows, row_of(0.0))
}

inline fn Lineup.place_of(self, at: Size) -> Int { @keys[at] & ((1 << place_bits) - 1) }

// The window's candidates, quickest first.
pub inline fn Lineup.candidate(self, at: Size) -> read Candidate { @candidates[@place_of(at)] }

pub inline fn Lineup.heats_of(self, at: Size, rows: Size) -> [Row] {
  @heats[@place_of(at) * rows..][..rows]
}
