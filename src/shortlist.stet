// Chooses which plans are worth carrying on with after a move.
//
// A slower plan is worth keeping if it leaves some brake cooler than any quicker one does. Every
// brake gets a say, since the one that's hottest now needn't be the one that limits a later hill.
// So there's a *gauge* for each brake, and one more for whichever is hottest.
part proofs/shortlist

import masks
import ./convoy { Block, Convoy, Family, Group, Parent, Picks, hottest_of, still_covers }
import ./gate { Gate, growth, is_growth_of, is_in_range, would_keep }
import ./history { Link }
import ./lineup { Lineup, Member }
import ./moves { Move }
import ./rows {
  Row, all_lanes, greater, greater_row, greatest, lanes, lanes_below, lesser, row_in, row_of,
}
import ./spread { Spread, count_through, gets_through, has_only_numbers, least_hottest, spread_of }

pub type Width = Int where 2 <= it <= 1_000_000

// A group for each move that some plan got through. They're complete if they have every such plan.
pub data Shortlists { groups: List<Group>, links: List<Link>, is_complete: Bool }

// A plan is kept if it gets under some gauge's bar. The bars then drop to a step below what it
// reads. Only a gauge's coolest plan can drop its bar past the floor, since a later hill may need
// it.
data Gauge { bar: F32, step: F32, floor: F32 }
data Gauges { bar: Row, step: Row, floor: Row, growth: Row }

// One move's shortlist so far. Each move has its own, since heats at different speeds can't be
// compared.
type Sieve {
  move: Move,
  passing: Int,
  keeps_all: Bool,
  brakes: List<Gauges>,
  hottest: Gauge,
  kept: Picks,
}
  claim @brakes.size <= @move.passages.size
  claim every row, gauges in @brakes { is_growth_of(gauges.growth, @move.passages[row]) }

spec fn Sieve.bars(self) -> [Row] { @brakes.map(gauges => gauges.bar) }

// Moves that share one pass through the convoy, and the plans that any of them has kept.
data Batch { sieves: List<Sieve>, gate: Gate, kept: List<Member> = [] }

// The gate is set again after this many plans, which each have a bit in one mask.
const run_size = 64

// For each move, keeps every plan that gets through, if there are no more than `width`. Otherwise
// it keeps the quickest, the coolest on each gauge, and up to about `width` steps between them for
// each gauge. `blocks` is `convoy.blocks()`.
pub simd fn shortlists(
  convoy: Convoy,
  blocks: [Block],
  take moves: List<Move>,
  width: Width,
) -> Shortlists {
  // It only says that it's complete if it has as many plans as get through, whatever the gate did.
  claim if result.is_complete and has_only_numbers(convoy) {
    result.groups.sum(group => group.parents.size) == moves.sum(move => count_through(convoy, move))
  }

  // With a literal number of rows, the loops over them are unrolled.
  match convoy.rows {
    1 => sift(convoy, blocks, moves, width, 1)
    2 => sift(convoy, blocks, moves, width, 2)
    3 => sift(convoy, blocks, moves, width, 3)
    else => sift(convoy, blocks, moves, width, convoy.rows)
  }
}

inline fn sift(
  convoy: Convoy,
  blocks: [Block],
  take moves: List<Move>,
  width: Width,
  rows: Size,
) -> Shortlists {
  proved require rows == convoy.rows
  claim if result.is_complete and has_only_numbers(convoy) {
    result.groups.sum(group => group.parents.size) == moves.sum(move => count_through(convoy, move))
  }

  var sieves = List<Sieve>()
  for at, move in take moves {
    invariant if has_only_numbers(convoy) {
      all_passing(sieves) == (old moves)[..at].sum(each => count_through(convoy, each))
    }

    invariant every sieve in sieves { sieve.is_bounded(convoy, []) }

    if move.passages.size != rows { panic("every move has a row for each row of brakes") }
    spread = spread_of(convoy, move, rows)
    if spread.count == 0 { continue }
    least = least_hottest(convoy, move, rows)
    sieves.push(Sieve(move, spread, least, width))
  }

  if sieves.is_empty() {
    return Shortlists { groups: [], links: [], is_complete: true }
  }

  spec passing = all_passing(sieves)
  var batch = Batch { gate: Gate(sieves[0].move), sieves }, lineup = Lineup(convoy, blocks)
  var run = List.filled(run_size * rows, row_of(0.0))
  batch.set_gate(rows)
  while not lineup.is_finished(blocks) {
    invariant batch.is_bounded(convoy) and all_passing(batch.sieves) == passing

    count = lineup.advance(convoy, blocks, batch.gate, rows)
    for first in 0..count by run_size {
      size = min(run_size, count - first)
      var admitted = test_run(convoy, lineup, first, size, batch.gate, edit run, rows)
      before = batch.kept.size
      while admitted != 0 {
        at = masks.first_set_bit(admitted)
        admitted = masks.clear_first_set_bit(admitted)
        member = lineup.plan(first + at)
        prove has_heats(run, at, rows, convoy, member)
        batch.offer(convoy, member, run[at * rows..][..rows])
      }

      if batch.kept.size > before { batch.set_gate(rows) }
    }
  }

  batch.finish(convoy, rows)
}

// Writes the heats of some of the lineup's plans to `run`, and returns a bit for each that the gate
// admits. That's hard to predict, so a whole run is tested without a branch.
inline fn test_run(
  convoy: Convoy,
  lineup: Lineup,
  first: Size,
  size: Size,
  gate: Gate,
  edit run: [Row],
  rows: Size,
) -> u64 {
  proved require size <= run_size, rows == convoy.rows
  claim every at in 0..size { has_heats(run, at, rows, convoy, lineup.member(first + at)) }
  claim every at in size..run_size { not has_bit(result, at) }

  var admitted: u64 = 0
  for at in 0..size {
    invariant every done in 0..at {
      has_heats(run, done, rows, convoy, lineup.member(first + done))
    }

    Member { group, parent } = lineup.plan(first + at)
    edit heats = run[at * rows..][..rows]
    convoy.groups[group].work_out(parent, edit heats)
    admitted |= u64(Int(gate.admits(heats, convoy.groups[group].move.kmh2))) << at
  }

  admitted
}

inline fn Batch.set_gate(edit self, rows: Size) {
  claim every sieve in @sieves { sieve.has_opened(@gate, rows) }

  @gate.close(rows)
  for sieve in @sieves {
    for row, gauges in sieve.brakes[..rows] {
      invariant sieve.has_opened(@gate, row)

      @gate.open_for(sieve.move, row, gauges.growth, gauges.bar, sieve.hottest.bar)
    }
  }
}

// The gate is open for the sieve's bars, in this many rows.
spec fn Sieve.has_opened(self, gate: Gate, rows: Int) -> Bool {
  rows <= @brakes.size
    and every row in 0..rows { gate.is_open_for(@move, row, @brakes[row].bar, @hottest.bar) }
}

inline fn Batch.offer(edit self, convoy: Convoy, member: Member, heats: [Row]) {
  proved require @is_bounded(convoy), heats.size == convoy.rows
  proved require every row, own in heats { identical(own, member.heats(convoy, row)) }
  claim @is_bounded(convoy) and all_passing(@sieves) == all_passing(old @sieves)

  (number, kmh2) = (u32(@kept.size), convoy.groups[member.group].move.kmh2)
  var is_kept = false
  for at, edit sieve in @sieves {
    invariant is_kept or every done in 0..at { @sieves[done].is_bounded(convoy, @kept) }

    spec was = sieve
    is_taken = sieve.offer(number, heats, kmh2)
    proof stays_bounded(was, sieve, is_taken, convoy, @kept, member, heats)
    if is_taken { is_kept = true }
  }

  if is_kept { @kept.push(member) }
}

// The kept plans become a family. Working out their heats again lets that be made at its full size.
inline fn Batch.finish(take self, convoy: Convoy, rows: Size) -> Shortlists {
  proved require @is_bounded(convoy), rows == convoy.rows
  claim if result.is_complete {
    result.groups.sum(group => group.parents.size) == all_passing(@sieves)
  }

  Batch { sieves, kept, .. } = take self
  var family = Family {}, links = List<Link>(), heats = List.filled(rows, row_of(0.0))
  family.parents.reserve_exact(kept.size)
  family.heats.reserve_exact(kept.size * rows)
  links.reserve_exact(kept.size)
  for at, member in kept {
    spec earlier = family
    if kept.get(at + 8) is some(later) {
      convoy.groups[later.group].prefetch_plan(later.parent, rows)
    }

    group = convoy.groups[member.group]
    group.work_out(member.parent, edit heats[..rows])
    for row in heats[..rows] { family.heats.push(row) }
    family.parents.push(Parent { ms: group.ms_of(member.parent), kmh2: group.move.kmh2 })
    links.push(group.link_of(member.parent))
    proof one_more_parent(earlier, family, heats, convoy, kept)
  }

  is_complete = sieves.all(sieve => sieve.kept.parents.size == sieve.passing)
  prove every sieve in sieves { sieve.kept.are_bounded(sieve.move, family) } by {
    bounds_suit_the_family(sieve, family, convoy, kept)
  }

  shared = Frozen.of(family)
  var groups = List<Group>()
  for sieve in take sieves { groups.push(Group(take sieve.move, shared, take sieve.kept)) }

  Shortlists { groups, links, is_complete }
}

fn Gauge.new(low: F32, high: F32, width: Width) -> Gauge {
  Gauge {
    bar: F32.infinity(),
    step: (high - low) / F32(width),
    floor: low.nextafter(F32.infinity()),
  }
}

fn Sieve.new(take move: Move, spread: Spread, least_hottest: F32, width: Width) -> Sieve {
  claim result.passing == spread.count
  claim identical(result.move, move)
    and result.kept.parents.is_empty()
    and result.kept.has_rows(spread.lows.size)

  brakes = List.filled_by(spread.lows.size, row => {
    var gauges = Gauges {
      bar: row_of(0.0),
      step: row_of(0.0),
      floor: row_of(0.0),
      growth: growth(move.passages[row]),
    }

    for k in 0..lanes {
      gauge = Gauge(spread.lows[row][k], spread.highs[row][k], width)
      (gauges.bar[k], gauges.step[k], gauges.floor[k]) = (gauge.bar, gauge.step, gauge.floor)
    }

    gauges
  })

  hottest = Gauge(least_hottest, hottest_of(spread.highs), width)
  Sieve {
    move,
    passing: spread.count,
    keeps_all: spread.count <= width,
    brakes,
    hottest,
    kept: Picks(min(spread.count, 2 * width), spread.lows.size),
  }
}

inline fn dropped(bar: F32, step: F32, floor: F32, heat: F32) -> F32 {
  lesser(lesser(heat, greater(heat - step, floor)), bar)
}

// Drives a plan through the move, and says whether to keep it. Plans have to come quickest first.
inline fn Sieve.offer(edit self, parent: u32, heats: [Row], kmh2: F32) -> Bool {
  proved require @kept.has_rows(heats.size)
  claim @has_offered(old self, result, parent, heats, kmh2)

  // The gate's proof is about just such a plan.
  claim if result
      and heats.size == @brakes.size == @move.passages.size
      and is_in_range(@move, heats, kmh2) {
    would_keep(@move, (old self).bars(), old @hottest.bar, heats, kmh2)
  }

  passages = @move.passages[..heats.size]
  edit brakes = @brakes[..heats.size]
  speedup = @move.speedup(kmh2)
  var under: u16 = 0, hottest = row_of(-F32.infinity())
  for row, passage in passages {
    invariant (under != 0) == any done in 0..row {
      any k in 0..lanes {
        passages[done].after(k, heats[done][k], speedup) < brakes[done].bar[k]
      }
    }

    invariant every done in 0..row {
      every k in 0..lanes {
        not (passages[done].after(k, heats[done][k], speedup) > hottest[k])
      }
    }

    exit = passage.on_exit(passage.on_entry(heats[row], speedup))
    under |= lanes_below(exit, brakes[row].bar)
    hottest = greater_row(exit, hottest)
  }

  is_under = (under != 0) | (lanes_below(hottest, row_of(@hottest.bar)) == all_lanes)
  if not is_under or not gets_through(passages, heats, speedup) { return false }

  if not @keeps_all {
    for row, edit gauges in brakes {
      exit = passages[row].on_exit(passages[row].on_entry(heats[row], speedup))
      for k in 0..lanes {
        gauges.bar[k] = dropped(gauges.bar[k], gauges.step[k], gauges.floor[k], exit[k])
      }
    }

    @hottest.bar = dropped(@hottest.bar, @hottest.step, @hottest.floor, greatest(hottest))
  }

  @kept.push(
    parent,
    heats.size,
    row => passages[row].on_exit(passages[row].on_entry(heats[row], speedup)),
  )
  true
}
