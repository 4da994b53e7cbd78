// Chooses which plans are worth carrying on with after a move.
//
// A slower plan is worth keeping if it leaves some brake cooler than any quicker one does. Every
// brake gets a say, since the one that's hottest now needn't be the one that limits a later hill.
// So there's a *gauge* for each brake, and one more for whichever is hottest.
import ./convoy { Block, Convoy, Family, Group, Parent, hottest_of }
import ./gate { Gate, growth }
import ./lineup { Lineup }
import ./moves { Move }
import ./rows { Row, all_lanes, greater, greater_row, greatest, lanes, lanes_below, lesser, row_of }
import ./spread { Spread, least_hottest, spread_of }

pub type Width = Int where 2 <= it <= 1_000_000

// A group for each move that some plan got through. They're complete if they have every such plan.
pub data Shortlists { family: Family, groups: List<Group>, is_complete: Bool }

// A plan is kept if it gets under some gauge's bar. The bars then drop to a step below what it
// reads. Only a gauge's coolest plan can drop its bar past the floor, since a later hill may need
// it.
data Gauge { bar: F32, step: F32, floor: F32 }
data Gauges { bar: Row, step: Row, floor: Row, growth: Row }

// One move's shortlist so far. Each move has its own, since heats at different speeds can't be
// compared.
data Sieve {
  move: Move,
  passing: Int,
  keeps_all: Bool,
  brakes: List<Gauges>,
  hottest: Gauge,
  kept: List<u32> = [],
}

// For each move, keeps every plan that gets through, if there are no more than `width`. Otherwise
// it keeps the quickest, the coolest on each gauge, and up to about `width` steps between them for
// each gauge. `blocks` is `convoy.blocks()`.
pub simd fn shortlists(
  convoy: Convoy,
  blocks: [Block],
  take moves: List<Move>,
  width: Width,
) -> Shortlists {
  // With a literal number of rows, the loops over them are unrolled.
  match convoy.rows {
    1 => sift(convoy, blocks, moves, width, 1)
    2 => sift(convoy, blocks, moves, width, 2)
    3 => sift(convoy, blocks, moves, width, 3)
    else => sift(convoy, blocks, moves, width, convoy.rows)
  }
}

inline fn sift(
  convoy: Convoy,
  blocks: [Block],
  take moves: List<Move>,
  width: Width,
  rows: Size,
) -> Shortlists {
  var sieves = List<Sieve>()
  for move in take moves {
    spread = spread_of(convoy, move, rows)
    if spread.count == 0 { continue }
    least = least_hottest(convoy, move, rows)
    sieves.push(Sieve(move, spread, least, width))
  }

  if sieves.is_empty() {
    return Shortlists { family: Family {}, groups: [], is_complete: true }
  }

  var family = Family {}, lineup = Lineup(convoy, blocks), gate = Gate(sieves[0].move)
  while not lineup.is_finished(blocks) {
    gate.close(rows)
    for sieve in sieves {
      for row, gauges in sieve.brakes[..rows] {
        gate.open_for(sieve.move, row, gauges.growth, gauges.bar, sieve.hottest.bar)
      }
    }

    for at in 0..lineup.advance(convoy, blocks, gate, rows) {
      (candidate, heats) = (lineup.candidate(at), lineup.heats_of(at, rows))
      var is_kept = false
      for edit sieve in sieves {
        if not sieve.offer(heats, candidate.kmh2) { continue }
        sieve.kept.push(u32(family.parents.size))
        is_kept = true
      }

      if is_kept {
        family.parents.push(Parent { ms: candidate.ms, kmh2: candidate.kmh2 })
        family.links.push(candidate.link)
        for row in heats { family.heats.push(row) }
      }
    }
  }

  is_complete = sieves.all(sieve => sieve.kept.size == sieve.passing)
  var groups = List<Group>()
  for sieve in take sieves { groups.push(Group(family, take sieve.move, take sieve.kept)) }
  Shortlists { family, groups, is_complete }
}

fn Gauge.new(low: F32, high: F32, width: Width) -> Gauge {
  Gauge {
    bar: F32.infinity(),
    step: (high - low) / F32(width),
    floor: low.nextafter(F32.infinity()),
  }
}

fn Sieve.new(take move: Move, spread: Spread, least_hottest: F32, width: Width) -> Sieve {
  brakes = List.filled_by(spread.lows.size, row => {
    var gauges = Gauges {
      bar: row_of(0.0),
      step: row_of(0.0),
      floor: row_of(0.0),
      growth: growth(move.passages[row]),
    }

    for k in 0..lanes {
      gauge = Gauge(spread.lows[row][k], spread.highs[row][k], width)
      (gauges.bar[k], gauges.step[k], gauges.floor[k]) = (gauge.bar, gauge.step, gauge.floor)
    }

    gauges
  })

  hottest = Gauge(least_hottest, hottest_of(spread.highs), width)
  Sieve { move, passing: spread.count, keeps_all: spread.count <= width, brakes, hottest }
}

inline fn dropped(bar: F32, step: F32, floor: F32, heat: F32) -> F32 {
  lesser(lesser(heat, greater(heat - step, floor)), bar)
}

// Drives a plan through the move, and says whether to keep it. Plans have to come quickest first.
inline fn Sieve.offer(edit self, heats: [Row], kmh2: F32) -> Bool {
  passages = @move.passages[..heats.size]
  edit brakes = @brakes[..heats.size]
  speedup = @move.speedup(kmh2)
  var passing = all_lanes, under: u16 = 0, hottest = row_of(-F32.infinity())
  for row, passage in passages {
    entry = passage.on_entry(heats[row], speedup)
    exit = passage.on_exit(entry)
    passing &= lanes_below(entry, passage.ceiling)
    under |= lanes_below(exit, brakes[row].bar)
    hottest = greater_row(exit, hottest)
  }

  is_under = (under != 0) | (lanes_below(hottest, row_of(@hottest.bar)) == all_lanes)
  if not (is_under & (passing == all_lanes)) { return false }
  if @keeps_all { return true }

  for row, edit gauges in brakes {
    exit = passages[row].on_exit(passages[row].on_entry(heats[row], speedup))
    for k in 0..lanes {
      gauges.bar[k] = dropped(gauges.bar[k], gauges.step[k], gauges.floor[k], exit[k])
    }
  }

  @hottest.bar = dropped(@hottest.bar, @hottest.step, @hottest.floor, greatest(hottest))
  true
}
