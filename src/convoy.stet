// Many unfinished plans, driven side by side. A lane is one history of speeds, gears and stops
// under one brake condition, and carries each axle's heat from one move to the next.
import ./moves { Move, allowance_c }
import ./rows { Row, lanes }
import ./truck { Celsius }

// Plans are kept quickest first, in blocks of `lanes`. The last block may have spare lanes.
pub type Convoy {
  pub readonly ms: List<Int>,  // how long each plan has taken
  brake_count: Size,
  kmh2: List<Row>,  // a row for each block: the squares of the speeds
  heat: List<Row>,  // `brake_count` rows for each block
}

// The heats after one move, with `gauges` rows for each block: one for each brake, and last, one
// for whichever is hottest. A plan that lost its margin on the way reads infinity on every gauge.
pub data Trial { gauges: Size, heats: List<Row> }

pub fn Trial.blocks(self) -> Int { @heats.size / @gauges }

pub fn Trial.rows(self, block: Int) -> [Row] { @heats[block * @gauges..][..@gauges] }

// A plan to carry on with, and the move that it makes. With none, it drives past a pullout.
pub data Pick { plan: u32, move: u16? }

// The one plan that hasn't begun.
pub fn at_rest(brake_count: Size, start_c: Celsius) -> Convoy {
  Convoy {
    ms: [0],
    brake_count,
    kmh2: [[F32(0); lanes]],
    heat: List.filled(brake_count, [F32(start_c + allowance_c); lanes]),
  }
}

inline fn squared_speed(move: Move) -> F32 { F32(move.kmh() * move.kmh()) }

data Passage { stop_c_per_kmh2: F32, ceiling: F32, keep: F32, gain: F32 }

inline fn passage_of(move: Move, brake: Size) -> Passage {
  (row, k) = (move.passages[brake / lanes], brake % lanes)
  Passage {
    stop_c_per_kmh2: row.stop_c_per_kmh2[k],
    ceiling: row.ceiling[k],
    keep: row.keep[k],
    gain: row.gain[k],
  }
}

// Speeding up raises the heat at once, since a stop would now be a harder one.
inline fn on_entry(passage: Passage, heat: F32, speedup: F32) -> F32 {
  heat + passage.stop_c_per_kmh2 * speedup
}

inline fn on_exit(passage: Passage, entry: F32) -> F32 { passage.keep * entry + passage.gain }

inline fn greater(a: F32, b: F32) -> F32 {
  if a > b { a } else { b }
}

// Drives every plan through the move.
pub simd fn Convoy.try_move(self, move: Move) -> Trial {
  passages = List.filled_by(@brake_count, brake => passage_of(move, brake))
  kmh2 = squared_speed(move)
  gauges = @brake_count + 1
  var heats = List<Row>()
  heats.reserve(@kmh2.size * gauges)
  for block, kmh2_before in @kmh2 {
    var speedup = [F32(0); lanes], hottest = [F32(0); lanes]
    for k in 0..lanes { speedup[k] = greater(kmh2 - kmh2_before[k], 0.0) }

    // Spare lanes count as having failed.
    used = i32(min(@ms.size - block * lanes, lanes))
    for k in 0..lanes {
      hottest[k] = if i32(k) < used { -F32.infinity() } else { F32.infinity() }
    }

    rows = @heat[block * @brake_count..][..@brake_count]
    for brake, passage in passages {
      var heat = rows[brake]
      for k in 0..lanes {
        entry = on_entry(passage, heat[k], speedup[k])
        heat[k] = if entry < passage.ceiling { on_exit(passage, entry) } else { F32.infinity() }
        hottest[k] = greater(heat[k], hottest[k])
      }

      heats.push(heat)
    }

    // One brake that loses its margin rules out the whole plan.
    for edit heat in heats[block * gauges..] {
      for k in 0..lanes {
        heat[k] = if hottest[k] < F32.infinity() { heat[k] } else { F32.infinity() }
      }
    }

    heats.push(hottest)
  }

  Trial { gauges, heats }
}

// Returns the picked plans, each after its move, and puts the picks in their new order.
pub fn Convoy.advance(self, moves: [Move], edit picks: List<Pick>) -> Convoy {
  picks.sort_by_int(pick => @ms_after(moves, pick))
  blocks = picks.size.ceil_div(lanes)
  var next = Convoy {
    ms: picks.map(pick => @ms_after(moves, pick)),
    brake_count: @brake_count,
    kmh2: List.filled(blocks, [F32(0); lanes]),
    heat: List.filled(blocks * @brake_count, [F32(0); lanes]),
  }

  for at, pick in picks {
    (from_block, from_lane) = (Int(pick.plan) / lanes, Int(pick.plan) % lanes)
    (block, lane) = (at / lanes, at % lanes)
    before = @heat[from_block * @brake_count..][..@brake_count]
    edit after = next.heat[block * @brake_count..][..@brake_count]
    kmh2_before = @kmh2[from_block][from_lane]

    if pick.move is some(index) {
      move = moves[index]
      speedup = greater(squared_speed(move) - kmh2_before, 0.0)
      for brake in 0..@brake_count {
        passage = passage_of(move, brake)
        after[brake][lane] = on_exit(passage, on_entry(passage, before[brake][from_lane], speedup))
      }

      next.kmh2[block][lane] = squared_speed(move)
    } else {
      for brake, row in before { after[brake][lane] = row[from_lane] }
      next.kmh2[block][lane] = kmh2_before
    }
  }

  next
}

fn Convoy.ms_after(self, moves: [Move], pick: Pick) -> Int {
  @ms[pick.plan] + if pick.move is some(index) { moves[index].ms } else { 0 }
}

// Returns the plan that has taken least time, and of several such, the coolest.
pub fn Convoy.quickest(self) -> Size {
  require @ms.size > 0

  var best: Size = 0
  for plan, ms in @ms {
    if ms < @ms[best] or (ms == @ms[best] and @hottest(plan) < @hottest(best)) { best = plan }
  }

  best
}

pub fn Convoy.coolest(self) -> Size {
  List.filled_by(@ms.size, plan => @hottest(plan)).find_min_by(heat => heat)
    else panic("a convoy has a plan")
}

fn Convoy.hottest(self, plan: Size) -> F32 {
  var hottest = -F32.infinity()
  for row in @heat[plan / lanes * @brake_count..][..@brake_count] {
    hottest = greater(row[plan % lanes], hottest)
  }

  hottest
}
