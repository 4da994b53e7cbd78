// Chooses which plans are worth carrying on with after a move.
//
// A slower plan is worth keeping if it leaves some brake cooler than any quicker one does. Every
// brake gets a say, since the one that's hottest now needn't be the one that limits a later hill.
import ./convoy { Trial }
import ./rows { Row, lanes }

pub type Width = Int where 2 <= it <= 1_000_000

pub data Shortlist { plans: List<Size>, is_complete: Bool }

// The lowest and highest that a gauge reads, among the plans that got through.
data Spread { low: F32, high: F32 }

// Keeps every plan that got through, if there are no more than `width`. Otherwise it keeps the
// quickest, the coolest on each gauge, and up to about `width` steps between them for each gauge.
pub fn shortlist(trial: Trial, width: Width) -> Shortlist {
  count = passing_count(trial)
  plans = if count <= width { all_passing(trial) } else { trade_offs(trial, spreads(trial), width) }
  Shortlist { is_complete: plans.size == count, plans }
}

inline fn passing_lanes(row: Row) -> u32 { lanes_below(row, F32.infinity()) }

inline fn lanes_below(row: Row, bar: F32) -> u32 {
  var mask: u32 = 0
  for k in 0..lanes {
    mask |= if row[k] < bar { u32(1) << k } else { 0 }
  }

  mask
}

simd fn passing_count(trial: Trial) -> Int {
  var count = 0
  for block in 0..trial.blocks() { count += passing_lanes(trial.rows(block)[0]).count_ones() }
  count
}

fn all_passing(trial: Trial) -> List<Size> {
  var plans = List<Size>()
  for block in 0..trial.blocks() {
    for lane, heat in trial.rows(block)[0] {
      if heat < F32.infinity() { plans.push(block * lanes + lane) }
    }
  }

  plans
}

simd fn spreads(trial: Trial) -> List<Spread> {
  var lows = List.filled(trial.gauges, [F32.infinity(); lanes])
  var highs = List.filled(trial.gauges, [-F32.infinity(); lanes])
  for block in 0..trial.blocks() {
    for gauge, row in trial.rows(block) {
      var low = lows[gauge], high = highs[gauge]
      for k in 0..lanes {
        low[k] = if row[k] < low[k] { row[k] } else { low[k] }
        high[k] = if (row[k] > high[k]) & (row[k] < F32.infinity()) { row[k] } else { high[k] }
      }

      (lows[gauge], highs[gauge]) = (low, high)
    }
  }

  var all = List<Spread>()
  for gauge in 0..trial.gauges {
    var low = F32.infinity(), high = -F32.infinity()
    for k in 0..lanes {
      (low, high) = (min(low, lows[gauge][k]), max(high, highs[gauge][k]))
    }

    all.push(Spread { low, high })
  }

  all
}

// Goes through the plans, quickest first, and keeps each one that gets under some gauge's bar. The
// bars then drop to a step below what that plan reads, so it can't be picked twice.
simd fn trade_offs(trial: Trial, spreads: [Spread], width: Width) -> List<Size> {
  steps = spreads.map(spread => (spread.high - spread.low) / F32(width))

  // Only a gauge's coolest plan can drop its bar past this, since a later hill may need that plan.
  floors = spreads.map(spread => spread.low.nextafter(F32.infinity()))

  var plans = List<Size>(), bars = List.filled(trial.gauges, F32.infinity())
  for block in 0..trial.blocks() {
    rows = trial.rows(block)
    for _ in 0..lanes {
      var under: u32 = 0
      for gauge, row in rows { under |= lanes_below(row, bars[gauge]) }
      if under == 0 { break }

      lane = under.trailing_zeros()
      plans.push(block * lanes + lane)
      for gauge, row in rows {
        heat = row[lane]
        bars[gauge] = min(bars[gauge], min(heat, max(heat - steps[gauge], floors[gauge])))
      }
    }
  }

  plans
}
