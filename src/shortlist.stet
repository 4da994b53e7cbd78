// Chooses which plans are worth carrying on with, among those that now have the same speed.

pub type Width = Int where 2 <= it <= 1_000_000

// The plans' results after one move. The heat is infinite for a plan that didn't get through.
pub data Trial { ms: Int, heats: List<F32> }

pub data Entry { trial: Size, plan: Size, ms: Int, heat: F32 }

pub data Shortlist { entries: List<Entry>, is_complete: Bool }

// Keeps every plan that got through, if there are no more than `width`. Otherwise it keeps at most
// that many, which always include the quickest and the coolest. `ms` is each plan's time so far.
pub fn shortlist(ms: [Int], trials: [Trial], width: Width) -> Shortlist {
  var count = 0, low = F32.infinity(), high = -F32.infinity()
  for trial in trials {
    for heat in trial.heats {
      if heat < F32.infinity() {
        count += 1
        if heat < low { low = heat }
        if heat > high { high = heat }
      }
    }
  }

  if count > width {
    return Shortlist { entries: trade_offs(ms, trials, width, low, high), is_complete: false }
  }

  var entries = List<Entry>()
  each_entry(ms, trials, entry => entries.push(entry))
  Shortlist { entries, is_complete: true }
}

// Divides the heats into bands, and keeps the quickest plan in each, unless a cooler band has one
// that's as quick. The lowest heat has band 0 to itself, since a later hill may need all it saves.
fn trade_offs(ms: [Int], trials: [Trial], width: Width, low: F32, high: F32) -> List<Entry> {
  bands_per_c = F64(width - 1) / (F64(high) - F64(low))
  var best = List.filled(width, Entry { trial: 0, plan: 0, ms: Int.max_value(), heat: high })
  each_entry(ms, trials, entry => {
    above = F64(entry.heat) - F64(low)
    band = if above > 0.0 { 1 + (above * bands_per_c).to_int_clamped(0, width - 2) } else { 0 }
    edit held = best[band]
    if entry.ms < held.ms or (entry.ms == held.ms and entry.heat < held.heat) { held = entry }
  })

  var entries = List<Entry>(), to_beat = Int.max_value()
  for entry in best {
    if entry.ms < to_beat {
      entries.push(entry)
      to_beat = entry.ms
    }
  }

  entries
}

inline fn each_entry(ms: [Int], trials: [Trial], visit: fn(Entry)) {
  for at, trial in trials {
    for plan, heat in trial.heats {
      if heat < F32.infinity() {
        visit(Entry { trial: at, plan, ms: ms[plan] + trial.ms, heat })
      }
    }
  }
}
