import random
import ./rows { greatest }
import ./samples { heats_of, stages }

fn random_row(edit rng: random.Rng, low: F64, high: F64) -> Row {
  var row = row_of(0.0)
  for k in 0..lanes { row[k] = F32(low + rng.float() * (high - low)) }
  row
}

// The closest call is a plan that's under one bar by the last bit, and well over all the others.
test "a plan that's only just under a bar is let through" (seed: u64, kmh: u8, before: u8) {
  var rng = random.new(seed)
  (kmh2, before2) = (F32(Int(kmh) * kmh), F32(Int(before) * before))
  most_keep = [0.0, 1e-35, 1e-6, 0.1, 1.0, 1.0][rng.below(6)]
  passage = Passage {
    stop_c_per_kmh2: random_row(edit rng, 0.0, 500.0 / F64(max(kmh2, before2) + 1.0)),
    ceiling: row_of(1000.0),
    keep: random_row(edit rng, 0.0, most_keep),
    gain: random_row(edit rng, -100.0, 500.0),
  }

  move = Move { action: :wait(0), ms: 0, kmh2, passages: [passage] }
  heats = random_row(edit rng, -100.0, 499.0)
  exit = passage.on_exit(passage.on_entry(heats, move.speedup(before2)))
  var gate = Gate(move)
  expect not gate.admits([heats], before2)

  for lane in 0..lanes {
    var bars = row_of(-2000.0)
    bars[lane] = exit[lane].nextafter(F32.infinity())
    gate.close(1)
    gate.open_for(move, 0, growth(passage), bars, -2000.0)
    expect gate.admits([heats], before2)
  }

  for hottest_bar in [greatest(exit).nextafter(F32.infinity()), F32.infinity()] {
    gate.close(1)
    gate.open_for(move, 0, growth(passage), row_of(-2000.0), hottest_bar)
    expect gate.admits([heats], before2)
  }

  // A gate that let everything through would pass the checks above.
  var lower = copy exit
  for k in 0..lanes { lower[k] -= 0.1 }
  gate.close(1)
  gate.open_for(move, 0, growth(passage), lower, greatest(lower))
  if most_keep > 1e-30 { expect not gate.admits([heats], before2) }
}

// Stet tries the claim on each call. It's what `never_turns_away` takes for granted.
fn try_stages(_seed: u64) {
  tested claim every stage in stages(_seed) {
    every move in stage.moves {
      Gate(stage.moves[0]).suits(move) and every group in stage.convoy.groups {
        every parent in group.parents.first_items(2) + group.parents.last_items(2) {
          heats = heats_of(group, parent)
          if is_under_ceilings(move.passages, heats, move.speedup(group.move.kmh2)) {
            is_in_range(move, heats, group.move.kmh2)
          }
        }
      }
    }
  }
}

test "a plan that gets through a move is in the range that the slack covers" (seed: u64) {
  try_stages(seed)
}
