import ./samples { heats_of, stages }

// The heats that each plan which gets through comes out with, one number at a time.
fn plain_exits(convoy: Convoy, move: Move) -> List<List<F32>> {
  convoy.groups.flat_map(group => group.parents.filter_map(parent => {
    speedup = max(move.kmh2 - group.move.kmh2, 0.0)
    var exits = List<F32>()
    for row, heats in heats_of(group, parent) {
      passage = move.passages[row]
      for k, heat in heats {
        expect not heat.is_nan()
        entry = heat + passage.stop_c_per_kmh2[k] * speedup
        if entry >= passage.ceiling[k] { return none }
        exits.push(passage.keep[k] * entry + passage.gain[k])
      }
    }

    exits
  }))
}

test "bounds give the range of heats that driving each plan would" (seed: u64) {
  for stage in stages(seed) {
    for move in stage.moves.first_items(1) + stage.moves.last_items(1) {
      exits = plain_exits(stage.convoy, move)
      spread = spread_of(stage.convoy, move, stage.convoy.rows)
      expect spread.count == exits.size
      if exits.is_empty() { continue }

      for lane in 0..stage.convoy.rows * lanes {
        expect spread.lows[lane / lanes][lane % lanes] == exits.map(heats => heats[lane]).min()
        expect spread.highs[lane / lanes][lane % lanes] == exits.map(heats => heats[lane]).max()
      }

      expect least_hottest(stage.convoy, move, stage.convoy.rows)
        == exits.filter_map(heats => heats.max()).min()
    }
  }
}
