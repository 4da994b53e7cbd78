// A heat of none is a plan that didn't get through. Small numbers make for many ties.
data Sample { ms: u8, first: u8?, second: u8? }

fn heat_of(heat: u8?) -> F32 {
  if heat is some(celsius) { F32(celsius) } else { F32.infinity() }
}

test "the quickest and the coolest are kept, and nothing that failed" (
  samples: List<Sample>,
  size: u8,
) {
  width = Width(2 + size % 8)
  ms = samples.map(sample => Int(sample.ms))
  trials = [
    Trial { ms: 0, heats: samples.map(sample => heat_of(sample.first)) },
    Trial { ms: 7, heats: samples.map(sample => heat_of(sample.second)) },
  ]

  var passed = List<Entry>()
  for plan, sample in samples {
    if sample.first is some(heat) {
      passed.push(Entry { trial: 0, plan, ms: sample.ms, heat: F32(heat) })
    }

    if sample.second is some(heat) {
      passed.push(Entry { trial: 1, plan, ms: Int(sample.ms) + 7, heat: F32(heat) })
    }
  }

  kept = shortlist(ms, trials, width)
  expect kept.entries.size <= width
  expect kept.entries.all(entry => passed.has(entry))
  expect kept.is_complete == passed.all(entry => kept.entries.has(entry))
  expect kept.entries.map(entry => entry.ms).min() == passed.map(entry => entry.ms).min()
  expect kept.entries.min_by(entry => entry.heat)?.heat == passed.min_by(entry => entry.heat)?.heat
}

test "a plan that's both slower and hotter is dropped" {
  trial = Trial { ms: 0, heats: [100.0, 110.0, 111.0, 150.0, 190.0] }
  kept = shortlist([50, 45, 40, 42, 10], [trial], 4)
  expect kept.entries.map(entry => entry.plan) == [0, 2, 4]
}

test "plans that are all equally hot come down to the quickest" {
  kept = shortlist([3, 1, 2], [Trial { ms: 0, heats: [90.0, 90.0, 90.0] }], 2)
  expect kept.entries.map(entry => entry.plan) == [1]
}
