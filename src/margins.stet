// Sums up a drive's readings: the worst of each stretch and stop, and the thinnest places of all.
import ./plan { Reading, Trace }

// A reading, and whose it is.
pub data Spot { condition: Size, axle: Size, reading: Reading }

// The worst of some readings, over all axles and conditions.
pub data Summary { thinnest: Spot, peak_c: F64, end_c: F64 }

// Returns the summary of each stretch that was driven, or with `parked`, of the stop at its end.
pub fn summaries(traces: [Trace], axles: Size, parked: Bool) -> Map<Size, Summary> {
  var by_stretch = Map<Size, Summary>()
  for brake, trace in traces {
    for tally in trace.tallies {
      if tally.thinnest.is_parked != parked { continue }

      spot = Spot { condition: brake / axles, axle: brake % axles, reading: tally.thinnest }
      edit summary = by_stretch.get_or_insert(spot.reading.stretch, Summary {
        thinnest: spot,
        peak_c: tally.peak_c,
        end_c: tally.end_c,
      })

      if spot.reading.emergency_c > summary.thinnest.reading.emergency_c { summary.thinnest = spot }
      summary.peak_c = max(summary.peak_c, tally.peak_c)
      summary.end_c = max(summary.end_c, tally.end_c)
    }
  }

  by_stretch
}

// Returns up to `count` places, thinnest first, and at most one from each stretch. The foot of one
// stretch and the head of the next are the same place, so they're listed once.
pub fn thinnest_places(driven: Map<Size, Summary>, count: Size) -> List<Spot> {
  var spots = List<Spot>()
  for _, summary in driven {
    spot = summary.thinnest
    if edit spots.last() is some(last) and last.reading.meters == spot.reading.meters {
      // Slowing down leaves the margin as it was, apart from rounding.
      if spot.reading.emergency_c > last.reading.emergency_c + 1e-9 { last = spot }
    } else {
      spots.push(spot)
    }
  }

  spots.sort_by(spot => -spot.reading.emergency_c)
  spots.truncate(count)
  spots
}
