// Sums up a drive's readings: the worst of each stretch and stop, and the thinnest places of all.
import ./plan { Reading }

// A reading, and whose it is.
pub data Spot { condition: Size, axle: Size, reading: Reading }

// The worst of some readings, over all axles and conditions.
pub data Summary { thinnest: Spot, peak_c: F64, end_c: F64 }

// Returns the summary of each stretch that was driven, or with `parked`, of the stop at its end.
pub fn summaries(readings: [List<List<Reading>>], parked: Bool) -> Map<Size, Summary> {
  var by_stretch = Map<Size, Summary>()
  for condition, axles in readings {
    for axle, trace in axles {
      for at, reading in trace {
        if reading.is_parked != parked { continue }

        spot = Spot { condition, axle, reading }
        edit summary = by_stretch.get_or_insert(reading.stretch, Summary {
          thinnest: spot,
          peak_c: reading.brake_c,
          end_c: -F64.infinity(),
        })

        if reading.emergency_c > summary.thinnest.reading.emergency_c { summary.thinnest = spot }
        summary.peak_c = max(summary.peak_c, reading.brake_c)
        goes_on = trace.get(at + 1) is some(next)
          and next.stretch == reading.stretch
          and next.is_parked == parked
        if not goes_on { summary.end_c = max(summary.end_c, reading.brake_c) }
      }
    }
  }

  by_stretch
}

// Returns up to `count` places, thinnest first, and at most one from each stretch. The foot of one
// stretch and the head of the next are the same place, so they're listed once.
pub fn thinnest_places(driven: Map<Size, Summary>, count: Size) -> List<Spot> {
  var spots = List<Spot>()
  for _, summary in driven {
    spot = summary.thinnest
    if edit spots.last() is some(last) and last.reading.meters == spot.reading.meters {
      // Slowing down leaves the margin as it was, apart from rounding.
      if spot.reading.emergency_c > last.reading.emergency_c + 1e-9 { last = spot }
    } else {
      spots.push(spot)
    }
  }

  spots.sort_by(spot => -spot.reading.emergency_c)
  spots.truncate(count)
  spots
}
