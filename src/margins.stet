// Sums up a drive's readings: the worst of each stretch and stop, and the thinnest places of all.
import ./tracing { Reading, Tally, Trace }

// A reading, and whose it is.
pub data Spot { condition: Size, axle: Size, reading: Reading }

// The worst of some readings, over all axles and conditions.
pub data Summary { thinnest: Spot, peak_c: F64, end_c: F64 }

// None of the tally's figures is worse than the summary's.
pub spec fn Summary.covers(self, tally: Tally) -> Bool {
  @thinnest.reading.emergency_c >= tally.thinnest.emergency_c
    and @peak_c >= tally.peak_c
    and @end_c >= tally.end_c
}

// Sums up one tally from each brake, in the order of `Trip.brakes`.
pub fn summary(tallies: [Tally], axles: Size) -> Summary {
  require tallies.size > 0, axles > 0
  claim if every tally in tallies { tally.has_numbers() } {
    every tally in tallies { result.covers(tally) }
  }

  var thinnest = 0, peak_c = tallies[0].peak_c, end_c = tallies[0].end_c
  for brake, tally in tallies {
    invariant 0 <= thinnest < tallies.size
    invariant if every each in tallies { each.has_numbers() } {
      not peak_c.is_nan() and not end_c.is_nan() and every each in tallies[..brake] {
        tallies[thinnest].thinnest.emergency_c >= each.thinnest.emergency_c
          and peak_c >= each.peak_c
          and end_c >= each.end_c
      }
    }

    if tally.thinnest.emergency_c > tallies[thinnest].thinnest.emergency_c { thinnest = brake }
    (peak_c, end_c) = (max(peak_c, tally.peak_c), max(end_c, tally.end_c))
  }

  reading = tallies[thinnest].thinnest
  Summary {
    thinnest: Spot { condition: thinnest / axles, axle: thinnest % axles, reading },
    peak_c,
    end_c,
  }
}

// Sums up the driving on one leg.
pub fn driven(traces: [Trace], axles: Size, leg: Size) -> Summary {
  require traces.all(trace => leg < trace.tallies.size)
  claim if every trace in traces { trace.tallies[leg].driving.has_numbers() } {
    every trace in traces { result.covers(trace.tallies[leg].driving) }
  }

  summary(traces.map(trace => trace.tallies[leg].driving), axles)
}

// Sums up the stop at the end of a leg that has one.
pub fn parked(traces: [Trace], axles: Size, leg: Size) -> Summary {
  require traces.all(trace => leg < trace.tallies.size)
  claim if every trace in traces {
    trace.tallies[leg].parked is some(tally) and tally.has_numbers()
  } {
    every trace in traces {
      trace.tallies[leg].parked is some(tally) and result.covers(tally)
    }
  }

  summary(
    traces.map(trace => trace.tallies[leg].parked else panic("each stop has readings")),
    axles,
  )
}

// Returns up to `count` places, thinnest first, and at most one from each stretch. The foot of one
// stretch and the head of the next are the same place, so they're listed once.
pub fn thinnest_places(stretches: [Summary], count: Size) -> List<Spot> {
  var spots = List<Spot>()
  for stretch in stretches {
    spot = stretch.thinnest
    if edit spots.last() is some(last) and last.reading.meters == spot.reading.meters {
      // Slowing down leaves the margin as it was, apart from rounding.
      if spot.reading.emergency_c > last.reading.emergency_c + 1e-9 { last = spot }
    } else {
      spots.push(spot)
    }
  }

  spots.sort_by(spot => -spot.reading.emergency_c)
  spots.truncate(count)
  spots
}
