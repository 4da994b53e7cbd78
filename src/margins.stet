// Sums up a drive's readings: the worst of each stretch and stop, and the thinnest places of all.
import ./tracing { Reading, Tally, Trace }

// A reading, and whose it is.
pub data Spot { condition: Size, axle: Size, reading: Reading }

// Its brake's place in `Trip.brakes`.
pub spec fn Spot.brake(self, axles: Int) -> Int { @condition * axles + @axle }

// The worst of some readings, over all axles and conditions.
pub data Summary { thinnest: Spot, peak_c: F64, end_c: F64 }

// None of the tally's figures is worse than the summary's.
pub spec fn Summary.covers(self, tally: Tally) -> Bool {
  @thinnest.reading.emergency_c >= tally.thinnest.emergency_c
    and @peak_c >= tally.peak_c
    and @end_c >= tally.end_c
}

// Sums up one tally from each brake, in the order of `Trip.brakes`.
pub fn summary(tallies: [Tally], axles: Size) -> Summary {
  require tallies.size > 0, axles > 0
  claim result.thinnest.axle < axles and result.thinnest.brake(axles) < tallies.size
  claim identical(result.thinnest.reading, tallies[result.thinnest.brake(axles)].thinnest)
  claim if every tally in tallies { tally.has_numbers() } {
    every tally in tallies { result.covers(tally) }
  }

  var thinnest = 0, peak_c = tallies[0].peak_c, end_c = tallies[0].end_c
  for brake, tally in tallies {
    invariant if every each in tallies { each.has_numbers() } {
      not peak_c.is_nan() and not end_c.is_nan() and every each in tallies[..brake] {
        tallies[thinnest].thinnest.emergency_c >= each.thinnest.emergency_c
          and peak_c >= each.peak_c
          and end_c >= each.end_c
      }
    }

    if tally.thinnest.emergency_c > tallies[thinnest].thinnest.emergency_c { thinnest = brake }
    (peak_c, end_c) = (max(peak_c, tally.peak_c), max(end_c, tally.end_c))
  }

  reading = tallies[thinnest].thinnest
  Summary {
    thinnest: Spot { condition: thinnest / axles, axle: thinnest % axles, reading },
    peak_c,
    end_c,
  }
}

// Sums up the driving on one leg.
pub fn driven(traces: [Trace], axles: Size, leg: Size) -> Summary {
  proved require every trace in traces { leg < trace.tallies.size }
  claim result.thinnest.axle < axles and result.thinnest.brake(axles) < traces.size
  claim identical(
    result.thinnest.reading,
    traces[result.thinnest.brake(axles)].tallies[leg].driving.thinnest,
  )
  claim if every trace in traces { trace.tallies[leg].driving.has_numbers() } {
    every trace in traces { result.covers(trace.tallies[leg].driving) }
  }

  summary(traces.map(trace => trace.tallies[leg].driving), axles)
}

// Sums up the stop at the end of a leg that has one.
pub fn parked(traces: [Trace], axles: Size, leg: Size) -> Summary {
  proved require every trace in traces { leg < trace.tallies.size }
  claim if every trace in traces {
    trace.tallies[leg].parked is some(tally) and tally.has_numbers()
  } {
    every trace in traces {
      trace.tallies[leg].parked is some(tally) and result.covers(tally)
    }
  }

  summary(
    traces.map(trace => trace.tallies[leg].parked else panic("each stop has readings")),
    axles,
  )
}

// Sums up the opening wait of a plan that has one.
pub fn opening(traces: [Trace], axles: Size) -> Summary {
  claim if every trace in traces { trace.opening is some(tally) and tally.has_numbers() } {
    every trace in traces { trace.opening is some(tally) and result.covers(tally) }
  }

  summary(traces.map(trace => trace.opening else panic("an opening wait has readings")), axles)
}

// Returns up to `count` places, thinnest first, and at most one from each stretch. The foot of one
// stretch and the head of the next are the same place, so they're listed once.
pub fn thinnest_places(stretches: [Summary], count: Size) -> List<Spot> {
  proved require every stretch in stretches { not stretch.thinnest.reading.emergency_c.is_nan() }
  claim every spot in result { spot.is_from(stretches) }
  claim if count > 0 {
    every stretch in stretches {
      result.first() is some(first)
        and first.reading.emergency_c >= stretch.thinnest.reading.emergency_c
    }
  }

  var spots = List<Spot>()
  for at, stretch in stretches {
    invariant every spot in spots { spot.is_from(stretches) }
    invariant every done in 0..at { is_covered(stretches[done].thinnest, spots) }

    spot = stretch.thinnest
    prove spot.stands_for(stretches[at].thinnest)
    if edit spots.last() is some(last) and last.reading.meters == spot.reading.meters {
      // Slowing down leaves the margin as it was, apart from rounding. That mustn't decide which
      // stretch is named, but it can take a degree off the margin that's shown.
      if spot.reading.emergency_c > last.reading.emergency_c + 1e-9 {
        last = spot
      } else {
        last.reading.emergency_c = max(last.reading.emergency_c, spot.reading.emergency_c)
      }
    } else {
      spots.push(spot)
    }
  }

  spots.sort_by(spot => -spot.reading.emergency_c)
  spots.truncate(count)
  spots
}

spec fn is_covered(spot: Spot, listed: [Spot]) -> Bool {
  any other in listed { other.reading.emergency_c >= spot.reading.emergency_c }
}

pub spec fn Spot.is_from(self, stretches: [Summary]) -> Bool {
  any stretch in stretches { @stands_for(stretch.thinnest) }
}

// It's the same reading of the same brake, though its margin may be thinner.
pub spec fn Spot.stands_for(self, other: Spot) -> Bool {
  (@condition, @axle, @reading.stretch, @reading.meters)
      == (other.condition, other.axle, other.reading.stretch, other.reading.meters)
    and identical(@reading.brake_c, other.reading.brake_c)
    and @reading.emergency_c >= other.reading.emergency_c
}
