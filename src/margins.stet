// Sums up a drive's readings: the worst of each stretch and stop, and the thinnest places of all.
import ./tracing { Phase, Reading, Tally, Trace }

// Two margins that are this close differ only by the arithmetic's rounding.
const rounding_c = 1e-9

// A reading, and whose it is.
pub data Spot { condition: Size, axle: Size, reading: Reading }

// Its brake's place in `brakes_of`.
pub spec fn Spot.brake(self, axles: Int) -> Int { @condition * axles + @axle }

// The worst of some readings, over all axles and conditions.
pub data Summary { thinnest: Spot, peak_c: F64, end_c: F64 }

// None of the tally's figures is worse than the summary's.
pub spec fn Summary.covers(self, tally: Tally) -> Bool {
  @thinnest.reading.emergency_c >= tally.thinnest.emergency_c
    and @peak_c >= tally.peak_c
    and @end_c >= tally.end_c
}

// Sums up one tally from each brake, in the order of `brakes_of`.
fn summary(tallies: [Tally], axles: Size) -> Summary {
  require tallies.size > 0, axles > 0
  claim result.thinnest.axle < axles and result.thinnest.brake(axles) < tallies.size
  claim identical(result.thinnest.reading, tallies[result.thinnest.brake(axles)].thinnest)
  claim if every tally in tallies { tally.has_numbers() } {
    every tally in tallies { result.covers(tally) }
  }

  var peak_c = tallies[0].peak_c, end_c = tallies[0].end_c
  for tally in tallies {
    (peak_c, end_c) = (max(peak_c, tally.peak_c), max(end_c, tally.end_c))
  }

  Summary { thinnest: thinnest_of(tallies.map(tally => tally.thinnest), axles), peak_c, end_c }
}

// Sums up one phase of a leg. If that's a wait, it has to be one that was made.
pub fn summary_of(traces: [Trace], axles: Size, leg_number: Size, phase: Phase) -> Summary {
  proved require every trace in traces { leg_number < trace.tallies.size }
  claim result.thinnest.axle < axles and result.thinnest.brake(axles) < traces.size
  claim traces[result.thinnest.brake(axles)].tally(leg_number, phase) is some(tally)
    and identical(result.thinnest.reading, tally.thinnest)
  claim if every trace in traces {
    trace.tally(leg_number, phase) is some(tally) and tally.has_numbers()
  } {
    every trace in traces {
      trace.tally(leg_number, phase) is some(tally) and result.covers(tally)
    }
  }

  tallies = traces.map(trace => trace.tally(leg_number, phase) else panic("the wait was made"))
  summary(tallies, axles)
}

// Returns the thinnest of one reading from each brake, in the order of `brakes_of`.
pub fn thinnest_of(readings: [Reading], axles: Size) -> Spot {
  require readings.size > 0, axles > 0
  claim result.axle < axles and result.brake(axles) < readings.size
  claim identical(result.reading, readings[result.brake(axles)])
  claim if every reading in readings { not reading.emergency_c.is_nan() } {
    every reading in readings { result.reading.emergency_c >= reading.emergency_c }
  }

  brake = readings.find_max_by(reading => reading.emergency_c) else panic("there's a reading")
  Spot { condition: brake / axles, axle: brake % axles, reading: readings[brake] }
}

// A thin place on the road. Its row names one spot, but `emergency_c` is the worst of the readings
// there. Where two stretches meet, that may be another reading's, if it's hotter only by rounding.
pub data ThinPlace { spot: Spot, emergency_c: F64 }

pub fn ThinPlace.new(spot: Spot) -> ThinPlace {
  ThinPlace { spot, emergency_c: spot.reading.emergency_c }
}

// How far along the route it is.
pub fn ThinPlace.meters(self) -> Int { @spot.reading.meters }

// Takes in another spot, if that's at the same distance.
pub fn ThinPlace.including(self, other: Spot) -> ThinPlace {
  claim if not (@emergency_c.is_nan() or other.reading.emergency_c.is_nan()) {
    result.emergency_c >= @emergency_c
      and if other.reading.meters == @meters() { result.emergency_c >= other.reading.emergency_c }
  }

  if other.reading.meters != @meters() { return self }

  // Slowing down leaves the margin as it was, apart from rounding. That mustn't decide which
  // stretch is named, but it can take a degree off the margin that's shown.
  if other.reading.emergency_c > @emergency_c + rounding_c { return ThinPlace(other) }
  ThinPlace { ..self, emergency_c: max(@emergency_c, other.reading.emergency_c) }
}

// Takes a place for each stretch, and returns up to `count` of them, thinnest first. A place where
// two stretches meet is listed once, even if it's the thinnest of both.
pub fn thinnest_places(all: [ThinPlace], count: Size) -> List<ThinPlace> {
  proved require every thin in all { not thin.emergency_c.is_nan() }
  claim every listed in result {
    any thin in all { identical(listed, thin) }
  }

  claim if count > 0 {
    every thin in all {
      result.first() is some(first) and first.emergency_c >= thin.emergency_c
    }
  }

  // Two at one distance have the same margin, so they're still neighbors after the sort.
  var places = all.sorted_by(thin => -thin.emergency_c)
  places.dedup_by(thin => thin.meters())
  places.truncate(count)
  places
}
