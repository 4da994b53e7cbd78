// What a move holds for each brake, one lane at a time. `allowance` proves that it never runs cool.
part of moves

// The remainder of a move for one brake, from some point on.
pub spec data Tail { ceiling: F64, keep: F64, gain: F64 }

// The tail that begins one effect earlier.
pub spec fn Tail.after(self, effect: Effect, allowed: F64) -> Tail {
  start = hottest_start(effect, @ceiling)
  Tail {
    ceiling: if start < allowed { start } else { allowed },
    keep: @keep * effect.keep,
    gain: @keep * effect.gain + @gain,
  }
}

pub spec fn tail_of(allowed: F64, effects: [Effect], from: Int) -> Tail {
  decreases effects.size - from

  if not (0 <= from < effects.size) { return Tail { ceiling: allowed, keep: 1.0, gain: 0.0 } }
  tail_of(allowed, effects, from + 1).after(effects[from], allowed)
}

// How hot the lanes let a brake be at this speed.
pub spec fn allowed_c(trip: Trip, brake: Brake, kmh: Speed) -> F64 {
  trip.truck.limit_c - trip.truck.margin_c - brake.stop_heat(kmh) - allowance_c
}

pub spec fn effects_of(brake: Brake, slopes: [Slope], kmh: Kmh, pace: Pace) -> [Effect] {
  slopes.map(slope => brake.driving(slope, pace, brake.cooling(kmh, slope.meters)))
}

pub spec fn Passage.is_made_of(
  self,
  k: Lane,
  stop_c_per_kmh2: F64,
  reserve: F64,
  tail: Tail,
) -> Bool {
  identical(@stop_c_per_kmh2[k], F32(stop_c_per_kmh2))
    and identical(@ceiling[k], F32(tail.ceiling + reserve - allowance_c))
    and identical(@keep[k], F32(tail.keep))
    and identical(@gain[k], F32(tail.keep * -reserve + tail.gain + reserve + allowance_c))
}

// The lane takes this brake through these effects.
pub spec fn Passage.is_for(
  self,
  k: Lane,
  trip: Trip,
  brake: Brake,
  kmh: Speed,
  effects: [Effect],
) -> Bool {
  @is_made_of(
    k,
    brake.stop_c_per_kmh2,
    brake.stop_heat(kmh),
    tail_of(allowed_c(trip, brake, kmh), effects, 0),
  )
}

pub spec fn Passage.drives(
  self,
  trip: Trip,
  brakes: [Brake],
  row: Size,
  slopes: [Slope],
  kmh: Kmh,
  pace: Pace,
) -> Bool {
  opaque

  brakes.size > 0 and every k in 0..lanes {
    brake = brake_in(brakes, row, k)
    @is_for(k, trip, brake, kmh, effects_of(brake, slopes, kmh, pace))
  }
}

pub spec fn Passage.waits(self, trip: Trip, brakes: [Brake], row: Size, minutes: Minutes) -> Bool {
  opaque

  brakes.size > 0 and every k in 0..lanes {
    brake = brake_in(brakes, row, k)
    @is_for(k, trip, brake, 0, [brake.parked(minutes)])
  }
}

spec fn are_passages_for(
  passages: [Passage],
  rows: Size,
  trip: Trip,
  brakes: [Brake],
  slopes: [Slope],
  kmh: Kmh,
  pace: Pace,
) -> Bool {
  passages.size == rows
    and every row in 0..rows { passages[row].drives(trip, brakes, row, slopes, kmh, pace) }
}

// Each lane of the move takes its own brake over the slopes, at this speed and in this gear.
pub spec fn Move.drives(
  self,
  trip: Trip,
  brakes: [Brake],
  slopes: [Slope],
  kmh: Kmh,
  gear: Size,
) -> Bool {
  chosen = trip.truck.gears.get(gear) else return false
  identical(@kmh2, F32(kmh * kmh))
    and are_passages_for(
      @passages,
      rows_for(brakes.size),
      trip,
      brakes,
      slopes,
      kmh,
      pace_of(trip, kmh, chosen),
    )
}

// Each lane of the move parks its own brake for this long.
pub spec fn Move.waits(self, trip: Trip, brakes: [Brake], minutes: Minutes) -> Bool {
  identical(@kmh2, F32(0.0))
    and @passages.size == rows_for(brakes.size)
    and every row in 0..rows_for(brakes.size) { @passages[row].waits(trip, brakes, row, minutes) }
}

spec fn Remainder.tail(self, k: Lane) -> Tail {
  Tail { ceiling: @ceiling[k], keep: @keep[k], gain: @gain[k] }
}

spec fn Remainder.is_from(
  self,
  k: Lane,
  trip: Trip,
  brake: Brake,
  kmh: Speed,
  effects: [Effect],
  from: Int,
) -> Bool {
  allowed = allowed_c(trip, brake, kmh)
  identical(@stop_c_per_kmh2[k], brake.stop_c_per_kmh2)
    and identical(@reserve[k], brake.stop_heat(kmh))
    and identical(@allowed[k], allowed)
    and identical(@tail(k), tail_of(allowed, effects, from))
}

spec fn Remainder.drives(
  self,
  trip: Trip,
  brakes: [Brake],
  row: Size,
  slopes: [Slope],
  kmh: Kmh,
  pace: Pace,
  from: Int,
) -> Bool {
  opaque

  brakes.size > 0 and every k in 0..lanes {
    brake = brake_in(brakes, row, k)
    @is_from(k, trip, brake, kmh, effects_of(brake, slopes, kmh, pace), from)
  }
}

spec fn CoolingRow.is_for(self, brakes: [Brake], row: Size, kmh: Kmh, meters: Int) -> Bool {
  brakes.size > 0 and every k in 0..lanes {
    identical(@lane(k), brake_in(brakes, row, k).cooling(kmh, meters))
  }
}

// Rounding never turns more engine braking into more work for a brake.
proof fn more_engine_is_less_work(
  trip: Trip,
  brakes: [Brake],
  slopes: [Slope],
  kmh: Kmh,
  gear: Gear,
  other: Gear,
) {
  require runs_at(gear, kmh), runs_at(other, kmh)
  claim if not (pace_of(trip, kmh, gear).engine_watts < pace_of(trip, kmh, other).engine_watts) {
    spares_as_much(brakes, slopes, pace_of(trip, kmh, gear), pace_of(trip, kmh, other))
  }

  // An infinite figure would give a NaN in a condition that has no engine braking.
  engine_is_finite(trip, kmh, gear)
  engine_is_finite(trip, kmh, other)
  (pace, weaker) = (pace_of(trip, kmh, gear), pace_of(trip, kmh, other))
  prove every brake in brakes {
    every slope in slopes {
      if pace.engine_watts >= weaker.engine_watts {
        braking_watts(slope, pace, brake.engine) <= braking_watts(slope, weaker, brake.engine)
      }
    }
  } by {
    less_excess(
      (slope.pull - pace.drag) * pace.speed,
      brake.engine,
      pace.engine_watts,
      weaker.engine_watts,
    )
  }
}

proof fn less_excess(pull: F64, engine: F64, watts: F64, other_watts: F64) {
  require 0.0 <= engine <= 10.0, -1e11 <= other_watts <= watts <= 1e11
  claim if pull - engine * watts > 0.0 { pull - engine * watts <= pull - engine * other_watts }

  prove -1e13 <= engine * other_watts <= engine * watts <= 1e13
}

proof fn engine_is_finite(trip: Trip, kmh: Kmh, gear: Gear) {
  require runs_at(gear, kmh)
  claim -1e11 <= pace_of(trip, kmh, gear).engine_watts <= 1e11

  prove 0.0 <= F64(kmh - gear.low_kmh) <= 300.0
    and 1.0 <= F64(gear.high_kmh - gear.low_kmh) <= 300.0
}
