// The choices at each step of the route, boiled down for the lanes. However many grades a stretch
// has, driving it one way comes to one test and one multiply-add for each brake.
//
// Here a brake's *heat* is the temperature that an emergency stop would bring it to. Slowing down
// or pulling in only spends the room that was kept for that stop, so neither changes it.
part proofs/moves

import ./allowance { allowance_c }
import ./physics { Brake, Cooling, Effect, Pace, Slope, braking_watts, pace_of }
import ./plan { driving_ms, waiting_ms }
import ./route { Minutes, Stretch }
import ./rows { Lane, Row, brake_at, greater, lanes, row_of, rows_for }
import ./trip { Trip }
import ./truck { Gear, Kmh, Speed }

pub type Action = drive(kmh: Kmh, gear: Size) | wait(minutes: Minutes)

// What a move does to a row of brakes. Each gets through only if it enters with less heat than its
// `ceiling`.
pub data Passage { stop_c_per_kmh2: Row, ceiling: Row, keep: Row, gain: Row }

// Speeding up raises the heat at once, since a stop would now be a harder one.
pub inline fn Passage.on_entry(self, heats: Row, speedup: F32) -> Row {
  claim every k in 0..lanes { identical(result[k], @entry(k, heats[k], speedup)) }

  var entry = row_of(0.0)
  for k in 0..lanes { entry[k] = heats[k] + @stop_c_per_kmh2[k] * speedup }
  entry
}

pub inline fn Passage.on_exit(self, entry: Row) -> Row {
  claim every k in 0..lanes { identical(result[k], @exit(k, entry[k])) }

  var exit = row_of(0.0)
  for k in 0..lanes { exit[k] = @keep[k] * entry[k] + @gain[k] }
  exit
}

// The same two steps for one lane, which is how claims speak of them.
pub spec fn Passage.entry(self, k: Lane, heat: F32, speedup: F32) -> F32 {
  heat + @stop_c_per_kmh2[k] * speedup
}

pub spec fn Passage.exit(self, k: Lane, entry: F32) -> F32 { @keep[k] * entry + @gain[k] }

pub spec fn Passage.after(self, k: Lane, heat: F32, speedup: F32) -> F32 {
  @exit(k, @entry(k, heat, speedup))
}

// A plan with these heats gets through a move.
pub spec fn is_under_ceilings(passages: [Passage], heats: [Row], speedup: F32) -> Bool {
  require passages.size <= heats.size

  every row, passage in passages {
    every k in 0..lanes {
      passage.entry(k, heats[row][k], speedup) < passage.ceiling[k]
    }
  }
}

// `kmh2` is the square of the speed.
pub data Move { action: Action, ms: Int, kmh2: F32, passages: List<Passage> }

pub inline fn Move.speedup(self, kmh2_before: F32) -> F32 { greater(@kmh2 - kmh2_before, 0.0) }

// What the move makes of one row of a plan's heats.
pub spec fn Move.exit_row(self, row: Int, heats: Row, kmh2_before: F32) -> Row {
  passage = @passages.get(row) else return heats
  passage.on_exit(passage.on_entry(heats, @speedup(kmh2_before)))
}

// A move that any plan gets through, and that changes nothing.
pub fn no_move(rows: Size) -> Move {
  claim result.passages.size == rows

  passage = Passage {
    stop_c_per_kmh2: row_of(0.0),
    ceiling: row_of(F32.infinity()),
    keep: row_of(1.0),
    gain: row_of(0.0),
  }

  Move { action: :wait(0), ms: 0, kmh2: 0.0, passages: List.filled(rows, passage) }
}

// Returns each speed that's to be tested and that some gear runs at, slowest first.
pub fn tested_speeds(stretch: Stretch, gears: [Gear], step: Kmh) -> List<Kmh> {
  claim every kmh: Kmh {
    result.has(kmh) == is_to_be_tested(kmh, stretch, gears, step)
  }

  // The truck can't go slower than every speed that's tested.
  claim every kmh: Kmh {
    if is_drivable(kmh, stretch, gears) {
      any tested in result { tested <= kmh }
    }
  }

  // No speed is tested twice.
  claim every at in 1..result.size { result[at - 1] < result[at] }

  var speeds = List<Kmh>()
  for kmh in stretch.min_kmh..=stretch.max_kmh {
    invariant every each: Kmh {
      speeds.has(each) == (each < kmh and is_to_be_tested(each, stretch, gears, step))
    }

    invariant every slower in 1..kmh {
      if is_drivable(slower, stretch, gears) { speeds.size > 0 and speeds[0] <= slower }
    }

    if not gears.any(gear => runs_at(gear, kmh)) { continue }

    is_slowest = speeds.is_empty()
    if is_slowest or is_worth_testing(kmh, stretch, gears, step) { speeds.push(kmh) }
  }

  speeds
}

// These are the speeds that README.md lists for `--step`.
spec fn is_to_be_tested(kmh: Kmh, stretch: Stretch, gears: [Gear], step: Kmh) -> Bool {
  is_drivable(kmh, stretch, gears)
    and (kmh % step == 0
      or kmh == stretch.min_kmh
      or kmh == stretch.max_kmh
      or (any gear in gears { kmh == gear.high_kmh })
      or every slower in 1..kmh { not is_drivable(slower, stretch, gears) })
}

// The road and some gear both allow this speed.
spec fn is_drivable(kmh: Int, stretch: Stretch, gears: [Gear]) -> Bool {
  stretch.min_kmh <= kmh <= stretch.max_kmh
    and any gear in gears { gear.low_kmh <= kmh <= gear.high_kmh }
}

fn runs_at(gear: Gear, kmh: Kmh) -> Bool { gear.low_kmh <= kmh <= gear.high_kmh }

// Besides the slowest and the round numbers, the best speeds are often a stretch's maximum, or the
// top of a gear, where the engine brakes hardest.
fn is_worth_testing(kmh: Kmh, stretch: Stretch, gears: [Gear], step: Kmh) -> Bool {
  kmh % step == 0 or kmh == stretch.max_kmh or gears.any(gear => gear.high_kmh == kmh)
}

// Returns the move that drives the stretch at one of its tested speeds, in the best gear for that.
pub fn driving_move(
  trip: Trip,
  brakes: [Brake],
  stretch: Stretch,
  slopes: [Slope],
  kmh: Kmh,
) -> Move {
  proved require every slope in slopes { slope.meters > 0 }
  claim result.action is :drive(speed, gear)
    and speed == kmh
    and result.drives(trip, brakes, slopes, kmh, gear)
    and spares_most(trip, brakes, slopes, kmh, gear)

  gear = best_gear(trip, brakes, slopes, kmh)
  Move {
    action: :drive(kmh, gear),
    ms: driving_ms(stretch, kmh),
    kmh2: F32(kmh * kmh),
    passages: drive_through(trip, brakes, slopes, kmh, pace_of(trip, kmh, trip.truck.gears[gear])),
  }
}

// Gears take the same time, so a lower one is chosen only where it spares the brakes. That's judged
// by the work on each slope, since a passage forgets a hill that's far from both of its ends.
pub fn best_gear(trip: Trip, brakes: [Brake], slopes: [Slope], kmh: Kmh) -> Size {
  claim spares_most(trip, brakes, slopes, kmh, result)

  gears = trip.truck.gears
  var usable = List.filled_by(gears.size, at => at).filter(at => runs_at(gears[at], kmh))
  usable.sort_by(at => -gears[at].high_kmh)
  prove every at, gear in gears {
    if runs_at(gear, kmh) { usable.has(at) }
  }

  var best = usable[0]
  for tried, at in usable {
    invariant every done in usable[..tried] {
      spares_as_much(
        brakes,
        slopes,
        pace_of(trip, kmh, gears[best]),
        pace_of(trip, kmh, gears[done]),
      )
    }

    (lower, taller) = (pace_of(trip, kmh, gears[at]), pace_of(trip, kmh, gears[best]))
    proof more_engine_is_less_work(trip, brakes, slopes, kmh, gears[at], gears[best])
    proof more_engine_is_less_work(trip, brakes, slopes, kmh, gears[best], gears[at])
    if lower.engine_watts > taller.engine_watts and spares_some(brakes, slopes, lower, taller) {
      best = at
    }
  }

  best
}

fn spares_some(brakes: [Brake], slopes: [Slope], pace: Pace, other: Pace) -> Bool {
  claim result or spares_as_much(brakes, slopes, other, pace)

  slopes.any(slope => brakes.any(brake => {
    braking_watts(slope, pace, brake.engine) < braking_watts(slope, other, brake.engine)
  }))
}

// No other gear for this speed would leave less work to any brake, on any of the slopes.
spec fn spares_most(trip: Trip, brakes: [Brake], slopes: [Slope], kmh: Kmh, gear: Int) -> Bool {
  chosen = trip.truck.gears.get(gear) else return false
  every other in trip.truck.gears {
    if runs_at(other, kmh) {
      spares_as_much(brakes, slopes, pace_of(trip, kmh, chosen), pace_of(trip, kmh, other))
    }
  }
}

spec fn spares_as_much(brakes: [Brake], slopes: [Slope], pace: Pace, other: Pace) -> Bool {
  every brake in brakes {
    every slope in slopes {
      braking_watts(slope, pace, brake.engine) <= braking_watts(slope, other, brake.engine)
    }
  }
}

pub fn waiting_move(trip: Trip, brakes: [Brake], minutes: Minutes) -> Move {
  claim result.action == :wait(minutes) and result.waits(trip, brakes, minutes)

  passages = List.filled_by(rows_for(brakes.size), row => wait_through(trip, brakes, row, minutes))
  Move { action: :wait(minutes), ms: waiting_ms(minutes), kmh2: 0.0, passages }
}

fn wait_through(trip: Trip, brakes: [Brake], row: Size, minutes: Minutes) -> Passage {
  require brakes.size > 0
  claim result.waits(trip, brakes, row, minutes)

  var remainder = empty_remainder(trip, brakes, row, 0)
  remainder.prepend(k => brake_in(brakes, row, k).parked(minutes))

  remainder.passage()
}

pub inline fn brake_in(brakes: [Brake], row: Size, k: Lane) -> Brake {
  require brakes.size > 0

  brakes[brake_at(row, k, brakes.size)]
}

type WideRow = [F64; lanes]

// The remainder of a move from some point on, for a row of brakes. It's built up back from the end,
// since how hot a brake may be at a point depends on what's still to come.
data Remainder {
  stop_c_per_kmh2: WideRow,
  reserve: WideRow,  // the room that an emergency stop needs
  allowed: WideRow,
  ceiling: WideRow,
  keep: WideRow,
  gain: WideRow,
}

fn empty_remainder(trip: Trip, brakes: [Brake], row: Size, kmh: Speed) -> Remainder {
  require brakes.size > 0
  claim every k in 0..lanes {
    result.is_from(k, trip, brake_in(brakes, row, k), kmh, [], 0)
  }

  var stop_c_per_kmh2 = [0.0; lanes], reserve = [0.0; lanes], allowed = [0.0; lanes]
  for k in 0..lanes {
    brake = brake_in(brakes, row, k)
    (stop_c_per_kmh2[k], reserve[k]) = (brake.stop_c_per_kmh2, brake.stop_heat(kmh))
    allowed[k] = trip.truck.limit_c - trip.truck.margin_c - reserve[k] - allowance_c
  }

  Remainder {
    stop_c_per_kmh2,
    reserve,
    allowed,
    ceiling: allowed,
    keep: [1.0; lanes],
    gain: [0.0; lanes],
  }
}

inline fn Remainder.prepend(edit self, effect_in: fn(Lane) -> Effect) {
  claim identical(self, Remainder { ..old self, ceiling: @ceiling, keep: @keep, gain: @gain })
  claim every k in 0..lanes {
    identical(@tail(k), (old self).tail(k).after(effect_in(k), @allowed[k]))
  }

  for k in 0..lanes {
    effect = effect_in(k)
    start = hottest_start(effect, @ceiling[k])
    @ceiling[k] = if start < @allowed[k] { start } else { @allowed[k] }
    @gain[k] = @keep[k] * effect.gain + @gain[k]
    @keep[k] *= effect.keep
  }
}

// The temperature from which the effect would just reach `end`.
pub inline fn hottest_start(effect: Effect, end: F64) -> F64 {
  start = (end - effect.gain) / effect.keep
  if_forgotten = if effect.gain < end { F64.infinity() } else { -F64.infinity() }
  if effect.keep > 0.0 { start } else { if_forgotten }
}

inline fn Remainder.passage(self) -> Passage {
  claim every k in 0..lanes {
    result.is_made_of(k, @stop_c_per_kmh2[k], @reserve[k], @tail(k))
  }

  zeros = row_of(0.0)
  var passage = Passage { stop_c_per_kmh2: zeros, ceiling: zeros, keep: zeros, gain: zeros }
  for k in 0..lanes {
    passage.stop_c_per_kmh2[k] = F32(@stop_c_per_kmh2[k])
    passage.ceiling[k] = F32(@ceiling[k] + @reserve[k] - allowance_c)
    passage.keep[k] = F32(@keep[k])
    passage.gain[k] = F32(@keep[k] * -@reserve[k] + @gain[k] + @reserve[k] + allowance_c)
  }

  passage
}

simd fn drive_through(
  trip: Trip,
  brakes: [Brake],
  slopes: [Slope],
  kmh: Kmh,
  pace: Pace,
) -> List<Passage> {
  require brakes.size > 0
  proved require every slope in slopes { slope.meters > 0 }
  claim are_passages_for(result, rows_for(brakes.size), trip, brakes, slopes, kmh, pace)

  var passages = List<Passage>()
  for row in 0..rows_for(brakes.size) {
    passage = drive_row(trip, brakes, row, slopes, kmh, pace).passage()
    passages.push(passage)
  }

  passages
}

inline fn drive_row(
  trip: Trip,
  brakes: [Brake],
  row: Size,
  slopes: [Slope],
  kmh: Kmh,
  pace: Pace,
) -> Remainder {
  require brakes.size > 0
  proved require every slope in slopes { slope.meters > 0 }
  claim result.drives(trip, brakes, row, slopes, kmh, pace, 0)

  var engine = [0.0; lanes], c_per_joule = [0.0; lanes]
  for k in 0..lanes {
    brake = brake_in(brakes, row, k)
    (engine[k], c_per_joule[k]) = (brake.engine, brake.c_per_joule)
  }

  var remainder = empty_remainder(trip, brakes, row, kmh)
  zeros = [0.0; lanes]
  var meters = 0
  var coolings = CoolingRow { seconds: 0.0, keep: zeros, from_air: zeros, still_there: zeros }
  for from, slope in reverse slopes {
    invariant meters == 0 or coolings.is_for(brakes, row, kmh, meters)
    invariant remainder.drives(trip, brakes, row, slopes, kmh, pace, from)

    if slope.meters != meters {
      (meters, coolings) = (slope.meters, cooling_row(brakes, row, kmh, slope.meters))
    }

    remainder.prepend(
      k => coolings.lane(k).with_heat(braking_watts(slope, pace, engine[k]) * c_per_joule[k])
    )
  }

  remainder
}

data CoolingRow { seconds: F64, keep: WideRow, from_air: WideRow, still_there: WideRow }

inline fn CoolingRow.lane(self, k: Lane) -> Cooling {
  Cooling {
    seconds: @seconds,
    keep: @keep[k],
    from_air: @from_air[k],
    still_there: @still_there[k],
  }
}

fn cooling_row(brakes: [Brake], row: Size, kmh: Kmh, meters: Int) -> CoolingRow {
  require brakes.size > 0
  claim result.is_for(brakes, row, kmh, meters)

  zeros = [0.0; lanes]
  var all = CoolingRow { seconds: 0.0, keep: zeros, from_air: zeros, still_there: zeros }
  var cooling = brakes[row * lanes].cooling(kmh, meters)
  for k in 0..lanes {
    invariant identical(cooling, brake_in(brakes, row, max(k - 1, 0)).cooling(kmh, meters))
    invariant every done in 0..k {
      own = brake_in(brakes, row, done).cooling(kmh, meters)
      identical(all.keep[done], own.keep)
        and identical(all.from_air[done], own.from_air)
        and identical(all.still_there[done], own.still_there)
    }

    if 0 < k < brakes.size - row * lanes { cooling = brakes[row * lanes + k].cooling(kmh, meters) }
    (all.keep[k], all.from_air[k], all.still_there[k]) =
      (cooling.keep, cooling.from_air, cooling.still_there)
  }

  all.seconds = cooling.seconds
  all
}
