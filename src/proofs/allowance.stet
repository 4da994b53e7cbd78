// The rounding in the lanes, from one grade up to a whole route.
part of allowance

// How far the F64 sums of a tail and of the second drive can part in this many grades.
spec fn drift(grades: Int) -> F64 {
  require 0 <= grades <= 1_000_000

  F64(grades) * 5e-11
}

// Being under the ceiling before an effect means being under the next one after it.
proof fn stays_under(celsius: F64, effect: Effect, end: F64, over: F64) {
  spec next = effect.keep * celsius + effect.gain
  spec start = hottest_start(effect, end)

  require -200.0 <= celsius <= 1010.0,
    -200.0 <= next,
    is_share(effect.keep),
    end <= 1000.0,
    0.0 <= over <= 1e-4

  claim not start.is_nan()
  claim if celsius < start + over { next < end + (over + 2e-11) }

  prove effect.gain >= -1300.0
  if effect.keep > 0.0 {
    if end - effect.gain < -300.0 {
      prove start <= -300.0 / effect.keep <= -299.0
    } else {
      prove -1700.0 <= end and effect.gain <= 1400.0
      prove (start * effect.keep + effect.gain - end).abs() <= 5e-12
    }
  }
}

// One multiply-add for a tail gives what its effects do in turn.
proof fn sums_agree(celsius: F64, effect: Effect, tail: Tail, allowed: F64, last: F64, apart: F64) {
  spec next = effect.keep * celsius + effect.gain
  spec longer = tail.after(effect, allowed)

  require -200.0 <= celsius <= 1010.0, -200.0 <= next <= 1010.0, -200.0 <= last <= 1010.0
  require 0.0 <= effect.keep <= 1.0, 0.0 <= tail.keep <= 1.0, 0.0 <= apart <= 1e-4
  require (last - (tail.keep * next + tail.gain)).abs() <= apart

  claim 0.0 <= longer.keep <= 1.0
  claim (last - (longer.keep * celsius + longer.gain)).abs() <= apart + 2e-11
}

// These are the temperatures before, between and after the effects.
spec fn follows(temperatures: [F64], effects: [Effect]) -> Bool {
  temperatures.size == effects.size + 1 <= 1_000_001
    and (every celsius in temperatures { celsius >= -200.0 })
    and every at, effect in effects {
      is_share(effect.keep)
        and identical(temperatures[at + 1], effect.keep * temperatures[at] + effect.gain)
    }
}

proof fn tail_is_allowed(allowed: F64, effects: [Effect], from: Int) {
  require allowed <= 1000.0
  claim tail_of(allowed, effects, from).ceiling <= allowed
}

proof fn sum_keeps_order(less: F64, more: F64, over: F64, more_over: F64) {
  require less <= more, 0.0 <= over <= more_over <= 1.0
  claim less + over <= more + more_over

  prove less + over <= more + over
}

proof fn tail_is_true(allowed: F64, effects: [Effect], temperatures: [F64], from: Int) {
  require follows(temperatures, effects), 0 <= from <= effects.size, allowed <= 1000.0

  spec tail = tail_of(allowed, effects, from)

  require temperatures[from] < tail.ceiling + drift(from)
  decreases effects.size - from

  claim every at in from..temperatures.size { temperatures[at] < allowed + 1e-4 }
  claim 0.0 <= tail.keep <= 1.0
  claim (temperatures[effects.size] - (tail.keep * temperatures[from] + tail.gain)).abs()
    <= drift(effects.size - from)

  tail_is_allowed(allowed, effects, from)
  prove 0.0 <= drift(from) <= 1e-4
  prove temperatures[from] < allowed + 1e-4
  if from < effects.size {
    later = tail_of(allowed, effects, from + 1)
    tail_is_allowed(allowed, effects, from + 1)
    stays_under(temperatures[from], effects[from], later.ceiling, drift(from))
    prove tail.ceiling <= hottest_start(effects[from], later.ceiling)
    prove drift(from) + 2e-11 <= drift(from + 1)
    sum_keeps_order(
      tail.ceiling,
      hottest_start(effects[from], later.ceiling),
      drift(from),
      drift(from),
    )
    sum_keeps_order(later.ceiling, later.ceiling, drift(from) + 2e-11, drift(from + 1))
    tail_is_true(allowed, effects, temperatures, from + 1)
    prove -200.0 <= temperatures[effects.size] < allowed + 1e-4
    prove allowed + 1e-4 <= 1010.0
    sums_agree(
      temperatures[from],
      effects[from],
      later,
      allowed,
      temperatures[effects.size],
      drift(effects.size - from - 1),
    )
    prove drift(effects.size - from - 1) + 2e-11 <= drift(effects.size - from)
  }
}

// Half of the allowance covers speeding up. `stop_c` is what a stop adds for each km/h squared.
proof fn entry_is_hot(heat: F32, celsius: F64, stop_c: F64, before: Speed, kmh: Speed) {
  spec had = stop_c * F64(before) * F64(before)
  spec reserve = stop_c * F64(kmh) * F64(kmh)
  spec entry = heat + F32(stop_c) * greater(F32(kmh * kmh) - F32(before * before), 0.0)
  spec start = celsius + if kmh < before { had - reserve } else { 0.0 }

  require 0.0 <= stop_c <= 1e9, -200.0 <= celsius, celsius + had <= F64(heat), entry <= 1002.0

  claim -201.0 <= entry and start + reserve <= F64(entry) + 0.0005

  prove had >= 0.0 and reserve >= 0.0
  prove -200.0 <= heat <= entry
  prove celsius <= 1003.0 and had <= 1203.0
  prove F64(kmh * kmh) == F64(kmh) * F64(kmh) and F64(before * before) == F64(before) * F64(before)
  if kmh <= before {
    prove F32(kmh * kmh) <= F32(before * before)
    prove reserve <= had
  } else {
    prove F32(before * before) <= F32(kmh * kmh)
    prove reserve <= 1204.0
  }
}

// The other half covers the move's multiply-add.
proof fn exit_is_hot(entry: F32, start: F64, reserve: F64, tail: Tail, last: F64) {
  require -201.0 <= entry <= 1002.0,
    -200.0 <= start,
    0.0 <= reserve,
    start + reserve <= F64(entry) + 0.0005
  require 0.0 <= tail.keep <= 1.0, -200.0 <= last <= 1010.0, last + reserve <= 1010.0
  require (last - (tail.keep * start + tail.gain)).abs() <= 1e-4
  claim last + reserve
    <= F64(F32(tail.keep) * entry + F32(tail.keep * -reserve + tail.gain + reserve + allowance_c))

  prove start <= 1003.0 and reserve <= 1203.0
  prove tail.gain.abs() <= 1300.0

  gain = tail.keep * -reserve + tail.gain + reserve + allowance_c
  prove gain.abs() <= 1300.0
  prove last + reserve + 0.00039 <= tail.keep * F64(entry) + gain
  prove tail.keep * F64(entry) - 0.00013 <= F64(F32(tail.keep) * entry)
  prove gain - 0.00008 <= F64(F32(gain))
  prove (F32(tail.keep) * entry).abs() <= 1003.0
}

// A lane that enters a passage nearly as hot as its brake, and gets through, leaves it no cooler.
proof fn passage_is_hot(
  passage: Passage,
  k: Lane,
  trip: Trip,
  brake: Brake,
  kmh: Speed,
  effects: [Effect],
  temperatures: [F64],
  entry: F32,
) {
  spec reserve = brake.stop_heat(kmh)

  require passage.is_for(k, trip, brake, kmh, effects), follows(temperatures, effects)
  require 0.0 <= brake.stop_c_per_kmh2 <= 1e9, entry < passage.ceiling[k]
  require -201.0 <= entry <= 1002.0, temperatures[0] + reserve <= F64(entry) + 0.0005

  claim every celsius in temperatures {
    celsius < trip.truck.limit_c and trip.truck.limit_c - (celsius + reserve) > trip.truck.margin_c
  } by {
    allowed_has_room(trip.truck.limit_c, trip.truck.margin_c, reserve, celsius)
  }

  claim temperatures[effects.size] + reserve <= F64(passage.exit(k, entry))

  allowed = allowed_c(trip, brake, kmh)
  tail = tail_of(allowed, effects, 0)
  prove 0.0 <= reserve <= 1e14
  prove allowed <= 1000.0
  tail_is_allowed(allowed, effects, 0)
  under_the_ceiling(entry, temperatures[0], reserve, tail.ceiling)
  tail_is_true(allowed, effects, temperatures, 0)
  prove drift(effects.size) <= 1e-4
  allowed_has_room(trip.truck.limit_c, trip.truck.margin_c, reserve, temperatures[effects.size])
  exit_is_hot(entry, temperatures[0], reserve, tail, temperatures[effects.size])
}

proof fn under_the_ceiling(entry: F32, start: F64, reserve: F64, ceiling: F64) {
  require -201.0 <= entry <= 1002.0,
    -200.0 <= start,
    0.0 <= reserve,
    start + reserve <= F64(entry) + 0.0005
  require ceiling <= 1000.0, entry < F32(ceiling + reserve - allowance_c)
  claim reserve <= 1203.0 and start < ceiling
}

proof fn allowed_has_room(limit_c: F64, margin_c: F64, reserve: F64, celsius: F64) {
  require -100.0 <= limit_c <= 1000.0, 0.0 <= margin_c <= 1000.0, 0.0 <= reserve <= 1203.0
  require -200.0 <= celsius < limit_c - margin_c - reserve - allowance_c + 1e-4
  claim celsius < limit_c
    and limit_c - (celsius + reserve) > margin_c
    and celsius + reserve <= 1010.0
}

proof fn ceiling_is_low(
  passage: Passage,
  k: Lane,
  trip: Trip,
  brake: Brake,
  kmh: Speed,
  effects: [Effect],
) {
  require passage.is_for(k, trip, brake, kmh, effects), 0.0 <= brake.stop_c_per_kmh2 <= 1e9
  claim passage.ceiling[k] <= 1002.0

  (reserve, allowed) = (brake.stop_heat(kmh), allowed_c(trip, brake, kmh))
  prove 0.0 <= reserve <= 1e14
  prove allowed <= 1000.0
  tail_is_allowed(allowed, effects, 0)
  prove allowed + reserve - allowance_c <= 1001.0
  prove tail_of(allowed, effects, 0).ceiling + reserve - allowance_c
    <= allowed + reserve - allowance_c
}

// The lane is at least as hot as an emergency stop would make the brake, at the same speed.
spec fn Heat.covers(self, brake: Brake, celsius: F64, kmh: Speed) -> Bool {
  -200.0 <= celsius
    and celsius + brake.stop_heat(kmh) <= F64(@celsius)
    and identical(@kmh2, F32(kmh * kmh))
}

proof fn drive_is_hot(
  run: Run,
  brakes: [Brake],
  moves: Moves,
  row: Size,
  k: Lane,
  heat: Heat,
  celsius: F64,
  kmh: Speed,
) {
  require brakes.size > 0, identical(run.brake, brake_in(brakes, row, k)), is_ordinary(run)
  require are_slopes_of(run.trip, run.stretch, moves.slopes)
  require moves.drive.drives(run.trip, brakes, moves.slopes, run.leg.kmh, run.leg.gear)
  require heat.covers(run.brake, celsius, kmh),
    identical(run.start_c, celsius + run.brake.slowing_heat(kmh, run.leg.kmh))

  spec grades = run.stretch.grades.size
  claim if heat.through(moves.drive, row, k) is some(after) {
    run.is_safe_until(grades) and after.covers(run.brake, run.moving_c(grades), run.leg.kmh)
  }

  if heat.through(moves.drive, row, k) is not none {
    passage = moves.drive.passages[row]
    pace = pace_of(run.trip, run.leg.kmh, run.trip.truck.gears[run.leg.gear])
    effects = effects_of(run.brake, moves.slopes, run.leg.kmh, pace)
    temperatures = range_list(0, grades + 1).map(done => run.moving_c(done))
    prove follows(temperatures, effects)
    ceiling_is_low(passage, k, run.trip, run.brake, run.leg.kmh, effects)
    entry_is_hot(heat.celsius, celsius, run.brake.stop_c_per_kmh2, kmh, run.leg.kmh)
    entry = passage.entry(k, heat.celsius, moves.drive.speedup(heat.kmh2))
    passage_is_hot(passage, k, run.trip, run.brake, run.leg.kmh, effects, temperatures, entry)
    prove every done in 0..=grades { run.has_room(temperatures[done], run.leg.kmh) }
    prove every done in 0..=grades { run.is_safe_until(done) }
  }
}

proof fn wait_is_hot(run: Run, brakes: [Brake], wait: Move, row: Size, k: Lane, heat: Heat) {
  require brakes.size > 0, identical(run.brake, brake_in(brakes, row, k)), is_ordinary(run)
  require run.leg.stop_minutes > 0, wait.waits(run.trip, brakes, run.leg.stop_minutes)
  require heat.covers(run.brake, run.moving_c(run.stretch.grades.size), run.leg.kmh)
  claim if heat.through(wait, row, k) is some(after) {
    run.has_room(run.pulled_in_c(), 0)
      and run.has_room(run.end_c(), 0)
      and after.covers(run.brake, run.end_c(), 0)
  }

  if heat.through(wait, row, k) is not none {
    passage = wait.passages[row]
    effects = [run.brake.parked(run.leg.stop_minutes)]
    temperatures = [run.pulled_in_c(), run.end_c()]
    prove passage.waits(run.trip, brakes, row, run.leg.stop_minutes)
    prove passage.is_for(k, run.trip, run.brake, 0, effects)
    prove run.brake.stop_heat(run.leg.kmh) >= 0.0 and run.brake.stop_heat(0) == 0.0
    prove run.pulled_in_c() >= -200.0
    prove follows(temperatures, effects)
    ceiling_is_low(passage, k, run.trip, run.brake, 0, effects)
    entry = passage.entry(k, heat.celsius, wait.speedup(heat.kmh2))
    prove wait.speedup(heat.kmh2) == 0.0
    prove entry == heat.celsius
    passage_is_hot(passage, k, run.trip, run.brake, 0, effects, temperatures, entry)
    prove run.has_room(temperatures[0], 0) and run.has_room(temperatures[1], 0)
  }
}

proof fn start_is_hot(brake: Brake) {
  require 0.0 <= brake.stop_c_per_kmh2 <= 1e9
  claim Heat { celsius: starting_heat(brake), kmh2: 0.0 }.covers(brake, brake.start_c, 0)
}

proof fn opening_is_hot(
  trip: Trip,
  brakes: [Brake],
  minutes: Minutes,
  wait: Move,
  row: Size,
  k: Lane,
) {
  require brakes.size > 0

  spec brake = brake_in(brakes, row, k)
  spec start = Heat { celsius: starting_heat(brake), kmh2: 0.0 }

  require minutes > 0, wait.waits(trip, brakes, minutes)
  require opens_ordinarily(brake, minutes)

  claim if start.through(wait, row, k) is some(after) {
    opens_safely(trip, brake, minutes) and after.covers(brake, set_off_c(brake, minutes), 0)
  }

  if start.through(wait, row, k) is not none {
    passage = wait.passages[row]
    effects = [brake.parked(minutes)]
    temperatures = [F64(brake.start_c), set_off_c(brake, minutes)]
    prove passage.waits(trip, brakes, row, minutes)
    prove passage.is_for(k, trip, brake, 0, effects)
    prove brake.stop_heat(0) == 0.0
    start_is_hot(brake)
    prove follows(temperatures, effects)
    ceiling_is_low(passage, k, trip, brake, 0, effects)
    entry = passage.entry(k, start.celsius, wait.speedup(start.kmh2))
    prove wait.speedup(start.kmh2) == 0.0
    prove entry == start.celsius
    passage_is_hot(passage, k, trip, brake, 0, effects, temperatures, entry)
    prove has_room(trip, brake, temperatures[0], 0) and has_room(trip, brake, temperatures[1], 0)
  }
}

proof fn lane_stays_hot(
  trip: Trip,
  brakes: [Brake],
  orders: Orders,
  opening_wait: Move,
  route: [Moves],
  row: Size,
  k: Lane,
  count: Int,
) {
  require brakes.size > 0,
    route.size == orders.legs.size,
    0 <= count <= orders.legs.size <= trip.ahead().size

  spec brake = brake_in(brakes, row, k)

  require if orders.opening > 0 { opening_wait.waits(trip, brakes, orders.opening) }
  require opens_ordinarily(brake, orders.opening)
  require every at, moves in route { moves.are_for(trip, brakes, at, orders.legs[at]) }
  require every at in 0..orders.legs.size { is_ordinary(run_of(trip, brake, orders, at)) }
  decreases count

  claim if lane_after(brake, orders, opening_wait, route, row, k, count) is some(heat) {
    is_safe_for(trip, brake, orders, count)
      and if count > 0 {
        run = run_of(trip, brake, orders, count - 1)
        heat.covers(brake, run.end_c(), run.end_kmh())
      } else if orders.legs.size > 0 {
        heat.covers(brake, set_off_c(brake, orders.opening), 0)
      } else {
        true
      }
  }

  if count == 0 and orders.opening > 0 {
    opening_is_hot(trip, brakes, orders.opening, opening_wait, row, k)
  }

  if count == 0 and orders.opening == 0 and orders.legs.size > 0 { start_is_hot(brake) }

  if count > 0 and lane_after(brake, orders, opening_wait, route, row, k, count - 1) is some(heat) {
    lane_stays_hot(trip, brakes, orders, opening_wait, route, row, k, count - 1)
    (run, moves) = (run_of(trip, brake, orders, count - 1), route[count - 1])
    if count == 1 {
      drive_is_hot(run, brakes, moves, row, k, heat, set_off_c(brake, orders.opening), 0)
    } else {
      before = run_of(trip, brake, orders, count - 2)
      drive_is_hot(run, brakes, moves, row, k, heat, before.end_c(), before.end_kmh())
    }

    if heat.through(moves.drive, row, k) is some(driven) {
      if run.leg.stop_minutes > 0 { wait_is_hot(run, brakes, moves.wait, row, k, driven) }
    }
  }
}
