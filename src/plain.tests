// The planner written plainly, one number at a time. The program has to give exactly its answers,
// down to the last bit, so the order of each sum here matters. It shares only types with the
// program.
import ./margins { Spot, Summary, ThinPlace }
import ./plan { Leg, Orders }
import ./route { Grade, Minutes, Stretch }
import ./search { Effort, Obstacle, Settings }
import ./tracing
import ./trip { Trip }
import ./truck { Gear, Kmh }

const allowance_c = 0.001

data Brake {
  start_c: F64,
  engine: F64,
  c_per_joule: F64,
  parked_rate: F64,
  extra_rate_per_kmh: F64,
  stop_c_per_kmh2: F64,
}

data Effect { keep: F64, gain: F64 }

fn drop(grade: Grade) -> F64 { -grade.percent / grade.percent.hypot(100.0) }

fn behind(trip: Trip) -> Int { (trip.stay?.stretch else -1) + 1 }

fn ahead(trip: Trip) -> [Stretch] { trip.route.stretches[behind(trip)..] }

fn mass(trip: Trip) -> F64 { F64(trip.truck.axles.sum(axle => axle.load_kg)) }

fn brakes(trip: Trip) -> List<Brake> {
  var steepest = 0.0
  for stretch in trip.route.stretches {
    for grade in stretch.grades { steepest = max(steepest, drop(grade)) }
  }

  downhill = 9.81 * steepest / trip.truck.emergency_m_per_s2
  stop_joules = 0.5 * mass(trip) * (1.05 + downhill) / (3.6 * 3.6)
  temps = trip.measured_c else List.filled(trip.truck.axles.size, trip.route.start_c)
  trip.truck.conditions.flat_map(state => List.filled_by(temps.size, axle => {
    own = trip.truck.axles[axle]
    var all_effort = 0.0
    for other in trip.truck.axles { all_effort += F64(other.load_kg) * state.grip(other) }
    share = F64(own.load_kg) * state.grip(own) / all_effort
    joules_per_c = own.capacity_kj_per_c * 1000.0 * state.capacity_percent / 100.0
    cooling = state.cooling_percent / 100.0 / joules_per_c
    Brake {
      start_c: temps[axle],
      engine: state.engine_percent / 100.0,
      c_per_joule: share / joules_per_c,
      parked_rate: own.parked_w_per_c * cooling,
      extra_rate_per_kmh: own.extra_w_per_c_per_kmh * cooling,
      stop_c_per_kmh2: stop_joules * share / joules_per_c,
    }
  }))
}

fn stop_heat(brake: Brake, kmh: Int) -> F64 { brake.stop_c_per_kmh2 * F64(kmh) * F64(kmh) }

fn settle(trip: Trip, seconds: F64, rate: F64, c_per_second: F64) -> Effect {
  decay = rate * seconds
  lost = -(-decay).expm1()
  still_there = if decay > 0.0 { lost / decay } else { 1.0 }
  Effect { keep: 1.0 - lost, gain: lost * trip.route.air_c + c_per_second * seconds * still_there }
}

fn watts(trip: Trip, brake: Brake, grade: Grade, kmh: Kmh, gear: Gear) -> F64 {
  speed = F64(kmh) / 3.6
  rolling = trip.truck.rolling_percent / 100.0
  pull = mass(trip) * 9.81 * (drop(grade) - rolling * (1.0 - drop(grade) * drop(grade)).sqrt())
  drag = 0.5 * 0.9 * trip.truck.drag_area_m2 * speed * speed
  along = F64(kmh - gear.low_kmh) / F64(gear.high_kmh - gear.low_kmh)
  engine_watts = 1000.0 * (gear.low_kw + along * (gear.high_kw - gear.low_kw))
  max((pull - drag) * speed - brake.engine * engine_watts, 0.0)
}

fn driving(trip: Trip, brake: Brake, grade: Grade, kmh: Kmh, gear: Gear) -> Effect {
  seconds = F64(grade.meters) / (F64(kmh) / 3.6)
  rate = brake.parked_rate + brake.extra_rate_per_kmh * F64(kmh)
  settle(trip, seconds, rate, watts(trip, brake, grade, kmh, gear) * brake.c_per_joule)
}

fn parked(trip: Trip, brake: Brake, minutes: Minutes) -> Effect {
  settle(trip, F64(minutes) * 60.0, brake.parked_rate, 0.0)
}

// The program sums its readings up as it goes. These are all kept, so each also says whether it was
// taken in a stop or an opening wait.
pub data Reading { leg_number: Size, meters: Int, is_parked: Bool, brake_c: F64, emergency_c: F64 }

fn spot_of(trip: Trip, brake: Size, taken: Reading) -> Spot {
  Reading { leg_number, meters, brake_c, emergency_c, .. } = taken
  Spot {
    condition: brake / trip.truck.axles.size,
    axle: brake % trip.truck.axles.size,
    reading: tracing.Reading { leg_number, meters, brake_c, emergency_c },
  }
}

// Each brake's readings at the two ends of an opening wait.
pub fn opening_readings(trip: Trip, minutes: Minutes) -> List<List<Reading>> {
  brakes(trip).map(brake => {
    temps: List<F64> = [brake.start_c, set_off_c(trip, brake, minutes)]
    temps.map(celsius => reading(brake, 0, start_meters(trip), celsius, 0))
  })
}

fn set_off_c(trip: Trip, brake: Brake, opening: Minutes) -> F64 {
  effect = parked(trip, brake, opening)
  effect.keep * brake.start_c + effect.gain
}

fn start_meters(trip: Trip) -> Int {
  trip.route.stretches[..behind(trip)].sum(stretch => stretch.grades.sum(grade => grade.meters))
}

// Takes a reading as each stretch begins, at the end of each grade, and at both ends of each stop.
// Returns them for each axle of the first condition, then of the second, and so on.
pub fn readings(trip: Trip, orders: Orders) -> List<List<Reading>> {
  brakes(trip).map(brake => {
    var trace = List<Reading>(), celsius = set_off_c(trip, brake, orders.opening)
    var kmh = 0, meters = start_meters(trip)
    for at, leg in orders.legs {
      if leg.kmh < kmh { celsius += stop_heat(brake, kmh) - stop_heat(brake, leg.kmh) }
      kmh = leg.kmh
      trace.push(reading(brake, at, meters, celsius, kmh))
      for grade in ahead(trip)[at].grades {
        effect = driving(trip, brake, grade, leg.kmh, trip.truck.gears[leg.gear])
        celsius = effect.keep * celsius + effect.gain
        meters += grade.meters
        trace.push(reading(brake, at, meters, celsius, kmh))
      }

      if leg.stop_minutes > 0 {
        celsius += stop_heat(brake, kmh)
        kmh = 0
        trace.push(reading(brake, at, meters, celsius, kmh))
        effect = parked(trip, brake, leg.stop_minutes)
        celsius = effect.keep * celsius + effect.gain
        trace.push(reading(brake, at, meters, celsius, kmh))
      }
    }

    trace
  })
}

fn reading(brake: Brake, leg_number: Size, meters: Int, celsius: F64, kmh: Int) -> Reading {
  emergency_c = celsius + stop_heat(brake, kmh)
  Reading { leg_number, meters, is_parked: kmh == 0, brake_c: celsius, emergency_c }
}

// The worst of the readings in one stretch, or in the stop at its end.
pub fn summary(trip: Trip, traces: [List<Reading>], leg_number: Size, is_parked: Bool) -> Summary? {
  var spots = List<Spot>(), ends = List<F64>()
  for brake, trace in traces {
    here = trace.filter(each => each.leg_number == leg_number and each.is_parked == is_parked)
    for each in here { spots.push(spot_of(trip, brake, each)) }
    ends.push((try here.last()).brake_c)
  }

  Summary {
    thinnest: try spots.min_by(spot => -spot.reading.emergency_c),
    peak_c: try spots.map(spot => spot.reading.brake_c).max(),
    end_c: try ends.max(),
  }
}

// Each stretch's thinnest place, listed once, with the thinnest reading on the road there. One
// that's thinner only by rounding changes just the margin. The thinnest come first.
pub fn thinnest_places(trip: Trip, traces: [List<Reading>]) -> List<ThinPlace> {
  var on_the_road = List<Spot>(), places = List<ThinPlace>()
  for brake, trace in traces {
    for each in trace {
      if not each.is_parked { on_the_road.push(spot_of(trip, brake, each)) }
    }
  }

  for at in 0..ahead(trip).size {
    var place = (summary(trip, traces, at, false) else panic("it's driven")).thinnest
    if places.any(other => other.spot.reading.meters == place.reading.meters) { continue }
    there = on_the_road.filter(spot => spot.reading.meters == place.reading.meters)
    thinnest = there.min_by(spot => -spot.reading.emergency_c) else panic("its own is there")
    if thinnest.reading.emergency_c > place.reading.emergency_c + 1e-9 { place = thinnest }
    places.push(ThinPlace { spot: place, emergency_c: thinnest.reading.emergency_c })
  }

  places.sorted_by(place => -place.emergency_c)
}

data Passage { stop_c_per_kmh2: F32, ceiling: F32, keep: F32, gain: F32 }

// A wait has no leg.
data Move { leg: Leg?, minutes: Minutes = 0, ms: Int, passages: List<Passage> }

fn passage(trip: Trip, brake: Brake, kmh: Int, effects: [Effect]) -> Passage {
  reserve = stop_heat(brake, kmh)
  allowed = trip.truck.limit_c - trip.truck.margin_c - reserve - allowance_c
  var ceiling = allowed, keep = 1.0, gain = 0.0
  for effect in reverse effects {
    start = if effect.keep > 0.0 {
      (ceiling - effect.gain) / effect.keep
    } else if effect.gain < ceiling {
      F64.infinity()
    } else {
      -F64.infinity()
    }

    (ceiling, keep, gain) = (min(allowed, start), keep * effect.keep, keep * effect.gain + gain)
  }

  Passage {
    stop_c_per_kmh2: F32(brake.stop_c_per_kmh2),
    ceiling: F32(ceiling + reserve - allowance_c),
    keep: F32(keep),
    gain: F32(keep * -reserve + gain + reserve + allowance_c),
  }
}

fn driving_moves(trip: Trip, all: [Brake], stretch: Stretch, step: Kmh) -> List<Move> {
  gears = trip.truck.gears
  slowest = gears
    .filter(gear => gear.high_kmh >= stretch.min_kmh)
    .map(gear => max(gear.low_kmh, stretch.min_kmh))
    .min()
  var moves = List<Move>()
  for kmh in stretch.min_kmh..=stretch.max_kmh {
    extras = gears.map(gear => gear.high_kmh) + [stretch.min_kmh, stretch.max_kmh]
    if kmh % step != 0 and not extras.has(kmh) and slowest != kmh { continue }

    // It's the tallest of the gears that leave the least work, on every grade and in every
    // condition.
    usable = List
      .filled_by(gears.size, at => at)
      .filter(at => gears[at].low_kmh <= kmh <= gears[at].high_kmh)
      .sorted_by(at => -gears[at].high_kmh)
    gear = usable.min_by(at => {
      all.flat_map(brake => stretch.grades.map(grade => watts(trip, brake, grade, kmh, gears[at])))
    }) else continue

    passages = all.map(brake => {
      effects = stretch.grades.map(grade => driving(trip, brake, grade, kmh, gears[gear]))
      passage(trip, brake, kmh, effects)
    })

    ms = (stretch.grades.sum(grade => grade.meters) * 3600).ceil_div(kmh)
    moves.push(Move { leg: Leg { kmh, gear }, ms, passages })
  }

  moves
}

fn waiting_moves(trip: Trip, all: [Brake], max_minutes: Minutes) -> List<Move> {
  List.filled_by(max_minutes, at => {
    passages = all.map(brake => passage(trip, brake, 0, [parked(trip, brake, at + 1)]))
    Move { leg: none, minutes: at + 1, ms: (at + 1) * 60_000, passages }
  })
}

// An unfinished plan. It has a gauge for each brake, and last, one for whichever is hottest.
data Draft { opening: Minutes = 0, legs: List<Leg>, ms: Int, kmh: Int, gauges: List<F32> }

fn gauges_after(draft: Draft, move: Move) -> List<F32>? {
  kmh = move.leg?.kmh else 0
  speedup = F32(max(kmh * kmh - draft.kmh * draft.kmh, 0))
  var gauges = List<F32>(), hottest = -F32.infinity()
  for brake, through in move.passages {
    entry = draft.gauges[brake] + through.stop_c_per_kmh2 * speedup
    if entry >= through.ceiling { return none }
    gauges.push(through.keep * entry + through.gain)
    hottest = max(hottest, gauges[brake])
  }

  gauges.push(hottest)
  gauges
}

// Says which of the plans to keep, given their gauges. They come quickest first.
pub fn shortlist(plans: [List<F32>], width: Int) -> List<Size> {
  if plans.size <= width { return List.filled_by(plans.size, at => at) }

  var lows = copy plans[0], highs = copy plans[0]
  for heats in plans {
    for gauge, heat in heats {
      (lows[gauge], highs[gauge]) = (min(lows[gauge], heat), max(highs[gauge], heat))
    }
  }

  var kept = List<Size>(), bars = List.filled(lows.size, F32.infinity())
  for at, heats in plans {
    var is_under = false
    for gauge, heat in heats { is_under = is_under or heat < bars[gauge] }
    if not is_under { continue }

    kept.push(at)
    for gauge, heat in heats {
      step = (highs[gauge] - lows[gauge]) / F32(width)
      floor = lows[gauge].nextafter(F32.infinity())
      bars[gauge] = min(bars[gauge], min(heat, max(heat - step, floor)))
    }
  }

  kept
}

fn try_moves(
  trip: Trip,
  drafts: [Draft],
  moves: [Move],
  width: Int,
  edit effort: Effort,
) -> List<Draft> {
  effort.trials += drafts.size * moves.size * trip.truck.conditions.size
  var next = List<Draft>()
  for move in moves {
    var passed = List<Size>(), heats = List<List<F32>>()
    for at, draft in drafts {
      heats.push(gauges_after(draft, move) else continue)
      passed.push(at)
    }

    kept = shortlist(heats, width)
    if kept.size < passed.size { effort.is_exhaustive = false }
    for at in kept {
      draft = drafts[passed[at]]
      var legs = copy draft.legs, opening = draft.opening
      if move.leg is some(leg) { legs.push(leg) }
      if edit legs.last() is some(last) {
        last.stop_minutes = move.minutes
      } else {
        opening = move.minutes
      }

      next.push(Draft {
        opening,
        legs,
        ms: draft.ms + move.ms,
        kmh: move.leg?.kmh else 0,
        gauges: heats[at],
      })
    }
  }

  next
}

// The plans that leave a pullout having spent at least this many minutes there, quickest first.
fn after_waits(
  trip: Trip,
  drafts: [Draft],
  waits: [Move],
  least: Int,
  width: Int,
  edit effort: Effort,
) -> List<Draft> {
  waited = try_moves(trip, drafts, waits.filter(wait => wait.minutes >= least), width, edit effort)
  (if least == 0 { drafts + waited } else { waited }).sorted_by(draft => draft.ms)
}

pub type Outcome = found(Orders) | blocked(Obstacle)

pub fn search(trip: Trip, settings: Settings) -> (Outcome, Effort) {
  temps = trip.measured_c else []
  for axle, celsius in temps {
    if celsius >= trip.truck.limit_c - trip.truck.margin_c and temps.max() == celsius {
      return (:blocked(:measured_hot(axle)), Effort {})
    }
  }

  // What's still to be had of any rest.
  var owed = 0
  if trip.rest is some(rest) and trip.route.stretches[rest.stretch].pullout is some(pullout) {
    waited = if trip.stay is some(stay) and stay.stretch == rest.stretch { stay.waited } else { 0 }
    owed = max(rest.minutes - waited, 0)
    if owed > 0 and rest.minutes > pullout.max_minutes {
      return (:blocked(:rest_too_long), Effort {})
    }
  }

  all = brakes(trip)
  heats = all.map(brake => F32(brake.start_c + allowance_c))
  gauges = heats + [heats.max() else panic("there's a brake")]
  var drafts: List<Draft> = [Draft { legs: [], ms: 0, kmh: 0, gauges }], effort = Effort {}
  if trip.stay is some(stay) and trip.route.stretches[stay.stretch].pullout is some(pullout) {
    waits = waiting_moves(trip, all, max(pullout.max_minutes - stay.waited, 0))
    least = if trip.rest?.stretch == stay.stretch { owed } else { 0 }
    drafts = after_waits(trip, drafts, waits, least, settings.width, edit effort)
    if drafts.is_empty() { return (:blocked(:hot_rest), effort) }
  }

  for at, stretch in ahead(trip) {
    moves = driving_moves(trip, all, stretch, settings.step)
    if moves.is_empty() { return (:blocked(:no_gear(at)), effort) }
    next = try_moves(trip, drafts, moves, settings.width, edit effort)
    if next.is_empty() {
      return (:blocked(:too_hot(near_miss(trip, all, at, drafts, moves))), effort)
    }

    drafts = next.sorted_by(draft => draft.ms)
    if stretch.pullout is some(pullout) and at + 1 < ahead(trip).size {
      waits = waiting_moves(trip, all, pullout.max_minutes)
      least = if trip.rest?.stretch == behind(trip) + at { owed } else { 0 }
      drafts = after_waits(trip, drafts, waits, least, settings.width, edit effort)
      if drafts.is_empty() { return (:blocked(:hot_rest), effort) }
    }
  }

  best = drafts.min_by(draft => (draft.ms, draft.gauges[all.size])) else panic("there's a plan")
  (:found(Orders { opening: best.opening, legs: best.legs }), effort)
}

// Drives every plan through the stretch by every move, and sums up the attempt that stays coolest.
fn near_miss(trip: Trip, all: [Brake], at: Size, drafts: [Draft], moves: [Move]) -> Spot {
  attempts = moves.flat_map(move => {
    leg = move.leg else panic("only driving can block a route")
    effects = all.map(brake => ahead(trip)[at].grades.map(grade => {
      driving(trip, brake, grade, leg.kmh, trip.truck.gears[leg.gear])
    }))

    drafts.map(draft => {
      var peak = -F64.infinity()
      slower = min(draft.kmh, leg.kmh)
      for number, brake in all {
        var celsius = F64(draft.gauges[number]) - brake.stop_c_per_kmh2 * F64(slower * slower)
        peak = max(peak, celsius + stop_heat(brake, leg.kmh))
        for effect in effects[number] {
          celsius = effect.keep * celsius + effect.gain
          peak = max(peak, celsius + stop_heat(brake, leg.kmh))
        }
      }

      (peak, Orders { opening: draft.opening, legs: draft.legs + [leg] })
    })
  })

  (_, orders) = attempts.min_by(attempt => attempt.0) else panic("some move was tried")
  (summary(trip, readings(trip, orders), at, false) else panic("each leg has readings")).thinnest
}
