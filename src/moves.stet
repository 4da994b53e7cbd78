// The choices at each step of the route, boiled down for the lanes. However many grades a stretch
// has, driving it one way comes to one test and one multiply-add for each brake.
//
// Here a brake's *heat* is the temperature that an emergency stop would bring it to. Slowing down
// or pulling in only spends the room that was kept for that stop, so neither changes it.
import ./physics { Brake, Effect, Trip }
import ./plan { driving_ms, waiting_ms }
import ./route { Minutes, Pullout, Stretch }
import ./truck { Gear, Kmh }

// The lanes work in F32, which rounds a move by less than 0.0005 degrees at up to 1,000. Erring
// this much on the hot side means that whatever passes in a lane will be approved.
pub const allowance_c = 0.001

pub type Action = drive(kmh: Kmh, gear: Size) | wait(minutes: Minutes)

// What a move does to one brake. It gets through only if it enters with less heat than `ceiling`.
pub data Passage { stop_c_per_kmh2: F32, ceiling: F32, keep: F32, gain: F32 }

pub data Move { action: Action, ms: Int, passages: List<Passage> }

pub fn Move.kmh(self) -> Int {
  if @action is :drive(kmh, _) { kmh } else { 0 }
}

// Returns a move for each speed that's to be tested, slowest first, in the best gear for it.
pub fn driving_moves(trip: Trip, brakes: [Brake], stretch: Stretch, step: Kmh) -> List<Move> {
  gears = trip.truck.gears
  tallest_first = List.filled_by(gears.size, at => at).sorted_by(at => -gears[at].high_kmh)

  slopes = trip.slopes(stretch)
  var moves = List<Move>()
  for speed in stretch.min_kmh..=stretch.max_kmh {
    kmh = Kmh(speed)
    if not is_tested(kmh, stretch, gears, step) { continue }

    // Gears take the same time, so a lower one is chosen only where it spares the brakes.
    var best: Move? = none
    for gear in tallest_first {
      if not (gears[gear].low_kmh <= kmh <= gears[gear].high_kmh) { continue }
      pace = trip.pace(kmh, gears[gear])
      passages = brakes.map(brake => {
        effects = slopes.map(slope => brake.driving(slope, pace, brake.cooling(kmh, slope.meters)))
        passage(trip, brake, kmh, effects)
      })

      if best is some(taller) and is_as_cool(taller.passages, passages) { continue }
      best = Move { action: :drive(kmh, gear), ms: driving_ms(stretch, kmh), passages }
    }

    if take best is some(move) { moves.push(move) }
  }

  moves
}

// Besides the round numbers, the best speeds are often a stretch's own limits, or the top of a
// gear, where the engine brakes hardest.
fn is_tested(kmh: Kmh, stretch: Stretch, gears: [Gear], step: Kmh) -> Bool {
  kmh % step == 0
    or kmh == stretch.min_kmh
    or kmh == stretch.max_kmh
    or gears.any(gear => gear.high_kmh == kmh)
}

// Returns a move for each whole number of minutes that the pullout allows.
pub fn waiting_moves(trip: Trip, brakes: [Brake], pullout: Pullout) -> List<Move> {
  List.filled_by(pullout.max_minutes, at => {
    minutes = Minutes(at + 1)
    Move {
      action: :wait(minutes),
      ms: waiting_ms(minutes),
      passages: brakes.map(brake => passage(trip, brake, 0, [brake.parked(minutes)])),
    }
  })
}

// Joins the effects into one, working back from the last to find the ceiling.
fn passage(trip: Trip, brake: Brake, kmh: Int, effects: [Effect]) -> Passage {
  reserve = brake.stop_heat(kmh)
  allowed = trip.truck.limit_c - trip.truck.margin_c - reserve - allowance_c
  var ceiling = allowed, whole = Effect { keep: 1.0, gain: 0.0 }
  for effect in reverse effects {
    ceiling = min(allowed, hottest_start(effect, ceiling))
    whole = Effect { keep: whole.keep * effect.keep, gain: whole.on(effect.gain) }
  }

  Passage {
    stop_c_per_kmh2: F32(brake.stop_c_per_kmh2),
    ceiling: F32(ceiling + reserve - allowance_c),
    keep: F32(whole.keep),
    gain: F32(whole.on(-reserve) + reserve + allowance_c),
  }
}

// The temperature from which the effect would just reach `end`.
fn hottest_start(effect: Effect, end: F64) -> F64 {
  if effect.keep > 0.0 { return (end - effect.gain) / effect.keep }
  if effect.gain < end { F64.infinity() } else { -F64.infinity() }
}

fn is_as_cool(these: [Passage], those: [Passage]) -> Bool {
  require these.size == those.size

  for at, this in these {
    if this.gain > those[at].gain or this.ceiling < those[at].ceiling { return false }
  }

  true
}
