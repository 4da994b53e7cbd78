// Looks for the quickest plan, a stretch at a time. Every plan so far tries every move, and a
// shortlist of the results goes on to the next.
import parallel
import ./convoy { Convoy, Pick }
import ./margins { Spot, summaries }
import ./moves { Action, Move, driving_move, tested_speeds, waiting_move }
import ./physics { Brake, Trip }
import ./plan { Leg, Plan, Trace, approve, drive }
import ./route { Minutes }
import ./shortlist { Width, shortlist }
import ./truck { Kmh }

pub data Settings { step: Kmh, width: Width }

// `lanes` counts each time that one plan tried one move in one condition.
pub data Effort { lanes: Int = 0, is_exhaustive: Bool = true }

pub type Outcome = found(Plan) | blocked(Obstacle)

// Why no plan got through a stretch. The spot is where a cautious attempt at it was hottest.
pub type Obstacle = no_gear(stretch: Size) | too_hot(Spot)

// How each plan in the convoy came from one in the convoy before.
data Step { actions: List<Action>, picks: List<Pick> }

type Search { convoy: Convoy, steps: List<Step>, effort: Effort, width: Width, conditions: Size }

pub fn search(trip: Trip, settings: Settings) -> (Outcome, Effort) {
  claim if result.0 is :found(plan) { identical(plan.trip, trip) }

  brakes = trip.brakes()
  var state = Search {
    convoy: convoy.at_rest(brakes.size, trip.route.start_c),
    steps: [],
    effort: Effort {},
    width: settings.width,
    conditions: trip.truck.conditions.size,
  }

  for at, stretch in trip.route.stretches {
    slopes = trip.slopes(stretch)
    speeds = tested_speeds(stretch, trip.truck.gears, settings.step)
    moves = parallel.map(speeds, kmh => driving_move(trip, brakes, stretch, slopes, kmh))
    if moves.is_empty() { return (:blocked(:no_gear(at)), state.effort) }
    if not state.drive(moves) {
      return (:blocked(:too_hot(state.near_miss(trip, brakes, moves))), state.effort)
    }

    // There's nothing to cool down for at the end of the route.
    if stretch.pullout is some(pullout) and at + 1 < trip.route.stretches.size {
      state.offer_stop(
        List.filled_by(pullout.max_minutes, less => waiting_move(trip, brakes, less + 1))
      )
    }
  }

  plan = approve(trip, state.legs_of(state.convoy.quickest()))
    else panic("the lanes err on the hot side, so their plan is approved")
  (:found(plan), state.effort)
}

// Returns false if no plan gets through.
fn Search.drive(edit self, moves: [Move]) -> Bool {
  picks = @try_moves(moves)
  if picks.is_empty() { return false }
  @advance(moves, picks)
  true
}

fn Search.offer_stop(edit self, moves: [Move]) {
  driving_past = List.filled_by(@convoy.ms.size, plan => Pick { plan: u32(plan), move: none })
  @advance(moves, driving_past + @try_moves(moves))
}

// Each move has a shortlist of its own, since heats at different speeds can't be compared.
fn Search.try_moves(edit self, moves: [Move]) -> List<Pick> {
  lists = parallel.map(moves, move => shortlist(@convoy.try_move(move), @width))
  @effort.lanes += @convoy.ms.size * moves.size * @conditions

  var picks = List<Pick>()
  for move, list in lists {
    if not list.is_complete { @effort.is_exhaustive = false }
    for plan in list.plans { picks.push(Pick { plan: u32(plan), move: u16(move) }) }
  }

  picks
}

fn Search.advance(edit self, moves: [Move], take picks: List<Pick>) {
  @convoy = @convoy.advance(moves, edit picks)
  @steps.push(Step { actions: moves.map(move => move.action), picks })
}

// Drives the coolest plan so far through each move, and returns the thinnest place on the best.
fn Search.near_miss(self, trip: Trip, brakes: [Brake], moves: [Move]) -> Spot {
  legs = @legs_of(@convoy.coolest())
  so_far = drive(trip, legs)
  slopes = trip.slopes(trip.route.stretches[legs.size])
  spots = parallel.map(moves, move => {
    :drive(kmh, gear) = move.action else panic("only driving can block a route")
    var traces = so_far.map(trace => Trace { state: trace.state })
    for at, edit trace in traces {
      trace.follow(trip, brakes[at], legs.size, slopes, Leg { kmh, gear })
    }

    driven = summaries(traces, trip.truck.axles.size, false)
    (driven.get(legs.size) else panic("each leg has readings")).thinnest
  })

  spots.min_by(spot => spot.reading.emergency_c) else panic("some move was tried")
}

// Follows one plan of the convoy back to the start.
fn Search.legs_of(self, plan: Size) -> List<Leg> {
  var legs = List<Leg>(), at = plan, stop_minutes: Minutes = 0
  for step in reverse @steps {
    pick = step.picks[at]
    at = pick.plan
    match step.actions[pick.move else continue] {
      :wait(minutes) => stop_minutes = minutes
      :drive(kmh, gear) => {
        legs.push(Leg { kmh, gear, stop_minutes })
        stop_minutes = 0
      }
    }
  }

  legs.reverse()
  legs
}
