// Looks for the quickest plan, a stretch at a time. Every plan so far tries every move, and a
// shortlist of the results goes on to the next.
import parallel
import ./convoy { Convoy, Pick }
import ./margins { Spot, summaries }
import ./moves { Action, Move, driving_moves, waiting_moves }
import ./physics { Trip }
import ./plan { Leg, Plan, approve, drive }
import ./route { Minutes }
import ./shortlist { Shortlist, Trial, Width, shortlist }
import ./truck { Kmh }

pub data Settings { step: Kmh, width: Width }

// `lanes` counts each time that one plan tried one move in one condition.
pub data Effort { lanes: Int = 0, is_exhaustive: Bool = true }

pub type Outcome = found(Plan) | blocked(Obstacle)

// Why no plan got through a stretch. The spot is where a cautious attempt at it was hottest.
pub type Obstacle = no_gear(stretch: Size) | too_hot(Spot)

// How each plan in the convoy came from one in the convoy before.
data Step { actions: List<Action>, picks: List<Pick> }

type Search { convoy: Convoy, steps: List<Step>, effort: Effort, width: Width, conditions: Size }

pub fn search(trip: Trip, settings: Settings) -> (Outcome, Effort) {
  claim if result.0 is :found(plan) { identical(plan.trip, trip) }

  brakes = trip.brakes()
  var state = Search {
    convoy: convoy.at_rest(brakes.size, trip.route.start_c),
    steps: [],
    effort: Effort {},
    width: settings.width,
    conditions: trip.truck.conditions.size,
  }

  for at, stretch in trip.route.stretches {
    moves = driving_moves(trip, brakes, stretch, settings.step)
    if moves.is_empty() { return (:blocked(:no_gear(at)), state.effort) }
    if not state.drive(moves) {
      return (:blocked(:too_hot(state.near_miss(trip, moves))), state.effort)
    }

    // There's nothing to cool down for at the end of the route.
    if stretch.pullout is some(pullout) and at + 1 < trip.route.stretches.size {
      state.offer_stop(waiting_moves(trip, brakes, pullout))
    }
  }

  plan = approve(trip, state.legs_of(state.convoy.quickest()))
    else panic("the lanes err on the hot side, so their plan is approved")
  (:found(plan), state.effort)
}

// Returns false if no plan gets through. Each speed has a shortlist of its own, since heats at
// different speeds can't be compared.
fn Search.drive(edit self, moves: [Move]) -> Bool {
  lists = parallel.map(moves, move => shortlist(@convoy.ms, [@trial(move)], @width))
  var picks = List<Pick>()
  for move, list in lists {
    for entry in list.entries { picks.push(Pick { plan: u32(entry.plan), move: u16(move) }) }
  }

  @count(moves, lists)
  if picks.is_empty() { return false }
  @advance(moves, picks)
  true
}

// Every plan may drive past. Those that stop are all at rest, so they share one shortlist.
fn Search.offer_stop(edit self, moves: [Move]) {
  list = shortlist(@convoy.ms, parallel.map(moves, move => @trial(move)), @width)
  var picks = List.filled_by(@convoy.ms.size, plan => Pick { plan: u32(plan), move: none })
  for entry in list.entries {
    picks.push(Pick { plan: u32(entry.plan), move: u16(entry.trial) })
  }

  @count(moves, [list])
  @advance(moves, picks)
}

fn Search.trial(self, move: Move) -> Trial { Trial { ms: move.ms, heats: @convoy.try_move(move) } }

fn Search.count(edit self, moves: [Move], lists: [Shortlist]) {
  @effort.lanes += @convoy.ms.size * moves.size * @conditions
  if not lists.all(list => list.is_complete) { @effort.is_exhaustive = false }
}

fn Search.advance(edit self, moves: [Move], take picks: List<Pick>) {
  @convoy = @convoy.advance(moves, picks)
  @steps.push(Step { actions: moves.map(move => move.action), picks })
}

// Drives the coolest plan so far through each move, and returns the thinnest place on the best.
fn Search.near_miss(self, trip: Trip, moves: [Move]) -> Spot {
  legs = @legs_of(@convoy.coolest())
  spots = parallel.map(moves, move => {
    :drive(kmh, gear) = move.action else panic("only driving can block a route")
    driven = summaries(drive(trip, legs + [Leg { kmh, gear }]), false)
    (driven.get(legs.size) else panic("each leg has readings")).thinnest
  })

  spots.min_by(spot => spot.reading.emergency_c) else panic("some move was tried")
}

// Follows one plan of the convoy back to the start.
fn Search.legs_of(self, plan: Size) -> List<Leg> {
  var legs = List<Leg>(), at = plan, stop_minutes: Minutes = 0
  for step in reverse @steps {
    pick = step.picks[at]
    at = pick.plan
    match step.actions[pick.move else continue] {
      :wait(minutes) => stop_minutes = minutes
      :drive(kmh, gear) => {
        legs.push(Leg { kmh, gear, stop_minutes })
        stop_minutes = 0
      }
    }
  }

  legs.reverse()
  legs
}
