import ./physics { brakes_of }
import ./route { Grade, Pullout }
import ./samples { driving_moves, waiting_moves, example_trip, simple_trip }

fn actions(trip: Trip, stretch: Stretch, step: Kmh) -> List<Action> {
  driving_moves(trip, brakes_of(trip), stretch, step).map(move => move.action)
}

fn slope(percent: F64, min_kmh: Kmh, max_kmh: Kmh) -> Stretch {
  Stretch { name: "slope", min_kmh, max_kmh, grades: [Grade { meters: 3000, percent }] }
}

test "a descent is tried in the gear that brakes hardest" {
  expect actions(example_trip(), slope(-7.0, 43, 63), 10)
    == [:drive(43, 2), :drive(50, 2), :drive(52, 2), :drive(60, 3), :drive(63, 3)]
}

test "so is a descent whose heat is long gone by the end of the stretch" {
  var stretch = slope(-6.0, 65, 65)
  stretch.grades.insert(0, Grade { meters: 20_000, percent: 0.0 })
  stretch.grades.push(Grade { meters: 300_000, percent: 0.0 })
  expect actions(example_trip(), stretch, 5) == [:drive(65, 3)]
}

test "a climb is tried in the tallest gear" {
  expect actions(example_trip(), slope(4.0, 43, 63), 10)
    == [:drive(43, 2), :drive(50, 3), :drive(52, 3), :drive(60, 3), :drive(63, 4)]
}

test "a speed that no gear reaches isn't tried" {
  expect actions(example_trip(), slope(0.0, 1, 20), 5) == [:drive(18, 0), :drive(20, 0)]
  expect actions(example_trip(), slope(0.0, 121, 130), 5) == []
}

test "only the slowest gear that suits a stretch is tried at its lowest speed" {
  gears = [(46, 70), (18, 28), (33, 52)].map(((low_kmh, high_kmh)) => {
    Gear { name: "gear", low_kmh, high_kmh, low_kw: 0.0, high_kw: 0.0 }
  })

  expect tested_speeds(slope(0.0, 1, 60), gears, 300) == [18, 28, 52, 60]
  expect tested_speeds(slope(0.0, 28, 60), gears, 300) == [28, 52, 60]
  expect tested_speeds(slope(0.0, 29, 60), gears, 300) == [33, 52, 60]
  expect tested_speeds(slope(0.0, 29, 33), gears, 11) == [33]
  expect tested_speeds(slope(0.0, 29, 32), gears, 1) == []
}

test "a pullout offers each whole minute" {
  trip = simple_trip()
  moves = waiting_moves(trip, brakes_of(trip), Pullout { name: "turnout", max_minutes: 3 })
  expect moves.map(move => (move.action, move.ms))
    == [(:wait(1), 60_000), (:wait(2), 120_000), (:wait(3), 180_000)]
}

test "the ceiling remembers a hot spot in the middle of a stretch" {
  var trip = simple_trip()
  edit stretch = trip.route.stretches[0]
  stretch.grades.push(Grade { meters: 10_000_000, percent: 0.0 })
  through = driving_moves(trip, brakes_of(trip), trip.route.stretches[0], 5)[0].passages[0]

  // The hill takes 10 s, and adds 58.57 degrees. The flat then cools the brakes to the air's 20.
  expect through.ceiling[0].to_fixed(1) == "142.6"
  expect through.keep[0] == 0.0
  expect through.gain[0].to_fixed(2) == "28.25"
}
