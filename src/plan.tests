import random
import ./margins
import ./plain
import ./samples { hilly_trip, is_close, simple_trip }
import ./tracing { Reading }
import ./truck { Condition }

const straight_on = Leg { kmh: 36, gear: 0 }

fn stopping(minutes: Minutes) -> Leg { Leg { ..straight_on, stop_minutes: minutes } }

// The two hills add 58.86 degrees each, and a stop adds 8.25.
fn uncooled_trip(limit_c: truck.Celsius) -> Trip {
  var trip = simple_trip()
  trip.truck.conditions[0].cooling_percent = 0.0
  trip.truck.limit_c = limit_c
  trip
}

fn is_approved(trip: Trip) -> Bool { approve(trip, [straight_on, straight_on]) is not none }

// Returns the plain version's readings, having checked that `drive` sums up just those.
fn readings_of(trip: Trip, legs: [Leg]) -> List<List<Reading>> {
  readings = plain.readings(trip, legs)
  traces = drive(trip, legs)
  expect traces.map(trace => trace.is_safe) == readings.map(own => own.all(each => {
    trip.truck.limit_c - each.emergency_c > trip.truck.margin_c
      and each.brake_c < trip.truck.limit_c
  }))

  axles = trip.truck.axles.size
  for at, leg in legs {
    expect margins.driven(traces, axles, at) == plain.summary(trip, readings, at, false)
    expect traces.all(trace => (trace.tallies[at].parked is none) == (leg.stop_minutes == 0))
    stop = if leg.stop_minutes > 0 { margins.parked(traces, axles, at) } else { none }
    expect stop == plain.summary(trip, readings, at, true)
  }

  readings
}

test "a drive is summed up as its plain readings would be" (seed: u64) {
  trip = hilly_trip(seed)
  var rng = random.new(seed)
  legs = trip.route.stretches.map(_ => {
    gear = rng.below(trip.truck.gears.size)
    kmh = rng.between(trip.truck.gears[gear].low_kmh, trip.truck.gears[gear].high_kmh)
    Leg { kmh, gear, stop_minutes: rng.below(3) }
  })

  _ = readings_of(trip, legs)
}

test "heat is carried from one hill to the next, and pulling in adds to it" {
  trace = readings_of(uncooled_trip(200.0), [stopping(1), straight_on])[0]
  expect trace.map(reading => (reading.stretch, reading.meters))
    == [(0, 0), (0, 100), (0, 100), (0, 100), (1, 100), (1, 200)]
  expect trace.map(reading => reading.brake_c.to_fixed(2))
    == ["20.00", "78.86", "87.11", "87.11", "87.11", "145.97"]
  expect trace.map(reading => reading.emergency_c.to_fixed(2))
    == ["28.25", "87.11", "87.11", "87.11", "95.36", "154.22"]
  expect trace.map(reading => reading.is_parked) == [false, false, true, true, false, false]
}

test "slowing for the next stretch warms the brakes" {
  trace = readings_of(uncooled_trip(200.0), [straight_on, Leg { kmh: 18, gear: 0 }])[0]
  expect is_close(trace[2].brake_c, 78.86 + 0.75 * 8.25)
}

test "a plan needs room for an emergency stop, and the margin on top" {
  expect is_approved(uncooled_trip(145.98))
  expect not is_approved(uncooled_trip(145.96))

  var trip = uncooled_trip(155.98)
  trip.truck.margin_c = 10.0
  expect is_approved(trip)
  trip.truck.margin_c = 10.02
  expect not is_approved(trip)
}

test "touching the limit isn't staying under it" {
  hottest = readings_of(uncooled_trip(200.0), [straight_on, straight_on])[0][3].emergency_c
  expect not is_approved(uncooled_trip(hottest))
}

test "one bad condition is enough to refuse a plan" {
  var trip = uncooled_trip(200.0)
  trip.truck.conditions.push(Condition { name: "worn", capacity_percent: 50.0 })
  expect not is_approved(trip)
}

test "brakes that start too hot are refused, though they'd cool" {
  var trip = simple_trip()
  trip.route.start_c = 195.0
  for edit stretch in trip.route.stretches {
    stretch.grades = [route.Grade { meters: 9000, percent: 0.0 }]
  }

  expect not is_approved(trip)
}

test "legs that the road, the gears or the pullouts don't allow are refused" {
  var trip = simple_trip()
  expect approve(trip, [stopping(10), straight_on])?.ms() == 620_000
  expect approve(trip, [stopping(11), straight_on]) is none
  expect approve(trip, [straight_on, stopping(1)]) is none
  expect approve(trip, [straight_on, Leg { kmh: each(35, 37), gear: 0 }]) is none
  expect approve(trip, [straight_on, Leg { kmh: 36, gear: 1 }]) is none
  expect approve(trip, [straight_on]) is none
  trip.truck.gears[0].high_kmh = 35
  expect not is_approved(trip)
}
