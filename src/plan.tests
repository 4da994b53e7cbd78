import random
import ./margins { summary_of }
import ./plain { Reading }
import ./samples { from_a_pullout, hilly_trip, is_close, simple_trip, uncooled_trip }
import ./trip { DriverRest, Stay }
import ./truck { Condition }

const straight_on = Leg { kmh: 36, gear: 0 }

fn stopping(minutes: Minutes) -> Leg { Leg { ..straight_on, stop_minutes: minutes } }

fn is_approved(trip: Trip) -> Bool {
  approve(trip, Orders { legs: [straight_on, straight_on] }) is not none
}

// Returns the plain version's readings, having checked that `drive` sums up just those.
fn readings_of(trip: Trip, legs: [Leg], opening: Minutes = 0) -> List<List<Reading>> {
  orders = Orders { opening, legs: copy legs }
  readings = plain.readings(trip, orders)
  waited = plain.opening_readings(trip, opening)
  all = List.filled_by(readings.size, at => if opening > 0 {
    waited[at] + readings[at]
  } else {
    readings[at]
  })

  traces = drive(trip, orders)
  expect traces.map(trace => trace.is_safe) == all.map(own => own.all(each => {
    trip.truck.limit_c - each.emergency_c > trip.truck.margin_c
      and each.brake_c < trip.truck.limit_c
  }))

  axles = trip.truck.axles.size
  expect traces.all(trace => (trace.opening is none) == (opening == 0))
  if opening > 0 {
    expect summary_of(traces, axles, 0, :opening) == plain.summary(trip, waited, 0, true)
  }

  for at, leg in legs {
    expect summary_of(traces, axles, at, :drive) == plain.summary(trip, readings, at, false)
    expect traces.all(trace => (trace.tallies[at].parked is none) == (leg.stop_minutes == 0))
    stop = if leg.stop_minutes > 0 { summary_of(traces, axles, at, :stop) } else { none }
    expect stop == plain.summary(trip, readings, at, true)
  }

  readings
}

test "a drive is summed up as its plain readings would be" (seed: u64) {
  trip = each(hilly_trip(seed), from_a_pullout(hilly_trip(seed), seed))
  var rng = random.new(seed)
  legs = trip.ahead().map(_ => {
    gear = rng.below(trip.truck.gears.size)
    kmh = rng.between(trip.truck.gears[gear].low_kmh, trip.truck.gears[gear].high_kmh)
    Leg { kmh, gear, stop_minutes: rng.below(3) }
  })

  _ = readings_of(trip, legs, if trip.stay is none { 0 } else { rng.below(3) })
}

test "heat is carried from one hill to the next, and pulling in adds to it" {
  trace = readings_of(uncooled_trip(200.0), [stopping(1), straight_on])[0]
  expect trace.map(reading => (reading.leg_number, reading.meters))
    == [(0, 0), (0, 100), (0, 100), (0, 100), (1, 100), (1, 200)]
  expect trace.map(reading => reading.brake_c.to_fixed(2))
    == ["20.00", "78.86", "87.11", "87.11", "87.11", "145.97"]
  expect trace.map(reading => reading.emergency_c.to_fixed(2))
    == ["28.25", "87.11", "87.11", "87.11", "95.36", "154.22"]
  expect trace.map(reading => reading.is_parked) == [false, false, true, true, false, false]
}

test "slowing for the next stretch warms the brakes" {
  trace = readings_of(uncooled_trip(200.0), [straight_on, Leg { kmh: 18, gear: 0 }])[0]
  expect is_close(trace[2].brake_c, 78.86 + 0.75 * 8.25)
}

test "a plan needs room for an emergency stop, and the margin on top" {
  expect is_approved(uncooled_trip(145.98))
  expect not is_approved(uncooled_trip(145.96))

  var trip = uncooled_trip(155.98)
  trip.truck.margin_c = 10.0
  expect is_approved(trip)
  trip.truck.margin_c = 10.02
  expect not is_approved(trip)
}

test "touching the limit isn't staying under it" {
  hottest = readings_of(uncooled_trip(200.0), [straight_on, straight_on])[0][3].emergency_c
  expect not is_approved(uncooled_trip(hottest))
}

test "one bad condition is enough to refuse a plan" {
  var trip = uncooled_trip(200.0)
  trip.truck.conditions.push(Condition { name: "worn", capacity_percent: 50.0 })
  expect not is_approved(trip)
}

test "brakes that start too hot are refused, though they'd cool" {
  var trip = simple_trip()
  trip.route.start_c = 195.0
  for edit stretch in trip.route.stretches {
    stretch.grades = [route.Grade { meters: 9000, percent: 0.0 }]
  }

  expect not is_approved(trip)
}

test "legs that the road, the gears or the pullouts don't allow are refused" {
  var trip = simple_trip()
  expect approve(trip, Orders { legs: [stopping(10), straight_on] })?.ms() == 620_000
  expect approve(trip, Orders { legs: [stopping(11), straight_on] }) is none
  expect approve(trip, Orders { legs: [straight_on, stopping(1)] }) is none
  expect approve(trip, Orders { legs: [straight_on, Leg { kmh: each(35, 37), gear: 0 }] }) is none
  expect approve(trip, Orders { legs: [straight_on, Leg { kmh: 36, gear: 1 }] }) is none
  expect approve(trip, Orders { legs: [straight_on] }) is none
  trip.truck.gears[0].high_kmh = 35
  expect not is_approved(trip)
}

fn at_the_turnout(celsius: truck.Celsius, waited: Minutes) -> Trip {
  Trip { ..simple_trip(), measured_c: [celsius], stay: Stay { stretch: 0, waited } }
}

test "an opening wait has to fit in what's left of the stay" {
  (waited, left) = each((0, 10), (4, 6), (10, 0), (1440, 0))
  trip = at_the_turnout(100.0, waited)
  expect approve(trip, Orders { opening: left, legs: [straight_on] })?.ms()
    == left * 60_000 + 10_000
  expect approve(trip, Orders { opening: left + 1, legs: [straight_on] }) is none
}

test "a plan opens with a wait only at a pullout" {
  trip = Trip { ..simple_trip(), measured_c: [20.0] }
  expect approve(trip, Orders { legs: [straight_on, straight_on] }) is not none
  expect approve(trip, Orders { opening: 1, legs: [straight_on, straight_on] }) is none
}

test "a measurement needs the margin too, though the wait would cool it" {
  expect approve(at_the_turnout(199.9, 0), Orders { opening: 10, legs: [straight_on] }) is not none
  expect approve(at_the_turnout(200.0, 0), Orders { opening: 10, legs: [straight_on] }) is none
}

// Three hills with a pullout after each of the first two, and a rest of six minutes at the second.
fn resting_trip() -> Trip {
  var trip = simple_trip()
  trip.truck.limit_c = 300.0
  trip.route.stretches.insert(0, trip.route.stretches[0])
  Trip { ..trip, rest: DriverRest { stretch: 1, minutes: 6 } }
}

test "a plan needs the whole rest, in one piece, at its own pullout" {
  (first, second, has_rest) =
    each((0, 6, true), (2, 10, true), (0, 0, false), (0, 5, false), (3, 3, false), (6, 0, false))
  plan = approve(resting_trip(), Orders { legs: [stopping(first), stopping(second), straight_on] })
  expect (plan is not none) == has_rest
}

test "minutes already spent at the rest's pullout count toward it" {
  (waited, owed) = each((0, 6), (5, 1), (6, 0), (1440, 0))
  trip = Trip { ..resting_trip(), measured_c: [100.0], stay: Stay { stretch: 1, waited } }
  expect approve(trip, Orders { opening: owed, legs: [straight_on] }) is not none
  if owed > 0 {
    expect approve(trip, Orders { opening: owed - 1, legs: [straight_on] }) is none
  }
}

test "minutes at an earlier pullout don't count toward the rest" {
  trip = Trip { ..resting_trip(), measured_c: [100.0], stay: Stay { stretch: 0, waited: 4 } }
  expect approve(trip, Orders { legs: [stopping(6), straight_on] }) is not none
  expect approve(trip, Orders { opening: 6, legs: [stopping(5), straight_on] }) is none
}

test "a rest doesn't stretch what its pullout allows" {
  trip = Trip { ..resting_trip(), rest: DriverRest { stretch: 1, minutes: 11 } }
  expect approve(trip, Orders { legs: [straight_on, stopping(each(10, 11)), straight_on] }) is none
  parked = Trip { ..trip, measured_c: [100.0], stay: Stay { stretch: 1, waited: 4 } }
  expect approve(parked, Orders { opening: each(6, 7), legs: [straight_on] }) is none
}
