import random
import ./plain
import ./plan { Leg, Orders, approve }
import ./route
import ./samples {
  as_measured, example_trip, expected_warning, from_a_pullout, hilly_trip, simple_trip, with_a_rest,
}
import ./search { Settings, search }
import ./truck { Celsius }

// By hand: each hill adds 58.57 degrees, and a stop 8.25. Three minutes parked keep 83.5% of the
// excess over 20. So the readings are 78.57, 86.82, 75.81 and 133.82, with 142.07 in an emergency.
test "the sheet for two hills and a stop" {
  legs = [Leg { kmh: 36, gear: 0, stop_minutes: 3 }, Leg { kmh: 36, gear: 0 }]
  plan = approve(simple_trip(), Orders { legs }) else panic("that's well under the limit")
  expect planning_sheet(plan, Effort { trials: 1234 }) == """
    Van: Two hills
    Load        10000 kg (only 10000)
    Route       0.2 km, 0 m up and 120 m down
    Start       air at 20 C, brakes at 20 C
    Limit       200 C, with over 0 C to spare after an emergency stop
    Conditions  normal

    Quickest tested plan: 0:03:20, 3 min of it in pullouts
    At km  Stretch                    km/h  Gear    Takes  Peak C  End C  Margin C
      0.0  first hill                   36  low   0:00:10      79     79       113
      0.1  STOP 3 min at the turnout              0:03:00      87     76       113
      0.1  second hill                  36  low   0:00:10     134    134        57

    {expected_warning}

    Thinnest margins
    At km  Stretch      Axle  Condition  Brakes C  Emergency C  Margin C
      0.2  second hill  only  normal          134          143        57
      0.1  first hill   only  normal           79           87       113

    Ran 1,234 trials, covering every combination of the tested speeds and stops.

    """
}

// By hand: three minutes keep 83.5% of the excess over 20. That takes 150.5 to 129.00, and the hill
// takes that to 186.48, with 194.73 in an emergency. Brakes at -30 warm to -21.76 instead.
test "an opening wait is the first row, and takes in the measurement" {
  (celsius, rows) = each(
    (
      150.5,
      [
        "0.1|STOP 3 min at the turnout|0:03:00|151|130|49",
        "0.1|second hill|36|low|0:00:10|187|187|5",
      ],
    ),
    (
      -30.0,
      [
        "0.1|STOP 3 min at the turnout|0:03:00|-21|-21|221",
        "0.1|second hill|36|low|0:00:10|38|38|154",
      ],
    ),
  )

  trip = Trip {
    ..simple_trip(),
    measured_c: [Celsius(celsius)],
    stay: Stay { stretch: 0, waited: 2 },
  }

  orders = Orders { opening: 3, legs: [Leg { kmh: 36, gear: 0 }] }
  plan = approve(trip, orders) else panic("that's under the limit")
  sheet = planning_sheet(plan, Effort {})
  cells = table_in(sheet, "Quickest tested plan: 0:03:10, 3 min of it")
  expect cells.map(row => row.join("|")) == rows.map(row => "{row}")
}

// The cells of each row of the table that's under this title.
fn table_in(sheet: Str, title: Str) -> List<List<Text>> {
  all = sheet.lines()
  below =
    all[(all.find_where(line => line.starts_with(title)) else panic("it has that title")) + 2..]
  below[..below.find_where(line => line.is_empty()) else below.size].map(line => {
    line.split_text("  ").filter(cell => not cell.is_blank()).map(cell => "{cell.trim()}")
  })
}

fn whole(number: F64) -> Text { "{number.to_int() else panic("it's a temperature")}" }

test "the schedule has the plan's legs, and the worst of the plain readings on each" (seed: u64) {
  trip = hilly_trip(seed)
  (:found(plan), effort) = search(trip, Settings { step: 10, width: 8 }) else return
  readings = plain.readings(trip, plan.orders)
  var expected = List<List<Text>>()
  for at, leg in plan.orders.legs {
    for is_stop in [false, true] {
      worst = plain.summary(trip, readings, at, is_stop) else continue
      margin = trip.truck.limit_c - worst.thinnest.reading.emergency_c
      order: List<Text> = if is_stop {
        ["STOP {leg.stop_minutes} min at pullout {at}"]
      } else {
        ["stretch {at}", "{leg.kmh}", trip.truck.gears[leg.gear].name]
      }

      expected.push(
        order + [whole(worst.peak_c.ceil()), whole(worst.end_c.ceil()), whole(margin.floor())]
      )
    }
  }

  // This leaves out the distance and the time.
  rows = table_in(planning_sheet(plan, effort), "Quickest tested plan")
  expect rows.map(row => row[1..row.size - 4] + row[row.size - 3..]) == expected
}

expect [clock(59_499), clock(59_500), clock(90_061_000)] == ["0:00:59", "0:01:00", "25:01:01"]

// Slowing down leaves the margin as it was, but rounding can make it thinner by the last bit.
test "where two stretches meet, the thinner of their margins is listed" {
  var trip = simple_trip(), close_calls = 0
  trip.route.stretches[1].min_kmh = 10
  trip.route.stretches[1].grades = [route.Grade { meters: 100, percent: 0.0 }]
  for first_kmh in 36..=50 {
    trip.route.stretches[0].max_kmh = first_kmh
    for kmh in 10..36 {
      legs = [Leg { kmh: first_kmh, gear: 0 }, Leg { kmh, gear: 0 }]
      [_, foot, head, _] =
        plain.readings(trip, Orders { legs })[0] else panic("each stretch has two readings")
      trip.truck.limit_c = foot.emergency_c + 20.0
      if head.emergency_c <= foot.emergency_c { continue }

      close_calls += 1
      sheet = planning_sheet(approve(trip, Orders { legs }) else panic("that has room"), Effort {})
      expect table_in(sheet, "Thinnest margins").map(row => copy row[6]) == ["19"]
    }
  }

  expect close_calls > 0
}

// This is why a sheet needs its warning. The legs are those of examples/sheet.txt.
test "the example's plan overheats if The switchbacks are taken slower in the same gear" {
  trip = example_trip()
  var legs = [(55, 3), (52, 2), (52, 2), (60, 3), (55, 3), (38, 1), (70, 3)].map(((kmh, gear)) => {
    Leg { kmh, gear }
  })

  legs[1].stop_minutes = 13
  expect approve(trip, Orders { legs }) is not none

  legs[5].kmh = 25
  hottest_c =
    plain.readings(trip, Orders { legs }).flatten().map(reading => reading.emergency_c).max()
  expect hottest_c?.ceil() == 262.0
}

// A hilly trip, planned in each of the ways that the options allow.
fn each_kind_of_trip(seed: u64) -> Trip {
  trip = hilly_trip(seed)
  each(trip, as_measured(trip, seed), from_a_pullout(trip, seed), with_a_rest(trip, seed))
}

test "every sheet has the warning about speeds after its schedule, and no refusal does" (
  seed: u64,
) {
  trip = each_kind_of_trip(seed)
  (outcome, effort) = search(trip, Settings { step: 10, width: 8 })
  match outcome {
    :found(plan) => {
      parts = planning_sheet(plan, effort).split_text("\n\n").map(part => "{part}")
      expect parts[1].starts_with("Quickest tested plan")
      expect parts[2] == expected_warning
      expect parts[3].starts_with("Thinnest margins")
    }
    :blocked(obstacle) => {
      expect not refusal(trip, obstacle, effort).contains("these very speeds")
    }
  }
}

// A trip from measured brakes, where each axle but one may have no grip in some conditions, or all.
fn trip_with_dead_brakes(seed: u64) -> Trip {
  var trip = from_a_pullout(hilly_trip(seed), seed), rng = random.new(seed)
  for axle in trip.truck.axles.map(axle => axle.name).filter(name => name != "drive 1") {
    chance = [0.0, 0.5, 1.0][rng.below(3)]
    for edit condition in trip.truck.conditions {
      if rng.chance(chance) { condition.grip_percent[axle] = 0.0 }
    }
  }

  trip
}

// The plan gives this axle some of the heat of an emergency stop, in some condition.
fn is_given_heat(plan: Plan, axle: Size) -> Bool {
  for brake, readings in plain.readings(plan.trip, plan.orders) {
    is_its_own = brake % plan.trip.truck.axles.size == axle
    if is_its_own and readings.any(each => each.emergency_c > each.brake_c) { return true }
  }

  false
}

test "a Check line says that the plan counts on a brake just when the plan gives it heat" {
  var counted_on = 0, left_out = 0, refused = 0
  for seed in 0..600 {
    trip = trip_with_dead_brakes(u64(seed))
    (outcome, effort) = search(trip, Settings { step: 10, width: 8 })
    printed = match outcome {
      :found(plan) => planning_sheet(plan, effort)
      :blocked(obstacle) => refusal(trip, obstacle, effort)
    }

    var expected = List<Text>()
    for axle in cold_axles(trip.measured_c else panic("it's measured"), trip.route.air_c) {
      var line = "Check       {trip.truck.axles[axle].name} is cold, and may not be braking"
      match outcome {
        :found(plan) if is_given_heat(plan, axle) => {
          line.add(". This plan counts on it, and may be unsafe")
          counted_on += 1
        }
        :found(_) => left_out += 1
        :blocked(:no_gear(_)) => continue  // This refusal has no heading.
        :blocked(_) => refused += 1
      }

      expected.push(line)
    }

    expect printed.lines().filter(line => line.starts_with("Check")).join("\n")
      == expected.join("\n")
  }

  expect counted_on >= 20 and left_out >= 20 and refused >= 20
}
