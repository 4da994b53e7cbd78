// A slow model of the whole job, which shares no code with the program. It follows the truck in
// small steps of time, and finds the quickest plan by trying them all.
import random
import ./plan { Leg }
import ./route { Grade, Pullout, Route, Stretch }
import ./trip { Trip }
import ./truck { Axle, Condition, Gear, Truck }

fn angle(grade: Grade) -> F64 { (-grade.percent / 100.0).atan() }

// The stretches after the pullout that the truck is in, or else all of them.
fn ahead(trip: Trip) -> [Stretch] { trip.route.stretches[(trip.stay?.stretch else -1) + 1..] }

// The energy that the brakes take in stopping from this speed, on the worst of the route's slopes.
fn stop_joules(trip: Trip, mass: F64, kmh: Int) -> F64 {
  speed = F64(kmh) * 1000.0 / 3600.0
  distance = speed * speed / (2.0 * trip.truck.emergency_m_per_s2)
  var height = 0.0
  for stretch in trip.route.stretches {
    for grade in stretch.grades { height = max(height, distance * angle(grade).sin()) }
  }

  1.05 * mass * speed * speed / 2.0 + mass * 9.81 * height
}

fn braking_watts(trip: Trip, state: Condition, mass: F64, grade: Grade, leg: Leg) -> F64 {
  speed = F64(leg.kmh) * 1000.0 / 3600.0
  gear = trip.truck.gears[leg.gear]
  engine_kw = (
    gear.low_kw * F64(gear.high_kmh - leg.kmh) + gear.high_kw * F64(leg.kmh - gear.low_kmh)
  ) / F64(gear.high_kmh - gear.low_kmh)
  force = mass * 9.81 * angle(grade).sin()
    - mass * 9.81 * angle(grade).cos() * trip.truck.rolling_percent / 100.0
    - 0.45 * trip.truck.drag_area_m2 * speed * speed
    - engine_kw * 10.0 * state.engine_percent / speed
  if force > 0.0 { force * speed } else { 0.0 }
}

// The highest temperature that an emergency stop could bring one axle to, at any step on the way.
fn hottest(
  trip: Trip,
  opening: Int,
  legs: [Leg],
  state: Condition,
  number: Size,
  steps: Int,
) -> F64 {
  axle = trip.truck.axles[number]
  var mass = 0.0, effort = 0.0
  for other in trip.truck.axles {
    mass += F64(other.load_kg)
    effort += F64(other.load_kg) * (state.grip_percent.get(other.name) else 100.0)
  }

  share = F64(axle.load_kg) * (state.grip_percent.get(axle.name) else 100.0) / effort
  capacity = axle.capacity_kj_per_c * 10.0 * state.capacity_percent
  start_c = if trip.measured_c is some(temps) { temps[number] } else { trip.route.start_c }
  var celsius: F64 = start_c, worst = celsius, last_stop = 0.0
  parked = axle.parked_w_per_c * state.cooling_percent / 100.0
  for _ in 0..steps {
    celsius =
      later(celsius, F64(opening) * 60.0 / F64(steps) / capacity, 0.0, parked, trip.route.air_c)
    worst = max(worst, celsius)
  }

  for at, leg in legs {
    stop = stop_joules(trip, mass, leg.kmh) * share / capacity
    if stop < last_stop { celsius += last_stop - stop }
    last_stop = stop
    worst = max(worst, celsius + stop)

    cooling = (axle.parked_w_per_c + axle.extra_w_per_c_per_kmh * F64(leg.kmh))
      * state.cooling_percent / 100.0
    for grade in ahead(trip)[at].grades {
      watts = share * braking_watts(trip, state, mass, grade, leg)
      seconds = F64(grade.meters) * 3.6 / F64(leg.kmh) / F64(steps)
      for _ in 0..steps {
        celsius = later(celsius, seconds / capacity, watts, cooling, trip.route.air_c)
        worst = max(worst, celsius + stop)
      }
    }

    if leg.stop_minutes > 0 {
      celsius += stop
      last_stop = 0.0
      seconds = F64(leg.stop_minutes) * 60.0 / F64(steps)
      for _ in 0..steps {
        celsius = later(celsius, seconds / capacity, 0.0, parked, trip.route.air_c)
      }
    }
  }

  worst
}

// One step of the Runge-Kutta method.
fn later(celsius: F64, c_per_watt: F64, watts: F64, cooling: F64, air_c: F64) -> F64 {
  a = c_per_watt * (watts - cooling * (celsius - air_c))
  b = c_per_watt * (watts - cooling * (celsius + a / 2.0 - air_c))
  c = c_per_watt * (watts - cooling * (celsius + b / 2.0 - air_c))
  d = c_per_watt * (watts - cooling * (celsius + c - air_c))
  celsius + (a + 2.0 * b + 2.0 * c + d) / 6.0
}

// The least room under the limit after an emergency stop, with this many steps to each grade.
pub fn least_margin(trip: Trip, legs: [Leg], steps: Int, opening: Int = 0) -> F64 {
  var worst = -F64.infinity()
  for state in trip.truck.conditions {
    for axle in 0..trip.truck.axles.size {
      worst = max(worst, hottest(trip, opening, legs, state, axle, steps))
    }
  }

  trip.truck.limit_c - worst
}

pub fn seconds(trip: Trip, legs: [Leg], opening: Int) -> F64 {
  var total = F64(opening) * 60.0
  for at, leg in legs {
    for grade in ahead(trip)[at].grades { total += F64(grade.meters) * 3.6 / F64(leg.kmh) }
    total += F64(leg.stop_minutes) * 60.0
  }

  total
}

// Every way to drive these stretches, at the speeds that README.md says are tested, and in any
// gear.
fn all_plans(trip: Trip, stretches: [Stretch], step: Int) -> List<List<Leg>> {
  var plans: List<List<Leg>> = [[]]
  for stretch in stretches {
    extras = trip.truck.gears.map(gear => gear.high_kmh) + [stretch.min_kmh, stretch.max_kmh]
    slowest = crawl(trip, stretch)?.kmh
    var longer = List<List<Leg>>()
    for at, gear in trip.truck.gears {
      for kmh in max(gear.low_kmh, stretch.min_kmh)..=min(gear.high_kmh, stretch.max_kmh) {
        if kmh % step != 0 and not extras.has(kmh) and slowest != kmh { continue }
        for stop_minutes in 0..=(stretch.pullout?.max_minutes else 0) {
          for legs in plans { longer.push(legs + [Leg { kmh, gear: at, stop_minutes }]) }
        }
      }
    }

    plans = longer
  }

  plans
}

// Whether the truck spends long enough at the rest's pullout, if the legs get that far.
pub fn has_rest(trip: Trip, opening: Int, legs: [Leg]) -> Bool {
  rest = trip.rest else return true

  // The minutes spent at the end of each stretch of the route.
  var spent = List<Int>()
  if trip.stay is some(stay) {
    spent = List.filled(stay.stretch, 0) + [stay.waited + opening]
  }

  for leg in legs { spent.push(leg.stop_minutes) }
  spent.get(rest.stretch) is not some(minutes) or minutes >= rest.minutes
}

// Each of those plans, after each wait that keeps the whole stay within what the pullout allows,
// less those that skimp on the rest.
fn all_orders(trip: Trip, stretches: [Stretch], step: Int) -> List<(Int, List<Leg>)> {
  var openings: List<Int> = [0]
  if trip.stay is some(stay) and trip.route.stretches[stay.stretch].pullout is some(pullout) {
    for in_all in stay.waited + 1..=pullout.max_minutes { openings.push(in_all - stay.waited) }
  }

  all_plans(trip, stretches, step)
    .flat_map(legs => openings.map(opening => (opening, legs)))
    .filter(((opening, legs)) => has_rest(trip, opening, legs))
}

// The time of the quickest plan that has the margin, and `spare` degrees more.
pub fn best_seconds(trip: Trip, step: Int, spare: F64) -> F64? {
  best = try all_orders(trip, ahead(trip), step)
    .sorted_by(((opening, legs)) => seconds(trip, legs, opening))
    .first_where(
      ((opening, legs)) => least_margin(trip, legs, 12, opening) > trip.truck.margin_c + spare
    )
  seconds(trip, best.1, best.0)
}

// The most margin that any plan has up to the end of this leg, if it has to get there with the
// margin, and `spare` degrees more.
pub fn best_margin(trip: Trip, step: Int, leg_number: Size, spare: F64) -> F64? {
  all_orders(trip, ahead(trip)[..leg_number + 1], step)
    .filter(((opening, legs)) => {
      (leg_number == 0 and opening == 0)
        or least_margin(trip, legs[..leg_number], 12, opening) > trip.truck.margin_c + spare
    })
    .map(((opening, legs)) => least_margin(trip, legs, 12, opening))
    .max()
}

// A trip that's small enough to try every plan, with a limit that often forces a choice.
pub fn small_trip(seed: u64) -> Trip {
  var rng = random.new(seed)
  axles = List.filled_by(2, at => Axle {
    name: "axle {at}",
    load_kg: rng.between(6000, 14_000),
    capacity_kj_per_c: F64(rng.between(50, 90)),
    parked_w_per_c: F64(rng.between(100, 200)),
    extra_w_per_c_per_kmh: rng.float(),
  })

  stretches = List.filled_by(3, at => Stretch {
    name: "stretch {at}",
    min_kmh: rng.between(38, 45),
    max_kmh: rng.between(45, 70),
    grades: List.filled_by(rng.between(1, 2), _ => Grade {
      meters: rng.between(200, 3000),
      percent: F64(rng.between(-11, 0)),
    }),
    pullout: if at < 2 and rng.chance(0.8) {
      Pullout { name: "pullout {at}", max_minutes: rng.between(0, 4) }
    } else {
      none
    },
  })

  Trip {
    truck: Truck {
      name: "Small",
      limit_c: F64(rng.between(170, 260)),
      margin_c: F64(rng.between(0, 20)),
      rolling_percent: rng.float(),
      drag_area_m2: 6.0 * rng.float(),
      axles,
      gears: [
        Gear { name: "low", low_kmh: 20, high_kmh: 48, low_kw: 30.0, high_kw: 100.0 },
        Gear { name: "high", low_kmh: 44, high_kmh: 80, low_kw: 40.0, high_kw: 100.0 },
      ],
      conditions: [
        Condition { name: "a", engine_percent: F64(rng.between(0, 100)), cooling_percent: 120.0 },
        Condition {
          name: "b",
          capacity_percent: F64(rng.between(80, 100)),
          grip_percent: Map.of_pairs([("axle 1", F64(rng.between(50, 130)))]),
        },
      ],
    },
    route: Route {
      name: "Short",
      air_c: F64(rng.between(-20, 40)),
      start_c: F64(rng.between(-20, 100)),
      stretches,
    },
  }
}

// A small trip whose gears come in any order, and may overlap or leave gaps. Some gear suits each
// stretch, but often not at the stretch's minimum.
pub fn oddly_geared_trip(seed: u64) -> Trip {
  var trip = small_trip(seed), rng = random.new(~seed)
  trip.truck.gears = List.filled_by(rng.between(1, 4), at => {
    low_kmh = rng.between(15, 60)
    high_kmh = low_kmh + rng.between(1, 15)
    Gear { name: "gear {at}", low_kmh, high_kmh, low_kw: F64(rng.between(0, 60)), high_kw: 60.0 }
  })

  for edit stretch in trip.route.stretches {
    gear = rng.choice(trip.truck.gears) else panic("there's a gear")
    suited = rng.between(gear.low_kmh, gear.high_kmh)
    (min_kmh, max_kmh) = (rng.between(1, suited), suited + rng.between(0, 15))
    stretch = Stretch { ..stretch, min_kmh, max_kmh }
  }

  trip
}

// The slowest way to drive a stretch, if there's any.
pub fn crawl(trip: Trip, stretch: Stretch) -> Leg? {
  var legs = List<Leg>()
  for at, gear in trip.truck.gears {
    kmh = max(gear.low_kmh, stretch.min_kmh)
    if kmh <= min(gear.high_kmh, stretch.max_kmh) { legs.push(Leg { kmh, gear: at }) }
  }

  legs.min_by(leg => leg.kmh)
}

pub fn stop_count(legs: [Leg]) -> Int { legs.count(leg => leg.stop_minutes > 0) }

// A small trip that has a plan at this step, but none with fewer than this many stops. Its limit is
// put between what can be done with that many and what can be done with fewer.
pub fn trip_needing(stops: Int, step: Int, seed: u64) -> Trip {
  var rng = random.new(seed)
  for _ in 0..100 {
    var trip = small_trip(u64(rng.below(1 << 40)))
    for edit stretch in trip.route.stretches[..2] {
      stretch.pullout = Pullout { name: "pullout", max_minutes: rng.between(2, 4) }
    }

    for edit stretch in trip.route.stretches {
      stretch.grades[0] = Grade {
        meters: rng.between(1500, 3000),
        percent: F64(rng.between(-11, -7)),
      }
    }

    var with_fewer = -F64.infinity(), with_enough = -F64.infinity()
    for legs in all_plans(trip, ahead(trip), step) {
      if stop_count(legs) > stops { continue }
      edit best = if stop_count(legs) < stops { with_fewer } else { with_enough }
      best = max(best, least_margin(trip, legs, 12))
    }

    if with_enough < with_fewer + 1.0 { continue }
    margin = with_fewer + (with_enough - with_fewer) * (0.1 + 0.8 * rng.float())
    trip.truck.limit_c += trip.truck.margin_c - margin
    return trip
  }

  panic("stops help on most of these trips")
}
