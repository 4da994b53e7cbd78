// Inputs, expected text and helpers that the tests share.
import json
import random
import ./convoy { Convoy, Group, at_rest }
import ./moves { Move, driving_move, tested_speeds, waiting_move }
import ./physics { Brake, brakes_of, slopes_of }
import ./route { Grade, Pullout, Route, Stretch }
import ./rows { Row, row_of }
import ./shortlist { shortlists }
import ./trip { DriverRest, Stay, Trip }
import ./truck { Axle, Celsius, Condition, Gear, Kmh, Truck }

pub const truck_json: [u8] = embed "../examples/truck.json"
pub const route_json: [u8] = embed "../examples/route.json"

// Every sheet has this after its schedule. It's written out here, and not taken from `sheet`, so
// that a slip there fails the tests.
pub const expected_warning = """
  The margins are for these very speeds. Going slower in the same gear can heat the brakes more.
  If you're held up downhill, measure the brakes at the next pullout and plan again.
  """

// Returns the text of a sample with one thing changed.
pub fn edited(source: [u8], from: Str, to: Str) -> Text {
  text = source.utf8() else panic("the samples are UTF-8")
  if not text.contains(from) { panic("the sample doesn't have that text") }
  text.replace(from, to)
}

// Returns what a parser says of a sample with one thing changed.
pub fn parse_error<T: Owned>(
  parse: fn([u8]) -> T fails json.Error,
  source: [u8],
  from: Str,
  to: Str,
) -> Text {
  _ = parse(edited(source, from, to)) catch e { return "{e}" }
  "accepted"
}

pub fn example_trip() -> Trip {
  Trip { truck: truck.parse(truck_json), route: route.parse(route_json) }
}

// A trip to work out by hand. The truck weighs 10 t, and 100 kJ warms its one axle by a degree.
// Its brakes lose 1/1000 of their excess heat each second, and its engine gives no help. The route
// is two hills, each of which drops 60 m.
pub fn simple_trip() -> Trip {
  axle = Axle {
    name: "only",
    load_kg: 10_000,
    capacity_kj_per_c: 100.0,
    parked_w_per_c: 100.0,
    extra_w_per_c_per_kmh: 0.0,
  }

  hill = Stretch {
    name: "first hill",
    min_kmh: 36,
    max_kmh: 36,
    grades: [Grade { meters: 100, percent: -75.0 }],
    pullout: Pullout { name: "the turnout", max_minutes: 10 },
  }

  Trip {
    truck: Truck {
      name: "Van",
      limit_c: 200.0,
      margin_c: 0.0,
      emergency_m_per_s2: 9.81,
      axles: [axle],
      gears: [Gear { name: "low", low_kmh: 10, high_kmh: 50, low_kw: 0.0, high_kw: 0.0 }],
      conditions: [Condition { name: "normal" }],
    },
    route: Route {
      name: "Two hills",
      air_c: 20.0,
      start_c: 20.0,
      stretches: [hill, Stretch { ..hill, name: "second hill", pullout: none }],
    },
  }
}

// The simple trip with brakes that never cool. Each hill adds 58.86 degrees, and a stop adds 8.25.
pub fn uncooled_trip(limit_c: Celsius = 200.0) -> Trip {
  var trip = simple_trip()
  trip.truck.conditions[0].cooling_percent = 0.0
  trip.truck.limit_c = limit_c
  trip
}

pub fn is_close(a: F64, b: F64) -> Bool { (a - b).abs() < 1e-6 }

// A trip over several hills. Its brakes fill less or more than a row of lanes, some of its grades
// are the same length, and its round numbers make many plans tie in time or in heat.
pub fn hilly_trip(seed: u64) -> Trip {
  var trip = example_trip(), rng = random.new(seed)
  trip.truck.limit_c = F64(rng.between(170, 330))
  trip.truck.conditions = List.filled_by(
    if rng.chance(0.3) { rng.between(4, 14) } else { 2 },
    at => {
      Condition {
        name: "condition {at}",
        engine_percent: F64(rng.between(0, 10) * 10),
        cooling_percent: if rng.chance(0.1) { 1000.0 } else { F64(rng.between(0, 8) * 25) },
        capacity_percent: F64(rng.between(8, 12) * 10),
        grip_percent: Map.of_pairs([("steer", F64(rng.between(0, 6) * 20))]),
      }
    },
  )

  trip.truck.axles.truncate(rng.between(2, 5))
  trip.route.stretches = List.filled_by(rng.between(1, 7), at => {
    min_kmh = rng.between(3, 11) * 5
    slope = rng.between(-8, 3)
    Stretch {
      name: "stretch {at}",
      min_kmh,
      max_kmh: min_kmh + rng.between(0, 35),
      grades: List.filled_by(rng.between(1, 4), _ => Grade {
        meters: if rng.chance(0.7) { 1000 } else { rng.between(1, 2000) },
        percent: F64(slope + rng.between(-2, 2)),
      }),
      pullout: if rng.chance(0.6) {
        Pullout { name: "pullout {at}", max_minutes: rng.between(0, 8) }
      } else {
        none
      },
    }
  })

  trip
}

// The trip with its brakes measured: each axle at a temperature of its own, which may be below the
// air's, or leave too little margin.
pub fn as_measured(trip: Trip, seed: u64) -> Trip {
  var rng = random.new(seed ^ 0x5eed)
  hottest_c = min(trip.truck.limit_c - trip.truck.margin_c + 2.0, 1000.0)
  temps = trip.truck.axles.map(_ => {
    Celsius(hottest_c - (hottest_c + 100.0) * rng.float() * rng.float())
  })

  Trip { ..trip, measured_c: temps }
}

// The same, at one of the trip's pullouts if it has one to set off from. The truck may have been
// there for longer than that allows.
pub fn from_a_pullout(trip: Trip, seed: u64) -> Trip {
  var rng = random.new(seed ^ 0xf0)
  measured = as_measured(trip, seed)
  stretches = List.filled_by(trip.route.stretches.size, at => at)
  stretch =
    rng.choice(stretches.filter(at => trip.route.can_set_off_after(at))) else return measured
  Trip { ..measured, stay: Stay { stretch, waited: [0, 0, 1, 2, 5][rng.below(5)] } }
}

// The trip with a rest at one of the pullouts that it begins at or passes, if there's any. The rest
// may be a minute longer than that allows.
pub fn with_a_rest(trip: Trip, seed: u64) -> Trip {
  var rng = random.new(seed ^ 0x7e57)
  stretches = List
    .filled_by(trip.route.stretches.size, at => at)
    .filter(at => trip.route.can_set_off_after(at) and at >= (trip.stay?.stretch else 0))
  stretch = rng.choice(stretches) else return trip
  minutes = rng.between(1, trip.pullout_after(stretch).max_minutes + 1)
  Trip { ..trip, rest: DriverRest { stretch, minutes } }
}

pub fn driving_moves(trip: Trip, brakes: [Brake], stretch: Stretch, step: Kmh) -> List<Move> {
  speeds = tested_speeds(stretch, trip.truck.gears, step)
  speeds.map(kmh => driving_move(trip, brakes, stretch, slopes_of(trip, stretch), kmh))
}

pub fn waiting_moves(trip: Trip, brakes: [Brake], pullout: Pullout) -> List<Move> {
  List.filled_by(pullout.max_minutes, less => waiting_move(trip, brakes, less + 1))
}

// One end of the range, or a number between that's as likely to be of one size as another.
fn any_size(edit rng: random.Rng, low: F64, high: F64) -> F64 {
  match rng.below(5) {
    0 => low
    1 => high
    else => low + (high - low) * F64(10.0).pow(-6.0 * rng.float())
  }
}

fn any_whole_size(edit rng: random.Rng, low: Int, high: Int) -> Int {
  any_size(edit rng, F64(low), F64(high)).to_int_clamped(low, high)
}

// A trip whose figures are anywhere in the ranges that the files allow. Many of these have no plan.
pub fn wild_trip(seed: u64) -> Trip {
  var rng = random.new(seed)
  axles = List.filled_by(rng.between(1, 3), at => Axle {
    name: "axle {at}",
    load_kg: any_whole_size(edit rng, 100, 1_000_000),
    capacity_kj_per_c: any_size(edit rng, 1.0, 10_000.0),
    parked_w_per_c: any_size(edit rng, 0.0, 10_000.0),
    extra_w_per_c_per_kmh: any_size(edit rng, 0.0, 10_000.0),
  })

  gears = List.filled_by(rng.between(1, 3), at => Gear {
    name: "gear {at}",
    low_kmh: if at == 0 { 1 } else { rng.between(1, 150) },
    high_kmh: if at == 0 { 300 } else { rng.between(151, 300) },
    low_kw: any_size(edit rng, 0.0, 10_000.0),
    high_kw: any_size(edit rng, 0.0, 10_000.0),
  })

  conditions = List.filled_by([1, 2, 7][rng.below(3)], at => Condition {
    name: "condition {at}",
    engine_percent: any_size(edit rng, 0.0, 1000.0),
    cooling_percent: any_size(edit rng, 0.0, 1000.0),
    capacity_percent: any_size(edit rng, 1.0, 1000.0),
    grip_percent: Map.of_pairs([("axle 0", any_size(edit rng, 1e-300, 1000.0))]),
  })

  stretches = List.filled_by(rng.between(1, 4), at => {
    min_kmh = any_whole_size(edit rng, 1, 300)
    Stretch {
      name: "stretch {at}",
      min_kmh,
      max_kmh: any_whole_size(edit rng, min_kmh, 300),
      grades: List.filled_by(any_whole_size(edit rng, 1, 12), _ => Grade {
        meters: any_whole_size(edit rng, 1, 10_000_000),
        percent: any_size(edit rng, 0.0, 100.0) * if rng.chance(0.7) { -1.0 } else { 1.0 },
      }),
      pullout: Pullout { name: "pullout {at}", max_minutes: rng.between(0, 5) },
    }
  })

  Trip {
    truck: Truck {
      name: "Wild",
      limit_c: 1000.0 - any_size(edit rng, 0.0, 900.0),
      margin_c: any_size(edit rng, 0.0, 100.0),
      emergency_m_per_s2: any_size(edit rng, 0.1, 20.0),
      rolling_percent: any_size(edit rng, 0.0, 10.0),
      drag_area_m2: any_size(edit rng, 0.0, 100.0),
      axles,
      gears,
      conditions,
    },
    route: Route {
      name: "Wild",
      air_c: any_size(edit rng, -100.0, 1000.0),
      start_c: any_size(edit rng, -100.0, 1000.0),
      stretches,
    },
  }
}

// The plans that a search is following at some step, and the moves that they're to try.
pub data Stage { convoy: Convoy, moves: List<Move> }

// Returns each step of a search of a hilly trip, or for an odd seed, a wild one.
pub fn stages(seed: u64) -> List<Stage> {
  (trip, step) = if seed % 2 == 0 {
    (hilly_trip(seed), Kmh(10))
  } else {
    (wild_trip(seed), Kmh(75))
  }

  brakes = brakes_of(trip)
  var all = List<Stage>(), convoy = at_rest(brakes)
  for stretch in trip.route.stretches {
    drives = driving_moves(trip, brakes, stretch, step)
    all.push(Stage { convoy, moves: drives })
    driven = shortlists(convoy, convoy.blocks(), drives, 40)
    if driven.groups.is_empty() { break }
    convoy.clear()
    convoy.add(driven.groups, driven.links)
    convoy.prune()

    waits = waiting_moves(trip, brakes, stretch.pullout else continue)
    all.push(Stage { convoy, moves: waits })
    waited = shortlists(convoy, convoy.blocks(), waits, 40)
    convoy.add(waited.groups, waited.links)
  }

  all
}

pub fn heats_of(group: Group, parent: u32) -> List<Row> {
  var heats = List.filled(group.move.passages.size, row_of(0.0))
  group.work_out(parent, edit heats)
  heats
}
