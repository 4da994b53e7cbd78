// The planning sheet, or the reason that there's none, as text.
import unicode
import ./figures { Line, Place }
import ./margins { ThinPlace }
import ./measured { cold_axles }
import ./plan { Plan, driving_ms, waiting_ms }
import ./route { Minutes, Pullout }
import ./search { Effort, Obstacle }
import ./trip { DriverRest, Stay, Trip }
import ./truck { Axle }

const places_listed = 5

// The engine brakes less at lower revs, so a row's speed isn't a maximum.
const speed_warning = """
  The margins are for these very speeds. Going slower in the same gear can heat the brakes more.
  If you're held up downhill, measure the brakes at the next pullout and plan again.

  """

pub fn planning_sheet(plan: Plan, effort: Effort) -> Text {
  stopped = plan.orders.opening + plan.orders.legs.sum(leg => leg.stop_minutes)
  stops = if stopped > 0 { "{stopped} min of it in pullouts" } else { "with no stops" }
  [
    heading(plan.trip, plan_checks(plan)),
    "Quickest tested plan: {clock(plan.ms())}, {stops}\n{schedule(plan)}",
    speed_warning,
    "Thinnest margins\n{places(plan.trip, figures.places(plan, places_listed))}",
    coverage(effort),
  ].join("\n")
}

// Repeats what was assumed, so that last night's load or a grade's wrong sign gets noticed.
fn heading(trip: Trip, checks: [Text]) -> Text {
  Trip { truck, route, .. } = trip
  var up = 0.0, down = 0.0
  for stretch in route.stretches {
    for grade in stretch.grades {
      drop = grade.drop() * F64(grade.meters)
      if drop > 0.0 { down += drop } else { up -= drop }
    }
  }

  loads = truck.axles.map(axle => "{axle.name} {axle.load_kg}").join(", ")
  var situation = List<Text>()
  if trip.stay is some(stay) { situation.push(from_line(trip, stay)) }
  if trip.rest is some(rest) { situation.push(rest_line(trip, rest)) }
  situation.push(start_line(trip))
  situation.extend(checks)
  """
    {truck.name}: {route.name}
    Load        {truck.mass_kg()} kg ({loads})
    Route       {km(route.meters())} km, {up.to_fixed(0)} m up and {down.to_fixed(0)} m down
    {situation.join("\n")}
    Limit       {truck.limit_c} C, with over {truck.margin_c} C to spare after an emergency stop
    Conditions  {truck.conditions.map(condition => condition.name).join(", ")}

    """
}

fn from_line(trip: Trip, stay: Stay) -> Text {
  pullout = trip.pullout_after(stay.stretch)
  parked = "parked {stay.waited} of {pullout.max_minutes} min"
  "From        {pullout.name} at km {km(trip.start_meters())}, {parked}"
}

fn rest_line(trip: Trip, rest: DriverRest) -> Text {
  "Rest        at least {rest.minutes} min at {trip.pullout_after(rest.stretch).name}"
}

fn start_line(trip: Trip) -> Text {
  start = "Start       air at {trip.route.air_c} C, brakes"
  temps = trip.measured_c else return "{start} at {trip.route.start_c} C"
  by_axle = List.filled_by(temps.size, at => "{trip.truck.axles[at].name} {temps[at]}")
  "{start} as measured ({by_axle.join(", ")})"
}

fn axles_to_check(trip: Trip) -> List<Axle> {
  temps = trip.measured_c else return []
  cold_axles(temps, trip.route.air_c).map(at => trip.truck.axles[at])
}

fn check_line(axle: Axle) -> Text { "Check       {axle.name} is cold, and may not be braking" }

// A plan counts on each axle that has any grip, in any condition.
fn plan_checks(plan: Plan) -> List<Text> {
  axles_to_check(plan.trip).map(axle => {
    is_counted_on = plan.trip.truck.conditions.any(condition => condition.grip(axle) > 0.0)
    caution = if is_counted_on { ". This plan counts on it, and may be unsafe" } else { "" }
    "{check_line(axle)}{caution}"
  })
}

fn schedule(plan: Plan) -> Text {
  var rows: List<List<Text>> = [
    ["At km", "Stretch", "km/h", "Gear", "Takes", "Peak C", "End C", "Margin C"],
  ]

  var meters = plan.trip.start_meters()
  for line in figures.lines(plan) {
    (stretch, leg) = (plan.trip.ahead()[line.leg_number], plan.orders.legs[line.leg_number])
    match line.phase {
      :opening => {
        stay = plan.trip.stay else panic("a plan opens with a wait only at a pullout")
        pullout = plan.trip.pullout_after(stay.stretch)
        rows.push(stop_cells(meters, pullout, plan.orders.opening) + heat_cells(line))
      }
      :drive => {
        gear = plan.trip.truck.gears[leg.gear]
        time = clock(driving_ms(stretch, leg.kmh))
        drive: List<Text> = [km(meters), stretch.name, "{leg.kmh}", gear.name, time]
        rows.push(drive + heat_cells(line))
        meters += stretch.meters()
      }
      :stop => {
        pullout = stretch.pullout else panic("a plan stops only at pullouts")
        rows.push(stop_cells(meters, pullout, leg.stop_minutes) + heat_cells(line))
      }
    }
  }

  unicode.format_table(rows, [:right, :left, :right, :left, :right, :right, :right, :right])
}

fn stop_cells(meters: Int, pullout: Pullout, minutes: Minutes) -> List<Text> {
  [km(meters), "STOP {minutes} min at {pullout.name}", "", "", clock(waiting_ms(minutes))]
}

fn heat_cells(line: Line) -> List<Text> { ["{line.peak_c}", "{line.end_c}", "{line.margin_c}"] }

fn places(trip: Trip, listed: [Place]) -> Text {
  var rows: List<List<Text>> = [
    ["At km", "Stretch", "Axle", "Condition", "Brakes C", "Emergency C", "Margin C"],
  ]

  for place in listed {
    rows.push([
      km(place.meters),
      trip.ahead()[place.leg_number].name,
      trip.truck.axles[place.axle].name,
      trip.truck.conditions[place.condition].name,
      "{place.brake_c}",
      "{place.emergency_c}",
      "{place.margin_c}",
    ])
  }

  unicode.format_table(rows, [:right, :left, :left, :left, :right, :right, :right])
}

// Says what's in the way. It gives no speeds or gears, which might be mistaken for a plan.
pub fn refusal(trip: Trip, obstacle: Obstacle, effort: Effort) -> Text {
  verdict = "No plan is offered: {reason(trip, obstacle)}."
  details: Text = match obstacle {
    :no_gear(_) => return verdict  // This one has no heading.
    :measured_hot(_) => " Let the brakes cool, and measure again."
    :rest_too_long => ""
    :too_hot(spot) => {
      attempt = places(trip, [Place(trip.truck, ThinPlace(spot))])
      "\nThe coolest attempt fails here:\n{attempt}\n{coverage(effort)}"
    }
    :hot_rest => "\n\n{coverage(effort)}"
  }

  checks = axles_to_check(trip).map(axle => check_line(axle))
  "{heading(trip, checks)}\n{verdict}{details}"
}

fn reason(trip: Trip, obstacle: Obstacle) -> Text {
  match obstacle {
    :measured_hot(axle) => {
      temps = trip.measured_c else panic("only a measurement is refused this way")
      "{trip.truck.axles[axle].name} measures {temps[axle]} C, which leaves too little margin"
    }
    :rest_too_long => {
      pullout = rest_pullout(trip)
      "the rest is longer than the {pullout.max_minutes} min that {pullout.name} allows"
    }
    :no_gear(leg_number) => {
      stretch = trip.ahead()[leg_number]
      "no gear runs at the {stretch.min_kmh} to {stretch.max_kmh} km/h that {stretch.name} allows"
    }
    :too_hot(spot) => none_gets_through(trip.ahead()[spot.reading.leg_number].name)
    :hot_rest => none_gets_through("the rest at {rest_pullout(trip).name}")
  }
}

fn none_gets_through(place: Str) -> Text { "none that was tested keeps its margin through {place}" }

fn rest_pullout(trip: Trip) -> read Pullout {
  rest = trip.rest else panic("only a rest is refused this way")
  trip.pullout_after(rest.stretch)
}

fn coverage(effort: Effort) -> Text {
  reach = if effort.is_exhaustive {
    "covering every combination of the tested speeds and stops"
  } else {
    "following only the most promising plans. A larger --width follows more"
  }

  "Ran {effort.trials.with_commas()} trials, {reach}.\n"
}

fn km(meters: Int) -> Text { (F64(meters) / 1000.0).to_fixed(1) }

fn clock(ms: Int) -> Text {
  seconds = (ms + 500) / 1000
  "{seconds / 3600}:{(seconds / 60 % 60).zero_pad(2)}:{(seconds % 60).zero_pad(2)}"
}
