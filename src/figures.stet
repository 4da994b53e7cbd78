// The sheet's temperatures and margins, in whole degrees. Each is proved to be no kinder than the
// readings that it stands for, which is rule 7 in NOTES.md.
part proofs/figures

import ./heat { Run, margin_left, run_of, set_off_c }
import ./margins { Spot, Summary, ThinPlace, summary_of, thinnest_of, thinnest_places }
import ./physics { Brake, brake_of, numbered_brake }
import ./plan { Plan }
import ./route { Minutes }
import ./tracing { Phase, Tallies }
import ./trip { Trip }
import ./truck { Celsius, Truck }

// A line of the schedule.
pub data Line { leg_number: Size, phase: Phase, peak_c: F64, end_c: F64, margin_c: F64 }

// Returns a line for any opening wait, then one for each stretch, and after it one for any stop.
pub fn lines(plan: Plan) -> List<Line> {
  claim every line in result { line.covers_every_brake(plan) }
  claim result.map(line => (Int(line.leg_number), line.phase))
    == labels(plan, plan.orders.legs.size)

  // The sheet never begins cooler than a brake was measured.
  claim if plan.trip.measured_c is some(temps) {
    result.first() is some(first) and every celsius in temps { first.peak_c >= celsius }
  }

  var all = List<Line>()
  if plan.orders.opening > 0 { all.push(line_for(plan, 0, :opening)) }
  for at, leg in plan.orders.legs {
    invariant if at > 0 or plan.orders.opening > 0 {
      all.first() is some(first) and first.comes_first(plan)
    } else {
      all.is_empty()
    }

    all.push(line_for(plan, at, :drive))
    if leg.stop_minutes > 0 { all.push(line_for(plan, at, :stop)) }
  }

  proof covers_the_measurements(all[0], plan)
  all
}

// The leg number and the phase of each line, up to the end of the first `count` legs.
spec fn labels(plan: Plan, count: Int) -> [(Int, Phase)] {
  decreases count

  if not (0 < count <= plan.orders.legs.size) {
    return if plan.orders.opening > 0 { [(0, :opening)] } else { [] }
  }

  at = count - 1
  driven = labels(plan, at) + [(at, :drive)]
  if plan.orders.legs[at].stop_minutes > 0 { driven + [(at, :stop)] } else { driven }
}

pub spec fn Line.covers_every_brake(self, plan: Plan) -> Bool {
  opaque

  @leg_number < plan.orders.legs.size
    and every number in 0..plan.traces.size { @covers_brake(plan, number) }
}

pub spec fn Line.covers_brake(self, plan: Plan, number: Int) -> Bool {
  require @leg_number < plan.orders.legs.size, 0 <= number < plan.traces.size

  if @phase is :opening {
    @covers_opening(plan.trip, numbered_brake(plan.trip, number), plan.orders.opening)
  } else {
    @covers(plan.run(number, @leg_number))
  }
}

// None of the run's readings for this line is hotter than it shows, or has a thinner margin.
pub spec fn Line.covers(self, run: Run) -> Bool {
  grades = run.stretch.grades.size
  if @phase is :stop {
    @covers_wait(run.trip, run.brake, run.pulled_in_c(), run.end_c())
  } else {
    @end_c >= run.moving_c(grades) and every done in 0..=grades {
      @peak_c >= run.moving_c(done) and @margin_c <= run.margin_c(run.moving_c(done), run.leg.kmh)
    }
  }
}

// The same, for the readings at the two ends of a wait.
pub spec fn Line.covers_wait(self, trip: Trip, brake: Brake, first_c: F64, last_c: F64) -> Bool {
  @peak_c >= first_c
    and @peak_c >= last_c
    and @end_c >= last_c
    and @margin_c <= margin_left(trip, brake, first_c, 0)
    and @margin_c <= margin_left(trip, brake, last_c, 0)
}

pub spec fn Line.covers_opening(self, trip: Trip, brake: Brake, minutes: Minutes) -> Bool {
  @covers_wait(trip, brake, brake.start_c, set_off_c(brake, minutes))
}

fn line_for(plan: Plan, at: Size, phase: Phase) -> Line {
  require at < plan.orders.legs.size
  require match phase {
    :opening => plan.orders.opening > 0
    :drive => true
    :stop => plan.orders.legs[at].stop_minutes > 0
  }

  claim result.leg_number == at and result.phase == phase and result.covers_every_brake(plan)

  summary = summary_of(plan.traces, plan.trip.truck.axles.size, at, phase)
  line = Line(plan.trip.truck, at, phase, summary)
  prove every number in 0..plan.traces.size { line.covers_brake(plan, number) } by {
    covers_its_tally(summary, plan, number, at, phase)
  }

  line
}

fn Line.new(rig: Truck, leg_number: Size, phase: Phase, summary: Summary) -> Line {
  Line {
    leg_number,
    phase,
    peak_c: shown_heat(summary.peak_c),
    end_c: shown_heat(summary.end_c),
    margin_c: shown_margin(summary.thinnest.reading.margin(rig)),
  }
}

// A place where the margin is thin, and whose brakes it's thin for.
pub data Place {
  leg_number: Size,
  meters: Int,
  condition: Size,
  axle: Size,
  brake_c: F64,
  emergency_c: F64,
  margin_c: F64,
}

// Returns up to `count` places on the road, thinnest first.
pub fn places(plan: Plan, count: Size) -> List<Place> {
  require count > 0
  claim every place in result {
    place.is_a_reading_of(plan) and place.is_thinnest_there(plan)
  }

  // Each is as thin as the whole of a stretch that it's on. Where two meet, that needn't be the one
  // that it names.
  claim every place in result {
    any at in 0..plan.orders.legs.size { place.is_on(plan, at) and place.is_as_thin_as(plan, at) }
  }

  claim result.first() is some(first)
    and every at in 0..plan.orders.legs.size { first.is_as_thin_as(plan, at) }

  all = List.filled_by(plan.orders.legs.size, at => thinnest_place(plan, at))
  listed = thinnest_places(all, count)
  rig = plan.trip.truck
  prove every at in 0..all.size { Place(rig, listed[0]).is_as_thin_as(plan, at) } by {
    is_as_thin(plan, at, listed[0])
  }

  listed.map(thin => Place(rig, thin))
}

// Finds where a stretch is thinnest. If it meets another there, the reading may be from either.
fn thinnest_place(plan: Plan, at: Size) -> ThinPlace {
  require at < plan.orders.legs.size
  spec place = Place(plan.trip.truck, result)
  claim place.is_a_reading_of(plan) and place.is_thinnest_there(plan)
  claim place.is_on(plan, at) and place.is_as_thin_as(plan, at)
  claim covers_drive(result, plan, at) and not result.emergency_c.is_nan()

  summary = driven_summary(plan, at)
  proof is_on_its_stretch(plan, at, summary)
  var thin = ThinPlace(summary.thinnest)
  if at > 0 { thin = thin.including(foot_spot(plan, at - 1)) }
  if at + 1 < plan.orders.legs.size { thin = thin.including(head_spot(plan, at + 1)) }
  proof is_a_reading(plan, thin)
  proof is_as_thin(plan, at, thin)
  proof covers_its_distance(plan, at, thin)
  thin
}

fn head_spot(plan: Plan, at: Size) -> Spot {
  require at < plan.orders.legs.size
  claim is_thinnest_after(result, plan, at, 0)

  spot = thinnest_of(plan.traces.map(trace => trace.tallies[at].head), plan.trip.truck.axles.size)
  proof has_true_ends(plan, at)
  spot
}

fn foot_spot(plan: Plan, at: Size) -> Spot {
  require at < plan.orders.legs.size
  claim is_thinnest_after(result, plan, at, grade_count(plan, at))

  spot = thinnest_of(plan.traces.map(trace => trace.tallies[at].foot), plan.trip.truck.axles.size)
  proof has_true_ends(plan, at)
  spot
}

// The axle that it names has a reading there, in the condition that it names, which is no hotter.
pub spec fn Place.is_a_reading_of(self, plan: Plan) -> Bool {
  opaque

  state = plan.trip.truck.conditions.get(@condition) else return false
  if @axle >= plan.trip.truck.axles.size or @leg_number >= plan.orders.legs.size { return false }
  run = run_of(plan.trip, brake_of(plan.trip, state, @axle), plan.orders, @leg_number)
  any done in 0..=run.stretch.grades.size {
    @meters == run.meters(done)
      and @brake_c >= run.moving_c(done)
      and @emergency_c >= run.emergency_c(done)
  }
}

// It's somewhere from the head of that leg's stretch to its foot.
pub spec fn Place.is_on(self, plan: Plan, leg_number: Int) -> Bool {
  require 0 <= leg_number < plan.orders.legs.size

  run = plan.run(0, leg_number)
  run.meters(0) <= @meters <= run.meters(run.stretch.grades.size)
}

// No brake has a thinner margin at any reading on the way through that leg's stretch.
pub spec fn Place.is_as_thin_as(self, plan: Plan, leg_number: Int) -> Bool {
  opaque

  0 <= leg_number < plan.orders.legs.size
    and every number in 0..plan.traces.size { has_margin(plan.run(number, leg_number), @margin_c) }
}

// No brake has a thinner margin at that distance, on whichever stretch the reading is taken.
pub spec fn Place.is_thinnest_there(self, plan: Plan) -> Bool {
  opaque

  every at in 0..plan.orders.legs.size {
    every number in 0..plan.traces.size { has_margin_at(plan.run(number, at), @meters, @margin_c) }
  }
}

spec fn has_margin_at(run: Run, meters: Int, margin_c: F64) -> Bool {
  every done in 0..=run.stretch.grades.size {
    if run.meters(done) == meters { margin_c <= run.margin_c(run.moving_c(done), run.leg.kmh) }
  }
}

spec fn has_margin(run: Run, margin_c: F64) -> Bool {
  every done in 0..=run.stretch.grades.size {
    margin_c <= run.margin_c(run.moving_c(done), run.leg.kmh)
  }
}

fn driven_summary(plan: Plan, at: Size) -> Summary {
  require at < plan.orders.legs.size
  claim is_summary_of(result, plan, at)

  summary_of(plan.traces, plan.trip.truck.axles.size, at, :drive)
}

pub fn Place.new(rig: Truck, thin: ThinPlace) -> Place {
  Spot { condition, axle, reading } = thin.spot
  Place {
    leg_number: reading.leg_number,
    meters: reading.meters,
    condition,
    axle,
    brake_c: shown_heat(reading.brake_c),
    emergency_c: shown_heat(thin.emergency_c),
    margin_c: shown_margin(rig.limit_c - thin.emergency_c),
  }
}

// Temperatures are rounded up. Adding 0 turns -0 into 0.
fn shown_heat(celsius: F64) -> F64 {
  claim if not celsius.is_nan() { result >= celsius }

  celsius.ceil() + 0.0
}

fn shown_margin(margin: F64) -> F64 {
  claim if not margin.is_nan() { result <= margin }

  margin.floor()
}
