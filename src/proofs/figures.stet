// Why the sheet's figures cover the readings.
part of figures

// A line covers a brake's readings if its summary covers that brake's tally.
proof fn covers_its_tally(summary: Summary, plan: Plan, number: Int, at: Size, phase: Phase) {
  require 0 <= number < plan.traces.size, at < plan.orders.legs.size
  require plan.traces[number].tally(at, phase) is some(tally) and summary.covers(tally)
  claim Line(plan.trip.truck, at, phase, summary).covers_brake(plan, number)

  (run, tallies) = (plan.run(number, at), plan.traces[number].tallies[at])
  prove tallies.sum_up(run, at)
  (limit_c, worst_c) = (plan.trip.truck.limit_c, summary.thinnest.reading.emergency_c)
  if phase is :drive {
    keeps_shown_margin(tallies, run, at, worst_c)
  } else {
    (first_c, last_c) = if phase is :opening {
      (F64(run.brake.start_c), set_off_c(run.brake, plan.orders.opening))
    } else {
      (run.pulled_in_c(), run.end_c())
    }

    hotter_is_thinner(limit_c, worst_c, first_c + run.brake.stop_heat(0))
    hotter_is_thinner(limit_c, worst_c, last_c + run.brake.stop_heat(0))
  }
}

spec fn Line.comes_first(self, plan: Plan) -> Bool {
  @leg_number == 0 and @phase == if plan.orders.opening > 0 { Phase.opening } else { Phase.drive }
}

// The first condition's brakes are numbered as the axles are, and each starts from its measurement.
proof fn covers_the_measurements(line: Line, plan: Plan) {
  require line.comes_first(plan), line.covers_every_brake(plan)
  claim if plan.trip.measured_c is some(temps) {
    every celsius in temps { line.peak_c >= celsius }
  }

  if plan.trip.measured_c is some(temps) {
    prove every axle, celsius in temps { line.peak_c >= celsius } by {
      prove axle < plan.traces.size
      prove axle % plan.trip.truck.axles.size == axle
      prove numbered_brake(plan.trip, axle).start_c == celsius
      if plan.orders.opening == 0 {
        run = plan.run(axle, 0)
        brake = numbered_brake(plan.trip, axle)
        prove brake.slowing_heat(0, plan.orders.legs[0].kmh) == 0.0
        prove identical(
          run.start_c,
          brake.start_c + brake.slowing_heat(0, plan.orders.legs[0].kmh),
        ) by {
          unfold run_of(plan.trip, brake, plan.orders, 0) 1
        }

        prove run.start_c == celsius
        prove line.covers(run)
        prove line.peak_c >= run.moving_c(0)
      }
    }
  }
}

proof fn hotter_is_thinner(limit_c: Celsius, hotter_c: F64, cooler_c: F64) {
  require hotter_c >= cooler_c
  claim shown_margin(limit_c - hotter_c) <= limit_c - cooler_c
}

spec fn is_summary_of(summary: Summary, plan: Plan, at: Int) -> Bool {
  axles = plan.trip.truck.axles.size
  number = summary.thinnest.brake(axles)
  0 <= at < plan.orders.legs.size
    and summary.thinnest.axle < axles
    and 0 <= number < plan.traces.size
    and identical(summary.thinnest.reading, plan.traces[number].tallies[at].driving.thinnest)
    and every trace in plan.traces { summary.covers(trace.tallies[at].driving) }
}

spec fn grade_count(plan: Plan, at: Int) -> Int {
  require 0 <= at < plan.orders.legs.size

  plan.trip.ahead()[at].grades.size
}

// How far along the route the truck is after this many of a stretch's grades.
spec fn distance(plan: Plan, at: Int, done: Int) -> Int {
  require 0 <= at < plan.orders.legs.size, 0 <= done <= grade_count(plan, at)

  plan.run(0, at).meters(done)
}

proof fn brakes_travel_together(plan: Plan, at: Int) {
  require 0 <= at < plan.orders.legs.size
  claim every number in 0..plan.traces.size {
    plan.run(number, at).start_meters == plan.run(0, at).start_meters
  }

  if at > 0 { brakes_travel_together(plan, at - 1) }
}

// Each grade is at least a meter long, so only a stretch's head and foot are at its ends.
proof fn grades_lead_on(plan: Plan, at: Int, done: Int) {
  require 0 <= at < plan.orders.legs.size, 0 <= done <= grade_count(plan, at)
  claim distance(plan, at, 0) + done <= distance(plan, at, done)
  claim distance(plan, at, done) + (grade_count(plan, at) - done)
    <= distance(plan, at, grade_count(plan, at))
}

// So a stretch meets only the one before it and the one after it.
proof fn stretches_lead_on(plan: Plan, earlier: Int, later: Int) {
  require 0 <= earlier < later < plan.orders.legs.size
  claim distance(plan, earlier, grade_count(plan, earlier)) + (later - earlier - 1)
    <= distance(plan, later, 0)

  if earlier < later - 1 {
    stretches_lead_on(plan, earlier, later - 1)
    grades_lead_on(plan, later - 1, 0)
  }
}

// The spot is a reading of the brake that it names.
spec fn is_taken(spot: Spot, plan: Plan) -> Bool {
  axles = plan.trip.truck.axles.size
  (number, reading) = (spot.brake(axles), spot.reading)
  if spot.axle >= axles or number >= plan.traces.size { return false }
  if reading.leg_number >= plan.orders.legs.size { return false }
  run = plan.run(number, reading.leg_number)
  any done in 0..=run.stretch.grades.size {
    reading.meters == run.meters(done)
      and reading.brake_c == run.moving_c(done)
      and reading.emergency_c == run.emergency_c(done)
  }
}

spec fn covers_drive(thin: ThinPlace, plan: Plan, at: Int) -> Bool {
  0 <= at < plan.orders.legs.size and every trace in plan.traces {
    thin.emergency_c >= trace.tallies[at].driving.thinnest.emergency_c
  }
}

// An emergency stop takes no brake past `worst_c`, after this many of the stretch's grades.
spec fn covers_after(worst_c: F64, plan: Plan, at: Int, done: Int) -> Bool {
  every number in 0..plan.traces.size {
    0 <= at < plan.orders.legs.size and worst_c >= plan.run(number, at).emergency_c(done)
  }
}

spec fn is_thinnest_after(spot: Spot, plan: Plan, at: Int, done: Int) -> Bool {
  require 0 <= at < plan.orders.legs.size, 0 <= done <= grade_count(plan, at)

  is_taken(spot, plan)
    and spot.reading.meters == distance(plan, at, done)
    and covers_after(spot.reading.emergency_c, plan, at, done)
}

spec fn is_within(spot: Spot, plan: Plan, at: Int) -> Bool {
  require 0 <= at < plan.orders.legs.size

  distance(plan, at, 0) <= spot.reading.meters <= distance(plan, at, grade_count(plan, at))
}

proof fn has_true_ends(plan: Plan, at: Size) {
  require at < plan.orders.legs.size
  claim every number, trace in plan.traces {
    Tallies { head, foot, .. } = trace.tallies[at]
    trace.tallies[at].has_ends_of(plan.run(number, at), at)
      and (head.meters, foot.meters)
        == (distance(plan, at, 0), distance(plan, at, grade_count(plan, at)))
      and not (head.brake_c.is_nan() or head.emergency_c.is_nan())
      and not (foot.brake_c.is_nan() or foot.emergency_c.is_nan())
  } by {
    prove trace.tallies[at].sum_up(plan.run(number, at), at)
    brakes_travel_together(plan, at)
  }
}

proof fn is_on_its_stretch(plan: Plan, at: Size, summary: Summary) {
  require is_summary_of(summary, plan, at)
  claim is_taken(summary.thinnest, plan) and is_within(summary.thinnest, plan, at)

  number = summary.thinnest.brake(plan.trip.truck.axles.size)
  run = plan.run(number, at)
  prove plan.traces[number].tallies[at].sum_up(run, at)
  prove plan.traces[number].tallies[at].driving.sums_up_drive(run, at, run.stretch.grades.size)
  brakes_travel_together(plan, at)
  prove every done in 0..=grade_count(plan, at) {
    distance(plan, at, 0) <= run.meters(done) <= distance(plan, at, grade_count(plan, at))
  } by {
    grades_lead_on(plan, at, done)
  }
}

proof fn is_a_reading(plan: Plan, thin: ThinPlace) {
  require is_taken(thin.spot, plan), thin.emergency_c >= thin.spot.reading.emergency_c
  claim Place(plan.trip.truck, thin).is_a_reading_of(plan)
}

// Only its own stretch, the foot of the one before and the head of the next can have a reading at a
// place's distance.
proof fn covers_its_distance(plan: Plan, at: Size, thin: ThinPlace) {
  require covers_drive(thin, plan, at), is_within(thin.spot, plan, at)
  require if at > 0 and thin.meters() == distance(plan, at - 1, grade_count(plan, at - 1)) {
    covers_after(thin.emergency_c, plan, at - 1, grade_count(plan, at - 1))
  }

  require if at + 1 < plan.orders.legs.size and thin.meters() == distance(plan, at + 1, 0) {
    covers_after(thin.emergency_c, plan, at + 1, 0)
  }

  claim Place(plan.trip.truck, thin).is_thinnest_there(plan)

  (limit_c, worst_c) = (plan.trip.truck.limit_c, thin.emergency_c)
  prove every other in 0..plan.orders.legs.size {
    every number in 0..plan.traces.size {
      has_margin_at(plan.run(number, other), thin.meters(), shown_margin(limit_c - worst_c))
    }
  } by {
    run = plan.run(number, other)
    brakes_travel_together(plan, other)
    if other == at {
      keeps_shown_margin(plan.traces[number].tallies[at], run, at, worst_c)
    } else {
      stretches_lead_on(plan, min(at, other), max(at, other))
      prove every done in 0..=run.stretch.grades.size {
        if run.meters(done) == thin.meters() {
          shown_margin(limit_c - worst_c) <= limit_c - run.emergency_c(done)
        }
      } by {
        grades_lead_on(plan, other, done)
        hotter_is_thinner(limit_c, worst_c, run.emergency_c(done))
      }
    }
  }
}

proof fn is_as_thin(plan: Plan, at: Size, thin: ThinPlace) {
  require covers_drive(thin, plan, at)
  claim Place(plan.trip.truck, thin).is_as_thin_as(plan, at)

  worst_c = thin.emergency_c
  prove every number, trace in plan.traces {
    has_margin(plan.run(number, at), shown_margin(plan.trip.truck.limit_c - worst_c))
  } by {
    keeps_shown_margin(trace.tallies[at], plan.run(number, at), at, worst_c)
  }
}

proof fn keeps_shown_margin(tallies: Tallies, run: Run, at: Size, worst_c: F64) {
  require tallies.sum_up(run, at), worst_c >= tallies.driving.thinnest.emergency_c
  claim has_margin(run, shown_margin(run.trip.truck.limit_c - worst_c))

  limit_c = run.trip.truck.limit_c
  prove every done in 0..=run.stretch.grades.size {
    shown_margin(limit_c - worst_c) <= limit_c - run.emergency_c(done)
  } by {
    hotter_is_thinner(limit_c, worst_c, run.emergency_c(done))
  }
}
