// Why the sheet's figures cover the readings.
part of figures

proof fn covers_run(summary: Summary, tallies: Tallies, run: Run, at: Size, phase: Phase) {
  require tallies.sum_up(run, at)
  require if phase is :stop {
    tallies.parked is some(tally) and summary.covers(tally)
  } else {
    summary.covers(tallies.driving)
  }

  claim Line(run.trip.truck, at, phase, summary).covers(run)

  (limit_c, worst_c) = (run.trip.truck.limit_c, summary.thinnest.reading.emergency_c)
  if phase is :stop {
    hotter_is_thinner(limit_c, worst_c, run.pulled_in_c() + run.brake.stop_heat(0))
    hotter_is_thinner(limit_c, worst_c, run.end_c() + run.brake.stop_heat(0))
  } else {
    keeps_shown_margin(tallies, run, at, worst_c)
  }
}

proof fn covers_the_opening(
  summary: Summary,
  trace: Trace,
  trip: Trip,
  brake: Brake,
  minutes: Minutes,
) {
  require trace.sums_up_opening(brake, minutes),
    trace.opening is some(tally) and summary.covers(tally)
  claim Line(trip.truck, 0, :opening, summary).covers_opening(trip, brake, minutes)

  (limit_c, worst_c) = (trip.truck.limit_c, summary.thinnest.reading.emergency_c)
  hotter_is_thinner(limit_c, worst_c, brake.start_c + brake.stop_heat(0))
  hotter_is_thinner(limit_c, worst_c, set_off_c(brake, minutes) + brake.stop_heat(0))
}

spec fn Line.comes_first(self, plan: Plan) -> Bool {
  @stretch == 0 and @phase == if plan.opening > 0 { Phase.opening } else { Phase.drive }
}

// The first condition's brakes are numbered as the axles are, and each starts from its measurement.
proof fn covers_the_measurements(line: Line, plan: Plan) {
  require line.comes_first(plan), line.covers_every_brake(plan)
  claim if plan.trip.measured_c is some(temps) {
    every celsius in temps { line.peak_c >= celsius }
  }

  if plan.trip.measured_c is some(temps) {
    prove every axle, celsius in temps { line.peak_c >= celsius } by {
      prove axle < plan.traces.size
      prove axle % plan.trip.truck.axles.size == axle
      prove plan.trip.numbered_brake(axle).start_c == celsius
      if plan.opening == 0 {
        run = plan.run(axle, 0)
        brake = plan.trip.numbered_brake(axle)
        prove brake.slowing_heat(0, plan.legs[0].kmh) == 0.0
        prove identical(run.start_c, brake.start_c + brake.slowing_heat(0, plan.legs[0].kmh)) by {
          unfold run_of(plan.trip, brake, plan.opening, plan.legs, 0) 1
        }

        prove run.start_c == celsius
        prove line.covers(run)
        prove line.peak_c >= run.moving_c(0)
      }
    }
  }
}

proof fn hotter_is_thinner(limit_c: Celsius, hotter_c: F64, cooler_c: F64) {
  require hotter_c >= cooler_c
  claim shown_margin(limit_c - hotter_c) <= limit_c - cooler_c
}

spec fn is_summary_of(summary: Summary, plan: Plan, at: Int) -> Bool {
  axles = plan.trip.truck.axles.size
  number = summary.thinnest.brake(axles)
  0 <= at < plan.legs.size
    and summary.thinnest.axle < axles
    and 0 <= number < plan.traces.size
    and identical(summary.thinnest.reading, plan.traces[number].tallies[at].driving.thinnest)
    and every trace in plan.traces { summary.covers(trace.tallies[at].driving) }
}

proof fn is_a_reading(plan: Plan, at: Size, summary: Summary, spot: Spot) {
  require is_summary_of(summary, plan, at), spot.stands_for(summary.thinnest)
  claim Place(plan.trip.truck, spot).is_a_reading_of(plan) and spot.reading.stretch == at

  rig = plan.trip.truck
  number = spot.brake(rig.axles.size)
  run = plan.run(number, at)
  prove plan.traces[number].tallies[at].sum_up(run, at)
  prove plan.traces[number].tallies[at].driving.sums_up_drive(run, at, run.stretch.grades.size)
}

proof fn is_as_thin(plan: Plan, at: Size, summary: Summary, spot: Spot) {
  require is_summary_of(summary, plan, at),
    spot.reading.emergency_c >= summary.thinnest.reading.emergency_c
  claim Place(plan.trip.truck, spot).is_as_thin_as(plan, at)

  worst_c = spot.reading.emergency_c
  prove every number, trace in plan.traces {
    has_margin(plan.run(number, at), shown_margin(plan.trip.truck.limit_c - worst_c))
  } by {
    keeps_shown_margin(trace.tallies[at], plan.run(number, at), at, worst_c)
  }
}

proof fn keeps_shown_margin(tallies: Tallies, run: Run, at: Size, worst_c: F64) {
  require tallies.sum_up(run, at), worst_c >= tallies.driving.thinnest.emergency_c
  claim has_margin(run, shown_margin(run.trip.truck.limit_c - worst_c))

  limit_c = run.trip.truck.limit_c
  prove every done in 0..=run.stretch.grades.size {
    shown_margin(limit_c - worst_c) <= limit_c - run.emergency_c(done)
  } by {
    hotter_is_thinner(limit_c, worst_c, run.emergency_c(done))
  }
}
