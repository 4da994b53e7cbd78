// The sheet's temperatures and margins, in whole degrees. Each is proved to be no kinder than the
// readings that it stands for, which is rule 7.
import ./heat { Run, run_of }
import ./margins { Summary }
import ./plan { Plan }
import ./tracing { Tallies }
import ./truck { Celsius, Truck }

// A line of the schedule: the drive through a stretch, or the stop at its end.
pub data Line { stretch: Size, is_stop: Bool, peak_c: F64, end_c: F64, margin_c: F64 }

// Returns a line for each stretch, and after it one for any stop.
pub fn lines(plan: Plan) -> List<Line> {
  claim every line in result { line.covers_every_brake(plan) }
  claim result.map(line => (Int(line.stretch), line.is_stop)) == labels(plan, plan.legs.size)

  var all = List<Line>()
  for at, leg in plan.legs {
    invariant every line in all { line.covers_every_brake(plan) }
    invariant all.map(line => (Int(line.stretch), line.is_stop)) == labels(plan, at)

    all.push(driving_line(plan, at))
    if leg.stop_minutes > 0 { all.push(stop_line(plan, at)) }
  }

  all
}

// The stretch of each line for the first `count` legs, and whether it's a stop.
spec fn labels(plan: Plan, count: Int) -> [(Int, Bool)] {
  decreases count

  if not (0 < count <= plan.legs.size) { return [] }
  at = count - 1
  driven = labels(plan, at) + [(at, false)]
  if plan.legs[at].stop_minutes > 0 { driven + [(at, true)] } else { driven }
}

pub spec fn Line.covers_every_brake(self, plan: Plan) -> Bool {
  opaque

  @stretch < plan.legs.size
    and every number in 0..plan.traces.size { @covers(plan.run(number, @stretch)) }
}

// None of the run's readings for this line is hotter than it shows, or has a thinner margin.
pub spec fn Line.covers(self, run: Run) -> Bool {
  grades = run.stretch.grades.size
  if @is_stop {
    @peak_c >= run.pulled_in_c()
      and @peak_c >= run.end_c()
      and @end_c >= run.end_c()
      and @margin_c <= run.margin_c(run.pulled_in_c(), 0)
      and @margin_c <= run.margin_c(run.end_c(), 0)
  } else {
    @end_c >= run.moving_c(grades) and every done in 0..=grades {
      @peak_c >= run.moving_c(done) and @margin_c <= run.margin_c(run.moving_c(done), run.leg.kmh)
    }
  }
}

fn driving_line(plan: Plan, at: Size) -> Line {
  require at < plan.legs.size
  claim result.stretch == at and not result.is_stop and result.covers_every_brake(plan)

  summary = margins.driven(plan.traces, plan.trip.truck.axles.size, at)
  line = Line(plan.trip.truck, at, false, summary)
  prove every number, trace in plan.traces { line.covers(plan.run(number, at)) } by {
    covers_run(summary, trace.tallies[at], plan.run(number, at), at, false)
  }

  line
}

fn stop_line(plan: Plan, at: Size) -> Line {
  require at < plan.legs.size, plan.legs[at].stop_minutes > 0
  claim result.stretch == at and result.is_stop and result.covers_every_brake(plan)

  summary = margins.parked(plan.traces, plan.trip.truck.axles.size, at)
  line = Line(plan.trip.truck, at, true, summary)
  prove every number, trace in plan.traces { line.covers(plan.run(number, at)) } by {
    covers_run(summary, trace.tallies[at], plan.run(number, at), at, true)
  }

  line
}

proof fn covers_run(summary: Summary, tallies: Tallies, run: Run, at: Size, is_stop: Bool) {
  require tallies.sum_up(run, at)
  require if is_stop {
    tallies.parked is some(tally) and summary.covers(tally)
  } else {
    summary.covers(tallies.driving)
  }

  claim Line(run.trip.truck, at, is_stop, summary).covers(run)

  (limit_c, worst_c) = (run.trip.truck.limit_c, summary.thinnest.reading.emergency_c)
  if is_stop {
    hotter_is_thinner(limit_c, worst_c, run.pulled_in_c() + run.brake.stop_heat(0))
    hotter_is_thinner(limit_c, worst_c, run.end_c() + run.brake.stop_heat(0))
  } else {
    prove every done in 0..=run.stretch.grades.size {
      shown_margin(limit_c - worst_c) <= limit_c - run.emergency_c(done)
    } by {
      hotter_is_thinner(limit_c, worst_c, run.emergency_c(done))
    }
  }
}

proof fn hotter_is_thinner(limit_c: Celsius, hotter_c: F64, cooler_c: F64) {
  require hotter_c >= cooler_c
  claim shown_margin(limit_c - hotter_c) <= limit_c - cooler_c
}

fn Line.new(rig: Truck, stretch: Size, is_stop: Bool, summary: Summary) -> Line {
  Line {
    stretch,
    is_stop,
    peak_c: shown_heat(summary.peak_c),
    end_c: shown_heat(summary.end_c),
    margin_c: shown_margin(summary.thinnest.reading.margin(rig)),
  }
}

// Temperatures are rounded up. Adding 0 turns -0 into 0.
pub fn shown_heat(celsius: F64) -> F64 {
  claim if not celsius.is_nan() { result >= celsius }

  celsius.ceil() + 0.0
}

pub fn shown_margin(margin: F64) -> F64 {
  claim if not margin.is_nan() { result <= margin }

  margin.floor()
}
