// What makes a plan fit to offer. The search only proposes orders. They're driven again by
// `tracing`, and only `approve` can make them a Plan.
import ./heat { Run, keeps_margin, numbers_cover_the_brakes, run_of }
import ./physics { numbered_brake }
import ./route { Minutes, Stretch }
import ./tracing { Trace, drive }
import ./trip { Trip }
import ./truck { Kmh, Truck }

// How to drive one stretch, and how long to wait at its end.
pub data Leg { kmh: Kmh, gear: Size, stop_minutes: Minutes = 0 }

// What the search proposes: how long to wait before setting off, and the legs after that.
pub data Orders { opening: Minutes = 0, legs: List<Leg> }

// There's a trace for each axle in the first condition, then in the second, and so on.
pub type Plan {
  pub readonly trip: Trip,
  pub readonly orders: Orders,
  pub readonly traces: List<Trace>,
}
  claim @orders.legs.size == @trip.ahead().size

  // The truck stops only at a listed pullout, and for no longer than that allows.
  claim every at, leg in @orders.legs {
    if leg.stop_minutes > 0 {
      @trip.ahead()[at].pullout is some(pullout) and leg.stop_minutes <= pullout.max_minutes
    }
  }

  // An opening wait is at the pullout that the truck is in, and never takes the whole stay past
  // what that allows.
  claim if @orders.opening > 0 {
    @trip.stay is some(stay)
      and @trip.route.stretches[stay.stretch].pullout is some(pullout)
      and stay.waited + @orders.opening <= pullout.max_minutes
  }

  // The driver has the whole rest in one piece, at its own pullout. Minutes that were already spent
  // count only if they were spent there.
  claim if @trip.rest is some(rest) {
    if @trip.stay is some(stay) and stay.stretch == rest.stretch {
      stay.waited + @orders.opening >= rest.minutes
    } else {
      // The last leg is for the route's last stretch.
      at = @orders.legs.size - (@trip.route.stretches.size - rest.stretch)
      0 <= at < @orders.legs.size and @orders.legs[at].stop_minutes >= rest.minutes
    }
  }

  // So refusing a rest as too long never costs a plan.
  claim not @trip.is_rest_too_long()

  // The road and the gear both allow each speed.
  claim every at, leg in @orders.legs {
    @trip.ahead()[at].min_kmh <= leg.kmh <= @trip.ahead()[at].max_kmh
      and leg.gear < @trip.truck.gears.size
      and @trip.truck.gears[leg.gear].low_kmh <= leg.kmh <= @trip.truck.gears[leg.gear].high_kmh
  }

  // Every axle, in every condition, is under the limit at every reading, and an emergency stop
  // there leaves more than the margin.
  claim keeps_margin(@trip, @orders)

  // The measurements themselves leave more than the margin, however long the brakes then cool.
  claim if @trip.measured_c is some(temps) {
    every celsius in temps { @trip.truck.limit_c - celsius > @trip.truck.margin_c }
  }

  // Each brake has its own trace, which has the worst of its readings on each leg, and in any
  // opening wait.
  claim @traces.size == @trip.truck.conditions.size * @trip.truck.axles.size
  claim every number, trace in @traces {
    trace.sums_up(@trip, numbered_brake(@trip, number), @orders, @orders.legs.size)
  }

// One brake's way through one stretch of the plan.
pub spec fn Plan.run(self, number: Int, at: Int) -> Run {
  require 0 <= number < @traces.size, 0 <= at < @orders.legs.size

  run_of(@trip, numbered_brake(@trip, number), @orders, at)
}

// Returns none if the orders break any rule.
pub fn approve(trip: Trip, orders: Orders) -> Plan? {
  claim if result is some(plan) { plan.orders == orders and identical(plan.trip, trip) }

  // Orders that keep the rules are never refused.
  claim if result is none {
    orders.legs.size != trip.ahead().size
      or (any at, leg in orders.legs { not leg.is_allowed(trip.truck, trip.ahead()[at]) })
      or (any at, leg in orders.legs { leg.stop_minutes < trip.min_stop(at) })
      or trip.too_hot_axle() is not none
      or orders.opening < trip.min_opening()
      or orders.opening > trip.max_opening()
      or not keeps_margin(trip, orders)
  }

  if orders.legs.size != trip.ahead().size { return none }
  if trip.too_hot_axle() is not none { return none }
  if orders.opening < trip.min_opening() or orders.opening > trip.max_opening() { return none }
  for at, leg in orders.legs {
    if not leg.is_allowed(trip.truck, trip.ahead()[at]) { return none }
    if leg.stop_minutes < trip.min_stop(at) { return none }
  }

  traces = drive(trip, orders)
  proof numbers_cover_the_brakes(trip, orders)
  if not traces.all(trace => trace.is_safe) { return none }
  Plan { trip, orders, traces }
}

fn Leg.is_allowed(self, rig: Truck, stretch: Stretch) -> Bool {
  gear = rig.gears.get(@gear) else return false
  stretch.min_kmh <= @kmh <= stretch.max_kmh
    and gear.low_kmh <= @kmh <= gear.high_kmh
    and @stop_minutes <= (stretch.pullout?.max_minutes else 0)
}

// Times are whole milliseconds, so that they add up the same in any order.
pub fn driving_ms(stretch: Stretch, kmh: Kmh) -> Int { (stretch.meters() * 3600).ceil_div(kmh) }

pub fn waiting_ms(minutes: Minutes) -> Int { minutes * 60_000 }

pub fn Plan.ms(self) -> Int {
  var total = waiting_ms(@orders.opening)
  for at, leg in @orders.legs {
    total += driving_ms(@trip.ahead()[at], leg.kmh) + waiting_ms(leg.stop_minutes)
  }

  total
}
