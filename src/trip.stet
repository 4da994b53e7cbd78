// What's to be planned: the truck, the route, where the truck stands, and any rest that's due. The
// rules for how long a plan has to wait, and may wait, are here too.
//
// There are two numberings, and each has its own name throughout the program. A number that's
// called `stretch` counts from the route's start. A *leg* is the drive through one of the stretches
// that are ahead of the truck, so a `leg_number` counts from the first of those.
import ./measured
import ./route { Minutes, Pullout, Route, Stretch }
import ./truck { Celsius, Truck }

// Any measured temperatures take the place of the route's `start_c`. With a `stay`, the trip begins
// at that pullout.
pub data Trip {
  truck: Truck,
  route: Route,
  measured_c: List<Celsius>? = none,
  stay: Stay? = none,
  rest: DriverRest? = none,
}
  where (measured_c?.size else truck.axles.size) == truck.axles.size,
    stay is not some(own) or route.can_set_off_after(own.stretch),
    rest is not some(due) or (route.can_set_off_after(due.stretch) and not due.is_behind(stay))

// The truck is in the pullout at the end of this stretch of the route, and had been for `waited`
// when its brakes were measured.
pub data Stay { stretch: Size, waited: Minutes }

pub type RestMinutes = Int where 1 <= it <= 1440

// The driver has to spend at least this long in the pullout at the end of this stretch of the
// route.
pub data DriverRest { stretch: Size, minutes: RestMinutes }

pub fn DriverRest.is_behind(self, stay: Stay?) -> Bool {
  stay is some(own) and @stretch < own.stretch
}

fn Trip.stretches_behind(self) -> Size {
  claim result < @route.stretches.size

  if @stay is some(stay) { stay.stretch + 1 } else { 0 }
}

// The stretches that are to be driven, by leg number.
pub fn Trip.ahead(self) -> [Stretch] { @route.stretches[@stretches_behind()..] }

// How far along the route the trip begins.
pub fn Trip.start_meters(self) -> Int {
  claim result == @meters_behind()

  @route.stretches[..@stretches_behind()].sum(stretch => stretch.meters())
}

// The same, for claims, whose sums can't overflow.
pub spec fn Trip.meters_behind(self) -> Int {
  @route.stretches[..@stretches_behind()].sum(stretch => stretch.grades.sum(grade => grade.meters))
}

// The longest wait that a plan may open with: whatever the pullout has left of the stay.
pub fn Trip.max_opening(self) -> Minutes {
  stay = @stay else return 0
  max(@pullout_after(stay.stretch).max_minutes - stay.waited, 0)
}

// The shortest wait that a plan may open with: whatever is left of a rest at that pullout.
pub fn Trip.min_opening(self) -> Minutes {
  (some(stay), some(rest)) = (@stay, @rest) else return 0
  if rest.stretch == stay.stretch { max(rest.minutes - stay.waited, 0) } else { 0 }
}

// The shortest stop that a plan may make at the end of this leg.
pub fn Trip.min_stop(self, leg_number: Size) -> Minutes {
  rest = @rest else return 0
  if rest.stretch == @stretches_behind() + leg_number { rest.minutes } else { 0 }
}

// The shortest and the longest that a plan may wait before this leg. That's the opening wait, or
// else the stop at the end of the leg before. So a pullout at the end of the route is never used.
pub fn Trip.waits_before(self, leg_number: Size) -> (Minutes, Minutes) {
  if leg_number == 0 { return (@min_opening(), @max_opening()) }
  (@min_stop(leg_number - 1), @ahead()[leg_number - 1].pullout?.max_minutes else 0)
}

// The rest would take a longer stop, or a longer opening wait, than its pullout allows.
pub fn Trip.is_rest_too_long(self) -> Bool {
  rest = @rest else return false
  if @stay?.stretch == rest.stretch { return @min_opening() > @max_opening() }
  rest.minutes > @pullout_after(rest.stretch).max_minutes
}

// The pullout of a stay or a rest, given its stretch of the route.
pub fn Trip.pullout_after(self, stretch: Size) -> read Pullout {
  @route.stretches[stretch].pullout else panic("a stay or a rest is at a pullout")
}

// The axle whose measurement leaves too little margin for any plan, if there's one.
pub fn Trip.too_hot_axle(self) -> Size? { measured.too_hot_axle(@truck, try @measured_c) }
