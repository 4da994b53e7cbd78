// The route, as the crew describes it in a JSON file.
import json { Json }
import ./names { Name }
import ./truck { Celsius, Kmh }

pub type Minutes = Int where 0 <= it <= 1440

// A piece of road with one slope. Downhill is negative.
pub data Grade { meters: Int where 1 <= it <= 10_000_000, percent: F64 where -100.0 <= it <= 100.0 }

pub data Pullout { name: Name, max_minutes: Minutes }

// A piece of road that's driven at one speed and in one gear. Its pullout is at its end.
pub data Stretch {
  name: Name,
  min_kmh: Kmh = 1,
  max_kmh: Kmh,
  grades: List<Grade>,
  pullout: Pullout? = none,
} where min_kmh <= max_kmh, "min_kmh is above max_kmh", grades.size > 0, "needs at least one grade"

// The truck starts from rest, with all of its brakes at `start_c` unless they've been measured.
pub data Route { name: Name, air_c: Celsius, start_c: Celsius, stretches: List<Stretch> }
  where stretches.size > 0, "needs at least one stretch"

pub Route is Json

pub fn parse(source: [u8]) -> Route { json.decode_strict<Route>(source) }

pub fn Route.meters(self) -> Int { @stretches.sum(stretch => stretch.meters()) }

// Returns the stretch that ends at the pullout with just this name, if the truck can set off there.
pub fn Route.find_pullout(self, name: Str) -> Size {
  claim if succeeds {
    @can_set_off_after(result)
      and every at, stretch in @stretches { stretch.has_pullout(name) == (at == result) }
  }

  found = @stretches.find_where(stretch => stretch.has_pullout(name)) else fail NoStart.unknown
  if @stretches[found + 1..].any(stretch => stretch.has_pullout(name)) { fail NoStart.ambiguous }
  if found + 1 == @stretches.size { fail NoStart.at_the_end }
  found
}

// Why a name gives no place to set off from.
pub table NoStart | reason: Str {
  unknown         | "no pullout has that name"
  ambiguous       | "several pullouts have that name"
  at_the_end      | "that pullout is at the end of the route"
}

// The stretch ends at a pullout, and there's more road after it.
pub fn Route.can_set_off_after(self, stretch: Size) -> Bool {
  stretch + 1 < @stretches.size and @stretches[stretch].pullout is not none
}

fn Stretch.has_pullout(self, name: Str) -> Bool {
  @pullout is some(pullout) and pullout.name == name
}

pub fn Stretch.meters(self) -> Int { @grades.sum(grade => grade.meters) }

// How much of each meter along the road is a drop. It's negative on a climb.
pub fn Grade.drop(self) -> F64 { -@percent / @percent.hypot(100.0) }
