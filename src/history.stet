// How each plan came to be: a tree of moves, in which plans that begin alike share their beginning.
import ./moves { Action }
import ./plan { Leg }
import ./route { Minutes }

// A plan, as the link for the plan that it came from, and the action that it then took.
pub data Link { before: u32, action: u32 }

// Link 0 is the root, and stands for no move at all.
pub type History { links: List<Link>, actions: List<Action> }

pub fn History.new() -> History {
  History { links: [Link { before: 0, action: 0 }], actions: [:wait(0)] }
}

// Returns the number that a link can name the action by.
pub fn History.add_action(edit self, action: Action) -> u32 {
  @actions.push(action)
  u32(@actions.size - 1)
}

// Returns the number of the first. The others follow it.
pub fn History.add_links(edit self, links: [Link]) -> Size {
  first = @links.size
  @links.extend(links)
  first
}

// Follows a plan back to the start.
pub fn History.legs_of(self, last: Link) -> List<Leg> {
  var legs = List<Leg>(), link = last, stop_minutes: Minutes = 0
  loop {
    match @actions[link.action] {
      :wait(minutes) => stop_minutes = minutes
      :drive(kmh, gear) => {
        legs.push(Leg { kmh, gear, stop_minutes })
        stop_minutes = 0
      }
    }

    if link.before == 0 { break }
    link = @links[link.before]
  }

  legs.reverse()
  legs
}
