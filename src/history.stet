// How each plan came to be: a tree of moves, in which plans that begin alike share their beginning.
import masks
import ./moves { Action }
import ./plan { Leg }
import ./route { Minutes }

// A plan, as the link for the plan that it came from, and the action that it then took.
pub data Link { before: u32, action: u32 }

// Link 0 is the root, and stands for no move at all.
// Any other comes after the one that it names.
pub type History { links: List<Link>, actions: List<Action>, size_when_pruned: Size = 0 }

pub fn History.new() -> History {
  History { links: [Link { before: 0, action: 0 }], actions: [:wait(0)] }
}

// Returns the number that a link can name the action by.
pub fn History.add_action(edit self, action: Action) -> u32 {
  @actions.push(action)
  u32(@actions.size - 1)
}

// Returns the number of the first. The others follow it.
pub fn History.add_links(edit self, links: [Link]) -> Size {
  first = @links.size
  @links.extend(links)
  first
}

// Pruning takes time for each link that stays, so it waits until most of them would go.
pub fn History.is_overgrown(self) -> Bool { @links.size > 3 * @size_when_pruned }

// Keeps the links from `first` on, and drops any earlier one that they don't lead back to. Returns
// how many were dropped, which is how far the numbers from `first` on have moved down.
pub fn History.prune(edit self, first: Size) -> Size {
  var needed = List.filled(@links.size.ceil_div(64), u64(0))
  set_bit(edit needed, 0)
  for at in first..@links.size { set_bit(edit needed, at) }
  for word in reverse 0..needed.size {
    var bits = needed[word]
    while bits != 0 {
      bit = bits.bit_width() - 1
      set_bit(edit needed, @links[word * 64 + bit].before)
      bits = needed[word] & bits_below(bit)
    }
  }

  // A link's new number is the count of those that stay before it.
  var size: Size = 0, counts = List<u32>()
  for word, all in needed {
    counts.push(u32(size))
    var bits = all
    while bits != 0 {
      link = @links[word * 64 + masks.first_set_bit(bits)]
      bits = masks.clear_first_set_bit(bits)
      (home, bit) = (link.before / 64, link.before % 64)
      @links[size] = Link {
        ..link,
        before: counts[home] + u32((needed[home] & bits_below(bit)).count_ones()),
      }

      size += 1
    }
  }

  dropped = @links.size - size
  @links.truncate(size)
  @size_when_pruned = size
  dropped
}

inline fn set_bit(edit words: [u64], at: Size) { words[at / 64] |= u64(1) << (at % 64) }

inline fn bits_below(bit: Int) -> u64 { (u64(1) << bit) - 1 }

// Follows a plan back to the start.
pub fn History.legs_of(self, last: Link) -> List<Leg> {
  var legs = List<Leg>(), link = last, stop_minutes: Minutes = 0
  loop {
    match @actions[link.action] {
      :wait(minutes) => stop_minutes = minutes
      :drive(kmh, gear) => {
        legs.push(Leg { kmh, gear, stop_minutes })
        stop_minutes = 0
      }
    }

    if link.before == 0 { break }
    link = @links[link.before]
  }

  legs.reverse()
  legs
}
