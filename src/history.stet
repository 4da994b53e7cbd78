// How each plan came to be: a tree of moves, in which plans that begin alike share their beginning.
part proofs/history

import masks
import ./moves { Action }
import ./plan { Leg, Orders }
import ./route { Minutes }

// A plan, as the link for the plan that it came from, and the action that it then took.
pub data Link { before: u32, action: u32 }

// Link 0 is the root, and stands for no move at all.
pub type History { links: List<Link>, actions: List<Action>, size_when_pruned: Size = 0 }
  claim is_tree(@links)

// Every link but the root comes after the one that it names.
spec fn is_tree(links: [Link]) -> Bool {
  links.size > 0 and links[0].before == 0 and every at in 1..links.size { links[at].before < at }
}

// The numbers of the actions that lead to this link.
spec fn path(links: [Link], at: Int) -> [u32] {
  decreases at

  if not (0 < at < links.size and links[at].before < at) { return [] }
  path(links, links[at].before) + [links[at].action]
}

// The legs that some actions make, if the last has this stop after it.
spec fn legs_for(actions: [Action], numbers: [u32], stop_minutes: Minutes) -> [Leg] {
  last = numbers.last() else return []
  earlier = numbers[..numbers.size - 1]
  action = actions.get(last) else return []
  match action {
    :wait(0) => legs_for(actions, earlier, stop_minutes)
    :wait(minutes) => legs_for(actions, earlier, minutes)
    :drive(kmh, gear) => legs_for(actions, earlier, 0) + [Leg { kmh, gear, stop_minutes }]
  }
}

// The wait that comes before the first of those legs.
spec fn opening_for(actions: [Action], numbers: [u32], stop_minutes: Minutes) -> Minutes {
  last = numbers.last() else return stop_minutes
  earlier = numbers[..numbers.size - 1]
  action = actions.get(last) else return stop_minutes
  match action {
    :wait(0) => opening_for(actions, earlier, stop_minutes)
    :wait(minutes) => opening_for(actions, earlier, minutes)
    :drive(_, _) => opening_for(actions, earlier, 0)
  }
}

// The opening wait and the legs that come from the link with this number, by this action.
pub spec fn History.plan(self, before: Int, action: u32) -> (Minutes, [Leg]) {
  numbers = path(@links, before) + [action]
  (opening_for(@actions, numbers, 0), legs_for(@actions, numbers, 0))
}

pub spec fn History.size(self) -> Int { @links.size }

pub fn History.new() -> History {
  History { links: [Link { before: 0, action: 0 }], actions: [:wait(0)] }
}

// Returns the number that a link can name the action by.
pub fn History.add_action(edit self, action: Action) -> u32 {
  @actions.push(action)
  u32(@actions.size - 1)
}

// Returns the number of the first. The others follow it.
pub fn History.add_links(edit self, links: [Link]) -> Size {
  require links.all(link => link.before < @links.size)
  claim result == (old self).size() and @size() == result + links.size

  first = @links.size
  @links.extend(links)
  first
}

// Pruning takes time for each link that stays, so it waits until most of them would go.
pub fn History.is_overgrown(self) -> Bool { @links.size > 3 * @size_when_pruned }

// Keeps the links from `first` on, and drops any earlier one that they don't lead back to. Returns
// how many were dropped, which is how far the numbers from `first` on have moved down.
pub fn History.prune(edit self, first: Size) -> Size {
  require first <= @links.size
  claim @size() == (old self).size() - result and result <= first

  // Each link that's kept still stands for the plan that it did.
  claim every at in first..(old self).size() {
    every action: u32 { @plan(at - result, action) == (old self).plan(at, action) }
  }

  needed = needed_links(@links, first)
  size = @links.size
  keep_only(edit @links, needed)
  proof paths_are_kept(old @links, needed, @links, first)
  @size_when_pruned = @links.size
  size - @links.size
}

// Returns a bit for each link, which is set for the root, the links from `first` on, and all that
// those lead back to.
fn needed_links(links: [Link], first: Size) -> List<u64> {
  proved require is_tree(links)
  claim has_recent(links, result, first) and has_parents(links, result, 0)

  var needed = List.filled(links.size.ceil_div(64), u64(0))
  set_bit(edit needed, 0)
  for at in first..links.size {
    invariant has_recent(links, needed, links.size)
      and every done in first..at { is_set(needed, done) }

    set_bit(edit needed, at)
  }

  for word in reverse 0..needed.size {
    // A link only names an earlier one, so one pass from the end finds them all.
    invariant has_recent(links, needed, first) and has_parents(links, needed, word * 64)

    var bits = needed[word]
    spec var end = 64
    while bits != 0 {
      invariant 0 <= end <= 64 and has_recent(links, needed, first)
      invariant every bit in 0..64 {
        has_bit(bits, bit) == (bit < end and has_bit(needed[word], bit))
      }

      invariant has_parents(links, needed, word * 64 + end)

      bit = bits.bit_width() - 1
      proof highest_bit(bits, bit)
      set_bit(edit needed, links[word * 64 + bit].before)
      bits = needed[word] & bits_below(bit)
      spec end = bit
    }
  }

  needed
}

// A link's new number is the count of those that stay before it.
fn keep_only(edit links: List<Link>, needed: [u64]) {
  proved require is_tree(links),
    has_recent(links, needed, links.size),
    has_parents(links, needed, 0)
  claim links.size == rank(needed, old links.size)
  claim has_moved(old links, needed, links, old links.size)

  var size: Size = 0, counts = List<u32>()
  for word, all in needed {
    invariant counts.size == word
      and every done, count in counts { count == rank(needed, done * 64) }
    invariant size == rank(needed, word * 64)
      and is_moved_up_to(old links, needed, links, word * 64)

    counts.push(u32(size))
    var bits = all
    spec var start = 0
    while bits != 0 {
      invariant 0 <= start <= 64
      invariant every bit in 0..64 { has_bit(bits, bit) == (bit >= start and has_bit(all, bit)) }
      invariant size == rank(needed, word * 64 + start)
        and is_moved_up_to(old links, needed, links, word * 64 + start)

      spec lowest = masks.first_set_bit(bits)
      proof skips_a_gap(old links, needed, links, word * 64 + start, word * 64 + lowest)
      link = links[word * 64 + masks.first_set_bit(bits)]
      bits = masks.clear_first_set_bit(bits)
      (home, bit) = (link.before / 64, link.before % 64)
      proof rank_in_word(needed, home, bit)
      spec earlier = links
      links[size] = Link {
        ..link,
        before: counts[home] + u32((needed[home] & bits_below(bit)).count_ones()),
      }

      proof moves_one(old links, needed, earlier, links, word * 64 + lowest)
      size += 1
      spec start = lowest + 1
    }
  }

  proof ranks_rise(needed, links.size)
  links.truncate(size)
}

inline fn set_bit(edit words: [u64], at: Size) {
  claim every other: Int {
    is_set(words, other) == (other == at or is_set(old words, other))
  }

  words[at / 64] |= u64(1) << (at % 64)
}

inline fn bits_below(bit: Int) -> u64 { (u64(1) << bit) - 1 }

// Follows a plan back to the start.
pub fn History.orders_of(self, last: Link) -> Orders {
  spec whole = @plan(last.before, last.action)
  claim result.opening == whole.0 and result.legs == whole.1

  var legs = List<Leg>(), link = last, stop_minutes: Minutes = 0
  loop {
    invariant legs_for(@actions, path(@links, link.before) + [link.action], stop_minutes)
        + legs.reversed()
      == whole.1
    invariant opening_for(@actions, path(@links, link.before) + [link.action], stop_minutes)
      == whole.0

    match @actions[link.action] {
      :wait(0) => {}  // Every plan begins with this, even one that then waits.
      :wait(minutes) => stop_minutes = minutes
      :drive(kmh, gear) => {
        legs.push(Leg { kmh, gear, stop_minutes })
        stop_minutes = 0
      }
    }

    if link.before == 0 { break }
    link = @links[link.before]
  }

  legs.reverse()
  Orders { opening: stop_minutes, legs }
}
