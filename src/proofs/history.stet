// Why pruning leaves each plan as it was.
part of history

spec fn is_set(words: [u64], at: Int) -> Bool {
  0 <= at < words.size * 64 and has_bit(words[at / 64], at % 64)
}

// The set has the root and the links from `first` on, and nothing but links.
spec fn has_recent(links: [Link], set: [u64], first: Int) -> Bool {
  links.size <= set.size * 64
    and is_set(set, 0)
    and (every at in first..links.size { is_set(set, at) })
    and every at in links.size..set.size * 64 { not is_set(set, at) }
}

// If the set has a link from `from` on, it has the one that that names.
spec fn has_parents(links: [Link], set: [u64], from: Int) -> Bool {
  every at, link in links {
    if at >= from and is_set(set, at) { is_set(set, link.before) }
  }
}

// How many links in the set come before this one.
spec fn rank(set: [u64], at: Int) -> Int {
  decreases at
  claim 0 <= result <= max(at, 0)

  if at <= 0 { 0 } else { rank(set, at - 1) + Int(is_set(set, at - 1)) }
}

// Each link in the set before `end` is at its rank, and names the rank of the one that it did.
spec fn has_moved(before: [Link], set: [u64], after: [Link], end: Int) -> Bool {
  every at, link in before {
    if at < end and is_set(set, at) {
      after.get(rank(set, at)) is some(moved)
        and moved.action == link.action
        and moved.before == rank(set, link.before)
    }
  }
}

// And the links from there on haven't been touched.
spec fn is_moved_up_to(before: [Link], set: [u64], after: [Link], end: Int) -> Bool {
  after.size == before.size and has_moved(before, set, after, end) and every at, link in before {
    if at >= end { after[at] == link }
  }
}

proof fn highest_bit(word: u64, bit: Int) {
  require word != 0, bit == word.bit_width() - 1
  claim 0 <= bit < 64 and has_bit(word, bit)
  claim every k in 0..64 { k <= bit or not has_bit(word, k) }
}

proof fn counts_one_more_bit(word: u64, bit: Int) {
  require 0 <= bit < 63
  claim (word & bits_below(bit + 1)).count_ones()
    == (word & bits_below(bit)).count_ones() + Int(has_bit(word, bit)) by bits
}

proof fn rank_in_word(set: [u64], word: Int, bit: Int) {
  require 0 <= word < set.size, 0 <= bit < 64
  decreases bit
  claim rank(set, word * 64 + bit)
    == rank(set, word * 64) + (set[word] & bits_below(bit)).count_ones()

  if bit > 0 {
    rank_in_word(set, word, bit - 1)
    counts_one_more_bit(set[word], bit - 1)
  }
}

proof fn ranks_rise(set: [u64], end: Int) {
  decreases end
  claim every at in 0..end { rank(set, at) + Int(is_set(set, at)) <= rank(set, end) }

  if end > 0 { ranks_rise(set, end - 1) }
}

proof fn skips_a_gap(before: [Link], set: [u64], after: [Link], from: Int, to: Int) {
  require 0 <= from <= to, every at in from..to { not is_set(set, at) }
  require is_moved_up_to(before, set, after, from)
  claim rank(set, to) == rank(set, from) and is_moved_up_to(before, set, after, to)
}

proof fn moves_one(before: [Link], set: [u64], earlier: [Link], after: [Link], at: Int) {
  require 0 <= at < before.size, is_set(set, at), is_moved_up_to(before, set, earlier, at)
  require after.size == earlier.size,
    every other, link in earlier { other == rank(set, at) or after[other] == link }
  require after[rank(set, at)].action == before[at].action,
    after[rank(set, at)].before == rank(set, before[at].before)
  claim rank(set, at + 1) == rank(set, at) + 1 and is_moved_up_to(before, set, after, at + 1)
}

proof fn rank_counts_a_run(set: [u64], from: Int, to: Int) {
  require 0 <= from <= to, every at in from..to { is_set(set, at) }
  decreases to - from
  claim rank(set, to) == rank(set, from) + to - from

  if from < to { rank_counts_a_run(set, from, to - 1) }
}

// Returns the link in the set that has this rank.
spec fn with_rank(set: [u64], number: Int, end: Int) -> Int {
  require 0 <= number < rank(set, end)
  decreases end
  claim 0 <= result < end and is_set(set, result) and rank(set, result) == number

  if number < rank(set, end - 1) { with_rank(set, number, end - 1) } else { end - 1 }
}

spec fn is_pruned(before: [Link], set: [u64], after: [Link]) -> Bool {
  is_tree(before)
    and is_set(set, 0)
    and has_parents(before, set, 0)
    and after.size == rank(set, before.size)
    and has_moved(before, set, after, before.size)
}

proof fn path_is_kept(before: [Link], set: [u64], after: [Link], at: Int) {
  require is_pruned(before, set, after), 0 <= at < before.size, is_set(set, at)
  decreases at
  claim path(after, rank(set, at)) == path(before, at)
  claim rank(set, at) < after.size and after[rank(set, at)].before < max(rank(set, at), 1)

  if at > 0 {
    ranks_rise(set, at)
    path_is_kept(before, set, after, before[at].before)
  }
}

proof fn paths_are_kept(before: [Link], set: [u64], after: [Link], first: Size) {
  require is_pruned(before, set, after), has_recent(before, set, first), first <= before.size

  spec dropped = before.size - after.size
  claim is_tree(after) and 0 <= dropped <= first
  claim every at in first..before.size {
    0 <= at - dropped and path(after, at - dropped) == path(before, at)
  } by {
    rank_counts_a_run(set, at, before.size)
    path_is_kept(before, set, after, at)
  }

  rank_counts_a_run(set, first, before.size)
  prove every number, link in after { link.before < max(number, 1) } by {
    path_is_kept(before, set, after, with_rank(set, number, before.size))
  }
}
