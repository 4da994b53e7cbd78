// Why the bounds that a sieve works out as it goes are right for the group that it becomes.
part of shortlist

// The list has the member's heats under this number.
spec fn has_heats(list: [Row], number: Int, rows: Int, convoy: Convoy, member: Member) -> Bool {
  every row in 0..rows {
    identical(row_in(list, number, rows, row), member.heats(convoy, row))
  }
}

// The sieve's bounds take in what its move makes of each plan that it has kept.
spec fn Sieve.is_bounded(self, convoy: Convoy, kept: [Member]) -> Bool {
  opaque

  claim if result { @kept.has_rows(convoy.rows) }

  @move.passages.size == convoy.rows
    and @kept.has_rows(convoy.rows)
    and every at, parent in @kept.parents {
      parent < kept.size and @covers(at, convoy, kept[parent])
    }
}

spec fn Sieve.covers(self, at: Int, convoy: Convoy, member: Member) -> Bool {
  every row in 0..convoy.rows {
    @kept.covers(
      at,
      convoy.rows,
      row,
      @move.exit_row(row, member.heats(convoy, row), member.kmh2(convoy)),
    )
  }
}

spec fn Batch.is_bounded(self, convoy: Convoy) -> Bool {
  every sieve in @sieves { sieve.is_bounded(convoy, @kept) }
}

// What an offer does to the plans that a sieve has kept, and to their bounds.
spec fn Sieve.has_offered(
  self,
  was: Sieve,
  is_taken: Bool,
  parent: u32,
  heats: [Row],
  kmh2: F32,
) -> Bool {
  identical(@move, was.move)
    and @passing == was.passing
    and if is_taken {
      @kept.has_rows(heats.size)
        and @kept.parents == was.kept.parents + [parent]
        and @kept.is_as_wide_as(was.kept)
        and every row, own in heats {
          @kept.covers(was.kept.parents.size, heats.size, row, @move.exit_row(row, own, kmh2))
        }
    } else {
      identical(@kept, was.kept)
    }
}

proof fn stays_bounded(
  was: Sieve,
  sieve: Sieve,
  is_taken: Bool,
  convoy: Convoy,
  kept: [Member],
  member: Member,
  heats: [Row],
) {
  require was.is_bounded(convoy, kept), heats.size == convoy.rows, kept.size <= u32.max_value()
  require every row, own in heats { identical(own, member.heats(convoy, row)) }
  require sieve.has_offered(was, is_taken, u32(kept.size), heats, member.kmh2(convoy))
  claim sieve.is_bounded(convoy, kept + [member])
  claim is_taken or sieve.is_bounded(convoy, kept)

  if is_taken {
    prove every at, parent in was.kept.parents {
      parent < kept.size and sieve.covers(at, convoy, kept[parent])
    } by {
      prove every row in 0..convoy.rows {
        sieve.kept.covers(
          at,
          convoy.rows,
          row,
          was.move.exit_row(row, kept[parent].heats(convoy, row), kept[parent].kmh2(convoy)),
        )
      } by {
        still_covers(
          was.kept,
          sieve.kept,
          at,
          convoy.rows,
          row,
          was.move.exit_row(row, kept[parent].heats(convoy, row), kept[parent].kmh2(convoy)),
        )
      }
    }
  }
}

// The family has the member as the parent with this number.
spec fn has_parent(family: Family, number: Int, convoy: Convoy, member: Member) -> Bool {
  family.parents.get(number) is some(parent)
    and identical(parent.kmh2, member.kmh2(convoy))
    and has_heats(family.heats, number, convoy.rows, convoy, member)
}

proof fn one_more_parent(
  earlier: Family,
  family: Family,
  heats: [Row],
  convoy: Convoy,
  kept: [Member],
) {
  spec count = earlier.parents.size

  require count < kept.size, heats.size == convoy.rows, earlier.heats.size == count * convoy.rows
  require every done in 0..count { has_parent(earlier, done, convoy, kept[done]) }
  require every row, own in heats { identical(own, kept[count].heats(convoy, row)) }
  require identical(family.heats, earlier.heats + heats), family.parents.size == count + 1
  require every at, parent in earlier.parents { identical(family.parents[at], parent) }
  require identical(family.parents[count].kmh2, kept[count].kmh2(convoy))

  claim every done in 0..count + 1 { has_parent(family, done, convoy, kept[done]) }
}

proof fn bounds_suit_the_family(sieve: Sieve, family: Family, convoy: Convoy, kept: [Member]) {
  require sieve.is_bounded(convoy, kept),
    every at, member in kept { has_parent(family, at, convoy, member) }
  claim sieve.kept.are_bounded(sieve.move, family)
}

spec fn all_passing(sieves: [Sieve]) -> Int { sieves.sum(sieve => sieve.passing) }
