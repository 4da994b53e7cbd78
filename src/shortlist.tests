import ./moves { no_move }
import ./physics { brakes_of }
import ./plain
import ./samples { simple_trip }

// Shortlists plans that have two brakes and are a millisecond apart, for a move that leaves their
// heats as they are. None stands for a plan that's too hot to get through it.
fn shortlist(plans: [(u8, u8)?], width: Width) -> (List<Size>, Bool) {
  var family = Family {}, picks = Picks(plans.size, 1)
  for at, plan in plans {
    var heats = row_of(if plan is some((_, second)) { F32(second) } else { 300.0 })
    heats[0] = F32(plan?.0 else 0)
    family.parents.push(Parent { ms: at, kmh2: 0.0 })
    family.heats.push(heats)
    picks.push(u32(at), 1, _ => heats)
  }

  var all = convoy.at_rest(brakes_of(simple_trip())), move = no_move(1)
  all.clear()
  all.add([Group(move, Frozen.of(family), picks)], List.filled(plans.size, Link {
    before: 0,
    action: 0,
  }))

  move.passages[0].ceiling = row_of(300.0)
  lists = shortlists(all, all.blocks(), [move], width)
  kept = lists.groups.flat_map(group => group.parents.map(at => Size(group.family.parents[at].ms)))
  (kept, lists.is_complete)
}

test "the quickest and each gauge's coolest are kept, and nothing that failed" (
  some_plans: List<(u8, u8)?>,
  more_plans: [(u8, u8)?; 20],
  size: u8,
) {
  plans = some_plans + more_plans
  width = Width(2 + size % 32)
  passed = List.filled_by(plans.size, at => at).filter(at => plans[at] is not none)
  (list, is_complete) = shortlist(plans, width)

  expect list.size <= 3 * (width + 2)
  expect list == passed.filter(at => list.has(at))
  expect is_complete == (list == passed)
  if passed.size <= width { expect is_complete }
  expect list.first() == passed.first()

  all = plans.filter_map(plan => plan)
  kept = list.filter_map(at => plans[at])
  expect kept.map(heats => heats.0).min() == all.map(heats => heats.0).min()
  expect kept.map(heats => heats.1).min() == all.map(heats => heats.1).min()
  expect kept.map(((a, b)) => max(a, b)).min() == all.map(((a, b)) => max(a, b)).min()

  gauges = all.map(((a, b)) => [F32(a), F32(b), F32(max(a, b))].list())
  expect list == plain.shortlist(gauges, width).map(at => passed[at])
}

test "a slower plan is kept only if it's a step cooler on some gauge" {
  plans: List<(u8, u8)?> = [(200, 100), (190, 100), (140, 120), (210, 60), (150, 90), (100, 20)]
  expect shortlist(plans, 4).0 == [0, 2, 3, 5]
}

test "a plan may be kept just for its hottest brake" {
  plans: List<(u8, u8)?> = [(200, 20), (20, 200), (100, 100), (110, 110), (120, 120)]
  expect shortlist(plans, 4).0 == [0, 1, 2]
}

test "plans that are all equally hot come down to the quickest" {
  plans: List<(u8, u8)?> = [none, (90, 90), (90, 90), (90, 90)]
  expect shortlist(plans, 2).0 == [1]
}
