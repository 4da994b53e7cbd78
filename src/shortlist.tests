// What two gauges read for each plan, or none for a plan that didn't get through.
fn trial_of(plans: [(u8, u8)?]) -> Trial {
  var heats = List.filled(2 * plans.size.ceil_div(lanes), [F32.infinity(); lanes])
  for at, plan in plans {
    (first, second) = plan else continue
    heats[at / lanes * 2][at % lanes] = F32(first)
    heats[at / lanes * 2 + 1][at % lanes] = F32(second)
  }

  Trial { gauges: 2, heats }
}

test "the quickest and each gauge's coolest are kept, and nothing that failed" (
  some_plans: List<(u8, u8)?>,
  more_plans: [(u8, u8)?; 20],
  size: u8,
) {
  plans = some_plans + more_plans
  width = Width(2 + size % 32)
  passed = List.filled_by(plans.size, at => at).filter(at => plans[at] is not none)
  list = shortlist(trial_of(plans), width)

  expect list.plans.size <= 2 * (width + 2)
  expect list.plans == passed.filter(at => list.plans.has(at))
  expect list.is_complete == (list.plans == passed)
  if passed.size <= width { expect list.is_complete }
  expect list.plans.first() == passed.first()

  all = plans.filter_map(plan => plan)
  kept = list.plans.filter_map(at => plans[at])
  expect kept.map(heats => heats.0).min() == all.map(heats => heats.0).min()
  expect kept.map(heats => heats.1).min() == all.map(heats => heats.1).min()
}

test "a slower plan is kept only if it's a step cooler on some gauge" {
  plans: List<(u8, u8)?> = [(200, 100), (190, 100), (140, 120), (210, 60), (150, 90), (100, 20)]
  expect shortlist(trial_of(plans), 4).plans == [0, 2, 3, 5]
}

test "plans that are all equally hot come down to the quickest" {
  plans: List<(u8, u8)?> = [none, (90, 90), (90, 90), (90, 90)]
  expect shortlist(trial_of(plans), 2).plans == [1]
}
