import random

test "pruning drops just the links that no recent one leads back to" (seed: u64, size: u8) {
  var history = History.new(), rng = random.new(seed)
  count = 2 + Int(size)
  for at in 1..count {
    action = history.add_action(:drive(1, at))
    _ = history.add_links([Link { before: u32(rng.between(max(at - 90, 0), at - 1)), action }])
  }

  first = rng.between(1, count - 1)
  plans = history.links[first..].map(link => history.orders_of(link))
  dropped = history.prune(first)
  expect history.links[first - dropped..].map(link => history.orders_of(link)) == plans

  // Each link has a gear of its own, apart from the root.
  expect history.links.size
    == 1 + Set.of(plans.flat_map(plan => plan.legs).map(leg => leg.gear)).size
}
