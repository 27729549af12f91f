import ./books
import ./model
import ./rollout { Rollout }
import ./samples { add_sites, add_stock }
import ./supplies { Options }

fn searched(world: Rollout, limits: Limits, may_buy: Bool = true) -> (Allocation, Thoroughness) {
  var found = Allocation(world, Options { may_transfer: true, may_buy })
  thoroughness = improve(edit found, limits)
  (found, thoroughness)
}

test "a small rollout gets the cheapest plan that there is" (seed: u64, may_buy: Bool) {
  world = samples.generated(seed, region_count: 2, site_count: 4, day_count: 6)
  (found, thoroughness) = searched(world, Limits {}, may_buy)
  expect thoroughness == :exhaustive
  expect books.audit(world, found.proposal(world)).costs.total.units
    == model.least_cost(world, may_buy)
}

test "a region gives up stock that another can use without a transfer" {
  var world = samples.empty()
  add_sites(edit world, "north", [10, 11, 12])
  add_sites(edit world, "south", [10, 11, 12])
  add_stock(edit world, "south", "R1", 3)
  add_stock(edit world, "south", "B1", 6)
  (found, thoroughness) = searched(world, Limits { combinations: 0 })
  expect found.positions == [0, 3] and thoroughness == :local
}

test "on these rollouts, stepwise search finds what trying everything does" {
  set_time_limit(120s)
  for seed in 0..100 {
    world = samples.generated(u64(seed), region_count: 4, site_count: 40, day_count: 8)
    (best, thoroughness) = searched(world, Limits {})
    expect thoroughness == :exhaustive
    expect searched(world, Limits { combinations: 0 }).0.cost().cents == best.cost().cents
  }
}

test "a search that runs out of effort says so, and still leaves a sound plan" (seed: u64) {
  world = samples.generated(seed, region_count: 4, site_count: 40, day_count: 8)
  (found, thoroughness) = searched(world, Limits { effort: each(0, 30) })
  expect found.proposal(world).is_sound(world)
  expect thoroughness == :cut_short or found.cost() == searched(world, Limits {}).0.cost()
}

test "wherever effort runs out, no combination that was reached costs less" (
  seed: u64,
  effort: u16,
) {
  world = samples.generated(seed, region_count: 4, site_count: 40, day_count: 8)
  var found = Allocation(world, Options { may_transfer: true, may_buy: false })
  var walked = copy found
  deadline = found.effort() + effort

  _ = try_all(edit found, deadline)
  while next_combination(edit walked) and walked.effort() < deadline {
    expect found.cost() <= walked.cost()
  }
}

test "a search that ends by itself leaves no region with a better date" (seed: u64) {
  world = samples.generated(seed, region_count: 5, site_count: 60, day_count: 20)
  var found = Allocation(world, Options { may_transfer: true, may_buy: true })
  expect sweep(edit found, deadline: Int.max_value())

  (best, lowest) = (copy found.positions, found.cost())
  for region, chosen in best {
    for position in 0..=found.last_position(region) {
      found.move(region, position)
      expect found.cost() >= lowest
    }

    found.move(region, chosen)
  }
}
