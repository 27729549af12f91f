import /src/units { Money }
import ./books
import ./ordering { Packs }
import ./rollout { Rollout }
import ./samples { add_sites, add_stock }
import ./supplies { Options }

fn starting_from(world: Rollout, positions: [Int], packs: Packs) -> Allocation {
  var start = Allocation(world, Options { may_transfer: true, may_buy: true })
  ordering.place(edit start, packs)
  start.move_all(positions)
  start
}

// Searches step by step, and returns the dates, the packs and the total.
fn improved(world: Rollout, positions: [Int], packs: Packs) -> (List<Int>, Packs, Money) {
  var found = starting_from(world, positions, packs)
  expect improve(edit found, Limits { combinations: 0 }) == :local
  (
    found.positions,
    ordering.packs_to_order(found),
    books.audit(world, found.proposal(world)).costs.total,
  )
}

test "a region changes over sooner to drop a pack, though neither step pays alone" {
  var world = samples.empty()
  add_sites(edit world, "north", [20, 21, 22])
  add_stock(edit world, "north", "R1", 3)
  world.parts["R1"].stranded_value = 150
  world.parts["B1"].pack_size = 4
  expect improved(world, [3], [[2]]) == ([2], [[1]], 310)
}

test "a region changes over later to finish a pack" {
  var world = samples.empty()
  add_sites(edit world, "north", [20, 21])
  add_stock(edit world, "north", "R1", 1)
  world.parts["R1"].price = 50
  world.parts["R1"].last_order_day = samples.day(30)
  world.parts["B1"].pack_size = 4
  expect improved(world, [1], [[1]]) == ([2], [[1]], 210)
}

test "all the regions skip a part together, or take it on, as its minimum decides" {
  var world = samples.radios_alone(region_count: 6, days: 1)
  (zeros, ones, twos) = (List.filled(6, 0), List.filled(6, 1), List.filled(6, 2))
  world.parts["B1"].minimum_order = 74
  expect improved(world, ones, [twos]) == (zeros, [zeros], 5400)
  world.parts["B1"].minimum_order = 73
  expect improved(world, zeros, [zeros]) == (ones, [[63, 2, 2, 2, 2, 2]], 5360)
}

// The other steps seldom leave it anything to do, so it's given a poor start.
test "polishing by itself leaves no better date, and no better number of packs" (
  seed: u64,
  packs: u8,
) {
  world = samples.generated_with_terms(seed, region_count: 4, site_count: 30)
  var found = starting_from(world, [], [])
  ordering.place(
    edit found,
    found.suppliers().map(_ => found.regions().map(region => Int(packs) % (region + 4))),
  )
  expect polish(edit found, deadline: Int.max_value())

  var shown = starting_from(world, found.positions, ordering.packs_to_order(found))
  expect shown.cost() == found.cost() and packing.rounded_up(found).cost == found.cost()
  for region, chosen in found.positions {
    for position in 0..=found.last_position(region) {
      shown.move(region, position)
      expect shown.cost() >= found.cost()
    }

    shown.move(region, chosen)
    for supplier, counts in ordering.packs_to_order(found) {
      for count in [max(counts[region] - 1, 0), counts[region] + 1, counts[region]] {
        shown.limit(supplier, region, exactly(count))
        expect shown.cost() >= found.cost()
      }
    }
  }
}

test "on these rollouts with terms, stepwise search finds what trying everything does" {
  set_time_limit(5m)
  for seed in 0..60 {
    plain = samples.varied(u64(seed), region_count: 3, site_count: 12, day_count: 4)
    world = samples.with_terms_added(u64(seed), plain, scale: 6)
    var best = starting_from(world, [], [])
    expect improve(edit best, Limits {}) == :exhaustive
    expect improved(world, [], []).2 == books.audit(world, best.proposal(world)).costs.total
  }
}

test "parts whose orders are mostly spare are skipped, and the others are kept" {
  var world = samples.empty()
  add_sites(edit world, "north", [20, 21])
  add_stock(edit world, "north", "R1", 1)
  world.parts["R1"].last_order_day = samples.day(30)
  world.parts["R1"].minimum_order = 50
  world.parts["B1"].pack_size = 2

  var found = starting_from(world, [2], [[1], [2]])
  skip_mostly_spare_parts(edit found, deadline: Int.max_value())
  expect found.positions == [1] and ordering.packs_to_order(found) == [[0], [1]]
}
