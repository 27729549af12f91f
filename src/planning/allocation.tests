import ./books
import ./samples { add_sites, add_stock, allow, day }

fn allocate(world: Rollout, positions: [Int], may_buy: Bool = false) -> Allocation {
  var allocated = Allocation(world, Options { may_transfer: true, may_buy })
  allocated.move_all(positions)
  allocated
}

fn costs_at(world: Rollout, positions: [Int], may_buy: Bool = false) -> books.Costs {
  books.audit(world, allocate(world, positions, may_buy).proposal(world)).costs
}

test "a region uses its own stock first, and transfers only what it lacks" {
  var world = samples.empty()
  add_sites(edit world, "north", [10, 11])
  add_stock(edit world, "south", "R1", 2)
  add_stock(edit world, "north", "R1", 1)
  add_stock(edit world, "north", "B1", 4)
  expect costs_at(world, [0]).total == 2860
  expect costs_at(world, [1]).transfers == 0
  expect costs_at(world, [2])
    == books.Costs { leftovers: 900, transfers: 25, stand_ins: 0, purchase: 0, total: 925 }
}

test "stock that's on its way counts from its due date, and later in another region" {
  var world = samples.empty()
  add_sites(edit world, "north", [10])
  add_stock(edit world, "north", "R1", 1)
  for (region, due, missing) in [
    ("north", 10, 0),
    ("north", 11, 2),
    ("south", 7, 0),
    ("south", 8, 2),
  ] {
    var shipped = copy world
    add_stock(edit shipped, region, "B1", 2, day(due))
    expect allocate(shipped, [1]).cost().missing == missing
  }
}

test "the stock on hand is kept for a site that a purchase can't reach in time" {
  var world = samples.empty()
  add_sites(edit world, "north", [20])
  add_sites(edit world, "south", [5])
  add_stock(edit world, "north", "R1", 2)
  add_stock(edit world, "north", "B1", 2)
  expect allocate(world, [1, 1]).cost().missing == 2
  expect costs_at(world, [1, 1], may_buy: true).total == 25 + 2 * 5 + 2 * 40
}

test "old brackets are used up at a new site only if they may stand in for new ones" {
  var world = samples.empty()
  add_sites(edit world, "north", [10])
  add_stock(edit world, "north", "B1", 2)
  allow(edit world, "B2", "B1")
  expect costs_at(world, [0]).leftovers == 80
  allow(edit world, "B1", "B2")
  expect costs_at(world, [0]).leftovers == 0
}
