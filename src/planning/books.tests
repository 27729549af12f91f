import /src/catalog { Pieces }
import ./proposal { Assignment }
import ./samples { add_sites, add_stock, allow }

test "the books count each piece once, and cost each source" {
  var world = samples.empty()
  add_sites(edit world, "north", [20])
  add_stock(edit world, "south", "R1", 3)
  allow(edit world, "B2", "B1")
  draws: List<Draw> = [
    Draw { pieces: Pieces { part: "R1", quantity: 1 }, source: :lot(0) },
    Draw { pieces: Pieces { part: "B1", quantity: 1 }, source: :purchase },
    Draw { pieces: Pieces { part: "B2", quantity: 1, in_place_of: "B1" }, source: :new_supply },
  ]

  assignment = Assignment { site: world.sites[0], model: :old, draws }
  books = audit(world, Proposal { changeovers: Map(), assignments: [assignment] })
  expect books.balances == [
    Balance { part: "R1", stock: 3, purchased: 0, used: 1, leftover: 2 },
    Balance { part: "B1", stock: 0, purchased: 1, used: 1, leftover: 0 },
  ]
  expect books.costs
    == Costs { leftovers: 1800, transfers: 25, stand_ins: 55, purchase: 40, total: 1920 }
}

test "stock that stays in its region is free, and so is a new part in its own place" {
  var world = samples.empty()
  add_sites(edit world, "north", [20])
  add_stock(edit world, "north", "B1", 2)
  allow(edit world, "B1", "B2")
  draws: List<Draw> = [
    Draw { pieces: Pieces { part: "R2", quantity: 1, in_place_of: "R2" }, source: :new_supply },
    Draw { pieces: Pieces { part: "B1", quantity: 2, in_place_of: "B2" }, source: :lot(0) },
  ]

  proposed = Proposal {
    changeovers: Map.of(world.sites, site => (copy site.region, site.planned_on)),
    assignments: [Assignment { site: world.sites[0], model: :new, draws }],
  }

  expect audit(world, proposed).costs.total == 0
}
