// Finds the cheapest orders within the terms, for dates that stay as they are.
//
// It's a branch and bound. While an order has a range of packs, the allocation's cost is a lower
// bound. An order that breaks the terms has its range split in two, so that neither half does that
// in the same way, and a half is dropped once it can't beat the best orders so far.
import ./allocation { Allocation }
import ./flow { Cost }
import ./ordering { Packs, Rounded }
import ./supplier { Range, cost_if_spare }

// Dates and orders that keep to the terms, once each minimum is made up.
pub data Choice { cost: Cost, positions: List<Int>, packs: Packs }

// This costs what the allocation's `proposal` does.
pub fn rounded_up(allocation: Allocation) -> Choice {
  Rounded { cost, packs } = ordering.round_up(allocation, allocation.suppliers())
  Choice { cost, positions: allocation.positions, packs }
}

// The allocation then costs at most what the choice does.
pub fn adopt(edit allocation: Allocation, choice: Choice) {
  allocation.move_all(choice.positions)
  ordering.place(edit allocation, choice.packs)
}

pub data Budget {
  deadline: Int,
  tries: Int? = none,  // For each order that's being chosen.
}

// This is nearly always enough for the orders of a region or two.
pub fn quick(deadline: Int) -> Budget { Budget { deadline, tries: 16 } }

// Chooses the orders of the regions that have been loosened, and leaves them loose. All the others'
// have to be exact. It replaces `best` if it finds better, and returns false if the budget ran out
// before it was sure of its answer.
pub fn fit(edit allocation: Allocation, regions: [Int], edit best: Choice, budget: Budget) -> Bool {
  if allocation.cost() >= best.cost { return true }

  // Families don't affect each other's costs, so each is searched by itself.
  var found = Choice { ..rounded_up(allocation), cost: allocation.cost() }, is_sure = true
  for suppliers in copy allocation.supplies.families {
    var family = Family {
      suppliers,
      regions,
      loose_cost: allocation.cost(),
      excess: best.cost.minus(found.cost),
    }

    if not family.search(edit allocation, budget) { is_sure = false }

    packs = family.packs else return is_sure
    for i, supplier in suppliers { found.packs[supplier] = packs[i] }
    found.cost = found.cost.plus(family.excess)
  }

  best = found
  is_sure
}

// The search of the orders for one family of parts, in some regions.
type Family {
  suppliers: [Int],
  regions: [Int],
  loose_cost: Cost,
  // What `packs` add to the loose cost. Until there are any, it's what they must beat.
  excess: Cost,
  packs: Packs? = none,
}

// It narrows one order's range, and applies after `depth` other cuts.
type Cut { supplier: Int, region: Int, range: Range, depth: Int }

fn Family.search(edit self, edit allocation: Allocation, budget: Budget) -> Bool {
  var waiting = List<Cut>(), undoing = List<Cut>(), tried = 0
  loop {
    waiting.append(@visit(allocation, depth: undoing.size))
    tried += 1
    if allocation.effort() >= budget.deadline { break }
    if budget.tries is some(tries) and tried >= tries * @suppliers.size * @regions.size { break }

    cut = waiting.pop() else break
    undo(edit allocation, edit undoing, cut.depth)
    undoing.push(Cut { ..cut, range: allocation.orders(cut.supplier).range(cut.region) })
    allocation.limit(cut.supplier, cut.region, cut.range)
  }

  undo(edit allocation, edit undoing, depth: 0)
  waiting.is_empty()
}

fn undo(edit allocation: Allocation, edit undoing: List<Cut>, depth: Int) {
  while undoing.size > depth and undoing.pop() is some(cut) {
    allocation.limit(cut.supplier, cut.region, cut.range)
  }
}

// Tries rounding up the orders as they are. Returns the cuts to try next, with the likelier one
// last.
fn Family.visit(edit self, allocation: Allocation, depth: Int) -> List<Cut> {
  least = allocation.cost().minus(@loose_cost)
  if least >= @excess { return [] }

  Rounded { cost, packs } = ordering.round_up(allocation, @suppliers)
  if cost.minus(@loose_cost) < @excess { (@excess, @packs) = (cost.minus(@loose_cost), packs) }
  if least >= @excess { return [] }

  (supplier, region, at_most) =
    @worst_fit(allocation) else panic("rounding only costs where the terms are broken")
  orders = allocation.orders(supplier)
  fewer = Cut { supplier, region, range: Range { ..orders.range(region), most: at_most }, depth }
  more = Cut { ..fewer, range: Range { ..orders.range(region), least: at_most + 1 } }
  over = orders.used(region) - at_most * orders.part.pack_size
  if 2 * over < orders.part.pack_size { [more, fewer] } else { [fewer, more] }
}

// Returns the supplier and region of the order that's dearest to bring within the terms, and the
// number of packs after which to split its range.
fn Family.worst_fit(self, allocation: Allocation) -> (Int, Int, Int)? {
  var worst: (Int, Int, Int)? = none, highest = Cost {}
  for supplier in @suppliers {
    orders = allocation.orders(supplier)
    unpaid = orders.unpaid_minimum()
    for region in @regions {
      used = orders.used(region)
      if used <= orders.range(region).least * orders.part.pack_size { continue }

      // One pack is enough to make the whole minimum count, and the largest order is tried first.
      (at_most, at_stake) = if unpaid > 0 {
        (0, unpaid + used)
      } else {
        (used / orders.part.pack_size, used.round_up(orders.part.pack_size) - used)
      }

      if cost_if_spare(orders.part, at_stake) > highest {
        worst = (supplier, region, at_most)
        highest = cost_if_spare(orders.part, at_stake)
      }
    }
  }

  worst
}
