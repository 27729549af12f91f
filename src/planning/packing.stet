// Finds the cheapest orders within the terms, for dates that stay as they are.
//
// It's a branch and bound. While an order has a range of packs, the allocation's cost is a lower
// bound. An order that breaks the terms has its range split in two, so that neither half does that
// in the same way, and a half is dropped once it can't beat the best orders so far.
import ./allocation { Allocation, Packs }
import ./flow { Cost }
import ./supplier { Range }

// The packs that hold what's used of some parts, and what the allocation would cost with just those
// and the rest of each minimum, whatever the orders' ranges are.
pub data Rounded { cost: Cost, packs: Packs }

pub fn round_orders(allocation: Allocation, parts: [Int]) -> Rounded {
  packs = parts.map(part => allocation.packs_needed_of(part))
  var cost = allocation.cost()
  for i, part in parts { cost = cost.plus(allocation.rounding(part, packs[i].sum())) }
  Rounded { cost, packs }
}

// Dates and orders that keep to the terms, once each minimum is made up.
pub data Choice { cost: Cost, positions: List<Int>, packs: Packs }

// This costs what the allocation's `proposal` does.
pub fn rounded_up(allocation: Allocation) -> Choice {
  Rounded { cost, packs } = round_orders(allocation, allocation.parts())
  Choice { cost, positions: allocation.positions, packs }
}

// The allocation then costs at most what the choice does.
pub fn adopt(edit allocation: Allocation, choice: Choice) {
  allocation.move_all(choice.positions)
  allocation.place(choice.packs)
}

// Lets those regions order any number of packs.
pub fn loosen(edit allocation: Allocation, regions: [Int]) {
  for part in allocation.parts() {
    for region in regions {
      allocation.limit(part, region, allocation.suppliers()[part].widest)
    }
  }
}

pub data Budget {
  deadline: Int,
  tries: Int? = none,  // For each order that's being chosen.
}

// This is nearly always enough for the orders of a region or two.
pub fn quick(deadline: Int) -> Budget { Budget { deadline, tries: 16 } }

// Chooses the orders of the regions that have been loosened, and leaves them loose. All the others'
// have to be exact. It replaces `best` if it finds better, and returns false if the budget ran out
// before it was sure of its answer.
pub fn fit(edit allocation: Allocation, regions: [Int], edit best: Choice, budget: Budget) -> Bool {
  if allocation.cost() >= best.cost { return true }

  // Families don't affect each other's costs, so their choices needn't be tried in combination.
  var found = Choice { ..rounded_up(allocation), cost: allocation.cost() }, is_sure = true
  for parts in copy allocation.families() {
    var family = Family {
      parts,
      regions,
      loose_cost: allocation.cost(),
      excess: best.cost.minus(found.cost),
    }

    if not family.search(edit allocation, budget) { is_sure = false }

    packs = family.packs else return is_sure
    for i, part in parts { found.packs[part] = packs[i] }
    found.cost = found.cost.plus(family.excess)
  }

  best = found
  is_sure
}

// The search of the orders for one family of parts, in some regions.
type Family {
  parts: [Int],
  regions: [Int],
  loose_cost: Cost,
  // What `packs` add to the loose cost. Until there are any, it's what they must beat.
  excess: Cost,
  packs: Packs? = none,
}

// It narrows one order's range, and applies after `depth` other cuts.
type Cut { part: Int, region: Int, range: Range, depth: Int }

fn Family.search(edit self, edit allocation: Allocation, budget: Budget) -> Bool {
  var waiting = List<Cut>(), undoing = List<Cut>(), tried = 0
  loop {
    waiting.append(@visit(allocation, depth: undoing.size))
    tried += 1
    if allocation.effort() >= budget.deadline { break }
    if budget.tries is some(tries) and tried >= tries * @parts.size * @regions.size { break }

    cut = waiting.pop() else break
    undo(edit allocation, edit undoing, cut.depth)
    undoing.push(Cut { ..cut, range: allocation.suppliers()[cut.part].range(cut.region) })
    allocation.limit(cut.part, cut.region, cut.range)
  }

  undo(edit allocation, edit undoing, depth: 0)
  waiting.is_empty()
}

fn undo(edit allocation: Allocation, edit undoing: List<Cut>, depth: Int) {
  while undoing.size > depth and undoing.pop() is some(cut) {
    allocation.limit(cut.part, cut.region, cut.range)
  }
}

// Tries rounding up the orders as they are. Returns the cuts to try next, with the likelier one
// last.
fn Family.visit(edit self, allocation: Allocation, depth: Int) -> List<Cut> {
  least = allocation.cost().minus(@loose_cost)
  if least >= @excess { return [] }

  Rounded { cost, packs } = round_orders(allocation, @parts)
  if cost.minus(@loose_cost) < @excess { (@excess, @packs) = (cost.minus(@loose_cost), packs) }
  if least >= @excess { return [] }

  (part, region, at_most) =
    @worst_fit(allocation) else panic("rounding only costs where the terms are broken")
  seller = allocation.suppliers()[part]
  fewer = Cut { part, region, range: Range { ..seller.range(region), most: at_most }, depth }
  more = Cut { ..fewer, range: Range { ..seller.range(region), least: at_most + 1 } }
  over = allocation.used(part, region) - at_most * seller.part.pack_size
  if 2 * over < seller.part.pack_size { [more, fewer] } else { [fewer, more] }
}

// Returns the part and region of the order that's dearest to bring within the terms, and the number
// of packs after which to split its range.
fn Family.worst_fit(self, allocation: Allocation) -> (Int, Int, Int)? {
  var worst: (Int, Int, Int)? = none, highest = Cost {}
  for part in @parts {
    seller = allocation.suppliers()[part]
    unpaid = allocation.unpaid_minimum(part)
    for region in @regions {
      used = allocation.used(part, region)
      if used <= seller.range(region).least * seller.part.pack_size { continue }

      // One pack is enough to make the whole minimum count, and the largest order is tried first.
      (at_most, at_stake) = if unpaid > 0 {
        (0, unpaid + used)
      } else {
        (used / seller.part.pack_size, used.round_up(seller.part.pack_size) - used)
      }

      if seller.cost_if_spare(at_stake) > highest {
        worst = (part, region, at_most)
        highest = seller.cost_if_spare(at_stake)
      }
    }
  }

  worst
}
