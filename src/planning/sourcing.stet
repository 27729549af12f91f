// Looks for stand-ins to buy in place of the parts whose terms make them wasteful.
//
// By the piece, the cheapest part wins whatever its terms are, so its stand-ins aren't bought until
// it's skipped in every region at once. This skips parts, and meanwhile lets every other be bought,
// since a stand-in is no use without the rest of its set.
import ./allocation { Allocation }
import ./packing { Choice, Rounded }
import ./search
import ./supplier { Range, exactly }

// A part is wasteful if what's used falls short of its minimum, or its orders are mostly spare. The
// dearest waste comes first.
pub fn wasteful_parts(allocation: Allocation) -> List<Int> {
  allocation.parts()
    .filter(part => falls_short(allocation, part) or allocation.is_mostly_spare(part))
    .sorted_by(part => {
      spare = allocation.ordered(part) - allocation.used_in_all(part)
      -allocation.suppliers()[part].cost_if_spare(spare).cents
    })
}

fn falls_short(allocation: Allocation, part: Int) -> Bool {
  0 < allocation.used_in_all(part) < allocation.suppliers()[part].part.minimum_order
}

// Leaves the allocation with exact orders, which are no worse than its own rounded up.
pub fn improve(edit allocation: Allocation, deadline: Int) {
  var best = packing.rounded_up(allocation)
  allocation.allow_only(allocation.parts().map(_ => true))
  explore(edit allocation, skipped: [], kept: [], edit best, deadline)
  packing.adopt(edit allocation, best)
}

// ## With other dates

// Starts with every part allowed but those that are skipped. One that's wasteful even in the best
// orders at these dates may be needed by just a few sites, so the dates then settle without it.
// Those in `kept` have had their turn, so that no set of parts is skipped twice.
fn explore(
  edit allocation: Allocation,
  skipped: [Int],
  kept: [Int],
  edit best: Choice,
  deadline: Int,
) {
  for family in copy allocation.families() { order_cheapest(edit allocation, family, deadline) }

  here = packing.rounded_up(allocation)
  if here.cost < best.cost { best = copy here }

  wasteful = wasteful_parts(allocation).filter(part => not kept.has(part))
  for at, part in wasteful {
    if allocation.effort() >= deadline { return }

    allocation.allow_only(allocation.parts().map(each => each != part and not skipped.has(each)))
    allocation.move_all(here.positions)
    search.descend(edit allocation, deadline)

    // A step is no help to a region whose first site can't be equipped.
    if allocation.cost().missing > 0 { _ = search.sweep(edit allocation, deadline) }

    if allocation.cost() < best.cost {
      // allow(may-not-terminate): each level skips one more part
      explore(edit allocation, skipped + [part], kept + wasteful[..at], edit best, deadline)
    }
  }
}

// ## At the same dates
// There, families don't affect each other's costs, so each is searched by itself.

// Makes a family's orders exact, skipping whichever of its parts leave them cheapest.
fn order_cheapest(edit allocation: Allocation, family: [Int], deadline: Int) {
  var best = packing.round_orders(allocation, family)
  try_skipping(edit allocation, family, kept: [], edit best, deadline)
  for i, part in family {
    for region, packs in best.packs[i] { allocation.limit(part, region, exactly(packs)) }
  }
}

// Skipping more parts can't lower the cost by the piece, so that's a lower bound.
fn try_skipping(
  edit allocation: Allocation,
  family: [Int],
  kept: [Int],
  edit best: Rounded,
  deadline: Int,
) {
  if allocation.cost() >= best.cost { return }
  try_rounding(edit allocation, family, edit best)

  in_use = family
    .filter(part => allocation.used_in_all(part) > 0 and not kept.has(part))
    .sorted_by(part => -packing.round_orders(allocation, [part]).cost.cents)
  for at, part in in_use {
    if allocation.cost() >= best.cost or allocation.effort() >= deadline { return }

    allocation.allow(part, may_buy: false)

    // allow(may-not-terminate): each level skips one more part
    try_skipping(edit allocation, family, kept + in_use[..at], edit best, deadline)
    allocation.allow(part, may_buy: true)
  }
}

// Tries the orders as they are, and then with each minimum paid for, since its spare pieces may
// take the place of another part's.
fn try_rounding(edit allocation: Allocation, family: [Int], edit best: Rounded) {
  unpaid = packing.round_orders(allocation, family)
  short = family.filter(part => falls_short(allocation, part))
  for part in short {
    region = allocation.regions().max_by(each => allocation.used(part, each)) else continue
    allocation.limit(part, region, Range { ..allocation.suppliers()[part].widest, least: 1 })
  }

  for orders in [unpaid, packing.round_orders(allocation, family)] {
    if orders.cost < best.cost { best = orders }
  }

  for part in short { allocation.allow(part, may_buy: true) }
}
