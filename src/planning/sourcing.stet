// Looks for stand-ins to buy in place of the parts whose terms make them wasteful.
//
// By the piece, the cheapest part wins whatever its terms are, so its stand-ins aren't bought until
// it's skipped in every region at once. This skips parts, and meanwhile lets every other be bought,
// since a stand-in is no use without the rest of its set.
import ./allocation { Allocation }
import ./ordering { Rounded }
import ./packing { Choice }
import ./search
import ./supplier { Range, cost_if_spare, exactly }

// A part is wasteful if what's used falls short of its minimum, or its orders are mostly spare.
// Returns their suppliers, with the dearest waste first.
pub fn wasteful(allocation: Allocation) -> List<Int> {
  allocation.suppliers()
    .filter(supplier => {
      orders = allocation.orders(supplier)
      orders.fall_short() or orders.are_mostly_spare()
    })
    .sorted_by(supplier => {
      orders = allocation.orders(supplier)
      -cost_if_spare(orders.part, orders.spare()).cents
    })
}

// Leaves the allocation with exact orders, which are no worse than its own rounded up.
pub fn improve(edit allocation: Allocation, deadline: Int) {
  var best = packing.rounded_up(allocation)
  ordering.allow_only(edit allocation, allocation.suppliers().map(_ => true))
  explore(edit allocation, skipped: [], kept: [], edit best, deadline)
  packing.adopt(edit allocation, best)
}

// ## With other dates

// Starts with every part allowed but those that are skipped. One that's wasteful even in the best
// orders at these dates may be needed by just a few sites, so the dates then settle without it.
// Those in `kept` have had their turn, so that no set of parts is skipped twice.
fn explore(
  edit allocation: Allocation,
  skipped: [Int],
  kept: [Int],
  edit best: Choice,
  deadline: Int,
) {
  for family in copy allocation.supplies.families {
    order_cheapest(edit allocation, family, deadline)
  }

  here = packing.rounded_up(allocation)
  if here.cost < best.cost { best = copy here }

  untried = wasteful(allocation).filter(supplier => not kept.has(supplier))
  for at, supplier in untried {
    if allocation.effort() >= deadline { return }

    ordering.allow_only(
      edit allocation,
      allocation.suppliers().map(each => each != supplier and not skipped.has(each)),
    )
    allocation.move_all(here.positions)
    search.descend(edit allocation, deadline)

    // A step is no help to a region whose first site can't be equipped.
    if allocation.cost().missing > 0 { _ = search.sweep(edit allocation, deadline) }

    if allocation.cost() < best.cost {
      // allow(may-not-terminate): each level skips one more part
      explore(edit allocation, skipped + [supplier], kept + untried[..at], edit best, deadline)
    }
  }
}

// ## At the same dates
// There, families don't affect each other's costs, so each is searched by itself.

// Makes a family's orders exact, skipping whichever of its parts leave them cheapest.
fn order_cheapest(edit allocation: Allocation, family: [Int], deadline: Int) {
  var best = ordering.round_up(allocation, family)
  try_skipping(edit allocation, family, kept: [], edit best, deadline)
  for i, supplier in family {
    for region, packs in best.packs[i] { allocation.limit(supplier, region, exactly(packs)) }
  }
}

// Skipping more parts can't lower the cost by the piece, so that's a lower bound.
fn try_skipping(
  edit allocation: Allocation,
  family: [Int],
  kept: [Int],
  edit best: Rounded,
  deadline: Int,
) {
  if allocation.cost() >= best.cost { return }
  try_rounding(edit allocation, family, edit best)

  in_use = family
    .filter(supplier => allocation.orders(supplier).used_in_all() > 0 and not kept.has(supplier))
    .sorted_by(supplier => -ordering.round_up(allocation, [supplier]).cost.cents)
  for at, supplier in in_use {
    if allocation.cost() >= best.cost or allocation.effort() >= deadline { return }

    ordering.allow(edit allocation, supplier, may_buy: false)

    // allow(may-not-terminate): each level skips one more part
    try_skipping(edit allocation, family, kept + in_use[..at], edit best, deadline)
    ordering.allow(edit allocation, supplier, may_buy: true)
  }
}

// Tries the orders as they are, and then with each minimum paid for, since its spare pieces may
// take the place of another part's.
fn try_rounding(edit allocation: Allocation, family: [Int], edit best: Rounded) {
  unpaid = ordering.round_up(allocation, family)
  short = family.filter(supplier => allocation.orders(supplier).fall_short())
  for supplier in short {
    orders = allocation.orders(supplier)
    region = allocation.regions().max_by(each => orders.used(each)) else continue
    allocation.limit(supplier, region, Range { ..orders.widest(), least: 1 })
  }

  for rounded in [unpaid, ordering.round_up(allocation, family)] {
    if rounded.cost < best.cost { best = rounded }
  }

  for supplier in short { ordering.allow(edit allocation, supplier, may_buy: true) }
}
