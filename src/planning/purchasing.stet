// Looks for the dates and the packs that cost least together, where some parts have terms.
import random { Rng }
import ./allocation { Allocation }
import ./ordering
import ./packing { Budget, Choice }
import ./search { Limits, Thoroughness }
import ./sourcing
import ./supplier { exactly }

// Takes an allocation whose orders are exact, and leaves it with the best dates and exact orders
// that it finds, which are no worse.
pub fn improve(edit allocation: Allocation, limits: Limits) -> Thoroughness {
  start = copy allocation

  // A good choice to beat lets `try_all` pass over most dates without fitting any orders.
  refit(edit allocation, allocation.effort() + limits.effort / 2)
  if search.has_few_combinations(allocation, limits.combinations) {
    if try_all(edit allocation, allocation.effort() + limits.effort) { return :exhaustive }
  }

  skip_mostly_spare_parts(edit allocation, allocation.effort() + limits.effort)
  refine(edit allocation, limits)

  // Those steps don't start buying one part as they skip another, so they may have given up on the
  // sites that a stand-in could serve.
  if with_stand_ins(start, limits) is some(choice) and choice.cost < allocation.cost() {
    packing.adopt(edit allocation, choice)
    refine(edit allocation, limits)
  }

  resume(edit allocation, limits)
}

// Like `improve`, but it looks only near the allocation's own dates and orders.
pub fn resume(edit allocation: Allocation, limits: Limits) -> Thoroughness {
  refit(edit allocation, allocation.effort() + limits.effort / 2)
  deadline = allocation.effort() + limits.polishing * limits.effort
  if polish(edit allocation, deadline) { :local } else { :cut_short }
}

fn refine(edit allocation: Allocation, limits: Limits) {
  refit_orders(edit allocation, brief_deadline(allocation, limits))
  choose_parts(edit allocation, brief_deadline(allocation, limits))
  shake_dates_and_orders(edit allocation, brief_deadline(allocation, limits))
}

// Returns the best choice that sourcing.stet leads to, unless no part is wasteful.
fn with_stand_ins(take allocation: Allocation, limits: Limits) -> Choice? {
  if sourcing.wasteful(allocation).is_empty() { return none }

  deadline = allocation.effort() + limits.effort / 4
  sourcing.improve(edit allocation, deadline)
  refit(edit allocation, deadline)
  packing.rounded_up(allocation)
}

// Allows a second or two, however large the rollout is. On large ones, five times as much gained
// under 1%, and the search without terms has already taken most of the time that there is.
fn brief_deadline(allocation: Allocation, limits: Limits) -> Int {
  allocation.effort() + min(limits.effort, 50_000_000)
}

// ## A region's date and its orders together

fn refit(edit allocation: Allocation, deadline: Int) {
  loop {
    before = allocation.cost()
    for region in allocation.regions() {
      if allocation.effort() >= deadline { return }
      refit_region(edit allocation, region, deadline)
    }

    if allocation.cost() == before { return }
  }
}

// While its orders are loose, the cost is a lower bound, and so rules out most of its dates.
fn refit_region(edit allocation: Allocation, region: Int, deadline: Int) {
  from = allocation.positions[region]
  var best = packing.rounded_up(allocation)
  ordering.loosen(edit allocation, [region])
  _ = packing.fit(edit allocation, [region], edit best, packing.quick(deadline))
  for direction in [-1, 1] {
    allocation.move(region, from)
    while allocation.effort() < deadline
        and search.next_hope(edit allocation, region, direction, best.cost) is some(position) {
      allocation.move(region, position)
      _ = packing.fit(edit allocation, [region], edit best, packing.quick(deadline))
    }
  }

  packing.adopt(edit allocation, best)
}

// This finds where one region should buy, and send its stock to another.
fn refit_orders(edit allocation: Allocation, deadline: Int) {
  regions = allocation.regions()
  var best = packing.rounded_up(allocation)
  ordering.loosen(edit allocation, regions)
  _ = packing.fit(edit allocation, regions, edit best, packing.quick(deadline))
  packing.adopt(edit allocation, best)
}

// ## Which parts to buy at all

// A minimum is shared by all regions, so no one of them gains by starting or stopping to buy a
// part.
fn choose_parts(edit allocation: Allocation, deadline: Int) {
  try_parts(edit allocation, allocation.suppliers().map(_ => false), deadline)
  loop {
    before = allocation.cost()
    for supplier in allocation.suppliers() {
      if allocation.effort() >= deadline { return }
      try_switching(edit allocation, [supplier], deadline)
    }

    if allocation.cost() == before { return }
  }
}

// Orders that are mostly spare can cost more than all the rest, so going without them is tried
// first, with more effort than `choose_parts` gets. It starts buying nothing in their place.
fn skip_mostly_spare_parts(edit allocation: Allocation, deadline: Int) {
  mostly_spare =
    allocation.suppliers().filter(supplier => allocation.orders(supplier).are_mostly_spare())
  if mostly_spare.size > 1 { try_switching(edit allocation, mostly_spare, deadline) }

  for supplier in mostly_spare {
    if allocation.effort() >= deadline { return }
    try_switching(edit allocation, [supplier], deadline)
  }
}

// Tries skipping each supplier's part if it's bought, and buying it if it's skipped.
fn try_switching(edit allocation: Allocation, suppliers: [Int], deadline: Int) {
  var may_buy = ordering.packs_needed(allocation).map(packs => packs.sum() > 0)
  for supplier in suppliers { may_buy[supplier] = not may_buy[supplier] }
  try_parts(edit allocation, may_buy, deadline)
}

// Lets the dates settle as if just those parts could be bought, by the piece. Then it fits orders
// to them, and keeps the outcome if it's better.
fn try_parts(edit allocation: Allocation, may_buy: [Bool], deadline: Int) {
  before = packing.rounded_up(allocation)
  ordering.allow_only(edit allocation, may_buy)
  search.descend(edit allocation, deadline)
  if allocation.cost() < before.cost {
    ordering.place(edit allocation, ordering.packs_needed(allocation))
    refit(edit allocation, deadline)
    if allocation.cost() < before.cost { return }
  }

  packing.adopt(edit allocation, before)
}

// ## Several regions at once

// The regions whose dates are pushed also choose their orders again.
fn shake_dates_and_orders(edit allocation: Allocation, deadline: Int) {
  search.shake(
    edit allocation,
    allocation.regions(),
    seed: 3,
    deadline,
    (edit shaken, regions, edit rng) => try_shake(edit shaken, regions, edit rng, deadline),
  )
}

fn try_shake(edit allocation: Allocation, regions: [Int], edit rng: Rng, deadline: Int) {
  var best = packing.rounded_up(allocation)
  ordering.loosen(edit allocation, regions)
  reach = search.push(edit allocation, regions, edit rng)

  // Dates settle as if pieces came singly, which may be away from those that finish a pack.
  if rng.chance(0.5) { search.settle(edit allocation, regions, reach) }

  _ = packing.fit(edit allocation, regions, edit best, packing.quick(deadline))
  packing.adopt(edit allocation, best)
}

// ## Every combination

// Leaves the allocation at the best choice that it reaches. Returns false if effort runs out first.
fn try_all(edit allocation: Allocation, deadline: Int) -> Bool {
  var best = packing.rounded_up(allocation), is_done = false
  regions = allocation.regions()
  ordering.loosen(edit allocation, regions)
  allocation.move_all(List.filled(regions.size, 0))
  while not is_done and allocation.effort() < deadline {
    if not packing.fit(edit allocation, regions, edit best, Budget { deadline }) { break }
    is_done = not search.next_combination(edit allocation)
  }

  packing.adopt(edit allocation, best)
  is_done
}

// ## One date or one pack at a time

// Goes on until no region has a better date with the same orders, and no order is better with a
// pack more or fewer. Returns false if effort runs out first.
fn polish(edit allocation: Allocation, deadline: Int) -> Bool {
  loop {
    // That has to hold of the orders that the plan will show.
    shown = ordering.packs_to_order(allocation)
    ordering.place(edit allocation, shown)
    before = allocation.cost()
    if not search.sweep(edit allocation, deadline) { return false }

    for supplier in allocation.suppliers() {
      for region in 0..allocation.positions.size {
        if allocation.effort() >= deadline { return false }
        adjust_order(edit allocation, supplier, region)
      }
    }

    if allocation.cost() == before and ordering.packs_to_order(allocation) == shown { return true }
  }
}

// The step doubles while it helps, since an order may be thousands of packs from its best.
fn adjust_order(edit allocation: Allocation, supplier: Int, region: Int) {
  for direction in [-1, 1] {
    var step = direction
    while try_packs(edit allocation, supplier, region, step) { step *= 2 }
  }
}

fn try_packs(edit allocation: Allocation, supplier: Int, region: Int, step: Int) -> Bool {
  (from, before) = (allocation.orders(supplier).range(region).least, allocation.cost())
  if from + step < 0 { return false }
  if before.plus(allocation.orders(supplier).least_change(region, from + step)) >= before {
    return false
  }

  allocation.limit(supplier, region, exactly(from + step))
  if allocation.cost() < before { return true }

  allocation.limit(supplier, region, exactly(from))
  false
}
