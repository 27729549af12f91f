// Looks for the dates and the packs that cost least together, where some parts have terms.
import ./allocation { Allocation }
import ./packing { Budget }
import ./search { Limits, Thoroughness }
import ./supplier { exactly }

// Takes an allocation whose orders are exact, and leaves it with the best dates and exact orders
// that it finds, which are no worse.
pub fn improve(edit allocation: Allocation, limits: Limits) -> Thoroughness {
  if search.has_few_combinations(allocation, limits.combinations) {
    if try_all(edit allocation, allocation.effort() + limits.effort) { return :exhaustive }
  }

  resume(edit allocation, limits)
}

// The same, but it looks only near where the allocation is.
pub fn resume(edit allocation: Allocation, limits: Limits) -> Thoroughness {
  if polish(edit allocation, allocation.effort() + limits.effort) { :local } else { :cut_short }
}

// ## Every combination

// Leaves the allocation at the best choice that it reaches. Returns false if effort runs out first.
fn try_all(edit allocation: Allocation, deadline: Int) -> Bool {
  var best = packing.rounded_up(allocation), is_done = false
  regions = allocation.regions()
  packing.loosen(edit allocation, regions)
  allocation.move_all(List.filled(regions.size, 0))
  while not is_done and allocation.effort() < deadline {
    if not packing.fit(edit allocation, regions, edit best, Budget { deadline }) { break }
    is_done = not search.next_combination(edit allocation)
  }

  packing.adopt(edit allocation, best)
  is_done
}

// ## One date or one pack at a time

// Goes on until no region has a better date with the same orders, and no order is better with a
// pack more or fewer. Returns false if effort runs out first.
fn polish(edit allocation: Allocation, deadline: Int) -> Bool {
  loop {
    // That has to hold of the orders that the plan will show.
    shown = allocation.packs_to_order()
    allocation.place(shown)
    before = allocation.cost()
    if not search.sweep(edit allocation, deadline) { return false }

    for part in 0..shown.size {
      for region in 0..allocation.positions.size {
        if allocation.effort() >= deadline { return false }
        adjust_order(edit allocation, part, region)
      }
    }

    if allocation.cost() == before and allocation.packs_to_order() == shown { return true }
  }
}

// The step doubles while it helps, since an order may be thousands of packs from its best.
fn adjust_order(edit allocation: Allocation, part: Int, region: Int) {
  for direction in [-1, 1] {
    var step = direction
    while try_packs(edit allocation, part, region, step) { step *= 2 }
  }
}

fn try_packs(edit allocation: Allocation, part: Int, region: Int, step: Int) -> Bool {
  (from, before) = (allocation.suppliers()[part].range(region).least, allocation.cost())
  if from + step < 0 { return false }

  allocation.limit(part, region, exactly(from + step))
  if allocation.cost() < before { return true }

  allocation.limit(part, region, exactly(from))
  false
}
