// Values the working days on either side of each region's changeover, if their sites can be
// equipped. `stock` is the value of all the old stock, which an allocation's cost leaves out.
import time { Date }
import /src/units { Code, Money }
import ./allocation { Allocation }
import ./contest { Contest }
import ./flow { Cost }
import ./ordering
import ./packing { Budget }
import ./search { Limits, Thoroughness }

// What the whole plan would cost if one region changed over on another date.
pub data Alternative { region: Code, changeover: Date?, total: Money }

// `buys` says which of the contest's plans was chosen. This also returns how thorough that plan is,
// since it's only exhaustive if these totals are the cheapest too.
pub fn dates(
  take found: Contest,
  buys: Bool,
  stock: Money,
  limits: Limits,
) -> (List<Alternative>, Thoroughness) {
  claim (result.1 is :cut_short) == ((old found).thoroughness() is :cut_short)

  thoroughness = found.thoroughness()
  if found.buying.allocation.suppliers().is_empty() or thoroughness is :cut_short {
    chosen = if buys { found.buying.allocation } else { found.frugal.allocation }
    return (without_packs(chosen, stock), thoroughness)
  }

  // With terms, the totals allow for a purchase even if the plan has none.
  if not buys { found.reset_buying() }

  buying = found.buying.allocation
  if thoroughness is :exhaustive and cheapest(buying, stock, limits) is some(alternatives) {
    return (alternatives, :exhaustive)
  }

  (workable(buying, stock, limits), :local)
}

// For an allocation that orders nothing under terms.
fn without_packs(take allocation: Allocation, stock: Money) -> List<Alternative> {
  value_each(edit allocation, stock, (edit moved, _) => moved.cost())
}

// Each total is the cheapest within the terms. It's none if that takes too much effort to confirm.
fn cheapest(take allocation: Allocation, stock: Money, limits: Limits) -> List<Alternative>? {
  budget = Budget { deadline: allocation.effort() + limits.effort }
  ordering.loosen(edit allocation, allocation.regions())

  var is_sure = true
  alternatives = value_each(edit allocation, stock, (edit moved, _) => {
    var best = packing.rounded_up(moved)
    if not packing.fit(edit moved, moved.regions(), edit best, budget) { is_sure = false }
    best.cost
  })

  if is_sure { alternatives } else { none }
}

// Each total is the lower of two plans within the terms. In one, every region buys what it would
// without terms, rounded up. In the other, only the region that moves changes its orders.
fn workable(take allocation: Allocation, stock: Money, limits: Limits) -> List<Alternative> {
  budget = packing.quick(deadline: allocation.effort() + limits.effort)
  chosen = packing.rounded_up(allocation)
  var loose = copy allocation
  ordering.loosen(edit loose, loose.regions())

  value_each(edit loose, stock, (edit moved, region) => {
    var best = packing.rounded_up(moved)
    if allocation.effort() < budget.deadline {
      ordering.loosen(edit allocation, [region])
      allocation.move(region, moved.positions[region])
      _ = packing.fit(edit allocation, [region], edit best, budget)
      packing.adopt(edit allocation, chosen)
    }

    best.cost
  })
}

const days_either_side = 3

// `cost_of` is given the allocation with one region moved, and that region.
fn value_each(
  edit allocation: Allocation,
  stock: Money,
  cost_of: fn(edit Allocation, Int) -> Cost,
) -> List<Alternative> {
  var alternatives = List<Alternative>()
  for region, chosen in copy allocation.positions {
    last = min(chosen + days_either_side, allocation.last_position(region))
    for position in max(chosen - days_either_side, 0)..=last {
      allocation.move(region, position)
      if position == chosen or allocation.cost().missing > 0 { continue }

      alternatives.push(Alternative {
        region: allocation.region_code(region),
        changeover: allocation.changeover(region, position),
        total: stock + Money.units(cost_of(edit allocation, region).cents),
      })
    }

    allocation.move(region, chosen)
  }

  alternatives
}
