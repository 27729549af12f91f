// Sets and reads an allocation's orders, for the parts that have terms.
import /src/units { Code }
import ./allocation { Allocation }
import ./flow { Cost }
import ./proposal { Proposal }
import ./supplier { exactly }

// Numbers of packs, by supplier and then by region.
pub type Packs = List<List<Int>>

// ## Setting them

// Makes every order exact. If a part falls short of its minimum, the rest is paid for as spare.
pub fn place(edit allocation: Allocation, packs: Packs) {
  for supplier, counts in packs {
    for region, count in counts { allocation.limit(supplier, region, exactly(count)) }
  }
}

// Lets those regions order any number of packs.
pub fn loosen(edit allocation: Allocation, regions: [Int]) {
  for supplier in allocation.suppliers() {
    widest = allocation.orders(supplier).widest()
    for region in regions { allocation.limit(supplier, region, widest) }
  }
}

// Lets every region buy from the supplier by the piece, or not at all.
pub fn allow(edit allocation: Allocation, supplier: Int, may_buy: Bool) {
  range = if may_buy { allocation.orders(supplier).widest() } else { exactly(0) }
  for region in allocation.regions() { allocation.limit(supplier, region, range) }
}

pub fn allow_only(edit allocation: Allocation, may_buy: [Bool]) {
  for supplier, each in may_buy { allow(edit allocation, supplier, each) }
}

// ## Reading them

pub fn packs_needed(allocation: Allocation) -> Packs {
  allocation.suppliers().map(supplier => allocation.orders(supplier).packs_needed())
}

pub fn packs_to_order(allocation: Allocation) -> Packs {
  allocation.suppliers().map(supplier => allocation.orders(supplier).packs_to_order())
}

// The packs that hold what's used from some suppliers, and what the allocation would cost with just
// those and the rest of each minimum, whatever the orders' ranges are.
pub data Rounded { cost: Cost, packs: Packs }

pub fn round_up(allocation: Allocation, suppliers: [Int]) -> Rounded {
  var cost = allocation.cost(), packs = Packs()
  for supplier in suppliers {
    orders = allocation.orders(supplier)
    needed = orders.packs_needed()
    cost = cost.plus(orders.rounding(needed.sum()))
    packs.push(needed)
  }

  Rounded { cost, packs }
}

// The packs that hold what a proposal buys, which may have been made without terms.
pub fn packs_for(allocation: Allocation, proposed: Proposal) -> Packs {
  var bought = Map<(Code, Code), Int>()
  for assignment in proposed.assignments {
    for draw in assignment.draws.filter(each => each.source is :purchase) {
      key = (copy assignment.site.region, copy draw.pieces.part)
      bought.get_or_insert(key, 0) += draw.pieces.quantity
    }
  }

  allocation.suppliers().map(supplier => {
    part = allocation.orders(supplier).part
    allocation.regions().map(region => {
      pieces = bought.get((allocation.region_code(region), copy part.code)) else 0
      pieces.ceil_div(part.pack_size)
    })
  })
}
