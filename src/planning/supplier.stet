// The orders for one part that has terms, as nodes in the network. There's one for each region.
//
// A flow can't keep to whole packs, so each order is given a range of them. The packs up to its
// `least` are paid for in advance, as if they'd all be spare, and each piece earns its stranded
// value back by being used, as stock does. Beyond those, pieces are bought one by one. So no order
// in the range costs less than the network says, and if the range is one number, that's exact.
import /src/catalog { Part }
import ./flow { Cost, Link, Network, Supply, Valve, unlimited }

// Both are numbers of packs.
pub data Range { least: Int, most: Int }

pub fn exactly(packs: Int) -> Range { Range { least: packs, most: packs } }

type Order { node: Int, prepaid: Valve, beyond: Valve, range: Range }

pub type Supplier {
  pub readonly part: Part,
  widest: Range,  // No region could use more.
  orders: List<Order>,
  least_packs: Int = 0,  // Of all the orders together.

  // Once any order has a pack, the rest of the minimum is prepaid too, and any order may draw on
  // it.
  shortfall: Valve,
  one_by_one: Valve,
}

// Every order starts at no packs. `id` is the supply id of all that's bought.
pub fn Supplier.new(
  edit network: Network,
  part: Part,
  id: Int,
  regions: Int,
  most_pieces: Int,
) -> Supplier {
  prepaid_pieces = Supply {
    id,
    capacity: 0,
    cost: Cost.of(cents: -part.stranded_value.units, bought_and_used: 1),
  }

  priced_pieces = Supply {
    id,
    capacity: unlimited,
    cost: Cost.of(cents: part.price.units, bought: 1, bought_and_used: 1),
  }

  from = network.add_node([prepaid_pieces, priced_pieces], [])
  [shortfall, one_by_one] = network.valves(from) else panic("it has two supplies")

  var orders = List<Order>()
  for _ in 0..regions {
    node = network.add_node([prepaid_pieces], [Link { from, cost: Cost {} }])
    [beyond, prepaid] = network.valves(node) else panic("it has a link and a supply")
    network.set_capacity(beyond, 0)
    orders.push(Order { node, prepaid, beyond, range: exactly(0) })
  }

  widest = Range { least: 0, most: most_pieces.ceil_div(part.pack_size) }
  Supplier { part, widest, orders, shortfall, one_by_one }
}

pub fn Supplier.node(self, region: Int) -> Int { @orders[region].node }

pub fn Supplier.limit(edit self, edit network: Network, region: Int, range: Range) {
  require 0 <= range.least <= range.most

  order = @orders[region]
  @orders[region].range = range
  @least_packs += range.least - order.range.least

  // Opening a valve before closing another saves a long search for pieces in the meantime.
  beyond = (range.most - range.least) * @part.pack_size
  if range.least < order.range.least { network.set_capacity(order.beyond, beyond) }
  network.set_capacity(order.prepaid, range.least * @part.pack_size)
  network.set_capacity(order.beyond, beyond)
  network.set_capacity(@shortfall, @packs_lacking(@least_packs) * @part.pack_size)
}

// How many more it takes to reach the minimum, which doesn't apply if none are bought.
fn Supplier.packs_lacking(self, packs: Int) -> Int {
  if packs == 0 {
    0
  } else {
    max(Int(@part.minimum_order).ceil_div(@part.pack_size) - packs, 0)
  }
}

fn Supplier.pieces_billed(self, packs: Int) -> Int {
  (packs + @packs_lacking(packs)) * @part.pack_size
}

pub fn cost_if_spare(part: Part, pieces: Int) -> Cost {
  Cost.of(cents: (part.price.units + part.stranded_value.units) * pieces, bought: pieces)
}

fn Supplier.cost_in_advance(self, packs: Int) -> Cost {
  cost_if_spare(@part, @pieces_billed(packs))
}

// The network's total leaves this out.
pub fn Supplier.prepaid(self) -> Cost { @cost_in_advance(@least_packs) }

// ## What the orders come to

// A supplier's orders, as the network is using them now.
pub type Orders { pub readonly part: read Part, supplier: read Supplier, network: read Network }

pub fn Orders.new(supplier: Supplier, network: Network) -> Orders {
  Orders { part: supplier.part, supplier, network }
}

pub fn Orders.range(self, region: Int) -> Range { @supplier.orders[region].range }

pub fn Orders.widest(self) -> Range { @supplier.widest }

// Returns a quick lower bound on how the cost would change if one order became that many packs.
// All the orders have to be exact.
pub fn Orders.least_change(self, region: Int, packs: Int) -> Cost {
  order = @supplier.orders[region]
  prepaid = @supplier.cost_in_advance(@supplier.least_packs + packs - order.range.least)
  prepaid.minus(@supplier.prepaid())
    .plus(@network.least_change(order.prepaid, packs * @part.pack_size))
}

// How many of the pieces that a region buys go to its sites.
pub fn Orders.used(self, region: Int) -> Int {
  order = @supplier.orders[region]
  @network.carried(order.prepaid) + @network.carried(order.beyond)
}

pub fn Orders.used_in_all(self) -> Int {
  List.filled_by(@supplier.orders.size, region => @used(region)).sum()
}

// For each region, the fewest packs that hold what it uses.
pub fn Orders.packs_needed(self) -> List<Int> {
  List.filled_by(@supplier.orders.size, region => @used(region).ceil_div(@part.pack_size))
}

// The same, with the rest of the minimum on the first order, so that none is wholly spare.
pub fn Orders.packs_to_order(self) -> List<Int> {
  var packs = @packs_needed()
  if packs.find_where(count => count > 0) is some(first) {
    packs[first] += @supplier.packs_lacking(packs.sum())
  }

  packs
}

// How many of the pieces in those packs no site would use.
pub fn Orders.spare(self) -> Int { @packs_to_order().sum() * @part.pack_size - @used_in_all() }

pub fn Orders.are_mostly_spare(self) -> Bool { @spare() > @used_in_all() }

pub fn Orders.fall_short(self) -> Bool { 0 < @used_in_all() < @part.minimum_order }

// How the cost would change if just that many packs were ordered in all, and every site kept its
// pieces.
pub fn Orders.rounding(self, packs: Int) -> Cost {
  paid_for = @supplier.pieces_billed(@supplier.least_packs) + @network.carried(@supplier.one_by_one)
  cost_if_spare(@part, @supplier.pieces_billed(packs) - paid_for)
}

// How far the pieces in use fall short of the minimum, if nothing is being paid for that.
pub fn Orders.unpaid_minimum(self) -> Int {
  if @supplier.least_packs > 0 { return 0 }
  max(@part.minimum_order - @network.carried(@supplier.one_by_one), 0)
}
