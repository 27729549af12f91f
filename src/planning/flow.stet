// A network that meets its demands at the least cost, and keeps doing so as they rise and fall,
// and as its valves are opened and closed.
//
// The search for changeover dates changes a few demands at a time, many thousands of times, and
// `graph.min_cost_flow` would start from nothing after each. Here a change is sent along the
// cheapest path between its node and the source, which leaves the whole flow the cheapest.

// Costs are compared field by field, so each field only breaks ties in those before it.
pub data Cost {
  missing: Int = 0,  // Pieces that can't be had at all.
  cents: Int = 0,

  // Each holds two tie-breaks, since a field for each would slow every search by a fifth or more.
  first_ties: Int = 0,
  last_ties: Int = 0,
}

pub Cost is Ordered

// The first tie-break in a field counts this much more than the second, which has to stay below it.
pub const tie_weight = 1 << 30

// The tie-breaks count pieces, and apply in this order. Fewer is better, but for the last.
pub fn Cost.of(
  cents: Int = 0,
  bought: Int = 0,
  handled: Int = 0,  // A piece counts once if it's transferred, and once if it stands in.
  bought_and_used: Int = 0,
  stock_used: Int = 0,
) -> Cost {
  Cost {
    cents,
    first_ties: bought * tie_weight + handled,
    last_ties: bought_and_used * tie_weight - stock_used,
  }
}

pub fn Cost.plus(self, other: Cost, times: Int = 1) -> Cost {
  Cost {
    missing: @missing + other.missing * times,
    cents: @cents + other.cents * times,
    first_ties: @first_ties + other.first_ties * times,
    last_ties: @last_ties + other.last_ties * times,
  }
}

pub fn Cost.minus(self, other: Cost) -> Cost { @plus(other, -1) }

pub const unlimited = 1 << 60

// Where pieces enter the network. Its `id` is the caller's own, and each cost is for one piece.
pub data Supply { id: Int, capacity: Int, cost: Cost }

// A way for any number of pieces to come from an earlier node.
pub data Link { from: Int, cost: Cost }

// Arcs come in pairs. The even one carries pieces, and the odd one undoes that, so an odd arc's
// `room` is what its twin is carrying.
type Arc { to: Int, room: Int, cost: Cost }

type Node {
  arcs: List<Int> = [],

  // An arc that has room never costs less than the rise in potential along it. That lets Dijkstra's
  // algorithm be used, although some costs are negative.
  potential: Cost = Cost {},

  // These are left by the last search that reached the node.
  reached_in: Int = 0,
  distance: Cost = Cost {},
  via: Int = 0,
}

// Every supply is an arc from this node.
const source = 0

pub type Network {
  nodes: List<Node> = [Node {}],
  arcs: List<Arc> = [],
  supply_ids: Map<Int, Int> = Map(),  // By arc.
  searches: Int = 0,

  // Each search starts these afresh. They're kept so that it needn't allocate.
  queue: Heap<Visit> = Heap(),
  settled: List<Int> = [],

  pub readonly total: Cost = Cost {},
  pub readonly effort: Int = 0,  // The arcs looked at so far, as a measure of time that repeats.
}

pub fn Network.new() -> Network { Network {} }

// Returns the new node. Add every node before the first demand.
pub fn Network.add_node(edit self, supplies: [Supply], links: [Link]) -> Int {
  require @searches == 0

  node = @nodes.size
  @nodes.push(Node {})
  for link in links { @connect(link.from, node, unlimited, link.cost) }

  for supply in supplies {
    @supply_ids[@arcs.size] = supply.id
    @connect(source, node, supply.capacity, supply.cost)
  }

  ways_in = supplies.map(supply => supply.cost)
    + links.map(link => @nodes[link.from].potential.plus(link.cost))
  @nodes[node].potential = ways_in.min() else panic("a node has a supply or a link")
  node
}

fn Network.connect(edit self, from: Int, to: Int, capacity: Int, cost: Cost) {
  @nodes[from].arcs.push(@arcs.size)
  @arcs.push(Arc { to, room: capacity, cost })
  @nodes[to].arcs.push(@arcs.size)
  @arcs.push(Arc { to: from, room: 0, cost: Cost {}.minus(cost) })
}

// A node whose demand rises needs an unlimited supply, and a demand can't fall below zero.
pub fn Network.change_demand(edit self, node: Int, change: Int) {
  is_rising = change > 0
  var left = change.abs()
  while left > 0 {
    // With its direction as a literal, each copy of the search is spared many multiplications.
    if is_rising { @find_cheapest_path(node, true) } else { @find_cheapest_path(node, false) }
    left -= @send_along_path(node, is_rising, left)
  }
}

// A supply or a link whose capacity can be changed.
pub type Valve { arc: Int }

// Returns one for each of a node's links, and then one for each of its supplies.
pub fn Network.valves(self, node: Int) -> List<Valve> {
  @nodes[node].arcs.filter(arc => arc % 2 == 1).map(back => Valve { arc: back ^ 1 })
}

pub fn Network.carried(self, valve: Valve) -> Int { @arcs[valve.arc ^ 1].room }

// Its cost, less the rise in potential along it.
fn Network.reduced_cost(self, valve: Valve) -> Cost {
  (from, to) = (@arcs[valve.arc ^ 1].to, @arcs[valve.arc].to)
  @arcs[valve.arc].cost.plus(@nodes[from].potential).minus(@nodes[to].potential)
}

// Returns a quick lower bound on how the total would change if the valve had that capacity.
pub fn Network.least_change(self, valve: Valve, capacity: Int) -> Cost {
  reduced = @reduced_cost(valve)
  if reduced < (Cost {}) { Cost {}.plus(reduced, capacity - @carried(valve)) } else { Cost {} }
}

// A link has to come from a node with an unlimited supply. The capacity may be filled for a moment,
// so it can't be `unlimited`, whose cost would overflow.
pub fn Network.set_capacity(edit self, valve: Valve, capacity: Int) {
  (from, to) = (@arcs[valve.arc ^ 1].to, @arcs[valve.arc].to)
  (cost, before) = (@arcs[valve.arc].cost, @carried(valve))

  // An arc that costs less than the rise in potential along it mustn't be left with room.
  after = if @reduced_cost(valve) < (Cost {}) { capacity } else { min(before, capacity) }
  @arcs[valve.arc].room = capacity - after
  @arcs[valve.arc ^ 1].room = after
  @total = @total.plus(cost, after - before)

  // That leaves pieces over at one end and lacking at the other, just as changed demands would.
  if from != source { @change_demand(from, after - before) }
  @change_demand(to, before - after)
}

// What one more piece would cost at a node that feeds no other. If any demands change, the total
// changes by at least the sum of each change times its node's price.
pub fn Network.price(edit self, node: Int) -> Cost {
  @effort += @nodes[node].arcs.size
  var lowest: Cost? = none
  for back in @nodes[node].arcs {
    cost = @nodes[@arcs[back].to].potential.minus(@arcs[back].cost)
    if lowest is not some(other) or cost < other { lowest = cost }
  }

  lowest else panic("a node has a supply or a link")
}

// Returns the nodes where a lower demand would leave fewer pieces missing: those that lack some,
// and those whose pieces could be passed on to one that does.
pub fn Network.contested_nodes(self) -> Set<Int> {
  var waiting = @nodes[source].arcs
    .filter(arc => @arcs[arc].cost.missing > 0 and @carried(Valve { arc }) > 0)
    .map(arc => @arcs[arc].to)
  var contested = Set<Int>()
  while waiting.pop() is some(node) {
    if node == source or contested.has(node) { continue }

    contested.add(node)
    for arc in @nodes[node].arcs {
      if @arcs[arc ^ 1].room > 0 { waiting.push(@arcs[arc].to) }
    }
  }

  contested
}

// The search always goes out from the demand, so for a rise it goes against the pieces' direction.
fn carrying_arc(searched_arc: Int, is_rising: Bool) -> Int {
  if is_rising { searched_arc ^ 1 } else { searched_arc }
}

type Visit { distance: Cost, node: Int }

// This is `<` without its branches, which are hard to predict where many distances tie. Each field
// wins a tie just if those after it are lower.
fn is_lower(a: Cost, b: Cost) -> Bool {
  claim result == (a < b)

  by_last_ties = Int(a.last_ties < b.last_ties)
  by_ties = Int(a.first_ties < b.first_ties + by_last_ties)
  by_cents = Int(a.cents < b.cents + by_ties)
  a.missing < b.missing + by_cents
}

fn is_nearer(a: Visit, b: Visit) -> Bool { is_lower(a.distance, b.distance) }

// Leaves the path in the nodes' `via`, to be followed back from the source.
inline fn Network.find_cheapest_path(edit self, start: Int, is_rising: Bool) {
  @searches += 1
  @reach(start, Cost {}, via: 0)

  sign = if is_rising { 1 } else { -1 }
  @queue.clear()
  @settled.clear()
  @queue.push(Visit { distance: Cost {}, node: start }, is_nearer)
  while @queue.pop(is_nearer) is some(visit) {
    if not @is_shortcut_to(source, visit.distance) { break }
    if visit.distance != @nodes[visit.node].distance { continue }

    @settled.push(visit.node)
    from_here = visit.distance.plus(@nodes[visit.node].potential, -sign)
    @effort += @nodes[visit.node].arcs.size
    for i in 0..@nodes[visit.node].arcs.size {
      searched = @nodes[visit.node].arcs[i]
      carrying = carrying_arc(searched, is_rising)
      if @arcs[carrying].room == 0 { continue }

      next = @arcs[searched].to
      distance = from_here.plus(@arcs[carrying].cost).plus(@nodes[next].potential, sign)
      if @is_shortcut_to(source, distance) and @is_shortcut_to(next, distance) {
        @reach(next, distance, via: searched)
        @queue.push(Visit { distance, node: next }, is_nearer)
      }
    }
  }

  if @nodes[source].reached_in != @searches { panic("there's a way to change the demand") }

  length = @nodes[source].distance
  for node in @settled {
    edit each = @nodes[node]
    each.potential = each.potential.plus(length.minus(each.distance), sign)
  }
}

fn Network.is_shortcut_to(self, node: Int, distance: Cost) -> Bool {
  @nodes[node].reached_in != @searches or distance < @nodes[node].distance
}

fn Network.reach(edit self, node: Int, distance: Cost, via: Int) {
  @nodes[node].reached_in = @searches
  @nodes[node].distance = distance
  @nodes[node].via = via
}

// Returns how many pieces the path had room for.
fn Network.send_along_path(edit self, start: Int, is_rising: Bool, most: Int) -> Int {
  var path = List<Int>(), node = source, amount = most
  while node != start {
    searched = @nodes[node].via
    arc = carrying_arc(searched, is_rising)
    path.push(arc)
    amount = min(amount, @arcs[arc].room)
    node = @arcs[searched ^ 1].to
  }

  for arc in path {
    @arcs[arc].room -= amount
    @arcs[arc ^ 1].room += amount
    @total = @total.plus(@arcs[arc].cost, amount)
  }

  amount
}

// A copy of a network's flow, which is taken apart to say where each piece came from.
pub type Tracer { network: Network }

pub fn Network.tracer(self) -> Tracer { Tracer { network: self } }

pub data Traced { supply_id: Int, quantity: Int }

// Takes that many of the pieces that reach `node`. Those that come by its links are taken first, in
// order, so the first sites get stock and the last get purchases.
pub fn Tracer.take_from(edit self, node: Int, quantity: Int) -> List<Traced> {
  var taken = List<Traced>(), left = quantity
  while left > 0 {
    traced = @take_along_one_path(node, left)
    taken.push(traced)
    left -= traced.quantity
  }

  taken
}

// Takes from 1 to `most` pieces, all from one supply.
fn Tracer.take_along_one_path(edit self, node: Int, most: Int) -> Traced {
  edit network = @network
  var path = List<Int>(), at = node, quantity = most
  while at != source {
    back = network.nodes[at].arcs.first_where(arc => arc % 2 == 1 and network.arcs[arc].room > 0)
      else panic("no more is taken than was demanded")
    path.push(back)
    quantity = min(quantity, network.arcs[back].room)
    at = network.arcs[back].to
  }

  for back in path { network.arcs[back].room -= quantity }

  Traced { supply_id: network.supply_ids[path[path.size - 1] ^ 1], quantity }
}
