fn cents(amount: Int) -> Cost { Cost { cents: amount } }

const shortage = Supply { id: -1, capacity: unlimited, cost: Cost { missing: 1 } }

test "a piece that's been given out is taken back for a demand that has no other" {
  var network = Network()
  either = network.add_node([Supply { id: 0, capacity: 1, cost: cents(-9) }], [])
  other = network.add_node([Supply { id: 1, capacity: 1, cost: cents(-2) }], [])
  flexible = network.add_node([shortage], [either, other].map(from => Link { from, cost: Cost {} }))
  strict = network.add_node([shortage], [Link { from: either, cost: Cost {} }])

  network.change_demand(flexible, 1)
  expect network.total == cents(-9)
  network.change_demand(strict, 1)
  expect network.total == cents(-11)

  var tracer = network.tracer()
  expect tracer.take_from(flexible, 1) == [Traced { supply_id: 1, quantity: 1 }]
  expect tracer.take_from(strict, 1) == [Traced { supply_id: 0, quantity: 1 }]

  network.change_demand(strict, -1)
  expect network.total == cents(-9)
}

type Few = Int where 0 <= it <= 2
type Small = Int where 0 <= it <= 9

// Three stocks and three demands. `links` has the cost from each stock to each demand, if any.
data World { capacities: [Few; 3], values: [Small; 3], links: [[Small?; 3]; 3] }

// Tries every stock for every piece that's demanded.
fn cheapest_by_trying(world: World, capacities: [Int; 3], wanted_by: [Int]) -> Cost {
  demand = wanted_by.first() else return Cost {}
  var best = cheapest_by_trying(world, capacities, wanted_by[1..])
  best.missing += 1
  for stock in 0..3 {
    link = world.links[demand][stock] else continue
    if capacities[stock] == 0 { continue }

    var left = capacities
    left[stock] -= 1
    var cost = cheapest_by_trying(world, left, wanted_by[1..])
    cost.cents += link - world.values[stock]
    if cost < best { best = cost }
  }

  best
}

test "the flow stays the cheapest as demands rise and fall" (world: World, steps: [(Few, Few); 8]) {
  var network = Network(), demands = List<Int>(), amounts = [0; 3]
  stocks = List.filled_by(3, id => {
    network.add_node(
      [Supply { id, capacity: world.capacities[id], cost: cents(-world.values[id]) }],
      [],
    )
  })

  for costs in world.links {
    var links = List<Link>()
    for stock, cost in costs {
      if cost is some(amount) {
        links.push(Link { from: stocks[stock], cost: cents(amount) })
      }
    }

    demands.push(network.add_node([shortage], links))
  }

  for (demand, amount) in steps {
    price = network.price(demands[demand])
    least = network.total.plus(price, amount - amounts[demand])
    network.change_demand(demands[demand], amount - amounts[demand])
    expect network.total >= least
    amounts[demand] = amount

    wanted_by = [0, 1, 2].flat_map(i => List.filled(amounts[i], i))
    capacities: [Int; 3] = [world.capacities[0], world.capacities[1], world.capacities[2]]
    expect network.total == cheapest_by_trying(world, capacities, wanted_by)
  }
}

// A hub has a stock that's worth 3 a piece, and can buy more. It's linked to three demands, each of
// which can also buy for itself.
data Hub { price: Small, links: [Small; 3], own_prices: [Small; 3] }

// Tries every number of pieces along each link. The last capacity is the stock's.
fn Hub.cheapest(
  self,
  capacities: [Int; 4],
  demands: [Int; 3],
  link: Int = 0,
  sent: Int = 0,
) -> Int {
  if link == 3 {
    return -3 * min(sent, capacities[3]) + @price * max(sent - capacities[3], 0)
  }

  var lowest = Int.max_value()
  for taken in 0..=min(capacities[link], demands[link]) {
    cost = taken * @links[link] + (demands[link] - taken) * @own_prices[link]
    lowest = min(lowest, cost + @cheapest(capacities, demands, link + 1, sent + taken))
  }

  lowest
}

type Setting = link(Few) | stock | demand(Few)

test "the flow stays the cheapest as valves open and close" (
  hub: Hub,
  steps: [(Setting, Small); 24],
) {
  var network = Network(), capacities = [9; 4], demands = [0; 3]
  stock = Supply { id: 0, capacity: 0, cost: cents(-3) }
  from = network.add_node([stock, Supply { ..shortage, cost: cents(hub.price) }], [])
  nodes = List.filled_by(3, i => {
    own = Supply { ..shortage, cost: cents(hub.own_prices[i]) }
    network.add_node([own], [Link { from, cost: cents(hub.links[i]) }])
  })

  valves = (nodes + [from]).map(node => network.valves(node)[0])
  for i, valve in valves { network.set_capacity(valve, capacities[i]) }

  for (setting, amount) in steps {
    if setting is :demand(at) {
      network.change_demand(nodes[at], amount - demands[at])
      demands[at] = amount
    } else {
      valve: Int = if setting is :link(link) { link } else { 3 }
      least = network.total.plus(network.least_change(valves[valve], amount))
      network.set_capacity(valves[valve], amount)
      expect network.total >= least
      capacities[valve] = amount
    }

    expect network.total == cents(hub.cheapest(capacities, demands))
  }
}
