// Turns a rollout's stock into a network, and each line of a site's set into a node that demands
// it.
//
// A lot enters at its region's shelf, and earns its stranded value by being used. From there it can
// go to that region's sites, or pay for a transfer to its part's pool, which any region may draw
// on. A need can also be met from outside, by a purchase or by a new part. A part that has
// terms can only be bought through the region's order with its supplier.
import time { Date }
import /src/catalog { Part }
import /src/units { Code }
import ./flow { Cost, Link, Network, Supply, unlimited }
import ./proposal { Source }
import ./rollout { Rollout }
import ./supplier { Supplier }

pub data Options { may_transfer: Bool, may_buy: Bool }

pub data Origin { part: Code, source: Source }

// A shelf or a pool has a node for each day that stock reaches it, and each node feeds the next.
type Stop { day: Int, node: Int }
type Timeline { stops: List<Stop> = [] }

fn Timeline.node_on(self, day: Int) -> Int? {
  passed = @stops.partition_point(stop => stop.day <= day)
  if passed == 0 { none } else { @stops[passed - 1].node }
}

fn Timeline.add_stop(
  edit self,
  edit network: Network,
  day: Int,
  supplies: [Supply],
  take links: List<Link>,
) -> Int {
  if @stops.last() is some(previous) {
    links.insert(0, Link { from: previous.node, cost: Cost {} })
  }

  node = network.add_node(supplies, links)
  @stops.push(Stop { day, node })
  node
}

// Needs that can be met in just the same ways share a node, which keeps the network small.
type Ways { links: List<Link>, outside: Origin?, outside_cost: Cost }

pub type Supplies {
  pub network: Network = Network(),
  pub readonly origins: List<Origin?> = [],  // By supply id. It's none for pieces that are missing.
  pub suppliers: List<Supplier> = [],  // One for each part that has terms, if it may buy.
  pub readonly families: List<List<Int>> = [],  // The suppliers, grouped by `family_names`.
  options: Options,
  candidates: Map<Code, List<Code>> = Map(),     // The parts that can serve for each listed part.
  shelves: Map<(Code, Code), Timeline> = Map(),  // By region and part.
  orders: Map<(Code, Code), Int> = Map(),        // Their nodes, by region and part.
  pools: Map<Code, Timeline> = Map(),
  needs: Map<Ways, Int> = Map(),
}

pub fn Supplies.new(rollout: Rollout, options: Options) -> Supplies {
  require 2 * most_pieces(rollout) < flow.tie_weight

  var supplies = Supplies { options }
  for listed, _ in rollout.parts {
    supplies.candidates[listed] =
      rollout.parts.keys().filter(part => catalog.can_serve(part, listed, rollout.substitutions))
  }

  var arrivals = Map<(Int, Code), List<Int>>()
  for position, lot in rollout.lots {
    arrivals.get_or_insert((rollout.ready_day(lot), copy lot.part), []).push(position)
  }

  for (day, part) in arrivals.keys().sorted() {
    supplies.add_lots(rollout, day, rollout.parts[part], arrivals[(day, copy part)])
  }

  if options.may_buy and rollout.has_terms() { supplies.add_suppliers(rollout) }

  supplies
}

// No plan uses more.
fn most_pieces(rollout: Rollout) -> Int {
  rollout.sites.sum(site => {
    sets = rollout.site_types[site.site_type]
    max(sets.old_set.sum(line => Int(line.quantity)), sets.new_set.sum(line => Int(line.quantity)))
  })
}

fn Supplies.add_suppliers(edit self, rollout: Rollout) {
  regions = rollout.waiting_regions()
  most = most_pieces(rollout)
  for code, part in rollout.parts {
    if not part.has_terms() { continue }

    @origins.push(Origin { part: code, source: :purchase })
    added = Supplier(edit @network, part, @origins.size - 1, regions.size, most)
    for at, region in regions { @orders[(copy region, copy code)] = added.node(at) }
    @suppliers.push(added)
  }

  names = family_names(rollout)
  @families = List
    .filled_by(@suppliers.size, at => at)
    .group_by(at => copy names[@suppliers[at].part.code])
    .values()
}

// Parts get the same name if buying one can change how the other is used, by any chain of
// stand-ins.
fn family_names(rollout: Rollout) -> Map<Code, Code> {
  var names = Map.of(rollout.parts.keys(), code => (copy code, copy code))
  for entry in rollout.substitutions {
    // Nothing competes for a new part.
    if rollout.parts[entry.part].model is :new { continue }

    (merged, kept) = (copy names[entry.part], copy names[entry.stands_in_for])
    for code, _ in rollout.parts {
      if names[code] == merged { names[code] = kept }
    }
  }

  names
}

// Adds the lots of one part that are ready on one day. The days have to come in order.
fn Supplies.add_lots(edit self, rollout: Rollout, day: Int, part: Part, positions: [Int]) {
  earned = Cost.of(cents: -part.stranded_value.units, stock_used: 1)
  transfer = Cost.of(cents: part.transfer_cost.units, handled: 1)

  var transfers = List<Link>()
  for region, in_region in positions.group_by(position => copy rollout.lots[position].region) {
    var lots = List<Supply>()
    for position in in_region {
      lots.push(
        @add_origin(
          Origin { part: part.code, source: :lot(position) },
          rollout.lots[position].quantity,
          earned,
        )
      )
    }

    edit shelf = @shelves.get_or_insert((copy region, copy part.code), Timeline {})
    transfers.push(Link { from: shelf.add_stop(edit @network, day, lots, []), cost: transfer })
  }

  if @options.may_transfer {
    _ = @pools.get_or_insert(part.code, Timeline {}).add_stop(edit @network, day, [], transfers)
  }
}

fn Supplies.add_origin(edit self, take origin: Origin?, capacity: Int, cost: Cost) -> Supply {
  @origins.push(origin)
  Supply { id: @origins.size - 1, capacity, cost }
}

// Returns the node for a listed part that's needed in a region on a date.
pub fn Supplies.need(edit self, rollout: Rollout, listed: Code, region: Code, date: Date) -> Int {
  ways = @ways_to_meet(rollout, listed, region, date)
  if @needs.get(ways) is some(node) { return node }

  outside = @add_origin(ways.outside, unlimited, ways.outside_cost)
  node = @network.add_node([outside], ways.links)
  @needs[ways] = node
  node
}

fn Supplies.ways_to_meet(self, rollout: Rollout, listed: Code, region: Code, date: Date) -> Ways {
  day = date.day_number()
  last_sending_day = day - rollout.regions[region].transfer_days

  var ways = Ways { links: [], outside: none, outside_cost: Cost { missing: 1 } }
  var orders = List<Link>()
  for code in @candidates[listed] {
    part = rollout.parts[code]
    handled = if code == listed { 0 } else { 1 }
    if @shelves.get((copy region, copy code))?.node_on(day) is some(from) {
      ways.links.push(Link { from, cost: Cost.of(handled: handled) })
    }

    if @pools.get(code)?.node_on(last_sending_day) is some(from) {
      ways.links.push(Link { from, cost: Cost.of(handled: handled) })
    }

    // A new part that the set lists would be bought anyway, so it adds nothing to a plan's cost.
    if part.model is :new {
      cents = if code == listed { 0 } else { part.price.units }
      ways.offer(part, :new_supply, Cost.of(cents, handled: handled))
    } else if @options.may_buy and rollout.can_order(part, date) {
      if @orders.get((copy region, copy code)) is some(from) {
        orders.push(Link { from, cost: Cost.of(handled: handled) })
      } else {
        cost = Cost.of(cents: part.price.units, bought: 1, handled: handled, bought_and_used: 1)
        ways.offer(part, :purchase, cost)
      }
    }
  }

  ways.links.append(orders)  // These go last, so that the first sites get stock.
  ways
}

// What comes from outside is unlimited, so only the cheapest offer matters.
fn Ways.offer(edit self, part: Part, source: Source, cost: Cost) {
  if cost < @outside_cost {
    @outside = Origin { part: part.code, source }
    @outside_cost = cost
  }
}
