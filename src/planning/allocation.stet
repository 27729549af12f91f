// The cheapest way to equip every site for one choice of changeover dates and packs, which can be
// changed.
//
// A region's changeover is held as a position in its calendar: the number of its working days whose
// sites get old sets. The calendar leaves out the days before the region's earliest changeover,
// whose sites always do, so every position is allowed. Each part that has terms has a supplier.
// The search knows regions and suppliers by the numbers that they have here.
import time { Date }
import /src/catalog { Model, Pieces }
import /src/units { Code }
import ./flow { Cost, Tracer }
import ./proposal { Assignment, Draw, Proposal, Spare }
import ./rollout { Region, Rollout }
import ./supplier { Orders, Range }
import ./supplies { Supplies, Options }

type Demand { node: Int, quantity: Int }

type Workday {
  date: Date,
  to_old: List<Demand>,  // How the demands change if this day's sites go from new sets to old.
}

type Calendar { region: Region, days: List<Workday> }

// A site's node for each line of its sets.
pub data Needs { old_set: List<Int>, new_set: List<Int> }

pub type Allocation {
  pub readonly supplies: Supplies,
  pub readonly needs: List<Needs>,  // By site.
  calendars: List<Calendar>,        // One for each region that has sites to install.
  pub readonly positions: List<Int>,
  prepaid: Cost = Cost {},  // To all the suppliers.
}

// It starts with every region changing over as soon as it may.
pub fn Allocation.new(rollout: Rollout, options: Options) -> Allocation {
  regions = rollout.waiting_regions()
  var supplies = Supplies(rollout, options), needs = List<Needs>(), at_start = Map<Int, Int>()
  var to_old = Map.of(regions, code => (copy code, Map<Date, Map<Int, Int>>()))
  for site in rollout.sites {
    date = rollout.work_day(site)
    sets = rollout.site_types[site.site_type]
    nodes = Needs {
      old_set: sets.old_set.map(line => supplies.need(rollout, line.part, site.region, date)),
      new_set: sets.new_set.map(line => supplies.need(rollout, line.part, site.region, date)),
    }

    if rollout.needs_old_set(site) {
      add_demands(edit at_start, sets.old_set, nodes.old_set)
    } else {
      add_demands(edit at_start, sets.new_set, nodes.new_set)
      edit changes = to_old[site.region].get_or_insert(date, Map())
      add_demands(edit changes, sets.old_set, nodes.old_set)
      add_demands(edit changes, sets.new_set, nodes.new_set, sign: -1)
    }

    needs.push(nodes)
  }

  for node, quantity in at_start { supplies.network.change_demand(node, quantity) }

  calendars = regions.map(code => calendar_of(rollout.regions[code], to_old[code]))
  Allocation { supplies, needs, positions: List.filled(calendars.size, 0), calendars }
}

fn add_demands(edit by_node: Map<Int, Int>, lines: [catalog.Line], nodes: [Int], sign: Int = 1) {
  for i, line in lines { by_node.get_or_insert(nodes[i], 0) += sign * line.quantity }
}

fn calendar_of(region: Region, to_old: Map<Date, Map<Int, Int>>) -> Calendar {
  days = to_old.keys().sorted().map(date => {
    Workday { date, to_old: to_old[date].map((node, quantity) => Demand { node, quantity }) }
  })

  Calendar { region, days }
}

// Its `cents` leave out the value of all the stock, which is the same for any dates.
pub fn Allocation.cost(self) -> Cost { @supplies.network.total.plus(@prepaid) }

pub fn Allocation.effort(self) -> Int { @supplies.network.effort }

pub fn Allocation.regions(self) -> List<Int> { List.filled_by(@positions.size, region => region) }

pub fn Allocation.region_code(self, region: Int) -> Code { @calendars[region].region.code }

pub fn Allocation.last_position(self, region: Int) -> Int {
  if @calendars[region].region.has_switched { 0 } else { @calendars[region].days.size }
}

// Returns the date of the region's first new set at that position, unless it would have none.
pub fn Allocation.changeover(self, region: Int, position: Int) -> Date? {
  @calendars[region].days.get(position)?.date
}

pub fn Allocation.move(edit self, region: Int, to: Int) {
  require 0 <= to <= @last_position(region)

  from = @positions[region]
  sign = if to > from { 1 } else { -1 }
  var changes = Map<Int, Int>()
  for day in @calendars[region].days[min(from, to)..max(from, to)] {
    for demand in day.to_old {
      changes.get_or_insert(demand.node, 0) += sign * demand.quantity
    }
  }

  // Pieces are given back first, so that the rising demands can have them.
  for node, change in changes {
    if change < 0 { @supplies.network.change_demand(node, change) }
  }

  for node, change in changes {
    if change > 0 { @supplies.network.change_demand(node, change) }
  }

  @positions[region] = to
}

// Returns a quick lower bound on how the cost would change if the region's sites between two
// positions changed model, in that direction.
pub fn Allocation.least_change(edit self, region: Int, from: Int, to: Int) -> Cost {
  sign = if to > from { 1 } else { -1 }
  var change = Cost {}
  for day in @calendars[region].days[min(from, to)..max(from, to)] {
    for demand in day.to_old {
      change = change.plus(@supplies.network.price(demand.node), sign * demand.quantity)
    }
  }

  change
}

pub fn Allocation.move_all(edit self, positions: [Int]) {
  for region, position in positions { @move(region, position) }
}

// Takes the other's dates, or the earliest that are allowed. Its calendars may start on other days.
pub fn Allocation.follow(edit self, other: Allocation) {
  for region, position in other.positions {
    extra_days = @last_position(region) - other.last_position(region)
    @move(region, max(position + extra_days, 0))
  }
}

// ## The suppliers, which ordering.stet builds on

pub fn Allocation.suppliers(self) -> List<Int> {
  List.filled_by(@supplies.suppliers.size, supplier => supplier)
}

pub fn Allocation.orders(self, supplier: Int) -> Orders {
  Orders(@supplies.suppliers[supplier], @supplies.network)
}

pub fn Allocation.limit(edit self, supplier: Int, region: Int, range: Range) {
  if @orders(supplier).range(region) == range { return }

  edit limited = @supplies.suppliers[supplier]
  before = limited.prepaid()
  limited.limit(edit @supplies.network, region, range)
  @prepaid = @prepaid.plus(limited.prepaid()).minus(before)
}

// ## The outcome

// Says where each site's pieces come from.
pub fn Allocation.proposal(self, rollout: Rollout) -> Proposal {
  require @cost().missing == 0

  var changeovers = Map<Code, Date>()
  for region, position in @positions {
    if @changeover(region, position) is some(date) { changeovers[@region_code(region)] = date }
  }

  var tracer = @supplies.network.tracer(), assignments = List<Assignment>()
  for at, site in rollout.sites {
    is_new = changeovers.get(site.region) is some(date) and date <= rollout.work_day(site)
    model: Model = if is_new { :new } else { :old }
    nodes = if is_new { @needs[at].new_set } else { @needs[at].old_set }

    var draws = List<Draw>()
    for i, line in rollout.site_types[site.site_type].set_for(model) {
      draws.append(@draws_for(edit tracer, line, nodes[i]))
    }

    assignments.push(Assignment { site, model, draws })
  }

  Proposal { changeovers, assignments, spares: @spares() }
}

fn Allocation.spares(self) -> List<Spare> {
  var spares = List<Spare>()
  for supplier in @suppliers() {
    orders = @orders(supplier)
    for region, packs in orders.packs_to_order() {
      quantity = packs * orders.part.pack_size - orders.used(region)
      if quantity > 0 {
        spares.push(Spare { region: @region_code(region), part: orders.part.code, quantity })
      }
    }
  }

  spares
}

fn Allocation.draws_for(self, edit tracer: Tracer, line: catalog.Line, node: Int) -> List<Draw> {
  tracer.take_from(node, line.quantity).map(traced => {
    origin = @supplies.origins[traced.supply_id] else panic("no pieces are missing")
    in_place_of: Code? = if origin.part == line.part { none } else { line.part }
    pieces = Pieces { part: origin.part, quantity: traced.quantity, in_place_of }
    Draw { pieces, source: origin.source }
  })
}
