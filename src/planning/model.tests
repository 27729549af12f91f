// A slow and plain planner, to check the real one against. It calls none of the real one's code.
import time { Date }
import /src/catalog { Part, Substitution }
import /src/units { Code }
import ./rollout { Rollout, Site }

// Plans are ranked by these, in this order. All but the first count pieces.
pub data Score {
  cents: Int = 0,
  bought: Int = 0,
  handled: Int = 0,
  bought_and_used: Int = 0,
  stock_left: Int = 0,
}

pub Score is Ordered

fn Score.plus(self, other: Score) -> Score {
  Score {
    cents: @cents + other.cents,
    bought: @bought + other.bought,
    handled: @handled + other.handled,
    bought_and_used: @bought_and_used + other.bought_and_used,
    stock_left: @stock_left + other.stock_left,
  }
}

// Pieces of the parts that have terms, by region and part.
pub type Orders = Map<(Text, Text), Int>

// Returns the least that any plan can cost, in cents.
pub fn least_cost(world: Rollout, may_buy: Bool) -> Int { best_score(world, may_buy).cents }

pub fn best_score(world: Rollout, may_buy: Bool) -> Score {
  best_if_any(world, may_buy) else panic("some dates let every site be equipped")
}

pub fn best_if_any(world: Rollout, may_buy: Bool) -> Score? {
  var codes = List<Text>()
  for site in world.sites { codes.push_unique(site.region) }

  least_with(world, may_buy, codes, Map())
}

// The same for given changeover dates. It's none if some site couldn't be equipped.
pub fn least_cost_at(world: Rollout, may_buy: Bool, new_from: Map<Code, Date>) -> Int? {
  cost_of_dates(world, may_buy, in_days(world, new_from))?.cents
}

// The same, if it has to place one of those sets of orders.
pub fn least_cost_with(world: Rollout, new_from: Map<Code, Date>, choices: [Orders]) -> Int? {
  outcomes = outcomes_of(world, true, in_days(world, new_from))
  scores = choices.flat_map(orders => {
    outcomes.filter_map((state, spent) => final_score(world, state, spent, orders))
  })

  scores.min()?.cents
}

// Sets aside each earliest changeover that, lifted alone, would leave fewer pieces missing.
pub fn without_dates_that_add_to_shortage(world: Rollout) -> Rollout {
  missing = fewest_missing(world)
  var eased = copy world
  for code, region in world.regions {
    if region.earliest_changeover is none { continue }

    var lifted = copy world
    lifted.regions[code].earliest_changeover = none
    if fewest_missing(lifted) < missing { eased.regions[code].earliest_changeover = none }
  }

  eased
}

// With nothing bought. All is made free but a part that stands in for any old one, at a cent each.
fn fewest_missing(take world: Rollout) -> Int {
  for code in world.parts.keys() {
    world.parts[code] = Part { ..world.parts[code], price: 0, stranded_value: 0, transfer_cost: 0 }
    if world.parts[code].model is :old {
      world.substitutions.push(Substitution { part: "gap", stands_in_for: code })
    }
  }

  world.parts["gap"] = Part { ..world.parts["R2"], code: "gap", price: 0.01 }
  least_cost(world, may_buy: false)
}

fn in_days(world: Rollout, new_from: Map<Code, Date>) -> Map<Text, Int> {
  var changeovers = Map<Text, Int>()
  for region, _ in world.regions {
    changeovers[region] =
      new_from.get(region).map(date => days_from_now(world, date)) else Int.max_value()
  }

  changeovers
}

// Tries each site's date as the changeover of each undecided region, and a date after them all.
fn least_with(
  world: Rollout,
  may_buy: Bool,
  undecided: [Text],
  changeovers: Map<Text, Int>,
) -> Score? {
  region = undecided.first() else return cost_of_dates(world, may_buy, changeovers)
  var days = Set.of([0])
  if not world.regions[region].has_switched {
    days.add(Int.max_value())
    for site in world.sites {
      if site.region == region { days.add(days_from_now(world, site.planned_on)) }
    }

    if world.regions[region].earliest_changeover is some(earliest) {
      days.retain(first_day => first_day >= time.days_between(world.today, earliest))
    }
  }

  days.keys()
    .filter_map(first_day => {
      var decided = copy changeovers
      decided[region] = first_day
      least_with(world, may_buy, undecided[1..], decided)
    })
    .min()
}

fn days_from_now(world: Rollout, date: Date) -> Int { max(time.days_between(world.today, date), 0) }

// What's left of each lot, and the region and part of each piece that's been bought under terms.
type State { left: List<Int>, bought: List<(Text, Text)> }

// For each way that things could stand, the least that can have been spent to get there.
type Outcomes = Map<State, Score>

fn cost_of_dates(world: Rollout, may_buy: Bool, changeovers: Map<Text, Int>) -> Score? {
  outcomes_of(world, may_buy, changeovers)
    .filter_map((state, spent) => final_score(world, state, spent, rounded_up(world, state.bought)))
    .min()
}

// The smallest orders within the terms that have these pieces.
pub fn rounded_up(world: Rollout, pieces: [(Text, Text)]) -> Orders {
  var orders = Orders()
  for key in pieces {
    pack_size = world.parts[key.1].pack_size
    orders[key] = pieces.count(other => other == key).round_up(pack_size)
  }

  for key in pieces {
    part = world.parts[key.1]
    while total_of(orders, part.code) < part.minimum_order { orders[key] += part.pack_size }
  }

  orders
}

pub fn total_of(orders: Orders, part: Str) -> Int {
  orders.map((key, quantity) => if key.1 == part { quantity } else { 0 }).sum()
}

// Pays for the orders, and for all that's left over. It's none if an order is too small.
fn final_score(world: Rollout, state: State, spent: Score, orders: Orders) -> Score? {
  if not state.bought.all(key => orders.has(key)) { return none }

  var total = spent
  for i, lot in world.lots {
    total.cents += state.left[i] * world.parts[lot.part].stranded_value.units
    total.stock_left += state.left[i]
  }

  for key, quantity in orders {
    part = world.parts[key.1]
    used = state.bought.count(other => other == key)
    if used > quantity { return none }

    cents = quantity * part.price.units + (quantity - used) * part.stranded_value.units
    total = total.plus(Score { cents, bought: quantity, bought_and_used: used })
  }

  total
}

fn outcomes_of(world: Rollout, may_buy: Bool, changeovers: Map<Text, Int>) -> Outcomes {
  var outcomes = Outcomes()
  outcomes[State { left: world.lots.map(lot => Int(lot.quantity)), bought: [] }] = Score {}
  for site in world.sites {
    sets = world.site_types[site.site_type]
    is_old = days_from_now(world, site.planned_on) < changeovers[site.region]
    for line in if is_old { sets.old_set } else { sets.new_set } {
      for _ in 0..line.quantity {
        outcomes = with_one_piece(world, may_buy, site, line.part, outcomes)
      }
    }
  }

  outcomes
}

fn with_one_piece(
  world: Rollout,
  may_buy: Bool,
  site: Site,
  listed: Str,
  before: Outcomes,
) -> Outcomes {
  days_left = days_from_now(world, site.planned_on)
  var after = Outcomes()
  for code, part in world.parts {
    if code != listed
        and not world.substitutions.any(
          each => each.part == code and each.stands_in_for == listed
        ) {
      continue
    }

    handled = if code == listed { 0 } else { 1 }
    for state, spent in before {
      if part.model is :new {
        keep_least(edit after, state, spent.plus(Score {
          cents: handled * part.price.units,
          handled,
        }))
      }

      if may_buy and is_on_sale(world, part) and part.lead_days <= days_left {
        if part.pack_size == 1 and part.minimum_order == 0 {
          one = Score { cents: part.price.units, bought: 1, handled, bought_and_used: 1 }
          keep_least(edit after, state, spent.plus(one))
        } else {
          var more = copy state
          more.bought.push((site.region, code))
          more.bought.sort()
          keep_least(edit after, more, spent.plus(Score { handled }))
        }
      }

      for i, lot in world.lots {
        is_far = lot.region != site.region
        wait = days_from_now(world, lot.due_on else world.today)
          + if is_far { world.regions[site.region].transfer_days } else { 0 }
        if lot.part != code or state.left[i] == 0 or wait > days_left { continue }

        var fewer = copy state
        fewer.left[i] -= 1
        journey = if is_far {
          Score { cents: part.transfer_cost.units, handled: 1 }
        } else {
          Score {}
        }

        keep_least(edit after, fewer, spent.plus(Score { handled }).plus(journey))
      }
    }
  }

  after
}

fn is_on_sale(world: Rollout, part: Part) -> Bool {
  part.last_order_day is some(last_day) and not last_day.is_before(world.today)
}

fn keep_least(edit outcomes: Outcomes, state: State, spent: Score) {
  if outcomes.get(state) is not some(other) or spent < other { outcomes[state] = spent }
}
