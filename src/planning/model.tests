// A slow and plain planner, to check the real one against. It calls none of the real one's code.
import time { Date }
import /src/catalog { Part }
import /src/units { Code }
import ./rollout { Rollout, Site }

// Returns the least that any plan can cost, in cents.
pub fn least_cost(world: Rollout, may_buy: Bool) -> Int {
  var codes = List<Text>()
  for site in world.sites { codes.push_unique(site.region) }

  least_with(world, may_buy, codes, Map()) else panic("new sets everywhere make a plan")
}

// The same for given changeover dates. It's none if some site couldn't be equipped.
pub fn least_cost_at(world: Rollout, may_buy: Bool, new_from: Map<Code, Date>) -> Int? {
  var changeovers = Map<Text, Int>()
  for region, _ in world.regions {
    changeovers[region] =
      new_from.get(region).map(date => days_from_now(world, date)) else Int.max_value()
  }

  cost_of_dates(world, may_buy, changeovers)
}

// Tries each site's date as the changeover of each undecided region, and a date after them all.
fn least_with(
  world: Rollout,
  may_buy: Bool,
  undecided: [Text],
  changeovers: Map<Text, Int>,
) -> Int? {
  region = undecided.first() else return cost_of_dates(world, may_buy, changeovers)
  var days = Set.of([0])
  if not world.regions[region].has_switched {
    days.add(Int.max_value())
    for site in world.sites {
      if site.region == region { days.add(days_from_now(world, site.planned_on)) }
    }
  }

  days.keys()
    .filter_map(first_day => {
      var decided = copy changeovers
      decided[region] = first_day
      least_with(world, may_buy, undecided[1..], decided)
    })
    .min()
}

fn days_from_now(world: Rollout, date: Date) -> Int { max(time.days_between(world.today, date), 0) }

// For each way that the lots could stand, the least that can have been spent to get there.
type Outcomes = Map<List<Int>, Int>

fn cost_of_dates(world: Rollout, may_buy: Bool, changeovers: Map<Text, Int>) -> Int? {
  var outcomes = Outcomes()
  outcomes[world.lots.map(lot => Int(lot.quantity))] = 0
  for site in world.sites {
    sets = world.site_types[site.site_type]
    is_old = days_from_now(world, site.planned_on) < changeovers[site.region]
    for line in if is_old { sets.old_set } else { sets.new_set } {
      for _ in 0..line.quantity {
        outcomes = with_one_piece(world, may_buy, site, line.part, outcomes)
      }
    }
  }

  outcomes
    .map((left, spent) => {
      var total = spent
      for i, lot in world.lots {
        total += left[i] * world.parts[lot.part].stranded_value.units
      }

      total
    })
    .min()
}

fn with_one_piece(
  world: Rollout,
  may_buy: Bool,
  site: Site,
  listed: Str,
  before: Outcomes,
) -> Outcomes {
  days_left = days_from_now(world, site.planned_on)
  var after = Outcomes()
  for code, part in world.parts {
    if code != listed
        and not world.substitutions.any(
          each => each.part == code and each.stands_in_for == listed
        ) {
      continue
    }

    for left, spent in before {
      if part.model is :new {
        keep_least(edit after, left, spent + if code == listed { 0 } else { part.price.units })
      }

      if may_buy and is_on_sale(world, part) and part.lead_days <= days_left {
        keep_least(edit after, left, spent + part.price.units)
      }

      for i, lot in world.lots {
        is_far = lot.region != site.region
        wait = days_from_now(world, lot.due_on else world.today)
          + if is_far { world.regions[site.region].transfer_days } else { 0 }
        if lot.part != code or left[i] == 0 or wait > days_left { continue }

        var fewer = copy left
        fewer[i] -= 1
        keep_least(edit after, fewer, spent + if is_far { part.transfer_cost.units } else { 0 })
      }
    }
  }

  after
}

fn is_on_sale(world: Rollout, part: Part) -> Bool {
  part.last_order_day is some(last_day) and not last_day.is_before(world.today)
}

fn keep_least(edit outcomes: Outcomes, left: List<Int>, spent: Int) {
  outcomes[left] = min(spent, outcomes.get(left) else spent)
}
