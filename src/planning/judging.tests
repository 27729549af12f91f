// Puts advice into the plain model's terms, so that tests can judge it by that.
import time { Date }
import /src/units { Code }
import ./advice { Advice, Audited, advise }
import ./allocation { Allocation }
import ./model
import ./proposal { Proposal }
import ./rollout { Rollout }
import ./search { Limits }
import ./supplies { Options }

pub fn advice_if_any(world: Rollout, limits: Limits = Limits {}) -> Advice? {
  advise(world, limits) catch _ { return none }
}

pub fn buys(world: Rollout) -> Bool { advise(world).chosen.proposed.buys_anything() }

pub fn pieces_missing(world: Rollout, may_buy: Bool) -> Int {
  Allocation(world.without_terms(), Options { may_transfer: true, may_buy }).cost().missing
}

pub fn score_of(world: Rollout, plan: Audited) -> model.Score {
  var score = model.Score {
    cents: plan.accounts.costs.total.units,
    bought: plan.accounts.balances.sum(each => each.purchased),
    stock_left: world.lots.sum(lot => Int(lot.quantity)),
  }

  for each in plan.proposed.assignments {
    for draw in each.draws {
      is_sent = draw.source is :lot(at) and world.lots[at].region != each.site.region
      score.handled += draw.pieces.quantity
        * (Int(is_sent) + Int(draw.pieces.in_place_of is not none))
      if draw.source is :purchase { score.bought_and_used += draw.pieces.quantity }
      if draw.source is :lot(_) { score.stock_left -= draw.pieces.quantity }
    }
  }

  score
}

// ## Dates

pub fn moved(take dates: Map<Code, Date>, region: Code, to: Date?) -> Map<Code, Date> {
  if to is some(date) { dates[region] = date } else { _ = dates.swap_remove(region) }
  dates
}

// The dates that a region could be given. None is for staying on the old model.
pub fn allowed_dates(world: Rollout, code: Code) -> List<Date?> {
  region = world.regions[code]
  var days = world.sites
    .filter(site => site.region == code)
    .map(site => max(site.planned_on, world.today))
    .sorted()
  days.dedup()
  if region.has_switched { return [days[0]] }

  days.retain(date => date >= (region.earliest_changeover else date))
  days.map(date => some(date)) + [none]
}

// ## Orders

// The region and part of each piece that's bought for a site, if the part has terms.
pub fn bought_pieces(world: Rollout, proposed: Proposal) -> List<(Text, Text)> {
  var pieces = List<(Text, Text)>()
  for each in proposed.assignments {
    for draw in each.draws {
      if draw.source is :purchase and world.parts[draw.pieces.part].has_terms() {
        pieces.grow_by(draw.pieces.quantity, (each.site.region, draw.pieces.part))
      }
    }
  }

  pieces
}

pub fn orders_of(world: Rollout, proposed: Proposal) -> model.Orders {
  var orders = model.Orders()
  for key in bought_pieces(world, proposed) { orders.increment(key) }
  for spare in proposed.spares { orders[("{spare.region}", "{spare.part}")] += spare.quantity }
  orders
}

// Every way to add or drop one pack that keeps to the terms.
fn one_pack_from(world: Rollout, orders: model.Orders) -> List<model.Orders> {
  var rivals = List<model.Orders>()
  for part in world.parts.values().filter(each => each.has_terms()) {
    for region in world.waiting_regions() {
      for packs in [-1, 1] {
        var rival = copy orders
        rival.get_or_insert(("{region}", "{part.code}"), 0) += packs * part.pack_size
        is_too_few = 0 < model.total_of(rival, part.code) < part.minimum_order
        if rival.all((_, quantity) => quantity >= 0) and not is_too_few { rivals.push(rival) }
      }
    }
  }

  rivals
}

// The plain model agrees with the plan's total, and can't lower it by one region's date with the
// same orders, or by one pack at the same dates.
pub fn expect_no_better_date_or_pack(world: Rollout, plan: Audited) {
  (dates, orders) = (plan.proposed.changeovers, orders_of(world, plan.proposed))
  total = plan.accounts.costs.total.units
  expect model.least_cost_with(world, dates, one_pack_from(world, orders) + [orders]) == total
  for region in world.waiting_regions() {
    totals = allowed_dates(world, region)
      .filter_map(date => model.least_cost_with(world, moved(dates, region, date), [orders]))
    expect totals.min() == total
  }
}
