import random
import time { Date }
import /src/catalog { Line, Part, SiteType }
import /src/quotas
import /src/units { Code, Price }
import ./allocation { Allocation }
import ./model
import ./rollout { Region, Site }
import ./samples { add_sites, add_stock, day }
import ./supplies { Options }

// Three sites, three radios worth 900 each, and brackets for only two.
fn short_of_brackets(bracket_price: Price) -> Rollout {
  var world = samples.empty()
  add_sites(edit world, "north", [20, 21, 22])
  add_stock(edit world, "north", "R1", 3)
  add_stock(edit world, "north", "B1", 4)
  world.parts["B1"].price = bracket_price
  world
}

fn buys(world: Rollout) -> Bool { advise(world).chosen.proposed.buys_anything() }

test "two brackets are bought to rescue a radio" {
  advice = advise(short_of_brackets(40))
  expect advice.chosen.accounts.costs.purchase == 80 and advice.purchase_saves() == 900
  expect advice.chosen.proposed.changeovers.is_empty()
  expect advice.without_purchase.proposed.changeovers["north"] == day(22)
  expect advice.alternatives.map(other => (other.changeover, other.total))
    == [(day(20), 2860), (day(21), 1880), (day(22), 900)]
}

test "a purchase that only breaks even isn't recommended" {
  expect buys(short_of_brackets(449.99)) and not buys(short_of_brackets(450))
}

test "nothing is bought once the last order day has passed" {
  var world = short_of_brackets(40)
  world.parts["B1"].last_order_day = day(0)
  expect buys(world)
  world.parts["B1"].last_order_day = day(-1)
  expect not buys(world)
}

test "whole old sets aren't bought, even if they're free" {
  var world = samples.empty()
  add_sites(edit world, "north", [20])
  for code in ["R1", "B1"] {
    world.parts[code].price = 0
    world.parts[code].last_order_day = day(5)
  }

  expect not buys(world)
}

test "a purchase isn't credited with what a transfer would have saved" {
  var world = short_of_brackets(40)
  add_stock(edit world, "south", "B1", 2)
  expect not buys(world) and advise(world).chosen.accounts.costs.total == 10
}

test "with no sites, everything is left over" {
  var world = samples.empty()
  add_stock(edit world, "north", "R1", 2)
  expect advise(world).chosen.accounts.costs.total == 1800
}

test "sites on one day get the same model, and overdue ones count as today's" {
  var world = short_of_brackets(40)
  for i, offset in [-9, -5, 0] { world.sites[i].planned_on = day(offset) }
  expect advise(world).chosen.proposed.changeovers["north"] == day(0)
}

test "the first and last dates that there are can be planned" {
  var world = short_of_brackets(40)
  world.sites[0].planned_on = Date { year: 0, month: 1, day: 1 }
  world.sites[2].planned_on = Date { year: 9999, month: 12, day: 31 }
  expect advise(world).chosen.accounts.costs.total == 80
}

test "the advice and its saving agree with the plain model" (seed: u64) {
  world = samples.generated(seed, region_count: 2, site_count: 4, day_count: 6)
  advice = advise(world)
  (buying, frugal) = (model.least_cost(world, true), model.least_cost(world, false))
  expect advice.chosen.accounts.costs.total.units == buying
  expect advice.without_purchase.accounts.costs.total.units == frugal
  expect advice.chosen.proposed.buys_anything() == (buying < frugal)
}

test "on these rollouts, the plain model agrees with each purchase of a local search" {
  set_time_limit(120s)
  var judged = 0
  for seed in 0..200 {
    world = samples.generated(u64(seed), region_count: 3, site_count: 6, day_count: 6)
    advice = advise(world, Limits { combinations: 0 })
    expect advice.thoroughness == :local
    if not advice.chosen.proposed.buys_anything() { continue }

    costs = advice.chosen.accounts.costs
    saved = model.least_cost(world, false) - (costs.total - costs.purchase).units
    expect saved > costs.purchase.units and saved == advice.purchase_saves().units
    judged += 1
  }

  expect judged >= 30
}

fn moved(take dates: Map<Code, Date>, region: Code, to: Date?) -> Map<Code, Date> {
  if to is some(date) { dates[region] = date } else { _ = dates.swap_remove(region) }
  dates
}

// With so little effort, a small rollout gets as rough a search as a large one does.
test "a hurried search measures a saving from a plan that no one region's date improves" {
  set_time_limit(120s)
  var judged = 0
  for seed in 0..200 {
    world = samples.generated(u64(seed), region_count: 3, site_count: 6, day_count: 6)
    advice = advise(world, Limits { combinations: 0, effort: 400 })
    if not advice.chosen.proposed.buys_anything() { continue }

    dates = advice.without_purchase.proposed.changeovers
    var rivals: List<Map<Code, Date>> = [advice.chosen.proposed.changeovers, dates]
    for site in world.sites.filter(site => not world.regions[site.region].has_switched) {
      rivals.push(moved(dates, site.region, site.planned_on))
      rivals.push(moved(dates, site.region, none))
    }

    expect rivals.filter_map(rival => model.least_cost_at(world, false, rival)).min()
      == advice.without_purchase.accounts.costs.total.units
    judged += 1
  }

  expect judged >= 20
}

// Returns the least total, in cents, at a plan's dates or with any one region's moved.
fn least_one_move_from(world: Rollout, plan: Audited, may_buy: Bool) -> Int? {
  var trial = Allocation(world, Options { may_transfer: true, may_buy })
  for region in 0..trial.positions.size {
    date = plan.proposed.changeovers.get(trial.region_code(region))
    while trial.changeover(region, trial.positions[region]) != date {
      trial.move(region, trial.positions[region] + 1)
    }
  }

  stock = world.lots.sum(lot => world.parts[lot.part].stranded_value.units * lot.quantity)
  var totals = List<Int>()
  for region, chosen in copy trial.positions {
    for position in 0..=trial.last_position(region) {
      trial.move(region, position)
      if trial.cost().missing == 0 { totals.push(stock + trial.cost().cents) }
    }

    trial.move(region, chosen)
  }

  totals.min()
}

test "whichever search comes out ahead, no one region's date improves a local plan" {
  set_time_limit(5m)
  for seed in 0..400 {
    world = samples.varied(u64(seed), region_count: 6, site_count: 30, day_count: 5)
    advice = advise(world, Limits { combinations: 0, effort: 30_000 })
    if advice.thoroughness is :cut_short { continue }

    (chosen, frugal) = (advice.chosen, advice.without_purchase)
    expect least_one_move_from(world, chosen, may_buy: true) == chosen.accounts.costs.total.units
    expect least_one_move_from(world, frugal, may_buy: false) == frugal.accounts.costs.total.units
  }
}

// The search without a purchase overtakes the one with, at dates that cost 400.
test "a purchase that pays at the dates that were found last isn't missed" {
  world = samples.generated(30_571, region_count: 4, site_count: 12, day_count: 6)
  advice = advise(world, Limits { combinations: 0, effort: 2000 })
  expect advice.thoroughness == :local and advice.chosen.accounts.costs.total <= 370
}

// Each has over a million combinations of dates. Step by step, the best plans that are found
// without a purchase cost 645, 1150, 3435 and 990, and so a purchase that saves nothing would seem
// to pay.
test "a purchase isn't credited with what other dates in several regions would have saved" {
  set_time_limit(5m)
  (seed, least_without) = each((997, 585), (4939, 1070), (5965, 3320), (6006, 820))
  world = samples.generated(u64(seed), region_count: 13, site_count: 60, day_count: 2)
  advice = advise(world, Limits.suited_to(world))
  expect advice.without_purchase.accounts.costs.total.units == least_without * 100
}

// Each has too many combinations to try. From its first start, the search settles in under a second
// on dates that make a needless purchase seem to pay. A longer one found these totals without any.
test "a purchase isn't recommended just because the first search without one got stuck" {
  set_time_limit(5m)
  (seed, known_without) = each((26, 190_882_75), (40, 162_951_60), (68, 148_071_25))
  world = samples.varied(u64(seed), region_count: 8, site_count: 400, day_count: 60)
  chosen = advise(world, Limits.suited_to(world)).chosen
  expect not chosen.proposed.buys_anything() or chosen.accounts.costs.total.units < known_without
}

test "on these harder rollouts, a local search's saving is the one that trying everything gives" {
  set_time_limit(5m)
  var judged = 0
  for seed in 0..24 {
    world = samples.varied(u64(seed), region_count: 3, site_count: 200, day_count: 25)
    advice = advise(world, Limits { combinations: 0 })
    if not advice.chosen.proposed.buys_anything() { continue }

    exact = advise(world)
    expect exact.thoroughness == :exhaustive
    expect advice.without_purchase.accounts.costs.total
      == exact.without_purchase.accounts.costs.total
    judged += 1
  }

  expect judged >= 5
}

// Effort runs out while every combination is being tried, after one that costs 52,233 was reached.
// Step by step, the best that's found costs 52,491.15.
test "a saving is measured from the best dates that were tried, even if effort then ran out" {
  set_time_limit(5m)
  world = samples.varied(56, region_count: 5, site_count: 200, day_count: 23)
  expect advise(world, Limits.suited_to(world)).without_purchase.accounts.costs.total <= 52_233
}

test "the totals at nearby dates agree with the plain model" (seed: u64) {
  world = samples.generated(seed, region_count: 2, site_count: 4, day_count: 6)
  advice = advise(world)
  chosen = advice.chosen.proposed
  for other in advice.alternatives {
    dates = moved(chosen.changeovers, other.region, other.changeover)
    expect model.least_cost_at(world, chosen.buys_anything(), dates) == other.total.units
  }
}

test "there's sound advice however little effort is allowed" (seed: u64, effort: u16) {
  world = samples.generated(seed, region_count: 5, site_count: 30, day_count: 8)
  advice = advise(world, Limits { combinations: 0, effort })
  expect advice.chosen.proposed.is_sound(world) and advice.thoroughness != :exhaustive
}

test "a search that's cut short recommends no purchase" {
  advice = advise(short_of_brackets(40), Limits { effort: 0 })
  expect advice.thoroughness == :cut_short and not advice.chosen.proposed.buys_anything()
}

test "the most stock that the quotas allow, at the highest price, can be valued" {
  set_time_limit(120s)
  var world = samples.empty()
  add_sites(edit world, "north", [20])
  world.parts["R1"].stranded_value = 1_000_000
  for _ in 0..quotas.accounts * quotas.parts + quotas.shipments {
    add_stock(edit world, "south", "R1", 1_000_000)
  }

  expect advise(world).chosen.accounts.costs.leftovers == 51_999_999_999_000_000
}

// ## With terms

// The region and part of each piece that's bought for a site, if the part has terms.
fn bought_pieces(world: Rollout, proposed: Proposal) -> List<(Text, Text)> {
  var pieces = List<(Text, Text)>()
  for each in proposed.assignments {
    for draw in each.draws {
      if draw.source is :purchase and world.parts[draw.pieces.part].has_terms() {
        pieces.grow_by(draw.pieces.quantity, (each.site.region, draw.pieces.part))
      }
    }
  }

  pieces
}

fn orders_of(world: Rollout, proposed: Proposal) -> model.Orders {
  var orders = model.Orders()
  for key in bought_pieces(world, proposed) { orders.increment(key) }
  for spare in proposed.spares { orders[("{spare.region}", "{spare.part}")] += spare.quantity }
  orders
}

// Every way to add or drop one pack that keeps to the terms.
fn one_pack_from(world: Rollout, orders: model.Orders) -> List<model.Orders> {
  var rivals = List<model.Orders>()
  for part in world.parts.values().filter(each => each.has_terms()) {
    for region in world.waiting_regions() {
      for packs in [-1, 1] {
        var rival = copy orders
        rival.get_or_insert(("{region}", "{part.code}"), 0) += packs * part.pack_size
        is_too_few = 0 < model.total_of(rival, part.code) < part.minimum_order
        if rival.all((_, quantity) => quantity >= 0) and not is_too_few { rivals.push(rival) }
      }
    }
  }

  rivals
}

// The plain model agrees with the plan's total, and can't lower it by one region's date with the
// same orders, or by one pack at the same dates.
fn expect_no_better_date_or_pack(world: Rollout, plan: Audited) {
  (dates, orders) = (plan.proposed.changeovers, orders_of(world, plan.proposed))
  total = plan.accounts.costs.total.units
  expect model.least_cost_with(world, dates, one_pack_from(world, orders) + [orders]) == total
  for region in world.waiting_regions() {
    totals = allowed_dates(world, region)
      .filter_map(date => model.least_cost_with(world, moved(dates, region, date), [orders]))
    expect totals.min() == total
  }
}

test "the plain model can't improve a local plan by one region's date, or by one pack" {
  set_time_limit(5m)
  effort = each(1000, 20_000)
  var with_orders = 0
  for seed in 0..200 {
    world = samples.generated_with_terms(u64(seed), region_count: 3, site_count: 5)
    advice = advise(world, Limits { combinations: 0, effort })
    if advice.thoroughness is :cut_short { continue }

    expect_no_better_date_or_pack(world, advice.chosen)
    if not orders_of(world, advice.chosen.proposed).is_empty() { with_orders += 1 }
  }

  expect with_orders >= 20
}

test "a local plan never costs more than the plan without terms would, rounded up" {
  set_time_limit(5m)
  var judged = 0
  for seed in 0..200 {
    plain = samples.varied(u64(seed), region_count: 6, site_count: 30, day_count: 5)
    world = samples.with_terms_added(u64(seed), plain, scale: 8)
    limits = Limits { combinations: 0, effort: 30_000 }
    (before, advice) = (advise(plain, limits).chosen, advise(world, limits))
    if advice.thoroughness is :cut_short { continue }

    pieces = bought_pieces(world, before.proposed)
    var rounded = before.accounts.costs.total
    for key, quantity in model.rounded_up(world, pieces) {
      part = world.parts[key.1]
      rounded += (part.price + part.stranded_value)
        * (quantity - pieces.count(other => other == key))
    }

    expect advice.chosen.accounts.costs.total <= rounded
    if rounded > before.accounts.costs.total { judged += 1 }
  }

  expect judged >= 50
}

fn score_of(world: Rollout, plan: Audited) -> model.Score {
  var score = model.Score {
    cents: plan.accounts.costs.total.units,
    bought: plan.accounts.balances.sum(each => each.purchased),
    stock_left: world.lots.sum(lot => Int(lot.quantity)),
  }

  for each in plan.proposed.assignments {
    for draw in each.draws {
      is_sent = draw.source is :lot(at) and world.lots[at].region != each.site.region
      score.handled += draw.pieces.quantity
        * (Int(is_sent) + Int(draw.pieces.in_place_of is not none))
      if draw.source is :purchase { score.bought_and_used += draw.pieces.quantity }
      if draw.source is :lot(_) { score.stock_left -= draw.pieces.quantity }
    }
  }

  score
}

test "with terms, a small rollout gets the plain model's best plan, down to its ties" (seed: u64) {
  world = samples.generated_with_terms(seed, region_count: 2, site_count: 5)
  advice = advise(world)
  expect advice.thoroughness == :exhaustive
  expect score_of(world, advice.chosen) == model.best_score(world, true)
  expect score_of(world, advice.without_purchase) == model.best_score(world, false)
}

test "with terms, every nearby date that can be equipped is listed, at its cheapest if the plan is exhaustive" (
  seed: u64,
) {
  // With three sites, every date is nearby.
  world = samples.generated_with_terms(seed, region_count: 2, site_count: 3)
  advice = advise(world, each(Limits {}, Limits { combinations: 0 }))
  chosen = advice.chosen.proposed.changeovers
  may_buy = world.has_terms() or advice.chosen.proposed.buys_anything()  // A few draw no terms.
  for site in world.sites.filter(site => not world.regions[site.region].has_switched) {
    dates: List<Date?> = [world.work_day(site), none]
    for date in dates.filter(each => each != chosen.get(site.region)) {
      listed = advice.alternatives.first_where(
        other => other.region == site.region and other.changeover == date
      )
      shown = listed.map(other => other.total.units)
      least = model.least_cost_at(world, may_buy, moved(chosen, site.region, date))
      expect shown == least
        or (advice.thoroughness is :local
          and shown is some(total)
          and least is some(floor)
          and total > floor)
    }
  }
}

test "if a plan buys nothing, its nearby totals allow for a purchase only once a part has terms" {
  var world =
    samples.generated_with_terms(16_921_823_240_923_865_647, region_count: 2, site_count: 3)
  expect not world.has_terms() and not buys(world)
  expect advise(world).alternatives.map(other => other.total) == [135, 190, 280]

  world.parts["B1"].minimum_order = 1
  expect not buys(world)
  expect advise(world).alternatives.map(other => other.total) == [135, 160, 190]
}

test "stock is used before bought pieces, so that it's the order that has the spares" {
  var world = short_of_brackets(40)
  world.parts["B1"].pack_size = each(5, 6, 10)
  world.parts["B1"].stranded_value = each(0, 40)
  expect advise(world).chosen.proposed.spares.map(spare => Int(spare.quantity))
    == [world.parts["B1"].pack_size - 2]
}

test "the largest terms are still searched exhaustively" {
  var world = short_of_brackets(0)
  add_sites(edit world, "south", [20])
  add_stock(edit world, "south", "R1", 1)
  (pack_size, bought) = each((1, 100_000), (9999, 109_989), (10_000, 100_000))
  world.parts["B1"].stranded_value = 0
  world.parts["B1"].pack_size = pack_size
  world.parts["B1"].minimum_order = 100_000

  advice = advise(world)
  expect advice.thoroughness == :exhaustive
  expect score_of(world, advice.chosen) == model.Score { bought, bought_and_used: 4 }
}

test "with terms and no sites, everything is left over" {
  var world = short_of_brackets(40)
  world.sites.clear()
  world.parts["B1"].minimum_order = 5
  advice = advise(world)
  expect advice.thoroughness == :exhaustive and advice.chosen.accounts.costs.total == 2860
}

test "wherever effort runs out, a plan with terms only says that it's exhaustive if it is" (
  seed: u64,
  effort: u8,
) {
  world = samples.generated_with_terms(seed, region_count: 2, site_count: 5)
  (hurried, exact) = (advise(world, Limits { effort: 20 * Int(effort) }), advise(world))
  if hurried.thoroughness is :exhaustive {
    expect score_of(world, hurried.chosen) == score_of(world, exact.chosen)
    for other in hurried.alternatives {
      dates = moved(hurried.chosen.proposed.changeovers, other.region, other.changeover)
      expect model.least_cost_at(world, true, dates) == other.total.units
    }
  }
}

test "with terms, the most pieces that the quotas allow can be planned at the highest price" {
  set_time_limit(5m)
  var world = samples.empty(), lines: List<Line> = [Line { part: "R1", quantity: 1000 }]
  for number in 1..20 {
    part = Part { ..world.parts["B1"], code: "X{number}", pack_size: 9999, minimum_order: 100_000 }
    world.parts[part.code] = Part { ..part, price: 1_000_000, stranded_value: 1_000_000 }
    lines.push(Line { part: part.code, quantity: 1000 })
  }

  world.site_types["rooftop"].old_set = lines
  add_sites(edit world, "north", List.filled(quotas.sites, 20))
  for line in lines[..19] {
    for _ in 0..20 { add_stock(edit world, "south", line.part, 1_000_000) }
  }

  advice = advise(world)
  expect advice.thoroughness == :exhaustive
  expect advice.chosen.accounts.balances.sum(each => each.purchased) == 2001 * 9999
}

test "ties are still counted when nearly all of the most pieces are bought, as stand-ins" {
  set_time_limit(5m)
  var world = samples.empty(), lines: List<Line> = [Line { part: "R1", quantity: 1000 }]
  for number in 1..20 {
    part = Part { ..world.parts["B1"], code: "X{number}", last_order_day: none }
    world.parts[part.code] = part
    samples.allow(edit world, "B1", part.code)
    lines.push(Line { part: part.code, quantity: 1000 })
  }

  world.parts["B1"].pack_size = 10_000
  world.site_types["rooftop"].old_set = lines
  add_sites(edit world, "north", List.filled(quotas.sites, 20))
  for _ in 0..20 { add_stock(edit world, "south", "R1", 1_000_000) }

  (bought, sent) = (380_000_000, 20_000_000)
  expect score_of(world, advise(world).chosen) == model.Score {
    cents: bought * 4000 + sent * 2500,
    bought,
    handled: bought + sent,
    bought_and_used: bought,
  }
}

// ## With a part that isn't worth ordering

// Its 200 sites also take two brackets and a cable. B0 may stand in for B1.
fn short_of_brackets_and_cables() -> Rollout {
  var world = samples.radios_alone(region_count: 20, days: 10)
  bracket = world.parts["B1"]
  world.parts["B0"] = Part {
    ..bracket,
    code: "B0",
    price: 45,
    stranded_value: 45,
    minimum_order: 400,
  }

  world.parts["C1"] = Part {
    ..bracket,
    code: "C1",
    kind: :cable,
    price: 60,
    stranded_value: 60,
    minimum_order: 200,
  }

  samples.allow(edit world, "B0", "B1")
  world.site_types["rooftop"].old_set.push(Line { part: "C1", quantity: 1 })
  world
}

fn purchases(advice: Advice) -> List<Text> {
  advice.chosen.accounts.balances
    .filter(each => each.purchased > 0)
    .map(each => "{each.purchased} {each.part}")
    .sorted()
}

test "a stand-in and the rest of the set are bought if a part's minimum is too large" {
  set_time_limit(5m)
  var world = short_of_brackets_and_cables()
  minimum = each(5000, 3000, 2400, 1000, 400)
  world.parts["B1"].minimum_order = minimum
  advice = advise(world, Limits.suited_to(world))

  (total, bracket) = if minimum == 400 { (28_000, "B1") } else { (30_000, "B0") }
  expect advice.chosen.accounts.costs.total.units == total * 100
  expect purchases(advice) == ["200 C1", "400 {bracket}"]
  expect advice.purchase_saves() == 180_000 and advice.chosen.proposed.changeovers.is_empty()
}

test "a stand-in and the rest of the set are bought if a part's pack is too large" {
  set_time_limit(5m)
  var world = short_of_brackets_and_cables()
  world.parts["B1"].pack_size = 5000
  advice = advise(world, Limits.suited_to(world))
  expect purchases(advice) == ["200 C1", "400 B0"]
  expect advice.purchase_saves() == 180_000 and advice.chosen.accounts.costs.total == 30_000
}

// The set has two or three lines besides its radio, and up to three parts can fill each, on terms
// that may be far too large. In half of the rollouts, one region starts too soon for the stand-ins.
fn with_choices_of_part(seed: u64) -> Rollout {
  var rng = random.new(seed)
  var world = samples.radios_alone(region_count: rng.between(6, 16), days: 5)
  if rng.chance(0.5) { world.sites[0].planned_on = day(15) }

  var lines: List<Line> = [Line { part: "R1", quantity: 1 }]
  for line in 0..rng.between(2, 3) {
    lines.push(Line { part: "X{line}-0", quantity: rng.between(1, 2) })
    needed = world.sites.size * lines[line + 1].quantity
    for choice in 0..rng.between(1, 3) {
      price = Money.units(rng.between(10, 80) * 100)
      part = Part {
        ..world.parts["B1"],
        code: "X{line}-{choice}",
        price,
        stranded_value: price,
        lead_days: if choice == 0 { 14 } else { 18 },
        pack_size: [1, 1, 1, 3, needed][rng.below(5)],
        minimum_order: [0, needed, needed + 20, needed * rng.between(2, 30)][rng.below(4)],
      }

      world.parts[part.code] = part
      if choice > 0 { samples.allow(edit world, part.code, "X{line}-0") }
    }
  }

  world.site_types["rooftop"].old_set = lines
  world
}

// The least, in cents, that it costs to give those sites old sets by buying one part for each line.
fn cost_of_one_part_a_line(world: Rollout, sites: [Site]) -> Int {
  var total = (world.sites.size - sites.size) * world.parts["R1"].stranded_value.units
  for line in world.site_types["rooftop"].old_set[1..] {
    costs = world.parts.values()
      .filter(part => catalog.can_serve(part.code, line.part, world.substitutions))
      .filter(part => sites.all(site => day(part.lead_days) <= site.planned_on))
      .map(part => {
        pieces =
          sites.flat_map(site => List.filled(line.quantity, ("{site.region}", "{part.code}")))
        ordered = model.total_of(model.rounded_up(world, pieces), part.code)
        ordered * part.price.units + (ordered - pieces.size) * part.stranded_value.units
      })

    total += costs.min() else panic("the listed part is in time")
  }

  total
}

test "a local plan costs no more than buying whichever part is cheapest for each line" {
  set_time_limit(5m)
  for seed in 0..60 {
    world = with_choices_of_part(u64(seed))
    advice = advise(world, Limits { combinations: 0, effort: 200_000 })
    expect advice.thoroughness == :local
    for sites in [world.sites, world.sites.filter(site => site.region != "r0")] {
      expect advice.chosen.accounts.costs.total.units <= cost_of_one_part_a_line(world, sites)
    }
  }
}

// ## With written-off stock

// Writes off most of the old parts, and makes some free to buy or send, so that many plans tie.
fn written_off(seed: u64, take world: Rollout) -> Rollout {
  var rng = random.new(seed +% 3)
  for code in world.parts.keys() {
    edit part = world.parts[code]
    if rng.chance(0.8) { part.stranded_value = 0 }
    if rng.chance(0.5) { part.transfer_cost = 0 }
    if rng.chance(0.3) { part.price = 0 }
  }

  world
}

test "with written-off stock, a small rollout gets the plain model's best plan, down to its ties" (
  seed: u64,
) {
  plain = samples.generated(seed, region_count: 2, site_count: 4, day_count: 6)
  world =
    written_off(seed, if each(false, true) { samples.with_terms_added(seed, plain) } else { plain })
  advice = advise(world)
  expect score_of(world, advice.without_purchase) == model.best_score(world, false)
  expect score_of(world, advice.chosen) == model.best_score(world, true)
}

test "a local plan uses every complete set of written-off stock that's where it's needed" (
  sets: [u8; 12],
) {
  var world = samples.numbered_regions(sets.size, days: 9)
  for code in ["R1", "B1"] { world.parts[code].stranded_value = 0 }
  world.parts["B1"].pack_size = each(1, 5)
  for number, drawn in sets {
    add_stock(edit world, "r{number}", "R1", drawn % 10)
    add_stock(edit world, "r{number}", "B1", drawn % 10 * 2)
  }

  advice = advise(world, Limits { effort: 100_000 })
  expect advice.thoroughness == :local and score_of(world, advice.chosen) == model.Score {}
}

// ## With earliest changeovers

test "an overdue site needs an old set if its crews are ready tomorrow, and it has to be in time" {
  var world = short_of_brackets(40)
  add_sites(edit world, "south", [0, -5])
  world.regions["south"].earliest_changeover = day(1)
  expect shortages.find(world, may_buy: true) == shortages.Shortages {
    first: Shortage { first_site: world.sites[4], part: "R1", quantity: 2 },
    added_to_by: ["south"],
  }

  expect advise(world) fails :cannot_be_equipped(_)
}

test "a search that's cut short still leaves stock for the sites that need old sets" {
  var world = short_of_brackets(40)
  add_sites(edit world, "south", [20, 21])
  world.regions["south"].earliest_changeover = day(30)
  for effort in 0..300 {
    expect advise(world, Limits { effort }).without_purchase.proposed.changeovers["north"]
      == day(20)
  }
}

fn advice_if_any(world: Rollout, limits: Limits = Limits {}) -> Advice? {
  advise(world, limits) catch _ { return none }
}

// The dates that a region could be given. None is for staying on the old model.
fn allowed_dates(world: Rollout, code: Code) -> List<Date?> {
  region = world.regions[code]
  var days = world.sites
    .filter(site => site.region == code)
    .map(site => max(site.planned_on, world.today))
    .sorted()
  days.dedup()
  if region.has_switched { return [days[0]] }

  days.retain(date => date >= (region.earliest_changeover else date))
  days.map(date => some(date)) + [none]
}

// Checks the advice, or the reason that there's none, and says which kind of outcome it was.
fn judge_by_model(world: Rollout) -> Text {
  best = model.best_if_any(world, may_buy: true) else {
    expect advise(world) fails :cannot_be_equipped(_)
    return "can't be equipped"
  }

  from_stock = model.best_if_any(world, may_buy: false)
  frugal = from_stock
    else model.best_score(model.without_dates_that_add_to_shortage(world), may_buy: false)
  if from_stock is none and best.cents >= frugal.cents {
    expect advise(world) fails :purchase_does_not_pay(_)
    return "doesn't pay"
  }

  advice = advise(world)
  expect advice.thoroughness == :exhaustive
  expect score_of(world, advice.chosen) == best
  expect score_of(world, advice.without_purchase) == frugal
  if from_stock is none { "must buy" } else if best.bought > 0 { "buys" } else { "buys nothing" }
}

test "with earliest changeovers, the plain model agrees with each plan and each refusal" (
  seed: u64,
) {
  _ = judge_by_model(samples.generated_with_earliest_dates(seed, region_count: 2, site_count: 4))
  _ = judge_by_model(
    samples.with_earliest_dates_added(
      seed,
      samples.generated_with_terms(seed, region_count: 2, site_count: 4),
    )
  )
}

test "these rollouts with earliest changeovers have every kind of outcome" {
  set_time_limit(5m)
  var outcomes = Map<Text, Int>()
  for seed in 0..800 {
    outcomes.increment(
      judge_by_model(
        samples.generated_with_earliest_dates(u64(seed), region_count: 2, site_count: 4)
      )
    )
  }

  expect outcomes.size == 5 and outcomes.all((_, count) => count >= 10)
}

// In few of the rollouts above does one date need a purchase while another has a cost.
test "the plain model agrees on which dates a needed purchase has to make up for" {
  set_time_limit(5m)
  var with_dear_date_kept = 0
  for seed in 0..1200 {
    var world = samples.generated_with_earliest_dates(u64(seed), region_count: 3, site_count: 4)
    for code in world.waiting_regions() {
      world.regions[code].earliest_changeover = day(7 + seed % 4)
    }

    // A date is dear if it needs a radio sent that's not worth sending.
    world.parts["R1"].transfer_cost = 300

    if pieces_missing(world, may_buy: false) == 0 or pieces_missing(world, may_buy: true) > 0 {
      continue
    }

    _ = judge_by_model(world)
    eased = model.without_dates_that_add_to_shortage(world)
    var undated = copy world
    for code in world.regions.keys() { undated.regions[code].earliest_changeover = none }
    if model.least_cost(eased, false) > model.least_cost(undated, false) {
      with_dear_date_kept += 1
    }
  }

  expect with_dear_date_kept >= 10
}

test "the dates that add to a shortage are those that the plain model sets aside" (seed: u64) {
  world = samples.generated_with_earliest_dates(seed, region_count: 3, site_count: 4)
  adding = shortages.find(world, may_buy: false)?.added_to_by else []
  expect world.with_dates_set_aside(adding).regions
    == model.without_dates_that_add_to_shortage(world).regions
}

test "lifting a date that adds to a shortage leaves fewer pieces missing, and lifting all leaves none" (
  seed: u64,
) {
  world = samples.generated_with_earliest_dates(seed, region_count: 8, site_count: 40)
  adding = shortages.find(world, may_buy: false)?.added_to_by else []
  missing = pieces_missing(world, may_buy: false)
  for code in world.waiting_regions() {
    lifted = world.with_dates_set_aside([code])
    expect adding.has(code) == (pieces_missing(lifted, may_buy: false) < missing)
  }

  expect pieces_missing(world.with_dates_set_aside(adding), may_buy: false) == 0
}

// Adds a region that shares no old part with the others. Its date has a radio sent to it for 850.
fn with_unrelated_date(take world: Rollout) -> Rollout {
  world.regions["west"] = Region {
    code: "west",
    transfer_days: 3,
    has_switched: false,
    earliest_changeover: day(21),
  }

  world.parts["R0"] = Part { ..world.parts["R1"], code: "R0", transfer_cost: 850 }
  world.parts["R0"].stranded_value = 0
  world.parts["R0"].last_order_day = none
  world.site_types["pole"] = SiteType {
    ..world.site_types["rooftop"],
    code: "pole",
    old_set: [Line { part: "R0", quantity: 1 }],
  }

  world.site_types["pole"].new_set = [Line { part: "R2", quantity: 1 }]
  add_sites(edit world, "west", [20], "pole")
  add_stock(edit world, "north", "R0", 1)
  world
}

test "a date in a region that shares no old parts changes no purchase, saving or refusal" {
  set_time_limit(5m)
  var needed = 0
  for seed in 0..300 {
    world = samples.generated_with_earliest_dates(u64(seed), region_count: 3, site_count: 8)
    outcomes = [world, with_unrelated_date(world)].map(each => advice_if_any(each).map(advice => {
      (advice.chosen.accounts.costs.purchase, advice.purchase_saves())
    }))

    expect outcomes[0] == outcomes[1]
    if outcomes[0] is not none and pieces_missing(world, may_buy: false) > 0 { needed += 1 }
  }

  expect needed >= 10
}

test "the nearby dates are the allowed ones that can be equipped" (seed: u64) {
  // With three sites, every date is nearby.
  world = samples.generated_with_earliest_dates(seed, region_count: 2, site_count: 3)
  advice = advice_if_any(world) else return
  chosen = advice.chosen.proposed.changeovers
  may_buy = world.has_terms() or advice.chosen.proposed.buys_anything()

  var expected = List<Alternative>()
  for region in world.waiting_regions() {
    for date in allowed_dates(world, region).filter(each => each != chosen.get(region)) {
      cents = model.least_cost_at(world, may_buy, moved(chosen, region, date)) else continue
      expected.push(Alternative { region, changeover: date, total: Money.units(cents) })
    }
  }

  expect advice.alternatives == expected
}

test "the plain model can't improve a local plan by one allowed date, or by one pack" {
  set_time_limit(5m)
  var judged = 0
  for seed in 0..200 {
    world = samples.generated_with_earliest_dates(u64(seed), region_count: 3, site_count: 4)
    advice = advice_if_any(world, Limits { combinations: 0, effort: 1000 }) else continue
    if advice.thoroughness is :cut_short { continue }

    expect_no_better_date_or_pack(world, advice.chosen)
    if world.sites.any(site => world.needs_old_set(site)) { judged += 1 }
  }

  expect judged >= 40
}

test "however little effort is allowed, the dates are allowed, and stock that suffices gets a plan" (
  seed: u64,
  effort: u16,
) {
  world = samples.generated_with_earliest_dates(seed, region_count: 5, site_count: 20)
  advice = advice_if_any(world, Limits { combinations: each(0, 200_000), effort }) else {
    expect shortages.find(world, may_buy: false) is not none
    return
  }

  for region in world.waiting_regions() {
    expect allowed_dates(world, region).has(advice.chosen.proposed.changeovers.get(region))
  }

  expect advice.alternatives.all(other => allowed_dates(world, other.region).has(other.changeover))
}

fn pieces_missing(world: Rollout, may_buy: Bool) -> Int {
  Allocation(world.without_terms(), Options { may_transfer: true, may_buy }).cost().missing
}

// Orders what each refusal says is short, until there's a plan. Returns the quantities.
fn order_until_planned(seed: u64) -> List<Int> {
  var world = samples.with_earliest_dates_added(
    seed,
    samples.generated_with_terms(seed, region_count: 3, site_count: 12),
  )
  var ordered = List<Int>()
  loop {
    _ = advise(world) catch why {
      short = match why {
        :cannot_be_equipped(each) | :purchase_does_not_pay(each) => each
      }

      site = short.first_site
      may_buy = why is :cannot_be_equipped(_)
      before = pieces_missing(world, may_buy)
      ordered.push(short.quantity)
      add_stock(edit world, site.region, short.part, short.quantity, site.planned_on)
      expect short.quantity > 0 and pieces_missing(world, may_buy) == before - short.quantity
      continue
    }

    return ordered
  }
}

test "ordering what each refusal says is short leads to a plan" (seed: u64) {
  _ = order_until_planned(seed)
}

// One region lacks four brackets, of which three could be bought. Then another lacks radios.
test "pieces that can't be had are asked for first, and then those that don't pay" {
  expect order_until_planned(11_946_317_639_389_018_209) == [1, 3, 3]
}

// One bracket stands in for the other, and the regions share both.
test "a shortage that's shared may be put down to the same part twice" {
  expect order_until_planned(439_088_343_528_799_567) == [2, 1, 1, 2, 1]
}
