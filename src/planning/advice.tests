import random
import time { Date }
import /src/catalog { Line, Part, SiteType }
import /src/quotas
import ./judging {
  advice_if_any, allowed_dates, bought_pieces, buys, expect_no_better_date_or_pack, moved,
  orders_of, pieces_missing, score_of,
}
import ./model
import ./rollout { Region }
import ./samples { add_sites, add_stock, day, short_of_brackets }
import ./shortages

test "two brackets are bought to rescue a radio" {
  advice = advise(short_of_brackets(40))
  expect advice.chosen.accounts.costs.purchase == 80 and advice.purchase_saves() == 900
  expect advice.chosen.proposed.changeovers.is_empty()
  expect advice.without_purchase.proposed.changeovers["north"] == day(22)
  expect advice.alternatives.map(other => (other.changeover, other.total))
    == [(day(20), 2860), (day(21), 1880), (day(22), 900)]
}

test "a purchase that only breaks even isn't recommended" {
  expect buys(short_of_brackets(449.99)) and not buys(short_of_brackets(450))
}

test "nothing is bought once the last order day has passed" {
  var world = short_of_brackets(40)
  world.parts["B1"].last_order_day = day(0)
  expect buys(world)
  world.parts["B1"].last_order_day = day(-1)
  expect not buys(world)
}

test "whole old sets aren't bought, even if they're free" {
  var world = samples.empty()
  add_sites(edit world, "north", [20])
  for code in ["R1", "B1"] {
    world.parts[code].price = 0
    world.parts[code].last_order_day = day(5)
  }

  expect not buys(world)
}

test "a purchase isn't credited with what a transfer would have saved" {
  var world = short_of_brackets(40)
  add_stock(edit world, "south", "B1", 2)
  expect not buys(world) and advise(world).chosen.accounts.costs.total == 10
}

test "with no sites, everything is left over" {
  var world = samples.empty()
  add_stock(edit world, "north", "R1", 2)
  expect advise(world).chosen.accounts.costs.total == 1800
}

test "sites on one day get the same model, and overdue ones count as today's" {
  var world = short_of_brackets(40)
  for i, offset in [-9, -5, 0] { world.sites[i].planned_on = day(offset) }
  expect advise(world).chosen.proposed.changeovers["north"] == day(0)
}

test "the first and last dates that there are can be planned" {
  var world = short_of_brackets(40)
  world.sites[0].planned_on = Date { year: 0, month: 1, day: 1 }
  world.sites[2].planned_on = Date { year: 9999, month: 12, day: 31 }
  expect advise(world).chosen.accounts.costs.total == 80
}

test "the advice and its saving agree with the plain model" (seed: u64) {
  world = samples.generated(seed, region_count: 2, site_count: 4, day_count: 6)
  advice = advise(world)
  (buying, frugal) = (model.least_cost(world, true), model.least_cost(world, false))
  expect advice.chosen.accounts.costs.total.units == buying
  expect advice.without_purchase.accounts.costs.total.units == frugal
  expect advice.chosen.proposed.buys_anything() == (buying < frugal)
}

test "there's sound advice however little effort is allowed" (seed: u64, effort: u16) {
  world = samples.generated(seed, region_count: 5, site_count: 30, day_count: 8)
  advice = advise(world, Limits { combinations: 0, effort })
  expect advice.chosen.proposed.is_sound(world) and advice.thoroughness != :exhaustive
}

test "a search that's cut short recommends no purchase" {
  advice = advise(short_of_brackets(40), Limits { effort: 0 })
  expect advice.thoroughness == :cut_short and not advice.chosen.proposed.buys_anything()
}

test "the most stock that the quotas allow, at the highest price, can be valued" {
  set_time_limit(120s)
  var world = samples.empty()
  add_sites(edit world, "north", [20])
  world.parts["R1"].stranded_value = 1_000_000
  for _ in 0..quotas.accounts * quotas.parts + quotas.shipments {
    add_stock(edit world, "south", "R1", 1_000_000)
  }

  expect advise(world).chosen.accounts.costs.leftovers == 51_999_999_999_000_000
}

// ## With terms

test "the plain model can't improve a local plan by one region's date, or by one pack" {
  set_time_limit(5m)
  effort = each(1000, 20_000)
  var with_orders = 0
  for seed in 0..200 {
    world = samples.generated_with_terms(u64(seed), region_count: 3, site_count: 5)
    advice = advise(world, Limits { combinations: 0, effort })
    if advice.thoroughness is :cut_short { continue }

    expect_no_better_date_or_pack(world, advice.chosen)
    if not orders_of(world, advice.chosen.proposed).is_empty() { with_orders += 1 }
  }

  expect with_orders >= 20
}

test "a local plan never costs more than the plan without terms would, rounded up" {
  set_time_limit(5m)
  var judged = 0
  for seed in 0..200 {
    plain = samples.varied(u64(seed), region_count: 6, site_count: 30, day_count: 5)
    world = samples.with_terms_added(u64(seed), plain, scale: 8)
    limits = Limits { combinations: 0, effort: 30_000 }
    (before, advice) = (advise(plain, limits).chosen, advise(world, limits))
    if advice.thoroughness is :cut_short { continue }

    pieces = bought_pieces(world, before.proposed)
    var rounded = before.accounts.costs.total
    for key, quantity in model.rounded_up(world, pieces) {
      part = world.parts[key.1]
      rounded += (part.price + part.stranded_value)
        * (quantity - pieces.count(other => other == key))
    }

    expect advice.chosen.accounts.costs.total <= rounded
    if rounded > before.accounts.costs.total { judged += 1 }
  }

  expect judged >= 50
}

test "with terms, a small rollout gets the plain model's best plan, down to its ties" (seed: u64) {
  world = samples.generated_with_terms(seed, region_count: 2, site_count: 5)
  advice = advise(world)
  expect advice.thoroughness == :exhaustive
  expect score_of(world, advice.chosen) == model.best_score(world, true)
  expect score_of(world, advice.without_purchase) == model.best_score(world, false)
}

test "stock is used before bought pieces, so that it's the order that has the spares" {
  var world = short_of_brackets(40)
  world.parts["B1"].pack_size = each(5, 6, 10)
  world.parts["B1"].stranded_value = each(0, 40)
  expect advise(world).chosen.proposed.spares.map(spare => Int(spare.quantity))
    == [world.parts["B1"].pack_size - 2]
}

test "the largest terms are still searched exhaustively" {
  var world = short_of_brackets(0)
  add_sites(edit world, "south", [20])
  add_stock(edit world, "south", "R1", 1)
  (pack_size, bought) = each((1, 100_000), (9999, 109_989), (10_000, 100_000))
  world.parts["B1"].stranded_value = 0
  world.parts["B1"].pack_size = pack_size
  world.parts["B1"].minimum_order = 100_000

  advice = advise(world)
  expect advice.thoroughness == :exhaustive
  expect score_of(world, advice.chosen) == model.Score { bought, bought_and_used: 4 }
}

test "with terms and no sites, everything is left over" {
  var world = short_of_brackets(40)
  world.sites.clear()
  world.parts["B1"].minimum_order = 5
  advice = advise(world)
  expect advice.thoroughness == :exhaustive and advice.chosen.accounts.costs.total == 2860
}

test "wherever effort runs out, a plan with terms only says that it's exhaustive if it is" (
  seed: u64,
  effort: u8,
) {
  world = samples.generated_with_terms(seed, region_count: 2, site_count: 5)
  (hurried, exact) = (advise(world, Limits { effort: 20 * Int(effort) }), advise(world))
  if hurried.thoroughness is :exhaustive {
    expect score_of(world, hurried.chosen) == score_of(world, exact.chosen)
    for other in hurried.alternatives {
      dates = moved(hurried.chosen.proposed.changeovers, other.region, other.changeover)
      expect model.least_cost_at(world, true, dates) == other.total.units
    }
  }
}

test "with terms, the most pieces that the quotas allow can be planned at the highest price" {
  set_time_limit(5m)
  var world = samples.empty(), lines: List<Line> = [Line { part: "R1", quantity: 1000 }]
  for number in 1..20 {
    part = Part { ..world.parts["B1"], code: "X{number}", pack_size: 9999, minimum_order: 100_000 }
    world.parts[part.code] = Part { ..part, price: 1_000_000, stranded_value: 1_000_000 }
    lines.push(Line { part: part.code, quantity: 1000 })
  }

  world.site_types["rooftop"].old_set = lines
  add_sites(edit world, "north", List.filled(quotas.sites, 20))
  for line in lines[..19] {
    for _ in 0..20 { add_stock(edit world, "south", line.part, 1_000_000) }
  }

  advice = advise(world)
  expect advice.thoroughness == :exhaustive
  expect advice.chosen.accounts.balances.sum(each => each.purchased) == 2001 * 9999
}

test "ties are still counted when nearly all of the most pieces are bought, as stand-ins" {
  set_time_limit(5m)
  var world = samples.empty(), lines: List<Line> = [Line { part: "R1", quantity: 1000 }]
  for number in 1..20 {
    part = Part { ..world.parts["B1"], code: "X{number}", last_order_day: none }
    world.parts[part.code] = part
    samples.allow(edit world, "B1", part.code)
    lines.push(Line { part: part.code, quantity: 1000 })
  }

  world.parts["B1"].pack_size = 10_000
  world.site_types["rooftop"].old_set = lines
  add_sites(edit world, "north", List.filled(quotas.sites, 20))
  for _ in 0..20 { add_stock(edit world, "south", "R1", 1_000_000) }

  (bought, sent) = (380_000_000, 20_000_000)
  expect score_of(world, advise(world).chosen) == model.Score {
    cents: bought * 4000 + sent * 2500,
    bought,
    handled: bought + sent,
    bought_and_used: bought,
  }
}

// ## With written-off stock

// Writes off most of the old parts, and makes some free to buy or send, so that many plans tie.
fn written_off(seed: u64, take world: Rollout) -> Rollout {
  var rng = random.new(seed +% 3)
  for code in world.parts.keys() {
    edit part = world.parts[code]
    if rng.chance(0.8) { part.stranded_value = 0 }
    if rng.chance(0.5) { part.transfer_cost = 0 }
    if rng.chance(0.3) { part.price = 0 }
  }

  world
}

test "with written-off stock, a small rollout gets the plain model's best plan, down to its ties" (
  seed: u64,
) {
  plain = samples.generated(seed, region_count: 2, site_count: 4, day_count: 6)
  world =
    written_off(seed, if each(false, true) { samples.with_terms_added(seed, plain) } else { plain })
  advice = advise(world)
  expect score_of(world, advice.without_purchase) == model.best_score(world, false)
  expect score_of(world, advice.chosen) == model.best_score(world, true)
}

test "a local plan uses every complete set of written-off stock that's where it's needed" (
  sets: [u8; 12],
) {
  var world = samples.numbered_regions(sets.size, days: 9)
  for code in ["R1", "B1"] { world.parts[code].stranded_value = 0 }
  world.parts["B1"].pack_size = each(1, 5)
  for number, drawn in sets {
    add_stock(edit world, "r{number}", "R1", drawn % 10)
    add_stock(edit world, "r{number}", "B1", drawn % 10 * 2)
  }

  advice = advise(world, Limits { effort: 100_000 })
  expect advice.thoroughness == :local and score_of(world, advice.chosen) == model.Score {}
}

// ## With earliest changeovers

test "an overdue site needs an old set if its crews are ready tomorrow, and it has to be in time" {
  var world = short_of_brackets(40)
  add_sites(edit world, "south", [0, -5])
  world.regions["south"].earliest_changeover = day(1)
  expect shortages.find(world, may_buy: true) == shortages.Shortages {
    first: Shortage { first_site: world.sites[4], part: "R1", quantity: 2 },
    added_to_by: ["south"],
  }

  expect advise(world) fails :cannot_be_equipped(_)
}

test "a search that's cut short still leaves stock for the sites that need old sets" {
  var world = short_of_brackets(40)
  add_sites(edit world, "south", [20, 21])
  world.regions["south"].earliest_changeover = day(30)
  for effort in 0..300 {
    expect advise(world, Limits { effort }).without_purchase.proposed.changeovers["north"]
      == day(20)
  }
}

// Checks the advice, or the reason that there's none, and says which kind of outcome it was.
fn judge_by_model(world: Rollout) -> Text {
  best = model.best_if_any(world, may_buy: true) else {
    expect advise(world) fails :cannot_be_equipped(_)
    return "can't be equipped"
  }

  from_stock = model.best_if_any(world, may_buy: false)
  frugal = from_stock
    else model.best_score(model.without_dates_that_add_to_shortage(world), may_buy: false)
  if from_stock is none and best.cents >= frugal.cents {
    expect advise(world) fails :purchase_does_not_pay(_)
    return "doesn't pay"
  }

  advice = advise(world)
  expect advice.thoroughness == :exhaustive
  expect score_of(world, advice.chosen) == best
  expect score_of(world, advice.without_purchase) == frugal
  if from_stock is none { "must buy" } else if best.bought > 0 { "buys" } else { "buys nothing" }
}

test "with earliest changeovers, the plain model agrees with each plan and each refusal" (
  seed: u64,
) {
  _ = judge_by_model(samples.generated_with_earliest_dates(seed, region_count: 2, site_count: 4))
  _ = judge_by_model(
    samples.with_earliest_dates_added(
      seed,
      samples.generated_with_terms(seed, region_count: 2, site_count: 4),
    )
  )
}

test "these rollouts with earliest changeovers have every kind of outcome" {
  set_time_limit(5m)
  var outcomes = Map<Text, Int>()
  for seed in 0..800 {
    outcomes.increment(
      judge_by_model(
        samples.generated_with_earliest_dates(u64(seed), region_count: 2, site_count: 4)
      )
    )
  }

  expect outcomes.size == 5 and outcomes.all((_, count) => count >= 10)
}

// In few of the rollouts above does one date need a purchase while another has a cost.
test "the plain model agrees on which dates a needed purchase has to make up for" {
  set_time_limit(5m)
  var with_dear_date_kept = 0
  for seed in 0..1200 {
    var world = samples.generated_with_earliest_dates(u64(seed), region_count: 3, site_count: 4)
    for code in world.waiting_regions() {
      world.regions[code].earliest_changeover = day(7 + seed % 4)
    }

    // A date is dear if it needs a radio sent that's not worth sending.
    world.parts["R1"].transfer_cost = 300

    if pieces_missing(world, may_buy: false) == 0 or pieces_missing(world, may_buy: true) > 0 {
      continue
    }

    _ = judge_by_model(world)
    eased = model.without_dates_that_add_to_shortage(world)
    var undated = copy world
    for code in world.regions.keys() { undated.regions[code].earliest_changeover = none }
    if model.least_cost(eased, false) > model.least_cost(undated, false) {
      with_dear_date_kept += 1
    }
  }

  expect with_dear_date_kept >= 10
}

test "the dates that add to a shortage are those that the plain model sets aside" (seed: u64) {
  world = samples.generated_with_earliest_dates(seed, region_count: 3, site_count: 4)
  adding = shortages.find(world, may_buy: false)?.added_to_by else []
  expect world.with_dates_set_aside(adding).regions
    == model.without_dates_that_add_to_shortage(world).regions
}

test "lifting a date that adds to a shortage leaves fewer pieces missing, and lifting all leaves none" (
  seed: u64,
) {
  world = samples.generated_with_earliest_dates(seed, region_count: 8, site_count: 40)
  adding = shortages.find(world, may_buy: false)?.added_to_by else []
  missing = pieces_missing(world, may_buy: false)
  for code in world.waiting_regions() {
    lifted = world.with_dates_set_aside([code])
    expect adding.has(code) == (pieces_missing(lifted, may_buy: false) < missing)
  }

  expect pieces_missing(world.with_dates_set_aside(adding), may_buy: false) == 0
}

// Adds a region that shares no old part with the others. Its date has a radio sent to it for 850.
fn with_unrelated_date(take world: Rollout) -> Rollout {
  world.regions["west"] = Region {
    code: "west",
    transfer_days: 3,
    has_switched: false,
    earliest_changeover: day(21),
  }

  world.parts["R0"] = Part { ..world.parts["R1"], code: "R0", transfer_cost: 850 }
  world.parts["R0"].stranded_value = 0
  world.parts["R0"].last_order_day = none
  world.site_types["pole"] = SiteType {
    ..world.site_types["rooftop"],
    code: "pole",
    old_set: [Line { part: "R0", quantity: 1 }],
  }

  world.site_types["pole"].new_set = [Line { part: "R2", quantity: 1 }]
  add_sites(edit world, "west", [20], "pole")
  add_stock(edit world, "north", "R0", 1)
  world
}

test "a date in a region that shares no old parts changes no purchase, saving or refusal" {
  set_time_limit(5m)
  var needed = 0
  for seed in 0..300 {
    world = samples.generated_with_earliest_dates(u64(seed), region_count: 3, site_count: 8)
    outcomes = [world, with_unrelated_date(world)].map(each => advice_if_any(each).map(advice => {
      (advice.chosen.accounts.costs.purchase, advice.purchase_saves())
    }))

    expect outcomes[0] == outcomes[1]
    if outcomes[0] is not none and pieces_missing(world, may_buy: false) > 0 { needed += 1 }
  }

  expect needed >= 10
}

test "the plain model can't improve a local plan by one allowed date, or by one pack" {
  set_time_limit(5m)
  var judged = 0
  for seed in 0..200 {
    world = samples.generated_with_earliest_dates(u64(seed), region_count: 3, site_count: 4)
    advice = advice_if_any(world, Limits { combinations: 0, effort: 1000 }) else continue
    if advice.thoroughness is :cut_short { continue }

    expect_no_better_date_or_pack(world, advice.chosen)
    if world.sites.any(site => world.needs_old_set(site)) { judged += 1 }
  }

  expect judged >= 40
}

test "however little effort is allowed, the dates are allowed, and stock that suffices gets a plan" (
  seed: u64,
  effort: u16,
) {
  world = samples.generated_with_earliest_dates(seed, region_count: 5, site_count: 20)
  advice = advice_if_any(world, Limits { combinations: each(0, 200_000), effort }) else {
    expect shortages.find(world, may_buy: false) is not none
    return
  }

  for region in world.waiting_regions() {
    expect allowed_dates(world, region).has(advice.chosen.proposed.changeovers.get(region))
  }

  expect advice.alternatives.all(other => allowed_dates(world, other.region).has(other.changeover))
}

// Orders what each refusal says is short, until there's a plan. Returns the quantities.
fn order_until_planned(seed: u64) -> List<Int> {
  var world = samples.with_earliest_dates_added(
    seed,
    samples.generated_with_terms(seed, region_count: 3, site_count: 12),
  )
  var ordered = List<Int>()
  loop {
    _ = advise(world) catch why {
      short = match why {
        :cannot_be_equipped(each) | :purchase_does_not_pay(each) => each
      }

      site = short.first_site
      may_buy = why is :cannot_be_equipped(_)
      before = pieces_missing(world, may_buy)
      ordered.push(short.quantity)
      add_stock(edit world, site.region, short.part, short.quantity, site.planned_on)
      expect short.quantity > 0 and pieces_missing(world, may_buy) == before - short.quantity
      continue
    }

    return ordered
  }
}

test "ordering what each refusal says is short leads to a plan" (seed: u64) {
  _ = order_until_planned(seed)
}

// One region lacks four brackets, of which three could be bought. Then another lacks radios.
test "pieces that can't be had are asked for first, and then those that don't pay" {
  expect order_until_planned(11_946_317_639_389_018_209) == [1, 3, 3]
}

// One bracket stands in for the other, and the regions share both.
test "a shortage that's shared may be put down to the same part twice" {
  expect order_until_planned(439_088_343_528_799_567) == [2, 1, 1, 2, 1]
}
