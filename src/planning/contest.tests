// That neither search gets the credit for dates that the other missed.
import time { Date }
import ./advice { Audited, advise }
import ./judging { moved }
import ./model
import ./samples

test "on these rollouts, the plain model agrees with each purchase of a local search" {
  set_time_limit(120s)
  var judged = 0
  for seed in 0..200 {
    world = samples.generated(u64(seed), region_count: 3, site_count: 6, day_count: 6)
    advice = advise(world, Limits { combinations: 0 })
    expect advice.thoroughness == :local
    if not advice.chosen.proposed.buys_anything() { continue }

    costs = advice.chosen.accounts.costs
    saved = model.least_cost(world, false) - (costs.total - costs.purchase).units
    expect saved > costs.purchase.units and saved == advice.purchase_saves().units
    judged += 1
  }

  expect judged >= 30
}

// With so little effort, a small rollout gets as rough a search as a large one does.
test "a hurried search measures a saving from a plan that no one region's date improves" {
  set_time_limit(120s)
  var judged = 0
  for seed in 0..200 {
    world = samples.generated(u64(seed), region_count: 3, site_count: 6, day_count: 6)
    advice = advise(world, Limits { combinations: 0, effort: 400 })
    if not advice.chosen.proposed.buys_anything() { continue }

    dates = advice.without_purchase.proposed.changeovers
    var rivals: List<Map<Code, Date>> = [advice.chosen.proposed.changeovers, dates]
    for site in world.sites.filter(site => not world.regions[site.region].has_switched) {
      rivals.push(moved(dates, site.region, site.planned_on))
      rivals.push(moved(dates, site.region, none))
    }

    expect rivals.filter_map(rival => model.least_cost_at(world, false, rival)).min()
      == advice.without_purchase.accounts.costs.total.units
    judged += 1
  }

  expect judged >= 20
}

// Returns the least total, in cents, at a plan's dates or with any one region's moved.
fn least_one_move_from(world: Rollout, plan: Audited, may_buy: Bool) -> Int? {
  var trial = Allocation(world, Options { may_transfer: true, may_buy })
  for region in 0..trial.positions.size {
    date = plan.proposed.changeovers.get(trial.region_code(region))
    while trial.changeover(region, trial.positions[region]) != date {
      trial.move(region, trial.positions[region] + 1)
    }
  }

  stock = world.lots.sum(lot => world.parts[lot.part].stranded_value.units * lot.quantity)
  var totals = List<Int>()
  for region, chosen in copy trial.positions {
    for position in 0..=trial.last_position(region) {
      trial.move(region, position)
      if trial.cost().missing == 0 { totals.push(stock + trial.cost().cents) }
    }

    trial.move(region, chosen)
  }

  totals.min()
}

test "whichever search comes out ahead, no one region's date improves a local plan" {
  set_time_limit(5m)
  for seed in 0..400 {
    world = samples.varied(u64(seed), region_count: 6, site_count: 30, day_count: 5)
    advice = advise(world, Limits { combinations: 0, effort: 30_000 })
    if advice.thoroughness is :cut_short { continue }

    (chosen, frugal) = (advice.chosen, advice.without_purchase)
    expect least_one_move_from(world, chosen, may_buy: true) == chosen.accounts.costs.total.units
    expect least_one_move_from(world, frugal, may_buy: false) == frugal.accounts.costs.total.units
  }
}

// The search without a purchase overtakes the one with, at dates that cost 400.
test "a purchase that pays at the dates that were found last isn't missed" {
  world = samples.generated(30_571, region_count: 4, site_count: 12, day_count: 6)
  advice = advise(world, Limits { combinations: 0, effort: 2000 })
  expect advice.thoroughness == :local and advice.chosen.accounts.costs.total <= 370
}

// Each has over a million combinations of dates. Step by step, the best plans that are found
// without a purchase cost 645, 1150, 3435 and 990, and so a purchase that saves nothing would seem
// to pay.
test "a purchase isn't credited with what other dates in several regions would have saved" {
  set_time_limit(5m)
  (seed, least_without) = each((997, 585), (4939, 1070), (5965, 3320), (6006, 820))
  world = samples.generated(u64(seed), region_count: 13, site_count: 60, day_count: 2)
  advice = advise(world, Limits.suited_to(world))
  expect advice.without_purchase.accounts.costs.total.units == least_without * 100
}

// Each has too many combinations to try. From its first start, the search settles in under a second
// on dates that make a needless purchase seem to pay. A longer one found these totals without any.
test "a purchase isn't recommended just because the first search without one got stuck" {
  set_time_limit(5m)
  (seed, known_without) = each((26, 190_882_75), (40, 162_951_60), (68, 148_071_25))
  world = samples.varied(u64(seed), region_count: 8, site_count: 400, day_count: 60)
  chosen = advise(world, Limits.suited_to(world)).chosen
  expect not chosen.proposed.buys_anything() or chosen.accounts.costs.total.units < known_without
}

test "on these harder rollouts, a local search's saving is the one that trying everything gives" {
  set_time_limit(5m)
  var judged = 0
  for seed in 0..24 {
    world = samples.varied(u64(seed), region_count: 3, site_count: 200, day_count: 25)
    advice = advise(world, Limits { combinations: 0 })
    if not advice.chosen.proposed.buys_anything() { continue }

    exact = advise(world)
    expect exact.thoroughness == :exhaustive
    expect advice.without_purchase.accounts.costs.total
      == exact.without_purchase.accounts.costs.total
    judged += 1
  }

  expect judged >= 5
}

// Effort runs out while every combination is being tried, after one that costs 52,233 was reached.
// Step by step, the best that's found costs 52,491.15.
test "a saving is measured from the best dates that were tried, even if effort then ran out" {
  set_time_limit(5m)
  world = samples.varied(56, region_count: 5, site_count: 200, day_count: 23)
  expect advise(world, Limits.suited_to(world)).without_purchase.accounts.costs.total <= 52_233
}
