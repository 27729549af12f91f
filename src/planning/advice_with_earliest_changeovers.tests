// Advice that waits for a region's crews, and the refusals when none can.
import /src/catalog { Line, Part, SiteType }
import ./advice { advise }
import ./judging {
  advice_if_any, allowed_dates, expect_no_better_date_or_pack, pieces_missing, score_of,
}
import ./model
import ./rollout { Region, Rollout }
import ./samples { add_sites, add_stock, day, short_of_brackets }
import ./search { Limits }
import ./shortages

test "a search that's cut short still leaves stock for the sites that need old sets" {
  var world = short_of_brackets(40)
  add_sites(edit world, "south", [20, 21])
  world.regions["south"].earliest_changeover = day(30)
  for effort in 0..300 {
    expect advise(world, Limits { effort }).without_purchase.proposed.changeovers["north"]
      == day(20)
  }
}

// Checks the advice, or the reason that there's none, and says which kind of outcome it was.
fn judge_by_model(world: Rollout) -> Text {
  best = model.best_if_any(world, may_buy: true) else {
    expect advise(world) fails :cannot_be_equipped(_)
    return "can't be equipped"
  }

  from_stock = model.best_if_any(world, may_buy: false)
  frugal = from_stock
    else model.best_score(model.without_dates_that_add_to_shortage(world), may_buy: false)
  if from_stock is none and best.cents >= frugal.cents {
    expect advise(world) fails :purchase_does_not_pay(_)
    return "doesn't pay"
  }

  advice = advise(world)
  expect advice.thoroughness == :exhaustive
  expect score_of(world, advice.chosen) == best
  expect score_of(world, advice.without_purchase) == frugal
  if from_stock is none { "must buy" } else if best.bought > 0 { "buys" } else { "buys nothing" }
}

test "with earliest changeovers, the plain model agrees with each plan and each refusal" (
  seed: u64,
) {
  _ = judge_by_model(samples.generated_with_earliest_dates(seed, region_count: 2, site_count: 4))
  _ = judge_by_model(
    samples.with_earliest_dates_added(
      seed,
      samples.generated_with_terms(seed, region_count: 2, site_count: 4),
    )
  )
}

test "these rollouts with earliest changeovers have every kind of outcome" {
  set_time_limit(5m)
  var outcomes = Map<Text, Int>()
  for seed in 0..800 {
    outcomes.increment(
      judge_by_model(
        samples.generated_with_earliest_dates(u64(seed), region_count: 2, site_count: 4)
      )
    )
  }

  expect outcomes.size == 5 and outcomes.all((_, count) => count >= 10)
}

// In few of the rollouts above does one date need a purchase while another has a cost.
test "the plain model agrees on which dates a needed purchase has to make up for" {
  set_time_limit(5m)
  var with_dear_date_kept = 0
  for seed in 0..1200 {
    var world = samples.generated_with_earliest_dates(u64(seed), region_count: 3, site_count: 4)
    for code in world.waiting_regions() {
      world.regions[code].earliest_changeover = day(7 + seed % 4)
    }

    // A date is dear if it needs a radio sent that's not worth sending.
    world.parts["R1"].transfer_cost = 300

    if pieces_missing(world, may_buy: false) == 0 or pieces_missing(world, may_buy: true) > 0 {
      continue
    }

    _ = judge_by_model(world)
    eased = model.without_dates_that_add_to_shortage(world)
    var undated = copy world
    for code in world.regions.keys() { undated.regions[code].earliest_changeover = none }
    if model.least_cost(eased, false) > model.least_cost(undated, false) {
      with_dear_date_kept += 1
    }
  }

  expect with_dear_date_kept >= 10
}

// Adds a region that shares no old part with the others. Its date has a radio sent to it for 850.
fn with_unrelated_date(take world: Rollout) -> Rollout {
  world.regions["west"] = Region {
    code: "west",
    transfer_days: 3,
    has_switched: false,
    earliest_changeover: day(21),
  }

  world.parts["R0"] = Part { ..world.parts["R1"], code: "R0", transfer_cost: 850 }
  world.parts["R0"].stranded_value = 0
  world.parts["R0"].last_order_day = none
  world.site_types["pole"] = SiteType {
    ..world.site_types["rooftop"],
    code: "pole",
    old_set: [Line { part: "R0", quantity: 1 }],
  }

  world.site_types["pole"].new_set = [Line { part: "R2", quantity: 1 }]
  add_sites(edit world, "west", [20], "pole")
  add_stock(edit world, "north", "R0", 1)
  world
}

test "a date in a region that shares no old parts changes no purchase, saving or refusal" {
  set_time_limit(5m)
  var needed = 0
  for seed in 0..300 {
    world = samples.generated_with_earliest_dates(u64(seed), region_count: 3, site_count: 8)
    outcomes = [world, with_unrelated_date(world)].map(each => advice_if_any(each).map(advice => {
      (advice.chosen.accounts.costs.purchase, advice.purchase_saves())
    }))

    expect outcomes[0] == outcomes[1]
    if outcomes[0] is not none and pieces_missing(world, may_buy: false) > 0 { needed += 1 }
  }

  expect needed >= 10
}

test "the plain model can't improve a local plan by one allowed date, or by one pack" {
  set_time_limit(5m)
  var judged = 0
  for seed in 0..200 {
    world = samples.generated_with_earliest_dates(u64(seed), region_count: 3, site_count: 4)
    advice = advice_if_any(world, Limits { combinations: 0, effort: 1000 }) else continue
    if advice.thoroughness is :cut_short { continue }

    expect_no_better_date_or_pack(world, advice.chosen)
    if world.sites.any(site => world.needs_old_set(site)) { judged += 1 }
  }

  expect judged >= 40
}

test "however little effort is allowed, the dates are allowed, and stock that suffices gets a plan" (
  seed: u64,
  effort: u16,
) {
  world = samples.generated_with_earliest_dates(seed, region_count: 5, site_count: 20)
  advice = advice_if_any(world, Limits { combinations: each(0, 200_000), effort }) else {
    expect shortages.find(world, may_buy: false) is not none
    return
  }

  for region in world.waiting_regions() {
    expect allowed_dates(world, region).has(advice.chosen.proposed.changeovers.get(region))
  }

  expect advice.alternatives.all(other => allowed_dates(world, other.region).has(other.changeover))
}
