// Advice where parts have pack sizes and minimum orders.
import /src/catalog { Line, Part }
import /src/quotas
import ./advice { advise }
import ./judging { bought_pieces, expect_no_better_date_or_pack, moved, orders_of, score_of }
import ./model
import ./samples { add_sites, add_stock, short_of_brackets }
import ./search { Limits }

test "the plain model can't improve a local plan by one region's date, or by one pack" {
  set_time_limit(5m)
  effort = each(1000, 20_000)
  var with_orders = 0
  for seed in 0..200 {
    world = samples.generated_with_terms(u64(seed), region_count: 3, site_count: 5)
    advice = advise(world, Limits { combinations: 0, effort })
    if advice.thoroughness is :cut_short { continue }

    expect_no_better_date_or_pack(world, advice.chosen)
    if not orders_of(world, advice.chosen.proposed).is_empty() { with_orders += 1 }
  }

  expect with_orders >= 20
}

test "a local plan never costs more than the plan without terms would, rounded up" {
  set_time_limit(5m)
  var judged = 0
  for seed in 0..200 {
    plain = samples.varied(u64(seed), region_count: 6, site_count: 30, day_count: 5)
    world = samples.with_terms_added(u64(seed), plain, scale: 8)
    limits = Limits { combinations: 0, effort: 30_000 }
    (before, advice) = (advise(plain, limits).chosen, advise(world, limits))
    if advice.thoroughness is :cut_short { continue }

    pieces = bought_pieces(world, before.proposed)
    var rounded = before.accounts.costs.total
    for key, quantity in model.rounded_up(world, pieces) {
      part = world.parts[key.1]
      rounded += (part.price + part.stranded_value)
        * (quantity - pieces.count(other => other == key))
    }

    expect advice.chosen.accounts.costs.total <= rounded
    if rounded > before.accounts.costs.total { judged += 1 }
  }

  expect judged >= 50
}

test "with terms, a small rollout gets the plain model's best plan, down to its ties" (seed: u64) {
  world = samples.generated_with_terms(seed, region_count: 2, site_count: 5)
  advice = advise(world)
  expect advice.thoroughness == :exhaustive
  expect score_of(world, advice.chosen) == model.best_score(world, true)
  expect score_of(world, advice.without_purchase) == model.best_score(world, false)
}

test "stock is used before bought pieces, so that it's the order that has the spares" {
  var world = short_of_brackets(40)
  world.parts["B1"].pack_size = each(5, 6, 10)
  world.parts["B1"].stranded_value = each(0, 40)
  expect advise(world).chosen.proposed.spares.map(spare => Int(spare.quantity))
    == [world.parts["B1"].pack_size - 2]
}

test "the largest terms are still searched exhaustively" {
  var world = short_of_brackets(0)
  add_sites(edit world, "south", [20])
  add_stock(edit world, "south", "R1", 1)
  (pack_size, bought) = each((1, 100_000), (9999, 109_989), (10_000, 100_000))
  world.parts["B1"].stranded_value = 0
  world.parts["B1"].pack_size = pack_size
  world.parts["B1"].minimum_order = 100_000

  advice = advise(world)
  expect advice.thoroughness == :exhaustive
  expect score_of(world, advice.chosen) == model.Score { bought, bought_and_used: 4 }
}

test "with terms and no sites, everything is left over" {
  var world = short_of_brackets(40)
  world.sites.clear()
  world.parts["B1"].minimum_order = 5
  advice = advise(world)
  expect advice.thoroughness == :exhaustive and advice.chosen.accounts.costs.total == 2860
}

test "wherever effort runs out, a plan with terms only says that it's exhaustive if it is" (
  seed: u64,
  effort: u8,
) {
  world = samples.generated_with_terms(seed, region_count: 2, site_count: 5)
  (hurried, exact) = (advise(world, Limits { effort: 20 * Int(effort) }), advise(world))
  if hurried.thoroughness is :exhaustive {
    expect score_of(world, hurried.chosen) == score_of(world, exact.chosen)
    for other in hurried.alternatives {
      dates = moved(hurried.chosen.proposed.changeovers, other.region, other.changeover)
      expect model.least_cost_at(world, true, dates) == other.total.units
    }
  }
}

test "with terms, the most pieces that the quotas allow can be planned at the highest price" {
  set_time_limit(5m)
  var world = samples.empty(), lines: List<Line> = [Line { part: "R1", quantity: 1000 }]
  for number in 1..20 {
    part = Part { ..world.parts["B1"], code: "X{number}", pack_size: 9999, minimum_order: 100_000 }
    world.parts[part.code] = Part { ..part, price: 1_000_000, stranded_value: 1_000_000 }
    lines.push(Line { part: part.code, quantity: 1000 })
  }

  world.site_types["rooftop"].old_set = lines
  add_sites(edit world, "north", List.filled(quotas.sites, 20))
  for line in lines[..19] {
    for _ in 0..20 { add_stock(edit world, "south", line.part, 1_000_000) }
  }

  advice = advise(world)
  expect advice.thoroughness == :exhaustive
  expect advice.chosen.accounts.balances.sum(each => each.purchased) == 2001 * 9999
}

test "ties are still counted when nearly all of the most pieces are bought, as stand-ins" {
  set_time_limit(5m)
  var world = samples.empty(), lines: List<Line> = [Line { part: "R1", quantity: 1000 }]
  for number in 1..20 {
    part = Part { ..world.parts["B1"], code: "X{number}", last_order_day: none }
    world.parts[part.code] = part
    samples.allow(edit world, "B1", part.code)
    lines.push(Line { part: part.code, quantity: 1000 })
  }

  world.parts["B1"].pack_size = 10_000
  world.site_types["rooftop"].old_set = lines
  add_sites(edit world, "north", List.filled(quotas.sites, 20))
  for _ in 0..20 { add_stock(edit world, "south", "R1", 1_000_000) }

  (bought, sent) = (380_000_000, 20_000_000)
  expect score_of(world, advise(world).chosen) == model.Score {
    cents: bought * 4000 + sent * 2500,
    bought,
    handled: bought + sent,
    bought_and_used: bought,
  }
}
