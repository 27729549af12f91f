import time { Date }
import /src/quotas
import ./judging { buys }
import ./model
import ./samples { add_sites, add_stock, day, short_of_brackets }

test "two brackets are bought to rescue a radio" {
  advice = advise(short_of_brackets(40))
  expect advice.chosen.accounts.costs.purchase == 80 and advice.purchase_saves() == 900
  expect advice.chosen.proposed.changeovers.is_empty()
  expect advice.without_purchase.proposed.changeovers["north"] == day(22)
  expect advice.alternatives.map(other => (other.changeover, other.total))
    == [(day(20), 2860), (day(21), 1880), (day(22), 900)]
}

test "a purchase that only breaks even isn't recommended" {
  expect buys(short_of_brackets(449.99)) and not buys(short_of_brackets(450))
}

test "nothing is bought once the last order day has passed" {
  var world = short_of_brackets(40)
  world.parts["B1"].last_order_day = day(0)
  expect buys(world)
  world.parts["B1"].last_order_day = day(-1)
  expect not buys(world)
}

test "whole old sets aren't bought, even if they're free" {
  var world = samples.empty()
  add_sites(edit world, "north", [20])
  for code in ["R1", "B1"] {
    world.parts[code].price = 0
    world.parts[code].last_order_day = day(5)
  }

  expect not buys(world)
}

test "a purchase isn't credited with what a transfer would have saved" {
  var world = short_of_brackets(40)
  add_stock(edit world, "south", "B1", 2)
  expect not buys(world) and advise(world).chosen.accounts.costs.total == 10
}

test "with no sites, everything is left over" {
  var world = samples.empty()
  add_stock(edit world, "north", "R1", 2)
  expect advise(world).chosen.accounts.costs.total == 1800
}

test "sites on one day get the same model, and overdue ones count as today's" {
  var world = short_of_brackets(40)
  for i, offset in [-9, -5, 0] { world.sites[i].planned_on = day(offset) }
  expect advise(world).chosen.proposed.changeovers["north"] == day(0)
}

test "the first and last dates that there are can be planned" {
  var world = short_of_brackets(40)
  world.sites[0].planned_on = Date { year: 0, month: 1, day: 1 }
  world.sites[2].planned_on = Date { year: 9999, month: 12, day: 31 }
  expect advise(world).chosen.accounts.costs.total == 80
}

test "the advice and its saving agree with the plain model" (seed: u64) {
  world = samples.generated(seed, region_count: 2, site_count: 4, day_count: 6)
  advice = advise(world)
  (buying, frugal) = (model.least_cost(world, true), model.least_cost(world, false))
  expect advice.chosen.accounts.costs.total.units == buying
  expect advice.without_purchase.accounts.costs.total.units == frugal
  expect advice.chosen.proposed.buys_anything() == (buying < frugal)
}

test "there's sound advice however little effort is allowed" (seed: u64, effort: u16) {
  world = samples.generated(seed, region_count: 5, site_count: 30, day_count: 8)
  advice = advise(world, Limits { combinations: 0, effort })
  expect advice.chosen.proposed.is_sound(world) and advice.thoroughness != :exhaustive
}

test "a search that's cut short recommends no purchase" {
  advice = advise(short_of_brackets(40), Limits { effort: 0 })
  expect advice.thoroughness == :cut_short and not advice.chosen.proposed.buys_anything()
}

test "the most stock that the quotas allow, at the highest price, can be valued" {
  set_time_limit(120s)
  var world = samples.empty()
  add_sites(edit world, "north", [20])
  world.parts["R1"].stranded_value = 1_000_000
  for _ in 0..quotas.accounts * quotas.parts + quotas.shipments {
    add_stock(edit world, "south", "R1", 1_000_000)
  }

  expect advise(world).chosen.accounts.costs.leftovers == 51_999_999_999_000_000
}
