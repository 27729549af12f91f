// Which nearby dates the advice lists, and at what totals.
import ./advice { advise }
import ./judging { advice_if_any, allowed_dates, buys, moved }
import ./model
import ./samples

test "the totals at nearby dates agree with the plain model" (seed: u64) {
  world = samples.generated(seed, region_count: 2, site_count: 4, day_count: 6)
  advice = advise(world)
  chosen = advice.chosen.proposed
  for other in advice.alternatives {
    dates = moved(chosen.changeovers, other.region, other.changeover)
    expect model.least_cost_at(world, chosen.buys_anything(), dates) == other.total.units
  }
}

test "with terms, every nearby date that can be equipped is listed, at its cheapest if the plan is exhaustive" (
  seed: u64,
) {
  // With three sites, every date is nearby.
  world = samples.generated_with_terms(seed, region_count: 2, site_count: 3)
  advice = advise(world, each(Limits {}, Limits { combinations: 0 }))
  chosen = advice.chosen.proposed.changeovers
  may_buy = world.has_terms() or advice.chosen.proposed.buys_anything()  // A few draw no terms.
  for site in world.sites.filter(site => not world.regions[site.region].has_switched) {
    dates: List<Date?> = [world.work_day(site), none]
    for date in dates.filter(each => each != chosen.get(site.region)) {
      listed = advice.alternatives.first_where(
        other => other.region == site.region and other.changeover == date
      )
      shown = listed.map(other => other.total.units)
      least = model.least_cost_at(world, may_buy, moved(chosen, site.region, date))
      expect shown == least
        or (advice.thoroughness is :local
          and shown is some(total)
          and least is some(floor)
          and total > floor)
    }
  }
}

test "if a plan buys nothing, its nearby totals allow for a purchase only once a part has terms" {
  var world =
    samples.generated_with_terms(16_921_823_240_923_865_647, region_count: 2, site_count: 3)
  expect not world.has_terms() and not buys(world)
  expect advise(world).alternatives.map(other => other.total) == [135, 190, 280]

  world.parts["B1"].minimum_order = 1
  expect not buys(world)
  expect advise(world).alternatives.map(other => other.total) == [135, 160, 190]
}

test "the nearby dates are the allowed ones that can be equipped" (seed: u64) {
  // With three sites, every date is nearby.
  world = samples.generated_with_earliest_dates(seed, region_count: 2, site_count: 3)
  advice = advice_if_any(world) else return
  chosen = advice.chosen.proposed.changeovers
  may_buy = world.has_terms() or advice.chosen.proposed.buys_anything()

  var expected = List<Alternative>()
  for region in world.waiting_regions() {
    for date in allowed_dates(world, region).filter(each => each != chosen.get(region)) {
      cents = model.least_cost_at(world, may_buy, moved(chosen, region, date)) else continue
      expected.push(Alternative { region, changeover: date, total: Money.units(cents) })
    }
  }

  expect advice.alternatives == expected
}
