import time { Date }
import /src/units { Code }
import ./books
import ./model
import ./samples
import ./supplies { Options }

test "at any dates, the orders that are fitted are the plain model's cheapest" (
  seed: u64,
  picks: [u8; 3],
) {
  world = samples.generated_with_terms(seed, region_count: 3, site_count: 5)
  var fitted = Allocation(world, Options { may_transfer: true, may_buy: true })
  var dates = Map<Code, Date>()
  ordering.loosen(edit fitted, fitted.regions())
  for region in fitted.regions() {
    fitted.move(region, Int(picks[region]) % (fitted.last_position(region) + 1))
    if fitted.changeover(region, fitted.positions[region]) is some(date) {
      dates[fitted.region_code(region)] = date
    }
  }

  loose_cost = fitted.cost()
  var best = rounded_up(fitted)
  expect fit(edit fitted, fitted.regions(), edit best, Budget { deadline: Int.max_value() })
  expect fitted.cost() == loose_cost and loose_cost <= best.cost

  adopt(edit fitted, best)
  expect fitted.cost() == best.cost
  total: Int? = if best.cost.missing > 0 {
    none
  } else {
    books.audit(world, fitted.proposal(world)).costs.total.units
  }

  expect total == model.least_cost_at(world, true, dates)
}
