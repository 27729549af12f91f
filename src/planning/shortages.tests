// What's short before an earliest changeover, and which dates add to that.
import ./advice { advise }
import ./judging { pieces_missing }
import ./model
import ./samples { add_sites, add_stock, day, short_of_brackets }

test "an overdue site needs an old set if its crews are ready tomorrow, and it has to be in time" {
  var world = short_of_brackets(40)
  add_sites(edit world, "south", [0, -5])
  world.regions["south"].earliest_changeover = day(1)
  expect find(world, may_buy: true) == Shortages {
    first: Shortage { first_site: world.sites[4], part: "R1", quantity: 2 },
    added_to_by: ["south"],
  }

  expect advise(world) fails :cannot_be_equipped(_)
}

test "the dates that add to a shortage are those that the plain model sets aside" (seed: u64) {
  world = samples.generated_with_earliest_dates(seed, region_count: 3, site_count: 4)
  adding = find(world, may_buy: false)?.added_to_by else []
  expect world.with_dates_set_aside(adding).regions
    == model.without_dates_that_add_to_shortage(world).regions
}

test "lifting a date that adds to a shortage leaves fewer pieces missing, and lifting all leaves none" (
  seed: u64,
) {
  world = samples.generated_with_earliest_dates(seed, region_count: 8, site_count: 40)
  adding = find(world, may_buy: false)?.added_to_by else []
  missing = pieces_missing(world, may_buy: false)
  for code in world.waiting_regions() {
    lifted = world.with_dates_set_aside([code])
    expect adding.has(code) == (pieces_missing(lifted, may_buy: false) < missing)
  }

  expect pieces_missing(world.with_dates_set_aside(adding), may_buy: false) == 0
}

// Orders what each refusal says is short, until there's a plan. Returns the quantities.
fn order_until_planned(seed: u64) -> List<Int> {
  var world = samples.with_earliest_dates_added(
    seed,
    samples.generated_with_terms(seed, region_count: 3, site_count: 12),
  )
  var ordered = List<Int>()
  loop {
    _ = advise(world) catch why {
      short = match why {
        :cannot_be_equipped(each) | :purchase_does_not_pay(each) => each
      }

      site = short.first_site
      may_buy = why is :cannot_be_equipped(_)
      before = pieces_missing(world, may_buy)
      ordered.push(short.quantity)
      add_stock(edit world, site.region, short.part, short.quantity, site.planned_on)
      expect short.quantity > 0 and pieces_missing(world, may_buy) == before - short.quantity
      continue
    }

    return ordered
  }
}

test "ordering what each refusal says is short leads to a plan" (seed: u64) {
  _ = order_until_planned(seed)
}

// One region lacks four brackets, of which three could be bought. Then another lacks radios.
test "pieces that can't be had are asked for first, and then those that don't pay" {
  expect order_until_planned(11_946_317_639_389_018_209) == [1, 3, 3]
}

// One bracket stands in for the other, and the regions share both.
test "a shortage that's shared may be put down to the same part twice" {
  expect order_until_planned(439_088_343_528_799_567) == [2, 1, 1, 2, 1]
}
