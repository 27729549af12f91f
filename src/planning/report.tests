import ./samples { add_sites, add_stock, day }

test "a plan says what to send and what to order, and by when" {
  var world = samples.empty()
  add_sites(edit world, "north", [60, 20, 70])
  add_stock(edit world, "south", "R1", 2)
  add_stock(edit world, "north", "B1", 1)
  made = plan(world, advice.advise(world))

  expect made.changeovers.map(each => (each.new_from, each.old_sites, each.new_sites))
    == [(day(70), 2, 1)]
  expect made.transfers == [
    Transfer {
      part: "R1",
      quantity: 2,
      holder: "south-depot",
      to_region: "north",
      send_by: day(17),
      cost: 50,
    },
  ]
  expect made.final_purchase == FinalPurchase {
    cost: 120,
    saves: 1790,
    orders: [
      Order { part: "B1", quantity: 3, spare: 0, region: "north", order_by: day(6), cost: 120 },
    ],
  }

  expect made.new_parts == [
    NewParts { part: "B2", quantity: 2, region: "north", needed_from: day(70) },
    NewParts { part: "R2", quantity: 1, region: "north", needed_from: day(70) },
  ]
}

test "an order for a late site is still due by the last order day" {
  var world = samples.empty()
  add_sites(edit world, "north", [300])
  add_stock(edit world, "north", "R1", 1)
  purchase = plan(world, advice.advise(world)).final_purchase else panic("brackets pay")
  expect purchase.orders[0].order_by == day(30)
}

test "spare pieces are ordered, paid for and left over, with no holder" {
  var world = samples.empty()
  add_sites(edit world, "north", [20])
  add_stock(edit world, "north", "R1", 2)
  world.parts["B1"].stranded_value = 10

  var advised = advice.advise(world)
  advised.chosen.proposed.spares = [Spare { region: "north", part: "B1", quantity: 3 }]
  advised.chosen.accounts = books.audit(world, advised.chosen.proposed)
  made = plan(world, advised)
  expect made.final_purchase == FinalPurchase {
    cost: 200,
    saves: 870,
    orders: [
      Order { part: "B1", quantity: 5, spare: 3, region: "north", order_by: day(6), cost: 200 },
    ],
  }

  expect made.leftovers == [
    Leftover { part: "B1", quantity: 3, region: "north", holder: none, value: 30 },
    Leftover { part: "R1", quantity: 1, region: "north", holder: "north-depot", value: 900 },
  ]
  expect made.balances[1] == Balance { part: "B1", stock: 0, purchased: 5, used: 2, leftover: 3 }
  expect made.costs
    == Costs { leftovers: 930, transfers: 0, stand_ins: 0, purchase: 200, total: 1130 }
}

fn generated(seed: u64, has_terms: Bool) -> Rollout {
  world = samples.generated(seed, region_count: 3, site_count: 12, day_count: 6)
  if has_terms { samples.with_terms_added(seed, world) } else { world }
}

// Each event is a day number, a place, a part and a change in what that place has, which is never
// less than nothing. A day's arrivals come before its departures.
fn remaining_after(events: [(Int, Text, Text, Int)]) -> Map<(Text, Text), Int> {
  var held = Map<(Text, Text), Int>()
  for (_, place, part, change) in events.sorted_by(event => (event.0, -event.3)) {
    edit quantity = held.get_or_insert((copy place, copy part), 0)
    quantity += change
    expect quantity >= 0
  }

  held.retain((_, quantity) => quantity > 0)
  held
}

// This reads only what a planner would: the plan's orders and transfers, and the sites' sets.
test "following a plan equips every site, and leaves just the leftovers that it names" (seed: u64) {
  world = generated(seed, has_terms: each(false, true))
  advised = advice.advise(world)
  made = plan(world, advised)
  orders = made.final_purchase?.orders else []

  var events = List<(Int, Text, Text, Int)>()
  today = world.today.day_number()
  for lot in world.lots {
    events.push(
      (max((lot.due_on else world.today).day_number(), today), lot.region, lot.part, lot.quantity)
    )
  }

  for each in orders {
    part = world.parts[each.part]
    expect part.last_order_day is some(last_day) and world.today <= each.order_by <= last_day
    expect each.quantity % part.pack_size == 0 and 0 <= each.spare < each.quantity
    expect orders.filter(other => other.part == each.part).sum(other => other.quantity)
      >= part.minimum_order
    expect each.spare
      == made.leftovers
        .filter(left => (left.part, left.region, left.holder) == (each.part, each.region, none))
        .sum(left => left.quantity)
    events.push(
      (each.order_by.day_number() + part.lead_days, each.region, each.part, each.quantity)
    )
  }

  for each in made.transfers {
    sent = each.send_by.day_number()
    expect sent >= today
    events.push((sent, each.holder.trim_suffix("-depot"), each.part, -each.quantity))
    events.push(
      (sent + world.regions[each.to_region].transfer_days, each.to_region, each.part, each.quantity)
    )
  }

  for each in made.new_parts {
    events.push((each.needed_from.day_number(), each.region, each.part, each.quantity))
  }

  for assignment in advised.chosen.proposed.assignments {
    set = site_set(world, assignment)
    for pieces in set.pieces {
      events.push((set.date.day_number(), set.region, pieces.part, -pieces.quantity))
    }
  }

  var named = Map<(Text, Text), Int>()
  for each in made.leftovers {
    named.get_or_insert(("{each.region}", "{each.part}"), 0) += each.quantity
  }

  expect remaining_after(events) == named
  expect made.costs.leftovers == made.leftovers.sum(each => each.value)
  expect made.costs.transfers == made.transfers.sum(each => each.cost)
  expect made.costs.purchase == orders.sum(each => each.cost)
}

test "no holder is asked for pieces before it has them, or is left with others" (seed: u64) {
  world = samples.scattered(seed, generated(seed, has_terms: each(false, true)))
  advised = advice.advise(world)
  made = plan(world, advised)

  var events = List<(Int, Text, Text, Int)>()
  for lot in world.lots {
    events.push(((lot.due_on else world.today).day_number(), lot.holder, lot.part, lot.quantity))
  }

  for each in made.transfers {
    events.push((each.send_by.day_number(), each.holder, each.part, -each.quantity))
  }

  for assignment in advised.chosen.proposed.assignments {
    set = site_set(world, assignment)
    for pieces in set.pieces {
      if pieces.holder is some(holder) and holder.starts_with("{set.region}-") {
        events.push((set.date.day_number(), holder, pieces.part, -pieces.quantity))
      }
    }
  }

  var named = Map<(Text, Text), Int>()
  for each in made.leftovers {
    if each.holder is some(holder) { named[("{holder}", "{each.part}")] = each.quantity }
  }

  expect remaining_after(events) == named
}

test "each region's nearby dates are shown with its changeover" {
  var world = samples.empty()
  add_sites(edit world, "north", [10])
  add_sites(edit world, "south", [11, 12])
  add_stock(edit world, "north", "R1", 3)
  add_stock(edit world, "north", "B1", 6)

  nearby = plan(world, advice.advise(world)).changeovers.map(each => copy each.nearby_dates)
  expect nearby[0] == [NearbyDate { new_from: day(10), total_cost: 1050 }]
  expect nearby[1] == [
    NearbyDate { new_from: day(11), total_cost: 1960 },
    NearbyDate { new_from: day(12), total_cost: 1015 },
  ]
}
