import ./samples { add_sites, add_stock, allow, day }

// One site in the north. The only stock is a radio in the south.
fn one_site(on_day: Int) -> Rollout {
  var world = samples.empty()
  add_sites(edit world, "north", [on_day])
  add_stock(edit world, "south", "R1", 1)
  world
}

fn old_set(world: Rollout, brackets: Draw) -> Proposal {
  radio = Draw { pieces: Pieces { part: "R1", quantity: 1 }, source: :lot(0) }
  Proposal {
    changeovers: Map(),
    assignments: [Assignment { site: world.sites[0], model: :old, draws: [radio, brackets] }],
  }
}

fn old_brackets(source: Source) -> Draw {
  Draw { pieces: Pieces { part: "B1", quantity: 2 }, source }
}

fn accepts(world: Rollout, brackets: Draw = old_brackets(:purchase)) -> Bool {
  old_set(world, brackets).is_sound(world)
}

test "a purchase has to be ordered by its last day, and arrive by the site's" {
  expect accepts(one_site(14)) and not accepts(one_site(13))
  expect accepts(Rollout { ..one_site(60), today: day(30) })
  expect not accepts(Rollout { ..one_site(60), today: day(31) })
}

test "a lot has to hold the right part, and have time to get there" {
  var world = one_site(20)
  expect not accepts(world, old_brackets(:lot(0))) and not accepts(world, old_brackets(:new_supply))

  world.lots[0].due_on = day(17)
  expect accepts(world)
  world.lots[0].due_on = day(18)
  expect not accepts(world)
}

test "a stand-in has to be allowed in that direction" {
  stand_ins = Draw {
    pieces: Pieces { part: "B2", quantity: 2, in_place_of: "B1" },
    source: :new_supply,
  }

  var world = one_site(20)
  allow(edit world, "B1", "B2")
  expect not accepts(world, stand_ins)
  allow(edit world, "B2", "B1")
  expect accepts(world, stand_ins)
}

test "no site is left out, or gets an old set once its region has changed over" {
  var world = one_site(20), proposal = old_set(world, old_brackets(:purchase))
  expect not Proposal { ..proposal, assignments: [] }.is_sound(world)

  proposal.changeovers["north"] = day(21)
  expect proposal.is_sound(world)
  proposal.changeovers["north"] = day(20)
  expect not proposal.is_sound(world)

  world.regions["north"].has_switched = true
  expect not accepts(world)
}

test "a changeover is too soon only before the earliest, in a region that hasn't switched" {
  var world = one_site(20), proposal = old_set(world, old_brackets(:purchase))
  world.regions["north"].earliest_changeover = day(22)
  expect not proposal.is_too_soon(world)

  proposal.changeovers["north"] = day(22)
  expect not proposal.is_too_soon(world)
  proposal.changeovers["north"] = day(21)
  expect proposal.is_too_soon(world)

  world.regions["north"].has_switched = true
  expect not proposal.is_too_soon(world)
}
