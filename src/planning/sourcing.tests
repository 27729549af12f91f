// Advice where a part isn't worth ordering.
import random
import /src/catalog { Line, Part }
import /src/units { Money }
import ./advice { Advice, advise }
import ./model
import ./rollout { Rollout, Site }
import ./samples { day }
import ./search { Limits }

// Its 200 sites also take two brackets and a cable. B0 may stand in for B1.
fn short_of_brackets_and_cables() -> Rollout {
  var world = samples.radios_alone(region_count: 20, days: 10)
  bracket = world.parts["B1"]
  world.parts["B0"] = Part {
    ..bracket,
    code: "B0",
    price: 45,
    stranded_value: 45,
    minimum_order: 400,
  }

  world.parts["C1"] = Part {
    ..bracket,
    code: "C1",
    kind: :cable,
    price: 60,
    stranded_value: 60,
    minimum_order: 200,
  }

  samples.allow(edit world, "B0", "B1")
  world.site_types["rooftop"].old_set.push(Line { part: "C1", quantity: 1 })
  world
}

fn purchases(advice: Advice) -> List<Text> {
  advice.chosen.accounts.balances
    .filter(each => each.purchased > 0)
    .map(each => "{each.purchased} {each.part}")
    .sorted()
}

test "a stand-in and the rest of the set are bought if a part's minimum is too large" {
  set_time_limit(5m)
  var world = short_of_brackets_and_cables()
  minimum = each(5000, 3000, 2400, 1000, 400)
  world.parts["B1"].minimum_order = minimum
  advice = advise(world, Limits.suited_to(world))

  (total, bracket) = if minimum == 400 { (28_000, "B1") } else { (30_000, "B0") }
  expect advice.chosen.accounts.costs.total.units == total * 100
  expect purchases(advice) == ["200 C1", "400 {bracket}"]
  expect advice.purchase_saves() == 180_000 and advice.chosen.proposed.changeovers.is_empty()
}

test "a stand-in and the rest of the set are bought if a part's pack is too large" {
  set_time_limit(5m)
  var world = short_of_brackets_and_cables()
  world.parts["B1"].pack_size = 5000
  advice = advise(world, Limits.suited_to(world))
  expect purchases(advice) == ["200 C1", "400 B0"]
  expect advice.purchase_saves() == 180_000 and advice.chosen.accounts.costs.total == 30_000
}

// The set has two or three lines besides its radio, and up to three parts can fill each, on terms
// that may be far too large. In half of the rollouts, one region starts too soon for the stand-ins.
fn with_choices_of_part(seed: u64) -> Rollout {
  var rng = random.new(seed)
  var world = samples.radios_alone(region_count: rng.between(6, 16), days: 5)
  if rng.chance(0.5) { world.sites[0].planned_on = day(15) }

  var lines: List<Line> = [Line { part: "R1", quantity: 1 }]
  for line in 0..rng.between(2, 3) {
    lines.push(Line { part: "X{line}-0", quantity: rng.between(1, 2) })
    needed = world.sites.size * lines[line + 1].quantity
    for choice in 0..rng.between(1, 3) {
      price = Money.units(rng.between(10, 80) * 100)
      part = Part {
        ..world.parts["B1"],
        code: "X{line}-{choice}",
        price,
        stranded_value: price,
        lead_days: if choice == 0 { 14 } else { 18 },
        pack_size: [1, 1, 1, 3, needed][rng.below(5)],
        minimum_order: [0, needed, needed + 20, needed * rng.between(2, 30)][rng.below(4)],
      }

      world.parts[part.code] = part
      if choice > 0 { samples.allow(edit world, part.code, "X{line}-0") }
    }
  }

  world.site_types["rooftop"].old_set = lines
  world
}

// The least, in cents, that it costs to give those sites old sets by buying one part for each line.
fn cost_of_one_part_a_line(world: Rollout, sites: [Site]) -> Int {
  var total = (world.sites.size - sites.size) * world.parts["R1"].stranded_value.units
  for line in world.site_types["rooftop"].old_set[1..] {
    costs = world.parts.values()
      .filter(part => catalog.can_serve(part.code, line.part, world.substitutions))
      .filter(part => sites.all(site => day(part.lead_days) <= site.planned_on))
      .map(part => {
        pieces =
          sites.flat_map(site => List.filled(line.quantity, ("{site.region}", "{part.code}")))
        ordered = model.total_of(model.rounded_up(world, pieces), part.code)
        ordered * part.price.units + (ordered - pieces.size) * part.stranded_value.units
      })

    total += costs.min() else panic("the listed part is in time")
  }

  total
}

test "a local plan costs no more than buying whichever part is cheapest for each line" {
  set_time_limit(5m)
  for seed in 0..60 {
    world = with_choices_of_part(u64(seed))
    advice = advise(world, Limits { combinations: 0, effort: 200_000 })
    expect advice.thoroughness == :local
    for sites in [world.sites, world.sites.filter(site => site.region != "r0")] {
      expect advice.chosen.accounts.costs.total.units <= cost_of_one_part_a_line(world, sites)
    }
  }
}
