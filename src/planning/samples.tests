// The rollouts that the planning tests build on. `generated` and those named after it make one up
// from a seed, and those that end in `_added` change one that they're given.
import random { Rng }
import time { Date }
import /src/catalog { Kind, Line, Model, Part, SiteType, Substitution }
import /src/units { Code, Money, Price, Quantity }
import ./rollout { Lot, Region, Rollout, Site }

// Day 0 is today.
pub fn day(offset: Int) -> Date { Date.from_day_number(20_878 + offset) }

fn part(code: Code, kind: Kind, model: Model, price: Price, transfer_cost: Price) -> Part {
  Part {
    code,
    kind,
    model,
    price,
    stranded_value: price,
    transfer_cost,
    lead_days: 14,
    last_order_day: none,
  }
}

// Two regions that are 3 days apart, with no sites and no stock. A rooftop takes a radio and two
// brackets. Only old brackets can be ordered, until day 30, and they take 14 days to come.
pub fn empty() -> Rollout {
  regions = ["north", "south"].map(code => Region { code, transfer_days: 3, has_switched: false })
  parts = [
    part("R1", :radio, :old, 900, 25),
    part("R2", :radio, :new, 1200, 25),
    Part { ..part("B1", :bracket, :old, 40, 5), last_order_day: day(30) },
    part("B2", :bracket, :new, 55, 5),
  ]
  rooftop = SiteType {
    code: "rooftop",
    old_set: [Line { part: "R1", quantity: 1 }, Line { part: "B1", quantity: 2 }],
    new_set: [Line { part: "R2", quantity: 1 }, Line { part: "B2", quantity: 2 }],
  }

  Rollout {
    today: day(0),
    regions: Map.of(regions, region => (copy region.code, copy region)),
    parts: Map.of(parts, each => (copy each.code, copy each)),
    site_types: Map.of([rooftop], each => (copy each.code, copy each)),
    substitutions: [],
    sites: [],
    lots: [],
  }
}

pub fn add_sites(edit to: Rollout, region: Code, days: [Int], site_type: Code = "rooftop") {
  for offset in days {
    to.sites.push(Site { code: "S{to.sites.size}", region, site_type, planned_on: day(offset) })
  }
}

pub fn add_stock(
  edit to: Rollout,
  region: Code,
  code: Code,
  quantity: Quantity,
  due_on: Date? = none,
) {
  to.lots.push(Lot { holder: "{region}-depot", region, part: code, quantity, due_on })
}

pub fn allow(edit to: Rollout, code: Code, stands_in_for: Code) {
  to.substitutions.push(Substitution { part: code, stands_in_for })
}

// Three sites, three radios worth 900 each, and brackets for only two.
pub fn short_of_brackets(bracket_price: Price) -> Rollout {
  var world = empty()
  add_sites(edit world, "north", [20, 21, 22])
  add_stock(edit world, "north", "R1", 3)
  add_stock(edit world, "north", "B1", 4)
  world.parts["B1"].price = bracket_price
  world
}

// The regions r0, r1 and so on each have a site on each of that many days, from day 20.
pub fn numbered_regions(region_count: Int, days: Int) -> Rollout {
  var world = empty()
  for number in 0..region_count {
    code: Code = "r{number}"
    world.regions[code] = Region { ..world.regions["north"], code }
    add_sites(edit world, code, List.filled_by(days, offset => 20 + offset))
  }

  world
}

// The same, and each region holds just a radio for each of its sites.
pub fn radios_alone(region_count: Int, days: Int) -> Rollout {
  var world = numbered_regions(region_count, days)
  for number in 0..region_count { add_stock(edit world, "r{number}", "R1", days) }
  world
}

// Makes up a rollout with a second type of site, odd prices and timings, shipments and stand-ins.
// The stock is enough for about half of the sites.
pub fn generated(seed: u64, region_count: Int, site_count: Int, day_count: Int) -> Rollout {
  var rng = random.new(seed), world = empty()
  world.parts["B0"] = part("B0", :bracket, :old, 30, 5)
  world.site_types["mast"] = SiteType {
    code: "mast",
    old_set: [Line { part: "R1", quantity: 2 }, Line { part: "B0", quantity: 1 }],
    new_set: [Line { part: "R2", quantity: 1 }, Line { part: "B2", quantity: 1 }],
  }

  for code in world.parts.keys() {
    edit each = world.parts[code]
    scale = if each.kind is :radio { 30 } else { 10 }
    each.price = Money.units(rng.below(8) * scale * 100)
    each.stranded_value = Money.units(rng.below(8) * scale * 100)
    each.transfer_cost = Money.units(rng.below(4) * 500)
    each.lead_days = rng.below(day_count / 2 + 1)
    if each.model is :old {
      each.last_order_day = if rng.chance(0.8) { day(rng.between(-1, 3)) } else { none }
    }
  }

  for code in ["B0", "B1", "B2"] {
    for listed in ["B0", "B1", "B2"] {
      if code != listed and rng.chance(0.25) { allow(edit world, code, listed) }
    }
  }

  codes: List<Code> = List.filled_by(region_count, number => "r{number}")
  for code in codes {
    world.regions[code] = Region {
      code,
      transfer_days: rng.below(3),
      has_switched: rng.chance(0.1),
    }

    for stocked in ["R1", "B0", "B1"] {
      due_on: Date? = if rng.chance(0.2) { day(rng.between(-1, day_count)) } else { none }
      if rng.chance(0.7) {
        add_stock(edit world, code, stocked, rng.below(2 * site_count / region_count + 1), due_on)
      }
    }
  }

  for _ in 0..site_count {
    site_type: Code = if rng.chance(0.5) { "rooftop" } else { "mast" }
    add_sites(
      edit world,
      codes[rng.below(region_count)],
      [rng.between(-1, day_count - 1)],
      site_type,
    )
  }

  world
}

// Gives most old parts a pack size of up to `scale`, and about half a minimum of up to twice that.
pub fn with_terms_added(seed: u64, take world: Rollout, scale: Int = 4) -> Rollout {
  var rng = random.new(seed +% 1)
  for code in world.parts.keys() {
    edit each = world.parts[code]
    if each.model is :new { continue }

    if rng.chance(0.7) { each.pack_size = rng.between(2, scale) }
    if rng.chance(0.5) { each.minimum_order = rng.between(1, 2 * scale) }
  }

  world
}

// Makes up a rollout with terms. It has more radios than usual, and dearer ones, so that a purchase
// often pays in spite of them.
pub fn generated_with_terms(seed: u64, region_count: Int, site_count: Int) -> Rollout {
  var world = generated(seed, region_count, site_count, day_count: 6)
  world.parts["R1"].stranded_value *= 4
  add_stock(edit world, "south", "R1", site_count)
  with_terms_added(seed, world)
}

// Gives about half of the regions an earliest changeover, from yesterday to `last_day`.
pub fn with_earliest_dates_added(seed: u64, take world: Rollout, last_day: Int = 6) -> Rollout {
  var rng = random.new(seed +% 2)
  for code in world.regions.keys() {
    if rng.chance(0.5) {
      world.regions[code].earliest_changeover = day(rng.between(-1, last_day))
    }
  }

  world
}

// Makes up a rollout with earliest changeovers. Its sites are three days off or more, so that those
// that need old sets can often get them. An even seed gives it terms too.
pub fn generated_with_earliest_dates(seed: u64, region_count: Int, site_count: Int) -> Rollout {
  var world = generated_with_terms(seed, region_count, site_count)
  for edit site in world.sites {
    site.planned_on = Date.from_day_number(site.planned_on.day_number() + 4)
  }

  with_earliest_dates_added(
    seed,
    if seed % 2 == 0 { world } else { world.without_terms() },
    last_day: 10,
  )
}

// Spreads each lot over its region's depot, its crew and shipments to them. The shares are small,
// so some shipments are exactly alike.
pub fn scattered(seed: u64, take world: Rollout) -> Rollout {
  var rng = random.new(seed), lots = List<Lot>()
  for lot in world.lots {
    var left: Int = lot.quantity
    while left > 0 {
      quantity = min(left, rng.between(1, 2))
      left -= quantity

      holder: Code = if rng.chance(0.5) { lot.holder } else { "{lot.region}-crew" }
      is_counted = lots.any(other => other.holder == holder and other.part == lot.part)
      due_on: Date? = if is_counted { day(3 * rng.below(3) - 1) } else { lot.due_on }
      lots.push(Lot { ..lot, holder, quantity, due_on })
    }
  }

  Rollout { ..world, lots }
}

// Makes up a rollout that's harder to search. Each set has a radio and three cables, each from its
// own family of two old parts and a new one, and every region holds some of each old part.
pub fn varied(seed: u64, region_count: Int, site_count: Int, day_count: Int) -> Rollout {
  var rng = random.new(seed), world = Rollout { ..empty(), parts: Map(), site_types: Map() }
  for family in 0..4 { add_family(edit world, edit rng, family) }

  for number in 0..4 {
    world.site_types["T{number}"] = SiteType {
      code: "T{number}",
      old_set: List.filled_by(4, family => Line {
        part: "P{family}-{rng.below(2)}",
        quantity: rng.between(1, 3),
      }),
      new_set: List.filled_by(4, family => Line {
        part: "P{family}-2",
        quantity: rng.between(1, 3),
      }),
    }
  }

  for number in 0..region_count {
    code: Code = "r{number}"
    world.regions[code] = Region { code, transfer_days: rng.between(1, 7), has_switched: false }
    for stocked in world.parts.values().filter(each => each.model is :old) {
      add_stock(edit world, code, stocked.code, rng.below(site_count / region_count + 1))
    }
  }

  for _ in 0..site_count {
    add_sites(
      edit world,
      "r{rng.below(region_count)}",
      [20 + rng.below(day_count)],
      "T{rng.below(4)}",
    )
  }

  world
}

fn add_family(edit world: Rollout, edit rng: Rng, family: Int) {
  kind: Kind = if family == 0 { :radio } else { :cable }
  models: List<Model> = [:old, :old, :new]
  for i, model in models {
    price = if kind is :radio { rng.between(500, 1500) } else { rng.between(10, 400) }
    var added = part("P{family}-{i}", kind, model, Money.units(price * 100), Money.units(price * 5))
    added.lead_days = rng.between(5, 20)
    if model is :old and kind is :cable and rng.chance(0.5) { added.last_order_day = day(30) }
    world.parts[added.code] = added
  }

  for i, model in models {
    for j, listed in models {
      if i != j and (kind is :cable or model == listed) and rng.chance(0.2) {
        allow(edit world, "P{family}-{i}", "P{family}-{j}")
      }
    }
  }
}
