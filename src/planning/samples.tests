// A small rollout that the planning tests build on.
import time { Date }
import /src/catalog { Kind, Line, Model, Part, SiteType, Substitution }
import /src/units { Code, Price, Quantity }
import ./rollout { Lot, Region, Rollout, Site }

// Day 0 is today.
pub fn day(offset: Int) -> Date { Date.from_day_number(20_878 + offset) }

fn part(code: Code, kind: Kind, model: Model, price: Price, transfer_cost: Price) -> Part {
  Part {
    code,
    kind,
    model,
    price,
    stranded_value: price,
    transfer_cost,
    lead_days: 14,
    last_order_day: none,
  }
}

// Two regions that are 3 days apart, with no sites and no stock. A rooftop takes a radio and two
// brackets. Only old brackets can be ordered, until day 30, and they take 14 days to come.
pub fn empty() -> Rollout {
  regions = ["north", "south"].map(code => Region { code, transfer_days: 3, has_switched: false })
  parts = [
    part("R1", :radio, :old, 900, 25),
    part("R2", :radio, :new, 1200, 25),
    Part { ..part("B1", :bracket, :old, 40, 5), last_order_day: day(30) },
    part("B2", :bracket, :new, 55, 5),
  ]
  rooftop = SiteType {
    code: "rooftop",
    old_set: [Line { part: "R1", quantity: 1 }, Line { part: "B1", quantity: 2 }],
    new_set: [Line { part: "R2", quantity: 1 }, Line { part: "B2", quantity: 2 }],
  }

  Rollout {
    today: day(0),
    regions: Map.of(regions, region => (copy region.code, copy region)),
    parts: Map.of(parts, each => (copy each.code, copy each)),
    site_types: Map.of([rooftop], each => (copy each.code, copy each)),
    substitutions: [],
    sites: [],
    lots: [],
  }
}

pub fn add_sites(edit to: Rollout, region: Code, days: [Int], site_type: Code = "rooftop") {
  for offset in days {
    to.sites.push(Site { code: "S{to.sites.size}", region, site_type, planned_on: day(offset) })
  }
}

pub fn add_stock(
  edit to: Rollout,
  region: Code,
  code: Code,
  quantity: Quantity,
  due_on: Date? = none,
) {
  to.lots.push(Lot { holder: "{region}-depot", region, part: code, quantity, due_on })
}

pub fn allow(edit to: Rollout, code: Code, stands_in_for: Code) {
  to.substitutions.push(Substitution { part: code, stands_in_for })
}
