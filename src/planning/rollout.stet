// All that a plan is made from, as it stood at one moment. Every code in it names something in it.
import json { Json }
import sql { Row }
import time { Date }
import /src/catalog { Part, SiteType, Substitution }
import /src/units { Code, Days, Quantity }

pub data Region is Row {
  code: Code,
  transfer_days: Days,  // How long stock takes to get here from another region.
  has_switched: Bool,  // Whether it has already changed over, and takes no more old sets.
  earliest_changeover: Date? = none,  // When its crews will be ready for the new model.
}

pub Region is Json { writes_null = true }

pub data Site is Json, Row { code: Code, region: Code, site_type: Code, planned_on: Date }

// Pieces of an old part that a holder has, or that are on their way to one.
pub data Lot is Row { holder: Code, region: Code, part: Code, quantity: Quantity, due_on: Date? }

pub data Rollout {
  today: Date,
  regions: Map<Code, Region>,
  parts: Map<Code, Part>,
  site_types: Map<Code, SiteType>,
  substitutions: List<Substitution>,
  sites: List<Site>,  // Those that aren't installed yet.
  lots: List<Lot>,
}

// A site that's overdue may be built at any moment.
pub fn Rollout.work_day(self, site: Site) -> Date {
  claim result.day_number() == max(site.planned_on.day_number(), @today.day_number())

  if site.planned_on < @today { @today } else { site.planned_on }
}

// Whether the site will be built before its region's crews are ready for the new model.
pub fn Rollout.needs_old_set(self, site: Site) -> Bool {
  region = @regions[site.region]
  not region.has_switched
    and region.earliest_changeover is some(earliest)
    and @work_day(site) < earliest
}

// Returns the day number from which the lot's holder has it.
pub fn Rollout.ready_day(self, lot: Lot) -> Int {
  max(@today.day_number(), (lot.due_on else @today).day_number())
}

// The final order can be placed today at the earliest, and on the last order day at the latest.
pub fn Rollout.can_order(self, part: Part, needed_on: Date) -> Bool {
  part.model is :old
    and part.last_order_day is some(last_day)
    and @today <= last_day
    and @today.day_number() + part.lead_days <= needed_on.day_number()
}

pub fn Rollout.has_terms(self) -> Bool { @parts.any((_, part) => part.has_terms()) }

pub fn Rollout.without_terms(self) -> Rollout {
  parts = @parts.values().map(part => Part { ..part, pack_size: 1, minimum_order: 0 })
  Rollout { ..self, parts: Map.of(parts, part => (copy part.code, copy part)) }
}

// The rollout as if those regions had no earliest changeovers.
pub fn Rollout.with_dates_set_aside(take self, regions: [Code]) -> Rollout {
  for code in regions { @regions[code].earliest_changeover = none }
  self
}

// The codes of the regions that have sites to install, in order. The search numbers them by this.
pub fn Rollout.waiting_regions(self) -> List<Code> {
  Set.of(@sites.map(site => copy site.region)).keys().sorted()
}
