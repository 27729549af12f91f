// What the search proposes, and the check that it has to pass before anyone sees it. The search is
// free to be clever, since nothing here depends on how it works.
import time { Date }
import /src/catalog { Model, Pieces }
import /src/units { Code }
import ./rollout { Rollout, Site }

pub type Source =
  | lot(Int)    // The position of one of the rollout's lots.
  | purchase    // The final purchase of old parts.
  | new_supply  // The ordinary supply of parts that aren't being retired.

pub data Draw { pieces: Pieces, source: Source }
pub data Assignment { site: Site, model: Model, draws: List<Draw> }

pub type SpareCount = Int where it > 0

// Pieces that are on a region's order only to meet the supplier's terms, and that no site uses.
pub data Spare { region: Code, part: Code, quantity: SpareCount }

pub data Proposal {
  // The first day of the new model in each region. One that isn't here stays on the old.
  changeovers: Map<Code, Date>,
  assignments: List<Assignment>,
  spares: List<Spare> = [],
}

pub spec fn Proposal.every_draw(self) -> [Draw] { @assignments.flat_map(each => each.draws) }

pub fn Proposal.draws(self) -> List<Draw> {
  claim result == @every_draw()

  @assignments.flat_map(assignment => copy assignment.draws)
}

pub fn Proposal.buys_anything(self) -> Bool {
  claim result
    == (@spares.size > 0 or any assignment in @assignments {
      any draw in assignment.draws { draw.source is :purchase }
    })

  not @spares.is_empty()
    or @assignments.any(assignment => assignment.draws.any(draw => draw.source is :purchase))
}

// ## The rules

pub spec fn equips_every_site(rollout: Rollout, proposal: Proposal) -> Bool {
  proposal.assignments.size == rollout.sites.size and every i, assignment in proposal.assignments {
    assignment.site == rollout.sites[i]
      and gets_its_regions_set(rollout, proposal.changeovers, assignment)
  }
}

spec fn gets_its_regions_set(
  rollout: Rollout,
  changeovers: Map<Code, Date>,
  assignment: Assignment,
) -> Bool {
  site = assignment.site
  region = rollout.regions.get(site.region) else return false
  site_type = rollout.site_types.get(site.site_type) else return false
  is_new = changeovers.get(site.region) is some(first_day)
    and (first_day <= site.planned_on or first_day <= rollout.today)

  (assignment.model is :new) == is_new
    and (is_new or not region.has_switched)
    and catalog.makes_complete_set(
      assignment.draws.map(draw => copy draw.pieces),
      if is_new { site_type.new_set } else { site_type.old_set },
      rollout.substitutions,
    )
}

// This is apart from the other rules, since a plan that only measures a saving may break it.
pub spec fn waits_for_every_crew(rollout: Rollout, proposal: Proposal) -> Bool {
  every code, first_day in proposal.changeovers {
    if rollout.regions.get(code) is some(region) and region.earliest_changeover is some(earliest) {
      region.has_switched or earliest <= first_day
    }
  }
}

pub spec fn has_everything_in_time(rollout: Rollout, proposal: Proposal) -> Bool {
  every assignment in proposal.assignments {
    every draw in assignment.draws { is_there_in_time(rollout, assignment.site, draw) }
  }
}

pub spec fn is_there_in_time(rollout: Rollout, site: Site, draw: Draw) -> Bool {
  day = if site.planned_on < rollout.today { rollout.today } else { site.planned_on }
  can_be_there(rollout, site.region, draw.pieces.part, draw.source, day)
}

// Whether a part can get from a source to a region by a day.
pub spec fn can_be_there(
  rollout: Rollout,
  to: Code,
  code: Code,
  source: Source,
  day: Date,
) -> Bool {
  part = rollout.parts.get(code) else return false
  region = rollout.regions.get(to) else return false
  today = rollout.today.day_number()
  needed = day.day_number()

  match source {
    :lot(position) => {
      lot = rollout.lots.get(position) else return false
      journey = if lot.region == to { 0 } else { region.transfer_days }
      lot.part == code
        and today + journey <= needed
        and (if lot.due_on is some(due) { due.day_number() + journey <= needed } else { true })
    }
    :purchase => part.model is :old
      and part.last_order_day is some(last_day)
      and rollout.today <= last_day
      and today + part.lead_days <= needed
    :new_supply => part.model is :new
  }
}

// ## The check

pub fn Proposal.is_sound(self, rollout: Rollout) -> Bool {
  claim result == (equips_every_site(rollout, self) and has_everything_in_time(rollout, self))

  if @assignments.size != rollout.sites.size { return false }

  for i, assignment in @assignments {
    if assignment.site != rollout.sites[i] { return false }
    if not has_right_set(rollout, @changeovers, assignment) { return false }
  }

  @assignments.all(
    assignment => assignment.draws.all(draw => can_arrive(rollout, assignment.site, draw))
  )
}

pub fn Proposal.is_too_soon(self, rollout: Rollout) -> Bool {
  claim result == not waits_for_every_crew(rollout, self)

  @changeovers.any((code, first_day) => {
    region = rollout.regions[code]
    not region.has_switched
      and region.earliest_changeover is some(earliest)
      and first_day < earliest
  })
}

fn has_right_set(rollout: Rollout, changeovers: Map<Code, Date>, assignment: Assignment) -> Bool {
  claim result == gets_its_regions_set(rollout, changeovers, assignment)

  site = assignment.site
  is_new = changeovers.get(site.region) is some(first_day) and first_day <= rollout.work_day(site)
  if is_new != (assignment.model is :new) { return false }
  if rollout.regions[site.region].has_switched and not is_new { return false }

  catalog.is_complete(
    assignment.draws.map(draw => copy draw.pieces),
    rollout.site_types[site.site_type].set_for(assignment.model),
    rollout.substitutions,
  )
}

fn can_arrive(rollout: Rollout, site: Site, draw: Draw) -> Bool {
  claim result == is_there_in_time(rollout, site, draw)

  part = rollout.parts[draw.pieces.part]
  transfer_days = rollout.regions[site.region].transfer_days
  match draw.source {
    :lot(position) => {
      lot = rollout.lots[position]
      arrival = rollout.ready_day(lot) + if lot.region == site.region { 0 } else { transfer_days }
      lot.part == draw.pieces.part and arrival <= rollout.work_day(site).day_number()
    }
    :purchase => rollout.can_order(part, rollout.work_day(site))
    :new_supply => part.model is :new
  }
}
