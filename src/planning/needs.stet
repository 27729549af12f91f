// Adds up the sites' draws by region, since that's how pieces are ordered and sent.
import time { Date }
import /src/units { Code }
import ./books
import ./proposal { Assignment, Draw, Proposal, Source }
import ./rollout { Rollout, Site }

// All the pieces of one part that a region gets from one source.
pub data Need { region: Code, part: Code, source: Source, quantity: Int, first_day: Date }

// ## What the needs have to come to

spec fn of_site(rollout: Rollout, site: Site, draws: [Draw]) -> [Need] {
  draws.map(draw => Need {
    region: site.region,
    part: draw.pieces.part,
    source: draw.source,
    quantity: draw.pieces.quantity,
    first_day: if site.planned_on < rollout.today { rollout.today } else { site.planned_on },
  })
}

// A need for each draw of each site, with none added together.
pub spec fn itemized(rollout: Rollout, assignments: [Assignment]) -> [Need] {
  assignments.flat_map(each => of_site(rollout, each.site, each.draws))
}

// Stock is sent only if its holder is in another region.
pub type Channel = purchase | new_supply | sent_by(Code)

// The pieces of a part that come by one channel, either to one region or to all of them.
pub data Selection { part: Code, channel: Channel, region: Code? }

pub spec fn Selection.has(self, part: Code, channel: Channel, region: Code) -> Bool {
  @part == part and @channel == channel and (@region is none or @region == some(region))
}

spec fn Need.share(self, rollout: Rollout, selected: Selection) -> Int {
  is_selected = match @source {
    :purchase => selected.has(@part, :purchase, @region)
    :new_supply => selected.has(@part, :new_supply, @region)
    :lot(position) => rollout.lots.get(position) is some(lot)
      and lot.region != @region
      and selected.has(@part, :sent_by(lot.holder), @region)
  }

  if is_selected { @quantity } else { 0 }
}

pub spec fn needed(rollout: Rollout, needs: [Need], selected: Selection) -> Int {
  needs.sum(need => need.share(rollout, selected))
}

// This counts up to a day number, including that day.
pub spec fn needed_by(rollout: Rollout, needs: [Need], selected: Selection, day: Int) -> Int {
  needs.sum(need => if need.first_day.day_number() <= day {
    need.share(rollout, selected)
  } else {
    0
  })
}

// These two are in cents.
pub spec fn Need.purchase_cost(self, rollout: Rollout) -> Int {
  if @source is :purchase and rollout.parts.get(@part) is some(part) {
    part.price.units * @quantity
  } else {
    0
  }
}

pub spec fn Need.transfer_cost(self, rollout: Rollout) -> Int {
  if @source is :lot(position)
      and rollout.lots.get(position) is some(lot)
      and lot.region != @region
      and rollout.parts.get(@part) is some(part) {
    part.transfer_cost.units * @quantity
  } else {
    0
  }
}

pub spec fn purchase_cost(rollout: Rollout, needs: [Need]) -> Int {
  needs.sum(need => need.purchase_cost(rollout))
}

pub spec fn transfer_cost(rollout: Rollout, needs: [Need]) -> Int {
  needs.sum(need => need.transfer_cost(rollout))
}

pub spec fn Need.can_be_met(self, rollout: Rollout) -> Bool {
  @quantity > 0 and proposal.can_be_there(rollout, @region, @part, @source, @first_day)
}

// The totals have the same pieces as the items, at the same cost, and none of them later.
pub spec fn stand_for(totals: [Need], items: [Need], rollout: Rollout) -> Bool {
  (every selected: Selection {
    needed(rollout, totals, selected) == needed(rollout, items, selected)
  })
    and (every selected: Selection {
      every day: Int {
        needed_by(rollout, totals, selected, day) >= needed_by(rollout, items, selected, day)
      }
    })
    and purchase_cost(rollout, totals) == purchase_cost(rollout, items)
    and transfer_cost(rollout, totals) == transfer_cost(rollout, items)
}

// The books count the same draws in their own way.
pub proof fn agree_with_the_books(rollout: Rollout, sites: [Assignment]) {
  spec items = itemized(rollout, sites)
  claim purchase_cost(rollout, items)
    == sites.sum(each => books.price_of_purchases(rollout, each.draws))
  claim transfer_cost(rollout, items)
    == sites.sum(each => books.price_of_transfers(rollout, each.site.region, each.draws))
  claim every part: Code {
    needed(rollout, items, Selection { part, channel: :purchase, region: none })
      == books.purchased(sites.flat_map(each => each.draws), part)
  }
}

// ## Gathering them

type Totals = Map<(Code, Code, Source), Need>

spec fn are_well_kept(totals: Totals, rollout: Rollout) -> Bool {
  every key, need in totals {
    key.0 == need.region
      and key.1 == need.part
      and key.2 == need.source
      and need.can_be_met(rollout)
  }
}

pub fn gather(rollout: Rollout, proposed: Proposal) -> List<Need> {
  proved require proposal.has_everything_in_time(rollout, proposed)
  claim every need in result { need.can_be_met(rollout) }
  claim stand_for(result, itemized(rollout, proposed.assignments), rollout)

  var totals = Totals()
  for i, assignment in proposed.assignments {
    invariant are_well_kept(totals, rollout)
    invariant stand_for(totals.values(), itemized(rollout, proposed.assignments[..i]), rollout)

    site = assignment.site
    spec earlier = itemized(rollout, proposed.assignments[..i])
    for at, draw in assignment.draws {
      spec items = earlier + of_site(rollout, site, assignment.draws[..at])

      invariant are_well_kept(totals, rollout)
      invariant stand_for(totals.values(), items, rollout)

      need = Need {
        region: site.region,
        part: draw.pieces.part,
        source: draw.source,
        quantity: draw.pieces.quantity,
        first_day: rollout.work_day(site),
      }

      add(edit totals, need, proof_only(rollout))
    }
  }

  totals.values().sorted_by(need => (need.region[..], need.part[..], need.first_day))
}

fn add(edit totals: Totals, need: Need, rollout: ProofOnly<Rollout>) {
  proved require are_well_kept(totals, rollout) and need.can_be_met(rollout)
  claim are_well_kept(totals, rollout)
  claim stand_for(totals.values(), (old totals).values() + [need], rollout)

  key = (copy need.region, copy need.part, need.source)
  var total = copy need
  if totals.get(key) is some(before) {
    total.quantity += before.quantity
    if before.first_day < need.first_day { total.first_day = before.first_day }

    prove total.purchase_cost(rollout)
      == before.purchase_cost(rollout) + need.purchase_cost(rollout)
    prove total.transfer_cost(rollout)
      == before.transfer_cost(rollout) + need.transfer_cost(rollout)
  }

  totals[key] = total
}
