// Finds what's lacking for the sites that need old sets, even if no other site gets one. If
// anything is, no choice of dates equips every site.
import /src/units { Code }
import ./allocation { Allocation }
import ./rollout { Rollout, Site }
import ./supplies { Options }

// Pieces that one region's sites lack. It's what a refusal names.
pub data Shortage { first_site: Site, part: Code, quantity: Int }

pub data Shortages {
  first: Shortage,

  // Every region whose earliest changeover, if it alone were lifted, would leave fewer pieces
  // missing. Lifting them all leaves none, or else a region that's still short would be among them.
  added_to_by: List<Code>,
}

pub fn find(rollout: Rollout, may_buy: Bool) -> Shortages? {
  claim result is none or rollout.sites.any(site => rollout.needs_old_set(site))

  if not rollout.sites.any(site => rollout.needs_old_set(site)) { return none }

  // Terms change what a purchase costs, and not what can be had.
  soonest = Allocation(rollout.without_terms(), Options { may_transfer: true, may_buy })
  first = try first_shortage(rollout, soonest)
  Shortages { first, added_to_by: contesting_regions(rollout, soonest) }
}

// Returns the earliest site that lacks a part, with all that its region lacks of that part.
fn first_shortage(rollout: Rollout, soonest: Allocation) -> Shortage? {
  var tracer = soonest.supplies.network.tracer(), by_site = List<Shortage>()
  for at, site in rollout.sites {
    if not rollout.needs_old_set(site) { continue }

    for i, line in rollout.site_types[site.site_type].old_set {
      traced = tracer.take_from(soonest.needs[at].old_set[i], line.quantity)
      missing = traced.filter(each => soonest.supplies.origins[each.supply_id] is none)
      quantity = missing.sum(each => each.quantity)
      if quantity > 0 {
        by_site.push(Shortage { first_site: site, part: line.part, quantity })
      }
    }
  }

  first = try by_site.min_by(each => each.first_site.planned_on)
  alike = by_site.filter(
    each => each.first_site.region == first.first_site.region and each.part == first.part
  )
  Shortage { ..first, quantity: alike.sum(each => each.quantity) }
}

// Those with a site that needs an old set, and that lacks a piece or takes one that another lacks.
fn contesting_regions(rollout: Rollout, soonest: Allocation) -> List<Code> {
  contested = soonest.supplies.network.contested_nodes()
  var regions = List<Code>()
  for at, site in rollout.sites {
    if rollout.needs_old_set(site) and soonest.needs[at].old_set.any(node => contested.has(node)) {
      regions.push_unique(site.region)
    }
  }

  regions
}
