// Turns advice into what a planner acts on: dates, transfers, orders, and a set for each site.
import json { Json }
import time { Date }
import /src/catalog { Model, PerSite }
import /src/units { Code, Money }
import ./advice { Advice, Audited }
import ./books { Balance, Costs }
import ./deliveries { Deliveries, NewParts, Order, Transfer, ordered }
import ./needs { Selection }
import ./proposal { Assignment, Draw, Proposal, Source, Spare }
import ./rollout { Lot, Rollout }
import ./search { Thoroughness }

pub data Plan {
  as_of: Date,
  search: Thoroughness,
  costs: Costs,
  changeovers: List<Changeover>,
  transfers: List<Transfer>,
  final_purchase: FinalPurchase?,
  new_parts: List<NewParts>,
  balances: List<Balance>,
  leftovers: List<Leftover>,
}

pub Plan is Json { writes_null = true }

// If `new_from` is none, all of the region's remaining sites get old sets.
pub data Changeover {
  region: Code,
  new_from: Date?,
  old_sites: Int,
  new_sites: Int,
  nearby_dates: List<NearbyDate>,
}

pub Changeover is Json { writes_null = true }

pub data NearbyDate { new_from: Date?, total_cost: Money }
pub NearbyDate is Json { writes_null = true }

pub data FinalPurchase { cost: Money, saves: Money, orders: List<Order> }

// An order's spare pieces have no holder.
pub data Leftover { part: Code, quantity: Int, region: Code, holder: Code?, value: Money }
pub Leftover is Json { writes_null = true }

pub fn plan(rollout: Rollout, advised: Advice) -> Plan {
  proved require advice.keeps_the_rules(advised.chosen, rollout)
  proved require proposal.waits_for_every_crew(rollout, advised.chosen.proposed)
  claim result.as_of == rollout.today and result.search == advised.thoroughness
  claim result.costs == advised.chosen.accounts.costs
  claim result.balances == advised.chosen.accounts.balances
  claim (result.final_purchase is not none) == advised.chosen.proposed.buys_anything()
  claim if result.final_purchase is some(purchase) {
    purchase.cost == advised.chosen.accounts.costs.purchase
      and purchase.saves.units == advice.saving(advised)
  }

  claim lists_the_dates(result.changeovers, advised.chosen.proposed)
  claim carry_out(result.deliveries(), advised.chosen, rollout)
  claim lists_what_is_left(
    result.leftovers, rollout, advised.chosen.accounts.left, advised.chosen.proposed.spares,
  )
  claim every balance in result.balances {
    balance.leftover == left_over(result.leftovers, balance.part)
  }

  claim result.costs.leftovers.units == result.leftovers.sum(each => each.value.units)

  // The supplier has no reason to refuse an order, or to bill more for it than the plan says.
  claim if result.final_purchase is some(purchase) {
    every order in purchase.orders {
      rollout.parts.get(order.part) is some(part)
        and order.quantity % part.pack_size == 0
        and order.cost.units == part.price.units * order.quantity
        and every balance in result.balances {
          if balance.part == order.part { balance.purchased >= part.minimum_order }
        }
    }
  }

  // A crew that goes by its region's date never turns up with the wrong model.
  claim every listed in result.changeovers {
    every each in advised.chosen.proposed.assignments {
      if each.site.region == listed.region {
        (each.model is :new)
          == (listed.new_from is some(first)
            and (first <= each.site.planned_on or first <= result.as_of))
      }
    }
  }

  // No crew is handed a radio that it hasn't been trained on.
  claim every each in advised.chosen.proposed.assignments {
    if rollout.regions.get(each.site.region) is some(region)
        and region.earliest_changeover is some(trained)
        and each.model is :new {
      region.has_switched or trained <= each.site.planned_on or trained <= result.as_of
    }
  }

  accounts = advised.chosen.accounts
  arranged = deliveries_for(rollout, advised.chosen)
  final_purchase: FinalPurchase? = if advised.chosen.proposed.buys_anything() {
    FinalPurchase {
      cost: accounts.costs.purchase,
      saves: advised.purchase_saves(),
      orders: arranged.orders,
    }
  } else {
    none
  }

  Plan {
    as_of: rollout.today,
    search: advised.thoroughness,
    costs: accounts.costs,
    changeovers: changeovers(advised),
    transfers: arranged.transfers,
    final_purchase,
    new_parts: arranged.new_parts,
    balances: accounts.balances,
    leftovers: leftovers(rollout, accounts.left, advised.chosen.proposed.spares),
  }
}

// ## Deliveries

spec fn Plan.deliveries(self) -> Deliveries {
  orders = if @final_purchase is some(purchase) { purchase.orders } else { [] }
  Deliveries { transfers: @transfers, orders, new_parts: @new_parts }
}

// They bring what each site draws, keep to the terms, and add up to the plan's costs and balances.
spec fn carry_out(arranged: Deliveries, chosen: Audited, rollout: Rollout) -> Bool {
  costs = chosen.accounts.costs
  arranged.meet(
    needs.itemized(rollout, chosen.proposed.assignments),
    chosen.proposed.spares,
    rollout,
  )
    and deliveries.keep_to_the_terms(arranged.orders, rollout)
    and arranged.transfers.sum(each => each.cost.units) == costs.transfers.units
    and arranged.orders.sum(each => each.cost.units) == costs.purchase.units
    and every balance in chosen.accounts.balances {
      ordered(arranged.orders, balance.part) == balance.purchased
    }
}

fn deliveries_for(rollout: Rollout, chosen: Audited) -> Deliveries {
  proved require advice.keeps_the_rules(chosen, rollout)
  claim carry_out(result, chosen, rollout)
  claim chosen.proposed.buys_anything() or result.orders.is_empty()

  arranged =
    deliveries.arrange(rollout, needs.gather(rollout, chosen.proposed), chosen.proposed.spares)
  proof needs.agree_with_the_books(rollout, chosen.proposed.assignments)
  prove every part: Code {
    ordered(arranged.orders, part)
      == arranged.bring(Selection { part, channel: :purchase, region: none })
        + deliveries.spare_on(arranged.orders, part, none)
  }

  prove every part: Code {
    chosen.proposed.buys_anything() or books.purchased(chosen.proposed.every_draw(), part) == 0
  }

  prove if arranged.orders.first() is some(first) { ordered(arranged.orders, first.part) > 0 }

  arranged
}

// ## Changeovers

spec fn count_sites(proposed: Proposal, region: Code, model: Model) -> Int {
  proposed.assignments.count(each => each.site.region == region and each.model == model)
}

spec fn Changeover.is_that_of(self, proposed: Proposal) -> Bool {
  @new_from == proposed.changeovers.get(@region)
    and @old_sites == count_sites(proposed, @region, :old)
    and @new_sites == count_sites(proposed, @region, :new)
}

// Each region that has a waiting site is listed.
spec fn lists_the_dates(listed: [Changeover], proposed: Proposal) -> Bool {
  (every each in listed { each.is_that_of(proposed) })
    and every assignment in proposed.assignments {
      any each in listed { each.region == assignment.site.region }
    }
}

fn changeovers(advised: Advice) -> List<Changeover> {
  claim lists_the_dates(result, advised.chosen.proposed)

  regions = Set.of(advised.chosen.proposed.assignments.map(each => copy each.site.region))
  regions.keys().sorted().map(region => changeover(advised, region))
}

fn changeover(advised: Advice, region: Code) -> Changeover {
  claim result.region == region and result.is_that_of(advised.chosen.proposed)

  proposed = advised.chosen.proposed
  Changeover {
    region,
    new_from: proposed.changeovers.get(region),
    old_sites: proposed.assignments.count(
      each => each.model is :old and each.site.region == region
    ),
    new_sites: proposed.assignments.count(
      each => each.model is :new and each.site.region == region
    ),
    nearby_dates: advised.alternatives.filter(other => other.region == region).map(other => {
      NearbyDate { new_from: other.changeover, total_cost: other.total }
    }),
  }
}

// ## Leftovers

spec fn left_over(listed: [Leftover], part: Code) -> Int {
  listed.sum(each => if each.part == part { each.quantity } else { 0 })
}

spec fn left_with(listed: [Leftover], holder: Code?, region: Code, part: Code) -> Int {
  listed.sum(each => if each.part == part and each.region == region and each.holder == holder {
    each.quantity
  } else {
    0
  })
}

// A holder's stock and its shipments are added together.
spec fn held_by(lots: [Lot], holder: Code, region: Code, part: Code) -> Int {
  lots.sum(lot => if lot.part == part and lot.region == region and lot.holder == holder {
    lot.quantity
  } else {
    0
  })
}

spec fn is_valued_right(each: Leftover, rollout: Rollout) -> Bool {
  each.quantity > 0
    and rollout.parts.get(each.part) is some(part)
    and each.value.units == part.stranded_value.units * each.quantity
}

spec fn lists_what_is_left(
  listed: [Leftover],
  rollout: Rollout,
  left: [Lot],
  spares: [Spare],
) -> Bool {
  (every part: Code {
    left_over(listed, part) == books.held(left, part) + books.spare(spares, part, none)
  })
    and (every part: Code {
      every region: Code {
        every holder: Code {
          left_with(listed, some(holder), region, part) == held_by(left, holder, region, part)
        }
      }
    })
    and (every part: Code {
      every region: Code {
        left_with(listed, none, region, part) == books.spare(spares, part, some(region))
      }
    })
    and (every each in listed { is_valued_right(each, rollout) })
    and listed.sum(each => each.value.units)
      == books.value_of(rollout, left) + books.value_of_spares(rollout, spares)
}

fn leftovers(rollout: Rollout, left: [Lot], spares: [Spare]) -> List<Leftover> {
  claim lists_what_is_left(result, rollout, left, spares)

  var listed = left_with_holders(rollout, left)
  for at, spare in spares {
    invariant lists_what_is_left(listed, rollout, left, spares[..at])

    listed.push(Leftover {
      part: spare.part,
      quantity: spare.quantity,
      region: spare.region,
      holder: none,
      value: rollout.parts[spare.part].stranded_value * spare.quantity,
    })
  }

  listed.sorted_by(
    each => (each.part[..], each.holder is none, copy (each.holder else each.region))
  )
}

fn left_with_holders(rollout: Rollout, left: [Lot]) -> List<Leftover> {
  claim lists_what_is_left(result, rollout, left, [])

  var listed = Map<(Code, Code, Code), Leftover>()
  for at, lot in left {
    invariant every key, each in listed {
      key.0 == each.part and key.1 == each.region and some(key.2) == each.holder
    }

    invariant every _, each in listed { is_valued_right(each, rollout) }
    invariant lists_what_is_left(listed.values(), rollout, left[..at], [])

    if lot.quantity == 0 { continue }

    key = (copy lot.part, copy lot.region, copy lot.holder)
    quantity = (listed.get(key)?.quantity else 0) + lot.quantity
    value = rollout.parts[lot.part].stranded_value * quantity
    listed[key] = Leftover {
      part: lot.part,
      quantity,
      region: lot.region,
      holder: lot.holder,
      value,
    }
  }

  listed.values()
}

// ## Each site's set

pub data SiteSet is Json {
  site: Code,
  region: Code,
  date: Date,
  model: Model,
  pieces: List<Sourced>,
}

pub data Sourced {
  part: Code,
  quantity: PerSite,
  in_place_of: Code?,
  source: SourceName,
  holder: Code?,  // Whose stock it is, if it's from stock.
}

pub type SourceName = stock | final_purchase | new_supply

spec fn names_its_source(shown: Sourced, rollout: Rollout, source: Source) -> Bool {
  match source {
    :lot(position) => shown.source is :stock
      and rollout.lots.get(position) is some(lot)
      and shown.holder == some(lot.holder)
    :purchase => shown.source is :final_purchase and shown.holder is none
    :new_supply => shown.source is :new_supply and shown.holder is none
  }
}

pub fn site_set(rollout: Rollout, assignment: Assignment) -> SiteSet {
  claim result.site == assignment.site.code and result.model == assignment.model
  claim result.region == assignment.site.region
  claim result.date
    == if assignment.site.planned_on < rollout.today {
      rollout.today
    } else {
      assignment.site.planned_on
    }

  claim result.pieces.size == assignment.draws.size
  claim every i, draw in assignment.draws {
    shown = result.pieces[i]
    shown.part == draw.pieces.part
      and shown.quantity == draw.pieces.quantity
      and shown.in_place_of == draw.pieces.in_place_of
      and names_its_source(shown, rollout, draw.source)
  }

  SiteSet {
    site: assignment.site.code,
    region: assignment.site.region,
    date: rollout.work_day(assignment.site),
    model: assignment.model,
    pieces: assignment.draws.map(draw => sourced(rollout, draw)),
  }
}

fn sourced(rollout: Rollout, draw: Draw) -> Sourced {
  Sourced {
    part: draw.pieces.part,
    quantity: draw.pieces.quantity,
    in_place_of: draw.pieces.in_place_of,
    source: match draw.source {
      :lot(_) => :stock
      :purchase => :final_purchase
      :new_supply => :new_supply
    },
    holder: if draw.source is :lot(position) { rollout.lots[position].holder } else { none },
  }
}
