// The accounts of a proposal: what's used, what's left over, and what it all costs.
import json { Json }
import /src/units { Code, Money, Quantity }
import ./proposal { Draw, Proposal, Spare }
import ./rollout { Lot, Rollout, Site }

// ## Pieces

pub spec fn held(lots: [Lot], part: Code) -> Int {
  lots.sum(lot => if lot.part == part { lot.quantity } else { 0 })
}

spec fn used(draws: [Draw], part: Code) -> Int {
  draws.sum(draw => if draw.pieces.part == part { draw.pieces.quantity } else { 0 })
}

pub spec fn purchased(draws: [Draw], part: Code) -> Int {
  draws.sum(draw => if draw.pieces.part == part and draw.source is :purchase {
    draw.pieces.quantity
  } else {
    0
  })
}

// This counts those of one region, or of all.
pub spec fn spare(spares: [Spare], part: Code, region: Code?) -> Int {
  spares.sum(each => if each.part == part and (region is none or region == some(each.region)) {
    each.quantity
  } else {
    0
  })
}

spec fn taken_from_stock(draws: [Draw], part: Code) -> Int {
  draws.sum(draw => if draw.pieces.part == part and draw.source is :lot(_) {
    draw.pieces.quantity
  } else {
    0
  })
}

spec fn taken_from_lot(draws: [Draw], position: Int) -> Int {
  draws.sum(draw => if draw.source is :lot(from) and from == position {
    draw.pieces.quantity
  } else {
    0
  })
}

spec fn is_what_remains(left: [Lot], lots: [Lot], draws: [Draw]) -> Bool {
  left.size == lots.size and every i, lot in lots {
    left[i].holder == lot.holder
      and left[i].region == lot.region
      and left[i].part == lot.part
      and left[i].quantity + taken_from_lot(draws, i) == lot.quantity
  }
}

// Returns the lots as they'll be once the draws are made.
fn leftovers(lots: [Lot], draws: [Draw]) -> List<Lot> {
  claim is_what_remains(result, lots, draws)
  claim every part: Code {
    held(result, part) + taken_from_stock(draws, part) == held(lots, part)
  }

  var left = copy lots
  for at, draw in draws {
    // Each piece is either still in its lot, or in one of the draws so far.
    invariant every part: Code {
      held(left, part) + taken_from_stock(draws[..at], part) == held(lots, part)
    }

    :lot(position) = draw.source else continue
    if left[position].part != draw.pieces.part { panic("a draw names a lot of its own part") }

    left[position].quantity = Quantity.of(left[position].quantity - draw.pieces.quantity)
      else panic("no piece is promised twice")
  }

  left
}

pub data Balance is Json { part: Code, stock: Int, purchased: Int, used: Int, leftover: Int }

spec fn is_exact(
  figures: Balance,
  lots: [Lot],
  draws: [Draw],
  spares: [Spare],
  left: [Lot],
) -> Bool {
  figures.stock + figures.purchased == figures.used + figures.leftover
    and figures.stock == held(lots, figures.part)
    and figures.purchased == purchased(draws, figures.part) + spare(spares, figures.part, none)
    and figures.used == used(draws, figures.part)
    and figures.leftover == held(left, figures.part) + spare(spares, figures.part, none)
}

// Each figure is counted for itself, and none is worked out from the other three.
fn balance(part: Code, lots: [Lot], draws: [Draw], spares: [Spare], left: [Lot]) -> Balance {
  proved require held(left, part) + taken_from_stock(draws, part) == held(lots, part)
  proved require every draw in draws { draw.pieces.part != part or draw.source is not :new_supply }
  claim result.part == part and is_exact(result, lots, draws, spares, left)

  unused = spares.sum(each => if each.part == part { Int(each.quantity) } else { 0 })
  Balance {
    part,
    stock: lots.sum(lot => if lot.part == part { Int(lot.quantity) } else { 0 }),
    purchased: unused + draws.sum(draw => if draw.source is :purchase and draw.pieces.part == part {
      Int(draw.pieces.quantity)
    } else {
      0
    }),
    used: draws.sum(draw => if draw.pieces.part == part { Int(draw.pieces.quantity) } else { 0 }),
    leftover: unused + left.sum(lot => if lot.part == part { Int(lot.quantity) } else { 0 }),
  }
}

// ## Money

pub data Costs is Json {
  leftovers: Money,  // The value of the old stock that's stranded, and of spare pieces.
  transfers: Money,
  stand_ins: Money,  // The price of new parts that take the place of old ones.
  purchase: Money,
  total: Money,
}

fn is_transfer(rollout: Rollout, site: Site, draw: Draw) -> Bool {
  draw.source is :lot(position) and rollout.lots[position].region != site.region
}

fn stranded_value(rollout: Rollout, lot: Lot) -> Money {
  rollout.parts[lot.part].stranded_value * lot.quantity
}

// The amounts in claims are in cents.
pub spec fn price_of_purchases(rollout: Rollout, draws: [Draw]) -> Int {
  draws.sum(
    draw => if draw.source is :purchase and rollout.parts.get(draw.pieces.part) is some(part) {
      part.price.units * draw.pieces.quantity
    } else {
      0
    }
  )
}

// Each piece of stock that's used outside its own region pays for one transfer.
pub spec fn price_of_transfers(rollout: Rollout, region: Code, draws: [Draw]) -> Int {
  draws.sum(
    draw => if draw.source is :lot(position)
        and rollout.lots.get(position) is some(lot)
        and lot.region != region
        and rollout.parts.get(draw.pieces.part) is some(part) {
      part.transfer_cost.units * draw.pieces.quantity
    } else {
      0
    }
  )
}

// A new part is paid for only where it takes another's place.
spec fn price_of_stand_ins(rollout: Rollout, draws: [Draw]) -> Int {
  draws.sum(
    draw => if draw.source is :new_supply
        and draw.pieces.in_place_of is some(listed)
        and listed != draw.pieces.part
        and rollout.parts.get(draw.pieces.part) is some(part) {
      part.price.units * draw.pieces.quantity
    } else {
      0
    }
  )
}

pub spec fn value_of(rollout: Rollout, lots: [Lot]) -> Int {
  lots.sum(lot => if rollout.parts.get(lot.part) is some(part) {
    part.stranded_value.units * lot.quantity
  } else {
    0
  })
}

pub spec fn price_of_spares(rollout: Rollout, spares: [Spare]) -> Int {
  spares.sum(each => if rollout.parts.get(each.part) is some(part) {
    part.price.units * each.quantity
  } else {
    0
  })
}

pub spec fn value_of_spares(rollout: Rollout, spares: [Spare]) -> Int {
  spares.sum(each => if rollout.parts.get(each.part) is some(part) {
    part.stranded_value.units * each.quantity
  } else {
    0
  })
}

// What a plan costs apart from its purchase.
pub spec fn losses(costs: Costs) -> Int {
  costs.leftovers.units + costs.transfers.units + costs.stand_ins.units
}

spec fn are_true(costs: Costs, rollout: Rollout, proposed: Proposal, left: [Lot]) -> Bool {
  sites = proposed.assignments
  costs.purchase.units
      == sites.sum(each => price_of_purchases(rollout, each.draws))
        + price_of_spares(rollout, proposed.spares)
    and costs.transfers.units
      == sites.sum(each => price_of_transfers(rollout, each.site.region, each.draws))
    and costs.stand_ins.units == sites.sum(each => price_of_stand_ins(rollout, each.draws))
    and costs.leftovers.units == value_of(rollout, left) + value_of_spares(rollout, proposed.spares)
    and costs.total.units == losses(costs) + costs.purchase.units
}

type Spending { transfers: Money, stand_ins: Money, purchase: Money }

fn spending_on(rollout: Rollout, site: Site, draws: [Draw]) -> Spending {
  claim result.transfers.units == price_of_transfers(rollout, site.region, draws)
  claim result.stand_ins.units == price_of_stand_ins(rollout, draws)
  claim result.purchase.units == price_of_purchases(rollout, draws)

  var transfers: Money = 0, stand_ins: Money = 0, purchase: Money = 0
  for draw in draws {
    part = rollout.parts[draw.pieces.part]
    quantity = draw.pieces.quantity
    is_stand_in = draw.pieces.listed() != draw.pieces.part
    match draw.source {
      :lot(_) => if is_transfer(rollout, site, draw) { transfers += part.transfer_cost * quantity }
      :purchase => purchase += part.price * quantity
      :new_supply => if is_stand_in { stand_ins += part.price * quantity }
    }
  }

  Spending { transfers, stand_ins, purchase }
}

fn add_costs(rollout: Rollout, proposed: Proposal, left: [Lot]) -> Costs {
  claim are_true(result, rollout, proposed, left)

  var transfers: Money = 0, stand_ins: Money = 0, purchase: Money = 0
  for assignment in proposed.assignments {
    spent = spending_on(rollout, assignment.site, assignment.draws)
    transfers += spent.transfers
    stand_ins += spent.stand_ins
    purchase += spent.purchase
  }

  // A spare piece is paid for, and then it's stranded too.
  purchase += proposed.spares.sum(each => rollout.parts[each.part].price * each.quantity)
  stranded = left.sum(lot => stranded_value(rollout, lot))
    + proposed.spares.sum(each => rollout.parts[each.part].stranded_value * each.quantity)
  Costs {
    leftovers: stranded,
    transfers,
    stand_ins,
    purchase,
    total: stranded + transfers + stand_ins + purchase,
  }
}

// ## The books

pub data Books { left: List<Lot>, balances: List<Balance>, costs: Costs }

// Every old part has a balance, whose figures are counted from the pieces, and add up.
spec fn add_up(books: Books, rollout: Rollout, draws: [Draw], spares: [Spare]) -> Bool {
  (every code, part in rollout.parts {
    if part.model is :old {
      any each in books.balances { each.part == code }
    }
  }) and (every each in books.balances { is_exact(each, rollout.lots, draws, spares, books.left) })
}

pub spec fn are_right(books: Books, rollout: Rollout, proposed: Proposal) -> Bool {
  add_up(books, rollout, proposed.every_draw(), proposed.spares)
    and is_what_remains(books.left, rollout.lots, proposed.every_draw())
    and (every i, lot in rollout.lots { taken_from_lot(proposed.every_draw(), i) <= lot.quantity })
    and are_true(books.costs, rollout, proposed, books.left)
    and (proposed.buys_anything() or books.costs.purchase.units == 0)
}

// Panics if the proposal breaks a rule, which only a fault in the search could cause.
pub fn audit(rollout: Rollout, proposed: Proposal) -> Books {
  claim proposal.equips_every_site(rollout, proposed)
  claim proposal.has_everything_in_time(rollout, proposed)
  claim are_right(result, rollout, proposed)

  if not proposed.is_sound(rollout) { panic("the search proposes only sound plans") }

  draws = proposed.draws()
  left = leftovers(rollout.lots, draws)
  var balances = List<Balance>()
  for code, part in rollout.parts {
    if part.model is :old {
      balances.push(balance(code, rollout.lots, draws, proposed.spares, left))
    }
  }

  Books { balances, costs: add_costs(rollout, proposed, left), left }
}
