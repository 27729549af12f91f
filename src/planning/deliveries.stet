// The transfers, orders and new parts that meet the regions' needs, each with its deadline.
import time { Date }
import /src/units { Code, Money }
import ./books
import ./needs { Channel, Need, Selection }
import ./proposal { Spare }
import ./rollout { Rollout }

pub data Transfer {
  part: Code,
  quantity: Int,
  holder: Code,
  to_region: Code,
  send_by: Date,
  cost: Money,
}

pub data Order {
  part: Code,
  quantity: Int,
  spare: Int,  // How many of them no site uses.
  region: Code,
  order_by: Date,
  cost: Money,
}

pub data NewParts { part: Code, quantity: Int, region: Code, needed_from: Date }

pub data Deliveries { transfers: List<Transfer>, orders: List<Order>, new_parts: List<NewParts> }

// ## What they have to do

spec fn Transfer.share(self, selected: Selection) -> Int {
  if selected.has(@part, :sent_by(@holder), @to_region) { @quantity } else { 0 }
}

spec fn Order.share(self, selected: Selection) -> Int {
  if selected.has(@part, :purchase, @region) { @quantity - @spare } else { 0 }
}

// This counts those of one region, or of all.
pub spec fn spare_on(orders: [Order], part: Code, region: Code?) -> Int {
  orders.sum(each => if each.part == part and (region is none or region == some(each.region)) {
    each.spare
  } else {
    0
  })
}

pub spec fn ordered(orders: [Order], part: Code) -> Int {
  orders.sum(each => if each.part == part { each.quantity } else { 0 })
}

spec fn NewParts.share(self, selected: Selection) -> Int {
  if selected.has(@part, :new_supply, @region) { @quantity } else { 0 }
}

pub spec fn Deliveries.bring(self, selected: Selection) -> Int {
  @transfers.sum(each => each.share(selected))
    + @orders.sum(each => each.share(selected))
    + @new_parts.sum(each => each.share(selected))
}

spec fn Transfer.arrives_by(self, rollout: Rollout, day: Int) -> Bool {
  rollout.regions.get(@to_region) is some(to) and @send_by.day_number() + to.transfer_days <= day
}

spec fn Order.arrives_by(self, rollout: Rollout, day: Int) -> Bool {
  rollout.parts.get(@part) is some(part) and @order_by.day_number() + part.lead_days <= day
}

// What has arrived by a day number, if everything is left until its deadline.
spec fn Deliveries.bring_by(self, rollout: Rollout, selected: Selection, day: Int) -> Int {
  @transfers.sum(each => if each.arrives_by(rollout, day) { each.share(selected) } else { 0 })
    + @orders.sum(each => if each.arrives_by(rollout, day) { each.share(selected) } else { 0 })
    + @new_parts.sum(each => if each.needed_from.day_number() <= day {
      each.share(selected)
    } else {
      0
    })
}

spec fn Transfer.can_be_sent(self, rollout: Rollout) -> Bool {
  part = rollout.parts.get(@part) else return false
  @quantity > 0
    and @cost.units == part.transfer_cost.units * @quantity
    and rollout.today.day_number() <= @send_by.day_number()
    and any lot in rollout.lots {
      lot.holder == @holder
        and lot.part == @part
        and (lot.due_on else rollout.today).day_number() <= @send_by.day_number()
    }
}

spec fn Order.can_be_placed(self, rollout: Rollout) -> Bool {
  part = rollout.parts.get(@part) else return false
  last_day = part.last_order_day else return false
  0 <= @spare < @quantity
    and @cost.units == part.price.units * @quantity
    and part.model is :old
    and rollout.today.day_number() <= @order_by.day_number() <= last_day.day_number()
}

// They bring just what's wanted, in time, and just those spares. None has a deadline that can't be
// kept.
pub spec fn Deliveries.meet(self, wanted: [Need], spares: [Spare], rollout: Rollout) -> Bool {
  (every selected: Selection { @bring(selected) == needs.needed(rollout, wanted, selected) })
    and (every selected: Selection {
      every day: Int {
        @bring_by(rollout, selected, day) >= needs.needed_by(rollout, wanted, selected, day)
      }
    })
    and (every part: Code {
      every region: Code? {
        spare_on(@orders, part, region) == books.spare(spares, part, region)
      }
    })
    and (every each in @transfers { each.can_be_sent(rollout) })
    and (every each in @orders { each.can_be_placed(rollout) })
    and @transfers.sum(each => each.cost.units) == needs.transfer_cost(rollout, wanted)
    and @orders.sum(each => each.cost.units)
      == needs.purchase_cost(rollout, wanted) + books.price_of_spares(rollout, spares)
}

// The supplier would take them as they're written.
pub spec fn keep_to_the_terms(orders: [Order], rollout: Rollout) -> Bool {
  every each in orders {
    rollout.parts.get(each.part) is some(part)
      and each.quantity % part.pack_size == 0
      and ordered(orders, each.part) >= part.minimum_order
  }
}

// ## Arranging them

// Panics if the spares don't bring the orders within the terms, which only a fault in the search
// could cause.
pub fn arrange(rollout: Rollout, wanted: [Need], spares: [Spare]) -> Deliveries {
  proved require every need in wanted { need.can_be_met(rollout) }
  claim result.meet(wanted, spares, rollout)
  claim keep_to_the_terms(result.orders, rollout)

  var arranged = Deliveries { transfers: [], orders: [], new_parts: [] }
  for at, need in wanted {
    invariant arranged.meet(wanted[..at], [], rollout)

    match need.source {
      :lot(position) => if rollout.lots[position].region != need.region {
        arranged.transfers.push(transfer(rollout, need, rollout.lots[position].holder))
      }
      :purchase => arranged.orders.push(order(rollout, need))
      :new_supply => arranged.new_parts.push(NewParts {
        part: need.part,
        quantity: need.quantity,
        region: need.region,
        needed_from: need.first_day,
      })
    }
  }

  for at, spare in spares {
    invariant arranged.meet(wanted, spares[..at], rollout)

    add_spare(edit arranged.orders, spare, rollout)
  }

  if not are_within_terms(arranged.orders, rollout) { panic("the search keeps to the terms") }

  arranged
}

fn are_within_terms(orders: [Order], rollout: Rollout) -> Bool {
  claim result == keep_to_the_terms(orders, rollout)

  var totals = Map<Code, Int>()
  for at, each in orders {
    invariant every part: Code { (totals.get(part) else 0) == ordered(orders[..at], part) }

    totals.get_or_insert(each.part, 0) += each.quantity
  }

  orders.all(each => {
    part = rollout.parts[each.part]
    each.quantity % part.pack_size == 0 and totals[each.part] >= part.minimum_order
  })
}

fn add_spare(edit orders: List<Order>, spare: Spare, rollout: Rollout) {
  at = orders.find_where(each => each.part == spare.part and each.region == spare.region)
    else panic("no order is wholly spare")
  orders[at] = Order {
    ..orders[at],
    quantity: orders[at].quantity + spare.quantity,
    spare: orders[at].spare + spare.quantity,
    cost: orders[at].cost + rollout.parts[spare.part].price * spare.quantity,
  }
}

fn transfer(rollout: Rollout, need: Need, holder: Code) -> Transfer {
  Transfer {
    part: need.part,
    quantity: need.quantity,
    holder,
    to_region: need.region,
    send_by: days_before(need.first_day, rollout.regions[need.region].transfer_days),
    cost: rollout.parts[need.part].transfer_cost * need.quantity,
  }
}

fn order(rollout: Rollout, need: Need) -> Order {
  part = rollout.parts[need.part]
  last_day = part.last_order_day else panic("only a part that has a last order day is bought")
  in_time = days_before(need.first_day, part.lead_days)
  Order {
    part: need.part,
    quantity: need.quantity,
    spare: 0,
    region: need.region,
    order_by: if in_time < last_day { in_time } else { last_day },
    cost: part.price * need.quantity,
  }
}

fn days_before(date: Date, days: Int) -> Date {
  claim result.day_number() == date.day_number() - days

  date.plus_days(-days) else panic("nothing has to be done before today")
}
