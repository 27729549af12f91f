// The routes for stock that's on its way to a holder, from another holder or from the supplier.
// Plans count it from the day that it's due, so they don't recommend the same purchase again.
import error
import json { Json }
import sql { Row }
import time { Date }
import server/db { Page, Tx }
import server/http { Created, MaybeStaff, Staff }
import server/owned
import server/row
import server/verbs { Verbs }
import ./access { Holder, Shipments }
import ./accounts
import ./parts
import ./quotas
import ./stock
import ./units { Code, Quantity }

pub fn add_routes(edit router: http.Router<Text>) {
  router.read("GET /shipments", list_shipments)
  router.change("POST /orders", record_order)
  router.change("POST /transfers", send_transfer)
  router.change("POST /shipments/:id/arrival", record_arrival)
  router.change("DELETE /shipments/:id", cancel)
}

data Shipment is Json, Row {
  id: Int,
  sender: Code?,  // An order from the supplier has none.
  receiver: Code,
  part: Code,
  quantity: Quantity,
  due_on: Date,
}

fn list_shipments(caller: MaybeStaff<Text>, paging: owned.Wanted<500>) -> Page<Shipment> {
  db.page<Shipment>(access.visible_shipments(caller), "id", paging.page())
}

type Shipped = Quantity where it > 0
data NewShipment is Json { receiver: Code, part: Code, quantity: Shipped, due_on: Date }
data Added is Json, Row { id: Int }

fn record_order(planner: Staff<Text>, edit tx: Tx, new: NewShipment) -> Created<Added> {
  Created(add(edit tx, access.all_shipments(planner), none, new))
}

// The pieces leave the sender's stock now, and join the receiver's when they arrive.
fn send_transfer(holder: Holder, edit tx: Tx, new: NewShipment) -> Created<Added> {
  error.check(new.receiver != holder.caller.id, "A transfer has to go to another holder.")
  added = add(edit tx, access.shipments_from(holder), copy holder.caller.id, new)
  stock.adjust(edit tx, access.own_stock(holder), new.part, -new.quantity)
  Created(added)
}

fn add(
  edit tx: Tx,
  shipments: sql.Writable<Shipments, sql.Everyone>,
  sender: Text?,
  new: NewShipment,
) -> Added {
  parts.check_exists(edit tx, new.part)
  accounts.check_is_holder(edit tx, new.receiver)

  // The sender's own shipments are counted twice, so it leaves others as much room as it takes.
  own = quotas.count(edit tx, shipments.where("sender is not distinct from {sender}"))
  quotas.enforce(access.count_shipments(edit tx) + own + 1, quotas.shipments)

  row.required(tx.execute_one<Added>("""
    insert into {shipments} (sender, receiver, part, quantity, due_on)
    values ({sender}, {new.receiver}, {new.part}, {new.quantity}, {new.due_on})
    returning id
    """))
}

fn record_arrival(holder: Holder, edit tx: Tx, id: Int) {
  shipment = close(edit tx, access.shipments_to(holder), id)
  stock.adjust(edit tx, access.own_stock(holder), shipment.part, shipment.quantity)
}

// A transfer's pieces go back to its sender.
fn cancel(caller: MaybeStaff<Text>, edit tx: Tx, id: Int) {
  shipment = close(edit tx, access.cancelable_shipments(caller), id)
  if shipment.sender is some(sender) {
    stock.adjust(edit tx, access.stock_of(caller, sender), shipment.part, shipment.quantity)
  }
}

// Only the request that deletes a shipment gets it, so its pieces can't be added twice.
fn close(edit tx: Tx, shipments: sql.Writable<Shipments, sql.Everyone>, id: Int) -> Shipment {
  error.found(tx.execute_one<Shipment>("delete from {shipments} where id = {id} returning *"))
}
