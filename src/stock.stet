// The routes for what each warehouse and contractor holds.
import error
import json { Json }
import sql { Row }
import server/db { Page, Tx }
import server/http { MaybeStaff }
import server/owned
import server/verbs { Verbs }
import ./access { Holder, Stock }
import ./parts
import ./units { Code, Quantity }

pub fn add_routes(edit router: http.Router<Text>) {
  router.read("GET /stock", list_stock)
  router.change("PUT /stock/:part", record_count)
}

data Holding is Json, Row { holder: Code, part: Code, quantity: Quantity }

fn list_stock(caller: MaybeStaff<Text>, paging: owned.Wanted<500>) -> Page<Holding> {
  db.page<Holding>(
    access.visible_stock(caller).where("quantity > 0"),
    "holder, part",
    paging.page(),
  )
}

data Count is Json { quantity: Quantity }

fn record_count(holder: Holder, edit tx: Tx, part: Code, count: Count) {
  parts.check_exists(edit tx, part)
  set_quantity(edit tx, access.own_stock(holder), part, count.quantity)
}

// Adds pieces, or takes them away if `change` is negative.
pub fn adjust(edit tx: Tx, stock: sql.Writable<Stock>, part: Code, change: Int) {
  held = tx.one<Quantity>("select quantity from {stock} where part = {part}") else 0
  if held + change < 0 {
    fail error.with_field(
      error.conflict("Only {held} are in stock.", code: "not_enough_stock"),
      part,
    )
  }

  quantity = Quantity.of(held + change)
    else fail error.conflict("That's more of one part than a holder can have.", code: "over_quota")
  set_quantity(edit tx, stock, part, quantity)
}

fn set_quantity(edit tx: Tx, stock: sql.Writable<Stock>, part: Code, quantity: Quantity) {
  tx.execute("""
    insert into {stock} (part, quantity) values ({part}, {quantity})
    on conflict (holder, part) do update set quantity = excluded.quantity
    """)
}
