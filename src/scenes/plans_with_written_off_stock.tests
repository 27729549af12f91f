// Plans where old stock has no stranded value.
import keys { KeyChecks }
import server/scenarios { TestClient }
import /src/main { server_keys, with_server }
import ./helpers/plan_replies { listed, make_plan, orders_in, outline, transfers_in }
import ./helpers/setups { three_radios_and_four_brackets, value_radios_at }
import ./helpers/steps { add_holder, count, enter, put_bracket }

with scenarios
with Keys, KeyChecks = server_keys()

// README.md's example, where R1 and B1 have no stranded value. Returns the depot.
fn with_stock_written_off() -> TestClient {
  depot = three_radios_and_four_brackets(`,"stranded_value":0`)
  value_radios_at(0)
  depot
}

test "written-off stock that's in complete sets is used" {
  with_server(() => {
    depot = with_stock_written_off()
    made = make_plan()
    expect outline(made) == "2040-04-03, total 0.00, no purchase"
    expect listed(made, "leftovers", ["part", "quantity"]) == ["R1 1"]

    count(depot, "B1", 6)
    again = make_plan()
    expect outline(again) == "2040-04-04, total 0.00, no purchase"
    expect again.json_at("plan.leftovers") == "[]"
  })
}

test "written-off stock isn't worth a transfer, even one that's free" {
  with_server(() => {
    depot = with_stock_written_off()
    if each(false, true) {
      enter("/parts/R1", `{"kind":"radio","model":"old","price":900,"stranded_value":0}`)
    }

    enter("/regions/central", `{"transfer_days":3}`)
    warehouse = add_holder("warehouse", "central")
    for (part, quantity) in [("R1", 3), ("B1", 4)] {
      count(depot, part, 0)
      count(warehouse, part, quantity)
    }

    made = make_plan()
    expect outline(made) == "2040-04-01, total 0.00, no purchase" and transfers_in(made) == []
  })
}

test "written-off stock isn't worth a free purchase, until it's given a value" {
  with_server(() => {
    _ = with_stock_written_off()
    expect put_bracket("B1", `,"stranded_value":0`, price: 0).status() == 204
    expect outline(make_plan()) == "2040-04-03, total 0.00, no purchase"

    value_radios_at(1)
    made = make_plan()
    expect outline(made) == "2040-04-04, total 0.00, 0.00 saves 1.00"
    expect orders_in(made) == ["north B1 2 0"]
  })
}
