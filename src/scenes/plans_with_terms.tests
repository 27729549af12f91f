// Plans that keep to the supplier's pack sizes and minimum orders.
import keys { KeyChecks }
import server/scenarios
import /src/main { server_keys, with_server }
import ./helpers/plan_replies { listed, make_plan, orders_in, outline }
import ./helpers/setups { rooftop, three_radios_and_four_brackets, value_radios_at }
import ./helpers/steps { add_holder, count, enter, planner, put_bracket, schedule, shipment }

with scenarios
with Keys, KeyChecks = server_keys()

test "an order is whole packs, and once it's recorded its spare pieces are a holder's" {
  with_server(() => {
    _ = three_radios_and_four_brackets(`,"pack_size":5`)
    made = make_plan()
    expect outline(made) == "2040-04-04, total 320.00, 200.00 saves 780.00"
    expect orders_in(made) == ["north B1 5 3"]
    expect made.json_at("plan.balances.0")
      == `{"part":"B1","stock":4,"purchased":5,"used":6,"leftover":3}`
    expect made.json_at("plan.leftovers")
      == `[{"part":"B1","quantity":3,"region":"north","holder":null,"value":120.00}]`
    expect listed(made, "changeovers.0.nearby_dates", ["new_from", "total_cost"])
      == ["2040-04-01 2860.00", "2040-04-02 1880.00", "2040-04-03 900.00"]

    expect planner().post("/orders", shipment("depot", "B1", 5, "2040-03-01")).status() == 201
    again = make_plan()
    expect outline(again) == "2040-04-04, total 120.00, no purchase"
    expect again.json_at("plan.leftovers")
      == `[{"part":"B1","quantity":3,"region":"north","holder":"depot","value":120.00}]`
    expect planner().post("/orders", shipment("depot", "B1", 3, "2040-03-01")).status() == 201
  })
}

test "a pack isn't bought if it saves only what it costs, counting its spare pieces" {
  with_server(() => {
    _ = three_radios_and_four_brackets(`,"pack_size":12`)
    made = make_plan()
    expect outline(made) == "2040-04-04, total 880.00, 480.00 saves 500.00"
    expect orders_in(made) == ["north B1 12 10"]

    value_radios_at(880)
    expect outline(make_plan()) == "2040-04-03, total 880.00, no purchase"
  })
}

test "a minimum is reached in whole packs, or the part is skipped" {
  with_server(() => {
    _ = three_radios_and_four_brackets(`,"pack_size":4,"minimum_order":5`)
    made = make_plan()
    expect outline(made) == "2040-04-04, total 560.00, 320.00 saves 660.00"
    expect orders_in(made) == ["north B1 8 6"]

    expect put_bracket("B1", `,"pack_size":1,"minimum_order":13`).status() == 204
    skipped = make_plan()
    expect outline(skipped) == "2040-04-03, total 900.00, no purchase"
    expect listed(skipped, "changeovers.0.nearby_dates", ["new_from", "total_cost"])
      == ["2040-04-01 2860.00", "2040-04-02 1880.00", "2040-04-04 960.00"]
  })
}

test "an order is rounded down where that costs less than rounding up" {
  with_server(() => {
    count(three_radios_and_four_brackets(`,"pack_size":4`), "B1", 0)
    value_radios_at(150)
    made = make_plan()
    expect outline(made) == "2040-04-03, total 310.00, 160.00 saves 300.00"
    expect orders_in(made) == ["north B1 4 0"]
    expect listed(made, "leftovers", ["part", "quantity"]) == ["R1 1"]
  })
}

test "regions reach a minimum together, but share a pack only by sending stock" {
  with_server(() => {
    _ = three_radios_and_four_brackets(`,"transfer_cost":5,"minimum_order":4`)
    count(add_holder("yard", "south"), "R1", 1)
    expect schedule([("S1", "south", "2040-04-01")]).status() == 204
    together = make_plan()
    expect outline(together) == "2040-04-04 null, total 160.00, 160.00 saves 1800.00"
    expect orders_in(together) == ["north B1 2 0", "south B1 2 0"]
    expect together.json_at("plan.transfers") == "[]"

    expect put_bracket("B1", `,"transfer_cost":5,"pack_size":4`).status() == 204
    alone = make_plan()
    expect outline(alone) == "2040-04-04 null, total 170.00, 160.00 saves 1790.00"
    expect orders_in(alone) == ["north B1 4 0"]
    expect listed(alone, "transfers", ["holder", "part", "quantity", "to_region"])
      == ["depot B1 2 south"]
  })
}

test "the rest of a pack stands in for a part that would need a pack of its own" {
  with_server(() => {
    depot = three_radios_and_four_brackets(`,"pack_size":4`)
    count(depot, "R1", 2)
    count(depot, "B1", 0)
    expect put_bracket("BH", `,"pack_size":4`, price: 50).status() == 204
    enter("/substitutions/BH/for/B1", "")
    enter("/site-types/mast", rooftop.replace("B1", "BH"))
    mast = `{"sites":[{"code":"N1","region":"north","site_type":"mast","planned_on":"2040-04-01"}]}`
    expect planner().post("/sites", mast).status() == 204

    made = make_plan()
    expect outline(made) == "2040-04-03, total 200.00, 200.00 saves 1800.00"
    expect orders_in(made) == ["north BH 4 0"]
    expect planner().get("/plans/{made.int_at("id")}/sites").json_at("items.1.pieces.0")
      == `{"part":"BH","quantity":2,"in_place_of":"B1","source":"final_purchase"}`
  })
}

test "a recorded order doesn't count toward a minimum" {
  with_server(() => {
    count(three_radios_and_four_brackets(`,"minimum_order":4`), "B1", 2)
    made = make_plan()
    expect outline(made) == "2040-04-04, total 160.00, 160.00 saves 1800.00"
    expect orders_in(made) == ["north B1 4 0"]

    expect planner().post("/orders", shipment("depot", "B1", 2, "2040-03-01")).status() == 201
    again = make_plan()
    expect outline(again) == "2040-04-04, total 240.00, 160.00 saves 820.00"
    expect orders_in(again) == ["north B1 4 2"]
  })
}
