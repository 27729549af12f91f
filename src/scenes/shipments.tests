// Counting stock, and sending it from one holder to another.
import keys { KeyChecks }
import tasks
import server/scenarios
import /src/main { server_keys, with_server }
import ./helpers/setups { depot_and_crew, enter_catalog }
import ./helpers/steps { add_holder, count, planner, shipment, stock_seen_by }

with scenarios
with Keys, KeyChecks = server_keys()

// ## Stock

test "a holder counts and sees only their own stock, and a planner sees everyone's" {
  with_server(() => {
    enter_catalog()
    (depot, crew) = (add_holder("depot", "north"), add_holder("crew", "north", "contractor"))
    count(depot, "R1", 9)
    count(depot, "R1", 4)
    count(crew, "R1", 1)
    expect stock_seen_by(depot) == "depot:R1=4"
    expect stock_seen_by(planner()) == "crew:R1=1 depot:R1=4"

    expect depot.put("/stock/R1", `{"quantity":-1}`).status() == 400
    expect depot.put("/stock/R9", `{"quantity":1}`).text_at("code") == "unknown_part"
    expect planner().put("/stock/R1", `{"quantity":1}`).status() == 403
    expect depot.get("/parts").status() == 403
  })
}

// ## Shipments

test "a transfer leaves at once, and arrives when its receiver says so" {
  with_server(() => {
    (depot, crew) = depot_and_crew()
    count(depot, "R1", 5)
    expect depot.post("/transfers", shipment("crew", "R1", 6)).text_at("code") == "not_enough_stock"
    expect depot.post("/transfers", shipment("admin", "R1", 1)).text_at("code") == "unknown_holder"
    expect depot.post("/transfers", shipment("crew", "R1", -1)).status() == 400
    expect depot.post("/transfers", shipment("depot", "R1", 1)).status() == 400

    id = depot.post("/transfers", shipment("crew", "R1", 2)).int_at("id")
    expect stock_seen_by(planner()) == "depot:R1=3"
    expect crew.get("/shipments").int_at("items.size") == 1
    expect add_holder("other", "south").get("/shipments").int_at("items.size") == 0
    expect depot.post("/shipments/{id}/arrival", "").status() == 404
    expect crew.delete("/shipments/{id}").status() == 404

    expect crew.post("/shipments/{id}/arrival", "").status() == 204
    expect crew.post("/shipments/{id}/arrival", "").status() == 404
    expect stock_seen_by(planner()) == "crew:R1=2 depot:R1=3"
  })
}

test "a canceled transfer goes back to its sender, and a canceled order goes nowhere" {
  with_server(() => {
    (depot, _) = depot_and_crew()
    count(depot, "R1", 5)
    for canceler in [depot, planner()] {
      id = depot.post("/transfers", shipment("crew", "R1", 2)).int_at("id")
      expect canceler.delete("/shipments/{id}").status() == 204
    }

    order = planner().post("/orders", shipment("depot", "B1", 10)).int_at("id")
    expect depot.delete("/shipments/{order}").status() == 404
    expect planner().delete("/shipments/{order}").status() == 204
    expect stock_seen_by(planner()) == "depot:R1=5"
  })
}

test "a shipment that its receiver has no room for stays on its way" {
  with_server(() => {
    (depot, _) = depot_and_crew()
    count(depot, "B1", 1_000_000)
    order = planner().post("/orders", shipment("depot", "B1", 1)).int_at("id")
    expect depot.post("/shipments/{order}/arrival", "").text_at("code") == "over_quota"
    expect depot.get("/shipments").int_at("items.size") == 1
  })
}

test "transfers that are sent at once can't overdraw the stock" {
  with_server(() => {
    (depot, _) = depot_and_crew()
    count(depot, "R1", 5)
    statuses = tasks.map_index(4, _ => depot.post("/transfers", shipment("crew", "R1", 2)).status())
    expect statuses.sorted() == [201, 201, 409, 409]
    expect stock_seen_by(depot) == "depot:R1=1"
  })
}

test "a shipment that arrives as it's canceled ends up in one place" {
  with_server(() => {
    (depot, crew) = depot_and_crew()
    count(depot, "R1", 2)
    id = depot.post("/transfers", shipment("crew", "R1", 2)).int_at("id")
    statuses = tasks.map_index(2, i => {
      if i == 0 {
        crew.post("/shipments/{id}/arrival", "").status()
      } else {
        depot.delete("/shipments/{id}").status()
      }
    })

    expect statuses.sorted() == [204, 404]
    expect stock_seen_by(planner()) == if statuses[0] == 204 { "crew:R1=2" } else { "depot:R1=2" }
  })
}

test "a retry doesn't send a transfer twice, even if a reply is lost" {
  with_server(() => {
    (depot, _) = depot_and_crew()
    count(depot, "R1", 5)
    retrying = depot.with_header("idempotency-key", "k")
    _ = simulate(only: [:lost_reply], () => retrying.post("/transfers", shipment("crew", "R1", 2)))
    expect retrying.post("/transfers", shipment("crew", "R1", 2)).status() == 201
    expect stock_seen_by(depot) == "depot:R1=3"
  })
}
