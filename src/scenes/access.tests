// What one holder can see and change of another's.
import json
import keys { KeyChecks }
import server/access_test { Customer }
import server/scenarios { anonymous }
import server/two_worlds
import /src/main { server_keys, with_server }
import ./helpers/plan_replies { make_plan }
import ./helpers/setups { enter_catalog, stocked_holders }
import ./helpers/steps { add_holder, count, enter, install, planner, schedule, shipment }

with scenarios
with Keys, KeyChecks = server_keys()

// Both holders share one catalog, and each gets a region and sites of their own.
fn set_up_holder(name: Str) -> Customer {
  enter_catalog()
  enter("/regions/{name}", `{"transfer_days":1}`)
  (holder, _) = (add_holder(name, name, "contractor"), add_holder("{name}-depot", name))
  enter("/parts/C1", `{"kind":"cable","model":"old","price":8}`)
  enter("/parts/X1", `{"kind":"other","model":"old","price":3}`)
  colleague = json.object().put("name", "{name}-planner").put("role", "planner").finish()
  expect planner().post("/accounts", colleague).status() == 201

  codes = ["a", "b", "c", "d", "e", "f", "g"].map(letter => "{name}-{letter}")
  expect schedule(codes.map(code => (code[..], name, "2027-04-20"))).status() == 204
  expect planner().delete("/sites/{codes[4]}").status() == 204
  count(holder, "R1", 9)
  count(holder, "B1", 20)
  for code in codes[..3] { expect install(holder, code).status() == 201 }
  expect holder.delete("/sites/{codes[2]}/installation").status() == 204

  count(holder, "R2", 9)
  count(holder, "B2", 20)
  new_set = `{"model":"new","pieces":[{"part":"R2","quantity":1},{"part":"B2","quantity":2}]}`
  expect install(holder, codes[5], new_set).status() == 201

  orders = List.filled_by(2, _ => planner().post("/orders", shipment(name, "B1", 2)).int_at("id"))
  expect holder.post("/shipments/{orders[0]}/arrival", "").status() == 204
  for _ in 0..2 {
    expect holder.post("/transfers", shipment("{name}-depot", "R1", 1)).status() == 201
  }

  _ = make_plan()

  Customer {
    people: [holder],
    staff: [planner()],
    staff_only: ["/parts/*", "/plans/*", "/orders", "DELETE /sites/:code"],
    refused: [
      (
        holder,
        "POST PUT DELETE /* except /stock/* /transfers /shipments/* /sites/:code/installation",
      ),
    ],
  }
}

// This finds each route by itself, and fails if one holder can see or change another's records, or
// write what only planners may.
test "each route keeps holders apart" {
  set_time_limit(5m)
  access_test.run(with_server, set_up_holder, [
    :shared("/regions/*"),
    :shared("/accounts/*"),
    :shared("/site-types/*"),
    :shared("/substitutions/*"),
    :shared("GET /sites"),
    :shared_input("POST /transfers", "receiver"),
  ])
}

// The rival is in the crew's region, and a holder's limit is where a refusal could tell.
test "nothing that another holder is sent depends on what the crew holds" {
  set_time_limit(5m)
  two_worlds.run(with_server, worlds => {
    clients = stocked_holders()
    (crew, rival) = (clients["crew"], clients["rival"])
    _ = worlds.secretly_either(
      owner: crew,
      outsiders: [rival, clients["depot"], anonymous()],
      () => crew.put("/stock/R1", `{"quantity":1000000}`),
      () => crew.put("/stock/R1", `{"quantity":0}`),
    )

    id = rival.post("/transfers", shipment("crew", "R1", 1)).int_at("id")
    expect rival.delete("/shipments/{id}").status() == 204
    expect rival.post("/transfers", shipment("crew", "R1", 5)).status() == 409
    expect install(rival, "S1").status() == 201
  })
}
