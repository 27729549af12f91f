// How much one rollout may hold.
import keys { KeyChecks }
import sql { Sql }
import tasks
import server/scenarios { Reply, TestClient }
import /src/main { server_keys, with_rows, with_server }
import /src/quotas
import ./helpers/setups { depot_and_crew, rooftop, stocked_holders, three_radios_and_four_brackets }
import ./helpers/steps { count, enter, planner, post_planner, shipment }

with scenarios
with Keys, KeyChecks = server_keys()

test "a region over the quota is refused, but one that's there can still be changed" {
  with_server(() => {
    for number in 0..100 { enter("/regions/r{number}", `{"transfer_days":3}`) }
    expect planner().put("/regions/extra", `{"transfer_days":3}`).status() == 409
    enter("/regions/r0", `{"transfer_days":4}`)
    expect planner().get("/regions").int_at("size") == 100
  })
}

// The reply refuses one more, and the list at `path` still has just `most`.
fn expect_full(reply: Reply, path: Str, most: Int) {
  expect reply.status() == 409 and reply.text_at("code") == "over_quota"
  expect planner().get(path).int_at("size") == most
}

const cable: Str = `{"kind":"cable","model":"old","price":8}`

test "a part over the quota is refused, but one that's there can still be put" {
  with_server(() => {
    _ = three_radios_and_four_brackets("")
    for number in 4..100 { enter("/parts/C{number}", cable) }
    expect_full(planner().put("/parts/extra", cable), "/parts", 100)
    enter("/parts/C4", cable)
  })
}

test "a type of site over the quota is refused, but one that's there can still be put" {
  with_server(() => {
    _ = three_radios_and_four_brackets("")
    for number in 1..100 { enter("/site-types/T{number}", rooftop) }
    expect_full(planner().put("/site-types/extra", rooftop), "/site-types", 100)
    enter("/site-types/rooftop", rooftop)
  })
}

test "a substitution over the quota is refused, but one that's there can still be put" {
  set_time_limit(120s)
  with_server(() => {
    _ = three_radios_and_four_brackets("")
    for number in 0..30 { enter("/parts/C{number}", cable) }
    for stand_in in 0..10 {
      for replaced in 10..30 { enter("/substitutions/C{stand_in}/for/C{replaced}", "") }
    }

    expect_full(planner().put("/substitutions/B2/for/B1", ""), "/substitutions", 200)
    enter("/substitutions/C0/for/C10", "")
  })
}

test "an account over the quota is refused, and one that's there still has its name taken" {
  set_time_limit(120s)
  with_server(() => {
    _ = three_radios_and_four_brackets("")
    for number in 2..500 { expect post_planner("P{number}").status() == 201 }
    expect_full(post_planner("extra"), "/accounts", 500)

    again = post_planner("depot")
    expect again.status() == 409 and again.text_at("code") == "name_taken"
  })
}

test "a warehouse that sends a thousand transfers doesn't stop anyone else's shipment" {
  set_time_limit(120s)
  with_server(() => {
    (depot, crew) = depot_and_crew()
    count(depot, "B1", 1000)
    for _ in 0..1000 {
      expect depot.post("/transfers", shipment("crew", "B1", 1)).status() == 201
    }

    count(crew, "R1", 1)
    expect crew.post("/transfers", shipment("depot", "R1", 1)).status() == 201
    expect planner().post("/orders", shipment("crew", "B1", 2)).status() == 201
  })
}

// Sends single brackets until one is refused, and returns how many weren't.
fn ship_until_refused(sender: Str, client: TestClient) -> Int {
  path = if sender == "admin" { "/orders" } else { "/transfers" }
  if sender != "admin" { count(client, "B1", 1_000_000) }

  var sent = 0
  while client.post(path, shipment("rival", "B1", 1)).status() == 201 { sent += 1 }
  sent
}

test "senders who take all that they can leave room for the next, and stay within the quota" {
  set_time_limit(5m)
  with_server(() => {
    clients = stocked_holders()
    senders = each(["admin", "depot", "crew"], ["depot", "crew", "admin"])
    sent = senders.map(sender => ship_until_refused(sender, clients[sender]))
    expect sent[0] >= 1000 and sent.all(total => total >= 100)
    expect sent.sum() <= quotas.shipments
  })
}

test "of the plans that are made at once, only one gets the last of the room" {
  saved: Sql = """
    insert into plan (made_by, total_cost, plan) select 'admin', 0, 'null' from generate_series(1, 199)
    """
  with_rows([saved], () => {
    expect tasks.map_index(3, _ => planner().post("/plans", "").status()).sorted()
      == [201, 409, 409]
    expect planner().get("/plans").int_at("size") == 200
  })
}
