// Making a plan, carrying it out and keeping it.
import json
import keys { KeyChecks }
import tasks
import server/scenarios { TestClient, day, kill, start, wait }
import /src/main { server_keys, with_server }
import /src/planning/advice
import /src/planning/report
import /src/planning/rollout { Rollout }
import /src/planning/samples
import ./helpers/entering
import ./helpers/plan_replies { listed, make_plan, orders_in, outline, refusal_of_plan }
import ./helpers/setups { crew_with_sites, depot_and_crew, rooftop, three_radios_and_four_brackets }
import ./helpers/steps { count, enter, install, planner, schedule, shipment, stock_seen_by }

with scenarios
with Keys, KeyChecks = server_keys()

// The south has four sites to do and a radio. The north has two more radios, and there are brackets
// for only two sites.
fn stranded_radios() -> (TestClient, TestClient) {
  (depot, crew) = depot_and_crew()
  expect schedule([
    ("S1", "south", "2027-04-20"),
    ("S2", "south", "2027-04-21"),
    ("S3", "south", "2027-04-22"),
    ("S4", "south", "2027-04-23"),
  ]).status() == 204
  count(depot, "R1", 2)
  count(depot, "R2", 50)
  count(crew, "R1", 1)
  count(crew, "B1", 4)
  (depot, crew)
}

test "a plan recommends a date, a transfer and a final purchase" {
  with_server(() => {
    _ = stranded_radios()
    made = make_plan()
    expect made.text_at("plan.search") == "exhaustive"
    expect made.text_at("plan.changeovers.0.new_from") == "2027-04-23"
    expect made.json_at("plan.transfers")
      == `[{"part":"R1","quantity":2,"holder":"depot","to_region":"south","send_by":"2027-04-18","cost":50.00}]`
    expect made.json_at("plan.final_purchase")
      == `{"cost":80.00,"saves":875.00,"orders":[{"part":"B1","quantity":2,"spare":0,"region":"south","order_by":"2027-03-31","cost":80.00}]}`
    expect made.json_at("plan.balances")
      == `[{"part":"B1","stock":4,"purchased":2,"used":6,"leftover":0},{"part":"R1","stock":3,"purchased":0,"used":3,"leftover":0}]`

    path = "/plans/{made.int_at("id")}/sites"
    first = planner().get("{path}?limit=2")
    rest = planner().get("{path}?after={first.text_at("next")}")
    expect rest.json_at("items.0.pieces")
      == `[{"part":"B1","quantity":2,"source":"final_purchase"},{"part":"R1","quantity":1,"source":"stock","holder":"depot"}]`
    expect rest.text_at("items.1.model") == "new"
    expect planner().get("{path}?region=north").int_at("items.size") == 0
  })
}

test "a plan that's being carried out isn't recommended twice, and ends with nothing left" {
  with_server(() => {
    (depot, crew) = stranded_radios()
    order = planner().post("/orders", shipment("crew", "B1", 2, "2027-04-14")).int_at("id")
    transfer = depot.post("/transfers", shipment("crew", "R1", 2)).int_at("id")
    expect install(crew, "S1").status() == 201

    again = make_plan()
    expect again.json_at("plan.final_purchase") == "null"
      and again.json_at("plan.transfers") == "[]"
    expect again.text_at("plan.changeovers.0.new_from") == "2027-04-23"
    expect again.int_at("plan.changeovers.0.old_sites") == 2

    for id in [order, transfer] {
      expect crew.post("/shipments/{id}/arrival", "").status() == 204
    }

    for site in ["S2", "S3"] { expect install(crew, site).status() == 201 }
    expect stock_seen_by(planner()) == "depot:R2=50"
  })
}

test "after the last order day a new plan strands a radio, and the saved one is unchanged" {
  with_server(() => {
    _ = stranded_radios()
    before = make_plan()
    kill()
    wait(day * 31)
    start([])

    after = make_plan()
    expect after.json_at("plan.final_purchase") == "null"
    expect after.json_at("plan.leftovers")
      == `[{"part":"R1","quantity":1,"region":"north","holder":"depot","value":900.00}]`
    expect planner().get("/plans/{before.int_at("id")}").body == before.body
    expect planner().get("/plans").json_at("0.total_cost") == "925.00"
  })
}

test "a region that stays on the old model to the end has no changeover date" {
  with_server(() => {
    _ = stranded_radios()
    expect planner().delete("/sites/S4").status() == 204
    expect make_plan().json_at("plan.changeovers.0.new_from") == "null"
  })
}

test "a plan doesn't use a stand-in through a third part" {
  with_server(() => {
    depot = three_radios_and_four_brackets("")
    enter("/parts/B0", `{"kind":"bracket","model":"old","price":30}`)
    enter("/parts/BX", `{"kind":"bracket","model":"old","price":20}`)
    enter("/substitutions/B0/for/B1", "")
    enter("/substitutions/BX/for/B0", "")
    count(depot, "BX", 2)
    made = make_plan()
    expect outline(made) == "2040-04-04, total 120.00, 80.00 saves 900.00"
    expect orders_in(made) == ["north B1 2 0"]
    expect listed(made, "leftovers", ["part", "quantity"]) == ["BX 2"]

    enter("/substitutions/BX/for/B1", "")
    expect outline(make_plan()) == "2040-04-04, total 0.00, no purchase"
  })
}

test "cables and other parts are planned and installed like the rest" {
  with_server(() => {
    crew = crew_with_sites()
    enter("/parts/C1", `{"kind":"cable","model":"old","price":8,"last_order_day":"2027-03-31"}`)
    enter("/parts/X1", `{"kind":"other","model":"old","price":3}`)
    enter("/parts/X2", `{"kind":"other","model":"new","price":4}`)
    extras = `"old_set":[{"part":"C1","quantity":1},{"part":"X1","quantity":2},`
    enter("/site-types/rooftop", rooftop.replace(`"old_set":[`, extras))
    enter("/substitutions/X2/for/X1", "")
    expect planner().put("/substitutions/X2/for/C1", "").text_at("code") == "different_kinds"
    count(crew, "X1", 1)

    expect make_plan().json_at("plan.costs")
      == `{"leftovers":0.00,"transfers":0.00,"stand_ins":12.00,"purchase":56.00,"total":68.00}`

    count(crew, "C1", 1)
    expect install(crew, "S1").text_at("field") == "X1"
    count(crew, "X1", 2)
    expect install(crew, "S1").status() == 201
    expect stock_seen_by(crew) == "crew:B1=1 crew:R1=1"
  })
}

test "a plan that's made while stock moves counts every piece once" {
  with_server(() => {
    (depot, crew) = stranded_radios()
    _ = tasks.map_index(5, i => {
      if i < 2 {
        id = depot.post("/transfers", shipment("crew", "R1", 1)).int_at("id")
        expect crew.post("/shipments/{id}/arrival", "").status() == 204
      } else {
        expect make_plan().int_at("plan.balances.1.stock") == 3
      }

      i
    })
  })
}

test "an empty rollout has an empty plan, which can be deleted" {
  with_server(() => {
    made = make_plan()
    expect made.json_at("plan.costs.total") == "0.00" and made.json_at("plan.changeovers") == "[]"

    path = "/plans/{made.int_at("id")}"
    expect planner().delete(path).status() == 204
    expect planner().get(path).status() == 404 and planner().get("{path}/sites").status() == 404
  })
}

// ## What's overdue

test "an overdue site counts as due today, and can force its whole region to change over" {
  with_server(() => {
    count(three_radios_and_four_brackets(""), "B1", 0)
    made = make_plan()
    expect outline(made) == "2040-04-04, total 240.00, 240.00 saves 2700.00"
    expect orders_in(made) == ["north B1 6 0"]

    expect schedule([("N1", "north", "2020-01-01")]).status() == 204
    forced = make_plan()
    expect outline(forced) == "2027-03-01, total 2700.00, no purchase"
    expect forced.json_at("plan.changeovers.0.nearby_dates") == "[]"
  })
}

test "an overdue order counts as stock until it's canceled" {
  with_server(() => {
    _ = three_radios_and_four_brackets("")
    order = planner().post("/orders", shipment("depot", "B1", 2, "2020-01-01")).int_at("id")
    made = make_plan()
    expect outline(made) == "2040-04-04, total 0.00, no purchase"
    expect listed(made, "balances", ["part", "stock"]) == ["B1 6", "R1 3"]

    expect planner().delete("/shipments/{order}").status() == 204
    again = make_plan()
    expect outline(again) == "2040-04-04, total 80.00, 80.00 saves 900.00"
    expect orders_in(again) == ["north B1 2 0"]
  })
}

// ## Regions that have switched

test "a region that has switched gets no more old sets" {
  with_server(() => {
    _ = stranded_radios()
    enter("/regions/south", `{"transfer_days":3,"has_switched":true}`)
    expect make_plan().int_at("plan.changeovers.0.old_sites") == 0
  })
}

test "a region that's put without has_switched stays switched, and gets no old sets" {
  with_server(() => {
    _ = three_radios_and_four_brackets("")
    enter("/regions/north", `{"transfer_days":3,"has_switched":true}`)
    enter("/regions/north", `{"transfer_days":3,"earliest_changeover":"2040-04-03"}`)
    expect planner().get("/regions").json_at("0")
      == `{"code":"north","transfer_days":3,"has_switched":true,"earliest_changeover":"2040-04-03"}`
    expect outline(make_plan()) == "2040-04-01, total 2860.00, no purchase"

    enter("/regions/north", `{"transfer_days":3,"has_switched":false}`)
    expect outline(make_plan()) == "2040-04-04, total 80.00, 80.00 saves 900.00"

    enter("/regions/west", `{"transfer_days":3}`)
    expect planner().get("/regions").json_at("2.has_switched") == "false"
  })
}

test "only a planner marks a region as switched, and that doesn't stop an old installation" {
  with_server(() => {
    depot = three_radios_and_four_brackets("")
    count(depot, "R2", 1)
    count(depot, "B2", 2)
    expect install(depot, "N1", `{"model":"new"}`).status() == 201
    expect planner().get("/regions").json_at("0.has_switched") == "false"
    made = make_plan()
    expect outline(made) == "null, total 80.00, 80.00 saves 900.00"
    expect orders_in(made) == ["north B1 2 0"]

    enter("/regions/north", `{"transfer_days":3,"has_switched":true}`)
    expect install(depot, "N2").status() == 201
    expect outline(make_plan()) == "2040-04-03, total 1880.00, no purchase"
  })
}

// ## Through the database

test "a rollout that's been through the database gets the plan that it would have got" (seed: u64) {
  set_time_limit(120s)
  plain = samples.generated(seed, region_count: 3, site_count: 10, day_count: 6)
  generated = if each(false, true) {
    samples.generated_with_terms(seed, region_count: 3, site_count: 10)
  } else {
    plain
  }

  compare_with_server(samples.scattered(seed, generated))
}

test "earliest changeovers that have been through the database get the same plan, or refusal" (
  seed: u64,
) {
  set_time_limit(120s)
  generated = samples.generated_with_earliest_dates(seed, region_count: 3, site_count: 10)
  compare_with_server(samples.scattered(seed, generated))
}

fn compare_with_server(generated: Rollout) {
  world = entering.in_order(generated)
  with_server(() => {
    entering.enter(world)
    advised = advice.advise(world) catch _ {
      _ = refusal_of_plan()
      return
    }

    sets = advised.chosen.proposed.assignments.map(each => report.site_set(world, each))
    path = "/plans/{make_plan().int_at("id")}"
    expect planner().get(path).json_at("plan") == json.encode(report.plan(world, advised))
    expect planner().get("{path}/sites").json_at("items")
      == json.encode(sets.sorted_by(set => set.site[..]))
    expect planner().get("/plans").json_at("0.total_cost")
      == "{advised.chosen.accounts.costs.total}"
  })
}

test "the earliest and latest dates are saved, and can be planned" {
  with_server(() => {
    _ = stranded_radios()
    expect schedule([("S1", "south", "0000-12-31")]).status() == 400  // Postgres has no year 0.

    date = each("0001-01-01", "9999-12-31")
    expect schedule([("S1", "south", date)]).status() == 204
    expect planner().post("/orders", shipment("crew", "R1", 1, date)).status() == 201
    enter(
      "/parts/B1",
      `{"kind":"bracket","model":"old","price":40,"last_order_day":"DATE"}`.replace("DATE", date),
    )

    expect planner().get("/sites").text_at("items.0.planned_on") == date
    expect planner().get("/shipments").text_at("items.0.due_on") == date
    expect planner().get("/parts").text_at("0.last_order_day") == date
    expect make_plan().int_at("plan.balances.1.stock") == 4
  })
}
