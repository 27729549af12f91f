// These tests run the real server beside an empty database, on a simulated network and clock. The
// clock starts on 2027-03-01.
import json
import keys { FakeKeys, KeyChecks }
import sql { Sql }
import tasks
import server/db { Schema }
import server/scenarios { TestClient, day, kill, start, wait }
import server/test_db
import ./planning/advice
import ./planning/report
import ./planning/rollout { Rollout }
import ./planning/samples
import ./scenes/helpers/entering
import ./scenes/helpers/plan_replies {
  listed, make_plan, orders_in, outline, refusal_of_plan, transfers_in,
}
import ./scenes/helpers/setups {
  crew_with_sites, depot_and_crew, enter_catalog, rooftop, three_radios_and_four_brackets,
  value_radios_at,
}
import ./scenes/helpers/steps {
  add_holder, admin_token, count, enter, install, planner, put_bracket, schedule, set_earliest,
  shipment, stock_seen_by,
}

with scenarios
with Keys, KeyChecks = server_keys()

// The test database accepts any client, so its password is empty.
pub fn server_keys() -> FakeKeys {
  FakeKeys.with_keys([("DATABASE_URL", "".bytes), ("ADMIN_TOKEN", admin_token.bytes)])
}

pub fn with_server(scene: fn()) { with_rows([], scene) }

pub fn with_rows(inserts: [Sql], scene: fn()) {
  test_db.run(main, database.Migrations.steps, inserts: inserts, scene)
}

// The server starts on a database that was given those rows just before the migration that added
// a column or a constraint.
pub fn with_rows_from_before(added: Str, inserts: [Sql], scene: fn()) {
  steps = database.Migrations.steps
  at = steps.find_where(
    step => step.statement().text_if_constant() is some(text) and text.contains(added)
  ) else panic("no migration adds {added}")
  test_db.run(main, steps[..at], inserts: inserts, scene)
}

// ## Plans

// The south has four sites to do and a radio. The north has two more radios, and there are brackets
// for only two sites.
fn stranded_radios() -> (TestClient, TestClient) {
  (depot, crew) = depot_and_crew()
  expect schedule([
    ("S1", "south", "2027-04-20"),
    ("S2", "south", "2027-04-21"),
    ("S3", "south", "2027-04-22"),
    ("S4", "south", "2027-04-23"),
  ]).status() == 204
  count(depot, "R1", 2)
  count(depot, "R2", 50)
  count(crew, "R1", 1)
  count(crew, "B1", 4)
  (depot, crew)
}

test "a plan recommends a date, a transfer and a final purchase" {
  with_server(() => {
    _ = stranded_radios()
    made = make_plan()
    expect made.text_at("plan.search") == "exhaustive"
    expect made.text_at("plan.changeovers.0.new_from") == "2027-04-23"
    expect made.json_at("plan.transfers")
      == `[{"part":"R1","quantity":2,"holder":"depot","to_region":"south","send_by":"2027-04-18","cost":50.00}]`
    expect made.json_at("plan.final_purchase")
      == `{"cost":80.00,"saves":875.00,"orders":[{"part":"B1","quantity":2,"spare":0,"region":"south","order_by":"2027-03-31","cost":80.00}]}`
    expect made.json_at("plan.balances")
      == `[{"part":"B1","stock":4,"purchased":2,"used":6,"leftover":0},{"part":"R1","stock":3,"purchased":0,"used":3,"leftover":0}]`

    path = "/plans/{made.int_at("id")}/sites"
    first = planner().get("{path}?limit=2")
    rest = planner().get("{path}?after={first.text_at("next")}")
    expect rest.json_at("items.0.pieces")
      == `[{"part":"B1","quantity":2,"source":"final_purchase"},{"part":"R1","quantity":1,"source":"stock","holder":"depot"}]`
    expect rest.text_at("items.1.model") == "new"
    expect planner().get("{path}?region=north").int_at("items.size") == 0
  })
}

test "a plan that's being carried out isn't recommended twice, and ends with nothing left" {
  with_server(() => {
    (depot, crew) = stranded_radios()
    order = planner().post("/orders", shipment("crew", "B1", 2, "2027-04-14")).int_at("id")
    transfer = depot.post("/transfers", shipment("crew", "R1", 2)).int_at("id")
    expect install(crew, "S1").status() == 201

    again = make_plan()
    expect again.json_at("plan.final_purchase") == "null"
      and again.json_at("plan.transfers") == "[]"
    expect again.text_at("plan.changeovers.0.new_from") == "2027-04-23"
    expect again.int_at("plan.changeovers.0.old_sites") == 2

    for id in [order, transfer] {
      expect crew.post("/shipments/{id}/arrival", "").status() == 204
    }

    for site in ["S2", "S3"] { expect install(crew, site).status() == 201 }
    expect stock_seen_by(planner()) == "depot:R2=50"
  })
}

test "after the last order day a new plan strands a radio, and the saved one is unchanged" {
  with_server(() => {
    _ = stranded_radios()
    before = make_plan()
    kill()
    wait(day * 31)
    start([])

    after = make_plan()
    expect after.json_at("plan.final_purchase") == "null"
    expect after.json_at("plan.leftovers")
      == `[{"part":"R1","quantity":1,"region":"north","holder":"depot","value":900.00}]`
    expect planner().get("/plans/{before.int_at("id")}").body == before.body
    expect planner().get("/plans").json_at("0.total_cost") == "925.00"
  })
}

test "a region that stays on the old model to the end has no changeover date" {
  with_server(() => {
    _ = stranded_radios()
    expect planner().delete("/sites/S4").status() == 204
    expect make_plan().json_at("plan.changeovers.0.new_from") == "null"
  })
}

test "a region that has switched gets no more old sets" {
  with_server(() => {
    _ = stranded_radios()
    enter("/regions/south", `{"transfer_days":3,"has_switched":true}`)
    expect make_plan().int_at("plan.changeovers.0.old_sites") == 0
  })
}

test "only a planner marks a region as switched, and that doesn't stop an old installation" {
  with_server(() => {
    depot = three_radios_and_four_brackets("")
    count(depot, "R2", 1)
    count(depot, "B2", 2)
    expect install(depot, "N1", `{"model":"new"}`).status() == 201
    expect planner().get("/regions").json_at("0.has_switched") == "false"
    made = make_plan()
    expect outline(made) == "null, total 80.00, 80.00 saves 900.00"
    expect orders_in(made) == ["north B1 2 0"]

    enter("/regions/north", `{"transfer_days":3,"has_switched":true}`)
    expect install(depot, "N2").status() == 201
    expect outline(make_plan()) == "2040-04-03, total 1880.00, no purchase"
  })
}

test "an overdue site counts as due today, and can force its whole region to change over" {
  with_server(() => {
    count(three_radios_and_four_brackets(""), "B1", 0)
    made = make_plan()
    expect outline(made) == "2040-04-04, total 240.00, 240.00 saves 2700.00"
    expect orders_in(made) == ["north B1 6 0"]

    expect schedule([("N1", "north", "2020-01-01")]).status() == 204
    forced = make_plan()
    expect outline(forced) == "2027-03-01, total 2700.00, no purchase"
    expect forced.json_at("plan.changeovers.0.nearby_dates") == "[]"
  })
}

test "an overdue order counts as stock until it's canceled" {
  with_server(() => {
    _ = three_radios_and_four_brackets("")
    order = planner().post("/orders", shipment("depot", "B1", 2, "2020-01-01")).int_at("id")
    made = make_plan()
    expect outline(made) == "2040-04-04, total 0.00, no purchase"
    expect listed(made, "balances", ["part", "stock"]) == ["B1 6", "R1 3"]

    expect planner().delete("/shipments/{order}").status() == 204
    again = make_plan()
    expect outline(again) == "2040-04-04, total 80.00, 80.00 saves 900.00"
    expect orders_in(again) == ["north B1 2 0"]
  })
}

test "a plan doesn't use a stand-in through a third part" {
  with_server(() => {
    depot = three_radios_and_four_brackets("")
    enter("/parts/B0", `{"kind":"bracket","model":"old","price":30}`)
    enter("/parts/BX", `{"kind":"bracket","model":"old","price":20}`)
    enter("/substitutions/B0/for/B1", "")
    enter("/substitutions/BX/for/B0", "")
    count(depot, "BX", 2)
    made = make_plan()
    expect outline(made) == "2040-04-04, total 120.00, 80.00 saves 900.00"
    expect orders_in(made) == ["north B1 2 0"]
    expect listed(made, "leftovers", ["part", "quantity"]) == ["BX 2"]

    enter("/substitutions/BX/for/B1", "")
    expect outline(make_plan()) == "2040-04-04, total 0.00, no purchase"
  })
}

test "cables and other parts are planned and installed like the rest" {
  with_server(() => {
    crew = crew_with_sites()
    enter("/parts/C1", `{"kind":"cable","model":"old","price":8,"last_order_day":"2027-03-31"}`)
    enter("/parts/X1", `{"kind":"other","model":"old","price":3}`)
    enter("/parts/X2", `{"kind":"other","model":"new","price":4}`)
    extras = `"old_set":[{"part":"C1","quantity":1},{"part":"X1","quantity":2},`
    enter("/site-types/rooftop", rooftop.replace(`"old_set":[`, extras))
    enter("/substitutions/X2/for/X1", "")
    expect planner().put("/substitutions/X2/for/C1", "").text_at("code") == "different_kinds"
    count(crew, "X1", 1)

    expect make_plan().json_at("plan.costs")
      == `{"leftovers":0.00,"transfers":0.00,"stand_ins":12.00,"purchase":56.00,"total":68.00}`

    count(crew, "C1", 1)
    expect install(crew, "S1").text_at("field") == "X1"
    count(crew, "X1", 2)
    expect install(crew, "S1").status() == 201
    expect stock_seen_by(crew) == "crew:B1=1 crew:R1=1"
  })
}

test "a plan that's made while stock moves counts every piece once" {
  with_server(() => {
    (depot, crew) = stranded_radios()
    _ = tasks.map_index(5, i => {
      if i < 2 {
        id = depot.post("/transfers", shipment("crew", "R1", 1)).int_at("id")
        expect crew.post("/shipments/{id}/arrival", "").status() == 204
      } else {
        expect make_plan().int_at("plan.balances.1.stock") == 3
      }

      i
    })
  })
}

test "a rollout that's been through the database gets the plan that it would have got" (seed: u64) {
  set_time_limit(120s)
  plain = samples.generated(seed, region_count: 3, site_count: 10, day_count: 6)
  generated = if each(false, true) {
    samples.under_terms(seed, region_count: 3, site_count: 10)
  } else {
    plain
  }

  compare_with_server(samples.scattered(seed, generated))
}

test "earliest changeovers that have been through the database get the same plan, or refusal" (
  seed: u64,
) {
  set_time_limit(120s)
  generated = samples.in_training(seed, region_count: 3, site_count: 10)
  compare_with_server(samples.scattered(seed, generated))
}

fn compare_with_server(generated: Rollout) {
  world = entering.in_order(generated)
  with_server(() => {
    entering.enter(world)
    advised = advice.advise(world) catch _ {
      _ = refusal_of_plan()
      return
    }

    sets = advised.chosen.proposed.assignments.map(each => report.site_set(world, each))
    path = "/plans/{make_plan().int_at("id")}"
    expect planner().get(path).json_at("plan") == json.encode(report.plan(world, advised))
    expect planner().get("{path}/sites").json_at("items")
      == json.encode(sets.sorted_by(set => set.site[..]))
    expect planner().get("/plans").json_at("0.total_cost")
      == "{advised.chosen.accounts.costs.total}"
  })
}

test "the earliest and latest dates are saved, and can be planned" {
  with_server(() => {
    _ = stranded_radios()
    expect schedule([("S1", "south", "0000-12-31")]).status() == 400  // Postgres has no year 0.

    date = each("0001-01-01", "9999-12-31")
    expect schedule([("S1", "south", date)]).status() == 204
    expect planner().post("/orders", shipment("crew", "R1", 1, date)).status() == 201
    enter(
      "/parts/B1",
      `{"kind":"bracket","model":"old","price":40,"last_order_day":"DATE"}`.replace("DATE", date),
    )

    expect planner().get("/sites").text_at("items.0.planned_on") == date
    expect planner().get("/shipments").text_at("items.0.due_on") == date
    expect planner().get("/parts").text_at("0.last_order_day") == date
    expect make_plan().int_at("plan.balances.1.stock") == 4
  })
}

test "an empty rollout has an empty plan, which can be deleted" {
  with_server(() => {
    made = make_plan()
    expect made.json_at("plan.costs.total") == "0.00" and made.json_at("plan.changeovers") == "[]"

    path = "/plans/{made.int_at("id")}"
    expect planner().delete(path).status() == 204
    expect planner().get(path).status() == 404 and planner().get("{path}/sites").status() == 404
  })
}

// ## Plans on the supplier's terms

test "an order is whole packs, and once it's recorded its spare pieces are a holder's" {
  with_server(() => {
    _ = three_radios_and_four_brackets(`,"pack_size":5`)
    made = make_plan()
    expect outline(made) == "2040-04-04, total 320.00, 200.00 saves 780.00"
    expect orders_in(made) == ["north B1 5 3"]
    expect made.json_at("plan.balances.0")
      == `{"part":"B1","stock":4,"purchased":5,"used":6,"leftover":3}`
    expect made.json_at("plan.leftovers")
      == `[{"part":"B1","quantity":3,"region":"north","holder":null,"value":120.00}]`
    expect listed(made, "changeovers.0.nearby_dates", ["new_from", "total_cost"])
      == ["2040-04-01 2860.00", "2040-04-02 1880.00", "2040-04-03 900.00"]

    expect planner().post("/orders", shipment("depot", "B1", 5, "2040-03-01")).status() == 201
    again = make_plan()
    expect outline(again) == "2040-04-04, total 120.00, no purchase"
    expect again.json_at("plan.leftovers")
      == `[{"part":"B1","quantity":3,"region":"north","holder":"depot","value":120.00}]`
    expect planner().post("/orders", shipment("depot", "B1", 3, "2040-03-01")).status() == 201
  })
}

test "a pack isn't bought if it saves only what it costs, counting its spare pieces" {
  with_server(() => {
    _ = three_radios_and_four_brackets(`,"pack_size":12`)
    made = make_plan()
    expect outline(made) == "2040-04-04, total 880.00, 480.00 saves 500.00"
    expect orders_in(made) == ["north B1 12 10"]

    value_radios_at(880)
    expect outline(make_plan()) == "2040-04-03, total 880.00, no purchase"
  })
}

test "a minimum is reached in whole packs, or the part is skipped" {
  with_server(() => {
    _ = three_radios_and_four_brackets(`,"pack_size":4,"minimum_order":5`)
    made = make_plan()
    expect outline(made) == "2040-04-04, total 560.00, 320.00 saves 660.00"
    expect orders_in(made) == ["north B1 8 6"]

    expect put_bracket("B1", `,"pack_size":1,"minimum_order":13`).status() == 204
    skipped = make_plan()
    expect outline(skipped) == "2040-04-03, total 900.00, no purchase"
    expect listed(skipped, "changeovers.0.nearby_dates", ["new_from", "total_cost"])
      == ["2040-04-01 2860.00", "2040-04-02 1880.00", "2040-04-04 960.00"]
  })
}

test "an order is rounded down where that costs less than rounding up" {
  with_server(() => {
    count(three_radios_and_four_brackets(`,"pack_size":4`), "B1", 0)
    value_radios_at(150)
    made = make_plan()
    expect outline(made) == "2040-04-03, total 310.00, 160.00 saves 300.00"
    expect orders_in(made) == ["north B1 4 0"]
    expect listed(made, "leftovers", ["part", "quantity"]) == ["R1 1"]
  })
}

test "regions reach a minimum together, but share a pack only by sending stock" {
  with_server(() => {
    _ = three_radios_and_four_brackets(`,"transfer_cost":5,"minimum_order":4`)
    count(add_holder("yard", "south"), "R1", 1)
    expect schedule([("S1", "south", "2040-04-01")]).status() == 204
    together = make_plan()
    expect outline(together) == "2040-04-04 null, total 160.00, 160.00 saves 1800.00"
    expect orders_in(together) == ["north B1 2 0", "south B1 2 0"]
    expect together.json_at("plan.transfers") == "[]"

    expect put_bracket("B1", `,"transfer_cost":5,"pack_size":4`).status() == 204
    alone = make_plan()
    expect outline(alone) == "2040-04-04 null, total 170.00, 160.00 saves 1790.00"
    expect orders_in(alone) == ["north B1 4 0"]
    expect listed(alone, "transfers", ["holder", "part", "quantity", "to_region"])
      == ["depot B1 2 south"]
  })
}

test "the rest of a pack stands in for a part that would need a pack of its own" {
  with_server(() => {
    depot = three_radios_and_four_brackets(`,"pack_size":4`)
    count(depot, "R1", 2)
    count(depot, "B1", 0)
    expect put_bracket("BH", `,"pack_size":4`, price: 50).status() == 204
    enter("/substitutions/BH/for/B1", "")
    enter("/site-types/mast", rooftop.replace("B1", "BH"))
    mast = `{"sites":[{"code":"N1","region":"north","site_type":"mast","planned_on":"2040-04-01"}]}`
    expect planner().post("/sites", mast).status() == 204

    made = make_plan()
    expect outline(made) == "2040-04-03, total 200.00, 200.00 saves 1800.00"
    expect orders_in(made) == ["north BH 4 0"]
    expect planner().get("/plans/{made.int_at("id")}/sites").json_at("items.1.pieces.0")
      == `{"part":"BH","quantity":2,"in_place_of":"B1","source":"final_purchase"}`
  })
}

test "a recorded order doesn't count toward a minimum" {
  with_server(() => {
    count(three_radios_and_four_brackets(`,"minimum_order":4`), "B1", 2)
    made = make_plan()
    expect outline(made) == "2040-04-04, total 160.00, 160.00 saves 1800.00"
    expect orders_in(made) == ["north B1 4 0"]

    expect planner().post("/orders", shipment("depot", "B1", 2, "2040-03-01")).status() == 201
    again = make_plan()
    expect outline(again) == "2040-04-04, total 240.00, 160.00 saves 820.00"
    expect orders_in(again) == ["north B1 4 2"]
  })
}

// ## Plans with written-off stock

// README.md's example, where R1 and B1 have no stranded value. Returns the depot.
fn with_stock_written_off() -> TestClient {
  depot = three_radios_and_four_brackets(`,"stranded_value":0`)
  value_radios_at(0)
  depot
}

test "written-off stock that's in complete sets is used" {
  with_server(() => {
    depot = with_stock_written_off()
    made = make_plan()
    expect outline(made) == "2040-04-03, total 0.00, no purchase"
    expect listed(made, "leftovers", ["part", "quantity"]) == ["R1 1"]

    count(depot, "B1", 6)
    again = make_plan()
    expect outline(again) == "2040-04-04, total 0.00, no purchase"
    expect again.json_at("plan.leftovers") == "[]"
  })
}

test "written-off stock isn't worth a transfer, even one that's free" {
  with_server(() => {
    depot = with_stock_written_off()
    if each(false, true) {
      enter("/parts/R1", `{"kind":"radio","model":"old","price":900,"stranded_value":0}`)
    }

    enter("/regions/central", `{"transfer_days":3}`)
    warehouse = add_holder("warehouse", "central")
    for (part, quantity) in [("R1", 3), ("B1", 4)] {
      count(depot, part, 0)
      count(warehouse, part, quantity)
    }

    made = make_plan()
    expect outline(made) == "2040-04-01, total 0.00, no purchase" and transfers_in(made) == []
  })
}

test "written-off stock isn't worth a free purchase, until it's given a value" {
  with_server(() => {
    _ = with_stock_written_off()
    expect put_bracket("B1", `,"stranded_value":0`, price: 0).status() == 204
    expect outline(make_plan()) == "2040-04-03, total 0.00, no purchase"

    value_radios_at(1)
    made = make_plan()
    expect outline(made) == "2040-04-04, total 0.00, 0.00 saves 1.00"
    expect orders_in(made) == ["north B1 2 0"]
  })
}

// ## Plans that wait for the crews

// README.md's example, with six brackets, and two sites in the south. Returns the depot.
fn with_southern_sites(more: Str = "") -> TestClient {
  depot = three_radios_and_four_brackets(more)
  count(depot, "B1", 6)
  expect schedule([("S1", "south", "2040-04-01"), ("S2", "south", "2040-04-02")]).status() == 204
  depot
}

test "nearby dates leave out those before the earliest changeover" {
  with_server(() => {
    _ = three_radios_and_four_brackets("")
    set_earliest("north", "2040-04-03")
    made = make_plan()
    expect outline(made) == "2040-04-04, total 80.00, 80.00 saves 900.00"
    expect orders_in(made) == ["north B1 2 0"]
    expect listed(made, "changeovers.0.nearby_dates", ["new_from", "total_cost"])
      == ["2040-04-03 900.00"]
  })
}

test "a region changes over sooner, and sends its stock to one whose crews aren't ready" {
  with_server(() => {
    _ = with_southern_sites()
    before = make_plan()
    expect outline(before) == "2040-04-04 2040-04-01, total 0.00, no purchase"

    set_earliest("south", "2040-04-02")
    made = make_plan()
    expect outline(made) == "2040-04-03 2040-04-02, total 25.00, no purchase"
    expect transfers_in(made) == ["depot B1 2 south", "depot R1 1 south"]
    expect planner().get("/plans/{before.int_at("id")}").body == before.body
  })
}

test "a region changes over on a working day, even if its crews are ready sooner" {
  with_server(() => {
    _ = with_southern_sites()
    set_earliest("south", "2040-04-05")
    expect schedule([("S2", "south", "2040-04-10")]).status() == 204
    expect outline(make_plan()) == "2040-04-03 2040-04-10, total 25.00, no purchase"
  })
}

test "a region whose crews are ready after its last site never changes over" {
  with_server(() => {
    _ = with_southern_sites()
    set_earliest("south", each("2040-05-01", "9999-12-31"))
    made = make_plan()
    expect outline(made) == "2040-04-02 null, total 50.00, no purchase"
    expect made.json_at("plan.changeovers.1.nearby_dates") == "[]"
    expect transfers_in(made) == ["depot B1 4 south", "depot R1 2 south"]
  })
}

test "packs are chosen together with the dates that are allowed" {
  with_server(() => {
    count(with_southern_sites(`,"pack_size":5,"transfer_cost":5`), "B1", 4)
    set_earliest("south", "2040-04-02")
    made = make_plan()
    expect outline(made) == "2040-04-03 2040-04-02, total 345.00, 200.00 saves 790.00"
    expect transfers_in(made) == ["depot R1 1 south"] and orders_in(made) == ["south B1 5 3"]
  })
}

test "an earliest changeover has no effect once its region has switched, or its day has come" {
  with_server(() => {
    _ = with_southern_sites()
    set_earliest("south", "2040-05-01", has_switched: true)
    expect outline(make_plan()) == "2040-04-04 2040-04-01, total 0.00, no purchase"
    expect planner().get("/regions").text_at("1.earliest_changeover") == "2040-05-01"

    set_earliest("south", each("0001-01-01", "2020-01-01", "2027-03-01"))
    expect schedule([("S1", "south", "2019-12-01")]).status() == 204
    expect outline(make_plan()) == "2040-04-04 2027-03-01, total 0.00, no purchase"
  })
}

test "a region that's put without has_switched stays switched, and gets no old sets" {
  with_server(() => {
    _ = three_radios_and_four_brackets("")
    enter("/regions/north", `{"transfer_days":3,"has_switched":true}`)
    enter("/regions/north", `{"transfer_days":3,"earliest_changeover":"2040-04-03"}`)
    expect planner().get("/regions").json_at("0")
      == `{"code":"north","transfer_days":3,"has_switched":true,"earliest_changeover":"2040-04-03"}`
    expect outline(make_plan()) == "2040-04-01, total 2860.00, no purchase"

    enter("/regions/north", `{"transfer_days":3,"has_switched":false}`)
    expect outline(make_plan()) == "2040-04-04, total 80.00, 80.00 saves 900.00"

    enter("/regions/west", `{"transfer_days":3}`)
    expect planner().get("/regions").json_at("2.has_switched") == "false"
  })
}

test "there's no plan until the sites before an earliest changeover can all get old sets" {
  with_server(() => {
    count(three_radios_and_four_brackets(""), "B1", 8)
    set_earliest("north", "2040-04-05")
    expect refusal_of_plan()
      == "not_enough_old_parts N4.R1: This site's region is 1 short before its earliest changeover."

    expect planner().post("/orders", shipment("depot", "R1", 1, "2040-04-04")).status() == 201
    expect outline(make_plan()) == "null, total 0.00, no purchase"
  })
}

test "an earliest changeover that the plan already keeps by a purchase leaves it as it was" {
  with_server(() => {
    _ = three_radios_and_four_brackets(each("", `,"pack_size":5`))
    before = make_plan()
    set_earliest("north", "2040-04-04")
    made = make_plan()
    expect outline(made) == outline(before) and orders_in(made) == orders_in(before)
    expect made.json_at("plan.changeovers.0.nearby_dates") == "[]"
  })
}

test "a purchase that an earliest changeover needs still has to pay, or be the planner's own" {
  with_server(() => {
    _ = three_radios_and_four_brackets("")
    expect put_bracket("B1", "", price: 450).status() == 204
    set_earliest("north", "2040-04-04")
    expect refusal_of_plan()
      .starts_with("purchase_does_not_pay N3.B1: This site's region is 2 short")

    expect planner().post("/orders", shipment("depot", "B1", 2, "2040-03-01")).status() == 201
    expect outline(make_plan()) == "2040-04-04, total 0.00, no purchase"
  })
}

// Adds a region with one site on 2040-04-01, whose code is the region's.
fn add_region_with_site(region: Str, site_type: Str) {
  enter("/regions/{region}", `{"transfer_days":3}`)
  site =
    `{"sites":[{"code":"REGION","region":"REGION","site_type":"TYPE","planned_on":"2040-04-01"}]}`
  expect planner()
      .post("/sites", site.replace("REGION", region).replace("TYPE", site_type))
      .status()
    == 204
}

// README.md's example, beside a south that has to be sent a radio of another kind for 850.
fn with_a_dear_date_in_the_south() {
  _ = three_radios_and_four_brackets("")
  enter("/parts/R0", `{"kind":"radio","model":"old","price":900,"transfer_cost":850}`)
  enter(
    "/site-types/pole",
    `{"old_set":[{"part":"R0","quantity":1}],"new_set":[{"part":"R2","quantity":1}]}`,
  )
  for region in ["south", "east"] { add_region_with_site(region, "pole") }
  count(add_holder("yard", "east"), "R0", 1)
  set_earliest("south", "2040-04-02")
}

test "a needed purchase isn't charged for an unrelated region's earliest changeover" {
  with_server(() => {
    with_a_dear_date_in_the_south()
    before = make_plan()
    expect outline(before) == "2040-04-01 2040-04-04 null, total 930.00, 80.00 saves 900.00"

    set_earliest("north", "2040-04-04")
    made = make_plan()
    expect outline(made) == outline(before)
    for plan in [before, made] {
      expect orders_in(plan) == ["north B1 2 0"] and transfers_in(plan) == ["yard R0 1 south"]
    }
  })
}

test "beside an unrelated earliest changeover, a needed purchase still has to pay" {
  with_server(() => {
    with_a_dear_date_in_the_south()
    set_earliest("north", "2040-04-04")
    expect put_bracket("B1", "", price: 450).status() == 204
    expect refusal_of_plan().starts_with("purchase_does_not_pay N3.B1:")

    expect put_bracket("B1", "", price: 449).status() == 204
    expect outline(make_plan()) == "2040-04-01 2040-04-04 null, total 1748.00, 898.00 saves 900.00"
  })
}

test "dates that share a shortage are both set aside, whatever their regions are called" {
  with_server(() => {
    (with_r1, with_r0) = each(("east", "south"), ("south", "east"))
    enter_catalog()
    count(add_holder("depot", "north"), "B1", 2)
    enter("/parts/R0", `{"kind":"radio","model":"old","price":500}`)
    enter("/site-types/mast", rooftop.replace("R1", "R0"))
    for (region, site_type, radio) in [(with_r1, "rooftop", "R1"), (with_r0, "mast", "R0")] {
      add_region_with_site(region, site_type)
      count(add_holder("{region}-yard", region), radio, 1)
      set_earliest(region, "2040-04-02")
    }

    expect put_bracket("B1", `,"transfer_cost":5`, price: 250).status() == 204
    expect refusal_of_plan().starts_with("purchase_does_not_pay ")

    expect put_bracket("B1", `,"transfer_cost":5`).status() == 204
    expect outline(make_plan()) == "null null, total 90.00, 80.00 saves 500.00"
  })
}
