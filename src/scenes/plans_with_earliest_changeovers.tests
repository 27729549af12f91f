// Plans that wait for a region's crews, and the refusals when none can.
import keys { KeyChecks }
import server/scenarios { TestClient }
import /src/main { server_keys, with_server }
import ./helpers/plan_replies {
  listed, make_plan, orders_in, outline, refusal_of_plan, transfers_in,
}
import ./helpers/setups { enter_catalog, rooftop, three_radios_and_four_brackets }
import ./helpers/steps {
  add_holder, count, enter, planner, put_bracket, schedule, set_earliest, shipment,
}

with scenarios
with Keys, KeyChecks = server_keys()

// README.md's example, with six brackets, and two sites in the south. Returns the depot.
fn with_southern_sites(more: Str = "") -> TestClient {
  depot = three_radios_and_four_brackets(more)
  count(depot, "B1", 6)
  expect schedule([("S1", "south", "2040-04-01"), ("S2", "south", "2040-04-02")]).status() == 204
  depot
}

test "nearby dates leave out those before the earliest changeover" {
  with_server(() => {
    _ = three_radios_and_four_brackets("")
    set_earliest("north", "2040-04-03")
    made = make_plan()
    expect outline(made) == "2040-04-04, total 80.00, 80.00 saves 900.00"
    expect orders_in(made) == ["north B1 2 0"]
    expect listed(made, "changeovers.0.nearby_dates", ["new_from", "total_cost"])
      == ["2040-04-03 900.00"]
  })
}

test "a region changes over sooner, and sends its stock to one whose crews aren't ready" {
  with_server(() => {
    _ = with_southern_sites()
    before = make_plan()
    expect outline(before) == "2040-04-04 2040-04-01, total 0.00, no purchase"

    set_earliest("south", "2040-04-02")
    made = make_plan()
    expect outline(made) == "2040-04-03 2040-04-02, total 25.00, no purchase"
    expect transfers_in(made) == ["depot B1 2 south", "depot R1 1 south"]
    expect planner().get("/plans/{before.int_at("id")}").body == before.body
  })
}

test "a region changes over on a working day, even if its crews are ready sooner" {
  with_server(() => {
    _ = with_southern_sites()
    set_earliest("south", "2040-04-05")
    expect schedule([("S2", "south", "2040-04-10")]).status() == 204
    expect outline(make_plan()) == "2040-04-03 2040-04-10, total 25.00, no purchase"
  })
}

test "a region whose crews are ready after its last site never changes over" {
  with_server(() => {
    _ = with_southern_sites()
    set_earliest("south", each("2040-05-01", "9999-12-31"))
    made = make_plan()
    expect outline(made) == "2040-04-02 null, total 50.00, no purchase"
    expect made.json_at("plan.changeovers.1.nearby_dates") == "[]"
    expect transfers_in(made) == ["depot B1 4 south", "depot R1 2 south"]
  })
}

test "packs are chosen together with the dates that are allowed" {
  with_server(() => {
    count(with_southern_sites(`,"pack_size":5,"transfer_cost":5`), "B1", 4)
    set_earliest("south", "2040-04-02")
    made = make_plan()
    expect outline(made) == "2040-04-03 2040-04-02, total 345.00, 200.00 saves 790.00"
    expect transfers_in(made) == ["depot R1 1 south"] and orders_in(made) == ["south B1 5 3"]
  })
}

test "an earliest changeover has no effect once its region has switched, or its day has come" {
  with_server(() => {
    _ = with_southern_sites()
    set_earliest("south", "2040-05-01", has_switched: true)
    expect outline(make_plan()) == "2040-04-04 2040-04-01, total 0.00, no purchase"
    expect planner().get("/regions").text_at("1.earliest_changeover") == "2040-05-01"

    set_earliest("south", each("0001-01-01", "2020-01-01", "2027-03-01"))
    expect schedule([("S1", "south", "2019-12-01")]).status() == 204
    expect outline(make_plan()) == "2040-04-04 2027-03-01, total 0.00, no purchase"
  })
}

test "there's no plan until the sites before an earliest changeover can all get old sets" {
  with_server(() => {
    count(three_radios_and_four_brackets(""), "B1", 8)
    set_earliest("north", "2040-04-05")
    expect refusal_of_plan()
      == "not_enough_old_parts N4.R1: This site's region is 1 short before its earliest changeover."

    expect planner().post("/orders", shipment("depot", "R1", 1, "2040-04-04")).status() == 201
    expect outline(make_plan()) == "null, total 0.00, no purchase"
  })
}

test "an earliest changeover that the plan already keeps by a purchase leaves it as it was" {
  with_server(() => {
    _ = three_radios_and_four_brackets(each("", `,"pack_size":5`))
    before = make_plan()
    set_earliest("north", "2040-04-04")
    made = make_plan()
    expect outline(made) == outline(before) and orders_in(made) == orders_in(before)
    expect made.json_at("plan.changeovers.0.nearby_dates") == "[]"
  })
}

test "a purchase that an earliest changeover needs still has to pay, or be the planner's own" {
  with_server(() => {
    _ = three_radios_and_four_brackets("")
    expect put_bracket("B1", "", price: 450).status() == 204
    set_earliest("north", "2040-04-04")
    expect refusal_of_plan()
      .starts_with("purchase_does_not_pay N3.B1: This site's region is 2 short")

    expect planner().post("/orders", shipment("depot", "B1", 2, "2040-03-01")).status() == 201
    expect outline(make_plan()) == "2040-04-04, total 0.00, no purchase"
  })
}

// Adds a region with one site on 2040-04-01, whose code is the region's.
fn add_region_with_site(region: Str, site_type: Str) {
  enter("/regions/{region}", `{"transfer_days":3}`)
  site =
    `{"sites":[{"code":"REGION","region":"REGION","site_type":"TYPE","planned_on":"2040-04-01"}]}`
  expect planner()
      .post("/sites", site.replace("REGION", region).replace("TYPE", site_type))
      .status()
    == 204
}

// README.md's example, beside a south that has to be sent a radio of another kind for 850.
fn with_a_dear_date_in_the_south() {
  _ = three_radios_and_four_brackets("")
  enter("/parts/R0", `{"kind":"radio","model":"old","price":900,"transfer_cost":850}`)
  enter(
    "/site-types/pole",
    `{"old_set":[{"part":"R0","quantity":1}],"new_set":[{"part":"R2","quantity":1}]}`,
  )
  for region in ["south", "east"] { add_region_with_site(region, "pole") }
  count(add_holder("yard", "east"), "R0", 1)
  set_earliest("south", "2040-04-02")
}

test "a needed purchase isn't charged for an unrelated region's earliest changeover" {
  with_server(() => {
    with_a_dear_date_in_the_south()
    before = make_plan()
    expect outline(before) == "2040-04-01 2040-04-04 null, total 930.00, 80.00 saves 900.00"

    set_earliest("north", "2040-04-04")
    made = make_plan()
    expect outline(made) == outline(before)
    for plan in [before, made] {
      expect orders_in(plan) == ["north B1 2 0"] and transfers_in(plan) == ["yard R0 1 south"]
    }
  })
}

test "beside an unrelated earliest changeover, a needed purchase still has to pay" {
  with_server(() => {
    with_a_dear_date_in_the_south()
    set_earliest("north", "2040-04-04")
    expect put_bracket("B1", "", price: 450).status() == 204
    expect refusal_of_plan().starts_with("purchase_does_not_pay N3.B1:")

    expect put_bracket("B1", "", price: 449).status() == 204
    expect outline(make_plan()) == "2040-04-01 2040-04-04 null, total 1748.00, 898.00 saves 900.00"
  })
}

test "dates that share a shortage are both set aside, whatever their regions are called" {
  with_server(() => {
    (with_r1, with_r0) = each(("east", "south"), ("south", "east"))
    enter_catalog()
    count(add_holder("depot", "north"), "B1", 2)
    enter("/parts/R0", `{"kind":"radio","model":"old","price":500}`)
    enter("/site-types/mast", rooftop.replace("R1", "R0"))
    for (region, site_type, radio) in [(with_r1, "rooftop", "R1"), (with_r0, "mast", "R0")] {
      add_region_with_site(region, site_type)
      count(add_holder("{region}-yard", region), radio, 1)
      set_earliest(region, "2040-04-02")
    }

    expect put_bracket("B1", `,"transfer_cost":5`, price: 250).status() == 204
    expect refusal_of_plan().starts_with("purchase_does_not_pay ")

    expect put_bracket("B1", `,"transfer_cost":5`).status() == 204
    expect outline(make_plan()) == "null null, total 90.00, 80.00 saves 500.00"
  })
}
