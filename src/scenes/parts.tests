// Entering parts, and the supplier's terms for them.
import keys { KeyChecks }
import sql { Sql }
import server/scenarios
import /src/main { server_keys, with_rows_from_before, with_server }
import ./helpers/steps { enter, planner, put_bracket }

with scenarios
with Keys, KeyChecks = server_keys()

test "a part's value and last order day can be changed, but not its kind or its model" {
  with_server(() => {
    enter("/parts/R1", `{"kind":"radio","model":"old","price":900}`)
    expect planner().get("/parts").json_at("0.stranded_value") == "900.00"

    enter(
      "/parts/R1",
      `{"kind":"radio","model":"old","price":900,"stranded_value":750.5,"last_order_day":"2027-04-01"}`,
    )
    saved = planner().get("/parts")
    expect saved.json_at("0.stranded_value") == "750.50"
    expect saved.text_at("0.last_order_day") == "2027-04-01"

    for changed in [
      `{"kind":"radio","model":"new","price":9}`,
      `{"kind":"cable","model":"old","price":9}`,
    ] {
      expect planner().put("/parts/R1", changed).text_at("code") == "part_is_fixed"
    }
  })
}

test "a part with a price or a last order day that makes no sense is refused" {
  with_server(() => {
    for fields in [
      `"model":"old","price":-1`,
      `"model":"old","price":0.001`,
      `"model":"old","price":1000000.01`,
      `"model":"old","price":1,"last_order_day":"2027-02-30"`,
      `"model":"new","price":1,"last_order_day":"2027-04-01"`,
    ] {
      expect planner().put("/parts/R1", "\{\"kind\":\"radio\",{fields}}").status() == 400
    }
  })
}

fn first_parts_terms() -> (Int, Int) {
  listed = planner().get("/parts")
  (listed.int_at("0.pack_size"), listed.int_at("0.minimum_order"))
}

test "an old part has a pack size and a minimum order, until it's put without them" {
  with_server(() => {
    expect put_bracket("B1", `,"pack_size":10000,"minimum_order":100000`).status() == 204
    expect put_bracket("B1", `,"pack_size":5,"minimum_order":10`).status() == 204
    for terms in [
      `,"pack_size":0`,
      `,"pack_size":2.5`,
      `,"pack_size":10001`,
      `,"pack_size":null`,
      `,"pack_size":"4"`,
      `,"minimum_order":-1`,
      `,"minimum_order":100001`,
    ] {
      expect put_bracket("B1", terms).status() == 400
    }

    expect first_parts_terms() == (5, 10)
    expect put_bracket("B1", "").status() == 204
    expect first_parts_terms() == (1, 0)
  })
}

test "a new part can only have the default pack size and minimum order" {
  with_server(() => {
    expect put_bracket("B2", `,"pack_size":5`, "new").status() == 400
    expect put_bracket("B2", `,"minimum_order":1`, "new").status() == 400
    expect planner().get("/parts").body == "[]"
    expect put_bracket("B2", `,"pack_size":1,"minimum_order":0`, "new").status() == 204
  })
}

test "an upgrade gives parts the default terms, and leaves saved plans as they were" {
  rows: List<Sql> = [
    "insert into part values ('B1', 'bracket', 'old', 40, 40, 0, 14, null)",
    """
      insert into plan (made_by, total_cost, plan) values
      ('admin', 40, '\{"leftovers":[\{"part":"B1","quantity":1,"holder":"depot","value":40.00}]}')
      """,
  ]
  with_rows_from_before("pack_size", rows, () => {
    expect first_parts_terms() == (1, 0)
    expect planner().get("/plans/1").json_at("plan")
      == `{"leftovers":[{"part":"B1","quantity":1,"holder":"depot","value":40.00}]}`
  })
}
