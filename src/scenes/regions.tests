// Entering regions, and what a later put keeps of them.
import json
import keys { KeyChecks }
import sql { Sql }
import tasks
import time { Date }
import server/scenarios { anonymous, day }
import /src/main { server_keys, with_rows_from_before, with_server }
import /src/planning/rollout { Region }
import /src/units { Code }
import ./helpers/steps { add_holder, enter, planner, set_earliest }

with scenarios
with Keys, KeyChecks = server_keys()

test "a planner enters a region, and then corrects it" {
  with_server(() => {
    enter("/regions/north", `{"transfer_days":3}`)
    enter("/regions/north", `{"transfer_days":5,"has_switched":true}`)
    expect planner().get("/regions").body
      == `[{"code":"north","transfer_days":5,"has_switched":true,"earliest_changeover":null}]`
    expect planner().put("/regions/north", `{"transfer_days":-1}`).status() == 400
    expect anonymous().get("/regions").status() == 401
  })
}

test "a region has an earliest changeover, until a planner puts it without one" {
  with_server(() => {
    set_earliest("north", "2040-04-03")
    depot = add_holder("depot", "north")
    body = `{"transfer_days":9,"earliest_changeover":DATE}`
    for date in [`"2040-02-30"`, `"soon"`, "5", `""`, `"0000-12-31"`, `"2040-04-05T00:00:00Z"`] {
      expect planner().put("/regions/north", body.replace("DATE", date)).status() == 400
    }

    expect depot.put("/regions/north", body.replace("DATE", `"2040-04-01"`)).status() == 403
    expect depot.get("/regions").body
      == `[{"code":"north","transfer_days":3,"has_switched":false,"earliest_changeover":"2040-04-03"}]`

    enter(
      "/regions/north",
      each(`{"transfer_days":3}`, `{"transfer_days":3,"earliest_changeover":null}`),
    )
    expect planner().get("/regions").json_at("0.earliest_changeover") == "null"
  })
}

table Mark | field: Str {
  left_out | ""
  yes      | `,"has_switched":true`
  no       | `,"has_switched":false`
  null     | `,"has_switched":null`
}

table Earliest | field: Str {
  left_out     | ""
  dated        | `,"earliest_changeover":"2040-04-03"`
  null         | `,"earliest_changeover":null`
}

data RegionPut { is_north: Bool, days: u8, mark: Mark, earliest: Earliest }

test "a region has switched just if a planner's last word on it was that it has" (
  puts: [RegionPut; 24],
) {
  with_server(() => {
    var expected = Map<Text, Region>()
    for put in puts {
      code: Code = if put.is_north { "north" } else { "south" }
      body = "\{\"transfer_days\":{put.days}{put.mark.field}{put.earliest.field}}"
      status = planner().put("/regions/{code}", body).status()
      expect status == if put.mark is :null { 400 } else { 204 }

      if status == 204 {
        edit region =
          expected.get_or_insert(code, Region { code, transfer_days: 0, has_switched: false })
        region.transfer_days = put.days
        region.earliest_changeover = if put.earliest is :dated {
          Date { year: 2040, month: 4, day: 3 }
        } else {
          none
        }

        if put.mark is :yes | :no { region.has_switched = put.mark is :yes }
      }

      expect planner().get("/regions").body
        == json.encode(expected.values().sorted_by(region => region.code[..]))
    }
  })
}

test "a region that's marked as switched stays so, whatever else is put at the same time" {
  with_server(() => {
    marking = each(0..4)
    _ = tasks.map_index(4, i => {
      mark: Mark = if i == marking { :yes } else { :left_out }
      enter("/regions/north", "\{\"transfer_days\":{i}{mark.field}}")
      i
    })

    expect planner().get("/regions").json_at("0.has_switched") == "true"
  })
}

test "an upgrade leaves regions with no earliest changeover" {
  north: Sql = "insert into region values ('north', 3, false)"
  with_rows_from_before("earliest_changeover", [north], () => {
    expect planner().get("/regions").json_at("0.earliest_changeover") == "null"
  })
}
