// Entering types of site, substitutions and the sites themselves.
import keys { KeyChecks }
import server/scenarios
import /src/main { server_keys, with_server }
import ./helpers/setups { enter_catalog, rooftop }
import ./helpers/steps { add_holder, enter, planner, schedule }

with scenarios
with Keys, KeyChecks = server_keys()

// ## Sets and substitutions

test "a type of site's sets are replaced whole, or not at all" {
  with_server(() => {
    enter_catalog()
    crew = add_holder("crew", "north", "contractor")
    enter("/site-types/rooftop", rooftop.replace(`"B1","quantity":2`, `"B2","quantity":3`))

    refused = planner().put("/site-types/rooftop", rooftop.replace("B2", "B1"))
    expect refused.text_at("code") == "old_part_in_new_set"
      and refused.text_at("field") == "new_set"
    expect planner().put("/site-types/mast", `{"old_set":[],"new_set":[]}`).status() == 400

    saved = crew.get("/site-types")
    expect saved.int_at("size") == 1
    expect saved.json_at("0.old_set") == `[{"part":"B2","quantity":3},{"part":"R1","quantity":1}]`
    expect saved.json_at("0.new_set") == `[{"part":"B2","quantity":2},{"part":"R2","quantity":1}]`
  })
}

test "a substitution is saved in one direction, and can be withdrawn" {
  with_server(() => {
    enter_catalog()
    enter("/substitutions/B2/for/B1", "")
    enter("/substitutions/B2/for/B1", "")
    expect planner().get("/substitutions").body == `[{"part":"B2","stands_in_for":"B1"}]`
    expect planner().put("/substitutions/R2/for/R1", "").text_at("code") == "other_models_radio"

    expect planner().delete("/substitutions/B1/for/B2").status() == 404
    expect planner().delete("/substitutions/B2/for/B1").status() == 204
    expect planner().get("/substitutions").body == "[]"
  })
}

// ## Sites

test "sites are added, moved and removed" {
  with_server(() => {
    enter_catalog()
    expect schedule([("N1", "north", "2027-04-01"), ("S1", "south", "2027-04-02")]).status() == 204
    expect schedule([("N1", "north", "2027-05-01")]).status() == 204
    north = planner().get("/sites?region=north")
    expect north.int_at("items.size") == 1 and north.text_at("items.0.planned_on") == "2027-05-01"

    expect planner().delete("/sites/S1").status() == 204
    expect planner().delete("/sites/S1").status() == 404
  })
}

test "one bad site refuses its whole batch" {
  with_server(() => {
    enter_catalog()
    good = ("N1", "north", "2027-04-01")
    expect schedule([good, good]).text_at("code") == "repeated_site"
    expect schedule([good, ("M1", "moon", "2027-04-01")]).text_at("code") == "unknown_region"
    mast = `{"sites":[{"code":"N2","region":"north","site_type":"mast","planned_on":"2027-04-01"}]}`
    expect planner().post("/sites", mast).text_at("code") == "unknown_site_type"
    expect planner().get("/sites").int_at("items.size") == 0
  })
}
