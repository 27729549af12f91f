// Recording what a site was given, and undoing that.
import keys { KeyChecks }
import tasks
import server/scenarios
import server/test_db
import /src/main { server_keys, with_server }
import ./helpers/setups { crew_with_sites, rooftop, three_radios_and_four_brackets }
import ./helpers/steps {
  add_holder, count, enter, install, planner, schedule, set_earliest, stock_seen_by,
}

with scenarios
with Keys, KeyChecks = server_keys()

test "an installation takes a whole set from stock, or nothing" {
  with_server(() => {
    crew = crew_with_sites()
    expect install(add_holder("northern", "north"), "S1").status() == 403
    expect install(crew, "S9").status() == 404
    expect install(crew, "S1").status() == 201
    expect install(crew, "S1").text_at("code") == "installed"
    expect install(crew, "S2").text_at("code") == "not_enough_stock"
    expect stock_seen_by(crew) == "crew:B1=1 crew:R1=1"

    waiting = crew.get("/sites?is_installed=false")
    expect waiting.int_at("items.size") == 1 and waiting.text_at("items.0.code") == "S2"
    expect schedule([("S1", "north", "2027-05-01")]).text_at("code") == "installed"
    expect planner().delete("/sites/S1").text_at("code") == "installed"
  })
}

test "an installation may use a stand-in only in the direction that's allowed" {
  with_server(() => {
    crew = crew_with_sites()
    count(crew, "B2", 1)
    mixed = `{"model":"old","pieces":[{"part":"R1","quantity":1},{"part":"B1","quantity":1},{"part":"B2","quantity":1,"in_place_of":"B1"}]}`
    enter("/substitutions/B1/for/B2", "")
    expect install(crew, "S1", mixed).text_at("code") == "incomplete_set"
    expect install(crew, "S1", `{"model":"old","pieces":[]}`).text_at("code") == "incomplete_set"

    enter("/substitutions/B2/for/B1", "")
    expect install(crew, "S1", mixed).status() == 201
    expect stock_seen_by(crew) == "crew:B1=2 crew:R1=1"
    expect crew.get("/installations").text_at("items.0.pieces.2.in_place_of") == "B1"
  })
}

test "a new set is installed from new stock, and leaves the old alone" {
  with_server(() => {
    crew = crew_with_sites()
    expect install(crew, "S1", `{"model":"new"}`).text_at("code") == "not_enough_stock"
    count(crew, "R2", 1)
    count(crew, "B2", 2)
    expect install(crew, "S1", `{"model":"new"}`).status() == 201
    expect stock_seen_by(crew) == "crew:B1=3 crew:R1=2"
  })
}

test "an installation ignores the earliest changeover" {
  with_server(() => {
    depot = three_radios_and_four_brackets("")
    set_earliest("north", "2040-04-03")
    count(depot, "R2", 1)
    count(depot, "B2", 2)
    expect install(depot, "N1", `{"model":"new"}`).status() == 201
  })
}

test "undoing an installation gives its pieces back once" {
  with_server(() => {
    (crew, rival) = (crew_with_sites(), add_holder("rival", "south"))
    for undoer in [crew, planner()] {
      expect install(crew, "S1").status() == 201
      expect rival.get("/installations").int_at("items.size") == 0
      expect rival.delete("/sites/S1/installation").status() == 404
      statuses = tasks.map_index(2, _ => undoer.delete("/sites/S1/installation").status())
      expect statuses.sorted() == [204, 404]
      expect stock_seen_by(planner()) == "crew:B1=3 crew:R1=2"
    }
  })
}

test "an undo gives back what was installed, even if the site's set has since changed" {
  with_server(() => {
    crew = crew_with_sites()
    expect install(crew, "S1").status() == 201
    enter("/site-types/rooftop", rooftop.replace(`"B1","quantity":2`, `"B2","quantity":3`))
    expect crew.delete("/sites/S1/installation").status() == 204
    expect stock_seen_by(crew) == "crew:B1=3 crew:R1=2"
  })
}

test "when two contractors record one site at once, only one's stock is used" {
  with_server(() => {
    crews = [crew_with_sites(), add_holder("rival", "south")]
    count(crews[1], "R1", 2)
    count(crews[1], "B1", 3)
    statuses = tasks.map_index(2, i => install(crews[i], "S1").status())
    expect statuses.sorted() == [201, 409]
    expect test_db.rows("select sum(quantity) from stock") == [["7"]]
  })
}
