// The rollouts that several scenes start from.
import server/scenarios { TestClient }
import ./steps { add_holder, count, enter, planner, put_bracket, schedule }

pub const rooftop: Str = """
  \{"old_set":[\{"part":"R1","quantity":1},\{"part":"B1","quantity":2}],
   "new_set":[\{"part":"R2","quantity":1},\{"part":"B2","quantity":2}]}
  """

// Two regions, and one type of site, which takes a radio and two brackets.
pub fn enter_catalog() {
  enter("/regions/north", `{"transfer_days":3}`)
  enter("/regions/south", `{"transfer_days":3}`)
  enter("/parts/R1", `{"kind":"radio","model":"old","price":900,"transfer_cost":25}`)
  enter("/parts/R2", `{"kind":"radio","model":"new","price":1200}`)
  enter(
    "/parts/B1",
    `{"kind":"bracket","model":"old","price":40,"transfer_cost":5,"lead_days":14,"last_order_day":"2027-03-31"}`,
  )
  enter("/parts/B2", `{"kind":"bracket","model":"new","price":55}`)
  enter("/site-types/rooftop", rooftop)
}

// Enters the catalog, and returns a warehouse in the north and a contractor in the south.
pub fn depot_and_crew() -> (TestClient, TestClient) {
  enter_catalog()
  (add_holder("depot", "north"), add_holder("crew", "south", "contractor"))
}

// Returns a contractor who has two old radios and three old brackets, for the sites S1 and S2.
pub fn crew_with_sites() -> TestClient {
  (_, crew) = depot_and_crew()
  expect schedule([("S1", "south", "2027-04-01"), ("S2", "south", "2027-04-02")]).status() == 204
  count(crew, "R1", 2)
  count(crew, "B1", 3)
  crew
}

// Sets up what ledger.tests takes for granted, with four of each part for each holder. Returns each
// account's client.
pub fn stocked_holders() -> Map<Text, TestClient> {
  (depot, crew) = depot_and_crew()
  rival = add_holder("rival", "south")
  enter("/substitutions/B2/for/B1", "")
  expect schedule([
    ("N1", "north", "2027-04-01"),
    ("S1", "south", "2027-04-01"),
    ("S2", "south", "2027-04-02"),
  ]).status() == 204
  for holder in [depot, crew, rival] {
    for part in ["R1", "R2", "B1", "B2"] { count(holder, part, 4) }
  }

  Map.of_pairs([("admin", planner()), ("depot", depot), ("crew", crew), ("rival", rival)])
}

// README.md's example, with more fields for B1. Returns the depot.
pub fn three_radios_and_four_brackets(more: Str) -> TestClient {
  enter_catalog()
  expect put_bracket("B1", more).status() == 204
  for n in 1..=4 {
    expect schedule([("N{n}", "north", "2040-04-0{n}")]).status() == 204
  }

  depot = add_holder("depot", "north")
  count(depot, "R1", 3)
  count(depot, "B1", 4)
  depot
}

pub fn value_radios_at(value: Int) {
  enter(
    "/parts/R1",
    `{"kind":"radio","model":"old","price":900,"transfer_cost":25,"stranded_value":` + "{value}}",
  )
}
