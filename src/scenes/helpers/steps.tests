// What the service's users do, a request or two at a time.
import json
import server/scenarios { Reply, TestClient, as_user }

// ## Accounts

pub const admin_token: Str = "the admin's token for tests"

pub fn with_token(name: Str, token: Str) -> TestClient {
  as_user(name).with_header("authorization", "Bearer {token}")
}

pub fn planner() -> TestClient { with_token("admin", admin_token) }

fn with_new_token(name: Str) -> TestClient {
  with_token(name, planner().post("/accounts/{name}/token", "").text_at("token"))
}

pub fn add_holder(name: Str, region: Str, role: Str = "warehouse") -> TestClient {
  body = json.object().put("name", name).put("role", role).put("region", region).finish()
  expect planner().post("/accounts", body).status() == 201
  with_new_token(name)
}

pub fn post_planner(name: Str) -> Reply {
  planner().post("/accounts", json.object().put("name", name).put("role", "planner").finish())
}

pub fn add_planner(name: Str) -> TestClient {
  expect post_planner(name).status() == 201
  with_new_token(name)
}

// ## What planners enter

// Saves something as a planner, who mustn't be refused.
pub fn enter(path: Str, body: Str) { expect planner().put(path, body).status() == 204 }

pub fn set_earliest(region: Str, date: Str, has_switched: Bool = false) {
  body = json.object()
    .put("transfer_days", 3)
    .put("has_switched", has_switched)
    .put("earliest_changeover", date)
  enter("/regions/{region}", body.finish())
}

// Puts a bracket that can be ordered if it's old. `more` has any other fields, each after a comma.
pub fn put_bracket(code: Str, more: Str, model: Str = "old", price: Int = 40) -> Reply {
  days = if model == "old" { `,"lead_days":14,"last_order_day":"2040-01-31"` } else { "" }
  planner().put(
    "/parts/{code}",
    "\{\"kind\":\"bracket\",\"model\":\"{model}\",\"price\":{price}{days}{more}}",
  )
}

// Each is a rooftop's code, its region and its date.
pub fn schedule(rooftops: [(Str, Str, Str)]) -> Reply {
  entries = rooftops.map(((code, region, date)) => {
    json.object()
      .put("code", code)
      .put("region", region)
      .put("site_type", "rooftop")
      .put("planned_on", date)
      .finish()
  })

  planner().post("/sites", "\{\"sites\":[{entries.join(",")}]}")
}

// ## What holders record

pub fn count(holder: TestClient, part: Str, quantity: Int) {
  expect holder.put("/stock/{part}", json.object().put("quantity", quantity).finish()).status()
    == 204
}

// Returns the stock that the client can see, as in "depot:R1=4".
pub fn stock_seen_by(client: TestClient) -> Text {
  page = client.get("/stock")
  List
    .filled_by(page.int_at("items.size"), i => {
      "{page.text_at("items.{i}.holder")}:{page.text_at("items.{i}.part")}={page.int_at("items.{i}.quantity")}"
    })
    .join(" ")
}

pub fn shipment(receiver: Str, part: Str, quantity: Int, due_on: Str = "2027-03-04") -> Text {
  json.object()
    .put("receiver", receiver)
    .put("part", part)
    .put("quantity", quantity)
    .put("due_on", due_on)
    .finish()
}

pub fn install(holder: TestClient, site: Str, body: Str = `{"model":"old"}`) -> Reply {
  holder.post("/sites/{site}/installation", body)
}
