// Asks for a plan, and puts the reply into a form that's short enough to compare.
import server/scenarios { Reply }
import ./steps { planner }

pub fn make_plan() -> Reply {
  reply = planner().post("/plans", "")
  expect reply.status() == 201
  reply
}

// Asks for the first plan, which has to be refused. Returns the code and the message.
pub fn refusal_of_plan() -> Text {
  reply = planner().post("/plans", "")
  expect reply.status() == 409 and planner().get("/plans").body == "[]"
  "{reply.text_at("code")} {reply.text_at("error")}"
}

// Each item of one of a plan's lists, as those fields with spaces between them.
pub fn listed(made: Reply, list: Str, fields: [Str]) -> List<Text> {
  List.filled_by(made.int_at("plan.{list}.size"), at => {
    fields.map(field => made.json_at("plan.{list}.{at}.{field}").replace(`"`, "")).join(" ")
  })
}

pub fn orders_in(made: Reply) -> List<Text> {
  listed(made, "final_purchase.orders", ["region", "part", "quantity", "spare"])
}

pub fn transfers_in(made: Reply) -> List<Text> {
  listed(made, "transfers", ["holder", "part", "quantity", "to_region"])
}

// An exhaustive plan's changeover dates, its total, and its purchase's cost and saving.
pub fn outline(made: Reply) -> Text {
  expect made.text_at("plan.search") == "exhaustive"
  dates = listed(made, "changeovers", ["new_from"]).join(" ")
  purchase = if made.json_at("plan.final_purchase") == "null" {
    "no purchase"
  } else {
    "{made.json_at("plan.final_purchase.cost")} saves {made.json_at("plan.final_purchase.saves")}"
  }

  "{dates}, total {made.json_at("plan.costs.total")}, {purchase}"
}
