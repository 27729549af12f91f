// The routes for parts: what each is, what it's worth and how it can be ordered.
import error
import json { Json }
import time { Date }
import server/db { Tx }
import server/http { Staff }
import server/verbs { Verbs }
import ./access
import ./catalog { Flaw, Kind, MinimumOrder, Model, PackSize, Part }
import ./quotas
import ./units { Code, Days, Price }

pub fn add_routes(edit router: http.Router<Text>) {
  router.query("GET /parts", all)
  router.change("PUT /parts/:code", put_part)
}

pub fn all(planner: Staff<Text>, edit tx: Tx) -> List<Part> {
  tx.all<Part>("select * from {access.editable_parts(planner)} order by code")
}

data PartDetails is Json {
  kind: Kind,
  model: Model,
  price: Price,
  stranded_value: Price? = none,  // If it's left out, it's the price.
  transfer_cost: Price = 0,
  lead_days: Days = 0,
  last_order_day: Date? = none,
  pack_size: PackSize = 1,
  minimum_order: MinimumOrder = 0,
}

fn put_part(planner: Staff<Text>, edit tx: Tx, code: Code, details: PartDetails) {
  if details.model is :new and details.last_order_day is not none {
    fail error.bad_request("Only an old part has a last order day.")
  }

  part = Part {
    code,
    kind: details.kind,
    model: details.model,
    price: details.price,
    stranded_value: details.stranded_value else details.price,
    transfer_cost: details.transfer_cost,
    lead_days: details.lead_days,
    last_order_day: details.last_order_day,
    pack_size: details.pack_size,
    minimum_order: details.minimum_order,
  }

  if part.model is :new and part.has_terms() {
    fail error.bad_request("Only an old part has a pack size or a minimum order.")
  }

  parts = access.editable_parts(planner)
  before = tx.one<Part>("select * from {parts} where code = {code}") else {
    tx.insert(parts, part)
    return quotas.enforce_on(edit tx, parts, quotas.parts)
  }

  // Sets and substitutions were checked against these when they were entered.
  if before.kind != part.kind or before.model != part.model {
    fail error.conflict("A part's kind and model can't be changed.", code: "part_is_fixed")
  }

  tx.save(parts, before, part)
}

pub fn check_exists(edit tx: Tx, code: Code) {
  found = tx.one<Code>("select code from {access.part_names()} where code = {code}")
  if found is none { fail refusal(:unknown_part) }
}

pub fn refusal(flaw: Flaw) -> error.Error {
  reason: error.Sentence = match flaw {
    :unknown_part => "There's no such part."
    :repeated_part => "A part is named twice."
    :no_radio => "A set needs a radio."
    :other_models_radio => "One model's radio can't take the place of the other's."
    :old_part_in_new_set => "A new set can't list an old part, though one may stand in."
    :different_kinds => "A part can only stand in for one of its own kind."
  }

  error.bad_request(reason, code: "{flaw}")
}
