fn part(code: Code, kind: Kind, model: Model) -> Part {
  Part {
    code,
    kind,
    model,
    price: 1,
    stranded_value: 1,
    transfer_cost: 0,
    lead_days: 0,
    last_order_day: none,
  }
}

fn sample_parts() -> List<Part> {
  [
    part("R1", :radio, :old),
    part("R2", :radio, :new),
    part("B1", :bracket, :old),
    part("B2", :bracket, :new),
  ]
}

fn flaw_in(codes: [Code], model: Model) -> Flaw? {
  combination_flaw(codes.map(code => Line { part: code, quantity: 1 }), model, sample_parts())
}

test "a combination has its own model's radio, and a new one has nothing old" {
  expect flaw_in(["R1", "B1"], :old) is none and flaw_in(["R2", "B2"], :new) is none
  expect flaw_in(["R1", "B2"], :old) is none
  expect flaw_in(["R2", "B1"], :new) == :old_part_in_new_set
  expect flaw_in(["R1", "R2"], :old) == :other_models_radio
  expect flaw_in(["B1"], :old) == :no_radio
  expect flaw_in(["R1", "B1", "B1"], :old) == :repeated_part
  expect flaw_in(["R1", "B9"], :old) == :unknown_part
}
