fn part(code: Code, kind: Kind, model: Model) -> Part {
  Part {
    code,
    kind,
    model,
    price: 1,
    stranded_value: 1,
    transfer_cost: 0,
    lead_days: 0,
    last_order_day: none,
  }
}

fn sample_parts() -> List<Part> {
  [
    part("R1", :radio, :old),
    part("R2", :radio, :new),
    part("B1", :bracket, :old),
    part("B2", :bracket, :new),
    part("C1", :cable, :old),
    part("X1", :other, :old),
    part("X2", :other, :new),
  ]
}

fn flaw_in(codes: [Code], model: Model) -> Flaw? {
  set_flaw(codes.map(code => Line { part: code, quantity: 1 }), model, sample_parts())
}

test "a set has its own model's radio, and a new one has nothing old" {
  expect flaw_in(["R1", "B1"], :old) is none and flaw_in(["R2", "B2"], :new) is none
  expect flaw_in(["R1", "B2"], :old) is none
  expect flaw_in(["R2", "B1"], :new) == :old_part_in_new_set
  expect flaw_in(["R1", "R2"], :old) == :other_models_radio
  expect flaw_in(["B1"], :old) == :no_radio
  expect flaw_in(["R1", "B1", "B1"], :old) == :repeated_part
  expect flaw_in(["R1", "B9"], :old) == :unknown_part
}

fn allowing(part_code: Code, stands_in_for: Code) -> Substitution {
  Substitution { part: part_code, stands_in_for }
}

test "a stand-in is of the same kind, and a radio is of the same model too" {
  expect allowing("B2", "B1").flaw(sample_parts()) is none
  expect allowing("B1", "B2").flaw(sample_parts()) is none
  expect allowing("R2", "R1").flaw(sample_parts()) == :other_models_radio
  expect allowing("B1", "R1").flaw(sample_parts()) == :different_kinds
  expect allowing("B1", "B1").flaw(sample_parts()) == :repeated_part
  expect allowing("B1", "B9").flaw(sample_parts()) == :unknown_part
}

test "a part of kind other is an accessory, and stands in only for its own kind" {
  expect flaw_in(["R1", "X1", "X2"], :old) is none and flaw_in(["R2", "X2"], :new) is none
  expect flaw_in(["X1"], :old) == :no_radio
  expect flaw_in(["R2", "X1"], :new) == :old_part_in_new_set
  expect allowing("X1", "X2").flaw(sample_parts()) is none

  for code in ["R1", "B1", "C1"] {
    expect allowing("X1", code).flaw(sample_parts()) == :different_kinds
    expect allowing(code, "X1").flaw(sample_parts()) == :different_kinds
  }
}

test "a substitution works one way, and doesn't chain" {
  substitutions = [allowing("A", "B"), allowing("B", "C")]
  expect can_serve("A", "B", substitutions) and can_serve("B", "C", substitutions)
  expect not can_serve("B", "A", substitutions) and not can_serve("A", "C", substitutions)
}

test "a set is complete only if it fills each line exactly" {
  lines = [Line { part: "R1", quantity: 1 }, Line { part: "B1", quantity: 2 }]
  radio = Pieces { part: "R1", quantity: 1 }
  bracket = Pieces { part: "B1", quantity: 1 }
  stand_in = Pieces { part: "B2", quantity: 1, in_place_of: "B1" }

  expect is_complete([radio, bracket, bracket], lines, [])
  expect is_complete([radio, bracket, stand_in], lines, [allowing("B2", "B1")])
  expect not is_complete([radio, bracket, stand_in], lines, [allowing("B1", "B2")])
  expect not is_complete([radio, bracket], lines, [])
  expect not is_complete([radio, bracket, bracket, bracket], lines, [])
  expect not is_complete([radio, bracket, bracket, Pieces { part: "B2", quantity: 1 }], lines, [])
}
