// The parts, and which of them go together.
import json { Json }
import sql { Row }
import time { Date }
import ./units { Code, Days, Price }

pub type Kind = radio | bracket | cable | other
pub Kind is Json
pub Kind is Row

// A part that both models use counts as new, since the changeover doesn't strand it.
pub type Model = old | new
pub Model is Json
pub Model is Row

// Each amount of money is for one piece.
pub data Part {
  code: Code,
  kind: Kind,
  model: Model,
  price: Price,
  stranded_value: Price,  // What's lost if it's old, and left over.
  transfer_cost: Price,   // The cost of moving it to another region.
  lead_days: Days,        // How long an order takes to arrive.
  last_order_day: Date?,  // An old part that has none can't be ordered.
}

pub Part is Json
pub Part is Row { keyed_by = ["code"] }

// ## Combinations

pub type PerSite = Int where 1 <= it <= 1000
pub data Line is Json, Row { part: Code, quantity: PerSite }

// All the parts that make one working installation.
pub type Combination = List<Line> where 1 <= it.size <= 20

pub data SiteType is Json { code: Code, old_set: Combination, new_set: Combination }

pub fn SiteType.combination(self, model: Model) -> [Line] {
  match model {
    :old => @old_set
    :new => @new_set
  }
}

pub type Flaw = unknown_part | repeated_part | no_radio | other_models_radio | old_part_in_new_set

// A new set has no old parts, so that changing over is always possible, whatever stock is left.
pub fn combination_flaw(lines: [Line], model: Model, parts: [Part]) -> Flaw? {
  var has_radio = false
  for line in lines {
    part = parts.first_where(each => each.code == line.part) else return :unknown_part
    if lines.count(other => other.part == line.part) > 1 { return :repeated_part }
    if part.kind is :radio and part.model != model { return :other_models_radio }
    if model is :new and part.model is :old { return :old_part_in_new_set }
    if part.kind is :radio { has_radio = true }
  }

  if has_radio { none } else { :no_radio }
}
