// The parts, and which of them go together.
import json { Json }
import sql { Row }
import time { Date }
import ./units { Code, Days, Price }

pub type Kind = radio | bracket | cable | other
pub Kind is Json
pub Kind is Row

// A part that both models use counts as new, since the changeover doesn't strand it.
pub type Model = old | new
pub Model is Json
pub Model is Row

pub type PackSize = Int where 1 <= it <= 10_000
pub type MinimumOrder = Int where 0 <= it <= 100_000

// Each amount of money is for one piece.
pub data Part {
  code: Code,
  kind: Kind,
  model: Model,
  price: Price,
  stranded_value: Price,  // What's lost if it's old, and left over.
  transfer_cost: Price,   // The cost of moving it to another region.
  lead_days: Days,        // How long an order takes to arrive.
  last_order_day: Date?,  // An old part that has none can't be ordered.

  // The supplier's terms, both in pieces.
  pack_size: PackSize = 1,          // Each region's order is whole packs.
  minimum_order: MinimumOrder = 0,  // For all regions together, unless none is bought.
}

pub Part is Json
pub Part is Row { keyed_by = ["code"] }

pub fn Part.has_terms(self) -> Bool { @pack_size > 1 or @minimum_order > 0 }

spec fn part_named(code: Code, parts: [Part]) -> Part? {
  parts.get(try parts.find_where(each => each.code == code))
}

// ## Sets

pub type PerSite = Int where 1 <= it <= 1000
pub data Line is Json, Row { part: Code, quantity: PerSite }

// All the parts that make one working installation.
pub type PartSet = List<Line> where 1 <= it.size <= 20

pub data SiteType is Json { code: Code, old_set: PartSet, new_set: PartSet }

pub fn SiteType.set_for(self, model: Model) -> [Line] {
  match model {
    :old => @old_set
    :new => @new_set
  }
}

pub type Flaw =
  | unknown_part
  | repeated_part
  | no_radio
  | other_models_radio
  | old_part_in_new_set
  | different_kinds

spec fn is_radio(code: Code, parts: [Part]) -> Bool {
  part_named(code, parts) is some(part) and part.kind is :radio
}

spec fn is_of_model(code: Code, model: Model, parts: [Part]) -> Bool {
  part_named(code, parts) is some(part) and part.model == model
}

// A new set has no old parts, so that changing over is always possible, whatever stock is left.
pub spec fn is_compatible(lines: [Line], model: Model, parts: [Part]) -> Bool {
  (any line in lines { is_radio(line.part, parts) }) and every line in lines {
    part_named(line.part, parts) is not none
      and lines.count(other => other.part == line.part) <= 1
      and if model is :new or is_radio(line.part, parts) {
        is_of_model(line.part, model, parts)
      } else {
        true
      }
  }
}

pub fn set_flaw(lines: [Line], model: Model, parts: [Part]) -> Flaw? {
  claim (result is none) == is_compatible(lines, model, parts)

  var has_radio = false
  for line in lines {
    part = parts.first_where(each => each.code == line.part) else return :unknown_part
    if lines.count(other => other.part == line.part) > 1 { return :repeated_part }
    if part.kind is :radio and part.model != model { return :other_models_radio }
    if model is :new and part.model is :old { return :old_part_in_new_set }
    if part.kind is :radio { has_radio = true }
  }

  if has_radio { none } else { :no_radio }
}

// ## Substitutions

// One piece of `part` may be used wherever a set lists one of `stands_in_for`.
pub data Substitution is Json, Row { part: Code, stands_in_for: Code }

// A radio of the other model would be left with the wrong brackets and cables.
pub spec fn is_like_for_like(entry: Substitution, parts: [Part]) -> Bool {
  stand_in = part_named(entry.part, parts) else return false
  listed = part_named(entry.stands_in_for, parts) else return false
  entry.part != entry.stands_in_for
    and stand_in.kind == listed.kind
    and (listed.kind is not :radio or stand_in.model == listed.model)
}

pub fn Substitution.flaw(self, parts: [Part]) -> Flaw? {
  claim (result is none) == is_like_for_like(self, parts)

  stand_in = parts.first_where(each => each.code == @part) else return :unknown_part
  listed = parts.first_where(each => each.code == @stands_in_for) else return :unknown_part
  if @part == @stands_in_for { return :repeated_part }
  if stand_in.kind != listed.kind { return :different_kinds }
  if stand_in.kind is :radio and stand_in.model != listed.model { return :other_models_radio }
  none
}

pub fn can_serve(part: Code, listed: Code, substitutions: [Substitution]) -> Bool {
  // It takes an entry for this very pair, in this direction.
  claim result
    == (part == listed
      or any entry in substitutions { entry.part == part and entry.stands_in_for == listed })

  part == listed or substitutions.any(entry => entry.part == part and entry.stands_in_for == listed)
}

// ## Complete sets

// Some pieces of one part at a site. If they're stand-ins, it names the part that they replace.
pub data Pieces is Json, Row { part: Code, quantity: PerSite, in_place_of: Code? = none }

pub fn Pieces.listed(self) -> Code { @in_place_of else @part }

// Every line is filled exactly, nothing is extra, and each stand-in was allowed in that direction.
pub spec fn makes_complete_set(
  set: [Pieces],
  lines: [Line],
  substitutions: [Substitution],
) -> Bool {
  (every line in lines {
    line.quantity == set.sum(pieces => if (pieces.in_place_of else pieces.part) == line.part {
      pieces.quantity
    } else {
      0
    })
  })
    and (every pieces in set {
      any line in lines { line.part == (pieces.in_place_of else pieces.part) }
    })
    and (every pieces in set {
      if pieces.in_place_of is some(listed) and listed != pieces.part {
        any entry in substitutions { entry.part == pieces.part and entry.stands_in_for == listed }
      }
    })
}

pub fn is_complete(set: [Pieces], lines: [Line], substitutions: [Substitution]) -> Bool {
  claim result == makes_complete_set(set, lines, substitutions)

  lines.all(
    line => line.quantity
      == set.sum(pieces => if pieces.listed() == line.part { Int(pieces.quantity) } else { 0 })
  )
    and set.all(pieces => lines.any(line => line.part == pieces.listed()))
    and set.all(pieces => can_serve(pieces.part, pieces.listed(), substitutions))
}

// A part that no line lists, and that may stand in for none of them, never ends up at the site. It
// makes no difference what may stand in for that part.
pub proof fn no_stray_part(
  set: [Pieces],
  lines: [Line],
  substitutions: [Substitution],
  stray: Code,
) {
  require makes_complete_set(set, lines, substitutions)
  require every line in lines { line.part != stray }
  require every entry in substitutions {
    if entry.part == stray {
      every line in lines { line.part != entry.stands_in_for }
    }
  }

  claim every pieces in set { pieces.part != stray }
}

// However stand-ins are used, a site ends up with a radio, and never with the other model's. Nor
// does it get a cable where it needs a bracket.
pub proof fn no_mismatched_site(
  set: [Pieces],
  lines: [Line],
  model: Model,
  parts: [Part],
  substitutions: [Substitution],
) {
  require is_compatible(lines, model, parts)
  require every entry in substitutions { is_like_for_like(entry, parts) }
  require makes_complete_set(set, lines, substitutions)

  claim any pieces in set { is_radio(pieces.part, parts) }
  claim every pieces in set {
    if is_radio(pieces.part, parts) { is_of_model(pieces.part, model, parts) }
  }

  claim every pieces in set {
    part_named(pieces.part, parts) is some(fitted)
      and part_named(pieces.in_place_of else pieces.part, parts) is some(listed)
      and fitted.kind == listed.kind
  }
}
