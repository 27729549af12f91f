// The parts, and which of them go together.
import json { Json }
import sql { Row }
import time { Date }
import ./units { Code, Days, Price }

pub type Kind = radio | bracket | cable | other
pub Kind is Json
pub Kind is Row

// A part that both models use counts as new, since the changeover doesn't strand it.
pub type Model = old | new
pub Model is Json
pub Model is Row

// Each amount of money is for one piece.
pub data Part {
  code: Code,
  kind: Kind,
  model: Model,
  price: Price,
  stranded_value: Price,  // What's lost if it's old, and left over.
  transfer_cost: Price,   // The cost of moving it to another region.
  lead_days: Days,        // How long an order takes to arrive.
  last_order_day: Date?,  // An old part that has none can't be ordered.
}

pub Part is Json
pub Part is Row { keyed_by = ["code"] }
