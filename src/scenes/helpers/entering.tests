// Gives a made-up rollout to the server through its routes, as its users would.
import json
import server/scenarios { Reply, TestClient }
import /src/planning/rollout { Lot, Rollout, Site }
import ./steps { add_holder, count, planner, shipment }

fn accept(reply: Reply) { expect reply.status() < 300 }

// Returns the rollout in the order that the server reads one, which settles ties between plans.
pub fn in_order(take world: Rollout) -> Rollout {
  parts = world.parts.values().sorted_by(part => part.code[..])
  world.parts = Map.of(parts, part => (copy part.code, copy part))
  for code in world.site_types.keys() {
    edit sets = world.site_types[code]
    sets.old_set = sets.old_set.sorted_by(line => line.part[..])
    sets.new_set = sets.new_set.sorted_by(line => line.part[..])
  }

  world.substitutions.sort_by(entry => (entry.part[..], entry.stands_in_for[..]))
  world.sites.sort_by(site => (site.planned_on, site.code[..]))
  world.lots.sort_by(
    lot => (lot.part[..], lot.holder[..], lot.due_on?.day_number() else 0, lot.quantity)
  )
  world
}

pub fn enter(world: Rollout) {
  enter_catalog(world)
  accept(planner().post("/sites", json.object().put("sites", world.sites).finish()))

  hub = add_holder("hub", "north")
  var holders = Map<Text, TestClient>()
  for at, lot in world.lots {
    if not holders.has(lot.holder) {
      role = if lot.holder.ends_with("-crew") { "contractor" } else { "warehouse" }
      holders[lot.holder] = add_holder(lot.holder, lot.region, role)
    }

    if lot.due_on is none {
      count(holders[lot.holder], lot.part, lot.quantity)
    } else if at % 2 == 0 {
      accept(planner().post("/orders", shipment_of(lot)))
    } else {
      count(hub, lot.part, lot.quantity)
      accept(hub.post("/transfers", shipment_of(lot)))
    }
  }

  enter_distractions(hub, world)
}

fn enter_catalog(world: Rollout) {
  for code, region in world.regions {
    accept(planner().put("/regions/{code}", without_code(json.encode(region))))
  }

  for code, part in world.parts {
    accept(planner().put("/parts/{code}", without_code(json.encode(part))))
  }

  for code, sets in world.site_types {
    accept(planner().put("/site-types/{code}", without_code(json.encode(sets))))
  }

  for entry in world.substitutions {
    accept(planner().put("/substitutions/{entry.part}/for/{entry.stands_in_for}", ""))
  }
}

// The code is each record's first field.
fn without_code(record: Str) -> Text {
  "\{" + (record.cut(',').1 else panic("there's more than a code"))
}

// None of these may show in a plan: orders that have arrived, the site that they went into, a
// canceled order, and new parts, whether in stock or on their way.
fn enter_distractions(hub: TestClient, world: Rollout) {
  radio = Lot { holder: "hub", region: "north", part: "R1", quantity: 1, due_on: world.today }
  for lot in [radio, Lot { ..radio, part: "B1", quantity: 2 }] {
    id = planner().post("/orders", shipment_of(lot)).int_at("id")
    accept(hub.post("/shipments/{id}/arrival", ""))
  }

  done: List<Site> = [
    Site { code: "done", region: "north", site_type: "rooftop", planned_on: world.today },
  ]
  accept(planner().post("/sites", json.object().put("sites", done).finish()))
  accept(hub.post("/sites/done/installation", `{"model":"old"}`))

  canceled = planner().post("/orders", shipment_of(radio)).int_at("id")
  accept(planner().delete("/shipments/{canceled}"))

  count(hub, "B2", 9)
  accept(planner().post("/orders", shipment_of(Lot { ..radio, part: "R2" })))
}

fn shipment_of(lot: Lot) -> Text {
  due_on = lot.due_on else panic("it's on its way")
  shipment(lot.holder, lot.part, lot.quantity, "{due_on}")
}
