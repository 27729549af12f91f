// Pieces are neither made nor lost. The server is compared with helpers/ledger.tests.
import keys { KeyChecks }
import random
import tasks
import server/scenarios { wait }
import /src/main { server_keys, with_server }
import ./helpers/ledger { Action, Ledger }
import ./helpers/setups { stocked_holders }
import ./helpers/steps { install, planner, shipment }

with scenarios
with Keys, KeyChecks = server_keys()

test "the server agrees with a plain ledger, and only a count or an order changes a total" (
  seed: u64,
) {
  set_time_limit(120s)
  with_server(() => {
    clients = stocked_holders()
    var rng = random.new(seed), before = Ledger.seen_by(planner())
    for _ in 0..40 {
      action = before.any_action(edit rng)
      reply = action.send(clients[action.caller()])
      after = Ledger.seen_by(planner())
      expect before.explains([(action, reply)], after)

      may_change_totals = match action {
        :count(_) => true
        :ship(sent) => sent.sender is none
        :cancel(_, id) => before.shipments.get(id) is some(sent) and sent.sender is none
        :receive(_, _) | :install(_) | :undo(_, _) => false
      }

      expect may_change_totals or after.totals() == before.totals()
      before = after
    }
  })
}

test "actions that race have the outcome of taking them one at a time" (seed: u64) {
  set_time_limit(120s)
  with_server(() => {
    clients = stocked_holders()
    var rng = random.new(seed), before = Ledger.seen_by(planner())
    for _ in 0..8 {
      // Each is sent twice, so that every one has a rival for the same rows.
      actions = List.filled_by(2, _ => before.any_action(edit rng))
      calls = tasks.map_index(4, i => {
        action = actions[i % 2]
        (copy action, action.send(clients[action.caller()]))
      })

      after = Ledger.seen_by(planner())
      expect before.explains(calls, after)
      before = after
    }
  })
}

test "whatever fails, an action is done whole or not at all, and a retry does it once" {
  set_time_limit(120s)
  with_server(() => {
    clients = stocked_holders()
    id = clients["depot"].post("/transfers", shipment("crew", "R1", 2)).int_at("id")
    expect install(clients["crew"], "S1").status() == 201

    before = Ledger.seen_by(planner())
    action: Action = each(
      :ship(before.shipments[id]),
      :receive("crew", id),
      :cancel("depot", id),
      :install(ledger.Installation { ..before.installations["S1"], site: "S2" }),
      :undo("crew", "S1"),
    )

    retrying = clients[action.caller()].with_header("idempotency-key", "k")
    _ = simulate(() => action.send(retrying))
    wait(1m)  // A request that was cut off could otherwise commit between the ledger's three reads.
    meanwhile = Ledger.seen_by(planner())

    reply = action.send(retrying)
    after = Ledger.seen_by(planner())
    expect reply.status() < 300 and before.explains([(action, reply)], after)
    expect meanwhile == before or meanwhile == after
  })
}
