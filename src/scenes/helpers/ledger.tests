// A plain model of where every piece is, to check the server against. It calls none of the server's
// code.
import json { Json }
import random { Rng }
import server/scenarios { Reply, TestClient }

// The depot and the site N1 are in the north, and the rest are in the south.
const holders: List<Text> = ["depot", "crew", "rival"]
const accounts: List<Text> = ["admin", "depot", "crew", "rival"]
const sites: List<Text> = ["N1", "S1", "S2"]
const parts: List<Text> = ["R1", "R2", "B1", "B2"]

pub data Pieces is Json { part: Text, quantity: Int, in_place_of: Text? = none }
pub data Holding is Json { holder: Text, part: Text, quantity: Int }
pub data Shipment is Json { sender: Text?, receiver: Text, part: Text, quantity: Int }
pub data Installation is Json { site: Text, holder: Text, model: Text, pieces: List<Pieces> }

pub type Action =
  | count(Holding)
  | ship(Shipment)  // It's an order if it has no sender.
  | receive(by: Text, id: Int)
  | cancel(by: Text, id: Int)
  | install(Installation)
  | undo(by: Text, site: Text)

pub data Ledger {
  stock: Map<(Text, Text), Int> = Map(),  // By holder and part. It has no zeros.
  shipments: Map<Int, Shipment> = Map(),
  installations: Map<Text, Installation> = Map(),
}

// ## The rules

// Returns the status that the action should get. `new_id` is for a shipment that it adds.
pub fn Ledger.apply(edit self, action: Action, new_id: Int) -> Int {
  var next = copy self
  status = next.move_pieces(action, new_id)
  if status >= 400 { return status }
  if next.stock.any((_, quantity) => quantity < 0 or quantity > 1_000_000) { return 409 }

  next.stock.retain((_, quantity) => quantity > 0)
  self = next
  status
}

fn Ledger.move_pieces(edit self, action: Action, new_id: Int) -> Int {
  match action {
    :count(counted) => @stock[(copy counted.holder, copy counted.part)] = counted.quantity
    :ship(sent) => {
      if sent.sender == sent.receiver { return 400 }
      if sent.sender is some(sender) { @add(sender, sent.part, -sent.quantity) }
      @shipments[new_id] = sent
      return 201
    }
    :receive(by, id) => {
      sent = @shipments.swap_remove(id) else return 404
      if by != sent.receiver { return 404 }
      @add(by, sent.part, sent.quantity)
    }
    :cancel(by, id) => {
      sent = @shipments.swap_remove(id) else return 404
      if by != "admin" and sent.sender != by { return 404 }
      if sent.sender is some(sender) { @add(sender, sent.part, sent.quantity) }
    }
    :install(done) => {
      if (done.holder == "depot") != (done.site == "N1") { return 403 }
      if @installations.has(done.site) { return 409 }
      for used in done.pieces { @add(done.holder, used.part, -used.quantity) }
      @installations[done.site] = done
      return 201
    }
    :undo(by, site) => {
      done = @installations.swap_remove(site) else return 404
      if by != "admin" and by != done.holder { return 404 }
      for used in done.pieces { @add(done.holder, used.part, used.quantity) }
    }
  }

  204
}

fn Ledger.add(edit self, holder: Text, part: Text, change: Int) {
  @stock.get_or_insert((copy holder, copy part), 0) += change
}

// Counts a part wherever it is.
pub fn Ledger.totals(self) -> List<Int> {
  parts.map(part => {
    installed = @installations.values().flat_map(done => copy done.pieces)
    holders.sum(holder => @stock.get((copy holder, copy part)) else 0)
      + @shipments.values().filter(sent => sent.part == part).sum(sent => sent.quantity)
      + installed.filter(used => used.part == part).sum(used => used.quantity)
  })
}

// Whether the calls, taken one at a time in some order, get these replies and lead to `end`.
pub fn Ledger.explains(self, calls: [(Action, Reply)], end: Ledger) -> Bool {
  if calls.is_empty() { return self == end }

  for at, (action, reply) in calls {
    new_id = if action is :ship(_) and reply.status() == 201 { reply.int_at("id") } else { 0 }
    var next = copy self
    if next.apply(action, new_id) != reply.status() { continue }
    if next.explains(calls[..at] + calls[at + 1..], end) { return true }
  }

  false
}

// ## Making up actions

fn one_of<T: Copy>(edit rng: Rng, choices: [T]) -> T { choices[rng.below(choices.size)] }

// B2 may stand in for B1, and a report may name a part twice.
fn any_set(edit rng: Rng) -> (Text, List<Pieces>) {
  (radio, bracket) = (Pieces { part: "R1", quantity: 1 }, Pieces { part: "B1", quantity: 1 })
  match rng.below(3) {
    0 => ("old", [radio, bracket, bracket])
    1 => ("old", [radio, bracket, Pieces { part: "B2", quantity: 1, in_place_of: "B1" }])
    else => ("new", [Pieces { part: "R2", quantity: 1 }, Pieces { part: "B2", quantity: 2 }])
  }
}

// Most actions are taken by someone who may, and the rest by anyone.
pub fn Ledger.any_action(self, edit rng: Rng) -> Action {
  (holder, anyone) = (one_of(edit rng, holders), one_of(edit rng, accounts))
  (part, site) = (one_of(edit rng, parts), one_of(edit rng, sites))
  id = rng.choice(@shipments.keys()) else 1
  rightful = if rng.chance(0.6) { copy self } else { Ledger {} }

  match rng.below(12) {
    0 => :count(Holding { holder, part, quantity: one_of(edit rng, [0, 1, 5, 1_000_000]) })
    1 => :ship(Shipment { sender: none, receiver: holder, part, quantity: rng.between(1, 4) })
    2..=4 => {
      receiver = one_of(edit rng, holders)
      :ship(Shipment { sender: holder, receiver, part, quantity: rng.between(1, 4) })
    }
    5 | 6 => :receive(rightful.shipments.get(id)?.receiver else holder, id)
    7 => :cancel(rightful.shipments.get(id)?.sender else anyone, id)
    8 | 9 => :undo(rightful.installations.get(site)?.holder else anyone, site)
    else => {
      (model, pieces) = any_set(edit rng)
      :install(Installation { site, holder, model, pieces })
    }
  }
}

// ## The server's side

pub fn Action.caller(self) -> Text {
  match self {
    :count(counted) => counted.holder
    :ship(sent) => sent.sender else "admin"
    :install(done) => done.holder
    :receive(by, _) | :cancel(by, _) | :undo(by, _) => by
  }
}

pub fn Action.send(self, client: TestClient) -> Reply {
  match self {
    :count(counted) =>
      client.put("/stock/{counted.part}", json.object().put("quantity", counted.quantity).finish())
    :ship(sent) => {
      body = json.object()
        .put("receiver", sent.receiver)
        .put("part", sent.part)
        .put("quantity", sent.quantity)
        .put("due_on", "2027-03-04")
      client.post(if sent.sender is none { "/orders" } else { "/transfers" }, body.finish())
    }
    :receive(_, id) => client.post("/shipments/{id}/arrival", "")
    :cancel(_, id) => client.delete("/shipments/{id}")
    :install(done) => {
      body = json.object().put("model", done.model).put("pieces", done.pieces)
      client.post("/sites/{done.site}/installation", body.finish())
    }
    :undo(_, site) => client.delete("/sites/{site}/installation")
  }
}

pub fn Ledger.seen_by(planner: TestClient) -> Ledger {
  var seen = Ledger {}
  for each in json.decode<List<Holding>>(planner.get("/stock").json_at("items")) {
    seen.add(each.holder, each.part, each.quantity)
  }

  listed = planner.get("/shipments")
  for i, sent in json.decode<List<Shipment>>(listed.json_at("items")) {
    seen.shipments[listed.int_at("items.{i}.id")] = sent
  }

  for done in json.decode<List<Installation>>(planner.get("/installations").json_at("items")) {
    seen.installations[done.site] = done
  }

  seen
}
