// The routes that make and keep plans. A plan is advice: it reserves nothing, and never changes.
import error
import json { AsText, Json, RawJson }
import sql { Row }
import time
import server/db { Page, Tx }
import server/http { Created, Staff }
import server/owned
import server/row
import server/verbs { Verbs }
import ./access
import ./parts
import ./planning/advice { Refusal }
import ./planning/report
import ./planning/rollout { Lot, Region, Rollout, Site }
import ./planning/search { Limits }
import ./quotas
import ./site_types
import ./substitutions
import ./units { Code, Money }

pub fn add_routes(edit router: http.Router<Text>) {
  // The search is slow, so it runs between two transactions, and not inside one.
  router.with(http.Options { time_limit: 15m, cpu: 10s, memory: 2 << 30 }, group => {
    group.write("POST /plans", make_plan)
  })

  router.read("GET /plans", list_plans)
  router.read("GET /plans/:id", show_plan)
  router.query("GET /plans/:id/sites", list_site_sets)
  router.change("DELETE /plans/:id", remove_plan)
}

// ## Making a plan

// A plan is saved as the JSON that it's shown in, so it reads the same whatever changes later.
data SavedPlan is Json, Row { id: Int, made_by: Code, made_at: Moment, plan: AsText<RawJson> }
data SavedSet is Row { site: Code, region: Code, content: AsText<RawJson> }

type Made { plan: RawJson, total_cost: Money, sets: List<SavedSet> }

fn make_plan(planner: Staff<Text>, request: http.Request) -> Created<SavedPlan> {
  // Nobody waits for a search whose plan there was already no room to save.
  claim before advice.advise(_, _) { quotas.enforce(_, quotas.plans) returned _ }

  rollout = db.snapshot(tx => {
    check_room(edit tx, planner)
    read_rollout(edit tx, planner)
  })

  made = request.compute(() => Frozen.of(make(rollout)))
  Created(db.transaction(tx => save(edit tx, planner, made)))
}

fn check_room(edit tx: Tx, planner: Staff<Text>) {
  quotas.enforce(quotas.count(edit tx, access.plans(planner)) + 1, quotas.plans)
}

fn read_rollout(edit tx: Tx, planner: Staff<Text>) -> Rollout {
  caller = http.caller_of_staff(planner)
  regions = tx.all<Region>("select * from {access.regions(caller)} order by code")

  Rollout {
    today: time.date(Clock.now()),
    regions: Map.of(regions, region => (copy region.code, copy region)),
    parts: Map.of(parts.all(planner, edit tx), part => (copy part.code, copy part)),
    site_types: Map.of(site_types.all(caller, edit tx), each => (copy each.code, copy each)),
    substitutions: substitutions.all(caller, edit tx),
    sites: tx.all<Site>("""
      select * from {access.sites(caller)}
      where not exists (select 1 from {access.installed_sites()} done where done.site = site.code)
      order by planned_on, code
      """),
    lots: read_old_stock(edit tx, planner),
  }
}

fn read_old_stock(edit tx: Tx, planner: Staff<Text>) -> List<Lot> {
  tx.all<Lot>("""
    select lot.holder, holder.region, lot.part, lot.quantity, lot.due_on
    from (
      select holder, part, quantity, null::date as due_on from {access.all_stock(planner)}
      union all
      select receiver, part, quantity, due_on from {access.all_shipments(planner)}
    ) lot
    join {access.directory()} holder on holder.name = lot.holder
    join {access.editable_parts(planner)} on part.code = lot.part
    where part.model = 'old' and lot.quantity > 0 and holder.region is not null
    order by lot.part, lot.holder, lot.due_on nulls first, lot.quantity
    """)
}

fn make(rollout: Rollout) -> Made {
  advised = advice.advise(rollout, Limits.suited_to(rollout)) catch why { fail explain(why) }
  Made {
    plan: json.encode_raw(report.plan(rollout, advised)),
    total_cost: advised.chosen.accounts.costs.total,
    sets: advised.chosen.proposed.assignments.map(assignment => {
      set = report.site_set(rollout, assignment)
      SavedSet { site: set.site, region: set.region, content: AsText(json.encode_raw(set)) }
    }),
  }
}

fn explain(why: Refusal) -> error.Error {
  (shortage, conflict) = match why {
    :cannot_be_equipped(short) => (
      short,
      error.conflict(
        "This site's region is {short.quantity} short before its earliest changeover.",
        code: "not_enough_old_parts",
      ),
    )
    :purchase_does_not_pay(short) => (
      short,
      error.conflict(
        "This site's region is {short.quantity} short before its earliest changeover, and no purchase was found that saves more than it costs.",
        code: "purchase_does_not_pay",
      ),
    )
  }

  error.with_field(conflict, "{shortage.first_site.code}.{shortage.part}")
}

data SetRow is Row { plan_id: Int, set: SavedSet }

fn save(edit tx: Tx, planner: Staff<Text>, made: Made) -> SavedPlan {
  check_room(edit tx, planner)  // Another plan may have been saved during the search.
  saved = row.required(tx.execute_one<SavedPlan>("""
    insert into {access.plans(planner)} (made_by, total_cost, plan)
    values ({planner.id}, {made.total_cost}, {AsText(copy made.plan)})
    returning id, made_by, made_at, plan
    """))

  for sets in made.sets.chunks(1000) {
    _ = tx.insert_all(
      access.plan_sites(planner),
      sets.map(set => SetRow { plan_id: saved.id, set }),
    )
  }

  saved
}

// ## Reading plans

data Summary is Json, Row { id: Int, made_by: Code, made_at: Moment, total_cost: Money }

fn list_plans(planner: Staff<Text>) -> List<Summary> {
  db.all<Summary>(
    "select id, made_by, made_at, total_cost from {access.plans(planner)} order by id desc"
  )
}

fn show_plan(planner: Staff<Text>, id: Int) -> SavedPlan {
  error.found(db.find<SavedPlan>(access.plans(planner), id))
}

data Filter is http.Query { region: Code? = none }

fn list_site_sets(
  planner: Staff<Text>,
  edit tx: Tx,
  id: Int,
  filter: Filter,
  paging: owned.Wanted<500>,
) -> Page<RawJson> {
  _ = error.found(tx.find<Summary>(access.plans(planner), id))

  var rows = access.plan_sites(planner).where("plan_id = {id}")
  if filter.region is some(region) { rows = rows.where("region = {region}") }
  page = tx.page<SavedSet>(rows, "site", paging.page())
  Page { items: page.items.map(set => copy set.content.value), next: page.next }
}

fn remove_plan(planner: Staff<Text>, edit tx: Tx, id: Int) {
  tx.must_change("delete from {access.plans(planner)} where id = {id}")
}
