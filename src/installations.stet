// The routes for what has been installed. A site that's installed is left out of later plans.
import error
import json { Json }
import sql { Row }
import server/db { Page, Tx }
import server/http { MaybeStaff }
import server/owned
import server/verbs { Verbs }
import ./access { Holder }
import ./catalog { Model, Pieces }
import ./planning/rollout { Site }
import ./site_types
import ./sites
import ./stock
import ./substitutions
import ./units { Code }

pub fn add_routes(edit router: http.Router<Text>) {
  router.read("GET /installations", list_installations)
  router.change("POST /sites/:code/installation", install)
  router.change("DELETE /sites/:code/installation", undo)
}

data Installation is Json, Row {
  site: Code,
  holder: Code,
  model: Model,
  pieces: json.AsText<List<Pieces>>,
  recorded_at: Moment,
}

fn list_installations(caller: MaybeStaff<Text>, paging: owned.Wanted<500>) -> Page<Installation> {
  db.page<Installation>(access.visible_installations(caller), "site", paging.page())
}

type PiecesUsed = List<Pieces> where it.size <= 200

// If `pieces` is left out, the site got just what its type lists for that model.
data Report is Json { model: Model, pieces: PiecesUsed? = none }

fn install(holder: Holder, edit tx: Tx, code: Code, report: Report) -> http.Response {
  site =
    error.found(tx.one<Site>("select * from {access.sites(holder.caller)} where code = {code}"))
  if site.region != holder.region { fail error.forbidden("That site is in another region.") }
  sites.check_not_installed(edit tx, [code])

  known_types = site_types.all(holder.caller, edit tx)
  site_type = known_types.first_where(each => each.code == site.site_type)
    else panic("a site's type exists, and has its sets")
  lines = site_type.set_for(report.model)
  set = report.pieces else lines.map(line => Pieces { part: line.part, quantity: line.quantity })
  error.check(
    catalog.is_complete(set, lines, substitutions.all(holder.caller, edit tx)),
    "Those pieces aren't a complete, compatible set for that site.",
    code: "incomplete_set",
  )

  for pieces in set {
    stock.adjust(edit tx, access.own_stock(holder), pieces.part, -pieces.quantity)
  }

  tx.execute("""
    insert into {access.installations_by(holder)} (site, holder, model, pieces)
    values ({code}, {holder.caller.id}, {report.model}, {json.AsText(set)})
    """)
  http.empty(201)
}

// For an installation that was recorded by mistake. Its pieces go back to whoever recorded it.
fn undo(caller: MaybeStaff<Text>, edit tx: Tx, code: Code) {
  installation = error.found(
    tx.execute_one<Installation>(
      "delete from {access.undoable_installations(caller)} where site = {code} returning *"
    )
  )

  for pieces in installation.pieces.value {
    stock.adjust(
      edit tx,
      access.stock_of(caller, installation.holder),
      pieces.part,
      pieces.quantity,
    )
  }
}
