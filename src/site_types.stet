// The routes for types of site, each of which has a compatible set for either model.
import error
import json { Json }
import sql { Row }
import server/db { Tx }
import server/http { SignedIn, Staff }
import server/verbs { Verbs }
import ./access
import ./catalog { PartSet, Line, Model, SiteType }
import ./parts
import ./quotas
import ./units { Code }

pub fn add_routes(edit router: http.Router<Text>) {
  router.query("GET /site-types", all)
  router.change("PUT /site-types/:code", put_site_type)
}

data LineRow is Row { site_type: Code, model: Model, line: Line }

pub fn all(caller: SignedIn<Text>, edit tx: Tx) -> List<SiteType> {
  rows = tx.all<LineRow>("select * from {access.set_lines(caller)} order by site_type, part")

  var site_types = List<SiteType>()
  for code, of_type in rows.group_by(each => copy each.site_type) {
    site_types.push(SiteType {
      code,
      old_set: lines_of(of_type, :old),
      new_set: lines_of(of_type, :new),
    })
  }

  site_types
}

fn lines_of(rows: [LineRow], model: Model) -> PartSet {
  rows.filter(each => each.model == model).map(each => copy each.line)
}

data Sets is Json { old_set: PartSet, new_set: PartSet }

fn put_site_type(planner: Staff<Text>, edit tx: Tx, code: Code, sets: Sets) {
  site_type = SiteType { code, old_set: sets.old_set, new_set: sets.new_set }
  known_parts = parts.all(planner, edit tx)

  var rows = List<LineRow>()
  for model in Model.all {
    set = site_type.set_for(model)
    if catalog.set_flaw(set, model, known_parts) is some(flaw) {
      fail error.with_field(parts.refusal(flaw), "{model.name}_set")
    }

    for line in set { rows.push(LineRow { site_type: code, model, line }) }
  }

  site_types = access.editable_site_types(planner)
  tx.execute("insert into {site_types} (code) values ({code}) on conflict (code) do nothing")
  quotas.enforce_on(edit tx, site_types, quotas.site_types)

  lines = access.editable_set_lines(planner)
  tx.execute("delete from {lines} where site_type = {code}")
  _ = tx.insert_all(lines, rows)
}
