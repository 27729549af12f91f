// The routes for sites, and the dates that they're planned for.
import error
import json { Json }
import server/db { Page, Tx }
import server/http { SignedIn, Staff }
import server/owned
import server/verbs { Verbs }
import ./access
import ./planning/rollout { Site }
import ./quotas
import ./regions
import ./units { Code }

pub fn add_routes(edit router: http.Router<Text>) {
  router.read("GET /sites", list_sites)
  router.with(http.Options { max_body: 1 << 20 }, group => group.change("POST /sites", put_sites))
  router.change("DELETE /sites/:code", remove_site)
}

data Filter is http.Query { region: Code? = none, is_installed: Bool? = none }

fn list_sites(caller: SignedIn<Text>, filter: Filter, paging: owned.Wanted<500>) -> Page<Site> {
  var rows = access.sites(caller)
  if filter.region is some(region) { rows = rows.where("region = {region}") }
  if filter.is_installed is some(wanted) {
    rows = rows.where("(code in (select site from {access.installed_sites()})) = {wanted}")
  }

  db.page<Site>(rows, "code", paging.page())
}

type Batch = List<Site> where 1 <= it.size <= 2000
data Schedule is Json { sites: Batch }

// Adds the sites that are new, and replaces the others.
fn put_sites(planner: Staff<Text>, edit tx: Tx, schedule: Schedule) {
  codes = schedule.sites.map(site => copy site.code)
  error.check(Set.of(codes).size == codes.size, "A site is named twice.", code: "repeated_site")
  check_not_installed(edit tx, codes)
  regions.check_exist(edit tx, planner, schedule.sites.map(site => copy site.region))

  site_types = tx.all<Code>("select code from {access.editable_site_types(planner)}")
  error.check(
    schedule.sites.all(site => site_types.has(site.site_type)),
    "There's no such type of site.",
    code: "unknown_site_type",
  )

  sites = access.editable_sites(planner)
  _ = tx.insert_all(sites, schedule.sites, on_conflict: """
    (code) do update
    set region = excluded.region, site_type = excluded.site_type, planned_on = excluded.planned_on
    """)
  quotas.enforce_on(edit tx, sites, quotas.sites)
}

fn remove_site(planner: Staff<Text>, edit tx: Tx, code: Code) {
  check_not_installed(edit tx, [code])
  tx.must_change("delete from {access.editable_sites(planner)} where code = {code}")
}

pub fn check_not_installed(edit tx: Tx, codes: [Code]) {
  installed =
    tx.one<Code>("select site from {access.installed_sites()} where site = any({codes}) limit 1")
  if installed is some(code) {
    fail error.with_field(
      error.conflict("That site is already installed.", code: "installed"),
      code,
    )
  }
}
