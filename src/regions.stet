// The routes for rollout regions.
import error
import json { Json }
import time { Date }
import server/db { Tx }
import server/http { SignedIn, Staff }
import server/verbs { Verbs }
import ./access
import ./planning/rollout { Region }
import ./quotas
import ./units { Code, Days }

pub fn add_routes(edit router: http.Router<Text>) {
  router.read("GET /regions", list_regions)
  router.change("PUT /regions/:code", put_region)
}

fn list_regions(caller: SignedIn<Text>) -> List<Region> {
  db.all<Region>("select * from {access.regions(caller)} order by code")
}

data RegionDetails {
  transfer_days: Days,
  has_switched: Bool? = none,          // If it's left out, it stays as it was. It can't be null.
  earliest_changeover: Date?? = none,  // If it's left out or null, there's none.
}

RegionDetails is Json { null_is_none = false }

fn put_region(planner: Staff<Text>, edit tx: Tx, code: Code, details: RegionDetails) {
  regions = access.editable_regions(planner)
  stored = tx.one<Region>("select * from {regions} where code = {code}")
  has_switched = details.has_switched else stored?.has_switched else false
  earliest: Date? = details.earliest_changeover else none
  tx.execute("""
    insert into {regions} (code, transfer_days, has_switched, earliest_changeover)
    values ({code}, {details.transfer_days}, {has_switched}, {earliest})
    on conflict (code) do update
    set transfer_days = excluded.transfer_days, has_switched = excluded.has_switched,
      earliest_changeover = excluded.earliest_changeover
    """)
  quotas.enforce_on(edit tx, regions, quotas.regions)
}

pub fn check_exist(edit tx: Tx, planner: Staff<Text>, codes: [Code]) {
  known = tx.all<Code>("select code from {access.editable_regions(planner)}")
  error.check(codes.all(code => known.has(code)), "There's no such region.", code: "unknown_region")
}
