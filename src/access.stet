// Who is calling, and which rows they may reach. A statement takes each table from one of these
// functions, so a handler can't forget the rule.

import keys
import sql
import server/auth
import server/http { SignedIn, Staff }
import server/tables

// ## Callers

// The library knows a role by its rank, and calls those who have this one staff.
pub const planner_rank = 1

const admin_id: Str = "1"

// The first planner's token is a setting.
pub fn sign_in(request: http.SignInRequest, admin_token: keys.Key) -> auth.SignIn<Text> {
  proof = auth.verify_key("ADMIN_TOKEN", request.bearer(), admin_token) catch e {
    return auth.key_unavailable(e)
  }

  auth.by_proof_lookup(proof, _ => :found(copy admin_id, planner_rank))
}

// ## What planners enter, and everyone may read

pub type Regions {}

Regions is tables.Shared {
  name = "region"
  fixed = ["code"]
}

pub fn regions(_: SignedIn<Text>) -> sql.Rows<Regions> { Regions.rows().read_only() }

pub fn editable_regions(_: Staff<Text>) -> sql.Writable<Regions, sql.Everyone> { Regions.rows() }
