// Who is calling, and which rows they may reach. A statement takes each table from one of these
// functions, so a handler can't forget the rule.

import error
import json { Json }
import keys
import sql { Row }
import server/auth
import server/db { Tx }
import server/http { MaybeStaff, SignedIn, Staff }
import server/tables
import server/verbs
import ./quotas
import ./units { Code }

// ## Callers

// The library knows a role by its rank. Those who have a planner's are its `Staff`.
pub table Role | rank: Int {
  warehouse    | 0
  contractor   | 0
  planner      | 1
}

pub Role is Json
pub Role is Row

pub data Account is Json, Row { name: Code, role: Role, region: Code? }

// The first migration adds this account, which is a planner's.
pub const admin_name: Str = "admin"

// The admin's token is a setting. Every other is stored, as its hash.
pub fn sign_in(request: http.SignInRequest, admin_token: keys.Key) -> auth.SignIn<Text> {
  proof = auth.verify_key("ADMIN_TOKEN", request.bearer(), admin_token) catch e {
    return auth.key_unavailable(e)
  }

  if proof is not none {
    return auth.by_proof_lookup(proof, _ => :found(copy admin_name, Role.planner.rank))
  }

  auth.by_hash(request.bearer(), hash => {
    account = Accounts.whole().find_by_token<Account>("token_hash", hash) else return :unknown
    :found(account.name, account.role.rank)
  })
}

pub type Accounts {}

Accounts is tables.Unowned {
  name = "account"
  Public = Account
}

// Everyone may see who else there is, so as to send them stock.
pub fn directory() -> sql.Rows<Account> { Accounts.readable() }

pub fn editable_accounts(planner: Staff<Text>) -> sql.Writable<Accounts, sql.Everyone> {
  Accounts.whole().for_staff(planner)
}

// The one planner who may get tokens. Any other could use one to outlast being locked out.
pub check Admin { pub readonly planner: Staff<Text> }

pub Admin is verbs.Caller<Text> {
  checks = ["admin"]

  fn admit(take by: Staff<Text>, _given: (), edit _tx: verbs.NoDatabase) -> Admin {
    if by.id != admin_name { fail error.forbidden("Only admin hands out tokens.") }
    Admin { planner: by }
  }
}

// Returns the reply that hands it over. The account's last token stops working.
pub fn issue_token(admin: Admin, edit tx: Tx, name: Code) -> http.Response {
  token = auth.new_token()
  accounts = editable_accounts(admin.planner)
  tx.must_change("update {accounts} set token_hash = {token.hash} where name = {name}")
  http.json_with_token(201, "token", token)
}

// A signed-in warehouse or contractor.
pub check Holder { pub readonly caller: SignedIn<Text>, pub readonly region: Code }

pub Holder is verbs.Caller<Text> {
  checks = ["holder"]

  fn admit(take by: SignedIn<Text>, _given: (), edit tx: Tx) -> Holder {
    account = tx.one<Account>("select * from {directory()} where name = {by.id}")
    region = account?.region else fail error.forbidden("Planners hold no stock.")
    Holder { caller: by, region }
  }
}

// ## What planners enter, and everyone may read

pub type Regions {}

Regions is tables.Shared {
  name = "region"
  fixed = ["code"]
}

pub fn regions(_: SignedIn<Text>) -> sql.Rows<Regions> { Regions.rows().read_only() }

pub fn editable_regions(_: Staff<Text>) -> sql.Writable<Regions, sql.Everyone> { Regions.rows() }

// The lines of each type of site's sets. The table keeps the name that it was created with.
pub type SetLines {}
SetLines is tables.Shared { name = "combination_line" }

pub fn set_lines(_: SignedIn<Text>) -> sql.Rows<SetLines> { SetLines.rows().read_only() }

pub fn editable_set_lines(_: Staff<Text>) -> sql.Writable<SetLines, sql.Everyone> {
  SetLines.rows()
}

pub type Substitutions {}
Substitutions is tables.Shared { name = "substitution" }

pub fn substitutions(_: SignedIn<Text>) -> sql.Rows<Substitutions> {
  Substitutions.rows().read_only()
}

pub fn editable_substitutions(_: Staff<Text>) -> sql.Writable<Substitutions, sql.Everyone> {
  Substitutions.rows()
}

pub type Sites {}

Sites is tables.Shared {
  name = "site"
  fixed = ["code"]
}

pub fn sites(_: SignedIn<Text>) -> sql.Rows<Sites> { Sites.rows().read_only() }

pub fn editable_sites(_: Staff<Text>) -> sql.Writable<Sites, sql.Everyone> { Sites.rows() }

pub type Parts {}
pub data PartName is Row { code: Code }

Parts is tables.Unowned {
  name = "part"
  fixed = ["code"]
  Public = PartName
}

// Only planners see a part's prices.
pub fn part_names() -> sql.Rows<PartName> { Parts.readable() }

pub fn editable_parts(planner: Staff<Text>) -> sql.Writable<Parts, sql.Everyone> {
  Parts.whole().for_staff(planner)
}

// ## What holders record
// A planner sees everyone's, and a holder only their own.

pub type Stock {}

Stock is tables.OfMember {
  name = "stock"
  member_column = "holder"
}

pub fn all_stock(planner: Staff<Text>) -> sql.Rows<Stock> {
  Stock.whole().for_staff(planner).read_only()
}

pub fn visible_stock(user: MaybeStaff<Text>) -> sql.Rows<Stock> {
  if user.staff is some(planner) { return all_stock(planner) }
  Stock.readable(user.caller.owner())
}

pub fn own_stock(holder: Holder) -> sql.Writable<Stock> { Stock.writable(holder.caller.owner()) }

pub fn stock_of(user: MaybeStaff<Text>, holder: Code) -> sql.Writable<Stock> {
  if user.staff is some(planner) { return Stock.writable(http.owner_for(planner, holder)) }
  if user.caller.id != holder { fail error.forbidden() }
  Stock.writable(user.caller.owner())
}

pub type Shipments {}

Shipments is tables.Shared {
  name = "shipment"
  fixed = ["sender", "receiver"]
}

pub fn all_shipments(_: Staff<Text>) -> sql.Writable<Shipments, sql.Everyone> { Shipments.rows() }

pub fn visible_shipments(user: MaybeStaff<Text>) -> sql.Rows<Shipments> {
  if user.staff is not none { return Shipments.rows().read_only() }
  Shipments.rows()
    .where_any(["sender = {user.caller.id}", "receiver = {user.caller.id}"])
    .read_only()
}

pub fn shipments_from(holder: Holder) -> sql.Writable<Shipments, sql.Everyone> {
  Shipments.rows().restrict_to("sender = {holder.caller.id}")
}

pub fn shipments_to(holder: Holder) -> sql.Writable<Shipments, sql.Everyone> {
  Shipments.rows().restrict_to("receiver = {holder.caller.id}")
}

pub fn cancelable_shipments(user: MaybeStaff<Text>) -> sql.Writable<Shipments, sql.Everyone> {
  if user.staff is not none { return Shipments.rows() }
  Shipments.rows().restrict_to("sender = {user.caller.id}")
}

pub fn count_shipments(edit tx: Tx) -> Int { quotas.count(edit tx, Shipments.rows()) }

pub type Installations {}

Installations is tables.Shared {
  name = "installation"
  fixed = ["site", "holder"]
}

pub fn installations_by(holder: Holder) -> sql.Writable<Installations, sql.Everyone> {
  Installations.rows().restrict_to("holder = {holder.caller.id}")
}

pub fn undoable_installations(user: MaybeStaff<Text>) -> sql.Writable<Installations, sql.Everyone> {
  if user.staff is not none { return Installations.rows() }
  Installations.rows().restrict_to("holder = {user.caller.id}")
}

pub fn visible_installations(user: MaybeStaff<Text>) -> sql.Rows<Installations> {
  undoable_installations(user).read_only()
}

pub data InstalledSite is Row { site: Code }

// Everyone may know that a site is done, though not who did it or with what.
pub fn installed_sites() -> sql.Rows<InstalledSite> { "select site from {Installations.rows()}" }

// ## What only planners see

pub type SiteTypes {}

SiteTypes is tables.Shared {
  name = "site_type"
  fixed = ["code"]
}

pub fn editable_site_types(_: Staff<Text>) -> sql.Writable<SiteTypes, sql.Everyone> {
  SiteTypes.rows()
}

pub type Plans {}
Plans is tables.Shared { name = "plan" }

pub fn plans(_: Staff<Text>) -> sql.Writable<Plans, sql.Everyone> { Plans.rows() }

pub type PlanSites {}
PlanSites is tables.Shared { name = "plan_site" }

pub fn plan_sites(_: Staff<Text>) -> sql.Writable<PlanSites, sql.Everyone> { PlanSites.rows() }
