// Planners add accounts, and the admin hands out their tokens. A warehouse or a contractor is a
// "holder": it keeps stock in one region, so a contractor who works in two has two accounts.
import error
import server/db { Tx }
import server/http { SignedIn, Staff }
import server/verbs { Verbs }
import ./access { Account, Admin }
import ./quotas
import ./regions
import ./units { Code }

pub fn add_routes(edit router: http.Router<Text>) {
  router.read("GET /accounts", list_accounts)
  router.change("POST /accounts", add_account)

  // A token is never stored, so a retry can't be sent the same one. It gets a new one.
  router.change("POST /accounts/:name/token", replace_token, key: :ignored)
}

fn list_accounts(_: SignedIn<Text>) -> List<Account> {
  db.all<Account>("select * from {access.directory()} order by name")
}

fn add_account(planner: Staff<Text>, edit tx: Tx, new: Account) -> http.Response {
  error.check(
    (new.role is :planner) == (new.region is none),
    "A warehouse or a contractor needs a region, and a planner has none.",
  )
  if new.region is some(code) { regions.check_exist(edit tx, planner, [code]) }

  accounts = access.editable_accounts(planner)
  added = tx.execute_and_count("""
    insert into {accounts} (name, role, region) values ({new.name}, {new.role}, {new.region})
    on conflict (name) do nothing
    """)
  if added == 0 {
    fail error.conflict("That name is taken.", code: "name_taken")
  }

  quotas.enforce_on(edit tx, accounts, quotas.accounts)
  http.empty(201)
}

fn replace_token(admin: Admin, edit tx: Tx, name: Code) -> http.Response {
  if name == access.admin_name {
    fail error.conflict(
      "To replace the admin's token, change ADMIN_TOKEN and restart.",
      code: "token_is_a_setting",
    )
  }

  access.issue_token(admin, edit tx, name)
}

pub fn check_is_holder(edit tx: Tx, name: Code) {
  account = tx.one<Account>("select * from {access.directory()} where name = {name}")
  error.check(
    account?.region is not none,
    "There's no such warehouse or contractor.",
    code: "unknown_holder",
  )
}
