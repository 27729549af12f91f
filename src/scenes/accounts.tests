// Accounts, and whose tokens work.
import keys { KeyChecks }
import sql { Sql }
import server/scenarios { TestClient, start }
import /src/main { server_keys, with_rows_from_before, with_server }
import ./helpers/steps { add_holder, add_planner, admin_token, enter, planner, with_token }

with scenarios
with Keys, KeyChecks = server_keys()

test "a holder can't hand out tokens, and a new token ends the last one" {
  with_server(() => {
    enter("/regions/north", `{"transfer_days":3}`)
    depot = add_holder("depot", "north")
    expect depot.get("/accounts").json_at("1")
      == `{"name":"depot","role":"warehouse","region":"north"}`
    expect depot.put("/regions/north", `{"transfer_days":0}`).status() == 403
    expect depot.post("/accounts", `{"name":"spy","role":"planner"}`).status() == 403
    expect depot.post("/accounts/admin/token", "").status() == 403
    expect planner().post("/accounts/depot/token", "").status() == 201
    expect depot.get("/regions").status() == 401
  })
}

test "another planner can add an account, but can't get a token for any" {
  with_server(() => {
    enter("/regions/north", `{"transfer_days":3}`)
    (pat, sam, depot) = (add_planner("pat"), add_planner("sam"), add_holder("depot", "north"))
    expect pat.post("/accounts", `{"name":"spare","role":"planner"}`).status() == 201
    for name in ["sam", "spare", "depot", "pat", "admin", "nobody", "not.a.name"] {
      expect pat.post("/accounts/{name}/token", "").status() == 403
    }

    for client in [pat, sam, depot] { expect client.get("/regions").status() == 200 }

    expect planner().post("/accounts/pat/token", "").status() == 201
    expect pat.get("/regions").status() == 401
  })
}

test "the admin's token is a setting, so a planner isn't told that it has been replaced" {
  with_server(() => {
    refused = planner().post("/accounts/admin/token", "")
    expect refused.status() == 409 and refused.text_at("code") == "token_is_a_setting"
    expect planner().get("/parts").status() == 200
  })
}

test "an upgrade ends a second token that the admin was given, and no one else's" {
  tokens: List<Sql> = [
    "insert into account (name, role) values ('pat', 'planner')",
    "update account set token_hash = sha256(convert_to(name || '-token', 'UTF8'))",
  ]
  with_rows_from_before("admin_has_no_stored_token", tokens, () => {
    expect with_token("admin", "admin-token").get("/parts").status() == 401
    expect with_token("pat", "pat-token").get("/parts").status() == 200
  })
}

type Account = admin | pat | depot
type TokenChange = replace(Account) | change_setting

test "an account's latest token works, and no earlier one does" (changes: [TokenChange; 5]) {
  with_server(() => {
    enter("/regions/north", `{"transfer_days":3}`)
    _ = add_holder("depot", "north")
    expect planner().post("/accounts", `{"name":"pat","role":"planner"}`).status() == 201

    var latest = Map<Text, Text>(), issued: List<Text> = [admin_token]
    latest["admin"] = admin_token
    for change in changes {
      match change {
        :replace(account) => {
          reply = with_token("admin", latest["admin"]).post("/accounts/{account.name}/token", "")
          if reply.status() == 201 { latest[account.name] = reply.text_at("token") }
        }
        :change_setting => {
          latest["admin"] = "{admin_token} {issued.size}"
          Keys.put("ADMIN_TOKEN", latest["admin"])
          start([])
        }
      }

      for _, token in latest { issued.push_unique(token) }
      expect issued.filter(token => with_token("anyone", token).get("/regions").status() == 200)
        == issued.filter(token => latest.values().has(token))
    }
  })
}

data TokenRequest { by: Account, of: Account }

test "whatever tokens were asked for, someone whose own is replaced has none that works" (
  requests: [TokenRequest; 12],
) {
  with_server(() => {
    enter("/regions/north", `{"transfer_days":3}`)
    var held = Map<Account, List<TestClient>>()
    held[:admin] = [planner()]
    held[:pat] = [add_planner("pat")]
    held[:depot] = [add_holder("depot", "north")]

    for request in requests {
      for client in copy held[request.by] {
        reply = client.post("/accounts/{request.of.name}/token", "")
        if reply.status() != 201 { continue }

        // The admin hands a token on, and anyone else keeps it.
        keeper = if request.by is :admin { request.of } else { request.by }
        held[keeper].push(with_token(keeper.name, reply.text_at("token")))
      }
    }

    for ousted in [Account.pat, Account.depot] {
      expect planner().post("/accounts/{ousted.name}/token", "").status() == 201
      for client in held[ousted] { expect client.get("/regions").status() == 401 }
    }
  })
}

test "a holder needs a region that exists, and a name of its own" {
  with_server(() => {
    expect planner().post("/accounts", `{"name":"crew","role":"contractor"}`).status() == 400
    nowhere = planner().post("/accounts", `{"name":"crew","role":"contractor","region":"moon"}`)
    expect nowhere.text_at("code") == "unknown_region"
    expect planner().post("/accounts", `{"name":"admin","role":"planner"}`).status() == 409

    expect planner().post("/accounts", `{"name":"pat","role":"planner"}`).status() == 201
    pat = with_token("pat", planner().post("/accounts/pat/token", "").text_at("token"))
    expect pat.put("/regions/north", `{"transfer_days":0}`).status() == 204
  })
}
