// The routes that say which part may stand in for which.
import server/db { Tx }
import server/http { SignedIn, Staff }
import server/verbs { Verbs }
import ./access
import ./catalog { Substitution }
import ./parts
import ./quotas
import ./units { Code }

pub fn add_routes(edit router: http.Router<Text>) {
  router.query("GET /substitutions", all)
  router.change("PUT /substitutions/:part/for/:stands_in_for", allow)
  router.change("DELETE /substitutions/:part/for/:stands_in_for", withdraw)
}

pub fn all(caller: SignedIn<Text>, edit tx: Tx) -> List<Substitution> {
  tx.all<Substitution>("select * from {access.substitutions(caller)} order by part, stands_in_for")
}

fn allow(planner: Staff<Text>, edit tx: Tx, part: Code, stands_in_for: Code) {
  substitution = Substitution { part, stands_in_for }
  if substitution.flaw(parts.all(planner, edit tx)) is some(flaw) { fail parts.refusal(flaw) }

  allowed = access.editable_substitutions(planner)
  tx.execute("""
    insert into {allowed} (part, stands_in_for) values ({part}, {stands_in_for})
    on conflict (part, stands_in_for) do nothing
    """)
  quotas.enforce_on(edit tx, allowed, quotas.substitutions)
}

fn withdraw(planner: Staff<Text>, edit tx: Tx, part: Code, stands_in_for: Code) {
  allowed = access.editable_substitutions(planner)
  tx.must_change("delete from {allowed} where part = {part} and stands_in_for = {stands_in_for}")
}
