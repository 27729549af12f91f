// Starts the real server for the tests in scenes/, beside a database of its own, on a simulated
// network and clock. The clock starts on 2027-03-01.
import keys { FakeKeys }
import sql { Sql }
import server/db { Schema }
import server/test_db
import ./scenes/helpers/steps { admin_token }

// The test database accepts any client, so its password is empty.
pub fn server_keys() -> FakeKeys {
  FakeKeys.with_keys([("DATABASE_URL", "".bytes), ("ADMIN_TOKEN", admin_token.bytes)])
}

pub fn with_server(scene: fn()) { with_rows([], scene) }

pub fn with_rows(inserts: [Sql], scene: fn()) {
  test_db.run(main, database.Migrations.steps, inserts: inserts, scene)
}

// The server starts on a database that was given those rows just before the migration that added
// a column or a constraint.
pub fn with_rows_from_before(added: Str, inserts: [Sql], scene: fn()) {
  steps = database.Migrations.steps
  at = steps.find_where(
    step => step.statement().text_if_constant() is some(text) and text.contains(added)
  ) else panic("no migration adds {added}")
  test_db.run(main, steps[..at], inserts: inserts, scene)
}
