// The tables.
import server/db
import server/idempotency_sql

pub type Migrations {}

// At startup the server runs any of these that it hasn't run before. To change a table, add a step
// at the end, and never edit one that has run.
pub Migrations is db.Schema {
  steps = [
    db.app_id("52aa9ab676b4e4e9"),
    idempotency_sql.create_table,
    db.step(
      "create_region",
      """
        create table region (
          code text primary key,
          transfer_days bigint not null check (transfer_days >= 0),
          has_switched boolean not null)
        """,
    ),
    db.step(
      "create_account",
      """
        create table account (
          name text primary key,
          role text not null check (role in ('planner', 'warehouse', 'contractor')),
          region text references region,
          token_hash bytea unique,
          check ((role = 'planner') = (region is null)));
        insert into account (name, role) values ('admin', 'planner')
        """,
    ),
  ]
}
