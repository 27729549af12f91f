// The tables.
import server/db
import server/idempotency_sql

pub type Migrations {}

// At startup the server runs any of these that it hasn't run before. To change a table, add a step
// at the end, and never edit one that has run.
pub Migrations is db.Schema {
  steps = [
    db.app_id("52aa9ab676b4e4e9"),
    idempotency_sql.create_table,
    db.step(
      "create_region",
      """
        create table region (
          code text primary key,
          transfer_days bigint not null check (transfer_days >= 0),
          has_switched boolean not null)
        """,
    ),
    db.step(
      "create_account",
      """
        create table account (
          name text primary key,
          role text not null check (role in ('planner', 'warehouse', 'contractor')),
          region text references region,
          token_hash bytea unique,
          check ((role = 'planner') = (region is null)));
        insert into account (name, role) values ('admin', 'planner')
        """,
    ),
    db.step(
      "create_part",
      """
        create table part (
          code text primary key,
          kind text not null check (kind in ('radio', 'bracket', 'cable', 'other')),
          model text not null check (model in ('old', 'new')),
          price numeric(9, 2) not null check (price >= 0),
          stranded_value numeric(9, 2) not null check (stranded_value >= 0),
          transfer_cost numeric(9, 2) not null check (transfer_cost >= 0),
          lead_days bigint not null check (lead_days >= 0),
          last_order_day date)
        """,
    ),
    db.step(
      "create_site_type",
      """
        create table site_type (code text primary key);
        create table combination_line (
          site_type text not null references site_type,
          model text not null check (model in ('old', 'new')),
          part text not null references part,
          quantity bigint not null check (quantity > 0),
          primary key (site_type, model, part))
        """,
    ),
    db.step(
      "create_substitution",
      """
        create table substitution (
          part text not null references part,
          stands_in_for text not null references part,
          primary key (part, stands_in_for))
        """,
    ),
    db.step(
      "create_site",
      """
        create table site (
          code text primary key,
          region text not null references region,
          site_type text not null references site_type,
          planned_on date not null);
        create index site_by_region on site (region, code)
        """,
    ),
    db.step(
      "create_stock",
      """
        create table stock (
          holder text not null references account,
          part text not null references part,
          quantity bigint not null constraint stock_is_not_negative check (quantity >= 0),
          primary key (holder, part))
        """,
    ),
    db.step(
      "create_shipment",
      """
        create table shipment (
          id bigserial primary key,
          sender text references account,
          receiver text not null references account,
          part text not null references part,
          quantity bigint not null check (quantity > 0),
          due_on date not null)
        """,
    ),
    db.step(
      "create_installation",
      """
        create table installation (
          site text primary key references site,
          holder text not null references account,
          model text not null check (model in ('old', 'new')),
          pieces jsonb not null,
          recorded_at timestamptz not null default now());
        create index installation_by_holder on installation (holder, site)
        """,
    ),
    db.step(
      "create_plan",
      """
        create table plan (
          id bigserial primary key,
          made_by text not null references account,
          made_at timestamptz not null default now(),
          total_cost numeric not null,
          plan text not null);
        create table plan_site (
          plan_id bigint not null references plan on delete cascade,
          site text not null,
          region text not null,
          content text not null,
          primary key (plan_id, site))
        """,
    ),
    db.step(
      "admin_has_no_stored_token",
      """
        update account set token_hash = null where name = 'admin';
        alter table account add constraint admin_has_no_stored_token
          check (name <> 'admin' or token_hash is null)
        """,
    ),
    db.step(
      "part_has_terms",
      """
        alter table part
          add column pack_size bigint not null default 1 check (pack_size >= 1),
          add column minimum_order bigint not null default 0 check (minimum_order >= 0)
        """,
    ),
    db.step(
      "region_has_earliest_changeover",
      "alter table region add column earliest_changeover date",
    ),
  ]
}
