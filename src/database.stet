// The tables, and the rules that Postgres itself checks before each commit.
import server/db
import server/idempotency_sql

pub type Migrations {}

// At startup the server runs any of these that it hasn't run before. To change a table, add a step
// at the end, and never edit one that has run.
pub Migrations is db.Schema {
  steps = [
    db.app_id("6b8d66fe5da9c28e"),
    idempotency_sql.create_table,
    db.step(
      "create_account",
      """
        create table account (
          id bigserial primary key,
          name text not null,
          role text not null check (role in ('tenant', 'manager', 'owner')),
          token_hash bytea unique);
        insert into account (name, role) values ('Owner', 'owner')
        """,
    ),
    db.step(
      "add_tenant_address",
      """
        alter table account add address text not null default '',
          add constraint tenant_has_address check ((role = 'tenant') = (address <> ''))
        """,
    ),
    db.step(
      "create_unit",
      """
        create table unit (
          id bigserial primary key,
          label text not null unique,
          rent_cents bigint not null check (rent_cents > 0))
        """,
    ),
  ]
}
