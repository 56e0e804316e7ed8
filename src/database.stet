// The tables.
import server/db
import server/idempotency_sql

pub type Migrations {}

// At startup the server runs any of these that it hasn't run before. To change a table, add a step
// at the end, and never edit one that has run.
pub Migrations is db.Schema {
  steps = [
    // Another app has another id, so neither starts on the other's database.
    db.app_id("a812d93608440f87"),
    idempotency_sql.create_table,
    db.step(
      "create_account",
      """
        create table account (
          id bigserial primary key,
          name text not null,
          role text not null,
          token_hash bytea unique);
        insert into account (name, role) values ('admin', 'admin')
        """,
    ),
    db.step(
      "create_customer",
      "create table customer (id bigserial primary key, name text not null unique)",
    ),
    db.step(
      "create_contracts",
      """
        create table contract (
          id bigserial primary key,
          customer_id bigint not null references customer,
          name text not null,
          rule text not null,
          price_per_part numeric not null check (price_per_part >= 0),
          unique (customer_id, name));
        create table carrier (id bigserial primary key, name text not null unique);
        create table route (
          id bigserial primary key,
          carrier_id bigint not null references carrier,
          name text not null unique,
          rule text not null,
          price_per_part numeric not null check (price_per_part >= 0))
        """,
    ),
  ]
}
