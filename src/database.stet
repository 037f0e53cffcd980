// The tables. `stet test` checks every statement in the program against them.
import server/db
import server/idempotency_sql

pub type Migrations {}

// At startup the server runs any of these that it hasn't run before. To change a table, add a step
// at the end, and never edit one that has run. For a rule that spans rows, such as a total, add a
// step from server/db_rules (`stet doc SQL-RULES.checked`).
pub Migrations is db.Schema {
  steps = [
    // Another app has another id, so neither starts on the other's database. Only change it if you
    // copy this project to begin a new app.
    db.app_id("0fd76494ec92e4dc"),
    idempotency_sql.create_table,
    db.step(
      "create_account",
      """
        create table account (
          id bigserial primary key,
          name text not null,
          role text not null,
          token_hash bytea unique);
        insert into account (name, role) values ('admin', 'admin')
        """,
    ),
    db.step(
      "create_agent",
      """
        create table agent (id bigserial primary key, name text not null);
        create unique index agent_name on agent (lower(name))
        """,
    ),
    db.step(
      "create_vessel_and_charterer",
      """
        create table vessel (id bigserial primary key, name text not null);
        create unique index vessel_name on vessel (lower(name));
        create table charterer (id bigserial primary key, name text not null);
        create unique index charterer_name on charterer (lower(name));
        alter table account
          add vessel_id bigint references vessel,
          add constraint captain_has_vessel check ((role = 'captain') = (vessel_id is not null))
        """,
    ),
    db.step(
      "create_voyage",
      """
        create table voyage (
          id bigserial primary key,
          vessel_id bigint not null references vessel,
          charterer_id bigint not null references charterer,
          reference text not null,
          charterer_percent jsonb not null);
        create unique index voyage_reference on voyage (vessel_id, lower(reference));
        create index voyage_by_charterer on voyage (charterer_id, id)
        """,
    ),
  ]
}
