// The tables. `stet test` checks every statement in the program against them.
import server/db
import server/idempotency_sql

pub type Migrations {}

// At startup the server runs any of these that it hasn't run before. To change a table, add a step
// at the end, and never edit one that has run. For a rule that spans rows, such as a total, add a
// step from server/db_rules (`stet doc SQL-RULES.checked`).
pub Migrations is db.Schema {
  steps = [
    // Another app has another id, so neither starts on the other's database. Only change it if you
    // copy this project to begin a new app.
    db.app_id("8c2b5ef6ffcd4f7b"),
    idempotency_sql.create_table,
    db.step(
      "create_account",
      """
        create table account (
          id bigserial primary key,
          name text not null,
          role text not null,
          token_hash bytea unique);
        insert into account (name, role) values ('admin', 'office')
        """,
    ),
    db.step(
      "create_move",
      """
        create table move (
          id bigserial primary key,
          name text not null,
          clearance integer not null check (clearance >= 0))
        """,
    ),
    db.step(
      "create_survey",
      """
        create domain millimeters as integer check (value between 1 and 100000);
        create table room (
          move_id bigint not null references move on delete cascade,
          home text not null check (home in ('old', 'new')),
          position integer not null,
          name text not null,
          east_west millimeters not null,
          north_south millimeters not null,
          height millimeters not null,
          primary key (move_id, home, name));
        create table opening (
          move_id bigint not null references move on delete cascade,
          home text not null check (home in ('old', 'new')),
          position integer not null,
          name text not null,
          kind text not null,
          from_place text not null,
          to_place text not null,
          travel text not null,
          width millimeters not null,
          height millimeters not null,
          primary key (move_id, home, name))
        """,
    ),
  ]
}
