// The tables.
import server/db
import server/idempotency_sql

pub type Migrations {}

// At startup the server runs any of these that it hasn't run before. To change a table, add a step
// at the end, and never edit one that has run.
pub Migrations is db.Schema {
  steps = [
    // Another app has another id, so neither starts on the other's database. Only change it if you
    // copy this project to begin a new app.
    db.app_id("8c2b5ef6ffcd4f7b"),
    idempotency_sql.create_table,
    db.step(
      "create_account",
      """
        create table account (
          id bigserial primary key,
          name text not null,
          role text not null,
          token_hash bytea unique);
        insert into account (name, role) values ('admin', 'office')
        """,
    ),
    db.step(
      "create_move",
      """
        create table move (
          id bigserial primary key,
          name text not null,
          clearance integer not null check (clearance >= 0))
        """,
    ),
    db.step(
      "create_survey",
      """
        create domain millimeters as integer check (value between 1 and 100000);
        create table room (
          move_id bigint not null references move on delete cascade,
          home text not null check (home in ('old', 'new')),
          position integer not null,
          name text not null,
          east_west millimeters not null,
          north_south millimeters not null,
          height millimeters not null,
          primary key (move_id, home, name));
        create table opening (
          move_id bigint not null references move on delete cascade,
          home text not null check (home in ('old', 'new')),
          position integer not null,
          name text not null,
          kind text not null,
          from_place text not null,
          to_place text not null,
          travel text not null,
          width millimeters not null,
          height millimeters not null,
          primary key (move_id, home, name))
        """,
    ),
    // The keys to rooms are checked at the commit, since a new survey deletes the rooms and adds
    // them again.
    db.step(
      "create_item",
      """
        create table item (
          id bigserial primary key,
          move_id bigint not null references move on delete cascade,
          name text not null,
          width millimeters not null,
          depth millimeters not null,
          height millimeters not null,
          keep_upright boolean not null,
          parts jsonb not null,
          from_home text not null default 'old' check (from_home = 'old'),
          from_room text not null,
          from_width_runs text not null,
          to_home text not null default 'new' check (to_home = 'new'),
          to_room text,
          to_width_runs text,
          check ((to_room is null) = (to_width_runs is null)),
          foreign key (move_id, from_home, from_room) references room deferrable initially deferred,
          foreign key (move_id, to_home, to_room) references room deferrable initially deferred);
        create index item_by_move on item (move_id, id)
        """,
    ),
    // No request could end a token that was stored for the admin.
    db.step(
      "admin_has_no_stored_token",
      """
        update account set token_hash = null where id = 1;
        alter table account add constraint admin_has_no_stored_token
          check (id <> 1 or token_hash is null)
        """,
    ),
    // An item that's already saved doesn't squash.
    db.step(
      "item_has_a_squash",
      """
        alter table item
          add column squash_width integer not null default 0 check (squash_width between 0 and 100000),
          add column squash_depth integer not null default 0 check (squash_depth between 0 and 100000),
          add column squash_height integer not null default 0 check (squash_height between 0 and 100000)
        """,
    ),
    // An earlier version would plan without a room's mark, and lose it at the next save. One from
    // before squashes would also leave an item's squash on whatever replaces it. So none may start.
    db.step(
      "room_has_no_turning",
      "alter table room add column no_turning boolean not null default false",
    ).block_rollback(),
  ]
}
