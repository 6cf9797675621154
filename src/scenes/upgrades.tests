// Starting this version on an earlier one's database, and the other way around.
import json
import server/db { Schema }
import server/scenarios { kill, start }
import server/test_db
import ../database { Migrations }
import ../furniture { Savings }
import ../main { with_server_after }
import ./helpers/houses { bungalow, cottage }
import ./helpers/pieces { armchair, unplaced }
import ./helpers/requests { expect_squash, marks_in, no_squash, surveyed_move }
import ./helpers/staff { office, with_token }

with main

// Each earlier version had the first few of today's migrations. Those are only ever added at the
// end, so these counts don't change.

// It ends with create_item, and could issue the admin a token.
type FirstVersion {}
FirstVersion is Schema { steps = copy Migrations.steps[..6] }

// It adds admin_has_no_stored_token.
type BeforeSquashes {}
BeforeSquashes is Schema { steps = copy Migrations.steps[..FirstVersion.steps.size + 1] }

// It adds item_has_a_squash.
type BeforeMarks {}

BeforeMarks is Schema {
  steps = copy Migrations.steps[..BeforeSquashes.steps.size + 1]
}

test "an upgrade ends a token that was issued to the admin, and keeps everyone else's" {
  with_server_after(
    FirstVersion.steps,
    inserts: [
      "update account set token_hash = sha256('an old token for the admin')",
      "insert into account (name, role, token_hash) values ('bo', 'crew', sha256('an old token for a crew'))",
    ],
    () => {
      expect with_token("admin", "an old token for the admin").get("/moves").status() == 401
      expect with_token("bo", "an old token for a crew").get("/moves").status() == 200
      expect office().get("/moves").status() == 200
    },
  )
}

test "an item that was saved before there were squashes has none" {
  with_server_after(
    BeforeSquashes.steps,
    inserts: [
      "insert into move (name, clearance) values ('Okafor', 20)",
      "insert into room values (1, 'old', 0, 'lounge', 4000, 4000, 2400)",
      "insert into opening values (1, 'old', 0, 'front door', 'door', 'lounge', 'truck', 'north_south', 740, 1975)",
      """
        insert into item (
          move_id, name, width, depth, height, keep_upright, parts, from_room, from_width_runs)
        values (1, 'armchair', 850, 880, 760, false, '[]', 'lounge', 'east_west')
        """,
    ],
    () => {
      expect_squash("/moves/1", no_squash)
      expect office().get("/moves/1/report").text_at("items.0.way_out.verdict") == "stuck"
      soft = unplaced(armchair(Savings { height: 40 }))
      expect office().put("/moves/1/items/1", json.encode(soft)).status() == 204
      expect office().get("/moves/1/report").text_at("items.0.way_out.verdict") == "carry"
    },
  )
}

test "an upgrade keeps what was saved before rooms had marks, and marks none of them" {
  with_server_after(
    BeforeMarks.steps,
    inserts: [
      "insert into move (name, clearance) values ('Okafor', 20)",
      "insert into room values (1, 'old', 0, 'lounge', 4000, 4000, 2400)",
      "insert into opening values (1, 'old', 0, 'front door', 'door', 'lounge', 'truck', 'north_south', 740, 1975)",
      """
        insert into item (
          move_id, name, width, depth, height, squash_height, keep_upright, parts,
          from_room, from_width_runs)
        values (1, 'armchair', 850, 880, 760, 40, false, '[]', 'lounge', 'east_west')
        """,
    ],
    () => {
      expect office().get("/moves/1").text_at("name") == "Okafor"
      expect marks_in("/moves/1/homes/old") == ["false"]
      expect office().get("/moves/1/report").text_at("items.0.way_out.verdict") == "carry"
    },
  )
}

// ## Going back

// A version migrates before it serves, so it can't start if that fails.
fn can_start<Build: Schema>() -> Bool {
  var opened = test_db.of_scene()
  opened.migrate<Build>() catch _ { return false }
  true
}

test "once this version has started on a database, the last two don't, and this one still does" {
  with_server_after(BeforeMarks.steps, () => {
    move = surveyed_move(bungalow(), cottage())
    kill()
    expect not can_start<BeforeMarks>() and not can_start<BeforeSquashes>()
    expect can_start<Migrations>()
    start([])
    expect office().get("{move}/homes/old").body == json.encode(bungalow())
  })
}
