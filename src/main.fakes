// What a scene runs on: the real server beside an empty database, on a simulated network and clock.
// A file of scenes gets these by saying `with main`.
import keys { FakeKeys }
import sql { Sql }
import server/db
import server/scenarios
import server/test_db

pub const admin_token: Str = "the admin's token for tests"

with scenarios

// The test database accepts any client, so its password is empty.
with Keys, KeyChecks =
  FakeKeys.with_keys([("DATABASE_URL", "".bytes), ("ADMIN_TOKEN", admin_token.bytes)])

pub fn with_server(scene: fn()) { test_db.run(main, database.Migrations.steps, scene) }

// The server starts on a database that has had just these migrations, and then these inserts.
pub fn with_server_after(migrations: [db.Step], inserts: [Sql] = [], scene: fn()) {
  test_db.run(main, migrations, inserts: inserts, scene)
}
