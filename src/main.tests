// These tests run the real server beside an empty database, on a simulated network and clock.
import json
import keys { FakeKeys }
import server/db { Schema }
import server/scenarios { TestClient, anonymous, as_user }
import server/test_db

with scenarios

const admin_token: Str = "the admin's token for tests"

// The test database accepts any client, so its password is empty.
with Keys, KeyChecks =
  FakeKeys.with_keys([("DATABASE_URL", "".bytes), ("ADMIN_TOKEN", admin_token.bytes)])

fn with_server(scene: fn()) { test_db.run(main, database.Migrations.steps, scene) }

fn with_token(name: Str, token: Str) -> TestClient {
  as_user(name).with_header("authorization", "Bearer {token}")
}

fn office() -> TestClient { with_token("admin", admin_token) }

fn hire(name: Str, role: Str) -> TestClient {
  body = json.object().text("name", name).text("role", role).finish()
  id = office().post("/accounts", body).int_at("id")
  with_token(name, office().post("/accounts/{id}/token", "").text_at("token"))
}

const new_move: Str = `{"name":"Okafor","clearance":20}`

test "only the office hands out tokens, and a new token ends the last one" {
  with_server(() => {
    ann = hire("ann", "surveyor")
    expect ann.post("/accounts/2/token", "").status() == 403
    expect office().post("/accounts/2/token", "").status() == 201
    expect ann.post("/accounts/2/token", "").status() == 401
  })
}

test "only the office opens a move, whose clearance is in whole millimeters" {
  with_server(() => {
    expect anonymous().post("/moves", new_move).status() == 401
    expect hire("ann", "surveyor").post("/moves", new_move).status() == 403
    expect office().post("/moves", new_move).body == `{"id":1,"name":"Okafor","clearance":20}`
    for clearance in ["-1", "1001", "2.5", "null"] {
      expect office().post("/moves", new_move.replace("20", clearance)).status() == 400
    }
  })
}

test "someone who has left can't read the moves" {
  with_server(() => {
    bo = hire("bo", "crew")
    expect bo.get("/moves").status() == 200 and bo.get("/accounts").status() == 403
    expect bo.delete("/accounts/2").status() == 403
    expect office().get("/accounts").json_at("items.1") == `{"id":2,"name":"bo","role":"crew"}`
    expect office().delete("/accounts/2").status() == 204
    expect bo.get("/moves").status() == 401
    expect office().delete("/accounts/1").status() == 409
  })
}

test "everyone sees the moves, newest first, and only the office changes them" {
  with_server(() => {
    for _ in 0..2 { _ = office().post("/moves", new_move) }
    changed = `{"name":"Okafor","clearance":35}`
    for employee in [hire("ann", "surveyor"), hire("bo", "crew")] {
      expect employee.get("/moves").int_at("items.0.id") == 2
      expect employee.put("/moves/1", changed).status() == 403
      expect employee.delete("/moves/1").status() == 403
    }

    expect office().put("/moves/1", changed).status() == 200
    expect office().get("/moves/1").int_at("clearance") == 35
    expect office().delete("/moves/1").status() == 204
    expect office().get("/moves/1").status() == 404
      and office().put("/moves/1", changed).status() == 404
    expect office().get("/moves/2").int_at("clearance") == 20
  })
}
