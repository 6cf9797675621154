// Opening, changing and deleting moves.
import server/scenarios { anonymous }
import ../main { with_server }
import ./helpers/requests { move_body, open_move }
import ./helpers/staff { hire, office }

with main

test "only the office opens a move, whose clearance is in whole millimeters" {
  with_server(() => {
    expect anonymous().post("/moves", move_body()).status() == 401
    expect hire("ann", "surveyor").post("/moves", move_body()).status() == 403
    expect office().post("/moves", move_body()).body == `{"id":1,"name":"Okafor","clearance":20}`
    for clearance in ["-1", "1001", "2.5", "null"] {
      expect office().post("/moves", move_body().replace("20", clearance)).status() == 400
    }
  })
}

test "everyone sees the moves, newest first, and only the office changes them" {
  with_server(() => {
    for _ in 0..2 { _ = open_move() }
    changed = move_body(clearance: 35)
    for employee in [hire("ann", "surveyor"), hire("bo", "crew")] {
      expect employee.get("/moves").int_at("items.0.id") == 2
      expect employee.put("/moves/1", changed).status() == 403
      expect employee.delete("/moves/1").status() == 403
    }

    expect office().put("/moves/1", changed).status() == 200
    expect office().get("/moves/1").int_at("clearance") == 35
    expect office().delete("/moves/1").status() == 204
    expect office().get("/moves/1").status() == 404
      and office().put("/moves/1", changed).status() == 404
    expect office().get("/moves/2").int_at("clearance") == 20
  })
}
