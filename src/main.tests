// Scenes about the service as a whole. Those about one rule are in scenes/, which has a file for
// each, and what they share is in scenes/helpers/.
import json
import server/access_test
import server/request_search
import server/scenarios { kill, start }
import server/test_db
import ./homes { Which }
import ./scenes/helpers/houses { bungalow, cottage, vary_opening }
import ./scenes/helpers/pieces { bound_for, sofa }
import ./scenes/helpers/requests { add_item, surveyed_move }
import ./scenes/helpers/staff { hire, office, with_token }

with main

test "strangers read nothing, and what's saved outlasts a restart" {
  with_server(() => {
    move = surveyed_move(bungalow(), cottage())
    _ = add_item(move, sofa())
    paths = ["", "/homes/old", "/items", "/items/1", "/items/1/routes", "/report"]
    before = paths.map(path => office().get("{move}{path}").body)
    kill()
    start([])
    for index, path in paths {
      expect with_token("eve", "a token that was never issued").get("{move}{path}").status() == 401
      reply = office().get("{move}{path}")
      expect reply.status() == 200 and reply.body == before[index]
    }
  })
}

// ## Every route
// These find the routes by themselves, so they also cover any that are added later.

fn set_up_staff(name: Str) -> access_test.Customer {
  (surveyor, crew) = (hire("{name} surveyor", "surveyor"), hire("{name} crew", "crew"))
  move = surveyed_move(bungalow(), cottage())
  var upstairs = bungalow()
  for door in ["lounge door", "front door"] {
    upstairs = vary_opening(upstairs, door, way => way.kind = :stairs)
  }

  // The access test makes up its own survey for one of the homes. That's refused as unsound, and
  // reported as not tested, so a crew tries a sound one on both here.
  for which in Which.all {
    expect surveyor.put("{move}/homes/{which.name}", json.encode(upstairs)).status() == 204
    expect crew.put("{move}/homes/{which.name}", json.encode(upstairs)).status() == 403
  }

  listed = json.encode(bound_for(sofa(), "lounge"))
  item = "{move}/items/{surveyor.post("{move}/items", listed).int_at("id")}"
  expect surveyor.put(item, listed).status() == 204
  access_test.Customer {
    people: [office(), surveyor, crew],
    never_changes: [
      ([crew], "select * from room"),
      ([crew], "select * from opening"),
      ([crew], "select * from item"),
      ([crew, surveyor], "select * from move"),
      ([crew, surveyor], "select id, name, role, token_hash::text from account"),
    ],
    refused: [(crew, "POST PUT PATCH DELETE /*"), (crew, "/accounts/*"), (surveyor, "/accounts/*")],
  }
}

test "no route lets a crew change anything, or a surveyor change a move or an account" {
  set_time_limit(5m)
  access_test.run(with_server, set_up_staff, [:shared("/*")], read_rows: test_db.rows)
}

type Seed = u8 where it < 8  // Each run takes several seconds.

test "no run of requests gets a 500" (seed: Seed) {
  set_time_limit(5m)
  request_search.run(with_server, seed, set_up_staff, requests: 300)
}
