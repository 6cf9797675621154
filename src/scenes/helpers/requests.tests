// The requests that set a scene up, which the office sends.
import json
import server/scenarios { Reply }
import /src/listing { Listing }
import /src/survey { Survey }
import ./staff { office }

pub fn move_body(name: Str = "Okafor", clearance: Int = 20) -> Text {
  json.object().put("name", name).put("clearance", clearance).finish()
}

// Returns the new move's path.
pub fn open_move() -> Text { "/moves/{office().post("/moves", move_body()).int_at("id")}" }

pub fn save_survey(path: Str, house: Survey) -> Reply { office().put(path, json.encode(house)) }

// Returns the path of a new move. Both homes have the same survey, unless the new one's is given.
pub fn surveyed_move(old_home: Survey, new_home: Survey? = none) -> Text {
  move = open_move()
  expect save_survey("{move}/homes/old", old_home).status() == 204
  expect save_survey("{move}/homes/new", new_home else old_home).status() == 204
  move
}

pub fn add_item(move: Str, item: Listing) -> Reply {
  office().post("{move}/items", json.encode(item))
}

// Sends the body both as a new item and in place of item 1, since both get the same checks.
pub fn add_and_replace(move: Str, body: Str) -> [Reply; 2] {
  [office().post("{move}/items", body), office().put("{move}/items/1", body)]
}

// Adds the item, and returns its routes.
pub fn routes_for(move: Str, item: Listing) -> Reply {
  office().get("{move}/items/{add_item(move, item).int_at("id")}/routes")
}
