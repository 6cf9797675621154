// The requests that set a scene up, which the office sends.
import json
import server/scenarios { Reply }
import /src/listing { Listing }
import /src/survey { Survey }
import ./replies { both_ways }
import ./staff { office }

pub fn move_body(name: Str = "Okafor", clearance: Int = 20) -> Text {
  json.object().put("name", name).put("clearance", clearance).finish()
}

// Returns the new move's path.
pub fn open_move() -> Text { "/moves/{office().post("/moves", move_body()).int_at("id")}" }

pub fn save_survey(path: Str, house: Survey) -> Reply { office().put(path, json.encode(house)) }

// Returns the path of a new move. Both homes have the same survey, unless the new one's is given.
pub fn surveyed_move(old_home: Survey, new_home: Survey? = none) -> Text {
  move = open_move()
  expect save_survey("{move}/homes/old", old_home).status() == 204
  expect save_survey("{move}/homes/new", new_home else old_home).status() == 204
  move
}

pub fn add_item(move: Str, item: Listing) -> Reply {
  office().post("{move}/items", json.encode(item))
}

// Sends the body both as a new item and in place of item 1, since both get the same checks.
pub fn add_and_replace(move: Str, body: Str) -> [Reply; 2] {
  [office().post("{move}/items", body), office().put("{move}/items/1", body)]
}

// Adds the item, and returns its routes.
pub fn routes_for(move: Str, item: Listing) -> Reply {
  office().get("{move}/items/{add_item(move, item).int_at("id")}/routes")
}

// Plans a move of just this item, and returns its routes. Both ways have to get this verdict and
// these pivots, in the routes and in the report, and be counted under `pivot` if there are any.
pub fn planned(house: Survey, item: Listing, verdict: Str, pivot_at: [Str] = []) -> Reply {
  move = surveyed_move(house)
  (routes, summary) = (routes_for(move, item), office().get("{move}/report"))
  expect both_ways(routes) == verdict
  for (leg, totals) in [("way_out", "old_home"), ("way_in", "new_home")] {
    expect routes.json_at("{leg}.pivot_at") == json.encode(pivot_at)
    expect summary.json_at("items.0.{leg}.pivot_at") == json.encode(pivot_at)
    expect summary.text_at("items.0.{leg}.verdict") == verdict
    expect summary.int_at("{totals}.{if verdict == "stuck" { "no_way" } else { verdict }}") == 1
    expect summary.int_at("{totals}.pivot") == if pivot_at.is_empty() { 0 } else { 1 }
  }

  routes
}

pub const no_squash: Str = `{"width":0,"depth":0,"height":0}`

// Each of these replies has the first item's squash.
pub fn expect_squash(move: Str, squash: Str) {
  expect office().get("{move}/items/1").json_at("squash") == squash
  expect office().get("{move}/items").json_at("items.0.squash") == squash
  expect office().get("{move}/items/1/routes").json_at("squash") == squash
}

// Each room's `no_turning`, in the survey at this path.
pub fn marks_in(path: Str) -> List<Text> {
  saved = office().get(path)
  List.filled_by(saved.int_at("rooms.size"), index => saved.json_at("rooms.{index}.no_turning"))
}
