// The requests that set a scene up, which the office sends.
import json
import ./staff { office }

pub fn move_body(name: Str = "Okafor", clearance: Int = 20) -> Text {
  json.object().put("name", name).put("clearance", clearance).finish()
}

// Returns the new move's path.
pub fn open_move() -> Text { "/moves/{office().post("/moves", move_body()).int_at("id")}" }
