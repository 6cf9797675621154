// Reads and checks the service's replies.
import server/scenarios { Reply }

// Lets a test write a reply's exact JSON on several lines.
pub fn one_line(body: Str) -> Text { body.replace("\n", "") }

pub fn refused_field(reply: Reply) -> Text {
  expect reply.status() == 400
  reply.text_at("field")
}

// ## An item's routes
// `load` and `step` are paths in the reply, such as "way_out.loads.0" and
// "way_out.loads.0.steps.1".

pub const both_legs: [Str] = ["way_out", "way_in"]

fn of_each_step(routes: Reply, load: Str, field: Str) -> List<Text> {
  List.filled_by(
    routes.int_at("{load}.steps.size"),
    index => routes.text_at("{load}.steps.{index}.{field}"),
  )
}

pub fn sayings(routes: Reply, load: Str) -> List<Text> { of_each_step(routes, load, "say") }
pub fn actions(routes: Reply, load: Str) -> List<Text> { of_each_step(routes, load, "action") }

// Returns the verdict. It has to be the same both ways, and so do the parts to remove.
pub fn both_ways(routes: Reply) -> Text {
  expect routes.text_at("way_in.verdict") == routes.text_at("way_out.verdict")
  expect routes.json_at("way_in.remove") == routes.json_at("way_out.remove")
  routes.text_at("way_out.verdict")
}

pub fn spare_at(routes: Reply, step: Str) -> (Int, Int) {
  (routes.int_at("{step}.spare_width"), routes.int_at("{step}.spare_height"))
}

// Each step's action, and the opening or the room where it's taken.
pub fn outline(routes: Reply, load: Str) -> List<Text> {
  kinds = actions(routes, load)
  List.filled_by(kinds.size, index => {
    site = if kinds[index] == "turn" { "room" } else { "through" }
    "{kinds[index]} {routes.text_at("{load}.steps.{index}.{site}")}"
  })
}
