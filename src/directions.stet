// Writes out a plan for the crew, a step at a time.
import json { Json }
import ./geometry { Axis, Clearance, Dimension, Dimensions, Pose }
import ./home { Home, Opening, Place, Step }
import ./listing { Listing }
import ./planner { Method }
import ./search { Leg }
import ./survey
import ./verdicts { Verdict }

// `loads` has the piece itself, or what's left of it, and then each part that's in `remove`.
pub data Directions is Json {
  verdict: Verdict,
  remove: List<Text> = [],
  loads: List<LoadRoute> = [],
}

pub data LoadRoute is Json { name: Text, size: Dimensions, steps: List<Instruction> }

pub type Instruction = turn(Turn) | pass(Pass)
pub Instruction is Json { tag = :member("action") }

// Which of the load's dimensions lies along each axis, once the step is done.
pub data Held { east_west: Dimension, north_south: Dimension, vertical: Dimension }

pub data Turn { room: Text, about: Axis, held: Held, say: Text }

// The spare lengths are all that's left of the opening, including the clearance.
pub data Pass {
  through: Text,
  from: Text,
  to: Text,
  held: Held,
  spare_width: Int,
  spare_height: Int,
  say: Text,
}

pub fn for_leg(site: Home, item: Listing, clearance: Clearance, leg: Leg) -> Directions {
  answer = verdicts.answer(site, item, clearance, leg)
  method = answer.method else return Directions { verdict: answer.verdict }
  Directions {
    verdict: answer.verdict,
    remove: answer.remove,
    loads: load_routes(site, item, method),
  }
}

fn load_routes(site: Home, item: Listing, method: Method) -> List<LoadRoute> {
  var loads: List<LoadRoute> = [load_route(site, item.name, method.body, method.route)]
  for index, part in item.parts {
    if method.part_routes[index] is some(route) {
      loads.push(load_route(site, part.name, part.size, route))
    }
  }

  loads
}

fn load_route(site: Home, name: Str, size: Dimensions, route: [Step]) -> LoadRoute {
  steps = route.map(step => match step.action {
    :turn(axis) => Instruction.turn(describe_turn(site, step, axis))
    :pass(index) => Instruction.pass(describe_pass(site, step, site.openings[index], size))
  })

  LoadRoute { name, size, steps }
}

fn describe_turn(site: Home, step: Step, about: Axis) -> Turn {
  (room, pose) = (place_name(site, step.to.place), step.to.pose)
  motion = if about is :vertical {
    "swing it a quarter turn"
  } else {
    "tip it until it's {posture(pose.vertical)}"
  }

  say = "In {room}, {motion}, with its {pose.east_west.name} running east-west."
  Turn { room, about, held: held(pose), say }
}

fn describe_pass(site: Home, step: Step, opening: Opening, size: Dimensions) -> Pass {
  (to, pose) = (place_name(site, step.to.place), step.to.pose)
  across = pose.across(opening.gap.travel)
  verb = if opening.kind is :window { "Hoist" } else { "Carry" }
  Pass {
    through: opening.name,
    from: place_name(site, step.from.place),
    to,
    held: held(pose),
    spare_width: opening.gap.width - size.length(across),
    spare_height: opening.gap.height - size.length(pose.vertical),
    say: "{verb} it {posture(pose.vertical)} through {opening.name} to {to}, with its {across.name} across the opening.",
  }
}

table posture(vertical: Dimension) -> Str {
  :height => "upright"
  :depth  => "on its back"
  :width  => "on its end"
}

fn held(pose: Pose) -> Held {
  Held { east_west: pose.east_west, north_south: pose.north_south, vertical: pose.vertical }
}

fn place_name(site: Home, place: Place) -> Str {
  match place {
    :truck => survey.truck
    :room(index) => site.rooms[index].name
  }
}
