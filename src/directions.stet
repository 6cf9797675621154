// Writes out a plan for the crew, a step at a time.
import json { Json }
import ./geometry { Axis, Clearance, Dimension, Dimensions, Motion, Pose }
import ./home { Home, Opening, Place, Side, Step }
import ./listing { Listing }
import ./planner { Method }
import ./survey
import ./trips { Leg }
import ./verdicts { Answer, Verdict }

part proofs/directions

// `loads` has the piece itself, or what's left of it, as it's strapped, and then each part that's
// in `remove`.
pub data Directions is Json {
  verdict: Verdict,
  remove: List<Text> = [],
  pivot_at: List<Text> = [],
  loads: List<LoadRoute> = [],
}

pub data LoadRoute is Json { name: Text, size: Dimensions, steps: List<Instruction> }

pub type Instruction = turn(Turn) | pass(Pass) | pivot(Pivot)
pub Instruction is Json { tag = :member("action") }

// Which of the load's dimensions lies along each axis, once the step is done.
pub data Held { east_west: Dimension, north_south: Dimension, vertical: Dimension }

pub data Turn { room: Text, about: Axis, held: Held, say: Text }

// The spare lengths are all that's left of the opening, including the clearance.
pub data Pass {
  through: Text,
  from: Text,
  to: Text,
  held: Held,
  spare_width: Int,
  spare_height: Int,
  say: Text,
}

// `room` is the turning room. The spare lengths are for the load as it's held in the opening.
pub data Pivot {
  through: Text,
  from: Text,
  to: Text,
  room: Text,
  about: Axis,
  held: Held,
  spare_width: Int,
  spare_height: Int,
  say: Text,
}

// ## The rules, for claims

spec fn is_held(held: Held, pose: Pose) -> Bool {
  held.east_west == pose.east_west
    and held.north_south == pose.north_south
    and held.vertical == pose.vertical
}

spec fn word_for(dimension: Dimension) -> [u8] {
  match dimension {
    :width => "width"
    :depth => "depth"
    :height => "height"
  }
}

// A piece is on its back when its depth points up, and on its end when its width does.
spec fn way_up(held: Held) -> [u8] {
  match held.vertical {
    :width => "on its end"
    :depth => "on its back"
    :height => "upright"
  }
}

spec fn turn_sentence(room: [u8], about: Axis, held: Held) -> [u8] {
  motion = if about is :vertical {
    "swing it a quarter turn".bytes
  } else {
    "tip it until it's ".bytes + way_up(held)
  }

  "In ".bytes
    + room
    + ", "
    + motion
    + ", with its "
    + word_for(held.east_west)
    + " running east-west."
}

spec fn pass_sentence(opening: Opening, to: [u8], held: Held) -> [u8] {
  verb = if opening.kind is :window { "Hoist it ".bytes } else { "Carry it ".bytes }
  across = if opening.gap.travel is :east_west { held.north_south } else { held.east_west }
  verb
    + way_up(held)
    + " through "
    + opening.name
    + " to "
    + to
    + ", with its "
    + word_for(across)
    + " across the opening."
}

// How the load lies in the opening, and how it ends up.
spec fn pivot_ending(opening: Opening, side: Side, lying: Held, held: Held) -> [u8] {
  moment = if side is :near { " as it goes in".bytes } else { " as it comes out".bytes }
  across = if opening.gap.travel is :east_west { lying.north_south } else { lying.east_west }
  moment
    + ". In the opening it's "
    + way_up(lying)
    + ", with its "
    + word_for(across)
    + " across. It ends up "
    + way_up(held)
    + ", with its "
    + word_for(held.east_west)
    + " running east-west."
}

spec fn pivot_sentence(
  opening: Opening,
  to: [u8],
  room: [u8],
  side: Side,
  about: Axis,
  lying: Held,
  held: Held,
) -> [u8] {
  verb = if about is :vertical { "swing".bytes } else { "tip".bytes }
  "Pivot it through ".bytes
    + opening.name
    + " to "
    + to
    + ": "
    + verb
    + " it in "
    + room
    + pivot_ending(opening, side, lying, held)
}

spec fn tells_turn(turn: Turn, site: Home, step: Step, about: Axis) -> Bool {
  survey.is_called(site.rooms, step.to.place, turn.room)
    and turn.about == about
    and is_held(turn.held, step.to.pose)
    and turn.say == turn_sentence(turn.room, turn.about, turn.held)
}

spec fn tells_pass(pass: Pass, site: Home, step: Step, opening: Opening, size: Dimensions) -> Bool {
  across: Axis = if opening.gap.travel is :east_west { :north_south } else { :east_west }
  pass.through == opening.name
    and survey.is_called(site.rooms, step.from.place, pass.from)
    and survey.is_called(site.rooms, step.to.place, pass.to)
    and is_held(pass.held, step.to.pose)
    and pass.spare_width == opening.gap.width - geometry.length_along(size, step.to.pose, across)
    and pass.spare_height
      == opening.gap.height - geometry.length_along(size, step.to.pose, :vertical)
    and pass.say == pass_sentence(opening, pass.to, pass.held)
}

spec fn tells_pivot(
  told: Pivot,
  site: Home,
  step: Step,
  pivot: home.Pivot,
  size: Dimensions,
) -> Bool {
  opening = site.openings.get(pivot.opening) else return false
  (pose, across) = (home.straight_end(step, pivot).pose, geometry.crossing_axis(opening.gap))
  lying = Held { east_west: pose.east_west, north_south: pose.north_south, vertical: pose.vertical }
  told.through == opening.name
    and survey.is_called(site.rooms, step.from.place, told.from)
    and survey.is_called(site.rooms, step.to.place, told.to)
    and survey.is_called(site.rooms, home.turned_end(step, pivot).place, told.room)
    and told.about == geometry.pivot_axis(opening.gap, pivot.motion)
    and is_held(told.held, step.to.pose)
    and told.spare_width == opening.gap.width - geometry.length_along(size, pose, across)
    and told.spare_height == opening.gap.height - geometry.length_along(size, pose, :vertical)
    and told.say == pivot_sentence(
      opening, told.to, told.room, pivot.turning_room, told.about, lying, told.held,
    )
}

spec fn tells_step(instruction: Instruction, site: Home, step: Step, size: Dimensions) -> Bool {
  match step.action {
    :turn(axis) => instruction is :turn(turn) and tells_turn(turn, site, step, axis)
    :pass(index) => instruction is :pass(pass)
      and index < site.openings.size
      and tells_pass(pass, site, step, site.openings[index], size)
    :pivot(pivot) => instruction is :pivot(told) and tells_pivot(told, site, step, pivot, size)
  }
}

spec fn tells_route(
  load: LoadRoute,
  site: Home,
  name: Str,
  size: Dimensions,
  route: [Step],
) -> Bool {
  load.name == name
    and load.size == size
    and load.steps.size == route.size
    and every i, step in route { tells_step(load.steps[i], site, step, size) }
}

// The body comes first, and then each part that comes off, among the first `count`.
spec fn tells_method(
  loads: [LoadRoute],
  site: Home,
  item: Listing,
  method: Method,
  count: Int,
) -> Bool {
  off = verdicts.parts_off(method, count)
  loads.size == 1 + off.size
    and tells_route(loads[0], site, item.name, method.body, method.route)
    and every i, index in off {
      item.parts.get(index) is some(part)
        and method.part_routes.get(index) is some(some(route))
        and tells_route(loads[1 + i], site, part.name, part.size, route)
    }
}

pub spec fn are_right(
  directions: Directions,
  site: Home,
  item: Listing,
  clearance: Clearance,
  leg: Leg,
) -> Bool {
  any answer: Answer {
    verdicts.is_right(answer, site, item, clearance, leg)
      and directions.verdict == answer.verdict
      and directions.remove == answer.remove
      and directions.pivot_at == answer.pivot_at
      and match answer.method {
        some(method) => tells_method(directions.loads, site, item, method, item.parts.size)
        none => directions.loads.is_empty()
      }
  }
}

spec fn has_spare(load: LoadRoute, clearance: Int) -> Bool {
  every step in load.steps {
    match step {
      :turn(_) => true
      :pass(pass) => pass.spare_width >= clearance and pass.spare_height >= clearance
      :pivot(pivot) => pivot.spare_width >= clearance and pivot.spare_height >= clearance
    }
  }
}

// ## The code

pub fn for_leg(site: Home, item: Listing, clearance: Clearance, leg: Leg) -> Directions {
  claim if listing.is_sound(item) { succeeds }
  claim if succeeds { are_right(result, site, item, clearance, leg) }

  // No crew is told to use an opening that leaves less than the clearance.
  claim if succeeds {
    every load in result.loads { has_spare(load, clearance) }
  }

  // Each part is taken off, or else lies within the box that's checked against the openings.
  claim if succeeds and result.loads.first() is some(body) {
    every part in item.parts {
      result.remove.has(part.name) or geometry.lies_within(part.size, body.size)
    }
  }

  answer = verdicts.answer(site, item, clearance, leg)
  method = answer.method else return Directions { verdict: answer.verdict }
  loads = load_routes(site, item, method)
  proof every_load_has_spare(loads, site, item, method, clearance)
  Directions { verdict: answer.verdict, remove: answer.remove, pivot_at: answer.pivot_at, loads }
}

fn load_routes(site: Home, item: Listing, method: Method) -> List<LoadRoute> {
  claim tells_method(result, site, item, method, item.parts.size)

  var loads: List<LoadRoute> = [load_route(site, item.name, method.body, method.route)]
  for index, part in item.parts {
    // Each part so far has a load if it comes off.
    invariant tells_method(loads, site, item, method, index)

    if method.part_routes[index] is some(route) {
      loads.push(load_route(site, part.name, part.size, route))
    }
  }

  loads
}

fn load_route(site: Home, name: Str, size: Dimensions, route: [Step]) -> LoadRoute {
  claim tells_route(result, site, name, size, route)

  steps = route.map(step => match step.action {
    :turn(axis) => Instruction.turn(describe_turn(site, step, axis))
    :pass(index) => Instruction.pass(describe_pass(site, step, site.openings[index], size))
    :pivot(pivot) => Instruction.pivot(describe_pivot(site, step, pivot, size))
  })

  LoadRoute { name, size, steps }
}

fn describe_turn(site: Home, step: Step, about: Axis) -> Turn {
  claim tells_turn(result, site, step, about)

  (room, pose) = (place_name(site, step.to.place), step.to.pose)
  motion = if about is :vertical {
    "swing it a quarter turn"
  } else {
    "tip it until it's {posture(pose.vertical)}"
  }

  say = "In {room}, {motion}, with its {pose.east_west.name} running east-west."
  Turn { room, about, held: held(pose), say }
}

fn describe_pass(site: Home, step: Step, opening: Opening, size: Dimensions) -> Pass {
  claim tells_pass(result, site, step, opening, size)

  (to, pose) = (place_name(site, step.to.place), step.to.pose)
  across = pose.across(opening.gap.travel)
  verb = if opening.kind is :window { "Hoist" } else { "Carry" }
  Pass {
    through: opening.name,
    from: place_name(site, step.from.place),
    to,
    held: held(pose),
    spare_width: opening.gap.width - size.length(across),
    spare_height: opening.gap.height - size.length(pose.vertical),
    say: "{verb} it {posture(pose.vertical)} through {opening.name} to {to}, with its {across.name} across the opening.",
  }
}

fn describe_pivot(site: Home, step: Step, pivot: home.Pivot, size: Dimensions) -> Pivot {
  claim tells_pivot(result, site, step, pivot, size)

  opening = site.openings[pivot.opening]
  (straight, turned) = pivot.ends(step)
  (to, room) = (place_name(site, step.to.place), place_name(site, turned.place))
  (lying, pose) = (straight.pose, step.to.pose)
  across = lying.across(opening.gap.travel)
  moment = if pivot.turning_room is :near { "as it goes in" } else { "as it comes out" }
  Pivot {
    through: opening.name,
    from: place_name(site, step.from.place),
    to,
    room,
    about: geometry.axis_of(pivot.motion, opening.gap.travel),
    held: held(pose),
    spare_width: opening.gap.width - size.length(across),
    spare_height: opening.gap.height - size.length(lying.vertical),
    say: "Pivot it through {opening.name} to {to}: {pivot.motion.name} it in {room} {moment}. "
      + "In the opening it's {posture(lying.vertical)}, with its {across.name} across. "
      + "It ends up {posture(pose.vertical)}, with its {pose.east_west.name} running east-west.",
  }
}

table posture(vertical: Dimension) -> Str {
  :height => "upright"
  :depth  => "on its back"
  :width  => "on its end"
}

fn held(pose: Pose) -> Held {
  Held { east_west: pose.east_west, north_south: pose.north_south, vertical: pose.vertical }
}

fn place_name(site: Home, place: Place) -> Str {
  match place {
    :truck => survey.truck
    :room(index) => site.rooms[index].name
  }
}

// ## The harm that those rules are there to prevent
// A crew may hear nothing but the sentence, so no two ways to do a step may sound the same.

pub proof fn a_turn_is_unmistakable(room: Str, from: Pose, about: Axis, other: Axis) {
  require about != other
  claim turn_sentence(room, about, held(from.turned(about)))
    != turn_sentence(room, other, held(from.turned(other)))
}

pub proof fn a_pass_is_unmistakable(opening: Opening, to: Str, pose: Pose, other: Pose) {
  require pose != other
  claim pass_sentence(opening, to, held(pose)) != pass_sentence(opening, to, held(other))
}

// Each way to pivot is a motion, the side that the turning room is on, and that room's name.
pub proof fn a_pivot_is_unmistakable(
  opening: Opening,
  to: Str,
  from: Pose,
  first: (Motion, Side, Str),
  second: (Motion, Side, Str),
) {
  require first.0 != second.0 or first.1 != second.1
  claim sentence_from(opening, to, from, first) != sentence_from(opening, to, from, second)
}

spec fn sentence_from(opening: Opening, to: Str, from: Pose, way: (Motion, Side, Str)) -> [u8] {
  (motion, side, room) = way
  about = geometry.pivot_axis(opening.gap, motion)
  after = held(from.turned(about))
  pivot_sentence(
    opening,
    to,
    room,
    side,
    about,
    if side is :far { held(from) } else { after },
    after,
  )
}
