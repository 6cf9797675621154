// A home as rooms that are joined by openings, and the single steps that a crew can take in it.
import json { Json }
import sql { Row }
import ./geometry { Axis, Clearance, Dimensions, Extent, Gap, Pose }

// Anywhere that a piece can be set down, such as a bedroom, a landing or a yard.
pub data Room { name: Text, space: Extent }

// A room is known by its index in the home. The truck stands in the open, with room for anything.
pub type Place = truck | room(Size)

// A hall is a passage that's crossed in a straight line, so it may be shorter than the piece.
// Nothing goes through a window without a hoist.
pub type Kind = door | hall | stairs | window
pub Kind is Json
pub Kind is Row

// It can be passed in either direction.
pub data Opening { name: Text, kind: Kind, from: Place, to: Place, gap: Gap }

pub data Home { rooms: List<Room>, openings: List<Opening> }

// What's being carried, and on what terms.
pub data Load { size: Dimensions, keep_upright: Bool, clearance: Clearance, has_hoist: Bool }

pub data Position { place: Place, pose: Pose }

// A quarter turn about an axis, or a pass through the opening that has this index.
pub type Action = turn(Axis) | pass(Size)

pub data Step { from: Position, action: Action, to: Position }

// ## The rules, for claims

pub spec fn may_be_at(home: Home, load: Load, at: Position) -> Bool {
  if load.keep_upright and at.pose.vertical != :height { return false }
  :room(index) = at.place else return true
  index < home.rooms.size
    and geometry.fits_inside(load.size, at.pose, home.rooms[index].space, load.clearance)
}

pub spec fn may_turn(home: Home, load: Load, from: Position, axis: Axis, to: Position) -> Bool {
  if from.place != to.place or not geometry.is_quarter_turn(from.pose, to.pose, axis) {
    return false
  }

  :room(index) = from.place else return true
  index < home.rooms.size
    and geometry.has_room_to_turn(
      load.size,
      from.pose,
      axis,
      home.rooms[index].space,
      load.clearance,
    )
}

pub spec fn may_pass(opening: Opening, load: Load, from: Position, to: Position) -> Bool {
  from.pose == to.pose
    and ((opening.from == from.place and opening.to == to.place)
      or (opening.to == from.place and opening.from == to.place))
    and (opening.kind != :window or load.has_hoist)
    and geometry.fits_through(load.size, from.pose, opening.gap, load.clearance)
}

pub spec fn is_legal(home: Home, load: Load, step: Step) -> Bool {
  may_be_at(home, load, step.from) and may_be_at(home, load, step.to) and match step.action {
    :turn(axis) => may_turn(home, load, step.from, axis, step.to)
    :pass(index) =>
      index < home.openings.size and may_pass(home.openings[index], load, step.from, step.to)
  }
}

pub spec fn passes_a_window(home: Home, steps: [Step]) -> Bool {
  any step in steps {
    step.action is :pass(index)
      and index < home.openings.size
      and home.openings[index].kind == :window
  }
}

// ## The code

pub fn Home.holds(self, load: Load, at: Position) -> Bool {
  claim result == may_be_at(self, load, at)

  if load.keep_upright and at.pose.vertical is not :height { return false }
  match at.place {
    :truck => true
    :room(index) => geometry.fits(load.size, at.pose, @rooms[index].space, load.clearance)
  }
}

fn Home.turn(self, load: Load, from: Position, axis: Axis) -> Position? {
  claim every to: Position {
    (result == to) == (may_turn(self, load, from, axis, to) and may_be_at(self, load, to))
  }

  if from.place is :room(index)
      and not geometry.can_turn(load.size, from.pose, axis, @rooms[index].space, load.clearance) {
    return none
  }

  to = Position { place: from.place, pose: from.pose.turned(axis) }
  if @holds(load, to) { to } else { none }
}

pub fn Opening.far_side(self, near: Place) -> Place? {
  if @from == near { @to } else if @to == near { @from } else { none }
}

fn Home.pass(self, load: Load, from: Position, opening: Opening) -> Position? {
  claim every to: Position {
    (result == to) == (may_pass(opening, load, from, to) and may_be_at(self, load, to))
  }

  to = Position { place: try opening.far_side(from.place), pose: from.pose }
  if opening.kind is :window and not load.has_hoist { return none }
  if not geometry.passes(load.size, from.pose, opening.gap, load.clearance) { return none }
  if @holds(load, to) { to } else { none }
}

// The order breaks ties between equally short routes: carry on if possible, or else swing the piece
// around, before tipping it.
pub fn Home.steps_from(self, load: Load, from: Position) -> List<Step> {
  claim every step in result { step.from == from and is_legal(self, load, step) }
  claim every step: Step {
    if step.from == from and is_legal(self, load, step) { result.has(step) }
  }

  var steps = List<Step>()
  if not @holds(load, from) { return steps }
  for index, opening in @openings {
    invariant every step in steps { step.from == from and is_legal(self, load, step) }
    invariant every step: Step {
      if step.from == from
          and is_legal(self, load, step)
          and step.action is :pass(used)
          and used < index {
        steps.has(step)
      }
    }

    if @pass(load, from, opening) is some(to) {
      steps.push(Step { from, action: :pass(index), to })
    }
  }

  for axis in [Axis.vertical, :east_west, :north_south] {
    if @turn(load, from, axis) is some(to) { steps.push(Step { from, action: :turn(axis), to }) }
  }

  steps
}

pub fn Home.needs_hoist(self, steps: [Step]) -> Bool {
  claim result == passes_a_window(self, steps)

  steps.any(step => step.action is :pass(index) and @openings[index].kind is :window)
}
