// A home as rooms that are joined by openings, and the single steps that a crew can take in it.
import json { Json }
import sql { Row }
import ./geometry { Axis, Clearance, Corner, Dimensions, Extent, Gap, Motion, Pose }

// Anywhere that a piece can be set down, such as a bedroom, a landing or a yard. `no_turning` marks
// one where nothing may be turned however large it is, such as a flight of stairs.
pub data Room { name: Text, space: Extent, no_turning: Bool = false }

// A room is known by its index in the home. The truck stands in the open, with room for anything.
pub type Place = truck | room(Size)

// A hall is a passage that's crossed in a straight line, so it may be shorter than the piece.
// Nothing goes through a window without a hoist.
pub type Kind = door | hall | stairs | window
pub Kind is Json
pub Kind is Row

// It can be passed in either direction.
pub data Opening { name: Text, kind: Kind, from: Place, to: Place, gap: Gap }

pub data Home { rooms: List<Room>, openings: List<Opening> }

// What's being carried, and on what terms.
pub data Load { size: Dimensions, keep_upright: Bool, clearance: Clearance, has_hoist: Bool }

pub data Position { place: Place, pose: Pose }

// A quarter turn about an axis, a pass through the opening that has this index, or both at once.
pub type Action = turn(Axis) | pass(Size) | pivot(Pivot)

// A pivot's turning room is either the one that the load leaves, or the one that it enters.
pub type Side = near | far
pub data Pivot { opening: Size, motion: Motion, turning_room: Side }

pub data Step { from: Position, action: Action, to: Position }

// A hoist is a pass through a window, and any other pass or turn is plain.
pub type StepKind = plain | pivot | hoist

// ## The rules, for claims

// `own_room` is where the piece stands in this home. There it only has to fit, however it's held.
pub spec fn may_be_at(home: Home, load: Load, own_room: Place, at: Position) -> Bool {
  if load.keep_upright and at.pose.vertical != :height { return false }
  :room(index) = at.place else return true
  slack = if at.place == own_room { 0 } else { load.clearance }
  index < home.rooms.size
    and geometry.fits_inside(load.size, at.pose, home.rooms[index].space, slack)
}

pub spec fn may_turn(home: Home, load: Load, from: Position, axis: Axis, to: Position) -> Bool {
  if from.place != to.place or not geometry.is_quarter_turn(from.pose, to.pose, axis) {
    return false
  }

  :room(index) = from.place else return true
  index < home.rooms.size
    and not home.rooms[index].no_turning
    and geometry.has_room_to_turn(
      load.size,
      from.pose,
      axis,
      home.rooms[index].space,
      load.clearance,
    )
}

pub spec fn may_pass(opening: Opening, load: Load, from: Position, to: Position) -> Bool {
  from.pose == to.pose
    and ((opening.from == from.place and opening.to == to.place)
      or (opening.to == from.place and opening.from == to.place))
    and (opening.kind != :window or load.has_hoist)
    and geometry.fits_through(load.size, from.pose, opening.gap, load.clearance)
}

// The end of a pivot where the load is held as in the opening, and the end where it's turned.
pub spec fn straight_end(step: Step, pivot: Pivot) -> Position {
  if pivot.turning_room is :far { step.from } else { step.to }
}

pub spec fn turned_end(step: Step, pivot: Pivot) -> Position {
  if pivot.turning_room is :far { step.to } else { step.from }
}

// This is none if the turning room would be the truck or is marked, or the home has no such opening
// or room.
pub spec fn corner_of(home: Home, step: Step, pivot: Pivot) -> Corner? {
  :room(turning) = turned_end(step, pivot).place else return none
  if (try home.rooms.get(turning)).no_turning { return none }
  straight_side: Extent? = match straight_end(step, pivot).place {
    :truck => none
    :room(index) => (try home.rooms.get(index)).space
  }

  Corner {
    straight_side,
    opening: (try home.openings.get(pivot.opening)).gap,
    turning_room: (try home.rooms.get(turning)).space,
  }
}

pub spec fn may_pivot(home: Home, load: Load, step: Step, pivot: Pivot) -> Bool {
  opening = home.openings.get(pivot.opening) else return false
  corner = corner_of(home, step, pivot) else return false
  (straight, turned) = (straight_end(step, pivot), turned_end(step, pivot))
  axis = geometry.pivot_axis(opening.gap, pivot.motion)
  opening.kind != :window
    and may_pass(opening, load, straight, Position { ..straight, place: turned.place })
    and geometry.is_quarter_turn(straight.pose, turned.pose, axis)
    and geometry.has_room_to_pivot(load.size, straight.pose, pivot.motion, corner, load.clearance)
}

pub spec fn is_legal(home: Home, load: Load, own_room: Place, step: Step) -> Bool {
  may_be_at(home, load, own_room, step.from)
    and may_be_at(home, load, own_room, step.to)
    and match step.action {
      :turn(axis) => may_turn(home, load, step.from, axis, step.to)
      :pass(index) =>
        index < home.openings.size and may_pass(home.openings[index], load, step.from, step.to)
      :pivot(pivot) => may_pivot(home, load, step, pivot)
    }
}

pub spec fn is_hoist(home: Home, action: Action) -> Bool {
  action is :pass(index) and index < home.openings.size and home.openings[index].kind == :window
}

pub spec fn kind_of(home: Home, action: Action) -> StepKind {
  if is_hoist(home, action) { :hoist } else if action is :pivot(_) { :pivot } else { :plain }
}

pub spec fn passes_a_window(home: Home, steps: [Step]) -> Bool {
  any step in steps { is_hoist(home, step.action) }
}

pub spec fn pivots_at(steps: [Step], opening: Int) -> Bool {
  any step in steps { step.action is :pivot(pivot) and pivot.opening == opening }
}

// ## The code

pub fn Home.holds(self, load: Load, own_room: Place, at: Position) -> Bool {
  claim result == may_be_at(self, load, own_room, at)

  if load.keep_upright and at.pose.vertical is not :height { return false }
  clearance: Clearance = if at.place == own_room { 0 } else { load.clearance }
  match at.place {
    :truck => true
    :room(index) => geometry.fits(load.size, at.pose, @rooms[index].space, clearance)
  }
}

// Where an action would lead, whether or not there's room for it.
pub fn Home.step(self, from: Position, action: Action) -> Step {
  claim result.from == from
  claim every load: Load, own_room: Place, step: Step {
    if step.from == from and step.action == action and is_legal(self, load, own_room, step) {
      step == result
    }
  }

  to = match action {
    :turn(axis) => Position { ..from, pose: from.pose.turned(axis) }
    :pass(index) => Position { ..from, place: @openings[index].far_side(from.place) }
    :pivot(pivot) => @openings[pivot.opening].after_pivot(from, pivot.motion)
  }

  Step { from, action, to }
}

fn Opening.far_side(self, near: Place) -> Place {
  if @from == near { @to } else { @from }
}

fn Opening.after_pivot(self, from: Position, motion: Motion) -> Position {
  axis = geometry.axis_of(motion, @gap.travel)
  Position { place: @far_side(from.place), pose: from.pose.turned(axis) }
}

// Returns the step's end on the straight side, and then its end in the turning room.
pub fn Pivot.ends(self, step: Step) -> (Position, Position) {
  match @turning_room {
    :near => (step.to, step.from)
    :far => (step.from, step.to)
  }
}

pub fn Home.allows(self, load: Load, own_room: Place, step: Step) -> Bool {
  claim result == is_legal(self, load, own_room, step)

  has_room = match step.action {
    :turn(axis) => @allows_turn(load, step.from, axis, step.to)
    :pass(index) => @openings[index].allows(load, step.from, step.to)
    :pivot(pivot) => @allows_pivot(load, step, pivot)
  }

  has_room and @holds(load, own_room, step.to) and @holds(load, own_room, step.from)
}

fn Home.allows_turn(self, load: Load, from: Position, axis: Axis, to: Position) -> Bool {
  if to != (Position { ..from, pose: from.pose.turned(axis) }) { return false }
  :room(index) = from.place else return true
  if @rooms[index].no_turning { return false }
  geometry.can_turn(load.size, from.pose, axis, @rooms[index].space, load.clearance)
}

fn Home.allows_pivot(self, load: Load, step: Step, pivot: Pivot) -> Bool {
  claim result == may_pivot(self, load, step, pivot)

  opening = @openings[pivot.opening]
  (straight, turned) = pivot.ends(step)
  :room(turning) = turned.place else return false
  if opening.kind is :window or @rooms[turning].no_turning { return false }
  if not opening.allows(load, straight, Position { ..straight, place: turned.place }) {
    return false
  }

  if turned != opening.after_pivot(straight, pivot.motion) { return false }
  straight_side: Extent? = match straight.place {
    :truck => none
    :room(index) => @rooms[index].space
  }

  corner = Corner { straight_side, opening: opening.gap, turning_room: @rooms[turning].space }
  geometry.can_pivot(load.size, straight.pose, pivot.motion, corner, load.clearance)
}

fn Opening.allows(self, load: Load, from: Position, to: Position) -> Bool {
  if from.place != @from and from.place != @to { return false }
  if to != (Position { ..from, place: @far_side(from.place) }) { return false }
  if @kind is :window and not load.has_hoist { return false }
  geometry.passes(load.size, from.pose, @gap, load.clearance)
}

pub fn Home.step_kind(self, action: Action) -> StepKind {
  claim result == kind_of(self, action)

  match action {
    :turn(_) => :plain
    :pass(index) => if @openings[index].kind is :window { :hoist } else { :plain }
    :pivot(_) => :pivot
  }
}

pub fn Home.needs_hoist(self, steps: [Step]) -> Bool {
  claim result == passes_a_window(self, steps)

  steps.any(step => @step_kind(step.action) is :hoist)
}

// `flags` has one for each opening.
pub fn flag_pivots(edit flags: List<Bool>, steps: [Step]) {
  claim flags.size == (old flags).size
  claim every index, is_flagged in flags {
    is_flagged == ((old flags)[index] or pivots_at(steps, index))
  }

  for step in steps {
    if step.action is :pivot(pivot) { flags[pivot.opening] = true }
  }
}

// ## What to try at each place

// Every place has the three turns, and a pass for each of its own openings. Most loads need no
// pivot, so those are only made from the passes when they're wanted.
pub type Choices = Map<Place, List<Action>>

pub spec fn offers(choices: Choices, place: Place, action: Action) -> Bool {
  choices.get(place) is some(actions) and actions.has(action)
}

spec fn offers_turns(choices: Choices, room_count: Int) -> Bool {
  every place: Place, axis: Axis {
    if place is :truck or (place is :room(index) and index < room_count) {
      offers(choices, place, :turn(axis))
    }
  }
}

spec fn offers_passes(choices: Choices, openings: [Opening]) -> Bool {
  every index: Size {
    if index < openings.size {
      offers(choices, openings[index].from, :pass(index))
        and offers(choices, openings[index].to, :pass(index))
    }
  }
}

pub spec fn offered_as(action: Action) -> Action {
  if action is :pivot(pivot) { :pass(pivot.opening) } else { action }
}

pub spec fn misses_nothing(choices: Choices, home: Home) -> Bool {
  every load: Load, own_room: Place, step: Step {
    if is_legal(home, load, own_room, step) {
      offers(choices, step.from.place, offered_as(step.action))
    }
  }
}

// Their order breaks ties between equally short routes: carry on if possible, or else swing the
// piece around, before tipping it.
pub fn Home.choices(self) -> Choices {
  claim misses_nothing(result, self)

  var choices = Choices()
  choices.reserve(@rooms.size + 1)
  for index, opening in @openings {
    invariant offers_passes(choices, @openings[..index])

    offer(edit choices, opening.from, :pass(index))
    offer(edit choices, opening.to, :pass(index))
  }

  offer_turns(edit choices, :truck)
  for index in 0..@rooms.size {
    invariant offers_passes(choices, @openings)
    invariant offers_turns(choices, index)

    offer_turns(edit choices, :room(index))
  }

  choices
}

// Replaces `actions` with the ones of this kind, for a place that offers these. It fills the
// caller's list since a search asks at each position, and a new list each time would slow it down.
pub fn Home.list_actions(self, edit actions: List<Action>, kind: StepKind, offered: [Action]) {
  claim every action: Action {
    actions.has(action) == (kind_of(self, action) == kind and offered.has(offered_as(action)))
  }

  actions.clear()
  match kind {
    :plain | :hoist => for action in offered {
      if @step_kind(action) == kind { actions.push(action) }
    }
    :pivot => for action in offered {
      if action is :pass(opening) { add_pivots(edit actions, opening) }
    }
  }
}

// The four ways to pivot in place of a pass. A swing comes before a tip.
fn add_pivots(edit actions: List<Action>, opening: Size) {
  for motion in [Motion.swing, :tip] {
    actions.push(:pivot(Pivot { opening, motion, turning_room: :far }))
    actions.push(:pivot(Pivot { opening, motion, turning_room: :near }))
  }
}

fn offer_turns(edit choices: Choices, place: Place) {
  claim every axis: Axis { offers(choices, place, :turn(axis)) }
  claim every other: Place, earlier: Action {
    if offers(old choices, other, earlier) { offers(choices, other, earlier) }
  }

  turns = [Action.turn(:vertical), :turn(:east_west), :turn(:north_south)]
  choices.get_or_insert(place, []).extend(turns)
}

fn offer(edit choices: Choices, place: Place, action: Action) {
  claim offers(choices, place, action)
  claim every other: Place, earlier: Action {
    if offers(old choices, other, earlier) { offers(choices, other, earlier) }
  }

  choices.get_or_insert(place, []).push(action)
}
