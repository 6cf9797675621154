// A load's trip between its room and the truck, and what any route for it keeps to. Finding one is
// left to search.stet.
import ./geometry { Axis, Extent, Pose }
import ./home { Home, Load, Place, Position, Step }

pub type Leg = way_out | way_in

// `spot` is where the piece stands, before it goes out or once it has come in. At the truck, it may
// be in any pose. The room that `spot` is in is the own room of every load that makes the trip.
pub data Trip { leg: Leg, spot: Position }

// ## The rules, for claims

pub spec fn may_begin(trip: Trip, at: Position) -> Bool {
  if trip.leg is :way_out { at == trip.spot } else { at.place is :truck }
}

pub spec fn may_end(trip: Trip, at: Position) -> Bool {
  if trip.leg is :way_out { at.place is :truck } else { at == trip.spot }
}

// Each step is legal, and begins where the one before it ended.
pub spec fn is_walk(site: Home, load: Load, trip: Trip, steps: [Step]) -> Bool {
  (every step in steps { home.is_legal(site, load, trip.spot.place, step) })
    and (every i in 1..steps.size { steps[i - 1].to == steps[i].from })
}

pub spec fn is_route(site: Home, load: Load, trip: Trip, steps: [Step]) -> Bool {
  steps.size > 0
    and may_begin(trip, steps[0].from)
    and is_walk(site, load, trip, steps)
    and may_end(trip, steps[steps.size - 1].to)
}

pub spec fn has_no_route(site: Home, load: Load, trip: Trip) -> Bool {
  every steps: List<Step> { not is_route(site, load, trip, steps) }
}

pub spec data Effort { hoists: Int, pivots: Int, steps: Int }

pub spec fn effort_of(site: Home, steps: [Step]) -> Effort {
  Effort {
    hoists: steps.count(step => home.is_hoist(site, step.action)),
    pivots: steps.count(step => step.action is :pivot(_)),
    steps: steps.size,
  }
}

// One hoist counts for more than any number of pivots, and one pivot for more than any number of
// steps.
pub spec fn is_no_more(effort: Effort, limit: Effort) -> Bool {
  if effort.hoists != limit.hoists { return effort.hoists < limit.hoists }
  if effort.pivots != limit.pivots { return effort.pivots < limit.pivots }
  effort.steps <= limit.steps
}

// No route takes less effort, even one with a hoist.
pub spec fn is_best(site: Home, load: Load, trip: Trip, steps: [Step]) -> Bool {
  every other: List<Step> {
    if is_route(site, Load { ..load, has_hoist: true }, trip, other) {
      is_no_more(effort_of(site, steps), effort_of(site, other))
    }
  }
}

// The routes by hand are just those with a hoist that pass no window. So a hoist takes no route
// away, and the best route by hand, if there is one, is also the best with a hoist.
pub proof fn a_hoist_only_adds_windows(site: Home, trip: Trip) {
  claim every load: Load, steps: List<Step> {
    is_route(site, load, trip, steps)
      == (is_route(site, Load { ..load, has_hoist: true }, trip, steps)
        and (load.has_hoist or effort_of(site, steps).hoists == 0))
  }
}

// ## The code

pub fn Trip.starts(self) -> List<Position> {
  claim every at: Position { result.has(at) == may_begin(self, at) }

  match @leg {
    :way_out => [@spot]
    :way_in => Pose.all.map(pose => Position { place: :truck, pose })
  }
}

pub fn Trip.ends_at(self, at: Position) -> Bool {
  match @leg {
    :way_out => at.place is :truck
    :way_in => at == @spot
  }
}

// ## The harm that those rules are there to prevent

// Standing close to its own walls costs a load no route. Take any route that it would have if those
// walls were elsewhere. It still has that route, if it fits between the real walls, and doesn't
// swing toward one that was moved.
pub proof fn a_snug_room_costs_no_route(
  site: Home,
  imagined: Home,
  load: Load,
  trip: Trip,
  own: Size,
  steps: [Step],
) {
  require trip.spot.place == :room(own), own < site.rooms.size
  require imagined.openings == site.openings, imagined.rooms.size == site.rooms.size
  require every i, room in site.rooms { i == own or imagined.rooms[i] == room }
  require imagined.rooms[own].no_turning == site.rooms[own].no_turning
  require is_route(imagined, load, trip, steps)
  require every step in steps {
    keeps_within(site, step, load, trip, site.rooms[own].space, imagined.rooms[own].space)
  }

  claim is_route(site, load, trip, steps)
}

// A turn swings toward the walls on both of the axes that it isn't about. So does a pivot in its
// turning room, but on its straight side it only swings crosswise.
spec fn swings_toward(site: Home, step: Step, place: Place, wall: Axis) -> Bool {
  match step.action {
    :turn(axis) => step.from.place == place and wall != axis
    :pass(_) => false
    :pivot(pivot) => site.openings.get(pivot.opening) is some(opening)
      and ((home.turned_end(step, pivot).place == place
          and wall != geometry.pivot_axis(opening.gap, pivot.motion))
        or (home.straight_end(step, pivot).place == place
          and wall == geometry.crosswise_axis(opening.gap, pivot.motion)))
  }
}

spec fn keeps_within(
  site: Home,
  step: Step,
  load: Load,
  trip: Trip,
  real: Extent,
  imagined: Extent,
) -> Bool {
  (every at in [step.from, step.to] {
    if at.place == trip.spot.place { geometry.fits_inside(load.size, at.pose, real, 0) }
  })
    and every wall: Axis {
      if swings_toward(site, step, trip.spot.place, wall) {
        geometry.space_along(real, wall) == geometry.space_along(imagined, wall)
      }
    }
}

// A load keeps the clearance in every opening, in every swing and pivot, and in every room but its
// own.
pub proof fn a_route_keeps_its_clearance(site: Home, load: Load, trip: Trip, steps: [Step]) {
  require is_route(site, load, trip, steps)
  claim every step in steps {
    if step.action is :pass(index) {
      geometry.fits_through(load.size, step.from.pose, site.openings[index].gap, load.clearance)
    }
  }

  claim every step in steps {
    if step.action is :turn(axis) and step.from.place is :room(index) {
      space = site.rooms[index].space
      geometry.has_room_to_turn(load.size, step.from.pose, axis, space, load.clearance)
    }
  }

  claim every step in steps {
    if step.action is :pivot(pivot) {
      pose = home.straight_end(step, pivot).pose
      home.corner_of(site, step, pivot) is some(corner)
        and geometry.fits_through(load.size, pose, site.openings[pivot.opening].gap, load.clearance)
        and geometry.has_room_to_pivot(load.size, pose, pivot.motion, corner, load.clearance)
    }
  }

  claim every step in steps {
    if step.to.place is :room(index) and step.to.place != trip.spot.place {
      geometry.fits_inside(load.size, step.to.pose, site.rooms[index].space, load.clearance)
    }
  }
}

// However a load comes to be held another way, that doesn't happen in a room that's marked, even
// its own. A pivot happens in its turning room.
pub proof fn nothing_turns_in_a_marked_room(site: Home, load: Load, trip: Trip, steps: [Step]) {
  require is_route(site, load, trip, steps)
  claim every step in steps {
    at = if step.action is :pivot(pivot) { home.turned_end(step, pivot) } else { step.from }
    if step.from.pose != step.to.pose and at.place is :room(index) {
      not site.rooms[index].no_turning
    }
  }
}
