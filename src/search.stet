// Finds a route between a room and the truck, by a breadth-first search over places and poses.
import ./geometry { Pose }
import ./home { Home, Load, Position, Step }

pub type Leg = way_out | way_in

// `spot` is where the piece stands, before it goes out or once it has come in. At the truck, it may
// be in any pose.
pub data Trip { leg: Leg, spot: Position }

// ## The rules, for claims

pub spec fn may_begin(trip: Trip, at: Position) -> Bool {
  if trip.leg is :way_out { at == trip.spot } else { at.place is :truck }
}

pub spec fn may_end(trip: Trip, at: Position) -> Bool {
  if trip.leg is :way_out { at.place is :truck } else { at == trip.spot }
}

// Each step is legal, and begins where the one before it ended.
pub spec fn is_walk(site: Home, load: Load, steps: [Step]) -> Bool {
  (every step in steps { home.is_legal(site, load, step) })
    and (every i in 1..steps.size { steps[i - 1].to == steps[i].from })
}

pub spec fn is_route(site: Home, load: Load, trip: Trip, steps: [Step]) -> Bool {
  steps.size > 0
    and may_begin(trip, steps[0].from)
    and is_walk(site, load, steps)
    and may_end(trip, steps[steps.size - 1].to)
}

pub spec fn has_no_route(site: Home, load: Load, trip: Trip) -> Bool {
  every steps: List<Step> { not is_route(site, load, trip, steps) }
}

// ## The code

// Each position that the search has reached, and the step that got there. A start has no step.
type Trail = Map<Position, Step?>

spec fn is_sound(trail: Trail, site: Home, load: Load, trip: Trip) -> Bool {
  every at, arrival in trail {
    match arrival {
      some(step) => step.to == at and home.is_legal(site, load, step) and trail.has(step.from)
      none => may_begin(trip, at)
    }
  }
}

// The search has looked at this position, and found that the trip doesn't end there.
spec fn is_explored(trail: Trail, site: Home, load: Load, trip: Trip, at: Position) -> Bool {
  not may_end(trip, at) and every step: Step {
    if step.from == at and home.is_legal(site, load, step) { trail.has(step.to) }
  }
}

fn Trip.starts(self) -> List<Position> {
  claim every at: Position { result.has(at) == may_begin(self, at) }

  match @leg {
    :way_out => [@spot]
    :way_in => Pose.all.map(pose => Position { place: :truck, pose })
  }
}

fn Trip.ends_at(self, at: Position) -> Bool {
  match @leg {
    :way_out => at.place is :truck
    :way_in => at == @spot
  }
}

// Returns a route that has the fewest steps.
pub fn find_route(site: Home, load: Load, trip: Trip) -> List<Step>? {
  require trip.spot.place is :room(_)
  claim if result is some(steps) { is_route(site, load, trip, steps) }
  claim if result is none { has_no_route(site, load, trip) }

  var queue = trip.starts(), next = 0
  var trail = Trail()
  for start in queue { trail[start] = none }
  while next < queue.size {
    invariant 0 <= next <= queue.size
    invariant is_sound(trail, site, load, trip)
    invariant every at: Position {
      if may_begin(trip, at) { trail.has(at) }
    }

    invariant every at: Position { trail.has(at) == queue.has(at) }
    invariant every i in 0..next { is_explored(trail, site, load, trip, queue[i]) }

    here = queue[next]
    if trip.ends_at(here) { return retrace(trail, site, load, trip, here) }
    for step in site.steps_from(load, here) {
      if not trail.has(step.to) {
        trail[step.to] = step
        queue.push(step.to)
      }
    }

    next += 1
  }

  proof no_way_through(trail, site, load, trip)
  none
}

fn retrace(trail: Trail, site: Home, load: Load, trip: Trip, end: Position) -> List<Step> {
  proved require is_sound(trail, site, load, trip) and trail.has(end) and not may_begin(trip, end)
  claim result.size > 0 and may_begin(trip, result[0].from) and result[result.size - 1].to == end
  claim is_walk(site, load, result)

  var steps = List<Step>(), at = end
  while trail[at] is some(step) {
    invariant trail.has(at) and is_walk(site, load, steps)
    invariant if steps.is_empty() {
      at == end
    } else {
      steps[0].from == at and steps[steps.size - 1].to == end
    }

    steps.insert(0, step)
    at = step.from
  }

  steps
}

// Once every position in the trail is explored, no walk from a start can leave it.
proof fn no_way_through(trail: Trail, site: Home, load: Load, trip: Trip) {
  require every at: Position {
    if may_begin(trip, at) { trail.has(at) }
  }

  require every at, _ in trail { is_explored(trail, site, load, trip, at) }
  claim has_no_route(site, load, trip)

  prove every steps: List<Step> { not is_route(site, load, trip, steps) } by {
    if is_route(site, load, trip, steps) {
      stays_on_trail(trail, site, load, trip, steps, steps.size - 1)
    }
  }
}

proof fn stays_on_trail(
  trail: Trail,
  site: Home,
  load: Load,
  trip: Trip,
  steps: [Step],
  last: Int,
) {
  require every at, _ in trail { is_explored(trail, site, load, trip, at) }
  require 0 <= last < steps.size, is_walk(site, load, steps), trail.has(steps[0].from)
  claim trail.has(steps[last].to)

  if last > 0 { stays_on_trail(trail, site, load, trip, steps, last - 1) }
}
