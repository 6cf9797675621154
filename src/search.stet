// Finds a route between a room and the truck, by a breadth-first search over places and poses.
import ./geometry { Axis, Extent, Pose }
import ./home { Action, Home, Load, Place, Position, Step, Work }

part proofs/search

pub type Leg = way_out | way_in

// `spot` is where the piece stands, before it goes out or once it has come in. At the truck, it may
// be in any pose. The room that `spot` is in is the own room of every load that makes the trip.
pub data Trip { leg: Leg, spot: Position }

// ## The rules, for claims

pub spec fn may_begin(trip: Trip, at: Position) -> Bool {
  if trip.leg is :way_out { at == trip.spot } else { at.place is :truck }
}

pub spec fn may_end(trip: Trip, at: Position) -> Bool {
  if trip.leg is :way_out { at.place is :truck } else { at == trip.spot }
}

// Each step is legal, and begins where the one before it ended.
pub spec fn is_walk(site: Home, load: Load, trip: Trip, steps: [Step]) -> Bool {
  (every step in steps { home.is_legal(site, load, trip.spot.place, step) })
    and (every i in 1..steps.size { steps[i - 1].to == steps[i].from })
}

pub spec fn is_route(site: Home, load: Load, trip: Trip, steps: [Step]) -> Bool {
  steps.size > 0
    and may_begin(trip, steps[0].from)
    and is_walk(site, load, trip, steps)
    and may_end(trip, steps[steps.size - 1].to)
}

pub spec fn has_no_route(site: Home, load: Load, trip: Trip) -> Bool {
  every steps: List<Step> { not is_route(site, load, trip, steps) }
}

pub spec fn hoist_count(site: Home, steps: [Step]) -> Int {
  steps.count(step => home.is_hoist(site, step.action))
}

pub spec fn pivot_count(steps: [Step]) -> Int { steps.count(step => step.action is :pivot(_)) }

// No route passes fewer windows. None that passes as few has fewer pivots, and none that has as few
// of both is shorter.
pub spec fn is_best(site: Home, load: Load, trip: Trip, steps: [Step]) -> Bool {
  every other: List<Step> {
    if is_route(site, Load { ..load, has_hoist: true }, trip, other) {
      hoist_count(site, steps) <= hoist_count(site, other)
        and if hoist_count(site, steps) == hoist_count(site, other) {
          pivot_count(steps) <= pivot_count(other)
            and (pivot_count(steps) < pivot_count(other) or steps.size <= other.size)
        }
    }
  }
}

// The routes by hand are just those with a hoist that pass no window. So a hoist takes no route
// away, and the best route by hand, if there is one, is also the best with a hoist.
pub proof fn a_hoist_only_adds_windows(site: Home, trip: Trip) {
  claim every load: Load, steps: List<Step> {
    is_route(site, load, trip, steps)
      == (is_route(site, Load { ..load, has_hoist: true }, trip, steps)
        and (load.has_hoist or hoist_count(site, steps) == 0))
  }
}

// ## The code

// One hoist counts for more than any number of pivots, and one pivot for more than any number of
// steps.
data Effort { hoists: Int, pivots: Int, steps: Int }

const no_effort = Effort { hoists: 0, pivots: 0, steps: 0 }

fn Effort.plus_step(self, work: Work) -> Effort {
  Effort {
    hoists: @hoists + Int(work is :hoist),
    pivots: @pivots + Int(work is :pivot),
    steps: @steps + 1,
  }
}

fn Effort.is_at_most(self, other: Effort) -> Bool {
  if @hoists != other.hoists { return @hoists < other.hoists }
  @pivots < other.pivots or (@pivots == other.pivots and @steps <= other.steps)
}

// How the search got to a position, and what that took in all.
type Mark = unseen | start | after(Step, Effort)

// A mark for each pose at each place. This is several times as fast as a Map.
type Trail { marks: List<Mark> }

const pose_count = 6

fn slot(at: Position) -> Int {
  place = match at.place {
    :truck => 0
    :room(index) => index + 1
  }

  place * pose_count + Int(at.pose)
}

fn Trail.new(site: Home) -> Trail {
  claim every at: Position { not is_reached(result, at) }

  Trail { marks: List.filled((site.rooms.size + 1) * pose_count, Mark.unseen) }
}

spec fn mark_at(trail: Trail, at: Position) -> Mark { trail.marks.get(slot(at)) else :unseen }
spec fn is_reached(trail: Trail, at: Position) -> Bool { mark_at(trail, at) is not :unseen }

spec fn effort_at(trail: Trail, at: Position) -> Effort {
  if mark_at(trail, at) is :after(_, effort) { effort } else { no_effort }
}

fn Trail.get(self, at: Position) -> Mark {
  claim result == mark_at(self, at)

  @marks[slot(at)]
}

fn Trail.effort(self, at: Position) -> Effort {
  claim result == effort_at(self, at)

  if @get(at) is :after(_, effort) { effort } else { no_effort }
}

fn Trail.put(edit self, at: Position, mark: Mark) {
  claim every other: Position {
    mark_at(self, other) == if other == at { mark } else { mark_at(old self, other) }
  }

  @marks[slot(at)] = mark
}

spec fn is_sound(trail: Trail, site: Home, load: Load, trip: Trip) -> Bool {
  every at: Position {
    match mark_at(trail, at) {
      :unseen => true
      :start => may_begin(trip, at)
      :after(step, effort) => step.to == at
        and is_a_step_beyond(effort, effort_at(trail, step.from), home.work_in(site, step.action))
        and home.is_legal(site, load, trip.spot.place, step)
        and is_reached(trail, step.from)
    }
  }
}

fn Trip.starts(self) -> List<Position> {
  claim every at: Position { result.has(at) == may_begin(self, at) }

  match @leg {
    :way_out => [@spot]
    :way_in => Pose.all.map(pose => Position { place: :truck, pose })
  }
}

fn Trip.ends_at(self, at: Position) -> Bool {
  match @leg {
    :way_out => at.place is :truck
    :way_in => at == @spot
  }
}

// For each kind of work, how many of the queue's positions have had their steps of that kind tried.
type Progress = [Size; 3]

// Returns the kind of work whose next step takes the least effort in all, unless none is left.
fn easiest_work(trail: Trail, queue: [Position], tried: Progress) -> Work? {
  claim (result is none) == every work: Work { tried[Int(work)] >= queue.size }
  claim if result is some(work) { is_easiest(trail, queue, tried, work) }

  var easiest: (Work, Effort)? = none
  for work in Work.all {
    here = queue.get(tried[Int(work)]) else continue
    effort = trail.effort(here).plus_step(work)
    if easiest is some((_, least)) and least.is_at_most(effort) { continue }
    easiest = (work, effort)
  }

  (try easiest).0
}

// Returns a route that passes the fewest windows, then has the fewest pivots, and then the fewest
// steps.
//
// Each position in the queue is explored once for each kind of work. Whichever takes the least
// effort in all goes next, so the queue stays in order of effort, and the first way to a position
// is the best. No pivot or hoist is tried while there may be a route without.
pub fn find_route(site: Home, load: Load, trip: Trip) -> List<Step>? {
  require trip.spot.place is :room(_)
  claim if result is some(steps) { is_route(site, load, trip, steps) }
  claim if result is some(steps) { is_best(site, load, trip, steps) }
  claim if result is none { has_no_route(site, load, trip) }

  choices = site.choices()
  var queue = trip.starts(), tried: Progress = [0; 3]
  var trail = Trail(site)
  for done, start in queue {
    invariant every at: Position {
      mark_at(trail, at) == if queue[..done].has(at) { Mark.start } else { Mark.unseen }
    }

    trail.put(start, :start)
  }

  while easiest_work(trail, queue, tried) is some(work) {
    invariant is_sound(trail, site, load, trip) and has_every_start(trail, trip)
    invariant is_queue_of(trail, queue)

    // Each kind of step has been tried up to its own place in the queue.
    invariant every kind: Work {
      is_done_until(trail, site, load, trip, queue, tried[Int(kind)], kind)
    }

    invariant every at in queue[..tried[Int(Work.plain)]] { not may_end(trip, at) }

    here = queue[tried[Int(work)]]
    if work is :plain and trip.ends_at(here) {
      proof no_easier_way(trail, site, load, trip, queue, tried)
      proof a_hoist_only_adds_windows(site, trip)
      return retrace(trail, site, load, trip, here)
    }

    spec before = trail
    spec queued = queue
    effort = trail.effort(here).plus_step(work)
    if work is :pivot {
      pivots = home.pivots_for(choices[here.place])
      explore(edit trail, edit queue, site, load, trip, here, pivots, work, effort)
    } else {
      explore(edit trail, edit queue, site, load, trip, here, choices[here.place], work, effort)
    }

    prove every kind: Work {
      is_done_until(trail, site, load, trip, queue, tried[Int(kind)], kind)
    } by {
      stays_done(before, trail, site, load, trip, queued, queue, effort, tried[Int(kind)], kind)
    }

    tried[Int(work)] += 1
  }

  proof no_way_through(trail, site, load, trip)
  none
}

// Marks and queues each new position that's one legal step of this kind from here.
fn explore(
  edit trail: Trail,
  edit queue: List<Position>,
  site: Home,
  load: Load,
  trip: Trip,
  here: Position,
  actions: [Action],
  work: Work,
  effort: Effort,
) {
  proved require is_sound(trail, site, load, trip) and is_reached(trail, here)
  proved require is_queue_of(trail, queue) and is_the_most(trail, effort)
  proved require is_a_step_beyond(effort, effort_at(trail, here), work)
  proved require is_complete(actions, site, here.place, work)
  claim is_sound(trail, site, load, trip) and (old queue).is_prefix_of(queue)
  claim is_queue_of(trail, queue) and only_adds(old trail, trail, effort)
  claim every i in (old queue).size..queue.size { effort_at(trail, queue[i]) == effort }
  claim is_explored(trail, site, load, trip, here, work)

  for done, action in actions {
    invariant is_sound(trail, site, load, trip) and (old queue).is_prefix_of(queue)
    invariant is_queue_of(trail, queue) and only_adds(old trail, trail, effort)

    // Each legal action that has been tried leads to a marked position.
    invariant every step: Step {
      if step.from == here
          and actions[..done].has(step.action)
          and home.work_in(site, step.action) == work
          and home.is_legal(site, load, trip.spot.place, step) {
        is_reached(trail, step.to)
      }
    }

    if site.work(action) != work { continue }
    step = site.step(here, action)
    if trail.get(step.to) is :unseen and site.allows(load, trip.spot.place, step) {
      trail.put(step.to, :after(step, effort))
      queue.push(step.to)
    }
  }
}

fn retrace(trail: Trail, site: Home, load: Load, trip: Trip, end: Position) -> List<Step> {
  proved require is_sound(trail, site, load, trip)
    and is_reached(trail, end)
    and not may_begin(trip, end)
  claim result.size > 0 and may_begin(trip, result[0].from) and result[result.size - 1].to == end
  claim is_walk(site, load, trip, result)
  claim hoist_count(site, result) == effort_at(trail, end).hoists
    and pivot_count(result) == effort_at(trail, end).pivots
    and result.size == effort_at(trail, end).steps

  var steps = List<Step>(), at = end
  while trail.get(at) is :after(step, _) {
    // The steps so far are a walk from a position on the trail.
    invariant is_reached(trail, at) and is_walk(site, load, trip, steps)
    invariant if steps.is_empty() {
      at == end
    } else {
      steps[0].from == at and steps[steps.size - 1].to == end
    }

    invariant effort_at(trail, at).hoists + hoist_count(site, steps) == effort_at(trail, end).hoists
    invariant effort_at(trail, at).pivots + pivot_count(steps) == effort_at(trail, end).pivots
    invariant effort_at(trail, at).steps + steps.size == effort_at(trail, end).steps

    steps.insert(0, step)
    at = step.from
  }

  steps
}

// ## The harm that those rules are there to prevent

// Standing close to its own walls costs a load no route. Take any route that it would have if those
// walls were elsewhere. It still has that route, if it fits between the real walls, and doesn't
// swing toward one that was moved.
pub proof fn a_snug_room_costs_no_route(
  site: Home,
  imagined: Home,
  load: Load,
  trip: Trip,
  own: Size,
  steps: [Step],
) {
  require trip.spot.place == :room(own), own < site.rooms.size
  require imagined.openings == site.openings, imagined.rooms.size == site.rooms.size
  require every i, room in site.rooms { i == own or imagined.rooms[i] == room }
  require imagined.rooms[own].no_turning == site.rooms[own].no_turning
  require is_route(imagined, load, trip, steps)
  require every step in steps {
    keeps_within(site, step, load, trip, site.rooms[own].space, imagined.rooms[own].space)
  }

  claim is_route(site, load, trip, steps)
}

// A turn swings toward the walls on both of the axes that it isn't about. So does a pivot in its
// turning room, but on its straight side it only swings crosswise.
spec fn swings_toward(site: Home, step: Step, place: Place, wall: Axis) -> Bool {
  match step.action {
    :turn(axis) => step.from.place == place and wall != axis
    :pass(_) => false
    :pivot(pivot) => site.openings.get(pivot.opening) is some(opening)
      and ((home.turned_end(step, pivot).place == place
          and wall != geometry.pivot_axis(opening.gap, pivot.motion))
        or (home.straight_end(step, pivot).place == place
          and wall == geometry.crosswise_axis(opening.gap, pivot.motion)))
  }
}

spec fn keeps_within(
  site: Home,
  step: Step,
  load: Load,
  trip: Trip,
  real: Extent,
  imagined: Extent,
) -> Bool {
  (every at in [step.from, step.to] {
    if at.place == trip.spot.place { geometry.fits_inside(load.size, at.pose, real, 0) }
  })
    and every wall: Axis {
      if swings_toward(site, step, trip.spot.place, wall) {
        geometry.space_along(real, wall) == geometry.space_along(imagined, wall)
      }
    }
}

// A load keeps the clearance in every opening, in every swing and pivot, and in every room but its
// own.
pub proof fn a_route_keeps_its_clearance(site: Home, load: Load, trip: Trip, steps: [Step]) {
  require is_route(site, load, trip, steps)
  claim every step in steps {
    if step.action is :pass(index) {
      geometry.fits_through(load.size, step.from.pose, site.openings[index].gap, load.clearance)
    }
  }

  claim every step in steps {
    if step.action is :turn(axis) and step.from.place is :room(index) {
      space = site.rooms[index].space
      geometry.has_room_to_turn(load.size, step.from.pose, axis, space, load.clearance)
    }
  }

  claim every step in steps {
    if step.action is :pivot(pivot) {
      pose = home.straight_end(step, pivot).pose
      home.corner_of(site, step, pivot) is some(corner)
        and geometry.fits_through(load.size, pose, site.openings[pivot.opening].gap, load.clearance)
        and geometry.has_room_to_pivot(load.size, pose, pivot.motion, corner, load.clearance)
    }
  }

  claim every step in steps {
    if step.to.place is :room(index) and step.to.place != trip.spot.place {
      geometry.fits_inside(load.size, step.to.pose, site.rooms[index].space, load.clearance)
    }
  }
}

// However a load comes to be held another way, that doesn't happen in a room that's marked, even
// its own. A pivot happens in its turning room.
pub proof fn nothing_turns_in_a_marked_room(site: Home, load: Load, trip: Trip, steps: [Step]) {
  require is_route(site, load, trip, steps)
  claim every step in steps {
    at = if step.action is :pivot(pivot) { home.turned_end(step, pivot) } else { step.from }
    if step.from.pose != step.to.pose and at.place is :room(index) {
      not site.rooms[index].no_turning
    }
  }
}
