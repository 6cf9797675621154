// Finds a load's best route, by reaching places and poses in order of the effort that they take.
import ./home { Action, Home, Load, Place, Position, Step, StepKind }
import ./trips { Effort, Trip, is_no_more }

part proofs/search

// The code's own count of an effort. Claims use an Effort, whose numbers can't overflow.
data Tally { hoists: Int = 0, pivots: Int = 0, steps: Int = 0 }

spec fn as_effort(tally: Tally) -> Effort {
  Effort { hoists: tally.hoists, pivots: tally.pivots, steps: tally.steps }
}

fn Tally.plus_step(self, kind: StepKind) -> Tally {
  Tally {
    hoists: @hoists + Int(kind is :hoist),
    pivots: @pivots + Int(kind is :pivot),
    steps: @steps + 1,
  }
}

fn Tally.is_at_most(self, other: Tally) -> Bool {
  claim result == is_no_more(as_effort(self), as_effort(other))

  if @hoists != other.hoists { return @hoists < other.hoists }
  @pivots < other.pivots or (@pivots == other.pivots and @steps <= other.steps)
}

// How the search got to a position, and what that took in all.
type Mark = unseen | start | after(Step, Tally)

// A mark for each pose at each place. This is several times as fast as a Map.
type Trail { marks: List<Mark> }

const pose_count = 6

fn slot(at: Position) -> Int {
  place = match at.place {
    :truck => 0
    :room(index) => index + 1
  }

  place * pose_count + Int(at.pose)
}

fn Trail.new(site: Home) -> Trail {
  claim every at: Position { not is_reached(result, at) }

  Trail { marks: List.filled((site.rooms.size + 1) * pose_count, Mark.unseen) }
}

spec fn mark_at(trail: Trail, at: Position) -> Mark { trail.marks.get(slot(at)) else :unseen }
spec fn is_reached(trail: Trail, at: Position) -> Bool { mark_at(trail, at) is not :unseen }

spec fn effort_at(trail: Trail, at: Position) -> Effort {
  as_effort(if mark_at(trail, at) is :after(_, tally) { tally } else { Tally {} })
}

fn Trail.get(self, at: Position) -> Mark {
  claim result == mark_at(self, at)

  @marks[slot(at)]
}

fn Trail.tally(self, at: Position) -> Tally {
  claim as_effort(result) == effort_at(self, at)

  if @get(at) is :after(_, tally) { tally } else { Tally {} }
}

fn Trail.put(edit self, at: Position, mark: Mark) {
  claim every other: Position {
    mark_at(self, other) == if other == at { mark } else { mark_at(old self, other) }
  }

  @marks[slot(at)] = mark
}

// For each kind of step, how many of the queue's positions have had their steps of that kind tried.
data Progress { plain: Size = 0, pivot: Size = 0, hoist: Size = 0 }

fn Progress.of(self, kind: StepKind) -> Size {
  match kind {
    :plain => @plain
    :pivot => @pivot
    :hoist => @hoist
  }
}

fn Progress.advance(edit self, kind: StepKind) {
  match kind {
    :plain => @plain += 1
    :pivot => @pivot += 1
    :hoist => @hoist += 1
  }
}

// Returns the kind whose next step takes the least effort in all, unless none is left.
fn easiest_kind(trail: Trail, queue: [Position], tried: Progress) -> StepKind? {
  claim (result is none) == every kind: StepKind { tried.of(kind) >= queue.size }
  claim if result is some(kind) { is_easiest(trail, queue, tried, kind) }

  var easiest: (StepKind, Tally)? = none
  for kind in StepKind.all {
    here = queue.get(tried.of(kind)) else continue
    tally = trail.tally(here).plus_step(kind)
    if easiest is some((_, least)) and least.is_at_most(tally) { continue }
    easiest = (kind, tally)
  }

  (try easiest).0
}

// Returns a route that passes the fewest windows, then has the fewest pivots, and then the fewest
// steps.
//
// Each position in the queue is explored once for each kind of step. Whichever takes the least
// effort in all goes next, so the queue stays in order of effort, and the first way to a position
// is the best. No pivot or hoist is tried while there may be a route without.
pub fn find_route(site: Home, load: Load, trip: Trip) -> List<Step>? {
  require trip.spot.place is :room(_)
  claim if result is some(steps) { trips.is_route(site, load, trip, steps) }
  claim if result is some(steps) { trips.is_best(site, load, trip, steps) }
  claim if result is none { trips.has_no_route(site, load, trip) }

  choices = site.choices()
  var queue = trip.starts(), tried = Progress {}
  var trail = Trail(site), actions = List<Action>()
  for done, start in queue {
    invariant every at: Position {
      mark_at(trail, at) == if queue[..done].has(at) { Mark.start } else { Mark.unseen }
    }

    trail.put(start, :start)
  }

  while easiest_kind(trail, queue, tried) is some(kind) {
    invariant is_sound(trail, site, load, trip) and has_every_start(trail, trip)
    invariant is_queue_of(trail, queue)

    // Each kind of step has been tried up to its own place in the queue.
    invariant every other: StepKind {
      is_done_until(trail, site, load, trip, queue, tried.of(other), other)
    }

    invariant every at in queue[..tried.plain] { not trips.may_end(trip, at) }

    here = queue[tried.of(kind)]
    if kind is :plain and trip.ends_at(here) {
      proof no_easier_way(trail, site, load, trip, queue, tried)
      proof trips.a_hoist_only_adds_windows(site, trip)
      return retrace(trail, site, load, trip, here)
    }

    spec before = trail
    spec queued = queue
    spec effort = effort_beyond(trail, here, kind)
    tally = trail.tally(here).plus_step(kind)
    site.list_actions(edit actions, kind, choices[here.place])
    explore(edit trail, edit queue, site, load, trip, here, actions, kind, tally)

    prove every other: StepKind {
      is_done_until(trail, site, load, trip, queue, tried.of(other), other)
    } by {
      stays_done(before, trail, site, load, trip, queued, queue, effort, tried.of(other), other)
    }

    tried.advance(kind)
  }

  proof no_way_through(trail, site, load, trip)
  none
}

// Marks and queues each new position that's one legal step of this kind from here.
fn explore(
  edit trail: Trail,
  edit queue: List<Position>,
  site: Home,
  load: Load,
  trip: Trip,
  here: Position,
  actions: [Action],
  kind: StepKind,
  tally: Tally,
) {
  spec effort = as_effort(tally)

  proved require is_sound(trail, site, load, trip) and is_reached(trail, here)
  proved require is_queue_of(trail, queue) and is_the_most(trail, effort)
  proved require effort == effort_beyond(trail, here, kind)
  proved require is_complete(actions, site, here.place, kind)
  proved require every action in actions { home.kind_of(site, action) == kind }
  claim is_sound(trail, site, load, trip) and (old queue).is_prefix_of(queue)
  claim is_queue_of(trail, queue) and only_adds(old trail, trail, effort)
  claim every i in (old queue).size..queue.size { effort_at(trail, queue[i]) == effort }
  claim is_explored(trail, site, load, trip, here, kind)

  for done, action in actions {
    invariant is_sound(trail, site, load, trip) and (old queue).is_prefix_of(queue)
    invariant is_queue_of(trail, queue) and only_adds(old trail, trail, effort)

    // Each legal action that has been tried leads to a marked position.
    invariant every step: Step {
      if step.from == here
          and actions[..done].has(step.action)
          and home.kind_of(site, step.action) == kind
          and home.is_legal(site, load, trip.spot.place, step) {
        is_reached(trail, step.to)
      }
    }

    step = site.step(here, action)
    if trail.get(step.to) is :unseen and site.allows(load, trip.spot.place, step) {
      trail.put(step.to, :after(step, tally))
      queue.push(step.to)
    }
  }
}

fn retrace(trail: Trail, site: Home, load: Load, trip: Trip, end: Position) -> List<Step> {
  proved require is_sound(trail, site, load, trip)
    and is_reached(trail, end)
    and not trips.may_begin(trip, end)
  claim result.size > 0
    and trips.may_begin(trip, result[0].from)
    and result[result.size - 1].to == end
  claim trips.is_walk(site, load, trip, result)
  claim trips.effort_of(site, result) == effort_at(trail, end)

  var steps = List<Step>(), at = end
  while trail.get(at) is :after(step, _) {
    // The steps so far are a walk from a position on the trail.
    invariant is_reached(trail, at) and trips.is_walk(site, load, trip, steps)
    invariant if steps.is_empty() {
      at == end
    } else {
      steps[0].from == at and steps[steps.size - 1].to == end
    }

    invariant plus(effort_at(trail, at), trips.effort_of(site, steps)) == effort_at(trail, end)

    steps.insert(0, step)
    at = step.from
  }

  steps
}
