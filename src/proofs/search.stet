// Why the search misses no route, and why the first one that it finds is the best.
part of search

spec fn plus(first: Effort, second: Effort) -> Effort {
  Effort {
    hoists: first.hoists + second.hoists,
    pivots: first.pivots + second.pivots,
    steps: first.steps + second.steps,
  }
}

// What it takes to reach this position, and then to go on by one step of this kind.
spec fn effort_beyond(trail: Trail, at: Position, kind: StepKind) -> Effort {
  step = Effort { hoists: Int(kind is :hoist), pivots: Int(kind is :pivot), steps: 1 }
  plus(effort_at(trail, at), step)
}

// Each mark is a start, or a legal step from another mark.
spec fn is_sound(trail: Trail, site: Home, load: Load, trip: Trip) -> Bool {
  every at: Position {
    match mark_at(trail, at) {
      :unseen => true
      :start => trips.may_begin(trip, at)
      :after(step, tally) => step.to == at
        and as_effort(tally) == effort_beyond(trail, step.from, home.kind_of(site, step.action))
        and home.is_legal(site, load, trip.spot.place, step)
        and is_reached(trail, step.from)
    }
  }
}

// There's a step of this kind left to try, and the next of any other kind takes no less effort.
spec fn is_easiest(trail: Trail, queue: [Position], tried: Progress, kind: StepKind) -> Bool {
  here = queue.get(tried.of(kind)) else return false
  every other: StepKind {
    if queue.get(tried.of(other)) is some(next) {
      is_no_more(effort_beyond(trail, here, kind), effort_beyond(trail, next, other))
    }
  }
}

spec fn has_every_start(trail: Trail, trip: Trip) -> Bool {
  every at: Position {
    if trips.may_begin(trip, at) { mark_at(trail, at) is :start }
  }
}

// The queue has each position that has been reached, in order of effort.
spec fn is_queue_of(trail: Trail, queue: [Position]) -> Bool {
  (every at: Position { is_reached(trail, at) == queue.has(at) }) and every j in 0..queue.size {
    every i in 0..j {
      is_no_more(effort_at(trail, queue[i]), effort_at(trail, queue[j]))
    }
  }
}

spec fn is_the_most(trail: Trail, effort: Effort) -> Bool {
  every at: Position {
    if is_reached(trail, at) { is_no_more(effort_at(trail, at), effort) }
  }
}

// No mark has changed, and each new one took just this effort.
spec fn only_adds(before: Trail, trail: Trail, effort: Effort) -> Bool {
  every at: Position {
    mark_at(trail, at) == mark_at(before, at)
      or (not is_reached(before, at) and is_reached(trail, at) and effort_at(trail, at) == effort)
  }
}

// No step of this kind from this position is a better way to where it leads than the one that's
// marked.
spec fn is_explored(
  trail: Trail,
  site: Home,
  load: Load,
  trip: Trip,
  at: Position,
  kind: StepKind,
) -> Bool {
  every step: Step {
    if step.from == at
        and home.kind_of(site, step.action) == kind
        and home.is_legal(site, load, trip.spot.place, step) {
      is_reached(trail, step.to)
        and is_no_more(effort_at(trail, step.to), effort_beyond(trail, at, kind))
    }
  }
}

// The positions before `next` are explored, and nothing has been reached by more effort than a step
// from any of the others would take.
spec fn is_done_until(
  trail: Trail,
  site: Home,
  load: Load,
  trip: Trip,
  queue: [Position],
  next: Int,
  kind: StepKind,
) -> Bool {
  0 <= next <= queue.size
    and (every i in 0..next { is_explored(trail, site, load, trip, queue[i], kind) })
    and every i in next..queue.size {
      every at: Position {
        if is_reached(trail, at) {
          is_no_more(effort_at(trail, at), effort_beyond(trail, queue[i], kind))
        }
      }
    }
}

// These have each action of this kind that might be legal at this place.
spec fn is_complete(actions: [Action], site: Home, place: Place, kind: StepKind) -> Bool {
  every load: Load, own_room: Place, step: Step {
    if step.from.place == place
        and home.kind_of(site, step.action) == kind
        and home.is_legal(site, load, own_room, step) {
      actions.has(step.action)
    }
  }
}

// What's done stays done when more positions are queued, if there was no easier step to take first.
proof fn stays_done(
  before: Trail,
  trail: Trail,
  site: Home,
  load: Load,
  trip: Trip,
  queued: [Position],
  queue: [Position],
  effort: Effort,
  next: Int,
  kind: StepKind,
) {
  require is_queue_of(before, queued), is_done_until(before, site, load, trip, queued, next, kind)
  require is_the_most(before, effort), only_adds(before, trail, effort), queued.is_prefix_of(queue)
  require every i in queued.size..queue.size { effort_at(trail, queue[i]) == effort }
  require next == queued.size or is_no_more(effort, effort_beyond(before, queued[next], kind))
  claim is_done_until(trail, site, load, trip, queue, next, kind)
}

// Once every position in the trail is explored, no walk from a start can leave it.
proof fn no_way_through(trail: Trail, site: Home, load: Load, trip: Trip) {
  require has_every_start(trail, trip)
  require every at: Position {
    if is_reached(trail, at) { not trips.may_end(trip, at) }
  }

  require every at: Position, kind: StepKind {
    if is_reached(trail, at) { is_explored(trail, site, load, trip, at, kind) }
  }

  claim trips.has_no_route(site, load, trip)

  prove every steps: List<Step> { not trips.is_route(site, load, trip, steps) } by {
    if trips.is_route(site, load, trip, steps) {
      stays_on_trail(trail, site, load, trip, steps, steps.size - 1)
    }
  }
}

proof fn stays_on_trail(
  trail: Trail,
  site: Home,
  load: Load,
  trip: Trip,
  steps: [Step],
  last: Int,
) {
  require every at: Position, kind: StepKind {
    if is_reached(trail, at) { is_explored(trail, site, load, trip, at, kind) }
  }

  require 0 <= last < steps.size,
    trips.is_walk(site, load, trip, steps),
    is_reached(trail, steps[0].from)
  claim is_reached(trail, steps[last].to)

  if last > 0 { stays_on_trail(trail, site, load, trip, steps, last - 1) }
}

// Each position that took less effort than `goal` isn't the end. It's explored, except for steps
// that would take as much as `goal`.
spec fn is_done_below(trail: Trail, site: Home, load: Load, trip: Trip, goal: Effort) -> Bool {
  every at: Position, kind: StepKind {
    if is_reached(trail, at) and not is_no_more(goal, effort_at(trail, at)) {
      not trips.may_end(trip, at)
        and (is_explored(trail, site, load, trip, at, kind)
          or is_no_more(goal, effort_beyond(trail, at, kind)))
    }
  }
}

// No route takes less effort than it took to reach the position that's next in the queue.
proof fn no_easier_way(
  trail: Trail,
  site: Home,
  load: Load,
  trip: Trip,
  queue: [Position],
  tried: Progress,
) {
  spec next = tried.plain

  require has_every_start(trail, trip), is_queue_of(trail, queue), 0 <= next < queue.size
  require every kind: StepKind {
    is_done_until(trail, site, load, trip, queue, tried.of(kind), kind)
  }

  require every at in queue[..next] { not trips.may_end(trip, at) }

  spec goal = effort_at(trail, queue[next])
  claim every steps: List<Step> {
    if trips.is_route(site, load, trip, steps) { is_no_more(goal, trips.effort_of(site, steps)) }
  } by {
    keeps_up(trail, site, load, trip, goal, steps, steps.size)
  }
}

// Until a walk has taken as much effort as `goal`, the trail gets to each of its positions as
// easily.
proof fn keeps_up(
  trail: Trail,
  site: Home,
  load: Load,
  trip: Trip,
  goal: Effort,
  steps: [Step],
  count: Int,
) {
  require has_every_start(trail, trip), is_done_below(trail, site, load, trip, goal)
  require trips.is_route(site, load, trip, steps), 0 <= count <= steps.size

  spec at = if count == 0 { steps[0].from } else { steps[count - 1].to }
  spec so_far = trips.effort_of(site, steps[..count])
  claim is_no_more(goal, so_far)
    or (is_reached(trail, at) and is_no_more(effort_at(trail, at), so_far))

  if count > 0 { keeps_up(trail, site, load, trip, goal, steps, count - 1) }
}
