// Why the search misses no route, and why the first one that it finds is the best.
part of search

spec fn is_within(effort: Effort, pivots: Int, steps: Int) -> Bool {
  effort.pivots < pivots or (effort.pivots == pivots and effort.steps <= steps)
}

spec fn is_a_step_beyond(effort: Effort, from: Effort, is_pivot: Bool) -> Bool {
  effort.pivots == from.pivots + (if is_pivot { 1 } else { 0 }) and effort.steps == from.steps + 1
}

spec fn is_within_a_step(effort: Effort, from: Effort, is_pivot: Bool) -> Bool {
  is_within(effort, from.pivots + (if is_pivot { 1 } else { 0 }), from.steps + 1)
}

spec fn has_every_start(trail: Trail, trip: Trip) -> Bool {
  every at: Position {
    if may_begin(trip, at) { mark_at(trail, at) is :start }
  }
}

// The queue has each position that has been reached, in order of effort.
spec fn is_queue_of(trail: Trail, queue: [Position]) -> Bool {
  (every at: Position { is_reached(trail, at) == queue.has(at) }) and every j in 0..queue.size {
    later = effort_at(trail, queue[j])
    every i in 0..j {
      is_within(effort_at(trail, queue[i]), later.pivots, later.steps)
    }
  }
}

spec fn is_the_most(trail: Trail, effort: Effort) -> Bool {
  every at: Position {
    if is_reached(trail, at) { is_within(effort_at(trail, at), effort.pivots, effort.steps) }
  }
}

// No mark has changed, and each new one took just this effort.
spec fn only_adds(before: Trail, trail: Trail, effort: Effort) -> Bool {
  every at: Position {
    mark_at(trail, at) == mark_at(before, at)
      or (not is_reached(before, at) and is_reached(trail, at) and effort_at(trail, at) == effort)
  }
}

// No step from this position is a better way to where it leads than the one that's marked. That's
// said of its pivots, or else of its turns and passes.
spec fn is_explored(
  trail: Trail,
  site: Home,
  load: Load,
  trip: Trip,
  at: Position,
  by_pivot: Bool,
) -> Bool {
  every step: Step {
    if step.from == at
        and (step.action is :pivot(_)) == by_pivot
        and home.is_legal(site, load, trip.spot.place, step) {
      is_reached(trail, step.to)
        and is_within_a_step(effort_at(trail, step.to), effort_at(trail, at), by_pivot)
    }
  }
}

// The positions before `next` are explored, and nothing has been reached by more effort than a step
// from any of the others would take.
spec fn is_done_until(
  trail: Trail,
  site: Home,
  load: Load,
  trip: Trip,
  queue: [Position],
  next: Int,
  by_pivot: Bool,
) -> Bool {
  0 <= next <= queue.size
    and (every i in 0..next { is_explored(trail, site, load, trip, queue[i], by_pivot) })
    and every i in next..queue.size {
      every at: Position {
        if is_reached(trail, at) {
          is_within_a_step(effort_at(trail, at), effort_at(trail, queue[i]), by_pivot)
        }
      }
    }
}

// These are all the pivots that might be legal at this place, or else all the turns and passes.
spec fn is_complete(actions: [Action], site: Home, place: Place, by_pivot: Bool) -> Bool {
  (every action in actions { (action is :pivot(_)) == by_pivot })
    and every load: Load, own_room: Place, step: Step {
      if step.from.place == place
          and (step.action is :pivot(_)) == by_pivot
          and home.is_legal(site, load, own_room, step) {
        actions.has(step.action)
      }
    }
}

proof fn choices_are_complete(choices: home.Choices, site: Home, place: Place) {
  require home.misses_nothing(choices, site), home.offers_no_pivots(choices), choices.has(place)
  claim is_complete(choices[place], site, place, false)

  prove every action in choices[place] { action is not :pivot(_) } by {
    if action is :pivot(pivot) { prove not home.offers(choices, place, :pivot(pivot)) }
  }
}

proof fn pivots_are_complete(choices: home.Choices, site: Home, place: Place, pivots: [Action]) {
  require home.misses_nothing(choices, site), choices.has(place)
  require home.are_pivots_for(pivots, choices[place])
  claim is_complete(pivots, site, place, true)
}

// What's done stays done when more positions are queued, if there was no easier step to take first.
proof fn stays_done(
  before: Trail,
  trail: Trail,
  site: Home,
  load: Load,
  trip: Trip,
  queued: [Position],
  queue: [Position],
  effort: Effort,
  next: Int,
  by_pivot: Bool,
) {
  require is_queue_of(before, queued),
    is_done_until(before, site, load, trip, queued, next, by_pivot)
  require is_the_most(before, effort), only_adds(before, trail, effort), queued.is_prefix_of(queue)
  require every i in queued.size..queue.size { effort_at(trail, queue[i]) == effort }
  require next == queued.size or is_within_a_step(effort, effort_at(before, queued[next]), by_pivot)
  claim is_done_until(trail, site, load, trip, queue, next, by_pivot)
}

// Once every position in the trail is explored, no walk from a start can leave it.
proof fn no_way_through(trail: Trail, site: Home, load: Load, trip: Trip) {
  require has_every_start(trail, trip)
  require every at: Position {
    if is_reached(trail, at) { not may_end(trip, at) }
  }

  require every at: Position, by_pivot: Bool {
    if is_reached(trail, at) { is_explored(trail, site, load, trip, at, by_pivot) }
  }

  claim has_no_route(site, load, trip)

  prove every steps: List<Step> { not is_route(site, load, trip, steps) } by {
    if is_route(site, load, trip, steps) {
      stays_on_trail(trail, site, load, trip, steps, steps.size - 1)
    }
  }
}

proof fn stays_on_trail(
  trail: Trail,
  site: Home,
  load: Load,
  trip: Trip,
  steps: [Step],
  last: Int,
) {
  require every at: Position, by_pivot: Bool {
    if is_reached(trail, at) { is_explored(trail, site, load, trip, at, by_pivot) }
  }

  require 0 <= last < steps.size, is_walk(site, load, trip, steps), is_reached(trail, steps[0].from)
  claim is_reached(trail, steps[last].to)

  if last > 0 { stays_on_trail(trail, site, load, trip, steps, last - 1) }
}

// Each position that took less effort than `goal` isn't the end. It's explored, except that its
// pivots may be left if they'd take as much as `goal`.
spec fn is_done_below(trail: Trail, site: Home, load: Load, trip: Trip, goal: Effort) -> Bool {
  every at: Position {
    effort = effort_at(trail, at)
    if is_reached(trail, at) and not is_within(goal, effort.pivots, effort.steps) {
      not may_end(trip, at)
        and is_explored(trail, site, load, trip, at, false)
        and (is_explored(trail, site, load, trip, at, true) or is_within_a_step(goal, effort, true))
    }
  }
}

// No route takes less effort than it took to reach the position that's next in the queue.
proof fn no_easier_way(
  trail: Trail,
  site: Home,
  load: Load,
  trip: Trip,
  queue: [Position],
  next: Int,
  next_to_pivot: Int,
) {
  require has_every_start(trail, trip), is_queue_of(trail, queue), next < queue.size
  require is_done_until(trail, site, load, trip, queue, next, false)
  require is_done_until(trail, site, load, trip, queue, next_to_pivot, true)
  require every at in queue[..next] { not may_end(trip, at) }

  spec goal = effort_at(trail, queue[next])
  claim every steps: List<Step> {
    if is_route(site, load, trip, steps) { is_within(goal, pivot_count(steps), steps.size) }
  } by {
    keeps_up(trail, site, load, trip, goal, steps, steps.size)
  }
}

// Until a walk has taken as much effort as `goal`, the trail gets to each of its positions as
// easily.
proof fn keeps_up(
  trail: Trail,
  site: Home,
  load: Load,
  trip: Trip,
  goal: Effort,
  steps: [Step],
  count: Int,
) {
  require has_every_start(trail, trip), is_done_below(trail, site, load, trip, goal)
  require is_route(site, load, trip, steps), 0 <= count <= steps.size

  spec at = if count == 0 { steps[0].from } else { steps[count - 1].to }
  spec pivots = pivot_count(steps[..count])
  claim is_within(goal, pivots, count)
    or (is_reached(trail, at) and is_within(effort_at(trail, at), pivots, count))

  if count > 0 { keeps_up(trail, site, load, trip, goal, steps, count - 1) }
}
