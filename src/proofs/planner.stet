// Why the planner needn't try every choice of parts, and what straps add.
part of planner

spec fn body_is_stuck(
  site: Home,
  piece: Piece,
  terms: Terms,
  trip: Trip,
  part_routes: [List<Step>?],
) -> Bool {
  any body: Dimensions {
    furniture.is_left(piece, is_off(part_routes), body)
      and trips.has_no_route(site, as_body(piece, body, terms), trip)
  }
}

spec fn is_no_harder(easy: Load, hard: Load) -> Bool {
  easy.size.width <= hard.size.width
    and easy.size.depth <= hard.size.depth
    and easy.size.height <= hard.size.height
    and easy.clearance == hard.clearance
    and easy.keep_upright == hard.keep_upright
    and (easy.has_hoist or not hard.has_hoist)
}

proof fn step_stays_legal(site: Home, easy: Load, hard: Load, trip: Trip, step: Step) {
  require is_no_harder(easy, hard), home.is_legal(site, hard, trip.spot.place, step)
  claim home.is_legal(site, easy, trip.spot.place, step)

  if step.action is :turn(axis) and step.from.place is :room(index) {
    geometry.smaller_turns_too(
      easy.size,
      hard.size,
      step.from.pose,
      axis,
      site.rooms[index].space,
      easy.clearance,
    )
  }

  if step.action is :pivot(pivot) and home.corner_of(site, step, pivot) is some(corner) {
    pose = home.straight_end(step, pivot).pose
    geometry.smaller_pivots_too(easy.size, hard.size, pose, pivot.motion, corner, easy.clearance)
  }
}

proof fn route_stays_legal(site: Home, easy: Load, hard: Load, trip: Trip, steps: [Step]) {
  require is_no_harder(easy, hard), trips.is_route(site, hard, trip, steps)
  claim trips.is_route(site, easy, trip, steps)

  prove every step in steps { home.is_legal(site, easy, trip.spot.place, step) } by {
    step_stays_legal(site, easy, hard, trip, step)
  }
}

spec fn takes_off_no_more(method: Method, part_routes: [List<Step>?]) -> Bool {
  method.part_routes.size == part_routes.size and every i in 0..part_routes.size {
    if method.part_routes[i] is not none { part_routes[i] is not none }
  }
}

// If the body is stuck with every part off that has a route, it's stuck with any other choice.
proof fn smallest_body_decides(
  site: Home,
  piece: Piece,
  terms: Terms,
  trip: Trip,
  part_routes: [List<Step>?],
) {
  require body_is_stuck(site, piece, terms, trip, part_routes)
  require every i in 0..piece.parts.size {
    if part_routes[i] is none {
      trips.has_no_route(site, as_loose(piece.parts[i], terms), trip)
    }
  }

  claim nothing_works(site, piece, terms, trip)

  fewer_parts_are_no_help(site, piece, terms, trip, part_routes)
}

// If the body is stuck with these parts off, it's stuck with only some of them off.
proof fn fewer_parts_are_no_help(
  site: Home,
  piece: Piece,
  terms: Terms,
  trip: Trip,
  part_routes: [List<Step>?],
) {
  require body_is_stuck(site, piece, terms, trip, part_routes)
  claim every method: Method {
    if takes_off_no_more(method, part_routes) { not works(site, piece, terms, trip, method) }
  }

  prove every method: Method, body: Dimensions {
    if takes_off_no_more(method, part_routes)
        and works(site, piece, terms, trip, method)
        and furniture.is_left(piece, is_off(part_routes), body) {
      trips.is_route(site, as_body(piece, body, terms), trip, method.route)
    }
  } by {
    furniture.more_parts_save_more(
      piece.parts,
      is_off(method.part_routes),
      is_off(part_routes),
      piece.parts.size,
    )
    route_stays_legal(
      site,
      as_body(piece, body, terms),
      as_body(piece, method.body, terms),
      trip,
      method.route,
    )
  }
}

// `fewer` is `part_routes` with one part put back, while each earlier part is off if it can be.
proof fn it_cannot_stay_on(
  site: Home,
  piece: Piece,
  terms: Terms,
  trip: Trip,
  part_routes: [List<Step>?],
  fewer: [List<Step>?],
  index: Int,
) {
  require 0 <= index < piece.parts.size, part_routes.size == piece.parts.size
  require body_is_stuck(site, piece, terms, trip, fewer)
  require every i in 0..piece.parts.size {
    if i != index { fewer[i] == part_routes[i] }
  }

  require every i in 0..index {
    if part_routes[i] is none {
      trips.has_no_route(site, as_loose(piece.parts[i], terms), trip)
    }
  }

  claim has_to_come_off(site, piece, terms, trip, part_routes, index)

  fewer_parts_are_no_help(site, piece, terms, trip, fewer)
}

// Whatever works for a piece also works if it squashes more, with the same parts and the same
// steps.
pub proof fn straps_take_no_route_away(
  site: Home,
  soft: Piece,
  firm: Piece,
  terms: Terms,
  trip: Trip,
) {
  require furniture.is_as_soft(soft, firm)
  claim if nothing_works(site, soft, terms, trip) { nothing_works(site, firm, terms, trip) }
  claim if nothing_works_intact(site, soft, terms, trip) {
    nothing_works_intact(site, firm, terms, trip)
  }

  prove every method: Method {
    if works(site, firm, terms, trip, method) {
      any body: Dimensions { works(site, soft, terms, trip, Method { ..method, body }) }
    }
  } by {
    body = furniture.body_of(soft, is_off(method.part_routes))
    route_stays_legal(
      site,
      as_body(soft, body, terms),
      as_body(firm, method.body, terms),
      trip,
      method.route,
    )
  }
}

// Nobody dismantles or hoists a piece that could go at its full size. If it doesn't squash, that's
// the only size at which it goes intact.
pub proof fn the_full_size_still_counts(site: Home, piece: Piece, terms: Terms, trip: Trip) {
  spec is_stuck_at_full_size = trips.has_no_route(site, as_body(piece, piece.size, terms), trip)
  claim if nothing_works_intact(site, piece, terms, trip) { is_stuck_at_full_size }
  claim if piece.squash == (furniture.Savings {}) and is_stuck_at_full_size {
    nothing_works_intact(site, piece, terms, trip)
  }

  part_routes: [List<Step>?] = piece.parts.map(_ => none)
  furniture.no_parts_save_nothing(piece.parts, is_off(part_routes), piece.parts.size)
  body = furniture.body_of(piece, is_off(part_routes))
  prove every route: List<Step> {
    if trips.is_route(site, as_body(piece, piece.size, terms), trip, route) {
      not nothing_works_intact(site, piece, terms, trip)
    }
  } by {
    route_stays_legal(
      site,
      as_body(piece, body, terms),
      as_body(piece, piece.size, terms),
      trip,
      route,
    )
    prove works(site, piece, terms, trip, Method { body, route, part_routes })
  }
}
