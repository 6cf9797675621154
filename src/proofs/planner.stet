// Why the planner needn't try every choice of parts.
part of planner

spec fn body_is_stuck(
  site: Home,
  piece: Piece,
  terms: Terms,
  trip: Trip,
  part_routes: [List<Step>?],
) -> Bool {
  any body: Dimensions {
    furniture.is_left(piece, is_off(part_routes), body)
      and search.has_no_route(site, as_body(piece, body, terms), trip)
  }
}

spec fn is_no_harder(easy: Load, hard: Load) -> Bool {
  easy.size.width <= hard.size.width
    and easy.size.depth <= hard.size.depth
    and easy.size.height <= hard.size.height
    and easy.clearance == hard.clearance
    and easy.keep_upright == hard.keep_upright
    and (easy.has_hoist or not hard.has_hoist)
}

proof fn step_stays_legal(site: Home, easy: Load, hard: Load, step: Step) {
  require is_no_harder(easy, hard), home.is_legal(site, hard, step)
  claim home.is_legal(site, easy, step)

  if step.action is :turn(axis) and step.from.place is :room(index) {
    geometry.smaller_turns_too(
      easy.size,
      hard.size,
      step.from.pose,
      axis,
      site.rooms[index].space,
      easy.clearance,
    )
  }
}

proof fn route_stays_legal(site: Home, easy: Load, hard: Load, trip: Trip, steps: [Step]) {
  require is_no_harder(easy, hard), search.is_route(site, hard, trip, steps)
  claim search.is_route(site, easy, trip, steps)

  prove every step in steps { home.is_legal(site, easy, step) } by {
    step_stays_legal(site, easy, hard, step)
  }
}

// If the body is stuck with every part off that has a route, it's stuck with any other choice.
proof fn smallest_body_decides(
  site: Home,
  piece: Piece,
  terms: Terms,
  trip: Trip,
  part_routes: [List<Step>?],
) {
  require body_is_stuck(site, piece, terms, trip, part_routes)
  require every i in 0..piece.parts.size {
    if part_routes[i] is none {
      search.has_no_route(site, as_loose(piece.parts[i], terms), trip)
    }
  }

  claim nothing_works(site, piece, terms, trip)

  prove every method: Method, body: Dimensions {
    if works(site, piece, terms, trip, method)
        and furniture.is_left(piece, is_off(part_routes), body) {
      search.is_route(site, as_body(piece, body, terms), trip, method.route)
    }
  } by {
    furniture.more_parts_save_more(
      piece.parts,
      is_off(method.part_routes),
      is_off(part_routes),
      piece.parts.size,
    )
    route_stays_legal(
      site,
      as_body(piece, body, terms),
      as_body(piece, method.body, terms),
      trip,
      method.route,
    )
  }
}
