// Why the spare lengths that a crew is told are never under the clearance.
part of directions

import ../furniture

proof fn a_walk_has_spare(
  told: LoadRoute,
  site: Home,
  name: Str,
  load: home.Load,
  trip: trips.Trip,
  route: [Step],
) {
  require tells_route(told, site, name, load.size, route), trips.is_walk(site, load, trip, route)
  claim has_spare(told, load.clearance)
}

proof fn every_load_has_spare(
  loads: [LoadRoute],
  site: Home,
  item: Listing,
  method: Method,
  clearance: Clearance,
) {
  require tells_method(loads, site, item, method, item.parts.size)
  claim every piece: furniture.Piece, terms: planner.Terms, trip: trips.Trip {
    if piece.parts == item.parts
        and terms.clearance == clearance
        and planner.works(site, piece, terms, trip, method) {
      every load in loads { has_spare(load, clearance) }
    }
  } by {
    // The body is the first load, and each of the others is a loose part.
    a_walk_has_spare(
      loads[0],
      site,
      item.name,
      planner.as_body(piece, method.body, terms),
      trip,
      method.route,
    )
    prove every i in 1..loads.size { has_spare(loads[i], clearance) } by {
      index = verdicts.parts_off(method, item.parts.size)[i - 1]
      part = item.parts[index]
      if method.part_routes[index] is some(route) {
        a_walk_has_spare(loads[i], site, part.name, planner.as_loose(part, terms), trip, route)
      }
    }
  }
}
