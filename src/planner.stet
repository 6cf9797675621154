// Decides how a piece makes a trip: intact if it can, and otherwise with some of its parts off.
import ./furniture { Part, Piece }
import ./geometry { Clearance, Dimensions }
import ./home { Home, Load, Step }
import ./search { Trip }

part proofs/planner

pub data Terms { clearance: Clearance, has_hoist: Bool }

// `route` is the one for `body`, which is what's left of the piece. `part_routes` has an entry for
// each of the piece's parts, which is none if the part stays on.
pub data Method { body: Dimensions, route: List<Step>, part_routes: List<List<Step>?> }

// ## The rules, for claims

pub spec fn as_body(piece: Piece, size: Dimensions, terms: Terms) -> Load {
  Load {
    size,
    keep_upright: piece.keep_upright,
    clearance: terms.clearance,
    has_hoist: terms.has_hoist,
  }
}

pub spec fn as_loose(part: Part, terms: Terms) -> Load {
  Load {
    size: part.size,
    keep_upright: false,
    clearance: terms.clearance,
    has_hoist: terms.has_hoist,
  }
}

pub spec fn is_off(part_routes: [List<Step>?]) -> [Bool] {
  part_routes.map(route => route is not none)
}

// The body is only smaller by parts that have routes of their own, and every route is sound.
pub spec fn works(site: Home, piece: Piece, terms: Terms, trip: Trip, method: Method) -> Bool {
  furniture.is_left(piece, is_off(method.part_routes), method.body)
    and search.is_route(site, as_body(piece, method.body, terms), trip, method.route)
    and every i in 0..piece.parts.size {
      if method.part_routes[i] is some(route) {
        search.is_route(site, as_loose(piece.parts[i], terms), trip, route)
      }
    }
}

// No choice of parts to take off, and no choice of routes, gets the whole piece there.
pub spec fn nothing_works(site: Home, piece: Piece, terms: Terms, trip: Trip) -> Bool {
  every method: Method { not works(site, piece, terms, trip, method) }
}

// ## The code

pub fn Method.is_dismantled(self) -> Bool { @part_routes.any(route => route is not none) }

pub fn Terms.body(self, piece: Piece, size: Dimensions) -> Load {
  Load { size, keep_upright: piece.keep_upright, clearance: @clearance, has_hoist: @has_hoist }
}

fn Terms.loose(self, part: Part) -> Load {
  Load { size: part.size, keep_upright: false, clearance: @clearance, has_hoist: @has_hoist }
}

fn find_method(site: Home, piece: Piece, terms: Terms, trip: Trip) -> Method? {
  claim if result is some(method) { works(site, piece, terms, trip, method) }
  claim if result is some(method) and method.is_dismantled() {
    search.has_no_route(site, as_body(piece, piece.size, terms), trip)
  }

  claim if result is none { nothing_works(site, piece, terms, trip) }

  all_on = List<List<Step>?>.filled(piece.parts.size, none)
  proof furniture.no_parts_save_nothing(piece.parts, is_off(all_on), piece.parts.size)
  if try_method(site, piece, terms, trip, all_on) is some(intact) { return intact }

  // A smaller body goes wherever a larger one does, so the best chance is to take off every part
  // that can make the trip by itself.
  part_routes = piece.parts.map(part => search.find_route(site, terms.loose(part), trip))
  spec tried = part_routes
  var method = try_method(site, piece, terms, trip, part_routes) else {
    proof smallest_body_decides(site, piece, terms, trip, tried)
    return none
  }

  // Then put back each part that can stay on, beginning with the one that's hardest to take off.
  for index in reverse 0..piece.parts.size {
    invariant works(site, piece, terms, trip, method)

    if method.part_routes[index] is none { continue }
    var fewer = method.part_routes
    fewer[index] = none
    if try_method(site, piece, terms, trip, fewer) is some(simpler) { method = simpler }
  }

  method
}

// Looks for a route for what's left when the parts that have routes are off.
fn try_method(
  site: Home,
  piece: Piece,
  terms: Terms,
  trip: Trip,
  take part_routes: List<List<Step>?>,
) -> Method? {
  claim if result is some(method) {
    method.part_routes == part_routes
      and furniture.is_left(piece, is_off(part_routes), method.body)
      and search.is_route(site, as_body(piece, method.body, terms), trip, method.route)
  }

  claim if result is none { body_is_stuck(site, piece, terms, trip, part_routes) }

  body = piece.without(part_routes.map(route => route is not none))
  route = try search.find_route(site, terms.body(piece, body), trip)
  Method { body, route, part_routes }
}
