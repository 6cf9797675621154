// Decides how a piece makes a trip. It's carried intact if it can be, and otherwise with some parts
// off. Only if neither works is it hoisted, again intact if it can be. A piece that's
// only strapped is intact.
import ./furniture { Part, Piece }
import ./geometry { Clearance, Dimensions }
import ./home { Home, Load, Step }
import ./search
import ./trips { Trip }

part proofs/planner

pub data Terms { clearance: Clearance, has_hoist: Bool }

// `route` is the one for `body`, which is what's left of the piece, strapped. `part_routes` has an
// entry for each of the piece's parts, which is none if the part stays on.
pub data Method { body: Dimensions, route: List<Step>, part_routes: List<List<Step>?> }

// Dismantling is no help to a piece that couldn't stand in its room when it's whole.
pub type Plan = too_big_for_room | stuck | possible(Method)

// ## The rules, for claims

pub spec fn by_hand(clearance: Clearance) -> Terms { Terms { clearance, has_hoist: false } }
pub spec fn with_hoist(clearance: Clearance) -> Terms { Terms { clearance, has_hoist: true } }

pub spec fn as_body(piece: Piece, size: Dimensions, terms: Terms) -> Load {
  Load {
    size,
    keep_upright: piece.keep_upright,
    clearance: terms.clearance,
    has_hoist: terms.has_hoist,
  }
}

pub spec fn as_loose(part: Part, terms: Terms) -> Load {
  Load {
    size: part.size,
    keep_upright: false,
    clearance: terms.clearance,
    has_hoist: terms.has_hoist,
  }
}

pub spec fn is_off(part_routes: [List<Step>?]) -> [Bool] {
  part_routes.map(route => route is not none)
}

// The body is only smaller by its squash and by parts that have routes of their own, and every
// route is sound.
pub spec fn works(site: Home, piece: Piece, terms: Terms, trip: Trip, method: Method) -> Bool {
  furniture.is_left(piece, is_off(method.part_routes), method.body)
    and trips.is_route(site, as_body(piece, method.body, terms), trip, method.route)
    and every i in 0..piece.parts.size {
      if method.part_routes[i] is some(route) {
        trips.is_route(site, as_loose(piece.parts[i], terms), trip, route)
      }
    }
}

// No choice of parts to take off, and no choice of routes, gets the whole piece there.
pub spec fn nothing_works(site: Home, piece: Piece, terms: Terms, trip: Trip) -> Bool {
  every method: Method { not works(site, piece, terms, trip, method) }
}

// No route gets the piece there with all of its parts on, even though it's strapped.
pub spec fn nothing_works_intact(site: Home, piece: Piece, terms: Terms, trip: Trip) -> Bool {
  every method: Method {
    if works(site, piece, terms, trip, method) {
      any route in method.part_routes { route is not none }
    }
  }
}

pub spec fn uses_a_window(site: Home, method: Method) -> Bool {
  home.passes_a_window(site, method.route) or any route in method.part_routes {
    route is some(steps) and home.passes_a_window(site, steps)
  }
}

pub spec fn has_a_pivot_at(method: Method, opening: Int) -> Bool {
  home.pivots_at(method.route, opening)
    or any route in method.part_routes { route is some(steps) and home.pivots_at(steps, opening) }
}

// Each load's route passes the fewest windows, then has the fewest pivots, and then the fewest
// steps.
pub spec fn has_best_routes(
  site: Home,
  piece: Piece,
  terms: Terms,
  trip: Trip,
  method: Method,
) -> Bool {
  trips.is_best(site, as_body(piece, method.body, terms), trip, method.route)
    and every i in 0..min(piece.parts.size, method.part_routes.size) {
      if method.part_routes[i] is some(route) {
        trips.is_best(site, as_loose(piece.parts[i], terms), trip, route)
      }
    }
}

// This part could only stay on if a later one, which `part_routes` leaves on, came off instead.
pub spec fn has_to_come_off(
  site: Home,
  piece: Piece,
  terms: Terms,
  trip: Trip,
  part_routes: [List<Step>?],
  index: Int,
) -> Bool {
  0 <= index < piece.parts.size and part_routes.size == piece.parts.size and every other: Method {
    if works(site, piece, terms, trip, other) and other.part_routes[index] is none {
      any later in index + 1..piece.parts.size {
        other.part_routes[later] is not none and part_routes[later] is none
      }
    }
  }
}

pub spec fn removes_only_what_it_must(
  site: Home,
  piece: Piece,
  terms: Terms,
  trip: Trip,
  method: Method,
) -> Bool {
  every index, route in method.part_routes {
    if route is not none {
      has_to_come_off(site, piece, terms, trip, method.part_routes, index)
    }
  }
}

// ## The code

pub fn Method.is_dismantled(self) -> Bool { @part_routes.any(route => route is not none) }

pub fn Method.needs_hoist(self, site: Home) -> Bool {
  claim result == uses_a_window(site, self)

  site.needs_hoist(@route)
    or @part_routes.any(route => route is some(steps) and site.needs_hoist(steps))
}

// Returns a flag for each of the home's openings, which says whether any load pivots there.
pub fn Method.pivot_flags(self, site: Home) -> List<Bool> {
  claim result.size == site.openings.size
  claim every index, is_flagged in result { is_flagged == has_a_pivot_at(self, index) }

  var flags = List.filled(site.openings.size, false)
  home.flag_pivots(edit flags, @route)
  for route in @part_routes {
    if route is some(steps) { home.flag_pivots(edit flags, steps) }
  }

  flags
}

pub fn plan(site: Home, piece: Piece, clearance: Clearance, trip: Trip) -> Plan {
  claim (result is :too_big_for_room)
    == not home.may_be_at(site, as_body(piece, piece.size, by_hand(0)), trip.spot.place, trip.spot)
  claim if result is :stuck { nothing_works(site, piece, with_hoist(clearance), trip) }
  claim if result is :possible(method) { works(site, piece, with_hoist(clearance), trip, method) }

  // Nobody takes apart a piece that could have been carried.
  claim if result is :possible(method) and any route in method.part_routes { route is not none } {
    nothing_works_intact(site, piece, by_hand(clearance), trip)
  }

  // Nobody pays for a hoist that they could do without, or finds on the day that they need one.
  claim if result is :possible(method) {
    if uses_a_window(site, method) {
      nothing_works(site, piece, by_hand(clearance), trip)
    } else {
      works(site, piece, by_hand(clearance), trip, method)
    }
  }

  // A piece that's hoisted stays intact if it can.
  claim if result is :possible(method)
      and uses_a_window(site, method)
      and any route in method.part_routes { route is not none } {
    nothing_works_intact(site, piece, with_hoist(clearance), trip)
  }

  // No part comes off that could stay on, unless keeping it would call for a hoist.
  claim if result is :possible(method) {
    terms = Terms { clearance, has_hoist: uses_a_window(site, method) }
    removes_only_what_it_must(site, piece, terms, trip, method)
  }

  // No load is hoisted more often than it has to be, or pivoted more often unless that saves a
  // hoist.
  claim if result is :possible(method) {
    has_best_routes(site, piece, with_hoist(clearance), trip, method)
  }

  proof trips.a_hoist_only_adds_windows(site, trip)
  standing = Terms { clearance: 0, has_hoist: false }.body(piece, piece.size)
  if not site.holds(standing, trip.spot.place, trip.spot) { return :too_big_for_room }
  if find_method(site, piece, Terms { clearance, has_hoist: false }, trip) is some(carried) {
    return :possible(carried)
  }

  hoisted = find_method(site, piece, Terms { clearance, has_hoist: true }, trip) else return :stuck
  :possible(hoisted)
}

pub fn Terms.body(self, piece: Piece, size: Dimensions) -> Load {
  Load { size, keep_upright: piece.keep_upright, clearance: @clearance, has_hoist: @has_hoist }
}

fn Terms.loose(self, part: Part) -> Load {
  Load { size: part.size, keep_upright: false, clearance: @clearance, has_hoist: @has_hoist }
}

fn find_method(site: Home, piece: Piece, terms: Terms, trip: Trip) -> Method? {
  claim if result is some(method) { works(site, piece, terms, trip, method) }
  claim if result is some(method) { has_best_routes(site, piece, terms, trip, method) }
  claim if result is some(method) { removes_only_what_it_must(site, piece, terms, trip, method) }
  claim if result is some(method) and method.is_dismantled() {
    nothing_works_intact(site, piece, terms, trip)
  }

  claim if result is none { nothing_works(site, piece, terms, trip) }

  all_on = List<List<Step>?>.filled(piece.parts.size, none)
  proof furniture.no_parts_save_nothing(piece.parts, is_off(all_on), piece.parts.size)
  spec whole = all_on
  if try_method(site, piece, terms, trip, all_on) is some(intact) { return intact }
  proof fewer_parts_are_no_help(site, piece, terms, trip, whole)

  // A smaller body goes wherever a larger one does, so the best chance is to take off every part
  // that can make the trip by itself.
  part_routes = piece.parts.map(part => search.find_route(site, terms.loose(part), trip))
  spec tried = part_routes
  var method = try_method(site, piece, terms, trip, part_routes) else {
    proof smallest_body_decides(site, piece, terms, trip, tried)
    return none
  }

  // Then put back each part that can stay on, beginning with the one that's hardest to take off.
  for index in reverse 0..piece.parts.size {
    // A part only goes back on if the body still has a route.
    invariant works(site, piece, terms, trip, method)

    // Each load still has its best route.
    invariant has_best_routes(site, piece, terms, trip, method)

    // The parts that haven't been tried yet are still off if they can be.
    invariant every earlier in 0..index { method.part_routes[earlier] == tried[earlier] }
    invariant every done in index..piece.parts.size {
      if method.part_routes[done] is not none {
        has_to_come_off(site, piece, terms, trip, method.part_routes, done)
      }
    }

    if method.part_routes[index] is none { continue }
    var fewer = method.part_routes
    fewer[index] = none
    spec attempt = fewer
    if try_method(site, piece, terms, trip, fewer) is some(simpler) {
      method = simpler
    } else {
      proof it_cannot_stay_on(site, piece, terms, trip, method.part_routes, attempt, index)
    }
  }

  method
}

// Looks for a route for what's left when the parts that have routes are off.
fn try_method(
  site: Home,
  piece: Piece,
  terms: Terms,
  trip: Trip,
  take part_routes: List<List<Step>?>,
) -> Method? {
  claim if result is some(method) {
    method.part_routes == part_routes
      and furniture.is_left(piece, is_off(part_routes), method.body)
      and trips.is_route(site, as_body(piece, method.body, terms), trip, method.route)
      and trips.is_best(site, as_body(piece, method.body, terms), trip, method.route)
  }

  claim if result is none { body_is_stuck(site, piece, terms, trip, part_routes) }

  body = piece.without(part_routes.map(route => route is not none))
  route = try search.find_route(site, terms.body(piece, body), trip)
  Method { body, route, part_routes }
}
