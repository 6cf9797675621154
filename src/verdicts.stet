// Plans each leg of a listed item's move, and sums up the plan in a word.
import json { Json }
import ./furniture { Part, Piece }
import ./geometry { Clearance, Pose }
import ./home { Home, Position }
import ./listing { Listing, Spot }
import ./planner { Method, Plan, Terms }
import ./survey
import ./trips { Leg, Trip }

// These go from the best to the worst. `unplaced` means that the item has no room in the new home
// yet.
pub type Verdict =
  | carry
  | dismantle
  | hoist
  | dismantle_and_hoist
  | stuck
  | too_big_for_room
  | unplaced

pub Verdict is Json

// `remove` names the parts that come off, and `pivot_at` the openings where any load pivots.
// There's a method unless the item can't make the trip.
pub data Answer {
  verdict: Verdict,
  remove: List<Text> = [],
  pivot_at: List<Text> = [],
  method: Method? = none,
}

// ## The rules, for claims

// The least work that gets the piece there. This looks at every possible route, and at no plan.
pub spec fn least_work(site: Home, piece: Piece, clearance: Clearance, trip: Trip) -> Verdict {
  (by_hand, with_hoist) = (planner.by_hand(clearance), planner.with_hoist(clearance))
  standing = planner.as_body(piece, piece.size, planner.by_hand(0))
  if not home.may_be_at(site, standing, trip.spot.place, trip.spot) {
    :too_big_for_room
  } else if not planner.nothing_works_intact(site, piece, by_hand, trip) {
    :carry
  } else if not planner.nothing_works(site, piece, by_hand, trip) {
    :dismantle
  } else if not planner.nothing_works_intact(site, piece, with_hoist, trip) {
    :hoist
  } else if not planner.nothing_works(site, piece, with_hoist, trip) {
    :dismantle_and_hoist
  } else {
    :stuck
  }
}

pub spec fn spot_for(item: Listing, leg: Leg) -> Spot? {
  if leg is :way_out { item.from } else { item.to }
}

// The piece stands upright in the room of that name, with its width running as it was listed.
pub spec fn stands_at(site: Home, spot: Spot, at: Position) -> Bool {
  along = if spot.width_runs is :east_west { at.pose.east_west } else { at.pose.north_south }
  at.place is :room(_)
    and survey.is_called(site.rooms, at.place, spot.room)
    and at.pose.vertical == :height
    and along == :width
}

// The indexes of the parts that come off, among the first `count`.
pub spec fn parts_off(method: Method, count: Int) -> [Int] {
  range_list(0, count).filter(index => method.part_routes.get(index) is some(some(_)))
}

spec fn names_parts_off(names: [Text], parts: [Part], method: Method, count: Int) -> Bool {
  off = parts_off(method, count)
  names.size == off.size
    and every i, index in off { 0 <= index < parts.size and names[i] == parts[index].name }
}

// Each opening where a load pivots is named once, in the survey's order, among the first `count`.
spec fn names_pivots(names: [Text], site: Home, method: Method, count: Int) -> Bool {
  pivoted = range_list(0, count).filter(index => planner.has_a_pivot_at(method, index))
  names.size == pivoted.size and every i, index in pivoted {
    0 <= index < site.openings.size and names[i] == site.openings[index].name
  }
}

spec fn has_no_method(answer: Answer) -> Bool {
  answer.method is none and answer.remove.is_empty() and answer.pivot_at.is_empty()
}

// The method does the work that the verdict calls for, and no more.
pub spec fn settles(
  answer: Answer,
  site: Home,
  piece: Piece,
  clearance: Clearance,
  trip: Trip,
) -> Bool {
  if answer.verdict != least_work(site, piece, clearance, trip) { return false }
  method =
    answer.method else return answer.verdict is :stuck | :too_big_for_room and has_no_method(answer)
  terms = Terms { clearance, has_hoist: answer.verdict is :hoist | :dismantle_and_hoist }
  answer.verdict is not :stuck | :too_big_for_room
    and planner.works(site, piece, terms, trip, method)
    and planner.uses_a_window(site, method) == terms.has_hoist
    and planner.has_best_routes(site, piece, terms, trip, method)
    and planner.removes_only_what_it_must(site, piece, terms, trip, method)
    and names_parts_off(answer.remove, piece.parts, method, piece.parts.size)
    and names_pivots(answer.pivot_at, site, method, site.openings.size)
}

pub spec fn is_right(
  answer: Answer,
  site: Home,
  item: Listing,
  clearance: Clearance,
  leg: Leg,
) -> Bool {
  spot = spot_for(item, leg) else return answer.verdict is :unplaced and has_no_method(answer)
  any piece: Piece, trip: Trip {
    listing.describes(item, piece)
      and trip.leg == leg
      and stands_at(site, spot, trip.spot)
      and settles(answer, site, piece, clearance, trip)
  }
}

// ## The code

// Both the crew's routes and the office's report come from this.
pub fn answer(site: Home, item: Listing, clearance: Clearance, leg: Leg) -> Answer {
  claim if listing.is_sound(item) { succeeds }
  claim if succeeds { is_right(result, site, item, clearance, leg) }

  trip = trip_for(site, item, leg) else return Answer { verdict: :unplaced }
  settle(site, item.to_piece(), clearance, trip)
}

// Returns none if the item has no room in this leg's home.
fn trip_for(site: Home, item: Listing, leg: Leg) -> Trip? {
  spot: Spot = match leg {
    :way_out => item.from
    :way_in => try item.to
  }

  place = survey.find_room(site, spot.room) else panic("a foreign key keeps each item's rooms")
  Trip { leg, spot: Position { place, pose: Pose.upright(spot.width_runs) } }
}

fn settle(site: Home, piece: Piece, clearance: Clearance, trip: Trip) -> Answer {
  claim settles(result, site, piece, clearance, trip)

  plan = planner.plan(site, piece, clearance, trip)
  word = verdict(site, plan)
  :possible(method) = take plan else return Answer { verdict: word }
  Answer {
    verdict: word,
    remove: parts_to_remove(piece.parts, method),
    pivot_at: openings_to_pad(site, method),
    method,
  }
}

pub fn verdict(site: Home, plan: Plan) -> Verdict {
  claim (result is :dismantle | :dismantle_and_hoist)
    == (plan is :possible(method) and any route in method.part_routes { route is not none })
  claim (result is :hoist | :dismantle_and_hoist)
    == (plan is :possible(method) and planner.uses_a_window(site, method))
  claim (result is :stuck) == (plan is :stuck)
  claim (result is :too_big_for_room) == (plan is :too_big_for_room)
  claim result is not :unplaced

  match plan {
    :too_big_for_room => :too_big_for_room
    :stuck => :stuck
    :possible(method) => work_needed(method.is_dismantled(), method.needs_hoist(site))
  }
}

table work_needed(is_dismantled: Bool, needs_hoist: Bool) -> Verdict {
  false | false => :carry
  true  | false => :dismantle
  false | true  => :hoist
  true  | true  => :dismantle_and_hoist
}

fn parts_to_remove(parts: [Part], method: Method) -> List<Text> {
  claim names_parts_off(result, parts, method, parts.size)

  var names = List<Text>()
  for index, part in parts {
    // Each part so far is named if it comes off.
    invariant names_parts_off(names, parts, method, index)

    if method.part_routes[index] is not none { names.push(part.name) }
  }

  names
}

fn openings_to_pad(site: Home, method: Method) -> List<Text> {
  claim names_pivots(result, site, method, site.openings.size)

  flags = method.pivot_flags(site)
  var names = List<Text>()
  for index, opening in site.openings {
    if flags[index] { names.push(opening.name) }
  }

  names
}

// ## The harm that those rules are there to prevent

spec fn severity(word: Verdict) -> Int {
  match word {
    :carry => 0
    :dismantle => 1
    :hoist => 2
    :dismantle_and_hoist => 3
    :stuck => 4
    :too_big_for_room => 5
    :unplaced => 6
  }
}

// A surveyor who adds a squash, or makes one larger, never gets a worse verdict for it. Nor does
// that find room for a piece that had none.
pub proof fn a_squash_never_hurts(
  site: Home,
  soft: Piece,
  firm: Piece,
  clearance: Clearance,
  trip: Trip,
) {
  require furniture.is_as_soft(soft, firm)

  spec before = least_work(site, firm, clearance, trip)
  spec after = least_work(site, soft, clearance, trip)
  claim severity(after) <= severity(before)
  claim (after is :too_big_for_room) == (before is :too_big_for_room)

  planner.straps_take_no_route_away(site, soft, firm, planner.by_hand(clearance), trip)
  planner.straps_take_no_route_away(site, soft, firm, planner.with_hoist(clearance), trip)
}
