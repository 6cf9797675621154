import random { Rng }
import ./furniture { Savings }
import ./geometry { Direction, Millimeters, Pose }
import ./home { Kind, Place, Position }
import ./model
import ./samples { arm, legs, opening, room, sofa }

fn from_lounge(leg: trips.Leg) -> Trip {
  Trip { leg, spot: Position { place: :room(0), pose: :upright_east_west } }
}

fn studio(door_width: Millimeters) -> Home {
  Home {
    rooms: [room("lounge", 4_000, 4_000, 2_400)],
    openings: [opening(:door, :room(0), :truck, :east_west, door_width, 2_000)],
  }
}

fn sofa_with(parts: [Part]) -> Piece {
  Piece { size: sofa, keep_upright: false, parts: copy parts }
}

fn method_for(site: Home, piece: Piece) -> Method? {
  :possible(method) = plan(site, piece, 20, from_lounge(each(trips.Leg.all))) else return none
  method
}

fn removed(site: Home, piece: Piece) -> List<Bool>? {
  method = try method_for(site, piece)
  method.part_routes.map(route => route is not none)
}

test "nothing comes off a piece that goes through intact, even if it has to be tipped" {
  expect removed(studio(770), sofa_with([legs(), arm("left")])) == [false, false]
}

test "only the parts that help come off" {
  expect removed(studio(769), sofa_with([arm("left"), legs(), arm("right")]))
    == [false, true, false]
}

test "where either of two parts would do, the one that's listed first comes off" {
  expect removed(studio(769), sofa_with([legs(), legs()])) == [true, false]
}

test "two parts come off if neither is enough" {
  expect removed(studio(570), sofa_with([legs(), legs()])) == [true, true]
  expect removed(studio(569), sofa_with([legs(), legs()])) is none
}

test "a part that can't get out by itself is no help" {
  shell = Part { name: "shell", size: sofa, saves: Savings { height: 300 } }
  expect removed(studio(700), sofa_with([shell])) is none

  // It can stay on while the legs come off, but only if it's then within the door.
  expect removed(studio(700), sofa_with([shell, legs()])) is none
  low_shell = Part { ..shell, size: Dimensions { ..sofa, height: 680 } }
  expect removed(studio(700), sofa_with([legs(), low_shell])) == [true, false]
}

test "a loose part may be tipped, though its piece has to stay upright" {
  lid = Part { name: "lid", size: Dimensions { ..sofa, height: 30 }, saves: Savings { depth: 200 } }
  expect removed(studio(770), Piece { ..sofa_with([lid]), keep_upright: true }) == [true]
}

fn with_window(door_width: Millimeters, window_height: Millimeters) -> Home {
  var site = studio(door_width)
  site.openings.insert(0, opening(:window, :room(0), :truck, :east_west, 1_000, window_height))
  site
}

test "dismantling is tried before a hoist" {
  site = with_window(700, 1_000)
  expect method_for(site, sofa_with([legs()])) is some(method)
    and method.is_dismantled()
    and not method.needs_hoist(site)
}

test "a piece that has to be hoisted anyway stays intact if it can" {
  site = with_window(600, 1_000)
  expect method_for(site, sofa_with([legs()])) is some(method)
    and not method.is_dismantled()
    and method.needs_hoist(site)
}

test "when the body is hoisted, a part that can be carried still is" {
  site = with_window(600, 700)
  method = method_for(site, sofa_with([legs()])) else panic("it fits the window without its legs")
  expect method.needs_hoist(site)
  expect method.part_routes[0] is some(route) and not site.needs_hoist(route)
}

test "a hoist is needed even if it's only for a part" {
  site = with_window(700, 1_000)
  shell = Part { name: "shell", size: sofa, saves: Savings { depth: 300 } }
  method = method_for(site, Piece {
    ..sofa_with([shell]),
    size: Dimensions { ..sofa, height: 1_100 },
  }) else panic("the shell fits the window, and the rest fits the door")

  expect method.needs_hoist(site) and not site.needs_hoist(method.route)
}

test "a piece that fits no door or window is stuck" {
  expect plan(with_window(600, 600), sofa_with([legs()]), 20, from_lounge(each(trips.Leg.all)))
    is :stuck
}

test "a piece isn't brought in parts to a room where it couldn't be put together" {
  var site = studio(2_000)
  site.rooms[0].space.east_west = 1_899
  piece = sofa_with([arm("left"), arm("right")])
  expect plan(site, piece, 20, from_lounge(:way_in)) is :too_big_for_room
  site.rooms[0].space.east_west = 1_900
  expect removed(site, piece) == [false, false]
}

test "a piece that's strapped stays intact, unless a part that doesn't squash is in the way" {
  soft = Piece { ..sofa_with([legs()]), squash: Savings { height: 50 } }
  expect removed(studio(720), soft) == [false]
  expect removed(studio(719), soft) == [true]

  back = Part { name: "back", size: Dimensions { ..sofa, depth: 100 }, saves: Savings {} }
  expect removed(studio(720), Piece { ..soft, parts: [back] }) == [true]
}

test "straps don't help a piece to stand in its room" {
  var site = studio(2_000)
  site.rooms[0].space.east_west = 1_899
  soft = Piece { ..sofa_with([]), squash: Savings { width: 200 } }
  expect plan(site, soft, 20, from_lounge(each(trips.Leg.all))) is :too_big_for_room
}

// ## Against the model
// The lengths are small and close together, so that many fits are exact or miss by a millimeter.

fn between(edit rng: Rng, least: Int, most: Int) -> Int { least + rng.below(most - least + 1) }

// Openings may repeat, lead back to their own room, or leave a room cut off.
fn random_home(edit rng: Rng) -> Home {
  var site = Home { rooms: [], openings: [] }
  for _ in 0..between(edit rng, 1, 4) {
    site.rooms.push(
      room("room", between(edit rng, 8, 22), between(edit rng, 8, 22), between(edit rng, 10, 18))
    )
  }

  places = List.filled_by(site.rooms.size, index => Place.room(index)) + [Place.truck]
  for _ in 0..between(edit rng, 1, 10) {
    (from, to) = (places[rng.below(places.size)], places[rng.below(places.size)])
    (kind, travel) = (Kind.all[rng.below(4)], Direction.all[rng.below(2)])
    site.openings.push(
      opening(kind, from, to, travel, between(edit rng, 3, 10), between(edit rng, 5, 13))
    )
  }

  site
}

fn random_piece(edit rng: Rng) -> Piece {
  size = Dimensions {
    width: between(edit rng, 7, 14),
    depth: between(edit rng, 4, 9),
    height: between(edit rng, 4, 11),
  }

  var parts = List<Part>()
  for _ in 0..rng.below(4) {
    saves = Savings { width: rng.below(3), depth: rng.below(2), height: rng.below(2) }
    own = Dimensions {
      width: between(edit rng, 1, size.width),
      depth: between(edit rng, 1, size.depth),
      height: between(edit rng, 1, size.height),
    }

    parts.push(Part { name: "part", size: own, saves })
  }

  Piece { size, keep_upright: rng.below(4) == 0, parts }
}

fn checked_plan(edit rng: Rng, site: Home, piece: Piece, clearance: Clearance) -> Plan {
  spot = Position { place: :room(0), pose: Pose.upright(Direction.all[rng.below(2)]) }
  trip = Trip { leg: trips.Leg.all[rng.below(2)], spot }
  made = plan(site, piece, clearance, trip)
  match made {
    :too_big_for_room => {}
    :stuck => { expect model.answer(site, piece, clearance, trip) is none }
    :possible(method) => {
      expect model.answer(site, piece, clearance, trip) == model.Answer {
        is_off: method.part_routes.map(route => route is not none),
        needs_hoist: method.needs_hoist(site),
        windows: windows_in(site, method.route),
        pivots: pivots_in(method.route),
        steps: method.route.size,
      }
    }
  }

  made
}

fn windows_in(site: Home, route: [Step]) -> Int { route.count(step => site.needs_hoist([step])) }
fn pivots_in(route: [Step]) -> Int { route.count(step => step.action is :pivot(_)) }

test "plans agree with the model on the verdict, the parts, and the numbers of pivots and steps" {
  set_time_limit(120s)
  var rng = random.new(1), verdicts = Map<Text, Int>()
  for _ in 0..3_000 {
    (site, piece, clearance) = (random_home(edit rng), random_piece(edit rng), rng.below(2))
    match checked_plan(edit rng, site, piece, clearance) {
      :too_big_for_room => verdicts.increment("too big")
      :stuck => verdicts.increment("stuck")
      :possible(method) => verdicts.increment("{method.is_dismantled()} {method.needs_hoist(site)}")
    }
  }

  expect verdicts.size == 6 and verdicts.all((_, count) => count >= 20)
}

// The squash leaves at least a millimeter when every part is off.
fn with_random_squash(edit rng: Rng, piece: Piece) -> Piece {
  squash = Savings {
    width: rng.below(piece.size.width - piece.parts.sum(part => part.saves.width)),
    depth: rng.below(piece.size.depth - piece.parts.sum(part => part.saves.depth)),
    height: rng.below(piece.size.height - piece.parts.sum(part => part.saves.height)),
  }

  Piece { ..piece, squash }
}

// These are in the order of the verdicts, from the least work to the most.
fn work_in(site: Home, made: Plan) -> Int {
  match made {
    :possible(method) => Int(method.is_dismantled()) + 2 * Int(method.needs_hoist(site))
    :stuck => 4
    :too_big_for_room => 5
  }
}

test "plans for pieces that squash agree with the model, and never take more work than without" {
  set_time_limit(120s)
  var rng = random.new(3), changes = Set<(Int, Int)>()
  for _ in 0..1_500 {
    (site, firm, clearance) = (random_home(edit rng), random_piece(edit rng), rng.below(2))
    soft = with_random_squash(edit rng, firm)
    var same_trip = copy rng
    before = work_in(site, checked_plan(edit same_trip, site, firm, clearance))
    after = work_in(site, checked_plan(edit rng, site, soft, clearance))
    expect after <= before and (after == 5) == (before == 5)
    changes.add((before, after))
  }

  // Straps alone save some piece from each kind of work.
  expect [1, 2, 3, 4].all(before => changes.has((before, 0)))
}

// A row of narrow rooms, in which each opening leads one or two places nearer to the truck. So
// there are many routes, which differ in their pivots and their steps.
fn random_warren(edit rng: Rng) -> Home {
  var site = Home { rooms: [room("first", 30, 30, 16)], openings: [] }
  for _ in 0..6 {
    (narrow, long, height) =
      (between(edit rng, 7, 11), between(edit rng, 14, 24), between(edit rng, 9, 17))
    site.rooms.push(
      if rng.below(2) == 0 {
        room("hall", narrow, long, height)
      } else {
        room("hall", long, narrow, height)
      }
    )
  }

  places = List.filled_by(site.rooms.size, index => Place.room(index)) + [Place.truck]
  for at in 1..places.size {
    for before in max(at - 2, 0)..at {
      (kind, travel) = (Kind.all[rng.below(4)], Direction.all[rng.below(2)])
      (width, height) = (between(edit rng, 5, 10), between(edit rng, 7, 13))
      site.openings.push(opening(kind, places[before], places[at], travel, width, height))
    }
  }

  site
}

fn random_long_piece(edit rng: Rng) -> Piece {
  size = Dimensions {
    width: between(edit rng, 11, 15),
    depth: between(edit rng, 2, 4),
    height: between(edit rng, 3, 6),
  }

  Piece { size, keep_upright: rng.below(4) == 0, parts: [] }
}

test "plans for long pieces in narrow homes agree with the model, however many pivots they take" {
  set_time_limit(120s)
  var rng = random.new(2), counts = Map<Int, Int>()
  for _ in 0..2_000 {
    piece = random_long_piece(edit rng)
    (site, clearance) = (random_warren(edit rng), rng.below(2))
    if checked_plan(edit rng, site, piece, clearance) is :possible(method) {
      counts.increment(min(pivots_in(method.route), 3))
    }
  }

  expect counts.size == 4 and counts.all((_, count) => count >= 20)
}

test "plans for homes with many windows agree with the model, however many hoists they take" {
  set_time_limit(120s)
  var rng = random.new(5), counts = Map<(Int, Bool), Int>()
  for _ in 0..1_500 {
    var site = random_warren(edit rng)
    for edit way in site.openings {
      if rng.below(3) == 0 { way.kind = :window }
    }

    (piece, clearance) = (random_long_piece(edit rng), rng.below(2))
    if checked_plan(edit rng, site, piece, clearance) is :possible(method) {
      counts.increment((min(windows_in(site, method.route), 3), pivots_in(method.route) > 0))
    }
  }

  // Each number of windows comes up with a pivot and without.
  expect counts.size == 4 * 2
}

fn with_random_marks(edit rng: Rng, take site: Home) -> Home {
  for edit place in site.rooms { place.no_turning = rng.below(3) == 0 }
  site
}

test "plans for homes with rooms that are marked agree with the model" {
  set_time_limit(120s)
  var rng = random.new(4), changes = Set<(Int, Int)>()
  for round in 0..1_500 {
    (site, piece) = if round % 2 == 0 {
      (random_home(edit rng), random_piece(edit rng))
    } else {
      (random_warren(edit rng), random_long_piece(edit rng))
    }

    (marked, clearance) = (with_random_marks(edit rng, site), rng.below(2))
    var same_trip = copy rng
    before = work_in(site, checked_plan(edit same_trip, site, piece, clearance))
    after = work_in(marked, checked_plan(edit rng, marked, piece, clearance))
    expect after >= before
    changes.add((before, after))
  }

  // A mark alone leaves some piece that was carried to be dismantled, hoisted or stuck.
  expect [1, 2, 4].all(after => changes.has((0, after)))
}
