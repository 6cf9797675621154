import ./furniture { Savings }
import ./geometry { Millimeters }
import ./home { Position }
import ./samples { arm, legs, opening, room, sofa }

fn from_lounge(leg: trips.Leg) -> Trip {
  Trip { leg, spot: Position { place: :room(0), pose: :upright_east_west } }
}

fn studio(door_width: Millimeters) -> Home {
  Home {
    rooms: [room("lounge", 4_000, 4_000, 2_400)],
    openings: [opening(:door, :room(0), :truck, :east_west, door_width, 2_000)],
  }
}

fn sofa_with(parts: [Part]) -> Piece {
  Piece { size: sofa, keep_upright: false, parts: copy parts }
}

fn method_for(site: Home, piece: Piece) -> Method? {
  :possible(method) = plan(site, piece, 20, from_lounge(each(trips.Leg.all))) else return none
  method
}

fn removed(site: Home, piece: Piece) -> List<Bool>? {
  method = try method_for(site, piece)
  method.part_routes.map(route => route is not none)
}

test "nothing comes off a piece that goes through intact, even if it has to be tipped" {
  expect removed(studio(770), sofa_with([legs(), arm("left")])) == [false, false]
}

test "only the parts that help come off" {
  expect removed(studio(769), sofa_with([arm("left"), legs(), arm("right")]))
    == [false, true, false]
}

test "where either of two parts would do, the one that's listed first comes off" {
  expect removed(studio(769), sofa_with([legs(), legs()])) == [true, false]
}

test "two parts come off if neither is enough" {
  expect removed(studio(570), sofa_with([legs(), legs()])) == [true, true]
  expect removed(studio(569), sofa_with([legs(), legs()])) is none
}

test "a part that can't get out by itself is no help" {
  shell = Part { name: "shell", size: sofa, saves: Savings { height: 300 } }
  expect removed(studio(700), sofa_with([shell])) is none

  // It can stay on while the legs come off, but only if it's then within the door.
  expect removed(studio(700), sofa_with([shell, legs()])) is none
  low_shell = Part { ..shell, size: Dimensions { ..sofa, height: 680 } }
  expect removed(studio(700), sofa_with([legs(), low_shell])) == [true, false]
}

test "a loose part may be tipped, though its piece has to stay upright" {
  lid = Part { name: "lid", size: Dimensions { ..sofa, height: 30 }, saves: Savings { depth: 200 } }
  expect removed(studio(770), Piece { ..sofa_with([lid]), keep_upright: true }) == [true]
}

fn with_window(door_width: Millimeters, window_height: Millimeters) -> Home {
  var site = studio(door_width)
  site.openings.insert(0, opening(:window, :room(0), :truck, :east_west, 1_000, window_height))
  site
}

test "dismantling is tried before a hoist" {
  site = with_window(700, 1_000)
  expect method_for(site, sofa_with([legs()])) is some(method)
    and method.is_dismantled()
    and not method.needs_hoist(site)
}

test "a piece that has to be hoisted anyway stays intact if it can" {
  site = with_window(600, 1_000)
  expect method_for(site, sofa_with([legs()])) is some(method)
    and not method.is_dismantled()
    and method.needs_hoist(site)
}

test "when the body is hoisted, a part that can be carried still is" {
  site = with_window(600, 700)
  method = method_for(site, sofa_with([legs()])) else panic("it fits the window without its legs")
  expect method.needs_hoist(site)
  expect method.part_routes[0] is some(route) and not site.needs_hoist(route)
}

test "a hoist is needed even if it's only for a part" {
  site = with_window(700, 1_000)
  shell = Part { name: "shell", size: sofa, saves: Savings { depth: 300 } }
  method = method_for(site, Piece {
    ..sofa_with([shell]),
    size: Dimensions { ..sofa, height: 1_100 },
  }) else panic("the shell fits the window, and the rest fits the door")

  expect method.needs_hoist(site) and not site.needs_hoist(method.route)
}

test "a piece that fits no door or window is stuck" {
  expect plan(with_window(600, 600), sofa_with([legs()]), 20, from_lounge(each(trips.Leg.all)))
    is :stuck
}

test "a piece isn't brought in parts to a room where it couldn't be put together" {
  var site = studio(2_000)
  site.rooms[0].space.east_west = 1_899
  piece = sofa_with([arm("left"), arm("right")])
  expect plan(site, piece, 20, from_lounge(:way_in)) is :too_big_for_room
  site.rooms[0].space.east_west = 1_900
  expect removed(site, piece) == [false, false]
}

test "a piece that's strapped stays intact, unless a part that doesn't squash is in the way" {
  soft = Piece { ..sofa_with([legs()]), squash: Savings { height: 50 } }
  expect removed(studio(720), soft) == [false]
  expect removed(studio(719), soft) == [true]

  back = Part { name: "back", size: Dimensions { ..sofa, depth: 100 }, saves: Savings {} }
  expect removed(studio(720), Piece { ..soft, parts: [back] }) == [true]
}

test "straps don't help a piece to stand in its room" {
  var site = studio(2_000)
  site.rooms[0].space.east_west = 1_899
  soft = Piece { ..sofa_with([]), squash: Savings { width: 200 } }
  expect plan(site, soft, 20, from_lounge(each(trips.Leg.all))) is :too_big_for_room
}
