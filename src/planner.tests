import ./furniture { Savings }
import ./geometry { Millimeters }
import ./home { Position }
import ./samples { arm, legs, opening, room, sofa }

const by_hand = Terms { clearance: 20, has_hoist: false }

fn from_lounge(leg: search.Leg) -> Trip {
  Trip { leg, spot: Position { place: :room(0), pose: :upright_east_west } }
}

fn studio(door_width: Millimeters) -> Home {
  Home {
    rooms: [room("lounge", 4_000, 4_000, 2_400)],
    openings: [opening(:door, :room(0), :truck, :east_west, door_width, 2_000)],
  }
}

fn sofa_with(parts: [Part]) -> Piece {
  Piece { size: sofa, keep_upright: false, parts: copy parts }
}

fn removed(site: Home, piece: Piece) -> List<Bool>? {
  method = try find_method(site, piece, by_hand, from_lounge(each(search.Leg.all)))
  method.part_routes.map(route => route is not none)
}

test "nothing comes off a piece that goes through intact, even if it has to be tipped" {
  expect removed(studio(770), sofa_with([legs(), arm("left")])) == [false, false]
}

test "only the parts that help come off" {
  expect removed(studio(769), sofa_with([arm("left"), legs(), arm("right")]))
    == [false, true, false]
}

test "where either of two parts would do, the one that's listed first comes off" {
  expect removed(studio(769), sofa_with([legs(), legs()])) == [true, false]
}

test "two parts come off if neither is enough" {
  expect removed(studio(570), sofa_with([legs(), legs()])) == [true, true]
  expect removed(studio(569), sofa_with([legs(), legs()])) is none
}

test "a part that can't get out by itself is no help" {
  shell = Part { name: "shell", size: sofa, saves: Savings { height: 300 } }
  expect removed(studio(700), sofa_with([shell])) is none
  expect removed(studio(700), sofa_with([shell, legs()])) == [false, true]
}

test "a loose part may be tipped, though its piece has to stay upright" {
  lid = Part { name: "lid", size: Dimensions { ..sofa, height: 30 }, saves: Savings { depth: 200 } }
  expect removed(studio(770), Piece { ..sofa_with([lid]), keep_upright: true }) == [true]
}
