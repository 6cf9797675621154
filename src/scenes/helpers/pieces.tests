// The items that several files of scenes use. `piece` makes them all.
import /src/furniture { Part, Savings }
import /src/geometry { Dimensions, Direction, Millimeters }
import /src/listing { Listing, Spot }
import /src/names { Name }
import /src/samples

pub fn box(width: Millimeters, depth: Millimeters, height: Millimeters) -> Dimensions {
  Dimensions { width, depth, height }
}

// A firm piece with no parts, which stands the same way in both homes. For any other, change its
// fields, as in `Listing { ..piece("safe", size), to: none }`.
pub fn piece(
  name: Name,
  size: Dimensions,
  room: Name = "lounge",
  width_runs: Direction = :east_west,
) -> Listing {
  spot = Spot { room, width_runs }
  Listing { name, size, from: spot, to: spot }
}

pub fn upright(item: Listing) -> Listing { Listing { ..item, keep_upright: true } }
pub fn unplaced(item: Listing) -> Listing { Listing { ..item, to: none } }

pub fn bound_for(item: Listing, room: Name) -> Listing {
  Listing { ..item, to: Spot { room, width_runs: :east_west } }
}

// It leaves the bungalow intact, and goes into the cottage without its legs.
pub fn sofa() -> Listing {
  bare = bound_for(piece("sofa", samples.sofa, width_runs: :north_south), "parlor")
  Listing { ..bare, parts: [samples.legs()] }
}

// In the snug, its width runs from wall to wall.
pub fn sideboard(width: Millimeters, room: Name = "snug") -> Listing {
  piece("sideboard", box(width, 450, 800), room)
}

// It pivots into the narrow hall if it's at most 1,484 wide.
pub fn chest(width: Millimeters) -> Listing { upright(piece("chest", box(width, 450, 800))) }

// It only just pivots into the narrow hall.
pub fn ottoman() -> Listing { upright(piece("ottoman", box(1_500, 442, 800))) }

// It passes the studio's door if it squashes by 40 in height.
pub fn armchair(squash: Savings = Savings {}) -> Listing {
  Listing { ..piece("armchair", box(850, 880, 760)), squash }
}

pub fn stool() -> Listing { piece("stool", box(300, 300, 300)) }

// It fits the end of a sideboard or a chest.
pub fn end_panel() -> Part {
  Part { name: "end panel", size: box(20, 450, 800), saves: Savings { width: 20 } }
}
