// Homes and furniture that several modules' tests use.
import ./furniture { Part, Savings }
import ./geometry { Dimensions, Direction, Extent, Gap, Millimeters }
import ./home { Home, Kind, Load, Opening, Place, Room }

pub const sofa = Dimensions { width: 1_900, depth: 900, height: 750 }

pub fn legs() -> Part {
  Part {
    name: "legs",
    size: Dimensions { width: 200, depth: 200, height: 100 },
    saves: Savings { height: 100 },
  }
}

pub fn arm(side: Str) -> Part {
  Part {
    name: "{side} arm",
    size: Dimensions { width: 150, depth: 900, height: 500 },
    saves: Savings { width: 150 },
  }
}

pub fn carried(size: Dimensions) -> Load {
  Load { size, keep_upright: false, clearance: 20, has_hoist: false }
}

pub fn room(
  name: Str,
  east_west: Millimeters,
  north_south: Millimeters,
  height: Millimeters,
) -> Room {
  Room { name, space: Extent { east_west, north_south, height } }
}

pub fn opening(
  kind: Kind,
  from: Place,
  to: Place,
  travel: Direction,
  width: Millimeters,
  height: Millimeters,
) -> Opening {
  Opening { name: "{kind.name} to {to}", kind, from, to, gap: Gap { travel, width, height } }
}

// The lounge's door is in the side of a narrow corridor, and the front door is at its end.
pub fn flat() -> Home {
  Home {
    rooms: [room("lounge", 4_000, 4_000, 2_400), room("corridor", 1_000, 5_000, 2_400)],
    openings: [
      opening(:door, :room(0), :room(1), :east_west, 800, 2_000),
      opening(:door, :room(1), :truck, :north_south, 800, 1_900),
      opening(:window, :room(0), :truck, :east_west, 1_500, 1_200),
    ],
  }
}
