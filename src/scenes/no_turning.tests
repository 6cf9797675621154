// Rooms that are marked `no_turning`.
import json
import ../furniture { Part, Savings }
import ../geometry { Millimeters }
import ../listing { Listing }
import ../main { with_server }
import ../survey { Survey }
import ./helpers/houses { narrow_hall, no_turning_in, opening, room, studio }
import ./helpers/pieces { box, ottoman, piece, upright }
import ./helpers/replies { actions, sayings }
import ./helpers/requests { marks_in, planned, surveyed_move }
import ./helpers/staff { office }

with main

// The flight is listed as a room, and is narrower at its foot. Neither landing has room for a turn.
fn staircase() -> Survey {
  Survey {
    rooms: [
      room("top", 900, 800, 2_400),
      room("flight", 1_000, 3_500, 2_000),
      room("foot", 900, 800, 2_400),
    ],
    openings: [
      opening("upper", :stairs, "top", "flight", :north_south, 720, 2_000),
      opening("lower", :stairs, "flight", "foot", :north_south, 620, 2_000),
      opening("door", :door, "foot", "truck", :north_south, 900, 2_000),
    ],
  }
}

test "every room reads back with its mark, which goes when a survey leaves it out" {
  with_server(() => {
    path = "{surveyed_move(no_turning_in(staircase(), "flight"))}/homes/old"
    expect marks_in(path) == ["false", "true", "false"]
    left_out = json.encode(staircase()).replace(`,"no_turning":false`, "")
    expect not left_out.contains("no_turning") and office().put(path, left_out).status() == 204
    expect marks_in(path) == ["false", "false", "false"]
  })
}

fn fridge(width: Millimeters) -> Listing { upright(piece("fridge", box(width, 600, 1_800), "top")) }

test "a fridge isn't swung halfway down a flight that's marked" {
  with_server(() => {
    unmarked = planned(staircase(), fridge(700), "carry")
    expect sayings(unmarked, "way_out.loads.0")[1].starts_with("In flight, swing it a quarter turn")

    marked = no_turning_in(staircase(), "flight")
    _ = planned(marked, fridge(700), "stuck")
    expect actions(planned(marked, fridge(600), "carry"), "way_out.loads.0")
      == ["pass", "pass", "pass"]
  })
}

test "a room that's marked may be a pivot's straight side, but not its turning room" {
  with_server(() => {
    _ = planned(no_turning_in(narrow_hall(), "hall"), ottoman(), "stuck")
    _ = planned(no_turning_in(narrow_hall(), "lounge"), ottoman(), "carry", ["lounge door"])
  })
}

test "nothing is turned in its own room if that's marked, even a loose part" {
  with_server(() => {
    marked = no_turning_in(studio(), "lounge")
    chair = piece("chair", box(850, 880, 720))
    _ = planned(studio(), chair, "carry")
    _ = planned(marked, chair, "stuck")

    // With its arms off, it goes straight out. But they only do if they're narrow enough.
    for (width, verdict) in [(720, "dismantle"), (721, "stuck")] {
      arms = Part { name: "arms", size: box(width, 100, 100), saves: Savings { width: 130 } }
      _ = planned(marked, Listing { ..chair, parts: [arms] }, verdict)
    }
  })
}
