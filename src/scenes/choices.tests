// What the planner leaves out of account, and how it chooses between ways that are equally good.
import json
import ../furniture { Part, Savings }
import ../listing { Listing }
import ../main { with_server }
import ../survey { Survey }
import ./helpers/houses { opening, room, studio }
import ./helpers/pieces { box, piece, stool, upright }
import ./helpers/replies { both_ways, outline }
import ./helpers/requests { add_item, planned, surveyed_move }
import ./helpers/staff { office }

with main

test "each piece is planned as if the home were empty" {
  with_server(() => {
    move = surveyed_move(Survey {
      rooms: [room("den", 2_200, 1_000, 2_400)],
      openings: [opening("den door", :door, "den", "truck", :east_west, 1_000, 2_000)],
    })

    for _ in 0..2 {
      _ = add_item(move, piece("sofa", box(2_100, 920, 820), "den"))
    }

    for id in 1..=2 {
      expect both_ways(office().get("{move}/items/{id}/routes")) == "carry"
    }
  })
}

test "a room with no way to the truck is accepted, and its pieces are stuck" {
  with_server(() => {
    _ = planned(Survey { ..studio(), openings: [] }, stool(), "stuck")
  })
}

test "of two doors that would do, the one that's listed first is taken, however tight it is" {
  with_server(() => {
    front = studio().openings[0]
    patio = opening("patio door", :door, "lounge", "truck", :north_south, 1_800, 2_100)
    for (first, second, spare) in [(front, patio, 20), (patio, front, 1_080)] {
      house = Survey { ..studio(), openings: [first, second] }
      routes = planned(house, piece("cabinet", box(720, 600, 1_900)), "carry")
      expect outline(routes, "way_out.loads.0") == ["pass {first.name}"]
      expect routes.int_at("way_out.loads.0.steps.0.spare_width") == spare
    }
  })
}

test "a part that's listed later stays on, even if nine earlier ones then come off" {
  with_server(() => {
    trims = List.filled_by(9, index => {
      Part { name: "trim {index}", size: box(100, 10, 100), saves: Savings { depth: 10 } }
    })

    back = Part { name: "back", size: box(100, 90, 100), saves: Savings { depth: 90 } }
    unit = upright(piece("unit", box(2_000, 810, 1_900)))
    back_last = planned(studio(), Listing { ..unit, parts: trims + [back] }, "dismantle")
    expect back_last.json_at("way_out.remove") == json.encode(trims.map(trim => trim.name))
    back_first = planned(studio(), Listing { ..unit, parts: [back] + trims }, "dismantle")
    expect back_first.json_at("way_out.remove") == `["back"]`
  })
}
