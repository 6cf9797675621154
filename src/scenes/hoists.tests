// A load that has to be hoisted passes as few windows as it can.
import ../furniture { Part, Savings }
import ../listing { Listing }
import ../main { with_server }
import ../survey { Survey, SurveyedOpening, SurveyedRoom }
import ./helpers/houses { opening, room }
import ./helpers/pieces { armchair, box, ottoman }
import ./helpers/replies { outline }
import ./helpers/requests { planned }

with main

// The lounge's only way out is a window to a yard, and a second hoist leads on over the wall. Each
// test adds its own ways around that.
fn walled_yard(rooms: [SurveyedRoom] = [], ways_around: [SurveyedOpening] = []) -> Survey {
  Survey {
    rooms: [room("lounge", 4_000, 4_000, 2_400), room("yard", 5_000, 5_000, 9_000)] + rooms,
    openings: [
      opening("sash", :window, "lounge", "yard", :north_south, 1_200, 1_500),
      opening("wall", :window, "yard", "truck", :north_south, 3_000, 3_000),
    ] + ways_around,
  }
}

test "an armchair isn't hoisted a second time to save a step" {
  with_server(() => {
    garage = room("garage", 3_000, 6_000, 2_400)
    back_door = opening("back door", :door, "yard", "garage", :north_south, 1_200, 2_000)
    front_door = opening("front door", :door, "garage", "truck", :north_south, 1_200, 2_000)
    routes = planned(walled_yard([garage], [back_door, front_door]), armchair(), "hoist")
    expect outline(routes, "way_out.loads.0") == ["pass sash", "pass back door", "pass front door"]
    expect outline(routes, "way_in.loads.0") == ["pass front door", "pass back door", "pass sash"]

    shut_in = planned(walled_yard([garage], [front_door]), armchair(), "hoist")
    expect outline(shut_in, "way_out.loads.0") == ["pass sash", "pass wall"]
  })
}

test "an ottoman is pivoted to save it a second hoist" {
  with_server(() => {
    hall = room("hall", 1_000, 5_000, 2_400)
    back_door = opening("back door", :door, "yard", "hall", :east_west, 800, 2_000)
    front_door = opening("front door", :door, "hall", "truck", :north_south, 900, 2_000)
    house = walled_yard([hall], [back_door, front_door])
    routes = planned(house, ottoman(), "hoist", ["back door"])
    way_out = outline(routes, "way_out.loads.0")
    expect way_out
      == ["turn lounge", "pass sash", "turn yard", "pivot back door", "pass front door"]
    expect outline(routes, "way_in.loads.0") == way_out.reversed()
  })
}

test "an armchair keeps its feet, though taking them off would save it a second hoist" {
  with_server(() => {
    gate = opening("gate", :door, "yard", "truck", :north_south, 740, 1_975)
    feet = Part { name: "feet", size: box(200, 200, 110), saves: Savings { height: 110 } }
    house = walled_yard(ways_around: [gate])
    on_feet = planned(house, Listing { ..armchair(), parts: [feet] }, "hoist")
    expect on_feet.json_at("way_out.remove") == "[]"
    expect outline(on_feet, "way_out.loads.0") == ["pass sash", "pass wall"]

    low = planned(house, Listing { ..armchair(), size: box(850, 880, 650) }, "hoist")
    expect outline(low, "way_out.loads.0").filter(step => step.starts_with("pass"))
      == ["pass sash", "pass gate"]
  })
}
