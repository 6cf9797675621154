// Quarter turns that are made partly in an opening.
import server/scenarios { Reply }
import ../furniture { Part, Savings }
import ../geometry { Millimeters }
import ../listing { Listing }
import ../main { with_server }
import ../survey { Survey }
import ./helpers/houses { narrow_hall, opening, room, vary_opening, vary_room, with_opening }
import ./helpers/pieces { box, chest, end_panel, piece, unplaced, upright }
import ./helpers/replies { actions, both_legs, sayings, spare_at }
import ./helpers/requests { planned, routes_for, surveyed_move }
import ./helpers/staff { office }

with main

fn fields(routes: Reply, step: Str, names: [Str]) -> Text {
  names.map(name => routes.text_at("{step}.{name}")).join(", ")
}

fn pivot_in(routes: Reply, step: Str) -> Text {
  fields(routes, step, ["through", "from", "to", "room", "about"])
}

test "a chest is pivoted into a narrow hall, and the office learns which door to pad" {
  with_server(() => {
    routes = planned(narrow_hall(), chest(1_484), "carry", ["lounge door"])
    expect actions(routes, "way_out.loads.0") == ["pivot", "pass"]
    expect actions(routes, "way_in.loads.0") == ["pass", "pivot"]
    (out, back) = ("way_out.loads.0.steps.0", "way_in.loads.0.steps.1")
    expect pivot_in(routes, out) == "lounge door, lounge, hall, hall, vertical"
    expect pivot_in(routes, back) == "lounge door, hall, lounge, hall, vertical"
    expect spare_at(routes, out) == (350, 1_200) and spare_at(routes, back) == (350, 1_200)
    expect routes.text_at("{out}.held.north_south") == "width"
    expect routes.text_at("{back}.held.east_west") == "width"
    expect routes.text_at("way_out.loads.0.steps.1.through") == "front door"
    _ = planned(narrow_hall(), chest(1_485), "stuck")
  })
}

test "an item with no place in the new home has nothing to pad there" {
  with_server(() => {
    move = surveyed_move(narrow_hall())
    routes = routes_for(move, unplaced(chest(1_484)))
    expect routes.json_at("way_in") == `{"verdict":"unplaced","remove":[],"pivot_at":[],"loads":[]}`
    summary = office().get("{move}/report")
    expect summary.int_at("old_home.pivot") == 1 and summary.int_at("new_home.pivot") == 0
  })
}

test "a pivot needs room to sweep, room on its straight side, and an opening that isn't a window" {
  with_server(() => {
    for (name, enough) in [("hall", 2_342), ("lounge", 800)] {
      house = vary_room(narrow_hall(), name, varied => varied.north_south = enough)
      _ = planned(house, chest(1_484), "carry", ["lounge door"])
      _ = planned(vary_room(house, name, varied => varied.north_south -= 1), chest(1_484), "stuck")
    }

    glazed = vary_opening(narrow_hall(), "lounge door", door => door.kind = :window)
    _ = planned(glazed, chest(1_484), "stuck")
  })
}

test "a tall bookcase is tipped upright as it comes through the door" {
  with_server(() => {
    bookcase = piece("bookcase", box(800, 300, 2_020))
    routes = planned(narrow_hall(), bookcase, "carry", ["lounge door"])
    expect sayings(routes, "way_out.loads.0") == [
      "In lounge, tip it until it's on its end, with its height running east-west.",
      "Pivot it through lounge door to hall: tip it in hall as it comes out. "
        + "In the opening it's on its end, with its depth across. "
        + "It ends up upright, with its width running east-west.",
      "In hall, tip it until it's on its back, with its width running east-west.",
      "Carry it on its back through front door to truck, with its width across the opening.",
    ]
    expect pivot_in(routes, "way_out.loads.0.steps.1")
      == "lounge door, lounge, hall, hall, north_south"
    expect spare_at(routes, "way_out.loads.0.steps.1") == (500, 1_200)
    _ = planned(narrow_hall(), upright(bookcase), "stuck")
  })
}

fn pivot_count(routes: Reply, load: Str) -> Int {
  actions(routes, load).count(action => action == "pivot")
}

test "a pivot comes before dismantling, and each load pivots only if it has to" {
  with_server(() => {
    paneled = Listing { ..chest(1_484), parts: [end_panel()] }
    intact = planned(narrow_hall(), paneled, "carry", ["lounge door"])
    expect intact.json_at("way_out.remove") == "[]"

    wider = Listing { ..chest(1_500), parts: [end_panel()] }
    wide = planned(narrow_hall(), wider, "dismantle", ["lounge door"])
    top = Part { name: "top", size: box(1_400, 450, 1_000), saves: Savings { height: 1_000 } }
    dresser = Listing { ..chest(1_400), size: box(1_400, 450, 2_100), parts: [top] }
    tall = planned(narrow_hall(), dresser, "dismantle", ["lounge door"])
    for leg in both_legs {
      expect pivot_count(wide, "{leg}.loads.0") == 1 and pivot_count(wide, "{leg}.loads.1") == 0
      expect pivot_count(tall, "{leg}.loads.0") == 1
    }
  })
}

test "an opening is padded even if only a loose part pivots there" {
  with_server(() => {
    rail = Part { name: "rail", size: box(2_100, 100, 100), saves: Savings { width: 1_300 } }
    railed = Listing { ..chest(2_100), parts: [rail] }
    routes = planned(narrow_hall(), railed, "dismantle", ["lounge door"])
    for leg in both_legs {
      expect pivot_count(routes, "{leg}.loads.0") == 0 and pivot_count(routes, "{leg}.loads.1") == 1
    }
  })
}

test "more steps come before a pivot, and a pivot comes before a hoist" {
  with_server(() => {
    wide_hall = vary_room(narrow_hall(), "hall", hall => hall.east_west = 2_000)
    roomy = planned(wide_hall, chest(1_484), "carry")
    expect actions(roomy, "way_out.loads.0") == ["pass", "turn", "pass"]

    bay = opening("bay", :window, "lounge", "truck", :north_south, 800, 2_000)
    routes = planned(with_opening(narrow_hall(), bay), chest(1_484), "carry", ["lounge door"])
    without = planned(narrow_hall(), chest(1_484), "carry", ["lounge door"])
    for leg in both_legs { expect routes.json_at(leg) == without.json_at(leg) }
  })
}

fn porch(east_west: Millimeters) -> Survey {
  Survey {
    rooms: [room("porch", east_west, 5_000, 2_400)],
    openings: [opening("side door", :door, "porch", "truck", :east_west, 800, 2_000)],
  }
}

test "a piece pivots straight out of its own room, and needs the clearance there" {
  with_server(() => {
    item = upright(piece("chest", box(1_484, 450, 800), "porch", :north_south))
    routes = planned(porch(1_000), item, "carry", ["side door"])
    for leg in both_legs {
      expect actions(routes, "{leg}.loads.0") == ["pivot"]
      expect routes.text_at("{leg}.loads.0.steps.0.room") == "porch"
    }

    _ = planned(porch(999), item, "stuck")
  })
}

fn two_flights(landing_height: Millimeters) -> Survey {
  Survey {
    rooms: [room("lounge", 4_000, 4_000, 2_400), room("landing", 2_200, 1_150, landing_height)],
    openings: [
      opening("flight 1", :stairs, "truck", "landing", :north_south, 1_000, 1_750),
      opening("flight 2", :stairs, "landing", "lounge", :north_south, 1_000, 1_750),
    ],
  }
}

test "a sideboard is stood on its end on a small landing, between two pivots" {
  with_server(() => {
    item = piece("sideboard", box(1_800, 450, 800), width_runs: :north_south)
    flights = ["flight 1", "flight 2"]
    routes = planned(two_flights(2_600), item, "carry", flights)
    for leg in both_legs {
      expect actions(routes, "{leg}.loads.0") == ["pivot", "pivot"]
      expect routes.text_at("{leg}.loads.0.steps.0.held.vertical") == "width"
      for step in 0..2 {
        expect fields(routes, "{leg}.loads.0.steps.{step}", ["room", "about"])
          == "landing, east_west"
      }
    }

    _ = planned(two_flights(2_600), upright(item), "stuck")
    low = planned(two_flights(1_876), item, "carry", flights)
    expect actions(low, "way_out.loads.0") == ["turn", "pivot", "pivot"]
    expect low.text_at("way_out.loads.0.steps.0.held.vertical") == "depth"
    _ = planned(two_flights(1_875), item, "stuck")
  })
}
