// A piece that stands close to its own walls.
import json
import ../furniture { Part, Savings }
import ../listing { Listing }
import ../main { with_server }
import ./helpers/houses { snug_home, vary_room }
import ./helpers/pieces { bound_for, box, end_panel, piece, sideboard, upright }
import ./helpers/replies { actions, both_ways, sayings, spare_at }
import ./helpers/requests { routes_for, surveyed_move }

with main

const upright_through_snug_door: Str =
  "Carry it upright through snug door to truck, with its depth across the opening."

test "a sideboard that only just fits its room is carried straight out" {
  with_server(() => {
    move = surveyed_move(snug_home())
    routes = routes_for(move, sideboard(1_990))
    expect both_ways(routes) == "carry"
    expect sayings(routes, "way_out.loads.0") == [upright_through_snug_door]
    expect spare_at(routes, "way_out.loads.0.steps.0") == (350, 1_200)
    expect both_ways(routes_for(move, sideboard(2_000))) == "carry"
    expect both_ways(routes_for(move, sideboard(2_001))) == "too_big_for_room"
  })
}

test "nothing comes off a piece just because it stands close to its own walls" {
  with_server(() => {
    item = Listing { ..sideboard(1_990), parts: [end_panel()] }
    routes = routes_for(surveyed_move(snug_home()), item)
    expect both_ways(routes) == "carry" and routes.json_at("way_out.remove") == "[]"
  })
}

test "a mattress may be snug along the axis that it's tipped about, but not in its swing" {
  with_server(() => {
    mattress = piece("mattress", box(1_990, 900, 200), "snug")
    just_enough = vary_room(snug_home(), "snug", snug => snug.north_south = 942)
    routes = routes_for(surveyed_move(just_enough), mattress)
    expect both_ways(routes) == "carry"
    expect sayings(routes, "way_out.loads.0") == [
      "In snug, tip it until it's on its back, with its width running east-west.",
      "Carry it on its back through snug door to truck, with its height across the opening.",
    ]
    expect routes.text_at("way_out.loads.0.steps.0.about") == "east_west"
    expect spare_at(routes, "way_out.loads.0.steps.1") == (600, 1_100)

    too_short = vary_room(snug_home(), "snug", snug => snug.north_south = 941)
    expect both_ways(routes_for(surveyed_move(too_short), mattress)) == "stuck"
  })
}

test "a piece needs the clearance in a room that isn't its own in that home" {
  with_server(() => {
    move = surveyed_move(snug_home())

    // It's kept upright, since it could otherwise be pivoted onto its end in the snug.
    for (width, verdict) in [(1_990, "stuck"), (1_980, "carry")] {
      expect both_ways(routes_for(move, upright(sideboard(width, "lounge")))) == verdict
    }

    routes = routes_for(move, bound_for(upright(sideboard(1_990)), "lounge"))
    expect routes.text_at("way_out.verdict") == "carry"
    expect routes.text_at("way_in.verdict") == "stuck"
  })
}

test "a sideboard that's too long to cross the snug is pivoted onto its end there, and back" {
  with_server(() => {
    routes = routes_for(surveyed_move(snug_home()), sideboard(1_990, "lounge"))
    expect both_ways(routes) == "carry"
    expect actions(routes, "way_out.loads.0") == ["pivot", "pivot"]
  })
}

test "what's left of a piece, and each loose part, may be snug in its room too" {
  with_server(() => {
    top = Part { name: "top", size: box(1_990, 450, 1_000), saves: Savings { height: 1_000 } }
    dresser = Listing { ..piece("dresser", box(1_990, 450, 2_100), "snug"), parts: [top] }
    routes = routes_for(surveyed_move(snug_home()), upright(dresser))
    expect both_ways(routes) == "dismantle" and routes.json_at("way_out.remove") == `["top"]`
    expect routes.json_at("way_out.loads.0.size") == json.encode(box(1_990, 450, 1_100))
    for load in 0..2 {
      expect sayings(routes, "way_out.loads.{load}") == [upright_through_snug_door]
    }
  })
}
