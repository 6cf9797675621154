// The routes that a crew is given, and the report that the office quotes from.
import json
import ../furniture { Part, Savings }
import ../listing { Listing }
import ../main { with_server }
import ./helpers/houses { bungalow, cottage, vary_opening, with_width }
import ./helpers/pieces { bound_for, box, piece, sofa, unplaced, upright }
import ./helpers/replies { one_line, sayings }
import ./helpers/requests { add_item, move_body, open_move, routes_for, save_survey, surveyed_move }
import ./helpers/staff { hire, office }

with main

test "a crew gets the sofa's way out intact, and its way in without its legs" {
  with_server(() => {
    move = surveyed_move(bungalow(), cottage())
    _ = add_item(move, sofa())
    routes = hire("bo", "crew").get("{move}/items/1/routes")
    expect routes.text_at("way_out.verdict") == "carry" and routes.int_at("way_out.loads.size") == 1
    expect sayings(routes, "way_out.loads.0") == [
      "In lounge, tip it until it's on its end, with its depth running east-west.",
      "Carry it on its end through lounge door to corridor, with its height across the opening.",
      "In corridor, tip it until it's upright, with its depth running east-west.",
      "Carry it upright through front door to truck, with its depth across the opening.",
    ]
    expect routes.json_at("way_out.loads.0.steps.3").starts_with(one_line("""
      \{"action":"pass","through":"front door","from":"corridor","to":"truck",
      "held":\{"east_west":"depth","north_south":"width","vertical":"height"},
      "spare_width":20,"spare_height":1150,
      """))

    expect routes.text_at("way_in.verdict") == "dismantle"
      and routes.json_at("way_in.remove") == `["legs"]`
    expect routes.int_at("way_in.loads.0.size.height") == 650
    expect sayings(routes, "way_in.loads.0") == [
      "Carry it on its back through porch to parlor, with its height across the opening.",
      "In parlor, swing it a quarter turn, with its width running east-west.",
      "In parlor, tip it until it's upright, with its width running east-west.",
    ]
    expect routes.text_at("way_in.loads.1.name") == "legs"
    expect routes.text_at("way_in.loads.1.steps.0.through") == "porch"
  })
}

test "a bed isn't sent through a gap that its headboard won't pass" {
  with_server(() => {
    move = surveyed_move(bungalow(), with_width(cottage(), "porch", 1_100))

    // The headboard reaches the floor, so taking the legs off leaves the bed as tall as it was.
    legs = Part { name: "legs", size: box(200, 200, 150), saves: Savings { height: 150 } }
    headboard = Part {
      name: "headboard",
      size: box(1_500, 60, 1_200),
      saves: Savings { depth: 60, height: 600 },
    }

    bed = Listing { ..piece("bed", box(1_500, 2_000, 1_200)), parts: [legs, headboard] }
    routes = routes_for(move, bound_for(bed, "parlor"))
    expect routes.json_at("way_in.remove") == `["headboard"]`
    expect routes.json_at("way_in.loads.0.size") == `{"width":1500,"depth":1940,"height":600}`
    expect office().get("{move}/report").json_at("items.0.way_in.remove") == `["headboard"]`
  })
}

test "a fridge that has to stay upright isn't tipped under a low door" {
  with_server(() => {
    move = surveyed_move(bungalow(), cottage())
    fridge = unplaced(piece("fridge", box(600, 650, 1_950)))
    _ = add_item(move, fridge)
    _ = add_item(move, upright(fridge))
    reply = office().get("{move}/report")
    expect reply.text_at("items.0.way_out.verdict") == "carry"
    expect reply.text_at("items.1.way_out.verdict") == "stuck"
  })
}

fn safe() -> Listing { unplaced(piece("safe", box(1_000, 1_000, 1_000))) }

test "routes follow each change to the clearance, the survey and the item" {
  with_server(() => {
    move = surveyed_move(bungalow(), cottage())
    _ = add_item(move, sofa())
    routes = "{move}/items/1/routes"
    expect office().get(routes).text_at("way_out.verdict") == "carry"
    _ = office().put(move, move_body(clearance: 21))
    expect office().get(routes).text_at("way_out.verdict") == "dismantle"
    narrowed = with_width(bungalow(), "front door", 600)
    _ = save_survey("{move}/homes/old", narrowed)
    expect office().get(routes).text_at("way_out.verdict") == "hoist"
    expect sayings(office().get(routes), "way_out.loads.0").last()
      == "Hoist it upright through bay to truck, with its depth across the opening."
    _ = save_survey("{move}/homes/old", vary_opening(narrowed, "bay", bay => bay.height = 700))
    expect office().get(routes).text_at("way_out.verdict") == "dismantle_and_hoist"
    _ = office().put("{move}/items/1", json.encode(safe()))
    expect office().get(routes).text_at("way_out.verdict") == "stuck"
    expect office().get(routes).text_at("way_in.verdict") == "unplaced"
  })
}

// ## Reports

test "the office learns what has to be dismantled or hoisted at each end" {
  with_server(() => {
    move = surveyed_move(bungalow(), cottage())
    listed = [
      sofa(),
      unplaced(piece("chest", box(900, 500, 700))),
      safe(),
      unplaced(piece("statue", box(1_600, 1_600, 1_600))),
      unplaced(piece("canoe", box(4_001, 700, 400))),
      Listing { ..sofa(), size: box(1_900, 1_400, 1_250) },
    ]
    for item in listed { expect add_item(move, item).status() == 201 }
    _ = add_item(surveyed_move(bungalow(), cottage()), sofa())

    reply = office().get("{move}/report")
    expect List.filled_by(
      reply.int_at("items.size"),
      index => reply.text_at("items.{index}.way_out.verdict"),
    ) == ["carry", "carry", "hoist", "stuck", "too_big_for_room", "dismantle_and_hoist"]
    expect reply.json_at("items.0") == one_line("""
      \{"id":1,"name":"sofa","way_out":\{"verdict":"carry","remove":[],"pivot_at":[]},
      "way_in":\{"verdict":"dismantle","remove":["legs"],"pivot_at":[]}}
      """)
    expect reply.json_at("old_home")
      == `{"carry":2,"dismantle":1,"hoist":2,"no_way":2,"unplaced":0,"pivot":0}`
    expect reply.json_at("new_home")
      == `{"carry":0,"dismantle":1,"hoist":0,"no_way":1,"unplaced":4,"pivot":0}`
  })
}

test "a move that hasn't been surveyed has an empty report" {
  with_server(() => {
    expect office().get("/moves/1/report").status() == 404
    _ = open_move()
    expect office().get("/moves/1/report").int_at("items.size") == 0
  })
}
