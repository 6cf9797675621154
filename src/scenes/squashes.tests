// Soft furniture, which is strapped to make it smaller.
import json
import server/scenarios { Reply }
import ../furniture { Part, Savings }
import ../geometry { Dimensions, Millimeters }
import ../listing { Listing }
import ../main { with_server }
import ./helpers/houses { narrow_hall, opening, studio, vary_room, with_opening, with_width }
import ./helpers/pieces { armchair, box, chest, piece }
import ./helpers/replies { both_legs, both_ways, refused_field, sayings, spare_at }
import ./helpers/requests {
  add_and_replace, expect_squash, no_squash, planned, routes_for, surveyed_move,
}
import ./helpers/staff { office }

with main

fn sofa_on_feet(height: Millimeters, squash: Savings) -> Listing {
  feet = Part { name: "feet", size: box(200, 200, 110), saves: Savings { height: 110 } }
  Listing { ..piece("sofa", box(2_100, 920, height)), squash, parts: [feet] }
}

fn expect_loads(routes: Reply, sizes: [Dimensions]) {
  for leg in both_legs {
    expect routes.int_at("{leg}.loads.size") == sizes.size
    for index, size in sizes {
      expect routes.json_at("{leg}.loads.{index}.size") == json.encode(size)
    }
  }
}

test "an armchair that's stuck is carried once it's strapped" {
  with_server(() => {
    _ = planned(studio(), armchair(), "stuck")
    _ = planned(studio(), armchair(Savings { height: 39 }), "stuck")
    routes = planned(studio(), armchair(Savings { height: 40 }), "carry")
    expect_loads(routes, [box(850, 880, 720)])
    expect sayings(routes, "way_out.loads.0") == [
      "In lounge, tip it until it's on its end, with its height running east-west.",
      "Carry it on its end through front door to truck, with its height across the opening.",
    ]
    expect spare_at(routes, "way_out.loads.0.steps.1") == (20, 1_125)
  })
}

test "straps come before a hoist" {
  with_server(() => {
    bay = opening("bay", :window, "lounge", "truck", :north_south, 1_000, 1_500)
    house = with_opening(studio(), bay)
    _ = planned(house, armchair(), "hoist")
    move = surveyed_move(house)
    expect both_ways(routes_for(move, armchair(Savings { height: 40 }))) == "carry"
    for totals in ["old_home", "new_home"] {
      expect office().get("{move}/report").json_at(totals)
        == `{"carry":1,"dismantle":0,"hoist":0,"no_way":0,"unplaced":0,"pivot":0}`
    }
  })
}

test "a sofa's feet stay on if straps are enough, and otherwise the two add up" {
  with_server(() => {
    _ = planned(studio(), sofa_on_feet(820, Savings {}), "dismantle")
    intact = planned(studio(), sofa_on_feet(820, Savings { height: 100 }), "carry")
    expect intact.json_at("way_out.remove") == "[]"
    for (height, gives, left) in [(820, 99, 611), (880, 50, 720)] {
      routes = planned(studio(), sofa_on_feet(height, Savings { height: gives }), "dismantle")
      expect_loads(routes, [box(2_100, 920, left), box(200, 200, 110)])
    }

    _ = planned(studio(), sofa_on_feet(880, Savings { height: 49 }), "stuck")
  })
}

test "a sofa whose cushions are what gives isn't sent through a door that its frame won't pass" {
  with_server(() => {
    cushions = Part { name: "cushions", size: box(1_800, 200, 450), saves: Savings {} }
    soft = Listing { ..sofa_on_feet(880, Savings { height: 80 }), parts: [cushions] }
    for (door, verdict) in [(740, "stuck"), (819, "stuck"), (820, "carry")] {
      _ = planned(with_width(studio(), "front door", door), soft, verdict)
    }
  })
}

test "a strapped armchair isn't sent through a door that its frame won't pass" {
  with_server(() => {
    soft = armchair(Savings { height: 100 })
    frame = Part { name: "frame", size: box(800, 800, 720), saves: Savings {} }
    routes = planned(studio(), Listing { ..soft, parts: [frame] }, "carry")
    expect_loads(routes, [box(850, 880, 720)])
    taller = Part { ..frame, size: box(800, 800, 721) }
    _ = planned(studio(), Listing { ..soft, parts: [taller] }, "stuck")
  })
}

test "an ottoman is pivoted as it's strapped" {
  with_server(() => {
    soft = Listing { ..chest(1_500), squash: Savings { depth: 8 } }
    _ = planned(narrow_hall(), soft, "carry", ["lounge door"])
    _ = planned(narrow_hall(), Listing { ..soft, squash: Savings { depth: 7 } }, "stuck")
  })
}

test "an armchair has to stand in its room at its full size" {
  with_server(() => {
    for (span, verdict) in [(850, "carry"), (849, "too_big_for_room")] {
      move = surveyed_move(vary_room(studio(), "lounge", lounge => lounge.east_west = span))
      expect both_ways(routes_for(move, armchair(Savings { width: 130 }))) == verdict
    }
  })
}

test "a squash is read back in full, and goes when the item is replaced by one without" {
  with_server(() => {
    move = surveyed_move(studio())
    firm = json.encode(armchair()).replace(`"squash":` + no_squash + ",", "")
    expect office().post("{move}/items", `{"squash":{"height":40},` + firm[1..]).status() == 201
    expect_squash(move, `{"width":0,"depth":0,"height":40}`)
    expect both_ways(office().get("{move}/items/1/routes")) == "carry"

    expect office().put("{move}/items/1", firm).status() == 204
    expect_squash(move, no_squash)
    expect both_ways(office().get("{move}/items/1/routes")) == "stuck"

    squash = `{"width":1,"depth":2,"height":3}`
    expect office().put("{move}/items/1", `{"squash":` + squash + "," + firm[1..]).status() == 204
    expect_squash(move, squash)
  })
}

test "a squash has to leave something of the piece, even with every part off" {
  with_server(() => {
    move = surveyed_move(studio())
    softest = json.encode(sofa_on_feet(820, Savings { height: 709 }))
    expect office().post("{move}/items", softest).status() == 201
    expect both_ways(office().get("{move}/items/1/routes")) == "carry"
    mistakes = [
      (softest.replace("709", "710"), "squash"),
      (json.encode(armchair(Savings { width: 850 })), "squash"),
      (json.encode(armchair(Savings { depth: 880 })), "squash"),
      (softest.replace("709", "100000"), "squash"),
      (softest.replace("709", "100001"), "squash.height"),
      (softest.replace("709", "70.9"), "squash.height"),
      (softest.replace(`"depth":0,"height":709`, `"depth":-1`), "squash.depth"),
      (json.encode(sofa_on_feet(110, Savings { height: 1 })), "parts"),
      (softest.replace(`"saves"`, `"squash":{},"saves"`), "parts[0].squash"),
    ]
    for (body, field) in mistakes {
      for reply in add_and_replace(move, body) { expect refused_field(reply) == field }
    }

    expect office().get("{move}/items").int_at("items.size") == 1
    expect office().get("{move}/items/1").body == `{"id":1,` + softest[1..]
  })
}
