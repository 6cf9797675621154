// A part that saves more than its own size.
import json
import server/db { Db }
import server/test_db
import ../furniture { Part, Savings }
import ../geometry { Millimeters }
import ../listing { Listing }
import ../main { with_server }
import ../samples
import ./helpers/houses { snug_home }
import ./helpers/pieces { box, piece, sideboard, upright }
import ./helpers/replies { both_ways, refused_field }
import ./helpers/requests { add_and_replace, add_item, surveyed_move }
import ./helpers/staff { office }

with main

fn cupboard(leg_height: Millimeters) -> Listing {
  legs = Part { name: "legs", size: box(200, 200, leg_height), saves: Savings { height: 150 } }
  upright(Listing { ..piece("cupboard", box(1_900, 600, 2_100), "snug"), parts: [legs] })
}

test "a cupboard is refused if its legs save more than their own height" {
  with_server(() => {
    move = surveyed_move(snug_home())
    for leg_height in [15, 149] {
      expect refused_field(add_item(move, cupboard(leg_height))) == "parts[0].saves.height"
      expect office().get("{move}/items").int_at("items.size") == 0
    }

    expect add_item(move, cupboard(150)).status() == 201
    expect both_ways(office().get("{move}/items/1/routes")) == "dismantle"
  })
}

test "a sofa isn't replaced by one whose arms save more than their own width" {
  with_server(() => {
    move = surveyed_move(snug_home())
    legs = Part { name: "legs", size: box(200, 200, 150), saves: Savings { height: 150 } }
    arms = Part { name: "arms", size: box(300, 900, 600), saves: Savings { width: 300 } }
    var listed = Listing { ..piece("sofa", samples.sofa, "snug"), parts: [legs, arms] }
    expect add_item(move, listed).status() == 201
    listed.parts[1].size.width = 150
    expect refused_field(office().put("{move}/items/1", json.encode(listed)))
      == "parts[1].saves.width"
    expect office().get("{move}/items/1").int_at("parts.1.size.width") == 300
  })
}

test "an item that was saved with too large a saving is planned as listed, until it's replaced" {
  with_server(() => {
    (move, listed) = (surveyed_move(snug_home()), json.encode(cupboard(15)))
    with Db = test_db.of_scene() {
      db.transaction(tx => tx.execute("""
        insert into item (
          move_id, name, width, depth, height, keep_upright, parts,
          from_room, from_width_runs, to_room, to_width_runs)
        values (
          1, 'cupboard', 1900, 600, 2100, true,
          '[\{"name":"legs","size":\{"width":200,"depth":200,"height":15},"saves":\{"width":0,"depth":0,"height":150}}]',
          'snug', 'east_west', 'snug', 'east_west')
        """))
    }

    expect office().get("{move}/items/1").body == `{"id":1,` + listed[1..]
    expect both_ways(office().get("{move}/items/1/routes")) == "dismantle"
    expect office().get("{move}/report").text_at("items.0.way_out.verdict") == "dismantle"
    expect refused_field(office().put("{move}/items/1", listed)) == "parts[0].saves.height"
    expect office().put("{move}/items/1", json.encode(cupboard(150))).status() == 204
  })
}

// Each of a part's width, depth and height is drawn with how much more than that it saves.
type SmallLength = Int where 2 <= it <= 50
type Excess = Int where -2 <= it <= 1
type DrawnParts = List<[(SmallLength, Excess); 3]> where it.size <= 4

test "an item is saved just if no part saves more than its size, or else the first is named" (
  drawn: DrawnParts,
) {
  set_time_limit(120s)
  var parts = List<Part>(), mistakes = List<Text>()
  for index, sides in drawn {
    saves = sides.map(((length, excess)) => length + excess)
    parts.push(Part {
      name: "part {index}",
      size: box(sides[0].0, sides[1].0, sides[2].0),
      saves: Savings { width: saves[0], depth: saves[1], height: saves[2] },
    })

    for at, side in ["width", "depth", "height"] {
      if sides[at].1 > 0 { mistakes.push("parts[{index}].saves.{side}") }
    }
  }

  with_server(() => {
    (move, body) = (surveyed_move(snug_home()), json.encode(Listing { ..sideboard(1_000), parts }))
    _ = add_item(move, sideboard(900))
    before = office().get("{move}/items").body
    replies = add_and_replace(move, body)
    if mistakes.first() is some(field) {
      for reply in replies { expect refused_field(reply) == field }
      expect office().get("{move}/items").body == before
    } else {
      expect replies[0].status() == 201 and replies[1].status() == 204
    }
  })
}

test "any other mistake in an item is reported before too large a saving" {
  with_server(() => {
    move = surveyed_move(snug_home())
    _ = add_item(move, cupboard(150))
    twin = `{"name":"legs","size":{"width":1,"depth":1,"height":1},"saves":{}}`
    mistakes = [
      (`"from":{"room":"snug"`, `"from":{"room":"attic"`, `"field":"from.room"`),
      (`"to":{"room":"snug"`, `"to":{"room":"attic"`, `"field":"to.room"`),
      (`"depth":200`, `"depth":601`, `"field":"parts[0].size"`),
      (`"depth":0,"height":150`, `"depth":600,"height":150`, `"field":"parts"`),
      (`"squash":{"width":0`, `"squash":{"width":1900`, `"field":"squash"`),
      ("}}]", "}}," + twin + "]", `"field":"parts[1].name"`),
      ("cupboard", `\u0000`, `{"error":"a value is invalid"}`),
      ("legs", `\u0000`, `{"error":"a value is invalid"}`),
    ]
    for (right, wrong, said) in mistakes {
      body = json.encode(cupboard(15)).replace(right, wrong)
      for reply in add_and_replace(move, body) {
        expect reply.status() == 400 and reply.body.contains(said)
      }
    }

    expect office().put("{move}/items/2", json.encode(cupboard(15))).status() == 404
  })
}
