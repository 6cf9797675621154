// Keeping a move's list of furniture, and the rooms that it stands in.
import error
import json
import tasks
import server/db { Db }
import server/scenarios { Reply }
import server/test_db
import ../listing { Listing }
import ../main { with_server }
import ./helpers/houses { bungalow, cottage, studio }
import ./helpers/pieces { bound_for, box, piece, sofa, stool, unplaced }
import ./helpers/replies { one_line, refused_field }
import ./helpers/requests { add_and_replace, add_item, save_survey, surveyed_move }
import ./helpers/staff { hire, office }

with main

// These pin how an item is written, in full and with all that may be left out. Other scenes leave
// that to `json.encode`.
const sofa_json: Str = """
  \{"name":"sofa","size":\{"width":1900,"depth":900,"height":750},
  "squash":\{"width":0,"depth":0,"height":0},"keep_upright":false,
  "parts":[\{"name":"legs","size":\{"width":200,"depth":200,"height":100},"saves":\{"width":0,"depth":0,"height":100}}],
  "from":\{"room":"lounge","width_runs":"north_south"},"to":\{"room":"parlor","width_runs":"east_west"}}
  """

const chest_json: Str = """
  \{"name":"chest","size":\{"width":900,"depth":500,"height":700},
  "from":\{"room":"lounge","width_runs":"east_west"}}
  """

test "a surveyor lists, corrects and removes items, and a crew only reads them" {
  with_server(() => {
    move = surveyed_move(bungalow(), cottage())
    (ann, bo) = (hire("ann", "surveyor"), hire("bo", "crew"))
    expect ann.post("{move}/items", chest_json).int_at("id") == 1
    expect bo.get("{move}/items/1").body == one_line("""
      \{"id":1,"name":"chest","size":\{"width":900,"depth":500,"height":700},
      "squash":\{"width":0,"depth":0,"height":0},"keep_upright":false,"parts":[],
      "from":\{"room":"lounge","width_runs":"east_west"}}
      """)

    expect ann.put("{move}/items/1", sofa_json).status() == 204
    expect bo.post("{move}/items", sofa_json).status() == 403
    expect bo.put("{move}/items/1", sofa_json).status() == 403
      and bo.delete("{move}/items/1").status() == 403
    expect bo.get("{move}/items/1").body == `{"id":1,` + one_line(sofa_json)[1..]
    expect bo.get("{move}/items").text_at("items.0.name") == "sofa"
    expect ann.delete("{move}/items/1").status() == 204
    expect bo.get("{move}/items").int_at("items.size") == 0
  })
}

test "an item is reached only through its own move, and is deleted with it" {
  with_server(() => {
    (move, other) = (surveyed_move(bungalow(), cottage()), surveyed_move(bungalow(), cottage()))
    _ = add_item(move, sofa())
    expect office().get("{other}/items/1").status() == 404
    expect office().put("{other}/items/1", sofa_json).status() == 404
    expect office().delete("{other}/items/1").status() == 404
    expect office().get("{other}/items").int_at("items.size") == 0
    expect office().delete(move).status() == 204
    expect office().get("{move}/items").status() == 404 and add_item(move, sofa()).status() == 404
    expect test_db.rows("select id from item").is_empty()
    expect test_db.rows("select name from room where move_id = 1").is_empty()
  })
}

test "an item with a mistake is refused" {
  with_server(() => {
    move = surveyed_move(bungalow(), cottage())
    _ = add_item(move, sofa())
    twin = `{"name":"legs","size":{"width":1,"depth":1,"height":1},"saves":{}},`
    mistakes = [
      (`"lounge"`, `"parlor"`, "from.room"),
      (`"parlor"`, `"lounge"`, "to.room"),
      (`"depth":200`, `"depth":901`, "parts[0].size"),
      (`"depth":0,"height":100`, `"depth":900,"height":100`, "parts"),
      (`"depth":0,"height":100`, `"depth":-1,"height":100`, "parts[0].saves.depth"),
      (`"parts":[`, `"parts":[` + twin, "parts[1].name"),
      (`"parts":[`, `"parts":[` + twin.repeat(10), "parts"),
    ]
    for (right, wrong, field) in mistakes {
      for reply in add_and_replace(move, sofa_json.replace(right, wrong)) {
        expect refused_field(reply) == field
      }
    }
  })
}

test "a retry doesn't list an item twice, even if a reply is lost" {
  with_server(() => {
    move = surveyed_move(bungalow(), cottage())
    client = office().with_header("idempotency-key", "k")
    _ = simulate(only: [:lost_reply], () => client.post("{move}/items", sofa_json))
    expect client.post("{move}/items", sofa_json).status() == 201
    expect office().get("{move}/items").int_at("items.size") == 1
  })
}

fn ids_in(reply: Reply) -> List<Int> {
  List.filled_by(reply.int_at("items.size"), index => reply.int_at("items.{index}.id"))
}

test "the list comes 100 items at a time, oldest first, and the report has them all" {
  with_server(() => {
    move = surveyed_move(studio())
    ids = List.filled_by(101, _ => add_item(move, stool()).int_at("id"))
    first = office().get("{move}/items")
    expect ids_in(first) == ids[..100]
    last = office().get("{move}/items?after={first.text_at("next").percent_encode()}")
    expect ids_in(last) == ids[100..] and not last.contains(`"next"`)
    expect ids_in(office().get("{move}/report")) == ids
  })
}

// ## The rooms that items need

test "a new survey can't leave out a room that an item needs" {
  with_server(() => {
    move = surveyed_move(bungalow(), cottage())
    _ = add_item(move, unplaced(piece("chest", box(900, 500, 700))))
    expect save_survey("{move}/homes/old", cottage()).text_at("code") == "room_in_use"
    expect save_survey("{move}/homes/old", bungalow()).status() == 204
    expect save_survey("{move}/homes/new", bungalow()).status() == 204

    // The item and the survey race, and whichever is second is refused.
    (ann, listed) = (hire("ann", "surveyor"), json.encode(bound_for(sofa(), "lounge")))
    statuses = tasks.map_index(2, i => {
      if i == 0 { return ann.post("{move}/items", listed).status() }
      save_survey("{move}/homes/new", cottage()).status()
    })

    expect statuses == [201, 409] or statuses == [400, 204]
  })
}

test "however an item races a survey that drops its room, just one of them is saved" {
  set_time_limit(120s)
  with_server(() => {
    (move, ann) = (surveyed_move(bungalow(), cottage()), hire("ann", "surveyor"))
    statuses = simulate(only: [], () => tasks.map_index(2, i => {
      if i == 0 { return ann.post("{move}/items", sofa_json).status() }
      save_survey("{move}/homes/new", bungalow()).status()
    }))

    expect statuses == [201, 409] or statuses == [400, 204]
    expect office().get("{move}/report").int_at("items.size")
      == if statuses[0] == 201 { 1 } else { 0 }
  })
}

// The planner panics on an item whose room is missing, so it counts on these keys.
test "the database itself keeps the rooms that an item needs" {
  with_server(() => {
    _ = add_item(surveyed_move(bungalow(), cottage()), sofa())
    with Db = test_db.of_scene() {
      db.transaction(tx => tx.execute("delete from room where name = 'corridor'"))
      for name in ["lounge", "parlor"] {
        expect db.transaction(
          tx => tx.execute("delete from room where name = {name}")
        ) fails error.Error { .. }
      }
    }

    expect test_db.rows("select name from room").size == 2
  })
}
