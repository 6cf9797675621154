// Saving and reading a home's survey.
import json
import tasks
import ../main { with_server }
import ./helpers/houses { bungalow, cottage, vary_opening, vary_room }
import ./helpers/replies { one_line, refused_field }
import ./helpers/requests { open_move, save_survey, surveyed_move }
import ./helpers/staff { hire, office }

with main

// This pins how a survey is written. Other scenes leave that to `json.encode`.
const bungalow_json: Str = """
  \{"rooms":[
  \{"name":"lounge","east_west":4000,"north_south":4100,"height":2400,"no_turning":false},
  \{"name":"corridor","east_west":1000,"north_south":5000,"height":2300,"no_turning":false}],
  "openings":[
  \{"name":"lounge door","kind":"door","from":"lounge","to":"corridor","travel":"east_west","width":800,"height":2000},
  \{"name":"front door","kind":"door","from":"corridor","to":"truck","travel":"north_south","width":920,"height":1900},
  \{"name":"bay","kind":"window","from":"lounge","to":"truck","travel":"east_west","width":1500,"height":1200}]}
  """

test "a survey reads back as it was sent, and a new one replaces it" {
  with_server(() => {
    (ann, bo) = (hire("ann", "surveyor"), hire("bo", "crew"))
    expect ann.put("/moves/1/homes/old", bungalow_json).status() == 404
    _ = open_move()
    expect bo.put("/moves/1/homes/old", bungalow_json).status() == 403
    expect ann.put("/moves/1/homes/other", bungalow_json).status() == 404
    expect ann.put("/moves/1/homes/old", bungalow_json).status() == 204
    expect bo.get("/moves/1/homes/new").status() == 404
    expect office().put("/moves/1/homes/new", bungalow_json).status() == 204
    expect ann.put("/moves/1/homes/new", json.encode(cottage())).status() == 204
    expect bo.get("/moves/1/homes/old").body == one_line(bungalow_json)
    expect bo.get("/moves/1/homes/new").body == json.encode(cottage())
  })
}

test "a survey with a mistake is refused, and the last one is kept" {
  with_server(() => {
    (path, house) = ("{open_move()}/homes/old", bungalow())
    _ = save_survey(path, house)
    mistakes = [
      (vary_room(house, "corridor", room => room.name = "lounge"), "rooms[1].name"),
      (vary_room(house, "corridor", room => room.name = "truck"), "rooms[1].name"),
      (vary_opening(house, "bay", bay => bay.name = "front door"), "openings[2].name"),
      (vary_opening(house, "front door", door => door.from = "attic"), "openings[1].from"),
      (vary_opening(house, "lounge door", door => door.to = "attic"), "openings[0].to"),
      (vary_opening(house, "lounge door", door => door.to = "lounge"), "openings[0].to"),
    ]
    for (wrong, field) in mistakes { expect refused_field(save_survey(path, wrong)) == field }

    // A Survey can't hold these values, so they're made in its JSON.
    unreadable = [
      ("920", "0", "openings[1].width"),
      ("920", "920.5", "openings[1].width"),
      ("2300", "100001", "rooms[1].height"),
      ("false", "null", "rooms[0].no_turning"),
      ("false", `"yes"`, "rooms[0].no_turning"),
    ]
    for (right, wrong, field) in unreadable {
      expect refused_field(office().put(path, bungalow_json.replace(right, wrong))) == field
    }

    expect office().put(path, `{"rooms":[],"openings":[]}`).status() == 400
    expect office().get(path).body == one_line(bungalow_json)
  })
}

test "two surveys that are sent at once are never mixed" {
  with_server(() => {
    path = "{open_move()}/homes/old"
    surveyors = [hire("ann", "surveyor"), hire("cy", "surveyor")]
    surveys = [json.encode(bungalow()), json.encode(cottage())]
    expect tasks.map_index(2, i => surveyors[i].put(path, surveys[i]).status()) == [204, 204]
    expect surveys.has(office().get(path).body)
  })
}

test "a survey is saved whole or not at all, whatever fails" {
  set_time_limit(120s)
  with_server(() => {
    path = "{surveyed_move(bungalow(), cottage())}/homes/new"
    reply = simulate(() => save_survey(path, bungalow()))
    saved = office().get(path).body
    expect saved == json.encode(bungalow())
      or (saved == json.encode(cottage()) and reply.end is not :status(204))
  })
}
