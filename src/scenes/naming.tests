// What a name may be, and that it comes back as it was sent.
import json
import ../furniture { Part }
import ../listing { Listing, Spot }
import ../main { with_server }
import ../names { Name }
import ../samples
import ./helpers/houses { bungalow, cottage, vary_opening }
import ./helpers/pieces { sofa }
import ./helpers/requests { add_item, move_body, save_survey, surveyed_move }
import ./helpers/staff { office }

with main

test "a name has 1 to 100 characters and is matched exactly, and a clearance may be 0 to 1,000" {
  with_server(() => {
    move = surveyed_move(bungalow(), cottage())
    for (name, status) in [("", 400), ("é", 201), ("é".repeat(100), 201), ("é".repeat(101), 400)] {
      body = json.encode(sofa()).replace("sofa", name)
      expect office().post("{move}/items", body).status() == status
    }

    for near_miss in ["Lounge", "lounge "] {
      from = Spot { room: near_miss, width_runs: :north_south }
      expect add_item(move, Listing { ..sofa(), from }).status() == 400
    }

    for clearance in [0, 1_000] {
      _ = office().put(move, move_body(clearance: clearance))
      expect office().get("{move}/report").int_at("clearance") == clearance
    }
  })
}

// Postgres can't store a NUL, so a name that has one is refused. Any other comes back as it was
// sent.
fn check_name(name: Name) {
  with_server(() => {
    move = surveyed_move(bungalow(), cottage())
    house = vary_opening(cottage(), "porch", porch => porch.name = name)
    statuses = [
      save_survey("{move}/homes/new", house).status(),
      add_item(move, Listing { ..sofa(), parts: [Part { ..samples.legs(), name }] }).status(),
    ]
    (saved, answers) = (office().get("{move}/homes/new"), office().get("{move}/report"))
    if name.contains("\x00") {
      expect statuses == [400, 400]
      expect saved.body == json.encode(cottage()) and answers.int_at("items.size") == 0
    } else {
      expect statuses == [204, 201]
      expect saved.text_at("openings.0.name") == name
      expect answers.text_at("items.0.way_in.remove.0") == name
    }
  })
}

test "a name is never changed by being saved" (name: Name) { check_name(name) }

test "a name may look like SQL or JSON, but can't have a NUL" {
  check_name(each("\x00", "NULL", `a"b\,{}'`, " "))
}
