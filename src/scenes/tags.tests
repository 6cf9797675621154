// ETags, and writes that are sent from a stale copy.
import json
import tasks
import server/scenarios { Reply, TestClient, kill, start }
import ../furniture { Savings }
import ../listing { Listing }
import ../main { with_server }
import ../names { Name }
import ../samples
import ../survey { Survey }
import ./helpers/houses {
  no_turning_in, room, studio, vary_opening, vary_room, with_room, with_width,
}
import ./helpers/pieces { armchair, box, piece, stool, unplaced, upright }
import ./helpers/replies { refused_field }
import ./helpers/requests { add_item, move_body, open_move, save_survey, surveyed_move }
import ./helpers/staff { office }

with main

fn tag_of(path: Str) -> Text { office().get(path).header("etag") }
fn if_match(tag: Str) -> TestClient { office().with_header("if-match", tag) }

fn with_den(house: Survey, name: Name = "den") -> Text {
  json.encode(with_room(house, room(name, 2_000, 2_000, 2_400)))
}

test "a survey that's saved from a stale copy doesn't undo a correction" {
  with_server(() => {
    (move, corrected) = (surveyed_move(studio()), with_width(studio(), "front door", 700))
    path = "{move}/homes/old"
    stale = if_match(tag_of(path))
    retrying = stale.with_header("idempotency-key", "k")
    for _ in 0..2 {
      expect retrying.put(path, json.encode(corrected)).status() == 204
    }

    refusal = stale.put(path, with_den(studio()))
    expect refusal.status() == 412 and refusal.text_at("code") == "changed_since_read"
    saved = office().get(path)
    expect saved.int_at("openings.0.width") == 700 and saved.int_at("rooms.size") == 1

    tag = saved.header("etag")
    expect office().put("{move}/homes/new", with_den(studio())).status() == 204
    expect add_item(move, armchair()).status() == 201
    expect tag_of(path) == tag

    client = if_match(tag)
    statuses = tasks.map_index(8, i => client.put(path, with_den(corrected, "den {i}")).status())
    expect statuses.sorted() == [204, 412, 412, 412, 412, 412, 412, 412]
    expect save_survey(path, studio()).status() == 204
  })
}

test "a home that has no survey matches no tag" {
  with_server(() => {
    move = open_move()
    _ = save_survey("{move}/homes/old", studio())
    for tag in [tag_of("{move}/homes/old"), "*"] {
      expect if_match(tag).put("{move}/homes/new", json.encode(studio())).status() == 412
    }

    expect office().get("{move}/homes/new").status() == 404
  })
}

test "an item or a move that has changed isn't replaced or deleted by its old tag" {
  (firm, soft) = (json.encode(armchair()), json.encode(armchair(Savings { height: 40 })))
  (path, first, second, accepted) = each([
    ("/moves/1/items/1", firm, soft, 204),
    ("/moves/1", move_body(), move_body(clearance: 30), 200),
  ])

  with_server(() => {
    _ = add_item(surveyed_move(studio()), armchair())
    stale = if_match(tag_of(path))
    for _ in 0..2 {
      expect stale.with_header("idempotency-key", "put").put(path, second).status() == accepted
    }

    saved = office().get(path)
    expect stale.put(path, first).status() == 412 and stale.delete(path).status() == 412
    expect office().get(path).body == saved.body

    fresh = if_match(saved.header("etag"))
    for _ in 0..2 {
      expect fresh.with_header("idempotency-key", "delete").delete(path).status() == 204
    }

    expect office().get(path).status() == 404
    expect fresh.put(path, first).status() == 404 and fresh.delete(path).status() == 404
  })
}

test "a stale tag is reported after a field that can't be read, and before any other mistake" {
  with_server(() => {
    move = surveyed_move(studio())
    (survey_path, item_path) = ("{move}/homes/old", "{move}/items/1")
    _ = add_item(move, stool())
    stale = [if_match(tag_of(survey_path)), if_match(tag_of(item_path))]
    _ = save_survey(survey_path, with_width(studio(), "front door", 700))
    _ = office().put(item_path, json.encode(armchair()))
    right = [if_match(tag_of(survey_path)), if_match(tag_of(item_path))]

    no_width = json.encode(studio()).replace("740", "0")
    for client in [stale[0], right[0]] {
      expect refused_field(client.put(survey_path, no_width)) == "openings[0].width"
    }

    from_attic = json.encode(vary_opening(studio(), "front door", door => door.from = "attic"))
    expect stale[0].put(survey_path, from_attic).status() == 412
    expect refused_field(right[0].put(survey_path, from_attic)) == "openings[0].from"

    in_attic = json.encode(piece("stool", box(300, 300, 300), "attic"))
    expect stale[1].put(item_path, in_attic).status() == 412
    expect refused_field(right[1].put(item_path, in_attic)) == "from.room"
  })
}

test "an item or a move that was read is saved once its id is out, and keeps its tag" {
  (path, accepted) = each([("/moves/1/items/1", 204), ("/moves/1", 200)])
  with_server(() => {
    _ = add_item(surveyed_move(studio()), stool())
    saved = office().get(path)
    client = if_match(saved.header("etag"))
    expect refused_field(client.put(path, saved.body)) == "id"
    expect client.put(path, saved.body.replace(`"id":1,`, "")).status() == accepted
    expect tag_of(path) == saved.header("etag")
  })
}

test "a move is deleted by its tag, though its surveys and items have changed since" {
  with_server(() => {
    move = surveyed_move(studio())
    client = if_match(tag_of(move))
    expect save_survey("{move}/homes/old", with_width(studio(), "front door", 700)).status() == 204
    expect add_item(move, stool()).status() == 201
    expect client.delete(move).status() == 204
    for path in ["", "/homes/old", "/items", "/items/1"] {
      expect office().get("{move}{path}").status() == 404
    }
  })
}

// ## Everything that has a tag

type Subject = move | old_home | new_home | first_item | second_item

fn Subject.path(self) -> Str {
  match self {
    :move => "/moves/1"
    :old_home => "/moves/1/homes/old"
    :new_home => "/moves/1/homes/new"
    :first_item => "/moves/1/items/1"
    :second_item => "/moves/1/items/2"
  }
}

type Version = Int where 0 <= it <= 6

// Version 0 is what `set_up_subjects` saves, and each of the others changes one thing in it.
fn Subject.body(self, version: Version) -> Text {
  match self {
    :move => match version {
      0 => move_body()
      1 => move_body(name: "Lindqvist")
      else => move_body(clearance: version)
    }
    :old_home | :new_home => json.encode(match version {
      0 => studio()
      1 => with_width(studio(), "front door", 700)
      2 => vary_room(studio(), "lounge", lounge => lounge.height -= 1)
      3 => vary_opening(studio(), "front door", door => door.kind = :window)
      4 => vary_opening(studio(), "front door", door => door.name = "back door")
      5 => no_turning_in(studio(), "lounge")
      else => return with_den(studio())
    })
    :first_item | :second_item => json.encode(match version {
      0 => armchair()
      1 => armchair(Savings { height: 40 })
      2 => Listing { ..armchair(), name: "chest" }
      3 => upright(armchair())
      4 => Listing { ..armchair(), parts: [samples.legs()] }
      5 => Listing { ..armchair(), size: samples.sofa }
      else => unplaced(armchair())
    })
  }
}

fn set_up_subjects() {
  move = surveyed_move(studio())
  for _ in 0..2 {
    _ = office().post("{move}/items", Subject.first_item.body(0))
  }
}

fn read_subjects() -> List<Reply> { Subject.all.map(subject => office().get(subject.path())) }

type Visit = read | save(Version) | save_if_unchanged(Version) | delete_if_unchanged
type Visits = List<(Subject, Visit)> where it.size <= 12

test "a write with a tag is saved just if its sender has read what it replaces" (visits: Visits) {
  set_time_limit(120s)
  with_server(() => {
    set_up_subjects()
    var copies = read_subjects()
    for (subject, visit) in visits {
      (path, at, before) = (subject.path(), Int(subject), read_subjects())
      if before[at].status() == 404 { continue }
      sender = if_match(copies[at].header("etag"))
      reply = match visit {
        :read => {
          copies[at] = before[at]
          continue
        }
        :save(version) => office().put(path, subject.body(version))
        :save_if_unchanged(version) => sender.put(path, subject.body(version))
        :delete_if_unchanged => {
          if subject is :old_home | :new_home { continue }
          sender.delete(path)
        }
      }

      is_refused = visit is not :save(_) and copies[at].body != before[at].body
      expect if is_refused { reply.status() == 412 } else { reply.status() < 300 }

      // Each tag changes just when its own body does.
      for index, after in read_subjects() {
        is_same = after.body == before[index].body
        expect is_same or not is_refused
        if after.status() == 200 {
          expect is_same == (after.header("etag") == before[index].header("etag"))
        }
      }
    }
  })
}

test "however writes with the same tag race, just one is saved" {
  set_time_limit(120s)
  (subject, last_method) = each([
    (Subject.old_home, "PUT"),
    (Subject.first_item, "PUT"),
    (Subject.first_item, "DELETE"),
    (Subject.move, "PUT"),
    (Subject.move, "DELETE"),
  ])

  with_server(() => {
    set_up_subjects()
    (path, methods) = (subject.path(), ["PUT", "PUT", last_method])
    client = if_match(tag_of(path))
    statuses = simulate(only: [], () => {
      tasks.map_index(3, i => client.call(methods[i], path, subject.body(i + 1)).status())
    })

    winner = statuses.find_where(status => status < 300) else panic("one of them is first")
    saved = office().get(path)
    if methods[winner] == "DELETE" {
      expect statuses.count(status => status == 404) == 2 and saved.status() == 404
    } else {
      expect statuses.count(status => status == 412) == 2
      _ = office().put(path, subject.body(winner + 1))
      expect office().get(path).body == saved.body
    }
  })
}

test "a tag outlasts a restart, and only If-Match makes a write depend on it" {
  with_server(() => {
    set_up_subjects()
    tags = read_subjects().map(reply => reply.header("etag"))
    kill()
    start([])
    for index, subject in Subject.all {
      (path, tag, body) = (subject.path(), tags[index], subject.body(0))
      for wrong in ["W/" + tag, tag.replace(`"`, ""), `"other"`] {
        expect if_match(wrong).put(path, body).status() == 412
      }

      for right in [copy tag, `"other", ` + tag, "*"] {
        expect if_match(right).put(path, body).status() < 300
      }

      for (name, value) in [("if-none-match", "*"), ("if-unmodified-since", "never")] {
        expect office().with_header(name, value).put(path, body).status() < 300
      }

      expect office().with_header("if-none-match", tag).get(path).status() == 200
    }
  })
}
