// These tests run the real server beside an empty database, on a simulated network and clock.
import json
import keys { FakeKeys }
import tasks
import server/access_test
import server/db { Schema }
import server/request_search
import server/scenarios { Reply, TestClient, anonymous, as_user, kill, start, wait }
import server/test_db
import ./directions
import ./furniture { Name, Part, Savings }
import ./geometry { Clearance, Dimensions, Direction, Millimeters }
import ./homes { Which }
import ./items { Item }
import ./listing { Listing, PartList, Spot }
import ./report
import ./samples
import ./scenes/helpers/staff { hire, office, with_token }
import ./survey { Survey }

with main

const new_move: Str = `{"name":"Okafor","clearance":20}`

// ## Surveys

// The lounge's door is in the side of a narrow corridor, and the front door is at its end.
const flat: Str = """
  \{"rooms":[
  \{"name":"lounge","east_west":4000,"north_south":4100,"height":2400,"no_turning":false},
  \{"name":"corridor","east_west":1000,"north_south":5000,"height":2300,"no_turning":false}],
  "openings":[
  \{"name":"lounge door","kind":"door","from":"lounge","to":"corridor","travel":"east_west","width":800,"height":2000},
  \{"name":"front door","kind":"door","from":"corridor","to":"truck","travel":"north_south","width":920,"height":1900},
  \{"name":"bay","kind":"window","from":"lounge","to":"truck","travel":"east_west","width":1500,"height":1200}]}
  """

const cottage: Str = """
  \{"rooms":[\{"name":"parlor","east_west":3000,"north_south":3000,"height":2300,"no_turning":false}],
  "openings":[
  \{"name":"porch","kind":"hall","from":"truck","to":"parlor","travel":"north_south","width":700,"height":1900}]}
  """

fn one_line(body: Str) -> Text { body.replace("\n", "") }

// ## Items

const sofa: Str = """
  \{"name":"sofa","size":\{"width":1900,"depth":900,"height":750},
  "squash":\{"width":0,"depth":0,"height":0},"keep_upright":false,
  "parts":[\{"name":"legs","size":\{"width":200,"depth":200,"height":100},"saves":\{"width":0,"depth":0,"height":100}}],
  "from":\{"room":"lounge","width_runs":"north_south"},"to":\{"room":"parlor","width_runs":"east_west"}}
  """

// A box with no parts, which has no place in the new home yet.
fn plain_item(name: Str, width: Int, depth: Int, height: Int) -> Text {
  json.object()
    .put("name", name)
    .object("size", json.object().put("width", width).put("depth", depth).put("height", height))
    .object("from", json.object().put("room", "lounge").put("width_runs", "east_west"))
    .finish()
}

// Returns the path of a move from the flat to the cottage.
fn surveyed_move() -> Text {
  path = "/moves/{office().post("/moves", new_move).int_at("id")}"
  expect office().put("{path}/homes/old", flat).status() == 204
  expect office().put("{path}/homes/new", cottage).status() == 204
  path
}

fn sayings(reply: Reply, load: Str) -> List<Text> {
  List.filled_by(
    reply.int_at("{load}.steps.size"),
    index => reply.text_at("{load}.steps.{index}.say"),
  )
}

fn actions(reply: Reply, load: Str) -> List<Text> {
  List.filled_by(
    reply.int_at("{load}.steps.size"),
    index => reply.text_at("{load}.steps.{index}.action"),
  )
}

test "strangers read nothing, and what's saved outlasts a restart" {
  with_server(() => {
    move = surveyed_move()
    _ = office().post("{move}/items", sofa)
    paths = ["", "/homes/old", "/items", "/items/1", "/items/1/routes", "/report"]
    before = paths.map(path => office().get("{move}{path}").body)
    kill()
    start([])
    for index, path in paths {
      expect with_token("eve", "a token that was never issued").get("{move}{path}").status() == 401
      reply = office().get("{move}{path}")
      expect reply.status() == 200 and reply.body == before[index]
    }
  })
}

const snug_home: Str = """
  \{"rooms":[
  \{"name":"snug","east_west":2000,"north_south":3000,"height":2400},
  \{"name":"lounge","east_west":4000,"north_south":4000,"height":2400}],
  "openings":[
  \{"name":"snug door","kind":"door","from":"snug","to":"truck","travel":"east_west","width":800,"height":2000},
  \{"name":"lounge door","kind":"door","from":"lounge","to":"snug","travel":"east_west","width":800,"height":2000}]}
  """

// Returns the path of a move whose two homes have the same survey.
fn move_within(house: Str) -> Text {
  path = "/moves/{office().post("/moves", new_move).int_at("id")}"
  for which in Which.all {
    expect office().put("{path}/homes/{which.name}", house).status() == 204
  }

  path
}

fn box(width: Millimeters, depth: Millimeters, height: Millimeters) -> Dimensions {
  Dimensions { width, depth, height }
}

fn in_snug(name: Name, size: Dimensions, take parts: PartList = []) -> Listing {
  spot = Spot { room: "snug", width_runs: :east_west }
  Listing { name, size, parts, from: spot, to: spot }
}

fn sideboard(width: Millimeters) -> Listing { in_snug("sideboard", box(width, 450, 800)) }

// Adds the item, and returns its routes.
fn routes_for(move: Str, item: Listing) -> Reply {
  id = office().post("{move}/items", json.encode(item)).int_at("id")
  office().get("{move}/items/{id}/routes")
}

fn both_ways(routes: Reply) -> Text {
  expect routes.text_at("way_in.verdict") == routes.text_at("way_out.verdict")
  expect routes.json_at("way_in.remove") == routes.json_at("way_out.remove")
  routes.text_at("way_out.verdict")
}

fn spare_at(routes: Reply, step: Str) -> (Int, Int) {
  (routes.int_at("{step}.spare_width"), routes.int_at("{step}.spare_height"))
}

const narrow_hall: Str = """
  \{"rooms":[
  \{"name":"lounge","east_west":4000,"north_south":4000,"height":2400},
  \{"name":"hall","east_west":1000,"north_south":5000,"height":2400}],
  "openings":[
  \{"name":"front door","kind":"door","from":"hall","to":"truck","travel":"north_south","width":900,"height":2000},
  \{"name":"lounge door","kind":"door","from":"lounge","to":"hall","travel":"east_west","width":800,"height":2000}]}
  """

fn standing_in(room: Name, width_runs: Direction, size: Dimensions) -> Listing {
  spot = Spot { room, width_runs }
  Listing { name: "piece", size, from: spot, to: spot }
}

fn chest(width: Millimeters) -> Listing {
  Listing { ..standing_in("lounge", :east_west, box(width, 450, 800)), keep_upright: true }
}

// Plans a move of just this item, and returns its routes. Both ways have to get this verdict and
// these pivots, in the routes and in the report, and be counted under `pivot` if there are any.
fn planned(house: Str, item: Listing, verdict: Str, pivot_at: [Str]) -> Reply {
  move = move_within(house)
  (routes, summary) = (routes_for(move, item), office().get("{move}/report"))
  expect both_ways(routes) == verdict
  for (leg, totals) in [("way_out", "old_home"), ("way_in", "new_home")] {
    expect routes.json_at("{leg}.pivot_at") == json.encode(pivot_at)
    expect summary.json_at("items.0.{leg}.pivot_at") == json.encode(pivot_at)
    expect summary.text_at("items.0.{leg}.verdict") == verdict
    expect summary.int_at("{totals}.{if verdict == "stuck" { "no_way" } else { verdict }}") == 1
    expect summary.int_at("{totals}.pivot") == if pivot_at.is_empty() { 0 } else { 1 }
  }

  routes
}

const tight_door: Str = """
  \{"rooms":[\{"name":"lounge","east_west":4000,"north_south":4000,"height":2400}],
  "openings":[
  \{"name":"front door","kind":"door","from":"lounge","to":"truck","travel":"north_south","width":740,"height":1975}]}
  """

fn armchair(squash: Savings) -> Listing {
  Listing { ..standing_in("lounge", :east_west, box(850, 880, 760)), squash }
}

fn no_turning_in(room: Str, house: Str) -> Text {
  name = `"name":"` + room + `",`
  house.replace(name, name + `"no_turning":true,`)
}

// ## Against a plain record of what was sent
// The answers are proved for the measurements that a request reads. These tests cover the rest:
// that it reads just what was last accepted for that move.

type Customer = okafor | lindqvist
type House = flat | widened_flat | marked_flat | cottage

data Thing {
  is_tall: Bool,
  is_soft: Bool,
  keep_upright: Bool,
  has_legs: Bool,
  is_in_corridor: Bool,
  from_runs: Direction,
  to_runs: Direction?,
}

type Change =
  | set_clearance(is_strict: Bool)
  | survey(Which, House)
  | add(Thing)
  | replace_oldest(Thing)
  | delete_oldest

type Changes = List<(Customer, Change)> where it.size <= 10

data Record { clearance: Clearance, old_home: Survey, new_home: Survey, items: List<Item> }

fn House.survey(self) -> Survey {
  json.decode<Survey>(match self {
    :flat => copy flat
    :widened_flat => flat.replace("920", "1200").replace("corridor", "parlor")
    :marked_flat => flat.replace(`2300,"no_turning":false`, `2300,"no_turning":true`)
    :cottage => copy cottage
  })
}

fn Thing.listing(self) -> Listing {
  Listing {
    name: if @is_tall { "fridge" } else { "sofa" },
    size: if @is_tall {
      Dimensions { width: 600, depth: 650, height: 1_950 }
    } else {
      samples.sofa
    },
    squash: if @is_soft { Savings { width: 10, depth: 30, height: 70 } } else { Savings {} },
    keep_upright: @keep_upright,
    parts: if @has_legs { [samples.legs()] } else { [] },
    from: Spot {
      room: if @is_in_corridor { "corridor" } else { "lounge" },
      width_runs: @from_runs,
    },
    to: @to_runs.map(width_runs => Spot { room: "parlor", width_runs }),
  }
}

fn Record.has_rooms_for(self, listed: Listing) -> Bool {
  @old_home.rooms.any(room => room.name == listed.from.room)
    and (listed.to is none or @new_home.rooms.any(room => room.name == listed.to?.room))
}

// Sends the change, and keeps it only if the server should have accepted it.
fn Record.send(edit self, move: Str, change: Change) {
  var next = self
  (reply, accepted, refused) = match change {
    :set_clearance(is_strict) => {
      next.clearance = if is_strict { 21 } else { 20 }
      (office().put(move, new_move.replace("20", "{next.clearance}")), 200, 0)
    }
    :survey(which, house) => {
      if which is :old { next.old_home = house.survey() } else { next.new_home = house.survey() }
      (office().put("{move}/homes/{which.name}", json.encode(house.survey())), 204, 409)
    }
    :add(thing) => {
      added = office().post("{move}/items", json.encode(thing.listing()))
      id = if added.status() == 201 { added.int_at("id") } else { 0 }
      next.items.push(Item { id, listing: thing.listing() })
      (added, 201, 400)
    }
    :replace_oldest(thing) => {
      edit oldest = next.items.get(0) else return
      oldest.listing = thing.listing()
      (office().put("{move}/items/{oldest.id}", json.encode(oldest.listing)), 204, 400)
    }
    :delete_oldest => {
      if next.items.is_empty() { return }
      (office().delete("{move}/items/{next.items.remove(0).id}"), 204, 0)
    }
  }

  is_sound = next.items.all(item => next.has_rooms_for(item.listing))
  expect reply.status() == if is_sound { accepted } else { refused }
  if is_sound { self = next }
}

fn Record.compare_with(self, move: Str) {
  expect office().get("{move}/homes/old").body == json.encode(@old_home)
  expect office().get("{move}/homes/new").body == json.encode(@new_home)
  (old_home, new_home) = (@old_home.to_home(), @new_home.to_home())
  expect office().get("{move}/report").body
    == json.encode(report.make(old_home, new_home, @items, @clearance))
  for item in @items {
    path = "{move}/items/{item.id}"
    expect office().get(path).body == "\{\"id\":{item.id}," + json.encode(item.listing)[1..]
    routes = office().get("{path}/routes")
    expect routes.json_at("squash") == json.encode(item.listing.squash)
    expect routes.json_at("way_out")
      == json.encode(directions.for_leg(old_home, item.listing, @clearance, :way_out))
    expect routes.json_at("way_in")
      == json.encode(directions.for_leg(new_home, item.listing, @clearance, :way_in))
  }
}

test "after any changes, two moves each answer from their own latest measurements" (
  changes: Changes,
) {
  set_time_limit(120s)
  with_server(() => {
    paths = [surveyed_move(), surveyed_move()]
    var records = List.filled(2, Record {
      clearance: 20,
      old_home: House.flat.survey(),
      new_home: House.cottage.survey(),
      items: [],
    })

    for (customer, change) in changes {
      records[Int(customer)].send(paths[Int(customer)], change)
      for index, record in records { record.compare_with(paths[index]) }
    }
  })
}

// ## Callers at the same time

test "a crew that reads during a new survey gets the old answer or the new, and never a mix" {
  set_time_limit(120s)
  with_server(() => {
    (move, ann, bo) = (surveyed_move(), hire("ann", "surveyor"), hire("bo", "crew"))
    _ = ann.post("{move}/items", sofa)
    paths = ["/homes/old", "/items/1/routes", "/report"]
    before = paths.map(path => bo.get("{move}{path}").body)

    // Its rooms don't go with the last survey's openings, nor its openings with those rooms.
    narrowed = flat.replace("corridor", "passage").replace("920", "600")
    replies = simulate(only: [], () => tasks.map_index(paths.size + 1, i => {
      if i < paths.size {
        bo.get("{move}{paths[i]}")
      } else {
        ann.put("{move}/homes/old", narrowed)
      }
    }))

    expect replies[paths.size].status() == 204
    for i, path in paths {
      after = bo.get("{move}{path}").body
      expect after != before[i]
      expect replies[i].body == before[i] or replies[i].body == after
    }
  })
}

// ## Every route
// These find the routes by themselves, so they also cover any that are added later.

fn set_up_staff(name: Str) -> access_test.Customer {
  (surveyor, crew) = (hire("{name} surveyor", "surveyor"), hire("{name} crew", "crew"))
  (move, house) = (surveyed_move(), flat.replace(`"kind":"door"`, `"kind":"stairs"`))

  // The access test makes up its own survey for one of the homes. That's refused as unsound, and
  // reported as not tested, so a crew tries a sound one on both here.
  for which in Which.all {
    expect surveyor.put("{move}/homes/{which.name}", house).status() == 204
    expect crew.put("{move}/homes/{which.name}", house).status() == 403
  }

  listed = sofa.replace("parlor", "lounge")
  item = "{move}/items/{surveyor.post("{move}/items", listed).int_at("id")}"
  expect surveyor.put(item, listed).status() == 204
  access_test.Customer {
    people: [office(), surveyor, crew],
    never_changes: [
      ([crew], "select * from room"),
      ([crew], "select * from opening"),
      ([crew], "select * from item"),
      ([crew, surveyor], "select * from move"),
      ([crew, surveyor], "select id, name, role, token_hash::text from account"),
    ],
    refused: [(crew, "POST PUT PATCH DELETE /*"), (crew, "/accounts/*"), (surveyor, "/accounts/*")],
  }
}

test "no route lets a crew change anything, or a surveyor change a move or an account" {
  set_time_limit(5m)
  access_test.run(with_server, set_up_staff, [:shared("/*")], read_rows: test_db.rows)
}

type Seed = u8 where it < 8  // Each run takes several seconds.

test "no run of requests gets a 500" (seed: Seed) {
  set_time_limit(5m)
  request_search.run(with_server, seed, set_up_staff, requests: 300)
}
