// The answers are proved for the measurements that a request reads. These tests cover the rest:
// that it reads just what was last accepted for that move. The first compares the service with a
// plain record of what was sent.
import json
import tasks
import ../directions
import ../furniture { Savings }
import ../geometry { Clearance, Direction }
import ../homes { Which }
import ../items { Item }
import ../listing { Listing, Spot }
import ../main { with_server }
import ../report
import ../samples
import ../survey { Survey }
import ./helpers/houses { bungalow, cottage, no_turning_in, with_width }
import ./helpers/pieces { box, piece, sofa }
import ./helpers/requests { add_item, move_body, save_survey, surveyed_move }
import ./helpers/staff { hire, office }

with main

type Customer = okafor | lindqvist
type House = bungalow | widened_bungalow | marked_bungalow | cottage

data Thing {
  is_tall: Bool,
  is_soft: Bool,
  keep_upright: Bool,
  has_legs: Bool,
  is_in_corridor: Bool,
  from_runs: Direction,
  to_runs: Direction?,
}

type Change =
  | set_clearance(is_strict: Bool)
  | survey(Which, House)
  | add(Thing)
  | replace_oldest(Thing)
  | delete_oldest

type Changes = List<(Customer, Change)> where it.size <= 10

data Record { clearance: Clearance, old_home: Survey, new_home: Survey, items: List<Item> }

fn House.survey(self) -> Survey {
  match self {
    :bungalow => bungalow()
    :widened_bungalow => with_width(bungalow(corridor: "parlor"), "front door", 1_200)
    :marked_bungalow => no_turning_in(bungalow(), "corridor")
    :cottage => cottage()
  }
}

fn Thing.listing(self) -> Listing {
  (name, size) = if @is_tall { ("fridge", box(600, 650, 1_950)) } else { ("sofa", samples.sofa) }
  Listing {
    ..piece(name, size, if @is_in_corridor { "corridor" } else { "lounge" }, @from_runs),
    squash: if @is_soft { Savings { width: 10, depth: 30, height: 70 } } else { Savings {} },
    keep_upright: @keep_upright,
    parts: if @has_legs { [samples.legs()] } else { [] },
    to: @to_runs.map(width_runs => Spot { room: "parlor", width_runs }),
  }
}

fn Record.has_rooms_for(self, listed: Listing) -> Bool {
  @old_home.rooms.any(room => room.name == listed.from.room)
    and (listed.to is none or @new_home.rooms.any(room => room.name == listed.to?.room))
}

// Sends the change, and keeps it only if the server should have accepted it.
fn Record.send(edit self, move: Str, change: Change) {
  var next = self
  (reply, accepted, refused) = match change {
    :set_clearance(is_strict) => {
      next.clearance = if is_strict { 21 } else { 20 }
      (office().put(move, move_body(clearance: next.clearance)), 200, 0)
    }
    :survey(which, house) => {
      if which is :old { next.old_home = house.survey() } else { next.new_home = house.survey() }
      (save_survey("{move}/homes/{which.name}", house.survey()), 204, 409)
    }
    :add(thing) => {
      added = add_item(move, thing.listing())
      id = if added.status() == 201 { added.int_at("id") } else { 0 }
      next.items.push(Item { id, listing: thing.listing() })
      (added, 201, 400)
    }
    :replace_oldest(thing) => {
      edit oldest = next.items.get(0) else return
      oldest.listing = thing.listing()
      (office().put("{move}/items/{oldest.id}", json.encode(oldest.listing)), 204, 400)
    }
    :delete_oldest => {
      if next.items.is_empty() { return }
      (office().delete("{move}/items/{next.items.remove(0).id}"), 204, 0)
    }
  }

  is_sound = next.items.all(item => next.has_rooms_for(item.listing))
  expect reply.status() == if is_sound { accepted } else { refused }
  if is_sound { self = next }
}

fn Record.compare_with(self, move: Str) {
  expect office().get("{move}/homes/old").body == json.encode(@old_home)
  expect office().get("{move}/homes/new").body == json.encode(@new_home)
  (old_home, new_home) = (@old_home.to_home(), @new_home.to_home())
  expect office().get("{move}/report").body
    == json.encode(report.make(old_home, new_home, @items, @clearance))
  for item in @items {
    path = "{move}/items/{item.id}"
    expect office().get(path).body == "\{\"id\":{item.id}," + json.encode(item.listing)[1..]
    routes = office().get("{path}/routes")
    expect routes.json_at("squash") == json.encode(item.listing.squash)
    expect routes.json_at("way_out")
      == json.encode(directions.for_leg(old_home, item.listing, @clearance, :way_out))
    expect routes.json_at("way_in")
      == json.encode(directions.for_leg(new_home, item.listing, @clearance, :way_in))
  }
}

test "after any changes, two moves each answer from their own latest measurements" (
  changes: Changes,
) {
  set_time_limit(120s)
  with_server(() => {
    paths = [surveyed_move(bungalow(), cottage()), surveyed_move(bungalow(), cottage())]
    var records =
      List.filled(2, Record { clearance: 20, old_home: bungalow(), new_home: cottage(), items: [] })

    for (customer, change) in changes {
      records[Int(customer)].send(paths[Int(customer)], change)
      for index, record in records { record.compare_with(paths[index]) }
    }
  })
}

test "a crew that reads during a new survey gets the old answer or the new, and never a mix" {
  set_time_limit(120s)
  with_server(() => {
    move = surveyed_move(bungalow(), cottage())
    (ann, bo) = (hire("ann", "surveyor"), hire("bo", "crew"))
    _ = ann.post("{move}/items", json.encode(sofa()))
    paths = ["/homes/old", "/items/1/routes", "/report"]
    before = paths.map(path => bo.get("{move}{path}").body)

    // Its rooms don't go with the last survey's openings, nor its openings with those rooms.
    narrowed = json.encode(with_width(bungalow(corridor: "passage"), "front door", 600))
    replies = simulate(only: [], () => tasks.map_index(paths.size + 1, i => {
      if i < paths.size {
        bo.get("{move}{paths[i]}")
      } else {
        ann.put("{move}/homes/old", narrowed)
      }
    }))

    expect replies[paths.size].status() == 204
    for i, path in paths {
      after = bo.get("{move}{path}").body
      expect after != before[i]
      expect replies[i].body == before[i] or replies[i].body == after
    }
  })
}
