// A home as the surveyor writes it down, with rooms that are known by name.
import error
import json { Json }
import sql { Row }
import ./furniture { Name }
import ./geometry { Direction, Extent, Gap, Millimeters }
import ./home { Home, Kind, Opening, Place, Room }

const max_rooms = 100
const max_openings = 300

// An opening gives this name for the side that leads out of the home.
pub const truck: Str = "truck"

pub data SurveyedRoom is Json, Row {
  name: Name,
  east_west: Millimeters,
  north_south: Millimeters,
  height: Millimeters,
}

pub data SurveyedOpening is Json {
  name: Name,
  kind: Kind,
  from: Name,
  to: Name,
  travel: Direction,
  width: Millimeters,
  height: Millimeters,
}

pub SurveyedOpening is Row {
  from as "from_place"
  to as "to_place"
}

pub type RoomList = List<SurveyedRoom> where 1 <= it.size <= max_rooms, "must have 1 to 100 rooms"

pub type OpeningList = List<SurveyedOpening>
  where it.size <= max_openings, "can have at most 300 openings"

pub data Survey is Json { rooms: RoomList, openings: OpeningList }

// Fails with 400 if a name is ambiguous, or an opening doesn't join two of the survey's places.
pub fn Survey.to_home(self) -> Home {
  var site = Home { rooms: [], openings: [] }
  for index, room in @rooms {
    field = "rooms[{index}].name"
    if room.name == truck {
      fail error.with_field(error.bad_request("can't be truck"), field)
    }

    if find_room(site, room.name) is not none { fail used_twice(field) }
    space = Extent { east_west: room.east_west, north_south: room.north_south, height: room.height }
    site.rooms.push(Room { name: room.name, space })
  }

  for index, opening in @openings {
    field = "openings[{index}]"
    if site.openings.any(earlier => earlier.name == opening.name) {
      fail used_twice("{field}.name")
    }

    from = find_place(site, opening.from, "{field}.from")
    to = find_place(site, opening.to, "{field}.to")
    if from == to {
      fail error.with_field(error.bad_request("must lead somewhere else"), "{field}.to")
    }

    gap = Gap { travel: opening.travel, width: opening.width, height: opening.height }
    site.openings.push(Opening { name: opening.name, kind: opening.kind, from, to, gap })
  }

  site
}

pub fn used_twice(field: Str) -> error.Error {
  error.with_field(error.bad_request("is used twice"), field)
}

pub fn find_room(site: Home, name: Str) -> Place? {
  :room(try site.rooms.find_where(room => room.name == name))
}

fn find_place(site: Home, name: Str, field: Str) -> Place {
  if name == truck { return :truck }
  error.check_field(field, find_room(site, name), "must be one of the rooms, or truck")
}
