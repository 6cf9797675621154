// A home as the surveyor writes it down, with rooms that are known by name.
import error
import json { Json }
import sql { Row }
import ./geometry { Direction, Extent, Gap, Millimeters }
import ./home { Home, Kind, Opening, Place, Room }
import ./names { Name }

const max_rooms = 100
const max_openings = 300

// An opening gives this name for the side that leads out of the home.
pub const truck: Str = "truck"

pub data SurveyedRoom is Json, Row {
  name: Name,
  east_west: Millimeters,
  north_south: Millimeters,
  height: Millimeters,
  no_turning: Bool = false,
}

pub data SurveyedOpening is Json {
  name: Name,
  kind: Kind,
  from: Name,
  to: Name,
  travel: Direction,
  width: Millimeters,
  height: Millimeters,
}

pub SurveyedOpening is Row {
  from as "from_place"
  to as "to_place"
}

pub type RoomList = List<SurveyedRoom> where 1 <= it.size <= max_rooms, "must have 1 to 100 rooms"

pub type OpeningList = List<SurveyedOpening>
  where it.size <= max_openings, "can have at most 300 openings"

pub data Survey is Json { rooms: RoomList, openings: OpeningList }

// ## The rules, for claims

pub spec fn has_room(survey: Survey, name: Str) -> Bool {
  any room in survey.rooms { room.name == name }
}

// Its name is its own, so there's no doubt where an opening leads or where an item stands.
spec fn is_sound_room(survey: Survey, index: Size) -> Bool {
  index < survey.rooms.size
    and survey.rooms[index].name != truck
    and every earlier in 0..index { survey.rooms[earlier].name != survey.rooms[index].name }
}

spec fn is_sound_opening(survey: Survey, index: Size) -> Bool {
  opening = survey.openings.get(index) else return false
  opening.from != opening.to
    and (opening.from == truck or has_room(survey, opening.from))
    and (opening.to == truck or has_room(survey, opening.to))
    and every earlier in 0..index { survey.openings[earlier].name != opening.name }
}

pub spec fn is_sound(survey: Survey) -> Bool {
  (every index in 0..survey.rooms.size { is_sound_room(survey, index) })
    and (every index in 0..survey.openings.size { is_sound_opening(survey, index) })
}

pub spec fn is_called(rooms: [Room], place: Place, name: Str) -> Bool {
  :room(index) = place else return name == truck
  index < rooms.size and rooms[index].name == name
}

spec fn is_same_room(surveyed: SurveyedRoom, room: Room) -> Bool {
  room.name == surveyed.name
    and room.space.east_west == surveyed.east_west
    and room.space.north_south == surveyed.north_south
    and room.space.height == surveyed.height
    and room.no_turning == surveyed.no_turning
}

spec fn is_same_opening(rooms: [Room], surveyed: SurveyedOpening, opening: Opening) -> Bool {
  opening.name == surveyed.name
    and opening.kind == surveyed.kind
    and is_called(rooms, opening.from, surveyed.from)
    and is_called(rooms, opening.to, surveyed.to)
    and opening.gap.travel == surveyed.travel
    and opening.gap.width == surveyed.width
    and opening.gap.height == surveyed.height
}

// The home has every room and opening just as it was measured, and no others.
pub spec fn describes(survey: Survey, site: Home) -> Bool {
  site.rooms.size == survey.rooms.size
    and site.openings.size == survey.openings.size
    and (every i, room in site.rooms { is_same_room(survey.rooms[i], room) })
    and every i, opening in site.openings {
      is_same_opening(site.rooms, survey.openings[i], opening)
    }
}

// ## The code

// Fails with 400 if a name is ambiguous, or an opening doesn't join two of the survey's places.
pub fn Survey.check_names_and_openings(self) {
  claim succeeds == is_sound(self)

  _ = @to_home()  // Those mistakes are found as the names are looked up.
}

pub fn Survey.to_home(self) -> Home {
  claim succeeds == is_sound(self)
  claim if succeeds { describes(self, result) }

  var site = Home { rooms: [], openings: [] }
  for index, room in @rooms {
    invariant site.rooms.size == index and site.openings.is_empty()
    invariant every i in 0..index { is_same_room(@rooms[i], site.rooms[i]) }
    invariant every i in 0..index { is_sound_room(self, i) }

    field = "rooms[{index}].name"
    if room.name == truck {
      fail error.with_field(error.bad_request("can't be truck"), field)
    }

    if find_room(site, room.name) is not none { fail names.used_twice(field) }
    space = Extent { east_west: room.east_west, north_south: room.north_south, height: room.height }
    site.rooms.push(Room { name: room.name, space, no_turning: room.no_turning })
  }

  for index, opening in @openings {
    invariant site.openings.size == index
    invariant every i in 0..index { is_same_opening(site.rooms, @openings[i], site.openings[i]) }
    invariant every i in 0..index { is_sound_opening(self, i) }

    field = "openings[{index}]"
    if site.openings.any(earlier => earlier.name == opening.name) {
      fail names.used_twice("{field}.name")
    }

    from = find_place(site, opening.from, "{field}.from")
    to = find_place(site, opening.to, "{field}.to")
    if from == to {
      fail error.with_field(error.bad_request("must lead somewhere else"), "{field}.to")
    }

    gap = Gap { travel: opening.travel, width: opening.width, height: opening.height }
    site.openings.push(Opening { name: opening.name, kind: opening.kind, from, to, gap })
  }

  site
}

pub fn find_room(site: Home, name: Str) -> Place? {
  claim (result is none) == every room in site.rooms { room.name != name }
  claim if result is some(place) { place is :room(_) and is_called(site.rooms, place, name) }

  :room(try site.rooms.find_where(room => room.name == name))
}

fn find_place(site: Home, name: Str, field: Str) -> Place {
  if name == truck { return :truck }
  error.check_field(field, find_room(site, name), "must be one of the rooms, or truck")
}
