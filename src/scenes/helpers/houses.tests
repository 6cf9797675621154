// The surveys that several files of scenes use, and the ways to vary one.
import /src/geometry { Direction, Millimeters }
import /src/home { Kind }
import /src/names { Name }
import /src/survey { Survey, SurveyedOpening, SurveyedRoom }

pub fn room(
  name: Name,
  east_west: Millimeters,
  north_south: Millimeters,
  height: Millimeters,
) -> SurveyedRoom {
  SurveyedRoom { name, east_west, north_south, height }
}

pub fn opening(
  name: Name,
  kind: Kind,
  from: Name,
  to: Name,
  travel: Direction,
  width: Millimeters,
  height: Millimeters,
) -> SurveyedOpening {
  SurveyedOpening { name, kind, from, to, travel, width, height }
}

// ## Varying a survey

pub fn with_room(house: Survey, added: SurveyedRoom) -> Survey {
  Survey { ..house, rooms: house.rooms + [added] }
}

pub fn with_opening(house: Survey, added: SurveyedOpening) -> Survey {
  Survey { ..house, openings: house.openings + [added] }
}

pub fn vary_room(house: Survey, name: Str, change: fn(edit SurveyedRoom)) -> Survey {
  var rooms: List<SurveyedRoom> = house.rooms
  index = rooms.find_where(listed => listed.name == name) else panic("there's no such room")
  change(edit rooms[index])
  Survey { ..house, rooms }
}

pub fn vary_opening(house: Survey, name: Str, change: fn(edit SurveyedOpening)) -> Survey {
  var openings: List<SurveyedOpening> = house.openings
  index = openings.find_where(listed => listed.name == name) else panic("there's no such opening")
  change(edit openings[index])
  Survey { ..house, openings }
}

pub fn with_width(house: Survey, opening_name: Str, width: Millimeters) -> Survey {
  vary_opening(house, opening_name, way => way.width = width)
}

pub fn no_turning_in(house: Survey, room_name: Str) -> Survey {
  vary_room(house, room_name, marked => marked.no_turning = true)
}

// ## Homes

// A sofa leaves the lounge on its end, and is tipped in the corridor for the low front door, which
// it only just passes. What's too large for the doors may go by the bay window.
pub fn bungalow(corridor: Name = "corridor") -> Survey {
  Survey {
    rooms: [room("lounge", 4_000, 4_100, 2_400), room(corridor, 1_000, 5_000, 2_300)],
    openings: [
      opening("lounge door", :door, "lounge", corridor, :east_west, 800, 2_000),
      opening("front door", :door, corridor, "truck", :north_south, 920, 1_900),
      opening("bay", :window, "lounge", "truck", :east_west, 1_500, 1_200),
    ],
  }
}

// A sofa only gets through the porch with its legs off.
pub fn cottage() -> Survey {
  Survey {
    rooms: [room("parlor", 3_000, 3_000, 2_300)],
    openings: [opening("porch", :hall, "truck", "parlor", :north_south, 700, 1_900)],
  }
}

// There's room to turn anything, so the front door's width is all that matters.
pub fn studio() -> Survey {
  Survey {
    rooms: [room("lounge", 4_000, 4_000, 2_400)],
    openings: [opening("front door", :door, "lounge", "truck", :north_south, 740, 1_975)],
  }
}

// The lounge's door is in the side of a hall that's too narrow to turn a long piece in.
pub fn narrow_hall() -> Survey {
  Survey {
    rooms: [room("lounge", 4_000, 4_000, 2_400), room("hall", 1_000, 5_000, 2_400)],
    openings: [
      opening("front door", :door, "hall", "truck", :north_south, 900, 2_000),
      opening("lounge door", :door, "lounge", "hall", :east_west, 800, 2_000),
    ],
  }
}

// The way from the lounge to the truck is straight across a snug that's 2,000 wide.
pub fn snug_home() -> Survey {
  Survey {
    rooms: [room("snug", 2_000, 3_000, 2_400), room("lounge", 4_000, 4_000, 2_400)],
    openings: [
      opening("snug door", :door, "snug", "truck", :east_west, 800, 2_000),
      opening("lounge door", :door, "lounge", "snug", :east_west, 800, 2_000),
    ],
  }
}
