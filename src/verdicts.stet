// Plans each leg of a listed item's move, and sums up the plan in a word.
import json { Json }
import ./geometry { Pose }
import ./home { Home, Position }
import ./listing { Listing, Spot }
import ./planner { Plan }
import ./search { Leg, Trip }
import ./survey

// `unplaced` means that the item has no room in the new home yet.
pub type Verdict =
  | carry
  | dismantle
  | hoist
  | dismantle_and_hoist
  | stuck
  | too_big_for_room
  | unplaced

pub Verdict is Json

// Returns none if the item has no room in this leg's home.
pub fn trip_for(site: Home, item: Listing, leg: Leg) -> Trip? {
  spot: Spot = match leg {
    :way_out => item.from
    :way_in => try item.to
  }

  place = survey.find_room(site, spot.room) else panic("a foreign key keeps each item's rooms")
  Trip { leg, spot: Position { place, pose: Pose.upright(spot.width_runs) } }
}

pub fn verdict(site: Home, plan: Plan) -> Verdict {
  claim (result is :dismantle | :dismantle_and_hoist)
    == (plan is :possible(method) and any route in method.part_routes { route is not none })
  claim (result is :hoist | :dismantle_and_hoist)
    == (plan is :possible(method) and planner.uses_a_window(site, method))
  claim (result is :stuck) == (plan is :stuck)
  claim (result is :too_big_for_room) == (plan is :too_big_for_room)
  claim result is not :unplaced

  match plan {
    :too_big_for_room => :too_big_for_room
    :stuck => :stuck
    :possible(method) => work_needed(method.is_dismantled(), method.needs_hoist(site))
  }
}

table work_needed(is_dismantled: Bool, needs_hoist: Bool) -> Verdict {
  false | false => :carry
  true  | false => :dismantle
  false | true  => :hoist
  true  | true  => :dismantle_and_hoist
}

pub fn parts_to_remove(item: Listing, plan: Plan) -> List<Text> {
  var names = List<Text>()
  :possible(method) = plan else return names
  for index, part in item.parts {
    if method.part_routes[index] is not none { names.push(part.name) }
  }

  names
}
