import ./geometry { Dimensions }
import ./samples { carried, flat, opening, room, sofa }
import ./trips { Leg }

const lounge = Position { place: :room(0), pose: :upright_north_south }

fn actions(site: Home, load: Load, leg: Leg) -> List<Action>? {
  (try find_route(site, load, Trip { leg, spot: lounge })).map(step => step.action)
}

test "a sofa leaves on its end, and is tipped in the corridor for the low front door" {
  var site = flat()
  site.openings[1].gap.width = 920
  expect actions(site, carried(sofa), :way_out)
    == [Action.turn(:east_west), :pass(0), :turn(:east_west), :pass(1)]
  expect actions(site, carried(sofa), :way_in)
    == [Action.pass(1), :turn(:east_west), :pass(0), :turn(:east_west)]
}

test "a sofa that fits each door is stuck if it can't be turned between them" {
  expect actions(flat(), carried(sofa), each(Leg.all)) is none

  var roomy = flat()
  roomy.rooms[1].space.east_west = 2_200
  expect actions(roomy, carried(sofa), each(Leg.all)) is not none
}

test "a route may pass a door twice, to turn in a larger room" {
  var site = flat()
  site.rooms.push(room("kitchen", 3_000, 3_000, 2_400))
  site.openings.push(opening(:door, :room(1), :room(2), :north_south, 920, 2_000))
  route = actions(site, carried(sofa), :way_out) else panic("the kitchen has room to turn")
  expect route.count(action => action == :pass(3)) == 2
}

test "a room with no openings has no route" {
  box = Dimensions { width: 1, depth: 1, height: 1 }
  expect actions(Home { ..flat(), openings: [] }, carried(box), each(Leg.all)) is none
}
