import ./samples { carried, flat, sofa }

// The piece's own room is the lounge.
fn actions(load: Load, place: Place, pose: Pose) -> List<Action> {
  site = flat()
  site.choices()[place]
    .filter(action => site.allows(load, :room(0), site.step(Position { place, pose }, action)))
}

const every_turn: List<Action> = [:turn(:vertical), :turn(:east_west), :turn(:north_south)]

test "a sofa that fits a door can't go through if it doesn't fit the room beyond" {
  expect actions(carried(sofa), :room(0), :on_back_east_west) == every_turn
  expect actions(carried(sofa), :room(0), :on_end_north_south).has(:pass(0))
}

test "a narrow corridor has room to tip a sofa along it, but not to swing it around" {
  expect actions(carried(sofa), :room(1), :on_end_north_south) == [:pass(0), :turn(:east_west)]
}

test "a window takes a hoist" {
  expect not actions(carried(sofa), :room(0), :upright_east_west).has(:pass(2))
  expect actions(Load { ..carried(sofa), has_hoist: true }, :room(0), :upright_east_west)
    .has(:pass(2))
}

test "a piece that's kept upright is only swung around, even at the truck" {
  load = Load { ..carried(sofa), keep_upright: true }
  expect actions(load, each(Place.truck, Place.room(0)), :upright_east_west) == [:turn(:vertical)]
}

test "there's no step from a position that the piece doesn't fit" {
  expect actions(carried(sofa), :room(1), :upright_east_west).is_empty()
}

test "only in its own room may a piece be snug along the axis that it turns about" {
  site = Home { rooms: [samples.room("study", 2_020, 2_020, 49)], openings: [] }
  table_top = carried(Dimensions { width: 1_600, depth: 1_200, height: 30 })
  swing = site.step(Position { place: :room(0), pose: :upright_east_west }, :turn(:vertical))
  expect site.allows(table_top, :room(0), swing)
  expect not site.allows(table_top, :room(1), swing)
}

// ## Pivots

const chest = Dimensions { width: 1_484, depth: 450, height: 800 }

// The pivots that a load can make at one opening, with the lounge as its own room.
fn pivots(site: Home, load: Load, from: Position, opening: Size) -> List<(Motion, Side)> {
  [(Motion.swing, Side.near), (:swing, :far), (:tip, :near), (:tip, :far)].filter(
    ((motion, turning_room)) => {
      site.allows(load, :room(0), site.step(from, :pivot(Pivot { opening, motion, turning_room })))
    }
  )
}

const in_lounge = Position { place: :room(0), pose: :upright_east_west }
const in_corridor = Position { place: :room(1), pose: :upright_north_south }

test "a chest swings through a door into a narrow corridor, and back, or tips onto its end" {
  expect pivots(flat(), carried(chest), in_lounge, 0)
    == [(Motion.swing, Side.far), (:tip, :near), (:tip, :far)]
  expect pivots(flat(), carried(chest), in_corridor, 0) == [(Motion.swing, Side.near)]
}

test "a piece that's kept upright is swung in a pivot, but never tipped" {
  load = Load { ..carried(chest), keep_upright: true }
  expect pivots(flat(), load, in_lounge, 0) == [(Motion.swing, Side.far)]
}

test "a pivot needs an opening that the piece fits, and that isn't a window, even with a hoist" {
  var site = flat()
  load = Load { ..carried(chest), has_hoist: true }
  site.openings[0].kind = each(Kind.all)
  expect pivots(site, load, in_corridor, 0).is_empty() == (site.openings[0].kind is :window)
  site.openings[0].gap.height = 819
  expect pivots(site, load, in_corridor, 0).is_empty()
}

test "the truck is never a pivot's turning room, even for a small box" {
  box = carried(Dimensions { width: 100, depth: 100, height: 100 })
  at_truck = Position { ..in_corridor, place: :truck }
  expect pivots(flat(), box, in_corridor, 1) == [(Motion.swing, Side.near), (:tip, :near)]
  expect pivots(flat(), box, at_truck, 1) == [(Motion.swing, Side.far), (:tip, :far)]
  expect pivots(flat(), box, in_lounge, 1).is_empty()
}
