const sofa = Dimensions { width: 2_000, depth: 900, height: 750 }

fn door(width: Millimeters, height: Millimeters) -> Gap {
  Gap { travel: :east_west, width, height }
}

fn room(east_west: Millimeters, north_south: Millimeters, height: Millimeters) -> Extent {
  Extent { east_west, north_south, height }
}

test "a door needs the clearance in width and in height, to the millimeter" {
  expect passes(sofa, :upright_east_west, door(920, 770), 20)
  expect not passes(sofa, :upright_east_west, door(919, 770), 20)
  expect not passes(sofa, :upright_east_west, door(920, 769), 20)
  expect passes(sofa, :upright_east_west, door(900, 750), 0)
}

test "a narrow door takes a sofa only on its back, and end first" {
  expect Pose.all.filter(pose => passes(sofa, pose, door(780, 1_980), 20)) == [:on_back_east_west]
}

test "turning takes the diagonal, though both poses would fit in less" {
  table_top = Dimensions { width: 1_600, depth: 1_200, height: 30 }  // Its diagonal is 2,000.
  expect can_turn(table_top, :upright_east_west, :vertical, room(2_020, 2_020, 50), 20)
  expect not can_turn(table_top, :upright_east_west, :vertical, room(2_019, 9_000, 50), 20)
  expect not can_turn(table_top, :upright_east_west, :vertical, room(9_000, 2_019, 50), 20)
  expect can_turn(table_top, :upright_east_west, :vertical, room(9_000, 9_000, 30), 20)
  expect not can_turn(table_top, :upright_east_west, :vertical, room(9_000, 9_000, 29), 20)
}

test "a tall wardrobe tips onto its back under a low ceiling, but not onto its end" {
  wardrobe = Dimensions { width: 1_500, depth: 600, height: 2_300 }
  bedroom = room(4_000, 4_000, 2_400)
  expect can_turn(wardrobe, :upright_east_west, :east_west, bedroom, 20)
  expect not can_turn(wardrobe, :upright_east_west, :north_south, bedroom, 20)
}

test "a clearance that's larger than the room leaves no room to turn" {
  speck = Dimensions { width: 1, depth: 1, height: 1 }
  expect not can_turn(speck, each(Pose.all), each(Axis.all), room(10, 10, 10), 1_000)
}

test "a turn can be undone where it was made" (
  size: Dimensions,
  pose: Pose,
  axis: Axis,
  space: Extent,
  clearance: Clearance,
) {
  expect pose.turned(axis).turned(axis) == pose
  expect can_turn(size, pose, axis, space, clearance)
    == can_turn(size, pose.turned(axis), axis, space, clearance)
}
