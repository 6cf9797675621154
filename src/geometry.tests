const sofa = Dimensions { width: 2_000, depth: 900, height: 750 }

fn door(width: Millimeters, height: Millimeters) -> Gap {
  Gap { travel: :east_west, width, height }
}

fn room(east_west: Millimeters, north_south: Millimeters, height: Millimeters) -> Extent {
  Extent { east_west, north_south, height }
}

test "a door needs the clearance in width and in height, to the millimeter" {
  expect passes(sofa, :upright_east_west, door(920, 770), 20)
  expect not passes(sofa, :upright_east_west, door(919, 770), 20)
  expect not passes(sofa, :upright_east_west, door(920, 769), 20)
  expect passes(sofa, :upright_east_west, door(900, 750), 0)
}

test "a narrow door takes a sofa only on its back, and end first" {
  expect Pose.all.filter(pose => passes(sofa, pose, door(780, 1_980), 20)) == [:on_back_east_west]
}

test "turning takes the diagonal, though both poses would fit in less" {
  table_top = Dimensions { width: 1_600, depth: 1_200, height: 30 }  // Its diagonal is 2,000.
  expect can_turn(table_top, :upright_east_west, :vertical, room(2_020, 2_020, 50), 20)
  expect not can_turn(table_top, :upright_east_west, :vertical, room(2_019, 9_000, 50), 20)
  expect not can_turn(table_top, :upright_east_west, :vertical, room(9_000, 2_019, 50), 20)
  expect can_turn(table_top, :upright_east_west, :vertical, room(9_000, 9_000, 30), 20)
  expect not can_turn(table_top, :upright_east_west, :vertical, room(9_000, 9_000, 29), 20)
}

test "a tall wardrobe tips onto its back under a low ceiling, but not onto its end" {
  wardrobe = Dimensions { width: 1_500, depth: 600, height: 2_300 }
  bedroom = room(4_000, 4_000, 2_400)
  expect can_turn(wardrobe, :upright_east_west, :east_west, bedroom, 20)
  expect not can_turn(wardrobe, :upright_east_west, :north_south, bedroom, 20)
}

test "a clearance that's larger than the room leaves no room to turn" {
  speck = Dimensions { width: 1, depth: 1, height: 1 }
  expect not can_turn(speck, each(Pose.all), each(Axis.all), room(10, 10, 10), 1_000)
}

test "a turn can be undone where it was made" (
  size: Dimensions,
  pose: Pose,
  axis: Axis,
  space: Extent,
  clearance: Clearance,
) {
  expect pose.turned(axis).turned(axis) == pose
  expect can_turn(size, pose, axis, space, clearance)
    == can_turn(size, pose.turned(axis), axis, space, clearance)
}

// ## Pivots

fn corner(straight_side: Extent?, opening: Gap, turning_room: Extent) -> Corner {
  Corner { straight_side, opening, turning_room }
}

fn swings(width: Millimeters, depth: Millimeters, place: Corner) -> Bool {
  can_pivot(Dimensions { width, depth, height: 800 }, :upright_east_west, :swing, place, 20)
}

test "a pivot's length and thickness go by the gap and the reach, whichever is the smaller" {
  (width, east_west) = each([(800, 1_000), (1_000, 800)])
  hall = corner(none, door(width, 2_000), room(east_west, 5_000, 2_400))
  expect swings(1_484, 450, hall) and not swings(1_485, 450, hall)
  expect swings(100, 780, hall) and not swings(100, 781, hall)
}

test "1.8 times the smaller isn't rounded up" {
  hall = corner(none, door(801, 2_000), room(1_000, 5_000, 2_400))  // That's 1,405.8.
  expect swings(1_485, 450, hall) and not swings(1_486, 450, hall)
}

test "a narrow room on either side narrows a pivot's gap" {
  hall = room(1_000, 5_000, 2_400)
  expect swings(1_484, 450, corner(room(4_000, 800, 2_400), door(900, 2_000), hall))
  expect not swings(1_484, 450, corner(room(4_000, 799, 2_400), door(900, 2_000), hall))
  expect swings(400, 300, corner(none, door(2_000, 2_000), room(1_000, 520, 2_400)))
  expect not swings(400, 300, corner(none, door(2_000, 2_000), room(1_000, 519, 2_400)))
}

test "a swing has half of the sweep and the gap for its diagonal, and a tip has all of the sweep" {
  // This diagonal is 1,300.
  expect swings(1_200, 500, corner(none, door(800, 2_000), room(1_000, 1_840, 2_400)))
  expect not swings(1_200, 500, corner(none, door(800, 2_000), room(1_000, 1_839, 2_400)))

  chest = Dimensions { width: 1_200, depth: 300, height: 500 }
  for (height, has_room) in [(1_320, true), (1_319, false)] {
    landing = corner(none, door(400, 800), room(1_000, 400, height))
    expect can_pivot(chest, :upright_east_west, :tip, landing, 20) == has_room
  }
}

test "a clearance that's larger than the room leaves no room to pivot" {
  speck = Dimensions { width: 1, depth: 1, height: 1 }
  closet = corner(none, door(10, 10), room(10, 10, 10))
  expect not can_pivot(speck, each(Pose.all), each(Motion.all), closet, 1_000)
}
