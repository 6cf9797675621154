// Boxes, the six ways to hold one, and whether it fits. Every length is in whole millimeters.
//
// A home is surveyed on a grid, whose two level axes are called east-west and north-south. So a
// piece that goes around a corner either travels sideways, or has to be turned.
import json { Json }
import sql { Row }

pub type Millimeters = Int where 1 <= it <= 100_000

// The slack that's needed in each direction, counting both sides together.
pub type Clearance = Int where 0 <= it <= 1_000

// A piece's own measurements, as it stands in use.
pub data Dimensions is Json, Row { width: Millimeters, depth: Millimeters, height: Millimeters }
pub type Dimension = width | depth | height

// Lengths on the home's grid: a room's clear space, or the space that a piece takes up.
pub data Extent { east_west: Millimeters, north_south: Millimeters, height: Millimeters }

pub type Direction = east_west | north_south
pub Direction is Json
pub Direction is Row

pub type Axis = east_west | north_south | vertical

// The clear cross-section of an opening, and the direction of travel through it.
pub data Gap { travel: Direction, width: Millimeters, height: Millimeters }

// A pivot is a quarter turn that's made while passing an opening. A swing is about the vertical
// axis, and a tip is about the level axis that crosses the opening.
pub type Motion = swing | tip

// Where a pivot is made. On the straight side, which is none at the truck, the piece is held as it
// is in the opening. In the turning room, it's turned.
pub data Corner { straight_side: Extent?, opening: Gap, turning_room: Extent }

// Which of a piece's dimensions lies along each axis. A name ends with the way that the piece's
// width runs, or for one that's on its end, its height.
pub table Pose        | east_west: Dimension | north_south: Dimension | vertical: Dimension {
  upright_east_west   | :width               | :depth                 | :height
  upright_north_south | :depth               | :width                 | :height
  on_back_east_west   | :width               | :height                | :depth
  on_back_north_south | :height              | :width                 | :depth
  on_end_east_west    | :height              | :depth                 | :width
  on_end_north_south  | :depth               | :height                | :width
}

// The table has every way to lay the three dimensions along the three axes, and no other.
claim every a: Dimension, b: Dimension, c: Dimension {
  (a != b and b != c and a != c) == any pose: Pose {
    pose.east_west == a and pose.north_south == b and pose.vertical == c
  }
}

// ## The rules, for claims

pub spec fn lies_along(pose: Pose, axis: Axis) -> Dimension {
  match axis {
    :east_west => pose.east_west
    :north_south => pose.north_south
    :vertical => pose.vertical
  }
}

pub spec fn length_along(size: Dimensions, pose: Pose, axis: Axis) -> Int {
  match lies_along(pose, axis) {
    :width => size.width
    :depth => size.depth
    :height => size.height
  }
}

pub spec fn space_along(space: Extent, axis: Axis) -> Int {
  match axis {
    :east_west => space.east_west
    :north_south => space.north_south
    :vertical => space.height
  }
}

pub spec fn lies_within(inner: Dimensions, outer: Dimensions) -> Bool {
  inner.width <= outer.width and inner.depth <= outer.depth and inner.height <= outer.height
}

pub spec fn fits_inside(size: Dimensions, pose: Pose, space: Extent, clearance: Int) -> Bool {
  space.east_west - length_along(size, pose, :east_west) >= clearance
    and space.north_south - length_along(size, pose, :north_south) >= clearance
    and space.height - length_along(size, pose, :vertical) >= clearance
}

pub spec fn fits_through(size: Dimensions, pose: Pose, gap: Gap, clearance: Int) -> Bool {
  across: Axis = if gap.travel is :east_west { :north_south } else { :east_west }
  gap.width - length_along(size, pose, across) >= clearance
    and gap.height - length_along(size, pose, :vertical) >= clearance
}

// A quarter turn leaves one dimension on its axis, and swaps the other two.
pub spec fn is_quarter_turn(from: Pose, to: Pose, axis: Axis) -> Bool {
  from != to and lies_along(from, axis) == lies_along(to, axis)
}

// During a quarter turn, the diagonal of the turning face points along each of the other two axes.
// The length along the turn's own axis doesn't swing, so the turn asks no clearance of it.
pub spec fn has_room_to_turn(
  size: Dimensions,
  pose: Pose,
  axis: Axis,
  space: Extent,
  clearance: Int,
) -> Bool {
  first: Axis = if axis is :east_west { :north_south } else { :east_west }
  second: Axis = if axis is :vertical { :north_south } else { :vertical }
  (a, b) = (length_along(size, pose, first), length_along(size, pose, second))
  (p, q) = (space_along(space, first) - clearance, space_along(space, second) - clearance)
  length_along(size, pose, axis) <= space_along(space, axis)
    and (p > 0 and a * a + b * b <= p * p)
    and (q > 0 and a * a + b * b <= q * q)
}

pub spec fn travel_axis(opening: Gap) -> Axis {
  if opening.travel is :east_west { :east_west } else { :north_south }
}

pub spec fn crossing_axis(opening: Gap) -> Axis {
  if opening.travel is :east_west { :north_south } else { :east_west }
}

pub spec fn pivot_axis(opening: Gap, motion: Motion) -> Axis {
  if motion is :swing { :vertical } else { crossing_axis(opening) }
}

pub spec fn crosswise_axis(opening: Gap, motion: Motion) -> Axis {
  if motion is :swing { crossing_axis(opening) } else { :vertical }
}

// The least crosswise size of the opening and the rooms on either side.
pub spec fn narrowest(corner: Corner, motion: Motion) -> Int {
  crosswise = crosswise_axis(corner.opening, motion)
  opening = if motion is :swing { corner.opening.width } else { corner.opening.height }
  least = min(opening, space_along(corner.turning_room, crosswise))
  straight_side = corner.straight_side else return least
  min(least, space_along(straight_side, crosswise))
}

// `pose` is how the piece is held in the opening. As with a turn, this asks nothing of the length
// along the pivot's own axis.
pub spec fn has_room_to_pivot(
  size: Dimensions,
  pose: Pose,
  motion: Motion,
  corner: Corner,
  clearance: Int,
) -> Bool {
  (along, crosswise) = (travel_axis(corner.opening), crosswise_axis(corner.opening, motion))
  (length, thickness) = (length_along(size, pose, along), length_along(size, pose, crosswise))
  reach = space_along(corner.turning_room, along) - clearance
  sweep = space_along(corner.turning_room, crosswise) - clearance
  gap = narrowest(corner, motion) - clearance
  squared_diagonal = length * length + thickness * thickness
  (thickness <= gap and thickness <= reach)
    and 10 * (length + 2 * thickness) <= 10 * max(gap, reach) + 18 * min(gap, reach)
    and match motion {
      :tip => squared_diagonal <= sweep * sweep
      :swing => 4 * squared_diagonal <= (sweep + gap) * (sweep + gap)
    }
}

// ## The code

pub fn Pose.upright(width_runs: Direction) -> Pose {
  claim result.vertical == :height
  claim (if width_runs is :east_west { result.east_west } else { result.north_south }) == :width

  match width_runs {
    :east_west => :upright_east_west
    :north_south => :upright_north_south
  }
}

pub fn Pose.turned(self, axis: Axis) -> Pose {
  claim every to: Pose { is_quarter_turn(self, to, axis) == (to == result) }

  after_turn(self, axis)
}

table after_turn(pose: Pose, axis: Axis) -> Pose {
  :upright_east_west   | :vertical    => :upright_north_south
  :upright_east_west   | :east_west   => :on_back_east_west
  :upright_east_west   | :north_south => :on_end_east_west
  :upright_north_south | :vertical    => :upright_east_west
  :upright_north_south | :east_west   => :on_end_north_south
  :upright_north_south | :north_south => :on_back_north_south
  :on_back_east_west   | :vertical    => :on_back_north_south
  :on_back_east_west   | :east_west   => :upright_east_west
  :on_back_east_west   | :north_south => :on_end_north_south
  :on_back_north_south | :vertical    => :on_back_east_west
  :on_back_north_south | :east_west   => :on_end_east_west
  :on_back_north_south | :north_south => :upright_north_south
  :on_end_east_west    | :vertical    => :on_end_north_south
  :on_end_east_west    | :east_west   => :on_back_north_south
  :on_end_east_west    | :north_south => :upright_east_west
  :on_end_north_south  | :vertical    => :on_end_east_west
  :on_end_north_south  | :east_west   => :upright_north_south
  :on_end_north_south  | :north_south => :on_back_east_west
}

// The dimension that lies across an opening.
pub fn Pose.across(self, travel: Direction) -> Dimension {
  match travel {
    :east_west => @north_south
    :north_south => @east_west
  }
}

pub table axis_of(motion: Motion, travel: Direction) -> Axis {
  :swing | _            => :vertical
  :tip   | :east_west   => :north_south
  :tip   | :north_south => :east_west
}

pub fn Dimensions.length(self, dimension: Dimension) -> Millimeters {
  match dimension {
    :width => @width
    :depth => @depth
    :height => @height
  }
}

pub fn Dimensions.encloses(self, inner: Dimensions) -> Bool {
  claim result == lies_within(inner, self)

  inner.width <= @width and inner.depth <= @depth and inner.height <= @height
}

// The smallest box that encloses both.
pub fn Dimensions.enclosing(self, other: Dimensions) -> Dimensions {
  Dimensions {
    width: max(@width, other.width),
    depth: max(@depth, other.depth),
    height: max(@height, other.height),
  }
}

pub fn Dimensions.held(self, pose: Pose) -> Extent {
  Extent {
    east_west: @length(pose.east_west),
    north_south: @length(pose.north_south),
    height: @length(pose.vertical),
  }
}

pub fn fits(size: Dimensions, pose: Pose, space: Extent, clearance: Clearance) -> Bool {
  claim result == fits_inside(size, pose, space, clearance)

  held = size.held(pose)
  held.east_west + clearance <= space.east_west
    and held.north_south + clearance <= space.north_south
    and held.height + clearance <= space.height
}

pub fn passes(size: Dimensions, pose: Pose, gap: Gap, clearance: Clearance) -> Bool {
  claim result == fits_through(size, pose, gap, clearance)

  size.length(pose.across(gap.travel)) + clearance <= gap.width
    and size.length(pose.vertical) + clearance <= gap.height
}

pub fn can_turn(
  size: Dimensions,
  pose: Pose,
  axis: Axis,
  space: Extent,
  clearance: Clearance,
) -> Bool {
  claim result == has_room_to_turn(size, pose, axis, space, clearance)

  if not fits(size, pose, space, 0) { return false }
  held = size.held(pose)
  match axis {
    :vertical =>
      clears(held.east_west, held.north_south, space.east_west, space.north_south, clearance)
    :east_west => clears(held.north_south, held.height, space.north_south, space.height, clearance)
    :north_south => clears(held.east_west, held.height, space.east_west, space.height, clearance)
  }
}

// Whether the diagonal of an `a` by `b` face clears both spans. Comparing squares keeps this exact.
fn clears(
  a: Millimeters,
  b: Millimeters,
  span: Millimeters,
  other_span: Millimeters,
  clearance: Clearance,
) -> Bool {
  (free, other_free) = (span - clearance, other_span - clearance)
  free > 0 and other_free > 0 and a * a + b * b <= min(free * free, other_free * other_free)
}

pub fn can_pivot(
  size: Dimensions,
  pose: Pose,
  motion: Motion,
  corner: Corner,
  clearance: Clearance,
) -> Bool {
  claim result == has_room_to_pivot(size, pose, motion, corner, clearance)

  travel = corner.opening.travel
  (length, thickness) = size.held(pose).in_plane(travel, motion)
  (room_along, room_crosswise) = corner.turning_room.in_plane(travel, motion)
  var least = min(room_crosswise, match motion {
    :swing => corner.opening.width
    :tip => corner.opening.height
  })

  if corner.straight_side is some(space) { least = min(least, space.in_plane(travel, motion).1) }
  (reach, sweep, gap) = (room_along - clearance, room_crosswise - clearance, least - clearance)
  (smaller, larger) = (min(gap, reach), max(gap, reach))

  // Whole multiples keep these exact. For a swing, the opening may be in the middle of its wall.
  twice_the_span = if motion is :tip { 2 * sweep } else { sweep + gap }
  thickness <= smaller
    and 5 * (length + 2 * thickness) <= 5 * larger + 9 * smaller
    and 4 * (length * length + thickness * thickness) <= twice_the_span * twice_the_span
}

// The two lengths in the plane of a pivot: the one along the travel, and the one that's crosswise.
fn Extent.in_plane(self, travel: Direction, motion: Motion) -> (Millimeters, Millimeters) {
  (along, across) = match travel {
    :east_west => (@east_west, @north_south)
    :north_south => (@north_south, @east_west)
  }

  (along, if motion is :swing { across } else { @height })
}

// ## The harm that those rules are there to prevent

// A piece never scrapes a wall, the floor or the ceiling partway through a turn. At an angle whose
// cosine and sine are `cos / unit` and `sin / unit`, the length that began along `wall` counts by
// the cosine, and the one that's swinging into its place counts by the sine.
pub proof fn a_turn_never_scrapes(
  size: Dimensions,
  pose: Pose,
  axis: Axis,
  space: Extent,
  clearance: Clearance,
  wall: Axis,
  other: Axis,
  cos: Int,
  sin: Int,
  unit: Int,
) {
  require has_room_to_turn(size, pose, axis, space, clearance)
  require wall != axis, other != axis, other != wall
  require cos >= 0, sin >= 0, unit > 0, cos * cos + sin * sin == unit * unit
  claim length_along(size, pose, wall) * cos + length_along(size, pose, other) * sin
    <= (space_along(space, wall) - clearance) * unit

  within_the_diagonal(
    length_along(size, pose, wall),
    length_along(size, pose, other),
    space_along(space, wall) - clearance,
    cos,
    sin,
    unit,
  )
}

// A piece keeps the clearance partway through a pivot, too. The crew slides one corner along the
// side of the opening (for a tip, the floor), and the next one along the turning room's far wall.
// The angle is measured from the direction of travel, and given as above.
pub proof fn a_pivot_never_scrapes(
  size: Dimensions,
  pose: Pose,
  motion: Motion,
  corner: Corner,
  clearance: Clearance,
  cos: Int,
  sin: Int,
  unit: Int,
) {
  require has_room_to_pivot(size, pose, motion, corner, clearance)
  require cos >= 0, sin >= 0, unit > 0, cos * cos + sin * sin == unit * unit

  spec along = travel_axis(corner.opening)
  spec crosswise = crosswise_axis(corner.opening, motion)
  spec length = length_along(size, pose, along)
  spec thickness = length_along(size, pose, crosswise)
  spec depth = space_along(corner.turning_room, along)
  spec breadth = space_along(corner.turning_room, crosswise)
  spec mouth = narrowest(corner, motion)

  // The piece's inner face stays short of the frame that it turns around. Both are measured from
  // the outside of the bend, at right angles to that face.
  claim length * sin * cos + thickness * unit * unit
    <= ((mouth - clearance) * cos + (depth - clearance) * sin) * unit

  // Its leading end clears the ceiling, or the side wall that's further from the opening. Wherever
  // the opening is, that's no nearer than if it were in the middle.
  claim if motion is :tip {
    length * sin + thickness * cos <= (breadth - clearance) * unit
  } else {
    2 * (length * sin + thickness * cos) <= (breadth + mouth - 2 * clearance) * unit
  }

  // Its trailing end goes no further back than where it lay with its front at the opening.
  claim length * cos + thickness * sin <= (depth - clearance + length) * unit

  clears_the_frame(length, thickness, mouth - clearance, depth - clearance, cos, sin, unit)
  if motion is :tip {
    within_the_diagonal(length, thickness, breadth - clearance, sin, cos, unit)
  } else {
    within_the_diagonal(2 * length, 2 * thickness, breadth + mouth - 2 * clearance, sin, cos, unit)
  }

  roots_keep_order(sin, unit)
}

proof fn clears_the_frame(
  length: Int,
  thickness: Int,
  gap: Int,
  reach: Int,
  cos: Int,
  sin: Int,
  unit: Int,
) {
  require 0 <= thickness <= min(gap, reach)
  require 5 * (length + 2 * thickness) <= 5 * max(gap, reach) + 9 * min(gap, reach)
  require cos >= 0, sin >= 0, unit > 0, cos * cos + sin * sin == unit * unit
  claim length * sin * cos + thickness * unit * unit <= (gap * cos + reach * sin) * unit

  if gap >= reach {
    clears_the_bend(length, thickness, gap, reach, cos, sin, unit)
  } else {
    clears_the_bend(length, thickness, reach, gap, sin, cos, unit)
  }
}

// What's spare is a sum of four products, and none of them is negative.
proof fn clears_the_bend(
  length: Int,
  thickness: Int,
  larger: Int,
  smaller: Int,
  cos: Int,
  sin: Int,
  unit: Int,
) {
  require 0 <= thickness <= smaller <= larger
  require 5 * (length + 2 * thickness) <= 5 * larger + 9 * smaller
  require cos >= 0, sin >= 0, unit > 0, cos * cos + sin * sin == unit * unit
  claim length * sin * cos + thickness * unit * unit <= (larger * cos + smaller * sin) * unit

  roots_keep_order(unit, cos + sin)
  roots_keep_order(2 * (cos + sin), 3 * unit)

  // The first product is what the rule itself leaves spare.
  prove (5 * larger + 9 * smaller - 5 * (length + 2 * thickness)) * (sin * cos) >= 0
  prove (smaller - thickness) * ((cos - sin) * (cos - sin)) >= 0
  prove (larger - smaller) * (cos * (unit - sin)) >= 0  // What the larger side adds.

  // This is where 1.8 comes from. It needs a cosine and sine that add up to no more than 1.5.
  prove smaller * ((cos + sin - unit) * (3 * unit - 2 * (cos + sin))) >= 0
}

proof fn within_the_diagonal(a: Int, b: Int, limit: Int, cos: Int, sin: Int, unit: Int) {
  require limit >= 0, a * a + b * b <= limit * limit
  require unit > 0, cos * cos + sin * sin == unit * unit
  claim a * cos + b * sin <= limit * unit

  cauchy_schwarz(a, b, cos, sin)
  roots_keep_order(a * cos + b * sin, limit * unit)
}

proof fn cauchy_schwarz(a: Int, b: Int, c: Int, d: Int) {
  claim (a * c + b * d) * (a * c + b * d) <= (a * a + b * b) * (c * c + d * d)
}

proof fn roots_keep_order(small: Int, large: Int) {
  require large >= 0, small * small <= large * large
  claim small <= large
}

// However a piece is held, it never passes a gap that's smaller than its smallest face.
pub proof fn nothing_is_squeezed(size: Dimensions, pose: Pose, gap: Gap, clearance: Clearance) {
  require fits_through(size, pose, gap, clearance)
  claim min(size.width, min(size.depth, size.height)) + clearance <= min(gap.width, gap.height)
  claim [size.width, size.depth, size.height].count(
    length => length + clearance > max(gap.width, gap.height)
  ) <= 1
}

pub proof fn smaller_turns_too(
  small: Dimensions,
  large: Dimensions,
  pose: Pose,
  axis: Axis,
  space: Extent,
  clearance: Clearance,
) {
  require small.width <= large.width, small.depth <= large.depth, small.height <= large.height
  require has_room_to_turn(large, pose, axis, space, clearance)
  claim has_room_to_turn(small, pose, axis, space, clearance)

  // Whichever face turns, the smaller box has the shorter diagonal.
  squares_keep_order(small.width, large.width)
  squares_keep_order(small.depth, large.depth)  // This isn't needed, but any of the three may turn.
  squares_keep_order(small.height, large.height)
}

pub proof fn smaller_pivots_too(
  small: Dimensions,
  large: Dimensions,
  pose: Pose,
  motion: Motion,
  corner: Corner,
  clearance: Clearance,
) {
  require lies_within(small, large), has_room_to_pivot(large, pose, motion, corner, clearance)
  claim has_room_to_pivot(small, pose, motion, corner, clearance)

  squares_keep_order(small.width, large.width)
  squares_keep_order(small.depth, large.depth)
  squares_keep_order(small.height, large.height)
}

proof fn squares_keep_order(small: Int, large: Int) {
  require 0 <= small <= large
  claim small * small <= large * large
}
