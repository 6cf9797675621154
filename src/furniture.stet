// A piece of furniture as a box, which shrinks as it's strapped and as its parts come off.
import json { Json }
import sql { Row }
import ./geometry { Dimensions }
import ./names { Name }

pub type Saving = Int where 0 <= it <= 100_000

// How much smaller the piece is without a part, or when it's strapped. These all add up.
pub data Savings is Json { width: Saving = 0, depth: Saving = 0, height: Saving = 0 }

// Only a squash is kept in columns. A part's savings are kept with the part, as JSON.
pub Savings is Row {
  width as "squash_width"
  depth as "squash_depth"
  height as "squash_height"
}

// `size` is the part's own box, measured as it sits on the piece. `saves` is what it saves from the
// piece as it's strapped, so it leaves out any padding that the squash already counts.
pub data Part is Json { name: Name, size: Dimensions, saves: Savings }

// The parts are in the order that the crew would rather take them off. The piece stands in its
// room at its full `size`, and is strapped for every step.
pub data Piece {
  size: Dimensions,
  squash: Savings = Savings {},
  keep_upright: Bool,
  parts: List<Part>,
} where leaves_a_body(size, parts, squash) and parts.all(part => size.encloses(part.size))

pub fn leaves_a_body(size: Dimensions, parts: [Part], squash: Savings = Savings {}) -> Bool {
  parts.sum(part => i128(part.saves.width)) < size.width - squash.width
    and parts.sum(part => i128(part.saves.depth)) < size.depth - squash.depth
    and parts.sum(part => i128(part.saves.height)) < size.height - squash.height
}

// ## The rules, for claims

// What's saved by the parts that are off, among the first `count`.
pub spec data Saved { width: Int, depth: Int, height: Int }

pub spec fn saved(parts: [Part], is_off: [Bool], count: Int) -> Saved {
  claim result.width >= 0 and result.depth >= 0 and result.height >= 0

  if count <= 0 or count > parts.size or count > is_off.size {
    return Saved { width: 0, depth: 0, height: 0 }
  }

  (before, last) = (saved(parts, is_off, count - 1), parts[count - 1].saves)
  if not is_off[count - 1] { return before }
  Saved {
    width: before.width + last.width,
    depth: before.depth + last.depth,
    height: before.height + last.height,
  }
}

// The box is short of the piece by no more than what's saved and squashed, and no part that stays
// on sticks out.
pub spec fn holds_the_rest(piece: Piece, is_off: [Bool], box: Dimensions) -> Bool {
  total = saved(piece.parts, is_off, piece.parts.size)
  is_off.size == piece.parts.size
    and box.width + total.width + piece.squash.width >= piece.size.width
    and box.depth + total.depth + piece.squash.depth >= piece.size.depth
    and box.height + total.height + piece.squash.height >= piece.size.height
    and every i, part in piece.parts { is_off[i] or geometry.lies_within(part.size, box) }
}

// The body is the smallest such box.
pub spec fn is_left(piece: Piece, is_off: [Bool], body: Dimensions) -> Bool {
  holds_the_rest(piece, is_off, body) and every box: Dimensions {
    if holds_the_rest(piece, is_off, box) { geometry.lies_within(body, box) }
  }
}

// It's the same piece, but squashes at least as much in each dimension.
pub spec fn is_as_soft(soft: Piece, firm: Piece) -> Bool {
  soft.size == firm.size
    and soft.keep_upright == firm.keep_upright
    and soft.parts == firm.parts
    and soft.squash.width >= firm.squash.width
    and soft.squash.depth >= firm.squash.depth
    and soft.squash.height >= firm.squash.height
}

// ## The code

// What's left, once it's strapped. `is_off` has a flag for each part.
pub fn Piece.without(self, is_off: [Bool]) -> Dimensions {
  require is_off.size == @parts.size
  claim is_left(self, is_off, result)

  var width: Int = @size.width - @squash.width
  var depth: Int = @size.depth - @squash.depth
  var height: Int = @size.height - @squash.height
  for index, part in @parts {
    invariant width + saved(@parts, is_off, index).width == @size.width - @squash.width
    invariant depth + saved(@parts, is_off, index).depth == @size.depth - @squash.depth
    invariant height + saved(@parts, is_off, index).height == @size.height - @squash.height

    if is_off[index] {
      width -= part.saves.width
      depth -= part.saves.depth
      height -= part.saves.height
    }
  }

  // Taking a bed's legs off saves nothing while a headboard that reaches the floor is still on.
  // Nor do straps, since a part doesn't squash.
  var body = Dimensions { width, depth, height }
  for index, part in @parts {
    if not is_off[index] { body = body.enclosing(part.size) }
  }

  body
}

pub proof fn more_parts_save_more(parts: [Part], fewer: [Bool], more: [Bool], count: Int) {
  require fewer.size == parts.size, more.size == parts.size, 0 <= count <= parts.size
  require every i in 0..parts.size {
    if fewer[i] { more[i] }
  }

  claim saved(parts, fewer, count).width <= saved(parts, more, count).width
  claim saved(parts, fewer, count).depth <= saved(parts, more, count).depth
  claim saved(parts, fewer, count).height <= saved(parts, more, count).height

  if count > 0 { more_parts_save_more(parts, fewer, more, count - 1) }
}

pub proof fn no_parts_save_nothing(parts: [Part], is_off: [Bool], count: Int) {
  require every flag in is_off { not flag }
  claim saved(parts, is_off, count) == Saved { width: 0, depth: 0, height: 0 }

  if count > 0 { no_parts_save_nothing(parts, is_off, count - 1) }
}

// There's always a smallest box, so a proof can name it.
pub spec fn body_of(piece: Piece, is_off: [Bool]) -> Dimensions {
  claim if is_off.size == piece.parts.size { is_left(piece, is_off, result) }

  total = saved(piece.parts, is_off, piece.parts.size)
  shrunk = Dimensions {
    width: max(piece.size.width - total.width - piece.squash.width, 1),
    depth: max(piece.size.depth - total.depth - piece.squash.depth, 1),
    height: max(piece.size.height - total.height - piece.squash.height, 1),
  }

  around_parts(shrunk, piece.parts, is_off, piece.parts.size)
}

// The smallest box around `core` and the parts that are on, among the first `count`.
spec fn around_parts(core: Dimensions, parts: [Part], is_off: [Bool], count: Int) -> Dimensions {
  claim if count <= parts.size and count <= is_off.size {
    every box: Dimensions {
      geometry.lies_within(result, box)
        == (geometry.lies_within(core, box)
          and every i in 0..count { is_off[i] or geometry.lies_within(parts[i].size, box) })
    }
  }

  if count <= 0 or count > parts.size or count > is_off.size { return core }
  before = around_parts(core, parts, is_off, count - 1)
  if is_off[count - 1] { before } else { before.enclosing(parts[count - 1].size) }
}
