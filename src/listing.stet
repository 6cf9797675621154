// An item as the surveyor lists it: a piece of furniture, where it stands, and where it's going.
import error
import json { Json }
import ./furniture { Part, Piece, Savings }
import ./geometry { Dimension, Dimensions, Direction }
import ./names { Name }

const max_parts = 10

// The piece stands upright in this room, with its width running this way.
pub data Spot is Json { room: Name, width_runs: Direction }

pub type PartList = List<Part> where it.size <= max_parts, "can have at most 10 parts"

// `squash` is how much smaller the piece gets when it's strapped. `to` may be left out until the
// new home has been surveyed.
pub data Listing is Json {
  name: Name,
  size: Dimensions,
  squash: Savings = Savings {},
  keep_upright: Bool = false,
  parts: PartList = [],
  from: Spot,
  to: Spot? = none,
}

// ## The rules, for claims

spec fn is_sound_part(item: Listing, index: Size) -> Bool {
  part = item.parts.get(index) else return false
  part.size.width <= item.size.width
    and part.size.depth <= item.size.depth
    and part.size.height <= item.size.height
    and every earlier in 0..index { item.parts[earlier].name != part.name }
}

pub spec fn is_sound(item: Listing) -> Bool {
  (every index in 0..item.parts.size { is_sound_part(item, index) })
    and item.parts.sum(part => part.saves.width) + item.squash.width < item.size.width
    and item.parts.sum(part => part.saves.depth) + item.squash.depth < item.size.depth
    and item.parts.sum(part => part.saves.height) + item.squash.height < item.size.height
}

// This is asked of an item as it's saved. It's no part of `is_sound`, since older items may lack
// it.
pub spec fn has_possible_savings(item: Listing) -> Bool {
  every part in item.parts {
    part.saves.width <= part.size.width
      and part.saves.depth <= part.size.depth
      and part.saves.height <= part.size.height
  }
}

pub spec fn describes(item: Listing, piece: Piece) -> Bool {
  piece.size == item.size
    and piece.squash == item.squash
    and piece.keep_upright == item.keep_upright
    and piece.parts == item.parts
}

// ## The code

pub fn Listing.to_piece(self) -> Piece {
  claim succeeds == is_sound(self)
  claim if succeeds { describes(self, result) }

  @check_parts_and_squash()
  Piece { size: @size, squash: @squash, keep_upright: @keep_upright, parts: @parts }
}

// Fails with 400 if they couldn't belong to the piece.
pub fn Listing.check_parts_and_squash(self) {
  claim succeeds == is_sound(self)

  for index, part in @parts {
    if @parts[..index].any(earlier => earlier.name == part.name) {
      fail names.used_twice("parts[{index}].name")
    }

    if not @size.encloses(part.size) {
      fail error.with_field(
        error.bad_request("can't be larger than the piece"),
        "parts[{index}].size",
      )
    }
  }

  if not furniture.leaves_a_body(@size, @parts) {
    fail error.with_field(error.bad_request("must leave something of the piece"), "parts")
  }

  if not furniture.leaves_a_body(@size, @parts, @squash) {
    fail error.with_field(error.bad_request("must leave something of the piece"), "squash")
  }
}

// Fails with 400 at the first saving that's larger than its part.
pub fn Listing.check_savings(self) {
  claim succeeds == has_possible_savings(self)

  for index, part in @parts {
    if part.saves.width > part.size.width { fail saves_too_much(index, :width) }
    if part.saves.depth > part.size.depth { fail saves_too_much(index, :depth) }
    if part.saves.height > part.size.height { fail saves_too_much(index, :height) }
  }
}

fn saves_too_much(index: Int, dimension: Dimension) -> error.Error {
  error.with_field(
    error.bad_request("can't be more than the part's own size"),
    "parts[{index}].saves.{dimension.name}",
  )
}
