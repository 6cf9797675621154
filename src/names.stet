// What people call an account, a move, a room, an opening, an item or a part.
import error

pub type Name = Text where 1 <= it.char_count() <= 100

// The 400 for a name that an earlier one in the same list already has.
pub fn used_twice(field: Str) -> error.Error {
  error.with_field(error.bad_request("is used twice"), field)
}
