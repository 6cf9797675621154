// Who is calling, and which rows they may reach. A statement takes each table from one of these
// functions, and each asks for a caller in the right role, so a handler can't forget the check.

import json { Json }
import keys
import sql { Row }
import server/auth
import server/http { SignedIn, Staff }
import server/row_ids
import server/tables
import server/verbs

// ## Callers

// In order of rank, since the library knows a role by its number.
pub type Role = crew | surveyor | office
pub Role is Json
pub Role is Row

pub type Employee = SignedIn<Text>
pub type Surveyor = verbs.HasRole<Text, 1>  // or the office, which outranks them
pub type Office = Staff<Text>

// The first migration adds this account, which is the office's.
pub const admin_id: Str = "1"

data TokenOwner is Row { id: Int, role: Role }

// The admin's token is a setting. Every other is stored, as its hash.
pub fn sign_in(request: http.SignInRequest, admin_token: keys.Key) -> auth.SignIn<Text> {
  proof = auth.verify_key("ADMIN_TOKEN", request.bearer(), admin_token) catch e {
    return auth.key_unavailable(e)
  }

  if proof is not none {
    return auth.by_proof_lookup(proof, _ => :found(copy admin_id, Int(Role.office)))
  }

  auth.by_hash(request.bearer(), hash => {
    owner = Accounts.whole().find_by_token<TokenOwner>("token_hash", hash) else return :unknown
    :found("{owner.id}", Int(owner.role))
  })
}

// ## Tables
// The service belongs to one moving company, so everyone who is signed in may read every move.
// What they may change depends on their role.

pub type Accounts {}

Accounts is tables.OfMember {
  name = "account"
  member_column = "id"
}

pub type Moves {}
Moves is tables.Shared { name = "move" }

// This allows an `Id<Moves>`. A change that replies with a row's text needs one, so that the reply
// isn't repeated after the row has been deleted.
pub Moves is row_ids.Table {
  Key = Int
  fn column() -> row_ids.Column { Moves.whole().ids_in("id") }
}

pub type Rooms {}
Rooms is tables.Shared { name = "room" }

pub type Openings {}
Openings is tables.Shared { name = "opening" }

pub type Items {}

Items is tables.Shared {
  name = "item"
  fixed = ["move_id"]
}

pub fn editable_accounts(office: Office) -> sql.Writable<Accounts, sql.Everyone> {
  Accounts.whole().for_staff(office)
}

pub fn moves(_: Employee) -> sql.Rows<Moves> { Moves.rows().read_only() }

pub fn editable_moves(_: Office) -> sql.Writable<Moves, sql.Everyone> { Moves.rows() }

pub fn rooms(_: Employee) -> sql.Rows<Rooms> { Rooms.rows().read_only() }
pub fn editable_rooms(_: Surveyor) -> sql.Writable<Rooms, sql.Everyone> { Rooms.rows() }

pub fn openings(_: Employee) -> sql.Rows<Openings> { Openings.rows().read_only() }
pub fn editable_openings(_: Surveyor) -> sql.Writable<Openings, sql.Everyone> { Openings.rows() }

pub fn items(_: Employee, move_id: Int) -> sql.Rows<Items> { items_of(move_id).read_only() }

pub fn editable_items(_: Surveyor, move_id: Int) -> sql.Writable<Items, sql.Everyone> {
  items_of(move_id)
}

fn items_of(move_id: Int) -> sql.Writable<Items, sql.Everyone> {
  Items.rows().where("move_id = {move_id}")
}
