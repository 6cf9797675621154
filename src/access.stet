// Who is calling, and which rows they may reach. A statement takes each table from one of these
// functions, and each asks for a caller in the right role, so a handler can't forget the check.

import error
import json { Json }
import keys
import sql { Row }
import server/auth
import server/db { Tx }
import server/http { SignedIn, Staff }
import server/row_ids
import server/tables
import server/verbs

// ## Callers

// In order of rank, since the library knows a role by its number.
pub type Role = crew | surveyor | office
pub Role is Json
pub Role is Row

// The first migration adds this account, which is the office's.
pub const admin_id = 1

// Who signed in, and by which stored token. There's no hash for ADMIN_TOKEN, which is a setting.
pub type Bearer { account_id: Int, token_hash: [u8; 32]? }

fn Bearer.account(self) -> Text { "{@account_id}" }

data TokenOwner is Row { id: Int, role: Role }

pub fn sign_in(request: http.SignInRequest, admin_token: keys.Key) -> auth.SignIn<Bearer> {
  proof = auth.verify_key("ADMIN_TOKEN", request.bearer(), admin_token) catch e {
    return auth.key_unavailable(e)
  }

  if proof is not none {
    admin = Bearer { account_id: admin_id, token_hash: none }
    return auth.by_proof_lookup_with_id(proof, _ => :found(admin, Int(Role.office)), Bearer.account)
  }

  auth.by_hash_with_id(request.bearer(), find_bearer, Bearer.account)
}

fn find_bearer(take hash: [u8; 32]) -> auth.LookupResult<Bearer> {
  owner = Accounts.whole().find_by_token<TokenOwner>("token_hash", hash) else return :unknown
  :found(Bearer { account_id: owner.id, token_hash: hash }, Int(owner.role))
}

// Anyone who has signed in may read.
pub type Employee = SignedIn<Bearer>

// These two may write. A request signs in before its body arrives, and its token can end in
// between, so they're only admitted if it's still there in the write's own transaction.
pub check Surveyor { pub caller: Employee }  // or the office, which outranks them
pub check Office { staff: Staff<Bearer> }

pub fn Office.caller(self) -> Employee { http.caller_of_staff(@staff) }

pub Surveyor is verbs.Caller<Bearer> {
  checks = ["surveyor", "live token"]
  role = Int(Role.surveyor)

  fn admit(take by: Employee, _given: (), edit tx: Tx) -> Surveyor {
    check_token(edit tx, by)
    Surveyor { caller: by }
  }
}

pub Office is verbs.Caller<Bearer> {
  checks = ["office", "live token"]

  fn admit(take by: Staff<Bearer>, _given: (), edit tx: Tx) -> Office {
    check_token(edit tx, http.caller_of_staff(by))
    Office { staff: by }
  }
}

fn check_token(edit tx: Tx, caller: Employee) {
  hash = caller.id.token_hash else return
  own_account = Accounts.readable(caller.owner())
  if tx.one<Int>("select id from {own_account} where token_hash = {hash}") is none {
    fail error.new(401, code: "token_ended")
  }
}

// ## Tables
// The service belongs to one moving company, so everyone who is signed in may read every move.
// What they may change depends on their role.

pub type Accounts {}

Accounts is tables.OfMember {
  name = "account"
  member_column = "id"
}

pub type Moves {}
Moves is tables.Shared { name = "move" }

// This allows an `Id<Moves>`. A change that replies with a row's text needs one, so that the reply
// isn't repeated after the row has been deleted.
pub Moves is row_ids.Table {
  Key = Int
  fn column() -> row_ids.Column { Moves.whole().ids_in("id") }
}

pub type Rooms {}
Rooms is tables.Shared { name = "room" }

pub type Openings {}
Openings is tables.Shared { name = "opening" }

pub type Items {}

Items is tables.Shared {
  name = "item"
  fixed = ["move_id"]
}

pub fn editable_accounts(office: Office) -> sql.Writable<Accounts, sql.Everyone> {
  Accounts.whole().for_staff(office.staff)
}

pub fn moves(_: Employee) -> sql.Rows<Moves> { Moves.rows().read_only() }

pub fn editable_moves(_: Office) -> sql.Writable<Moves, sql.Everyone> { Moves.rows() }

pub fn rooms(_: Employee) -> sql.Rows<Rooms> { Rooms.rows().read_only() }
pub fn editable_rooms(_: Surveyor) -> sql.Writable<Rooms, sql.Everyone> { Rooms.rows() }

pub fn openings(_: Employee) -> sql.Rows<Openings> { Openings.rows().read_only() }
pub fn editable_openings(_: Surveyor) -> sql.Writable<Openings, sql.Everyone> { Openings.rows() }

pub fn items(_: Employee, move_id: Int) -> sql.Rows<Items> { items_of(move_id).read_only() }

pub fn editable_items(_: Surveyor, move_id: Int) -> sql.Writable<Items, sql.Everyone> {
  items_of(move_id)
}

fn items_of(move_id: Int) -> sql.Writable<Items, sql.Everyone> {
  Items.rows().where("move_id = {move_id}")
}
