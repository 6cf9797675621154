// Saves and reads the surveys of a move's two homes. A survey is always replaced as a whole.
import error
import json { Json }
import sql { Row }
import server/db { Tx }
import server/http
import server/verbs { Verbs }
import ./access { Bearer, Employee, Surveyor }
import ./moves
import ./survey { Survey, SurveyedOpening, SurveyedRoom }
import ./tags

pub fn add_routes(edit router: http.Router<Bearer>) {
  router.query("GET /moves/:move_id/homes/:which", show_survey)
  router.with(http.Options { max_body: 2_000_000 }, group => {
    group.change("PUT /moves/:move_id/homes/:which", save_survey)
  })
}

pub type Which = old | new
pub Which is Json
pub Which is Row

data RoomRow is Row { move_id: Int, home: Which, position: Int, room: SurveyedRoom }
data OpeningRow is Row { move_id: Int, home: Which, position: Int, opening: SurveyedOpening }

// Returns none if that home hasn't been surveyed.
pub fn find(edit tx: Tx, employee: Employee, move_id: Int, which: Which) -> Survey? {
  rooms = tx.all<SurveyedRoom>("""
    select * from {access.rooms(employee)} where move_id = {move_id} and home = {which}
    order by position
    """)
  if rooms.is_empty() { return none }
  openings = tx.all<SurveyedOpening>("""
    select * from {access.openings(employee)} where move_id = {move_id} and home = {which}
    order by position
    """)
  Survey { rooms, openings }
}

pub fn has_room(edit tx: Tx, employee: Employee, move_id: Int, which: Which, name: Str) -> Bool {
  tx.one<Int>("""
    select position from {access.rooms(employee)}
    where move_id = {move_id} and home = {which} and name = {name}
    """)
    is not none
}

fn show_survey(employee: Employee, edit tx: Tx, move_id: Int, which: Which) -> http.Response {
  tags.reply(error.found(find(edit tx, employee, move_id, which)))
}

fn save_survey(
  surveyor: Surveyor,
  edit tx: Tx,
  request: http.Request,
  move_id: Int,
  which: Which,
  new: Survey,
) {
  _ = moves.find(edit tx, surveyor.caller, move_id)
  tags.check_unchanged(request, () => find(edit tx, surveyor.caller, move_id, which))
  new.check_names_and_openings()
  check_keeps_rooms(edit tx, surveyor.caller, move_id, which, new)

  (rooms, openings) = (access.editable_rooms(surveyor), access.editable_openings(surveyor))
  tx.execute("delete from {openings} where move_id = {move_id} and home = {which}")
  tx.execute("delete from {rooms} where move_id = {move_id} and home = {which}")
  _ = tx.insert_all(rooms, List.filled_by(new.rooms.size, position => {
    RoomRow { move_id, home: which, position, room: new.rooms[position] }
  }))

  _ = tx.insert_all(openings, List.filled_by(new.openings.size, position => {
    OpeningRow { move_id, home: which, position, opening: new.openings[position] }
  }))
}

// The database would refuse this too, but wouldn't say which item is in the way.
fn check_keeps_rooms(edit tx: Tx, employee: Employee, move_id: Int, which: Which, new: Survey) {
  names: List<Text> = new.rooms.map(room => room.name)
  stranded = tx.one<Int>("""
    select id from {access.items(employee, move_id)}
    where (case when {which is :old} then from_room else to_room end) <> all({names})
    order by id limit 1
    """)
  if stranded is some(item_id) {
    fail error.conflict(
      "item {item_id} is in a room that this survey leaves out",
      code: "room_in_use",
    )
  }
}
