// A move is one customer's job. The office opens it, and sets the clearance that it needs.
import error
import json { Json }
import sql { Row }
import server/db { Page, Tx }
import server/http { Created }
import server/owned
import server/row
import server/row_ids { Id }
import server/verbs { Verbs }
import ./access { Bearer, Employee, Moves, Office }
import ./geometry { Clearance }
import ./names { Name }
import ./tags

pub fn add_routes(edit router: http.Router<Bearer>) {
  router.change("POST /moves", add_move)
  router.read("GET /moves", list_moves)
  router.query("GET /moves/:move_id", show_move)
  router.change("PUT /moves/:move_id", replace_move)
  router.change("DELETE /moves/:move_id", delete_move)
}

data NewMove is Json { name: Name, clearance: Clearance }
pub data Move is Json, Row { id: Id<Moves>, name: Text, clearance: Clearance }

// Fails with 404 if there's no such move.
pub fn find(edit tx: Tx, employee: Employee, move_id: Int) -> Move {
  error.found(tx.find<Move>(access.moves(employee), move_id))
}

fn add_move(office: Office, edit tx: Tx, new: NewMove) -> Created<Move> {
  Created(row.required(tx.execute_one<Move>("""
    insert into {access.editable_moves(office)} (name, clearance)
    values ({new.name}, {new.clearance}) returning *
    """)))
}

fn list_moves(employee: Employee, paging: owned.Wanted<100>) -> Page<Move> {
  db.page<Move>(access.moves(employee), "id desc", paging.page())
}

fn show_move(employee: Employee, edit tx: Tx, move_id: Int) -> http.Response {
  tags.reply(find(edit tx, employee, move_id))
}

fn replace_move(
  office: Office,
  edit tx: Tx,
  request: http.Request,
  move_id: Int,
  new: NewMove,
) -> Move {
  tags.check_unchanged<Move>(request, () => find(edit tx, office.caller(), move_id))
  error.found(tx.execute_one<Move>("""
    update {access.editable_moves(office)} set name = {new.name}, clearance = {new.clearance}
    where id = {move_id} returning *
    """))
}

fn delete_move(office: Office, edit tx: Tx, request: http.Request, move_id: Int) {
  tags.check_unchanged<Move>(request, () => find(edit tx, office.caller(), move_id))
  tx.must_change("delete from {access.editable_moves(office)} where id = {move_id}")
}
