// A move is one customer's job. The office opens it, and sets the clearance that it needs.
import json { Json }
import sql { Row }
import server/db { Tx }
import server/http { Created }
import server/row
import server/row_ids { Id }
import server/verbs { Verbs }
import ./access { Moves, Office }
import ./geometry { Clearance }

pub fn add_routes(edit router: http.Router<Text>) { router.change("POST /moves", add_move) }

type Name = Text where 1 <= it.char_count() <= 100

data NewMove is Json { name: Name, clearance: Clearance }
data Move is Json, Row { id: Id<Moves>, name: Text, clearance: Clearance }

fn add_move(office: Office, edit tx: Tx, new: NewMove) -> Created<Move> {
  Created(row.required(tx.execute_one<Move>("""
    insert into {access.editable_moves(office)} (name, clearance)
    values ({new.name}, {new.clearance}) returning *
    """)))
}
