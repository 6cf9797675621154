// The office adds accounts, and hands out their tokens.
import error
import json { Json }
import sql { Row }
import server/auth
import server/db { Page, Tx }
import server/http { Created }
import server/owned
import server/row
import server/verbs { Verbs }
import ./access { Bearer, Office, Role }
import ./added { Added }
import ./names { Name }

pub fn add_routes(edit router: http.Router<Bearer>) {
  router.change("POST /accounts", add_account)
  router.read("GET /accounts", list_accounts)
  router.change("DELETE /accounts/:id", delete_account)

  // A token is never stored, so a retry can't be sent the same one. It gets a new one.
  router.change("POST /accounts/:id/token", replace_token, key: :ignored)
}

data NewAccount is Json { name: Name, role: Role }

fn add_account(office: Office, edit tx: Tx, new: NewAccount) -> Created<Added> {
  Created(row.required(tx.execute_one<Added>("""
    insert into {access.editable_accounts(office)} (name, role) values ({new.name}, {new.role})
    returning *
    """)))
}

data Account is Json, Row { id: Int, name: Text, role: Role }

fn list_accounts(office: Office, paging: owned.Wanted<100>) -> Page<Account> {
  db.page<Account>(access.editable_accounts(office).read_only(), "id", paging.page())
}

// ADMIN_TOKEN goes on working whatever is saved, so no request may seem to have shut it out.
fn check_not_admin(id: Int) {
  if id == access.admin_id {
    fail error.conflict("the admin's account stays, and its only token is ADMIN_TOKEN")
  }
}

fn delete_account(office: Office, edit tx: Tx, id: Int) {
  check_not_admin(id)
  tx.must_change("delete from {access.editable_accounts(office)} where id = {id}")
}

// The account's last token stops working. `must_change` fails with 404 if no row matches.
fn replace_token(office: Office, edit tx: Tx, id: Int) -> http.Response {
  check_not_admin(id)
  token = auth.new_token()
  tx.must_change(
    "update {access.editable_accounts(office)} set token_hash = {token.hash} where id = {id}"
  )
  http.json_with_token(201, "token", token)
}
