// Admins keep the accounts, and hand out their tokens.
import error
import json { Json }
import sql { Row }
import server/auth
import server/db { Tx }
import server/http { Created }
import server/row
import server/verbs { Verbs }
import ./access { Admin, Role }
import ./names { Name }
import ./requests { NoFields }

pub fn add_routes(edit router: access.Router) {
  router.read("GET /accounts", list_accounts)
  router.change("POST /accounts", add_account)
  router.change("DELETE /accounts/:id", delete_account)
  router.change("POST /accounts/:id/token", replace_token)
}

data Account is Json, Row { id: Int, name: Name, role: Role }

fn list_accounts(admin: Admin, _: NoFields) -> List<Account> {
  db.all<Account>("select id, name, role from {access.accounts(admin)} order by id")
}

data NewAccount is Json { name: Name, role: Role }
data Added is Json, Row { id: Int }

fn add_account(admin: Admin, edit tx: Tx, new: NewAccount) -> Created<Added> {
  Created(row.required(tx.execute_one<Added>("""
    insert into {access.accounts(admin)} (name, role) values ({new.name}, {new.role})
    returning *
    """)))
}

fn delete_account(admin: Admin, edit tx: Tx, id: Int, _: NoFields) {
  check_token_can_end(id)
  tx.must_change("delete from {access.accounts(admin)} where id = {id}")
}

// The account's last token stops working. `must_change` fails with 404 if no row matches.
fn replace_token(admin: Admin, edit tx: Tx, id: Int, _: NoFields) -> http.Response {
  check_token_can_end(id)
  token = auth.new_token()
  tx.must_change("update {access.accounts(admin)} set token_hash = {token.hash} where id = {id}")
  http.json_with_token(201, "token", token)
}

fn check_token_can_end(id: Int) {
  if id != access.admin_id { return }
  fail error.conflict(
    "This account's token is a setting. To end it, restart the server with another ADMIN_TOKEN.",
    code: "token_is_setting",
  )
}
