// The administrator adds accounts, and hands out their tokens.
import json { Json }
import sql { Row }
import server/auth
import server/db { Page, Tx }
import server/http { SignedIn }
import server/row
import ./access { Admin, Role }
import ./routes
import ./wire { Name, Paging }

pub fn add_routes(edit router: http.Router<Text>) {
  routes.add_read(edit router, "GET /accounts", list_accounts)
  routes.add_write(edit router, "POST /accounts", add_account)
  routes.add_write(edit router, "DELETE /accounts/:id/token", revoke_token)
}

// A token is never stored, so a retry can't be sent the same one. It gets a new one.
pub fn add_new_token_route(edit router: http.Router<Text>) {
  routes.add_write(edit router, "POST /accounts/:id/token", replace_token, key: :ignored)
}

data Account is Json, Row { id: Int, name: Text, role: Role, has_token: Bool }

fn list_accounts(caller: SignedIn<Text>, edit tx: Tx, paging: Paging) -> Page<Account> {
  rows: sql.Rows<Account> =
    "select id, name, role, token_hash is not null as has_token from {access.accounts(caller)}"
  tx.page<Account>(rows, "id", paging.page())
}

data NewAccount is Json { name: Name, role: Role }

fn add_account(admin: Admin, edit tx: Tx, new: NewAccount) -> http.Response {
  token = auth.new_token()
  id = row.required(tx.execute_one<Int>("""
    insert into {access.accounts_to_edit(admin)} (name, role, token_hash)
    values ({new.name}, {new.role}, {token.hash}) returning id
    """))
  http.json(201, json.object().put("id", id).finish()).with_token("token", token)
}

// The account's last token stops working.
fn replace_token(admin: Admin, edit tx: Tx, id: Int) -> http.Response {
  token = auth.new_token()
  accounts = access.accounts_to_edit(admin)
  tx.must_change("update {accounts} set token_hash = {token.hash} where id = {id}")
  http.json_with_token(201, "token", token)
}

fn revoke_token(admin: Admin, edit tx: Tx, id: Int) {
  tx.must_change("update {access.accounts_to_edit(admin)} set token_hash = null where id = {id}")
}
