// Finance adds accounts, and hands out their tokens.
import error
import json { Json }
import sql { Row }
import server/auth
import server/db { Page, Tx }
import server/http { Created }
import server/row
import server/row_ids { Id }
import server/verbs { Verbs }
import ./access { Accounts, Clients, Finance, Role }
import ./fields { Name, Paging }
import ./requests { NoBody }

pub fn add_routes(edit router: http.Router<Text>) {
  router.query("GET /accounts", list_accounts)
  router.change("DELETE /accounts/:id/token", revoke_token)
  router.change("POST /accounts", add_account)

  // A token is never stored, so a retry can't be sent the same one. It gets a new one.
  router.change("POST /accounts/:id/token", replace_token, key: :ignored)
}

data NewAccount is Json { name: Name, role: Role, client_id: Id<Clients>? }
data Account is Json, Row { id: Id<Accounts>, name: Text, role: Role, client_id: Id<Clients>? }

fn list_accounts(finance: Finance, edit tx: Tx, paging: Paging) -> Page<Account> {
  tx.page<Account>(access.accounts(finance), "id", paging.page())
}

fn add_account(finance: Finance, edit tx: Tx, new: NewAccount) -> Created<Account> {
  error.check(
    (new.role is :client) == (new.client_id is not none),
    "A client's account needs a client_id, and no other may have one.",
  )

  if new.client_id is some(id) {
    _ = error.found(
      tx.one<Int>("select id from {access.editable_clients(finance)} where id = {id}")
    )
  }

  Created(row.required(tx.execute_one<Account>("""
    insert into {access.accounts(finance)} (name, role, client_id)
    values ({new.name}, {new.role}, {new.client_id}) returning *
    """)))
}

// The account's last token stops working.
fn replace_token(finance: Finance, edit tx: Tx, id: Id<Accounts>, _: NoBody) -> http.Response {
  refuse_admin(id)
  token = auth.new_token()
  tx.must_change("update {access.accounts(finance)} set token_hash = {token.hash} where id = {id}")
  http.json_with_token(201, "token", token)
}

fn revoke_token(finance: Finance, edit tx: Tx, id: Id<Accounts>, _: NoBody) {
  refuse_admin(id)
  tx.must_change("update {access.accounts(finance)} set token_hash = null where id = {id}")
}

// Otherwise the admin's token would seem to have ended, and would still work.
fn refuse_admin(id: Id<Accounts>) {
  if id == access.account_id(access.admin_id) {
    fail error.conflict("That account's token is the setting ADMIN_TOKEN.", code: "admin_token")
  }
}
