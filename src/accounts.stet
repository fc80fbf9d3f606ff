// The school's people, and their tokens.
import error
import json { Json }
import sql { Row }
import server/auth
import server/db { Page, Tx }
import server/http { Created, SignedIn }
import server/row
import server/verbs { Verbs }
import ./access { Head, Role, Teacher }
import ./api { Added, Only, Paging }
import ./names { Name }

pub fn add_routes(edit router: http.Router<Text>) {
  router.read("GET /me", show_own_account)
  router.read("GET /accounts", list_accounts)
  router.change("POST /accounts", add_account)
  router.change("DELETE /accounts/:id", close_account)

  // A token is never stored, so a retry can't be sent the same one. It gets a new one.
  router.change("POST /accounts/:id/token", replace_token, key: :ignored)
}

data Account is Json, Row { id: Int, name: Text, role: Role, closed_at: Moment? }

fn show_own_account(caller: SignedIn<Text>) -> Account {
  error.found(db.one<Account>("select id, name, role, closed_at from {access.own_account(caller)}"))
}

fn list_accounts(teacher: Teacher, _only: Only<Paging>, paging: Paging) -> Page<Account> {
  db.page<Account>(access.all_accounts(teacher), "id", paging.page())
}

data NewAccount is Json { name: Name, role: Role }

fn add_account(head: Head, edit tx: Tx, new: NewAccount) -> Created<Added> {
  Created(row.required(tx.execute_one<Added>("""
    insert into {head.accounts()} (name, role) values ({new.name}, {new.role}) returning id
    """)))
}

// The account's last token stops working.
fn replace_token(head: Head, edit tx: Tx, id: Int) -> http.Response {
  refuse_admin(id)
  token = auth.new_token()
  tx.must_change(
    "update {head.accounts()} set token_hash = {token.hash} where id = {id} and closed_at is null"
  )
  http.json_with_token(201, "token", token)
}

// The row stays, since the school's records refer to it.
fn close_account(head: Head, edit tx: Tx, id: Int) {
  refuse_admin(id)
  tx.must_change("""
    update {head.accounts()} set closed_at = now(), token_hash = null
    where id = {id} and closed_at is null
    """)
}

fn refuse_admin(id: Int) {
  if id == access.admin_id {
    fail error.conflict("The admin signs in with the server's ADMIN_TOKEN.", code: "is_admin")
  }
}
