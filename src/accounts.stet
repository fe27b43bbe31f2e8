// The owner adds managers, and staff hand out tokens.
import json { Json }
import sql { Row }
import server/auth
import server/db { Page, Tx }
import server/http { Created, SignedIn }
import server/row
import server/row_ids { Id }
import server/verbs { Verbs }
import ./access { Accounts, Identity, Owner, Role, Staff }
import ./fields { Name, Paging }

pub fn add_routes(edit router: http.Router<Identity>) {
  router.read("GET /me", show_me)
  router.read("GET /managers", list_managers)
  router.change("POST /managers", add_manager)

  // A token is never stored, so a retry can't be sent the same one. It gets a new one.
  router.change("POST /accounts/:id/token", replace_token, key: :ignored)
  router.change("DELETE /accounts/:id/token", revoke_token)
}

data Account is Json, Row { id: Id<Accounts>, name: Text, role: Role }

fn show_me(user: SignedIn<Identity>) -> Account {
  row.required(db.one<Account>("select id, name, role from {access.own_account(user)}"))
}

fn list_managers(owner: Owner, paging: Paging) -> Page<Account> {
  db.page<Account>(access.managers(owner), "id", paging.page())
}

data NewManager is Json { name: Name }

fn add_manager(owner: Owner, edit tx: Tx, new: NewManager) -> Created<Account> {
  Created(row.required(tx.execute_one<Account>("""
    insert into {access.managers(owner)} (name, role) values ({new.name}, {Role.manager})
    returning id, name, role
    """)))
}

// The account's last token stops working.
fn replace_token(staff: Staff, edit tx: Tx, id: Int) -> http.Response {
  account = access.lock_token(edit tx, staff, id)
  token = auth.new_token()
  tx.must_change(
    "update {account} set token_hash = {token.hash}, token_given_by = {staff.id} where id = {id}"
  )
  http.json_with_token(201, "token", token)
}

data Revocation is Json { signed_out: List<Int> }

// A manager may have kept copies of the tokens that they handed out, so those end too. The lock
// waits for any that they're handing out now.
fn revoke_token(staff: Staff, edit tx: Tx, id: Int) -> Revocation {
  account = access.lock_token(edit tx, staff, id)
  tx.must_change("update {account} set token_hash = null, token_given_by = null where id = {id}")
  signed_out = tx.execute_all<Int>("""
    update {access.tenants(staff)} set token_hash = null, token_given_by = null
    where token_given_by = {id} returning id
    """)

  Revocation { signed_out: signed_out.sorted() }
}
