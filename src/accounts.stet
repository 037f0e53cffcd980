// Admins add accounts, and hand out and revoke their tokens.
import error
import json { Json }
import sql { Row }
import server/auth
import server/db { Page, Tx }
import server/http { Created }
import server/row
import server/verbs { Verbs }
import ./access { Admin, Identity, ReadingAdmin, Role }
import ./inputs { Name, Paging }

pub fn add_routes(edit router: http.Router<Identity>) {
  router.read("GET /accounts", list_accounts)
  router.change("POST /accounts", add_account)

  // A token is never stored, so a retry can't be sent the same one. It gets a new one.
  router.change("POST /accounts/:id/token", replace_token, key: :ignored)
  router.change("DELETE /accounts/:id/token", revoke_token)
}

data Account is Json, Row { id: Int, name: Text, role: Role, vessel_id: Int? }

fn list_accounts(admin: ReadingAdmin, paging: Paging) -> Page<Account> {
  db.page<Account>(access.accounts_to_read(admin), "id", paging.page())
}

data NewAccount is Json { name: Name, role: Role, vessel_id: Int? = none }
data Added is Json, Row { id: Int }

fn add_account(admin: Admin, edit tx: Tx, new: NewAccount) -> Created<Added> {
  if (new.role == :captain) != (new.vessel_id is not none) {
    fail inputs.invalid("vessel_id", "is needed for a captain, and for nobody else")
  }

  if new.vessel_id is some(vessel_id) {
    inputs.check_exists(edit tx, access.vessels(admin.staff), "vessel_id", vessel_id)
  }

  Created(row.required(tx.execute_one<Added>("""
    insert into {access.accounts(admin)} (name, role, vessel_id)
    values ({new.name}, {new.role}, {new.vessel_id}) returning *
    """)))
}

// The account's last token stops working.
fn replace_token(admin: Admin, edit tx: Tx, id: Int) -> http.Response {
  check_token_is_stored(id)
  token = auth.new_token()
  tx.must_change("update {access.accounts(admin)} set token_hash = {token.hash} where id = {id}")
  http.json_with_token(201, "token", token)
}

fn revoke_token(admin: Admin, edit tx: Tx, id: Int) {
  check_token_is_stored(id)
  tx.must_change("update {access.accounts(admin)} set token_hash = null where id = {id}")
}

fn check_token_is_stored(account_id: Int) {
  if account_id == access.admin_id {
    fail error.conflict(
      "To end this account's token, change ADMIN_TOKEN and restart every copy of the server.",
      code: "token_is_a_setting",
    )
  }
}
