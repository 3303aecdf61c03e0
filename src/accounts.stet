// The registrar adds accounts, and hands out their tokens.
import json { Json }
import sql { Row }
import server/auth
import server/db { Page, Tx }
import server/http { Created, SignedIn }
import server/row
import server/verbs { Verbs }
import ./access { Registrar, Role }
import ./fields { Paging, Title }

pub fn add_routes(edit router: http.Router<Text>) {
  router.query("GET /accounts", list_accounts)
  router.change("POST /accounts", add_account)

  // A token is never stored, so a retry can't be sent the same one. It gets a new one.
  router.change("POST /accounts/:id/token", replace_token, key: :ignored)
}

data Account is Json, Row { id: Int, name: Text, role: Role }

fn list_accounts(caller: SignedIn<Text>, edit tx: Tx, paging: Paging) -> Page<Account> {
  tx.page<Account>(access.visible_accounts(caller), "id", paging.page())
}

data NewAccount is Json { name: Title, role: Role }
data AddedAccount is Json, Row { id: Int }

fn add_account(registrar: Registrar, edit tx: Tx, new: NewAccount) -> Created<AddedAccount> {
  Created(row.required(tx.execute_one<AddedAccount>("""
    insert into {access.managed_accounts(registrar)} (name, role) values ({new.name}, {new.role})
    returning id
    """)))
}

// The account's last token stops working.
fn replace_token(registrar: Registrar, edit tx: Tx, id: Int) -> http.Response {
  token = auth.new_token()
  tx.must_change(
    "update {access.managed_accounts(registrar)} set token_hash = {token.hash} where id = {id}"
  )
  http.json_with_token(201, "token", token)
}
