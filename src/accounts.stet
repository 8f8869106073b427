// Couples and guests sign themselves up, and get the token that they sign in with. Staff add
// customers and replace their lost tokens, and the admin does the same for staff.
import error
import json { Json }
import sql { Row }
import server/auth
import server/db { Tx }
import server/http { Anyone, Created, SignedIn, Staff }
import server/rate
import server/row
import server/verbs { Verbs }
import ./access { NoBody, Role }
import ./units { Name }

pub fn add_routes(edit router: http.Router<Text>) {
  router.read("GET /me", show_account)
  router.change("POST /shop/accounts", add_account)

  // A token is never stored, so a retry can't be sent the same one. It gets a new one.
  router.change("POST /sign-up", add_customer, key: :ignored)
  router.change("POST /shop/accounts/:id/token", replace_token, key: :ignored)
}

// A roomful of guests may share one address.
type SignUps {}
SignUps is http.Limit { rate = rate.Rate { name: "sign_ups", n: 200, per: 1h } }

data NewCustomer is Json { name: Name }

fn add_customer(_: Anyone<SignUps>, edit tx: Tx, new: NewCustomer) -> http.Response {
  token = auth.new_token()
  tx.execute("""
    insert into {access.new_accounts()} (name, role, token_hash)
    values ({new.name}, {Role.customer}, {token.hash})
    """)
  http.json_with_token(201, "token", token)
}

data Account is Json, Row { id: Int, name: Text, role: Role }

fn show_account(caller: SignedIn<Text>) -> Account {
  row.required(db.one<Account>("select * from {access.own_account(caller)}"))
}

data NewAccount is Json { name: Name, role: Role }
data Added is Json, Row { id: Int }

fn add_account(staff: Staff<Text>, edit tx: Tx, new: NewAccount) -> Created<Added> {
  access.require_may_manage(staff, new.role)
  Created(row.required(tx.execute_one<Added>("""
    insert into {access.accounts_for_staff(staff)} (name, role) values ({new.name}, {new.role})
    returning *
    """)))
}

// The account's last token stops working.
fn replace_token(staff: Staff<Text>, edit tx: Tx, id: Int, _: NoBody) -> http.Response {
  if id == access.admin_id {
    fail error.conflict("the admin's token is the setting ADMIN_TOKEN", code: "admin_token")
  }

  accounts = access.accounts_for_staff(staff)
  role = error.found(tx.one<Role>("select role from {accounts} where id = {id}"))
  access.require_may_manage(staff, role)

  token = auth.new_token()
  tx.must_change("update {accounts} set token_hash = {token.hash} where id = {id}")
  http.json_with_token(201, "token", token)
}
