// Couples and guests sign themselves up, and get the token that they sign in with.
import json { Json }
import server/auth
import server/db { Tx }
import server/http { Anyone }
import server/rate
import server/verbs { Verbs }
import ./access { Role }

pub fn add_routes(edit router: http.Router<Text>) {
  // A token is never stored, so a retry can't be sent the same one. It gets a new one.
  router.change("POST /sign-up", sign_up, key: :ignored)
}

type Name = Text where 1 <= it.char_count() <= 100 and not it.is_blank()

// A roomful of guests may share one address.
type SignUps {}
SignUps is http.Limit { rate = rate.Rate { name: "sign_ups", n: 200, per: 1h } }

data NewCustomer is Json { name: Name }

fn sign_up(_: Anyone<SignUps>, edit tx: Tx, new: NewCustomer) -> http.Response {
  token = auth.new_token()
  tx.execute("""
    insert into {access.new_accounts()} (name, role, token_hash)
    values ({new.name}, {Role.customer}, {token.hash})
    """)
  http.json_with_token(201, "token", token)
}
