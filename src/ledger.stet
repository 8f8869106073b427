// The couple's credit. Its balance is the sum of its entries, which are only ever added to.
import json { Json }
import sql { Row }
import server/db { Tx }
import server/http
import server/owned { Tenant }
import server/verbs { Verbs }
import ./access { Couple, Shop }

pub fn add_routes(edit router: http.Router<Text>) {
  router.query("GET /registries/:registry/credit", show_to_couple)
  router.query("GET /shop/registries/:registry/credit", show_to_shop)
}

pub type Kind = returned | write_off
pub Kind is Json { returned as "return" }
pub Kind is Row { returned as "return" }

pub data Entry { kind: Kind, cents: Int, item_id: Int, gift_id: Int? }
pub Entry is Json
pub Entry is Row

pub fn add(edit tx: Tx, registry: Tenant, entry: Entry) {
  tx.insert(access.credit_entries(registry), entry)
}

data Statement is Json { balance_cents: Int, entries: List<Entry> }

fn show_to_couple(couple: Couple, edit tx: Tx) -> Statement { statement(edit tx, couple.registry) }

fn show_to_shop(shop: Shop, edit tx: Tx) -> Statement { statement(edit tx, shop.registry) }

fn statement(edit tx: Tx, registry: Tenant) -> Statement {
  entries = tx.all<Entry>("select * from {access.credit_entries(registry)} order by id")
  Statement { balance_cents: entries.sum(entry => entry.cents), entries }
}
