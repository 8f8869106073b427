// The couple's credit. Its balance is the sum of its entries, which are only ever added to.
import json { Json }
import sql { Row }
import server/db { Tx }
import server/http
import server/owned { Tenant }
import server/row
import server/verbs { Verbs }
import ./access { Couple, Shop }
import ./units { Amount }

pub fn add_routes(edit router: http.Router<Text>) {
  router.query("GET /registries/:registry/credit", show_to_couple)
  router.query("GET /shop/registries/:registry/credit", show_to_shop)
}

pub type Kind = returned | write_off | order | cancel
pub Kind is Json { returned as "return" }
pub Kind is Row { returned as "return" }

pub data Entry { kind: Kind, cents: Int, item_id: Int, gift_id: Int? }
pub Entry is Json
pub Entry is Row

// An order that used no credit has no entry, and nor has its cancellation.
pub fn add(edit tx: Tx, registry: Tenant, entry: Entry) {
  if entry.cents != 0 { tx.insert(access.credit_entries(registry), entry) }
}

// A change has locked its registry, so nobody else can spend this before it commits.
pub fn balance(edit tx: Tx, registry: Tenant) -> Amount {
  entries = access.credit_entries(registry)
  row.required(tx.one<Amount>("select coalesce(sum(cents), 0)::bigint from {entries}"))
}

data Statement is Json { balance_cents: Int, entries: List<Entry> }

fn show_to_couple(couple: Couple, edit tx: Tx) -> Statement { statement(edit tx, couple.registry) }

fn show_to_shop(shop: Shop, edit tx: Tx) -> Statement { statement(edit tx, shop.registry) }

fn statement(edit tx: Tx, registry: Tenant) -> Statement {
  entries = tx.all<Entry>("select * from {access.credit_entries(registry)} order by id")
  Statement { balance_cents: entries.sum(entry => entry.cents), entries }
}
