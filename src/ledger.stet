// The couple's credit. Its balance is the sum of its entries, which are only ever added to.
import json { Json }
import sql { Row }
import server/db { Tx }
import server/http
import server/owned { Tenant }
import server/row
import server/verbs { Verbs }
import ./access { Couple, NoBody, Shop }
import ./registries
import ./store
import ./units { Amount }
import ./views { WishView }

pub fn add_routes(edit router: http.Router<Text>) {
  router.query("GET /registries/:registry/credit", show_to_couple)
  router.query("GET /shop/registries/:registry/credit", show_to_shop)
  router.change("POST /registries/:registry/items/:id/close-fund", close_fund)
}

pub type Kind = returned | write_off | fund | order | cancel
pub Kind is Json { returned as "return" }
pub Kind is Row { returned as "return" }

// Only a fund's has no gift.
pub data Entry { kind: Kind, cents: Int, item_id: Int, gift_id: Int? }
pub Entry is Json
pub Entry is Row

// No entry is of 0 cents, so there's none for an unsettled return or write-off, or for an order
// that used no credit.
pub fn add(edit tx: Tx, registry: Tenant, entry: Entry) {
  if entry.cents != 0 { tx.insert(access.credit_entries(registry), entry) }
}

// A change has locked its registry, so nobody else can spend this before it commits.
pub fn balance(edit tx: Tx, registry: Tenant) -> Amount {
  entries = access.credit_entries(registry)
  row.required(tx.one<Amount>("select coalesce(sum(cents), 0)::bigint from {entries}"))
}

fn close_fund(couple: Couple, edit tx: Tx, id: Int, _: NoBody) -> WishView {
  wish_id = store.wish_of_item(edit tx, couple.registry, id)
  registries.require_wedding_is_over(edit tx, couple)
  (cents, saved) = store.update(edit tx, couple.registry, wish_id, (wish, _) => wish.close_fund(id))
  add(edit tx, couple.registry, Entry { kind: :fund, cents, item_id: id, gift_id: none })
  views.wish_view(wish_id, saved)
}

data Statement is Json { balance_cents: Int, entries: List<Entry> }

fn show_to_couple(couple: Couple, edit tx: Tx) -> Statement { statement(edit tx, couple.registry) }

fn show_to_shop(shop: Shop, edit tx: Tx) -> Statement { statement(edit tx, shop.registry) }

fn statement(edit tx: Tx, registry: Tenant) -> Statement {
  entries = tx.all<Entry>("select * from {access.credit_entries(registry)} order by id")
  Statement { balance_cents: entries.sum(entry => entry.cents), entries }
}
