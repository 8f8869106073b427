// Loads and saves wishes. Every change to one goes through `update`.
import error
import sql { Row }
import server/db { Tx }
import server/db_group
import server/owned { Tenant }
import server/row
import ./access
import ./rules
import ./wishes { Contribution, Gift, Heading, Item, Wish }

fn tables_of(edit wish: Wish, edit tables: db_group.Tables) {
  tables.row("wish (registry_id, id)", edit wish.heading)
  tables.rows("item (registry_id, wish_id, id)", edit wish.items)
  tables.rows("gift (registry_id, wish_id, id)", edit wish.gifts)
  tables.rows("contribution (registry_id, wish_id, id)", edit wish.contributions)
}

// These claims are proved for each change that any route makes.
fn keep_rules<T: Owned>(
  edit wish: Wish,
  now: Moment,
  change: pure fn(edit Wish, Moment) -> T fails error.Error,
) -> T {
  claim if succeeds { rules.are_kept(old wish, wish) }
  claim if succeeds { rules.keeps_record(old wish, wish) }
  claim if succeeds { rules.frees_lapsed(old wish, wish, now) }

  wish.free_lapsed(now)
  spec freed = wish
  outcome = change(edit wish, now)

  // Each function that a change calls has these two claims, and the rest follows from them.
  prove rules.are_kept(freed, wish)
  prove rules.keeps_record(freed, wish)
  proof rules.lapses_reopen_nothing(old wish, freed, wish)
  outcome
}

// Saves what `change` does to a wish, unless it fails. Returns its result, and the wish as it's now
// stored. A wish that doesn't exist is empty.
pub fn update<T: Owned>(
  edit tx: Tx,
  registry: Tenant,
  wish_id: Int,
  change: pure fn(edit Wish, Moment) -> T fails error.Error,
) -> (T, Wish) {
  key = access.wish_key(registry, wish_id)
  now = Clock.now()
  db_group.update(edit tx, key, Wish {}, tables_of, rules.is_sound, wish => {
    keep_rules(edit wish, now, change)
  })
}

pub fn wish_of_item(edit tx: Tx, registry: Tenant, item_id: Int) -> Int {
  error.found(tx.one<Int>("select wish_id from {access.items(registry)} where id = {item_id}"))
}

pub fn wish_of_gift(edit tx: Tx, registry: Tenant, gift_id: Int) -> Int {
  error.found(tx.one<Int>("select wish_id from {access.gifts(registry)} where id = {gift_id}"))
}

const max_gifts_per_registry = 10_000

// This counts what guests have signed a card for, and what the couple has ordered.
pub fn require_room_for_gift(edit tx: Tx, registry: Tenant) {
  gifts = row.required(tx.one<Int>("""
    select count(*) from {access.gifts(registry)}
    where card_id is not null or credit_cents is not null
    """))
  contributions = row.required(tx.one<Int>("select count(*) from {access.contributions(registry)}"))
  if gifts + contributions >= max_gifts_per_registry { fail error.conflict(code: "too_many_gifts") }
}

data HeadingRow is Row { id: Int, heading: Heading }
data ItemRow is Row { id: Int, wish_id: Int, item: Item }
data GiftRow is Row { id: Int, wish_id: Int, gift: Gift }
data ContributionRow is Row { id: Int, wish_id: Int, contribution: Contribution }

// Returns a registry's wishes by their ids, in the order that they were listed.
pub fn load_all(edit tx: Tx, registry: Tenant) -> Map<Int, Wish> {
  var all = Map<Int, Wish>()
  for row in tx.all<HeadingRow>("select * from {access.wishes(registry)} order by id") {
    all[row.id] = Wish { heading: row.heading }
  }

  for row in tx.all<ItemRow>("select * from {access.items(registry)} order by id") {
    all[row.wish_id].items[row.id] = row.item
  }

  for row in tx.all<GiftRow>("select * from {access.gifts(registry)} order by id") {
    all[row.wish_id].gifts[row.id] = row.gift
  }

  contributions = access.contributions(registry)
  for row in tx.all<ContributionRow>("select * from {contributions} order by id") {
    all[row.wish_id].contributions[row.id] = row.contribution
  }

  now = Clock.now()
  for _, edit wish in all { wish.free_lapsed(now) }
  all
}
