// Loads and saves wishes. Every change to one goes through `update`.
import error
import sql { Row }
import server/db { Tx }
import server/db_group
import server/owned { Tenant }
import ./access
import ./wishes { Heading, Item, Wish }

fn tables_of(edit wish: Wish, edit tables: db_group.Tables) {
  tables.row("wish (registry_id, id)", edit wish.heading)
  tables.rows("item (registry_id, wish_id, id)", edit wish.items)
}

// Saves what `change` does to a wish, unless it fails. Returns its result, and the wish as it's now
// stored. A wish that doesn't exist is empty.
pub fn update<T: Owned>(
  edit tx: Tx,
  registry: Tenant,
  wish_id: Int,
  change: pure fn(edit Wish) -> T fails error.Error,
) -> (T, Wish) {
  key = access.wish_key(registry, wish_id)
  db_group.update(edit tx, key, Wish {}, tables_of, _ => true, change)
}

data HeadingRow is Row { id: Int, heading: Heading }
data ItemRow is Row { id: Int, wish_id: Int, item: Item }

// Returns a registry's wishes by their ids, in the order that they were listed.
pub fn load_all(edit tx: Tx, registry: Tenant) -> Map<Int, Wish> {
  var all = Map<Int, Wish>()
  for row in tx.all<HeadingRow>("select * from {access.wishes(registry)} order by id") {
    all[row.id] = Wish { heading: row.heading }
  }

  for row in tx.all<ItemRow>("select * from {access.items(registry)} order by id") {
    all[row.wish_id].items[row.id] = row.item
  }

  all
}
