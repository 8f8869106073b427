// The couple's list: the routes by which they write it, and everyone reads it.
import error
import json { Json }
import server/db { Tx }
import server/db_group
import server/http { Created }
import server/verbs { Verbs }
import ./access { Couple, Member, NoBody, Product }
import ./store
import ./units { Count, Name, Quantity, Sku }
import ./views { WishView }
import ./wishes { Item }

pub fn add_routes(edit router: http.Router<Text>) {
  router.query("GET /registries/:registry/wishes", list_wishes)
  router.change("POST /registries/:registry/wishes", add_wish)
  router.change("DELETE /registries/:registry/wishes/:id", remove_wish)
  router.change("PATCH /registries/:registry/items/:id", change_item)
}

const max_items_per_registry = 2000

data WishList is Json { items: List<WishView> }

fn list_wishes(member: Member, edit tx: Tx) -> WishList {
  all = store.load_all(edit tx, member.registry)
  WishList { items: all.map((id, wish) => views.wish_view(id, wish)) }
}

data NewItem { sku: Sku, wanted: Quantity = 1, is_group_gift: Bool = false }
type NewItems = List<NewItem> where 1 <= it.size <= 20
data NewAlternative { items: NewItems }
type NewAlternatives = List<NewAlternative> where 1 <= it.size <= 5
data NewWish is Json { title: Name, alternatives: NewAlternatives }

fn add_wish(couple: Couple, edit tx: Tx, new: NewWish) -> Created<WishView> {
  var items = List<Item>()
  for alternative, choice in new.alternatives {
    for wanted in choice.items { items.push(from_catalog(edit tx, alternative, wanted)) }
  }

  require_room_for(edit tx, couple, items)
  id = db_group.next_id(edit tx, "wish (id)")
  (_, saved) = store.update(edit tx, couple.registry, id, (wish, _) => wish.start(new.title, items))

  Created(views.wish_view(id, saved))
}

fn from_catalog(edit tx: Tx, alternative: Int, new: NewItem) -> Item {
  product = tx.one<Product>("select * from {access.products()} where sku = {new.sku}")
    else fail error.bad_request(code: "unknown_product")
  Item {
    alternative,
    sku: product.sku,
    name: product.name,
    price_cents: product.price_cents,
    wanted: new.wanted,
    is_group_gift: new.is_group_gift,
  }
}

// A product is on a list only once, so that a parcel's contents say which item they're for.
fn require_room_for(edit tx: Tx, couple: Couple, items: [Item]) {
  var skus = Set.of(tx.all<Text>("select sku from {access.items(couple.registry)}"))
  for item in items {
    if skus.has(item.sku) { fail error.conflict(code: "already_listed") }
    skus.add(item.sku)
  }

  if skus.size > max_items_per_registry { fail error.conflict(code: "too_many_items") }
}

fn remove_wish(couple: Couple, edit tx: Tx, id: Int, _: NoBody) {
  _ = store.update(edit tx, couple.registry, id, (wish, _) => wish.remove())
}

data ItemChange is Json { wanted: Count, confirm: Bool = false }

fn change_item(couple: Couple, edit tx: Tx, id: Int, change: ItemChange) -> WishView {
  wish_id = store.wish_of_item(edit tx, couple.registry, id)
  (_, saved) = store.update(edit tx, couple.registry, wish_id, (wish, _) => {
    wish.set_wanted(id, change.wanted, change.confirm)
  })

  views.wish_view(wish_id, saved)
}
