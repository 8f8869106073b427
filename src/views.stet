// The JSON that wishes are shown as. None of it says who gave what.
import json { Json }
import server/row_ids { Id }
import ./access { Items, Wishes }
import ./wishes { Item, Wish }

pub data WishView { id: Id<Wishes>, title: Text, alternatives: List<AlternativeView> }
pub WishView is Json

pub data AlternativeView { items: List<ItemView> }

pub data ItemView { id: Id<Items>, sku: Text, name: Text, price_cents: Int, wanted: Int }

pub fn wish_view(wish_id: Int, wish: Wish) -> WishView {
  var alternatives = Map<Int, AlternativeView>()
  for id, item in wish.items {
    edit alternative = alternatives.get_or_insert(item.alternative, AlternativeView { items: [] })
    alternative.items.push(item_view(id, item))
  }

  heading = wish.heading else panic("a stored wish has a heading")
  WishView { id: Id<Wishes>(wish_id), title: heading.title, alternatives: alternatives.values() }
}

fn item_view(id: Int, item: Item) -> ItemView {
  ItemView {
    id: Id<Items>(id),
    sku: item.sku,
    name: item.name,
    price_cents: item.price_cents,
    wanted: item.wanted,
  }
}
