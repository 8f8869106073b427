// The JSON that wishes are shown as. None of it says who gave what.
import json { Json }
import server/row_ids { Id }
import ./access { Gifts, Items, Wishes }
import ./wishes { Status, Wish }

pub data WishView { id: Id<Wishes>, title: Text, alternatives: List<AlternativeView> }
pub WishView is Json

pub data AlternativeView { items: List<ItemView> }

pub data ItemView {
  id: Id<Items>,
  sku: Text,
  name: Text,
  price_cents: Int,
  wanted: Int,
  reserved: Int,
  still_wanted: Int,
}

pub fn wish_view(wish_id: Int, wish: Wish) -> WishView {
  var alternatives = Map<Int, AlternativeView>()
  for id, item in wish.items {
    edit alternative = alternatives.get_or_insert(item.alternative, AlternativeView { items: [] })
    alternative.items.push(item_view(wish, id))
  }

  heading = wish.heading else panic("a stored wish has a heading")
  WishView { id: Id<Wishes>(wish_id), title: heading.title, alternatives: alternatives.values() }
}

fn item_view(wish: Wish, id: Int) -> ItemView {
  item = wish.items[id]
  ItemView {
    id: Id<Items>(id),
    sku: item.sku,
    name: item.name,
    price_cents: item.price_cents,
    wanted: item.wanted,
    reserved: Int(wish.taken(id)),
    still_wanted: wish.still_wanted(id),
  }
}

pub data GiftView {
  id: Id<Gifts>,
  item_id: Int,
  name: Text,
  status: Status,
  quantity: Int,
  expires_at: Moment?,
}

pub GiftView is Json

pub fn gift_view(wish: Wish, id: Int) -> GiftView {
  gift = wish.gifts[id]
  GiftView {
    id: Id<Gifts>(id),
    item_id: gift.item_id,
    name: wish.items[gift.item_id].name,
    status: gift.status,
    quantity: gift.quantity,
    expires_at: gift.expires_at,
  }
}
