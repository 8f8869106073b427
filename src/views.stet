// The JSON that wishes are shown as. None of it says who gave what.
import json { Json }
import maps
import server/row_ids { Id }
import ./access { Gifts, Items, Wishes }
import ./wishes { Availability, Source, Status, Wish }

pub data WishView { id: Id<Wishes>, title: Text, alternatives: List<AlternativeView> }
pub WishView is Json

pub data AlternativeView { availability: Availability, items: List<ItemView> }

pub data ItemView {
  id: Id<Items>,
  sku: Text,
  name: Text,
  price_cents: Int,
  wanted: Int,
  reserved: Int,
  bought: Int,
  still_wanted: Int,
}

pub fn wish_view(wish_id: Int, wish: Wish) -> WishView {
  var alternatives = Map<Int, AlternativeView>()
  for id, item in wish.items {
    edit alternative = alternatives.get_or_insert_by(item.alternative, () => {
      AlternativeView { availability: wish.availability(item.alternative), items: [] }
    })

    alternative.items.push(item_view(wish, id))
  }

  heading = wish.heading else panic("a stored wish has a heading")
  WishView { id: Id<Wishes>(wish_id), title: heading.title, alternatives: alternatives.values() }
}

fn item_view(wish: Wish, id: Int) -> ItemView {
  item = wish.items[id]
  ItemView {
    id: Id<Items>(id),
    sku: item.sku,
    name: item.name,
    price_cents: item.price_cents,
    wanted: item.wanted,
    reserved: pieces_that_are(wish, id, :reserved),
    bought: pieces_that_are(wish, id, :bought),
    still_wanted: wish.still_wanted(id),
  }
}

fn pieces_that_are(wish: Wish, item_id: Int, status: Status) -> Int {
  Int(maps.sum(wish.gifts, gift => {
    if gift.item_id == item_id and gift.status == status { gift.pieces() } else { 0 }
  }))
}

pub data GiftView {
  id: Id<Gifts>,
  item_id: Int,
  name: Text,
  source: Source,
  status: Status,
  quantity: Int,
  expires_at: Moment?,
}

pub GiftView is Json

pub fn gift_view(wish: Wish, id: Int) -> GiftView {
  gift = wish.gifts[id]
  GiftView {
    id: Id<Gifts>(id),
    item_id: gift.item_id,
    name: wish.items[gift.item_id].name,
    source: gift.source,
    status: gift.status,
    quantity: gift.quantity,
    expires_at: gift.expires_at,
  }
}
