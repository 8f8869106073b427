// The JSON that wishes are shown as. None of it says who gave what.
import json { Json }
import maps
import server/row_ids { Id }
import ./access { Contributions, Gifts, Items, Wishes }
import ./wishes { Availability, PledgeStatus, Source, Status, Wish }

pub data WishView { id: Id<Wishes>, title: Text, alternatives: List<AlternativeView> }
pub WishView is Json

pub data AlternativeView { availability: Availability, items: List<ItemView> }

pub data ItemView {
  id: Id<Items>,
  sku: Text,
  name: Text,
  price_cents: Int,
  wanted: Int,
  reserved: Int,
  bought: Int,
  still_wanted: Int,
  is_group_gift: Bool,
  pledged_cents: Int?,  // toward a group gift's next piece
}

pub fn wish_view(wish_id: Int, wish: Wish) -> WishView {
  var alternatives = Map<Int, AlternativeView>()
  for id, item in wish.items {
    edit alternative = alternatives.get_or_insert_by(item.alternative, () => {
      AlternativeView { availability: wish.availability(item.alternative), items: [] }
    })

    alternative.items.push(item_view(wish, id))
  }

  heading = wish.heading else panic("a stored wish has a heading")
  WishView { id: Id<Wishes>(wish_id), title: heading.title, alternatives: alternatives.values() }
}

fn item_view(wish: Wish, id: Int) -> ItemView {
  item = wish.items[id]
  ItemView {
    id: Id<Items>(id),
    sku: item.sku,
    name: item.name,
    price_cents: item.price_cents,
    wanted: item.wanted,
    reserved: pieces_that_are(wish, id, :reserved),
    bought: pieces_that_are(wish, id, :bought),
    still_wanted: wish.still_wanted(id),
    is_group_gift: item.is_group_gift,
    pledged_cents: if item.is_group_gift { Int(wish.pledged(id)) } else { none },
  }
}

fn pieces_that_are(wish: Wish, item_id: Int, status: Status) -> Int {
  Int(maps.sum(wish.gifts, gift => {
    if gift.item_id == item_id and gift.status == status { gift.pieces() } else { 0 }
  }))
}

pub data GiftView {
  id: Id<Gifts>,
  item_id: Int,
  name: Text,
  price_cents: Int,  // of one piece
  card_id: Int?,
  source: Source,
  status: Status,
  quantity: Int,
  expires_at: Moment?,
  shipped: Int,
  arrived: Int,
  returned: Int,
  written_off: Int,
  credit_cents: Int?,  // these two only for the couple's order
  charged_cents: Int?,
}

pub GiftView is Json

pub fn gift_view(wish: Wish, id: Int) -> GiftView {
  gift = wish.gifts[id]
  GiftView {
    id: Id<Gifts>(id),
    item_id: gift.item_id,
    name: wish.items[gift.item_id].name,
    price_cents: wish.items[gift.item_id].price_cents,
    card_id: gift.card_id,
    source: gift.source,
    status: gift.status,
    quantity: gift.quantity,
    expires_at: gift.expires_at,
    shipped: gift.shipped,
    arrived: gift.arrived,
    returned: gift.returned,
    written_off: gift.written_off,
    credit_cents: gift.credit_cents,
    charged_cents: gift.charged_cents,
  }
}

pub data ContributionView {
  id: Id<Contributions>,
  item_id: Int,
  name: Text,
  card_id: Int,
  cents: Int,
  status: PledgeStatus,
  order_id: Int?,
}

pub ContributionView is Json

pub fn contribution_view(wish: Wish, id: Int) -> ContributionView {
  given = wish.contributions[id]
  ContributionView {
    id: Id<Contributions>(id),
    item_id: given.item_id,
    name: wish.items[given.item_id].name,
    card_id: given.card_id,
    cents: given.cents,
    status: given.status,
    order_id: given.order_id,
  }
}
