// A wish, and all that guests have done about it, as one plain value. Nothing here reads the
// database or the clock.
//
// A wish has one or more alternatives, and each of those has one or more items. So a set is an
// alternative with several pieces, and an either-or wish has several alternatives.
import error
import json { Json }
import maps
import sql { Row }
import ./units { Cents, Count, Quantity }

// The keys of each Map are its rows' ids.
pub data Wish {
  heading: Heading? = none,
  items: Map<Int, Item> = Map(),
  gifts: Map<Int, Gift> = Map(),
}

pub data Heading { title: Text }
pub Heading is Row

// The name and the price are the catalog's, as they were when the item was listed.
pub data Item { alternative: Int, sku: Text, name: Text, price_cents: Cents, wanted: Count }
pub Item is Row

// Some pieces of one item. Only its card says who it's from.
pub data Gift {
  item_id: Int,
  card_id: Int?,
  status: Status,
  quantity: Quantity,
  expires_at: Moment? = none,  // when a reservation lapses
}

pub Gift is Row

pub type Status = reserved | lapsed | canceled
pub Status is Json
pub Status is Row

// ## What's still wanted

// How many pieces this gift takes off the list.
pub fn Gift.pieces(self) -> Int {
  if @status is :reserved { @quantity } else { 0 }
}

pub fn Wish.taken(self, item_id: Int) -> i128 {
  maps.sum(@gifts, gift => if gift.item_id == item_id { gift.pieces() } else { 0 })
}

pub fn Wish.still_wanted(self, item_id: Int) -> Int {
  Int(max(@items[item_id].wanted - @taken(item_id), 0))
}

// ## Reservations

const reservation_time = 72h

pub fn Wish.reserve(
  edit self,
  id: Int,
  item_id: Int,
  quantity: Quantity,
  card_id: Int,
  now: Moment,
) {
  if not @items.has(item_id) { fail error.not_found() }
  if quantity > @still_wanted(item_id) { fail error.conflict(code: "not_wanted") }
  expires_at = now + reservation_time
  maps.insert(edit @gifts, id, Gift { item_id, card_id, status: :reserved, quantity, expires_at })
}

pub fn Wish.cancel(edit self, id: Int) {
  edit gift = @gifts.get(id) else fail error.not_found()
  if gift.status is not :reserved { fail error.conflict(code: "already_ended") }
  gift.status = :canceled
}

// Every read and every change begins with this, so no job has to watch the clock.
pub fn Wish.free_lapsed(edit self, now: Moment) {
  for _, edit gift in @gifts {
    if gift.status is :reserved and gift.expires_at is some(end) and end <= now {
      gift.status = :lapsed
    }
  }
}
