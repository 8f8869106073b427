// A wish, and all that guests have done about it, as one plain value. Nothing here reads the
// database or the clock.
//
// A wish has one or more alternatives, and each of those has one or more items. So a set is an
// alternative with several pieces, and an either-or wish has several alternatives.
import error
import json { Json }
import maps
import sql { Row }
import ./units { Cents, Count, Quantity }

// The keys of each Map are its rows' ids.
pub data Wish {
  heading: Heading? = none,
  items: Map<Int, Item> = Map(),
  gifts: Map<Int, Gift> = Map(),
}

pub data Heading { title: Text }
pub Heading is Row

// The name and the price are the catalog's, as they were when the item was listed.
pub data Item { alternative: Int, sku: Text, name: Text, price_cents: Cents, wanted: Count }
pub Item is Row

// Some pieces of one item. Only its card says who it's from.
pub data Gift {
  item_id: Int,
  card_id: Int?,
  status: Status,
  quantity: Quantity,
  expires_at: Moment? = none,  // when a reservation lapses
}

pub Gift is Row

pub type Status = reserved | bought | lapsed | canceled
pub Status is Json
pub Status is Row

// ## What's still wanted

// How many pieces this gift takes off the list.
pub fn Gift.pieces(self) -> Int {
  if @status is :reserved | :bought { @quantity } else { 0 }
}

pub fn Gift.is_purchase(self) -> Bool { @status is :bought and @pieces() > 0 }

pub fn Wish.taken(self, item_id: Int) -> i128 {
  maps.sum(@gifts, gift => if gift.item_id == item_id { gift.pieces() } else { 0 })
}

pub fn Wish.alternative_of(self, item_id: Int) -> Int { @items[item_id].alternative }

// An alternative is closed once another has been bought, and on hold while another is promised.
pub type Availability = open | on_hold | closed
pub Availability is Json

pub fn Wish.availability(self, alternative: Int) -> Availability {
  if @gifts.any((_, gift) => gift.is_purchase() and @alternative_of(gift.item_id) != alternative) {
    :closed
  } else if @gifts.any(
    (_, gift) => gift.pieces() > 0 and @alternative_of(gift.item_id) != alternative
  ) {
    :on_hold
  } else {
    :open
  }
}

pub fn Wish.still_wanted(self, item_id: Int) -> Int {
  if @availability(@alternative_of(item_id)) is not :open { return 0 }
  Int(max(@items[item_id].wanted - @taken(item_id), 0))
}

fn Wish.require_wanted(self, item_id: Int, quantity: Quantity) {
  item = @items.get(item_id) else fail error.not_found()
  match @availability(item.alternative) {
    :closed => fail error.conflict(code: "alternative_closed")
    :on_hold => fail error.conflict(code: "alternative_on_hold")
    :open => if quantity > @still_wanted(item_id) { fail error.conflict(code: "not_wanted") }
  }
}

// ## Reserving and buying

const reservation_time = 72h

// What a guest asks to give. `id` is for the new gift.
pub data Offer { id: Int, item_id: Int, quantity: Quantity, card_id: Int }

fn Offer.gift(self, status: Status) -> Gift {
  Gift { item_id: @item_id, card_id: @card_id, status, quantity: @quantity }
}

pub fn Wish.reserve(edit self, offer: Offer, now: Moment) {
  @require_wanted(offer.item_id, offer.quantity)
  gift = Gift { ..offer.gift(:reserved), expires_at: now + reservation_time }
  maps.insert(edit @gifts, offer.id, gift)
}

pub fn Wish.buy(edit self, offer: Offer) {
  @require_wanted(offer.item_id, offer.quantity)
  maps.insert(edit @gifts, offer.id, offer.gift(:bought))
}

pub fn Wish.buy_reserved(edit self, id: Int) {
  edit gift = @gifts.get(id) else fail error.not_found()
  if gift.status is not :reserved { fail error.conflict(code: "not_reserved") }
  gift.status = :bought
  gift.expires_at = none
}

pub fn Wish.cancel(edit self, id: Int) {
  edit gift = @gifts.get(id) else fail error.not_found()
  if gift.status is not :reserved | :bought { fail error.conflict(code: "already_ended") }
  gift.status = :canceled
}

// Every read and every change begins with this, so no job has to watch the clock.
pub fn Wish.free_lapsed(edit self, now: Moment) {
  for _, edit gift in @gifts {
    if gift.status is :reserved and gift.expires_at is some(end) and end <= now {
      gift.status = :lapsed
    }
  }
}
