// A wish, and all that guests have done about it, as one plain value. Nothing here reads the
// database or the clock.
//
// A wish has one or more alternatives, and each of those has one or more items. So a set is an
// alternative with several pieces, and an either-or wish has several alternatives.
import error
import json { Json }
import maps
import sql { Row }
import ./rules
import ./units { Cents, Count, Quantity }

// The keys of each Map are its rows' ids.
pub data Wish {
  heading: Heading? = none,
  items: Map<Int, Item> = Map(),
  gifts: Map<Int, Gift> = Map(),
}

pub data Heading { title: Text }
pub Heading is Row

// The name and the price are the catalog's, as they were when the item was listed.
pub data Item { alternative: Int, sku: Text, name: Text, price_cents: Cents, wanted: Count }
pub Item is Row

// Some pieces of one item. Only its card says who it's from.
pub data Gift {
  item_id: Int,
  card_id: Int?,
  source: Source,
  status: Status,
  quantity: Quantity,
  expires_at: Moment? = none,  // when a reservation lapses
}

pub Gift is Row

pub type Source = registry | outside
pub Source is Json
pub Source is Row

// A reservation is released when what it held is no longer wanted.
pub type Status = reserved | bought | lapsed | released | canceled
pub Status is Json
pub Status is Row

// ## What's still wanted

// How many pieces this gift takes off the list.
pub fn Gift.pieces(self) -> Int {
  if @status is :reserved | :bought { @quantity } else { 0 }
}

pub fn Gift.is_purchase(self) -> Bool { @status is :bought and @pieces() > 0 }

pub fn Wish.taken(self, item_id: Int) -> i128 {
  maps.sum(@gifts, gift => if gift.item_id == item_id { gift.pieces() } else { 0 })
}

pub fn Wish.alternative_of(self, item_id: Int) -> Int { @items[item_id].alternative }

// An alternative is closed once another has been bought, and on hold while another is promised.
pub type Availability = open | on_hold | closed
pub Availability is Json

pub fn Wish.availability(self, alternative: Int) -> Availability {
  if @gifts.any((_, gift) => gift.is_purchase() and @alternative_of(gift.item_id) != alternative) {
    :closed
  } else if @gifts.any(
    (_, gift) => gift.pieces() > 0 and @alternative_of(gift.item_id) != alternative
  ) {
    :on_hold
  } else {
    :open
  }
}

pub fn Wish.still_wanted(self, item_id: Int) -> Int {
  if @availability(@alternative_of(item_id)) is not :open { return 0 }
  Int(max(@items[item_id].wanted - @taken(item_id), 0))
}

fn Wish.require_wanted(self, item_id: Int, quantity: Quantity) {
  item = @items.get(item_id) else fail error.not_found()
  match @availability(item.alternative) {
    :closed => fail error.conflict(code: "alternative_closed")
    :on_hold => fail error.conflict(code: "alternative_on_hold")
    :open => if quantity > @still_wanted(item_id) { fail error.conflict(code: "not_wanted") }
  }
}

// ## Reserving and buying

const reservation_time = 72h

// What a guest asks to give. `id` is for the new gift.
pub data Offer { id: Int, item_id: Int, quantity: Quantity, card_id: Int }

fn Offer.gift(self, source: Source, status: Status) -> Gift {
  Gift { item_id: @item_id, card_id: @card_id, source, status, quantity: @quantity }
}

pub fn Wish.reserve(edit self, offer: Offer, now: Moment) {
  @require_wanted(offer.item_id, offer.quantity)
  gift = Gift { ..offer.gift(:registry, :reserved), expires_at: now + reservation_time }
  maps.insert(edit @gifts, offer.id, gift)
}

pub fn Wish.buy(edit self, offer: Offer) {
  @require_wanted(offer.item_id, offer.quantity)
  maps.insert(edit @gifts, offer.id, offer.gift(:registry, :bought))
}

pub fn Wish.buy_reserved(edit self, id: Int, is_elsewhere: Bool) {
  edit gift = @gifts.get(id) else fail error.not_found()
  if gift.status is not :reserved { fail error.conflict(code: "not_reserved") }
  gift.status = :bought
  gift.expires_at = none
  if is_elsewhere { gift.source = :outside }
}

pub fn Wish.cancel(edit self, id: Int) {
  edit gift = @gifts.get(id) else fail error.not_found()
  if gift.status is not :reserved | :bought { fail error.conflict(code: "already_ended") }
  gift.status = :canceled
}

// Every read and every change begins with this, so no job has to watch the clock.
pub fn Wish.free_lapsed(edit self, now: Moment) {
  for _, edit gift in @gifts {
    if gift.status is :reserved and gift.expires_at is some(end) and end <= now {
      gift.status = :lapsed
    }
  }
}

// ## Outside purchases

// The purchase has already happened, so it's recorded whether or not it was wanted.
pub fn Wish.report_outside(edit self, offer: Offer) {
  @add_outside(offer.id, offer.gift(:outside, :bought))
}

fn Wish.add_outside(edit self, id: Int, gift: Gift) {
  proved require gift.source is :outside and gift.status is :bought
  claim if succeeds and rules.all_hold(old self) { rules.is_sound(self) }
  claim if succeeds and rules.all_hold(old self) { rules.reserves_no_duplicate(self) }
  claim if succeeds and rules.all_hold(old self) { rules.keeps_to_one_alternative(self) }
  claim if succeeds and rules.all_hold(old self) { rules.keeps_others_closed(old self, self) }

  item = @items.get(gift.item_id) else fail error.not_found()
  @release_other_alternatives(item.alternative)
  @cut_reservations(gift.item_id, down_to: item.wanted - gift.quantity)
  maps.insert(edit @gifts, id, gift)
}

fn Wish.release_other_alternatives(edit self, chosen: Int) {
  claim only_releases(old self, self)
  claim if rules.all_hold(old self) { rules.all_hold(self) }
  claim every _, gift in @gifts {
    if gift.status is :reserved { @alternative_of(gift.item_id) == chosen }
  }

  for _, edit gift in @gifts {
    if gift.status is :reserved and @items[gift.item_id].alternative != chosen {
      gift.status = :released
    }
  }
}

// Cuts back an item's reservations, newest first, until no more than `down_to` of its pieces are
// taken, or it has no reservations left.
fn Wish.cut_reservations(edit self, item_id: Int, down_to: Int) {
  claim only_releases(old self, self)
  claim if rules.all_hold(old self) { rules.all_hold(self) }
  claim every _, gift in @gifts {
    if gift.item_id == item_id and gift.status is :reserved { @taken(item_id) <= down_to }
  }

  loop {
    invariant only_releases(old self, self)
    invariant if rules.all_hold(old self) { rules.all_hold(self) }

    surplus = @taken(item_id) - down_to
    if surplus <= 0 { return }
    edit gift = @gifts[@newest_reservation(item_id) else return]
    if surplus < gift.quantity { gift.quantity -= Int(surplus) } else { gift.status = :released }
  }
}

// Nothing has changed, except that some reservations have been cut back or released.
spec fn only_releases(before: Wish, after: Wish) -> Bool {
  identical(after, Wish { ..before, gifts: after.gifts })
    and every id, _ in before.gifts { after.gifts.has(id) }
    and every id, gift in after.gifts {
      before.gifts.get(id) is some(was) and (gift == was or is_cut_back(was, gift))
    }
}

spec fn is_cut_back(was: Gift, gift: Gift) -> Bool {
  was.status is :reserved
    and gift.status is :reserved | :released
    and gift == Gift { ..was, status: gift.status, quantity: gift.quantity }
}

fn Wish.newest_reservation(self, item_id: Int) -> Int? {
  claim if result is some(id) {
    @gifts.get(id) is some(gift) and gift.item_id == item_id and gift.status is :reserved
  } else {
    every _, gift in @gifts { gift.item_id != item_id or gift.status is not :reserved }
  }

  var newest: Int? = none
  for id, gift in @gifts {
    if gift.item_id == item_id and gift.status is :reserved { newest = id }
  }

  newest
}
