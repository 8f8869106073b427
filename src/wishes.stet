// A wish, and all that guests have done about it, as one plain value. Nothing here reads the
// database or the clock.
//
// A wish has one or more alternatives, and each of those has one or more items. So a set is an
// alternative with several pieces, and an either-or wish has several alternatives.
part wishes/arrivals
part wishes/buying
part wishes/delivery
part wishes/funding
part wishes/ordering
part wishes/releasing

import error
import json { Json }
import maps
import sql { Row }
import ./rules
import ./units { Amount, Cents, Count, Quantity }

// The keys of each Map are its rows' ids.
pub data Wish {
  heading: Heading? = none,
  items: Map<Int, Item> = Map(),
  gifts: Map<Int, Gift> = Map(),
  contributions: Map<Int, Contribution> = Map(),
}

pub data Heading { title: Text }
pub Heading is Row

// The name and the price are the catalog's, as they were when the item was listed.
pub data Item {
  alternative: Int,
  sku: Text,
  name: Text,
  price_cents: Cents,
  wanted: Count,
  is_group_gift: Bool,
}

pub Item is Row

// Some pieces of one item. Only its card says who it's from.
pub data Gift {
  item_id: Int,
  card_id: Int?,  // none for the couple's order, or a group gift, whose contributions have them
  source: Source,
  status: Status,
  quantity: Quantity,
  expires_at: Moment? = none,  // when a reservation lapses
  shipped: Count = 0,
  arrived: Count = 0,
  returned: Count = 0,
  written_off: Count = 0,
  written_off_unsent: Count = 0,  // those of `written_off` that never left the shop
  turned_up: Count = 0,  // those of `arrived` that had been written off, and haven't been returned
  credited: Count = 0,  // how many pieces have earned the couple credit

  // Those of `credited` that stand written off, either unsent or lost.
  settled_unsent: Count = 0,
  settled_lost: Count = 0,

  // Those of `credited` that were lost until they turned up, in any parcel. `Match.settled` has
  // one parcel's share, but old parcels have none. This total keeps their removal from settling a
  // piece that never was, and any later removal from settling the same piece again.
  settled_found: Count = 0,

  // The couple's part of the price, if they ordered it.
  credit_cents: Amount? = none,
  charged_cents: Amount? = none,
}

pub Gift is Row

// An unannounced gift is one that turned up in a parcel, and so has no card.
pub type Source = registry | group | outside | unannounced
pub Source is Json
pub Source is Row

// A reservation is released when what it held is no longer wanted.
pub type Status = reserved | bought | lapsed | released | canceled
pub Status is Json
pub Status is Row

// A pledge of money toward one piece of a group gift. It stays on record whatever becomes of it.
pub data Contribution {
  item_id: Int,
  card_id: Int,
  cents: Cents,
  status: PledgeStatus = :pledged,
  order_id: Int? = none,  // the gift that it was spent on
}

pub Contribution is Row

// A pledge is credited when the couple closes its fund.
pub type PledgeStatus = pledged | spent | released | withdrawn | credited
pub PledgeStatus is Json
pub PledgeStatus is Row

// Fills in a wish that didn't exist.
pub fn Wish.start(edit self, title: Str, items: [Item]) {
  require @gifts.is_empty() and @contributions.is_empty()
  claim rules.are_kept(old self, self)
  claim rules.keeps_record(old self, self)

  @heading = Heading { title }
  for item in items {
    invariant every id, was in (old self).items { @items.get(id) == was }

    maps.add(edit @items, item)
  }
}

// Once a guest has chosen from a wish, it stays for their record, and the couple can only want
// fewer.
pub fn Wish.remove(edit self) {
  claim if succeeds { rules.are_kept(old self, self) }
  claim if succeeds { rules.keeps_record(old self, self) }

  if @heading is none { fail error.not_found() }
  if not @gifts.is_empty() or not @contributions.is_empty() {
    fail error.conflict(code: "has_gifts")
  }

  @heading = none
  @items.clear()
}

// ## What's still wanted

// How many pieces this gift takes off the list.
pub fn Gift.pieces(self) -> Int {
  if @status is :reserved | :bought { @quantity - @returned - @written_off } else { 0 }
}

pub fn Gift.is_purchase(self) -> Bool { @status is :bought and @pieces() > 0 }

pub fn Wish.taken(self, item_id: Int) -> i128 {
  maps.sum(@gifts, gift => if gift.item_id == item_id { gift.pieces() } else { 0 })
}

pub fn Wish.alternative_of(self, item_id: Int) -> Int { @items[item_id].alternative }

// An alternative is closed once another has been bought, and on hold while another is promised.
pub type Availability = open | on_hold | closed
pub Availability is Json

pub fn Wish.availability(self, alternative: Int) -> Availability {
  if @has_other(alternative, gift => gift.is_purchase()) { return :closed }
  if @has_other(alternative, gift => gift.pieces() > 0) { return :on_hold }
  has_other_pledge = @contributions.any((_, given) => {
    given.status is :pledged and @alternative_of(given.item_id) != alternative
  })

  if has_other_pledge { :on_hold } else { :open }
}

// Whether some other alternative has a gift that passes the test.
fn Wish.has_other(self, alternative: Int, test: fn(Gift) -> Bool) -> Bool {
  @gifts.any((_, gift) => test(gift) and @alternative_of(gift.item_id) != alternative)
}

pub fn Wish.still_wanted(self, item_id: Int) -> Int {
  if @availability(@alternative_of(item_id)) is not :open { return 0 }
  Int(max(@items[item_id].wanted - @taken(item_id), 0))
}

fn Wish.require_wanted(self, item_id: Int, quantity: Quantity, as_group_gift: Bool) {
  item = @items.get(item_id) else fail error.not_found()
  if item.is_group_gift and not as_group_gift { fail error.conflict(code: "group_gift") }
  if as_group_gift and not item.is_group_gift { fail error.conflict(code: "not_a_group_gift") }
  match @availability(item.alternative) {
    :closed => fail error.conflict(code: "alternative_closed")
    :on_hold => fail error.conflict(code: "alternative_on_hold")
    :open => if quantity > @still_wanted(item_id) { fail error.conflict(code: "not_wanted") }
  }
}
