// A wish, and all that guests have done about it, as one plain value. Nothing here reads the
// database or the clock.
//
// A wish has one or more alternatives, and each of those has one or more items. So a set is an
// alternative with several pieces, and an either-or wish has several alternatives.
import error
import json { Json }
import maps
import sql { Row }
import ./rules
import ./units { Cents, Count, Quantity }

// The keys of each Map are its rows' ids.
pub data Wish {
  heading: Heading? = none,
  items: Map<Int, Item> = Map(),
  gifts: Map<Int, Gift> = Map(),
  contributions: Map<Int, Contribution> = Map(),
}

pub data Heading { title: Text }
pub Heading is Row

// The name and the price are the catalog's, as they were when the item was listed.
pub data Item {
  alternative: Int,
  sku: Text,
  name: Text,
  price_cents: Cents,
  wanted: Count,
  is_group_gift: Bool,
}

pub Item is Row

// Some pieces of one item. Only its card says who it's from.
pub data Gift {
  item_id: Int,
  card_id: Int?,  // none for a group gift, whose contributions have the cards
  source: Source,
  status: Status,
  quantity: Quantity,
  expires_at: Moment? = none,  // when a reservation lapses
}

pub Gift is Row

pub type Source = registry | group | outside
pub Source is Json
pub Source is Row

// A reservation is released when what it held is no longer wanted.
pub type Status = reserved | bought | lapsed | released | canceled
pub Status is Json
pub Status is Row

// Money toward one piece of a group gift.
pub data Contribution {
  item_id: Int,
  card_id: Int,
  cents: Cents,
  status: PledgeStatus = :pledged,
  order_id: Int? = none,  // the gift that it was spent on
}

pub Contribution is Row

pub type PledgeStatus = pledged | spent | released | withdrawn
pub PledgeStatus is Json
pub PledgeStatus is Row

// ## What's still wanted

// How many pieces this gift takes off the list.
pub fn Gift.pieces(self) -> Int {
  if @status is :reserved | :bought { @quantity } else { 0 }
}

pub fn Gift.is_purchase(self) -> Bool { @status is :bought and @pieces() > 0 }

pub fn Wish.taken(self, item_id: Int) -> i128 {
  maps.sum(@gifts, gift => if gift.item_id == item_id { gift.pieces() } else { 0 })
}

pub fn Wish.alternative_of(self, item_id: Int) -> Int { @items[item_id].alternative }

// An alternative is closed once another has been bought, and on hold while another is promised.
pub type Availability = open | on_hold | closed
pub Availability is Json

pub fn Wish.availability(self, alternative: Int) -> Availability {
  if @has_other(alternative, gift => gift.is_purchase()) { return :closed }
  if @has_other(alternative, gift => gift.pieces() > 0) { return :on_hold }
  has_other_pledge = @contributions.any((_, given) => {
    given.status is :pledged and @alternative_of(given.item_id) != alternative
  })

  if has_other_pledge { :on_hold } else { :open }
}

// Whether some other alternative has a gift that passes the test.
fn Wish.has_other(self, alternative: Int, test: fn(Gift) -> Bool) -> Bool {
  @gifts.any((_, gift) => test(gift) and @alternative_of(gift.item_id) != alternative)
}

pub fn Wish.still_wanted(self, item_id: Int) -> Int {
  if @availability(@alternative_of(item_id)) is not :open { return 0 }
  Int(max(@items[item_id].wanted - @taken(item_id), 0))
}

fn Wish.require_wanted(self, item_id: Int, quantity: Quantity, as_group_gift: Bool) {
  item = @items.get(item_id) else fail error.not_found()
  if item.is_group_gift and not as_group_gift { fail error.conflict(code: "group_gift") }
  if as_group_gift and not item.is_group_gift { fail error.conflict(code: "not_a_group_gift") }
  match @availability(item.alternative) {
    :closed => fail error.conflict(code: "alternative_closed")
    :on_hold => fail error.conflict(code: "alternative_on_hold")
    :open => if quantity > @still_wanted(item_id) { fail error.conflict(code: "not_wanted") }
  }
}

// ## Reserving and buying

const reservation_time = 72h

// What a guest asks to give. `id` is for the new gift.
pub data Offer { id: Int, item_id: Int, quantity: Quantity, card_id: Int }

fn Offer.gift(self, source: Source, status: Status) -> Gift {
  Gift { item_id: @item_id, card_id: @card_id, source, status, quantity: @quantity }
}

pub fn Wish.reserve(edit self, offer: Offer, now: Moment) {
  @require_wanted(offer.item_id, offer.quantity, as_group_gift: false)
  gift = Gift { ..offer.gift(:registry, :reserved), expires_at: now + reservation_time }
  maps.insert(edit @gifts, offer.id, gift)
}

pub fn Wish.buy(edit self, offer: Offer) {
  @require_wanted(offer.item_id, offer.quantity, as_group_gift: false)
  maps.insert(edit @gifts, offer.id, offer.gift(:registry, :bought))
}

pub fn Wish.buy_reserved(edit self, id: Int, is_elsewhere: Bool) {
  edit gift = @gifts.get(id) else fail error.not_found()
  if gift.status is not :reserved { fail error.conflict(code: "not_reserved") }
  gift.status = :bought
  gift.expires_at = none
  if is_elsewhere { gift.source = :outside }
}

pub fn Wish.cancel(edit self, id: Int) {
  edit gift = @gifts.get(id) else fail error.not_found()
  if gift.status is not :reserved | :bought { fail error.conflict(code: "already_ended") }
  gift.status = :canceled
}

// Every read and every change begins with this, so no job has to watch the clock.
pub fn Wish.free_lapsed(edit self, now: Moment) {
  for _, edit gift in @gifts {
    if gift.status is :reserved and gift.expires_at is some(end) and end <= now {
      gift.status = :lapsed
    }
  }
}

// ## Group gifts

pub fn Wish.pledged(self, item_id: Int) -> i128 {
  maps.sum(@contributions, given => {
    if given.item_id == item_id and given.status is :pledged { given.cents } else { 0 }
  })
}

// What a guest asks to chip in. `id` is for the new contribution, and `order_id` is for the gift
// that's ordered if this completes its price.
pub data Pledge { id: Int, item_id: Int, cents: Cents, card_id: Int, order_id: Int }

pub fn Wish.contribute(edit self, pledge: Pledge) {
  claim if succeeds { rules.are_kept(old self, self) }

  Pledge { id, item_id, cents, card_id, .. } = pledge
  @require_wanted(item_id, 1, as_group_gift: true)
  needed = @items[item_id].price_cents - @pledged(item_id)
  if cents > needed { fail error.conflict(code: "more_than_needed") }
  if cents < needed {
    maps.insert(edit @contributions, id, Contribution { item_id, card_id, cents })
  } else {
    @order_group_gift(pledge)
  }
}

// Orders a piece, and spends on it both the earlier pledges and this last one.
fn Wish.order_group_gift(edit self, last: Pledge) {
  spec is_due = rules.all_hold(old self) and completes_price(old self, last)
  claim if succeeds and is_due { rules.is_sound(self) }
  claim if succeeds and is_due { rules.promises_no_duplicate(self) }
  claim if succeeds and is_due { rules.keeps_to_one_alternative(self) }
  claim if succeeds and is_due { rules.pledges_have_no_rivals(self) }
  claim if succeeds and is_due { rules.orders_are_funded(self) }
  claim if succeeds and is_due { rules.full_funds_are_ordered(self) }
  claim if succeeds and is_due { rules.keeps_others_closed(old self, self) }

  Pledge { id, item_id, cents, card_id, order_id } = last
  @spend_pledges(item_id, order_id)
  order = Gift { item_id, card_id: none, source: :group, status: :bought, quantity: 1 }
  maps.insert(edit @gifts, order_id, order)
  prove if is_due {
    every _, given in (old self).contributions { given.order_id != order_id }
  }

  prove if is_due { rules.spent_on(old self, order_id) == 0 }
  maps.insert(edit @contributions, id, Contribution {
    item_id,
    card_id,
    cents,
    status: :spent,
    order_id,
  })
}

spec fn completes_price(wish: Wish, last: Pledge) -> Bool {
  wish.items.get(last.item_id) is some(item)
    and item.is_group_gift
    and every _, gift in wish.gifts {
      if gift.pieces() > 0 { not rules.are_rivals(wish, last.item_id, gift.item_id) }
    }
    and every _, given in wish.contributions {
      if given.status is :pledged { not rules.are_rivals(wish, last.item_id, given.item_id) }
    }
    and wish.taken(last.item_id) < item.wanted
    and wish.pledged(last.item_id) + last.cents == item.price_cents
}

fn Wish.spend_pledges(edit self, item_id: Int, order_id: Int) {
  claim if rules.is_sound(old self) {
    every id: Int {
      rules.spent_on(self, id)
        == rules.spent_on(old self, id)
          + if id == order_id { (old self).pledged(item_id) } else { 0 }
    }
  }

  claim every id: Int {
    @pledged(id) == if id == item_id { 0 } else { (old self).pledged(id) }
  }

  for _, edit given in @contributions {
    if given.item_id == item_id and given.status is :pledged {
      given.status = :spent
      given.order_id = order_id
    }
  }
}

pub fn Wish.withdraw(edit self, id: Int) {
  edit given = @contributions.get(id) else fail error.not_found()
  if given.status is not :pledged { fail error.conflict(code: "not_pledged") }
  given.status = :withdrawn
}

// ## Outside purchases

// The purchase has already happened, so it's recorded whether or not it was wanted.
pub fn Wish.report_outside(edit self, offer: Offer) {
  @add_outside(offer.id, offer.gift(:outside, :bought))
}

fn Wish.add_outside(edit self, id: Int, gift: Gift) {
  proved require gift.source is :outside and gift.status is :bought
  claim if succeeds { rules.are_kept(old self, self) }

  item = @items.get(gift.item_id) else fail error.not_found()
  @release_other_alternatives(item.alternative)
  @make_room(gift.item_id, down_to: item.wanted - gift.quantity)
  maps.insert(edit @gifts, id, gift)
}

fn Wish.release_other_alternatives(edit self, chosen: Int) {
  claim only_releases(old self, self)
  claim if rules.all_hold(old self) { rules.all_hold(self) }
  claim every _, gift in @gifts {
    if gift.status is :reserved { @alternative_of(gift.item_id) == chosen }
  }

  claim every _, given in @contributions {
    if given.status is :pledged { @alternative_of(given.item_id) == chosen }
  }

  for _, edit gift in @gifts {
    if gift.status is :reserved and @items[gift.item_id].alternative != chosen {
      gift.status = :released
    }
  }

  for _, edit given in @contributions {
    if given.status is :pledged and @items[given.item_id].alternative != chosen {
      given.status = :released
    }
  }
}

// Releases whatever is promised of an item beyond `down_to` pieces.
fn Wish.make_room(edit self, item_id: Int, down_to: Int) {
  claim only_releases(old self, self)
  claim if rules.all_hold(old self) { rules.all_hold(self) }
  claim every _, gift in @gifts {
    if gift.item_id == item_id and gift.status is :reserved { @taken(item_id) <= down_to }
  }

  claim every _, given in @contributions {
    if given.item_id == item_id and given.status is :pledged { @taken(item_id) < down_to }
  }

  @cut_reservations(item_id, down_to)
  if @taken(item_id) < down_to { return }
  for _, edit given in @contributions {
    if given.item_id == item_id and given.status is :pledged { given.status = :released }
  }
}

// Cuts back an item's reservations, newest first, until no more than `down_to` of its pieces are
// taken, or it has no reservations left.
fn Wish.cut_reservations(edit self, item_id: Int, down_to: Int) {
  claim only_releases(old self, self)
  claim if rules.all_hold(old self) { rules.all_hold(self) }
  claim every _, gift in @gifts {
    if gift.item_id == item_id and gift.status is :reserved { @taken(item_id) <= down_to }
  }

  loop {
    invariant only_releases(old self, self)
    invariant if rules.all_hold(old self) { rules.all_hold(self) }

    surplus = @taken(item_id) - down_to
    if surplus <= 0 { return }
    edit gift = @gifts[@newest_reservation(item_id) else return]
    if surplus < gift.quantity { gift.quantity -= Int(surplus) } else { gift.status = :released }
  }
}

// Nothing has changed, except that some reservations and pledges have been cut back or released.
spec fn only_releases(before: Wish, after: Wish) -> Bool {
  identical(after, Wish { ..before, gifts: after.gifts, contributions: after.contributions })
    and every id, _ in before.gifts { after.gifts.has(id) }
    and every id, gift in after.gifts {
      before.gifts.get(id) is some(was) and (gift == was or is_cut_back(was, gift))
    }
    and every id, given in after.contributions {
      before.contributions.get(id) is some(was)
        and (given == was or given == Contribution { ..was, status: :released })
    }
}

spec fn is_cut_back(was: Gift, gift: Gift) -> Bool {
  was.status is :reserved
    and gift.status is :reserved | :released
    and gift == Gift { ..was, status: gift.status, quantity: gift.quantity }
}

fn Wish.newest_reservation(self, item_id: Int) -> Int? {
  claim if result is some(id) {
    @gifts.get(id) is some(gift) and gift.item_id == item_id and gift.status is :reserved
  } else {
    every _, gift in @gifts { gift.item_id != item_id or gift.status is not :reserved }
  }

  var newest: Int? = none
  for id, gift in @gifts {
    if gift.item_id == item_id and gift.status is :reserved { newest = id }
  }

  newest
}
