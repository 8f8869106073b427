// What must be true of every wish. store.stet proves that each change keeps these.
//
// They're written apart from wishes.stet, and call none of its functions, so that one slip can't
// be in both.
import maps
import ./wishes { Contribution, Gift, Item, Wish }

// What a change has to keep, if it's to be saved.
pub spec fn are_kept(before: Wish, after: Wish) -> Bool {
  stay_lapsed(before, after)
    and if all_hold(before) { all_hold(after) and keeps_others_closed(before, after) }
}

// Each wish begins empty, so it has kept the rules from the start.
pub proof fn hold_at_first() { claim all_hold(Wish {}) }

pub spec fn all_hold(wish: Wish) -> Bool {
  is_sound(wish)
    and promises_no_duplicate(wish)
    and keeps_to_one_alternative(wish)
    and pledges_have_no_rivals(wish)
    and orders_are_funded(wish)
    and couple_pays_exactly(wish)
    and full_funds_are_ordered(wish)
}

// This is also tested before each save.
pub fn is_sound(wish: Wish) -> Bool {
  is_well_formed(wish) and is_within_wanted(wish) and every _, gift in wish.gifts { adds_up(gift) }
}

fn is_well_formed(wish: Wish) -> Bool {
  every _, gift in wish.gifts {
    wish.items.has(gift.item_id)
      and (gift.status is not :reserved
        or (gift.source is :registry and gift.expires_at is not none))
      and (gift.credit_cents is none) == (gift.charged_cents is none)
      and (gift.credit_cents is none
        or (is_through_registry(gift)
          and gift.card_id is none
          and gift.status is :bought | :canceled))
  }
    and every _, given in wish.contributions {
      wish.items.get(given.item_id) is some(item) and item.is_group_gift and match given.order_id {
        some(id) => given.status is :spent
          and wish.gifts.get(id) is some(order)
          and order.source is :group
          and order.item_id == given.item_id
        none => given.status is not :spent
      }
    }
}

// ## The number wanted

// How many pieces the couple has from this gift, or can still expect.
fn standing(gift: Gift) -> Int {
  if gift.status is :reserved | :bought {
    gift.quantity - gift.returned - gift.written_off
  } else {
    0
  }
}

fn is_through_registry(gift: Gift) -> Bool { gift.source is :registry | :group }

// How many of those count as the registry's. One that turned up after it was written off may have
// been replaced, so it counts as a piece from elsewhere.
fn through_registry(gift: Gift) -> Int {
  if is_through_registry(gift) { standing(gift) - gift.turned_up } else { 0 }
}

// Reservations and purchases through the registry never exceed the number wanted.
fn is_within_wanted(wish: Wish) -> Bool {
  every id, item in wish.items {
    item.wanted
      >= maps.sum(wish.gifts, gift => if gift.item_id == id { through_registry(gift) } else { 0 })
  }
}

spec fn standing_for(wish: Wish, item_id: Int) -> Int {
  maps.sum(wish.gifts, gift => if gift.item_id == item_id { standing(gift) } else { 0 })
}

// No reservation or pledge stands that would give the couple a piece too many, counting those that
// came from elsewhere.
pub spec fn promises_no_duplicate(wish: Wish) -> Bool {
  every id, item in wish.items {
    every _, gift in wish.gifts {
      if gift.item_id == id and gift.status is :reserved { standing_for(wish, id) <= item.wanted }
    }
      and every _, given in wish.contributions {
        if given.item_id == id and given.status is :pledged { standing_for(wish, id) < item.wanted }
      }
  }
}

// A reservation whose time is up has lapsed, whatever else the change does, and never comes back.
pub spec fn frees_lapsed(before: Wish, after: Wish, now: Moment) -> Bool {
  every id, gift in before.gifts {
    if gift.status is :lapsed
        or (gift.status is :reserved and gift.expires_at is some(end) and end <= now) {
      after.gifts.get(id) is some(later) and later.status is :lapsed
    }
  }
}

pub spec fn stay_lapsed(before: Wish, after: Wish) -> Bool {
  every id, gift in before.gifts {
    if gift.status is :lapsed {
      after.gifts.get(id) is some(later) and later.status is :lapsed
    }
  }
}

// ## Alternatives

pub spec fn are_rivals(wish: Wish, item_id: Int, other_id: Int) -> Bool {
  wish.items.get(item_id) is some(item)
    and wish.items.get(other_id) is some(other)
    and item.alternative != other.alternative
}

// Two alternatives only both have gifts if both were bought, and one of them elsewhere.
pub spec fn keeps_to_one_alternative(wish: Wish) -> Bool {
  every _, one in wish.gifts {
    every _, other in wish.gifts {
      if standing(one) > 0
          and standing(other) > 0
          and are_rivals(wish, one.item_id, other.item_id) {
        one.status is :bought and (through_registry(one) == 0 or through_registry(other) == 0)
      }
    }
  }
}

// Nobody's money is pledged to one alternative while another has a gift or a pledge.
pub spec fn pledges_have_no_rivals(wish: Wish) -> Bool {
  every _, given in wish.contributions {
    if given.status is :pledged {
      every _, gift in wish.gifts {
        if standing(gift) > 0 { not are_rivals(wish, given.item_id, gift.item_id) }
      }
        and every _, other in wish.contributions {
          if other.status is :pledged { not are_rivals(wish, given.item_id, other.item_id) }
        }
    }
  }
}

// While a purchase stands, wherever it was made, the registry sells nothing of another alternative.
pub spec fn keeps_others_closed(before: Wish, after: Wish) -> Bool {
  every _, purchase in before.gifts {
    every id, gift in after.gifts {
      if purchase.status is :bought
          and standing(purchase) > 0
          and are_rivals(before, purchase.item_id, gift.item_id)
          and through_registry(gift) > 0 {
        before.gifts.get(id) is some(earlier)
          and earlier.status is :bought
          and through_registry(gift) <= through_registry(earlier)
      }
    }
  }
}

// The items and the purchases are the same in both.
pub spec fn have_same_purchases(one: Wish, other: Wish) -> Bool {
  identical(one.items, other.items)
    and every id, gift in one.gifts {
      if gift.status is :bought { other.gifts.get(id) == gift }
    }
    and every id, gift in other.gifts {
      if gift.status is :bought { one.gifts.get(id) == gift }
    }
}

// Freeing reservations just before a change has no bearing on which alternatives are closed.
pub proof fn lapses_reopen_nothing(before: Wish, freed: Wish, after: Wish) {
  require have_same_purchases(before, freed)
  claim if keeps_others_closed(freed, after) { keeps_others_closed(before, after) }
}

// ## Group gifts

// The registry only orders a group gift one piece at a time, with exactly its price paid by
// pledges and by the couple.
pub spec fn orders_are_funded(wish: Wish) -> Bool {
  every id, gift in wish.gifts {
    if wish.items.get(gift.item_id) is some(item)
        and item.is_group_gift
        and is_through_registry(gift) {
      gift.source is :group
        and gift.quantity == 1
        and spent_on(wish, id) + paid_by_couple(gift) == item.price_cents
    }
  }
}

pub spec fn spent_on(wish: Wish, order_id: Int) -> Int {
  maps.sum(wish.contributions, given => if given.order_id == order_id { given.cents } else { 0 })
}

pub spec fn credited_pledges(wish: Wish) -> Int {
  maps.sum(wish.contributions, given => if given.status is :credited { given.cents } else { 0 })
}

// Pledges never wait at the full price, or go past it.
pub spec fn full_funds_are_ordered(wish: Wish) -> Bool {
  every id, item in wish.items {
    item.price_cents > maps.sum(wish.contributions, given => {
      if given.item_id == id and given.status is :pledged { given.cents } else { 0 }
    })
  }
}

// ## The couple's orders

pub spec fn paid_by_couple(gift: Gift) -> Int {
  (gift.credit_cents else 0) + (gift.charged_cents else 0)
}

// For any other item, their credit and their charge add up to the listed price.
pub spec fn couple_pays_exactly(wish: Wish) -> Bool {
  every _, gift in wish.gifts {
    if gift.credit_cents is not none
        and wish.items.get(gift.item_id) is some(item)
        and not item.is_group_gift {
      paid_by_couple(gift) == item.price_cents * gift.quantity
    }
  }
}

// ## What a guest has given

// No change rewrites what a guest gave, or makes them owe more than they chose to.
pub spec fn keeps_record(before: Wish, after: Wish) -> Bool {
  every id, was in before.gifts {
    was.source is :unannounced
      or (after.gifts.get(id) is some(gift)
        and gift_may_become(was, gift)
        and only_lost_turn_up(was, gift)
        and earns_credit_once(was, gift))
  }
    and every id, was in before.contributions {
      after.contributions.get(id) is some(given) and contribution_may_become(was, given)
    }
    and every id, was in before.items {
      if after.items.get(id) is some(item) { item_may_become(was, item) }
    }
}

// An item keeps the product, the price and the alternative that it was listed with.
spec fn item_may_become(was: Item, item: Item) -> Bool {
  item == Item { ..was, wanted: item.wanted }
}

// A gift keeps its giver or its payment, and never grows. A purchase can only be canceled, and not
// if it's a group gift's. What has ended doesn't come back.
spec fn gift_may_become(was: Gift, gift: Gift) -> Bool {
  gift.card_id == was.card_id
    and gift.credit_cents == was.credit_cents
    and gift.charged_cents == was.charged_cents
    and gift.item_id == was.item_id
    and match was.status {
      :reserved => gift.quantity <= was.quantity and gift.source is not :unannounced
      :bought => (gift.status is :bought or (gift.status is :canceled and was.source is not :group))
        and gift.quantity == was.quantity
        and gift.source == was.source
      :lapsed | :released | :canceled =>
        gift.status == was.status and gift.quantity == was.quantity and gift.source == was.source
    }
}

// A piece only counts as having turned up if it had been written off.
spec fn only_lost_turn_up(was: Gift, gift: Gift) -> Bool {
  gift.turned_up - was.turned_up <= max(was.written_off - gift.written_off, 0)
}

// Credit is only earned by pieces as they're returned or written off, and is never taken back.
spec fn earns_credit_once(was: Gift, gift: Gift) -> Bool {
  given_up = gift.returned + gift.written_off
  gift.credited == was.credited
    or (0 < gift.credited - was.credited <= given_up - was.returned - was.written_off
      and gift.credited <= given_up)
}

// A contribution keeps its giver, its item and its amount. One that was withdrawn, released or
// credited stays so, and one that was spent stays on its order.
spec fn contribution_may_become(was: Contribution, given: Contribution) -> Bool {
  given == was
    or (was.status is :pledged
      and given == Contribution { ..was, status: given.status, order_id: given.order_id })
}

// Nobody loses a pledge, or any piece of a reservation.
pub spec fn releases_nothing(before: Wish, after: Wish) -> Bool {
  every id, was in before.gifts {
    if was.status is :reserved {
      after.gifts.get(id) is some(gift)
        and gift.status is :reserved | :bought
        and gift.quantity == was.quantity
    }
  }
    and every id, was in before.contributions {
      if was.status is :pledged { after.contributions.get(id) == was }
    }
}

// ## Delivery

// No piece is shipped, received, returned or written off unless it was bought, and none is twice.
// Only the shop's pieces earn credit, and no more of them than it has shipped or given up on.
pub fn adds_up(gift: Gift) -> Bool {
  bought = if gift.status is :bought { gift.quantity } else { 0 }
  gift.returned + gift.turned_up <= gift.arrived
    and gift.arrived + gift.written_off <= bought
    and gift.written_off_unsent <= gift.written_off
    and settled_add_up(gift)
    and if is_through_registry(gift) {
      gift.arrived + gift.written_off <= gift.shipped + gift.written_off_unsent <= bought
        and gift.credited <= gift.shipped + gift.written_off_unsent
    } else {
      gift.shipped == 0 and gift.written_off_unsent == 0 and gift.credited == 0
    }
}

// A piece only counts as settled while it stands written off, and only if it earned credit.
fn settled_add_up(gift: Gift) -> Bool {
  gift.settled_unsent <= gift.written_off_unsent
    and gift.settled_lost <= gift.written_off - gift.written_off_unsent
    and gift.settled_unsent + gift.settled_lost + gift.settled_found <= gift.credited
}

// The pieces that the shop has sold, and has neither shipped nor written off unsent.
pub spec fn left_to_ship(gift: Gift) -> Int {
  if gift.status is :bought and is_through_registry(gift) {
    gift.quantity - gift.shipped - gift.written_off_unsent
  } else {
    0
  }
}

// The pieces that have been sent, and have neither arrived nor been written off.
pub spec fn with_carrier(gift: Gift) -> Int {
  bought = if gift.status is :bought { gift.quantity } else { 0 }
  bought - left_to_ship(gift) - gift.arrived - gift.written_off
}

// The pieces that have arrived, and haven't gone back.
pub spec fn with_couple(gift: Gift) -> Int { gift.arrived - gift.returned }
