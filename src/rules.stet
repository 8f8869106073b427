// What must be true of every wish. store.stet proves that each change keeps these.
//
// They're written apart from wishes.stet, and call none of its functions, so that one slip can't
// be in both.
import maps
import ./wishes { Gift, Wish }

// This is also tested before each save.
pub fn is_sound(wish: Wish) -> Bool { gifts_are_for_its_items(wish) and is_within_wanted(wish) }

fn gifts_are_for_its_items(wish: Wish) -> Bool {
  every _, gift in wish.gifts { wish.items.has(gift.item_id) }
}

// Reservations and purchases never exceed the number wanted.
pub fn is_within_wanted(wish: Wish) -> Bool {
  every id, item in wish.items {
    maps.sum(wish.gifts, gift => if gift.item_id == id { through_registry(gift) } else { 0 })
      <= item.wanted
  }
}

fn through_registry(gift: Gift) -> Int {
  if gift.status is :reserved | :bought { gift.quantity } else { 0 }
}

// A reservation whose time is up has lapsed, whatever else the change does, and never comes back.
pub spec fn frees_lapsed(before: Wish, after: Wish, now: Moment) -> Bool {
  every id, gift in before.gifts {
    if gift.status is :lapsed
        or (gift.status is :reserved and gift.expires_at is some(end) and end <= now) {
      after.gifts.get(id) is some(later) and later.status is :lapsed
    }
  }
}

// ## Alternatives

spec fn stands(gift: Gift) -> Bool { gift.status is :reserved | :bought }

spec fn are_rivals(wish: Wish, item_id: Int, other_id: Int) -> Bool {
  wish.items.get(item_id) is some(item)
    and wish.items.get(other_id) is some(other)
    and item.alternative != other.alternative
}

// Guests are never reserving or buying two alternatives at once.
pub spec fn keeps_to_one_alternative(wish: Wish) -> Bool {
  every _, one in wish.gifts {
    every _, other in wish.gifts {
      if stands(one) and stands(other) { not are_rivals(wish, one.item_id, other.item_id) }
    }
  }
}
