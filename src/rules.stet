// What must be true of every wish. store.stet proves that each change keeps these.
//
// They're written apart from wishes.stet, and call none of its functions, so that one slip can't
// be in both.
import maps
import ./wishes { Gift, Wish }

pub spec fn all_hold(wish: Wish) -> Bool {
  is_sound(wish) and reserves_no_duplicate(wish) and keeps_to_one_alternative(wish)
}

// This is also tested before each save.
pub fn is_sound(wish: Wish) -> Bool { is_well_formed(wish) and is_within_wanted(wish) }

fn is_well_formed(wish: Wish) -> Bool {
  every _, gift in wish.gifts {
    wish.items.has(gift.item_id) and (gift.status is not :reserved or gift.source is :registry)
  }
}

// ## The number wanted

// How many pieces the couple has from this gift, or can still expect.
fn standing(gift: Gift) -> Int {
  if gift.status is :reserved | :bought { gift.quantity } else { 0 }
}

fn is_through_registry(gift: Gift) -> Bool { gift.source is :registry }

// Reservations and purchases through the registry never exceed the number wanted.
fn is_within_wanted(wish: Wish) -> Bool {
  every id, item in wish.items {
    item.wanted >= maps.sum(wish.gifts, gift => {
      if gift.item_id == id and is_through_registry(gift) { standing(gift) } else { 0 }
    })
  }
}

spec fn standing_for(wish: Wish, item_id: Int) -> Int {
  maps.sum(wish.gifts, gift => if gift.item_id == item_id { standing(gift) } else { 0 })
}

// No guest holds a reservation that would give the couple a piece too many, counting those that
// came from elsewhere.
pub spec fn reserves_no_duplicate(wish: Wish) -> Bool {
  every id, item in wish.items {
    every _, gift in wish.gifts {
      if gift.item_id == id and gift.status is :reserved { standing_for(wish, id) <= item.wanted }
    }
  }
}

// A reservation whose time is up has lapsed, whatever else the change does, and never comes back.
pub spec fn frees_lapsed(before: Wish, after: Wish, now: Moment) -> Bool {
  every id, gift in before.gifts {
    if gift.status is :lapsed
        or (gift.status is :reserved and gift.expires_at is some(end) and end <= now) {
      after.gifts.get(id) is some(later) and later.status is :lapsed
    }
  }
}

// ## Alternatives

spec fn are_rivals(wish: Wish, item_id: Int, other_id: Int) -> Bool {
  wish.items.get(item_id) is some(item)
    and wish.items.get(other_id) is some(other)
    and item.alternative != other.alternative
}

// Two alternatives only both have gifts if both were bought, and one of them elsewhere.
pub spec fn keeps_to_one_alternative(wish: Wish) -> Bool {
  every _, one in wish.gifts {
    every _, other in wish.gifts {
      if standing(one) > 0
          and standing(other) > 0
          and are_rivals(wish, one.item_id, other.item_id) {
        one.status is :bought and not (is_through_registry(one) and is_through_registry(other))
      }
    }
  }
}

// While a purchase stands, wherever it was made, the registry sells nothing of another alternative.
pub spec fn keeps_others_closed(before: Wish, after: Wish) -> Bool {
  every _, purchase in before.gifts {
    every id, gift in after.gifts {
      if purchase.status is :bought
          and standing(purchase) > 0
          and are_rivals(before, purchase.item_id, gift.item_id)
          and is_through_registry(gift)
          and standing(gift) > 0 {
        before.gifts.get(id) is some(earlier) and earlier.status is :bought
      }
    }
  }
}
