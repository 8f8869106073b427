// Matching the pieces in a parcel to the gifts that are on the way.
part of wishes

// Some of one gift's pieces.
pub data Portion { gift_id: Int, quantity: Quantity }
pub Portion is Json
pub Portion is Row

// What's known about where a parcel came from. It never includes who sent it, or the couple could
// find a surprise's giver by trying names.
pub type Origin = gift(Int) | shipments(List<Portion>) | another_shop | unknown

// Returns the most that each gift could account for, in the order to try them.
fn Wish.candidates(self, item_id: Int, origin: Origin) -> List<Portion> {
  claim if origin is :shipments(shipped) {
    result == shipped
  } else {
    every portion in result {
      @gifts.get(portion.gift_id) is some(gift) and could_be_from(origin, portion.gift_id, gift)
    }
  }

  if origin is :shipments(shipped) { return shipped }
  var found = List<Portion>()
  for gift_id, gift in @gifts {
    fits = match origin {
      :gift(named) => gift_id == named
      :another_shop => not gift.is_shop_order()
      else => true
    }

    if fits and gift.item_id == item_id and Quantity.of(gift.on_the_way()) is some(quantity) {
      found.push(Portion { gift_id, quantity })
    }
  }

  found
}

// Whether some of these shipped pieces must already count as arrived, by a return or by another
// parcel, since their gift has fewer left to come.
fn Wish.has_counted(self, shipped: [Portion]) -> Bool {
  shipped.any(one => {
    gift = @gifts[one.gift_id]
    sent = shipped.sum(other => if other.gift_id == one.gift_id { other.quantity } else { 0 })
    sent > gift.shipped - gift.arrived
  })
}

// Records that pieces of an item have arrived, and returns which gifts they were. Any that no
// candidate accounts for become a gift of their own, whose id is `new_id`.
pub fn Wish.receive(
  edit self,
  item_id: Int,
  quantity: Quantity,
  origin: Origin,
  new_id: Int,
  is_confirmed: Bool,
) -> List<Portion> {
  claim if succeeds { rules.are_kept(old self, self) }
  claim if succeeds { rules.keeps_record(old self, self) }
  claim if succeeds and not is_confirmed { rules.releases_nothing(old self, self) }

  // Every piece is matched once.
  claim if succeeds { result.sum(portion => portion.quantity) == quantity }
  claim if succeeds {
    arrived_of(self, item_id) == arrived_of(old self, item_id) + quantity
  }

  // The result says what each gift got, so that `unreceive` can take just that away.
  claim if succeeds {
    every id, was in (old self).gifts {
      @gifts.get(id) is some(gift) and gift.arrived == was.arrived + pieces_in(result, id)
    }
  }

  // No gift is marked as arrived by a parcel that can't be its own, and a tracking number accounts
  // for no more of a gift than was shipped under it.
  claim if succeeds {
    every id, was in (old self).gifts {
      if origin is :shipments(shipped) {
        pieces_in(result, id) <= pieces_in(shipped, id)
      } else {
        could_be_from(origin, id, was) or pieces_in(result, id) == 0
      }
    }
  }

  // The shop's pieces aren't counted twice. A parcel only adds a gift if every piece that was
  // shipped under its number is matched now, even one that had been written off.
  claim if succeeds and origin is :shipments(shipped) and has_new_gift(old self, self) {
    every id, was in (old self).gifts {
      if was.item_id == item_id and rules.adds_up(was) {
        pieces_in(shipped, id) <= pieces_in(result, id)
      }
    }
  }

  may_be_counted = origin is :shipments(shipped) and @has_counted(shipped)
  candidates = @candidates(item_id, origin)
  var portions = List<Portion>(), left: Count = quantity
  for at, candidate in candidates {
    invariant only_arrivals(old self, self)
    invariant if rules.all_hold(old self) { rules.all_hold(self) }
    invariant portions.sum(portion => portion.quantity) + left == quantity
    invariant arrived_of(self, item_id) + left == arrived_of(old self, item_id) + quantity
    invariant every id, was in (old self).gifts {
      @gifts.get(id) is some(gift)
        and gift.arrived == was.arrived + pieces_in(portions, id)
        and pieces_in(portions, id) <= pieces_in(candidates[..at], id)
    }

    invariant every id, gift in @gifts {
      if left > 0 and gift.item_id == item_id and gift.on_the_way() > 0 {
        pieces_in(portions, id) == pieces_in(candidates[..at], id)
      }
    }

    edit gift = @gifts[candidate.gift_id]
    if gift.item_id != item_id { continue }
    matched = Quantity.of(min(min(left, candidate.quantity), gift.on_the_way())) else continue
    gift.arrived += matched
    left -= matched
    portions.push(Portion { gift_id: candidate.gift_id, quantity: matched })
  }

  if Quantity.of(left) is some(rest) {
    // Pieces that don't fit the gift that was named are likelier a slip than another gift.
    if origin is :gift(_) { fail error.conflict(code: "not_on_the_way") }
    if may_be_counted {
      fail error.conflict(
        "some pieces shipped under this number were already returned, or matched to another parcel",
        code: "already_arrived",
      )
    }

    gift = Gift {
      item_id,
      card_id: none,
      source: :unannounced,
      status: :bought,
      quantity: rest,
      arrived: rest,
    }

    @add_outside(new_id, gift, is_confirmed)
    portions.push(Portion { gift_id: new_id, quantity: rest })
  }

  portions
}

// Undoes `receive`, for a parcel that was recorded by mistake.
pub fn Wish.unreceive(edit self, portions: [Portion]) {
  claim if succeeds { rules.are_kept(old self, self) }
  claim if succeeds { rules.keeps_record(old self, self) }
  claim if succeeds { rules.releases_nothing(old self, self) }

  for portion in portions {
    invariant if rules.all_hold(old self) { rules.all_hold(self) }
    invariant rules.stay_lapsed(old self, self)
    invariant identical(@items, (old self).items)
    invariant every id, gift in @gifts {
      (old self).gifts.get(id) is some(was) and gift == Gift { ..was, arrived: gift.arrived }
    }

    edit gift = @gifts[portion.gift_id]
    if gift.arrived - gift.returned < portion.quantity {
      fail error.conflict(code: "already_returned")
    }

    gift.arrived -= portion.quantity

    // Nobody had promised this gift, so nothing is left of it.
    if gift.source is :unannounced and gift.status is :bought {
      _ = @gifts.swap_remove(portion.gift_id)
    }
  }
}

spec fn could_be_from(origin: Origin, id: Int, gift: Gift) -> Bool {
  match origin {
    :gift(named) => id == named
    :another_shop => gift.source is :outside | :unannounced
    :shipments(_) | :unknown => true
  }
}

spec fn pieces_in(portions: [Portion], gift_id: Int) -> Int {
  portions.sum(portion => if portion.gift_id == gift_id { portion.quantity } else { 0 })
}

spec fn has_new_gift(before: Wish, after: Wish) -> Bool {
  any id, _ in after.gifts { not before.gifts.has(id) }
}

spec fn arrived_of(wish: Wish, item_id: Int) -> Int {
  maps.sum(wish.gifts, gift => if gift.item_id == item_id { gift.arrived } else { 0 })
}

// No gift has come or gone, or changed in anything but how many pieces have arrived.
spec fn only_arrivals(before: Wish, after: Wish) -> Bool {
  identical(after, Wish { ..before, gifts: after.gifts })
    and every id, _ in before.gifts { after.gifts.has(id) }
    and every id, gift in after.gifts {
      before.gifts.get(id) is some(was) and gift == Gift { ..was, arrived: gift.arrived }
    }
}
