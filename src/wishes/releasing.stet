// Releasing the reservations and pledges that are no longer needed.
part of wishes

// The couple can lower the number past what's only promised, but not past what the shop has sold.
pub fn Wish.set_wanted(edit self, item_id: Int, wanted: Count, is_confirmed: Bool) {
  claim if succeeds { rules.are_kept(old self, self) }
  claim if succeeds { rules.keeps_record(old self, self) }
  claim if succeeds and not is_confirmed { rules.releases_nothing(old self, self) }

  if not @items.has(item_id) { fail error.not_found() }
  has_released = @detect_release(wish => wish.make_room(item_id, down_to: wanted))
  sold = maps.sum(@gifts, gift => {
    if gift.item_id == item_id and gift.is_shop_order() {
      gift.pieces() - gift.turned_up
    } else {
      0
    }
  })

  if sold > wanted { fail error.conflict(code: "already_bought") }
  if has_released and not is_confirmed { fail would_release() }
  @items[item_id].wanted = wanted
}

// Releases the reservations and pledges that this many pieces from elsewhere would make needless.
// Returns whether there were any.
fn Wish.make_way(edit self, item_id: Int, quantity: Quantity) -> Bool {
  claim if succeeds {
    only_releases(old self, self) and has_room(self, item_id, quantity)
  }

  claim if succeeds and rules.all_hold(old self) { rules.all_hold(self) }
  claim if succeeds and not result { rules.releases_nothing(old self, self) }

  item = @items.get(item_id) else fail error.not_found()
  @detect_release(wish => {
    wish.release_other_alternatives(item.alternative)
    wish.make_room(item_id, down_to: item.wanted - quantity)
  })
}

// Calls `release`, and returns whether it released anything. Comparing with a copy catches every
// way of releasing, even one that's added later, so none can go ahead unconfirmed.
fn Wish.detect_release(edit self, release: fn(edit Wish)) -> Bool {
  before = copy self
  release(edit self)
  self != before
}

fn would_release() -> error.Error {
  error.conflict("this would release a reservation or a pledge", code: "would_release")
}

// Every reservation and pledge would still be wanted after this many more pieces of the item.
spec fn has_room(wish: Wish, item_id: Int, quantity: Int) -> Bool {
  wish.items.get(item_id) is some(item)
    and every _, gift in wish.gifts {
      if gift.status is :reserved {
        not rules.are_rivals(wish, item_id, gift.item_id)
          and if gift.item_id == item_id { wish.taken(item_id) + quantity <= item.wanted }
      }
    }
    and every _, given in wish.contributions {
      if given.status is :pledged {
        not rules.are_rivals(wish, item_id, given.item_id)
          and if given.item_id == item_id { wish.taken(item_id) + quantity < item.wanted }
      }
    }
}

fn Wish.release_other_alternatives(edit self, chosen: Int) {
  claim only_releases(old self, self)
  claim if rules.all_hold(old self) { rules.all_hold(self) }
  claim every _, gift in @gifts {
    if gift.status is :reserved { @alternative_of(gift.item_id) == chosen }
  }

  claim every _, given in @contributions {
    if given.status is :pledged { @alternative_of(given.item_id) == chosen }
  }

  for _, edit gift in @gifts {
    if gift.status is :reserved and @items[gift.item_id].alternative != chosen {
      gift.status = :released
    }
  }

  for _, edit given in @contributions {
    if given.status is :pledged and @items[given.item_id].alternative != chosen {
      given.status = :released
    }
  }
}

// Releases whatever is promised of an item beyond `down_to` pieces.
fn Wish.make_room(edit self, item_id: Int, down_to: Int) {
  claim only_releases(old self, self)
  claim if rules.all_hold(old self) { rules.all_hold(self) }
  claim every _, gift in @gifts {
    if gift.item_id == item_id and gift.status is :reserved { @taken(item_id) <= down_to }
  }

  claim every _, given in @contributions {
    if given.item_id == item_id and given.status is :pledged { @taken(item_id) < down_to }
  }

  @cut_reservations(item_id, down_to)
  if @taken(item_id) < down_to { return }
  for _, edit given in @contributions {
    if given.item_id == item_id and given.status is :pledged { given.status = :released }
  }
}

// Cuts back an item's reservations, newest first, until no more than `down_to` of its pieces are
// taken, or it has no reservations left.
fn Wish.cut_reservations(edit self, item_id: Int, down_to: Int) {
  claim only_releases(old self, self)
  claim if rules.all_hold(old self) { rules.all_hold(self) }
  claim every _, gift in @gifts {
    if gift.item_id == item_id and gift.status is :reserved { @taken(item_id) <= down_to }
  }

  loop {
    invariant only_releases(old self, self)
    invariant if rules.all_hold(old self) { rules.all_hold(self) }

    surplus = @taken(item_id) - down_to
    if surplus <= 0 { return }
    edit gift = @gifts[@newest_reservation(item_id) else return]
    if surplus < gift.quantity { gift.quantity -= Int(surplus) } else { gift.status = :released }
  }
}

// Nothing has changed, except that some reservations and pledges have been cut back or released.
spec fn only_releases(before: Wish, after: Wish) -> Bool {
  identical(after, Wish { ..before, gifts: after.gifts, contributions: after.contributions })
    and every id: Int { arrived_of(after, id) == arrived_of(before, id) }
    and every id, _ in before.gifts { after.gifts.has(id) }
    and every id, gift in after.gifts {
      before.gifts.get(id) is some(was) and (gift == was or is_cut_back(was, gift))
    }
    and every id, _ in before.contributions { after.contributions.has(id) }
    and every id, given in after.contributions {
      before.contributions.get(id) is some(was)
        and (given == was
          or (was.status is :pledged and given == Contribution { ..was, status: :released }))
    }
}

spec fn is_cut_back(was: Gift, gift: Gift) -> Bool {
  was.status is :reserved
    and gift.status is :reserved | :released
    and gift.quantity <= was.quantity
    and gift == Gift { ..was, status: gift.status, quantity: gift.quantity }
}

fn Wish.newest_reservation(self, item_id: Int) -> Int? {
  claim if result is some(id) {
    @gifts.get(id) is some(gift) and gift.item_id == item_id and gift.status is :reserved
  } else {
    every _, gift in @gifts { gift.item_id != item_id or gift.status is not :reserved }
  }

  var newest: Int? = none
  for id, gift in @gifts {
    if gift.item_id == item_id and gift.status is :reserved { newest = id }
  }

  newest
}
