// Matching the pieces in a parcel to the gifts that are on the way, or were lost on it.
part of wishes

// Some of one gift's pieces.
pub data Portion { gift_id: Int, quantity: Quantity }
pub Portion is Json
pub Portion is Row

// Some of a parcel's pieces, and the gift that they were taken for.
pub data Match {
  gift_id: Int,
  quantity: Quantity,
  was_lost: Bool = false,
  settled: Count? = 0,  // how many of them stood settled, or none if an old parcel didn't say
}

pub Match is Row

// What's known about where a parcel came from. It never includes who sent it, or the couple could
// find a surprise's giver by trying names.
pub type Origin = gift(Int) | shipments(List<Portion>) | another_shop | unknown

// Returns the most that each gift could account for, in the order to try them.
fn Wish.candidates(self, item_id: Int, origin: Origin) -> List<Portion> {
  claim if origin is :shipments(shipped) {
    result == shipped
  } else {
    every id, gift in @gifts {
      could_be_from(origin, id, gift) or pieces_in(result, id) == 0
    }
  }

  if origin is :shipments(shipped) { return shipped }
  var found = List<Portion>()
  for gift_id, gift in @gifts {
    fits = match origin {
      :gift(named) => gift_id == named
      :another_shop => not gift.is_shop_order()
      else => true
    }

    most = gift.on_the_way() + gift.lost()
    if fits and gift.item_id == item_id and Quantity.of(most) is some(quantity) {
      found.push(Portion { gift_id, quantity })
    }
  }

  found
}

// Whether some of these shipped pieces must already count as arrived, by a return or by another
// parcel, since their gift has fewer left to come.
fn Wish.has_counted(self, shipped: [Portion]) -> Bool {
  shipped.any(one => {
    gift = @gifts[one.gift_id]
    sent = shipped.sum(other => if other.gift_id == one.gift_id { other.quantity } else { 0 })
    sent > gift.shipped - gift.arrived
  })
}

// Records that pieces of an item have arrived, and returns which gifts they were. Any that no
// candidate accounts for become a gift of their own, whose id is `new_id`.
pub fn Wish.receive(
  edit self,
  item_id: Int,
  quantity: Quantity,
  origin: Origin,
  new_id: Int,
  is_confirmed: Bool,
) -> List<Match> {
  claim if succeeds { rules.are_kept(old self, self) }
  claim if succeeds { rules.keeps_record(old self, self) }
  claim if succeeds and not is_confirmed { rules.releases_nothing(old self, self) }

  // Every piece is matched once.
  claim if succeeds { result.sum(one => one.quantity) == quantity }
  claim if succeeds {
    arrived_of(self, item_id) == arrived_of(old self, item_id) + quantity
  }

  // The result says what each gift got, so that `unreceive` can take just that away.
  claim if succeeds {
    every id, was in (old self).gifts {
      @gifts.get(id) is some(gift)
        and gift.arrived == was.arrived + matched_to(result, id)
        and gift.settled_lost == was.settled_lost - settled_in(result, id)
    }
  }

  // No gift is marked as arrived by a parcel that can't be its own, and a tracking number accounts
  // for no more of a gift than was shipped under it.
  claim if succeeds {
    every id, was in (old self).gifts {
      if origin is :shipments(shipped) {
        matched_to(result, id) <= pieces_in(shipped, id)
      } else {
        could_be_from(origin, id, was) or matched_to(result, id) == 0
      }
    }
  }

  // The shop's pieces aren't counted twice. A parcel only adds a gift if every piece that was
  // shipped under its number is matched now, even one that had been written off.
  claim if succeeds and origin is :shipments(shipped) and has_new_gift(old self, self) {
    every id, was in (old self).gifts {
      if was.item_id == item_id and rules.adds_up(was) {
        pieces_in(shipped, id) <= matched_to(result, id)
      }
    }
  }

  may_be_counted = origin is :shipments(shipped) and @has_counted(shipped)
  candidates = @candidates(item_id, origin)
  var matches = List<Match>(), left: Count = quantity
  passed_over = @match_on_the_way(item_id, candidates, edit left, edit matches)
  unexpected = Quantity.of(left) else return matches
  spec is_all_due = origin is :shipments(_) and not may_be_counted
  prove every id, was in (old self).gifts {
    if is_all_due and was.item_id == item_id and rules.adds_up(was) {
      pieces_in(passed_over, id) <= was.lost()
    }
  }

  // The list has done without the rest, whether they were lost or never announced.
  has_released = @make_way(item_id, unexpected)
  if origin is :gift(_) | :shipments(_) {
    @match_lost(item_id, passed_over, edit left, edit matches)
  }

  prove rules.stay_lapsed(old self, self)
  prove rules.keeps_record(old self, self)
  prove if rules.all_hold(old self) { rules.all_hold(self) and has_room(self, item_id, left) }
  prove if rules.all_hold(old self) { rules.keeps_others_closed(old self, self) }
  prove if not has_released { rules.releases_nothing(old self, self) }
  prove accounts_for(old self, self, item_id, [], matches, quantity - left)
  prove every id, _ in (old self).gifts { matched_to(matches, id) <= pieces_in(candidates, id) }
  prove every id, was in (old self).gifts {
    if left > 0 and is_all_due and was.item_id == item_id and rules.adds_up(was) {
      pieces_in(candidates, id) <= matched_to(matches, id)
    }
  }

  if Quantity.of(left) is some(rest) {
    // Pieces that don't fit the gift that was named are likelier a slip than another gift.
    if origin is :gift(_) { fail error.conflict(code: "not_on_the_way") }
    if may_be_counted {
      fail error.conflict(
        "some pieces shipped under this number were already returned, or matched to another parcel",
        code: "already_arrived",
      )
    }

    gift = Gift {
      item_id,
      card_id: none,
      source: :unannounced,
      status: :bought,
      quantity: rest,
      arrived: rest,
    }

    @add_outside(new_id, gift)
    matches.push(Match { gift_id: new_id, quantity: rest })
  }

  if has_released and not is_confirmed { fail would_release() }
  matches
}

// These two take pieces from `left`, and add them to `matches`. This returns what's left of the
// candidates.
fn Wish.match_on_the_way(
  edit self,
  item_id: Int,
  candidates: [Portion],
  edit left: Count,
  edit matches: List<Match>,
) -> List<Portion> {
  claim only_arrivals(old self, self)
  claim if rules.all_hold(old self) { rules.all_hold(self) }
  claim accounts_for(old self, self, item_id, old matches, matches, old left - left)
  claim every id, gift in @gifts {
    tried = matched_to(matches, id) - matched_to(old matches, id) + pieces_in(result, id)
    tried == if gift.item_id == item_id { pieces_in(candidates, id) } else { 0 }
      and if left > 0 and gift.on_the_way() > 0 { pieces_in(result, id) == 0 }
  }

  var passed_over = List<Portion>()
  for at, candidate in candidates {
    invariant only_arrivals(old self, self)
    invariant if rules.all_hold(old self) { rules.all_hold(self) }
    invariant accounts_for(old self, self, item_id, old matches, matches, old left - left)
    invariant every id, gift in @gifts {
      tried = matched_to(matches, id) - matched_to(old matches, id) + pieces_in(passed_over, id)
      tried == if gift.item_id == item_id { pieces_in(candidates[..at], id) } else { 0 }
        and if left > 0 and gift.on_the_way() > 0 { pieces_in(passed_over, id) == 0 }
    }

    gift_id = candidate.gift_id
    edit gift = @gifts[gift_id]
    if gift.item_id != item_id { continue }
    var rest: Count = candidate.quantity
    if Quantity.of(min(min(left, rest), gift.on_the_way())) is some(quantity) {
      gift.arrived += quantity
      left -= quantity
      rest -= quantity
      matches.push(Match { gift_id, quantity })
    }

    if Quantity.of(rest) is some(quantity) { passed_over.push(Portion { gift_id, quantity }) }
  }

  passed_over
}

fn Wish.match_lost(
  edit self,
  item_id: Int,
  candidates: [Portion],
  edit left: Count,
  edit matches: List<Match>,
) {
  spec is_ready = rules.all_hold(old self) and has_room(old self, item_id, old left)
  claim only_finds(old self, self, item_id)
  claim if is_ready { has_room(self, item_id, left) }
  claim if is_ready { rules.is_sound(self) }
  claim if is_ready { rules.promises_no_duplicate(self) }
  claim if is_ready { rules.keeps_to_one_alternative(self) }
  claim if is_ready { rules.pledges_have_no_rivals(self) }
  claim if is_ready { rules.orders_are_funded(self) }
  claim if is_ready { rules.couple_pays_exactly(self) }
  claim if is_ready { rules.full_funds_are_ordered(self) }
  claim accounts_for(old self, self, item_id, old matches, matches, old left - left)
  claim every id, gift in @gifts {
    found = matched_to(matches, id) - matched_to(old matches, id)
    found <= pieces_in(candidates, id)
      and if left > 0 and gift.item_id == item_id and gift.lost() > 0 {
        found == pieces_in(candidates, id)
      }
  }

  for at, candidate in candidates {
    invariant only_finds(old self, self, item_id)
    invariant if is_ready {
      @taken(item_id) + left == (old self).taken(item_id) + old left
    }

    invariant every id: Int {
      if id != item_id { @taken(id) == (old self).taken(id) }
    }

    invariant if is_ready { rules.is_sound(self) }
    invariant accounts_for(old self, self, item_id, old matches, matches, old left - left)
    invariant every id, gift in @gifts {
      found = matched_to(matches, id) - matched_to(old matches, id)
      found <= pieces_in(candidates[..at], id)
        and if left > 0 and gift.item_id == item_id and gift.lost() > 0 {
          found == pieces_in(candidates[..at], id)
        }
    }

    gift_id = candidate.gift_id
    edit gift = @gifts[gift_id]
    if gift.item_id != item_id { continue }
    quantity = Quantity.of(min(min(left, candidate.quantity), gift.lost())) else continue
    gift.written_off -= quantity
    gift.arrived += quantity
    gift.turned_up += quantity

    // The unsettled pieces are taken to turn up first.
    settled = max(gift.settled_lost - gift.lost(), 0)
    gift.settled_lost -= settled
    gift.settled_found += settled
    left -= quantity
    matches.push(Match { gift_id, quantity, was_lost: true, settled })
  }
}

// Undoes `receive`, for a parcel that was recorded by mistake.
pub fn Wish.unreceive(edit self, matches: [Match]) {
  claim if succeeds { rules.are_kept(old self, self) }
  claim if succeeds { rules.keeps_record(old self, self) }
  claim if succeeds { rules.releases_nothing(old self, self) }

  // No more of a gift's pieces become settled than the parcel found settled.
  claim if succeeds { settles_at_most(old self, self, matches) }

  for at, one in matches {
    invariant settles_at_most(old self, self, matches[..at])
    invariant if rules.all_hold(old self) { rules.all_hold(self) }
    invariant rules.stay_lapsed(old self, self)
    invariant identical(@items, (old self).items)
    invariant every id, gift in @gifts {
      (old self).gifts.get(id) is some(was)
        and gift == Gift {
          ..was,
          arrived: gift.arrived,
          written_off: gift.written_off,
          turned_up: gift.turned_up,
          settled_lost: gift.settled_lost,
          settled_found: gift.settled_found,
        }
        and gift.turned_up <= was.turned_up
        and gift.written_off + gift.turned_up >= was.written_off + was.turned_up
    }

    edit gift = @gifts[one.gift_id]

    // A piece that turned up can't be awaited again in another's place, since it may have been
    // replaced.
    kept = gift.arrived - gift.returned - if one.was_lost { 0 } else { gift.turned_up }
    if kept < one.quantity { fail error.conflict(code: "already_returned") }
    gift.arrived -= one.quantity
    if one.was_lost {
      gift.written_off += one.quantity
      gift.turned_up = max(gift.turned_up - one.quantity, 0)

      // An old parcel takes any settled pieces that have turned up, even if another found them.
      var settled = min(one.quantity, gift.settled_found)
      if one.settled is some(own) { settled = min(settled, own) }
      gift.settled_found -= settled
      gift.settled_lost += settled
    }

    // Nobody had promised this gift, so nothing is left of it.
    if gift.source is :unannounced and gift.status is :bought {
      _ = @gifts.swap_remove(one.gift_id)
    }
  }
}

spec fn could_be_from(origin: Origin, id: Int, gift: Gift) -> Bool {
  match origin {
    :gift(named) => id == named
    :another_shop => gift.source is :outside | :unannounced
    :shipments(_) | :unknown => true
  }
}

spec fn pieces_in(portions: [Portion], gift_id: Int) -> Int {
  portions.sum(portion => if portion.gift_id == gift_id { portion.quantity } else { 0 })
}

spec fn matched_to(matches: [Match], gift_id: Int) -> Int {
  matches.sum(one => if one.gift_id == gift_id { one.quantity } else { 0 })
}

// Any piece that an old parcel found could have been settled.
spec fn settled_in(matches: [Match], gift_id: Int) -> Int {
  matches.sum(one => if one.gift_id == gift_id { one.settled else one.quantity } else { 0 })
}

spec fn settles_at_most(before: Wish, after: Wish, matches: [Match]) -> Bool {
  every id, gift in after.gifts {
    before.gifts.get(id) is some(was)
      and gift.settled_unsent == was.settled_unsent
      and gift.settled_lost <= was.settled_lost + settled_in(matches, id)
  }
}

spec fn has_new_gift(before: Wish, after: Wish) -> Bool {
  any id, _ in after.gifts { not before.gifts.has(id) }
}

spec fn arrived_of(wish: Wish, item_id: Int) -> Int {
  maps.sum(wish.gifts, gift => if gift.item_id == item_id { gift.arrived } else { 0 })
}

// No gift has come or gone, or changed in anything but how many pieces have arrived.
spec fn only_arrivals(before: Wish, after: Wish) -> Bool {
  identical(after, Wish { ..before, gifts: after.gifts })
    and every id, _ in before.gifts { after.gifts.has(id) }
    and every id, gift in after.gifts {
      before.gifts.get(id) is some(was) and gift == Gift { ..was, arrived: gift.arrived }
    }
}

// The same, except that the pieces which have arrived had been written off.
spec fn only_finds(before: Wish, after: Wish, item_id: Int) -> Bool {
  identical(after, Wish { ..before, gifts: after.gifts })
    and every id, _ in before.gifts { after.gifts.has(id) }
    and every id, gift in after.gifts {
      before.gifts.get(id) is some(was)
        and gift == Gift {
          ..was,
          arrived: gift.arrived,
          written_off: gift.written_off,
          turned_up: gift.turned_up,
          settled_lost: gift.settled_lost,
          settled_found: gift.settled_found,
        }
        and gift.arrived - was.arrived == was.written_off - gift.written_off
        and gift.arrived - was.arrived == gift.turned_up - was.turned_up
        and (gift.arrived == was.arrived
          or (gift.arrived > was.arrived and gift.item_id == item_id))
    }
}

// `quantity` more pieces of the item have arrived, and the matches that were added say whose.
spec fn accounts_for(
  before: Wish,
  after: Wish,
  item_id: Int,
  earlier: [Match],
  matches: [Match],
  quantity: Int,
) -> Bool {
  matches.sum(one => one.quantity) == earlier.sum(one => one.quantity) + quantity
    and arrived_of(after, item_id) == arrived_of(before, item_id) + quantity
    and every id, was in before.gifts {
      after.gifts.get(id) is some(gift)
        and gift.arrived - was.arrived == matched_to(matches, id) - matched_to(earlier, id)
        and was.settled_lost - gift.settled_lost
          == settled_in(matches, id) - settled_in(earlier, id)
    }
}
