// Matching the pieces in a parcel to the gifts that are on the way, or were lost on it.
part of wishes

// Some of one gift's pieces.
pub data Portion { gift_id: Int, quantity: Quantity }
pub Portion is Json
pub Portion is Row

// Some of a parcel's pieces, and the gift that they were taken for.
pub data Match {
  gift_id: Int,
  quantity: Quantity,
  was_lost: Bool = false,
  settled: Count? = 0,  // how many of them stood settled, or none if an old parcel didn't say
}

pub Match is Row

// What's known about where a parcel came from. It never includes who sent it, or the couple could
// find a surprise's giver by trying names.
pub type Origin = gift(Int) | shipments(List<Portion>) | another_shop | unknown

// Returns the most that each gift could account for, in the order to try them.
fn Wish.candidates(self, item_id: Int, origin: Origin) -> List<Portion> {
  claim if origin is :shipments(shipped) {
    result == shipped
  } else {
    every id, gift in @gifts {
      could_be_from(origin, id, gift) or pieces_in(result, id) == 0
    }
  }

  if origin is :shipments(shipped) { return shipped }
  var found = List<Portion>()
  for gift_id, gift in @gifts {
    fits = match origin {
      :gift(named) => gift_id == named
      :another_shop => not gift.is_shop_order()
      else => true
    }

    most = gift.on_the_way() + gift.lost()
    if fits and gift.item_id == item_id and Quantity.of(most) is some(quantity) {
      found.push(Portion { gift_id, quantity })
    }
  }

  found
}

// Records that pieces of an item have arrived, and returns which gifts they were. Any that no
// candidate accounts for become a gift of their own, whose id is `new_id`.
pub fn Wish.receive(
  edit self,
  item_id: Int,
  quantity: Quantity,
  origin: Origin,
  new_id: Int,
  is_confirmed: Bool,
) -> List<Match> {
  claim if succeeds { rules.are_kept(old self, self) }
  claim if succeeds { rules.keeps_record(old self, self) }
  claim if succeeds and not is_confirmed { rules.releases_nothing(old self, self) }

  // Every piece is matched once.
  claim if succeeds { result.sum(one => one.quantity) == quantity }
  claim if succeeds {
    arrived_of(self, item_id) == arrived_of(old self, item_id) + quantity
  }

  // The result says what each gift got, so that `unreceive` can take just that away.
  claim if succeeds {
    every id, was in (old self).gifts {
      @gifts.get(id) is some(gift)
        and gift.arrived == was.arrived + matched_to(result, id)
        and gift.settled_lost == was.settled_lost - settled_in(result, id)
    }
  }

  // No gift is marked as arrived by a parcel that can't be its own, and a tracking number accounts
  // for no more of a gift than was shipped under it.
  claim if succeeds {
    every id, was in (old self).gifts {
      if origin is :shipments(shipped) {
        matched_to(result, id) <= pieces_in(shipped, id)
      } else {
        could_be_from(origin, id, was) or matched_to(result, id) == 0
      }
    }
  }

  // The shop's pieces aren't counted twice. A parcel only adds a gift if every piece that was
  // shipped under its number is matched now, even one that had been written off.
  claim if succeeds and origin is :shipments(shipped) and has_new_gift(old self, self) {
    every id, was in (old self).gifts {
      if was.item_id == item_id and rules.adds_up(was) {
        pieces_in(shipped, id) <= matched_to(result, id)
      }
    }
  }

  var matching = @match_candidates(item_id, quantity, origin)
  if Quantity.of(matching.left_over) is some(extra) {
    require_may_be_unannounced(origin, matching.passed_over)
    matching.matches.push(@add_unannounced(new_id, item_id, extra))
  }

  // This comes last, so that nobody confirms a parcel that would be refused anyway.
  if matching.has_released and not is_confirmed { fail would_release() }
  matching.matches
}

// How a parcel's pieces compare with the gifts that they could be from.
data Matching {
  matches: List<Match>,
  left_over: Count,            // the parcel's pieces that matched no gift
  passed_over: List<Portion>,  // the candidates' pieces that it didn't match
  has_released: Bool,
}

// Matches the pieces on the way first, and then the lost ones. It leaves room on the list for any
// that are left over.
fn Wish.match_candidates(edit self, item_id: Int, quantity: Quantity, origin: Origin) -> Matching {
  claim if succeeds { rules.are_kept(old self, self) }
  claim if succeeds { rules.keeps_record(old self, self) }
  claim if succeeds and not result.has_released { rules.releases_nothing(old self, self) }
  claim if succeeds and rules.all_hold(old self) and result.left_over > 0 {
    has_room(self, item_id, result.left_over)
  }

  claim if succeeds { not has_new_gift(old self, self) }
  claim if succeeds {
    accounts_for(old self, self, item_id, [], result.matches, quantity - result.left_over)
  }

  claim if succeeds {
    every id, was in (old self).gifts {
      matched = matched_to(result.matches, id)
      if origin is :shipments(shipped) {
        matched + pieces_in(result.passed_over, id)
          == if was.item_id == item_id { pieces_in(shipped, id) } else { 0 }
      } else {
        could_be_from(origin, id, was) or matched == 0
      }
    }
  }

  var matches = List<Match>(), left: Count = quantity, has_released = false
  candidates = @candidates(item_id, origin)
  var passed_over = @match_on_the_way(item_id, candidates, edit left, edit matches)

  // The list has done without the rest, whether they were lost or never announced.
  if Quantity.of(left) is some(unexpected) {
    has_released = @make_way(item_id, unexpected)
    if origin is :gift(_) | :shipments(_) {
      passed_over = @match_lost(item_id, passed_over, edit left, edit matches)
    }
  }

  prove every id, _ in (old self).gifts { matched_to(matches, id) <= pieces_in(candidates, id) }
  Matching { matches, left_over: left, passed_over, has_released }
}

// Refuses a parcel's leftover pieces if they're likelier a slip than a gift that nobody announced.
fn require_may_be_unannounced(origin: Origin, passed_over: [Portion]) {
  if origin is :gift(_) { fail error.conflict(code: "not_on_the_way") }

  // With pieces to spare, a shipped one is only passed over if it already counts as arrived.
  if origin is :shipments(_) and not passed_over.is_empty() {
    fail error.conflict(
      "some pieces shipped under this number were already returned, or matched to another parcel",
      code: "already_arrived",
    )
  }
}

fn Wish.add_unannounced(edit self, id: Int, item_id: Int, quantity: Quantity) -> Match {
  gift = Gift {
    item_id,
    card_id: none,
    source: :unannounced,
    status: :bought,
    quantity,
    arrived: quantity,
  }

  @add_outside(id, gift)
  Match { gift_id: id, quantity }
}

// This and `match_lost` take pieces from `left`, and add them to `matches`. They return what's left
// of the candidates.
fn Wish.match_on_the_way(
  edit self,
  item_id: Int,
  candidates: [Portion],
  edit left: Count,
  edit matches: List<Match>,
) -> List<Portion> {
  claim only_arrivals(old self, self)
  claim if rules.all_hold(old self) { rules.all_hold(self) }
  claim accounts_for(old self, self, item_id, old matches, matches, old left - left)
  claim every id, gift in @gifts {
    tried = matched_to(matches, id) - matched_to(old matches, id) + pieces_in(result, id)
    tried == if gift.item_id == item_id { pieces_in(candidates, id) } else { 0 }
      and if left > 0 and gift.on_the_way() > 0 { pieces_in(result, id) == 0 }
  }

  var passed_over = List<Portion>()
  for at, candidate in candidates {
    invariant only_arrivals(old self, self)
    invariant if rules.all_hold(old self) { rules.all_hold(self) }
    invariant accounts_for(old self, self, item_id, old matches, matches, old left - left)
    invariant every id, gift in @gifts {
      tried = matched_to(matches, id) - matched_to(old matches, id) + pieces_in(passed_over, id)
      tried == if gift.item_id == item_id { pieces_in(candidates[..at], id) } else { 0 }
        and if left > 0 and gift.on_the_way() > 0 { pieces_in(passed_over, id) == 0 }
    }

    gift_id = candidate.gift_id
    edit gift = @gifts[gift_id]
    if gift.item_id != item_id { continue }
    var rest: Count = candidate.quantity
    if Quantity.of(min(min(left, rest), gift.on_the_way())) is some(quantity) {
      gift.arrived += quantity
      left -= quantity
      rest -= quantity
      matches.push(Match { gift_id, quantity })
    }

    if Quantity.of(rest) is some(quantity) { passed_over.push(Portion { gift_id, quantity }) }
  }

  passed_over
}

fn Wish.match_lost(
  edit self,
  item_id: Int,
  candidates: [Portion],
  edit left: Count,
  edit matches: List<Match>,
) -> List<Portion> {
  spec is_ready = rules.all_hold(old self) and has_room(old self, item_id, old left)
  claim only_finds(old self, self, item_id)
  claim if is_ready { has_room(self, item_id, left) }
  claim if is_ready { rules.all_hold(self) }
  claim accounts_for(old self, self, item_id, old matches, matches, old left - left)
  claim every id, gift in @gifts {
    found = matched_to(matches, id) - matched_to(old matches, id)
    found + pieces_in(result, id)
        == if gift.item_id == item_id { pieces_in(candidates, id) } else { 0 }
      and if left > 0 and gift.lost() > 0 { pieces_in(result, id) == 0 }
  }

  var passed_over = List<Portion>()
  for at, candidate in candidates {
    invariant only_finds(old self, self, item_id)
    invariant if is_ready {
      @taken(item_id) + left == (old self).taken(item_id) + old left
    }

    invariant every id: Int {
      if id != item_id { @taken(id) == (old self).taken(id) }
    }

    invariant if is_ready { rules.is_sound(self) }
    invariant accounts_for(old self, self, item_id, old matches, matches, old left - left)
    invariant every id, gift in @gifts {
      found = matched_to(matches, id) - matched_to(old matches, id)
      found + pieces_in(passed_over, id)
          == if gift.item_id == item_id { pieces_in(candidates[..at], id) } else { 0 }
        and if left > 0 and gift.lost() > 0 { pieces_in(passed_over, id) == 0 }
    }

    gift_id = candidate.gift_id
    edit gift = @gifts[gift_id]
    if gift.item_id != item_id { continue }
    var rest: Count = candidate.quantity
    if Quantity.of(min(min(left, rest), gift.lost())) is some(quantity) {
      settled = gift.turn_up(quantity)
      left -= quantity
      rest -= quantity
      matches.push(Match { gift_id, quantity, was_lost: true, settled })
    }

    if Quantity.of(rest) is some(quantity) { passed_over.push(Portion { gift_id, quantity }) }
  }

  passed_over
}

// Returns how many of these lost pieces stood settled. The unsettled ones are taken to come first.
fn Gift.turn_up(edit self, quantity: Quantity) -> Count {
  @written_off -= quantity
  @arrived += quantity
  @turned_up += quantity
  settled = max(@settled_lost - @lost(), 0)
  @settled_lost -= settled
  @settled_found += settled
  settled
}

// Undoes `receive`, for a parcel that was recorded by mistake.
pub fn Wish.unreceive(edit self, matches: [Match]) {
  claim if succeeds { rules.are_kept(old self, self) }
  claim if succeeds { rules.keeps_record(old self, self) }
  claim if succeeds { rules.releases_nothing(old self, self) }

  // No more of a gift's pieces become settled than the parcel found settled.
  claim if succeeds { settles_at_most(old self, self, matches) }

  for at, one in matches {
    invariant settles_at_most(old self, self, matches[..at])
    invariant if rules.all_hold(old self) { rules.all_hold(self) }
    invariant rules.stay_lapsed(old self, self)
    invariant identical(@items, (old self).items)
    invariant every id, gift in @gifts {
      (old self).gifts.get(id) is some(was)
        and gift == Gift {
          ..was,
          arrived: gift.arrived,
          written_off: gift.written_off,
          turned_up: gift.turned_up,
          settled_lost: gift.settled_lost,
          settled_found: gift.settled_found,
        }
        and gift.turned_up <= was.turned_up
        and gift.written_off + gift.turned_up >= was.written_off + was.turned_up
    }

    edit gift = @gifts[one.gift_id]

    // A piece that turned up can't be awaited again in another's place, since it may have been
    // replaced.
    kept = gift.arrived - gift.returned - if one.was_lost { 0 } else { gift.turned_up }
    if kept < one.quantity { fail error.conflict(code: "already_returned") }
    gift.arrived -= one.quantity
    if one.was_lost { gift.lose_again(one) }

    // Nobody had promised this gift, so nothing is left of it.
    if gift.source is :unannounced and gift.status is :bought {
      _ = @gifts.swap_remove(one.gift_id)
    }
  }
}

// Writes off again the pieces that a parcel found. Those that stood settled are settled again,
// unless an old parcel's removal has already done that.
fn Gift.lose_again(edit self, found: Match) {
  @written_off += found.quantity
  @turned_up = max(@turned_up - found.quantity, 0)
  settled = min(found.most_settled(), @settled_found)
  @settled_found -= settled
  @settled_lost += settled
}

fn Match.most_settled(self) -> Count {
  match @settled {
    some(settled) => min(settled, @quantity)
    none => @quantity  // An old parcel didn't say, so any of its pieces could have been.
  }
}

spec fn could_be_from(origin: Origin, id: Int, gift: Gift) -> Bool {
  match origin {
    :gift(named) => id == named
    :another_shop => gift.source is :outside | :unannounced
    :shipments(_) | :unknown => true
  }
}

spec fn pieces_in(portions: [Portion], gift_id: Int) -> Int {
  portions.sum(portion => if portion.gift_id == gift_id { portion.quantity } else { 0 })
}

spec fn matched_to(matches: [Match], gift_id: Int) -> Int {
  matches.sum(one => if one.gift_id == gift_id { one.quantity } else { 0 })
}

// Any piece that an old parcel found could have been settled.
spec fn settled_in(matches: [Match], gift_id: Int) -> Int {
  matches.sum(one => if one.gift_id == gift_id { one.settled else one.quantity } else { 0 })
}

spec fn settles_at_most(before: Wish, after: Wish, matches: [Match]) -> Bool {
  every id, gift in after.gifts {
    before.gifts.get(id) is some(was)
      and gift.settled_unsent == was.settled_unsent
      and gift.settled_lost <= was.settled_lost + settled_in(matches, id)
  }
}

spec fn has_new_gift(before: Wish, after: Wish) -> Bool {
  any id, _ in after.gifts { not before.gifts.has(id) }
}

spec fn arrived_of(wish: Wish, item_id: Int) -> Int {
  maps.sum(wish.gifts, gift => if gift.item_id == item_id { gift.arrived } else { 0 })
}

// No gift has come or gone, or changed in anything but how many pieces have arrived.
spec fn only_arrivals(before: Wish, after: Wish) -> Bool {
  identical(after, Wish { ..before, gifts: after.gifts })
    and every id, _ in before.gifts { after.gifts.has(id) }
    and every id, gift in after.gifts {
      before.gifts.get(id) is some(was) and gift == Gift { ..was, arrived: gift.arrived }
    }
}

// The same, except that the pieces which have arrived had been written off.
spec fn only_finds(before: Wish, after: Wish, item_id: Int) -> Bool {
  identical(after, Wish { ..before, gifts: after.gifts })
    and every id, _ in before.gifts { after.gifts.has(id) }
    and every id, gift in after.gifts {
      before.gifts.get(id) is some(was)
        and gift == Gift {
          ..was,
          arrived: gift.arrived,
          written_off: gift.written_off,
          turned_up: gift.turned_up,
          settled_lost: gift.settled_lost,
          settled_found: gift.settled_found,
        }
        and gift.arrived - was.arrived == was.written_off - gift.written_off
        and gift.arrived - was.arrived == gift.turned_up - was.turned_up
        and (gift.arrived == was.arrived
          or (gift.arrived > was.arrived and gift.item_id == item_id))
    }
}

// `quantity` more pieces of the item have arrived, and the matches that were added say whose.
spec fn accounts_for(
  before: Wish,
  after: Wish,
  item_id: Int,
  earlier: [Match],
  matches: [Match],
  quantity: Int,
) -> Bool {
  matches.sum(one => one.quantity) == earlier.sum(one => one.quantity) + quantity
    and arrived_of(after, item_id) == arrived_of(before, item_id) + quantity
    and every id, was in before.gifts {
      after.gifts.get(id) is some(gift)
        and gift.arrived - was.arrived == matched_to(matches, id) - matched_to(earlier, id)
        and was.settled_lost - gift.settled_lost
          == settled_in(matches, id) - settled_in(earlier, id)
    }
}
