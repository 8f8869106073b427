// What becomes of the pieces once they're bought.
part of wishes

// Whether the shop sells and ships it.
pub fn Gift.is_shop_order(self) -> Bool { @source is :registry | :group }

// The pieces that haven't arrived, and that nobody has given up on.
pub fn Gift.awaited(self) -> Int {
  if @status is :bought { @quantity - @arrived - @written_off } else { 0 }
}

// The awaited pieces that the shop has yet to send.
fn Gift.unsent(self) -> Int {
  if @status is :bought and @is_shop_order() {
    @quantity - @shipped - @written_off_unsent
  } else {
    0
  }
}

// The awaited pieces that have left their shop, as far as anyone knows.
pub fn Gift.on_the_way(self) -> Int { @awaited() - @unsent() }

// The pieces that were on the way when they were written off.
fn Gift.lost(self) -> Int { @written_off - @written_off_unsent }

// The pieces that stand written off, and that the shop has made good.
pub fn Gift.settled(self) -> Int { @settled_unsent + @settled_lost }

pub fn Wish.ship(edit self, id: Int, quantity: Quantity) {
  claim if succeeds { rules.are_kept(old self, self) }
  claim if succeeds { rules.keeps_record(old self, self) }
  claim if succeeds { rules.releases_nothing(old self, self) }

  // Every piece that's left to ship can be shipped, and no other.
  claim if (old self).gifts.get(id) is some(was) and rules.adds_up(was) {
    succeeds == (quantity <= rules.left_to_ship(was))
  }

  edit gift = @gifts.get(id) else fail error.not_found()
  if quantity > gift.unsent() { fail error.conflict(code: "nothing_to_ship") }
  gift.shipped += quantity
}

// A piece that's returned is wanted again, and counts as having arrived. `arrived` says whether
// these had come or were on the way. Without it, those that had come go first. Returns the credit
// that they earn.
pub fn Wish.take_back(
  edit self,
  id: Int,
  quantity: Quantity,
  arrived: Bool?,
  is_settled: Bool = false,
) -> Amount {
  claim if succeeds { rules.are_kept(old self, self) }
  claim if succeeds { rules.keeps_record(old self, self) }

  // Just these pieces earn credit, and only if they're settled.
  claim if succeeds {
    earns(old self, self, id, if is_settled { quantity } else { 0 }, result)
  }

  // It takes the kind that it's told to, so a piece that went back unopened can't be written off.
  claim if succeeds and (old self).gifts.get(id) is some(was) and rules.adds_up(was) {
    from_couple = rules.with_couple(was) - rules.with_couple(@gifts[id])
    from_carrier = rules.with_carrier(was) - rules.with_carrier(@gifts[id])
    from_couple + from_carrier == quantity and match arrived {
      some(true) => from_carrier == 0
      some(false) => from_couple == 0 and @gifts[id].turned_up == was.turned_up
      none => from_carrier == 0 or rules.with_couple(@gifts[id]) == 0
    }
  }

  edit gift = @gifts.get(id) else fail error.not_found()
  kept: Count = gift.arrived - gift.returned
  came = match arrived {
    some(true) => quantity
    some(false) => 0
    none => min(quantity, kept)
  }

  if came > kept or quantity - came > gift.on_the_way() {
    fail error.conflict(code: "nothing_to_return")
  }

  gift.returned += quantity
  gift.turned_up = max(gift.turned_up - came, 0)
  gift.arrived += quantity - came
  if is_settled { @earn_credit(id, quantity) } else { 0 }
}

// For pieces that have just been returned or written off. Returns their listed price.
fn Wish.earn_credit(edit self, id: Int, quantity: Quantity) -> Amount {
  edit gift = @gifts[id]
  if not gift.is_shop_order() {
    fail error.forbidden("a gift from elsewhere earns no credit")
  }

  if quantity > gift.returned + gift.written_off - gift.credited {
    fail error.conflict(code: "already_credited")
  }

  gift.credited += quantity
  @items[gift.item_id].price_cents * quantity
}

// This many more of the gift's pieces have earned credit, and `cents` is their listed price.
spec fn earns(before: Wish, after: Wish, id: Int, pieces: Int, cents: Int) -> Bool {
  before.gifts.get(id) is some(was)
    and after.gifts.get(id) is some(gift)
    and gift.credited == was.credited + pieces
    and if before.items.get(was.item_id) is some(item) { cents == item.price_cents * pieces }
}

// Gives up on pieces that won't arrive, so that they're wanted again. `shipped` says whether
// they're on the way or unsent, and is only needed if they could be either. Returns the credit that
// they earn.
pub fn Wish.write_off(
  edit self,
  id: Int,
  quantity: Quantity,
  shipped: Bool?,
  is_settled: Bool = false,
) -> Amount {
  claim if succeeds { rules.are_kept(old self, self) }
  claim if succeeds { rules.keeps_record(old self, self) }

  // Just these pieces earn credit, and only if they're settled.
  claim if succeeds {
    earns(old self, self, id, if is_settled { quantity } else { 0 }, result)
  }

  // It takes the kind that it's told to, and never guesses.
  claim if succeeds and (old self).gifts.get(id) is some(was) and rules.adds_up(was) {
    given_up = rules.left_to_ship(was) - rules.left_to_ship(@gifts[id])
    match shipped {
      some(true) => given_up == 0
      some(false) => given_up == quantity
      none => given_up == 0 or @gifts[id].on_the_way() == 0
    }
  }

  edit gift = @gifts.get(id) else fail error.not_found()
  if shipped is none and gift.unsent() > 0 and gift.on_the_way() > 0 and quantity < gift.awaited() {
    fail error.conflict("say whether these pieces were shipped", code: "which_pieces")
  }

  unsent = match shipped {
    some(true) => 0
    some(false) => quantity
    none => min(quantity, gift.unsent())
  }

  if unsent > gift.unsent() or quantity - unsent > gift.on_the_way() {
    fail error.conflict(code: "not_awaited")
  }

  gift.written_off += quantity
  gift.written_off_unsent += unsent
  if not is_settled { return 0 }
  gift.settled_unsent += unsent
  gift.settled_lost += quantity - unsent
  @earn_credit(id, quantity)
}
