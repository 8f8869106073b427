// The couple's own orders, which their credit pays for as far as it goes.
part of wishes

// What the couple asks for. `id` is for the new gift.
pub data OrderRequest { id: Int, item_id: Int, quantity: Quantity }

fn OrderRequest.gift(self, item: Item, credit_cents: Amount, charged_cents: Amount) -> Gift {
  Gift {
    item_id: @item_id,
    card_id: none,
    source: if item.is_group_gift { :group } else { :registry },
    status: :bought,
    quantity: @quantity,
    credit_cents,
    charged_cents,
  }
}

// What they have to pay with.
pub data Means { balance_cents: Amount, max_charge_cents: Amount }

// Returns the credit and the charge.
fn Means.pay(self, owed: Amount) -> (Amount, Amount) {
  credit_cents = min(owed, @balance_cents)
  charged_cents = owed - credit_cents
  if charged_cents > @max_charge_cents { fail error.conflict(code: "not_enough_credit") }
  (credit_cents, charged_cents)
}

// Any standing pledges go toward it. Returns the credit that it spends.
pub fn Wish.place_order(edit self, request: OrderRequest, means: Means) -> Amount {
  claim if succeeds { rules.are_kept(old self, self) }
  claim if succeeds { rules.keeps_record(old self, self) }

  // It never overdraws, and only charges the couple what they allowed, once their credit is gone.
  claim if succeeds {
    @gifts.get(request.id) is some(gift)
      and gift.credit_cents == result
      and gift.charged_cents is some(charged)
      and result <= means.balance_cents
      and charged <= means.max_charge_cents
      and (charged == 0 or result == means.balance_cents)
  }

  item = @require_orderable(request)
  missing = item.price_cents * request.quantity - Int(@pledged(request.item_id))
  (credit_cents, charged_cents) = means.pay(missing)
  @add_with_pledges(request.id, request.gift(item, credit_cents, charged_cents))
  credit_cents
}

fn Wish.add_with_pledges(edit self, id: Int, gift: Gift) {
  spec is_due = rules.all_hold(old self) and is_fair_order(old self, gift)
  claim if succeeds { @gifts.get(id) == gift }
  claim if succeeds { rules.stay_lapsed(old self, self) }
  claim if succeeds { rules.keeps_record(old self, self) }
  claim if succeeds and is_due { rules.is_sound(self) }
  claim if succeeds and is_due { rules.promises_no_duplicate(self) }
  claim if succeeds and is_due { rules.keeps_to_one_alternative(self) }
  claim if succeeds and is_due { rules.pledges_have_no_rivals(self) }
  claim if succeeds and is_due { rules.orders_are_funded(self) }
  claim if succeeds and is_due { rules.couple_pays_exactly(self) }
  claim if succeeds and is_due { rules.full_funds_are_ordered(self) }
  claim if succeeds and is_due { rules.keeps_others_closed(old self, self) }

  @spend_pledges(gift.item_id, id)
  maps.insert(edit @gifts, id, gift)
  prove if is_due {
    every _, given in (old self).contributions { given.order_id != id }
  }

  prove if is_due { rules.spent_on(old self, id) == 0 }
}

// It's a new order of pieces that are wanted, and with the pledges it's paid for.
spec fn is_fair_order(wish: Wish, gift: Gift) -> Bool {
  wish.items.get(gift.item_id) is some(item)
    and gift.credit_cents is some(credit)
    and gift.charged_cents is some(charged)
    and gift == OrderRequest { id: 0, item_id: gift.item_id, quantity: gift.quantity }.gift(
      item, credit, charged,
    )
    and (gift.quantity == 1 or not item.is_group_gift)
    and is_open(wish, gift.item_id)
    and wish.taken(gift.item_id) + gift.quantity <= item.wanted
    and wish.pledged(gift.item_id) + credit + charged == item.price_cents * gift.quantity
}

// Orders pieces in place of some that have just been settled. Returns the credit that it spends.
pub fn Wish.order_replacement(edit self, request: OrderRequest) -> Amount {
  claim if succeeds { rules.are_kept(old self, self) }
  claim if succeeds { rules.keeps_record(old self, self) }
  claim if succeeds { rules.releases_nothing(old self, self) }

  // It costs the couple just the credit that those pieces earned.
  claim if succeeds {
    @gifts.get(request.id) is some(gift)
      and gift.credit_cents == result
      and gift.charged_cents == 0
      and result == @items[request.item_id].price_cents * request.quantity
  }

  item = @require_orderable(request)

  // Any pledges are left for a piece of their own, as they were before the settlement.
  if @pledged(request.item_id) > 0 { @require_wanted(request.item_id, 2, as_group_gift: true) }
  credit_cents = item.price_cents * request.quantity
  maps.insert(edit @gifts, request.id, request.gift(item, credit_cents, charged_cents: 0))
  credit_cents
}

fn Wish.require_orderable(self, request: OrderRequest) -> Item {
  item = @items.get(request.item_id) else fail error.not_found()
  if item.is_group_gift and request.quantity > 1 { fail error.conflict(code: "one_at_a_time") }
  @require_wanted(request.item_id, request.quantity, as_group_gift: item.is_group_gift)
  item
}

// Returns the credit to give back.
pub fn Wish.cancel_order(edit self, id: Int) -> Amount {
  claim if succeeds { rules.are_kept(old self, self) }
  claim if succeeds { rules.keeps_record(old self, self) }

  // It's just what the order took, and only once.
  claim if succeeds {
    (old self).gifts.get(id) is some(was)
      and was.credit_cents == result
      and was.status is not :canceled
      and @gifts[id].status is :canceled
  }

  gift = @gifts.get(id) else fail error.not_found()
  if gift.source is :group { fail error.conflict(code: "too_late") }
  credit_cents = gift.credit_cents else fail error.not_found()
  @cancel(id)
  credit_cents
}
