// The couple's own orders, which their credit pays for as far as it goes.
part of wishes

// What the couple asks for. `id` is for the new gift.
pub data OrderRequest { id: Int, item_id: Int, quantity: Quantity }

fn OrderRequest.gift(self, item: Item, credit_cents: Amount, charged_cents: Amount) -> Gift {
  Gift {
    item_id: @item_id,
    card_id: none,
    source: if item.is_group_gift { :group } else { :registry },
    status: :bought,
    quantity: @quantity,
    credit_cents,
    charged_cents,
  }
}

// What they have to pay with.
pub data Means { balance_cents: Amount, max_charge_cents: Amount }

// Returns the credit and the charge.
fn Means.pay(self, owed: Amount) -> (Amount, Amount) {
  credit_cents = min(owed, @balance_cents)
  charged_cents = owed - credit_cents
  if charged_cents > @max_charge_cents { fail error.conflict(code: "not_enough_credit") }
  (credit_cents, charged_cents)
}

// Any standing pledges go toward it. Returns the credit that it spends.
pub fn Wish.place_order(edit self, request: OrderRequest, means: Means) -> Amount {
  claim if succeeds { rules.are_kept(old self, self) }
  claim if succeeds { rules.keeps_record(old self, self) }

  // It never overdraws, and only charges the couple what they allowed, once their credit is gone.
  claim if succeeds {
    @gifts.get(request.id) is some(gift)
      and gift.credit_cents == result
      and gift.charged_cents is some(charged)
      and result <= means.balance_cents
      and charged <= means.max_charge_cents
      and (charged == 0 or result == means.balance_cents)
  }

  item = @require_orderable(request)
  missing = item.price_cents * request.quantity - Int(@pledged(request.item_id))
  (credit_cents, charged_cents) = means.pay(missing)
  @add_with_pledges(request.id, request.gift(item, credit_cents, charged_cents), last: none)
  credit_cents
}

// Orders pieces in place of some that have just been settled. Returns the credit that it spends.
pub fn Wish.order_replacement(edit self, request: OrderRequest) -> Amount {
  claim if succeeds { rules.are_kept(old self, self) }
  claim if succeeds { rules.keeps_record(old self, self) }
  claim if succeeds { rules.releases_nothing(old self, self) }

  // It costs the couple just the credit that those pieces earned.
  claim if succeeds {
    @gifts.get(request.id) is some(gift)
      and gift.credit_cents == result
      and gift.charged_cents == 0
      and result == @items[request.item_id].price_cents * request.quantity
  }

  item = @require_orderable(request)

  // Any pledges are left for a piece of their own, as they were before the settlement.
  if @pledged(request.item_id) > 0 { @require_wanted(request.item_id, 2, as_group_gift: true) }
  credit_cents = item.price_cents * request.quantity
  maps.insert(edit @gifts, request.id, request.gift(item, credit_cents, charged_cents: 0))
  credit_cents
}

fn Wish.require_orderable(self, request: OrderRequest) -> Item {
  item = @items.get(request.item_id) else fail error.not_found()
  if item.is_group_gift and request.quantity > 1 { fail error.conflict(code: "one_at_a_time") }
  @require_wanted(request.item_id, request.quantity, as_group_gift: item.is_group_gift)
  item
}

// Returns the credit to give back.
pub fn Wish.cancel_order(edit self, id: Int) -> Amount {
  claim if succeeds { rules.are_kept(old self, self) }
  claim if succeeds { rules.keeps_record(old self, self) }

  // It's just what the order took, and only once.
  claim if succeeds {
    (old self).gifts.get(id) is some(was)
      and was.credit_cents == result
      and was.status is not :canceled
      and @gifts[id].status is :canceled
  }

  gift = @gifts.get(id) else fail error.not_found()
  if gift.source is :group { fail error.conflict(code: "too_late") }
  credit_cents = gift.credit_cents else fail error.not_found()
  @cancel(id)
  credit_cents
}
