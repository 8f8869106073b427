// Group gifts, which guests fund together.
part of wishes

pub fn Wish.pledged(self, item_id: Int) -> i128 { @contributed(item_id, :pledged) }

pub fn Wish.contributed(self, item_id: Int, status: PledgeStatus) -> i128 {
  maps.sum(@contributions, given => {
    if given.item_id == item_id and given.status == status { given.cents } else { 0 }
  })
}

// What a guest asks to chip in. `id` is for the new contribution, and `order_id` is for the gift
// that's ordered if this completes its price.
pub data ContributionRequest { id: Int, item_id: Int, cents: Cents, card_id: Int, order_id: Int }

pub fn Wish.contribute(edit self, request: ContributionRequest) {
  claim if succeeds { rules.are_kept(old self, self) }
  claim if succeeds { rules.keeps_record(old self, self) }

  ContributionRequest { id, item_id, cents, card_id, order_id } = request
  @require_wanted(item_id, 1, as_group_gift: true)
  needed = @items[item_id].price_cents - @pledged(item_id)
  if cents > needed { fail error.conflict(code: "more_than_needed") }
  if cents < needed {
    maps.insert(edit @contributions, id, Contribution { item_id, card_id, cents })
  } else {
    order = Gift { item_id, card_id: none, source: :group, status: :bought, quantity: 1 }
    @add_with_pledges(order_id, order, last: request)
  }
}

// Adds an order, and spends its item's standing pledges on it. `last` is the contribution that
// completes the price, or none if the couple pays the rest.
fn Wish.add_with_pledges(edit self, id: Int, order: Gift, last: ContributionRequest?) {
  spec is_due = rules.all_hold(old self) and is_fair_order(old self, order, last)
  claim if succeeds { @gifts.get(id) == order }
  claim if succeeds { rules.stay_lapsed(old self, self) }
  claim if succeeds { rules.keeps_record(old self, self) }
  claim if succeeds and is_due { rules.all_hold(self) }
  claim if succeeds and is_due { rules.keeps_others_closed(old self, self) }

  @spend_pledges(order.item_id, id)
  maps.insert(edit @gifts, id, order)
  prove if is_due {
    every _, given in (old self).contributions { given.order_id != id }
  }

  prove if is_due { rules.spent_on(old self, id) == 0 }
  if last is some(request) {
    maps.insert(edit @contributions, request.id, Contribution {
      item_id: order.item_id,
      card_id: request.card_id,
      cents: request.cents,
      status: :spent,
      order_id: id,
    })
  }
}

// It's a new order of pieces that are wanted. With the pledges, it's paid for either by a last
// contribution or by the couple.
spec fn is_fair_order(wish: Wish, order: Gift, last: ContributionRequest?) -> Bool {
  wish.items.get(order.item_id) is some(item)
    and order == Gift {
      item_id: order.item_id,
      card_id: none,
      source: if item.is_group_gift { :group } else { :registry },
      status: :bought,
      quantity: order.quantity,
      credit_cents: order.credit_cents,
      charged_cents: order.charged_cents,
    }
    and (order.credit_cents is none) == (order.charged_cents is none)
    and if item.is_group_gift { order.quantity == 1 } else { last is none }
    and is_open(wish, order.item_id)
    and wish.taken(order.item_id) + order.quantity <= item.wanted
    and wish.pledged(order.item_id) + (last?.cents else 0) + rules.paid_by_couple(order)
      == item.price_cents * order.quantity
}

// No other alternative has a gift or a pledge.
spec fn is_open(wish: Wish, item_id: Int) -> Bool {
  every _, gift in wish.gifts {
    if gift.pieces() > 0 { not rules.are_rivals(wish, item_id, gift.item_id) }
  }
    and every _, given in wish.contributions {
      if given.status is :pledged { not rules.are_rivals(wish, item_id, given.item_id) }
    }
}

fn Wish.spend_pledges(edit self, item_id: Int, order_id: Int) {
  claim if rules.is_sound(old self) {
    every id: Int {
      rules.spent_on(self, id)
        == rules.spent_on(old self, id)
          + if id == order_id { (old self).pledged(item_id) } else { 0 }
    }
  }

  claim every id: Int {
    @pledged(id) == if id == item_id { 0 } else { (old self).pledged(id) }
  }

  for _, edit given in @contributions {
    if given.item_id == item_id and given.status is :pledged {
      given.status = :spent
      given.order_id = order_id
    }
  }
}

pub fn Wish.withdraw(edit self, id: Int) {
  claim if succeeds { rules.are_kept(old self, self) }
  claim if succeeds { rules.keeps_record(old self, self) }

  edit given = @contributions.get(id) else fail error.not_found()
  if given.status is not :pledged { fail error.conflict(code: "not_pledged") }
  given.status = :withdrawn
}

// Turns an item's standing pledges into credit, and returns how much.
pub fn Wish.close_fund(edit self, item_id: Int) -> Int {
  claim if succeeds { rules.are_kept(old self, self) }
  claim if succeeds { rules.keeps_record(old self, self) }

  // The credit is just what the shop is newly told to charge, and nothing is left pledged.
  claim if succeeds {
    result == rules.credited_pledges(self) - rules.credited_pledges(old self)
      and every _, given in @contributions {
        given.item_id != item_id or given.status is not :pledged
      }
  }

  cents = Int(@pledged(item_id))
  if cents == 0 { fail error.conflict(code: "no_pledges") }
  for _, edit given in @contributions {
    if given.item_id == item_id and given.status is :pledged { given.status = :credited }
  }

  cents
}
