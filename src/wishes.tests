// Compares a wish with the model. The proofs show that nothing forbidden is accepted, and this that
// nothing fair is refused.
import ./model { Delivery, Few, Label, Model, Parcel, Settle, Step, Thing, price, steps_of }

fn new_wish() -> Wish {
  var wish = Wish {}
  for thing in Thing.all {
    wish.items[Int(thing)] = Item {
      alternative: thing.alternative,
      sku: thing.name,
      name: thing.name,
      price_cents: price,
      wanted: thing.wanted,
      is_group_gift: thing is :piano,
    }
  }

  wish
}

fn offer_of(id: Int, thing: Thing, quantity: Few) -> Offer {
  Offer { id, item_id: Int(thing), quantity, card_id: id }
}

// These stand in for the tables of shipments and of parcels' matches.
fn origin_of(model: Model, thing: Thing, label: Label, target: Int) -> Origin {
  match label {
    :blank => :unknown
    :for_gift(_, _) => :gift(target)
    :tracked(tracking) => {
      sent = model.shipped.filter(piece => piece.thing == thing and piece.tracking == tracking)
      if sent.is_empty() { return :another_shop }
      :shipments(portions_of(sent.map(piece => piece.gift)))
    }
  }
}

fn portions_of(gifts: [Int]) -> List<Portion> {
  gifts.chunks_by(gift => gift).map(run => Portion { gift_id: run[0], quantity: run.size })
}

fn matches_of(parcel: Parcel) -> List<Match> {
  found = parcel.found.chunks_by(piece => piece.gift).map(run => {
    settled = run.count(piece => piece.is_settled)
    Match { gift_id: run[0].gift, quantity: run.size, was_lost: true, settled }
  })

  portions_of(parcel.gifts).map(one => Match { gift_id: one.gift_id, quantity: one.quantity })
    + found
}

// `model` is as it was before the step.
fn Wish.apply(edit self, step: Step, id: Int, model: Model) -> Bool {
  (target, now) = (model.target_of(step), Moment.epoch() + 24h * model.day)
  {
    match step {
      :reserve(thing, n) => @reserve(offer_of(id, thing, n), now)
      :buy(thing, n) => @buy(offer_of(id, thing, n))
      :report(thing, n, is_confirmed) => @report_outside(offer_of(id, thing, n), is_confirmed)
      :buy_reserved(_, is_elsewhere) => @buy_reserved(target, is_elsewhere)
      :cancel(_) => @cancel(target)
      :order(thing, quantity, max_charge_cents) => {
        means = Means { balance_cents: model.balance(), max_charge_cents }
        _ = @place_order(OrderRequest { id, item_id: Int(thing), quantity }, means)
      }
      :cancel_order(_) => _ = @cancel_order(target)
      :chip_in(cents) => @contribute(ContributionRequest {
        id,
        item_id: Int(Thing.piano),
        cents,
        card_id: id,
        order_id: id,
      })
      :withdraw(_) => @withdraw(target)
      :close_fund => _ = @close_fund(Int(Thing.piano))
      :ship(_, n, _) => @ship(target, n)
      :take_back(_, n, whence, how) => {
        is_said = whence is not :unsaid and model.is_shop_order(target)
        is_settled = how is not :unsettled and model.is_shop_order(target)
        _ = @take_back(target, n, if is_said { whence is :came } else { none }, is_settled)
      }
      :write_off(_, n, which, how) => {
        is_said = which is not :unsaid and model.is_shop_order(target)
        is_settled = how is not :unsettled and model.is_shop_order(target)
        _ = @write_off(target, n, if is_said { which is :sent } else { none }, is_settled)
      }
      :unpack(thing, n, label, is_confirmed) =>
        _ = @receive(Int(thing), n, origin_of(model, thing, label, target), id, is_confirmed)
      :remove_parcel(_) => {
        @unreceive(matches_of(model.parcels.get(target) else return false))

        // They're loaded in this order.
        @gifts = Map.of(@gifts.keys().sorted(), gift_id => (gift_id, @gifts[gift_id]))
      }
      :want(thing, n, is_confirmed) => @set_wanted(Int(thing), n, is_confirmed)
      :two_days_pass => @free_lapsed(now + 48h)
    }

    if step is :take_back(_, n, _, :replace) | :write_off(_, n, _, :replace)
        and model.is_shop_order(target) {
      _ = @order_replacement(OrderRequest { id, item_id: @gifts[target].item_id, quantity: n })
    }
  } catch _ {
    return false
  }

  true
}

test "a wish agrees with the model" (steps: List<Step>) { compare(steps) }

test "a wish's deliveries agree with the model" (deliveries: List<Delivery>) {
  compare(steps_of(deliveries))
}

fn has_released(before: Wish, after: Wish) -> Bool {
  before.gifts.any((id, was) => {
    was.status is :reserved
      and (after.gifts[id].status is :released or after.gifts[id].quantity < was.quantity)
  })
    or before.contributions.any((id, was) => {
      was.status is :pledged and after.contributions[id].status is :released
    })
}

fn compare(steps: [Step]) {
  var wish = new_wish(), model = Model {}
  for id, step in steps {
    // The routes refuse a repeated parcel, and a guest who cancels the couple's order.
    if step is :cancel(_) and model.payments.has(model.target_of(step)) { continue }
    if step is :unpack(thing, _, label, _) and model.is_repeat(thing, label) { continue }

    if step is :unpack(thing, n, label, _) {
      record_and_remove(wish, thing, n, origin_of(model, thing, label, model.target_of(step)))
    }

    var next_wish = copy wish, next_model = copy model
    is_allowed = next_model.apply(step, id)
    expect next_wish.apply(step, id, model) == is_allowed

    // A step that's refused is rolled back.
    if is_allowed {
      is_confirmed = step is :report(_, _, true) | :unpack(_, _, _, true) | :want(_, _, true)
      expect is_confirmed or not has_released(wish, next_wish)
      wish = next_wish
      model = next_model
    }

    expect wish.pledged(Int(Thing.piano)) == model.pledges.values().sum()
    for thing in Thing.all {
      expect wish.still_wanted(Int(thing)) == model.still_wanted(thing)
    }

    for gift_id, gift in wish.gifts {
      pieces = model.pieces.filter(piece => piece.gift == gift_id)
      expect gift.pieces() == pieces.count(piece => piece.counts())
      expect gift.unsent() == pieces.count(piece => piece.place is :unshipped)
      expect gift.on_the_way() == pieces.count(piece => piece.place is :on_the_way)
      expect gift.arrived == pieces.count(piece => piece.has_come())
      expect gift.lost() == pieces.count(piece => piece.place is :lost)
      expect gift.turned_up == pieces.count(piece => piece.place is :turned_up)
      expect gift.credited * price == model.earned_by(gift_id)
      expect gift.credit_cents == model.payments.get(gift_id).map(paid => paid.0)
      expect gift.charged_cents == model.payments.get(gift_id).map(paid => paid.1)
      expect gift.arrived + gift.settled() == pieces.count(piece => piece.is_thanked())
    }
  }
}

// That has to change nothing but what the parcel released.
fn record_and_remove(wish: Wish, thing: Thing, n: Few, origin: Origin) {
  var after = copy wish
  matches = after.receive(Int(thing), n, origin, new_id: -2, is_confirmed: true) catch _ { return }
  after.unreceive(matches)
  expect purchases_in(after) == purchases_in(wish)
  expect after == wish or has_released(wish, after)
}

fn purchases_in(wish: Wish) -> Map<Int, Gift> {
  wish.gifts.filter((_, gift) => gift.status is :bought)
}

// Returns every state that the pieces of this step's gift can reach, one piece at a time.
fn every_fate_of(gift: Step) -> List<Wish> {
  var first = new_wish(), model = Model {}
  expect first.apply(gift, 0, model) and model.apply(gift, 0)
  var steps: List<Step> = [:ship(0, 1, :first), :unpack(:cup, 1, :for_gift(0, none), false)]
  for how in [Settle.unsettled, :credit] {
    steps.append([:write_off(0, 1, :sent, how), :write_off(0, 1, :unsent, how)])
    steps.append([:take_back(0, 1, :came, how), :take_back(0, 1, :on_the_way, how)])
  }

  var all: List<Wish> = [first], at = 0
  while at < all.size {
    for step in steps {
      var next = copy all[at]
      if next.apply(step, 1, model) { all.push_unique(next) }
    }

    at += 1
  }

  all
}

test "whatever has become of a gift, recording a parcel and removing it changes nothing" {
  origins: List<Origin> = [
    :gift(0),
    :shipments(portions_of([0]) + portions_of([0, 0])),
    :another_shop,
    :unknown,
  ]
  for wish in every_fate_of(:buy(:cup, 3)) + every_fate_of(:report(:cup, 3, false)) {
    for origin in origins {
      for n in 1..=3 { record_and_remove(wish, :cup, n, origin) }
    }
  }
}

test "a reservation lapses at the very moment that it expires" {
  var wish = new_wish()
  wish.reserve(offer_of(1, :cup, 3), Moment.epoch())
  wish.free_lapsed(Moment.epoch() + 72h - 1ms)
  expect wish.still_wanted(Int(Thing.cup)) == 0
  wish.free_lapsed(Moment.epoch() + 72h)
  expect wish.still_wanted(Int(Thing.cup)) == 3
}
