import server/scenarios { TestClient }
import ./scene {
  Party, Wedding, add_party, add_past_wedding, add_wedding, admin, payment_in, race, statuses_of,
  surprise, to_ship, with_server,
}

with scenarios

// Earns 6,000 from a pan, which is then wanted again. Returns its item's id.
fn return_a_pan(wedding: Wedding, guest: TestClient) -> Int {
  pan = wedding.wish_for([[("PAN", 1)]])[0]
  _ = wedding.take_back(wedding.buy_and_ship(guest, pan, 1), `{"quantity":1,"settle":"credit"}`)
  pan
}

test "credit pays first, and comes back once when the order is canceled" {
  with_server(() => {
    wedding = add_past_wedding("ann")
    pan = return_a_pan(wedding, wedding.add_guest("bo"))
    cup = wedding.wish_for([[("CUP", 8)]])[0]
    _ = wedding.give(wedding.add_guest("cy"), "reservations", cup, 1)
    expect wedding.order(cup, 8).text_at("code") == "not_wanted"
    expect wedding.order(cup, 7).text_at("code") == "not_enough_credit"
    expect wedding.order(cup, 7, 299).text_at("code") == "not_enough_credit"
    expect wedding.order(cup, 7, -1).status() == 400

    order = wedding.order(cup, 7, 1000)
    expect order.status() == 201 and payment_in(order) == (6000, 300)
    expect payment_in(admin().get("/shop/orders"), "items.0.") == (6000, 300)
    expect payment_in(admin().get("/shop{wedding.path}/gifts"), "gifts.1.gift.") == (6000, 300)
    expect wedding.balance() == 0 and wedding.still_wanted() == [1, 0]

    expect wedding.cancel_order(order.int_at("id")).text_at("status") == "canceled"
    expect wedding.balance() == 6000 and wedding.still_wanted() == [1, 7] and to_ship() == []
    expect wedding.cancel_order(order.int_at("id")).status() == 409
    expect wedding.entries() == ["return 6000", "order -6000", "cancel 6000"]

    replies = race(2, i => wedding.order([pan, cup][i], 1))
    expect statuses_of(replies).sorted() == [201, 409]
    refused = if replies[0].status() == 201 { 1 } else { 0 }
    expect replies[refused].text_at("code") == "not_enough_credit"
    expect wedding.balance() == if refused == 1 { 0 } else { 5100 }
  })
}

test "an order before the wedding, with no credit, is a purchase like any other" {
  with_server(() => {
    wedding = add_wedding("ann")
    ids = wedding.wish_for([[("CUP", 2)], [("WOK", 1)]])
    bo = wedding.add_guest("bo")
    unused = wedding.order(ids[0], 1, 900).int_at("id")
    expect wedding.cancel_order(unused).status() == 200

    order = wedding.order(ids[0], 2, 1800)
    expect payment_in(order) == (0, 1800) and wedding.entries() == []
    expect wedding.give(bo, "purchases", ids[0], 1).text_at("code") == "not_wanted"
    expect wedding.give(bo, "purchases", ids[1], 1).text_at("code") == "alternative_closed"

    id = order.int_at("id")
    _ = wedding.ship(id, 1, "T1")
    expect wedding.cancel_order(id).text_at("code") == "too_late"
    _ = wedding.take_back(id, `{"quantity":1,"settle":"credit"}`)
    expect wedding.balance() == 900
  })
}

test "the couple and the guests can't cancel each other's purchases" {
  with_server(() => {
    wedding = add_wedding("ann")
    cup = wedding.wish_for([[("CUP", 2)]])[0]
    bo = wedding.add_guest("bo")
    bos = wedding.give(bo, "purchases", cup, 1).int_at("id")
    theirs = wedding.order(cup, 1, 900).int_at("id")
    expect wedding.cancel_order(bos).status() == 404
    expect wedding.act(bo, theirs, "cancel").status() == 404
    expect bo.post("{wedding.path}/orders/{theirs}/cancel", "").status() == 403
    expect wedding.give(bo, "orders", cup, 1).status() == 403
  })
}

test "whatever fails during an order, its credit is spent once" {
  with_server(() => {
    wedding = add_wedding("ann")
    _ = return_a_pan(wedding, wedding.add_guest("bo"))
    cup = wedding.wish_for([[("CUP", 8)]])[0]
    couple = wedding.couple.with_header("idempotency-key", "k")
    _ = simulate(() => wedding.give(couple, "orders", cup, 2))
    expect payment_in(wedding.give(couple, "orders", cup, 2)) == (1800, 0)
    expect wedding.entries() == ["return 6000", "order -1800"] and to_ship() == [2]
  })
}

test "the largest order can be charged for, and returned for credit" {
  with_server(() => {
    wedding = add_wedding("ann")
    gem = wedding.wish_for([[("GEM", 1000)]], price_cents: 100_000_000)[0]
    order = wedding.order(gem, 1000, Int.max_value())
    expect payment_in(order) == (0, 100_000_000_000)
    _ = wedding.write_off(order.int_at("id"), `{"quantity":1000,"settle":"credit"}`)
    expect payment_in(wedding.order(gem, 1000)) == (100_000_000_000, 0)
  })
}

// ## Group gifts

test "the couple pays what's missing of a group gift, and its surprise stays one" {
  with_server(() => {
    wedding = add_past_wedding("ann")
    _ = return_a_pan(wedding, wedding.add_guest("cyril"))
    sofa = wedding.wish_for([[("SOFA", 1)]])[0]
    bo = wedding.add_guest("boris")
    pledge = wedding.chip_in(bo, sofa, 110_000, surprise()).int_at("id")
    order = wedding.order(sofa, 1, 4000)
    expect payment_in(order) == (6000, 4000) and wedding.balance() == 0
    expect wedding.withdraw(bo, pledge).text_at("code") == "not_pledged"
    expect wedding.cancel_order(order.int_at("id")).text_at("code") == "too_late"

    _ = wedding.ship(order.int_at("id"), 1, "T2")
    _ = wedding.unpack(`{"sku":"SOFA","tracking":"T2"}`)
    thanks = wedding.couple.get("{wedding.path}/thank-you-list")
    expect thanks.int_at("surprises.0.cents") == 110_000 and not thanks.contains("boris")
    expect admin().get("/shop{wedding.path}/gifts").text_at("gifts.1.givers.0.from.giver_name")
      == "boris"
  })
}

test "a pledge that's withdrawn as the couple orders is either spent or missing" {
  is_race = each(false, true)
  with_server(() => {
    wedding = add_past_wedding("ann")
    bo = wedding.add_guest("bo")
    _ = return_a_pan(wedding, bo)
    sofa = wedding.wish_for([[("SOFA", 1)]])[0]
    pledge = wedding.chip_in(bo, sofa, 110_000, surprise()).int_at("id")
    replies = if is_race {
      race(2, i => {
        if i == 0 { wedding.withdraw(bo, pledge) } else { wedding.order(sofa, 1, 4000) }
      })
    } else {
      [wedding.withdraw(bo, pledge), wedding.order(sofa, 1, 4000)]
    }

    if is_race and replies[1].status() == 201 {
      expect replies[0].text_at("code") == "not_pledged" and wedding.balance() == 0
    } else {
      expect replies[0].status() == 200 and replies[1].text_at("code") == "not_enough_credit"
      expect wedding.balance() == 6000
    }
  })
}

test "group gifts are ordered one at a time, and need no pledges" {
  with_server(() => {
    wedding = add_wedding("ann")
    sofa = wedding.wish_for([[("SOFA", 2)]])[0]
    _ = wedding.chip_in(wedding.add_guest("bo"), sofa, 100)
    expect wedding.order(sofa, 2).text_at("code") == "one_at_a_time"
    expect payment_in(wedding.order(sofa, 1, 120_000)) == (0, 119_900)
    expect payment_in(wedding.order(sofa, 1, 120_000)) == (0, 120_000)
    expect wedding.order(sofa, 1, 120_000).text_at("code") == "not_wanted"
  })
}

test "an order is refused for its quantity, then for another alternative, and last for credit" {
  with_server(() => {
    Party { wedding, bo, sofa, pan, .. } = add_party()
    id = wedding.give(bo, "reservations", pan, 1).int_at("id")
    expect wedding.order(sofa, 2).text_at("code") == "one_at_a_time"
    expect wedding.order(sofa, 1).text_at("code") == "alternative_on_hold"

    _ = wedding.act(bo, id, "purchase")
    expect wedding.order(sofa, 2).text_at("code") == "one_at_a_time"
    expect wedding.order(sofa, 1).text_at("code") == "alternative_closed"

    _ = wedding.act(bo, id, "cancel")
    expect wedding.order(sofa, 1).text_at("code") == "not_enough_credit"
  })
}

// ## Replacements

const replace_one: Str = `{"quantity":1,"settle":"replace"}`

test "a returned piece is replaced, and its giver is thanked once" {
  with_server(() => {
    wedding = add_past_wedding("ann")
    cup = wedding.wish_for([[("CUP", 4)]])[0]
    bos = wedding.buy_and_ship(wedding.add_guest("bo"), cup, 4)
    _ = wedding.unpack(`{"sku":"CUP","quantity":4,"tracking":"T1"}`)
    expect wedding.take_back(bos, replace_one).int_at("returned") == 1
    expect wedding.bought() == 4 and wedding.still_wanted() == [0]
    expect wedding.balance() == 0 and wedding.entries() == ["return 900", "order -900"]
    orders = admin().get("/shop/orders")
    expect to_ship() == [1] and payment_in(orders, "items.0.") == (900, 0)

    new = orders.int_at("items.0.id")
    _ = wedding.ship(new, 1, "T2")
    expect wedding.unpack(`{"sku":"CUP","tracking":"T2"}`).int_at("matches.0.gift_id") == new
    expect wedding.thanked() == ["bo 4"] and wedding.never_arrived() == []
    expect wedding.take_back(bos, `{"quantity":1}`).status() == 200
    expect wedding.balance() == 0 and wedding.still_wanted() == [1]
  })
}

test "a lost group gift is replaced, and the pledges toward the next are left alone" {
  with_server(() => {
    wedding = add_past_wedding("ann")
    sofa = wedding.wish_for([[("SOFA", 2)]])[0]
    (bo, cy) = (wedding.add_guest("bo"), wedding.add_guest("cy"))
    _ = wedding.chip_in(bo, sofa, 110_000)
    first = wedding.chip_in(cy, sofa, 10_000).int_at("order_id")
    _ = wedding.chip_in(cy, sofa, 5000)
    _ = wedding.ship(first, 1, "T1")
    expect wedding.write_off(first, replace_one).status() == 200
    orders = admin().get("/shop/orders")
    expect payment_in(orders, "items.0.") == (120_000, 0) and wedding.balance() == 0
    expect cy.get("{wedding.path}/my-gifts").text_at("contributions.1.status") == "pledged"

    new = orders.int_at("items.0.id")
    thanks = wedding.couple.get("{wedding.path}/thank-you-list")
    expect wedding.thanked() == ["bo 1", "cy 1"]
    expect [0, 1].map(i => thanks.int_at("givers.{i}.gifts.0.cents")) == [110_000, 10_000]
    expect wedding.never_arrived() == [new]
    expect wedding.couple.get("{wedding.path}/never-arrived").int_at("funds.0.pledged_cents")
      == 5000

    _ = wedding.ship(new, 1, "T2")
    _ = wedding.unpack(`{"sku":"SOFA","tracking":"T2"}`)
    expect wedding.never_arrived() == []
    expect wedding.couple.get("{wedding.path}/thank-you-list").body == thanks.body
  })
}

test "the couple can cancel a replacement for its credit, and the first giver is still thanked" {
  with_server(() => {
    Party { wedding, bo, cup, .. } = add_party()
    bos = wedding.give(bo, "purchases", cup, 2).int_at("id")
    _ = wedding.ship(bos, 1, "T1")
    expect wedding.write_off(bos, `{"quantity":2,"settle":"replace"}`).status() == 200
    replacement = admin().get("/shop/orders").int_at("items.0.id")
    expect wedding.thanked() == ["bo 2"] and wedding.never_arrived() == [replacement]
    expect replacement != bos and wedding.still_wanted() == [6, 1, 1]

    expect wedding.cancel_order(replacement).status() == 200
    expect wedding.entries() == ["write_off 1800", "order -1800", "cancel 1800"]
    expect wedding.still_wanted() == [8, 1, 1]
    expect wedding.thanked() == ["bo 2"] and wedding.never_arrived() == []
  })
}

test "a replacement that can't be ordered records nothing" {
  with_server(() => {
    wedding = add_past_wedding("ann")
    ids = wedding.wish_for([[("PAN", 1)], [("WOK", 1)]])
    pan = wedding.buy_and_ship(wedding.add_guest("bo"), ids[0], 1)
    _ = wedding.give(wedding.add_guest("cy"), "outside-purchases", ids[1], 1)
    expect wedding.take_back(pan, replace_one).text_at("code") == "alternative_closed"
    expect wedding.couple.get("{wedding.path}/gifts").int_at("gifts.0.gift.returned") == 0
    expect wedding.entries() == []

    expect wedding.take_back(pan, `{"quantity":1,"settle":"credit"}`).status() == 200
    expect wedding.balance() == 6000
  })
}

test "a piece that two of the staff settle at once earns credit once" {
  with_server(() => {
    wedding = add_wedding("ann")
    cup = wedding.wish_for([[("CUP", 2)]])[0]
    order = wedding.buy_and_ship(wedding.add_guest("bo"), cup, 1)
    statuses = statuses_of(race(2, i => {
      if i == 0 {
        wedding.take_back(order, replace_one)
      } else {
        wedding.write_off(order, replace_one)
      }
    }))

    expect statuses.sorted() == [200, 409]
    expect wedding.entries().size == 2 and to_ship() == [1]
  })
}
