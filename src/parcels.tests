import server/scenarios
import ./scene {
  Party, add_party, add_past_wedding, add_wedding, admin, race, statuses_of, to_ship, with_server,
}

with scenarios

test "a tracking number picks out the shop's order, or else rules its orders out" {
  with_server(() => {
    wedding = add_wedding("ann")
    cup = wedding.wish_for([[("CUP", 9)]])[0]
    bo = wedding.add_guest("bo")
    gifts = ["purchases", "purchases", "outside-purchases"].map(way => {
      wedding.give(bo, way, cup, 2).int_at("id")
    })

    _ = wedding.ship(gifts[0], 2, "T1")
    _ = wedding.ship(gifts[1], 2, "T2")
    body = `{"sku":"CUP","quantity":2,"tracking":"T2"}`
    expect wedding.unpack(body).int_at("matches.0.gift_id") == gifts[1]
    expect wedding.unpack(body).text_at("code") == "already_recorded"
    expect wedding.unpack(body.replace("T2", "OTHER")).int_at("matches.0.gift_id") == gifts[2]
    expect wedding.still_wanted() == [3]
  })
}

test "an unmarked parcel goes to the oldest gifts on the way, and the rest counts against the list" {
  with_server(() => {
    wedding = add_wedding("ann")
    cup = wedding.wish_for([[("CUP", 6)]])[0]
    bo = wedding.add_guest("bo")
    _ = wedding.give(bo, "purchases", cup, 1)  // This one hasn't been shipped.
    gifts =
      [2, 1].map(quantity => wedding.give(bo, "outside-purchases", cup, quantity).int_at("id"))
    _ = wedding.give(bo, "reservations", cup, 2)

    expect wedding.unpack(`{"sku":"CUP"}`).int_at("matches.0.gift_id") == gifts[0]
    parcel = wedding.unpack(`{"sku":"CUP","quantity":3,"confirm":true}`)
    expect [0, 1].map(i => parcel.int_at("matches.{i}.gift_id")) == gifts
    expect parcel.int_at("parcel.unannounced") == 1
    expect bo.get("{wedding.path}/my-gifts").int_at("gifts.3.quantity") == 1
  })
}

test "a parcel that names its gift has to fit it" {
  with_server(() => {
    wedding = add_wedding("ann")
    cup = wedding.wish_for([[("CUP", 6)]])[0]
    bo = wedding.add_guest("bo")
    gifts =
      [2, 1].map(quantity => wedding.give(bo, "outside-purchases", cup, quantity).int_at("id"))
    body = "\{\"sku\":\"CUP\",\"gift_id\":{gifts[1]}}"

    // A piece too many would also cut this back, but that refusal comes last.
    reservation = wedding.give(bo, "reservations", cup, 3).int_at("id")
    expect wedding.unpack(body.replace("CUP", "MUG")).text_at("code") == "not_on_the_way"
    expect wedding.unpack(body).int_at("matches.0.gift_id") == gifts[1]
    expect wedding.unpack(body).text_at("code") == "not_on_the_way"
    _ = wedding.act(bo, reservation, "cancel")
    expect wedding.still_wanted() == [3]
  })
}

test "something that isn't on the list is recorded, and only the couple can name its sender" {
  with_server(() => {
    wedding = add_wedding("ann")
    body = `{"sku":"GNOME","sender":"Aunt Em"}`
    expect wedding.unpack_at_shop(body).status() == 400
    expect wedding.unpack_at_shop(`{"sku":"GNOME"}`).status() == 201
    expect wedding.add_guest("bo").post("{wedding.path}/parcels", body).status() == 403
    expect wedding.unpack(body).int_at("parcel.unannounced") == 1
    expect wedding.couple.get("{wedding.path}/parcels").text_at("items.1.sender") == "Aunt Em"
  })
}

test "a tracking number accounts for just the pieces that were shipped under it" {
  with_server(() => {
    wedding = add_wedding("ann")
    ids = wedding.wish_for([[("CUP", 9), ("MUG", 1)]])
    bo = wedding.add_guest("bo")
    cups = wedding.give(bo, "purchases", ids[0], 5).int_at("id")
    mug = wedding.give(bo, "purchases", ids[1], 1).int_at("id")
    _ = wedding.give(bo, "outside-purchases", ids[0], 1)
    for (gift, quantity, tracking) in [
      (cups, 1, "T1"),
      (cups, 3, "T2"),
      (cups, 1, "T1"),
      (mug, 1, "T1"),
    ] {
      expect wedding.ship(gift, quantity, tracking).status() == 200
    }

    // Two of these four were shipped under T1.
    expect wedding.unpack(`{"sku":"CUP","quantity":4,"tracking":"T1"}`).int_at("parcel.unannounced")
      == 2
    own = bo.get("{wedding.path}/my-gifts")
    expect [0, 1, 2].map(i => own.int_at("gifts.{i}.arrived")) == [2, 0, 0]

    // So the other parcel still finds its three.
    expect wedding.unpack(`{"sku":"CUP","quantity":3,"tracking":"T2"}`).json_at("matches")
      == "[\{\"gift_id\":{cups},\"quantity\":3}]"
    expect wedding.unpack(`{"sku":"MUG","tracking":"T1"}`).int_at("matches.0.gift_id") == mug
  })
}

test "a named gift comes before a tracking number, whose shipments are tried in order" {
  with_server(() => {
    wedding = add_wedding("ann")
    ids = wedding.wish_for([[("CUP", 9), ("MUG", 1)]])
    bo = wedding.add_guest("bo")
    orders = [0, 1, 2].map(_ => wedding.give(bo, "purchases", ids[0], 1).int_at("id"))
    mug = wedding.give(bo, "outside-purchases", ids[1], 1).int_at("id")
    for (at, tracking) in [(1, "T1"), (0, "T1"), (2, "T2")] {
      _ = wedding.ship(orders[at], 1, tracking)
    }

    by_shop = wedding.unpack_at_shop(`{"sku":"CUP","tracking":"T1"}`)
    expect by_shop.int_at("matches.0.gift_id") == orders[1]
    named = wedding.unpack("\{\"sku\":\"CUP\",\"tracking\":\"T2\",\"gift_id\":{orders[0]}}")
    expect named.int_at("matches.0.gift_id") == orders[0]

    // The shop sent no mug under this number.
    expect wedding.unpack(`{"sku":"MUG","tracking":"T1"}`).int_at("matches.0.gift_id") == mug
  })
}

test "a piece that was returned before its parcel was recorded isn't taken for another gift" {
  with_server(() => {
    wedding = add_wedding("ann")
    cup = wedding.wish_for([[("CUP", 8)]])[0]
    (bo, cy) = (wedding.add_guest("bo"), wedding.add_guest("cy"))
    order = wedding.give(bo, "purchases", cup, 8).int_at("id")
    _ = wedding.ship(order, 8, "T1")
    _ = wedding.take_back(order, `{"quantity":1}`)
    _ = wedding.give(cy, "reservations", cup, 1)

    all_eight = wedding.unpack(`{"sku":"CUP","quantity":8,"tracking":"T1"}`)
    expect cy.get("{wedding.path}/my-gifts").text_at("gifts.0.status") == "reserved"
    expect all_eight.text_at("code") == "already_arrived"
    expect wedding.unpack(`{"sku":"CUP","quantity":7,"tracking":"T1"}`).json_at("matches")
      == "[\{\"gift_id\":{order},\"quantity\":7}]"
  })
}

test "a shipped piece that an earlier parcel was mistaken for isn't taken for another gift" {
  with_server(() => {
    wedding = add_wedding("ann")
    cup = wedding.wish_for([[("CUP", 3)]])[0]
    order = wedding.give(wedding.add_guest("bo"), "purchases", cup, 1).int_at("id")
    _ = wedding.ship(order, 1, "T1")
    by_hand = wedding.give(wedding.add_guest("cy"), "outside-purchases", cup, 1).int_at("id")

    // Cy's cup comes first, and is matched to the oldest gift.
    (blank, tracked) = (`{"sku":"CUP"}`, `{"sku":"CUP","tracking":"T1"}`)
    mistake = wedding.unpack(blank)
    refusal = wedding.unpack(tracked)
    expect wedding.still_wanted() == [1]
    expect refusal.text_at("code") == "already_arrived"

    _ = wedding.remove_parcel(mistake)
    expect wedding.unpack(tracked).int_at("matches.0.gift_id") == order
    expect wedding.unpack(blank).int_at("matches.0.gift_id") == by_hand
  })
}

test "a written-off order that turns up under its number is its giver's, and undoes no purchase" {
  with_server(() => {
    wedding = add_past_wedding("ann")
    pan = wedding.wish_for([[("PAN", 1)]])[0]
    bos = wedding.give(wedding.add_guest("bo"), "purchases", pan, 1).int_at("id")
    _ = wedding.ship(bos, 1, "T1")
    _ = wedding.write_off(bos, `{"quantity":1}`)
    cys = wedding.give(wedding.add_guest("cy"), "purchases", pan, 1).int_at("id")

    parcel = wedding.unpack(`{"sku":"PAN","tracking":"T1"}`)
    expect wedding.thanked() == ["bo 1"] and wedding.never_arrived() == [cys]
    expect parcel.int_at("matches.0.gift_id") == bos and parcel.int_at("parcel.unannounced") == 0
    expect wedding.bought() == 2 and wedding.still_wanted() == [0] and to_ship() == [1]

    // The shop has only sold one of the two.
    expect wedding.want(pan, 1).status() == 200
    expect wedding.want(pan, 0).text_at("code") == "already_bought"

    expect wedding.remove_parcel(parcel).status() == 204
    expect wedding.never_arrived() == [bos, cys] and wedding.bought() == 1
    expect wedding.unpack(`{"sku":"PAN"}`).int_at("parcel.unannounced") == 1
  })
}

test "a written-off gift that a parcel names counts as a piece from elsewhere, and can be returned" {
  with_server(() => {
    wedding = add_past_wedding("ann")
    pan = wedding.wish_for([[("PAN", 1)]])[0]
    (bo, cy) = (wedding.add_guest("bo"), wedding.add_guest("cy"))
    gift = wedding.give(bo, "outside-purchases", pan, 1).int_at("id")
    _ = wedding.write_off_outside(gift, `{"quantity":1}`)
    _ = wedding.give(cy, "reservations", pan, 1)

    named = "\"sku\":\"PAN\",\"gift_id\":{gift}"
    expect wedding.unpack("\{{named}}").text_at("code") == "would_release"
    expect wedding.unpack("\{{named},\"quantity\":2}").text_at("code") == "not_on_the_way"
    expect wedding.unpack("\{{named},\"confirm\":true}").status() == 201
    expect wedding.thanked() == ["bo 1"]
    expect cy.get("{wedding.path}/my-gifts").text_at("gifts.0.status") == "released"

    _ = wedding.take_back_outside(gift, `{"quantity":1}`)
    expect wedding.still_wanted() == [1] and wedding.thanked() == ["bo 1"]
  })
}

test "a parcel takes the pieces on the way before the lost ones, and never an unsent one" {
  with_server(() => {
    wedding = add_past_wedding("ann")
    cup = wedding.wish_for([[("CUP", 9)]])[0]
    (bo, cy) = (wedding.add_guest("bo"), wedding.add_guest("cy"))
    (bos, cys) = (
      wedding.give(bo, "purchases", cup, 3).int_at("id"),
      wedding.give(cy, "purchases", cup, 1).int_at("id"),
    )
    _ = wedding.ship(bos, 2, "T1")
    _ = wedding.ship(cys, 1, "T1")
    for shipped in [true, false] {
      _ = wedding.write_off(bos, "\{\"quantity\":1,\"shipped\":{shipped}}")
    }

    short = wedding.unpack(`{"sku":"CUP","quantity":2,"tracking":"T1"}`)
    expect wedding.thanked() == ["bo 1", "cy 1"]
    _ = wedding.remove_parcel(short)

    named = "\{\"sku\":\"CUP\",\"gift_id\":{bos},\"quantity\":3}"
    expect wedding.unpack(named).text_at("code") == "not_on_the_way"
    expect wedding.unpack(named.replace(":3}", ":2}")).json_at("matches")
      == "[\{\"gift_id\":{bos},\"quantity\":2}]"
  })
}

test "a group gift that turns up thanks its givers, beside the alternative that replaced it" {
  with_server(() => {
    wedding = add_past_wedding("ann")
    ids = wedding.wish_for([[("PIANO", 1)], [("DRUM", 2)]])
    (bo, cy) = (wedding.add_guest("bo"), wedding.add_guest("cy"))
    order = wedding.chip_in(bo, ids[0], 1000).int_at("order_id")
    _ = wedding.ship(order, 1, "T1")
    _ = wedding.write_off(order, `{"quantity":1}`)
    for way in ["purchases", "reservations"] { _ = wedding.give(cy, way, ids[1], 1) }

    expect wedding.unpack(`{"sku":"PIANO","tracking":"T1"}`).text_at("code") == "would_release"
    _ = wedding.unpack(`{"sku":"PIANO","tracking":"T1","confirm":true}`)
    expect wedding.thanked() == ["bo 1"]
    expect wedding.still_wanted() == [0, 0] and to_ship() == [1]
  })
}

test "when the couple and the shop record one parcel at once, it's counted once" {
  with_server(() => {
    wedding = add_wedding("ann")
    cup = wedding.wish_for([[("CUP", 3)]])[0]
    _ = wedding.ship(
      wedding.give(wedding.add_guest("bo"), "purchases", cup, 1).int_at("id"),
      1,
      "T1",
    )
    body = `{"sku":"CUP","tracking":"T1"}`
    statuses = statuses_of(race(2, i => {
      if i == 0 { wedding.unpack(body) } else { wedding.unpack_at_shop(body) }
    }))

    expect statuses.sorted() == [201, 409] and wedding.still_wanted() == [2]
  })
}

// ## Removing a parcel

test "a parcel that was recorded by mistake can be removed, unless its pieces were returned" {
  with_server(() => {
    wedding = add_wedding("ann")
    cup = wedding.wish_for([[("CUP", 6)]])[0]
    gift = wedding.give(wedding.add_guest("bo"), "outside-purchases", cup, 2).int_at("id")
    mistake = wedding.unpack(`{"sku":"CUP","quantity":20}`)
    expect wedding.still_wanted() == [0]
    expect wedding.remove_parcel(mistake).status() == 204
    expect wedding.remove_parcel(mistake).status() == 404
    expect wedding.still_wanted() == [4]

    parcel = wedding.unpack(`{"sku":"CUP","quantity":2}`)
    expect parcel.int_at("parcel.unannounced") == 0
    _ = wedding.take_back_outside(gift, `{"quantity":1}`)
    refusal = wedding.remove_parcel(parcel)
    expect refusal.text_at("code") == "already_returned"
  })
}

test "a piece that turns up doesn't stand in for one that was returned before it came" {
  with_server(() => {
    wedding = add_past_wedding("ann")
    cup = wedding.wish_for([[("CUP", 2)]])[0]
    order = wedding.give(wedding.add_guest("bo"), "purchases", cup, 2).int_at("id")
    for tracking in ["T1", "T2"] { _ = wedding.ship(order, 1, tracking) }
    first = wedding.unpack(`{"sku":"CUP","tracking":"T2"}`)
    _ = wedding.take_back(order, `{"quantity":1}`)
    _ = wedding.write_off(order, `{"quantity":1}`)
    _ = wedding.give(wedding.add_guest("cy"), "purchases", cup, 2)
    expect wedding.unpack(`{"sku":"CUP","tracking":"T1"}`).int_at("matches.0.gift_id") == order

    // That would leave three of the shop's cups on order, where two are wanted.
    expect wedding.remove_parcel(first).text_at("code") == "already_returned"
  })
}

test "unsettled pieces turn up first, and removing a parcel gives back the kind that it found" {
  removed = each(0, 1)
  with_server(() => {
    wedding = add_past_wedding("ann")
    cup = wedding.wish_for([[("CUP", 2)]])[0]
    order = wedding.buy_and_ship(wedding.add_guest("bo"), cup, 2)
    for body in [`{"quantity":1,"settle":"credit"}`, `{"quantity":1}`] {
      _ = wedding.write_off(order, body)
    }

    expect wedding.thanked() == ["bo 1"] and wedding.never_arrived() == [order]
    expect wedding.couple.get("{wedding.path}/never-arrived").int_at("gifts.0.settled") == 1

    parcels = List.filled_by(2, _ => {
      parcel = wedding.unpack("\{\"sku\":\"CUP\",\"gift_id\":{order}}")
      expect wedding.thanked() == ["bo 2"] and wedding.never_arrived() == []
      parcel
    })

    expect wedding.remove_parcel(parcels[removed]).status() == 204
    if removed == 0 {
      expect wedding.thanked() == ["bo 1"] and wedding.never_arrived() == [order]
    } else {
      expect wedding.thanked() == ["bo 2"] and wedding.never_arrived() == []
    }

    expect wedding.remove_parcel(parcels[1 - removed]).status() == 204
    expect wedding.thanked() == ["bo 1"] and wedding.never_arrived() == [order]
    expect wedding.balance() == 900
  })
}

test "removing a mistaken parcel doesn't settle a piece that the shop never did" {
  is_returned = each(true, false)
  with_server(() => {
    wedding = add_past_wedding("ann")
    cup = wedding.wish_for([[("CUP", 8)]])[0]
    (couple, bo, path) = (wedding.couple, wedding.add_guest("bo"), wedding.path)
    order = wedding.give(bo, "purchases", cup, 2).int_at("id")
    _ = wedding.ship(order, 1, "T1")
    _ = wedding.write_off(order, `{"quantity":1,"shipped":true,"settle":"credit"}`)
    found = wedding.unpack(`{"sku":"CUP","tracking":"T1"}`)
    if is_returned {
      expect wedding.take_back(order, `{"quantity":1}`).status() == 200
    }

    _ = wedding.ship(order, 1, "T2")
    _ = wedding.write_off(order, `{"quantity":1}`)
    _ = wedding.tick_off(bo)

    mistake = wedding.unpack(`{"sku":"CUP","tracking":"T2"}`)
    expect wedding.remove_parcel(mistake).status() == 204
    expect not couple.get("{path}/gifts").contains("settled")
    expect wedding.never_arrived() == [order] and wedding.thanked() == ["bo 1"]
    expect couple.get("{path}/thank-you-list").int_at("notes_left") == 0
    expect wedding.balance() == 900
    if is_returned { return }

    expect wedding.remove_parcel(found).status() == 204
    gifts = couple.get("{path}/gifts")
    expect gifts.int_at("gifts.0.gift.written_off") == 2 and gifts.int_at("gifts.0.settled") == 1
  })
}

// ## The limits in README.md, and their ways out

test "a parcel stays unannounced when a shipment frees its gift, until it's recorded again" {
  with_server(() => {
    wedding = add_past_wedding("ann")
    cup = wedding.wish_for([[("CUP", 6)]])[0]
    bos = wedding.give(wedding.add_guest("bo"), "purchases", cup, 2).int_at("id")
    cys = wedding.give(wedding.add_guest("cy"), "outside-purchases", cup, 2).int_at("id")
    from_cy = `{"sku":"CUP","quantity":2,"tracking":"X9"}`
    _ = wedding.unpack(from_cy.replace("X9", "T1"))
    parcel = wedding.unpack(from_cy)
    _ = wedding.ship(bos, 2, "T1")
    expect wedding.never_arrived() == [cys] and wedding.bought() == 6

    _ = wedding.remove_parcel(parcel)
    _ = wedding.unpack(from_cy)
    expect wedding.thanked() == ["bo 2", "cy 2"] and wedding.bought() == 4
  })
}

test "a lost piece that another was taken for can be written off once that parcel is removed" {
  with_server(() => {
    wedding = add_past_wedding("ann")
    cup = wedding.wish_for([[("CUP", 2)]])[0]
    order = wedding.give(wedding.add_guest("bo"), "purchases", cup, 2).int_at("id")
    for tracking in ["T1", "T2"] { _ = wedding.ship(order, 1, tracking) }
    (first, for_credit) = (`{"sku":"CUP","tracking":"T1"}`, `{"quantity":1,"settle":"credit"}`)
    _ = wedding.write_off(order, `{"quantity":1}`)
    parcel = wedding.unpack(first)
    expect wedding.write_off(order, for_credit).text_at("code") == "not_awaited"

    _ = wedding.remove_parcel(parcel)
    expect wedding.write_off(order, for_credit).status() == 200
    expect wedding.unpack(first).int_at("matches.0.gift_id") == order
    expect wedding.balance() == 900 and wedding.bought() == 1 and wedding.never_arrived() == []
  })
}

test "once a piece is returned, either of its gift's two parcels can be removed, but not both" {
  first = each(0, 1)
  with_server(() => {
    wedding = add_wedding("ann")
    cup = wedding.wish_for([[("CUP", 2)]])[0]
    order = wedding.buy_and_ship(wedding.add_guest("bo"), cup, 2)
    returned = wedding.unpack(`{"sku":"CUP"}`)
    _ = wedding.take_back(order, `{"quantity":1}`)
    parcels = [returned, wedding.unpack(`{"sku":"CUP"}`)]
    expect wedding.remove_parcel(parcels[first]).status() == 204
    expect wedding.remove_parcel(parcels[1 - first]).text_at("code") == "already_returned"
  })
}

test "a parcel from before its product was listed only counts once it's recorded again" {
  with_server(() => {
    wedding = add_party().wedding
    thanks = "{wedding.path}/thank-you-list"
    parcel = wedding.unpack(`{"sku":"WOK"}`)
    expect parcel.int_at("parcel.unannounced") == 1 and parcel.json_at("matches") == "[]"
    _ = wedding.wish_for([[("WOK", 1)]])
    expect wedding.still_wanted() == [8, 1, 1, 1]

    expect wedding.remove_parcel(parcel).status() == 204
    expect wedding.couple.get(thanks).int_at("unannounced.size") == 0
    expect wedding.still_wanted() == [8, 1, 1, 1]
    _ = wedding.unpack(`{"sku":"WOK"}`)
    expect wedding.still_wanted() == [8, 1, 1, 0]
  })
}

test "a purchase whose parcel has come can still be canceled, until its shipment is recorded" {
  with_server(() => {
    Party { wedding, bo, pan, .. } = add_party()
    order = wedding.give(bo, "purchases", pan, 1).int_at("id")
    expect wedding.unpack(`{"sku":"PAN","tracking":"T1"}`).int_at("parcel.unannounced") == 1
    expect wedding.act(bo, order, "cancel").status() == 200

    listed = admin().get("/shop{wedding.path}/gifts")
    expect listed.int_at("gifts.size") == 1
    expect listed.text_at("gifts.0.gift.source") == "unannounced"
    expect wedding.ship(order, 1, "T1").text_at("code") == "nothing_to_ship"
    expect wedding.couple.get("{wedding.path}/parcels").int_at("items.0.unannounced") == 1
    expect wedding.still_wanted() == [8, 0, 0]
  })
}

test "a reservation that was cut back is reported at its new size, and the rest by itself" {
  with_server(() => {
    Party { wedding, bo, cup, .. } = add_party()
    id = wedding.give(bo, "reservations", cup, 4).int_at("id")
    _ = wedding.want(cup, 1, is_confirmed: true)
    expect wedding.act(bo, id, "outside-purchase").int_at("quantity") == 1
    four = `{"sku":"CUP","quantity":4}`
    parcel = wedding.unpack(four)
    expect parcel.int_at("parcel.unannounced") == 3 and wedding.thanked() == ["bo 1"]

    _ = wedding.remove_parcel(parcel)
    _ = wedding.give(bo, "outside-purchases", cup, 3)
    expect wedding.unpack(four).int_at("parcel.unannounced") == 0
    expect wedding.thanked() == ["bo 1", "bo 3"]
  })
}
