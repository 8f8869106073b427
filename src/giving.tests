import tasks
import server/scenarios { move_clock }
import ./scene { add_product, add_wedding, admin, join_with, race, statuses_of, with_server }

with scenarios

test "guests reserve no more than is wanted, and a canceled reservation is wanted again" {
  with_server(() => {
    wedding = add_wedding("ann")
    plate = wedding.wish_for([[("PLATE", 4)]])[0]
    (bo, cy) = (wedding.add_guest("bo"), wedding.add_guest("cy"))
    id = wedding.give(bo, "reservations", plate, 3).int_at("id")
    expect wedding.give(cy, "reservations", plate, 2).text_at("code") == "not_wanted"
    expect wedding.give(wedding.couple, "reservations", plate, 1).status() == 403
    expect wedding.still_wanted() == [1]

    expect wedding.act(cy, id, "cancel").status() == 404
    expect wedding.act(bo, id, "cancel").text_at("status") == "canceled"
    expect wedding.act(bo, id, "cancel").status() == 409
    expect wedding.still_wanted() == [4]
    expect cy.get("{wedding.path}/my-gifts").int_at("gifts.size") == 0
  })
}

test "a reservation lapses after 72 hours" {
  with_server(() => {
    wedding = add_wedding("ann")
    vase = wedding.wish_for([[("VASE", 1)]])[0]
    (bo, cy) = (wedding.add_guest("bo"), wedding.add_guest("cy"))
    id = wedding.give(bo, "reservations", vase, 1).int_at("id")
    move_clock(72h - 1m)
    expect wedding.give(cy, "reservations", vase, 1).status() == 409

    move_clock(1m)
    expect wedding.still_wanted() == [1]
    expect bo.get("{wedding.path}/my-gifts").text_at("gifts.0.status") == "lapsed"
    expect wedding.act(bo, id, "purchase").text_at("code") == "not_reserved"
    expect wedding.give(cy, "reservations", vase, 1).status() == 201
  })
}

test "when four guests reach for two pieces at once, two get them" {
  with_server(() => {
    wedding = add_wedding("ann")
    cup = wedding.wish_for([[("CUP", 2)]])[0]
    guests = ["bo", "cy", "di", "ed"].map(name => wedding.add_guest(name))
    statuses = statuses_of(race(4, i => wedding.give(guests[i], "reservations", cup, 1)))
    expect statuses.sorted() == [201, 201, 409, 409]
  })
}

test "a reservation that's bought doesn't lapse" {
  with_server(() => {
    wedding = add_wedding("ann")
    cup = wedding.wish_for([[("CUP", 3)]])[0]
    bo = wedding.add_guest("bo")
    id = wedding.give(bo, "reservations", cup, 2).int_at("id")
    expect wedding.give(bo, "purchases", cup, 2).text_at("code") == "not_wanted"
    expect wedding.act(bo, id, "purchase").text_at("status") == "bought"
    move_clock(100h)
    expect wedding.still_wanted() == [1]
  })
}

test "reserving one alternative puts the others on hold, and buying it closes them" {
  with_server(() => {
    wedding = add_wedding("ann")
    ids = wedding.wish_for([[("POT", 1), ("LID", 1)], [("WOK", 1)]])
    (bo, cy) = (wedding.add_guest("bo"), wedding.add_guest("cy"))
    id = wedding.give(bo, "reservations", ids[0], 1).int_at("id")
    expect wedding.give(cy, "purchases", ids[2], 1).text_at("code") == "alternative_on_hold"
    _ = wedding.act(bo, id, "purchase")
    expect wedding.give(cy, "reservations", ids[2], 1).text_at("code") == "alternative_closed"
    expect wedding.still_wanted() == [0, 1, 0]

    _ = wedding.act(bo, id, "cancel")
    expect wedding.still_wanted() == [1, 1, 1]
  })
}

test "when two guests buy different alternatives at once, one succeeds" {
  with_server(() => {
    wedding = add_wedding("ann")
    ids = wedding.wish_for([[("POT", 1)], [("WOK", 1)]])
    guests = [wedding.add_guest("bo"), wedding.add_guest("cy")]
    statuses = statuses_of(race(2, i => wedding.give(guests[i], "purchases", ids[i], 1)))
    expect statuses.sorted() == [201, 409]
  })
}

test "a retry doesn't buy twice, even if a reply is lost" {
  with_server(() => {
    wedding = add_wedding("ann")
    cup = wedding.wish_for([[("CUP", 3)]])[0]
    bo = wedding.add_guest("bo").with_header("idempotency-key", "k")
    _ = simulate(only: [:lost_reply], () => wedding.give(bo, "purchases", cup, 1))
    expect wedding.give(bo, "purchases", cup, 1).status() == 201
    expect wedding.still_wanted() == [2]
  })
}

test "an outside purchase cuts back the newest reservations that it makes needless" {
  with_server(() => {
    wedding = add_wedding("ann")
    cup = wedding.wish_for([[("CUP", 6)]])[0]
    (bo, cy) = (wedding.add_guest("bo"), wedding.add_guest("cy"))
    for quantity in [1, 3, 1] { _ = wedding.give(bo, "reservations", cup, quantity) }
    expect wedding.confirm_outside(cy, cup, 4).text_at("source") == "outside"

    own = bo.get("{wedding.path}/my-gifts")
    expect own.text_at("gifts.0.status") == "reserved" and own.int_at("gifts.0.quantity") == 1
    expect own.text_at("gifts.1.status") == "reserved" and own.int_at("gifts.1.quantity") == 1
    expect own.text_at("gifts.2.status") == "released"

    // More than is wanted is still recorded, since it has been bought.
    expect wedding.confirm_outside(cy, cup, 9).status() == 201
    expect wedding.still_wanted() == [0]
  })
}

test "an outside purchase closes the other alternatives, and releases their reservations" {
  with_server(() => {
    wedding = add_wedding("ann")
    ids = wedding.wish_for([[("POT", 1)], [("WOK", 2)]])
    (bo, cy) = (wedding.add_guest("bo"), wedding.add_guest("cy"))
    id = wedding.give(bo, "reservations", ids[0], 1).int_at("id")
    _ = wedding.confirm_outside(cy, ids[1], 1)
    expect wedding.act(bo, id, "purchase").text_at("code") == "not_reserved"
    expect wedding.give(bo, "purchases", ids[0], 1).text_at("code") == "alternative_closed"
    expect wedding.still_wanted() == [0, 1]
  })
}

test "a guest can buy what they reserved elsewhere" {
  with_server(() => {
    wedding = add_wedding("ann")
    cup = wedding.wish_for([[("CUP", 3)]])[0]
    bo = wedding.add_guest("bo")
    id = wedding.give(bo, "reservations", cup, 2).int_at("id")
    bought = wedding.act(bo, id, "outside-purchase")
    expect bought.text_at("source") == "outside" and bought.text_at("status") == "bought"
    expect wedding.still_wanted() == [1]
  })
}

test "a group gift is ordered by the contribution that completes its price" {
  with_server(() => {
    wedding = add_wedding("ann")
    ids = wedding.wish_for([[("PIANO", 1), ("STOOL", 1)]])
    (piano, bo, cy) = (ids[0], wedding.add_guest("bo"), wedding.add_guest("cy"))
    expect wedding.give(bo, "purchases", piano, 1).text_at("code") == "group_gift"
    expect wedding.chip_in(bo, ids[1], 100).text_at("code") == "not_a_group_gift"

    first = wedding.chip_in(bo, piano, 600).int_at("id")
    second = wedding.chip_in(bo, piano, 399).int_at("id")
    expect wedding.chip_in(cy, piano, 2).text_at("code") == "more_than_needed"
    expect wedding.still_wanted() == [1, 1]
    expect wedding.withdraw(cy, second).status() == 404
    expect wedding.withdraw(bo, second).text_at("status") == "withdrawn"

    expect wedding.chip_in(cy, piano, 400).text_at("status") == "spent"
    expect wedding.still_wanted() == [0, 1]
    expect wedding.withdraw(bo, first).text_at("code") == "not_pledged"
    expect wedding.chip_in(cy, piano, 1).text_at("code") == "not_wanted"
  })
}

test "nobody can cancel a group gift's order, even the guest who paid for all of it" {
  with_server(() => {
    wedding = add_wedding("ann")
    piano = wedding.wish_for([[("PIANO", 1)]])[0]
    bo = wedding.add_guest("bo")
    order = wedding.chip_in(bo, piano, 1000).int_at("order_id")
    expect wedding.act(bo, order, "cancel").status() == 404
    expect wedding.still_wanted() == [0]
  })
}

test "guests who chip in at once never overshoot the price" {
  with_server(() => {
    wedding = add_wedding("ann")
    piano = wedding.wish_for([[("PIANO", 1)]])[0]
    guests = ["bo", "cy", "di"].map(name => wedding.add_guest(name))
    statuses = statuses_of(race(3, i => wedding.chip_in(guests[i], piano, 500)))
    expect statuses.sorted() == [201, 201, 409] and wedding.still_wanted() == [0]
  })
}

test "pledges hold the other alternatives, until an outside purchase releases them" {
  bought_elsewhere = each(0, 1)
  with_server(() => {
    wedding = add_wedding("ann")
    ids = wedding.wish_for([[("PIANO", 1)], [("GUITAR", 1)]])
    (bo, cy) = (wedding.add_guest("bo"), wedding.add_guest("cy"))
    _ = wedding.chip_in(bo, ids[0], 600)
    expect wedding.give(cy, "purchases", ids[1], 1).text_at("code") == "alternative_on_hold"
    _ = wedding.confirm_outside(cy, ids[bought_elsewhere], 1)
    expect bo.get("{wedding.path}/my-gifts").text_at("contributions.0.status") == "released"
    expect wedding.still_wanted() == [0, 0]
  })
}

test "a slip doesn't end a group gift's pledges, unless it's confirmed" {
  with_server(() => {
    wedding = add_wedding("ann")
    add_product("SOFA")
    wish = `{"title":"Sofa","alternatives":[{"items":[{"sku":"SOFA","is_group_gift":true}]}]}`
    sofa = wedding.couple.post("{wedding.path}/wishes", wish).int_at("alternatives.0.items.0.id")
    (bo, cy) = (wedding.add_guest("boris"), wedding.add_guest("cyril"))
    _ = wedding.chip_in(bo, sofa, 110_000)

    refusals = [
      wedding.give(cy, "outside-purchases", sofa, 1),
      wedding.unpack(`{"sku":"SOFA"}`),
      wedding.unpack_at_shop(`{"sku":"SOFA","confirm":false}`),
    ]
    my_gifts = "{wedding.path}/my-gifts"
    expect bo.get(my_gifts).text_at("contributions.0.status") == "pledged"
    for refusal in refusals {
      expect refusal.status() == 409 and refusal.text_at("code") == "would_release"
      expect not refusal.contains("boris")
    }

    expect cy.get(my_gifts).int_at("cards.size") == 0
    expect wedding.couple.get("{wedding.path}/gifts").int_at("gifts.size") == 0
    expect wedding.couple.get("{wedding.path}/parcels").int_at("items.size") == 0

    gift = wedding.confirm_outside(cy, sofa, 1).int_at("id")
    expect bo.get(my_gifts).text_at("contributions.0.status") == "released"
    expect wedding.act(cy, gift, "cancel").status() == 200
    expect bo.get(my_gifts).text_at("contributions.0.status") == "released"
  })
}

test "even the caller's own reservation isn't cut back unless they confirm, or it has lapsed" {
  with_server(() => {
    wedding = add_wedding("ann")
    cup = wedding.wish_for([[("CUP", 4)]])[0]
    bo = wedding.add_guest("bo")
    _ = wedding.give(bo, "reservations", cup, 2)
    expect wedding.give(bo, "outside-purchases", cup, 1).status() == 201
    slip = wedding.give(bo, "outside-purchases", cup, 2)
    expect bo.get("{wedding.path}/my-gifts").int_at("gifts.0.quantity") == 2
    expect slip.text_at("code") == "would_release"

    // Nothing has to give way to this one.
    expect wedding.confirm_outside(bo, cup, 1).status() == 201
    expect bo.get("{wedding.path}/my-gifts").int_at("gifts.0.quantity") == 2
    move_clock(72h)
    expect wedding.give(bo, "outside-purchases", cup, 2).status() == 201
  })
}

test "when a reservation and an unconfirmed report race for the last piece, neither is lost" {
  with_server(() => {
    wedding = add_wedding("ann")
    cup = wedding.wish_for([[("CUP", 1)]])[0]
    (bo, cy) = (wedding.add_guest("bo"), wedding.add_guest("cy"))
    statuses = statuses_of(race(2, i => {
      (guest, way) = if i == 0 { (bo, "reservations") } else { (cy, "outside-purchases") }
      wedding.give(guest, way, cup, 1)
    }))

    expect statuses.sorted() == [201, 409]
    expect not bo.get("{wedding.path}/my-gifts").contains("released")
  })
}

test "whatever fails during the last contribution, the group gift is ordered once" {
  with_server(() => {
    wedding = add_wedding("ann")
    piano = wedding.wish_for([[("PIANO", 2)]])[0]
    _ = wedding.chip_in(wedding.add_guest("bo"), piano, 600)
    cy = wedding.add_guest("cy").with_header("idempotency-key", "k")
    _ = simulate(() => wedding.chip_in(cy, piano, 400))
    expect wedding.chip_in(cy, piano, 400).text_at("status") == "spent"
    gifts = wedding.couple.get("{wedding.path}/gifts")
    expect gifts.int_at("gifts.size") == 1 and gifts.int_at("funds.size") == 0
  })
}

test "a guest makes at most 200 gifts and contributions, counting those that ended" {
  with_server(() => {
    wedding = add_wedding("ann")
    ids = wedding.wish_for([[("CUP", 1000), ("PIANO", 1)]])
    (cup, piano, bo) = (ids[0], ids[1], wedding.add_guest("bo"))
    _ = wedding.act(bo, wedding.give(bo, "purchases", cup, 1).int_at("id"), "cancel")
    for _ in 0..99 {
      expect wedding.give(bo, "reservations", cup, 1).status() == 201
      expect wedding.chip_in(bo, piano, 1).status() == 201
    }

    // The reservations lapse, and a request that's refused doesn't count. That leaves room for one.
    move_clock(72h)
    expect wedding.give(bo, "purchases", piano, 1).text_at("code") == "group_gift"
    statuses = tasks.map_index(3, _ => wedding.give(bo, "reservations", cup, 1).status())
    expect statuses.sorted() == [201, 409, 409]

    for way in ["reservations", "purchases", "outside-purchases"] {
      expect wedding.give(bo, way, cup, 1).text_at("code") == "too_many_gifts"
    }

    expect wedding.chip_in(bo, piano, 1).text_at("code") == "too_many_gifts"

    // The limit is for one guest in one registry.
    expect wedding.give(wedding.add_guest("cy"), "purchases", cup, 1).status() == 201
    other = add_wedding("di")
    _ = join_with(bo, other.guest_code)
    expect other.give(bo, "purchases", other.wish_for([[("CUP", 1)]])[0], 1).status() == 201
  })
}

test "a new outside purchase releases the newest reservation, and one through its own releases none" {
  is_new = each(true, false)
  with_server(() => {
    wedding = add_wedding("ann")
    cup = wedding.wish_for([[("CUP", 4)]])[0]
    guests = [wedding.add_guest("bo"), wedding.add_guest("cy")]
    held = guests.map(guest => wedding.give(guest, "reservations", cup, 2).int_at("id"))
    _ = if is_new {
      wedding.confirm_outside(guests[0], cup, 2)
    } else {
      wedding.act(guests[0], held[0], "outside-purchase")
    }

    statuses = guests.map(guest => guest.get("{wedding.path}/my-gifts").text_at("gifts.0.status"))
    expect statuses.join(" ") == if is_new { "reserved released" } else { "bought reserved" }
  })
}
