import json
import server/scenarios { Reply, TestClient, move_clock }
import server/two_worlds
import ./scene {
  SentCard, Wedding, add_wedding, admin, statuses_of, surprise, surprise_from, with_server,
}

with scenarios

// This is a day after the clock starts.
const tomorrow: Str = "2027-03-02T09:00:00Z"

test "a surprise is hidden until its giver reveals it, even after the wedding" {
  with_server(() => {
    wedding = add_wedding("ann")
    cup = wedding.wish_for([[("CUP", 2)]])[0]
    (bo, cy) = (wedding.add_guest("boris"), wedding.add_guest("cyril"))
    card_id = wedding.give(bo, "purchases", cup, card: surprise(note: "Psst")).int_at("card_id")
    _ = wedding.give(cy, "purchases", cup, card: SentCard { note: "Hooray" })
    move_clock(24h * 400)

    gifts = wedding.couple.get("{wedding.path}/gifts")
    expect gifts.json_at("gifts.0.givers") == `[{"is_surprise":true}]`
    expect gifts.text_at("gifts.1.givers.0.from.giver_name") == "cyril"
    expect gifts.text_at("gifts.1.givers.0.from.note") == "Hooray"
    expect cy.get("{wedding.path}/gifts").status() == 403

    expect wedding.reveal_card(wedding.couple, card_id).status() == 403
    expect wedding.reveal_card(cy, card_id).status() == 404
    expect wedding.reveal_card(bo, card_id).status() == 204
    expect wedding.couple.get("{wedding.path}/gifts").text_at("gifts.0.givers.0.from.note")
      == "Psst"
  })
}

test "a surprise is revealed at the time that its giver chose" {
  with_server(() => {
    wedding = add_wedding("ann")
    cup = wedding.wish_for([[("CUP", 2)]])[0]
    bo = wedding.add_guest("boris")
    expect wedding.give(bo, "purchases", cup, card: SentCard { reveal_at: tomorrow }).status()
      == 400
    _ = wedding.give(bo, "purchases", cup, card: surprise(reveal_at: tomorrow))
    move_clock(24h - 5m)
    expect not wedding.couple.get("{wedding.path}/gifts").contains("boris")
    move_clock(5m)
    expect wedding.couple.get("{wedding.path}/gifts").contains("boris")
  })
}

test "each share of a group gift has its own card" {
  with_server(() => {
    wedding = add_wedding("ann")
    piano = wedding.wish_for([[("PIANO", 1)]])[0]
    _ = wedding.chip_in(wedding.add_guest("boris"), piano, 600, surprise())
    hidden = `{"is_surprise":true,"cents":600}`
    expect wedding.couple.get("{wedding.path}/gifts").json_at("funds.0.givers.0") == hidden

    _ = wedding.chip_in(wedding.add_guest("cyril"), piano, 400)
    gifts = wedding.couple.get("{wedding.path}/gifts")
    expect gifts.int_at("funds.size") == 0 and gifts.json_at("gifts.0.givers.0") == hidden
    expect gifts.text_at("gifts.0.givers.1.from.giver_name") == "cyril"
  })
}

// Returns the note of each card whose giver the couple is shown.
fn notes_shown(wedding: Wedding) -> List<Text> {
  var notes = List<Text>()
  received = json.parse(wedding.couple.get("{wedding.path}/gifts").body)
  for kind in ["gifts", "funds"] {
    for entry in received.at(kind).items() {
      for share in entry.at("givers").items() {
        if share.at("from").at("giver_name").opt_text() is not none {
          notes.push(share.at("from").at("note").text())
        }
      }
    }
  }

  notes
}

test "a surprise stays hidden when its reservation is bought, and whatever then becomes of it" {
  way = each("purchase", "outside-purchase")
  with_server(() => {
    wedding = add_wedding("ann")
    cup = wedding.wish_for([[("CUP", 9)]])[0]
    bo = wedding.add_guest("boris")
    id = wedding.give(bo, "reservations", cup, 3, surprise(note: "Psst")).int_at("id")
    expect wedding.act(bo, id, way).status() == 200
    expect notes_shown(wedding).is_empty()

    is_from_shop = way == "purchase"
    if is_from_shop { expect wedding.ship(id, 3, "T1").status() == 200 }
    expect wedding.unpack(`{"sku":"CUP","sender":"boris"}`).int_at("matches.0.gift_id") == id
    one = `{"quantity":1}`
    replies = if is_from_shop {
      [wedding.take_back(id, one), wedding.write_off(id, one)]
    } else {
      [wedding.take_back_outside(id, one), wedding.write_off_outside(id, one)]
    }

    expect statuses_of(replies) == [200, 200]

    // Nor does it end when its giver gives something else openly.
    _ = wedding.give(bo, "purchases", cup, card: SentCard { note: "Hooray" })
    expect notes_shown(wedding) == ["Hooray"]
  })
}

test "revealing a card leaves its giver's other surprises as they were" {
  with_server(() => {
    wedding = add_wedding("ann")
    cup = wedding.wish_for([[("CUP", 9)]])[0]
    bo = wedding.add_guest("boris")
    card_ids = [
      surprise(note: "Before"),
      surprise(note: "Chosen", reveal_at: "9999-12-31T23:59:59Z"),
      surprise(note: "Timed", reveal_at: tomorrow),
      surprise(note: "After"),
    ].map(card => wedding.give(bo, "purchases", cup, card: card).int_at("card_id"))
    expect notes_shown(wedding).is_empty()

    expect wedding.reveal_card(bo, card_ids[1]).status() == 204
    expect notes_shown(wedding) == ["Chosen"]
    move_clock(24h)
    expect notes_shown(wedding) == ["Chosen", "Timed"]
  })
}

test "a card's time is kept for every way of giving, and the shop is told when it has come" {
  way = each("reservations", "purchases", "outside-purchases", "contributions")
  with_server(() => {
    wedding = add_wedding("ann")
    ids = wedding.wish_for([[("CUP", 2), ("PIANO", 1)]])
    (bo, card) = (wedding.add_guest("boris"), surprise(note: "Psst", reveal_at: tomorrow))
    (given, place) = if way == "contributions" {
      (wedding.chip_in(bo, ids[1], 1, card), "funds")
    } else {
      (wedding.give(bo, way, ids[0], 1, card), "gifts")
    }

    if way == "reservations" { _ = wedding.act(bo, given.int_at("id"), "purchase") }
    expect notes_shown(wedding).is_empty()

    move_clock(24h)
    expect notes_shown(wedding) == ["Psst"]
    expect admin().get("/shop{wedding.path}/gifts").json_at("{place}.0.givers.0.is_surprise")
      == "false"
  })
}

// ## Every route's replies

// Gives a surprise in each way, and reserves a cup openly. Returns the reply to the contribution
// that completes a group gift.
fn spring_surprises(wedding: Wedding, guest: TestClient, cup: Int, piano: Int) -> Reply {
  card = surprise_from(guest)
  order = wedding.give(guest, "purchases", cup, card: card)
  _ = wedding.give(guest, "outside-purchases", cup, card: card)

  // Its parcel comes early, and is matched afresh.
  _ = wedding.unpack_at_shop(`{"sku":"CUP","tracking":"T1"}`)
  expect wedding.ship(order.int_at("id"), 1, "T1").int_at("arrived") == 1
  for way in ["purchase", "outside-purchase"] {
    reservation = wedding.give(guest, "reservations", cup, card: card).int_at("id")
    expect wedding.act(guest, reservation, way).status() == 200
  }

  expect wedding.give(guest, "reservations", cup, 1).status() == 201
  share = wedding.chip_in(guest, piano, 1000, card)
  _ = wedding.chip_in(guest, piano, 400, card)
  share
}

test "the couple can't tell which of two guests gave the surprises, or has reserved" {
  set_time_limit(10m)
  two_worlds.run(with_server, worlds => {
    wedding = add_wedding("ann")
    (bo, cy) = (wedding.add_guest("boris"), wedding.add_guest("cyril"))
    ids = wedding.wish_for([[("CUP", 7), ("PIANO", 2)]])
    _ = wedding.give(bo, "outside-purchases", ids[0], 1)
    for_later = wedding.give(bo, "purchases", ids[0], card: surprise_from(bo)).int_at("card_id")
    share = worlds.secretly_either(
      owner: bo,
      outsiders: [wedding.couple],
      () => spring_surprises(wedding, bo, ids[0], ids[1]),
      () => spring_surprises(wedding, cy, ids[0], ids[1]),
    )

    // This surprise is Boris's in both worlds.
    expect wedding.reveal_card(bo, for_later).status() == 204
    _ = wedding.ship(share.int_at("order_id"), 1, "T1")
    _ = wedding.write_off(share.int_at("order_id"), `{"quantity":1,"settle":"credit"}`)
    _ = wedding.unpack(`{"sku":"CUP","quantity":2,"sender":"boris"}`)
    expect wedding.unpack(`{"sku":"CUP","quantity":3}`).text_at("code") == "would_release"
    expect wedding.want(ids[0], 6).text_at("code") == "would_release"
    _ = wedding.unpack(`{"sku":"PIANO","tracking":"T1"}`)
    _ = wedding.withdraw(wedding.couple, share.int_at("id"))
    wish_id = wedding.couple.get("{wedding.path}/wishes").int_at("items.0.id")
    _ = wedding.couple.delete("{wedding.path}/wishes/{wish_id}")
    wedding.move_to_past()
    expect wedding.couple.get("{wedding.path}/thank-you-list").int_at("surprises.size") == 3

    // One secret pledge becomes credit, and the couple spends another.
    expect wedding.close_fund(ids[1]).status() == 200
    _ = worlds.secretly_either(
      owner: bo,
      outsiders: [wedding.couple],
      () => wedding.chip_in(bo, ids[1], 300, surprise()),
      () => wedding.chip_in(cy, ids[1], 300, surprise()),
    )

    order = wedding.order(ids[1], 1).int_at("id")
    expect wedding.cancel_order(order).text_at("code") == "too_late"
    _ = wedding.write_off(order, `{"quantity":1,"settle":"replace"}`)
    expect wedding.couple.get("{wedding.path}/thank-you-list").int_at("surprises.size") == 5

    // Only Boris has given anything openly.
    for (guest, status) in [(cy, 404), (bo, 204)] {
      expect wedding.forget_notes(guest).status() == status
      expect wedding.tick_off(guest).status() == status
    }
  })
}
