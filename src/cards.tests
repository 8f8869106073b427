import json
import server/scenarios { Reply, TestClient, move_clock }
import ./scene { SentCard, Wedding, add_wedding, admin, statuses_of, surprise, with_server }

with scenarios

// This is a day after the clock starts.
const tomorrow: Str = "2027-03-02T09:00:00Z"

test "a surprise is hidden until its giver reveals it, even after the wedding" {
  with_server(() => {
    wedding = add_wedding("ann")
    cup = wedding.wish_for([[("CUP", 2)]])[0]
    (bo, cy) = (wedding.add_guest("boris"), wedding.add_guest("cyril"))
    card_id = wedding.give(bo, "purchases", cup, card: surprise(note: "Psst")).int_at("card_id")
    _ = wedding.give(cy, "purchases", cup, card: SentCard { note: "Hooray" })
    move_clock(24h * 400)

    gifts = wedding.couple.get("{wedding.path}/gifts")
    expect gifts.json_at("gifts.0.givers") == `[{"is_surprise":true}]`
    expect gifts.text_at("gifts.1.givers.0.from.giver_name") == "cyril"
    expect gifts.text_at("gifts.1.givers.0.from.note") == "Hooray"
    expect cy.get("{wedding.path}/gifts").status() == 403

    expect wedding.reveal_card(wedding.couple, card_id).status() == 403
    expect wedding.reveal_card(cy, card_id).status() == 404
    expect wedding.reveal_card(bo, card_id).status() == 204
    expect wedding.couple.get("{wedding.path}/gifts").text_at("gifts.0.givers.0.from.note")
      == "Psst"
  })
}

test "a surprise is revealed at the time that its giver chose" {
  with_server(() => {
    wedding = add_wedding("ann")
    cup = wedding.wish_for([[("CUP", 2)]])[0]
    bo = wedding.add_guest("boris")
    expect wedding.give(bo, "purchases", cup, card: SentCard { reveal_at: tomorrow }).status()
      == 400
    _ = wedding.give(bo, "purchases", cup, card: surprise(reveal_at: tomorrow))
    move_clock(24h - 5m)
    expect not wedding.couple.get("{wedding.path}/gifts").contains("boris")
    move_clock(5m)
    expect wedding.couple.get("{wedding.path}/gifts").contains("boris")
  })
}

test "each share of a group gift has its own card" {
  with_server(() => {
    wedding = add_wedding("ann")
    piano = wedding.wish_for([[("PIANO", 1)]])[0]
    _ = wedding.chip_in(wedding.add_guest("boris"), piano, 600, surprise())
    hidden = `{"is_surprise":true,"cents":600}`
    expect wedding.couple.get("{wedding.path}/gifts").json_at("funds.0.givers.0") == hidden

    _ = wedding.chip_in(wedding.add_guest("cyril"), piano, 400)
    gifts = wedding.couple.get("{wedding.path}/gifts")
    expect gifts.int_at("funds.size") == 0 and gifts.json_at("gifts.0.givers.0") == hidden
    expect gifts.text_at("gifts.0.givers.1.from.giver_name") == "cyril"
  })
}

// Returns the note of each card whose giver the couple is shown.
fn notes_shown(wedding: Wedding) -> List<Text> {
  var notes = List<Text>()
  received = json.parse(wedding.couple.get("{wedding.path}/gifts").body)
  for kind in ["gifts", "funds"] {
    for entry in received.at(kind).items() {
      for share in entry.at("givers").items() {
        if share.at("from").at("giver_name").opt_text() is not none {
          notes.push(share.at("from").at("note").text())
        }
      }
    }
  }

  notes
}

test "a surprise stays hidden when its reservation is bought, and whatever then becomes of it" {
  way = each("purchase", "outside-purchase")
  with_server(() => {
    wedding = add_wedding("ann")
    cup = wedding.wish_for([[("CUP", 9)]])[0]
    bo = wedding.add_guest("boris")
    id = wedding.give(bo, "reservations", cup, 3, surprise(note: "Psst")).int_at("id")
    expect wedding.act(bo, id, way).status() == 200
    expect notes_shown(wedding).is_empty()

    is_from_shop = way == "purchase"
    if is_from_shop { expect wedding.ship(id, 3, "T1").status() == 200 }
    expect wedding.unpack(`{"sku":"CUP","sender":"boris"}`).int_at("matches.0.gift_id") == id
    one = `{"quantity":1}`
    replies = if is_from_shop {
      [wedding.take_back(id, one), wedding.write_off(id, one)]
    } else {
      [wedding.take_back_outside(id, one), wedding.write_off_outside(id, one)]
    }

    expect statuses_of(replies) == [200, 200]

    // Nor does it end when its giver gives something else openly.
    _ = wedding.give(bo, "purchases", cup, card: SentCard { note: "Hooray" })
    expect notes_shown(wedding) == ["Hooray"]
  })
}

test "revealing a card leaves its giver's other surprises as they were" {
  with_server(() => {
    wedding = add_wedding("ann")
    cup = wedding.wish_for([[("CUP", 9)]])[0]
    bo = wedding.add_guest("boris")
    card_ids = [
      surprise(note: "Before"),
      surprise(note: "Chosen", reveal_at: "9999-12-31T23:59:59Z"),
      surprise(note: "Timed", reveal_at: tomorrow),
      surprise(note: "After"),
    ].map(card => wedding.give(bo, "purchases", cup, card: card).int_at("card_id"))
    expect notes_shown(wedding).is_empty()

    expect wedding.reveal_card(bo, card_ids[1]).status() == 204
    expect notes_shown(wedding) == ["Chosen"]
    move_clock(24h)
    expect notes_shown(wedding) == ["Chosen", "Timed"]
  })
}

test "a card's time is kept for every way of giving, and the shop is told when it has come" {
  way = each("reservations", "purchases", "outside-purchases", "contributions")
  with_server(() => {
    wedding = add_wedding("ann")
    ids = wedding.wish_for([[("CUP", 2), ("PIANO", 1)]])
    (bo, card) = (wedding.add_guest("boris"), surprise(note: "Psst", reveal_at: tomorrow))
    (given, place) = if way == "contributions" {
      (wedding.chip_in(bo, ids[1], 1, card), "funds")
    } else {
      (wedding.give(bo, way, ids[0], 1, card), "gifts")
    }

    if way == "reservations" { _ = wedding.act(bo, given.int_at("id"), "purchase") }
    expect notes_shown(wedding).is_empty()

    move_clock(24h)
    expect notes_shown(wedding) == ["Psst"]
    expect admin().get("/shop{wedding.path}/gifts").json_at("{place}.0.givers.0.is_surprise")
      == "false"
  })
}
