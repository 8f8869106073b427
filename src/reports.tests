import server/scenarios { Reply, move_clock }
import ./scene { add_wedding, admin, shares_at, surprise, with_server }

with scenarios

fn pass_the_wedding() { move_clock(24h * 93) }

test "the thank-you list has what arrived, by giver" {
  with_server(() => {
    wedding = add_wedding("ann")
    ids = wedding.wish_for([[("CUP", 9), ("PIANO", 1), ("VASE", 1)]])
    (zed, bo, other_bo) =
      (wedding.add_guest("Zed"), wedding.add_guest("bo"), wedding.add_guest("bo"))
    cups = wedding.give(zed, "purchases", ids[0], 3).int_at("id")
    _ = wedding.give(other_bo, "outside-purchases", ids[0], 1)
    _ = wedding.give(bo, "outside-purchases", ids[2], 1)  // This never arrives.
    _ = wedding.chip_in(zed, ids[1], 700)
    _ = wedding.ship(wedding.chip_in(bo, ids[1], 300).int_at("order_id"), 1, "T1")
    _ = wedding.ship(cups, 2, "T1")
    _ = wedding.unpack(`{"sku":"CUP","quantity":3}`)
    _ = wedding.unpack(`{"sku":"PIANO"}`)
    _ = wedding.unpack(`{"sku":"GNOME","sender":"Aunt Em"}`)
    _ = wedding.take_back(cups, `{"quantity":2}`)

    path = "{wedding.path}/thank-you-list"
    expect wedding.couple.get(path).text_at("code") == "before_the_wedding"
    pass_the_wedding()
    thanks = wedding.couple.get(path)
    expect [0, 1, 2].map(i => thanks.text_at("givers.{i}.giver_name")) == ["bo", "bo", "Zed"]
    expect [0, 1, 2].map(i => thanks.int_at("givers.{i}.gifts.size")) == [1, 1, 2]
    expect thanks.int_at("givers.1.gifts.0.cents") == 300
    expect thanks.json_at("givers.2.gifts.0")
      == "\{\"gift_id\":{cups},\"name\":\"cup\",\"quantity\":2,\"thanked\":false}"
    expect thanks.int_at("givers.2.gifts.1.cents") == 700
    expect thanks.text_at("unannounced.0.sender") == "Aunt Em"
    expect bo.get(path).status() == 403
  })
}

test "a surprise joins its giver's thanks only once it's revealed" {
  with_server(() => {
    wedding = add_wedding("ann")
    cup = wedding.wish_for([[("CUP", 2)]])[0]
    bo = wedding.add_guest("boris")
    card_id =
      wedding.give(bo, "outside-purchases", cup, card: surprise(note: "Psst")).int_at("card_id")
    _ = wedding.unpack(`{"sku":"CUP"}`)
    pass_the_wedding()

    hidden = wedding.couple.get("{wedding.path}/thank-you-list")
    expect hidden.text_at("surprises.0.name") == "cup"
    expect not hidden.contains("boris") and not hidden.contains("Psst")
    _ = wedding.reveal_card(bo, card_id)
    shown = wedding.couple.get("{wedding.path}/thank-you-list")
    expect shown.int_at("surprises.size") == 0 and shown.text_at("givers.0.gifts.0.note") == "Psst"
  })
}

test "what never arrived is the purchases that are short, and the funds that fell short" {
  with_server(() => {
    wedding = add_wedding("ann")
    ids = wedding.wish_for([[("CUP", 9), ("PIANO", 1)]])
    bo = wedding.add_guest("bo")
    _ = wedding.give(bo, "outside-purchases", ids[0], 1)
    short = wedding.give(bo, "outside-purchases", ids[0], 2).int_at("id")
    unshipped = wedding.give(bo, "purchases", ids[0], 1).int_at("id")
    _ = wedding.act(bo, wedding.give(bo, "purchases", ids[0], 1).int_at("id"), "cancel")
    _ = wedding.give(bo, "reservations", ids[0], 1)
    _ = wedding.chip_in(bo, ids[1], 250)
    _ = wedding.unpack(`{"sku":"CUP","quantity":2}`)

    path = "{wedding.path}/never-arrived"
    expect wedding.couple.get(path).text_at("code") == "before_the_wedding"
    pass_the_wedding()
    missing = wedding.couple.get(path)
    expect missing.int_at("gifts.size") == 2
    expect [0, 1].map(i => missing.int_at("gifts.{i}.gift.id")) == [short, unshipped]
    expect missing.text_at("gifts.0.givers.0.from.giver_name") == "bo"
    expect missing.int_at("funds.0.pledged_cents") == 250
  })
}

test "the shop sees whom to charge, and that it's a surprise" {
  with_server(() => {
    wedding = add_wedding("ann")
    cup = wedding.wish_for([[("CUP", 2)]])[0]
    _ = wedding.give(wedding.add_guest("boris"), "purchases", cup, card: surprise())
    gifts = admin().get("/shop{wedding.path}/gifts")
    expect gifts.text_at("gifts.0.givers.0.from.giver_name") == "boris"
    expect gifts.json_at("gifts.0.givers.0.is_surprise") == "true"
    expect wedding.couple.get("/shop{wedding.path}/gifts").status() == 403
    expect admin().get("/shop/registries/nowhere/gifts").status() == 404
  })
}

test "what never arrived has the pieces that were written off, and not those that were returned" {
  with_server(() => {
    wedding = add_wedding("ann")
    cup = wedding.wish_for([[("CUP", 9)]])[0]
    bo = wedding.add_guest("bo")
    (half_lost, returned) = (
      wedding.give(bo, "outside-purchases", cup, 2).int_at("id"),
      wedding.give(bo, "outside-purchases", cup, 1).int_at("id"),
    )
    never_shipped = wedding.give(bo, "purchases", cup, 1).int_at("id")
    one = `{"quantity":1}`
    _ = wedding.unpack(`{"sku":"CUP"}`)
    expect wedding.write_off_outside(half_lost, one).status() == 200
    expect wedding.take_back_outside(returned, one).status() == 200
    expect wedding.write_off(never_shipped, one).status() == 200

    pass_the_wedding()
    missing = wedding.couple.get("{wedding.path}/never-arrived")
    expect missing.int_at("gifts.size") == 2
    expect [0, 1].map(i => missing.int_at("gifts.{i}.gift.id")) == [half_lost, never_shipped]
  })
}

test "nobody is charged or thanked for a pledge that was withdrawn or released" {
  with_server(() => {
    wedding = add_wedding("ann")
    piano = wedding.wish_for([[("PIANO", 1)]])[0]
    (bo, cy, di) = (wedding.add_guest("bo"), wedding.add_guest("cy"), wedding.add_guest("di"))
    readers = [(wedding.couple, "{wedding.path}/gifts"), (admin(), "/shop{wedding.path}/gifts")]

    // Bo's pledge is released, and Cy withdraws hers.
    _ = wedding.chip_in(bo, piano, 100)
    for wanted in [0, 2] { _ = wedding.want(piano, wanted, is_confirmed: true) }

    withdrawn = wedding.chip_in(cy, piano, 200).int_at("id")
    _ = wedding.withdraw(cy, withdrawn)
    for (reader, path) in readers { expect reader.get(path).int_at("funds.size") == 0 }

    _ = wedding.chip_in(di, piano, 300)
    for (reader, path) in readers { expect shares_at(reader.get(path), "funds.0") == ["di 300"] }

    // The first piano is ordered, and a fund begins for the second.
    _ = wedding.chip_in(cy, piano, 700)
    _ = wedding.chip_in(bo, piano, 50)
    for (reader, path) in readers {
      received = reader.get(path)
      expect shares_at(received, "gifts.0") == ["di 300", "cy 700"]
      expect shares_at(received, "funds.0") == ["bo 50"]
    }
  })
}

test "the shop charges the price of one piece as it was listed, whatever the catalog now says" {
  with_server(() => {
    wedding = add_wedding("ann")
    ids = wedding.wish_for([[("CUP", 9), ("PIANO", 1)]])
    for sku in ["CUP", "PIANO"] {
      _ = admin().put("/shop/products/{sku}", `{"name":"Dearer","price_cents":9999}`)
    }

    bo = wedding.add_guest("bo")
    _ = wedding.give(bo, "purchases", ids[0], 3)
    _ = wedding.give(bo, "outside-purchases", ids[0], 1)
    _ = wedding.chip_in(bo, ids[1], 250)
    owed = admin().get("/shop{wedding.path}/gifts")
    expect ["quantity", "price_cents"].map(field => owed.int_at("gifts.0.gift.{field}")) == [3, 900]
    expect [0, 1].map(i => owed.text_at("gifts.{i}.gift.source")) == ["registry", "outside"]
    expect ["pledged_cents", "price_cents"].map(field => owed.int_at("funds.0.{field}"))
      == [250, 1000]
  })
}

test "the reports open at the time of the wedding" {
  with_server(() => {
    wedding = add_wedding("ann")
    paths = ["thank-you-list", "never-arrived"].map(report => "{wedding.path}/{report}")
    move_clock(24h * 92 + 3h - 1m)
    expect paths.map(path => wedding.couple.get(path).status()) == [409, 409]
    move_clock(1m)
    expect paths.map(path => wedding.couple.get(path).status()) == [200, 200]
  })
}
