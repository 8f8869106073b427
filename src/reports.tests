import server/scenarios { Reply, move_clock }
import ./scene { add_wedding, admin, pass_the_wedding, shares_at, surprise, with_server }

with scenarios

test "what never arrived is the purchases that are short, and the funds that fell short" {
  with_server(() => {
    wedding = add_wedding("ann")
    ids = wedding.wish_for([[("CUP", 9), ("PIANO", 1)]])
    bo = wedding.add_guest("bo")
    _ = wedding.give(bo, "outside-purchases", ids[0], 1)
    short = wedding.give(bo, "outside-purchases", ids[0], 2).int_at("id")
    unshipped = wedding.give(bo, "purchases", ids[0], 1).int_at("id")
    _ = wedding.act(bo, wedding.give(bo, "purchases", ids[0], 1).int_at("id"), "cancel")
    _ = wedding.give(bo, "reservations", ids[0], 1)
    _ = wedding.chip_in(bo, ids[1], 250)
    _ = wedding.unpack(`{"sku":"CUP","quantity":2}`)

    path = "{wedding.path}/never-arrived"
    expect wedding.couple.get(path).text_at("code") == "before_the_wedding"
    pass_the_wedding()
    missing = wedding.couple.get(path)
    expect missing.int_at("gifts.size") == 2
    expect [0, 1].map(i => missing.int_at("gifts.{i}.gift.id")) == [short, unshipped]
    expect missing.text_at("gifts.0.givers.0.from.giver_name") == "bo"
    expect missing.int_at("funds.0.pledged_cents") == 250
  })
}

test "the shop sees whom to charge, and that it's a surprise" {
  with_server(() => {
    wedding = add_wedding("ann")
    cup = wedding.wish_for([[("CUP", 2)]])[0]
    _ = wedding.give(wedding.add_guest("boris"), "purchases", cup, card: surprise())
    gifts = admin().get("/shop{wedding.path}/gifts")
    expect gifts.text_at("gifts.0.givers.0.from.giver_name") == "boris"
    expect gifts.json_at("gifts.0.givers.0.is_surprise") == "true"
    expect wedding.couple.get("/shop{wedding.path}/gifts").status() == 403
    expect admin().get("/shop/registries/nowhere/gifts").status() == 404
  })
}

test "what never arrived has the pieces that were written off, and not those that were returned" {
  with_server(() => {
    wedding = add_wedding("ann")
    cup = wedding.wish_for([[("CUP", 9)]])[0]
    bo = wedding.add_guest("bo")
    (half_lost, returned) = (
      wedding.give(bo, "outside-purchases", cup, 2).int_at("id"),
      wedding.give(bo, "outside-purchases", cup, 1).int_at("id"),
    )
    never_shipped = wedding.give(bo, "purchases", cup, 1).int_at("id")
    one = `{"quantity":1}`
    _ = wedding.unpack(`{"sku":"CUP"}`)
    expect wedding.write_off_outside(half_lost, one).status() == 200
    expect wedding.take_back_outside(returned, one).status() == 200
    expect wedding.write_off(never_shipped, one).status() == 200

    pass_the_wedding()
    missing = wedding.couple.get("{wedding.path}/never-arrived")
    expect missing.int_at("gifts.size") == 2
    expect [0, 1].map(i => missing.int_at("gifts.{i}.gift.id")) == [half_lost, never_shipped]
  })
}

test "nobody is charged or thanked for a pledge that was withdrawn or released" {
  with_server(() => {
    wedding = add_wedding("ann")
    piano = wedding.wish_for([[("PIANO", 1)]])[0]
    (bo, cy, di) = (wedding.add_guest("bo"), wedding.add_guest("cy"), wedding.add_guest("di"))
    readers = [(wedding.couple, "{wedding.path}/gifts"), (admin(), "/shop{wedding.path}/gifts")]

    // Bo's pledge is released, and Cy withdraws hers.
    _ = wedding.chip_in(bo, piano, 100)
    for wanted in [0, 2] { _ = wedding.want(piano, wanted, is_confirmed: true) }

    withdrawn = wedding.chip_in(cy, piano, 200).int_at("id")
    _ = wedding.withdraw(cy, withdrawn)
    for (reader, path) in readers { expect reader.get(path).int_at("funds.size") == 0 }

    _ = wedding.chip_in(di, piano, 300)
    for (reader, path) in readers { expect shares_at(reader.get(path), "funds.0") == ["di 300"] }

    // The first piano is ordered, and a fund begins for the second.
    _ = wedding.chip_in(cy, piano, 700)
    _ = wedding.chip_in(bo, piano, 50)
    for (reader, path) in readers {
      received = reader.get(path)
      expect shares_at(received, "gifts.0") == ["di 300", "cy 700"]
      expect shares_at(received, "funds.0") == ["bo 50"]
    }
  })
}

test "the shop charges the price of one piece as it was listed, whatever the catalog now says" {
  with_server(() => {
    wedding = add_wedding("ann")
    ids = wedding.wish_for([[("CUP", 9), ("PIANO", 1)]])
    for sku in ["CUP", "PIANO"] {
      _ = admin().put("/shop/products/{sku}", `{"name":"Dearer","price_cents":9999}`)
    }

    bo = wedding.add_guest("bo")
    _ = wedding.give(bo, "purchases", ids[0], 3)
    _ = wedding.give(bo, "outside-purchases", ids[0], 1)
    _ = wedding.chip_in(bo, ids[1], 250)
    owed = admin().get("/shop{wedding.path}/gifts")
    expect ["quantity", "price_cents"].map(field => owed.int_at("gifts.0.gift.{field}")) == [3, 900]
    expect [0, 1].map(i => owed.text_at("gifts.{i}.gift.source")) == ["registry", "outside"]
    expect ["pledged_cents", "price_cents"].map(field => owed.int_at("funds.0.{field}"))
      == [250, 1000]
  })
}

test "the reports open at the time of the wedding" {
  with_server(() => {
    wedding = add_wedding("ann")
    paths = ["thank-you-list", "never-arrived"].map(report => "{wedding.path}/{report}")
    move_clock(24h * 92 + 3h - 1m)
    expect paths.map(path => wedding.couple.get(path).status()) == [409, 409]
    move_clock(1m)
    expect paths.map(path => wedding.couple.get(path).status()) == [200, 200]
  })
}
