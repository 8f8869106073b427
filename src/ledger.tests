import server/scenarios
import ./scene {
  Party, Wedding, add_party, add_past_wedding, add_wedding, admin, race, shares_at, statuses_of,
  surprise, with_server,
}

with scenarios

const one: Str = `{"quantity":1}`
const one_for_credit: Str = `{"quantity":1,"settle":"credit"}`

test "a settled return earns its listed price, which the couple and the shop can see" {
  with_server(() => {
    wedding = add_past_wedding("ann")
    cup = wedding.wish_for([[("CUP", 4)]])[0]
    bo = wedding.add_guest("bo")
    order = wedding.buy_and_ship(bo, cup, 4)
    _ = admin().put("/shop/products/CUP", `{"name":"Dearer","price_cents":9999}`)
    path = "{wedding.path}/credit"
    expect wedding.take_back(order, one).status() == 200
    expect wedding.couple.get(path).body == `{"balance_cents":0,"entries":[]}`

    expect wedding.take_back(order, `{"quantity":2,"settle":"credit"}`).int_at("returned") == 3
    expect wedding.take_back(order, `{"quantity":2,"settle":"credit"}`).text_at("code")
      == "nothing_to_return"
    expect wedding.take_back(order, `{"quantity":1,"settle":"cash"}`).status() == 400
    expect wedding.balance() == 1800 and wedding.still_wanted() == [3]
    expect wedding.couple.get(path).json_at("entries")
      == "[\{\"kind\":\"return\",\"cents\":1800,\"item_id\":{cup},\"gift_id\":{order}}]"
    expect admin().get("/shop{path}").body == wedding.couple.get(path).body
    expect [path, "/shop{path}"].map(route => bo.get(route).status()) == [403, 403]
    expect add_past_wedding("eve").balance() == 0
  })
}

test "a gift from elsewhere earns nothing" {
  with_server(() => {
    wedding = add_past_wedding("ann")
    wok = wedding.wish_for([[("WOK", 1)]])[0]
    gift = wedding.give(wedding.add_guest("cy"), "outside-purchases", wok, 1).int_at("id")
    expect wedding.take_back_outside(gift, one_for_credit).status() == 400
    expect wedding.write_off_outside(gift, one_for_credit).status() == 400
    expect wedding.take_back(gift, one_for_credit).status() == 403
    expect wedding.write_off(gift, one_for_credit).status() == 403
    expect wedding.entries() == []
  })
}

// ## Write-offs

test "a settled piece that turns up keeps its credit, and earns no more" {
  with_server(() => {
    wedding = add_past_wedding("ann")
    pan = wedding.wish_for([[("PAN", 1)]])[0]
    order = wedding.buy_and_ship(wedding.add_guest("bo"), pan, 1)
    expect wedding.write_off(order, one_for_credit).status() == 200
    expect wedding.balance() == 6000 and wedding.still_wanted() == [1]
    expect wedding.thanked() == ["bo 1"] and wedding.never_arrived() == []

    expect wedding.unpack(`{"sku":"PAN","tracking":"T1"}`).int_at("matches.0.gift_id") == order
    expect wedding.balance() == 6000 and wedding.thanked() == ["bo 1"]
    again = wedding.take_back(order, one_for_credit)
    expect again.status() == 409 and again.text_at("code") == "already_credited"
    expect wedding.take_back(order, `{"quantity":1,"settle":"replace"}`).text_at("code")
      == "already_credited"
    expect wedding.take_back(order, one).status() == 200
    expect wedding.entries() == ["write_off 6000"] and wedding.thanked() == ["bo 1"]
  })
}

test "a settled piece that turns up isn't taken for one that's unsent, or written off later" {
  is_unsent = each(true, false)
  with_server(() => {
    wedding = add_past_wedding("ann")
    cup = wedding.wish_for([[("CUP", 2)]])[0]
    order = wedding.give(wedding.add_guest("bo"), "purchases", cup, 2).int_at("id")
    _ = wedding.ship(order, 1, "T1")
    _ = wedding.write_off(order, `{"quantity":1,"shipped":true,"settle":"credit"}`)
    if is_unsent { expect wedding.write_off(order, one).status() == 200 }
    _ = wedding.unpack(`{"sku":"CUP","tracking":"T1"}`)
    if not is_unsent {
      _ = wedding.ship(order, 1, "T2")
      expect wedding.write_off(order, one_for_credit).text_at("code") == "already_credited"
      expect wedding.write_off(order, one).status() == 200
    }

    expect wedding.thanked() == ["bo 1"] and wedding.never_arrived() == [order]
  })
}

// ## Closing a fund

test "a closed fund's pledges become credit, and their givers are charged and thanked" {
  with_server(() => {
    wedding = add_past_wedding("ann")
    ids = wedding.wish_for([[("SOFA", 1)], [("PAN", 1)]])
    (sofa, path) = (ids[0], wedding.path)
    (bo, cy) = (wedding.add_guest("boris"), wedding.add_guest("cyril"))
    _ = wedding.chip_in(bo, sofa, 30_000, surprise())
    _ = wedding.withdraw(cy, wedding.chip_in(cy, sofa, 1000).int_at("id"))
    pledge = wedding.chip_in(cy, sofa, 20_000).int_at("id")
    expect bo.post("{path}/items/{sofa}/close-fund", "").status() == 403
    expect wedding.close_fund(sofa).int_at("alternatives.0.items.0.pledged_cents") == 0
    expect wedding.couple.get("{path}/credit").json_at("entries")
      == "[\{\"kind\":\"fund\",\"cents\":50000,\"item_id\":{sofa}}]"

    thanks = wedding.couple.get("{path}/thank-you-list")
    expect wedding.thanked() == ["cyril 0"] and thanks.int_at("givers.0.gifts.0.cents") == 20_000
    expect thanks.json_at("surprises")
      == `[{"name":"sofa","quantity":0,"cents":30000,"thanked":false}]`
    (shops, couples) = (admin().get("/shop{path}/gifts"), wedding.couple.get("{path}/gifts"))
    expect [0, 1].map(i => shops.text_at("closed_funds.0.givers.{i}.from.giver_name"))
      == ["boris", "cyril"]
    expect couples.text_at("closed_funds.0.givers.1.from.giver_name") == "cyril"
    expect not couples.contains("boris")
    expect wedding.couple.get("{path}/never-arrived").body == `{"gifts":[],"funds":[]}`
    expect wedding.still_wanted() == [1, 1]

    expect wedding.close_fund(sofa).text_at("code") == "no_pledges"
    expect wedding.withdraw(cy, pledge).text_at("code") == "not_pledged"
    expect wedding.order(ids[1], 1).status() == 201 and wedding.balance() == 44_000
    expect wedding.chip_in(cy, sofa, 1).text_at("code") == "alternative_closed"

    // What would release a pledge leaves this one alone.
    _ = wedding.want(sofa, 0)
    expect cy.get("{path}/my-gifts").text_at("contributions.1.status") == "credited"
  })
}

test "a fund that's closed twice is listed once, and has an entry in the statement for each time" {
  with_server(() => {
    Party { wedding, bo, cy, sofa, .. } = add_party()
    for (guest, cents) in [(cy, 20_000), (bo, 30_000)] {
      _ = wedding.chip_in(guest, sofa, cents)
      expect wedding.close_fund(sofa).status() == 200
    }

    gifts = wedding.couple.get("{wedding.path}/gifts")
    expect gifts.int_at("closed_funds.size") == 1
    expect gifts.int_at("closed_funds.0.pledged_cents") == 50_000
    expect shares_at(gifts, "closed_funds.0") == ["cy 20000", "bo 30000"]
    expect wedding.entries() == ["fund 20000", "fund 30000"]
  })
}

test "a fund can't be closed before the wedding" {
  with_server(() => {
    wedding = add_wedding("ann")
    sofa = wedding.wish_for([[("SOFA", 2)]])[0]
    _ = wedding.chip_in(wedding.add_guest("bo"), sofa, 100)
    expect wedding.close_fund(sofa).text_at("code") == "before_the_wedding"
    expect wedding.close_fund(sofa + 1).status() == 404
  })
}

test "a pledge that's withdrawn as its fund is closed twice is credited once or not at all" {
  with_server(() => {
    wedding = add_past_wedding("ann")
    sofa = wedding.wish_for([[("SOFA", 1)]])[0]
    bo = wedding.add_guest("bo")
    pledge = wedding.chip_in(bo, sofa, 100).int_at("id")
    statuses = statuses_of(race(3, i => {
      if i == 0 { wedding.withdraw(bo, pledge) } else { wedding.close_fund(sofa) }
    }))

    expect statuses.sorted() == [200, 409, 409]
    expect wedding.balance() == if statuses[0] == 200 { 0 } else { 100 }
  })
}
