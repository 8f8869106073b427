import server/scenarios { move_clock }
import ./scene { Wedding, add_product, add_wedding, admin, race, statuses_of, with_server }

with scenarios

test "a couple lists a choice between a set and a single thing" {
  with_server(() => {
    wedding = add_wedding("ann")
    _ = wedding.wish_for([[("PLATE", 4), ("BOWL", 2)], [("PLATTER", 1)]])

    // The list keeps the price that the couple saw.
    _ = admin().put("/shop/products/BOWL", `{"name":"Bowl","price_cents":9999}`)
    listed = wedding.add_guest("bo").get("{wedding.path}/wishes")
    expect listed.int_at("items.0.alternatives.0.items.1.price_cents") == 1000
    expect listed.int_at("items.0.alternatives.0.items.1.wanted") == 2
    expect listed.text_at("items.0.alternatives.1.items.0.sku") == "PLATTER"
  })
}

test "a wish needs products from the catalog that aren't listed yet" {
  with_server(() => {
    wedding = add_wedding("ann")
    _ = wedding.wish_for([[("PLATE", 4)]])
    path = "{wedding.path}/wishes"
    body = `{"title":"More","alternatives":[{"items":[{"sku":"PLATE"}]}]}`
    expect wedding.couple.post(path, body).text_at("code") == "already_listed"
    expect wedding.couple.post(path, body.replace("PLATE", "X")).text_at("code")
      == "unknown_product"
    add_product("BOWL")
    twice =
      `{"title":"Twice","alternatives":[{"items":[{"sku":"BOWL"}]},{"items":[{"sku":"BOWL"}]}]}`
    expect wedding.couple.post(path, twice).text_at("code") == "already_listed"
    expect wedding.couple.post(path, `{"title":"None","alternatives":[]}`).status() == 400
    expect wedding.add_guest("bo").post(path, body).status() == 403
    expect add_wedding("cy").wish_for([[("PLATE", 1)]]).size == 1
  })
}

test "wanting fewer releases reservations and pledges, but can't undo a purchase" {
  with_server(() => {
    wedding = add_wedding("ann")
    ids = wedding.wish_for([[("CUP", 4), ("PIANO", 1)]])
    (cup, piano, bo) = (ids[0], ids[1], wedding.add_guest("bo"))
    _ = wedding.give(bo, "purchases", cup, 2)
    _ = wedding.give(bo, "reservations", cup, 2)
    _ = wedding.chip_in(bo, piano, 500)

    expect bo.patch("{wedding.path}/items/{cup}", `{"wanted":9}`).status() == 403
    expect wedding.want(cup, 1).text_at("code") == "already_bought"
    expect wedding.want(cup, 3, is_confirmed: true).status() == 200
    expect wedding.want(piano, 0, is_confirmed: true).status() == 200
    own = bo.get("{wedding.path}/my-gifts")
    expect own.text_at("gifts.1.status") == "reserved" and own.int_at("gifts.1.quantity") == 1
    expect own.text_at("contributions.0.status") == "released"

    expect wedding.want(cup, 8).status() == 200
    expect wedding.still_wanted() == [5, 0]
  })
}

test "wanting fewer only releases a fund if it's confirmed" {
  with_server(() => {
    wedding = add_wedding("ann")
    sofa = wedding.wish_for([[("SOFA", 1)]])[0]
    (bo, own) = (wedding.add_guest("boris"), "{wedding.path}/my-gifts")
    _ = wedding.chip_in(bo, sofa, 110_000)
    refusal = wedding.want(sofa, 0)
    expect refusal.status() == 409 and refusal.text_at("code") == "would_release"
    expect not refusal.contains("boris") and wedding.still_wanted() == [1]

    for wanted in [2, 1] { expect wedding.want(sofa, wanted).status() == 200 }
    expect bo.get(own).text_at("contributions.0.status") == "pledged"
    expect wedding.want(sofa, 0, is_confirmed: true).status() == 200
    expect bo.get(own).text_at("contributions.0.status") == "released"
  })
}

test "wanting fewer only cuts back a reservation if it's confirmed, and other refusals come first" {
  with_server(() => {
    wedding = add_wedding("ann")
    cup = wedding.wish_for([[("CUP", 8)]])[0]
    (bo, cy, own) = (wedding.add_guest("bo"), wedding.add_guest("cy"), "{wedding.path}/my-gifts")
    _ = wedding.give(bo, "purchases", cup, 2)
    for guest in [bo, cy] { _ = wedding.give(guest, "reservations", cup, 2) }
    expect wedding.want(cup, 6).status() == 200
    for is_confirmed in [false, true] {
      expect wedding.want(cup, 1, is_confirmed).text_at("code") == "already_bought"
    }

    for wanted in [5, 3] {
      expect wedding.want(cup, wanted).text_at("code") == "would_release"
    }

    expect wedding.want(cup, 3, is_confirmed: true).status() == 200
    expect cy.get(own).text_at("gifts.0.status") == "released"
    expect bo.get(own).int_at("gifts.1.quantity") == 1

    // One that has lapsed holds nothing to release.
    move_clock(72h)
    expect wedding.want(cup, 2).status() == 200
  })
}

test "when a guest pledges as the couple stops wanting it, just one of them succeeds" {
  with_server(() => {
    wedding = add_wedding("ann")
    sofa = wedding.wish_for([[("SOFA", 1)]])[0]
    bo = wedding.add_guest("bo")
    statuses = statuses_of(race(2, i => {
      if i == 0 { wedding.chip_in(bo, sofa, 100) } else { wedding.want(sofa, 0) }
    }))

    expect statuses == [201, 409] or statuses == [409, 200]
  })
}

test "a wish can be removed until a guest has chosen from it" {
  with_server(() => {
    wedding = add_wedding("ann")
    cup = wedding.wish_for([[("CUP", 4)]])[0]
    _ = wedding.wish_for([[("VASE", 1)]])
    _ = wedding.give(wedding.add_guest("bo"), "reservations", cup, 1)
    listed = wedding.couple.get("{wedding.path}/wishes")
    paths = [0, 1].map(i => "{wedding.path}/wishes/{listed.int_at("items.{i}.id")}")
    expect wedding.couple.delete(paths[0]).text_at("code") == "has_gifts"
    expect wedding.couple.delete(paths[1]).status() == 204
    expect wedding.couple.delete(paths[1]).status() == 404
    expect wedding.still_wanted() == [3]
  })
}

test "a wish can't be removed once it has had a pledge, even one that was withdrawn" {
  with_server(() => {
    wedding = add_wedding("ann")
    piano = wedding.wish_for([[("PIANO", 1)]])[0]
    bo = wedding.add_guest("bo")
    _ = wedding.withdraw(bo, wedding.chip_in(bo, piano, 1).int_at("id"))
    id = wedding.couple.get("{wedding.path}/wishes").int_at("items.0.id")
    expect wedding.couple.delete("{wedding.path}/wishes/{id}").text_at("code") == "has_gifts"
  })
}

// `sizes` has the number of items in each alternative.
fn wish_of(sizes: [Int], wanted: Int = 1) -> Text {
  var alternatives = List<Text>()
  for a, size in sizes {
    items = List.filled_by(size, i => "\{\"sku\":\"P{a}-{i}\",\"wanted\":{wanted}}")
    alternatives.push("\{\"items\":[{items.join(",")}]}")
  }

  "\{\"title\":\"Big\",\"alternatives\":[{alternatives.join(",")}]}"
}

test "a wish has at most 5 alternatives of 20 items, and wants 1 to 1,000 of each" {
  with_server(() => {
    wedding = add_wedding("ann")
    largest = [20, 1, 1, 1, 1]
    for a, size in largest {
      for i in 0..size { add_product("P{a}-{i}") }
    }

    path = "{wedding.path}/wishes"
    for body in [
      wish_of([21]),
      wish_of([0]),
      wish_of([1; 6]),
      wish_of([1], 0),
      wish_of([1], 1001),
    ] {
      refusal = wedding.couple.post(path, body)
      expect refusal.status() == 400 and not refusal.contains("unknown_product")
    }

    expect wedding.couple.post(path, wish_of(largest, 1000)).status() == 201
  })
}

// Returns these fields of an alternative's items, after its availability.
fn shown(wedding: Wedding, alternative: Int, fields: [Str]) -> Text {
  listed = wedding.couple.get("{wedding.path}/wishes")
  place = "items.0.alternatives.{alternative}"
  values = fields.map(field => listed.json_at("{place}.items.{field}"))
  "{listed.text_at("{place}.availability")} {values.join(" ")}"
}

test "the list shows what's reserved, bought and pledged, and which alternatives are left" {
  with_server(() => {
    wedding = add_wedding("ann")
    ids = wedding.wish_for([[("CUP", 9), ("PIANO", 1)], [("WOK", 1)]])
    bo = wedding.add_guest("bo")
    counts: [Str; 4] = ["0.reserved", "0.bought", "0.still_wanted", "1.pledged_cents"]
    expect shown(wedding, 1, ["0.still_wanted"]) == "open 1"

    _ = wedding.give(bo, "reservations", ids[0], 1)
    _ = wedding.chip_in(bo, ids[1], 250)
    expect shown(wedding, 0, counts) == "open 1 0 8 250"
    expect shown(wedding, 1, ["0.still_wanted"]) == "on_hold 0"

    _ = wedding.give(bo, "purchases", ids[0], 2)
    _ = wedding.give(bo, "outside-purchases", ids[0], 3)
    expect shown(wedding, 0, counts) == "open 1 5 3 250"
    expect shown(wedding, 1, ["0.still_wanted"]) == "closed 0"
  })
}
