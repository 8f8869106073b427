import json
import server/scenarios
import ./model { Few }
import ./scene {
  Party, Wedding, add_party, add_past_wedding, add_wedding, admin, race, statuses_of, surprise,
  to_ship, with_server,
}

with scenarios

test "staff see what's left to ship, and ship no more than was bought" {
  with_server(() => {
    wedding = add_wedding("ann")
    ids = wedding.wish_for([[("CUP", 9), ("PIANO", 1)]])
    bo = wedding.add_guest("bo")
    order = wedding.give(bo, "purchases", ids[0], 3).int_at("id")
    reservation = wedding.give(bo, "reservations", ids[0], 1).int_at("id")
    outside = wedding.give(bo, "outside-purchases", ids[0], 1).int_at("id")
    _ = wedding.chip_in(bo, ids[1], 999)
    expect wedding.ship(reservation, 1, "T1").text_at("code") == "nothing_to_ship"
    expect wedding.ship(outside, 1, "T1").status() == 403
    expect wedding.ship(order, 2, "T1").int_at("shipped") == 2
    expect wedding.ship(order, 2, "T2").text_at("code") == "nothing_to_ship"
    expect wedding.act(bo, order, "cancel").text_at("code") == "too_late"

    orders = admin().get("/shop/orders")
    expect orders.int_at("items.size") == 1 and orders.int_at("items.0.to_ship") == 1
    expect orders.text_at("items.0.address") == "ann's house"
    expect bo.get("/shop/orders").status() == 403

    _ = wedding.ship(order, 1, "T2")
    _ = wedding.chip_in(bo, ids[1], 1)
    expect admin().get("/shop/orders").text_at("items.0.sku") == "PIANO"
  })
}

test "a return is wanted again, and opens the other alternatives once nothing is kept" {
  with_server(() => {
    wedding = add_wedding("ann")
    ids = wedding.wish_for([[("POT", 2)], [("WOK", 1)]])
    order = wedding.give(wedding.add_guest("bo"), "purchases", ids[0], 2).int_at("id")
    one = `{"quantity":1}`
    expect wedding.take_back(order, one).text_at("code") == "nothing_to_return"
    _ = wedding.ship(order, 2, "T1")
    expect wedding.take_back_outside(order, one).status() == 403
    expect wedding.take_back(order, one).int_at("returned") == 1
    expect wedding.still_wanted() == [1, 0]
    expect wedding.take_back(order, one).int_at("arrived") == 2
    expect wedding.still_wanted() == [2, 1]
    expect wedding.take_back(order, one).text_at("code") == "nothing_to_return"
  })
}

test "a group gift that's returned has to be funded afresh" {
  with_server(() => {
    wedding = add_wedding("ann")
    piano = wedding.wish_for([[("PIANO", 1)]])[0]
    bo = wedding.add_guest("bo")
    order = wedding.chip_in(bo, piano, 1000).int_at("order_id")
    _ = wedding.ship(order, 1, "T1")
    _ = wedding.take_back(order, `{"quantity":1}`)
    expect wedding.chip_in(bo, piano, 999).text_at("status") == "pledged"
    expect wedding.chip_in(bo, piano, 1).int_at("order_id") != order
  })
}

test "the couple can't say which pieces go back, and those that came go first" {
  with_server(() => {
    Party { wedding, bo, cup, .. } = add_party()
    id = wedding.give(bo, "outside-purchases", cup, 3).int_at("id")
    _ = wedding.unpack(`{"sku":"CUP"}`)
    for refusal in [
      wedding.take_back_outside(id, `{"quantity":1,"arrived":false}`),
      wedding.write_off_outside(id, `{"quantity":1,"shipped":true}`),
    ] {
      expect refusal.status() == 400 and refusal.text_at("code") == "unknown_name"
    }

    gift = wedding.take_back_outside(id, `{"quantity":2}`)
    expect gift.int_at("arrived") == 2 and gift.int_at("returned") == 2
    expect wedding.never_arrived() == [id]
    expect wedding.still_wanted() == [7, 1, 1] and wedding.entries() == []
  })
}

test "pieces that are written off are wanted again, and aren't shipped" {
  with_server(() => {
    wedding = add_wedding("ann")
    cup = wedding.wish_for([[("CUP", 4)]])[0]
    bo = wedding.add_guest("bo")
    order = wedding.give(bo, "purchases", cup, 2).int_at("id")
    outside = wedding.give(bo, "outside-purchases", cup, 2).int_at("id")
    (one, two) = (`{"quantity":1}`, `{"quantity":2}`)
    expect wedding.write_off_outside(outside, one).int_at("written_off") == 1
    expect wedding.write_off_outside(outside, two).text_at("code") == "not_awaited"
    expect wedding.write_off(order, two).status() == 200
    expect wedding.still_wanted() == [3]
    expect wedding.ship(order, 1, "T1").text_at("code") == "nothing_to_ship"
    expect admin().get("/shop/orders").int_at("items.size") == 0
  })
}

test "what's left to ship leaves out a canceled order, and the pieces that were written off" {
  with_server(() => {
    wedding = add_wedding("ann")
    cup = wedding.wish_for([[("CUP", 9)]])[0]
    bo = wedding.add_guest("bo")
    _ = wedding.act(bo, wedding.give(bo, "purchases", cup, 1).int_at("id"), "cancel")
    order = wedding.give(bo, "purchases", cup, 7).int_at("id")
    _ = wedding.ship(order, 1, "T1")
    _ = wedding.write_off(order, `{"quantity":2,"shipped":false}`)
    orders = admin().get("/shop/orders")
    expect orders.int_at("items.size") == 1 and orders.int_at("items.0.to_ship") == 4
  })
}

test "writing off a lost shipment leaves the rest of its order to be sent" {
  with_server(() => {
    wedding = add_past_wedding("ann")
    cup = wedding.wish_for([[("CUP", 4)]])[0]
    order = wedding.give(wedding.add_guest("bo"), "purchases", cup, 4).int_at("id")
    _ = wedding.ship(order, 2, "T1")
    unclear = wedding.write_off(order, `{"quantity":2}`)
    expect to_ship() == [2]
    expect unclear.text_at("code") == "which_pieces"
    expect wedding.write_off(order, `{"quantity":3,"shipped":true}`).text_at("code")
      == "not_awaited"
    expect wedding.write_off(order, `{"quantity":2,"shipped":true}`).int_at("written_off") == 2
    expect wedding.still_wanted() == [2] and to_ship() == [2]

    expect wedding.ship(order, 2, "T2").status() == 200
    _ = wedding.unpack(`{"sku":"CUP","quantity":2,"tracking":"T2"}`)
    expect wedding.thanked() == ["bo 2"] and wedding.never_arrived() == [order]
  })
}

test "writing off an order's unsent pieces leaves its others on the way" {
  with_server(() => {
    wedding = add_wedding("ann")
    cup = wedding.wish_for([[("CUP", 4)]])[0]
    order = wedding.give(wedding.add_guest("bo"), "purchases", cup, 4).int_at("id")
    _ = wedding.ship(order, 2, "T1")
    expect wedding.write_off(order, `{"quantity":3,"shipped":false}`).text_at("code")
      == "not_awaited"
    expect wedding.write_off(order, `{"quantity":2,"shipped":false}`).status() == 200
    expect to_ship().is_empty()
    expect wedding.unpack(`{"sku":"CUP","quantity":2,"tracking":"T1"}`).json_at("matches")
      == "[\{\"gift_id\":{order},\"quantity\":2}]"
  })
}

test "when a guest cancels as the shop ships, just one of them succeeds" {
  with_server(() => {
    wedding = add_wedding("ann")
    cup = wedding.wish_for([[("CUP", 1)]])[0]
    bo = wedding.add_guest("bo")
    order = wedding.give(bo, "purchases", cup, 1).int_at("id")
    statuses = statuses_of(race(2, i => {
      if i == 0 { wedding.act(bo, order, "cancel") } else { wedding.ship(order, 1, "T1") }
    }))

    expect statuses.sorted() == [200, 409]
    expect wedding.still_wanted() == [if statuses[0] == 200 { 1 } else { 0 }]
  })
}

// ## Which pieces go back

// Bo's 4 cups are shipped under T1 and T2, and only T1 has come. Returns the gift's id too.
fn half_delivered() -> (Wedding, Int) {
  wedding = add_past_wedding("ann")
  cup = wedding.wish_for([[("CUP", 8)]])[0]
  order = wedding.give(wedding.add_guest("bo"), "purchases", cup, 4).int_at("id")
  for tracking in ["T1", "T2"] { _ = wedding.ship(order, 2, tracking) }
  _ = wedding.unpack(`{"sku":"CUP","quantity":2,"tracking":"T1"}`)
  (wedding, order)
}

const second_parcel: Str = `{"sku":"CUP","quantity":2,"tracking":"T2"}`

test "a parcel that goes back unopened is no longer awaited, so it's credited once" {
  with_server(() => {
    (wedding, order) = half_delivered()
    for arrived in [true, false] {
      expect wedding.take_back(order, "\{\"quantity\":3,\"arrived\":{arrived}}").text_at("code")
        == "nothing_to_return"
    }

    gift = wedding.take_back(order, `{"quantity":2,"arrived":false,"settle":"credit"}`)
    expect gift.int_at("arrived") == 4 and gift.int_at("returned") == 2
    expect wedding.still_wanted() == [6]
    expect wedding.thanked() == ["bo 4"] and wedding.never_arrived() == []

    expect wedding.write_off(order, `{"quantity":2,"settle":"credit"}`).text_at("code")
      == "not_awaited"
    expect wedding.unpack(second_parcel).text_at("code") == "already_arrived"
    expect wedding.balance() == 1800
  })
}

test "returning the pieces that came, which go first unless it's said, leaves the rest awaited" {
  said = each(`"arrived":true,`, "")
  with_server(() => {
    (wedding, order) = half_delivered()
    gift = wedding.take_back(order, "\{{said}\"quantity\":2,\"settle\":\"credit\"}")
    expect gift.int_at("arrived") == 2 and gift.int_at("returned") == 2
    expect wedding.never_arrived() == [order]

    expect wedding.unpack(second_parcel).status() == 201
    expect wedding.couple.get("{wedding.path}/gifts").int_at("gifts.0.gift.arrived") == 4
    expect wedding.never_arrived() == [] and wedding.balance() == 1800
  })
}

test "a piece that goes back unopened isn't taken for one that turned up" {
  with_server(() => {
    wedding = add_past_wedding("ann")
    cup = wedding.wish_for([[("CUP", 2)]])[0]
    order = wedding.give(wedding.add_guest("bo"), "purchases", cup, 2).int_at("id")
    _ = wedding.ship(order, 1, "T1")
    _ = wedding.write_off(order, `{"quantity":1,"shipped":true}`)
    found = wedding.unpack(`{"sku":"CUP","tracking":"T1"}`)
    unopened = `{"quantity":1,"arrived":false}`
    expect wedding.take_back(order, unopened).text_at("code") == "nothing_to_return"
    _ = wedding.ship(order, 1, "T2")
    expect wedding.take_back(order, unopened).status() == 200

    // The cup that's left still counts as one from elsewhere, and hasn't been returned.
    expect wedding.want(cup, 0).status() == 200
    expect wedding.remove_parcel(found).status() == 204
  })
}

// ## Parcels that beat their shipments

// Returns a line such as "1 from Bo, 2 unannounced" for each parcel.
fn parcels_of(wedding: Wedding) -> List<Text> {
  json.parse(wedding.couple.get("{wedding.path}/parcels").body).at("items").list(f: parcel => {
    sender = parcel.at("sender").opt_text() else "nobody"
    "{parcel.at("id").int()} from {sender}, {parcel.at("unannounced").int()} unannounced"
  })
}

test "a parcel that was taken for another guest's goes to its own shipment" {
  with_server(() => {
    wedding = add_past_wedding("ann")
    cup = wedding.wish_for([[("CUP", 4)]])[0]
    bos = wedding.give(wedding.add_guest("bo"), "purchases", cup, 2).int_at("id")
    cys = wedding.give(wedding.add_guest("cy"), "outside-purchases", cup, 2).int_at("id")
    parcel = wedding.unpack(`{"sku":"CUP","quantity":2,"tracking":"T1","sender":"Bo"}`)
    expect parcel.int_at("matches.0.gift_id") == cys

    expect wedding.ship(bos, 2, "T1").int_at("arrived") == 2
    expect wedding.thanked() == ["bo 2"] and wedding.never_arrived() == [cys]
    expect wedding.bought() == 4
    expect parcels_of(wedding) == ["{parcel.int_at("parcel.id")} from Bo, 0 unannounced"]

    expect wedding.remove_parcel(parcel).status() == 204
    expect wedding.thanked() == [] and wedding.never_arrived() == [bos, cys]
  })
}

test "an early parcel that named a gift stays that gift's when its shipment is recorded" {
  with_server(() => {
    wedding = add_past_wedding("ann")
    cup = wedding.wish_for([[("CUP", 4)]])[0]
    bos = wedding.give(wedding.add_guest("bo"), "purchases", cup, 2).int_at("id")
    cys = wedding.give(wedding.add_guest("cy"), "outside-purchases", cup, 2).int_at("id")
    _ = wedding.unpack("\{\"sku\":\"CUP\",\"quantity\":2,\"tracking\":\"T1\",\"gift_id\":{cys}}")
    expect wedding.ship(bos, 2, "T1").int_at("shipped") == 2
    expect wedding.thanked() == ["cy 2"] and wedding.never_arrived() == [bos]
  })
}

test "each shipment takes its share of an early parcel, and a surprise stays one" {
  with_server(() => {
    wedding = add_past_wedding("ann")
    cup = wedding.wish_for([[("CUP", 8)]])[0]
    bos = wedding.give(wedding.add_guest("bo"), "purchases", cup, 2, surprise()).int_at("id")
    cys = wedding.give(wedding.add_guest("cy"), "purchases", cup, 1).int_at("id")
    id = wedding.unpack(`{"sku":"CUP","quantity":3,"tracking":"T1"}`).int_at("parcel.id")
    expect wedding.bought() == 6

    _ = wedding.ship(bos, 2, "T1")
    expect parcels_of(wedding) == ["{id} from nobody, 1 unannounced"] and wedding.bought() == 4
    _ = wedding.ship(cys, 1, "T1")
    expect parcels_of(wedding) == ["{id} from nobody, 0 unannounced"] and wedding.bought() == 3

    expect wedding.thanked() == ["cy 1"]
    thanks = wedding.couple.get("{wedding.path}/thank-you-list")
    expect thanks.int_at("surprises.size") == 1 and thanks.int_at("surprises.0.quantity") == 2
    expect thanks.int_at("unannounced.size") == 0
  })
}

test "an early parcel that couldn't be removed stays as it is, and its shipment is recorded" {
  with_server(() => {
    wedding = add_past_wedding("ann")
    cup = wedding.wish_for([[("CUP", 4)]])[0]
    bos = wedding.give(wedding.add_guest("bo"), "purchases", cup, 2).int_at("id")
    parcel = wedding.unpack(`{"sku":"CUP","quantity":2,"tracking":"T1"}`)
    extra = parcel.int_at("matches.0.gift_id")
    _ = wedding.take_back_outside(extra, `{"quantity":1}`)

    expect wedding.ship(bos, 2, "T1").status() == 200 and to_ship() == []
    expect parcels_of(wedding) == ["{parcel.int_at("parcel.id")} from nobody, 2 unannounced"]
    expect wedding.bought() == 3
  })
}

test "a parcel stays as it is if matching it afresh would release a reservation" {
  with_server(() => {
    wedding = add_past_wedding("ann")
    cup = wedding.wish_for([[("CUP", 4)]])[0]
    (bo, cy) = (wedding.add_guest("bo"), wedding.add_guest("cy"))
    bos = wedding.give(bo, "purchases", cup, 1).int_at("id")
    _ = wedding.give(cy, "outside-purchases", cup, 2)
    _ = wedding.give(bo, "reservations", cup, 1)
    parcel = wedding.unpack(`{"sku":"CUP","quantity":2,"tracking":"T1","confirm":true}`)

    // One of its two cups would be unannounced.
    expect wedding.ship(bos, 1, "T1").int_at("arrived") == 0 and to_ship() == []
    expect wedding.thanked() == ["cy 2"]
    expect bo.get("{wedding.path}/my-gifts").text_at("gifts.1.status") == "reserved"
    expect wedding.remove_parcel(parcel).status() == 204 and wedding.thanked() == []
  })
}

test "a shipment matches a parcel from before its product was listed, and no other product's" {
  with_server(() => {
    wedding = add_past_wedding("ann")
    ids = ["CUP", "MUG"].map(sku => {
      wedding.unpack("\{\"sku\":\"{sku}\",\"tracking\":\"T1\"}").int_at("parcel.id")
    })

    items = wedding.wish_for([[("CUP", 2), ("MUG", 2)]])
    _ = wedding.ship(
      wedding.give(wedding.add_guest("bo"), "purchases", items[0], 1).int_at("id"),
      1,
      "T1",
    )
    expect wedding.thanked() == ["bo 1"] and wedding.still_wanted() == [1, 2]
    expect parcels_of(wedding)
      == ["{ids[0]} from nobody, 0 unannounced", "{ids[1]} from nobody, 1 unannounced"]
  })
}

test "a parcel and its shipment that are recorded at once count once, whichever is first" {
  with_server(() => {
    wedding = add_past_wedding("ann")
    cup = wedding.wish_for([[("CUP", 4)]])[0]
    order = wedding.give(wedding.add_guest("bo"), "purchases", cup, 2).int_at("id")
    statuses = statuses_of(race(3, i => {
      if i == 0 {
        wedding.unpack(`{"sku":"CUP","quantity":2,"tracking":"T1"}`)
      } else {
        wedding.ship(order, 1, "T1")
      }
    }))

    expect statuses == [201, 200, 200]
    expect wedding.thanked() == ["bo 2"] and wedding.bought() == 2
  })
}

// Each order is shipped whole, under one number. Returns what the couple is told afterward.
fn outcome_of(name: Str, orders: [Few], outside: Few?, pieces: Int, parcel_before: Int) -> Text {
  wedding = add_past_wedding(name)
  cup = wedding.wish_for([[("CUP", 9)]])[0]
  (bo, cy) = (wedding.add_guest("{name}'s bo"), wedding.add_guest("{name}'s cy"))
  ids = orders.map(n => wedding.give(bo, "purchases", cup, n).int_at("id"))
  if outside is some(n) { _ = wedding.give(cy, "outside-purchases", cup, n) }
  for at in 0..=orders.size {
    if at == parcel_before {
      _ = wedding.unpack("\{\"sku\":\"CUP\",\"quantity\":{pieces},\"tracking\":\"T1\"}")
    }

    if at < orders.size { _ = wedding.ship(ids[at], orders[at], "T1") }
  }

  thanked = wedding.thanked().map(line => line.replace(name, ""))
  "{wedding.bought()} bought, {wedding.never_arrived().size} missing, {thanked.join(", ")}"
}

type Position = Int where 0 <= it <= 2
type InParcel = Int where 1 <= it <= 10

test "it makes no difference which of its shipments a parcel beats" (
  orders: [Few; 3],
  outside: Few?,
  pieces: InParcel,
  early: Position,
) {
  with_server(() => {
    expect outcome_of("ann", orders, outside, pieces, parcel_before: early)
      == outcome_of("eve", orders, outside, pieces, parcel_before: 3)
  })
}
