// Tests that find every route by themselves, including any that are added later.
import json
import server/access_test { Customer }
import server/request_search
import server/scenarios { Reply, TestClient, fill_in_path, served_routes }
import server/test_db
import server/two_worlds
import ./scene { Wedding, add_wedding, admin, surprise, surprise_from, with_server }

with scenarios

// A guest is refused by any other of a registry's routes, including one that's added later.
const guests_reads: List<Text> =
  ["", "/wishes", "/suggestions", "/my-gifts"].map(end => "/registries/:registry{end}")

const giving_routes: List<Text> = [
  "reservations",
  "purchases",
  "outside-purchases",
  "contributions",
  "gifts/:id/purchase",
  "gifts/:id/outside-purchase",
  "gifts/:id/cancel",
  "contributions/:id/withdraw",
  "cards/:id/reveal",
].map(end => "/registries/:registry/{end}")

// A registry with a gift in each state.
fn set_up_registry(name: Str) -> Customer {
  wedding = add_wedding(name)
  (guest, other_guest) = (wedding.add_guest("{name}'s guest"), wedding.add_guest("{name}'s cousin"))
  guest_id = "{guest.get("/me").int_at("id")}"
  ids = wedding.wish_for([[("CUP", 1000), ("PIANO", 1)], [("MUG", 2)]])
  _ = wedding.wish_for([[("VASE", 1)]])
  (cup, piano, path) = (ids[0], ids[1], wedding.path)
  for action in ["purchase", "outside-purchase", "cancel"] {
    _ = wedding.act(guest, wedding.give(guest, "reservations", cup, 1).int_at("id"), action)
  }

  card = surprise_from(guest)
  _ = wedding.give(guest, "reservations", cup, card: card)
  _ = wedding.chip_in(guest, piano, 400, card)
  order = wedding.give(guest, "purchases", cup, 60, card).int_at("id")
  outside = wedding.give(guest, "outside-purchases", cup, 60, card).int_at("id")
  _ = wedding.ship(order, 1, "T1")
  _ = wedding.ship(order, 29, "T2")
  _ = wedding.take_back(order, `{"quantity":1}`)
  _ = wedding.take_back(order, `{"quantity":1,"arrived":false}`)
  _ = wedding.take_back(order, `{"quantity":1,"settle":"replace"}`)
  _ = wedding.take_back(order, `{"quantity":9,"settle":"credit"}`)
  _ = wedding.write_off(order, `{"quantity":1,"shipped":false}`)
  _ = wedding.write_off(order, `{"quantity":1,"shipped":true,"settle":"credit"}`)
  _ = wedding.cancel_order(wedding.order(cup, 1).int_at("id"))
  _ = wedding.order(cup, 1, 1000)
  _ = wedding.take_back_outside(outside, `{"quantity":1}`)
  _ = wedding.write_off_outside(outside, `{"quantity":1}`)
  _ = wedding.unpack(json.object().text("sku", "CUP").text("sender", "{name}'s aunt").finish())
  _ = wedding.unpack_at_shop("\{\"sku\":\"CUP\",\"gift_id\":{order}}")
  _ = wedding.couple.get(
    "{path}/parcels?after={wedding.couple.get("{path}/parcels?limit=1").text_at("next")}"
  )
  wedding.move_to_past()
  _ = wedding.close_fund(piano)
  _ = wedding.tick_off(guest)
  _ = wedding.forget_notes(guest)
  _ = wedding.tick_off(guest)
  _ = wedding.chip_in(guest, piano, 300, card)

  registry_id = path.trim_prefix("/registries/")
  Customer {
    people: [wedding.couple, guest, other_guest],
    staff: [admin()],
    staff_only: ["/shop/*"],
    never_changes: [
      ([guest], "select * from item where registry_id = {registry_id}"),
      ([guest], "select * from thanked_card where registry_id = {registry_id}"),
      ([wedding.couple, other_guest], "select * from card where giver_id = {guest_id}"),
      (
        [other_guest],
        """
          select gift.* from gift join card on card.id = card_id
          where giver_id = {guest_id} and status = 'bought'
          """,
      ),
    ],
    never_sees: [
      ([wedding.couple], "select note from card where is_surprise"),
      ([other_guest], "select giver_name from card where giver_id = {guest_id}"),
    ],
    refused: [
      (guest, "POST PUT PATCH DELETE /registries/:registry/* except {giving_routes.join(" ")}"),
      (guest, "GET /registries/:registry/* except {guests_reads.join(" ")}"),
      (wedding.couple, "POST {giving_routes.join(" ")}"),
    ],
  }
}

// It can't repeat the request that lists a wish, so list.tests has a guest try that.
test "each route keeps registries apart, and each role to its own routes" {
  set_time_limit(10m)
  access_test.run(with_server, set_up_registry, read_rows: test_db.rows, [
    :shared("/products"),
    :shared_input("POST /join", "code"),
  ])
}

test "no series of requests gets a 500" (seed: request_search.Seed) {
  set_time_limit(10m)
  request_search.run(with_server, seed, set_up_registry, requests: 300)
}

test "every write refuses a field that it doesn't know, and any body but an object" {
  with_server(() => {
    wedding = add_wedding("ann")
    callers = [wedding.couple, wedding.add_guest("bo"), admin()]
    for (method, pattern) in served_routes() {
      if method == "GET" { continue }
      path = fill_in_path(pattern.replace("/registries/:registry", wedding.path), ["1"])[0]
      for body in [`{"color":"red"}`, `{"color":null}`, "[]", "null", "1", `"red"`, "color=red"] {
        replies = callers.map(caller => caller.call(method, path, body))

        // Those who may not use the route are turned away first.
        refusals = replies.filter(reply => reply.status() is not 403 | 404)
        expect not refusals.is_empty()
        for refusal in refusals {
          expect refusal.status() == 400
          if body.starts_with("\{") { expect refusal.text_at("code") == "unknown_name" }
        }
      }
    }
  })
}

// Gives a surprise in each way, and reserves a cup openly. Returns the reply to the contribution
// that completes a group gift.
fn spring_surprises(wedding: Wedding, guest: TestClient, cup: Int, piano: Int) -> Reply {
  card = surprise_from(guest)
  order = wedding.give(guest, "purchases", cup, card: card)
  _ = wedding.give(guest, "outside-purchases", cup, card: card)

  // Its parcel comes early, and is matched afresh.
  _ = wedding.unpack_at_shop(`{"sku":"CUP","tracking":"T1"}`)
  expect wedding.ship(order.int_at("id"), 1, "T1").int_at("arrived") == 1
  for way in ["purchase", "outside-purchase"] {
    reservation = wedding.give(guest, "reservations", cup, card: card).int_at("id")
    expect wedding.act(guest, reservation, way).status() == 200
  }

  expect wedding.give(guest, "reservations", cup, 1).status() == 201
  share = wedding.chip_in(guest, piano, 1000, card)
  _ = wedding.chip_in(guest, piano, 400, card)
  share
}

test "the couple can't tell which of two guests gave the surprises, or has reserved" {
  set_time_limit(10m)
  two_worlds.run(with_server, worlds => {
    wedding = add_wedding("ann")
    (bo, cy) = (wedding.add_guest("boris"), wedding.add_guest("cyril"))
    ids = wedding.wish_for([[("CUP", 7), ("PIANO", 2)]])
    _ = wedding.give(bo, "outside-purchases", ids[0], 1)
    for_later = wedding.give(bo, "purchases", ids[0], card: surprise_from(bo)).int_at("card_id")
    share = worlds.secretly_either(
      owner: bo,
      outsiders: [wedding.couple],
      () => spring_surprises(wedding, bo, ids[0], ids[1]),
      () => spring_surprises(wedding, cy, ids[0], ids[1]),
    )

    // This surprise is Boris's in both worlds.
    expect wedding.reveal_card(bo, for_later).status() == 204
    _ = wedding.ship(share.int_at("order_id"), 1, "T1")
    _ = wedding.write_off(share.int_at("order_id"), `{"quantity":1,"settle":"credit"}`)
    _ = wedding.unpack(`{"sku":"CUP","quantity":2,"sender":"boris"}`)
    expect wedding.unpack(`{"sku":"CUP","quantity":3}`).text_at("code") == "would_release"
    expect wedding.want(ids[0], 6).text_at("code") == "would_release"
    _ = wedding.unpack(`{"sku":"PIANO","tracking":"T1"}`)
    _ = wedding.withdraw(wedding.couple, share.int_at("id"))
    wish_id = wedding.couple.get("{wedding.path}/wishes").int_at("items.0.id")
    _ = wedding.couple.delete("{wedding.path}/wishes/{wish_id}")
    wedding.move_to_past()
    expect wedding.couple.get("{wedding.path}/thank-you-list").int_at("surprises.size") == 3

    // One secret pledge becomes credit, and the couple spends another.
    expect wedding.close_fund(ids[1]).status() == 200
    _ = worlds.secretly_either(
      owner: bo,
      outsiders: [wedding.couple],
      () => wedding.chip_in(bo, ids[1], 300, surprise()),
      () => wedding.chip_in(cy, ids[1], 300, surprise()),
    )

    order = wedding.order(ids[1], 1).int_at("id")
    expect wedding.cancel_order(order).text_at("code") == "too_late"
    _ = wedding.write_off(order, `{"quantity":1,"settle":"replace"}`)
    expect wedding.couple.get("{wedding.path}/thank-you-list").int_at("surprises.size") == 5

    // Only Boris has given anything openly.
    for (guest, status) in [(cy, 404), (bo, 204)] {
      expect wedding.forget_notes(guest).status() == status
      expect wedding.tick_off(guest).status() == status
    }
  })
}
