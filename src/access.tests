// Who may see and change what. The test finds every route by itself, including any that's added
// later.
import server/access_test { Customer }
import server/scenarios
import server/test_db
import ./scene { add_wedding, admin, surprise_from, with_server }

with scenarios

// A guest is refused by any other of a registry's routes, including one that's added later.
const guests_reads: List<Text> =
  ["", "/wishes", "/suggestions", "/my-gifts"].map(end => "/registries/:registry{end}")

const giving_routes: List<Text> = [
  "reservations",
  "purchases",
  "outside-purchases",
  "contributions",
  "gifts/:id/purchase",
  "gifts/:id/outside-purchase",
  "gifts/:id/cancel",
  "contributions/:id/withdraw",
  "cards/:id/reveal",
].map(end => "/registries/:registry/{end}")

// A registry with a gift in each state.
pub fn set_up_registry(name: Str) -> Customer {
  wedding = add_wedding(name)
  (guest, other_guest) = (wedding.add_guest("{name}'s guest"), wedding.add_guest("{name}'s cousin"))
  guest_id = "{guest.get("/me").int_at("id")}"
  ids = wedding.wish_for([[("CUP", 1000), ("PIANO", 1)], [("MUG", 2)]])
  _ = wedding.wish_for([[("VASE", 1)]])
  (cup, piano, path) = (ids[0], ids[1], wedding.path)
  for action in ["purchase", "outside-purchase", "cancel"] {
    _ = wedding.act(guest, wedding.give(guest, "reservations", cup, 1).int_at("id"), action)
  }

  card = surprise_from(guest)
  _ = wedding.give(guest, "reservations", cup, card: card)
  _ = wedding.chip_in(guest, piano, 400, card)
  order = wedding.give(guest, "purchases", cup, 60, card).int_at("id")
  outside = wedding.give(guest, "outside-purchases", cup, 60, card).int_at("id")
  _ = wedding.ship(order, 1, "T1")
  _ = wedding.ship(order, 29, "T2")
  _ = wedding.take_back(order, `{"quantity":1}`)
  _ = wedding.take_back(order, `{"quantity":1,"arrived":false}`)
  _ = wedding.take_back(order, `{"quantity":1,"settle":"replace"}`)
  _ = wedding.take_back(order, `{"quantity":9,"settle":"credit"}`)
  _ = wedding.write_off(order, `{"quantity":1,"shipped":false}`)
  _ = wedding.write_off(order, `{"quantity":1,"shipped":true,"settle":"credit"}`)
  _ = wedding.cancel_order(wedding.order(cup, 1).int_at("id"))
  _ = wedding.order(cup, 1, 1000)
  _ = wedding.take_back_outside(outside, `{"quantity":1}`)
  _ = wedding.write_off_outside(outside, `{"quantity":1}`)
  _ = wedding.unpack(json.object().text("sku", "CUP").text("sender", "{name}'s aunt").finish())
  _ = wedding.unpack_at_shop("\{\"sku\":\"CUP\",\"gift_id\":{order}}")
  _ = wedding.couple.get(
    "{path}/parcels?after={wedding.couple.get("{path}/parcels?limit=1").text_at("next")}"
  )
  wedding.move_to_past()
  _ = wedding.close_fund(piano)
  _ = wedding.tick_off(guest)
  _ = wedding.forget_notes(guest)
  _ = wedding.tick_off(guest)
  _ = wedding.chip_in(guest, piano, 300, card)

  registry_id = path.trim_prefix("/registries/")
  Customer {
    people: [wedding.couple, guest, other_guest],
    staff: [admin()],
    staff_only: ["/shop/*"],
    never_changes: [
      ([guest], "select * from item where registry_id = {registry_id}"),
      ([guest], "select * from thanked_card where registry_id = {registry_id}"),
      ([wedding.couple, other_guest], "select * from card where giver_id = {guest_id}"),
      (
        [other_guest],
        """
          select gift.* from gift join card on card.id = card_id
          where giver_id = {guest_id} and status = 'bought'
          """,
      ),
    ],
    never_sees: [
      ([wedding.couple], "select note from card where is_surprise"),
      ([other_guest], "select giver_name from card where giver_id = {guest_id}"),
    ],
    refused: [
      (guest, "POST PUT PATCH DELETE /registries/:registry/* except {giving_routes.join(" ")}"),
      (guest, "GET /registries/:registry/* except {guests_reads.join(" ")}"),
      (wedding.couple, "POST {giving_routes.join(" ")}"),
    ],
  }
}

// It can't repeat the request that lists a wish, so list.tests has a guest try that.
test "each route keeps registries apart, and each role to its own routes" {
  set_time_limit(10m)
  access_test.run(with_server, set_up_registry, read_rows: test_db.rows, [
    :shared("/products"),
    :shared_input("POST /join", "code"),
  ])
}
