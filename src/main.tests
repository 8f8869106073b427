// What holds of a request to any route. The first two tests find the routes by themselves.
import server/request_search
import server/scenarios { fill_in_path, served_routes }
import ./access { set_up_registry }
import ./scene {
  Party, add_party, add_past_wedding, add_wedding, admin, surprise, to_ship, with_server,
}

with scenarios

test "no series of requests gets a 500" (seed: request_search.Seed) {
  set_time_limit(10m)
  request_search.run(with_server, seed, set_up_registry, requests: 300)
}

test "every write refuses a field that it doesn't know, and any body but an object" {
  with_server(() => {
    wedding = add_wedding("ann")
    callers = [wedding.couple, wedding.add_guest("bo"), admin()]
    for (method, pattern) in served_routes() {
      if method == "GET" { continue }
      path = fill_in_path(pattern.replace("/registries/:registry", wedding.path), ["1"])[0]
      for body in [`{"color":"red"}`, `{"color":null}`, "[]", "null", "1", `"red"`, "color=red"] {
        replies = callers.map(caller => caller.call(method, path, body))

        // Those who may not use the route are turned away first.
        refusals = replies.filter(reply => reply.status() is not 403 | 404)
        expect not refusals.is_empty()
        for refusal in refusals {
          expect refusal.status() == 400
          if body.starts_with("\{") { expect refusal.text_at("code") == "unknown_name" }
        }
      }
    }
  })
}

test "a reservation isn't bought or canceled by a request that asks for something else" {
  with_server(() => {
    wedding = add_past_wedding("ann")
    cup = wedding.wish_for([[("CUP", 8)]])[0]
    (bo, path) = (wedding.add_guest("bo"), wedding.path)
    gift = "{path}/gifts/{wedding.give(bo, "reservations", cup, 4).int_at("id")}"
    for way in ["purchase", "outside-purchase"] {
      refusal = bo.post("{gift}/{way}", `{"quantity":1,"card":{"is_surprise":true}}`)
      expect refusal.status() == 400 and refusal.text_at("code") == "unknown_name"
    }

    expect bo.get("{path}/wishes").int_at("items.0.alternatives.0.items.0.reserved") == 4
    expect wedding.couple.get("{path}/gifts").int_at("gifts.size") == 0
    expect bo.post("{gift}/purchase", `{}`).status() == 200 and wedding.bought() == 4

    for body in [`{"quantity":1}`, "[1]"] { expect bo.post("{gift}/cancel", body).status() == 400 }
    expect wedding.bought() == 4
    expect bo.post("{gift}/cancel", "").status() == 200 and wedding.still_wanted() == [8]
  })
}

test "a pledge, a surprise, an order or a parcel isn't ended by a request with a stray field" {
  with_server(() => {
    wedding = add_past_wedding("ann")
    ids = wedding.wish_for([[("CUP", 8), ("SOFA", 1)]])
    (couple, bo, path) = (wedding.couple, wedding.add_guest("boris"), wedding.path)
    pledge = wedding.chip_in(bo, ids[1], 50_000, surprise())
    order = wedding.order(ids[0], 2, 1800).int_at("id")
    parcel = wedding.unpack(`{"sku":"CUP"}`).int_at("parcel.id")
    (cents, one) = (`{"cents":1000}`, `{"quantity":1}`)
    later = `{"reveal_at":"2030-01-01T00:00:00Z"}`
    for refusal in [
      bo.post("{path}/contributions/{pledge.int_at("id")}/withdraw", cents),
      couple.post("{path}/items/{ids[1]}/close-fund", cents),
      bo.post("{path}/cards/{pledge.int_at("card_id")}/reveal", later),
      couple.post("{path}/orders/{order}/cancel", one),
      couple.call("DELETE", "{path}/parcels/{parcel}", one),
    ] {
      expect refusal.status() == 400 and refusal.text_at("code") == "unknown_name"
    }

    gifts = couple.get("{path}/gifts")
    expect gifts.int_at("funds.0.pledged_cents") == 50_000 and not gifts.contains("boris")
    expect to_ship() == [2] and couple.get("{path}/parcels").int_at("items.0.unannounced") == 1
    expect wedding.balance() == 0
  })
}

test "a query string on a write is ignored" {
  with_server(() => {
    Party { wedding, bo, cup, .. } = add_party()
    id = wedding.give(bo, "reservations", cup, 4).int_at("id")
    expect wedding.act(bo, id, "purchase?quantity=1").int_at("quantity") == 4
    expect wedding.bought() == 4 and wedding.still_wanted() == [4, 1, 1]
  })
}
