import server/scenarios
import ./scene { add_past_wedding, admin, with_server }

with scenarios

const one: Str = `{"quantity":1}`
const one_for_credit: Str = `{"quantity":1,"settle":"credit"}`

test "a settled return earns its listed price, which the couple and the shop can see" {
  with_server(() => {
    wedding = add_past_wedding("ann")
    cup = wedding.priced_wish([[("CUP", 4)]])[0]
    bo = wedding.add_guest("bo")
    order = wedding.buy_and_ship(bo, cup, 4)
    _ = admin().put("/shop/products/CUP", `{"name":"Dearer","price_cents":9999}`)
    path = "{wedding.path}/credit"
    expect wedding.take_back(order, one).status() == 200
    expect wedding.couple.get(path).body == `{"balance_cents":0,"entries":[]}`

    expect wedding.take_back(order, `{"quantity":2,"settle":"credit"}`).int_at("returned") == 3
    expect wedding.take_back(order, `{"quantity":2,"settle":"credit"}`).text_at("code")
      == "nothing_to_return"
    expect wedding.take_back(order, `{"quantity":1,"settle":"cash"}`).status() == 400
    expect wedding.balance() == 1800 and wedding.still_wanted() == [3]
    expect wedding.couple.get(path).json_at("entries")
      == "[\{\"kind\":\"return\",\"cents\":1800,\"item_id\":{cup},\"gift_id\":{order}}]"
    expect admin().get("/shop{path}").body == wedding.couple.get(path).body
    expect [path, "/shop{path}"].map(route => bo.get(route).status()) == [403, 403]
    expect add_past_wedding("eve").balance() == 0
  })
}

test "a gift from elsewhere earns nothing" {
  with_server(() => {
    wedding = add_past_wedding("ann")
    wok = wedding.priced_wish([[("WOK", 1)]])[0]
    gift = wedding.give(wedding.add_guest("cy"), "outside-purchases", wok, 1).int_at("id")
    for route in ["returns", "write-offs"] {
      path = "{wedding.path}/gifts/{gift}/{route}"
      expect wedding.couple.post(path, one_for_credit).status() == 400
    }

    expect wedding.take_back(gift, one_for_credit).status() == 403
    expect wedding.entries() == []
  })
}
