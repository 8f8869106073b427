import server/scenarios
import ./scene { add_wedding, admin, with_server }

with scenarios

test "a couple lists a choice between a set and a single thing" {
  with_server(() => {
    wedding = add_wedding("ann")
    _ = wedding.wish_for([[("PLATE", 4), ("BOWL", 2)], [("PLATTER", 1)]])

    // The list keeps the price that the couple saw.
    _ = admin().put("/shop/products/BOWL", `{"name":"Bowl","price_cents":9999}`)
    listed = wedding.add_guest("bo").get("{wedding.path}/wishes")
    expect listed.int_at("items.0.alternatives.0.items.1.price_cents") == 1000
    expect listed.int_at("items.0.alternatives.0.items.1.wanted") == 2
    expect listed.text_at("items.0.alternatives.1.items.0.sku") == "PLATTER"
  })
}

test "a wish needs products from the catalog that aren't listed yet" {
  with_server(() => {
    wedding = add_wedding("ann")
    _ = wedding.wish_for([[("PLATE", 4)]])
    path = "{wedding.path}/wishes"
    body = `{"title":"More","alternatives":[{"items":[{"sku":"PLATE"}]}]}`
    expect wedding.couple.post(path, body).text_at("code") == "already_listed"
    expect wedding.couple.post(path, body.replace("PLATE", "X")).text_at("code")
      == "unknown_product"
    expect wedding.couple.post(path, `{"title":"None","alternatives":[]}`).status() == 400
    expect wedding.add_guest("bo").post(path, body).status() == 403
    expect add_wedding("cy").wish_for([[("PLATE", 1)]]).size == 1
  })
}
