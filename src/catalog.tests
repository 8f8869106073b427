import server/scenarios
import ./scene { admin, sign_up, with_server }

with scenarios

test "staff keep the catalog, and customers read it" {
  with_server(() => {
    ann = sign_up("ann")
    plate = `{"name":"Plate","price_cents":1200}`
    expect ann.put("/shop/products/PLATE", plate).status() == 403
    expect admin().put("/shop/products/PLATE", plate.replace("1200", "100000001")).status() == 400
    expect admin().put("/shop/products/PLATE", plate.replace("1200", "100000000")).status() == 204
    expect admin().put("/shop/products/PLATE", plate).status() == 204
    expect admin().put("/shop/products/PLATE", plate.replace("1200", "1500")).status() == 204
    expect admin().put("/shop/products/PLATE", plate.replace("1200", "0")).status() == 400
    expect admin().put("/shop/products/plate", plate).status() == 404
    expect ann.get("/products").json_at("items")
      == `[{"sku":"PLATE","name":"Plate","price_cents":1500}]`
  })
}
