// The shop's products, which are what a couple can wish for.
import json { Json }
import server/db { Page, Tx }
import server/http { SignedIn, Staff }
import server/owned
import server/verbs { Verbs }
import ./access { Product }
import ./units { Cents, Name, Sku }

pub fn add_routes(edit router: http.Router<Text>) {
  router.read("GET /products", list_products)
  router.change("PUT /shop/products/:sku", set_product)
}

fn list_products(_: SignedIn<Text>, paging: owned.Wanted<100>) -> Page<Product> {
  db.page<Product>(access.products(), "sku", paging.page())
}

data Listing is Json { name: Name, price_cents: Cents }

fn set_product(staff: Staff<Text>, edit tx: Tx, sku: Sku, listing: Listing) {
  tx.execute("""
    insert into {access.products_for_staff(staff)} (sku, name, price_cents)
    values ({sku}, {listing.name}, {listing.price_cents})
    on conflict (sku) do update set name = excluded.name, price_cents = excluded.price_cents
    """)
}
