// Shipments, returns and write-offs. The shop records those of its own orders, and the couple those
// of gifts from elsewhere.
import error
import json { Json }
import sql { Row }
import server/db { Page, Tx }
import server/http { Staff }
import server/owned { Tenant }
import server/verbs { Verbs }
import ./access { Couple, Shop }
import ./ledger { Entry, Kind }
import ./orders
import ./parcels
import ./store
import ./units { Amount, Quantity, Tracking }
import ./views { GiftView }
import ./wishes { Wish }

pub fn add_routes(edit router: http.Router<Text>) {
  router.read("GET /shop/orders", list_orders)
  router.change("POST /shop/registries/:registry/gifts/:id/shipments", ship)
  router.change("POST /shop/registries/:registry/gifts/:id/returns", return_order)
  router.change("POST /shop/registries/:registry/gifts/:id/write-offs", write_off_order)
  router.change("POST /registries/:registry/gifts/:id/returns", return_outside)
  router.change("POST /registries/:registry/gifts/:id/write-offs", write_off_outside)
}

data OrderToShip is Json, Row {
  id: Int,
  registry_id: Text,
  address: Text,
  sku: Text,
  to_ship: Int,
  credit_cents: Int?,
  charged_cents: Int?,
}

// The orders that have pieces left to ship, in every registry.
fn list_orders(staff: Staff<Text>, paging: owned.Wanted<100>) -> Page<OrderToShip> {
  unsent: sql.Rows<OrderToShip> = """
    select gift.id, gift.registry_id, registry.address, item.sku,
      quantity - shipped - written_off_unsent as to_ship, credit_cents, charged_cents
    from {access.gifts_for_staff(staff)}
    join {access.items_for_staff(staff)} on item.id = gift.item_id
    join {access.registries_for_staff(staff)} on registry.id = gift.registry_id
    where status = 'bought' and source in ('registry', 'group')
      and quantity > shipped + written_off_unsent
    """
  db.page<OrderToShip>(unsent, "id", paging.page())
}

data Shipment is Json { quantity: Quantity, tracking: Tracking }

fn ship(shop: Shop, edit tx: Tx, id: Int, new: Shipment) -> GiftView {
  (_, view) =
    change_gift(edit tx, shop.registry, id, by_shop: true, wish => wish.ship(id, new.quantity))
  tx.execute("""
    insert into {shop.shipments()} (gift_id, quantity, tracking)
    values ({id}, {new.quantity}, {new.tracking})
    """)

  rematched = parcels.rematch(edit tx, shop, view.item_id, new.tracking) else return view
  views.gift_view(rematched, id)
}

// How the shop makes good the pieces that were returned or written off.
type Settlement = credit | replace

// What became of some pieces, with what staff said of which ones they were.
type Fate = returned(arrived: Bool?) | written_off(shipped: Bool?)

data Return is Json { quantity: Quantity, arrived: Bool? = none, settle: Settlement? = none }

fn return_order(shop: Shop, edit tx: Tx, id: Int, sent: Return) -> GiftView {
  record_fate(edit tx, shop, id, sent.quantity, :returned(sent.arrived), sent.settle)
}

data WriteOff is Json { quantity: Quantity, shipped: Bool? = none, settle: Settlement? = none }

fn write_off_order(shop: Shop, edit tx: Tx, id: Int, sent: WriteOff) -> GiftView {
  record_fate(edit tx, shop, id, sent.quantity, :written_off(sent.shipped), sent.settle)
}

// If the pieces' replacement is refused, the whole request is rolled back.
fn record_fate(
  edit tx: Tx,
  shop: Shop,
  id: Int,
  quantity: Quantity,
  fate: Fate,
  settle: Settlement?,
) -> GiftView {
  is_settled = settle is not none
  (cents, gift) = change_gift(edit tx, shop.registry, id, by_shop: true, wish => {
    match fate {
      :returned(arrived) => wish.take_back(id, quantity, arrived, is_settled)
      :written_off(shipped) => wish.write_off(id, quantity, shipped, is_settled)
    }
  })

  kind: Kind = if fate is :returned(_) { :returned } else { :write_off }
  ledger.add(edit tx, shop.registry, Entry { kind, cents, item_id: gift.item_id, gift_id: id })
  if settle == :replace {
    orders.add_replacement(edit tx, shop, gift.item_id, quantity)
  }

  gift
}

data Pieces is Json { quantity: Quantity }

fn return_outside(couple: Couple, edit tx: Tx, id: Int, sent: Pieces) -> GiftView {
  (_, gift) = change_gift(edit tx, couple.registry, id, by_shop: false, wish => {
    wish.take_back(id, sent.quantity, arrived: none)
  })

  gift
}

fn write_off_outside(couple: Couple, edit tx: Tx, id: Int, sent: Pieces) -> GiftView {
  (_, gift) = change_gift(edit tx, couple.registry, id, by_shop: false, wish => {
    wish.write_off(id, sent.quantity, shipped: none)
  })

  gift
}

// Returns the result of `change`, and the gift as it's now stored.
fn change_gift<T: Owned>(
  edit tx: Tx,
  registry: Tenant,
  id: Int,
  by_shop: Bool,
  change: pure fn(edit Wish) -> T fails error.Error,
) -> (T, GiftView) {
  wish_id = store.wish_of_gift(edit tx, registry, id)
  (outcome, saved) = store.update(edit tx, registry, wish_id, (wish, _) => {
    if wish.gifts[id].is_shop_order() != by_shop {
      fail error.forbidden("the shop keeps track of its own orders, and the couple of the rest")
    }

    change(edit wish)
  })

  (outcome, views.gift_view(saved, id))
}
