// The couple's orders from their own list, including those that replace a piece.
import error
import json { Json }
import server/db { Tx }
import server/db_group
import server/http { Created }
import server/owned { Tenant }
import server/verbs { Verbs }
import ./access { Couple, NoBody, Shop }
import ./ledger { Entry }
import ./store
import ./units { Amount, Quantity }
import ./views { GiftView }
import ./wishes { Means, OrderRequest, Wish }

pub fn add_routes(edit router: http.Router<Text>) {
  router.change("POST /registries/:registry/orders", add_order)
  router.change("POST /registries/:registry/orders/:id/cancel", cancel_order)
}

data NewOrder is Json { item_id: Int, quantity: Quantity = 1, max_charge_cents: Amount = 0 }

fn add_order(couple: Couple, edit tx: Tx, new: NewOrder) -> Created<GiftView> {
  balance_cents = ledger.balance(edit tx, couple.registry)
  means = Means { balance_cents, max_charge_cents: new.max_charge_cents }
  Created(place(edit tx, couple.registry, new.item_id, new.quantity, (wish, request) => {
    wish.place_order(request, means)
  }))
}

// Spends the credit that these pieces have just earned on the same again.
pub fn add_replacement(edit tx: Tx, shop: Shop, item_id: Int, quantity: Quantity) {
  _ = place(
    edit tx,
    shop.registry,
    item_id,
    quantity,
    (wish, request) => wish.order_replacement(request),
  )
}

// `add` returns the credit that it spends.
fn place(
  edit tx: Tx,
  registry: Tenant,
  item_id: Int,
  quantity: Quantity,
  add: pure fn(edit Wish, OrderRequest) -> Amount fails error.Error,
) -> GiftView {
  wish_id = store.wish_of_item(edit tx, registry, item_id)
  store.require_room_for_gift(edit tx, registry)
  request = OrderRequest { id: db_group.next_id(edit tx, "gift (id)"), item_id, quantity }
  (spent, saved) = store.update(edit tx, registry, wish_id, (wish, _) => add(edit wish, request))
  ledger.add(edit tx, registry, Entry { kind: :order, cents: -spent, item_id, gift_id: request.id })
  views.gift_view(saved, request.id)
}

fn cancel_order(couple: Couple, edit tx: Tx, id: Int, _: NoBody) -> GiftView {
  registry = couple.registry
  wish_id = store.wish_of_gift(edit tx, registry, id)
  (cents, saved) = store.update(edit tx, registry, wish_id, (wish, _) => wish.cancel_order(id))
  item_id = saved.gifts[id].item_id
  ledger.add(edit tx, registry, Entry { kind: :cancel, cents, item_id, gift_id: id })
  views.gift_view(saved, id)
}
