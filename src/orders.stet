// The routes by which the couple orders from their own list.
import json { Json }
import server/db { Tx }
import server/db_group
import server/http { Created }
import server/verbs { Verbs }
import ./access { Couple }
import ./ledger { Entry }
import ./store
import ./units { Amount, Quantity }
import ./views { GiftView }
import ./wishes { Means, Order }

pub fn add_routes(edit router: http.Router<Text>) {
  router.change("POST /registries/:registry/orders", add_order)
  router.change("POST /registries/:registry/orders/:id/cancel", cancel_order)
}

data NewOrder is Json { item_id: Int, quantity: Quantity = 1, max_charge_cents: Amount = 0 }

fn add_order(couple: Couple, edit tx: Tx, new: NewOrder) -> Created<GiftView> {
  NewOrder { item_id, quantity, max_charge_cents } = new
  registry = couple.registry
  wish_id = store.wish_of_item(edit tx, registry, item_id)
  store.require_room_for_gift(edit tx, registry)
  order = Order { id: db_group.next_id(edit tx, "gift (id)"), item_id, quantity }
  means = Means { balance_cents: ledger.balance(edit tx, registry), max_charge_cents }
  (spent, saved) =
    store.update(edit tx, registry, wish_id, (wish, _) => wish.place_order(order, means))
  ledger.add(edit tx, registry, Entry { kind: :order, cents: -spent, item_id, gift_id: order.id })
  Created(views.gift_view(saved, order.id))
}

fn cancel_order(couple: Couple, edit tx: Tx, id: Int) -> GiftView {
  registry = couple.registry
  wish_id = store.wish_of_gift(edit tx, registry, id)
  (cents, saved) = store.update(edit tx, registry, wish_id, (wish, _) => wish.cancel_order(id))
  item_id = saved.gifts[id].item_id
  ledger.add(edit tx, registry, Entry { kind: :cancel, cents, item_id, gift_id: id })
  views.gift_view(saved, id)
}
