// What the couple and the shop are told about the gifts, and who gave them.
import server/db { Tx }
import server/http
import server/verbs { Verbs }
import ./access { Couple, Shop }
import ./attribution { Missing, Received }
import ./cards { ShownCard, Signature }
import ./registries
import ./store

pub fn add_routes(edit router: http.Router<Text>) {
  router.query("GET /registries/:registry/gifts", list_gifts)
  router.query("GET /registries/:registry/never-arrived", list_never_arrived)
  router.query("GET /shop/registries/:registry/gifts", list_for_shop)
}

pub fn list_gifts(couple: Couple, edit tx: Tx) -> Received {
  revealed = cards.revealed(edit tx, couple)
  attribution.gather(store.load_all(edit tx, couple.registry), id => read_as_couple(revealed, id))
}

fn read_as_couple(revealed: Map<Int, Signature>, card_id: Int) -> ShownCard {
  ShownCard { from: revealed.get(card_id), is_surprise: not revealed.has(card_id) }
}

fn list_for_shop(shop: Shop, edit tx: Tx) -> Received {
  shown = cards.all_for_shop(edit tx, shop)
  attribution.gather(store.load_all(edit tx, shop.registry), id => shown[id])
}

fn list_never_arrived(couple: Couple, edit tx: Tx) -> Missing {
  registries.require_wedding_is_over(edit tx, couple)
  revealed = cards.revealed(edit tx, couple)
  attribution.never_arrived(
    store.load_all(edit tx, couple.registry),
    id => read_as_couple(revealed, id),
  )
}
