// What the couple is told about their gifts, and who gave them.
import json { Json }
import server/db { Tx }
import server/http
import server/verbs { Verbs }
import ./access { Couple }
import ./cards { Signature }
import ./store
import ./views { GiftView }

pub fn add_routes(edit router: http.Router<Text>) {
  router.query("GET /registries/:registry/gifts", list_gifts)
}

// One person's part in a gift. It has `cents` if they chipped in, and no `from` while it's a
// surprise.
data Share { from: Signature?, is_surprise: Bool, cents: Int? }

data Credited { gift: GiftView, givers: List<Share> }

// The pledges toward a group gift that isn't fully funded.
data Fund { item_id: Int, name: Text, price_cents: Int, pledged_cents: Int, givers: List<Share> }

data Received is Json { gifts: List<Credited> = [], funds: List<Fund> = [] }

// Reservations are left out, since nothing has been given yet.
fn list_gifts(couple: Couple, edit tx: Tx) -> Received {
  revealed = cards.revealed(edit tx, couple)
  var received = Received {}
  for _, wish in store.load_all(edit tx, couple.registry) {
    var by_order = Map<Int, List<Share>>(), by_item = Map<Int, List<Share>>()
    for _, given in wish.contributions {
      share = share_of(revealed, given.card_id, given.cents)
      if given.order_id is some(id) { by_order.get_or_insert(id, []).push(share) }
      if given.status is :pledged { by_item.get_or_insert(given.item_id, []).push(share) }
    }

    for id, gift in wish.gifts {
      if gift.status is not :bought { continue }
      var givers = by_order.swap_remove(id) else []
      if gift.card_id is some(card_id) { givers.push(share_of(revealed, card_id, none)) }
      received.gifts.push(Credited { gift: views.gift_view(wish, id), givers })
    }

    for item_id, givers in by_item {
      item = wish.items[item_id]
      pledged_cents = Int(wish.pledged(item_id))
      received.funds.push(Fund {
        item_id,
        name: item.name,
        price_cents: item.price_cents,
        pledged_cents,
        givers,
      })
    }
  }

  received
}

fn share_of(revealed: Map<Int, Signature>, card_id: Int, cents: Int?) -> Share {
  Share { from: revealed.get(card_id), is_surprise: not revealed.has(card_id), cents }
}
