// What the couple and the shop are told about the gifts, and who gave them.
import error
import json { Json }
import unicode
import server/db { Tx }
import server/http
import server/owned { Tenant }
import server/row
import server/verbs { Verbs }
import ./access { Couple, Shop }
import ./cards { Signature }
import ./parcels { Parcel }
import ./store
import ./views { GiftView }

pub fn add_routes(edit router: http.Router<Text>) {
  router.query("GET /registries/:registry/gifts", list_gifts)
  router.query("GET /registries/:registry/thank-you-list", list_thanks)
  router.query("GET /registries/:registry/never-arrived", list_never_arrived)
  router.query("GET /shop/registries/:registry/gifts", list_for_shop)
}

// One person's part in a gift. It has `cents` if they chipped in, and the couple gets no `from`
// while it's a surprise.
data Share { from: Signature?, is_surprise: Bool, cents: Int? }

data Credited { gift: GiftView, givers: List<Share> }

// The pledges toward a group gift that isn't fully funded.
data Fund { item_id: Int, name: Text, price_cents: Int, pledged_cents: Int, givers: List<Share> }

data Received is Json { gifts: List<Credited> = [], funds: List<Fund> = [] }

fn list_gifts(couple: Couple, edit tx: Tx) -> Received {
  revealed = cards.revealed(edit tx, couple)
  gather(edit tx, couple.registry, (card_id, cents) => {
    Share { from: revealed.get(card_id), is_surprise: not revealed.has(card_id), cents }
  })
}

fn list_for_shop(shop: Shop, edit tx: Tx) -> Received {
  signatures = cards.all_for_shop(edit tx, shop)
  gather(edit tx, shop.registry, (card_id, cents) => {
    (from, is_surprise) = signatures[card_id]
    Share { from, is_surprise, cents }
  })
}

// Reservations are left out, since nothing has been given yet. `share_of` is given a card's id, and
// the cents if it's a contribution's.
fn gather(edit tx: Tx, registry: Tenant, share_of: fn(Int, Int?) -> Share) -> Received {
  var received = Received {}
  for _, wish in store.load_all(edit tx, registry) {
    var by_order = Map<Int, List<Share>>(), by_item = Map<Int, List<Share>>()
    for _, given in wish.contributions {
      share = share_of(given.card_id, given.cents)
      if given.order_id is some(id) { by_order.get_or_insert(id, []).push(share) }
      if given.status is :pledged { by_item.get_or_insert(given.item_id, []).push(share) }
    }

    for id, gift in wish.gifts {
      if gift.status is not :bought { continue }
      var givers = by_order.swap_remove(id) else []
      if gift.card_id is some(card_id) { givers.push(share_of(card_id, none)) }
      received.gifts.push(Credited { gift: views.gift_view(wish, id), givers })
    }

    for item_id, givers in by_item {
      item = wish.items[item_id]
      pledged_cents = Int(wish.pledged(item_id))
      received.funds.push(Fund {
        item_id,
        name: item.name,
        price_cents: item.price_cents,
        pledged_cents,
        givers,
      })
    }
  }

  received
}

// ## After the wedding

fn require_wedding_is_over(edit tx: Tx, couple: Couple) {
  wedding_at = row.required(tx.one<Moment>("select wedding_at from {couple.details()}"))
  if Clock.now() < wedding_at { fail error.conflict(code: "before_the_wedding") }
}

// Something to say thank you for. `quantity` is how many pieces arrived, even if they were then
// returned, and `cents` is a share of a group gift.
data Thanks { gift_id: Int, name: Text, quantity: Int, cents: Int?, note: Text? }

data Giver { giver_id: Text, giver_name: Text, gifts: List<Thanks> = [] }

data ThankYouList is Json {
  givers: List<Giver>,
  surprises: List<Thanks>,  // in the list's order, which says nothing of who gave them
  unannounced: List<Parcel>,
}

fn list_thanks(couple: Couple, edit tx: Tx) -> ThankYouList {
  require_wedding_is_over(edit tx, couple)
  var by_id = Map<Text, Giver>(), surprises = List<Thanks>()
  for credited in list_gifts(couple, edit tx).gifts {
    gift = credited.gift
    if gift.arrived == 0 { continue }
    for share in credited.givers {
      thanks = Thanks {
        gift_id: gift.id.value,
        name: gift.name,
        quantity: gift.arrived,
        cents: share.cents,
        note: share.from?.note,
      }

      if share.from is some(from) {
        giver = Giver { giver_id: from.giver_id, giver_name: from.giver_name }
        by_id.get_or_insert(from.giver_id, giver).gifts.push(thanks)
      } else {
        surprises.push(thanks)
      }
    }
  }

  ThankYouList {
    givers: by_id.values().sorted_by(giver => unicode.name_key(giver.giver_name)),
    surprises,
    unannounced: tx.all<Parcel>(
      "select * from {access.parcels(couple.registry)} where unannounced > 0 order by id"
    ),
  }
}

// The purchases with pieces that haven't come, and the group gifts that were never fully funded.
fn list_never_arrived(couple: Couple, edit tx: Tx) -> Received {
  require_wedding_is_over(edit tx, couple)
  var promised = list_gifts(couple, edit tx)
  promised.gifts.retain(credited => credited.gift.arrived < credited.gift.quantity)
  promised
}
