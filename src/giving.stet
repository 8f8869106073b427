// The routes by which a guest gives.
import error
import format
import json { Json }
import server/db { Tx }
import server/db_group
import server/http { Created }
import server/verbs { Verbs }
import ./access { Guest, NoBody }
import ./cards { NewCard, OwnCard }
import ./store
import ./units { Cents, Quantity }
import ./views { ContributionView, GiftView }
import ./wishes { Offer, ContributionRequest, Wish }

pub fn add_routes(edit router: http.Router<Text>) {
  router.change("POST /registries/:registry/reservations", reserve)
  router.change("POST /registries/:registry/purchases", buy)
  router.change("POST /registries/:registry/gifts/:id/purchase", buy_reserved)
  router.change("POST /registries/:registry/outside-purchases", report_outside)
  router.change("POST /registries/:registry/gifts/:id/outside-purchase", buy_reserved_elsewhere)
  router.change("POST /registries/:registry/gifts/:id/cancel", cancel_gift)
  router.change("POST /registries/:registry/contributions", contribute)
  router.change("POST /registries/:registry/contributions/:id/withdraw", withdraw)
  router.change("POST /registries/:registry/cards/:id/reveal", reveal_card)
  router.query("GET /registries/:registry/my-gifts", list_own)
}

data NewGift is Json { item_id: Int, quantity: Quantity = 1, card: NewCard = NewCard {} }

fn reserve(guest: Guest, edit tx: Tx, new: NewGift) -> Created<GiftView> {
  add_gift(edit tx, guest, new, (wish, offer, now) => wish.reserve(offer, now))
}

fn buy(guest: Guest, edit tx: Tx, new: NewGift) -> Created<GiftView> {
  add_gift(edit tx, guest, new, (wish, offer, _) => wish.buy(offer))
}

data Report is Json { gift: format.Flat<NewGift>, confirm: Bool = false }

fn report_outside(guest: Guest, edit tx: Tx, new: Report) -> Created<GiftView> {
  add_gift(
    edit tx,
    guest,
    new.gift.value,
    (wish, offer, _) => wish.report_outside(offer, new.confirm),
  )
}

fn add_gift(
  edit tx: Tx,
  guest: Guest,
  new: NewGift,
  add: pure fn(edit Wish, Offer, Moment) fails error.Error,
) -> Created<GiftView> {
  wish_id = store.wish_of_item(edit tx, guest.registry, new.item_id)
  card_id = cards.sign(edit tx, guest, new.card)
  id = db_group.next_id(edit tx, "gift (id)")
  offer = Offer { id, item_id: new.item_id, quantity: new.quantity, card_id }
  (_, saved) =
    store.update(edit tx, guest.registry, wish_id, (wish, now) => add(edit wish, offer, now))
  Created(views.gift_view(saved, id))
}

fn buy_reserved(guest: Guest, edit tx: Tx, id: Int, _: NoBody) -> GiftView {
  change_own_gift(edit tx, guest, id, wish => wish.buy_reserved(id, is_elsewhere: false))
}

fn buy_reserved_elsewhere(guest: Guest, edit tx: Tx, id: Int, _: NoBody) -> GiftView {
  change_own_gift(edit tx, guest, id, wish => wish.buy_reserved(id, is_elsewhere: true))
}

fn cancel_gift(guest: Guest, edit tx: Tx, id: Int, _: NoBody) -> GiftView {
  change_own_gift(edit tx, guest, id, wish => wish.cancel(id))
}

// Someone else's gift gets 404, as if it didn't exist.
fn change_own_gift(
  edit tx: Tx,
  guest: Guest,
  id: Int,
  change: pure fn(edit Wish) fails error.Error,
) -> GiftView {
  mine = cards.ids_of(edit tx, guest)
  wish_id = error.found(tx.one<Int>("""
    select wish_id from {access.gifts(guest.registry)} where id = {id} and card_id = any({mine})
    """))
  (_, saved) = store.update(edit tx, guest.registry, wish_id, (wish, _) => change(edit wish))
  views.gift_view(saved, id)
}

data NewContribution is Json { item_id: Int, cents: Cents, card: NewCard = NewCard {} }

fn contribute(guest: Guest, edit tx: Tx, new: NewContribution) -> Created<ContributionView> {
  wish_id = store.wish_of_item(edit tx, guest.registry, new.item_id)
  request = ContributionRequest {
    id: db_group.next_id(edit tx, "contribution (id)"),
    item_id: new.item_id,
    cents: new.cents,
    card_id: cards.sign(edit tx, guest, new.card),
    order_id: db_group.next_id(edit tx, "gift (id)"),
  }

  (_, saved) = store.update(edit tx, guest.registry, wish_id, (wish, _) => wish.contribute(request))
  Created(views.contribution_view(saved, request.id))
}

fn withdraw(guest: Guest, edit tx: Tx, id: Int, _: NoBody) -> ContributionView {
  mine = cards.ids_of(edit tx, guest)
  wish_id = error.found(tx.one<Int>("""
    select wish_id from {access.contributions(guest.registry)}
    where id = {id} and card_id = any({mine})
    """))
  (_, saved) = store.update(edit tx, guest.registry, wish_id, (wish, _) => wish.withdraw(id))
  views.contribution_view(saved, id)
}

fn reveal_card(guest: Guest, edit tx: Tx, id: Int, _: NoBody) {
  claim before cards.end_surprise(_, _, card_id) { card_id == id }

  cards.end_surprise(edit tx, guest, id)
}

data OwnGifts is Json {
  gifts: List<GiftView> = [],
  contributions: List<ContributionView> = [],
  cards: List<OwnCard>,
}

fn list_own(guest: Guest, edit tx: Tx) -> OwnGifts {
  var own = OwnGifts { cards: cards.written_by(edit tx, guest) }
  mine = Set.of(own.cards.map(card => card.id))
  for _, wish in store.load_all(edit tx, guest.registry) {
    for id, gift in wish.gifts {
      if gift.card_id is some(card_id) and mine.has(card_id) {
        own.gifts.push(views.gift_view(wish, id))
      }
    }

    for id, given in wish.contributions {
      if mine.has(given.card_id) { own.contributions.push(views.contribution_view(wish, id)) }
    }
  }

  own
}
