// Parcels that reach the couple. Either they or the shop record each product that's in one.
import error
import format
import json { Json }
import sql { Row }
import server/db { Page, Tx }
import server/db_group
import server/http { Created }
import server/owned { Tenant }
import server/row
import server/row_ids { Id }
import server/verbs { Verbs }
import ./access { Couple, NoBody, Parcels, Shop }
import ./store
import ./units { Name, Quantity, Sku, Tracking }
import ./wishes { Match, Origin, Portion, Wish }

pub fn add_routes(edit router: http.Router<Text>) {
  router.change("POST /registries/:registry/parcels", add_for_couple)
  router.change("POST /shop/registries/:registry/parcels", add_for_shop)
  router.query("GET /registries/:registry/parcels", list_parcels)
  router.change("DELETE /registries/:registry/parcels/:id", remove_parcel)
}

const max_parcels_per_registry = 5000

data NewParcel is Json {
  sku: Sku,
  quantity: Quantity = 1,
  tracking: Tracking? = none,
  gift_id: Int? = none,
  confirm: Bool = false,
}

// The couple is shown the sender, so a name that staff copied from a label could spoil a surprise.
// Only the couple can give one.
data WithSender is Json { parcel: format.Flat<NewParcel>, sender: Name? = none }

// `unannounced` counts the pieces that no guest had told the registry of.
pub data Parcel {
  id: Id<Parcels>,
  sku: Text,
  quantity: Int,
  tracking: Text?,
  sender: Text?,
  unannounced: Int,
}

pub Parcel is Json
pub Parcel is Row

data Recorded is Json { parcel: Parcel, matches: List<Portion> }

fn add_for_couple(couple: Couple, edit tx: Tx, new: WithSender) -> Created<Recorded> {
  Created(add_parcel(edit tx, couple.registry, new.parcel.value, new.sender))
}

fn add_for_shop(shop: Shop, edit tx: Tx, new: NewParcel) -> Created<Recorded> {
  Created(add_parcel(edit tx, shop.registry, new, sender: none))
}

fn add_parcel(edit tx: Tx, registry: Tenant, new: NewParcel, sender: Name?) -> Recorded {
  parcels = access.parcels(registry)
  if row.required(tx.one<Int>("select count(*) from {parcels}")) >= max_parcels_per_registry {
    fail error.conflict(code: "too_many_parcels")
  }

  // A repeat's pieces have already arrived, so this comes first, to give the plainer reason.
  is_repeat = new.tracking is some(tracking)
    and tx.one<Int>("select id from {parcels} where tracking = {tracking} and sku = {new.sku}")
      is not none
  if is_repeat { fail error.conflict(code: "already_recorded") }

  Matched { matches, unannounced, .. } = match_to_gifts(edit tx, registry, new)
  parcel = row.required(tx.execute_one<Parcel>("""
    insert into {parcels} (sku, quantity, tracking, sender, unannounced, names_gift)
    values ({new.sku}, {new.quantity}, {new.tracking}, {sender}, {unannounced},
      {new.gift_id is not none})
    returning *
    """))

  save_matches(edit tx, registry, parcel.id.value, matches)
  Recorded { parcel, matches: portions_of(matches) }
}

fn save_matches(edit tx: Tx, registry: Tenant, parcel_id: Int, matches: [Match]) {
  for found in matches {
    tx.execute("""
      insert into {access.parcel_matches(registry)} (parcel_id, gift_id, quantity, was_lost, settled)
      values ({parcel_id}, {found.gift_id}, {found.quantity}, {found.was_lost}, {found.settled})
      """)
  }
}

// A gift's lost pieces are shown with its others.
fn portions_of(matches: [Match]) -> List<Portion> {
  var portions = List<Portion>()
  for found in matches {
    if found.was_lost and portions.find_where(one => one.gift_id == found.gift_id) is some(at) {
      portions[at].quantity += found.quantity
    } else {
      portions.push(Portion { gift_id: found.gift_id, quantity: found.quantity })
    }
  }

  portions
}

data Listed is Row { id: Int, wish_id: Int }

// `wish` is as it's now stored.
data Matched { matches: List<Match>, unannounced: Int, wish: Wish? }

// A product that isn't on the list matches nothing.
fn match_to_gifts(edit tx: Tx, registry: Tenant, new: NewParcel) -> Matched {
  item = tx.one<Listed>("select * from {access.items(registry)} where sku = {new.sku}") else {
    if new.gift_id is not none { fail error.conflict(code: "not_on_the_way") }
    return Matched { matches: [], unannounced: new.quantity, wish: none }
  }

  new_gift_id = db_group.next_id(edit tx, "gift (id)")
  origin = origin_of(edit tx, registry, item.id, new)
  (matches, saved) = store.update(edit tx, registry, item.wish_id, (wish, _) => {
    wish.receive(item.id, new.quantity, origin, new_gift_id, new.confirm)
  })

  unannounced = matches.sum(found => if found.gift_id == new_gift_id { found.quantity } else { 0 })
  Matched { matches, unannounced, wish: saved }
}

fn origin_of(edit tx: Tx, registry: Tenant, item_id: Int, new: NewParcel) -> Origin {
  if new.gift_id is some(id) { return :gift(id) }
  tracking = new.tracking else return :unknown
  shipped = tx.all<Portion>("""
    select gift_id, quantity from {access.shipments(registry)}
    where tracking = {tracking}
      and gift_id in (select id from {access.gifts(registry)} where item_id = {item_id})
    order by id
    """)
  if shipped.is_empty() { :another_shop } else { :shipments(shipped) }
}

fn list_parcels(couple: Couple, edit tx: Tx, paging: owned.Wanted<100>) -> Page<Parcel> {
  tx.page<Parcel>(access.parcels(couple.registry), "id", paging.page())
}

// For a parcel that was recorded by mistake. What it matched is awaited, or written off, again.
fn remove_parcel(couple: Couple, edit tx: Tx, id: Int, _: NoBody) {
  undo_matches(edit tx, couple.registry, id)
  tx.must_change("delete from {access.parcels(couple.registry)} where id = {id}")
}

fn undo_matches(edit tx: Tx, registry: Tenant, parcel_id: Int) {
  matches = tx.execute_all<Match>(
    "delete from {access.parcel_matches(registry)} where parcel_id = {parcel_id} returning *"
  )
  first = matches.first() else return
  wish_id = store.wish_of_gift(edit tx, registry, first.gift_id)
  _ = store.update(edit tx, registry, wish_id, (wish, _) => wish.unreceive(matches))
}

data Early is Row { id: Int, sku: Sku, quantity: Quantity }

// Matches afresh the parcel, if any, that came before this shipment was recorded. That's as if the
// couple removed it and recorded it again, unconfirmed, so it stays as it is if either would be
// refused. Returns the wish if it has changed.
pub fn rematch(edit tx: Tx, shop: Shop, item_id: Int, tracking: Tracking) -> Wish? {
  registry = shop.registry
  parcel = tx.one<Early>("""
    select * from {access.parcels(registry)}
    where tracking = {tracking} and not names_gift
      and sku = (select sku from {access.items(registry)} where id = {item_id})
    """)
    else return none

  again = NewParcel { sku: parcel.sku, quantity: parcel.quantity, tracking, confirm: false }
  tx.savepoint(nested => {
    undo_matches(edit nested, registry, parcel.id)
    Matched { matches, unannounced, wish } = match_to_gifts(edit nested, registry, again)
    save_matches(edit nested, registry, parcel.id, matches)
    nested.must_change(
      "update {access.parcels(registry)} set unannounced = {unannounced} where id = {parcel.id}"
    )
    wish
  }) catch error.Error { status: 409, .. } {
    none
  }
}
