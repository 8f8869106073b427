// Who is calling, and which rows they may reach. A statement takes each table from one of these
// functions, and the library adds the owner's condition, so a handler can't forget it.

import error
import json { Json }
import keys
import sha256
import sql { Row }
import server/auth
import server/db { Tx }
import server/db_group
import server/http { SignedIn, Staff }
import server/owned { Tenant }
import server/row_ids
import server/tables { Admits, OfTenant }
import server/verbs
import ./units { Cents }

// ## Callers

// In order of rank, since the library knows a role by its number.
pub type Role = customer | staff
pub Role is Json
pub Role is Row

// The first migration adds this account, which is staff.
pub const admin_id = 1

data TokenOwner is Row { id: Int, role: Role }

// The admin's token is a setting. Every other is stored, as its hash.
pub fn sign_in(request: http.SignInRequest, admin_token: keys.Key) -> auth.SignIn<Text> {
  proof = auth.verify_key("ADMIN_TOKEN", request.bearer(), admin_token) catch e {
    return auth.key_unavailable(e)
  }

  if proof is not none {
    return auth.by_proof_lookup(proof, _ => :found("{admin_id}", Int(Role.staff)))
  }

  auth.by_hash(request.bearer(), hash => {
    owner = Accounts.whole().find_by_token<TokenOwner>("token_hash", hash) else return :unknown

    // An old row may have a hash, and changing the setting wouldn't end that token.
    if owner.id == admin_id { return :unknown }
    :found("{owner.id}", Int(owner.role))
  })
}

// Staff see who gave each surprise, so they can't be in a couple.
pub check Customer { pub caller: SignedIn<Text> }

pub Customer is verbs.Caller<Text> {
  checks = ["customer"]
  fn admit(take by: SignedIn<Text>, _given: (), edit _tx: verbs.NoDatabase) -> Customer {
    if by.role != Int(Role.customer) { fail error.forbidden() }
    Customer { caller: by }
  }
}

// ## A registry's callers
// Each is admitted to the registry that the path names, and anyone who isn't in it gets 404. In a
// change, that locks the registry until the commit.

pub type Seat = couple | guest
pub Seat is Json
pub Seat is Row

data Membership is Row { role: Seat }
type Members = tables.Seats<Membership>

data InRegistry { registry: Text }

// One of the couple, or a guest.
pub check Member { pub readonly registry: Tenant }

pub Member is verbs.Caller<Text> {
  checks = ["member"]
  fn admit(take by: SignedIn<Text>, given: InRegistry, edit tx: Tx) -> Member {
    Member { registry: Members.admit_in(edit tx, by.owner(), given.registry).0 }
  }
}

pub check Couple { pub readonly registry: Tenant }

pub Couple is verbs.Caller<Text> {
  checks = ["member", "couple"]
  fn admit(take by: SignedIn<Text>, given: InRegistry, edit tx: Tx) -> Couple {
    Couple { registry: admit_as(edit tx, by, given, :couple) }
  }
}

pub check Guest { pub readonly registry: Tenant, me: auth.Owner }

pub Guest is verbs.Caller<Text> {
  checks = ["member", "guest"]
  fn admit(take by: SignedIn<Text>, given: InRegistry, edit tx: Tx) -> Guest {
    Guest { registry: admit_as(edit tx, by, given, :guest), me: by.owner() }
  }
}

fn admit_as(edit tx: Tx, by: SignedIn<Text>, given: InRegistry, seat: Seat) -> Tenant {
  (registry, membership) = Members.admit_in(edit tx, by.owner(), given.registry)
  if membership.role != seat { fail error.forbidden() }
  registry
}

// Staff, who are admitted to any registry.
pub check Shop { pub readonly registry: Tenant }

pub Shop is verbs.Caller<Text> {
  checks = ["staff"]
  fn admit(take by: Staff<Text>, given: InRegistry, edit tx: Tx) -> Shop {
    claim if succeeds {
      any Tx.lock<auth.TenantMarker>(_, locked) returned _ { identical(locked, result.registry) }
    }

    registry = error.found(owned.owner_by_row_in(edit tx, Registries.whole(), "id", given.registry))
    tx.lock(registry)
    Shop { registry }
  }
}

// Starts a registry, with this customer as the first of its couple.
pub fn found_registry(edit tx: Tx, founder: Customer) -> Couple {
  Couple { registry: owned.create_tenant(edit tx, founder.caller.owner(), Seat.couple.name) }
}

// Someone who has shown an invitation's code.
pub check Invited { pub readonly registry: Tenant, pub readonly seat: Seat }

pub fn invited_by(edit tx: Tx, code: Str) -> Invited {
  claim if succeeds {
    any Tx.lock<auth.TenantMarker>(_, locked) returned _ { identical(locked, result.registry) }
  }

  hash = sha256.sha256(code)
  registry = error.found(owned.owner_by_row_in(edit tx, Invitations.whole(), "code_hash", hash))
  tx.lock(registry)

  // The code may have been replaced during the wait for that lock.
  seat = tx.one<Seat>("select role from {Invitations.readable(registry)} where code_hash = {hash}")
  Invited { registry, seat: error.found(seat) }
}

pub fn Invited.seats(self) -> sql.Writable<Members> { Members.writable(@registry) }

// ## Writes that take no body
// The library ignores a body that a handler doesn't read, so each such write takes a NoBody. It's
// here because reading an input by hand is an opt-out.

// Nothing, or `{}`. Anything else is refused as it would be by a route that has fields.
pub type NoBody {}

data NoFields is Json {}

pub NoBody is http.Input {
  source = :body
  fn read(request: http.Request, _name: Str) -> NoBody {
    sent = request.any_sent()
    if not sent.body().is_empty() { _ = sent.read<NoFields>() }
    NoBody {}
  }
}

// ## Tables

pub type Accounts {}

Accounts is tables.OfMember {
  name = "account"
  member_column = "id"
}

// Someone who signs up has no account yet, so they can only add one.
pub fn new_accounts() -> sql.WriteOnly<Accounts, sql.ToAdd> { Accounts.whole().any_owner_insert() }

pub fn own_account(caller: SignedIn<Text>) -> sql.Rows<Accounts> {
  Accounts.readable(caller.owner())
}

pub fn Guest.account(self) -> sql.Rows<Accounts> { Accounts.readable(@me) }

fn is_admin(staff: Staff<Text>) -> Bool { staff.id == "{admin_id}" }

// Only the admin can add or change a staff account, so that other staff can be shut out.
pub fn require_may_manage(staff: Staff<Text>, role: Role) {
  if role is :staff and not is_admin(staff) {
    fail error.forbidden("only the admin can add staff or replace their tokens")
  }
}

// This refuses a write that skipped `require_may_manage`, but can't say why.
pub fn accounts_for_staff(staff: Staff<Text>) -> sql.Writable<Accounts, sql.Everyone> {
  Accounts.whole()
    .for_staff(staff)
    .restrict_to("true", after_write: "{is_admin(staff)} or role = {Role.customer}")
}

pub type Products {}
pub data Product is Json, Row { sku: Text, name: Text, price_cents: Cents }

Products is tables.Unowned {
  name = "product"
  Public = Product
}

pub fn products() -> sql.Rows<Product> { Products.readable() }

pub fn products_for_staff(staff: Staff<Text>) -> sql.Writable<Products, sql.Everyone> {
  Products.whole().for_staff(staff)
}

pub type Registries {}

Registries is OfTenant {
  name = "registry"
  tenant_column = "id"
}

pub Registries is row_ids.Table {
  fn column() -> row_ids.Column { Registries.whole().ids_in("id") }
}

pub fn registries_of(caller: SignedIn<Text>) -> sql.Rows<Registries> {
  Registries.readable_in(Members.tenants_of(caller.owner()))
}

pub fn details_of(registry: Tenant) -> sql.Rows<Registries> { Registries.readable(registry) }

pub fn Couple.details(self) -> sql.Writable<Registries> { Registries.writable(@registry) }

pub fn registries_for_staff(staff: Staff<Text>) -> sql.Rows<Registries> {
  Registries.whole().for_staff(staff).read_only()
}

pub type Invitations {}

Invitations is OfTenant {
  name = "invitation"
  tenant_column = "registry_id"
}

pub fn Couple.invitations(self) -> sql.Writable<Invitations> { Invitations.writable(@registry) }

pub type Shipments {}

Shipments is OfTenant {
  name = "shipment"
  tenant_column = "registry_id"
}

pub fn Shop.shipments(self) -> sql.Writable<Shipments> { Shipments.writable(@registry) }

pub fn shipments(registry: Tenant) -> sql.Rows<Shipments> { Shipments.readable(registry) }

pub type Parcels {}

Parcels is OfTenant {
  name = "parcel"
  tenant_column = "registry_id"
}

pub Parcels is row_ids.Table {
  Key = Int
  fn column() -> row_ids.Column { Parcels.whole().ids_in("id") }
}

pub fn parcels(registry: Tenant) -> sql.Writable<Parcels> { Parcels.writable(registry) }

pub type ParcelMatches {}

ParcelMatches is OfTenant {
  name = "parcel_match"
  tenant_column = "registry_id"
}

pub fn parcel_matches(registry: Tenant) -> sql.Writable<ParcelMatches> {
  ParcelMatches.writable(registry)
}

pub type CreditEntries {}

CreditEntries is OfTenant {
  name = "credit_entry"
  tenant_column = "registry_id"
}

// package.stet lets only ledger.stet call this.
pub fn credit_entries(registry: Tenant) -> sql.Writable<CreditEntries> {
  CreditEntries.writable(registry)
}

pub type ThankedCards {}

ThankedCards is OfTenant {
  name = "thanked_card"
  tenant_column = "registry_id"
}

pub fn Couple.thanked_cards(self) -> sql.Writable<ThankedCards> { ThankedCards.writable(@registry) }

// ## Cards
// package.stet lets only cards.stet call these.

pub type Cards {}

Cards is tables.OfAuthor {
  name = "card"
  tenant_column = "registry_id"
  author_column = "giver_id"
}

pub fn Guest.own_cards(self) -> sql.Writable<Cards> { Cards.mine(@registry, @me) }

pub fn all_cards(registry: Tenant) -> sql.Rows<Cards> { Cards.readable(registry) }

// ## Wishes' tables
// These can be read by any statement, but only written through `wish_key`.

pub type Wishes {}

Wishes is OfTenant {
  name = "wish"
  tenant_column = "registry_id"
}

pub Wishes is row_ids.Table {
  Key = Int
  fn column() -> row_ids.Column { Wishes.whole().ids_in("id") }
}

pub fn wishes(registry: Tenant) -> sql.Rows<Wishes> { Wishes.readable(registry) }

pub type Items {}

Items is OfTenant {
  name = "item"
  tenant_column = "registry_id"
}

pub Items is row_ids.Table {
  Key = Int
  fn column() -> row_ids.Column { Items.whole().ids_in("id") }
}

pub fn items(registry: Tenant) -> sql.Rows<Items> { Items.readable(registry) }

pub fn items_for_staff(staff: Staff<Text>) -> sql.Rows<Items> {
  Items.whole().for_staff(staff).read_only()
}

pub type Gifts {}

Gifts is OfTenant {
  name = "gift"
  tenant_column = "registry_id"
}

pub Gifts is row_ids.Table {
  Key = Int
  fn column() -> row_ids.Column { Gifts.whole().ids_in("id") }
}

pub fn gifts(registry: Tenant) -> sql.Rows<Gifts> { Gifts.readable(registry) }

pub fn gifts_for_staff(staff: Staff<Text>) -> sql.Rows<Gifts> {
  Gifts.whole().for_staff(staff).read_only()
}

pub type Contributions {}

Contributions is OfTenant {
  name = "contribution"
  tenant_column = "registry_id"
}

pub Contributions is row_ids.Table {
  Key = Int
  fn column() -> row_ids.Column { Contributions.whole().ids_in("id") }
}

pub fn contributions(registry: Tenant) -> sql.Rows<Contributions> {
  Contributions.readable(registry)
}

// package.stet lets only store.stet call this.
pub fn wish_key(registry: Tenant, wish_id: Int) -> db_group.Key {
  db_group.owned_tables(Wishes.writable(registry))
    .with_table(Items.writable(registry))
    .with_table(Gifts.writable(registry))
    .with_table(Contributions.writable(registry))
    .key(["{wish_id}"])
}
