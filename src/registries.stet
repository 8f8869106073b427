// A registry, and the invitations by which a partner and the guests join it.
import error
import json { Json }
import sql { Row }
import server/auth
import server/db { Tx }
import server/http { Created, SignedIn }
import server/row
import server/row_ids { Id }
import server/verbs { Verbs }
import ./access { Couple, Customer, Member, Registries, Seat }
import ./units { Name, Paragraph }

pub fn add_routes(edit router: http.Router<Text>) {
  router.change("POST /registries", add_registry)
  router.read("GET /registries", list_registries)
  router.query("GET /registries/:registry", show_registry)
  router.change("PATCH /registries/:registry", change_registry)
  router.change("POST /registries/:registry/invitations", invite, key: :ignored)
  router.with(http.Options { sensitive: true }, group => group.change("POST /join", join))
}

const max_registries_per_account = 200
const max_guests = 2000

data Details is Json, Row { title: Name, wedding_at: Moment, address: Paragraph }
data Registry is Json, Row { id: Id<Registries>, title: Text, wedding_at: Moment, address: Text }

fn add_registry(customer: Customer, edit tx: Tx, new: Details) -> Created<Registry> {
  require_room_for_another(edit tx, customer.caller)
  couple = access.found_registry(edit tx, customer)
  Created(row.required(tx.execute_one<Registry>("""
    insert into {couple.details()} (title, wedding_at, address)
    values ({new.title}, {new.wedding_at}, {new.address}) returning *
    """)))
}

fn require_room_for_another(edit tx: Tx, caller: SignedIn<Text>) {
  tx.lock(caller.owner())
  count = row.required(tx.one<Int>("select count(*) from {access.registries_of(caller)}"))
  if count >= max_registries_per_account { fail error.conflict(code: "too_many_registries") }
}

data RegistryList is Json { items: List<Registry> }

fn list_registries(caller: SignedIn<Text>) -> RegistryList {
  registries = access.registries_of(caller)
  RegistryList { items: db.all<Registry>("select * from {registries} order by wedding_at, id") }
}

fn show_registry(member: Member, edit tx: Tx) -> Registry {
  row.required(tx.one<Registry>("select * from {access.details_of(member.registry)}"))
}

fn change_registry(couple: Couple, edit tx: Tx, patch: http.Patch<Details>) -> Registry {
  new = patch.applied_to(row.required(tx.one<Details>("select * from {couple.details()}")))
  row.required(tx.execute_one<Registry>("""
    update {couple.details()}
    set title = {new.title}, wedding_at = {new.wedding_at}, address = {new.address} returning *
    """))
}

pub fn require_wedding_is_over(edit tx: Tx, couple: Couple) {
  wedding_at = row.required(tx.one<Moment>("select wedding_at from {couple.details()}"))
  if Clock.now() < wedding_at { fail error.conflict(code: "before_the_wedding") }
}

data NewInvitation is Json { role: Seat }

// A registry has one code for each role, so a new one ends the last.
fn invite(couple: Couple, edit tx: Tx, new: NewInvitation) -> http.Response {
  code = auth.new_token()
  tx.execute("""
    insert into {couple.invitations()} (role, code_hash) values ({new.role}, {code.hash})
    on conflict (registry_id, role) do update set code_hash = excluded.code_hash
    """)
  http.json_with_token(201, "code", code)
}

data Code is Json { code: Text }
data Joined is Json { registry_id: Id<Registries>, role: Seat }

fn join(customer: Customer, edit tx: Tx, sent: Code) -> Created<Joined> {
  require_room_for_another(edit tx, customer.caller)
  invited = access.invited_by(edit tx, sent.code)
  (seats, me) = (invited.seats(), customer.caller.id)
  if tx.one<Text>("select role from {seats} where who = {me}") is not none {
    fail error.conflict(code: "already_joined")
  }

  taken = row.required(tx.one<Int>("select count(*) from {seats} where role = {invited.seat}"))
  if taken >= if invited.seat is :couple { 2 } else { max_guests } {
    fail error.conflict(code: "registry_full")
  }

  tx.execute("insert into {seats} (who, role) values ({me}, {invited.seat})")
  Created(Joined { registry_id: Id<Registries>(invited.registry.id), role: invited.seat })
}
