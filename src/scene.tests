// Helpers for the tests that run the real server beside an empty database, on a simulated network
// and clock. That clock starts on 2027-03-01.
import json { Json }
import sql { Sql }
import tasks
import server/db { Schema }
import server/scenarios { Reply, TestClient, anonymous, as_user, move_clock }
import server/test_db
import ./database
import ./main

const admin_token: Str = "the admin's token for tests"

pub fn with_server(scene: fn()) { with_server_after([], scene) }

// The statements run before the server starts, on a database that has had these migrations.
pub fn with_server_after(
  inserts: [Sql],
  migrations: [db.Step] = database.Migrations.steps,
  scene: fn(),
) {
  test_db.run(
    main.main,
    migrations,
    settings: ["ADMIN_TOKEN={admin_token}"],
    inserts: inserts,
    scene,
  )
}

// Sends `n` requests at once, and returns their replies in the order of their numbers. The test is
// run many times, with the requests overlapping in different ways and with no faults.
pub fn race(n: Int, send: concurrent fn(Int) -> Reply) -> List<Reply> {
  simulate(only: [], () => tasks.map_index(n, send))
}

pub fn statuses_of(replies: [Reply]) -> List<Int> { replies.map(reply => reply.status()) }

pub fn with_token(name: Str, token: Str) -> TestClient {
  as_user(name).with_header("authorization", "Bearer {token}")
}

pub fn admin() -> TestClient { with_token("admin", admin_token) }

pub fn sign_up(name: Str) -> TestClient {
  reply = anonymous().post("/sign-up", json.object().text("name", name).finish())
  with_token(name, reply.text_at("token"))
}

// A registry, with the path that its routes begin with.
pub data Wedding { couple: TestClient, path: Text, guest_code: Text }

// The wedding is on 2027-06-01.
pub fn add_wedding(name: Str) -> Wedding {
  couple = sign_up(name)
  body = json.object()
    .text("title", "{name}'s wedding")
    .text("wedding_at", "2027-06-01T12:00:00Z")
    .text("address", "{name}'s house")
    .finish()
  path = "/registries/{couple.post("/registries", body).text_at("id")}"
  Wedding { couple, path, guest_code: invite_as(couple, path, "guest") }
}

// The wedding is over, so that every report can be read.
pub fn add_past_wedding(name: Str) -> Wedding {
  wedding = add_wedding(name)
  wedding.move_to_past()
  wedding
}

pub fn Wedding.move_to_past(self) {
  expect @couple.patch(@path, `{"wedding_at":"2027-01-01T00:00:00Z"}`).status() == 200
}

// Lets time pass until the day after the usual date.
pub fn pass_the_wedding() { move_clock(24h * 93) }

// Returns the invitation's code.
pub fn invite_as(couple: TestClient, path: Str, role: Str) -> Text {
  couple.post("{path}/invitations", json.object().text("role", role).finish()).text_at("code")
}

pub fn join_with(client: TestClient, code: Str) -> Reply {
  client.post("/join", json.object().text("code", code).finish())
}

pub fn Wedding.add_guest(self, name: Str) -> TestClient {
  guest = sign_up(name)
  expect join_with(guest, @guest_code).status() == 201
  guest
}

// Any other product costs 1,000 cents.
const usual_prices: Map<Text, Int> =
  Map.of_pairs([("CUP", 900), ("PAN", 6000), ("WOK", 5000), ("SOFA", 120_000)])

// Puts a product in the catalog, at its usual price unless it's given one.
pub fn add_product(sku: Str, price_cents: Int? = none) {
  price = price_cents else usual_prices.get(sku) else 1000
  body = json.object().text("name", sku.lower_ascii()).int("price_cents", price).finish()
  expect admin().put("/shop/products/{sku}", body).status() == 204
}

data WantedItem { sku: Text, wanted: Int, is_group_gift: Bool }
data WantedItems { items: List<WantedItem> }
data WishBody is Json { title: Text, alternatives: List<WantedItems> }

// Lists a wish, whose alternatives are given as codes and numbers wanted. Each product is put in
// the catalog, and a PIANO or a SOFA is a group gift. Returns the items' ids.
pub fn Wedding.wish_for(
  self,
  alternatives: [List<(Text, Int)>],
  price_cents: Int? = none,
) -> List<Int> {
  var body = WishBody { title: "For {@couple.name}", alternatives: [] }
  for items in alternatives {
    for (sku, _) in items { add_product(sku, price_cents) }
    body.alternatives.push(WantedItems {
      items: items.map(((sku, wanted)) => WantedItem {
        sku,
        wanted,
        is_group_gift: sku == "PIANO" or sku == "SOFA",
      }),
    })
  }

  reply = @couple.post("{@path}/wishes", json.encode(body))
  var ids = List<Int>()
  for a, items in alternatives {
    for i in 0..items.size { ids.push(reply.int_at("alternatives.{a}.items.{i}.id")) }
  }

  ids
}

// A registry, with its guests and its items' ids.
pub data Party { wedding: Wedding, bo: TestClient, cy: TestClient, cup: Int, sofa: Int, pan: Int }

// The wedding is past. One wish is for 8 cups, and another for either a sofa or a pan. A wok is in
// the catalog, and not on the list.
pub fn add_party() -> Party {
  wedding = add_past_wedding("ann")
  cup = wedding.wish_for([[("CUP", 8)]])[0]
  either = wedding.wish_for([[("SOFA", 1)], [("PAN", 1)]])
  add_product("WOK")
  (bo, cy) = (wedding.add_guest("bo"), wedding.add_guest("cy"))
  Party { wedding, bo, cy, cup, sofa: either[0], pan: either[1] }
}

pub fn Wedding.want(self, item_id: Int, wanted: Int, is_confirmed: Bool = false) -> Reply {
  var body = json.object().int("wanted", wanted)
  if is_confirmed { body = body.put("confirm", true) }
  @couple.patch("{@path}/items/{item_id}", body.finish())
}

// In a card or a gift's body, a field that's none is left out of the request.
pub data SentCard { note: Text? = none, is_surprise: Bool? = none, reveal_at: Text? = none }
pub SentCard is Json

pub fn surprise(note: Text? = none, reveal_at: Text? = none) -> SentCard {
  SentCard { note, is_surprise: true, reveal_at }
}

// Its note names the guest, so that a test which looks for leaks can tell whose it is.
pub fn surprise_from(guest: TestClient) -> SentCard {
  surprise(note: "From {guest.name}", reveal_at: "2030-01-01T00:00:00Z")
}

data GiftBody is Json {
  item_id: Int,
  card: SentCard?,
  quantity: Int? = none,
  cents: Int? = none,
  confirm: Bool? = none,
}

// `way` is the end of a route's path, such as "reservations".
pub fn Wedding.give(
  self,
  guest: TestClient,
  way: Str,
  item_id: Int,
  quantity: Int? = none,
  card: SentCard? = none,
) -> Reply {
  guest.post("{@path}/{way}", json.encode(GiftBody { item_id, quantity, card }))
}

// Reports an outside purchase, whatever it releases.
pub fn Wedding.confirm_outside(
  self,
  guest: TestClient,
  item_id: Int,
  quantity: Int,
  card: SentCard? = none,
) -> Reply {
  body = GiftBody { item_id, quantity, card, confirm: true }
  guest.post("{@path}/outside-purchases", json.encode(body))
}

pub fn Wedding.chip_in(
  self,
  guest: TestClient,
  item_id: Int,
  cents: Int,
  card: SentCard? = none,
) -> Reply {
  guest.post("{@path}/contributions", json.encode(GiftBody { item_id, cents, card }))
}

pub fn Wedding.withdraw(self, guest: TestClient, pledge_id: Int) -> Reply {
  guest.post("{@path}/contributions/{pledge_id}/withdraw", "")
}

pub fn Wedding.reveal_card(self, guest: TestClient, card_id: Int) -> Reply {
  guest.post("{@path}/cards/{card_id}/reveal", "")
}

pub fn Wedding.act(self, client: TestClient, gift_id: Int, action: Str) -> Reply {
  client.post("{@path}/gifts/{gift_id}/{action}", "")
}

pub fn Wedding.ship(self, gift_id: Int, quantity: Int, tracking: Str) -> Reply {
  body = json.object().int("quantity", quantity).text("tracking", tracking).finish()
  admin().post("/shop{@path}/gifts/{gift_id}/shipments", body)
}

// Returns the id of a purchase that has been shipped under T1.
pub fn Wedding.buy_and_ship(self, guest: TestClient, item_id: Int, quantity: Int) -> Int {
  order = @give(guest, "purchases", item_id, quantity).int_at("id")
  expect @ship(order, quantity, "T1").status() == 200
  order
}

pub fn Wedding.write_off(self, order_id: Int, body: Str) -> Reply {
  admin().post("/shop{@path}/gifts/{order_id}/write-offs", body)
}

pub fn Wedding.take_back(self, order_id: Int, body: Str) -> Reply {
  admin().post("/shop{@path}/gifts/{order_id}/returns", body)
}

// These two are the couple's, for a gift from elsewhere.
pub fn Wedding.write_off_outside(self, gift_id: Int, body: Str) -> Reply {
  @couple.post("{@path}/gifts/{gift_id}/write-offs", body)
}

pub fn Wedding.take_back_outside(self, gift_id: Int, body: Str) -> Reply {
  @couple.post("{@path}/gifts/{gift_id}/returns", body)
}

pub fn Wedding.unpack(self, parcel: Str) -> Reply { @couple.post("{@path}/parcels", parcel) }

pub fn Wedding.unpack_at_shop(self, parcel: Str) -> Reply {
  admin().post("/shop{@path}/parcels", parcel)
}

// `recorded` is the reply that added it.
pub fn Wedding.remove_parcel(self, recorded: Reply) -> Reply {
  @remove_parcel_by_id(recorded.int_at("parcel.id"))
}

pub fn Wedding.remove_parcel_by_id(self, parcel_id: Int) -> Reply {
  @couple.delete("{@path}/parcels/{parcel_id}")
}

// Returns that number for the list's first item.
pub fn Wedding.bought(self) -> Int {
  @couple.get("{@path}/wishes").int_at("items.0.alternatives.0.items.0.bought")
}

// Returns that number for every item, in the list's order.
pub fn Wedding.still_wanted(self) -> List<Int> {
  var numbers = List<Int>()
  listed = json.parse(@couple.get("{@path}/wishes").body)
  for wish in listed.at("items").items() {
    for alternative in wish.at("alternatives").items() {
      for item in alternative.at("items").items() { numbers.push(item.at("still_wanted").int()) }
    }
  }

  numbers
}

// Returns the number that's left to ship of each order.
pub fn to_ship() -> List<Int> {
  json.parse(admin().get("/shop/orders").body).at("items").list(f: one => one.at("to_ship").int())
}

// Returns a line such as "bo 2" for each gift whose giver is thanked.
pub fn Wedding.thanked(self) -> List<Text> {
  var lines = List<Text>()
  list = json.parse(@couple.get("{@path}/thank-you-list").body)
  for giver in list.at("givers").items() {
    for thanks in giver.at("gifts").items() {
      lines.push("{giver.at("giver_name").text()} {thanks.at("quantity").int()}")
    }
  }

  lines
}

// The path of the couple's notes to this guest.
pub fn Wedding.notes_to(self, guest: TestClient) -> Text {
  "{@path}/givers/{guest.get("/me").int_at("id")}/thanked"
}

pub fn Wedding.tick_off(self, guest: TestClient) -> Reply { @couple.post(@notes_to(guest), "") }

pub fn Wedding.forget_notes(self, guest: TestClient) -> Reply { @couple.delete(@notes_to(guest)) }

// Returns the gifts' ids.
pub fn Wedding.never_arrived(self) -> List<Int> {
  missing = json.parse(@couple.get("{@path}/never-arrived").body)
  missing.at("gifts").list(f: listed => listed.at("gift").at("id").int())
}

// Returns the name and the cents of each giver at this place in the reply.
pub fn shares_at(reply: Reply, place: Str) -> List<Text> {
  List.filled_by(reply.int_at("{place}.givers.size"), i => {
    share = "{place}.givers.{i}"
    "{reply.text_at("{share}.from.giver_name")} {reply.int_at("{share}.cents")}"
  })
}

// ## Credit

pub fn Wedding.order(self, item_id: Int, quantity: Int, max_charge_cents: Int? = none) -> Reply {
  var body = json.object().int("item_id", item_id).int("quantity", quantity)
  if max_charge_cents is some(cents) { body = body.int("max_charge_cents", cents) }
  @couple.post("{@path}/orders", body.finish())
}

pub fn Wedding.cancel_order(self, id: Int) -> Reply {
  @couple.post("{@path}/orders/{id}/cancel", "")
}

pub fn Wedding.close_fund(self, item_id: Int) -> Reply {
  @couple.post("{@path}/items/{item_id}/close-fund", "")
}

// Returns the credit and the charge of the order whose fields begin with `prefix`.
pub fn payment_in(reply: Reply, prefix: Str = "") -> (Int, Int) {
  (reply.int_at("{prefix}credit_cents"), reply.int_at("{prefix}charged_cents"))
}

pub fn Wedding.balance(self) -> Int { @couple.get("{@path}/credit").int_at("balance_cents") }

// Returns a line such as "return 900" for each of the statement's entries.
pub fn Wedding.entries(self) -> List<Text> {
  json.parse(@couple.get("{@path}/credit").body)
    .at("entries")
    .list(f: entry => { "{entry.at("kind").text()} {entry.at("cents").int()}" })
}
