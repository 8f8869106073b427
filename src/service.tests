// Compares the whole service with the model, through its routes. After each step that's allowed,
// every list that the couple, the guests and the shop can read has to be just what's expected.
import json
import server/scenarios { Reply, TestClient, checkpoint, move_clock }
import ./model { Delivery, Label, Model, Settle, Step, Thing, Whence, Which, price, steps_of }
import ./scene { SentCard, Wedding, add_past_wedding, admin, surprise, with_server }

with scenarios

type Guest = boris | cyril
type Secrecy = open | until_revealed | for_three_days

// What the service charges for each cent in the model, where everything has one price.
const cents_each = 250

// If the step adds a card, it's this guest's. Afterward, one of the latest cards may be revealed.
data Turn { first: Note?, step: Step, guest: Guest, secrecy: Secrecy, then_reveal: CardsBack }
type CardsBack = Int where 0 <= it <= 20
type Note = thank(Guest) | forget(Guest)

// A card's note is the number of the step that added it. `id` is the service's.
data Card { id: Int, guest: Guest, hidden_until_day: Int }

// The model, and what it leaves out. Each Map's keys are the model's ids.
data World {
  wedding: Wedding,
  guests: List<TestClient>,
  item_ids: List<Int>,
  model: Model = Model {},
  cards: Map<Int, Card> = Map(),
  spent: Map<Int, Map<Int, Int>> = Map(),  // each group gift's contributions
  gift_ids: Map<Int, Int> = Map(),
  pledge_ids: Map<Int, Int> = Map(),
  parcel_ids: Map<Int, Int> = Map(),
  notes: List<(Guest, List<Due>)> = [],  // each thank-you note, and what it covered
}

fn sku_of(thing: Thing) -> Text { thing.name.upper_ascii() }

fn new_world() -> World {
  wedding = add_past_wedding("ann")
  alternatives = Thing.all.group_by(thing => thing.alternative).values()
  World {
    guests: Guest.all.map(guest => wedding.add_guest(guest.name)),
    item_ids: wedding.wish_for(
      alternatives.map(things => things.map(thing => (sku_of(thing), Int(thing.wanted)))),
      price_cents: price * cents_each,
    ),
    wedding,
  }
}

// ## Taking a step

fn Turn.card(self, id: Int) -> SentCard {
  match @secrecy {
    :open => SentCard { note: "{id}", is_surprise: false }
    :until_revealed => surprise(note: "{id}")
    :for_three_days => surprise(note: "{id}", reveal_at: "{Moment.from_ms(checkpoint().at) + 72h}")
  }
}

// The guest whose card it isn't tries first. If there's no card, both do.
fn World.post_as_giver(self, card_id: Int, route: Str) -> Reply {
  giver = @cards.get(card_id)?.guest else Guest.boris
  path = "{@wedding.path}/{route}"
  expect @guests[1 - Int(giver)].post(path, "").status() == 404
  @guests[Int(giver)].post(path, "")
}

// The shop keeps track of its own orders, and the couple of the rest. The other tries first.
fn World.post_as_keeper(
  self,
  gift: Int,
  route: Str,
  quantity: Int,
  how: Settle,
  which: Which = :unsaid,
  whence: Whence = :unsaid,
) -> Reply {
  path = "{@wedding.path}/gifts/{@gift_ids.get(gift) else 0}/{route}"
  body = json.object().int("quantity", quantity).finish()
  var shops_body = json.object().int("quantity", quantity)
  if which is not :unsaid { shops_body = shops_body.put("shipped", which is :sent) }
  if whence is not :unsaid { shops_body = shops_body.put("arrived", whence is :came) }
  if how is not :unsettled { shops_body = shops_body.text("settle", how.name) }
  callers = [(admin(), "/shop{path}", shops_body.finish()), (@wedding.couple, path, body)]
  is_shops = @model.is_shop_order(gift)
  (keeper, other) = if is_shops { (callers[0], callers[1]) } else { (callers[1], callers[0]) }
  expect other.0.post(other.1, other.2).status() is 403 | 404 | 409
  keeper.0.post(keeper.1, keeper.2)
}

fn World.send(self, turn: Turn, id: Int) -> Reply {
  target = @model.target_of(turn.step)
  gift_id = @gift_ids.get(target) else 0
  (guest, card) = (@guests[Int(turn.guest)], turn.card(id))
  match turn.step {
    :reserve(thing, n) => @wedding.give(guest, "reservations", @item_ids[Int(thing)], n, card)
    :buy(thing, n) => @wedding.give(guest, "purchases", @item_ids[Int(thing)], n, card)
    :report(thing, n, false) =>
      @wedding.give(guest, "outside-purchases", @item_ids[Int(thing)], n, card)
    :report(thing, n, true) => @wedding.confirm_outside(guest, @item_ids[Int(thing)], n, card)
    :chip_in(cents) =>
      @wedding.chip_in(guest, @item_ids[Int(Thing.piano)], cents * cents_each, card)
    :buy_reserved(_, false) => @post_as_giver(target, "gifts/{gift_id}/purchase")
    :buy_reserved(_, true) => @post_as_giver(target, "gifts/{gift_id}/outside-purchase")
    :cancel(_) => @post_as_giver(target, "gifts/{gift_id}/cancel")
    :order(thing, n, most) => @wedding.order(@item_ids[Int(thing)], n, most * cents_each)
    :cancel_order(_) => @wedding.cancel_order(gift_id)
    :withdraw(_) =>
      @post_as_giver(target, "contributions/{@pledge_ids.get(target) else 0}/withdraw")
    :close_fund => @wedding.close_fund(@item_ids[Int(Thing.piano)])
    :ship(_, n, tracking) => @wedding.ship(gift_id, n, tracking.name.upper_ascii())
    :take_back(_, n, whence, how) => @post_as_keeper(target, "returns", n, how, whence: whence)
    :write_off(_, n, which, how) => @post_as_keeper(target, "write-offs", n, how, which)
    :unpack(thing, n, label, is_confirmed) => {
      var parcel = json.object().text("sku", sku_of(thing)).int("quantity", n)
      if is_confirmed { parcel = parcel.put("confirm", true) }
      if label.tracking() is some(tracking) {
        parcel = parcel.text("tracking", tracking.name.upper_ascii())
      }

      if label is :for_gift(_, _) { parcel = parcel.int("gift_id", gift_id) }
      @wedding.unpack(parcel.finish())
    }
    :remove_parcel(_) => @wedding.remove_parcel_by_id(@parcel_ids.get(target) else 0)
    :want(thing, n, is_confirmed) => @wedding.want(@item_ids[Int(thing)], n, is_confirmed)
    :two_days_pass => {
      move_clock(48h)
      @wedding.couple.get(@wedding.path)
    }
  }
}

// Keeps the ids that the service gave, and what `model` is about to forget.
fn World.remember(edit self, turn: Turn, id: Int, reply: Reply, next: Model) {
  match turn.step {
    :reserve(_, _) | :buy(_, _) | :report(_, _, _) => @gift_ids[id] = reply.int_at("id")
    :chip_in(cents) => {
      @pledge_ids[id] = reply.int_at("id")
      if next.gift_ids.has(id) {
        @gift_ids[id] = reply.int_at("order_id")
        @spent[id] = @model.pledges
        @spent[id][id] = cents
      }
    }
    :order(thing, _, _) => {
      @gift_ids[id] = reply.int_at("id")
      if thing is :piano { @spent[id] = @model.pledges }
      return
    }
    :unpack(_, _, _, _) => {
      @parcel_ids[id] = reply.int_at("parcel.id")
      expect reply.int_at("parcel.unannounced") == next.parcels[id].gifts.count(gift => gift == id)
      if next.gift_ids.has(id) {
        @gift_ids[id] = reply.int_at("matches.{reply.int_at("matches.size") - 1}.gift_id")
      }

      return
    }
    :ship(_, _, _) | :take_back(_, _, _, _) | :write_off(_, _, _, _) => {
      // The newest gift is a replacement, or what's still unannounced of a rematched parcel.
      if next.gift_ids.has(id) {
        gifts = json.parse(@wedding.couple.get("{@wedding.path}/gifts").body).at("gifts")
        @gift_ids[id] = gifts.list(f: entry => entry.at("gift").at("id").int()).max() else 0
      }

      return
    }
    else => return
  }

  hidden_until_day = match turn.secrecy {
    :open => 0
    :for_three_days => next.day + 3
    :until_revealed => Int.max_value()
  }

  @cards[id] = Card { id: reply.int_at("card_id"), guest: turn.guest, hidden_until_day }
}

fn World.reveal_card(edit self, back: Int) {
  id = @cards.keys().reversed().get(back) else return
  expect @post_as_giver(id, "cards/{@cards[id].id}/reveal").status() == 204
  @cards[id].hidden_until_day = 0
}

fn World.keep_note(edit self, note: Note) {
  guest = match note {
    :thank(to) | :forget(to) => to
  }

  theirs = @due().filter(due => @cards[due.card_id].guest == guest and not @is_hidden(due.card_id))
  status = if theirs.is_empty() { 404 } else { 204 }
  if note is :thank(_) {
    expect @wedding.tick_off(@guests[Int(guest)]).status() == status
    @notes.push((guest, theirs))
  } else {
    expect @wedding.forget_notes(@guests[Int(guest)]).status() == status
    if status == 204 { @notes.retain(((to, _)) => to != guest) }
  }
}

test "the service agrees with the model" (turns: [Turn; 60]) {
  set_time_limit(10m)
  compare(turns)
}

test "the service's deliveries agree with the model" (
  deliveries: [Delivery; 50],
  secrecy: Secrecy,
  notes: [Note?; 50],
) {
  set_time_limit(10m)
  steps = steps_of(deliveries)
  compare(List.filled_by(steps.size, i => {
    Turn { first: notes[i % notes.size], step: steps[i], guest: :boris, secrecy, then_reveal: 20 }
  }))
}

fn compare(turns: [Turn]) {
  with_server(() => {
    var world = new_world()
    for id, turn in turns {
      if turn.first is some(note) { world.keep_note(note) }
      var next = copy world.model
      is_allowed = next.apply(turn.step, id)
      reply = world.send(turn, id)
      if not is_allowed {
        expect reply.status() is 403 | 404 | 409
        continue
      }

      expect reply.status() is 200 | 201 | 204
      if turn.step is :ship(_, _, tracking) { next.rematch(tracking, id) }
      world.remember(turn, id, reply, next)
      world.model = next
      world.check_reports()
      world.reveal_card(turn.then_reveal)
    }

    world.check_reports()
  })
}

// ## The reports
// Each is turned into lines, which are compared in any order.

type Reader = couple | shop

fn World.is_hidden(self, card_id: Int) -> Bool { @model.day < @cards[card_id].hidden_until_day }

fn World.share_line(self, card_id: Int, cents: Int, reader: Reader) -> Text {
  is_hidden = @is_hidden(card_id)
  from = if is_hidden and reader is :couple {
    " "
  } else {
    "{@cards[card_id].guest.name} {card_id}"
  }

  "from {from}, {cents * cents_each} cents, surprise: {is_hidden}"
}

// Returns the card and the cents of each of a gift's givers.
fn World.givers_of(self, gift: Int) -> List<(Int, Int)> {
  if @spent.get(gift) is some(shares) { return shares.map((card_id, cents) => (card_id, cents)) }
  if @cards.has(gift) { [(gift, 0)] } else { [] }
}

// Returns how many pieces of each gift were bought, and how many of those have come.
fn World.purchases(self) -> List<(Int, Int, Int)> {
  bought = @model.pieces.filter(piece => piece.place is not :reserved)
  bought
    .group_by(piece => piece.gift)
    .map((gift, pieces) => { (gift, pieces.size, pieces.count(piece => piece.has_come())) })
}

fn World.thanked_for(self, gift: Int) -> Int {
  @model.pieces.count(piece => piece.gift == gift and piece.is_thanked())
}

fn World.expected_gifts(self, reader: Reader, only_if_short: Bool = false) -> List<Text> {
  var lines = List<Text>()
  for (gift, bought, arrived) in @purchases() {
    if only_if_short and @thanked_for(gift) == bought { continue }
    heading = "gift {@gift_ids[gift]}, {arrived} of {bought}"
    lines.push(heading)
    if @model.payments.get(gift) is some((credit, charge)) {
      lines.push("{heading}, {credit * cents_each} credit, {charge * cents_each} charged")
    }

    for (card_id, cents) in @givers_of(gift) {
      lines.push("{heading}, {@share_line(card_id, cents, reader)}")
    }
  }

  lines.append(@fund_lines("funds", @model.pledges, reader))
  if not only_if_short {
    lines.append(@fund_lines("closed_funds", @model.credited_pledges, reader))
  }

  lines.sorted()
}

fn World.fund_lines(self, kind: Str, pledges: Map<Int, Int>, reader: Reader) -> List<Text> {
  if pledges.is_empty() { return [] }
  heading = "{kind} of {pledges.values().sum() * cents_each}"
  [heading] + pledges.map((card_id, cents) => "{heading}, {@share_line(card_id, cents, reader)}")
}

fn gifts_in(reply: Reply) -> List<Text> {
  var lines = List<Text>()
  received = json.parse(reply.body)
  for list in received.root().entries() {
    kind = list.name
    for entry in list.value.items() {
      gift = entry.at("gift")
      heading = if kind != "gifts" {
        "{kind} of {entry.at("pledged_cents").int()}"
      } else {
        "gift {gift.at("id").int()}, {gift.at("arrived").int()} of {gift.at("quantity").int()}"
      }

      lines.push(heading)
      if gift.at("credit_cents").opt_int() is some(credit) {
        lines.push("{heading}, {credit} credit, {gift.at("charged_cents").int()} charged")
      }

      for share in entry.at("givers").items() {
        from = ["giver_name", "note"].map(field => share.at("from").at(field).opt_text() else "")
        (cents, is_hidden) = (share.at("cents").opt_int() else 0, share.at("is_surprise").bool())
        lines.push("{heading}, from {from.join(" ")}, {cents} cents, surprise: {is_hidden}")
      }
    }
  }

  lines.sorted()
}

// Something that's due thanks. `gift_id` is the service's, or 0 for a credited pledge.
data Due { card_id: Int, pieces: Int, gift_id: Int, cents: Int }

fn World.due(self) -> List<Due> {
  var all = List<Due>()
  for (gift, _, _) in @purchases() {
    pieces = @thanked_for(gift)
    if pieces == 0 { continue }
    for (card_id, cents) in @givers_of(gift) {
      all.push(Due { card_id, pieces, gift_id: @gift_ids[gift], cents })
    }
  }

  for card_id, cents in @model.credited_pledges {
    all.push(Due { card_id, pieces: 0, gift_id: 0, cents })
  }

  all
}

fn World.is_covered(self, due: Due) -> Bool {
  @notes.any(((_, covered)) => {
    covered.any(then => then.card_id == due.card_id and then.pieces >= due.pieces)
  })
}

fn World.expected_thanks(self) -> List<Text> {
  var lines = List<Text>(), owed = Set<Text>()
  for due in @due() {
    lines.push(@expected_thanks_line(due))
    if not @is_hidden(due.card_id) and not @is_covered(due) {
      owed.add(@cards[due.card_id].guest.name)
    }
  }

  for name in owed { lines.push("{name} is owed a note") }
  lines.push("{owed.size} notes left")
  for id, parcel in @model.parcels {
    if parcel.gifts.has(parcel.extra) { lines.push("parcel {@parcel_ids[id]}") }
  }

  lines.sorted()
}

fn World.expected_thanks_line(self, due: Due) -> Text {
  Due { card_id, pieces, gift_id, cents } = due
  from = if @is_hidden(card_id) { " " } else { "{@cards[card_id].guest.name} {card_id}" }
  "{from}: {pieces} of gift {gift_id}, {cents * cents_each} cents, thanked: {@is_covered(due)}"
}

fn thanks_line(name: Str, thanks: json.Node) -> Text {
  (note, cents) = (thanks.at("note").opt_text() else "", thanks.at("cents").opt_int() else 0)
  gift_id = thanks.at("gift_id").opt_int() else 0
  (pieces, is_thanked) = (thanks.at("quantity").int(), thanks.at("thanked").bool())
  "{name} {note}: {pieces} of gift {gift_id}, {cents} cents, thanked: {is_thanked}"
}

fn thanks_in(reply: Reply) -> List<Text> {
  var lines = List<Text>()
  list = json.parse(reply.body)
  lines.push("{list.at("notes_left").int()} notes left")
  for giver in list.at("givers").items() {
    name = giver.at("giver_name").text()
    if not giver.at("thanked").bool() { lines.push("{name} is owed a note") }
    for thanks in giver.at("gifts").items() { lines.push(thanks_line(name, thanks)) }
  }

  for thanks in list.at("surprises").items() { lines.push(thanks_line("", thanks)) }
  for parcel in list.at("unannounced").items() { lines.push("parcel {parcel.at("id").int()}") }
  lines.sorted()
}

fn World.expected_entries(self) -> List<Text> {
  @model.entries.map(entry => {
    gift_id = entry.gift.map(gift => @gift_ids[gift]) else 0
    "{entry.kind} {entry.cents * cents_each}, item {@item_ids[Int(entry.thing)]}, gift {gift_id}"
  })
}

fn entries_in(reply: Reply) -> List<Text> {
  json.parse(reply.body).at("entries").list(f: entry => {
    (item_id, gift_id) = (entry.at("item_id").int(), entry.at("gift_id").opt_int() else 0)
    "{entry.at("kind").text()} {entry.at("cents").int()}, item {item_id}, gift {gift_id}"
  })
}

// Returns one field of each entry in a list.
fn column(reply: Reply, list: Str, field: Str) -> List<Int> {
  json.parse(reply.body).at(list).list(f: entry => entry.at(field).int())
}

fn World.check_reports(self) {
  (couple, path) = (@wedding.couple, @wedding.path)
  expect @wedding.still_wanted() == Thing.all.map(thing => @model.still_wanted(thing))
  expect gifts_in(couple.get("{path}/gifts")) == @expected_gifts(:couple)
  expect gifts_in(admin().get("/shop{path}/gifts")) == @expected_gifts(:shop)
  expect gifts_in(couple.get("{path}/never-arrived"))
    == @expected_gifts(:couple, only_if_short: true)
  expect thanks_in(couple.get("{path}/thank-you-list")) == @expected_thanks()

  statement = couple.get("{path}/credit")
  expect entries_in(statement) == @expected_entries()
  expect statement.int_at("balance_cents") == @model.balance() * cents_each

  parcels = couple.get("{path}/parcels")
  recorded = @model.parcels.keys().sorted()
  expect column(parcels, "items", "id") == recorded.map(id => @parcel_ids[id])
  expect column(parcels, "items", "unannounced") == recorded.map(id => {
    @model.parcels[id].gifts.count(gift => gift == @model.parcels[id].extra)
  })

  orders = admin().get("/shop/orders")
  unshipped = @model.pieces.filter(piece => piece.place is :unshipped).group_by(piece => piece.gift)
  expect column(orders, "items", "id") == unshipped.map((gift, _) => @gift_ids[gift])
  expect column(orders, "items", "to_ship") == unshipped.map((_, pieces) => pieces.size)

  for guest in Guest.all {
    own = @guests[Int(guest)].get("{path}/my-gifts")
    ids = @cards.filter_map((id, card) => if card.guest == guest { id } else { none })
    expect column(own, "cards", "id") == ids.map(id => @cards[id].id)
    expect column(own, "contributions", "id") == ids.filter_map(id => @pledge_ids.get(id))
    expect column(own, "gifts", "id")
      == ids.filter(id => not @pledge_ids.has(id)).map(id => @gift_ids[id])
  }
}
