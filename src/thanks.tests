import json
import server/scenarios { Reply, TestClient, move_clock }
import ./scene { Wedding, add_past_wedding, invite_as, join_with, sign_up, with_server }

with scenarios

// A registry whose wedding is past, with its guests and its items' ids.
data Party { wedding: Wedding, bo: TestClient, cy: TestClient, cup: Int, pan: Int, sofa: Int }

fn add_party(name: Str = "ann") -> Party {
  wedding = add_past_wedding(name)
  ids = wedding.priced_wish([[("CUP", 8), ("PAN", 1), ("SOFA", 2)]])
  (bo, cy) = (wedding.add_guest("bo"), wedding.add_guest("cy"))
  Party { wedding, bo, cy, cup: ids[0], pan: ids[1], sofa: ids[2] }
}

fn Wedding.receive(self, sku: Str, quantity: Int) -> Reply {
  parcel = @unpack(json.object().text("sku", sku).int("quantity", quantity).finish())
  expect parcel.int_at("parcel.unannounced") == 0
  parcel
}

// The guest buys these pieces, and they arrive in one parcel.
fn Wedding.deliver(self, guest: TestClient, item_id: Int, sku: Str, quantity: Int) -> Reply {
  _ = @buy_and_ship(guest, item_id, quantity)
  @receive(sku, quantity)
}

// Returns the list in a form such as "1 left; [ ] bo: [ ] 4 cup, [x] 1 pan".
fn Wedding.ticks(self) -> Text {
  list = json.parse(@couple.get("{@path}/thank-you-list").body)
  var parts: List<Text> = ["{list.at("notes_left").int()} left"]
  for giver in list.at("givers").items() {
    parts.push("{box_of(giver)} {giver.at("giver_name").text()}: {lines_in(giver.at("gifts"))}")
  }

  surprises = lines_in(list.at("surprises"))
  if not surprises.is_empty() { parts.push("surprises: {surprises}") }
  parts.join("; ")
}

fn box_of(entry: json.Node) -> Text {
  if entry.at("thanked").bool() { "[x]" } else { "[ ]" }
}

fn lines_in(lines: json.Node) -> Text {
  lines
    .list(f: line => "{box_of(line)} {line.at("quantity").int()} {line.at("name").text()}")
    .join(", ")
}

test "either partner ticks off all that one guest gave, and can do so again" {
  with_server(() => {
    Party { wedding, bo, cy, cup, pan, .. } = add_party()
    partners = Wedding { ..wedding, couple: sign_up("al") }
    _ = join_with(partners.couple, invite_as(wedding.couple, wedding.path, "couple"))
    _ = wedding.deliver(bo, cup, "CUP", 2)
    _ = wedding.deliver(bo, pan, "PAN", 1)
    _ = wedding.deliver(cy, cup, "CUP", 1)
    untouched = "2 left; [ ] bo: [ ] 2 cup, [ ] 1 pan; [ ] cy: [ ] 1 cup"
    expect wedding.ticks() == untouched

    for writer in [wedding, partners] {
      expect writer.tick_off(bo).status() == 204
      for reader in [wedding, partners] {
        expect reader.ticks() == "1 left; [x] bo: [x] 2 cup, [x] 1 pan; [ ] cy: [ ] 1 cup"
      }
    }
  })
}

test "more pieces are owed another note, and a replacement isn't" {
  with_server(() => {
    Party { wedding, bo, cup, pan, .. } = add_party()
    cups = wedding.buy_and_ship(bo, cup, 4)
    _ = wedding.deliver(bo, pan, "PAN", 1)
    _ = wedding.receive("CUP", 2)
    _ = wedding.tick_off(bo)
    expect wedding.ticks() == "0 left; [x] bo: [x] 2 cup, [x] 1 pan"

    _ = wedding.receive("CUP", 2)
    expect wedding.ticks() == "1 left; [ ] bo: [ ] 4 cup, [x] 1 pan"
    _ = wedding.tick_off(bo)
    expect wedding.ticks() == "0 left; [x] bo: [x] 4 cup, [x] 1 pan"

    _ = wedding.take_back(cups, `{"quantity":1,"settle":"replace"}`)
    _ = wedding.ship(wedding.never_arrived()[0], 1, "T2")
    _ = wedding.receive("CUP", 1)
    expect wedding.ticks() == "0 left; [x] bo: [x] 4 cup, [x] 1 pan"
  })
}

test "a note outlasts its parcel, and a later note for fewer pieces" {
  with_server(() => {
    Party { wedding, bo, cup, .. } = add_party()
    parcel = wedding.deliver(bo, cup, "CUP", 4)
    _ = wedding.tick_off(bo)
    _ = wedding.remove_parcel(parcel)
    expect wedding.ticks() == "0 left"
    expect wedding.tick_off(bo).status() == 404

    _ = wedding.receive("CUP", 3)
    expect wedding.ticks() == "0 left; [x] bo: [x] 3 cup"
    expect wedding.tick_off(bo).status() == 204
    _ = wedding.receive("CUP", 1)
    expect wedding.ticks() == "0 left; [x] bo: [x] 4 cup"
  })
}

test "each share of a group gift, and each credited pledge, is ticked off by itself" {
  with_server(() => {
    Party { wedding, bo, cy, sofa, .. } = add_party()
    _ = wedding.chip_in(bo, sofa, 100_000)
    _ = wedding.ship(wedding.chip_in(cy, sofa, 20_000).int_at("order_id"), 1, "T1")
    _ = wedding.receive("SOFA", 1)
    _ = wedding.tick_off(cy)
    bos = "[ ] bo: [ ] 1 sofa"
    expect wedding.ticks() == "1 left; {bos}; [x] cy: [x] 1 sofa"

    _ = wedding.chip_in(cy, sofa, 5000)
    expect wedding.ticks() == "1 left; {bos}; [x] cy: [x] 1 sofa"
    _ = wedding.close_fund(sofa)
    expect wedding.ticks() == "2 left; {bos}; [ ] cy: [x] 1 sofa, [ ] 0 sofa"

    _ = wedding.tick_off(cy)
    _ = wedding.chip_in(cy, sofa, 5000)
    _ = wedding.close_fund(sofa)
    expect wedding.ticks() == "2 left; {bos}; [ ] cy: [x] 1 sofa, [x] 0 sofa, [ ] 0 sofa"
  })
}

test "only a guest who is due thanks can be ticked off, or counts as owed a note" {
  with_server(() => {
    Party { wedding, bo, cy, pan, .. } = add_party()
    order = wedding.buy_and_ship(bo, pan, 1)
    nobodys = ["999", "nobody"].map(id => "{wedding.path}/givers/{id}/thanked")
    for path in nobodys + [wedding.notes_to(bo), wedding.notes_to(cy)] {
      expect wedding.couple.post(path, "").status() == 404
    }

    expect wedding.ticks() == "0 left"
    _ = wedding.write_off(order, `{"quantity":1,"settle":"credit"}`)
    expect wedding.ticks() == "1 left; [ ] bo: [ ] 1 pan"
    _ = wedding.tick_off(bo)
    expect wedding.ticks() == "0 left; [x] bo: [x] 1 pan"
    expect wedding.unpack(`{"sku":"VASE","sender":"Bo"}`).int_at("parcel.unannounced") == 1
    expect wedding.ticks() == "0 left; [x] bo: [x] 1 pan"
  })
}

test "no note covers a surprise until it's revealed, and then its giver is owed one" {
  with_server(() => {
    Party { wedding, bo, cy, cup, pan, .. } = add_party()
    _ = wedding.deliver(bo, pan, "PAN", 1)
    card = json.object().put("is_surprise", true).text("reveal_at", "2027-03-02T09:00:00Z")
    surprise = json.object().int("item_id", cup).object("card", card).finish()
    bos = bo.post("{wedding.path}/outside-purchases", surprise).int_at("card_id")
    _ = cy.post("{wedding.path}/outside-purchases", surprise)
    _ = wedding.receive("CUP", 2)
    expect wedding.tick_off(bo).status() == 204 and wedding.tick_off(cy).status() == 404
    expect wedding.ticks() == "0 left; [x] bo: [x] 1 pan; surprises: [ ] 1 cup, [ ] 1 cup"

    _ = bo.post("{wedding.path}/cards/{bos}/reveal", "")
    expect wedding.ticks() == "1 left; [ ] bo: [x] 1 pan, [ ] 1 cup; surprises: [ ] 1 cup"
    move_clock(24h)
    expect wedding.ticks() == "2 left; [ ] bo: [x] 1 pan, [ ] 1 cup; [ ] cy: [ ] 1 cup"
    _ = wedding.tick_off(cy)
    expect wedding.ticks() == "1 left; [ ] bo: [x] 1 pan, [ ] 1 cup; [x] cy: [x] 1 cup"
  })
}
