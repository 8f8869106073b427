import json
import server/scenarios { Reply, TestClient, move_clock }
import ./scene {
  Party, Wedding, add_past_wedding, add_wedding, admin, invite_as, join_with, pass_the_wedding,
  race, sign_up, statuses_of, surprise, with_server,
}

with scenarios

// The cups, the pan and two sofas are all wanted together.
fn add_party_for_set(name: Str = "ann") -> Party {
  wedding = add_past_wedding(name)
  ids = wedding.wish_for([[("CUP", 8), ("PAN", 1), ("SOFA", 2)]])
  (bo, cy) = (wedding.add_guest("bo"), wedding.add_guest("cy"))
  Party { wedding, bo, cy, cup: ids[0], pan: ids[1], sofa: ids[2] }
}

// Returns the same registry, as its second partner uses it.
fn Wedding.add_partner(self) -> Wedding {
  partner = sign_up("al")
  expect join_with(partner, invite_as(@couple, @path, "couple")).status() == 201
  Wedding { ..self, couple: partner }
}

fn Wedding.receive(self, sku: Str, quantity: Int) -> Reply {
  parcel = @unpack(json.object().text("sku", sku).int("quantity", quantity).finish())
  expect parcel.int_at("parcel.unannounced") == 0
  parcel
}

// The guest buys these pieces, and they arrive in one parcel.
fn Wedding.deliver(self, guest: TestClient, item_id: Int, sku: Str, quantity: Int) -> Reply {
  _ = @buy_and_ship(guest, item_id, quantity)
  @receive(sku, quantity)
}

// Returns the list in a form such as "1 left; [ ] bo: [ ] 4 cup, [x] 1 pan".
fn Wedding.ticks(self) -> Text {
  list = json.parse(@couple.get("{@path}/thank-you-list").body)
  var parts: List<Text> = ["{list.at("notes_left").int()} left"]
  for giver in list.at("givers").items() {
    parts.push("{box_of(giver)} {giver.at("giver_name").text()}: {lines_in(giver.at("gifts"))}")
  }

  surprises = lines_in(list.at("surprises"))
  if not surprises.is_empty() { parts.push("surprises: {surprises}") }
  parts.join("; ")
}

fn box_of(entry: json.Node) -> Text {
  if entry.at("thanked").bool() { "[x]" } else { "[ ]" }
}

fn lines_in(lines: json.Node) -> Text {
  lines
    .list(f: line => "{box_of(line)} {line.at("quantity").int()} {line.at("name").text()}")
    .join(", ")
}

fn Wedding.notes_to_nobody(self) -> List<Text> {
  ["999", "nobody"].map(id => "{@path}/givers/{id}/thanked")
}

fn call_both(client: TestClient, path: Str) -> List<Reply> {
  [client.post(path, ""), client.delete(path)]
}

// ## The list

test "the thank-you list has what arrived, by giver" {
  with_server(() => {
    wedding = add_wedding("ann")
    ids = wedding.wish_for([[("CUP", 9), ("PIANO", 1), ("VASE", 1)]])
    (zed, bo, other_bo) =
      (wedding.add_guest("Zed"), wedding.add_guest("bo"), wedding.add_guest("bo"))
    cups = wedding.give(zed, "purchases", ids[0], 3).int_at("id")
    _ = wedding.give(other_bo, "outside-purchases", ids[0], 1)
    _ = wedding.give(bo, "outside-purchases", ids[2], 1)  // This never arrives.
    _ = wedding.chip_in(zed, ids[1], 700)
    _ = wedding.ship(wedding.chip_in(bo, ids[1], 300).int_at("order_id"), 1, "T1")
    _ = wedding.ship(cups, 2, "T1")
    _ = wedding.unpack(`{"sku":"CUP","quantity":3}`)
    _ = wedding.unpack(`{"sku":"PIANO"}`)
    _ = wedding.unpack(`{"sku":"GNOME","sender":"Aunt Em"}`)
    _ = wedding.take_back(cups, `{"quantity":2}`)

    path = "{wedding.path}/thank-you-list"
    expect wedding.couple.get(path).text_at("code") == "before_the_wedding"
    pass_the_wedding()
    thanks = wedding.couple.get(path)
    expect [0, 1, 2].map(i => thanks.text_at("givers.{i}.giver_name")) == ["bo", "bo", "Zed"]
    expect [0, 1, 2].map(i => thanks.int_at("givers.{i}.gifts.size")) == [1, 1, 2]
    expect thanks.int_at("givers.1.gifts.0.cents") == 300
    expect thanks.json_at("givers.2.gifts.0")
      == "\{\"gift_id\":{cups},\"name\":\"cup\",\"quantity\":2,\"thanked\":false}"
    expect thanks.int_at("givers.2.gifts.1.cents") == 700
    expect thanks.text_at("unannounced.0.sender") == "Aunt Em"
    expect bo.get(path).status() == 403
  })
}

test "a surprise joins its giver's thanks only once it's revealed" {
  with_server(() => {
    wedding = add_wedding("ann")
    cup = wedding.wish_for([[("CUP", 2)]])[0]
    bo = wedding.add_guest("boris")
    card_id =
      wedding.give(bo, "outside-purchases", cup, card: surprise(note: "Psst")).int_at("card_id")
    _ = wedding.unpack(`{"sku":"CUP"}`)
    pass_the_wedding()

    hidden = wedding.couple.get("{wedding.path}/thank-you-list")
    expect hidden.text_at("surprises.0.name") == "cup"
    expect not hidden.contains("boris") and not hidden.contains("Psst")
    _ = wedding.reveal_card(bo, card_id)
    shown = wedding.couple.get("{wedding.path}/thank-you-list")
    expect shown.int_at("surprises.size") == 0 and shown.text_at("givers.0.gifts.0.note") == "Psst"
  })
}

// ## Notes

test "either partner ticks off all that one guest gave, or forgets that, and can do so again" {
  with_server(() => {
    Party { wedding, bo, cy, cup, pan, .. } = add_party_for_set()
    partners = wedding.add_partner()
    _ = wedding.deliver(bo, cup, "CUP", 2)
    _ = wedding.deliver(bo, pan, "PAN", 1)
    _ = wedding.deliver(cy, cup, "CUP", 1)
    untouched = "2 left; [ ] bo: [ ] 2 cup, [ ] 1 pan; [ ] cy: [ ] 1 cup"
    expect wedding.ticks() == untouched

    for writer in [wedding, partners] {
      expect writer.tick_off(bo).status() == 204
      for reader in [wedding, partners] {
        expect reader.ticks() == "1 left; [x] bo: [x] 2 cup, [x] 1 pan; [ ] cy: [ ] 1 cup"
      }
    }

    for _ in 0..2 {
      expect wedding.forget_notes(bo).status() == 204
      expect wedding.ticks() == untouched
    }
  })
}

test "more pieces after a note are owed another, and a replacement isn't" {
  with_server(() => {
    Party { wedding, bo, cup, pan, .. } = add_party_for_set()
    cups = wedding.buy_and_ship(bo, cup, 4)
    _ = wedding.deliver(bo, pan, "PAN", 1)
    _ = wedding.receive("CUP", 2)
    _ = wedding.tick_off(bo)
    expect wedding.ticks() == "0 left; [x] bo: [x] 2 cup, [x] 1 pan"

    _ = wedding.receive("CUP", 2)
    expect wedding.ticks() == "1 left; [ ] bo: [ ] 4 cup, [x] 1 pan"
    _ = wedding.tick_off(bo)
    expect wedding.ticks() == "0 left; [x] bo: [x] 4 cup, [x] 1 pan"

    _ = wedding.take_back(cups, `{"quantity":1,"settle":"replace"}`)
    _ = wedding.ship(wedding.never_arrived()[0], 1, "T2")
    _ = wedding.receive("CUP", 1)
    expect wedding.ticks() == "0 left; [x] bo: [x] 4 cup, [x] 1 pan"
  })
}

test "a note outlasts its parcel, and a later note for fewer pieces" {
  with_server(() => {
    Party { wedding, bo, cup, .. } = add_party_for_set()
    parcel = wedding.deliver(bo, cup, "CUP", 4)
    _ = wedding.tick_off(bo)
    _ = wedding.remove_parcel(parcel)
    expect wedding.ticks() == "0 left"
    expect wedding.tick_off(bo).status() == 404 and wedding.forget_notes(bo).status() == 404

    _ = wedding.receive("CUP", 3)
    expect wedding.ticks() == "0 left; [x] bo: [x] 3 cup"
    expect wedding.tick_off(bo).status() == 204
    _ = wedding.receive("CUP", 1)
    expect wedding.ticks() == "0 left; [x] bo: [x] 4 cup"
  })
}

test "each share of a group gift, and each credited pledge, is ticked off by itself" {
  with_server(() => {
    Party { wedding, bo, cy, sofa, .. } = add_party_for_set()
    _ = wedding.chip_in(bo, sofa, 100_000)
    _ = wedding.ship(wedding.chip_in(cy, sofa, 20_000).int_at("order_id"), 1, "T1")
    _ = wedding.receive("SOFA", 1)
    _ = wedding.tick_off(cy)
    bos = "[ ] bo: [ ] 1 sofa"
    expect wedding.ticks() == "1 left; {bos}; [x] cy: [x] 1 sofa"

    _ = wedding.chip_in(cy, sofa, 5000)
    expect wedding.ticks() == "1 left; {bos}; [x] cy: [x] 1 sofa"
    _ = wedding.close_fund(sofa)
    expect wedding.ticks() == "2 left; {bos}; [ ] cy: [x] 1 sofa, [ ] 0 sofa"

    _ = wedding.tick_off(cy)
    _ = wedding.chip_in(cy, sofa, 5000)
    _ = wedding.close_fund(sofa)
    expect wedding.ticks() == "2 left; {bos}; [ ] cy: [x] 1 sofa, [x] 0 sofa, [ ] 0 sofa"
  })
}

test "only a guest who is due thanks can be ticked off, or counts as owed a note" {
  with_server(() => {
    Party { wedding, bo, cy, pan, .. } = add_party_for_set()
    order = wedding.buy_and_ship(bo, pan, 1)
    for path in wedding.notes_to_nobody() + [wedding.notes_to(bo), wedding.notes_to(cy)] {
      for reply in call_both(wedding.couple, path) { expect reply.status() == 404 }
    }

    expect wedding.ticks() == "0 left"
    _ = wedding.write_off(order, `{"quantity":1,"settle":"credit"}`)
    expect wedding.ticks() == "1 left; [ ] bo: [ ] 1 pan"
    _ = wedding.tick_off(bo)
    expect wedding.ticks() == "0 left; [x] bo: [x] 1 pan"
    expect wedding.unpack(`{"sku":"VASE","sender":"Bo"}`).int_at("parcel.unannounced") == 1
    expect wedding.ticks() == "0 left; [x] bo: [x] 1 pan"
  })
}

test "notes in one registry change nothing in another" {
  with_server(() => {
    (one, other) = (add_party_for_set("ann"), add_party_for_set("eve"))
    bo = one.bo
    _ = join_with(bo, other.wedding.guest_code)
    for party in [one, other] { _ = party.wedding.deliver(bo, party.cup, "CUP", 1) }
    _ = one.wedding.tick_off(bo)
    expect other.wedding.ticks() == "1 left; [ ] bo: [ ] 1 cup"
    expect other.wedding.forget_notes(bo).status() == 204
    expect one.wedding.ticks() == "0 left; [x] bo: [x] 1 cup"
  })
}

test "only the couple keeps the notes, and only after the wedding" {
  with_server(() => {
    Party { wedding, bo, cy, cup, .. } = add_party_for_set()
    _ = wedding.deliver(bo, cup, "CUP", 1)
    for (caller, status) in [(bo, 403), (cy, 403), (admin(), 404)] {
      for reply in call_both(caller, wedding.notes_to(bo)) { expect reply.status() == status }
    }

    _ = wedding.tick_off(bo)
    _ = wedding.couple.patch(wedding.path, `{"wedding_at":"2028-06-01T00:00:00Z"}`)
    for path in wedding.notes_to_nobody() + [wedding.notes_to(bo)] {
      for reply in call_both(wedding.couple, path) {
        expect reply.status() == 409 and reply.text_at("code") == "before_the_wedding"
      }
    }

    wedding.move_to_past()
    expect wedding.ticks() == "0 left; [x] bo: [x] 1 cup"
  })
}

test "forgetting takes all of one guest's notes, even for a line that has left the list" {
  with_server(() => {
    Party { wedding, bo, cy, cup, pan, .. } = add_party_for_set()
    for guest in [bo, cy] { _ = wedding.deliver(guest, cup, "CUP", 1) }
    parcel = wedding.deliver(bo, pan, "PAN", 1)
    for guest in [bo, cy] { _ = wedding.tick_off(guest) }
    _ = wedding.remove_parcel(parcel)
    expect wedding.forget_notes(bo).status() == 204
    _ = wedding.receive("PAN", 1)
    expect wedding.ticks() == "1 left; [ ] bo: [ ] 1 cup, [ ] 1 pan; [x] cy: [x] 1 cup"
  })
}

test "no note covers a surprise until it's revealed, and then its giver is owed one" {
  with_server(() => {
    Party { wedding, bo, cy, cup, pan, .. } = add_party_for_set()
    _ = wedding.deliver(bo, pan, "PAN", 1)
    card = surprise(reveal_at: "2027-03-02T09:00:00Z")
    bos = wedding.give(bo, "outside-purchases", cup, card: card).int_at("card_id")
    _ = wedding.give(cy, "outside-purchases", cup, card: card)
    _ = wedding.receive("CUP", 2)
    expect wedding.tick_off(bo).status() == 204 and wedding.tick_off(cy).status() == 404
    expect wedding.forget_notes(cy).status() == 404
    expect wedding.ticks() == "0 left; [x] bo: [x] 1 pan; surprises: [ ] 1 cup, [ ] 1 cup"

    _ = wedding.reveal_card(bo, bos)
    expect wedding.ticks() == "1 left; [ ] bo: [x] 1 pan, [ ] 1 cup; surprises: [ ] 1 cup"
    move_clock(24h)
    expect wedding.ticks() == "2 left; [ ] bo: [x] 1 pan, [ ] 1 cup; [ ] cy: [ ] 1 cup"
    _ = wedding.tick_off(cy)
    expect wedding.ticks() == "1 left; [ ] bo: [x] 1 pan, [ ] 1 cup; [x] cy: [x] 1 cup"
  })
}

test "both partners tick a guest off while a parcel is recorded" {
  with_server(() => {
    Party { wedding, bo, cy, cup, pan, .. } = add_party_for_set()
    writers = [wedding, wedding.add_partner()]
    _ = wedding.deliver(bo, pan, "PAN", 1)
    _ = wedding.buy_and_ship(cy, cup, 1)
    path = wedding.notes_to(bo)
    replies = race(3, i => {
      if i < 2 { writers[i].couple.post(path, "") } else { wedding.unpack(`{"sku":"CUP"}`) }
    })

    expect statuses_of(replies) == [204, 204, 201]
    expect wedding.ticks() == "1 left; [x] bo: [x] 1 pan; [ ] cy: [ ] 1 cup"
  })
}

test "a note that's retried with its key doesn't cover what has arrived since" {
  with_server(() => {
    Party { wedding, bo, cup, pan, .. } = add_party_for_set()
    couple = wedding.couple.with_header("idempotency-key", "the-first-note")
    _ = wedding.deliver(bo, pan, "PAN", 1)
    expect couple.post(wedding.notes_to(bo), "").status() == 204
    _ = wedding.deliver(bo, cup, "CUP", 1)
    expect couple.post(wedding.notes_to(bo), "").status() == 204
    expect wedding.ticks() == "1 left; [ ] bo: [x] 1 pan, [ ] 1 cup"
  })
}
