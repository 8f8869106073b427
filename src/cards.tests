import server/scenarios { Reply, TestClient, move_clock }
import ./scene { Wedding, add_wedding, with_server }

with scenarios

fn buy_with(wedding: Wedding, guest: TestClient, item_id: Int, card: Str) -> Reply {
  guest.post("{wedding.path}/purchases", "\{\"item_id\":{item_id},\"card\":{card}}")
}

test "a surprise is hidden until its giver reveals it, even after the wedding" {
  with_server(() => {
    wedding = add_wedding("ann")
    cup = wedding.wish_for([[("CUP", 2)]])[0]
    (bo, cy) = (wedding.add_guest("boris"), wedding.add_guest("cyril"))
    card_id = buy_with(wedding, bo, cup, `{"is_surprise":true,"note":"Psst"}`).int_at("card_id")
    _ = buy_with(wedding, cy, cup, `{"note":"Hooray"}`)
    move_clock(24h * 400)

    gifts = wedding.couple.get("{wedding.path}/gifts")
    expect gifts.json_at("gifts.0.givers") == `[{"is_surprise":true}]`
    expect gifts.text_at("gifts.1.givers.0.from.giver_name") == "cyril"
    expect gifts.text_at("gifts.1.givers.0.from.note") == "Hooray"
    expect cy.get("{wedding.path}/gifts").status() == 403

    reveal_path = "{wedding.path}/cards/{card_id}/reveal"
    expect wedding.couple.post(reveal_path, "").status() == 403
    expect cy.post(reveal_path, "").status() == 404
    expect bo.post(reveal_path, "").status() == 204
    expect wedding.couple.get("{wedding.path}/gifts").text_at("gifts.0.givers.0.from.note")
      == "Psst"
  })
}

test "a surprise is revealed at the time that its giver chose" {
  with_server(() => {
    wedding = add_wedding("ann")
    cup = wedding.wish_for([[("CUP", 2)]])[0]
    bo = wedding.add_guest("boris")
    expect buy_with(wedding, bo, cup, `{"reveal_at":"2027-03-02T09:00:00Z"}`).status() == 400
    _ = buy_with(wedding, bo, cup, `{"is_surprise":true,"reveal_at":"2027-03-02T09:00:00Z"}`)
    move_clock(24h - 5m)
    expect not wedding.couple.get("{wedding.path}/gifts").contains("boris")
    move_clock(5m)
    expect wedding.couple.get("{wedding.path}/gifts").contains("boris")
  })
}

test "each share of a group gift has its own card" {
  with_server(() => {
    wedding = add_wedding("ann")
    piano = wedding.wish_for([[("PIANO", 1)]])[0]
    body = "\{\"item_id\":{piano},\"cents\":600,\"card\":\{\"is_surprise\":true}}"
    _ = wedding.add_guest("boris").post("{wedding.path}/contributions", body)
    hidden = `{"is_surprise":true,"cents":600}`
    expect wedding.couple.get("{wedding.path}/gifts").json_at("funds.0.givers.0") == hidden

    _ = wedding.chip_in(wedding.add_guest("cyril"), piano, 400)
    gifts = wedding.couple.get("{wedding.path}/gifts")
    expect gifts.int_at("funds.size") == 0 and gifts.json_at("gifts.0.givers.0") == hidden
    expect gifts.text_at("gifts.0.givers.1.from.giver_name") == "cyril"
  })
}
