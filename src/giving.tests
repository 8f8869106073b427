import tasks
import server/scenarios { move_clock }
import ./scene { add_wedding, with_server }

with scenarios

test "guests reserve no more than is wanted, and a canceled reservation is wanted again" {
  with_server(() => {
    wedding = add_wedding("ann")
    plate = wedding.wish_for([[("PLATE", 4)]])[0]
    (bo, cy) = (wedding.add_guest("bo"), wedding.add_guest("cy"))
    id = wedding.give(bo, "reservations", plate, 3).int_at("id")
    expect wedding.give(cy, "reservations", plate, 2).text_at("code") == "not_wanted"
    expect wedding.give(wedding.couple, "reservations", plate, 1).status() == 403
    expect wedding.still_wanted() == [1]

    expect wedding.act(cy, id, "cancel").status() == 404
    expect wedding.act(bo, id, "cancel").text_at("status") == "canceled"
    expect wedding.act(bo, id, "cancel").status() == 409
    expect wedding.still_wanted() == [4]
    expect cy.get("{wedding.path}/my-gifts").int_at("gifts.size") == 0
  })
}

test "a reservation lapses after 72 hours" {
  with_server(() => {
    wedding = add_wedding("ann")
    vase = wedding.wish_for([[("VASE", 1)]])[0]
    (bo, cy) = (wedding.add_guest("bo"), wedding.add_guest("cy"))
    _ = wedding.give(bo, "reservations", vase, 1)
    move_clock(72h - 1m)
    expect wedding.give(cy, "reservations", vase, 1).status() == 409

    move_clock(1m)
    expect wedding.still_wanted() == [1]
    expect bo.get("{wedding.path}/my-gifts").text_at("gifts.0.status") == "lapsed"
    expect wedding.give(cy, "reservations", vase, 1).status() == 201
  })
}

test "when four guests reach for two pieces at once, two get them" {
  with_server(() => {
    wedding = add_wedding("ann")
    cup = wedding.wish_for([[("CUP", 2)]])[0]
    guests = ["bo", "cy", "di", "ed"].map(name => wedding.add_guest(name))
    statuses = simulate(only: [], () => {
      tasks.map_index(4, i => wedding.give(guests[i], "reservations", cup, 1).status())
    })

    expect statuses.sorted() == [201, 201, 409, 409]
  })
}
