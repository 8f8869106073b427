import server/scenarios { move_clock }
import ./scene { Wedding, add_wedding, with_server }

with scenarios

// Returns the first item of each suggestion.
fn suggested(wedding: Wedding, query: Str = "") -> List<Text> {
  reply = wedding.couple.get("{wedding.path}/suggestions{query}")
  List.filled_by(reply.int_at("items.size"), i => reply.text_at("items.{i}.items.0.sku"))
}

test "begun sets come first, nearest to complete at the top, and then begun funds" {
  with_server(() => {
    wedding = add_wedding("ann")
    vase = wedding.wish_for([[("VASE", 1)]])[0]
    piano = wedding.wish_for([[("PIANO", 1)]])[0]
    cup = wedding.wish_for([[("CUP", 6)]])[0]
    pot = wedding.wish_for([[("POT", 1), ("LID", 1)], [("WOK", 1)]])[0]
    bo = wedding.add_guest("bo")
    expect suggested(wedding) == ["VASE", "PIANO", "CUP", "POT", "WOK"]

    _ = wedding.chip_in(bo, piano, 1)
    _ = wedding.give(bo, "outside-purchases", cup, 2)
    _ = wedding.give(bo, "reservations", pot, 1)
    expect suggested(wedding) == ["LID", "CUP", "PIANO", "VASE"]

    move_clock(72h)
    _ = wedding.give(bo, "purchases", vase, 1)
    expect suggested(wedding) == ["CUP", "PIANO", "POT", "WOK"]
  })
}

test "a budget leaves out costlier pieces, but not group gifts" {
  with_server(() => {
    wedding = add_wedding("ann")
    _ = wedding.wish_for([[("VASE", 1)], [("PIANO", 1)]])
    expect suggested(wedding, "?max_cents=999") == ["PIANO"]
    expect suggested(wedding, "?max_cents=1000") == ["VASE", "PIANO"]
  })
}

test "a set's pieces left include those that are over the budget" {
  with_server(() => {
    wedding = add_wedding("ann")
    _ = wedding.wish_for([[("STOOL", 2), ("PIANO", 1)]])
    reply = wedding.couple.get("{wedding.path}/suggestions?max_cents=999")
    expect reply.int_at("items.0.items.size") == 1 and reply.int_at("items.0.pieces_left") == 3
  })
}
