// The couple's thank-you list, and the notes that they've ticked off it.
import error
import json { Json }
import sql { Row }
import unicode
import server/db { Tx }
import server/http
import server/verbs { Verbs }
import ./access { Couple, NoBody }
import ./attribution { Received, Share }
import ./cards
import ./parcels { Parcel }
import ./registries
import ./reports

pub fn add_routes(edit router: http.Router<Text>) {
  router.query("GET /registries/:registry/thank-you-list", list_thanks)
  router.change("POST /registries/:registry/givers/:giver_id/thanked", add_note)
  router.change("DELETE /registries/:registry/givers/:giver_id/thanked", forget_notes)
}

// ## The list

// Something to say thank you for. `quantity` is how many pieces arrived, even if they were then
// returned, or were written off and settled. `cents` is a share of a group gift, or a pledge that
// became credit, which has no gift and no pieces.
data Thanks { gift_id: Int?, name: Text, quantity: Int, cents: Int?, note: Text?, thanked: Bool }

data Giver { giver_id: Text, giver_name: Text, gifts: List<Thanks> = [], thanked: Bool = true }

data ThankYouList is Json {
  notes_left: Int,
  givers: List<Giver>,
  surprises: List<Thanks>,  // in the list's order, which says nothing of who gave them
  unannounced: List<Parcel>,
}

fn list_thanks(couple: Couple, edit tx: Tx) -> ThankYouList {
  due = load_due(edit tx, couple)
  unannounced = tx.all<Parcel>(
    "select * from {access.parcels(couple.registry)} where unannounced > 0 order by id"
  )

  by_giver(due, unannounced)
}

fn by_giver(due: [(Share, Thanks)], take unannounced: List<Parcel>) -> ThankYouList {
  // Whoever has a line that no note covered is owed one, and nobody else is.
  claim every (share, _) in due {
    if share.from is some(from) {
      any giver in result.givers { giver.giver_id == from.giver_id }
    }
  }

  claim every giver in result.givers { giver.thanked != is_owed(giver.giver_id, due) }

  // Each of them is counted once.
  claim result.givers.all_distinct(giver => giver.giver_id)
  claim result.notes_left == result.givers.count(giver => not giver.thanked)

  var by_id = Map<Text, Giver>(), surprises = List<Thanks>()
  for at, (share, thanks) in due {
    invariant every id, giver in by_id {
      giver.giver_id == id and giver.thanked != is_owed(id, due[..at])
    }

    invariant every (earlier, _) in due[..at] {
      if earlier.from is some(from) { by_id.has(from.giver_id) }
    }

    if share.from is some(from) {
      new = Giver { giver_id: from.giver_id, giver_name: from.giver_name }
      edit giver = by_id.get_or_insert(from.giver_id, new)
      giver.gifts.push(thanks)
      if not thanks.thanked { giver.thanked = false }
    } else {
      surprises.push(thanks)
    }
  }

  givers = by_id.values().sorted_by(giver => unicode.name_key(giver.giver_name))
  ThankYouList {
    notes_left: givers.count(giver => not giver.thanked),
    givers,
    surprises,
    unannounced,
  }
}

// A hidden surprise is from nobody.
spec fn is_from(share: Share, giver_id: Str) -> Bool {
  share.from is some(from) and from.giver_id == giver_id
}

spec fn is_owed(giver_id: Str, due: [(Share, Thanks)]) -> Bool {
  any (share, thanks) in due { is_from(share, giver_id) and not thanks.thanked }
}

// Returns all that's due thanks, as the couple may see it. So a hidden surprise is nobody's, and no
// note can give its giver away.
fn load_due(edit tx: Tx, couple: Couple) -> List<(Share, Thanks)> {
  registries.require_wedding_is_over(edit tx, couple)
  rows = tx.all<ThankedCard>("select * from {couple.thanked_cards()}")
  covered = Map.of(rows, row => (row.card_id, row.quantity))
  thanks_for(reports.list_gifts(couple, edit tx), covered)
}

// `covered` has the most pieces that any note covered, by their card's id.
fn thanks_for(received: Received, covered: Map<Int, Int>) -> List<(Share, Thanks)> {
  // No line is ticked off by another's note, or for more pieces than its own covered.
  claim every (share, thanks) in result {
    thanks.thanked == (covered.has(share.card_id) and covered[share.card_id] >= thanks.quantity)
  }

  var all = List<(Share, Thanks)>()
  for listed in received.gifts {
    (gift, quantity) = (listed.gift, listed.honored())
    if quantity == 0 { continue }
    for share in listed.givers {
      all.push((share, thanks_to(share, gift.id.value, gift.name, quantity, covered)))
    }
  }

  for fund in received.closed_funds {
    for share in fund.givers {
      all.push((share, thanks_to(share, none, fund.name, quantity: 0, covered)))
    }
  }

  all
}

fn thanks_to(
  share: Share,
  gift_id: Int?,
  name: Str,
  quantity: Int,
  covered: Map<Int, Int>,
) -> Thanks {
  thanked = covered.get(share.card_id) is some(most) and quantity <= most
  Thanks { gift_id, name, quantity, cents: share.cents, note: share.from?.note, thanked }
}

// ## Notes

// A line that a note covered. It's known by its card, since each gift and pledge has its own.
data ThankedCard is Row { card_id: Int, quantity: Int }

fn add_note(couple: Couple, edit tx: Tx, giver_id: Str, _: NoBody) {
  note = note_to(giver_id, load_due(edit tx, couple))

  // An earlier note may have covered more, if a parcel has since been removed.
  _ = tx.insert_all(couple.thanked_cards(), note, on_conflict: """
    (card_id) do update set quantity = greatest(thanked_card.quantity, excluded.quantity)
    """)
}

fn forget_notes(couple: Couple, edit tx: Tx, giver_id: Str, _: NoBody) {
  _ = note_to(giver_id, load_due(edit tx, couple))  // It's refused whenever a note would be.

  // A note may have covered a line that has since left the list, so this takes all of their cards.
  theirs = cards.revealed(edit tx, couple).filter((_, from) => from.giver_id == giver_id).keys()
  tx.execute("delete from {couple.thanked_cards()} where card_id = any({theirs})")
}

// Returns what a note to this guest would cover, or fails with 404 if that's nothing.
fn note_to(giver_id: Str, due: [(Share, Thanks)]) -> List<ThankedCard> {
  // It covers nobody else's line, no hidden surprise, and no piece that's still to come.
  claim if succeeds {
    every card in result {
      any (share, thanks) in due {
        is_from(share, giver_id)
          and card.card_id == share.card_id
          and card.quantity == thanks.quantity
      }
    }
  }

  // It leaves out none of theirs, and is only refused if they have none.
  claim if succeeds {
    every (share, thanks) in due {
      if is_from(share, giver_id) {
        result.has(ThankedCard { card_id: share.card_id, quantity: thanks.quantity })
      }
    }
  }

  claim succeeds == any (share, _) in due { is_from(share, giver_id) }

  var note = List<ThankedCard>()
  for (share, thanks) in due {
    if share.from?.giver_id == giver_id {
      note.push(ThankedCard { card_id: share.card_id, quantity: thanks.quantity })
    }
  }

  if note.is_empty() { fail error.not_found() }
  note
}
