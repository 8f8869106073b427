// A card says who a gift is from. No other table does, and no other module reads this one.
import error
import json { Json }
import server/db { Tx }
import server/row
import ./access { Guest }
import ./units { Paragraph }

const max_cards_per_guest = 200
const max_cards_per_registry = 10_000

pub data NewCard { note: Paragraph? = none }
pub NewCard is Json

// Adds a card from this guest, and returns its id.
pub fn sign(edit tx: Tx, guest: Guest, new: NewCard) -> Int {
  mine = row.required(tx.one<Int>("select count(*) from {guest.own_cards()}"))
  all = row.required(tx.one<Int>("select count(*) from {access.all_cards(guest.registry)}"))
  if mine >= max_cards_per_guest or all >= max_cards_per_registry {
    fail error.conflict(code: "too_many_gifts")
  }

  row.required(
    tx.execute_one<Int>("insert into {guest.own_cards()} (note) values ({new.note}) returning id")
  )
}

// The ids of this guest's cards.
pub fn ids_of(edit tx: Tx, guest: Guest) -> Set<Int> {
  Set.of(tx.all<Int>("select id from {guest.own_cards()}"))
}
