// A card says who a gift is from. No other table does, and no other module reads this one, so
// whatever the couple is told about givers comes from `revealed`.
import error
import json { Json }
import sql { Row }
import server/db { Tx }
import server/row
import ./access { Couple, Guest, Shop }
import ./store
import ./units { Paragraph }

// ## For guests

const max_cards_per_guest = 200

// A surprise stays hidden until its giver reveals it, or until `reveal_at` if it has one.
pub data NewCard { note: Paragraph? = none, is_surprise: Bool = false, reveal_at: Moment? = none }
pub NewCard is Json { null_is_none = false }

// Adds a card from this guest, and returns its id.
pub fn sign(edit tx: Tx, guest: Guest, new: NewCard) -> Int {
  error.check(new.is_surprise or new.reveal_at is none, "only a surprise has a reveal_at")
  mine = row.required(tx.one<Int>("select count(*) from {guest.own_cards()}"))
  if mine >= max_cards_per_guest { fail error.conflict(code: "too_many_gifts") }
  store.require_room_for_gift(edit tx, guest.registry)

  name = row.required(tx.one<Text>("select name from {guest.account()}"))
  row.required(tx.execute_one<Int>("""
    insert into {guest.own_cards()} (giver_name, note, is_surprise, reveal_at)
    values ({name}, {new.note}, {new.is_surprise}, {new.reveal_at}) returning id
    """))
}

pub data OwnCard { id: Int, note: Text?, is_surprise: Bool, reveal_at: Moment? }
pub OwnCard is Json
pub OwnCard is Row

pub fn written_by(edit tx: Tx, guest: Guest) -> List<OwnCard> {
  tx.all<OwnCard>("select * from {guest.own_cards()} order by id")
}

pub fn ids_of(edit tx: Tx, guest: Guest) -> List<Int> {
  tx.all<Int>("select id from {guest.own_cards()}")
}

pub fn end_surprise(edit tx: Tx, guest: Guest, id: Int) {
  tx.must_change(
    "update {guest.own_cards()} set is_surprise = false, reveal_at = null where id = {id}"
  )
}

// ## For the couple

pub data Signature { giver_id: Text, giver_name: Text, note: Text? }
pub Signature is Json
pub Signature is Row

// A card as one reader may see it. While it's a surprise, only the shop is told whom it's from.
pub data ShownCard { from: Signature?, is_surprise: Bool }

data Card is Row { id: Int, signature: Signature, is_surprise: Bool, reveal_at: Moment? }

// Returns the signatures that the couple may see, by their cards' ids.
pub fn revealed(edit tx: Tx, couple: Couple) -> Map<Int, Signature> {
  // Nothing is added to those that are picked out, and they're picked by the real time.
  claim if succeeds {
    any revealed_among(_, now) returned shown {
      identical(result, shown) and Clock.now returned now
    }
  }

  // Only the database can make it fail, so no refusal depends on what's on a card.
  claim if fails { Tx.all failed _ }

  cards = tx.all<Card>("select * from {access.all_cards(couple.registry)} order by id")
  revealed_among(cards, Clock.now())
}

fn revealed_among(cards: [Card], now: Moment) -> Map<Int, Signature> {
  // Each signature that's shown is its own card's, and isn't a surprise any longer.
  claim every id, signature in result {
    any card in cards {
      card.id == id and card.signature == signature and not is_secret(card, now)
    }
  }

  // No other is held back.
  claim every card in cards { is_secret(card, now) or result.has(card.id) }

  Map.of_pairs(cards.filter_map(card => card.entry_if_shown(now)))
}

fn Card.entry_if_shown(self, now: Moment) -> (Int, Signature)? {
  is_shown = not @is_surprise or (@reveal_at is some(time) and time <= now)
  if is_shown { (@id, @signature) } else { none }
}

// Who signed a surprise, what they wrote and when they'll reveal it make no difference to what the
// couple is given, even to its order.
pub proof fn secrets_make_no_difference(one: [Card], other: [Card], now: Moment) {
  require one.size == other.size
  require every i, card in one {
    identical(card, other[i]) or (is_secret(card, now) and is_secret(other[i], now))
  }

  claim identical(revealed_among(one, now), revealed_among(other, now))
}

spec fn is_secret(card: Card, now: Moment) -> Bool {
  card.is_surprise and match card.reveal_at {
    some(time) => now < time
    none => true
  }
}

// ## For the shop

// Returns every signature, since the shop has to know whom to charge, and whether it's still a
// surprise that the shop must keep.
pub fn all_for_shop(edit tx: Tx, shop: Shop) -> Map<Int, ShownCard> {
  cards = tx.all<Card>("select * from {access.all_cards(shop.registry)}")
  shown = revealed_among(cards, Clock.now())
  Map.of(cards, card => {
    (card.id, ShownCard { from: card.signature, is_surprise: not shown.has(card.id) })
  })
}
