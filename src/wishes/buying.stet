// Reserving and buying, through the registry or elsewhere.
part of wishes

const reservation_time = 72h

// What a guest asks to give. `id` is for the new gift.
pub data Offer { id: Int, item_id: Int, quantity: Quantity, card_id: Int }

fn Offer.gift(self, source: Source, status: Status) -> Gift {
  Gift { item_id: @item_id, card_id: @card_id, source, status, quantity: @quantity }
}

pub fn Wish.reserve(edit self, offer: Offer, now: Moment) {
  claim if succeeds { rules.are_kept(old self, self) }
  claim if succeeds { rules.keeps_record(old self, self) }

  @require_wanted(offer.item_id, offer.quantity, as_group_gift: false)
  gift = Gift { ..offer.gift(:registry, :reserved), expires_at: now + reservation_time }
  maps.insert(edit @gifts, offer.id, gift)
}

pub fn Wish.buy(edit self, offer: Offer) {
  claim if succeeds { rules.are_kept(old self, self) }
  claim if succeeds { rules.keeps_record(old self, self) }

  @require_wanted(offer.item_id, offer.quantity, as_group_gift: false)
  maps.insert(edit @gifts, offer.id, offer.gift(:registry, :bought))
}

pub fn Wish.buy_reserved(edit self, id: Int, is_elsewhere: Bool) {
  claim if succeeds { rules.are_kept(old self, self) }
  claim if succeeds { rules.keeps_record(old self, self) }
  claim if succeeds { rules.releases_nothing(old self, self) }

  edit gift = @gifts.get(id) else fail error.not_found()
  if gift.status is not :reserved { fail error.conflict(code: "not_reserved") }
  gift.status = :bought
  gift.expires_at = none
  if is_elsewhere { gift.source = :outside }
}

pub fn Wish.cancel(edit self, id: Int) {
  claim if succeeds { rules.are_kept(old self, self) }
  claim if succeeds { rules.keeps_record(old self, self) }

  edit gift = @gifts.get(id) else fail error.not_found()

  // A group gift's order is no one guest's to cancel.
  if gift.source is :group { fail error.not_found() }
  if gift.status is not :reserved | :bought { fail error.conflict(code: "already_ended") }
  if gift.shipped + gift.arrived + gift.written_off > 0 { fail error.conflict(code: "too_late") }
  gift.status = :canceled
}

// Every read and every change begins with this, so no job has to watch the clock.
pub fn Wish.free_lapsed(edit self, now: Moment) {
  claim rules.frees_lapsed(old self, self, now)
  claim rules.have_same_purchases(old self, self)
  claim rules.keeps_record(old self, self)
  claim if rules.all_hold(old self) { rules.all_hold(self) }

  for _, edit gift in @gifts {
    if gift.has_expired(now) { gift.status = :lapsed }
  }
}

fn Gift.has_expired(self, now: Moment) -> Bool {
  @status is :reserved and @expires_at is some(end) and end <= now
}

// ## Outside purchases

// The purchase has already happened, so it's recorded whether or not it was wanted. But it could be
// a slip, so it has to be confirmed if it would release anything.
pub fn Wish.report_outside(edit self, offer: Offer, is_confirmed: Bool) {
  claim if succeeds { rules.are_kept(old self, self) }
  claim if succeeds { rules.keeps_record(old self, self) }
  claim if succeeds and not is_confirmed { rules.releases_nothing(old self, self) }

  if @make_way(offer.item_id, offer.quantity) and not is_confirmed { fail would_release() }
  @add_outside(offer.id, offer.gift(:outside, :bought))
}

// `make_way` comes first.
fn Wish.add_outside(edit self, id: Int, gift: Gift) {
  proved require gift.source is :outside | :unannounced and gift.status is :bought
  proved require rules.adds_up(gift) and gift.returned == 0 and gift.written_off == 0
  proved require gift.credit_cents is none and gift.charged_cents is none
  spec is_ready = rules.all_hold(old self) and has_room(old self, gift.item_id, gift.quantity)

  claim if succeeds {
    every other, was in (old self).gifts { other != id and @gifts.get(other) == was }
      and every other, later in @gifts {
        if other == id { later == gift } else { (old self).gifts.get(other) == later }
      }
  }

  claim if succeeds and is_ready { rules.all_hold(self) }
  claim if succeeds {
    arrived_of(self, gift.item_id) == arrived_of(old self, gift.item_id) + gift.arrived
  }

  maps.insert(edit @gifts, id, gift)
}
