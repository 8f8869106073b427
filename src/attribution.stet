// Who gave each gift, and how much. The shop charges by these lists, and the couple thanks by them.
// Nothing here reads the database or the clock.
import json { Json }
import ./cards { ShownCard, Signature }
import ./rules
import ./views { GiftView }
import ./wishes { Contribution, Gift, PledgeStatus, Wish }

// One person's part in a gift. It has `cents` if they chipped in, and the couple gets no `from`
// while it's a surprise.
pub data Share { card_id: Int = 0, from: Signature?, is_surprise: Bool, cents: Int? }
pub Share is Json { skip card_id }  // A field that's skipped has to have a default.

// `settled` counts the written-off pieces that the shop has made good, if there are any.
pub data AttributedGift { gift: GiftView, givers: List<Share>, settled: Int? }

// The pieces that its givers are thanked for.
pub fn AttributedGift.honored(self) -> Int { @gift.arrived + (@settled else 0) }

// The pledges toward a group gift that isn't fully funded, or those that became credit.
pub data Fund {
  item_id: Int,
  name: Text,
  price_cents: Int,
  pledged_cents: Int,
  givers: List<Share>,
}

pub data Received {
  gifts: List<AttributedGift> = [],
  funds: List<Fund> = [],
  closed_funds: List<Fund> = [],
}

pub Received is Json

// `read_card` is given a card's id, and returns as much of it as the reader may see.
pub fn gather(wishes: Map<Int, Wish>, read_card: fn(Int) -> ShownCard) -> Received {
  // No purchase is left out.
  claim every _, wish in wishes {
    every id, gift in wish.gifts {
      if gift.status is :bought { lists(result.gifts, id, gift) }
    }
  }

  // Nobody is charged for a reservation or a canceled gift, or for more than a fund holds.
  claim every listed in result.gifts { listed.gift.status is :bought }
  claim every fund in result.funds { total(fund.givers) == fund.pledged_cents }
  claim every fund in result.closed_funds { total(fund.givers) == fund.pledged_cents }

  // A fund's pledges stand, and a closed fund's became credit.
  claim every fund in result.funds {
    any _, wish in wishes { funds_of(wish, :pledged, read_card).has(fund) }
  }

  claim every fund in result.closed_funds {
    any _, wish in wishes { funds_of(wish, :credited, read_card).has(fund) }
  }

  var received = Received {}
  for _, wish in wishes {
    received.gifts.append(purchases_of(wish, read_card))
    received.funds.append(funds_of(wish, :pledged, read_card))
    received.closed_funds.append(funds_of(wish, :credited, read_card))
  }

  received
}

spec fn lists(gifts: [AttributedGift], id: Int, gift: Gift) -> Bool {
  any listed in gifts {
    listed.gift.id.value == id
      and listed.gift.quantity == gift.quantity
      and listed.gift.arrived == gift.arrived
      and (listed.settled else 0) == gift.settled_unsent + gift.settled_lost
  }
}

spec fn total(givers: [Share]) -> Int { givers.sum(share => share.cents else 0) }

spec fn shows(share: Share, card: ShownCard) -> Bool {
  share.from == card.from and share.is_surprise == card.is_surprise
}

// Whether there's one share for each contribution, with its own card and its own amount.
spec fn are_shares_of(
  givers: [Share],
  contributions: [Contribution],
  read_card: fn(Int) -> ShownCard,
) -> Bool {
  givers.size == contributions.size and every i, given in contributions {
    shows(givers[i], read_card(given.card_id))
      and givers[i].card_id == given.card_id
      and givers[i].cents == given.cents
  }
}

fn shares_of(contributions: [Contribution], read_card: fn(Int) -> ShownCard) -> List<Share> {
  claim are_shares_of(result, contributions, read_card)
  claim total(result) == contributions.sum(given => given.cents)

  contributions.map(given => {
    ShownCard { from, is_surprise } = read_card(given.card_id)
    Share { card_id: given.card_id, from, is_surprise, cents: given.cents }
  })
}

// ## Purchases

fn purchases_of(wish: Wish, read_card: fn(Int) -> ShownCard) -> List<AttributedGift> {
  claim every id, gift in wish.gifts {
    if gift.status is :bought { lists(result, id, gift) }
  }

  claim every listed in result { listed.gift.status is :bought }
  claim result.all_distinct(listed => listed.gift.id.value)
  claim every listed in result {
    id = listed.gift.id.value
    wish.gifts.has(id)
      and listed == attribute(
        wish,
        id,
        wish.contributions.values().filter(given => given.order_id == id),
        read_card,
      )
  }

  by_order = wish.contributions.values().group_by(given => given.order_id)
  var purchases = List<AttributedGift>()
  for id, gift in wish.gifts {
    invariant every listed in purchases { not _rest.has(listed.gift.id.value) }
    invariant purchases.all_distinct(listed => listed.gift.id.value)

    if gift.status is :bought {
      purchases.push(attribute(wish, id, by_order.get(id) else [], read_card))
    }
  }

  purchases
}

fn attribute(
  wish: Wish,
  id: Int,
  spent: [Contribution],
  read_card: fn(Int) -> ShownCard,
) -> AttributedGift {
  proved require wish.gifts.has(id)
  proved require spent == wish.contributions.values().filter(given => given.order_id == id)
  spec gift = wish.gifts[id]

  // The givers are those whose money was spent on it, and then whoever signed its card.
  claim result.givers.size == spent.size + if gift.card_id is none { 0 } else { 1 }
  claim are_shares_of(result.givers[..spent.size], spent, read_card)
  claim if gift.card_id is some(card_id) {
    result.givers.last() is some(share)
      and shows(share, read_card(card_id))
      and share.card_id == card_id
      and share.cents is none
  }

  // A group gift's givers are charged what the couple didn't pay of its price, and no more.
  claim if rules.orders_are_funded(wish)
      and gift.source is :group
      and wish.items.get(gift.item_id) is some(item)
      and item.is_group_gift {
    total(result.givers) + rules.paid_by_couple(gift) == item.price_cents
  }

  var givers = shares_of(spent, read_card)
  proof filter_sum(wish.contributions.values(), given => given.order_id == id, given => given.cents)
  prove total(givers) == rules.spent_on(wish, id)
  if wish.gifts[id].card_id is some(card_id) {
    ShownCard { from, is_surprise } = read_card(card_id)
    givers.push(Share { card_id, from, is_surprise, cents: none })
  }

  settled = wish.gifts[id].settled()
  AttributedGift {
    gift: views.gift_view(wish, id),
    givers,
    settled: if settled > 0 { settled } else { none },
  }
}

// ## Funds

fn funds_of(wish: Wish, status: PledgeStatus, read_card: fn(Int) -> ShownCard) -> List<Fund> {
  // An item has one fund if any pledge toward it has this status, and otherwise none.
  claim every item_id: Int {
    result.any(fund => fund.item_id == item_id)
      == any _, given in wish.contributions { given.status == status and given.item_id == item_id }
  }

  claim result.all_distinct(fund => fund.item_id)
  claim every fund in result { fund == fund_of(wish, fund.item_id, status, read_card) }
  claim every fund in result { total(fund.givers) == fund.pledged_cents }

  pledges = wish.contributions.values().filter(given => given.status == status)
  pledges
    .group_by(given => given.item_id)
    .keys()
    .map(item_id => fund_of(wish, item_id, status, read_card))
}

fn fund_of(
  wish: Wish,
  item_id: Int,
  status: PledgeStatus,
  read_card: fn(Int) -> ShownCard,
) -> Fund {
  claim result.item_id == item_id

  // Each pledge that has this status is listed, and no other.
  claim are_shares_of(
    result.givers,
    wish.contributions.values()
      .filter(given => given.item_id == item_id and given.status == status),
    read_card,
  )
  claim total(result.givers) == result.pledged_cents

  all = wish.contributions.values()
  pledges = all.filter(given => given.item_id == item_id and given.status == status)
  proof filter_sum(
    all,
    given => given.item_id == item_id and given.status == status,
    given => given.cents,
  )
  item = wish.items[item_id]
  Fund {
    item_id,
    name: item.name,
    price_cents: item.price_cents,
    pledged_cents: Int(wish.contributed(item_id, status)),
    givers: shares_of(pledges, read_card),
  }
}

// ## What never arrived

pub data Missing { gifts: List<AttributedGift>, funds: List<Fund> }
pub Missing is Json

// The purchases with pieces that have neither come nor been settled, and the group gifts that were
// never fully funded.
pub fn never_arrived(wishes: Map<Int, Wish>, read_card: fn(Int) -> ShownCard) -> Missing {
  // A piece that's written off is listed unless it's settled, as is one that's still awaited.
  claim every _, wish in wishes {
    every id, gift in wish.gifts {
      if rules.adds_up(gift)
          and (gift.awaited() > 0 or gift.written_off > gift.settled_unsent + gift.settled_lost) {
        lists(result.gifts, id, gift)
      }
    }
  }

  claim every listed in result.gifts {
    listed.gift.arrived + (listed.settled else 0) < listed.gift.quantity
  }

  claim result.funds == gather(wishes, read_card).funds

  var promised = gather(wishes, read_card)
  promised.gifts.retain(listed => listed.honored() < listed.gift.quantity)
  Missing { gifts: promised.gifts, funds: promised.funds }
}
