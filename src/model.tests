// A plain model of one wish, which follows each piece by itself. It shares no code with the
// service.
import ./units { Count }

// The wish is for cups and a piano, which is a group gift, or else for woks.
pub table Thing | alternative: Int | wanted: Count {
  cup           | 0                | 3
  piano         | 0                | 1
  wok           | 1                | 2
}

pub const price = 4

pub type Few = Int where 1 <= it <= 3

// One of the latest gifts, contributions or parcels, counting back.
pub type Recent = Int where 0 <= it <= 2

pub type Wanted = Int where 0 <= it <= 9

// A tracking number, and what's known of a parcel.
pub type Tracking = first | second
pub type Label = blank | tracked(Tracking) | for_gift(Recent, Tracking?)

pub fn Label.tracking(self) -> Tracking? {
  match self {
    :blank => none
    :tracked(tracking) => tracking
    :for_gift(_, tracking) => tracking
  }
}

// Which pieces staff say that they're writing off.
pub type Which = unsaid | sent | unsent

// Which pieces staff say that they're taking back.
pub type Whence = unsaid | came | on_the_way

// How staff settle a return or a write-off.
pub type Settle = unsettled | credit | replace

// The most that the couple will be charged.
pub type Charge = Int where 0 <= it <= 12

// The Bool of a report, a parcel or a number wanted says whether it's confirmed.
pub type Step =
  | reserve(Thing, Few)
  | buy(Thing, Few)
  | report(Thing, Few, Bool)
  | buy_reserved(Recent, Bool)
  | cancel(Recent)
  | order(Thing, Few, Charge)
  | cancel_order(Recent)
  | chip_in(Few)
  | withdraw(Recent)
  | close_fund
  | ship(Recent, Few, Tracking)
  | take_back(Recent, Few, Whence, Settle)
  | write_off(Recent, Few, Which, Settle)
  | unpack(Thing, Few, Label, Bool)
  | remove_parcel(Recent)
  | want(Thing, Wanted, Bool)
  | two_days_pass

// Few runs of any steps take a piece far. So others begin with three gifts of cups, and then draw
// from these.
pub type Delivery =
  | reserve(Few)
  | buy(Few)
  | order(Few, Charge)
  | cancel_order(Recent)
  | ship(Recent, Few, Tracking)
  | take_back(Recent, Few, Whence, Settle)
  | write_off(Recent, Few, Which, Settle)
  | unpack(Few, Label, Bool)
  | remove_parcel(Recent)

pub fn steps_of(deliveries: [Delivery]) -> List<Step> {
  start: List<Step> = [:want(:cup, 9, false), :report(:cup, 2, false), :buy(:cup, 3), :buy(:cup, 3)]
  start + deliveries.map(delivery => delivery.step())
}

fn Delivery.step(self) -> Step {
  match self {
    :reserve(n) => :reserve(:cup, n)
    :buy(n) => :buy(:cup, n)
    :order(n, most) => :order(:cup, n, most)
    :cancel_order(back) => :cancel_order(back)
    :ship(back, n, tracking) => :ship(back, n, tracking)
    :take_back(back, n, whence, settle) => :take_back(back, n, whence, settle)
    :write_off(back, n, which, settle) => :write_off(back, n, which, settle)
    :unpack(n, label, is_confirmed) => :unpack(:cup, n, label, is_confirmed)
    :remove_parcel(back) => :remove_parcel(back)
  }
}

// A piece that's written off is `lost` if it was on the way, and otherwise `dropped`.
pub type Place = reserved | unshipped | on_the_way | arrived | returned | lost | dropped | turned_up

// `is_settled` says that it stands written off with `settle`.
pub data Piece {
  gift: Int,
  thing: Thing,
  is_from_shop: Bool,
  place: Place,
  day: Int,
  is_settled: Bool = false,
}

pub fn Piece.counts(self) -> Bool { @place is not :returned | :lost | :dropped }

pub fn Piece.has_come(self) -> Bool { @place is :arrived | :returned | :turned_up }

pub fn Piece.is_thanked(self) -> Bool { @has_come() or @is_settled }

// One piece that the shop has sent.
pub data Shipped { gift: Int, thing: Thing, tracking: Tracking }

// `found` has each piece that had been lost, as it was then, and `gifts` the gift of each other
// piece. Any that are unannounced are the gift `extra`.
pub data Parcel { thing: Thing, label: Label, gifts: List<Int>, found: List<Piece>, extra: Int }

// One line of the statement.
pub data Entry { kind: Text, cents: Int, thing: Thing, gift: Int? }

// A gift, a contribution or a parcel is known by the number of the step that added it.
pub data Model {
  wanted: List<Int> = Thing.all.map(thing => thing.wanted),
  pieces: List<Piece> = [],
  pledges: Map<Int, Int> = Map(),
  credited_pledges: Map<Int, Int> = Map(),
  shipped: List<Shipped> = [],
  parcels: Map<Int, Parcel> = Map(),
  entries: List<Entry> = [],
  payments: Map<Int, (Int, Int)> = Map(),  // the credit and the charge of each couple's order
  gift_ids: List<Int> = [],
  pledge_ids: List<Int> = [],
  day: Int = 0,
}

fn Model.count(self, thing: Thing) -> Int {
  @pieces.count(piece => piece.thing == thing and piece.counts())
}

pub fn Model.still_wanted(self, thing: Thing) -> Int {
  if @pieces.any(piece => piece.counts() and piece.thing.alternative != thing.alternative) {
    return 0
  }

  if thing is :wok and not @pledges.is_empty() { return 0 }
  max(@wanted[Int(thing)] - @count(thing), 0)
}

fn Model.promises(self) -> Int {
  @pledges.size + @pieces.count(piece => piece.place is :reserved)
}

fn Model.add(edit self, gift: Int, thing: Thing, n: Int, is_from_shop: Bool, place: Place) {
  @gift_ids.push_unique(gift)
  for _ in 0..n {
    @pieces.push(Piece { gift, thing, is_from_shop, place, day: @day })
  }
}

fn Model.sell(edit self, gift: Int, thing: Thing, n: Int, place: Place) -> Bool {
  if thing is :piano or n > @still_wanted(thing) { return false }
  @add(gift, thing, n, is_from_shop: true, place)
  true
}

fn Model.drop_surplus(edit self, thing: Thing) {
  while @count(thing) > @wanted[Int(thing)] {
    _ = @pieces.remove(
      @pieces.find_last_where(piece => piece.thing == thing and piece.place is :reserved) else break
    )
  }

  if thing is :piano and @count(thing) >= @wanted[Int(thing)] { @pledges.clear() }
}

fn Model.add_from_elsewhere(edit self, gift: Int, thing: Thing, n: Int, place: Place) {
  @add(gift, thing, n, is_from_shop: false, place)
  @drop_needless(thing)
}

fn Model.drop_needless(edit self, thing: Thing) {
  @pieces.retain(
    piece => piece.place is not :reserved or piece.thing.alternative == thing.alternative
  )
  if thing is :wok { @pledges.clear() }
  @drop_surplus(thing)
}

// Returns the position of one of a gift's pieces, from the earlier places first, and within a
// place the unsettled ones first.
fn Model.pick(self, gift: Int, from: [Place]) -> Int? {
  for place in from {
    for is_settled in [false, true] {
      found = @pieces.find_where(piece => {
        piece.gift == gift and piece.place == place and piece.is_settled == is_settled
      })

      if found is not none { return found }
    }
  }

  none
}

fn Model.move(edit self, gift: Int, n: Int, from: [Place], to: Place) -> Bool {
  for _ in 0..n {
    at = @pick(gift, from) else return false
    @pieces[at].place = to
  }

  true
}

pub fn Model.is_shop_order(self, gift: Int) -> Bool {
  @pieces.any(piece => piece.gift == gift and piece.is_from_shop)
}

fn Model.take_back(edit self, gift: Int, n: Int, whence: Whence) -> Bool {
  from: List<Place> = match if @is_shop_order(gift) { whence } else { Whence.unsaid } {
    :came => [:turned_up, :arrived]
    :on_the_way => [:on_the_way]
    :unsaid => [:turned_up, :arrived, :on_the_way]
  }

  @move(gift, n, from, :returned)
}

fn Model.write_off(edit self, gift: Int, n: Int, which: Which, how: Settle) -> Bool {
  awaited = @pieces.filter(piece => piece.gift == gift and piece.place is :unshipped | :on_the_way)
  from: List<Place> = match if @is_shop_order(gift) { which } else { Which.unsaid } {
    :sent => [:on_the_way]
    :unsent => [:unshipped]
    :unsaid => {
      if n < awaited.size and awaited.any(piece => piece.place != awaited[0].place) { return false }
      [:unshipped, :on_the_way]
    }
  }

  for _ in 0..n {
    at = @pick(gift, from) else return false
    edit piece = @pieces[at]
    piece.place = if piece.place is :unshipped { :dropped } else { :lost }
    piece.is_settled = piece.is_from_shop and how is not :unsettled
  }

  true
}

pub fn Model.balance(self) -> Int { @entries.sum(entry => entry.cents) }

fn Model.order(edit self, gift: Int, thing: Thing, n: Int, most: Charge) -> Bool {
  if n > @still_wanted(thing) or (thing is :piano and n > 1) { return false }
  @add(gift, thing, n, is_from_shop: true, :unshipped)
  var owed = n * price
  if thing is :piano {
    owed -= @pledges.values().sum()
    @pledges.clear()
  }

  credit = min(owed, @balance())
  @payments[gift] = (credit, owed - credit)
  if credit > 0 {
    @entries.push(Entry { kind: "order", cents: -credit, thing, gift })
  }

  owed - credit <= most
}

// The credit that a gift's pieces have earned.
pub fn Model.earned_by(self, gift: Int) -> Int {
  @entries
    .filter(entry => entry.gift == gift and entry.kind is "return" | "write_off")
    .sum(entry => entry.cents)
}

// This follows the return or the write-off of `n` pieces. Only staff are asked how to settle. `id`
// is for a replacement.
fn Model.settle(edit self, kind: Str, gift: Int, n: Int, how: Settle, id: Int) -> Bool {
  if how is :unsettled or not @is_shop_order(gift) { return true }
  own = @pieces.filter(piece => piece.gift == gift)
  (thing, cents) = (own[0].thing, n * price)
  @entries.push(Entry { kind, cents, thing, gift })
  if @earned_by(gift) > own.count(piece => not piece.counts()) * price { return false }
  if how is :credit { return true }
  if n > @still_wanted(thing) { return false }
  @add(id, thing, n, is_from_shop: true, :unshipped)
  @payments[id] = (cents, 0)
  @entries.push(Entry { kind: "order", cents: -cents, thing, gift: id })
  true
}

// Returns the gifts that a parcel's pieces could be, once for each piece, in the order to try them,
// and whether they could be lost ones.
fn Model.candidates(self, thing: Thing, label: Label, named: Int) -> (List<Int>, Bool) {
  pieces = @pieces.filter(piece => piece.thing == thing)
  match label {
    :blank => (pieces.map(piece => piece.gift), false)
    :for_gift(_, _) => (pieces.map(piece => piece.gift).filter(gift => gift == named), true)
    :tracked(tracking) => {
      sent = @shipped.filter(piece => piece.thing == thing and piece.tracking == tracking)
      if not sent.is_empty() { return (sent.map(piece => piece.gift), true) }
      (pieces.filter(piece => not piece.is_from_shop).map(piece => piece.gift), false)
    }
  }
}

pub fn Model.is_repeat(self, thing: Thing, label: Label) -> Bool {
  label.tracking() is some(tracking)
    and @parcels.any((_, parcel) => parcel.thing == thing and parcel.label.tracking() == tracking)
}

// Whether more of some gift has come than the shop's other parcels can explain.
fn Model.has_come_under(self, thing: Thing, tracking: Tracking) -> Bool {
  @shipped.any(sent => {
    come = @pieces.count(piece => piece.gift == sent.gift and piece.has_come())
    in_others = @shipped.count(other => other.gift == sent.gift and other.tracking != tracking)
    sent.thing == thing and sent.tracking == tracking and come > in_others
  })
}

fn Model.unpack(edit self, id: Int, thing: Thing, n: Int, label: Label, named: Int) -> Bool {
  if @is_repeat(thing, label) { return false }
  may_be_unannounced = match label {
    :blank => true
    :for_gift(_, _) => false
    :tracked(tracking) => not @has_come_under(thing, tracking)
  }

  (candidates, may_be_lost) = @candidates(thing, label, named)
  var gifts = List<Int>(), passed_over = List<Int>(), found = List<Piece>()
  for gift in candidates {
    is_match = gifts.size < n and @move(gift, 1, [:on_the_way], :arrived)
    if is_match { gifts.push(gift) } else { passed_over.push(gift) }
  }

  for gift in passed_over {
    if may_be_lost and gifts.size + found.size < n and @pick(gift, [:lost]) is some(at) {
      found.push(@pieces[at])
      @pieces[at] = Piece { ..@pieces[at], place: :turned_up, is_settled: false }
      @drop_needless(thing)
    }
  }

  while gifts.size + found.size < n {
    if not may_be_unannounced { return false }
    @add_from_elsewhere(id, thing, 1, :arrived)
    gifts.push(id)
  }

  @parcels[id] = Parcel { thing, label, gifts, found, extra: id }
  true
}

fn Model.remove_parcel(edit self, id: Int) -> Bool {
  parcel = @parcels.swap_remove(id) else return false
  for gift in parcel.gifts {
    if not @move(gift, 1, [:arrived], :on_the_way) { return false }
  }

  for was in parcel.found {
    at = @pick(was.gift, [:turned_up, :arrived]) else return false
    @pieces[at] = was
  }

  @pieces.retain(piece => piece.gift != parcel.extra)
  true
}

// After a shipment, the service removes its parcel and records it again, if it can do both.
pub fn Model.rematch(edit self, tracking: Tracking, id: Int) {
  thing = (@shipped.last() else return).thing
  for parcel_id, parcel in copy @parcels {
    if parcel.thing != thing or parcel.label != :tracked(tracking) { continue }
    var again = copy self
    step = Step.unpack(thing, parcel.gifts.size + parcel.found.size, parcel.label, false)
    if not again.remove_parcel(parcel_id) or not again.apply(step, id) { return }
    again.parcels[parcel_id] = again.parcels.swap_remove(id) else panic("it was just added")
    self = again
  }
}

// Returns what the step acts on, or -1 if there's no such thing.
pub fn Model.target_of(self, step: Step) -> Int {
  target = match step {
    :withdraw(back) => @pledge_ids.reversed().get(back)
    :remove_parcel(back) => @parcels.keys().sorted().reversed().get(back)
    :buy_reserved(back, _)
      | :cancel(back)
      | :cancel_order(back)
      | :ship(back, _, _)
      | :take_back(back, _, _, _)
      | :write_off(back, _, _, _)
      | :unpack(_, _, :for_gift(back, _), _) => @gift_ids.reversed().get(back)
    else => none
  }

  target else -1
}

// Returns whether the step is allowed. `id` is for what it adds. A step that's refused may be left
// half done.
pub fn Model.apply(edit self, step: Step, id: Int) -> Bool {
  target = @target_of(step)
  own = @pieces.filter(piece => piece.gift == target)
  promises = @promises()
  match step {
    :reserve(thing, n) => return @sell(id, thing, n, :reserved)
    :buy(thing, n) => return @sell(id, thing, n, :unshipped)
    :report(thing, n, is_confirmed) => {
      @add_from_elsewhere(id, thing, n, :on_the_way)
      return is_confirmed or @promises() == promises
    }
    :buy_reserved(_, is_elsewhere) => {
      if not own.any(piece => piece.place is :reserved) { return false }
      for edit piece in @pieces {
        if piece.gift != target { continue }
        piece.is_from_shop = not is_elsewhere
        piece.place = if is_elsewhere { :on_the_way } else { :unshipped }
      }
    }
    :order(thing, n, most) => return @order(id, thing, n, most)
    :cancel(_) | :cancel_order(_) => {
      if @payments.has(target) != (step is :cancel_order(_)) { return false }
      is_untouched = own.all(piece => {
        if piece.is_from_shop {
          piece.place is :reserved | :unshipped
        } else {
          piece.place is :on_the_way
        }
      })

      is_group_gift = own.any(piece => piece.thing is :piano and piece.is_from_shop)
      if own.is_empty() or not is_untouched or is_group_gift { return false }
      @pieces.retain(piece => piece.gift != target)
      if @payments.get(target) is some((cents, _)) and cents > 0 {
        @entries.push(Entry { kind: "cancel", cents, thing: own[0].thing, gift: target })
      }
    }
    :chip_in(cents) => {
      total = @pledges.values().sum() + cents
      if @still_wanted(:piano) == 0 or total > price { return false }
      @pledges[id] = cents
      @pledge_ids.push(id)
      if total == price {
        @pledges.clear()
        @add(id, :piano, 1, is_from_shop: true, :unshipped)
      }
    }
    :withdraw(_) => return @pledges.swap_remove(target) is not none
    :close_fund => {
      if @pledges.is_empty() { return false }
      @entries.push(Entry {
        kind: "fund",
        cents: @pledges.values().sum(),
        thing: :piano,
        gift: none,
      })

      for pledge, cents in @pledges { @credited_pledges[pledge] = cents }
      @pledges.clear()
    }
    :ship(_, n, tracking) => {
      if not @move(target, n, [:unshipped], :on_the_way) { return false }
      @shipped.grow_by(n, Shipped { gift: target, thing: own[0].thing, tracking })
    }
    :take_back(_, n, whence, how) =>
      return @take_back(target, n, whence) and @settle("return", target, n, how, id)
    :write_off(_, n, which, how) =>
      return @write_off(target, n, which, how) and @settle("write_off", target, n, how, id)
    :unpack(thing, n, label, is_confirmed) =>
      return @unpack(id, thing, n, label, target) and (is_confirmed or @promises() == promises)
    :remove_parcel(_) => return @remove_parcel(target)
    :want(thing, n, is_confirmed) => {
      @wanted[Int(thing)] = n
      @drop_surplus(thing)
      sold = @pieces.filter(piece => piece.is_from_shop and piece.place is not :turned_up)
      return n >= sold.count(piece => piece.thing == thing and piece.counts())
        and (is_confirmed or @promises() == promises)
    }
    :two_days_pass => {
      @day += 2
      today = @day
      @pieces.retain(piece => piece.place is not :reserved or today < piece.day + 3)
    }
  }

  true
}
