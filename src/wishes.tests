// Compares a wish with a plain model, which follows each piece by itself. The proofs show that
// nothing forbidden is accepted, and this that nothing fair is refused.

// The wish is for cups and a piano, which is a group gift, or else for woks.
table Thing | alternative: Int | wanted: Count {
  cup       | 0                | 3
  piano     | 0                | 1
  wok       | 1                | 2
}

const price = 4

type Few = Int where 1 <= it <= 3

// One of the latest gifts or contributions, counting back.
type Recent = Int where 0 <= it <= 2

type Step =
  | reserve(Thing, Few)
  | buy(Thing, Few)
  | report(Thing, Few)
  | buy_reserved(Recent, Bool)
  | cancel(Recent)
  | chip_in(Few)
  | withdraw(Recent)
  | ship(Recent, Few)
  | take_back(Recent, Few)
  | write_off(Recent, Few)
  | unpack(Thing, Few)
  | want(Thing, Recent)
  | two_days_pass

// ## The model

type Place = reserved | unshipped | on_the_way | arrived | returned | written_off

data Piece { gift: Int, thing: Thing, is_from_shop: Bool, place: Place, day: Int }

fn Piece.counts(self) -> Bool { @place is not :returned | :written_off }

data Model {
  wanted: List<Int> = Thing.all.map(thing => thing.wanted),
  pieces: List<Piece> = [],
  pledges: Map<Int, Int> = Map(),
  day: Int = 0,
}

fn Model.count(self, thing: Thing) -> Int {
  @pieces.count(piece => piece.thing == thing and piece.counts())
}

fn Model.still_wanted(self, thing: Thing) -> Int {
  if @pieces.any(piece => piece.counts() and piece.thing.alternative != thing.alternative) {
    return 0
  }

  if thing is :wok and not @pledges.is_empty() { return 0 }
  max(@wanted[Int(thing)] - @count(thing), 0)
}

fn Model.add(edit self, gift: Int, thing: Thing, n: Int, is_from_shop: Bool, place: Place) {
  for _ in 0..n {
    @pieces.push(Piece { gift, thing, is_from_shop, place, day: @day })
  }
}

fn Model.sell(edit self, gift: Int, thing: Thing, n: Int, place: Place) -> Bool {
  if thing is :piano or n > @still_wanted(thing) { return false }
  @add(gift, thing, n, is_from_shop: true, place)
  true
}

fn Model.drop_surplus(edit self, thing: Thing) {
  while @count(thing) > @wanted[Int(thing)] {
    _ = @pieces.remove(
      @pieces.find_last_where(piece => piece.thing == thing and piece.place is :reserved) else break
    )
  }

  if thing is :piano and @count(thing) >= @wanted[Int(thing)] { @pledges.clear() }
}

fn Model.add_from_elsewhere(edit self, gift: Int, thing: Thing, n: Int, place: Place) {
  @add(gift, thing, n, is_from_shop: false, place)
  @pieces.retain(
    piece => piece.place is not :reserved or piece.thing.alternative == thing.alternative
  )
  if thing is :wok { @pledges.clear() }
  @drop_surplus(thing)
}

// Moves `n` of a gift's pieces, from the earlier places first.
fn Model.move(edit self, gift: Int, n: Int, from: [Place], to: Place) -> Bool {
  for _ in 0..n {
    found = from.filter_map(
      place => @pieces.find_where(piece => piece.gift == gift and piece.place == place)
    )
    @pieces[found.first() else return false].place = to
  }

  true
}

// Returns whether the step is allowed. `id` is for what it adds, and `target` is what it acts on.
fn Model.apply(edit self, step: Step, id: Int, target: Int) -> Bool {
  own = @pieces.filter(piece => piece.gift == target)
  match step {
    :reserve(thing, n) => return @sell(id, thing, n, :reserved)
    :buy(thing, n) => return @sell(id, thing, n, :unshipped)
    :report(thing, n) => @add_from_elsewhere(id, thing, n, :on_the_way)
    :buy_reserved(_, is_elsewhere) => {
      if not own.any(piece => piece.place is :reserved) { return false }
      for edit piece in @pieces {
        if piece.gift != target { continue }
        piece.is_from_shop = not is_elsewhere
        piece.place = if is_elsewhere { :on_the_way } else { :unshipped }
      }
    }
    :cancel(_) => {
      is_untouched = own.all(piece => {
        if piece.is_from_shop {
          piece.place is :reserved | :unshipped
        } else {
          piece.place is :on_the_way
        }
      })

      if own.is_empty() or not is_untouched { return false }
      @pieces.retain(piece => piece.gift != target)
    }
    :chip_in(cents) => {
      total = @pledges.values().sum() + cents
      if @still_wanted(:piano) == 0 or total > price { return false }
      @pledges[id] = cents
      if total == price {
        @pledges.clear()
        @add(id, :piano, 1, is_from_shop: true, :unshipped)
      }
    }
    :withdraw(_) => return @pledges.swap_remove(target) is not none
    :ship(_, n) => return @move(target, n, [:unshipped], :on_the_way)
    :take_back(_, n) => return @move(target, n, [:arrived, :on_the_way], :returned)
    :write_off(_, n) => return @move(target, n, [:unshipped, :on_the_way], :written_off)
    :unpack(thing, n) => for _ in 0..n {
      match @pieces.find_where(piece => piece.thing == thing and piece.place is :on_the_way) {
        some(at) => @pieces[at].place = :arrived
        none => @add_from_elsewhere(id, thing, 1, :arrived)
      }
    }
    :want(thing, n) => {
      @wanted[Int(thing)] = n
      @drop_surplus(thing)
      return n
        >= @pieces.count(piece => piece.thing == thing and piece.is_from_shop and piece.counts())
    }
    :two_days_pass => {
      @day += 2
      today = @day
      @pieces.retain(piece => piece.place is not :reserved or today < piece.day + 3)
    }
  }

  true
}

// ## The real thing

fn new_wish() -> Wish {
  var wish = Wish {}
  for thing in Thing.all {
    wish.items[Int(thing)] = Item {
      alternative: thing.alternative,
      sku: thing.name,
      name: thing.name,
      price_cents: price,
      wanted: thing.wanted,
      is_group_gift: thing is :piano,
    }
  }

  wish
}

fn offer_of(id: Int, thing: Thing, quantity: Few) -> Offer {
  Offer { id, item_id: Int(thing), quantity, card_id: id }
}

fn Wish.apply(edit self, step: Step, id: Int, target: Int, now: Moment) -> Bool {
  {
    match step {
      :reserve(thing, n) => @reserve(offer_of(id, thing, n), now)
      :buy(thing, n) => @buy(offer_of(id, thing, n))
      :report(thing, n) => @report_outside(offer_of(id, thing, n))
      :buy_reserved(_, is_elsewhere) => @buy_reserved(target, is_elsewhere)
      :cancel(_) => @cancel(target)
      :chip_in(cents) =>
        @contribute(Pledge { id, item_id: Int(Thing.piano), cents, card_id: id, order_id: id })
      :withdraw(_) => @withdraw(target)
      :ship(_, n) => @ship(target, n)
      :take_back(_, n) => @take_back(target, n)
      :write_off(_, n) => @write_off(target, n)
      :unpack(thing, n) => _ = @receive(Int(thing), n, :unknown, id)
      :want(thing, n) => @set_wanted(Int(thing), n)
      :two_days_pass => @free_lapsed(now + 48h)
    }
  } catch _ {
    return false
  }

  true
}

fn target_of(wish: Wish, step: Step) -> Int? {
  match step {
    :withdraw(back) => wish.contributions.keys().reversed().get(back)
    :buy_reserved(back, _)
      | :cancel(back)
      | :ship(back, _)
      | :take_back(back, _)
      | :write_off(back, _) => wish.gifts.keys().reversed().get(back)
    else => none
  }
}

test "a wish agrees with the model" (steps: List<Step>) {
  var wish = new_wish(), model = Model {}
  for id, step in steps {
    target = target_of(wish, step) else -1
    var next_wish = copy wish, next_model = copy model
    is_allowed = next_model.apply(step, id, target)
    expect next_wish.apply(step, id, target, Moment.epoch() + 24h * model.day) == is_allowed

    // A step that's refused is rolled back.
    if is_allowed {
      wish = next_wish
      model = next_model
    }

    expect wish.pledged(Int(Thing.piano)) == model.pledges.values().sum()
    for thing in Thing.all {
      expect wish.still_wanted(Int(thing)) == model.still_wanted(thing)
    }

    for gift_id, gift in wish.gifts {
      pieces = model.pieces.filter(piece => piece.gift == gift_id)
      expect gift.pieces() == pieces.count(piece => piece.counts())
      expect gift.on_the_way() == pieces.count(piece => piece.place is :on_the_way)
      expect gift.arrived == pieces.count(piece => piece.place is :arrived | :returned)
    }
  }
}

test "a reservation lapses at the very moment that it expires" {
  var wish = new_wish()
  wish.reserve(offer_of(1, :cup, 3), Moment.epoch())
  wish.free_lapsed(Moment.epoch() + 72h - 1ms)
  expect wish.still_wanted(Int(Thing.cup)) == 0
  wish.free_lapsed(Moment.epoch() + 72h)
  expect wish.still_wanted(Int(Thing.cup)) == 3
}
