# Reviews

## 2027-01-08, at 15447c2

A second look, where the review below didn't. Its bugs and gaps are all still open. Two more bugs,
the second small. Each case begins with a new registry whose wedding is past, with guests Bo and Cy.
A cup is 900 cents.

### 1. A guest who asks for a surprise of 1 cup is named, and charged for 4

8 cups are wanted. Bo reserves 4, with no card, and later buys with `POST R/gifts/:id/purchase` and
`{"quantity": 1, "card": {"is_surprise": true}}`, which are fields that `POST R/purchases` takes.

**Right:** 400, with nothing changed, or else 1 cup as a surprise. README.md gives this route no body,
but where a route has one, a field that it doesn't know is 400 `unknown_name`. A request that asks for
secrecy, or for less, shouldn't succeed by doing the opposite.

**Seen:** 200. All 4 are bought, and the shop's list charges him for them. The couple's `GET R/gifts`
names Bo at once, and the reply doesn't say that the card was dropped. These ignore a body too:

| Route | Body | What it did |
|-|-|-|
| `POST R/gifts/:id/outside-purchase` | The same | Reported all that was reserved, and named its giver |
| `POST R/cards/:id/reveal` | `{"reveal_at": "2030-01-01T00:00:00Z"}` | Revealed it now, which can't be undone |
| `POST R/gifts/:id/cancel`, `R/orders/:id/cancel` | `{"quantity": 1}` | Canceled both of 2 cups |
| `POST R/contributions/:id/withdraw` | `{"cents": 1000}` | Withdrew all 50,000 |

### 2. A returned parcel can be removed, and then one that was kept can't

2 cups are wanted. Bo buys both, and staff ship 1 under `T1` and 1 under `T2`.

1. The couple records `T1`, and staff return its cup with `credit`. Removing it is `already_returned`.
2. The couple records `T2`, removes `T1`, and then tries to remove `T2`.

**Right:** removing `T1` is still 409 `already_returned`, and removing `T2` is 204. NOTES.md says that
a parcel can't be removed once its pieces have been returned, and only `T1` had come by then. The owner
may prefer to reword that rule, since no money is lost.

**Seen:** removing `T1` is 204, and `T2` is `already_returned`. Only `T2` is on record, Bo is due
thanks for 1, and a cup is under never arrived. Recording `T1` again mends it. A parcel that turned up
after its write-off can likewise be removed after a return, which NOTES.md says is of that piece.

### For the owner to decide

These follow README.md or NOTES.md, but could hurt someone. Each was tried.

- **A guest can cancel a gift that the couple already has.** Bo's pan comes before staff record its
  shipment, so it's unannounced, and naming his gift is `not_on_the_way`. He cancels. The shipment is
  then `nothing_to_ship`, and the shop's list has nobody to charge.
- **A lost shipment can't be settled if an earlier one turns up.** Bo's 2 cups go under `T1` and `T2`.
  `T1` is written off, and arrives after all, so it's taken for `T2`'s cup. When `T2` is lost, writing
  it off is `not_awaited`, and the couple gets no credit. Had `T1` been settled, Bo is owed a second
  note with just that cup come, despite rule 14, and `T2` leaves never arrived.
- **The earlier review's bug 2 also happens if the piece that turned up is kept,** and not returned. NOTES.md allows
  that, but the mistaken parcel still takes the lost cup off never arrived, so a cure should cover it.
- **Nothing tells the shop that a fund was closed.** The couple has 110,000 cents of credit, but no
  route lists registries for staff, and `/shop/orders` shows nothing until the couple orders. The guests
  are only charged if staff already know which registry to look at.
- **A guest's outside purchase ends someone else's reservation, and not their own.** Of 4 cups, Bo and
  then Cy reserve 2. Bo buys his elsewhere, and uses `POST R/outside-purchases` with `confirm`. Cy's
  reservation is released for good, and his still stands.
- **A reservation that was cut back is reported at its new size.** Bo reserves 4, and the couple lowers
  `wanted` to 1. He buys 4 elsewhere and reports the reservation. He's thanked for 1, and 3 are
  unannounced.
- **A shipment that's recorded on the wrong order can't be undone.** If Bo's cups are recorded as Cy's,
  naming his gift in their parcel is `not_on_the_way`, and no route removes a shipment.
- **A partner who joins with the guests' code is a guest for good.** The couple's code is then
  `already_joined`, so they need a new account.

### Tried, with no fault found

- The migrations on old data. 100 registries were filled by random requests on 53a3c85, and upgraded
  through 3a20f66 and 42cc641 to this build, with over 25,000 requests in all. No upgrade changed a
  report or an order, none got a 5xx, and every order that was left could be shipped.
- 2,500 random histories of real boxes, which were shared, early, lost, found and returned, compared
  with where each cup truly was. 11 went wrong: 8 as in the second and third gaps above, and 3 as
  `already_credited`, which NOTES.md describes.
- 1,000 keyed pledges from 8 callers, while the database's connections were cut 283 times. Each counted
  once, and 250 sofas were ordered. Also one key used by two guests, and a race for the partner's seat.
- 9,900 funded group gifts on one wish, with 4,900 parcels, and the longest text in emoji or control
  characters. Alone, no request took 0.5 s. 40 pledges at once took 16 s, and slowed another registry's
  read to 2 s.
- Paging, with odd codes and cursors, fields that appear twice, the order of reservations and matches
  as ids gain a digit, and README.md's example.

## 2027-01-08, at 620ef96

Two bugs, both in what becomes of a parcel. Neither loses money or gives a surprise away. Each case
begins with a new registry whose wedding is past, with guests Bo and Cy. A cup is 900 cents.

### 1. A guest whose parcel came is listed as never arrived, and can't be thanked

6 cups are wanted.

1. Bo buys 2, and Cy reports 2 from elsewhere.
2. The couple records Bo's parcel, `{"sku": "CUP", "quantity": 2, "tracking": "T1"}`, before staff
   have recorded its shipment. It's taken for Cy's.
3. They record Cy's, the same under `X9`. It's unannounced. (Naming her gift is `not_on_the_way`.)
4. Staff ship Bo's 2 under `T1`.

**Right:** Bo and Cy are each due thanks for 2, `notes_left` is 2, nothing is unannounced or never
arrived, and 4 are bought, with 2 still wanted. README.md lists when a parcel counts as a second
gift, and Cy's fits none of those cases: it came after her report. It also says that nothing else
rematches a parcel, so the owner may choose to accept this, and add it to that list.

**Seen:** only Bo is due thanks, and `notes_left` is 1. Cy is under never arrived, ticking her off is
404, and `X9` is still unannounced. 6 are bought and 0 still wanted, so buying a cup is `not_wanted`.
Nothing tells the couple that her gift was taken back. Removing `X9` and recording it again mends it.

### 2. Recording a parcel and removing it settles a piece that the shop never settled

2 cups are wanted, and Bo buys both.

1. Staff ship 1 under `T1`, and write it off with `"shipped": true, "settle": "credit"`.
2. It turns up in a parcel under `T1`, and staff return it, with no `settle`.
3. They ship the other under `T2`, and write it off, with no `settle`. The couple ticks Bo off. His
   line is of 1, `notes_left` is 0, and his gift is under never arrived.
4. The couple records a parcel of 1 under `T2` by mistake, and removes it.

**Right:** all is as after step 3. NOTES.md says that a piece written off without `settle` "stays
among those that never arrived until it turns up". It also says that removing a parcel writes a
settled piece off again first, but the only settled piece here has gone back to the shop.

**Seen:** the gift has `settled: 1`, and never arrived is empty, so nothing there shows the lost cup.
Bo's line is of 2 and isn't thanked, and `notes_left` is 1, so he gets a second note for nothing new.
The balance stays 900.

### For the owner to decide

These follow README.md or NOTES.md, but could hurt someone. Each was tried.

- **Staff can keep a way in.** Sam, on the staff, replaces the token of a couple with one account,
  invites a partner, and joins with a customer's account of his own. After his token and theirs are
  replaced, he still changes their address and orders a 120,000-cent sofa at their charge. Nobody can
  remove him.
- **One piece can earn credit twice,** though rule 11 says that none does. Of 2 cups, one is written
  off unsent, with no `settle`. The other is lost, credited, turns up, and is returned with `credit`.
  The balance is 1,800. The last ticket let this count stand, so rule 11 says too much.
- **A parcel that goes back to the shop unopened is taken for one that came.** 4 cups are shipped, 2
  under `T1` and 2 under `T2`. `T1` arrives, and staff return `T2`'s with `credit`. 2 cups still show
  as never arrived, and writing those off with `credit` makes the balance 3,600, with 2 cups kept.
- **A forgotten `settle` can't be mended.** The couple pays 6,000 of credit for a pan, and staff write
  it off unsent without `settle`. Settling it is then `not_awaited`, and canceling is `too_late`.
- **A note for a wrong match can't be forgotten while it's wrong.** Cy is ticked off for a parcel that
  its shipment then gives to Bo. `DELETE` is 404, and her own cups are thanked as soon as they arrive.
- **Wanting fewer needs no `confirm`.** Setting a sofa's `wanted` to 0 and back releases 110,000 cents
  of pledges for good.
- **A parcel from before its product was listed doesn't count against the list,** so a guest can buy
  the one vase that the couple already has.
- **`notes_left` is 0 while a hidden surprise is unthanked,** and stays so if it's never revealed.
- **A canceled purchase just leaves the shop's list,** with nothing to say that a refund is due.

### Tried, with no fault found

- 15,000 random requests on 100 registries. After each, the notes were compared with a model written
  from the ticket, and the balance with what was settled, closed and ordered.
- 13,500 more from 18 callers at once, among them notes, reports and removing wishes. None got a 5xx,
  and the balance added up.
- A second server, killed during 400 settled returns with keys, then restarted and sent them again.
  Each counted once, and an earlier note still stood.
- Strangers, guests and staff on the note routes, odd ids, and a key reused for another request.
- Dates from year 0 to 10000, NUL and half surrogates, nulls, and misspelled or misplaced fields.
- A surprise that's revealed by its time after a note, and a reservation whose time was set to be up.
- 2,000 guests, with 9,990 credited pledges and the longest notes, or with names that are slow to sort.
  The thank-you list took at most 0.34 s, and a note 0.07 s.
