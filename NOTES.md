# Notes

## Open questions
SPEC.md is a short brief. These are the choices that the owner is likeliest to want changed.

- **Is a query string part of a write's fields?** No. Only the body is checked, so `?quantity=1` on a
  write is ignored. The alternative is to refuse any query on a write.
- **When is a surprise revealed?** When its giver says so, or at a time that they chose. The wedding
  doesn't reveal it, because the couple can move that date.
- **How much of a surprise is hidden?** Its giver and their note. The couple still sees that the
  item was bought.
- **Who takes the money?** The shop, outside this service. A purchase is an order and a contribution
  is a pledge. Nothing is charged or refunded here, and credit is only a balance to order with.
- **Does reserving one alternative block the others?** Yes, for as long as the reservation or a
  pledge stands, so that whoever made it can go on to buy.
- **What if an outside purchase is more than was wanted?** It has already happened, so it's recorded.
  Reservations and pledges that it makes needless are released, if it's confirmed.
- **Which pieces did an old write-off take?** One from before staff could say is taken to have been
  of unsent pieces first, as it was then. If it was meant for a lost shipment, the rest of that
  order still can't be sent. The alternative is a way to undo a write-off.
- **Did an old parcel name its gift?** That wasn't recorded before shipments rematched parcels. One
  that matched just one gift, with nothing unannounced, is taken to have named it, so its shipment
  leaves it alone. The couple can remove it and record it again.
- **Is a lapsed reservation a gift that was promised?** No. Only purchases and pledges are listed as
  never arrived.
- **How does the shop learn of a refund?** It isn't told. A canceled purchase or couple's
  order just leaves its list of whom to charge.
- **How is someone shut out?** Only by having their token replaced. Staff can sign in as any
  customer, and nothing lists the accounts, so any staff accounts that other staff added, while they
  still could, have to be looked for in the database. And with a guest's code, 50 accounts can use
  up a registry's 10,000 gifts for good. The alternative is routes to list and remove people.

## Rules that must always hold
1. Nobody reserves, buys or orders more of an item through the registry than the couple wants. A
   piece that turns up after it was written off counts as one from elsewhere.
2. Once one alternative is bought, nobody can reserve, buy, order or chip in for another.
3. A group gift is ordered only when it's fully funded, by guests or with the couple's help, and
   guests never give more than it costs.
4. The couple can't see who gave a surprise until it's revealed, whatever becomes of the gift.
5. A reservation that has lapsed holds nothing, and can't be bought.
6. No piece is shipped, received or returned more often than it was bought.
7. Only a registry's couple, its guests and the shop can see it, and a guest can't change another's
   gift.
8. Nobody is charged or thanked for a pledge that was withdrawn or released.
9. Every piece that was bought from the shop can be shipped, unless it was canceled, has been
   shipped, or was written off unsent.
10. No parcel, outside purchase or change of the number wanted releases anything unless it's
    confirmed, and no shipment ever does.
11. A gift only earns credit if it would then have earned it for no more pieces than stand returned
    or written off. No pledge earns credit twice, and gifts from elsewhere earn none.
12. The balance is the sum of the statement's entries, and never goes below 0.
13. A couple's order is paid for exactly, by pledges, credit and their charge.
14. Nobody is thanked twice for a piece, and the couple is never thanked.
15. A guest who gives more after their thank-you note is owed another, once it's due thanks and
    isn't a hidden surprise.
16. A note to one guest never ticks off another's gift, or anything in another registry.
17. No write succeeds with a field in its body that it doesn't know.
18. Recording a parcel and at once removing it leaves every list and the balance as they were,
    except for what it was confirmed to release.

## Other rules

### People
- A couple is at most two accounts. Staff can't be in a registry, since they see every giver.
- Only ADMIN_TOKEN signs the admin in. Asking for a new token for that account is refused.
- Only the admin adds staff or replaces a staff account's token. Other staff get a 403 that says
  so, even for their own.
- A registry has one invitation code for each role. A new one ends the last, and those who joined
  stay. The couple can't list or remove guests, which could give a surprise away.
- Each gift or contribution has its own card, and revealing one reveals no other. A reservation's
  card goes with it when it's bought, so a surprise stays one.
- Guests never see each other's names, and the couple never sees who has reserved.

### The list
- A wish is for products in the catalog, at the name and price that they had when it was listed. A
  product can be on a list only once.
- Wanting fewer releases reservations and pledges, if it's confirmed, but can't go below what the
  shop has sold.
- A wish can be removed only if nobody has ever given or reserved anything from it.
- A set is begun once a piece is reserved or bought. Begun sets are suggested first, by fewest pieces
  left, then part-funded group gifts, and then the rest in the list's order.

### Giving
- A reservation lasts 72 hours. Giving stays open after the wedding.
- When reservations have to give way, the newest is cut back first. What's released doesn't come back.
- An outside purchase, a parcel or a change of `wanted` that would release or cut back a reservation
  or a pledge, even the caller's own, is refused as `would_release` unless it has `confirm`. That
  names nobody, and any other refusal comes first.
- If two alternatives are both bought, one of them elsewhere, both are closed.
- A group gift is funded one piece at a time, and can't be reserved or bought in any other way,
  except elsewhere or by the couple's order. A contribution of more than is still needed is refused.
- A pledge doesn't lapse, and can be withdrawn until the gift is ordered or its fund is closed. That
  order can't be canceled. Any other purchase can, until a piece has been shipped, has arrived or
  has been written off.

### Parcels and returns
- A parcel is matched to the gift that it names. Otherwise, if it has a tracking number, it's matched
  to the shop's shipments of that product under that number, or else to outside purchases. With
  neither, it's matched to the oldest gifts that are on the way. Its sender is never used.
- A parcel that names a gift, or has a number that it was shipped under, goes to the pieces on the
  way first, and then to written-off ones (of a shop order, only those that were shipped). No other
  parcel matches those. Such a piece counts against the list as one from elsewhere does, so it may
  pass the number wanted, and undoes no purchase. Removing the parcel writes it off again.
- The shop's return is of pieces that came if `arrived` is true, and of those on the way if it's
  false. Too few of that kind is `nothing_to_return`. In any other return, those that came go first.
  A piece that came is taken to be one that turned up, if its gift has one.
- Removing a parcel is `already_returned` if it would leave a gift with fewer pieces arrived than
  returned. So it is if the parcel matched more of a gift's pieces on the way than the couple still
  has of that gift, leaving out any that turned up. Which parcel a returned piece came in isn't kept.
- Pieces that match nothing are unannounced. They count against the list as an outside purchase does.
- A piece that the shop shipped under a parcel's number isn't counted twice. If it already counts as
  arrived, by a return or by another parcel, a parcel with pieces left over is refused as
  `already_arrived`. Leave that piece out, or remove the other parcel and record it afterward.
- Recording a shipment matches afresh any parcel of that product and number, as if the couple
  removed it and recorded it again without `confirm`. It keeps its id and sender. If it named a
  gift, or either step would be refused, it stays as it is, and the shipment is still recorded.
- A parcel that's recorded after its return, with no number that the shop knows, counts as a second
  gift until the couple removes it.
- A product can be recorded only once under each tracking number.
- A piece that's returned or written off is wanted again. A return counts as having arrived. A group
  gift's contributions stay spent on their order.
- The shop's write-off is of pieces on the way if `shipped` is true, and of unsent ones if it's
  false. Too few of that kind is `not_awaited`. Without `shipped`, it's refused as `which_pieces` if
  both kinds are awaited and it would leave some.
- The thank-you list has what arrived, even if it was then returned, and what was written off with
  `settle`. Any other piece that's written off stays among those that never arrived until it turns
  up. Standing pledges toward a gift that wasn't fully funded are there too, as are the couple's own
  orders.

### Credit
- Only the number of a gift's pieces that earned credit is kept, and it can be settled while that
  stays within the pieces that stand returned or written off. So a settled piece that turns up keeps
  another of its gift from being settled. But if another was returned or written off without
  `settle`, the credit is taken to be for that one, and the piece that turned up can be settled.
- A return or a write-off is refused for its own reasons first, then as `already_credited`, and then
  as its replacement would be. Its reply is the gift that was settled, and not the replacement.
- A gift's unsettled lost pieces are taken to turn up first. A piece that was never sent can't turn
  up.
- A removed parcel's piece is settled again only if it was settled when that parcel found it. Older
  parcels don't say, so removing one takes first any of its gift's settled pieces that turned up.
- A couple's order is refused as `too_many_gifts`, then `one_at_a_time`, then as a guest's purchase
  would be, and last as `not_enough_credit`.
- A couple's order has the `source` that a guest's would, and is told apart by its `credit_cents`.
  A replacement is one too, so they can cancel it for its credit.
- Canceling a guest's gift as an order is 404, but any group gift's order is `too_late`.
- The couple can close a fund early by moving the wedding's date, which they're free to do.
- Guests can pledge again after a fund is closed. `closed_funds` has one entry for each item, with
  all of its credited pledges, oldest first. Their thanks have no `gift_id`.

### Thank-you notes
- A note doesn't cover a hidden surprise, or the couple could tick a guest off and see which surprise
  changed. Until it's revealed, its line isn't `thanked`, it doesn't count in `notes_left` or its
  giver's `thanked`, and a guest with nothing else due thanks is 404. Then they're owed a note for
  it. So `notes_left` can be 0 while `surprises` isn't empty.
- Notes to a guest with nothing due thanks, as when their only parcel was removed, can't be
  forgotten, and `DELETE` is 404. They're kept, and count again when the guest is back on the list.

### Limits
- A registry has up to 2,000 guests, 2,000 items, 5,000 parcels, and 10,000 gifts, contributions
  and couple's orders, counting any that lapsed or were canceled. A guest can make 200 of those.
- A wish has up to 5 alternatives of 20 items. A quantity is at most 1,000, and a price 100,000,000
  cents.
- An account can be in 200 registries, and one address can sign up 200 accounts in an hour.
