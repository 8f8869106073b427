# Notes

## Rules that must always hold
1. Nobody reserves, buys or orders more of an item through the registry than the couple wants. A
   piece that turns up after it was written off counts as one from elsewhere.
2. Once one alternative is bought, nobody can reserve, buy, order or chip in for another.
3. A group gift is ordered only when it's fully funded, by guests or with the couple's help, and
   guests never give more than it costs.
4. The couple can't see who gave a surprise until it's revealed, whatever becomes of the gift.
5. A reservation that has lapsed holds nothing, and can't be bought.
6. No piece is shipped, received or returned more often than it was bought.
7. Only a registry's couple, its guests and the shop can see it, and a guest can't change another's
   gift.
8. Nobody is charged or thanked for a pledge that was withdrawn or released.
9. Every piece that was bought from the shop can be shipped, unless it was canceled, has been
   shipped, or was written off unsent.
10. No parcel, outside purchase or change of the number wanted releases anything unless it's
    confirmed, and no shipment ever does.
11. A gift only earns credit if it would then have earned it for no more pieces than stand returned
    or written off. No pledge earns credit twice, and gifts from elsewhere earn none.
12. The balance is the sum of the statement's entries, and never goes below 0.
13. A couple's order is paid for exactly, by pledges, credit and their charge.
14. Nobody is thanked twice for a piece, and the couple is never thanked.
15. A guest who gives more after their thank-you note is owed another, once it's due thanks and
    isn't a hidden surprise.
16. A note to one guest never ticks off another's gift, or anything in another registry.
17. No write succeeds with a field in its body that it doesn't know.
18. Recording a parcel and at once removing it leaves every list and the balance as they were,
    except for what it was confirmed to release.

## Other rules
These are the ones that neither SPEC.md nor README.md gives.

### People
- A couple is at most two accounts. Staff can't be in a registry, since they see every giver.
- Other staff who try what only the admin may do get a 403 that says so, even for their own token.
- Only ADMIN_TOKEN signs the admin in. Asking for a new token for that account is refused.
- A registry has one invitation code for each role. A new one ends the last, and those who joined
  stay. The couple can't list or remove guests, which could give a surprise away.
- Guests never see each other's names, and the couple never sees who has reserved.

### Surprises
- A surprise is revealed when its giver says so, or at a time that they chose. The wedding doesn't
  reveal it, because the couple can move that date.
- Only its giver and their note are hidden. The couple still sees that the item was bought.
- Each gift or contribution has its own card, and revealing one reveals no other. A reservation's
  card goes with it when it's bought, so a surprise stays one.

### The list
- A wish is for products in the catalog, at the name and price that they had when it was listed. A
  product can be on a list only once.
- The number wanted can't go below what the shop has sold.
- A wish can be removed only if nobody has ever given or reserved anything from it.
- A reservation or a pledge puts the other alternatives on hold for as long as it stands, so that
  whoever made it can go on to buy. If two alternatives are both bought, one of them elsewhere, both
  are closed.
- A set is begun once a piece is reserved or bought. Begun sets are suggested first, by fewest pieces
  left, then part-funded group gifts, and then the rest in the list's order.

### Giving
- A reservation lasts 72 hours. Giving stays open after the wedding.
- An outside purchase is recorded even if it's more than was wanted, since it has already happened.
- An outside purchase, a parcel or a lower number wanted releases the reservations and pledges that
  it makes needless. That needs `confirm` even if they're the caller's own. `would_release` names
  nobody, and any other refusal comes first.
- When reservations have to give way, the newest is cut back first.
- A group gift is funded one piece at a time, and can't be reserved or bought in any other way,
  except elsewhere or by the couple's order. A contribution of more than is still needed is refused.
- A pledge doesn't lapse, and can be withdrawn until the gift is ordered or its fund is closed. It
  stays spent on that order, even if the gift is returned or written off.
- A purchase can't be canceled once a piece has been shipped, been matched to a parcel or been
  written off. The couple's attempt to cancel a guest's gift is 404, but for any group gift's order
  it's `too_late`.

### Parcels
- A parcel is matched to the gift that it names. Otherwise, if it has a tracking number, it's matched
  to the shop's shipments of that product under that number, or else to outside purchases. With
  neither, it's matched to the oldest gifts that are on the way. Its sender is never used.
- A parcel that names a gift, or has a number that it was shipped under, goes to the pieces on the
  way first, and then to written-off ones (of a shop order, only those that were shipped). No other
  parcel matches those. The unsettled ones are taken to turn up first, and none undoes a purchase.
- Pieces that match nothing are unannounced. They count against the list as an outside purchase does.
- A product can be recorded only once under each tracking number.
- A piece that the shop shipped under a parcel's number isn't counted twice. If it already counts as
  arrived, by a return or by another parcel, a parcel with pieces left over is refused as
  `already_arrived`. Leave that piece out, or remove the other parcel and record it afterward.
- A parcel that's recorded after its return, with no number that the shop knows, counts as a second
  gift until the couple removes it.
- When a shipment matches a parcel afresh, that's as if the couple removed it and recorded it again
  without `confirm`. It keeps its id and sender. If either step would be refused, it stays as it is,
  and the shipment is still recorded.
- Removing a parcel writes off again the pieces that it found, and settles again only those that
  were settled then.
- Removing a parcel is `already_returned` if it would leave a gift with fewer pieces arrived than
  returned. So it is if the parcel matched more of a gift's pieces on the way than the couple still
  has of that gift, leaving out any that turned up.

### Returns and write-offs
- A piece that's returned or written off is wanted again. A return counts as having arrived, and a
  returned piece that came is taken to be one that turned up, if its gift has one.
- Too few pieces of the kind that was asked for is `nothing_to_return` for a return, and
  `not_awaited` for a write-off. Without `shipped`, a write-off is refused as `which_pieces` if both
  kinds are awaited and it would leave some.
- A return or a write-off is refused for its own reasons first, then as `already_credited`, and then
  as its replacement would be. Its reply is the gift that was settled, and not the replacement.

### Credit
- Only the number of a gift's pieces that earned credit is kept. So a settled piece that turns up
  keeps another of its gift from being settled. But if another was returned or written off without
  `settle`, the credit is taken to be for that one, and the piece that turned up can be settled.
- A couple's order is refused as `too_many_gifts`, then `one_at_a_time`, then as a guest's purchase
  would be, and last as `not_enough_credit`.
- A couple's order has the `source` that a guest's would, and is told apart by its `credit_cents`.
  A replacement is one too, so they can cancel it for its credit.
- The couple can close a fund early by moving the wedding's date, which they're free to do.
- Guests can pledge again after a fund is closed. `closed_funds` has one entry for each item, with
  all of its credited pledges, oldest first. Their thanks have no `gift_id`.

### After the wedding
- A piece that arrived stays on the thank-you list even if it's then returned.
- Never arrived has the purchases, including the couple's own orders, with a piece that's awaited or
  was written off without `settle`. It also has the standing pledges toward a gift that wasn't fully
  funded. It has no reservation, whether or not that has lapsed.
- A note doesn't cover a hidden surprise, or the couple could tick a guest off and see which surprise
  changed. Until it's revealed, its line isn't `thanked`, it doesn't count in `notes_left` or its
  giver's `thanked`, and a guest with nothing else due thanks is 404. So `notes_left` can be 0 while
  `surprises` isn't empty.
- Notes to a guest with nothing due thanks, as when their only parcel was removed, can't be
  forgotten. They're kept, and count again when the guest is back on the list.

### Rows that an earlier build wrote
- A write-off from before staff could say `shipped` is taken to have been of unsent pieces first. If
  it was meant for a lost shipment, the rest of that order can't be sent.
- A parcel from before shipments rematched them is taken to have named its gift if it matched just
  one, with nothing unannounced. Its shipment leaves it alone, but the couple can remove it and
  record it again.
- A parcel from before its settled pieces were counted is taken to have found any of its gift's that
  have turned up, so removing it settles those first.

### Sizes
- A registry has up to 2,000 guests, 2,000 items, 5,000 parcels, and 10,000 gifts, contributions
  and couple's orders, counting any that lapsed or were canceled. A guest can make 200 of those.
- A wish has up to 5 alternatives of 20 items. A quantity is at most 1,000, and a price 100,000,000
  cents.
- An account can be in 200 registries, and one address can sign up 200 accounts in an hour.
