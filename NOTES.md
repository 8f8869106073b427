# Notes

## Open questions
SPEC.md is a short brief. These are the choices that the owner is likeliest to want changed.

- **When is a surprise revealed?** When its giver says so, or at a time that they chose. The wedding
  doesn't reveal it, because the couple can move that date.
- **How much of a surprise is hidden?** Its giver and their note. The couple still sees that the
  item was bought.
- **Who takes the money?** The shop, outside this service. A purchase is an order and a contribution
  is a pledge. Nothing is charged or refunded here.
- **Does reserving one alternative block the others?** Yes, for as long as the reservation or a
  pledge stands, so that whoever made it can go on to buy.
- **What if an outside purchase is more than was wanted?** It has already happened, so it's recorded.
  Reservations and pledges that it makes needless are released.

## Rules that must always hold
1. Guests never reserve or buy more of an item through the registry than the couple wants.
2. Once one alternative is bought, nobody can reserve, buy or chip in for another.
3. A group gift is ordered only when it's fully funded, and guests never give more than it costs.
4. The couple can't see who gave a surprise until it's revealed.
5. A reservation that has lapsed holds nothing, and can't be bought.
6. No piece is shipped, received or returned more often than it was bought.
7. Only a registry's couple, its guests and the shop can see it, and a guest can't change another's
   gift.
