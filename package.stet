stet 55 sha384:26ddffcae810c9e652173bd82c143449b901fbec22662ef3d37be99e9c436ea6b13803723d2f2c6d0cbd96cded67af8a

// All that this program may access.
limits src/main.stet
  may listen on ($HOST or 127.0.0.1):($PORT or 8080)
  may connect to $DATABASE_URL

  // One file says which rows a statement can reach. Plain SQL can reach any.
  only src/access may use server/tables

  // Every change to a wish goes through one function.
  only src/store may use src/access.wish_key

  // One module keeps the couple's credit.
  only src/ledger may use src/access.credit_entries

  // One module can find out who gave what.
  only src/cards may use src/access.all_cards, src/access.Guest.own_cards

  only src/access may use other opt-outs
  nobody may use db.unchecked
