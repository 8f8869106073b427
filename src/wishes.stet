// A wish, and all that guests have done about it, as one plain value. Nothing here reads the
// database or the clock.
//
// A wish has one or more alternatives, and each of those has one or more items. So a set is an
// alternative with several pieces, and an either-or wish has several alternatives.
import sql { Row }
import ./units { Cents, Count }

// The keys of each Map are its rows' ids.
pub data Wish { heading: Heading? = none, items: Map<Int, Item> = Map() }

pub data Heading { title: Text }
pub Heading is Row

// The name and the price are the catalog's, as they were when the item was listed.
pub data Item { alternative: Int, sku: Text, name: Text, price_cents: Cents, wanted: Count }
pub Item is Row
