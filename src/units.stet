// The kinds of value that requests and rows are made of, each with its limits.

// The name of a person or a thing.
pub type Name = Text where 1 <= it.char_count() <= 200 and not it.is_blank()

// An address or a note.
pub type Paragraph = Text where 1 <= it.char_count() <= 500 and not it.is_blank()

// A product's code. It has one spelling, so that it can be compared as it is.
pub type Sku = Text where is_code(it), "must be 1 to 64 capital letters, digits or hyphens"

// A carrier's number for a parcel.
pub type Tracking = Text where is_code(it), "must be 1 to 64 capital letters, digits or hyphens"

fn is_code(text: Str) -> Bool {
  1 <= text.size <= 64 and text.bytes.all(byte => byte is 'A'..='Z' | '0'..='9' | '-')
}

// An amount of money, in cents.
pub type Cents = Int where 1 <= it <= 100_000_000

// A total in cents, which can be nothing, or many times a price.
pub type Amount = Int where it >= 0

// A number of pieces. A Quantity is at least one.
pub type Count = Int where 0 <= it <= 1000
pub type Quantity = Count where it >= 1
