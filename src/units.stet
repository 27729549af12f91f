// The kinds of value that come in from outside, with their ranges.

const code_characters = ascii_set_where(c => c is 'a'..='z' | 'A'..='Z' | '0'..='9' | '-' | '_')

// What planners call a region, an account, a part, a type of site or a site.
pub type Code = Text
  where 1 <= it.size <= 40 and it.bytes.all(c => code_characters.has(c)),
    "must be 1 to 40 letters, digits, hyphens or underscores"

pub type Days = Int where 0 <= it <= 3650
pub type Quantity = Int where 0 <= it <= 1_000_000

// Every amount is in the same currency.
pub type Money = Decimal(2)
pub type Price = Money where 0 <= it <= 1_000_000
