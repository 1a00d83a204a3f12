// Money is in whole won. These bounds keep every total exact, even for a JavaScript client.

// An amount that a seller posts.
pub type Won = Int where 0 <= it <= 1_000_000_000

// A number of units or packs.
pub type Count = Int where 1 <= it <= 10_000

// A line on a bill, which is at most the largest Count of the largest Won.
pub type Subtotal = Int where 0 <= it <= 10_000_000_000_000

pub type Percent = Int where 1 <= it <= 100
