// Prices that aren't whole won, as when a pack's price is shared among its units.
import ./pricing { Total, Units }

// In trillionths of a won, rounded down. Shares of up to 20,000 units that differ at all are
// thousands of these apart, so the rounding never changes how two of them compare.
pub type Amount = i128 where 0 <= it <= 20_000_000_000_000 * per_won
pub const per_won = 1_000_000_000_000

// One unit's share of this many won.
pub fn share(won: Int, units: Units) -> Amount {
  claim result == share_of(won, units)

  i128(won) * per_won / units
}

pub spec fn share_of(won: Int, units: Int) -> Int { won * 1_000_000_000_000 / max(units, 1) }

pub fn whole_won(amount: Amount) -> Total { Total(amount / per_won) }

pub spec fn is_5_percent_more(price: Int, usual: Int) -> Bool { 100 * (price + 1) > 105 * usual }

// The 1 makes up for the rounding, when it's exactly 5%.
pub fn is_5_percent_over(price: Amount, usual: Amount) -> Bool { 100 * (price + 1) > 105 * usual }
