// Prices that aren't whole won, as when a pack's price is shared among its units. They're for
// comparing, and are rounded down to be shown. A shift's usual goods go by `shifts.Rate` instead,
// which says why.
import ./pricing { Total, Units }

// Trillionths of a won, rounded down. Shares of up to 20,000 units that differ at all are
// thousands of these apart, so the rounding never changes how two of them compare.
pub type Trillionths = i128 where 0 <= it <= 20_000_000_000_000 * per_won
pub const per_won = 1_000_000_000_000

// One unit's share of this many won.
pub fn share(won: Int, units: Units) -> Trillionths {
  claim result == share_of(won, units)

  i128(won) * per_won / units
}

pub spec fn share_of(won: Int, units: Int) -> Int { won * 1_000_000_000_000 / max(units, 1) }

pub fn whole_won(amount: Trillionths) -> Total { Total(amount / per_won) }

pub spec fn is_5_percent_more(price: Int, usual: Int) -> Bool { 100 * (price + 1) > 105 * usual }

// The 1 makes up for the rounding, when it's exactly 5%.
pub fn is_5_percent_over(price: Trillionths, usual: Trillionths) -> Bool {
  100 * (price + 1) > 105 * usual
}

// Two shares compare as their fractions do.
pub proof fn shares_compare_exactly(a: Int, a_units: Units, b: Int, b_units: Units) {
  require a >= 0 and b >= 0
  claim (share_of(a, a_units) > share_of(b, b_units)) == (a * b_units > b * a_units)
  claim is_5_percent_more(share_of(a, a_units), share_of(b, b_units))
    == (100 * a * b_units >= 105 * b * a_units)
  claim share_of(a, a_units) / 1_000_000_000_000 == a / a_units

  // Over a common denominator, each share is within one step of its fraction.
  (x, y, both) = (share_of(a, a_units), share_of(b, b_units), a_units * b_units)
  prove x * both <= a * b_units * per_won < x * both + both
  prove y * both <= b * a_units * per_won < y * both + both
  prove (a / a_units) * per_won <= x < (a / a_units + 1) * per_won
}
