// A usual price is the median by time: the lowest price at or under which half of the time was
// spent. Unlike a mean, it's a price that was really asked, and a short spike or dip doesn't move
// it.
part proofs/usual

import ./exact { Amount }
import ./pricing { Bill }
import ./timeline { Period, Span }

pub const window = 720h  // 30 days

// The time that's looked at to find what was usual at this moment.
pub fn window_before(at: Moment) -> Span { Span { from: at - window, to: at } }

// A price, in whole won or in exact amounts, and how long it lasted.
pub data Spell { price: Amount, micros: Micros }
pub type Micros = Int where it > 0

pub fn spell(price: Amount, span: Span) -> Spell? {
  Spell { price, micros: try Micros.of(span.to.micros() - span.from.micros()) }
}

// The time that the periods spent within a span, each with the amount that `price` reads from its
// bill.
pub fn spells(periods: [Period], within: Span, price: fn(Bill) -> Amount) -> List<Spell> {
  claim if timeline.are_laid_out(periods, within) {
    result.size == periods.size and every i, period in periods {
      result[i].price == price(period.bill) and result[i].micros == length(period.span)
    }
  }

  periods.filter_map(period => spell(price(period.bill), period.span.overlap(within)))
}

spec fn time_at_or_under(lasted: [Spell], price: Int) -> Int {
  lasted.sum(each => if each.price <= price { each.micros } else { 0 })
}

pub spec fn is_usual(lasted: [Spell], price: Int) -> Bool {
  whole = lasted.sum(each => each.micros)
  2 * time_at_or_under(lasted, price - 1) < whole <= 2 * time_at_or_under(lasted, price)
}

// The rest of the claims go by a price at each moment, which is none while there's nothing to buy.
// They count every microsecond once, and so know nothing of posts, periods or spells.

spec fn length(span: Span) -> Int { max(span.to.micros() - span.from.micros(), 0) }

// How many microseconds of the span had a price, which was at most `limit` if there is one.
spec fn time_within(span: Span, price_at: fn(Moment) -> Int?, limit: Int?) -> Int {
  decreases length(span)
  claim result >= 0

  if span.to <= span.from { return 0 }
  last = span.to - 1us
  time_within(Span { from: span.from, to: last }, price_at, limit)
    + if is_within(price_at(last), limit) { 1 } else { 0 }
}

spec fn is_within(price: Int?, limit: Int?) -> Bool {
  price is some(won) and won <= (limit else won)
}

pub spec fn time_priced(span: Span, price_at: fn(Moment) -> Int?) -> Int {
  time_within(span, price_at, none)
}

// The price was lower than this for under half of the time, and no higher for at least half.
pub spec fn was_usual(span: Span, price_at: fn(Moment) -> Int?, price: Int) -> Bool {
  2 * time_within(span, price_at, price - 1)
    < time_priced(span, price_at)
    <= 2 * time_within(span, price_at, price)
}

// There was an amount for some of the span, and for at least half of that time it was within the
// limit.
pub spec fn was_mostly_within(span: Span, amount_at: fn(Moment) -> Int?, limit: Int) -> Bool {
  0 < time_priced(span, amount_at) <= 2 * time_within(span, amount_at, limit)
}

// The spells add up to the time that was spent at each price.
pub spec fn account_for(lasted: [Spell], span: Span, price_at: fn(Moment) -> Int?) -> Bool {
  lasted.sum(each => each.micros) == time_priced(span, price_at) and every limit: i128 {
    time_at_or_under(lasted, limit) == time_within(span, price_at, limit)
  }
}

// Returns none if there are no spells.
pub fn median(lasted: [Spell]) -> Amount? {
  claim (result is none) == lasted.is_empty()
  claim if result is some(price) { is_usual(lasted, price) }
  claim if result is some(price) {
    any each in lasted { price <= each.price }
  }

  var high: i128 = (try lasted.max_by(each => each.price)).price, low: i128 = 0
  whole = lasted.sum(each => each.micros)
  while low < high {
    invariant 2 * time_at_or_under(lasted, low - 1) < whole <= 2 * time_at_or_under(lasted, high)

    middle = (low + high) / 2
    covered = lasted.sum(each => if each.price <= middle { each.micros } else { 0 })

    // Moving a bound on to the nearest price saves searching the gaps, which are wide in exact
    // amounts.
    if 2 * covered >= whole {
      high = highest_price(lasted, low, middle)
    } else {
      low = lowest_price(lasted, middle + 1, high)
    }
  }

  low
}

// The highest price in this range, or else its start.
fn highest_price(lasted: [Spell], from: i128, to: i128) -> i128 {
  require from <= to
  claim from <= result <= to and time_at_or_under(lasted, result) == time_at_or_under(lasted, to)

  var highest = from
  for each in lasted {
    if highest < each.price <= to { highest = each.price }
  }

  highest
}

// The lowest price in this range, or else its end.
fn lowest_price(lasted: [Spell], from: i128, to: i128) -> i128 {
  require from <= to
  claim from <= result <= to
    and time_at_or_under(lasted, result - 1) == time_at_or_under(lasted, from - 1)

  var lowest = to
  for each in lasted {
    if from <= each.price < lowest { lowest = each.price }
  }

  lowest
}
