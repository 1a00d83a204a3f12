// A usual price is the median by time: the lowest price at or under which half of the time was
// spent. Unlike a mean, it's a price that was really asked, and a short spike or dip doesn't move
// it. A usual pack size, or count of units, is found in the same way.
part proofs/usual

import ./pricing { Bill }
import ./timeline { Period, Span }

pub const window = 720h  // 30 days

// The time that's looked at to find what was usual at this moment.
pub fn window_before(at: Moment) -> Span { Span { from: at - window, to: at } }

// What a median can be taken of, such as a price in won or a count of units.
pub trait Measured { number(self) -> i128 }

pub Int is Measured {
  fn number(self) -> i128 { self }
}

pub i128 is Measured {
  fn number(self) -> i128 { self }
}

// A value, and how long it lasted.
pub data Spell<T> { value: T, micros: Micros }
pub type Micros = Int where it > 0

pub fn spell<T: Plain>(value: T, span: Span) -> Spell<T>? {
  Spell { value, micros: try Micros.of(span.to.micros() - span.from.micros()) }
}

// The time that the periods spent within a span, each with the value that `read_from` takes from
// its bill.
pub fn spells<T: Plain + Equal>(
  periods: [Period],
  within: Span,
  read_from: fn(Bill) -> T,
) -> List<Spell<T>> {
  claim if timeline.are_laid_out(periods, within) {
    result.size == periods.size and every i, period in periods {
      result[i].value == read_from(period.bill) and result[i].micros == length(period.span)
    }
  }

  periods.filter_map(period => spell(read_from(period.bill), period.span.overlap(within)))
}

spec fn time_at_or_under<T: Measured + Plain>(lasted: [Spell<T>], price: Int) -> Int {
  lasted.sum(each => if each.value.number() <= price { each.micros } else { 0 })
}

pub spec fn is_usual<T: Measured + Plain>(lasted: [Spell<T>], price: Int) -> Bool {
  whole = lasted.sum(each => each.micros)
  2 * time_at_or_under(lasted, price - 1) < whole <= 2 * time_at_or_under(lasted, price)
}

// The rest of the claims go by a price at each moment, which is none while there's nothing to buy.
// They count every microsecond once, and so know nothing of posts, periods or spells.

spec fn length(span: Span) -> Int { max(span.to.micros() - span.from.micros(), 0) }

// How many microseconds of the span had a price, which was at most `limit` if there is one.
spec fn time_within(span: Span, price_at: fn(Moment) -> Int?, limit: Int?) -> Int {
  decreases length(span)
  claim result >= 0

  if span.to <= span.from { return 0 }
  last = span.to - 1us
  time_within(Span { from: span.from, to: last }, price_at, limit)
    + if is_within(price_at(last), limit) { 1 } else { 0 }
}

spec fn is_within(price: Int?, limit: Int?) -> Bool {
  price is some(won) and won <= (limit else won)
}

pub spec fn time_priced(span: Span, price_at: fn(Moment) -> Int?) -> Int {
  time_within(span, price_at, none)
}

// The price was lower than this for under half of the time, and no higher for at least half.
pub spec fn was_usual(span: Span, price_at: fn(Moment) -> Int?, price: Int) -> Bool {
  2 * time_within(span, price_at, price - 1)
    < time_priced(span, price_at)
    <= 2 * time_within(span, price_at, price)
}

// There was an amount for some of the span, and for at least half of that time it was within the
// limit.
pub spec fn was_mostly_within(span: Span, amount_at: fn(Moment) -> Int?, limit: Int) -> Bool {
  0 < time_priced(span, amount_at) <= 2 * time_within(span, amount_at, limit)
}

// The spells add up to the time that was spent at each price.
pub spec fn account_for<T: Measured + Plain>(
  lasted: [Spell<T>],
  span: Span,
  price_at: fn(Moment) -> Int?,
) -> Bool {
  lasted.sum(each => each.micros) == time_priced(span, price_at) and every limit: i128 {
    time_at_or_under(lasted, limit) == time_within(span, price_at, limit)
  }
}

// Returns none if there are no spells.
pub fn median<T: Measured + Plain>(lasted: [Spell<T>]) -> T? {
  claim (result is none) == lasted.is_empty()
  claim if result is some(value) { is_usual(lasted, value.number()) }
  claim if result is some(value) {
    any each in lasted { each.value.number() == value.number() }
  }

  var low = (try lasted.min_by(each => each.value.number())).value
  var high = (try lasted.max_by(each => each.value.number())).value
  whole = lasted.sum(each => each.micros)
  while low.number() < high.number() {
    invariant 2 * time_at_or_under(lasted, low.number() - 1)
      < whole
      <= 2 * time_at_or_under(lasted, high.number())

    middle = low.number() + (high.number() - low.number()) / 2
    covered = lasted.sum(each => if each.value.number() <= middle { each.micros } else { 0 })

    // Moving a bound on to the nearest value saves searching the gaps, which are wide in exact
    // prices.
    if 2 * covered >= whole {
      high = highest_up_to(lasted, middle, low)
    } else {
      low = lowest_above(lasted, middle, high)
    }
  }

  low
}

// The highest value that's at most `limit`, or `least` if that's higher.
fn highest_up_to<T: Measured + Plain>(lasted: [Spell<T>], limit: i128, least: T) -> T {
  require least.number() <= limit
  claim least.number() <= result.number() <= limit
    and time_at_or_under(lasted, result.number()) == time_at_or_under(lasted, limit)

  var highest = least
  for each in lasted {
    if highest.number() < each.value.number() <= limit { highest = each.value }
  }

  highest
}

// The lowest value that's over `limit`, or `most` if that's lower.
fn lowest_above<T: Measured + Plain>(lasted: [Spell<T>], limit: i128, most: T) -> T {
  require limit < most.number()
  claim limit < result.number() <= most.number()
    and time_at_or_under(lasted, result.number() - 1) == time_at_or_under(lasted, limit)

  var lowest = most
  for each in lasted {
    if limit < each.value.number() < lowest.number() { lowest = each.value }
  }

  lowest
}
