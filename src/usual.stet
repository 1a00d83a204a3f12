// A usual price is the median by time: the lowest price at or under which half of the time was
// spent. Unlike a mean, it's a price that was really asked, and a short spike or dip doesn't move
// it.
import ./pricing { Bill, Total }
import ./timeline { Period, Span }

pub const window = 720h  // 30 days

// The time that's looked at to find what was usual at this moment.
pub fn window_before(at: Moment) -> Span { Span { from: at - window, to: at } }

// A price, and how long it lasted.
pub data Spell { price: Total, micros: Micros }
pub type Micros = Int where it > 0

pub fn spell(price: Total, span: Span) -> Spell? {
  Spell { price, micros: try Micros.of(span.to.micros() - span.from.micros()) }
}

// The time that the periods spent within a span, each with the amount that `price` reads from its
// bill.
pub fn spells(periods: [Period], within: Span, price: fn(Bill) -> Total) -> List<Spell> {
  periods.filter_map(period => spell(price(period.bill), period.span.overlap(within)))
}

spec fn time_at_or_under(lasted: [Spell], price: Int) -> Int {
  lasted.sum(each => if each.price <= price { each.micros } else { 0 })
}

pub spec fn is_usual(lasted: [Spell], price: Int) -> Bool {
  whole = lasted.sum(each => each.micros)
  2 * time_at_or_under(lasted, price - 1) < whole <= 2 * time_at_or_under(lasted, price)
}

// Returns none if there are no spells.
pub fn median(lasted: [Spell]) -> Total? {
  claim (result is none) == lasted.is_empty()
  claim if result is some(price) { is_usual(lasted, price) }

  var high: Int = (try lasted.max_by(each => each.price)).price, low = 0
  whole = lasted.sum(each => each.micros)
  while low < high {
    invariant 2 * time_at_or_under(lasted, low - 1) < whole <= 2 * time_at_or_under(lasted, high)

    middle = (low + high) / 2
    covered = lasted.sum(each => if each.price <= middle { each.micros } else { 0 })
    if 2 * covered >= whole { high = middle } else { low = middle + 1 }
  }

  low
}

// If two histories spent the same time at or under each price, their usual prices are the same,
// however that time was cut up or ordered.
pub proof fn only_time_counts(a: [Spell], b: [Spell]) {
  require a.sum(each => each.micros) == b.sum(each => each.micros)
  require every price: Int { time_at_or_under(a, price) == time_at_or_under(b, price) }
  claim median(a) == median(b)
}

// Posting a price again cuts its spell in two.
pub proof fn reposting_changes_nothing(
  earlier: [Spell],
  later: [Spell],
  whole: Spell,
  a: Spell,
  b: Spell,
  price: Int,
) {
  require a.price == whole.price and b.price == whole.price and a.micros + b.micros == whole.micros
  claim is_usual(earlier + [a, b] + later, price) == is_usual(earlier + [whole] + later, price)
}
