// Comparing sellers.
part proofs/market

import ./pricing { Bill, Order, Terms, Total }
import ./timeline { Period, Revision, Span }
import ./usual

// `seller` is a position in the list of offers.
pub data Ranked { seller: Size, bill: Bill }

// The offers that can fill the order, cheapest first. Those that tie keep their order.
pub fn rank(offers: [Frozen<Terms>], order: Order, at: Moment) -> List<Ranked> {
  claim every entry in result {
    entry.seller < offers.size and pricing.quote(offers[entry.seller], order, at) == entry.bill
  }

  claim every terms in offers {
    if pricing.quote(terms, order, at) is some(bill) {
      result.size > 0 and result[0].bill.total() <= bill.total()
    }
  }

  // Each offer that can fill the order is listed once, by its price and then by its position.
  claim every seller, terms in offers {
    if pricing.can_fill(terms, order) {
      any entry in result { entry.seller == seller }
    }
  }

  claim every j in 0..result.size {
    every i in 0..j {
      (result[i].bill.total(), result[i].seller) < (result[j].bill.total(), result[j].seller)
    }
  }

  var ranked = List<Ranked>()
  for seller, terms in offers {
    invariant every seen in offers[..seller] {
      if pricing.quote(seen, order, at) is some(bill) {
        any entry in ranked { entry.bill == bill }
      }
    }

    invariant every earlier in 0..seller {
      if pricing.can_fill(offers[earlier], order) {
        any entry in ranked { entry.seller == earlier }
      }
    }

    invariant every j in 0..ranked.size {
      ranked[j].seller < seller and every i in 0..j { ranked[i].seller < ranked[j].seller }
    }

    if pricing.quote(terms, order, at) is some(bill) { ranked.push(Ranked { seller, bill }) }
  }

  ranked.sort_by(entry => entry.bill.total())
  ranked
}

// A period of the seller at this position in the list of histories.
pub data Offered { seller: Size, period: Period }

// `lowest` follows the cheapest offer over time, and has a gap wherever nobody could fill the
// order. `usual` is its usual price in the span's last 30 days.
pub data History { low: Offered?, lowest: List<Offered>, usual: Total? }

pub fn history(sellers: [List<Revision>], order: Order, within: Span) -> History {
  proved require every revisions in sellers { timeline.is_in_order(revisions) }
  claim if result.low is some(low) {
    low.seller < sellers.size
      and within.has(low.period.span.from)
      and timeline.bill_at(sellers[low.seller], order, low.period.span.from) == low.period.bill
  }

  // No seller ever charged less in the span, or as little any earlier.
  claim every revisions in sellers {
    every at: Moment {
      if within.has(at) and timeline.bill_at(revisions, order, at) is some(bill) {
        result.low is some(low)
          and (low.period.bill.total(), low.period.span.from) <= (bill.total(), at)
      }
    }
  }

  claim follows_the_cheapest(result.lowest, sellers, order, within)
  claim every price: Int {
    was_usual(sellers, order, within, price) == (result.usual == price)
  }

  var all = List<Offered>()
  for seller, revisions in sellers {
    invariant every offered in all {
      is_true_within(offered, sellers, order, within) and not offered.period.span.is_empty()
    }

    invariant every earlier in 0..seller {
      has_periods_of(all, sellers[earlier], earlier, order, within)
    }

    all.append(timeline.periods(revisions, order, within).map(period => Offered { seller, period }))
  }

  // Among equal lows, this is the first that was reached.
  low = all.min_by(offered => (offered.period.bill.total(), offered.period.span.from))
  spec swept = all
  lowest = lowest_over_time(all)
  proof sweep_is_right(lowest, swept, sellers, order, within)
  month = usual.window_before(within.to).overlap(within)
  recent = periods_in(lowest, month)
  lasted = usual.spells(recent, month, bill => bill.total())
  proof lowest_prices_are_shown(lowest, sellers, order, within)
  proof usual.median_of_periods(lasted, recent, month, at => lowest_price_at(sellers, order, at))
  History { low, lowest, usual: usual.median(lasted) }
}

// The parts of these periods that are in the span.
fn periods_in(lowest: [Offered], within: Span) -> List<Period> {
  proved require are_in_order(lowest)
  claim timeline.are_laid_out(result, within) and are_parts_of(result, lowest, within)

  var parts = List<Period>()
  for shown in lowest {
    span = shown.period.span.overlap(within)
    if not span.is_empty() { parts.push(Period { span, bill: shown.period.bill }) }
  }

  parts
}

spec fn lowest_price_at(sellers: [List<Revision>], order: Order, at: Moment) -> Int? {
  sellers.filter_map(revisions => timeline.bill_at(revisions, order, at)?.total()).min()
}

spec fn last_month(within: Span) -> Span {
  Span { from: max(within.from, within.to - 30 * 24h), to: within.to }
}

spec fn was_usual(sellers: [List<Revision>], order: Order, within: Span, price: Int) -> Bool {
  usual.was_usual(last_month(within), at => lowest_price_at(sellers, order, at), price)
}

// A history's usual price depends only on what each seller would have charged at each moment.
pub proof fn same_bills_same_usual(
  a: [List<Revision>],
  b: [List<Revision>],
  order: Order,
  within: Span,
) {
  require every revisions in a { timeline.is_in_order(revisions) }
  require every revisions in b { timeline.is_in_order(revisions) }
  require a.size == b.size
    and every i in 0..a.size { timeline.bill_alike(a[i], b[i], order, within) }
  claim history(a, order, within).usual == history(b, order, within).usual

  usual.same_prices(
    last_month(within),
    at => lowest_price_at(a, order, at),
    at => lowest_price_at(b, order, at),
  )
}

// This was that seller's bill at this moment. Any other seller was dearer, or as dear and later.
spec fn was_cheapest(shown: Offered, sellers: [List<Revision>], order: Order, at: Moment) -> Bool {
  shown.seller < sellers.size
    and timeline.bill_at(sellers[shown.seller], order, at) == shown.period.bill
    and every seller, revisions in sellers {
      if timeline.bill_at(revisions, order, at) is some(bill) {
        (shown.period.bill.total(), shown.seller) <= (bill.total(), seller)
      }
    }
}

spec fn are_in_order(lowest: [Offered]) -> Bool {
  every j in 0..lowest.size {
    lowest[j].period.span.from < lowest[j].period.span.to
      and every i in 0..j { lowest[i].period.span.to <= lowest[j].period.span.from }
  }
}

// The periods show the cheapest seller at every moment of the span that had any, and at no other.
pub spec fn follows_the_cheapest(
  lowest: [Offered],
  sellers: [List<Revision>],
  order: Order,
  within: Span,
) -> Bool {
  are_in_order(lowest)
    and (every shown in lowest {
      every at: Moment {
        if shown.period.span.has(at) { within.has(at) and was_cheapest(shown, sellers, order, at) }
      }
    })
    and every revisions in sellers {
      every at: Moment {
        if within.has(at) and timeline.bill_at(revisions, order, at) is not none {
          any shown in lowest { shown.period.span.has(at) }
        }
      }
    }
}

// Ties go to the earlier seller, as in `rank`.
fn is_cheaper(a: Offered, b: Offered) -> Bool {
  (a.period.bill.total(), a.seller) < (b.period.bill.total(), b.seller)
}

// Sweeps forward in time, keeping the periods that have begun in a heap with the cheapest on top.
fn lowest_over_time(take waiting: List<Offered>) -> List<Offered> {
  claim are_in_order(result) and are_cheapest(result, old waiting)
  claim miss_nothing_before(result, old waiting, none)

  waiting.sort_by(offered => offered.period.span.from)
  var lowest = List<Offered>(), begun = Heap<Offered>()
  for index, offered in waiting {
    // All is settled up to this period's start, and the heap holds every earlier one that outlasts
    // it.
    invariant are_in_order(lowest) and end_by(lowest, start_of(waiting, index))
    invariant are_cheapest(lowest, waiting)  // Nobody was cheaper in what's settled.
    invariant miss_nothing_before(lowest, waiting, start_of(waiting, index))
    invariant is_heap(begun.items(), is_cheaper)
    invariant every each in begun.items() {
      any i in 0..index { waiting[i] == each }
    }

    invariant if start_of(waiting, index) is some(start) {
      every i in 0..index {
        waiting[i].period.span.to <= start or begun.items().has(waiting[i])
      }
    }

    begun.push(offered, is_cheaper)
    var at = offered.period.span.from
    next_start = waiting.get(index + 1)?.period.span.from
    while next_start != at {
      invariant offered.period.span.from <= at <= (next_start else at)
      invariant are_in_order(lowest) and end_by(lowest, at)
      invariant are_cheapest(lowest, waiting)
      invariant miss_nothing_before(lowest, waiting, at)
      invariant is_heap(begun.items(), is_cheaper)
      invariant every i in 0..index + 1 {
        waiting[i].period.span.to <= at or begun.items().has(waiting[i])
      }

      cheapest = copy (begun.peek() else break)
      end = cheapest.period.span.to
      if end <= at {
        begun.pop(is_cheaper)
        continue
      }

      to = min(end, next_start else end)
      append(edit lowest, cheapest, Span { from: at, to })
      at = to
    }
  }

  lowest
}

// Adds the part of a period that's in `span`, joining it to the last if it only carries that on.
fn append(edit lowest: List<Offered>, offered: Offered, span: Span) {
  Offered { seller, period } = offered
  if lowest.last() is some(last)
      and last.seller == seller
      and last.period.bill == period.bill
      and last.period.span.to == span.from {
    lowest[lowest.size - 1].period.span.to = span.to
  } else {
    lowest.push(Offered { seller, period: Period { span, bill: period.bill } })
  }
}
