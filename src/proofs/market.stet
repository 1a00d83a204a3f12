// What the sweep over the sellers' periods has done so far.
part of market

spec fn start_of(waiting: [Offered], index: Size) -> Moment? {
  waiting.get(index)?.period.span.from
}

spec fn end_by(lowest: [Offered], limit: Moment?) -> Bool {
  end = limit else return true
  every shown in lowest { shown.period.span.to <= end }
}

// This seller had this bill at this moment, and nobody had a better one.
spec fn is_cheapest_at(shown: Offered, all: [Offered], at: Moment) -> Bool {
  (any offered in all {
    offered.seller == shown.seller
      and offered.period.bill == shown.period.bill
      and offered.period.span.has(at)
  })
    and every other in all {
      if other.period.span.has(at) { not is_cheaper(other, shown) }
    }
}

spec fn are_cheapest(lowest: [Offered], all: [Offered]) -> Bool {
  every shown in lowest {
    every at: Moment {
      if shown.period.span.has(at) { is_cheapest_at(shown, all, at) }
    }
  }
}

spec fn miss_nothing_before(lowest: [Offered], all: [Offered], limit: Moment?) -> Bool {
  every offered in all {
    every at: Moment {
      if offered.period.span.has(at) and at < (limit else offered.period.span.to) {
        any shown in lowest { shown.period.span.has(at) }
      }
    }
  }
}

spec fn is_true_within(
  offered: Offered,
  sellers: [List<Revision>],
  order: Order,
  within: Span,
) -> Bool {
  offered.seller < sellers.size
    and timeline.is_true(offered.period, sellers[offered.seller], order)
    and within.from <= offered.period.span.from
    and offered.period.span.to <= within.to
}

spec fn has_periods_of(
  all: [Offered],
  revisions: [Revision],
  seller: Size,
  order: Order,
  within: Span,
) -> Bool {
  every at: Moment {
    if within.has(at) and timeline.bill_at(revisions, order, at) is not none {
      any offered in all { offered.seller == seller and offered.period.span.has(at) }
    }
  }
}

// The cheapest of all the periods is the cheapest of all the sellers.
proof fn sweep_is_right(
  lowest: [Offered],
  all: [Offered],
  sellers: [List<Revision>],
  order: Order,
  within: Span,
) {
  require every offered in all { is_true_within(offered, sellers, order, within) }
  require every seller, revisions in sellers {
    has_periods_of(all, revisions, seller, order, within)
  }

  require are_in_order(lowest)
    and are_cheapest(lowest, all)
    and miss_nothing_before(lowest, all, none)
  claim follows_the_cheapest(lowest, sellers, order, within)
}

spec fn are_parts_of(parts: [Period], lowest: [Offered], within: Span) -> Bool {
  (every part in parts {
    any shown in lowest {
      part.bill == shown.period.bill and part.span == shown.period.span.overlap(within)
    }
  })
    and every shown in lowest {
      shown.period.span.overlap(within).is_empty()
        or any part in parts { part.span == shown.period.span.overlap(within) }
    }
}

proof fn lowest_prices_are_shown(
  lowest: [Offered],
  sellers: [List<Revision>],
  order: Order,
  within: Span,
) {
  require follows_the_cheapest(lowest, sellers, order, within)
  claim every shown in lowest {
    every at: Moment {
      if shown.period.span.has(at) {
        lowest_price_at(sellers, order, at) == shown.period.bill.total()
      }
    }
  }

  claim every at: Moment {
    if within.has(at) and lowest_price_at(sellers, order, at) is not none {
      any shown in lowest { shown.period.span.has(at) }
    }
  }
}
