// What a raise is, as the claims know it. This goes by the terms at each moment, and not by posts.
part of raises

// These specs read Kind's table, as the code does, so a slip there mustn't change both.
claim Kind.on_label.shown == :label and Kind.on_label.by_unit == :label
claim Kind.with_shipping.shown == :shipped and Kind.with_shipping.by_unit == :per_unit

spec fn measured(terms: Terms, quantity: Count, measure: Measure) -> Int {
  Terms { price, pack_size, .. } = terms
  (packs, shipping) = ((quantity + pack_size - 1) / pack_size, pricing.shipping_on(terms, quantity))
  match measure {
    :label => exact.share_of(price * quantity, pack_size)
    :shipped => exact.share_of(price * quantity + shipping * pack_size, pack_size)
    :per_unit => exact.share_of(packs * price + shipping, packs * pack_size)
  }
}

spec fn price_at(revisions: [Revision], quantity: Count, measure: Measure, at: Moment) -> Int? {
  measured(try timeline.terms_at(revisions, at), quantity, measure)
}

spec fn was_usual_price(
  revisions: [Revision],
  quantity: Count,
  measure: Measure,
  at: Moment,
  price: Int,
) -> Bool {
  usual.was_usual(month_before(at), moment => price_at(revisions, quantity, measure, moment), price)
}

// The price went up at this moment, which is in a sale or the 14 days before it.
spec fn rose_at(revisions: [Revision], search: Search, measure: Measure, at: Moment) -> Bool {
  was = price_at(revisions, search.pack_size, measure, at - 1us) else return false
  price = price_at(revisions, search.pack_size, measure, at) else return false
  search.sale.from - 14 * 24h <= at < search.sale.to and price > was
}

spec fn is_first_rise(
  revisions: [Revision],
  search: Search,
  measure: Measure,
  first: Moment,
) -> Bool {
  rose_at(revisions, search, measure, first) and every at: Moment {
    if rose_at(revisions, search, measure, at) { first <= at }
  }
}

// It's the lower of the usual prices before the first rise and before the sale.
spec fn is_lower_usual(
  revisions: [Revision],
  search: Search,
  measure: Measure,
  first: Moment,
  price: Int,
) -> Bool {
  (size, start, early) = (search.pack_size, search.sale.from, min(first, search.sale.from))
  (was_usual_price(revisions, size, measure, early, price)
      or was_usual_price(revisions, size, measure, start, price))
    and every other: i128 {
      if was_usual_price(revisions, size, measure, early, other)
          or was_usual_price(revisions, size, measure, start, other) {
        price <= other
      }
    }
}

spec fn is_baseline(base: Baseline, revisions: [Revision], search: Search) -> Bool {
  is_first_rise(revisions, search, search.kind.shown, base.first_rise)
    and is_lower_usual(revisions, search, search.kind.shown, base.first_rise, base.shown)
    and is_lower_usual(revisions, search, search.kind.by_unit, base.first_rise, base.by_unit)
}

// The price at this moment, if it's from the first rise until the sale's end, and 5% over the
// baseline.
spec fn raised_at(base: Baseline, revisions: [Revision], search: Search, at: Moment) -> Int? {
  price = try price_at(revisions, search.pack_size, search.kind.shown, at)
  cost = try price_at(revisions, search.pack_size, search.kind.by_unit, at)
  if not exact.is_5_percent_more(cost, base.by_unit) { return none }
  is_watched = base.first_rise <= at < search.sale.to
  if is_watched and exact.is_5_percent_more(price, base.shown) { price } else { none }
}

// No raised price was higher, or as high any earlier.
spec fn is_peak(raise: Raise, base: Baseline, revisions: [Revision], search: Search) -> Bool {
  highest = raised_at(base, revisions, search, raise.at) else return false
  raise.with_shipping == (search.kind == :with_shipping)
    and raise.usual_price == base.shown / 1_000_000_000_000
    and raise.raised_price == highest / 1_000_000_000_000
    and every at: Moment {
      if raised_at(base, revisions, search, at) is some(price) {
        price < highest or (price == highest and raise.at <= at)
      }
    }
}

// The price at this moment was 5% over the usual one before the sale.
spec fn is_over_usual(revisions: [Revision], search: Search, measure: Measure, at: Moment) -> Bool {
  price = price_at(revisions, search.pack_size, measure, at) else return false
  any before: i128 {
    was_usual_price(revisions, search.pack_size, measure, search.sale.from, before)
      and exact.is_5_percent_more(price, before)
  }
}

pub spec fn is_raise(raise: Raise, revisions: [Revision], search: Search) -> Bool {
  any base: Baseline {
    is_baseline(base, revisions, search) and is_peak(raise, base, revisions, search)
  }
}

// The prices are the same at each moment from 30 days before the lead-up until the sale's end.
pub spec fn prices_alike(a: [Revision], b: [Revision], search: Search) -> Bool {
  every at: Moment {
    every measure: Measure {
      if search.sale.from - 44 * 24h <= at < search.sale.to {
        price_at(a, search.pack_size, measure, at) == price_at(b, search.pack_size, measure, at)
      }
    }
  }
}
