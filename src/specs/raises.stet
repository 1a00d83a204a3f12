// What a raise is, as the claims know it. This goes by the terms at each moment, and not by posts.
part of raises

spec fn measured(terms: Terms, quantity: Count, measure: Measure) -> Int {
  Terms { price, pack_size, .. } = terms
  (packs, shipping) = ((quantity + pack_size - 1) / pack_size, pricing.shipping_on(terms, quantity))
  match measure {
    :label => exact.share_of(price * quantity, pack_size)
    :shipped => exact.share_of(price * quantity + shipping * pack_size, pack_size)
    :per_unit => exact.share_of(packs * price + shipping, packs * pack_size)
  }
}

spec fn price_at(revisions: [Revision], quantity: Count, measure: Measure, at: Moment) -> Int? {
  measured(try timeline.terms_at(revisions, at), quantity, measure)
}

spec fn was_usual_price(
  revisions: [Revision],
  quantity: Count,
  measure: Measure,
  at: Moment,
  price: Int,
) -> Bool {
  usual.was_usual(month_before(at), moment => price_at(revisions, quantity, measure, moment), price)
}

// The price went up at this moment, which is in a sale or the 14 days before it.
spec fn rose_at(revisions: [Revision], banner: Banner, measure: Measure, at: Moment) -> Bool {
  was = price_at(revisions, banner.pack_size, measure, at - 1us) else return false
  price = price_at(revisions, banner.pack_size, measure, at) else return false
  banner.starts_at - 14 * 24h <= at < banner.ends_at and price > was
}

spec fn is_first_rise(
  revisions: [Revision],
  banner: Banner,
  measure: Measure,
  first: Moment,
) -> Bool {
  rose_at(revisions, banner, measure, first) and every at: Moment {
    if rose_at(revisions, banner, measure, at) { first <= at }
  }
}

// It's the lower of the usual prices before the first rise and before the sale.
spec fn is_lower_usual(
  revisions: [Revision],
  banner: Banner,
  measure: Measure,
  first: Moment,
  price: Int,
) -> Bool {
  (size, start, early) = (banner.pack_size, banner.starts_at, min(first, banner.starts_at))
  (was_usual_price(revisions, size, measure, early, price)
      or was_usual_price(revisions, size, measure, start, price))
    and every other: i128 {
      if was_usual_price(revisions, size, measure, early, other)
          or was_usual_price(revisions, size, measure, start, other) {
        price <= other
      }
    }
}

spec fn is_baseline(base: Baseline, revisions: [Revision], banner: Banner, kind: Kind) -> Bool {
  is_first_rise(revisions, banner, kind.shown, base.first_rise)
    and is_lower_usual(revisions, banner, kind.shown, base.first_rise, base.shown)
    and is_lower_usual(revisions, banner, kind.by_unit, base.first_rise, base.by_unit)
}

// The price at this moment, if it's from the first rise until the sale's end, and 5% over the
// baseline.
spec fn raised_at(
  base: Baseline,
  revisions: [Revision],
  banner: Banner,
  kind: Kind,
  at: Moment,
) -> Int? {
  price = try price_at(revisions, banner.pack_size, kind.shown, at)
  cost = try price_at(revisions, banner.pack_size, kind.by_unit, at)
  if not exact.is_5_percent_more(cost, base.by_unit) { return none }
  is_watched = base.first_rise <= at < banner.ends_at
  if is_watched and exact.is_5_percent_more(price, base.shown) { price } else { none }
}

// No raised price was higher, or as high any earlier.
spec fn is_peak(
  raise: Raise,
  base: Baseline,
  revisions: [Revision],
  banner: Banner,
  kind: Kind,
) -> Bool {
  highest = raised_at(base, revisions, banner, kind, raise.at) else return false
  raise.with_shipping == (kind == :with_shipping)
    and raise.usual_price == base.shown / 1_000_000_000_000
    and raise.raised_price == highest / 1_000_000_000_000
    and every at: Moment {
      if raised_at(base, revisions, banner, kind, at) is some(price) {
        price < highest or (price == highest and raise.at <= at)
      }
    }
}

// The price at this moment was 5% over the usual one before the sale.
spec fn is_over_usual(revisions: [Revision], banner: Banner, measure: Measure, at: Moment) -> Bool {
  price = price_at(revisions, banner.pack_size, measure, at) else return false
  any before: i128 {
    was_usual_price(revisions, banner.pack_size, measure, banner.starts_at, before)
      and exact.is_5_percent_more(price, before)
  }
}

pub spec fn is_raise(raise: Raise, revisions: [Revision], banner: Banner, kind: Kind) -> Bool {
  any base: Baseline {
    is_baseline(base, revisions, banner, kind) and is_peak(raise, base, revisions, banner, kind)
  }
}

// The prices are the same at each moment from 30 days before the lead-up until the sale's end.
pub spec fn prices_alike(a: [Revision], b: [Revision], banner: Banner) -> Bool {
  every at: Moment {
    every measure: Measure {
      if banner.starts_at - 44 * 24h <= at < banner.ends_at {
        price_at(a, banner.pack_size, measure, at) == price_at(b, banner.pack_size, measure, at)
      }
    }
  }
}
