// From a seller's posts to the price that stood at each moment, and why two histories with the same
// prices have the same raise.
part of raises

proof fn before_first_post(revisions: [Revision], quantity: Count, measure: Measure, month: Span) {
  require timeline.is_in_order(revisions)
  claim usual.account_for<Trillionths>(
    [],
    timeline.done_before(revisions, 0, month),
    at => price_at(revisions, quantity, measure, at),
  )

  usual.add_periods<Trillionths>(
    [],
    [],
    timeline.done_before(revisions, 0, month),
    at => price_at(revisions, quantity, measure, at),
  )
}

proof fn add_post(
  lasted: [usual.Spell<Trillionths>],
  revisions: [Revision],
  index: Size,
  quantity: Count,
  measure: Measure,
  month: Span,
) {
  require timeline.is_in_order(revisions) and index < revisions.size
  require usual.account_for(
    lasted,
    timeline.done_before(revisions, index, month),
    at => price_at(revisions, quantity, measure, at),
  )
  claim usual.account_for(
    if usual.spell(
      price_by(revisions[index], quantity, measure),
      timeline.span_of(revisions, index, month),
    ) is some(next) {
      lasted + [next]
    } else {
      lasted
    },
    timeline.done_before(revisions, index + 1, month),
    at => price_at(revisions, quantity, measure, at),
  )

  span = timeline.span_of(revisions, index, month)
  if usual.spell(price_by(revisions[index], quantity, measure), span) is some(next) {
    usual.add_spell(
      lasted,
      next,
      month.from,
      span,
      at => price_at(revisions, quantity, measure, at),
    )
  }
}

// This post put the price up, while that's watched.
spec fn is_posted_rise(
  revisions: [Revision],
  search: Search,
  measure: Measure,
  index: Int,
) -> Bool {
  earlier = revisions.get(index - 1) else return false
  revision = revisions.get(index) else return false
  search.sale.from - lead_up <= revision.at < search.sale.to
    and price_by(revision, search.pack_size, measure) > price_by(earlier, search.pack_size, measure)
}

proof fn rises_are_posts(revisions: [Revision], search: Search, measure: Measure) {
  require timeline.is_in_order(revisions)
  claim every i in 1..revisions.size {
    is_posted_rise(revisions, search, measure, i)
      == rose_at(revisions, search, measure, revisions[i].at)
  }

  claim every at: Moment {
    if rose_at(revisions, search, measure, at) {
      any i in 1..revisions.size { revisions[i].at == at }
    }
  }
}

// Each moment has the raised price of a post that's no later.
proof fn raises_are_posts(base: Baseline, revisions: [Revision], search: Search) {
  require timeline.is_in_order(revisions)
  require any revision in revisions { revision.at == base.first_rise }
  claim every revision in revisions {
    raised_at(base, revisions, search, revision.at) == raised_by(revision, base, search)
  }

  claim every at: Moment {
    if raised_at(base, revisions, search, at) is some(price) {
      any revision in revisions {
        revision.at <= at and raised_by(revision, base, search) == price
      }
    }
  }
}

pub proof fn same_prices_same_raise(a: [Revision], b: [Revision], search: Search) {
  require timeline.is_in_order(a) and timeline.is_in_order(b) and prices_alike(a, b, search)
  claim find(a, search) == find(b, search)

  if find(a, search) is some(raise) { raise_carries_over(raise, a, b, search) }

  if find(b, search) is some(raise) { raise_carries_over(raise, b, a, search) }
}

proof fn same_lower_usual(
  a: [Revision],
  b: [Revision],
  search: Search,
  measure: Measure,
  first: Moment,
  price: Trillionths,
) {
  require prices_alike(a, b, search) and search.sale.from - 14 * 24h <= first
  require is_lower_usual(a, search, measure, first, price)
  claim is_lower_usual(b, search, measure, first, price)

  size = search.pack_size
  usual.same_prices(
    month_before(min(first, search.sale.from)),
    at => price_at(a, size, measure, at),
    at => price_at(b, size, measure, at),
  )
  usual.same_prices(
    month_before(search.sale.from),
    at => price_at(a, size, measure, at),
    at => price_at(b, size, measure, at),
  )
}

proof fn raise_carries_over(raise: Raise, a: [Revision], b: [Revision], search: Search) {
  require prices_alike(a, b, search) and is_raise(raise, a, search)
  claim is_raise(raise, b, search)

  measure = search.kind.shown
  prove every at: Moment {
    rose_at(a, search, measure, at) == rose_at(b, search, measure, at)
  }

  prove every base: Baseline {
    if is_baseline(base, a, search) and is_peak(raise, base, a, search) {
      is_baseline(base, b, search) and is_peak(raise, base, b, search)
    }
  } by {
    same_lower_usual(a, b, search, measure, base.first_rise, base.shown)
    same_lower_usual(a, b, search, search.kind.by_unit, base.first_rise, base.by_unit)
  }
}
