// From a seller's posts to the price that stood at each moment, and why two histories with the same
// prices have the same raise.
part of raises

proof fn before_first_post(revisions: [Revision], quantity: Count, measure: Measure, month: Span) {
  require timeline.is_in_order(revisions)
  claim usual.account_for<Trillionths>(
    [],
    timeline.done_before(revisions, 0, month),
    at => price_at(revisions, quantity, measure, at),
  )

  usual.add_periods<Trillionths>(
    [],
    [],
    timeline.done_before(revisions, 0, month),
    at => price_at(revisions, quantity, measure, at),
  )
}

proof fn add_post(
  lasted: [usual.Spell<Trillionths>],
  revisions: [Revision],
  index: Size,
  quantity: Count,
  measure: Measure,
  month: Span,
) {
  require timeline.is_in_order(revisions) and index < revisions.size
  require usual.account_for(
    lasted,
    timeline.done_before(revisions, index, month),
    at => price_at(revisions, quantity, measure, at),
  )
  claim usual.account_for(
    if usual.spell(
      price_by(revisions[index], quantity, measure),
      timeline.span_of(revisions, index, month),
    ) is some(next) {
      lasted + [next]
    } else {
      lasted
    },
    timeline.done_before(revisions, index + 1, month),
    at => price_at(revisions, quantity, measure, at),
  )

  span = timeline.span_of(revisions, index, month)
  if usual.spell(price_by(revisions[index], quantity, measure), span) is some(next) {
    usual.add_spell(
      lasted,
      next,
      month.from,
      span,
      at => price_at(revisions, quantity, measure, at),
    )
  }
}

// This post put the price up, while that's watched.
spec fn is_posted_rise(
  revisions: [Revision],
  banner: Banner,
  measure: Measure,
  index: Int,
) -> Bool {
  earlier = revisions.get(index - 1) else return false
  revision = revisions.get(index) else return false
  banner.starts_at - lead_up <= revision.at < banner.ends_at
    and price_by(revision, banner.pack_size, measure) > price_by(earlier, banner.pack_size, measure)
}

proof fn rises_are_posts(revisions: [Revision], banner: Banner, measure: Measure) {
  require timeline.is_in_order(revisions)
  claim every i in 1..revisions.size {
    is_posted_rise(revisions, banner, measure, i)
      == rose_at(revisions, banner, measure, revisions[i].at)
  }

  claim every at: Moment {
    if rose_at(revisions, banner, measure, at) {
      any i in 1..revisions.size { revisions[i].at == at }
    }
  }
}

// Each moment has the raised price of a post that's no later.
proof fn raises_are_posts(base: Baseline, revisions: [Revision], banner: Banner, kind: Kind) {
  require timeline.is_in_order(revisions)
  require any revision in revisions { revision.at == base.first_rise }
  claim every revision in revisions {
    raised_at(base, revisions, banner, kind, revision.at) == raised_by(revision, base, banner, kind)
  }

  claim every at: Moment {
    if raised_at(base, revisions, banner, kind, at) is some(price) {
      any revision in revisions {
        revision.at <= at and raised_by(revision, base, banner, kind) == price
      }
    }
  }
}

pub proof fn same_prices_same_raise(a: [Revision], b: [Revision], banner: Banner, kind: Kind) {
  require timeline.is_in_order(a) and timeline.is_in_order(b) and prices_alike(a, b, banner)
  claim find(a, banner, kind) == find(b, banner, kind)

  if find(a, banner, kind) is some(raise) { raise_carries_over(raise, a, b, banner, kind) }

  if find(b, banner, kind) is some(raise) { raise_carries_over(raise, b, a, banner, kind) }
}

proof fn same_lower_usual(
  a: [Revision],
  b: [Revision],
  banner: Banner,
  measure: Measure,
  first: Moment,
  price: Trillionths,
) {
  require prices_alike(a, b, banner) and banner.starts_at - 14 * 24h <= first
  require is_lower_usual(a, banner, measure, first, price)
  claim is_lower_usual(b, banner, measure, first, price)

  size = banner.pack_size
  usual.same_prices(
    month_before(min(first, banner.starts_at)),
    at => price_at(a, size, measure, at),
    at => price_at(b, size, measure, at),
  )
  usual.same_prices(
    month_before(banner.starts_at),
    at => price_at(a, size, measure, at),
    at => price_at(b, size, measure, at),
  )
}

proof fn raise_carries_over(
  raise: Raise,
  a: [Revision],
  b: [Revision],
  banner: Banner,
  kind: Kind,
) {
  require prices_alike(a, b, banner) and is_raise(raise, a, banner, kind)
  claim is_raise(raise, b, banner, kind)

  measure = kind.shown
  prove every at: Moment {
    rose_at(a, banner, measure, at) == rose_at(b, banner, measure, at)
  }

  prove every base: Baseline {
    if is_baseline(base, a, banner, kind) and is_peak(raise, base, a, banner, kind) {
      is_baseline(base, b, banner, kind) and is_peak(raise, base, b, banner, kind)
    }
  } by {
    same_lower_usual(a, b, banner, measure, base.first_rise, base.shown)
    same_lower_usual(a, b, banner, kind.by_unit, base.first_rise, base.by_unit)
  }
}
