// Nobody is flagged for a raise of under 5% a unit. This says so in plain fractions.
part of raises

// What the label and any shipping come to for an order, and how many units it brings.
spec fn cost_of(terms: Terms, quantity: Count, kind: Kind) -> (Int, Int) {
  if kind == :on_label { return (terms.price, terms.pack_size) }
  packs = (quantity + terms.pack_size - 1) / terms.pack_size
  (packs * terms.price + pricing.shipping_on(terms, quantity), packs * terms.pack_size)
}

// This is above 0 if a unit of the `raised` terms costs under 5% more than one did at this moment.
spec fn short_of_5_percent(
  raised: Terms,
  revisions: [Revision],
  quantity: Count,
  kind: Kind,
  at: Moment,
) -> Int? {
  (was, was_units) = cost_of(try timeline.terms_at(revisions, at), quantity, kind)
  (cost, units) = cost_of(raised, quantity, kind)
  105 * was * units - 100 * cost * was_units
}

// At the time of a raise, a unit cost 5% more than it had for at least half of some 30 days, which
// ended at the sale or in the 14 days before it.
pub proof fn a_raise_is_5_percent_a_unit(raise: Raise, revisions: [Revision], search: Search) {
  require is_raise(raise, revisions, search)
  claim timeline.terms_at(revisions, raise.at) is some(raised) and any end: Moment {
    search.sale.from - 14 * 24h <= end <= search.sale.from
      and usual.was_mostly_within(
        month_before(end),
        at => short_of_5_percent(raised, revisions, search.pack_size, search.kind, at),
        0,
      )
  }

  raised = timeline.terms_at(revisions, raise.at) else return
  size = search.pack_size
  measure = search.kind.by_unit
  prove every end: Moment {
    every before: i128 {
      if was_usual_price(revisions, size, measure, end, before)
          and exact.is_5_percent_more(measured(raised, size, measure), before) {
        usual.was_mostly_within(
          month_before(end),
          at => short_of_5_percent(raised, revisions, size, search.kind, at),
          0,
        )
      }
    }
  } by {
    mostly_cheaper(raised, revisions, size, search.kind, measure, end, before)
  }
}

proof fn five_percent_a_unit(raised: Terms, was: Terms, quantity: Count, kind: Kind) {
  spec now = cost_of(raised, quantity, kind)
  spec before = cost_of(was, quantity, kind)
  claim exact.is_5_percent_more(
    measured(raised, quantity, kind.by_unit),
    measured(was, quantity, kind.by_unit),
  ) == (100 * now.0 * before.1 >= 105 * before.0 * now.1)

  if kind == :with_shipping {
    exact.shares_compare_exactly(now.0, Units(now.1), before.0, Units(before.1))
  } else {
    exact.shares_compare_exactly(
      raised.price * quantity,
      raised.pack_size,
      was.price * quantity,
      was.pack_size,
    )
  }
}

proof fn mostly_cheaper(
  raised: Terms,
  revisions: [Revision],
  quantity: Count,
  kind: Kind,
  measure: Measure,
  end: Moment,
  before: i128,
) {
  require measure == kind.by_unit

  require was_usual_price(revisions, quantity, measure, end, before)
  require exact.is_5_percent_more(measured(raised, quantity, measure), before)

  claim usual.was_mostly_within(
    month_before(end),
    at => short_of_5_percent(raised, revisions, quantity, kind, at),
    0,
  )

  prove every at: Moment {
    if price_at(revisions, quantity, measure, at) is some(price) and price <= before {
      short_of_5_percent(raised, revisions, quantity, kind, at) is some(short) and short <= 0
    }
  } by {
    if timeline.terms_at(revisions, at) is some(was) {
      five_percent_a_unit(raised, was, quantity, kind)
    }
  }

  usual.holds_mostly(
    month_before(end),
    at => price_at(revisions, quantity, measure, at),
    before,
    at => short_of_5_percent(raised, revisions, quantity, kind, at),
    0,
  )
}
