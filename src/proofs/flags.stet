// From a seller's posts to the label that stood at each moment.
part of flags

proof fn before_first_label(
  revisions: [Revision],
  pack_size: Count,
  with_shipping: Bool,
  month: Span,
) {
  require timeline.is_in_order(revisions)
  claim usual.account_for(
    [],
    timeline.done_before(revisions, 0, month),
    at => label_at(revisions, pack_size, with_shipping, at),
  )

  usual.add_periods(
    [],
    [],
    timeline.done_before(revisions, 0, month),
    at => label_at(revisions, pack_size, with_shipping, at),
  )
}

proof fn next_label(
  lasted: [usual.Spell],
  revisions: [Revision],
  index: Size,
  pack_size: Count,
  with_shipping: Bool,
  month: Span,
) {
  require timeline.is_in_order(revisions) and index < revisions.size
  require usual.account_for(
    lasted,
    timeline.done_before(revisions, index, month),
    at => label_at(revisions, pack_size, with_shipping, at),
  )
  claim usual.account_for(
    if usual.spell(
      label_price(revisions[index], pack_size, with_shipping),
      timeline.span_of(revisions, index, month),
    ) is some(next) {
      lasted + [next]
    } else {
      lasted
    },
    timeline.done_before(revisions, index + 1, month),
    at => label_at(revisions, pack_size, with_shipping, at),
  )

  span = timeline.span_of(revisions, index, month)
  if usual.spell(label_price(revisions[index], pack_size, with_shipping), span) is some(next) {
    usual.add_spell(
      lasted,
      next,
      month.from,
      span,
      at => label_at(revisions, pack_size, with_shipping, at),
    )
  }
}

// The price that this post put the label up to, if it did so while that's watched.
spec fn posted_rise(
  revisions: [Revision],
  banner: Banner,
  with_shipping: Bool,
  index: Int,
) -> Int? {
  was = label_price(try revisions.get(index - 1), banner.pack_size, with_shipping)
  revision = try revisions.get(index)
  price = label_price(revision, banner.pack_size, with_shipping)
  if banner.starts_at - lead_up <= revision.at < banner.ends_at and price > was {
    price
  } else {
    none
  }
}

proof fn rises_are_posts(revisions: [Revision], banner: Banner, with_shipping: Bool) {
  require timeline.is_in_order(revisions)
  claim every i in 1..revisions.size {
    posted_rise(revisions, banner, with_shipping, i)
      == rise_at(revisions, banner, with_shipping, revisions[i].at)
  }

  claim every at: Moment {
    if rise_at(revisions, banner, with_shipping, at) is not none {
      any i in 1..revisions.size { revisions[i].at == at }
    }
  }
}

proof fn raise_carries_over(
  raise: Raise,
  a: [Revision],
  b: [Revision],
  banner: Banner,
  with_shipping: Bool,
) {
  require label_alike(a, b, banner, with_shipping) and is_raise(raise, a, banner, with_shipping)
  claim is_raise(raise, b, banner, with_shipping)

  size = banner.pack_size
  prove every at: Moment {
    rise_at(a, banner, with_shipping, at) == rise_at(b, banner, with_shipping, at)
  }

  prove every first: Moment {
    if is_first_rise(a, banner, with_shipping, first)
        and is_baseline(a, banner, with_shipping, first, raise.usual_price) {
      is_first_rise(b, banner, with_shipping, first)
        and is_baseline(b, banner, with_shipping, first, raise.usual_price)
    }
  } by {
    usual.same_prices(
      month_before(min(first, banner.starts_at)),
      at => label_at(a, size, with_shipping, at),
      at => label_at(b, size, with_shipping, at),
    )
    usual.same_prices(
      month_before(banner.starts_at),
      at => label_at(a, size, with_shipping, at),
      at => label_at(b, size, with_shipping, at),
    )
  }
}

proof fn same_worst_shift(
  of_a: Shift?,
  of_b: Shift?,
  a: [Revision],
  b: [Revision],
  order: Order,
  banner: Banner,
  present: Span,
) {
  require timeline.bill_alike(a, b, order, month_before(banner.starts_at))
  require timeline.bill_alike(a, b, order, banner.span())
  require is_worst_shift(of_a, a, order, banner, present)
    and is_worst_shift(of_b, b, order, banner, present)
  claim of_a == of_b

  month = month_before(banner.starts_at)
  usual.same_prices(month, at => rate_at(a, order, at), at => rate_at(b, order, at))
  usual.same_prices(month, at => shipping_at(a, order, at), at => shipping_at(b, order, at))

  if of_a is some(x) and of_b is some(y) {
    prove every p: Int {
      every q: Int {
        if usual.was_usual(month, at => rate_at(a, order, at), p)
            and usual.was_usual(month, at => rate_at(a, order, at), q) {
          p == q
        }
      }
    } by {
      usual.only_one_is_usual(month, at => rate_at(a, order, at), p, q)
    }

    usual.only_one_is_usual(
      month,
      at => shipping_at(a, order, at),
      x.usual_shipping,
      y.usual_shipping,
    )
  }
}
