// Two histories with the same bills have the same usual ones.
part of verdicts

proof fn same_usual_units(
  of_a: Units,
  of_b: Units,
  a: [Revision],
  b: [Revision],
  order: Order,
  span: Span,
) {
  require timeline.bill_alike(a, b, order, span)
  require is_usual_units(of_a, a, order, span) and is_usual_units(of_b, b, order, span)
  claim of_a == of_b

  usual.same_prices(span, at => units_at(a, order, at), at => units_at(b, order, at))
  if usual.time_priced(span, at => units_at(a, order, at)) != 0 {
    usual.only_one_is_usual(span, at => units_at(a, order, at), of_a, of_b)
  }
}

proof fn same_usual_bill(
  of_a: Bill?,
  of_b: Bill?,
  a: [Revision],
  b: [Revision],
  order: Order,
  full: Units,
  span: Span,
) {
  require timeline.bill_alike(a, b, order, span)
  require is_usual_bill(of_a, a, order, full, span) and is_usual_bill(of_b, b, order, full, span)
  claim of_a == of_b

  if of_a is some(x) and of_b is some(y) {
    usual.same_prices(span, at => cost_at(a, order, full, at), at => cost_at(b, order, full, at))
    usual.only_one_is_usual(
      span,
      at => cost_at(a, order, full, at),
      scaled_up(x, full),
      scaled_up(y, full),
    )
  }
}

proof fn same_sale_bill(
  of_a: Bill?,
  of_b: Bill?,
  a: [Revision],
  b: [Revision],
  order: Order,
  banner: Banner,
  now_a: Present,
  now_b: Present,
) {
  spec month = month_before(banner.starts_at)

  require timeline.bill_alike(a, b, order, month)
    and timeline.bill_alike(a, b, order, banner.span())
  require now_a.at == now_b.at and banner.ends_at <= now_a.at
  require is_sale_bill(of_a, a, order, banner, now_a)
    and is_sale_bill(of_b, b, order, banner, now_b)

  claim of_a == of_b

  prove every x: Units {
    every y: Units {
      if is_usual_units(x, a, order, month)
          and is_usual_bill(of_a, a, order, x, banner.span())
          and is_usual_units(y, b, order, month)
          and is_usual_bill(of_b, b, order, y, banner.span()) {
        of_a == of_b
      }
    }
  } by {
    same_usual_units(x, y, a, b, order, month)
    same_usual_bill(of_a, of_b, a, b, order, x, banner.span())
  }
}

proof fn same_usual_price(
  of_a: Total?,
  of_b: Total?,
  a: [Revision],
  b: [Revision],
  order: Order,
  units: Units,
  start: Moment,
) {
  require timeline.bill_alike(a, b, order, two_months_before(start))
  require is_usual_price(of_a, a, order, units, start)
    and is_usual_price(of_b, b, order, units, start)
  claim of_a == of_b

  usual.same_prices(
    month_before(start),
    at => worth_at(a, order, units, at),
    at => worth_at(b, order, units, at),
  )
  usual.same_prices(
    two_months_before(start),
    at => worth_at(a, order, units, at),
    at => worth_at(b, order, units, at),
  )
}
