// Two histories with the same bills have the same usual ones.
part of verdicts

proof fn same_usual_bill(
  of_a: Bill?,
  of_b: Bill?,
  a: [Revision],
  b: [Revision],
  order: Order,
  span: Span,
) {
  require timeline.bill_alike(a, b, order, span)
  require is_usual_bill(of_a, a, order, span) and is_usual_bill(of_b, b, order, span)
  claim of_a == of_b

  if of_a is some(x) and of_b is some(y) {
    usual.same_prices(span, at => cost_at(a, order, at), at => cost_at(b, order, at))
    usual.only_one_is_usual(span, at => cost_at(a, order, at), x.total(), y.total())
  }
}

proof fn same_usual_price(
  of_a: Total?,
  of_b: Total?,
  a: [Revision],
  b: [Revision],
  order: Order,
  units: Units,
  month: Span,
) {
  require timeline.bill_alike(a, b, order, month)
  require is_usual_price(of_a, a, order, units, month)
    and is_usual_price(of_b, b, order, units, month)
  claim of_a == of_b

  usual.same_prices(month, at => worth_at(a, order, units, at), at => worth_at(b, order, units, at))
  if of_a is some(x) and of_b is some(y) {
    usual.only_one_is_usual(month, at => worth_at(a, order, units, at), x, y)
  }
}
