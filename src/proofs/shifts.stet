// Two histories with the same bills have the same shift.
part of shifts

pub proof fn same_bills_same_shift(
  a: [Revision],
  b: [Revision],
  order: Order,
  banner: Banner,
  until: Moment,
) {
  require timeline.is_in_order(a) and timeline.is_in_order(b)
  require timeline.bill_alike(a, b, order, month_before(banner.starts_at))
  require timeline.bill_alike(a, b, order, banner.span())
  claim find(a, order, banner, until) == find(b, order, banner, until)

  same_worst_shift(
    find(a, order, banner, until),
    find(b, order, banner, until),
    a,
    b,
    order,
    banner,
    until,
  )
}

proof fn same_worst_shift(
  of_a: Shift?,
  of_b: Shift?,
  a: [Revision],
  b: [Revision],
  order: Order,
  banner: Banner,
  until: Moment,
) {
  require timeline.bill_alike(a, b, order, month_before(banner.starts_at))
  require timeline.bill_alike(a, b, order, banner.span())
  require is_worst_shift(of_a, a, order, banner, until)
    and is_worst_shift(of_b, b, order, banner, until)
  claim of_a == of_b

  month = month_before(banner.starts_at)
  usual.same_prices(month, at => rate_at(a, order, at), at => rate_at(b, order, at))
  usual.same_prices(month, at => shipping_at(a, order, at), at => shipping_at(b, order, at))
  usual.same_prices(
    month,
    at => unit_shipping_at(a, order, at),
    at => unit_shipping_at(b, order, at),
  )

  if of_a is some(x) and of_b is some(y) {
    prove every p: Int {
      every q: Int {
        if usual.was_usual(month, at => rate_at(a, order, at), p)
            and usual.was_usual(month, at => rate_at(a, order, at), q) {
          p == q
        }
      }
    } by {
      usual.only_one_is_usual(month, at => rate_at(a, order, at), p, q)
    }

    usual.only_one_is_usual(
      month,
      at => shipping_at(a, order, at),
      x.usual_shipping,
      y.usual_shipping,
    )
  }
}
