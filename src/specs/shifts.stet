// What a shift is, as the claims know it. This goes by the bill at each moment.
part of shifts

spec fn rate_at(revisions: [Revision], order: Order, at: Moment) -> Int? {
  bill = try timeline.bill_at(revisions, order, at)
  (bill.goods - bill.savings.on_goods) * 20_000 / bill.units
}

spec fn shipping_at(revisions: [Revision], order: Order, at: Moment) -> Int? {
  bill = try timeline.bill_at(revisions, order, at)
  bill.shipping - bill.savings.on_shipping
}

spec fn unit_shipping_at(revisions: [Revision], order: Order, at: Moment) -> Int? {
  bill = try timeline.bill_at(revisions, order, at)
  exact.share_of(bill.shipping - bill.savings.on_shipping, bill.units)
}

// It's the one usual value in the span.
spec fn is_the_usual(found: Int, span: Span, value_at: fn(Moment) -> Int?) -> Bool {
  usual.was_usual(span, value_at, found) and every other: i128 {
    if usual.was_usual(span, value_at, other) { other == found }
  }
}

// They're what was usual in the span, or none if nothing was.
spec fn are_usual(found: Costs?, revisions: [Revision], order: Order, span: Span) -> Bool {
  costs = found else return usual.time_priced(span, at => rate_at(revisions, order, at)) == 0
  is_the_usual(costs.goods_rate, span, at => rate_at(revisions, order, at))
    and is_the_usual(costs.shipping, span, at => shipping_at(revisions, order, at))
    and is_the_usual(costs.unit_shipping, span, at => unit_shipping_at(revisions, order, at))
}

// Its amounts are true, it's in the sale so far, and shipping that cost more for each unit took
// back at least half of a cut.
pub spec fn is_shift(
  shift: Shift,
  revisions: [Revision],
  order: Order,
  banner: Banner,
  until: Moment,
) -> Bool {
  month = month_before(banner.starts_at)
  bill = timeline.bill_at(revisions, order, shift.at) else return false
  (any rate: Int {
    usual.was_usual(month, at => rate_at(revisions, order, at), rate)
      and shift.usual_goods == (rate * bill.units + 19_999) / 20_000
  })
    and usual.was_usual(month, at => shipping_at(revisions, order, at), shift.usual_shipping)
    and (any before: i128 {
      usual.was_usual(month, at => unit_shipping_at(revisions, order, at), before)
        and before < exact.share_of(shift.shipping, bill.units)
    })
    and banner.starts_at <= shift.at < min(banner.ends_at, until)
    and shift.goods == bill.goods - bill.savings.on_goods
    and shift.shipping == bill.shipping - bill.savings.on_shipping
    and shift.goods < shift.usual_goods
    and 2 * (shift.shipping - shift.usual_shipping) >= shift.usual_goods - shift.goods
}

// It's the first shift with the dearest shipping, or none if there was no shift.
pub spec fn is_worst_shift(
  found: Shift?,
  revisions: [Revision],
  order: Order,
  banner: Banner,
  until: Moment,
) -> Bool {
  (if found is some(worst) { is_shift(worst, revisions, order, banner, until) } else { true })
    and every shift: Shift {
      if is_shift(shift, revisions, order, banner, until) {
        found is some(worst) and (shift.shipping, worst.at) <= (worst.shipping, shift.at)
      }
    }
}
