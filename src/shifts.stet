// Finding that a seller moved a sale's cut into shipping.
part specs/shifts, proofs/shifts

import json { Json }
import ./amounts { Subtotal }
import ./exact { Trillionths }
import ./pricing { Bill, Order, Total, Units }
import ./timeline { Period, Revision, Span }
import ./usual
import ./verdicts { Banner, month_before }

// These are all after coupons. `usual_goods` is for as many units as `goods` bought.
pub data Shift is Json {
  at: Moment,
  usual_goods: Int,
  goods: Int,
  usual_shipping: Int,
  shipping: Int,
}

// Finds a time in the sale, before `until`, at which the goods cost less than usual, and dearer
// shipping took back at least half of that. Of several, it's the first with the dearest shipping.
pub fn find(revisions: [Revision], order: Order, banner: Banner, until: Moment) -> Shift? {
  proved require timeline.is_in_order(revisions)
  claim is_worst_shift(result, revisions, order, banner, until)
  claim if result is some(shift) {
    shift.goods < shift.usual_goods and shift.shipping > shift.usual_shipping
  }

  before = try usual_costs(revisions, order, banner.starts_at)
  so_far = Span { from: banner.starts_at, to: min(banner.ends_at, until) }
  during = timeline.periods(revisions, order, so_far)
  var worst: Shift? = none
  for index, period in during {
    invariant if worst is some(shift) {
      is_shift(shift, revisions, order, banner, until)
        and any seen in during[..index] { seen.span.from == shift.at }
    }

    invariant every seen in during[..index] {
      every shift: Shift {
        if seen.span.has(shift.at) and is_shift(shift, revisions, order, banner, until) {
          worst is some(found) and (shift.shipping, found.at) <= (found.shipping, shift.at)
        }
      }
    }

    if period.bill.shipping_paid() > (worst?.shipping else 0) {
      worst = shift_in(period, before) else worst
    }
  }

  worst
}

fn shift_in(period: Period, before: Costs) -> Shift? {
  bill = period.bill
  (goods, shipping) = (bill.goods_paid(), bill.shipping_paid())
  usual_goods = cost_at_rate(before.goods_rate, bill.units)
  if not (0 < usual_goods - goods <= 2 * (shipping - before.shipping)) { return none }

  // A larger pack's shipping is for more units, so it also has to cost more for each of them.
  if unit_shipping(bill) <= before.unit_shipping { return none }
  Shift { at: period.span.from, usual_goods, goods, usual_shipping: before.shipping, shipping }
}

// What a bill in the sale is held against. Each of these is a median of its own.
data Costs { goods_rate: Rate, shipping: Subtotal, unit_shipping: Trillionths }

// Returns none if the order couldn't be placed in the 30 days before `start`.
fn usual_costs(revisions: [Revision], order: Order, start: Moment) -> Costs? {
  proved require timeline.is_in_order(revisions)
  claim are_usual(result, revisions, order, month_before(start))

  month = usual.window_before(start)
  periods = timeline.periods(revisions, order, month)
  rates = usual.spells(periods, month, bill => goods_rate(bill))
  fees = usual.spells(periods, month, bill => bill.shipping_paid())
  unit_fees = usual.spells(periods, month, bill => unit_shipping(bill))
  proof usual.median_of_periods(rates, periods, month, at => rate_at(revisions, order, at))
  proof usual.median_of_periods(fees, periods, month, at => shipping_at(revisions, order, at))
  proof usual.median_of_periods(
    unit_fees,
    periods,
    month,
    at => unit_shipping_at(revisions, order, at),
  )
  Costs {
    goods_rate: try usual.median(rates),
    shipping: try usual.median(fees),
    unit_shipping: try usual.median(unit_fees),
  }
}

// What `rate_units` units of the goods would cost, rounded down to the won. No bill has more units,
// so a bill's own come back to just what it paid.
//
// This is coarser than `exact.share`, which can't stand in for it, since its rounding shows in
// `usual_goods`. A pack of 333 at 5,000 makes 1,000 units 15,015, where a share that's rounded up
// would make them 15,016. A pack of 3 at 1,000 makes one 334, and not the 333 of one rounded down.
type Rate = Total
const rate_units = 20_000

fn goods_rate(bill: Bill) -> Rate { bill.goods_paid() * rate_units / bill.units }

// It's rounded up to the won.
fn cost_at_rate(rate: Rate, units: Units) -> Int { (rate * units).ceil_div(rate_units) }

fn unit_shipping(bill: Bill) -> Trillionths { exact.share(bill.shipping_paid(), bill.units) }
