// Finding that a seller moved a sale's cut into shipping.
part specs/shifts, proofs/shifts

import json { Json }
import ./exact { Amount }
import ./pricing { Bill, Order, Total }
import ./timeline { Revision, Span }
import ./usual
import ./verdicts { Banner, month_before }

// These are all after coupons. `usual_goods` is for as many units as `goods` bought.
pub data Shift is Json {
  at: Moment,
  usual_goods: Int,
  goods: Int,
  usual_shipping: Int,
  shipping: Int,
}

// Goods are compared by what this many units would cost. No bill has more, so no won is lost.
const rate_units = 20_000

fn goods_rate(bill: Bill) -> Total { bill.goods_paid() * rate_units / bill.units }

// A larger pack's shipping is for more units, so a shift also has to cost more for each of them.
fn unit_shipping(bill: Bill) -> Amount { exact.share(bill.shipping_paid(), bill.units) }

// Finds a time in the sale so far at which the goods cost less than usual, and dearer shipping took
// back at least half of that. Of several, it's the first with the dearest shipping.
pub fn find(revisions: [Revision], order: Order, banner: Banner, until: Moment) -> Shift? {
  proved require timeline.is_in_order(revisions)
  claim is_worst_shift(result, revisions, order, banner, until)
  claim if result is some(shift) {
    shift.goods < shift.usual_goods and shift.shipping > shift.usual_shipping
  }

  window = usual.window_before(banner.starts_at)
  earlier = timeline.periods(revisions, order, window)
  rate_spells = usual.spells(earlier, window, bill => goods_rate(bill))
  shipping_spells = usual.spells(earlier, window, bill => bill.shipping_paid())
  unit_spells = usual.spells(earlier, window, bill => unit_shipping(bill))
  proof usual.add_periods(rate_spells, earlier, window, at => rate_at(revisions, order, at))
  proof usual.median_by_time(rate_spells, window, at => rate_at(revisions, order, at))
  proof usual.add_periods(shipping_spells, earlier, window, at => shipping_at(revisions, order, at))
  proof usual.median_by_time(shipping_spells, window, at => shipping_at(revisions, order, at))
  proof usual.add_periods(
    unit_spells,
    earlier,
    window,
    at => unit_shipping_at(revisions, order, at),
  )
  proof usual.median_by_time(unit_spells, window, at => unit_shipping_at(revisions, order, at))
  usual_rate = try usual.median(rate_spells)
  usual_shipping = try usual.median(shipping_spells)
  usual_per_unit = try usual.median(unit_spells)

  var worst: Shift? = none
  so_far = Span { from: banner.starts_at, to: min(banner.ends_at, until) }
  during = timeline.periods(revisions, order, so_far)
  for index, period in during {
    invariant if worst is some(shift) {
      is_shift(shift, revisions, order, banner, until)
        and any seen in during[..index] { seen.span.from == shift.at }
    }

    invariant every seen in during[..index] {
      every shift: Shift {
        if seen.span.has(shift.at) and is_shift(shift, revisions, order, banner, until) {
          worst is some(found) and (shift.shipping, found.at) <= (found.shipping, shift.at)
        }
      }
    }

    (goods, shipping) = (period.bill.goods_paid(), period.bill.shipping_paid())
    usual_goods = (usual_rate * period.bill.units).ceil_div(rate_units)
    takes_back = 0 < usual_goods - goods <= 2 * (shipping - usual_shipping)
    if takes_back
        and shipping > (worst?.shipping else 0)
        and unit_shipping(period.bill) > usual_per_unit {
      worst = Shift { at: period.span.from, usual_goods, goods, usual_shipping, shipping }
    }
  }

  worst
}
