// The two tricks that moderators hear about: raising a price just before a sale, and moving a
// sale's cut into shipping.
part proofs/flags

import json { Json }
import ./amounts { Count }
import ./exact { Amount }
import ./pricing { Bill, Order, Terms, Total }
import ./timeline { Revision, Span }
import ./usual
import ./verdicts { Banner, month_before }

const lead_up = 336h  // 14 days

// The revisions that are passed to this module have to cover this span.
pub fn needed_span(banner: Banner) -> Span {
  Span { from: banner.starts_at - lead_up - usual.window, to: banner.ends_at }
}

// The price on the label for a pack of this size, and if it's asked for, the shipping on an order
// for that many units. Coupons and stock are left out, since a seller can raise either behind a
// coupon, or while sold out, and then advertise against it.
fn label_price(revision: Revision, pack_size: Count, with_shipping: Bool) -> Amount {
  claim result == label_of(revision.terms, pack_size, with_shipping)

  terms = revision.terms
  shipping = if with_shipping { terms.shipping_for(pack_size) } else { 0 }
  exact.share(terms.price * pack_size + shipping * terms.pack_size, terms.pack_size)
}

fn usual_label_price(
  revisions: [Revision],
  pack_size: Count,
  with_shipping: Bool,
  at: Moment,
) -> Amount? {
  proved require timeline.is_in_order(revisions)
  claim every price: i128 {
    was_usual_label(revisions, pack_size, with_shipping, at, price) == (result == price)
  }

  var spells = List<usual.Spell>()
  proof before_first_label(revisions, pack_size, with_shipping, month_before(at))
  for index, revision in revisions {
    // The spells account for all of the month before this revision.
    invariant usual.account_for(
      spells,
      timeline.done_before(revisions, index, month_before(at)),
      moment => label_at(revisions, pack_size, with_shipping, moment),
    )

    span = timeline.span_of(revisions, index, usual.window_before(at))
    proof next_label(spells, revisions, index, pack_size, with_shipping, month_before(at))
    spells.push(usual.spell(label_price(revision, pack_size, with_shipping), span) else continue)
  }

  proof usual.median_by_time(
    spells,
    month_before(at),
    moment => label_at(revisions, pack_size, with_shipping, moment),
  )
  usual.median(spells)
}

// If it's `with_shipping`, both of its prices include shipping.
pub data Raise is Json { at: Moment, usual_price: Int, raised_price: Int, with_shipping: Bool }

// What a raise is, as the claims know it. This goes by the label at each moment, and not by posts.

// This is in trillionths of a won.
spec fn label_of(terms: Terms, pack_size: Count, with_shipping: Bool) -> Int {
  shipping = if with_shipping { pricing.shipping_on(terms, pack_size) } else { 0 }
  (terms.price * pack_size + shipping * terms.pack_size) * 1_000_000_000_000 / terms.pack_size
}

spec fn label_at(revisions: [Revision], pack_size: Count, with_shipping: Bool, at: Moment) -> Int? {
  label_of(try timeline.terms_at(revisions, at), pack_size, with_shipping)
}

spec fn was_usual_label(
  revisions: [Revision],
  pack_size: Count,
  with_shipping: Bool,
  at: Moment,
  price: Int,
) -> Bool {
  usual.was_usual(
    month_before(at),
    moment => label_at(revisions, pack_size, with_shipping, moment),
    price,
  )
}

// The price that the label went up to at this moment, if that's in a sale or the 14 days before it.
spec fn rise_at(revisions: [Revision], banner: Banner, with_shipping: Bool, at: Moment) -> Int? {
  was = try label_at(revisions, banner.pack_size, with_shipping, at - 1us)
  price = try label_at(revisions, banner.pack_size, with_shipping, at)
  if banner.starts_at - 14 * 24h <= at < banner.ends_at and price > was { price } else { none }
}

spec fn is_first_rise(
  revisions: [Revision],
  banner: Banner,
  with_shipping: Bool,
  first: Moment,
) -> Bool {
  rise_at(revisions, banner, with_shipping, first) is not none and every at: Moment {
    if rise_at(revisions, banner, with_shipping, at) is not none { first <= at }
  }
}

// No rise went higher, or as high any earlier.
spec fn is_peak(
  revisions: [Revision],
  banner: Banner,
  with_shipping: Bool,
  peak: Moment,
  highest: Int,
) -> Bool {
  rise_at(revisions, banner, with_shipping, peak) == highest and every at: Moment {
    if rise_at(revisions, banner, with_shipping, at) is some(price) {
      price < highest or (price == highest and peak <= at)
    }
  }
}

// It's the lower of the usual label prices before the first rise and before the sale.
spec fn is_baseline(
  revisions: [Revision],
  banner: Banner,
  with_shipping: Bool,
  first: Moment,
  price: Int,
) -> Bool {
  (size, start, early) = (banner.pack_size, banner.starts_at, min(first, banner.starts_at))
  (was_usual_label(revisions, size, with_shipping, early, price)
      or was_usual_label(revisions, size, with_shipping, start, price))
    and every other: i128 {
      if was_usual_label(revisions, size, with_shipping, early, other)
          or was_usual_label(revisions, size, with_shipping, start, other) {
        price <= other
      }
    }
}

pub spec fn is_raise(
  raise: Raise,
  revisions: [Revision],
  banner: Banner,
  with_shipping: Bool,
) -> Bool {
  raised = rise_at(revisions, banner, with_shipping, raise.at) else return false
  raise.with_shipping == with_shipping
    and is_peak(revisions, banner, with_shipping, raise.at, raised)
    and raise.raised_price == raised / 1_000_000_000_000
    and any first: Moment {
      is_first_rise(revisions, banner, with_shipping, first) and any before: i128 {
        is_baseline(revisions, banner, with_shipping, first, before)
          and raise.usual_price == before / 1_000_000_000_000
          and exact.is_5_percent_more(raised, before)
      }
    }
}

// Finds a label price 5% or more over the usual one, reached in the lead-up to a sale. The sale
// itself is watched too, or a seller could put up the banner first.
pub fn find_raise(revisions: [Revision], banner: Banner, with_shipping: Bool) -> Raise? {
  proved require timeline.is_in_order(revisions)
  claim every raise: Raise {
    is_raise(raise, revisions, banner, with_shipping) == (result == raise)
  }

  // A seller who never put their price up isn't accused of it.
  claim if result is not none {
    any i in 1..revisions.size {
      banner.starts_at - lead_up <= revisions[i].at < banner.ends_at
        and label_price(revisions[i], banner.pack_size, with_shipping)
          > label_price(revisions[i - 1], banner.pack_size, with_shipping)
    }
  }

  // One who put it 5% over what was usual before the sale is, whatever else they did.
  claim every at: Moment {
    every before: i128 {
      if was_usual_label(revisions, banner.pack_size, with_shipping, banner.starts_at, before)
          and rise_at(revisions, banner, with_shipping, at) is some(price)
          and exact.is_5_percent_more(price, before) {
        result is not none
      }
    }
  }

  size = banner.pack_size
  proof rises_are_posts(revisions, banner, with_shipping)
  var first: Moment? = none, peak: (Amount, Moment)? = none
  for i in 1..revisions.size {
    invariant (first is none) == (peak is none)
    invariant if first is some(moment) {
      any j in 1..i {
        revisions[j].at == moment and posted_rise(revisions, banner, with_shipping, j) is not none
      }
    }

    invariant if peak is some((highest, moment)) {
      any j in 1..i {
        revisions[j].at == moment and posted_rise(revisions, banner, with_shipping, j) == highest
      }
    }

    invariant every j in 1..i {
      if posted_rise(revisions, banner, with_shipping, j) is some(rise) {
        first is some(earliest)
          and earliest <= revisions[j].at
          and peak is some((highest, moment))
          and (rise < highest or (rise == highest and moment <= revisions[j].at))
      }
    }

    (at, price) = (revisions[i].at, label_price(revisions[i], size, with_shipping))
    is_watched = banner.starts_at - lead_up <= at < banner.ends_at
    if not is_watched or price <= label_price(revisions[i - 1], size, with_shipping) { continue }
    if first is none { first = at }
    if price > (peak?.0 else 0) { peak = (price, at) }
  }

  // In a short history, the raised price may be the usual one by the time of the sale. So this also
  // looks at what was usual before the first rise.
  (raised_price, at) = try peak
  prove is_peak(revisions, banner, with_shipping, at, raised_price)
  prove first is some(earliest) and is_first_rise(revisions, banner, with_shipping, earliest)
  moments = [min(try first, banner.starts_at), banner.starts_at]
  usual_price = try moments
    .filter_map(moment => usual_label_price(revisions, size, with_shipping, moment))
    .min()
  prove first is some(earliest)
    and is_baseline(revisions, banner, with_shipping, earliest, usual_price)
  if not exact.is_5_percent_over(raised_price, usual_price) { return none }
  Raise {
    at,
    usual_price: exact.whole_won(usual_price),
    raised_price: exact.whole_won(raised_price),
    with_shipping,
  }
}

// These are all after coupons. `usual_goods` is for as many units as `goods` bought.
pub data Shift is Json {
  at: Moment,
  usual_goods: Int,
  goods: Int,
  usual_shipping: Int,
  shipping: Int,
}

// Goods are compared by what this many units would cost. No bill has more, so no won is lost.
const rate_units = 20_000

fn goods_rate(bill: Bill) -> Total { bill.goods_paid() * rate_units / bill.units }

// What a shift is, as the claims know it. This goes by the bill at each moment.

spec fn rate_at(revisions: [Revision], order: Order, at: Moment) -> Int? {
  bill = try timeline.bill_at(revisions, order, at)
  (bill.goods - bill.savings.on_goods) * 20_000 / bill.units
}

spec fn shipping_at(revisions: [Revision], order: Order, at: Moment) -> Int? {
  bill = try timeline.bill_at(revisions, order, at)
  bill.shipping - bill.savings.on_shipping
}

// Its amounts are true, it's in the sale so far, and shipping took back at least half of a cut.
pub spec fn is_shift(
  shift: Shift,
  revisions: [Revision],
  order: Order,
  banner: Banner,
  present: Span,
) -> Bool {
  month = month_before(banner.starts_at)
  bill = timeline.bill_at(revisions, order, shift.at) else return false
  (any rate: Int {
    usual.was_usual(month, at => rate_at(revisions, order, at), rate)
      and shift.usual_goods == (rate * bill.units + 19_999) / 20_000
  })
    and usual.was_usual(month, at => shipping_at(revisions, order, at), shift.usual_shipping)
    and banner.starts_at <= shift.at < min(banner.ends_at, present.to)
    and shift.goods == bill.goods - bill.savings.on_goods
    and shift.shipping == bill.shipping - bill.savings.on_shipping
    and shift.goods < shift.usual_goods
    and 2 * (shift.shipping - shift.usual_shipping) >= shift.usual_goods - shift.goods
}

// It's the first shift with the dearest shipping, or none if there was no shift.
pub spec fn is_worst_shift(
  found: Shift?,
  revisions: [Revision],
  order: Order,
  banner: Banner,
  present: Span,
) -> Bool {
  (if found is some(worst) { is_shift(worst, revisions, order, banner, present) } else { true })
    and every shift: Shift {
      if is_shift(shift, revisions, order, banner, present) {
        found is some(worst) and (shift.shipping, worst.at) <= (worst.shipping, shift.at)
      }
    }
}

// Finds a time in the sale so far at which the goods cost less than usual, and dearer shipping took
// back at least half of that. Of several, it's the first with the dearest shipping.
pub fn find_shift(revisions: [Revision], order: Order, banner: Banner, present: Span) -> Shift? {
  proved require timeline.is_in_order(revisions)
  claim is_worst_shift(result, revisions, order, banner, present)
  claim if result is some(shift) {
    shift.goods < shift.usual_goods and shift.shipping > shift.usual_shipping
  }

  window = usual.window_before(banner.starts_at)
  earlier = timeline.periods(revisions, order, window)
  rate_spells = usual.spells(earlier, window, bill => goods_rate(bill))
  shipping_spells = usual.spells(earlier, window, bill => bill.shipping_paid())
  proof usual.add_periods(rate_spells, earlier, window, at => rate_at(revisions, order, at))
  proof usual.median_by_time(rate_spells, window, at => rate_at(revisions, order, at))
  proof usual.add_periods(shipping_spells, earlier, window, at => shipping_at(revisions, order, at))
  proof usual.median_by_time(shipping_spells, window, at => shipping_at(revisions, order, at))
  usual_rate = Total(try usual.median(rate_spells))
  usual_shipping = Total(try usual.median(shipping_spells))

  var worst: Shift? = none
  so_far = Span { from: banner.starts_at, to: min(banner.ends_at, present.to) }
  during = timeline.periods(revisions, order, so_far)
  for index, period in during {
    invariant if worst is some(shift) {
      is_shift(shift, revisions, order, banner, present)
        and any seen in during[..index] { seen.span.from == shift.at }
    }

    invariant every seen in during[..index] {
      every shift: Shift {
        if seen.span.has(shift.at) and is_shift(shift, revisions, order, banner, present) {
          worst is some(found) and (shift.shipping, found.at) <= (found.shipping, shift.at)
        }
      }
    }

    (goods, shipping) = (period.bill.goods_paid(), period.bill.shipping_paid())
    usual_goods = (usual_rate * period.bill.units).ceil_div(rate_units)
    takes_back = 0 < usual_goods - goods <= 2 * (shipping - usual_shipping)
    if takes_back and shipping > (worst?.shipping else 0) {
      worst = Shift { at: period.span.from, usual_goods, goods, usual_shipping, shipping }
    }
  }

  worst
}

// The labels are the same at each moment from 30 days before the lead-up until the sale's end.
pub spec fn label_alike(a: [Revision], b: [Revision], banner: Banner, with_shipping: Bool) -> Bool {
  every at: Moment {
    if banner.starts_at - 44 * 24h <= at < banner.ends_at {
      label_at(a, banner.pack_size, with_shipping, at)
        == label_at(b, banner.pack_size, with_shipping, at)
    }
  }
}

pub proof fn same_labels_same_raise(
  a: [Revision],
  b: [Revision],
  banner: Banner,
  with_shipping: Bool,
) {
  require timeline.is_in_order(a)
    and timeline.is_in_order(b)
    and label_alike(a, b, banner, with_shipping)
  claim find_raise(a, banner, with_shipping) == find_raise(b, banner, with_shipping)

  if find_raise(a, banner, with_shipping) is some(raise) {
    raise_carries_over(raise, a, b, banner, with_shipping)
  }

  if find_raise(b, banner, with_shipping) is some(raise) {
    raise_carries_over(raise, b, a, banner, with_shipping)
  }
}

pub proof fn same_bills_same_shift(
  a: [Revision],
  b: [Revision],
  order: Order,
  banner: Banner,
  present: Span,
) {
  require timeline.is_in_order(a) and timeline.is_in_order(b)
  require timeline.bill_alike(a, b, order, month_before(banner.starts_at))
  require timeline.bill_alike(a, b, order, banner.span())
  claim find_shift(a, order, banner, present) == find_shift(b, order, banner, present)

  same_worst_shift(
    find_shift(a, order, banner, present),
    find_shift(b, order, banner, present),
    a,
    b,
    order,
    banner,
    present,
  )
}
