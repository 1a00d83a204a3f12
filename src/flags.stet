// The two tricks that moderators hear about: raising a price just before a sale, and moving a
// sale's cut into shipping.
import json { Json }
import ./amounts { Count }
import ./pricing { Bill, Order, Total }
import ./timeline { Revision, Span }
import ./usual
import ./verdicts { Banner }

const lead_up = 336h  // 14 days

// The revisions that are passed to this module have to cover this span.
pub fn needed_span(banner: Banner) -> Span {
  Span { from: banner.starts_at - lead_up - usual.window, to: banner.ends_at }
}

// The price on the label, for a pack of this size. Coupons and stock are left out, since a seller
// can raise the label behind a coupon, or while sold out, and then advertise against it.
fn label_price(revision: Revision, pack_size: Count) -> Total {
  claim 0
    <= revision.terms.price * pack_size - result * revision.terms.pack_size
    < revision.terms.pack_size

  revision.terms.price * pack_size / revision.terms.pack_size
}

fn usual_label_price(revisions: [Revision], pack_size: Count, at: Moment) -> Total? {
  var spells = List<usual.Spell>()
  for index, revision in revisions {
    span = timeline.span_of(revisions, index, usual.window_before(at))
    spells.push(usual.spell(label_price(revision, pack_size), span) else continue)
  }

  usual.median(spells)
}

pub data Raise is Json { at: Moment, usual_price: Int, raised_price: Int }

// Finds a label price 5% or more over the usual one, reached in the lead-up to a sale. The sale
// itself is watched too, or a seller could put up the banner first.
pub fn find_raise(revisions: [Revision], banner: Banner) -> Raise? {
  // A seller who never put their price up isn't accused of it.
  claim if result is not none {
    any i in 1..revisions.size {
      banner.starts_at - lead_up <= revisions[i].at < banner.ends_at
        and label_price(revisions[i], banner.pack_size)
          > label_price(revisions[i - 1], banner.pack_size)
    }
  }

  size = banner.pack_size
  var first: Moment? = none, peak: (Total, Moment)? = none
  for i in 1..revisions.size {
    (at, price) = (revisions[i].at, label_price(revisions[i], size))
    is_watched = banner.starts_at - lead_up <= at < banner.ends_at
    if not is_watched or price <= label_price(revisions[i - 1], size) { continue }
    if first is none { first = at }
    if price > (peak?.0 else 0) { peak = (price, at) }
  }

  // In a short history, the raised price may be the usual one by the time of the sale. So this also
  // looks at what was usual before the first rise.
  (raised_price, at) = try peak
  moments = [min(try first, banner.starts_at), banner.starts_at]
  usual_price = try moments.filter_map(moment => usual_label_price(revisions, size, moment)).min()
  if 100 * raised_price < 105 * usual_price { return none }
  Raise { at, usual_price, raised_price }
}

// These are all after coupons, and the goods are for just the quantity that was ordered.
pub data Shift is Json {
  at: Moment,
  usual_goods: Int,
  goods: Int,
  usual_shipping: Int,
  shipping: Int,
}

fn goods_for(order: Order, bill: Bill) -> Total {
  verdicts.share_for(order.quantity, bill.goods_paid(), bill.units)
}

// Finds a time in the sale so far at which the goods cost less than usual, and dearer shipping took
// back at least half of that. Of several, it's the first with the dearest shipping.
pub fn find_shift(revisions: [Revision], order: Order, banner: Banner, present: Span) -> Shift? {
  proved require timeline.is_in_order(revisions)
  claim if result is some(shift) {
    shift.goods < shift.usual_goods and shift.shipping > shift.usual_shipping
  }

  window = usual.window_before(banner.starts_at)
  earlier = timeline.periods(revisions, order, window)
  usual_goods = try usual.median(usual.spells(earlier, window, bill => goods_for(order, bill)))
  usual_shipping = try usual.median(usual.spells(earlier, window, bill => bill.shipping_paid()))

  var worst: Shift? = none
  so_far = Span { from: banner.starts_at, to: min(banner.ends_at, present.to) }
  for period in timeline.periods(revisions, order, so_far) {
    (goods, shipping) = (goods_for(order, period.bill), period.bill.shipping_paid())
    is_shift = 0 < usual_goods - goods <= 2 * (shipping - usual_shipping)
    if is_shift and shipping > (worst?.shipping else 0) {
      worst = Shift { at: period.span.from, usual_goods, goods, usual_shipping, shipping }
    }
  }

  worst
}
