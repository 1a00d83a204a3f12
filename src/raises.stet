// Finding that a seller raised a price just before a sale.
part specs/raises, proofs/raises, proofs/fair_raises

import json { Json }
import ./amounts { Count }
import ./exact { Trillionths }
import ./pricing { Terms, Units }
import ./timeline { Revision, Span }
import ./usual
import ./verdicts { month_before }

// If it's `with_shipping`, both of its prices include shipping.
pub data Raise is Json { at: Moment, usual_price: Int, raised_price: Int, with_shipping: Bool }

// What to look for: a raise of this kind around a sale, in an order for a pack of this size.
pub data Search { sale: Span, pack_size: Count, kind: Kind } where sale.from < sale.to

// A raise has to be 5% by both of its kind's measures, and its amounts are those of the first. They
// differ with shipping, since a larger pack's shipping is for more units than were ordered.
pub table Kind  | shown: Measure | by_unit: Measure {
  on_label      | :label         | :label
  with_shipping | :shipped       | :per_unit
}

// The ways to price an order when looking for a raise. Coupons and stock are left out, since a
// seller can raise a price behind a coupon, or while sold out, and then advertise against it.
type Measure =
  | label     // The label's price for just the units that were ordered.
  | shipped   // That, and all of the order's shipping.
  | per_unit  // The label and the shipping together, for each unit that the order brings.

const lead_up = 336h  // 14 days

// The revisions that are passed to this module have to cover this span.
pub fn needed_span(sale: Span) -> Span {
  Span { from: sale.from - lead_up - usual.window, to: sale.to }
}

// Finds a price 5% or more over the usual one, reached in the lead-up to a sale. The sale itself is
// watched too, or a seller could put up the banner first.
pub fn find(revisions: [Revision], search: Search) -> Raise? {
  proved require timeline.is_in_order(revisions)
  claim every raise: Raise { is_raise(raise, revisions, search) == (result == raise) }

  // A seller who never put their price up isn't accused of it.
  claim if result is not none {
    any i in 1..revisions.size {
      search.sale.from - lead_up <= revisions[i].at < search.sale.to
        and price_by(revisions[i], search.pack_size, search.kind.shown)
          > price_by(revisions[i - 1], search.pack_size, search.kind.shown)
    }
  }

  // One who put it 5% over what was usual before the sale is, whatever else they did.
  claim every at: Moment {
    if rose_at(revisions, search, search.kind.shown, at)
        and is_over_usual(revisions, search, search.kind.shown, at)
        and is_over_usual(revisions, search, search.kind.by_unit, at) {
      result is not none
    }
  }

  // Every post after the first rise counts, or a larger pack could hide a raise that follows it.
  base = try find_baseline(revisions, search)
  var peak: (Trillionths, Moment)? = none
  proof raises_are_posts(base, revisions, search)
  for index, revision in revisions {
    invariant if peak is some((highest, moment)) {
      any seen in revisions[..index] {
        seen.at == moment and raised_by(seen, base, search) == highest
      }
    }

    invariant every seen in revisions[..index] {
      if raised_by(seen, base, search) is some(price) {
        peak is some((highest, moment))
          and (price < highest or (price == highest and moment <= seen.at))
      }
    }

    price = raised_by(revision, base, search) else continue
    if price > (peak?.0 else -1) { peak = (price, revision.at) }
  }

  (raised_price, at) = try peak
  raise = Raise {
    at,
    usual_price: exact.whole_won(base.shown),
    raised_price: exact.whole_won(raised_price),
    with_shipping: search.kind == :with_shipping,
  }

  prove raised_at(base, revisions, search, at) == raised_price
  prove is_peak(raise, base, revisions, search)
  raise
}

// The post's price, if it's a raised one.
fn raised_by(revision: Revision, base: Baseline, search: Search) -> Trillionths? {
  if not (base.first_rise <= revision.at < search.sale.to) { return none }
  price = price_by(revision, search.pack_size, search.kind.shown)
  is_raised = exact.is_5_percent_over(price, base.shown)
    and exact.is_5_percent_over(
      price_by(revision, search.pack_size, search.kind.by_unit),
      base.by_unit,
    )
  if is_raised { price } else { none }
}

// What a raise is held against, from the first rise on, by each of its kind's measures.
data Baseline { first_rise: Moment, shown: Trillionths, by_unit: Trillionths }

fn find_baseline(revisions: [Revision], search: Search) -> Baseline? {
  proved require timeline.is_in_order(revisions)
  claim every base: Baseline { is_baseline(base, revisions, search) == (result == base) }

  claim if result is some(base) {
    any revision in revisions { revision.at == base.first_rise }
  }

  first = try first_rise(revisions, search, search.kind.shown)
  shown = try lower_usual(revisions, search, search.kind.shown, first)
  by_unit = if search.kind.by_unit == search.kind.shown {
    shown
  } else {
    try lower_usual(revisions, search, search.kind.by_unit, first)
  }

  Baseline { first_rise: first, shown, by_unit }
}

fn first_rise(revisions: [Revision], search: Search, measure: Measure) -> Moment? {
  proved require timeline.is_in_order(revisions)
  claim if result is some(first) {
    is_first_rise(revisions, search, measure, first) and any i in 1..revisions.size {
      revisions[i].at == first and is_posted_rise(revisions, search, measure, i)
    }
  } else {
    every at: Moment { not rose_at(revisions, search, measure, at) }
  }

  proof rises_are_posts(revisions, search, measure)
  size = search.pack_size
  for i in 1..revisions.size {
    at = revisions[i].at
    if search.sale.from - lead_up <= at < search.sale.to
        and price_by(revisions[i], size, measure) > price_by(revisions[i - 1], size, measure) {
      return at
    }
  }

  none
}

// In a short history, a raised price may be the usual one by the time of the sale. So this also
// looks at what was usual before the first rise.
fn lower_usual(
  revisions: [Revision],
  search: Search,
  measure: Measure,
  first: Moment,
) -> Trillionths? {
  proved require timeline.is_in_order(revisions)
  claim every price: i128 {
    is_lower_usual(revisions, search, measure, first, price) == (result == price)
  }

  early = usual_price_by(revisions, search.pack_size, measure, min(first, search.sale.from))
  late = usual_price_by(revisions, search.pack_size, measure, search.sale.from)
  min(early else return late, late else return early)
}

fn usual_price_by(
  revisions: [Revision],
  quantity: Count,
  measure: Measure,
  at: Moment,
) -> Trillionths? {
  proved require timeline.is_in_order(revisions)
  claim every price: i128 {
    was_usual_price(revisions, quantity, measure, at, price) == (result == price)
  }

  var spells = List<usual.Spell<Trillionths>>()
  proof before_first_post(revisions, quantity, measure, month_before(at))
  for index, revision in revisions {
    // The spells account for all of the month before this revision.
    invariant usual.account_for(
      spells,
      timeline.done_before(revisions, index, month_before(at)),
      moment => price_at(revisions, quantity, measure, moment),
    )

    span = timeline.span_of(revisions, index, usual.window_before(at))
    proof add_post(spells, revisions, index, quantity, measure, month_before(at))
    spells.push(usual.spell(price_by(revision, quantity, measure), span) else continue)
  }

  proof usual.median_by_time(
    spells,
    month_before(at),
    moment => price_at(revisions, quantity, measure, moment),
  )
  usual.median(spells)
}

fn price_by(revision: Revision, quantity: Count, measure: Measure) -> Trillionths {
  claim result == measured(revision.terms, quantity, measure)

  terms = revision.terms
  if measure is :label { return exact.share(terms.price * quantity, terms.pack_size) }
  (packs, shipping) = (quantity.ceil_div(terms.pack_size), terms.shipping_for(quantity))
  if measure is :shipped {
    exact.share(terms.price * quantity + shipping * terms.pack_size, terms.pack_size)
  } else {
    exact.share(packs * terms.price + shipping, packs * terms.pack_size)
  }
}
