// Judging an advertised discount against what its seller's shoppers could have paid before.
part proofs/verdicts

import ./amounts { Count, Percent }
import ./pricing { Bill, Order, Terms, Total, Units }
import ./timeline { Period, Revision, Span }
import ./usual { Spell }

// What a seller advertised. `pack_size` is the offer's when the banner went up.
pub data Banner { percent_off: Percent, pack_size: Count, starts_at: Moment, ends_at: Moment }
  where starts_at < ends_at

pub fn Banner.span(self) -> Span { Span { from: @starts_at, to: @ends_at } }

pub type Verdict =
  | real         // It saves what it says.
  | overstated   // It saves less than it says.
  | fake         // It saves nothing.
  | unproven     // The order couldn't be placed for long enough beforehand to have a usual price.
  | unavailable  // The order can't be placed in the sale.

// A usual price needs this much time in stock behind it.
const least_history = 168h  // 7 days

// A verdict also takes the median of this long, so that a price can't be made usual in 16 days.
const long_window = 1_440h  // 60 days

// The moment of a verdict, and the seller's latest terms. Those are the ones on offer even if their
// time is still to come, as it is after a burst of posts, or if the clock was set back.
pub data Present { at: Moment, terms: Frozen<Terms> }

pub data Judgement { verdict: Verdict, bill: Bill? = none, usual: Total? = none }

pub fn Judgement.percent_saved(self) -> Int? { percent_saved(try @usual, (try @bill).total()) }

// The saving, rounded to the nearest percent as a banner's is.
fn percent_saved(before: Total, paid: Total) -> Int {
  claim if paid >= before {
    result == 0
  } else {
    (2 * result - 1) * before <= 200 * (before - paid) < (2 * result + 1) * before
  }

  if paid >= before { 0 } else { (200 * (before - paid) + before) / (2 * before) }
}

spec fn saves(before: Int, paid: Int, percent: Int) -> Bool {
  paid < before and 200 * (before - paid) >= (2 * percent - 1) * before
}

fn grade(before: Total, paid: Total, claimed: Percent) -> Verdict {
  claim (result == :real) == saves(before, paid, claimed)
  claim (result == :fake) == (paid >= before)
  claim result is :real | :overstated | :fake

  if paid >= before { return :fake }
  if percent_saved(before, paid) >= claimed { :real } else { :overstated }
}

// What an earlier amount is worth beside an order that delivers `units`. If it bought more than
// that, only their share counts, or a smaller pack would pass for a discount.
fn share_for(units: Units, amount: Total, bought: Units) -> Total {
  claim result <= amount and result * bought <= amount * units
  claim if units >= bought { result == amount } else { (result + 1) * bought > amount * units }

  amount * min(units, bought) / bought
}

// What a bill would come to for `full` units, if it delivers fewer. No usual price is over the
// largest Total, so amounts past that needn't be told apart.
fn cost_in_full(bill: Bill, full: Units) -> Total {
  claim result == scaled_up(bill, full)

  min(bill.total() * full / min(bill.units, full), 20_000_000_000_000)
}

// The rules, as the claims know them. They go by what a shopper would have paid at each moment,
// and use none of the code below.

pub spec fn month_before(at: Moment) -> Span { Span { from: at - 30 * 24h, to: at } }

pub spec fn two_months_before(at: Moment) -> Span { Span { from: at - 60 * 24h, to: at } }

spec fn units_at(revisions: [Revision], order: Order, at: Moment) -> Int? {
  timeline.bill_at(revisions, order, at)?.units
}

spec fn scaled_up(bill: Bill, full: Units) -> Int {
  if bill.units >= full { return bill.total() }
  min(bill.total() * full / bill.units, 20_000_000_000_000)
}

spec fn cost_at(revisions: [Revision], order: Order, full: Units, at: Moment) -> Int? {
  scaled_up(try timeline.bill_at(revisions, order, at), full)
}

// What the order cost, but of a bill that bought more than `units`, only their share.
spec fn worth_at(revisions: [Revision], order: Order, units: Units, at: Moment) -> Int? {
  bill = try timeline.bill_at(revisions, order, at)
  if bill.units <= units { bill.total() } else { bill.total() * units / bill.units }
}

// It's how many units the order usually brought in the span, or 1 if it could never be placed.
spec fn is_usual_units(units: Units, revisions: [Revision], order: Order, span: Span) -> Bool {
  if usual.time_priced(span, at => units_at(revisions, order, at)) == 0 { return units == 1 }
  usual.was_usual(span, at => units_at(revisions, order, at), units)
}

// The bill was due at this moment, and no earlier one in the span came to the same.
spec fn is_first(
  bill: Bill,
  revisions: [Revision],
  order: Order,
  full: Units,
  span: Span,
  at: Moment,
) -> Bool {
  span.has(at) and timeline.bill_at(revisions, order, at) == bill and every earlier: Moment {
    if span.from <= earlier < at {
      cost_at(revisions, order, full, earlier) != scaled_up(bill, full)
    }
  }
}

// It's the first bill at the span's usual price for `full` units, or none if the order could never
// be placed.
spec fn is_usual_bill(
  found: Bill?,
  revisions: [Revision],
  order: Order,
  full: Units,
  span: Span,
) -> Bool {
  if found is some(bill) {
    usual.was_usual(span, at => cost_at(revisions, order, full, at), scaled_up(bill, full))
      and any at: Moment { is_first(bill, revisions, order, full, span, at) }
  } else {
    every at: Moment {
      if span.has(at) { timeline.bill_at(revisions, order, at) is none }
    }
  }
}

// It's the median price of the 30 days before `start`, or that of the 60.
spec fn is_median(
  price: Int,
  revisions: [Revision],
  order: Order,
  units: Units,
  start: Moment,
) -> Bool {
  usual.was_usual(month_before(start), at => worth_at(revisions, order, units, at), price)
    or usual.was_usual(two_months_before(start), at => worth_at(revisions, order, units, at), price)
}

// It's the lower of those medians, or none if the 30 days had under 7 in stock.
spec fn is_usual_price(
  found: Total?,
  revisions: [Revision],
  order: Order,
  units: Units,
  start: Moment,
) -> Bool {
  in_stock = usual.time_priced(month_before(start), at => worth_at(revisions, order, units, at))
  before = found else return in_stock < 7 * 86_400_000_000
  in_stock >= 7 * 86_400_000_000
    and is_median(before, revisions, order, units, start)
    and every other: Int {
      if is_median(other, revisions, order, units, start) { before <= other }
    }
}

spec fn is_sale_bill(
  found: Bill?,
  revisions: [Revision],
  order: Order,
  banner: Banner,
  present: Present,
) -> Bool {
  if present.at < banner.ends_at {
    return found == pricing.quote(present.terms, order, present.at)
  }

  any full: Units {
    is_usual_units(full, revisions, order, month_before(banner.starts_at))
      and is_usual_bill(found, revisions, order, full, Span {
        from: banner.starts_at,
        to: banner.ends_at,
      })
  }
}

spec fn verdict_for(bill: Bill?, usual_total: Total?, percent_off: Percent) -> Verdict {
  paid = bill?.total() else return :unavailable
  before = usual_total else return :unproven
  if saves(before, paid, percent_off) { :real } else if paid < before { :overstated } else { :fake }
}

pub spec fn is_fair(
  judged: Judgement,
  revisions: [Revision],
  order: Order,
  banner: Banner,
  present: Present,
) -> Bool {
  is_sale_bill(judged.bill, revisions, order, banner, present)
    and judged.verdict == verdict_for(judged.bill, judged.usual, banner.percent_off)
    and if judged.bill is some(bill) {
      is_usual_price(judged.usual, revisions, order, bill.units, banner.starts_at)
    } else {
      judged.usual is none
    }
}

// What the order cost in these periods, beside a bill that delivers `units`.
fn earlier_prices(
  periods: [Period],
  revisions: [Revision],
  order: Order,
  month: Span,
  units: Units,
) -> List<Spell<Total>> {
  proved require timeline.are_periods(periods, revisions, order, month)
  claim usual.account_for(result, month, at => worth_at(revisions, order, units, at))

  lasted = usual.spells(periods, month, bill => share_for(units, bill.total(), bill.units))
  proof usual.add_periods(lasted, periods, month, at => worth_at(revisions, order, units, at))
  lasted
}

// `periods` are those of the 30 days before `start`.
fn usual_price(
  periods: [Period],
  revisions: [Revision],
  order: Order,
  start: Moment,
  units: Units,
) -> Total? {
  proved require timeline.is_in_order(revisions)
  proved require timeline.are_periods(periods, revisions, order, month_before(start))
  claim is_usual_price(result, revisions, order, units, start)

  month = usual.window_before(start)
  recent = earlier_prices(periods, revisions, order, month, units)
  if recent.sum(spell => spell.micros) < least_history.micros() { return none }

  rest = Span { from: start - long_window, to: month.from }
  older = earlier_prices(timeline.periods(revisions, order, rest), revisions, order, rest, units)
  proof usual.add_spans(older, recent, rest, month, at => worth_at(revisions, order, units, at))
  both = older + recent
  proof usual.median_by_time(recent, month, at => worth_at(revisions, order, units, at))
  proof usual.median_by_time(
    both,
    two_months_before(start),
    at => worth_at(revisions, order, units, at),
  )
  of_month = usual.median(recent) else panic("a week of history has a price")
  of_both = usual.median(both) else panic("a week of history has a price")
  min(of_month, of_both)
}

fn usual_units(periods: [Period], revisions: [Revision], order: Order, span: Span) -> Units {
  proved require timeline.are_periods(periods, revisions, order, span)
  claim is_usual_units(result, revisions, order, span)

  lasted = usual.spells(periods, span, bill => bill.units)
  proof usual.add_periods(lasted, periods, span, at => units_at(revisions, order, at))
  usual.median(lasted) else 1
}

// A sale that's over is judged by its own usual bill, so that a cut in its last minute doesn't
// clear it. Bills are compared for the `full` units that the order used to bring, or a smaller pack
// would count as cheap.
fn usual_bill(revisions: [Revision], order: Order, full: Units, span: Span) -> Bill? {
  proved require timeline.is_in_order(revisions)
  claim is_usual_bill(result, revisions, order, full, span)

  periods = timeline.periods(revisions, order, span)
  lasted = usual.spells(periods, span, bill => cost_in_full(bill, full))
  proof usual.add_periods(lasted, periods, span, at => cost_at(revisions, order, full, at))
  price = try usual.median(lasted)
  period = periods.first_where(each => cost_in_full(each.bill, full) == price)
    else panic("a median is one of the prices")
  prove is_first(period.bill, revisions, order, full, span, period.span.from)
  period.bill
}

// The sale and the 60 days before it.
pub fn needed_span(banner: Banner) -> Span {
  Span { from: banner.starts_at - long_window, to: banner.ends_at }
}

// `revisions` have to cover `needed_span`.
pub fn judge(revisions: [Revision], order: Order, banner: Banner, present: Present) -> Judgement {
  proved require timeline.is_in_order(revisions)
  claim is_fair(result, revisions, order, banner, present)
  claim if result.bill is some(bill) and result.usual is some(before) {
    (result.verdict == :real) == saves(before, bill.total(), banner.percent_off)
      and (result.verdict == :fake) == (bill.total() >= before)
  }

  // A shopper who's told that it's real saves that much on the medians of both 30 and 60 days.
  claim every before: Int {
    if result.verdict == :real
        and result.bill is some(bill)
        and is_median(before, revisions, order, bill.units, banner.starts_at) {
      saves(before, bill.total(), banner.percent_off)
    }
  }

  month = usual.window_before(banner.starts_at)
  periods = timeline.periods(revisions, order, month)
  sale_bill = if present.at < banner.ends_at {
    pricing.quote(present.terms, order, present.at)
  } else {
    usual_bill(revisions, order, usual_units(periods, revisions, order, month), banner.span())
  }

  bill = sale_bill else return Judgement { verdict: :unavailable }
  before = usual_price(periods, revisions, order, banner.starts_at, bill.units)
    else return Judgement { verdict: :unproven, bill }
  Judgement { verdict: grade(before, bill.total(), banner.percent_off), bill, usual: before }
}

// A verdict depends only on what the order would have cost at each moment that it looks at.
pub proof fn same_bills_same_verdict(
  a: [Revision],
  b: [Revision],
  order: Order,
  banner: Banner,
  now_a: Present,
  now_b: Present,
) {
  require timeline.is_in_order(a) and timeline.is_in_order(b)
  require timeline.bill_alike(a, b, order, two_months_before(banner.starts_at))
  require timeline.bill_alike(a, b, order, banner.span())
  require now_a.at == now_b.at
    and pricing.quote(now_a.terms, order, now_a.at) == pricing.quote(now_b.terms, order, now_b.at)
  claim judge(a, order, banner, now_a) == judge(b, order, banner, now_b)

  (of_a, of_b) = (judge(a, order, banner, now_a), judge(b, order, banner, now_b))
  if banner.ends_at <= now_a.at {
    same_sale_bill(of_a.bill, of_b.bill, a, b, order, banner, now_a, now_b)
  }

  if of_a.bill is some(bill) {
    same_usual_price(of_a.usual, of_b.usual, a, b, order, bill.units, banner.starts_at)
  }
}
