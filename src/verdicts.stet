// Judging an advertised discount against what its seller's shoppers could have paid before.
import ./amounts { Count, Percent }
import ./pricing { Bill, Order, Total, Units }
import ./timeline { Revision, Span }
import ./usual { Spell }

// What a seller advertised. `pack_size` is the offer's when the banner went up.
pub data Banner { percent_off: Percent, pack_size: Count, starts_at: Moment, ends_at: Moment }
  where starts_at < ends_at

pub fn Banner.span(self) -> Span { Span { from: @starts_at, to: @ends_at } }

pub type Verdict =
  | real         // It saves what it says.
  | overstated   // It saves less than it says.
  | fake         // It saves nothing.
  | unproven     // The order couldn't be placed for long enough beforehand to have a usual price.
  | unavailable  // The order can't be placed in the sale.

// A usual price needs this much time in stock behind it.
const least_history = 168h  // 7 days

pub data Judgement { verdict: Verdict, bill: Bill? = none, usual: Total? = none }

pub fn Judgement.percent_saved(self) -> Int? { percent_saved(try @usual, (try @bill).total()) }

// The saving, rounded to the nearest percent as a banner's is.
fn percent_saved(before: Total, paid: Total) -> Int {
  if paid >= before { 0 } else { (200 * (before - paid) + before) / (2 * before) }
}

spec fn saves(before: Int, paid: Int, percent: Int) -> Bool {
  paid < before and 200 * (before - paid) >= (2 * percent - 1) * before
}

fn grade(before: Total, paid: Total, claimed: Percent) -> Verdict {
  claim (result == :real) == saves(before, paid, claimed)
  claim (result == :fake) == (paid >= before)
  claim result is :real | :overstated | :fake

  if paid >= before { return :fake }
  if percent_saved(before, paid) >= claimed { :real } else { :overstated }
}

// What an earlier amount is worth beside an order that delivers `units`. If it bought more than
// that, only their share counts, or a smaller pack would pass for a discount.
pub fn share_for(units: Units, amount: Total, bought: Units) -> Total {
  claim result <= amount and result * bought <= amount * units
  claim if units >= bought { result == amount } else { (result + 1) * bought > amount * units }

  amount * min(units, bought) / bought
}

// What the order cost in the 30 days before the banner went up.
fn earlier_prices(
  revisions: [Revision],
  order: Order,
  banner: Banner,
  units: Units,
) -> List<Spell> {
  proved require timeline.is_in_order(revisions)

  window = usual.window_before(banner.starts_at)
  periods = timeline.periods(revisions, order, window)
  usual.spells(periods, window, bill => share_for(units, bill.total(), bill.units))
}

// A running sale is judged by what it costs now. One that's over is judged by its own usual bill,
// so that a cut in its last minute doesn't clear it.
fn sale_bill(revisions: [Revision], order: Order, banner: Banner, present: Span) -> Bill? {
  proved require timeline.is_in_order(revisions)
  claim if result is some(bill) {
    any at: Moment {
      timeline.was_payable(revisions, order, at, bill)
        and if present.from < banner.ends_at {
          present.from <= at < present.to
        } else {
          banner.starts_at <= at < banner.ends_at
        }
    }
  }

  span = if present.from < banner.ends_at { present } else { banner.span() }
  periods = timeline.periods(revisions, order, span)
  price = try usual.median(usual.spells(periods, span, bill => bill.total()))
  period = periods.first_where(each => each.bill.total() == price)
  (period else panic("a median is one of the prices")).bill
}

// `revisions` have to cover the banner, and the 30 days before it.
pub fn judge(revisions: [Revision], order: Order, banner: Banner, present: Span) -> Judgement {
  proved require timeline.is_in_order(revisions)
  claim result.bill == sale_bill(revisions, order, banner, present)
  claim if result.usual is some(before) {
    result.bill is some(bill)
      and usual.is_usual(earlier_prices(revisions, order, banner, bill.units), before)
  }

  claim (result.verdict == :unavailable) == (result.bill is none)
  claim if result.bill is some(bill) {
    known = earlier_prices(revisions, order, banner, bill.units).sum(spell => spell.micros)
    (result.usual is none) == (known < 7 * 86_400_000_000)
      and (result.verdict == :unproven) == (result.usual is none)
  }

  claim if result.bill is some(bill) and result.usual is some(before) {
    (result.verdict == :real) == saves(before, bill.total(), banner.percent_off)
      and (result.verdict == :fake) == (bill.total() >= before)
  }

  bill = sale_bill(revisions, order, banner, present)
    else return Judgement { verdict: :unavailable }
  earlier = earlier_prices(revisions, order, banner, bill.units)
  if earlier.sum(spell => spell.micros) < least_history.micros() {
    return Judgement { verdict: :unproven, bill }
  }

  before = usual.median(earlier) else panic("a week of history has a price")
  Judgement { verdict: grade(before, bill.total(), banner.percent_off), bill, usual: before }
}
