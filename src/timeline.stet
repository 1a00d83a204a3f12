// One offer's delivered price over time.
import ./pricing { Bill, Order, Terms }

// It includes `from`, and not `to`. It's empty unless `from` is the earlier.
pub data Span { from: Moment, to: Moment }

pub fn Span.overlap(self, other: Span) -> Span {
  Span { from: max(@from, other.from), to: min(@to, other.to) }
}

pub fn Span.is_empty(self) -> Bool { @to <= @from }

// An offer's terms from `at` until its next revision. Lists of these are in order of time.
pub data Revision { at: Moment, terms: Frozen<Terms> }

// A stretch of time during which an order could be placed for this bill.
pub data Period { span: Span, bill: Bill }

// The part of `within` during which a revision was in force.
pub fn span_of(revisions: [Revision], index: Size, within: Span) -> Span {
  require index < revisions.size

  to = revisions.get(index + 1)?.at else within.to
  Span { from: revisions[index].at, to }.overlap(within)
}

pub spec fn is_in_force(revisions: [Revision], index: Int, at: Moment) -> Bool {
  0 <= index < revisions.size
    and revisions[index].at <= at
    and (index + 1 == revisions.size or at < revisions[index + 1].at)
}

// At this moment the seller had enough in stock, and this was the bill.
pub spec fn was_payable(revisions: [Revision], order: Order, at: Moment, bill: Bill) -> Bool {
  any index in 0..revisions.size {
    is_in_force(revisions, index, at)
      and pricing.can_fill(revisions[index].terms, order)
      and pricing.quote(revisions[index].terms, order, at) == bill
  }
}

// The first moment after `span.from` at which a coupon starts or ends, or else the span's end.
fn next_coupon_change(terms: Terms, span: Span) -> Moment {
  require span.from < span.to
  claim span.from < result <= span.to

  var next = span.to
  for coupon in terms.coupons {
    if coupon.starts_at is some(start) and span.from < start < next { next = start }
    if coupon.ends_at is some(end) and span.from < end < next { next = end }
  }

  next
}

// The periods in which the order could be placed, oldest first. Time out of stock is a gap between
// them, and a change that leaves the bill as it was doesn't start a new one.
pub fn periods(revisions: [Revision], order: Order, within: Span) -> List<Period> {
  claim every period in result { was_payable(revisions, order, period.span.from, period.bill) }
  claim every period in result {
    within.from <= period.span.from < period.span.to <= within.to
  }

  var found = List<Period>()
  for index, revision in revisions {
    var rest = span_of(revisions, index, within)
    while not rest.is_empty() {
      bill = pricing.quote(revision.terms, order, rest.from) else break
      to = next_coupon_change(revision.terms, rest)
      if found.last() is some(last) and last.span.to == rest.from and last.bill == bill {
        found[found.size - 1].span.to = to
      } else {
        found.push(Period { span: Span { from: rest.from, to }, bill })
      }

      rest.from = to
    }
  }

  found
}
