// One offer's delivered price over time.
import ./coupons
import ./pricing { Bill, Order, Terms }

// It includes `from`, and not `to`. It's empty unless `from` is the earlier.
pub data Span { from: Moment, to: Moment }

pub fn Span.overlap(self, other: Span) -> Span {
  Span { from: max(@from, other.from), to: min(@to, other.to) }
}

pub fn Span.is_empty(self) -> Bool { @to <= @from }

pub spec fn Span.has(self, at: Moment) -> Bool { @from <= at < @to }

// An offer's terms from `at` until its next revision. Lists of these are in order of time.
pub data Revision { at: Moment, terms: Frozen<Terms> }

// A stretch of time during which an order could be placed for this bill.
pub data Period { span: Span, bill: Bill }

// The part of `within` during which a revision was in force.
pub fn span_of(revisions: [Revision], index: Size, within: Span) -> Span {
  require index < revisions.size

  to = revisions.get(index + 1)?.at else within.to
  Span { from: revisions[index].at, to }.overlap(within)
}

pub spec fn is_in_force(revisions: [Revision], index: Int, at: Moment) -> Bool {
  0 <= index < revisions.size
    and revisions[index].at <= at
    and (index + 1 == revisions.size or at < revisions[index + 1].at)
}

pub spec fn is_in_order(revisions: [Revision]) -> Bool {
  every j in 0..revisions.size {
    every i in 0..j { revisions[i].at < revisions[j].at }
  }
}

// The last terms that the seller had posted by this moment.
pub spec fn terms_at(revisions: [Revision], at: Moment) -> Frozen<Terms>? {
  revisions.last_where(revision => revision.at <= at)?.terms
}

// What a shopper who ordered at this moment would have paid, or none if they couldn't order.
pub spec fn bill_at(revisions: [Revision], order: Order, at: Moment) -> Bill? {
  pricing.quote(try terms_at(revisions, at), order, at)
}

// At each moment of the span, the same terms were in force under either history.
pub spec fn terms_alike(a: [Revision], b: [Revision], span: Span) -> Bool {
  every at: Moment {
    if span.has(at) { identical(terms_at(a, at), terms_at(b, at)) }
  }
}

// At each moment of the span, a shopper would have had the same bill under either history.
pub spec fn bill_alike(a: [Revision], b: [Revision], order: Order, span: Span) -> Bool {
  every at: Moment {
    if span.has(at) { bill_at(a, order, at) == bill_at(b, order, at) }
  }
}

// Each period comes after the one before, and inside the span.
pub spec fn are_laid_out(found: [Period], within: Span) -> Bool {
  every j in 0..found.size {
    within.from <= found[j].span.from < found[j].span.to <= within.to
      and every i in 0..j { found[i].span.to <= found[j].span.from }
  }
}

// This was the bill at every moment of the period.
pub spec fn is_true(period: Period, revisions: [Revision], order: Order) -> Bool {
  every at: Moment {
    if period.span.has(at) { bill_at(revisions, order, at) == period.bill }
  }
}

// Every moment of the span at which the order could be placed is in a period.
pub spec fn miss_nothing(
  found: [Period],
  revisions: [Revision],
  order: Order,
  within: Span,
) -> Bool {
  every at: Moment {
    if within.has(at) and bill_at(revisions, order, at) is not none {
      any period in found { period.span.has(at) }
    }
  }
}

// All that `periods` promises, for a function that's given them.
pub spec fn are_periods(
  found: [Period],
  revisions: [Revision],
  order: Order,
  within: Span,
) -> Bool {
  are_laid_out(found, within)
    and (every period in found { is_true(period, revisions, order) })
    and miss_nothing(found, revisions, order, within)
}

pub proof fn in_force(revisions: [Revision], index: Size, at: Moment) {
  require is_in_order(revisions) and is_in_force(revisions, index, at)
  claim terms_at(revisions, at) == revisions[index].terms
}

// The first moment after `span.from` at which a coupon starts or ends, or else the span's end.
fn next_coupon_change(terms: Terms, span: Span) -> Moment {
  require span.from < span.to
  claim span.from < result <= span.to
  claim every coupon in terms.coupons { coupons.is_steady(coupon, span.from, result) }

  var next = span.to
  for coupon in terms.coupons {
    if coupon.starts_at is some(start) and span.from < start < next { next = start }
    if coupon.ends_at is some(end) and span.from < end < next { next = end }
  }

  next
}

// The periods in which the order could be placed, oldest first. Time out of stock is a gap between
// them, and a change that leaves the bill as it was doesn't start a new one.
pub fn periods(revisions: [Revision], order: Order, within: Span) -> List<Period> {
  proved require is_in_order(revisions)
  claim are_laid_out(result, within)
  claim every period in result { is_true(period, revisions, order) }
  claim miss_nothing(result, revisions, order, within)

  var found = List<Period>()
  for index, revision in revisions {
    // The periods are right for all of the span before this revision.
    invariant are_laid_out(found, done_before(revisions, index, within))
    invariant every period in found { is_true(period, revisions, order) }  // at each moment
    invariant miss_nothing(found, revisions, order, done_before(revisions, index, within))

    var rest = span_of(revisions, index, within)

    // These terms are the ones in force for all of it.
    prove every at: Moment {
      if rest.has(at) { terms_at(revisions, at) == revision.terms }
    } by {
      in_force(revisions, index, at)
    }

    spec whole = rest
    while not rest.is_empty() {
      invariant whole.from <= rest.from
        and rest.to == whole.to
        and (rest.from <= rest.to or rest == whole)
      invariant are_laid_out(found, Span { from: within.from, to: min(rest.from, within.to) })
      invariant every period in found { is_true(period, revisions, order) }
      invariant miss_nothing(found, revisions, order, Span {
        from: within.from,
        to: min(rest.from, within.to),
      })

      bill = pricing.quote(revision.terms, order, rest.from) else break
      to = next_coupon_change(revision.terms, rest)
      prove every at: Moment {
        if rest.from <= at < to { bill_at(revisions, order, at) == bill }
      } by {
        pricing.quote_is_steady(revision.terms, order, rest.from, at, to)
      }

      if found.last() is some(last) and last.span.to == rest.from and last.bill == bill {
        found[found.size - 1].span.to = to
      } else {
        found.push(Period { span: Span { from: rest.from, to }, bill })
      }

      rest.from = to
    }
  }

  found
}

// The part of the span that's before this revision.
pub spec fn done_before(revisions: [Revision], index: Size, within: Span) -> Span {
  Span { from: within.from, to: min(revisions.get(index)?.at else within.to, within.to) }
}
