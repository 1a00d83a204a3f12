// Time in which a moderator found that nobody could buy what a seller had posted.
part proofs/strikes

import ./pricing { Order }
import ./timeline { Revision, Span }

pub type Reason = Text where not it.is_blank() and it.char_count() <= 200

pub data Strike {
  seller: Text,
  seller_name: Text,  // It never changes.
  product: Text?,     // Without one, it covers all of the seller's offers, including later ones.
  from: Moment,
  to: Moment?,  // It no longer covers this moment. Without one, it goes on until it's ended.
  reason: Reason,
  made_at: Moment,
  withdrawn_at: Moment? = none,
} where from <= made_at and (if to is some(end) { from < end } else { true })

pub fn Strike.covers(self, at: Moment) -> Bool {
  claim result == is_in_time(self, at)

  if @to is some(end) and end <= at { return false }
  @from <= at
}

pub spec fn is_in_time(strike: Strike, at: Moment) -> Bool {
  strike.from <= at and (strike.to is none or strike.to is some(end) and at < end)
}

// It's against this offer, and hasn't been withdrawn.
pub spec fn stands_on(strike: Strike, product: Str, seller: Str) -> Bool {
  strike.withdrawn_at is none
    and strike.seller == seller
    and (strike.product is none or strike.product == product)
}

// Brings `to` forward to now. Time that it has already covered stays struck, even if that's only
// its first millisecond, or the clock has been set back to before it was made.
pub fn Strike.end(edit self, now: Moment) {
  claim every at: Moment {
    if at < now or at < @made_at { is_in_time(self, at) == is_in_time(old self, at) }
  }

  claim if @withdrawn_at is none and @made_at + 1ms <= now { @to is some(to) and to <= now }

  if @withdrawn_at is not none { return }
  earliest = max(max(now, @made_at), @from + 1ms)
  @to = min(@to else earliest, earliest)
}

pub fn Strike.withdraw(edit self, now: Moment) { @withdrawn_at = @withdrawn_at else now }

// At this moment, `counted` charged what was posted, or had nothing to buy if it's struck.
pub spec fn counts_right(
  counted: [Revision],
  posted: [Revision],
  at: Moment,
  is_struck: Bool,
) -> Bool {
  every order: Order {
    timeline.bill_at(counted, order, at)
      == if is_struck { none } else { timeline.bill_at(posted, order, at) }
  }
}

// A history of `within` that's out of stock in the struck spans, and otherwise as it was posted.
pub fn strike_out(
  take posted: List<Revision>,
  take struck: List<Span>,
  within: Span,
) -> List<Revision> {
  proved require timeline.is_in_order(posted)
  claim timeline.is_in_order(result)
  claim every at: Moment {
    if within.has(at) {
      counts_right(result, old posted, at, any span in old struck { span.has(at) })
    }
  }

  if posted.is_empty() or struck.is_empty() { return posted }
  struck.sort_by(span => span.from)
  sold_out = Frozen.of(posted[0].terms.sold_out())  // Any terms without stock will do.
  var counted = List<Revision>(), next = 0
  for index, revision in posted {
    // The history is right for all of the span before this revision.
    invariant is_swept(counted, posted, struck, next, timeline.done_before(posted, index, within))

    var rest = timeline.span_of(posted, index, within)
    prove every at: Moment {
      if rest.has(at) { timeline.terms_at(posted, at) == revision.terms }
    } by {
      timeline.in_force(posted, index, at)
    }

    spec whole = rest
    while not rest.is_empty() {
      invariant whole.from <= rest.from
        and rest.to == whole.to
        and (rest.from <= rest.to or rest == whole)
      invariant is_swept(counted, posted, struck, next, Span {
        from: within.from,
        to: min(rest.from, rest.to),
      })

      span = struck.get(next) else Span { from: rest.to, to: rest.to }
      if span.to <= rest.from {
        next += 1
        continue
      }

      is_struck = span.from <= rest.from
      to = min(if is_struck { span.to } else { span.from }, rest.to)
      added = Revision { at: rest.from, terms: if is_struck { sold_out } else { revision.terms } }
      proof add_stretch(counted, posted, struck, next, within.from, added, to, is_struck)
      counted.push(added)
      rest.from = to
    }
  }

  counted
}
