// Proves that a seller gains nothing by posting often. Nothing here is run.
import ./market
import ./pricing { Order, Terms }
import ./raises
import ./shifts
import ./timeline { Revision, Span }
import ./verdicts { Banner, Present }

// The terms are the same, but perhaps for a change of stock that makes no difference to the order.
spec fn are_alike(a: Terms, b: Terms, order: Order) -> Bool {
  a == Terms { ..b, stock: a.stock } and pricing.can_fill(a, order) == pricing.can_fill(b, order)
}

// `more` is `fewer` with one more post, at this index, which repeats the one before it.
spec fn has_repost(more: [Revision], fewer: [Revision], index: Size, order: Order) -> Bool {
  0 < index < more.size
    and fewer == more.without(index)
    and are_alike(more[index].terms, more[index - 1].terms, order)
}

// A judgement holds the usual price, as well as the verdict and its bill.
pub proof fn a_repost_changes_nothing(
  more: [Revision],
  fewer: [Revision],
  index: Size,
  order: Order,
  banner: Banner,
  search: raises.Search,
  now: Moment,
  until: Moment,
) {
  require timeline.is_in_order(more) and timeline.is_in_order(fewer)
  require has_repost(more, fewer, index, order)

  spec with_repost = Present { at: now, terms: more[more.size - 1].terms }
  spec without = Present { at: now, terms: fewer[fewer.size - 1].terms }
  claim verdicts.judge(more, order, banner, with_repost)
    == verdicts.judge(fewer, order, banner, without)
  claim raises.find(more, search) == raises.find(fewer, search)
  claim shifts.find(more, order, banner, until) == shifts.find(fewer, order, banner, until)

  prove every at: Moment {
    timeline.bill_at(more, order, at) == timeline.bill_at(fewer, order, at)
  }

  verdicts.same_bills_same_verdict(more, fewer, order, banner, with_repost, without)
  raises.same_prices_same_raise(more, fewer, search)
  shifts.same_bills_same_shift(more, fewer, order, banner, until)
}

// Nor does it change the usual price in a history, of that seller alone or of them all.
pub proof fn a_repost_changes_no_history(
  more: [List<Revision>],
  fewer: [List<Revision>],
  seller: Size,
  index: Size,
  order: Order,
  within: Span,
) {
  require every revisions in more { timeline.is_in_order(revisions) }
  require every revisions in fewer { timeline.is_in_order(revisions) }
  require seller < more.size == fewer.size and has_repost(more[seller], fewer[seller], index, order)
  require every other in 0..more.size { other == seller or identical(more[other], fewer[other]) }
  claim market.history(more, order, within).usual == market.history(fewer, order, within).usual

  market.same_bills_same_usual(more, fewer, order, within)
}
