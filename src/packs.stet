// The pack that a sale is sold in. That needn't be the one that its banner went up over, which a
// seller can swap a moment later.
import ./amounts { Count }
import ./pricing { Order }
import ./state { Sale, State }
import ./timeline { Revision, Span }
import ./usual

// The size of the pack that was in stock at this moment.
spec fn size_at(revisions: [Revision], at: Moment) -> Int? {
  terms = try timeline.terms_at(revisions, at)
  if terms.stock > 0 { terms.pack_size } else { none }
}

// The median by time in stock of the sale before `until`, or with no such time, the banner's.
// Struck time counts only if it's `as_posted`.
pub fn usual_size(state: State, sale: Sale, until: Moment, as_posted: Bool) -> Count {
  spec so_far = Span { from: sale.banner.starts_at, to: min(sale.banner.ends_at, until) }
  claim every whole: List<Revision> {
    if state.is_counted(whole, sale.product, sale.seller, as_posted) {
      if usual.time_priced(so_far, at => size_at(whole, at)) == 0 {
        result == sale.banner.pack_size
      } else {
        usual.was_usual(so_far, at => size_at(whole, at), result)
      }
    }
  }

  Sale { product, seller, banner } = sale
  span = Span { from: banner.starts_at, to: min(banner.ends_at, until) }
  revisions = state.counted_during(product, seller, span, as_posted)

  // An order for one unit brings one pack.
  periods = timeline.periods(revisions, Order { quantity: 1 }, span)
  lasted = usual.spells(periods, span, bill => Count(bill.units))
  prove every at: Moment {
    timeline.bill_at(revisions, Order { quantity: 1 }, at)?.units == size_at(revisions, at)
  }

  proof usual.add_periods(lasted, periods, span, at => size_at(revisions, at))
  prove every whole: List<Revision> {
    if state.is_counted(whole, product, seller, as_posted) {
      usual.time_priced(span, at => size_at(whole, at))
          == usual.time_priced(span, at => size_at(revisions, at))
        and every size: Int {
          usual.was_usual(span, at => size_at(whole, at), size)
            == usual.was_usual(span, at => size_at(revisions, at), size)
        }
    }
  } by {
    usual.same_prices(span, at => size_at(whole, at), at => size_at(revisions, at))
  }

  usual.median(lasted) else banner.pack_size
}
