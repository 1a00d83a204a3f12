// Why the revisions around a sale give the flags that its seller's whole history would.
part of flags

proof fn same_as_in_whole(state: State, sale: Sale, revisions: List<Revision>, until: Moment) {
  spec time = sale.banner.span()

  require timeline.is_in_order(revisions)
  require every whole: List<Revision> {
    if state.is_history(whole, sale.product, sale.seller) {
      timeline.terms_alike(revisions, whole, raises.needed_span(time))
    }
  }

  claim every whole: List<Revision> {
    every search: Search {
      if state.is_history(whole, sale.product, sale.seller)
          and search.sale == time
          and raises.find(whole, search) returns raise
          and raises.find(revisions, search) returns found {
        found == raise
      }
    }
  } by {
    raises.same_prices_same_raise(revisions, whole, search)
  }

  claim every whole: List<Revision> {
    every order: Order {
      if state.is_history(whole, sale.product, sale.seller)
          and shifts.find(whole, order, sale.banner, until) returns shift
          and shifts.find(revisions, order, sale.banner, until) returns found {
        found == shift
      }
    }
  } by {
    shifts.same_bills_same_shift(revisions, whole, order, sale.banner, until)
  }
}
