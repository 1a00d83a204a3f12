// Which flags a sale is shown with. They're looked for in the pack that its banner went up over,
// and in the one that it's usually sold in. They go by what was posted, and ignore strikes.
part specs/flags, proofs/flags

import ./amounts { Count }
import ./packs
import ./pricing { Order }
import ./raises { Kind, Raise, Search }
import ./shifts { Shift }
import ./state { Sale, State }
import ./timeline { Revision, Span }
import ./verdicts { Banner }

// `revisions_read` is the work that it took, and counts each revision once for each pack.
pub data Findings { raise: Raise?, shipping_shift: Shift?, revisions_read: Size }

pub fn examine(state: State, sale: Sale, quantity: Count?, until: Moment) -> Findings {
  // They're the flags that the seller's whole history gives.
  spec announced = sale.banner.pack_size
  claim every whole: List<Revision> {
    if state.is_history(whole, sale.product, sale.seller)
        and packs.usual_size(state, sale, until, as_posted: true) returns sold
        and raises.find(whole, search_for(sale, announced, :on_label)) returns first
        and raises.find(whole, search_for(sale, sold, :on_label)) returns second
        and raises.find(whole, search_for(sale, announced, :with_shipping)) returns third
        and raises.find(whole, search_for(sale, sold, :with_shipping)) returns fourth {
      result.raise == (clearer(first, second) else clearer(third, fourth))
    }
  }

  claim every whole: List<Revision> {
    if state.is_history(whole, sale.product, sale.seller)
        and packs.usual_size(state, sale, until, as_posted: true) returns sold
        and shifts.find(whole, order_for(quantity, announced), sale.banner, until) returns first
        and shifts.find(whole, order_for(quantity, sold), sale.banner, until) returns second {
      result.shipping_shift == (first else second)
    }
  }

  // A raise looks further back than a shift does, so its span serves both.
  Sale { product, seller, banner } = sale
  revisions = state.revisions_during(product, seller, raises.needed_span(banner.span()))
  median_size = packs.usual_size(state, sale, until, as_posted: true)
  proof same_as_in_whole(state, sale, revisions, until)
  Findings {
    raise: choose_raise(revisions, banner, median_size),
    shipping_shift: choose_shift(revisions, banner, median_size, quantity, until),
    revisions_read: revisions.size * if median_size == banner.pack_size { 1 } else { 2 },
  }
}

// A raise on the label is shown before one with shipping. Of two of a kind, the banner's pack's is
// shown unless rounding hides its 5%, as when 9 won goes to 9.98.
fn choose_raise(revisions: [Revision], banner: Banner, median_size: Count) -> Raise? {
  proved require timeline.is_in_order(revisions)

  for kind in [Kind.on_label, :with_shipping] {
    search = Search { sale: banner.span(), pack_size: banner.pack_size, kind }
    var found = raises.find(revisions, search)
    if median_size != banner.pack_size and not shows_5_percent(found) {
      found = raises.find(revisions, Search { ..search, pack_size: median_size }) else found
    }

    if found is not none { return found }
  }

  none
}

fn shows_5_percent(found: Raise?) -> Bool {
  raise = found else return false
  raise.raised_price > raise.usual_price and 100 * raise.raised_price >= 105 * raise.usual_price
}

// Without a quantity, the order is for one pack, and the banner's is tried first.
fn choose_shift(
  revisions: [Revision],
  banner: Banner,
  median_size: Count,
  quantity: Count?,
  until: Moment,
) -> Shift? {
  proved require timeline.is_in_order(revisions)

  found = shifts.find(revisions, Order { quantity: quantity else banner.pack_size }, banner, until)
  if found is not none or quantity is not none or median_size == banner.pack_size { return found }
  shifts.find(revisions, Order { quantity: median_size }, banner, until)
}
