// Comparing sellers.
import ./pricing { Bill, Order, Terms }

// `seller` is a position in the list of offers.
pub data Ranked { seller: Size, bill: Bill }

// The offers that can fill the order, cheapest first. Those that tie keep their order.
pub fn rank(offers: [Frozen<Terms>], order: Order, at: Moment) -> List<Ranked> {
  claim every entry in result {
    entry.seller < offers.size and pricing.quote(offers[entry.seller], order, at) == entry.bill
  }

  claim every terms in offers {
    if pricing.quote(terms, order, at) is some(bill) {
      result.size > 0 and result[0].bill.total() <= bill.total()
    }
  }

  var ranked = List<Ranked>()
  for seller, terms in offers {
    invariant every seen in offers[..seller] {
      if pricing.quote(seen, order, at) is some(bill) {
        any entry in ranked { entry.bill == bill }
      }
    }

    if pricing.quote(terms, order, at) is some(bill) { ranked.push(Ranked { seller, bill }) }
  }

  ranked.sort_by(entry => entry.bill.total())
  ranked
}
