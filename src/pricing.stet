// What an order costs, delivered, under one seller's terms.
import json { Json }
import ./amounts { Count, Subtotal, Won }

pub type Price = Int where 1 <= it <= 1_000_000_000
pub type Stock = Int where 0 <= it <= 1_000_000_000

pub data Shipping is Json {
  fee: Won,                         // For each parcel.
  packs_per_parcel: Count? = none,  // Without this, any order is one parcel.
  free_from: Won? = none,           // Shipping is free if the goods cost at least this.
}

// All that a seller posts about an offer. The price and the stock are in packs.
pub data Terms is Json { price: Price, pack_size: Count, stock: Stock, shipping: Shipping }

// What a shopper wants, in the product's units.
pub data Order { quantity: Count }

pub type Units = Int where 1 <= it <= 20_000
pub type Total = Int where 0 <= it <= 20_000_000_000_000

// `units` is how many arrive, which is more than were ordered if the last pack isn't all needed.
pub data Bill { packs: Count, units: Units, goods: Subtotal, shipping: Subtotal }

pub fn Bill.total(self) -> Total { @goods + @shipping }

// How many containers of this size it takes to hold the items.
fn containers(items: Count, size: Count) -> Count {
  claim (result - 1) * size < items <= result * size

  items.ceil_div(size)
}

pub spec fn can_fill(terms: Terms, order: Order) -> Bool {
  terms.stock * terms.pack_size >= order.quantity
}

spec fn shipping_due(shipping: Shipping, packs: Int, goods: Int) -> Int {
  if shipping.free_from is some(least) and goods >= least { return 0 }
  size = shipping.packs_per_parcel else return shipping.fee
  (packs + size - 1) / size * shipping.fee
}

fn Shipping.charge(self, packs: Count, goods: Subtotal) -> Subtotal {
  claim result == shipping_due(self, packs, goods)

  if @free_from is some(least) and goods >= least { return 0 }
  containers(packs, @packs_per_parcel else packs) * @fee
}

// Returns none if the seller hasn't enough in stock.
pub fn quote(terms: Terms, order: Order) -> Bill? {
  claim never panics
  claim (result is not none) == can_fill(terms, order)
  claim if result is some(bill) {
    bill.units == bill.packs * terms.pack_size
      and order.quantity <= bill.units < order.quantity + terms.pack_size
      and bill.goods == bill.packs * terms.price
      and bill.shipping == shipping_due(terms.shipping, bill.packs, bill.goods)
  }

  packs = containers(order.quantity, terms.pack_size)
  if packs > terms.stock { return none }
  goods = packs * terms.price
  shipping = terms.shipping.charge(packs, goods)
  Bill { packs, units: packs * terms.pack_size, goods, shipping }
}
