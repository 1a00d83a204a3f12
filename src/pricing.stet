// What an order costs, delivered, under one seller's terms.
import json { Json }
import ./amounts { Count, Subtotal, Won }
import ./coupons { Basket, Choice, Coupon, Label, Savings }

pub type Price = Int where 1 <= it <= 1_000_000_000
pub type Stock = Int where 0 <= it <= 1_000_000_000

pub data Shipping is Json {
  fee: Won,                         // For each parcel.
  packs_per_parcel: Count? = none,  // Without this, any order is one parcel.
  free_from: Won? = none,           // Shipping is free if the goods cost at least this.
}

pub type Coupons = List<Coupon>
  where it.size <= 20 and has_distinct_codes(it), "must be at most 20, each with its own code"

fn has_distinct_codes(list: [Coupon]) -> Bool {
  list.all(coupon => list.count(other => other.code == coupon.code) == 1)
}

// All that a seller posts about an offer. The price and the stock are in packs.
pub data Terms is Json {
  price: Price,
  pack_size: Count,
  stock: Stock,
  shipping: Shipping,
  coupons: Coupons = [],
}

pub fn Terms.sold_out(self) -> Terms { Terms { ..self, stock: 0 } }

// What a shopper wants, in the product's units, and the cards and memberships that they have.
pub data Order { quantity: Count, perks: List<Label> = [] }

pub type Units = Int where 1 <= it <= 20_000
pub type Total = Int where 0 <= it <= 20_000_000_000_000

// `units` is how many arrive, which is more than were ordered if the last pack isn't all needed.
pub data Bill { packs: Count, units: Units, goods: Subtotal, shipping: Subtotal, savings: Savings }
  where savings.on_goods <= goods and savings.on_shipping <= shipping

pub fn Bill.goods_paid(self) -> Subtotal { @goods - @savings.on_goods }
pub fn Bill.shipping_paid(self) -> Subtotal { @shipping - @savings.on_shipping }
pub fn Bill.total(self) -> Total { @goods_paid() + @shipping_paid() }

// How many containers of this size it takes to hold the items.
fn containers(items: Count, size: Count) -> Count {
  claim (result - 1) * size < items <= result * size

  items.ceil_div(size)
}

pub spec fn can_fill(terms: Terms, order: Order) -> Bool {
  terms.stock * terms.pack_size >= order.quantity
}

spec fn shipping_due(shipping: Shipping, packs: Int, goods: Int) -> Int {
  if shipping.free_from is some(least) and goods >= least { return 0 }
  size = shipping.packs_per_parcel else return shipping.fee
  (packs + size - 1) / size * shipping.fee
}

fn Shipping.charge(self, packs: Count, goods: Subtotal) -> Subtotal {
  claim result == shipping_due(self, packs, goods)

  if @free_from is some(least) and goods >= least { return 0 }
  containers(packs, @packs_per_parcel else packs) * @fee
}

// The shipping on the fewest packs that hold this quantity.
pub spec fn shipping_on(terms: Terms, quantity: Count) -> Int {
  packs = (quantity + terms.pack_size - 1) / terms.pack_size
  shipping_due(terms.shipping, packs, packs * terms.price)
}

// What an order would be charged for shipping before coupons, whatever the stock.
pub fn Terms.shipping_for(self, quantity: Count) -> Subtotal {
  claim result == shipping_on(self, quantity)

  packs = containers(quantity, @pack_size)
  @shipping.charge(packs, packs * @price)
}

spec fn has_best_coupons(bill: Bill, offered: [Coupon], order: Order, at: Moment) -> Bool {
  Bill { packs, goods, shipping, .. } = bill
  basket = Basket { packs, goods, shipping, perks: order.perks, at }
  coupons.is_right(offered, bill.savings, basket)
    and bill.total() == coupons.cost(offered, bill.savings.choice, basket)
    and every other: Choice {
      if coupons.is_allowed(offered, other, basket) {
        bill.total() <= coupons.cost(offered, other, basket)
      }
    }
}

// Returns none if the seller hasn't enough in stock.
pub fn quote(terms: Terms, order: Order, at: Moment) -> Bill? {
  claim never panics
  claim (result is not none) == can_fill(terms, order)
  claim if result is some(bill) {
    bill.units == bill.packs * terms.pack_size
      and order.quantity <= bill.units < order.quantity + terms.pack_size
      and bill.goods == bill.packs * terms.price
      and bill.shipping == shipping_due(terms.shipping, bill.packs, bill.goods)
      and has_best_coupons(bill, terms.coupons, order, at)
  }

  claim if result is some(bill) { bill.shipping == shipping_on(terms, order.quantity) }

  packs = containers(order.quantity, terms.pack_size)
  if packs > terms.stock { return none }
  goods = packs * terms.price
  shipping = terms.shipping.charge(packs, goods)
  basket = Basket { packs, goods, shipping, perks: order.perks, at }
  savings = coupons.best_savings(terms.coupons, basket)
  Bill { packs, units: packs * terms.pack_size, goods, shipping, savings }
}

// A bill stays the same until one of the coupons starts or ends.
pub proof fn quote_is_steady(terms: Terms, order: Order, from: Moment, at: Moment, to: Moment) {
  require from <= at < to
  require every coupon in terms.coupons { coupons.is_steady(coupon, from, to) }
  claim quote(terms, order, at) == quote(terms, order, from)

  if quote(terms, order, from) is some(Bill { packs, goods, shipping, .. }) {
    basket = Basket { packs, goods, shipping, perks: order.perks, at: from }
    coupons.savings_are_steady(terms.coupons, basket, at, to)
  }
}
