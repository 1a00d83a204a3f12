import ./amounts { Won }
import ./coupons { Coupon }
import ./pricing { Bill, Shipping, Terms }
import ./stories { offer }

fn findings(state: State, announced: Count, until: Moment) -> Findings {
  sale = Sale { product: "water", seller: "ann", banner: stories.banner(50, announced) }
  examine(state, sale, none, until)
}

test "a sale that's looked at in two packs counts its revisions twice toward a page" {
  var state = State {}
  for revision in stories.revisions([(0, offer(10_000)), (99, offer(9_000))]) {
    state.revisions.insert(("water", "ann", revision.at), revision.terms)
  }

  expect findings(state, 1, stories.day(105)).revisions_read == 2
  expect findings(state, 6, stories.day(105)).revisions_read == 4
}

type Few = Int where 1 <= it <= 20

test "whatever pack the banner went up over, a sale has the flags of the one that it's sold in" (
  announced: Count,
  sold: Count,
  prices: [Few; 3],
  fee: Few,
) {
  var state = State {}
  for revision in stories.revisions([
    (0, offer(100 * prices[0], pack_size: sold)),
    (95, offer(100 * prices[1], pack_size: sold)),
    (101, offer(100 * prices[2], 100 * fee, sold)),
  ]) {
    state.revisions.insert(("water", "ann", revision.at), revision.terms)
  }

  until = stories.day(each(105, 200)) + 1ms
  (honest, swapped) = (findings(state, sold, until), findings(state, announced, until))
  expect honest.raise is none or swapped.raise is not none
  expect honest.shipping_shift is none or swapped.shipping_shift is not none
}

data Drawn {
  price: Few,
  pack_size: Few,
  fee: Few?,
  packs_per_parcel: Few?,
  free_from: Few?,
  is_sold_out: Bool,
  has_free_shipping_coupon: Bool,
}

fn Drawn.terms(self) -> Terms {
  free = Coupon { code: "FREE", kind: :shipping, off: :percent(100) }
  Terms {
    price: 1_000 * @price,
    pack_size: @pack_size,
    stock: if @is_sold_out { 0 } else { 100 },
    shipping: Shipping {
      fee: 500 * (@fee else 0),
      packs_per_parcel: @packs_per_parcel.map(packs => Count(packs)),
      free_from: @free_from.map(least => Won(2_000 * least)),
    },
    coupons: if @has_free_shipping_coupon { [free] } else { [] },
  }
}

// An exact amount of won.
data Fraction { over: Int, under: Int }

fn Fraction.is_raised_to(self, other: Fraction) -> Bool {
  100 * other.over * @under >= 105 * @over * other.under
}

fn Fraction.shown(self) -> Int { @over / @under }

fn Drawn.bill(self, units: Count) -> Bill {
  pricing.quote(Terms { ..@terms(), stock: 100 }, Order { quantity: units }, stories.day(0))
    else panic("it's in stock")
}

// The label price of this many units, and with it any shipping on a shopper's bill.
fn Drawn.asked_for(self, units: Count, with_shipping: Bool) -> Fraction {
  bill = @bill(units)
  shipping = if with_shipping { bill.shipping } else { 0 }
  Fraction { over: bill.goods * units + shipping * bill.units, under: bill.units }
}

// What each unit that the order brings costs.
fn Drawn.each_unit(self, units: Count, with_shipping: Bool) -> Fraction {
  bill = @bill(units)
  Fraction { over: bill.goods + if with_shipping { bill.shipping } else { 0 }, under: bill.units }
}

fn Drawn.is_raised_to(self, other: Drawn, units: Count, with_shipping: Bool) -> Bool {
  @asked_for(units, with_shipping).is_raised_to(other.asked_for(units, with_shipping))
    and @each_unit(units, with_shipping).is_raised_to(other.each_unit(units, with_shipping))
}

test "a raise of 5% is found in either pack, on the label or else with shipping, however that rose" (
  before: Drawn,
  raised: Drawn,
  announced: Few,
) {
  // The sale goes back to the first terms, which is a rise too if the others were lower.
  var state = State {}
  for revision in stories.revisions([
    (0, before.terms()),
    (95, raised.terms()),
    (100, before.terms()),
  ]) {
    state.revisions.insert(("water", "ann", revision.at), revision.terms)
  }

  sold = if before.is_sold_out { announced } else { before.pack_size }
  var expected = List<(Int, Int, Bool)>()
  for with_shipping in [false, true] {
    for units in [announced, sold] {
      (was, now) = (before.asked_for(units, with_shipping), raised.asked_for(units, with_shipping))
      if before.is_raised_to(raised, units, with_shipping) {
        expected.push((was.shown(), now.shown(), with_shipping))
      }
    }
  }

  // Of two raises of a kind, the second is shown if the first's amounts are under 5% apart.
  if expected is [first, second, ..] and first.2 == second.2 and 100 * first.1 < 105 * first.0 {
    _ = expected.remove(0)
  }

  found = findings(state, announced, stories.day(105) + 1ms).raise
  expect found.map(raise => (raise.usual_price, raise.raised_price, raise.with_shipping))
    == expected.first()
}

// The seller has long had the first terms in stock, and posts the others on days 95, 99 and 103.
fn story(before: Drawn, later: [Drawn; 3]) -> List<Revision> {
  posts = List.filled_by(3, i => (95 + 4 * Int(i), later[i].terms()))
  stories.revisions([(0, Terms { ..before.terms(), stock: 100 })] + posts)
}

test "a raise with shipping is the dearest post that costs 5% more a unit, whatever is around it" (
  before: Drawn,
  later: [Drawn; 3],
  units: Few,
) {
  var expected: Raise? = none, highest = Fraction { over: 0, under: 1 }
  for i, post in later {
    asked = post.asked_for(units, with_shipping: true)
    if before.is_raised_to(post, units, with_shipping: true)
        and asked.over * highest.under > highest.over * asked.under {
      highest = asked
      expected = Raise {
        at: stories.day(95 + 4 * i),
        usual_price: before.asked_for(units, with_shipping: true).shown(),
        raised_price: asked.shown(),
        with_shipping: true,
      }
    }
  }

  search = Search { sale: stories.banner(50).span(), pack_size: units, kind: :with_shipping }
  expect raises.find(story(before, later), search) == expected
}

test "a shift is the dearest shipping that took back half of a cut, and costs more a unit" (
  before: Drawn,
  later: [Drawn; 3],
  quantity: Few,
) {
  was = before.bill(quantity)
  bills = later[1..]
    .filter(post => not post.is_sold_out)
    .map(post => post.bill(quantity))
    .filter(bill => {
      cut = (was.goods * 20_000 / was.units * bill.units).ceil_div(20_000) - bill.goods
      0 < cut <= 2 * (bill.shipping_paid() - was.shipping_paid())
        and bill.shipping_paid() * was.units > was.shipping_paid() * bill.units
    })

  (order, banner) = (Order { quantity }, stories.banner(50))
  found = shifts.find(story(before, later), order, banner, stories.day(200) + 1ms)
  expect found?.shipping == bills.map(bill => Int(bill.shipping_paid())).max()
}
