import ./amounts { Count }
import ./coupons { Coupon }
import ./pricing { Shipping, Terms }
import ./stories { day, offer }

fn shift(posts: [(Int, Terms)], quantity: Count = 1) -> Shift? {
  find(stories.revisions(posts), Order { quantity }, stories.banner(50), stories.day(200) + 1ms)
}

test "an honest sale has no shift, nor does going back to the usual price" {
  expect shift([
    (0, offer(10_000)),
    (90, offer(9_000)),
    (92, offer(10_000)),
    (100, offer(5_000)),
    (109, offer(10_000)),
  ]) is none
  expect shift([]) is none
}

test "the largest shift is found exactly" {
  most = 1_000_000_000
  before = Terms { ..offer(most), stock: most }
  cut = Terms { ..before, price: 1, shipping: Shipping { fee: most, packs_per_parcel: 1 } }
  expect shift([(0, before), (99, cut)], 10_000)?.shipping == 10_000 * most
}

test "shipping that takes back half of the cut is flagged" {
  expect shift([(0, offer(10_000, fee: 500)), (100, offer(6_000, fee: 2_500))]) == Shift {
    at: day(100),
    usual_goods: 10_000,
    goods: 6_000,
    usual_shipping: 500,
    shipping: 2_500,
  }

  expect shift([(0, offer(10_000, fee: 500)), (100, offer(6_000, fee: 2_499))]) is none
  expect shift([(0, offer(10_000)), (100, offer(10_000, fee: 3_000))]) is none
  expect shift([(0, offer(10_000)), (100, offer(7_000, fee: 3_000))], quantity: 3) is none
}

test "it's flagged whether shipping rose before the sale, during it or by losing a coupon" {
  expect shift([(0, offer(10_000)), (95, offer(7_000, fee: 3_000))])?.at == day(100)
  expect shift([(0, offer(10_000)), (100, offer(7_000)), (105, offer(7_000, fee: 3_000))])?.at
    == day(105)

  free = Coupon { code: "FREE", kind: :shipping, off: :percent(100) }
  before = Terms { ..offer(10_000, fee: 3_000), coupons: [free] }
  expect shift([(0, before), (100, offer(7_000, fee: 3_000))])?.usual_shipping == 0
}

test "a whole pack's shipping is held against the whole pack's cut" {
  (before, honest) = (offer(12_000, pack_size: 6), offer(9_000, fee: 300, pack_size: 6))
  expect shift([(0, before), (100, honest)], quantity: each(1, 6, 7)) is none
  expect shift([(0, offer(2_000)), (100, offer(1_500)), (101, honest)]) is none

  // Each of these sheets costs under 1 won.
  sheets = [
    (0, offer(9_000, pack_size: 10_000)),
    (100, offer(6_000, fee: 3_000, pack_size: 10_000)),
  ]
  expect shift(sheets) is not none
}

test "of several shifts, the first with the dearest shipping is shown" {
  posts = [
    (0, offer(10_000)),
    (100, offer(7_000, fee: 2_000)),
    (102, offer(7_000, fee: 3_000)),
    (104, offer(6_000, fee: 3_000)),
    (106, offer(7_000, fee: 2_500)),
    (110, offer(7_000, fee: 9_000)),
  ]

  expect shift(posts)?.at == day(102)
}

type Few = Int where 1 <= it <= 12
type Small = Int where 0 <= it <= 40

test "with one pack size, a shift is flagged exactly when the shopper loses half of their cut" (
  pack_size: Count,
  quantity: Few,
  prices: (Small, Small),
  fees: (Small, Small),
) {
  size = each(pack_size, 1 + pack_size % 12)
  before = offer(1 + prices.0, fees.0, size)
  after = offer(1 + prices.1, fees.1, size)
  cut = quantity.ceil_div(size) * (before.price - after.price)
  saved = cut + fees.0 - fees.1
  expect (shift([(0, before), (100, after)], quantity) is not none)
    == (cut > 0 and 2 * saved <= cut)
}
