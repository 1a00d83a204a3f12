import ./coupons { Coupon }
import ./pricing { Price, Terms }
import ./stories { day, offer, sold_out, with_coupon }

fn raise(posts: [(Int, Terms)], with_shipping: Bool = false) -> Raise? {
  find_raise(stories.revisions(posts), stories.banner(50), with_shipping)
}

fn shift(posts: [(Int, Terms)], quantity: Count = 1) -> Shift? {
  find_shift(
    stories.revisions(posts),
    Order { quantity },
    stories.banner(50),
    stories.day(200) + 1ms,
  )
}

test "an honest sale isn't flagged, nor is going back to the usual price" {
  posts = [
    (0, offer(10_000)),
    (90, offer(9_000)),
    (92, offer(10_000)),
    (100, offer(5_000)),
    (109, offer(10_000)),
  ]
  expect raise(posts) is none and shift(posts) is none
  expect raise([]) is none and shift([]) is none
}

test "a raise of 5% or more is flagged, from 14 days before a sale until it ends" {
  expect raise([(0, offer(10_000)), (86, offer(10_500)), (100, offer(9_000))])
    == Raise { at: day(86), usual_price: 10_000, raised_price: 10_500, with_shipping: false }
  expect raise([(0, offer(10_000)), (86, offer(10_499))]) is none
  expect raise([(0, offer(10_000)), (85, offer(20_000))]) is none
  expect raise([(0, offer(10_000)), (109, offer(20_000))]) is not none
  expect raise([(0, offer(10_000)), (110, offer(20_000))]) is none
}

test "a raise can't hide behind a coupon, an empty shelf or a smaller pack" {
  hidden = each(with_coupon(offer(20_000), 50), sold_out(20_000))
  expect raise([(0, offer(10_000)), (100, hidden)])?.raised_price == 20_000
  expect raise([(0, offer(10_000, pack_size: 2)), (99, offer(10_000))])?.usual_price == 5_000
}

test "a raise can't hide in small steps, or in a short history" {
  steps = [(0, offer(10_000)), (90, offer(10_300)), (95, offer(10_600))]
  expect raise(steps)?.at == day(95)
  expect raise([(88, offer(10_000)), (90, offer(20_000))])?.usual_price == 10_000

  decoy = [(86, offer(20_000)), (87, offer(20_001)), (88, offer(10_000)), (99, offer(20_000))]
  expect raise(decoy)?.usual_price == 10_000
}

test "a raise with shipping is watched for as long, and a withdrawn coupon isn't one" {
  (free, dear) = (offer(10_000), offer(10_000, fee: 500))
  expect raise([(0, free), (86, dear)], with_shipping: true)
    == Raise { at: day(86), usual_price: 10_000, raised_price: 10_500, with_shipping: true }
  expect raise([(0, free), (86, dear)]) is none
  expect raise([(0, free), (109, dear)], with_shipping: true) is not none
  expect raise([(0, free), (each(85, 110), dear)], with_shipping: true) is none

  waived = Terms { ..dear, coupons: [Coupon { code: "FREE", kind: :shipping, off: :percent(100) }] }
  expect raise([(0, waived), (95, dear)], with_shipping: true) is none
}

test "a larger pack that's cheaper a unit doesn't hide a raise with shipping, before it or after" {
  (larger, dearer) = (offer(30_000, fee: 9_000, pack_size: 4), offer(10_000, fee: 1_000))
  (first, second, raised_on) = each((larger, dearer, 96), (dearer, larger, 95))
  expect raise([(0, offer(10_000)), (95, first), (96, second)], with_shipping: true)
    == Raise { at: day(raised_on), usual_price: 10_000, raised_price: 11_000, with_shipping: true }
}

test "the largest amounts are flagged exactly" {
  most = 1_000_000_000
  shipping = pricing.Shipping { fee: most, packs_per_parcel: 1 }
  dearest = Terms { price: most, pack_size: 1, stock: most, shipping }
  before = offer(most, pack_size: 9_999)
  revisions = stories.revisions([(0, before), (99, dearest)])
  expect find_raise(revisions, stories.banner(50, 10_000), with_shipping: true) == Raise {
    at: day(99),
    usual_price: 1_000_100_010,
    raised_price: 20_000 * most,
    with_shipping: true,
  }

  cut = Terms { ..dearest, price: 1 }
  expect shift([(0, Terms { ..offer(most), stock: most }), (99, cut)], 10_000)?.shipping
    == 10_000 * most
}

type Modest = Int where 1 <= it <= 90_000

test "between any two packs, a raise begins at the first price that's 5% more a unit" (
  sizes: [Count; 3],
  price: Modest,
  fee: Modest,
) {
  with_shipping = each(false, true)
  (before, after) = (sizes[0], sizes[1])
  (announced, shipping) = if with_shipping { (after, Int(fee)) } else { (sizes[2], 0) }
  least = (105 * (price * after + shipping * before)).ceil_div(100 * before)
  asked = Price.of(least - each(0, 1)) else return
  posts = [(0, offer(price, fee, before)), (99, offer(asked, 0, after))]
  found = find_raise(stories.revisions(posts), stories.banner(50, announced), with_shipping)
  expect (found is not none) == (asked == least)
  if found is some(raise) {
    expect raise.usual_price == price * announced / before + shipping
    expect raise.raised_price == asked * announced / after
  }
}

test "shipping that takes back half of the cut is flagged" {
  expect shift([(0, offer(10_000, fee: 500)), (100, offer(6_000, fee: 2_500))]) == Shift {
    at: day(100),
    usual_goods: 10_000,
    goods: 6_000,
    usual_shipping: 500,
    shipping: 2_500,
  }

  expect shift([(0, offer(10_000, fee: 500)), (100, offer(6_000, fee: 2_499))]) is none
  expect shift([(0, offer(10_000)), (100, offer(10_000, fee: 3_000))]) is none
  expect shift([(0, offer(10_000)), (100, offer(7_000, fee: 3_000))], quantity: 3) is none
}

test "it's flagged whether shipping rose before the sale, during it or by losing a coupon" {
  expect shift([(0, offer(10_000)), (95, offer(7_000, fee: 3_000))])?.at == day(100)
  expect shift([(0, offer(10_000)), (100, offer(7_000)), (105, offer(7_000, fee: 3_000))])?.at
    == day(105)

  free = Coupon { code: "FREE", kind: :shipping, off: :percent(100) }
  before = Terms { ..offer(10_000, fee: 3_000), coupons: [free] }
  expect shift([(0, before), (100, offer(7_000, fee: 3_000))])?.usual_shipping == 0
}

test "a whole pack's shipping is held against the whole pack's cut" {
  (before, honest) = (offer(12_000, pack_size: 6), offer(9_000, fee: 300, pack_size: 6))
  expect shift([(0, before), (100, honest)], quantity: each(1, 6, 7)) is none
  expect shift([(0, offer(2_000)), (100, offer(1_500)), (101, honest)]) is none

  // Each of these sheets costs under 1 won.
  sheets = [
    (0, offer(9_000, pack_size: 10_000)),
    (100, offer(6_000, fee: 3_000, pack_size: 10_000)),
  ]
  expect shift(sheets) is not none
}

test "of several shifts, the first with the dearest shipping is shown" {
  posts = [
    (0, offer(10_000)),
    (100, offer(7_000, fee: 2_000)),
    (102, offer(7_000, fee: 3_000)),
    (104, offer(6_000, fee: 3_000)),
    (106, offer(7_000, fee: 2_500)),
    (110, offer(7_000, fee: 9_000)),
  ]

  expect shift(posts)?.at == day(102)
}

type Few = Int where 1 <= it <= 12
type Small = Int where 0 <= it <= 40

test "with one pack size, a shift is flagged exactly when the shopper loses half of their cut" (
  pack_size: Count,
  quantity: Few,
  prices: (Small, Small),
  fees: (Small, Small),
) {
  size = each(pack_size, 1 + pack_size % 12)
  before = offer(1 + prices.0, fees.0, size)
  after = offer(1 + prices.1, fees.1, size)
  cut = quantity.ceil_div(size) * (before.price - after.price)
  saved = cut + fees.0 - fees.1
  expect (shift([(0, before), (100, after)], quantity) is not none)
    == (cut > 0 and 2 * saved <= cut)
}
