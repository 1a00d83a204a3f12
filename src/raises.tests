import ./coupons { Coupon }
import ./pricing { Price, Terms }
import ./stories { day, offer, sold_out, with_coupon }

fn search_in(pack_size: Count, kind: Kind) -> Search {
  Search { sale: stories.banner(50).span(), pack_size, kind }
}

fn raise(posts: [(Int, Terms)], kind: Kind = :on_label) -> Raise? {
  find(stories.revisions(posts), search_in(1, kind))
}

test "an honest sale isn't flagged, nor is going back to the usual price" {
  posts = [
    (0, offer(10_000)),
    (90, offer(9_000)),
    (92, offer(10_000)),
    (100, offer(5_000)),
    (109, offer(10_000)),
  ]
  expect raise(posts) is none
  expect raise([]) is none
}

test "a raise of 5% or more is flagged, from 14 days before a sale until it ends" {
  expect raise([(0, offer(10_000)), (86, offer(10_500)), (100, offer(9_000))])
    == Raise { at: day(86), usual_price: 10_000, raised_price: 10_500, with_shipping: false }
  expect raise([(0, offer(10_000)), (86, offer(10_499))]) is none
  expect raise([(0, offer(10_000)), (85, offer(20_000))]) is none
  expect raise([(0, offer(10_000)), (109, offer(20_000))]) is not none
  expect raise([(0, offer(10_000)), (110, offer(20_000))]) is none
}

test "a raise can't hide behind a coupon, an empty shelf or a smaller pack" {
  hidden = each(with_coupon(offer(20_000), 50), sold_out(20_000))
  expect raise([(0, offer(10_000)), (100, hidden)])?.raised_price == 20_000
  expect raise([(0, offer(10_000, pack_size: 2)), (99, offer(10_000))])?.usual_price == 5_000
}

test "a raise can't hide in small steps, or in a short history" {
  steps = [(0, offer(10_000)), (90, offer(10_300)), (95, offer(10_600))]
  expect raise(steps)?.at == day(95)
  expect raise([(88, offer(10_000)), (90, offer(20_000))])?.usual_price == 10_000

  decoy = [(86, offer(20_000)), (87, offer(20_001)), (88, offer(10_000)), (99, offer(20_000))]
  expect raise(decoy)?.usual_price == 10_000
}

test "a raise with shipping is watched for as long, and a withdrawn coupon isn't one" {
  (free, dear) = (offer(10_000), offer(10_000, fee: 500))
  expect raise([(0, free), (86, dear)], :with_shipping)
    == Raise { at: day(86), usual_price: 10_000, raised_price: 10_500, with_shipping: true }
  expect raise([(0, free), (86, dear)]) is none
  expect raise([(0, free), (109, dear)], :with_shipping) is not none
  expect raise([(0, free), (each(85, 110), dear)], :with_shipping) is none

  waived = Terms { ..dear, coupons: [Coupon { code: "FREE", kind: :shipping, off: :percent(100) }] }
  expect raise([(0, waived), (95, dear)], :with_shipping) is none
}

test "a larger pack that's cheaper a unit doesn't hide a raise with shipping, before it or after" {
  (larger, dearer) = (offer(30_000, fee: 9_000, pack_size: 4), offer(10_000, fee: 1_000))
  (first, second, raised_on) = each((larger, dearer, 96), (dearer, larger, 95))
  expect raise([(0, offer(10_000)), (95, first), (96, second)], :with_shipping)
    == Raise { at: day(raised_on), usual_price: 10_000, raised_price: 11_000, with_shipping: true }
}

test "the largest amounts are flagged exactly" {
  most = 1_000_000_000
  shipping = pricing.Shipping { fee: most, packs_per_parcel: 1 }
  dearest = Terms { price: most, pack_size: 1, stock: most, shipping }
  before = offer(most, pack_size: 9_999)
  revisions = stories.revisions([(0, before), (99, dearest)])
  expect find(revisions, search_in(10_000, :with_shipping)) == Raise {
    at: day(99),
    usual_price: 1_000_100_010,
    raised_price: 20_000 * most,
    with_shipping: true,
  }
}

type Modest = Int where 1 <= it <= 90_000

test "between any two packs, a raise begins at the first price that's 5% more a unit" (
  sizes: [Count; 3],
  price: Modest,
  fee: Modest,
) {
  kind = each(Kind.all)
  (before, after) = (sizes[0], sizes[1])
  (announced, shipping) = if kind == :with_shipping { (after, Int(fee)) } else { (sizes[2], 0) }
  least = (105 * (price * after + shipping * before)).ceil_div(100 * before)
  asked = Price.of(least - each(0, 1)) else return
  posts = [(0, offer(price, fee, before)), (99, offer(asked, 0, after))]
  found = find(stories.revisions(posts), search_in(announced, kind))
  expect (found is not none) == (asked == least)
  if found is some(raise) {
    expect raise.usual_price == price * announced / before + shipping
    expect raise.raised_price == asked * announced / after
  }
}
