import ./coupons { Coupon }
import ./pricing { Shipping }

const tea = Terms { price: 1_000, pack_size: 1, stock: 5, shipping: Shipping { fee: 0 } }

fn second(n: Int) -> Moment { Moment.from_seconds(n) }

// Each period of an order for two, from second 10 to second 100, as its start, end and price.
fn prices(posts: [(Int, Terms)]) -> List<(Int, Int, Int)> {
  revisions = posts.map(((at, terms)) => Revision { at: second(at), terms: Frozen.of(terms) })
  periods(revisions, Order { quantity: 2 }, Span { from: second(10), to: second(100) })
    .map(period => (period.span.from.seconds(), period.span.to.seconds(), period.bill.total()))
}

test "terms last until the next post, within the span that's asked for" {
  dear = Terms { ..tea, price: 1_500 }
  expect prices([]) == []
  expect prices([(0, dear), (5, tea), (40, dear), (100, tea)])
    == [(10, 40, 2_000), (40, 100, 3_000)]
}

test "too little stock is a gap, and another change of stock isn't a new period" {
  posts = [(20, tea), (30, Terms { ..tea, stock: 2 }), (40, Terms { ..tea, stock: 1 }), (50, tea)]
  expect prices(posts) == [(20, 40, 2_000), (50, 100, 2_000)]
}

test "a coupon starts and ends without a post, and never applies before it was posted" {
  coupon = Coupon {
    code: "A",
    kind: :cart,
    off: :won(300),
    starts_at: second(30),
    ends_at: second(60),
  }

  with_coupon = Terms { ..tea, coupons: [coupon] }
  expect prices([(0, with_coupon)]) == [(10, 30, 2_000), (30, 60, 1_700), (60, 100, 2_000)]
  expect prices([(0, tea), (50, with_coupon)])
    == [(10, 50, 2_000), (50, 60, 1_700), (60, 100, 2_000)]
}
