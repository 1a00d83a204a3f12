const water = Terms { price: 5_900, pack_size: 6, stock: 10, shipping: Shipping { fee: 3_000 } }

fn total(terms: Terms, quantity: Count) -> Int? {
  quote(terms, Order { quantity }, Moment.epoch())?.total()
}

test "a shopper buys whole packs, and pays one fee" {
  expect total(water, 1) == 8_900
  expect total(water, 6) == 8_900
  expect total(water, 7) == 14_800
  expect quote(water, Order { quantity: 7 }, Moment.epoch())?.units == 12
}

test "there's no price for more than is in stock" {
  expect total(water, 60) == 62_000
  expect total(water, 61) is none
  expect total(Terms { ..water, stock: 0 }, 1) is none
}

test "a fee can be for each parcel, and is waived from exactly the threshold" {
  terms = Terms {
    ..water,
    shipping: Shipping { fee: 3_000, packs_per_parcel: 2, free_from: 29_500 },
  }

  expect total(terms, 12) == 11_800 + 3_000
  expect total(terms, 13) == 17_700 + 6_000
  expect total(terms, 24) == 23_600 + 6_000
  expect total(terms, 25) == 29_500
}

test "the largest order is exact" {
  shipping = Shipping { fee: 1_000_000_000, packs_per_parcel: 1 }
  terms = Terms { price: 999_999_999, pack_size: 1, stock: 10_000, shipping }
  expect total(terms, 10_000) == 19_999_999_990_000
}

test "a coupon doesn't cost an order its free shipping" {
  coupon = Coupon { code: "A", kind: :cart, off: :won(1_000) }
  terms = Terms { ..water, shipping: Shipping { fee: 3_000, free_from: 11_800 }, coupons: [coupon] }
  expect total(terms, 6) == 7_900
  expect total(terms, 12) == 10_800
}
