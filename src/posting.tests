import server/saved_state
import ./coupons { Coupon }
import ./pricing { Shipping }

const start = Moment.from_seconds(1_000_000)
const terms = Terms { price: 1_000_000, pack_size: 1, stock: 1, shipping: Shipping { fee: 0 } }

test "past an offer's quota, it can only sell out until a day has passed" {
  var state = State {}, tx = saved_state.fake_tx("ann", start)
  for price in 1..=600 {
    _ = revise(edit state, edit tx, "water", Terms { ..terms, price })
  }

  expect revise(edit state, edit tx, "water", terms) fails error.Error { status: 429, .. }
  expect revise(edit state, edit tx, "tea", terms).terms.value == terms
  expect revise(edit state, edit tx, "water", Terms { ..terms, stock: 0 }).terms.stock == 0
  expect revise(edit state, edit tx, "water", terms) fails error.Error { status: 429, .. }
  expect check_quota(
    state,
    "water",
    "ann",
    start + 24h - 1ms,
    for_other_changes,
  ) fails error.Error { status: 429, .. }
  tx = saved_state.fake_tx("ann", start + 25h)
  expect revise(edit state, edit tx, "water", terms).terms.value == terms
}

test "after 500 changes, only a move of the stock between two amounts above zero is refused" {
  var state = State {}, tx = saved_state.fake_tx("ann", start)
  for stock in 1..=500 {
    _ = revise(edit state, edit tx, "water", Terms { ..terms, stock })
  }

  expect revise(edit state, edit tx, "water", Terms {
    ..terms,
    stock: each(1, 499, 501),
  }) fails error.Error { status: 429, .. }

  coupon = Coupon { code: "A", kind: :cart, off: :won(1) }
  for allowed in [
    Terms { ..terms, stock: 500 },  // This changes nothing.
    Terms { ..terms, stock: 0 },
    terms,
    Terms { ..terms, stock: 2, price: 5 },
    terms,
    Terms { ..terms, pack_size: 2 },
    terms,
    Terms { ..terms, shipping: Shipping { fee: 0, free_from: 1 } },
    terms,
    Terms { ..terms, coupons: [coupon] },
  ] {
    expect revise(edit state, edit tx, "water", allowed).terms.value == allowed
  }
}

test "a seller's quota covers all of their offers, and nobody else's" {
  (changes, quota) = each((50_000, for_stock_moves), (60_000, for_other_changes))
  var state = State {}
  for product in 1..changes {
    state.revisions.insert(("{product}", "ann", start), Frozen.of(terms))
  }

  expect check_quota(state, "water", "ann", start, quota) succeeds
  state.revisions.insert(("tea", "ann", start), Frozen.of(terms))
  expect check_quota(state, "water", "ann", start, quota) fails error.Error { status: 429, .. }
  expect check_quota(state, "water", "bo", start, quota) succeeds
  expect check_quota(state, "water", "ann", start + 24h - 1ms, quota) fails error.Error {
    status: 429,
    ..,
  }

  expect check_quota(state, "water", "ann", start + 25h, quota) succeeds
}

test "after 50,000 changes of stock to 120 offers, a seller can still post 10,000 prices" {
  var state = State {}, tx = saved_state.fake_tx("cy", start)
  for n in 0..50_000 {
    _ = revise(edit state, edit tx, "{n % 120}", Terms { ..terms, stock: 1_000 - n / 120 })
  }

  expect revise(edit state, edit tx, "0", terms) fails error.Error { status: 429, .. }
  for n in 0..10_000 {
    _ = revise(edit state, edit tx, "{n % 120}", Terms { ..terms, price: 12_000 + n })
    expect state.on_offer("{n % 120}", "cy", start).price == 12_000 + n
  }

  expect revise(edit state, edit tx, "0", terms) fails error.Error { status: 429, .. }
  expect revise(edit state, edit tx, "0", Terms { ..terms, stock: 0 }).terms.stock == 0
}
