const noon = Moment.from_seconds(43_200)
const basket = Basket { packs: 2, goods: 19_990, shipping: 3_000, perks: [], at: noon }

fn stacking(code: Label, kind: Kind, off: Off) -> Coupon {
  Coupon { code, kind, off, stacks: true }
}

fn saved(coupons: [Coupon]) -> Int { best_savings(coupons, basket).total() }
fn chosen(coupons: [Coupon]) -> List<Text> { best_savings(coupons, basket).choice.codes(coupons) }

test "a percentage is rounded down and capped, and nothing goes below zero" {
  seven = stacking("A", :item, :percent(7))
  expect saved([seven]) == 1_399
  expect saved([Coupon { ..seven, max_won: 1_000 }]) == 1_000
  expect saved([stacking("A", :item, :won(50_000)), stacking("B", :cart, :won(9))]) == 19_990
  expect saved([stacking("A", :shipping, :won(5_000))]) == 3_000
}

test "one coupon of each kind stacks, and the cart's percentage is of what's left" {
  coupons = [
    stacking("CART", :cart, :percent(10)),
    stacking("SMALL", :item, :won(1_000)),
    stacking("BIG", :item, :won(2_000)),
    stacking("SHIP", :shipping, :percent(100)),
  ]

  expect saved(coupons) == 2_000 + 1_799 + 3_000
  expect chosen(coupons) == ["BIG", "CART", "SHIP"]
}

test "a coupon that doesn't stack is used alone, if it beats the stack" {
  (item, shipping) = (stacking("A", :item, :won(2_000)), stacking("B", :shipping, :won(2_000)))
  expect chosen([item, shipping, Coupon { code: "C", kind: :cart, off: :won(3_999) }]) == ["A", "B"]
  expect chosen([item, shipping, Coupon { code: "C", kind: :cart, off: :won(4_001) }]) == ["C"]
}

test "each condition holds up to its edge" {
  plain = stacking("A", :cart, :won(500))
  edge = Coupon { ..plain, min_spend: 19_990, min_packs: 2, starts_at: noon, ends_at: noon + 1ms }
  expect saved([edge]) == 500
  expect saved([Coupon { ..edge, min_spend: 19_991 }]) == 0
  expect saved([Coupon { ..edge, min_packs: 3 }]) == 0
  expect saved([Coupon { ..plain, starts_at: noon + 1ms }]) == 0
  expect saved([Coupon { ..plain, ends_at: noon }]) == 0

  card = [Coupon { ..plain, requires: "신한카드" }]
  perks: List<Label> = ["멤버십", "신한카드"]
  expect saved(card) == 0
  expect best_savings(card, Basket { ..basket, perks }).total() == 500
}
