// The search for coupons looks at the time only to see whose conditions are met.
part of coupons

// The baskets cost the same, and meet the conditions of the same coupons.
spec fn are_alike(coupons: [Coupon], a: Basket, b: Basket) -> Bool {
  a.goods == b.goods
    and a.shipping == b.shipping
    and every coupon in coupons { conditions_met(coupon, a) == conditions_met(coupon, b) }
}

proof fn same_pick(coupons: [Coupon], kind: Kind, a: Basket, b: Basket, due: Subtotal) {
  require are_alike(coupons, a, b)
  claim best_of_kind(coupons, kind, a, due) == best_of_kind(coupons, kind, b, due)

  prove every n in 0..coupons.size + 1 {
    best_of_kind.given(coupons, kind, a, due).after(n).best
      == best_of_kind.given(coupons, kind, b, due).after(n).best
  }
}

proof fn same_stack(coupons: [Coupon], a: Basket, b: Basket) {
  require are_alike(coupons, a, b)
  claim best_stack(coupons, a) == best_stack(coupons, b)

  // Each of the stack's three picks is the same.
  same_pick(coupons, :item, a, b, a.goods)
  same_pick(coupons, :cart, a, b, a.goods - best_of_kind(coupons, :item, a, a.goods).won)
  same_pick(coupons, :shipping, a, b, a.shipping)  // This one doesn't depend on the others.
}

proof fn same_savings(coupons: [Coupon], a: Basket, b: Basket) {
  require are_alike(coupons, a, b)
  claim best_savings(coupons, a) == best_savings(coupons, b)

  same_stack(coupons, a, b)
  prove every n in 0..coupons.size + 1 {
    best_savings.given(coupons, a).after(n).best == best_savings.given(coupons, b).after(n).best
  }
}
