// Which coupons a shopper may use together, and the choice of them that saves the most.
part proofs/coupons

import json { Json }
import ./amounts { Count, Percent, Subtotal, Won }

pub type Label = Text where not it.is_blank() and it.size <= 64

// An order takes at most one coupon of each kind. An item coupon comes off the goods, a cart coupon
// off what that leaves, and a shipping coupon off the shipping.
pub type Kind = item | cart | shipping

pub type Off = won(Won) | percent(Percent)

pub data Coupon is Json {
  code: Label,
  kind: Kind,
  off: Off,
  max_won: Won? = none,
  stacks: Bool = false,  // If it doesn't, it can only be used alone.
  min_spend: Won = 0,    // On goods, before any coupon.
  min_packs: Count = 1,
  requires: Label? = none,  // A perk that the shopper needs, such as a card or a membership.
  starts_at: Moment? = none,
  ends_at: Moment? = none,  // It's no longer valid at this moment.
}

// An order before coupons, with all that their conditions can ask about.
pub data Basket { packs: Count, goods: Subtotal, shipping: Subtotal, perks: [Label], at: Moment }

// Positions in the offer's list of coupons.
pub data Choice { item: Size? = none, cart: Size? = none, shipping: Size? = none }

pub data Savings { choice: Choice, on_goods: Subtotal, on_shipping: Subtotal }

pub fn Savings.total(self) -> Int { @on_goods + @on_shipping }

// The terms, as the claims know them.

spec fn conditions_met(coupon: Coupon, basket: Basket) -> Bool {
  basket.goods >= coupon.min_spend
    and basket.packs >= coupon.min_packs
    and (if coupon.requires is some(perk) { basket.perks.has(perk) } else { true })
    and (if coupon.starts_at is some(start) { start <= basket.at } else { true })
    and (if coupon.ends_at is some(end) { basket.at < end } else { true })
}

spec fn fits(coupons: [Coupon], slot: Size?, kind: Kind, basket: Basket, alone: Bool) -> Bool {
  at = slot else return true
  at < coupons.size
    and coupons[at].kind == kind
    and conditions_met(coupons[at], basket)
    and (alone or coupons[at].stacks)
}

spec fn used(slot: Size?) -> Int {
  if slot is none { 0 } else { 1 }
}

pub spec fn is_allowed(coupons: [Coupon], choice: Choice, basket: Basket) -> Bool {
  alone = used(choice.item) + used(choice.cart) + used(choice.shipping) == 1
  fits(coupons, choice.item, :item, basket, alone)
    and fits(coupons, choice.cart, :cart, basket, alone)
    and fits(coupons, choice.shipping, :shipping, basket, alone)
}

spec fn worth(coupon: Coupon, due: Int) -> Int {
  face = match coupon.off {
    :won(won) => won
    :percent(percent) => due * percent / 100
  }

  min(if coupon.max_won is some(cap) { min(face, cap) } else { face }, due)
}

spec fn left_after(coupons: [Coupon], slot: Size?, due: Int) -> Int {
  if slot is some(at) and at < coupons.size { due - worth(coupons[at], due) } else { due }
}

pub spec fn goods_left(coupons: [Coupon], choice: Choice, basket: Basket) -> Int {
  left_after(coupons, choice.cart, left_after(coupons, choice.item, basket.goods))
}

pub spec fn shipping_left(coupons: [Coupon], choice: Choice, basket: Basket) -> Int {
  left_after(coupons, choice.shipping, basket.shipping)
}

pub spec fn cost(coupons: [Coupon], choice: Choice, basket: Basket) -> Int {
  goods_left(coupons, choice, basket) + shipping_left(coupons, choice, basket)
}

// The search.

fn Coupon.is_usable(self, basket: Basket) -> Bool {
  claim result == conditions_met(self, basket)

  if basket.goods < @min_spend or basket.packs < @min_packs { return false }
  if @starts_at is some(start) and basket.at < start { return false }
  if @ends_at is some(end) and basket.at >= end { return false }
  basket.perks.has(@requires else return true)
}

// A percentage is rounded down to the won, as a checkout does.
fn Coupon.discount(self, due: Subtotal) -> Subtotal {
  claim result == worth(self, due) and result <= due

  face = match @off {
    :won(won) => min(won, due)
    :percent(percent) => due * percent / 100
  }

  min(face, @max_won else face)
}

data Pick { slot: Size? = none, won: Subtotal = 0 }

// The stacking coupon of this kind that takes the most off `due`.
fn best_of_kind(coupons: [Coupon], kind: Kind, basket: Basket, due: Subtotal) -> Pick {
  claim fits(coupons, result.slot, kind, basket, false)
  claim result.won <= due and due - result.won == left_after(coupons, result.slot, due)
  claim every coupon in coupons {
    if coupon.kind == kind and coupon.stacks and conditions_met(coupon, basket) {
      worth(coupon, due) <= result.won
    }
  }

  var best = Pick {}
  for at, coupon in coupons {
    if coupon.kind != kind or not coupon.stacks or not coupon.is_usable(basket) { continue }
    won = coupon.discount(due)
    if won > best.won { best = Pick { slot: at, won } }
  }

  best
}

// Owing less before a cart coupon never leaves more to pay after it, so the best item coupon can be
// picked without looking at the cart coupons.
fn best_stack(coupons: [Coupon], basket: Basket) -> Savings {
  claim is_right(coupons, result, basket)
  claim every other: Choice {
    if fits(coupons, other.item, :item, basket, false)
        and fits(coupons, other.cart, :cart, basket, false)
        and fits(coupons, other.shipping, :shipping, basket, false) {
      cost(coupons, result.choice, basket) <= cost(coupons, other, basket)
    }
  }

  item = best_of_kind(coupons, :item, basket, basket.goods)
  cart = best_of_kind(coupons, :cart, basket, basket.goods - item.won)
  shipping = best_of_kind(coupons, :shipping, basket, basket.shipping)
  Savings {
    choice: Choice { item: item.slot, cart: cart.slot, shipping: shipping.slot },
    on_goods: item.won + cart.won,
    on_shipping: shipping.won,
  }
}

fn used_alone(coupon: Coupon, at: Size, basket: Basket) -> Savings {
  on_goods = coupon.discount(basket.goods)
  match coupon.kind {
    :item => Savings { choice: Choice { item: at }, on_goods, on_shipping: 0 }
    :cart => Savings { choice: Choice { cart: at }, on_goods, on_shipping: 0 }
    :shipping => Savings {
      choice: Choice { shipping: at },
      on_goods: 0,
      on_shipping: coupon.discount(basket.shipping),
    }
  }
}

// The coupons may be used together, and take off what their terms say.
pub spec fn is_right(coupons: [Coupon], savings: Savings, basket: Basket) -> Bool {
  is_allowed(coupons, savings.choice, basket)
    and savings.on_goods <= basket.goods
    and savings.on_shipping <= basket.shipping
    and basket.goods - savings.on_goods == goods_left(coupons, savings.choice, basket)
    and basket.shipping - savings.on_shipping == shipping_left(coupons, savings.choice, basket)
}

pub fn best_savings(coupons: [Coupon], basket: Basket) -> Savings {
  claim is_right(coupons, result, basket)
  claim every other: Choice {
    if is_allowed(coupons, other, basket) {
      cost(coupons, result.choice, basket) <= cost(coupons, other, basket)
    }
  }

  stack = best_stack(coupons, basket)
  var best = stack
  for at, coupon in coupons {
    invariant is_right(coupons, best, basket) and best.total() >= stack.total()
    invariant every seen in coupons[..at] {
      if not seen.stacks and conditions_met(seen, basket) {
        worth(seen, if seen.kind == :shipping { basket.shipping } else { basket.goods })
          <= best.total()
      }
    }

    if coupon.stacks or not coupon.is_usable(basket) { continue }
    alone = used_alone(coupon, at, basket)
    if alone.total() > best.total() { best = alone }
  }

  best
}

// The coupon neither starts nor ends between these moments.
pub spec fn is_steady(coupon: Coupon, from: Moment, to: Moment) -> Bool {
  not (coupon.starts_at is some(start) and from < start < to)
    and not (coupon.ends_at is some(end) and from < end < to)
}

// Until a coupon starts or ends, the very same ones are chosen.
pub proof fn savings_are_steady(coupons: [Coupon], basket: Basket, later: Moment, to: Moment) {
  require basket.at <= later < to
  require every coupon in coupons { is_steady(coupon, basket.at, to) }
  claim best_savings(coupons, Basket { ..basket, at: later }) == best_savings(coupons, basket)

  same_savings(coupons, Basket { ..basket, at: later }, basket)
}

pub fn Choice.codes(self, coupons: [Coupon]) -> List<Text> {
  [@item, @cart, @shipping].filter_map(slot => slot.map(at => copy coupons[at].code))
}
