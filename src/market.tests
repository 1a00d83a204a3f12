// Compares histories with a slow model, which prices every second separately by trying every set of
// coupons. The numbers are small so that prices tie and conditions are met at their edges.
import ./coupons { Coupon, Kind }
import ./pricing { Shipping }
import ./state { State }
import ./strikes { Strike }

const last_second = 40

type Second = Int where 0 <= it <= last_second
type Few = Int where 1 <= it <= 3
type Small = Int where 0 <= it <= 12

data DrawnCoupon {
  kind: Kind,
  is_percent: Bool,
  size: Small,
  cap: Small?,
  stacks: Bool,
  min_spend: Small,
  min_packs: Few,
  needs_card: Bool,
  starts: Second?,
  ends: Second?,
}

data Post {
  seller: Few,
  delay: Few,
  price: Small,
  pack_size: Few,
  stock: Small,
  fee: Small,
  per_parcel: Few?,
  free_from: Small?,
  coupons: [DrawnCoupon?; 4],
}

data DrawnStrike {
  seller: Few,
  is_for_water: Bool?,  // Or else it's for another product, or if this is none, for them all.
  from: Second,
  length: Small?,
  is_withdrawn: Bool,
}

fn DrawnStrike.covers(self, seller: Int, at: Int) -> Bool {
  not @is_withdrawn
    and @seller - 1 == seller
    and @is_for_water != false
    and @from <= at <= @from + (@length else last_second)
}

fn DrawnStrike.strike(self) -> Strike {
  Strike {
    seller: "{@seller - 1}",
    seller_name: "",
    product: @is_for_water.map(is_water => Text(if is_water { "water" } else { "tea" })),
    from: second(@from),
    to: @length.map(length => second(@from + length + 1)),
    reason: "Bait",
    made_at: second(last_second),
    withdrawn_at: if @is_withdrawn { second(last_second) } else { none },
  }
}

// What the model charges for one order, or none if it's out of stock.
fn model_price(post: Post, quantity: Int, has_card: Bool, at: Int) -> Int? {
  var packs = 0
  while packs * post.pack_size < quantity { packs += 1 }
  if packs > post.stock { return none }

  goods = packs * (post.price + 1)
  var fee = 0
  for _ in 0..packs by (post.per_parcel else packs) { fee += post.fee }
  if post.free_from is some(least) and goods >= least { fee = 0 }

  var best = goods + fee
  for mask in 1..16 {
    var used = List<DrawnCoupon>()
    for i in 0..4 {
      if ((mask >> i) & 1) == 1 and post.coupons[i] is some(coupon) { used.push(coupon) }
    }

    is_allowed = used.all(coupon => {
      (used.size == 1 or coupon.stacks)
        and used.count(other => other.kind == coupon.kind) == 1
        and goods >= coupon.min_spend
        and packs >= coupon.min_packs
        and (has_card or not coupon.needs_card)
        and (coupon.starts else 0) <= at < (coupon.ends else at + 1)
    })

    if is_allowed {
      left = model_take(used, :cart, model_take(used, :item, goods))
      best = min(best, left + model_take(used, :shipping, fee))
    }
  }

  best
}

fn model_take(used: [DrawnCoupon], kind: Kind, due: Int) -> Int {
  coupon = used.first_where(each => each.kind == kind) else return due
  off = if coupon.is_percent { due * (coupon.size * 8 + 4) / 100 } else { coupon.size }
  max(due - min(off, coupon.cap else off), 0)
}

fn second(n: Int) -> Moment { Moment.from_seconds(n) }

fn Post.terms(self) -> Terms {
  var list = List<Coupon>()
  for drawn in @coupons.filter_map(slot => slot) {
    list.push(Coupon {
      code: "C{list.size}",
      kind: drawn.kind,
      off: if drawn.is_percent { :percent(drawn.size * 8 + 4) } else { :won(drawn.size) },
      max_won: drawn.cap,
      stacks: drawn.stacks,
      min_spend: drawn.min_spend,
      min_packs: drawn.min_packs,
      requires: if drawn.needs_card { "card" } else { none },
      starts_at: drawn.starts.map(n => second(n)),
      ends_at: drawn.ends.map(n => second(n)),
    })
  }

  shipping = Shipping { fee: @fee, packs_per_parcel: @per_parcel, free_from: @free_from }
  Terms { price: @price + 1, pack_size: @pack_size, stock: @stock, shipping, coupons: list }
}

test "a history agrees with the model at every second" (
  posts: List<Post>,
  struck: List<DrawnStrike>,
  extra: Small,
  has_card: Bool,
  from: Second,
) {
  var state = State {}, posted = List.filled(3, List<(Int, Post)>())
  for post in posts {
    at = (posted[post.seller - 1].last()?.0 else 0) + post.delay * post.delay
    posted[post.seller - 1].push((at, post))
    state.revisions.insert(("water", "{post.seller - 1}", second(at)), Frozen.of(post.terms()))
  }

  for id, drawn in struck { state.strikes.insert("{id}", drawn.strike()) }

  order = Order { quantity: extra + 1, perks: if has_card { ["card"] } else { [] } }
  span = Span { from: second(from), to: second(last_second) }
  as_posted = each(true, false)
  sellers = List.filled_by(3, seller => state.counted_during("water", "{seller}", span, as_posted))
  found = history(sellers, order, span)

  var paid = List<(Int, Int)>()  // The lowest price at each second that had one, and that second.
  for at in from..last_second {
    var prices = List<(Int, Int)>()
    for seller, log in posted {
      (_, post) = log.last_where(((since, _)) => since <= at) else continue
      if not as_posted and struck.any(drawn => drawn.covers(seller, at)) { continue }
      if model_price(post, extra + 1, has_card, at) is some(price) { prices.push((price, seller)) }
    }

    shown = found.lowest.filter(each => each.period.span.from <= second(at) < each.period.span.to)
    expect shown.map(each => (Int(each.period.bill.total()), Int(each.seller)))
      == prices.sorted().first_items(1)
    if prices.min() is some((price, _)) { paid.push((price, at)) }
  }

  paid.sort()
  expect found.low.map(low => (Int(low.period.bill.total()), low.period.span.from.seconds()))
    == paid.first()

  expect found.usual == paid.get((paid.size - 1) / 2)?.0
}
