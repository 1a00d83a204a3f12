// Where flags are shown, and to whom.
import tasks
import server/scenarios { Reply, anonymous, day, move_clock }
import ../main { with_server }
import ./steps {
  Flags, Raise, Shift, add_product, announce, change, flags_in, join, log_in, moment, new_seller,
  post_offer, sale_path, strike, verdict,
}

with scenarios

// The paths of a product and of its three sales, and the flags that two of them should have.
data ThreeSales { product: Text, anns: Text, bos: Text, cys: Text, raise: Raise, shift: Shift }

// All three charge 10,000 for 40 days. Ann then charges 15,000 for 5. Cy moves 3,000 into shipping
// that's free from 20,000, Bo takes an honest 20% off, and Ann goes to 10,500. They put up their
// banners in that order, and a day passes.
fn three_sales(cys_coupons: Str = "[]") -> ThreeSales {
  product = add_product()
  for name in ["ann", "bo", "cy"] { post_offer(new_seller(name), product, 10_000) }
  move_clock(day * 40)
  raised_at = post_offer(log_in("ann"), product, 15_000)
  move_clock(day * 5)

  change(log_in("cy"), product, """
    \{"price": 7000, "shipping": \{"fee": 3000, "free_from": 20000}, "coupons": {cys_coupons}}
    """)
  announced = announce(log_in("cy"), product, 30)
  (cys, shifted_at) = (sale_path(announced), moment(announced, "starts_at"))
  post_offer(log_in("bo"), product, 8_000)
  bos = sale_path(announce(log_in("bo"), product, 20))
  post_offer(log_in("ann"), product, 10_500)
  anns = sale_path(announce(log_in("ann"), product, 30))
  move_clock(day)

  raise = Raise { at: raised_at, usual_price: 10_000, raised_price: 15_000, with_shipping: false }
  shift = Shift {
    at: shifted_at,
    usual_goods: 10_000,
    goods: 7_000,
    usual_shipping: 0,
    shipping: 3_000,
  }

  ThreeSales { product, anns, bos, cys, raise, shift }
}

// The paths of the sales on a page.
fn sales_on(page: Reply) -> List<Text> {
  List.filled_by(page.int_at("sales.size"), i => "/sales/{page.text_at("sales.{i}.sale.id")}")
}

// Follows `next` to the end, as a moderator. `path` has a query.
fn all_sales(path: Str) -> List<Text> {
  moderator = log_in("mod")
  var found = List<Text>(), cursor = ""
  loop {
    page = moderator.get("{path}&cursor={cursor}")
    found.append(sales_on(page))
    if page.json_at("next") == "null" { return found }
    cursor = page.text_at("next")
  }
}

test "moderators alone see who rigged a sale, even once it's over" {
  with_server(() => {
    (product, ann, bo, cy) = (add_product(), new_seller("ann"), new_seller("bo"), new_seller("cy"))
    for seller in [ann, bo, cy] { post_offer(seller, product, 10_000) }
    move_clock(day * 20)
    change(bo, product, `{"price":20000}`)
    move_clock(day * 3)
    change(ann, product, `{"price":7000}`)
    change(bo, product, `{"price":14000}`)
    change(cy, product, `{"price":7000,"shipping":{"fee":3000}}`)
    for seller in [ann, bo, cy] { expect announce(seller, product, 30).status() == 201 }
    expect anonymous().get("/flags").status() == 401
    expect bo.get("/flags").status() == 403

    move_clock(each(0s, day * 365))
    moderator = log_in("mod")
    found = moderator.get("/flags")
    expect found.int_at("flags.size") == 2 and found.json_at("next") == "null"
    expect found.text_at("flags.0.sale.seller.name") == "cy"
    expect found.int_at("flags.0.shipping_shift.shipping") == 3_000
    expect found.json_at("flags.0.raise") == "null"
    expect found.text_at("flags.1.sale.seller.name") == "bo"
    expect found.int_at("flags.1.raise.raised_price") == 20_000
    expect moderator.get("/flags?quantity=10").int_at("flags.size") == 1
  })
}

test "a moderator sees a sale's flags beside its verdict, for the quantity that's asked about" {
  with_server(() => {
    ThreeSales { product, anns, bos, cys, raise, shift } = three_sales()
    moderator = log_in("mod")
    for (sale, judged, expected) in [
      (anns, "fake", Flags { raise }),
      (bos, "real", Flags {}),
      (cys, "fake", Flags { shift }),
    ] {
      found = moderator.get(sale)
      expect found.text_at("verdict") == judged and flags_in(found) == expected
      expect found.int_at("usual") == 10_000
    }

    three = moderator.get("{cys}?quantity=3")
    expect three.text_at("verdict") == "real" and flags_in(three) == Flags {}
    expect three.int_at("bill.delivered") == 21_000 and three.int_at("usual") == 30_000

    flags = moderator.get("/flags")
    expect flags_in(flags, "flags.0.") == Flags { raise }
    expect flags_in(flags, "flags.1.") == Flags { shift }
    for query in ["", "quantity=3"] {
      page = moderator.get("{product}/sales?{query}")
      expect page.int_at("sales.size") == 3
      for i, sale in [anns, bos, cys] {
        expect page.json_at("sales.{i}") == moderator.get("{sale}?{query}").body
      }
    }
  })
}

test "a perk that makes a sale real doesn't hide its shift" {
  with_server(() => {
    ThreeSales { cys, shift, .. } =
      three_sales(`[{"code":"CARD","kind":"shipping","off":{"percent":100},"requires":"card"}]`)
    found = log_in("mod").get("{cys}?perk=card")
    expect found.text_at("verdict") == "real" and flags_in(found) == Flags { shift }
    expect found.int_at("bill.delivered") == 7_000
  })
}

test "without a quantity, a sale's flags aren't for the one that its verdict was judged for" {
  with_server(() => {
    ThreeSales { product, cys, shift, .. } = three_sales()
    change(log_in("cy"), product, `{"price":21000,"pack_size":3}`)
    move_clock(1h)
    (plain, three) = (log_in("mod").get(cys), log_in("mod").get("{cys}?quantity=3"))
    expect plain.text_at("verdict") == "real" and flags_in(plain) == Flags { shift }
    expect plain.int_at("quantity") == 3
    expect three.text_at("verdict") == "real" and flags_in(three) == Flags {}
    expect verdict("{cys}?quantity=3") == verdict(cys)
  })
}

test "a sale that's struck has its flag beside its verdict" {
  with_server(() => {
    ThreeSales { product, cys, shift, .. } = three_sales()
    _ = strike("cy", product, Moment.epoch())
    found = log_in("mod").get(cys)
    expect found.text_at("verdict") == "unavailable" and flags_in(found) == Flags { shift }
    expect all_sales("{product}/sales?flagged=true").has(cys)
  })
}

test "anyone else gets the same verdict with no word of flags, even the sale's seller" {
  with_server(() => {
    stale = log_in("mod")
    ThreeSales { product, anns, bos, cys, .. } = three_sales()
    (moderator, gone) = (log_in("mod"), log_in("mod"))
    expect gone.post("/logout", "").status() == 204
    made_up = ["Bearer nonsense", "Bearer", "Basic bW9kOm1vZCBwYXNzd29yZA==", "x y z"].map(
      credential => anonymous().with_header("authorization", credential)
    )

    for reader in [anonymous(), log_in("ann"), join("eve"), stale, gone] + made_up {
      page = reader.get("{product}/sales")
      for i, sale in [anns, bos, cys] {
        (public, _) = moderator.get(sale).body.cut_text(`,"raise":`)
        expect reader.get(sale).body == public + "}" and page.json_at("sales.{i}") == public + "}"
      }
    }

    // No cache may hand a moderator's reply to one of them.
    expect moderator.get(anns).header("cache-control") == "no-store"
  })
}

test "those who read a sale at once each get their own reply" {
  with_server(() => {
    (product, ann, moderator) = (add_product(), new_seller("ann"), log_in("mod"))
    post_offer(ann, product, 10_000)
    move_clock(1h)
    post_offer(ann, product, 15_000)
    anns = sale_path(announce(ann, product, 30))
    readers = [moderator, anonymous(), ann, moderator]
    shown =
      simulate(only: [], () => tasks.map_index(4, i => readers[i].get(anns).contains("raise")))
    expect shown == [true, false, false, true]
  })
}

test "a moderator lists a product's flagged sales, even once they're over" {
  with_server(() => {
    ThreeSales { product, anns, bos, cys, .. } = three_sales()
    other = add_product()
    post_offer(log_in("bo"), other, 10_000)
    move_clock(1h)
    post_offer(log_in("bo"), other, 20_000)
    elsewhere = sale_path(announce(log_in("bo"), other, 50))

    move_clock(each(0s, day * 7))
    moderator = log_in("mod")
    all = moderator.get("{product}/sales")
    expect sales_on(all) == [anns, bos, cys]
    expect moderator.get("{product}/sales?flagged=false").body == all.body

    flagged = moderator.get("{product}/sales?flagged=true")
    expect flagged.json_at("sales") == "[{all.json_at("sales.0")},{all.json_at("sales.2")}]"
    expect flagged.json_at("next") == "null"
    for limit in 1..=3 {
      expect all_sales("{product}/sales?flagged=true&limit={limit}") == [anns, cys]
    }

    expect sales_on(moderator.get("{product}/sales?flagged=true&limit=1")) == [anns]
    expect sales_on(moderator.get("{product}/sales?flagged=true&quantity=3")) == [anns]
    expect sales_on(moderator.get("{other}/sales?flagged=true")) == [elsewhere]
  })
}

test "a list of flagged sales needs a truth value and a product, and may be empty" {
  with_server(() => {
    (product, moderator) = (add_product(), log_in("mod"))
    for reader in [moderator, anonymous()] {
      expect reader.get("{product}/sales?flagged=maybe").status() == 400
      expect reader.get("/products/nothing/sales?flagged=true").status() == 404
    }

    expect moderator.get("{product}/sales?flagged=true").body == `{"sales":[],"next":null}`
  })
}

test "nobody else can list flagged sales, and their refusal doesn't say if there are any" {
  with_server(() => {
    (product, empty) = (three_sales().product, add_product())
    for (reader, status) in [(anonymous(), 401), (log_in("ann"), 403), (join("eve"), 403)] {
      refused = reader.get("{product}/sales?flagged=true")
      expect refused.status() == status
      expect reader.get("{empty}/sales?flagged=true").body == refused.body
      expect reader.get("{product}/sales?flagged=false").body == reader.get("{product}/sales").body
    }
  })
}
