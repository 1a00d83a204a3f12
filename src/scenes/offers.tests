// The offers that a shopper sees now, and their bills.
import server/scenarios { anonymous, move_clock, wait }
import ../main { with_server }
import ./steps {
  add_product, announce, card_coupon, change, history, lowest, new_seller, post_offer,
}

with scenarios

test "the lowest offer depends on shipping, the quantity and the stock" {
  with_server(() => {
    (product, ann, bo) = (add_product(), new_seller("ann"), new_seller("bo"))
    expect anonymous().get("{product}/offers").json_at("lowest") == "null"
    post_offer(ann, product, 1_000, fee: 3_000)
    post_offer(bo, product, 7_000, pack_size: 6)
    expect lowest(product) == ("ann", 4_000)
    expect lowest(product, "quantity=6") == ("bo", 7_000)
    expect lowest(product, "quantity=7") == ("ann", 10_000)
    expect lowest(product, "quantity=101") == ("bo", 119_000)

    second = anonymous().get("{product}/offers?offset=1&limit=1")
    expect second.int_at("count") == 2 and second.text_at("offers.0.seller.name") == "bo"
    expect anonymous().get("{product}/offers?limit=1").int_at("offers.size") == 1
    expect anonymous().get("{product}/offers?quantity=7").int_at("quantity") == 7
    expect anonymous().get("{product}/offers?offset=3").int_at("offers.size") == 0

    change(ann, product, `{"stock":0}`)
    expect lowest(product) == ("bo", 7_000)
    expect anonymous().get("{product}/offers?quantity=0").status() == 400
    expect anonymous().get("/products/nothing/offers").status() == 404
  })
}

test "among equal offers, the seller who joined first leads" {
  with_server(() => {
    names = ["di", "ann", "cy", "bo"]
    (product, sellers) = (add_product(), List.filled_by(names.size, i => new_seller(names[i])))
    for seller in reverse sellers { post_offer(seller, product, 10_000) }
    offers = anonymous().get("{product}/offers")
    for i, name in names { expect offers.text_at("offers.{i}.seller.name") == name }

    wait(1s)
    found = history(product)
    expect found.text_at("periods.{found.int_at("periods.size") - 1}.seller.name") == "di"
    expect found.text_at("low.seller.name") == "bo"  // Among equal lows, the earliest is shown.
  })
}

test "a coupon counts for those who can use it, until it ends" {
  with_server(() => {
    (product, ann, bo) = (add_product(), new_seller("ann"), new_seller("bo"))
    post_offer(ann, product, 10_000)
    post_offer(bo, product, 9_500)
    change(ann, product, """
      \{"coupons": [\{"code": "CARD", "kind": "cart", "off": \{"percent": 10},
        "requires": "card", "ends_at": "2027-03-02T00:00:00+09:00"}]}
      """)

    expect lowest(product) == ("bo", 9_500)
    expect lowest(product, "perk=club&perk=card") == ("ann", 9_000)
    expect anonymous().get("{product}/offers?perk=card").json_at("lowest.coupons") == `["CARD"]`
    wait(6h)  // It's now just past midnight in Korea.
    expect lowest(product, "perk=card") == ("bo", 9_500)
  })
}

test "every reply shows the same lines of a bill" {
  with_server(() => {
    (product, ann) = (add_product(), new_seller("ann"))
    post_offer(ann, product, 5_900, fee: 3_000, pack_size: 6)
    change(ann, product, card_coupon)
    expect announce(ann, product, 10).status() == 201
    move_clock(1h)

    bill =
      `{"delivered":13620,"packs":2,"units":12,"goods":11800,"shipping":3000,"coupon_savings":1180}`
    for (route, at) in [
      ("offers", "lowest.bill"),
      ("offers", "offers.0.bill"),
      ("history", "low.bill"),
      ("history", "periods.1.bill"),
      ("sales", "sales.0.bill"),
    ] {
      expect anonymous().get("{product}/{route}?quantity=7&perk=card").json_at(at) == bill
    }
  })
}

test "a shopper buys no more packs than they need, even if more would cost less" {
  with_server(() => {
    (product, ann) = (add_product(), new_seller("ann"))
    post_offer(ann, product, 2_900, fee: 3_000)
    change(ann, product, `{"shipping":{"free_from":5000}}`)
    expect lowest(product, "quantity=1") == ("ann", 5_900)
    expect lowest(product, "quantity=2") == ("ann", 5_800)
  })
}

test "a shopper may name 20 perks, which have to be spelled exactly" {
  with_server(() => {
    (product, ann) = (add_product(), new_seller("ann"))
    post_offer(ann, product, 10_000)
    change(
      ann,
      product,
      `{"coupons":[{"code":"A","kind":"cart","off":{"won":100},"requires":"card"}]}`,
    )
    expect lowest(product, "perk=card") == ("ann", 9_900)
    expect lowest(product, "perk=Card") == ("ann", 10_000)

    for (count, status) in [(20, 200), (21, 400)] {
      perks = List.filled_by(count, i => "perk=club{i}").join("&")
      expect anonymous().get("{product}/offers?{perks}").status() == status
    }
  })
}
