// What a shopper is told of a sale.
import server/scenarios { anonymous, day, kill, move_clock, start }
import ../main { with_server }
import ./steps {
  add_product, announce, card_coupon, change, history, log_in, new_seller, periods, post_offer,
  sale_path, verdict,
}

with scenarios

test "shoppers get a verdict on each sale, for their own order, even once it's over" {
  with_server(() => {
    (product, ann, bo) = (add_product(), new_seller("ann"), new_seller("bo"))
    post_offer(ann, product, 10_000, pack_size: 6)
    post_offer(bo, product, 10_000, pack_size: 6)
    move_clock(day * 20)
    change(ann, product, `{"price":8000}`)
    change(bo, product, `{"price":7000,"shipping":{"fee":3000}}`)
    anns = sale_path(announce(ann, product, 20))
    bos = sale_path(announce(bo, product, 30))

    real = anonymous().get(anns)
    expect real.text_at("verdict") == "real" and real.int_at("quantity") == 6
    expect real.int_at("usual") == 10_000 and real.int_at("bill.delivered") == 8_000
    expect anonymous().get(bos).text_at("verdict") == "fake"
    expect anonymous().get("{bos}?quantity=601").text_at("verdict") == "unavailable"

    first = anonymous().get("{product}/sales?quantity=12&limit=1")
    expect first.text_at("sales.0.verdict") == "overstated"
    expect first.int_at("sales.0.percent_saved") == 15
    second = anonymous().get("{product}/sales?cursor={first.text_at("next")}")
    expect second.int_at("sales.size") == 1 and second.text_at("sales.0.sale.seller.name") == "ann"

    move_clock(day)
    change(bo, product, `{"shipping":{"fee":0}}`)
    expect ann.post("{bos}/end", "").status() == 403
    expect bo.post("{bos}/end", "").status() == 200
    kill()
    start([])
    over = anonymous().get(bos)
    expect over.text_at("verdict") == "fake" and over.json_at("is_running") == "false"
    expect bo.post("{bos}/end", "").text_at("ends_at") == over.text_at("sale.ends_at")
  })
}

test "a verdict's week in stock is counted over all of the 30 days before the sale, and no more" {
  with_server(() => {
    (product, ann, bo) = (add_product(), new_seller("ann"), new_seller("bo"))
    for seller in [ann, bo] { post_offer(seller, product, 30_000) }
    move_clock(day * 10)  // The 30 days start here, and only Ann has stock for their first 2 hours.
    change(bo, product, `{"stock":0}`)
    move_clock(2h)
    change(ann, product, `{"stock":0}`)
    move_clock(day * 23 - 1h)                // Both then have stock for an hour short of a week.
    sellers = [log_in("bo"), log_in("ann")]  // Their sessions have expired.
    for seller in sellers { post_offer(seller, product, 20_000) }
    move_clock(day * 7 - 1h)
    for seller in sellers {
      change(seller, product, `{"price":10000}`)
      expect announce(seller, product, 50).status() == 201
    }

    move_clock(each(0s, day * 365))
    found = anonymous().get("{product}/sales")
    expect found.text_at("sales.0.verdict") == "real" and found.int_at("sales.0.usual") == 20_000
    expect found.text_at("sales.1.verdict") == "unproven"
  })
}

test "a verdict goes by the lower of the usual prices of 30 and 60 days" {
  with_server(() => {
    // Ann charges the first price for 60 days, the second for `days`, and the third in the sale.
    (prices, days, expected) = each(
      ([10_000, 20_000, 10_000], 16, ("fake", 10_000, 0)),
      ([10_000, 20_000, 10_000], 31, ("real", 20_000, 50)),
      ([20_000, 10_000, 9_000], 16, ("overstated", 10_000, 10)),
    )

    product = add_product()
    post_offer(new_seller("ann"), product, prices[0])
    move_clock(day * 60)
    post_offer(log_in("ann"), product, prices[1])
    move_clock(day * days)
    ann = log_in("ann")
    post_offer(ann, product, prices[2])
    sale = sale_path(announce(ann, product, 50))

    move_clock(each(0s, day * 365))
    found = anonymous().get(sale)
    expect (found.text_at("verdict"), found.int_at("usual"), found.int_at("percent_saved"))
      == expected
    expect log_in("mod").get("/flags").int_at("flags.size") == 0
  })
}

test "a shopper's perks count in a history, and on both sides of a verdict" {
  with_server(() => {
    (product, ann) = (add_product(), new_seller("ann"))
    post_offer(ann, product, 10_000)
    change(ann, product, card_coupon)
    move_clock(day * 20)
    change(ann, product, `{"price":8000}`)
    sale = sale_path(announce(ann, product, 20))
    move_clock(1h)

    (perks, usual, now) = each(("perk=club", 10_000, 8_000), ("perk=club&perk=card", 9_000, 7_200))
    found = history(product, "{perks}")
    expect periods(found).last_items(2) == [("ann", usual), ("ann", now)]
    expect found.int_at("usual") == usual and found.int_at("low.bill.delivered") == now

    verdict = anonymous().get("{sale}?{perks}")
    expect verdict.int_at("usual") == usual and verdict.int_at("bill.delivered") == now
    expect anonymous().get("{product}/sales?{perks}").json_at("sales.0") == verdict.body
  })
}

test "a running sale is judged by the latest terms, even if the clock was set back" {
  with_server(() => {
    (product, ann) = (add_product(), new_seller("ann"))
    post_offer(ann, product, 10_000)
    move_clock(day * 20)
    change(ann, product, `{"price":8000}`)
    sale = sale_path(announce(ann, product, 20))
    move_clock(each(2s, 1h))
    change(ann, product, `{"stock":1}`)

    move_clock(each(-5s, -30m, day * -40))
    expect anonymous().get(sale).text_at("verdict") == "real"

    // A session that begins in the future is refused.
    change(log_in("ann"), product, `{"stock":0}`)
    expect anonymous().get(sale).text_at("verdict") == "unavailable"
  })
}

// README.md gives this as a limit of verdicts.
test "a finished sale that had several pack sizes can be real though it was mostly fake" {
  with_server(() => {
    product = add_product()
    post_offer(new_seller("ann"), product, 10_000)
    move_clock(day * 70)
    post_offer(log_in("ann"), product, 30_000, pack_size: 6)
    move_clock(day * 25)
    ann = log_in("ann")
    post_offer(ann, product, 12_000, pack_size: 6)
    sale = sale_path(announce(ann, product, 30, lasts: day * 9)) + "?quantity=1"

    move_clock(day * 2)
    expect verdict(sale).0 == "fake"
    move_clock(day * 2)
    post_offer(ann, product, 3_500)
    move_clock(12h)
    expect verdict(sale).0 == "real"
    move_clock(12h)
    post_offer(ann, product, 5_000)
    move_clock(day * 2)
    expect verdict(sale).0 == "fake"
    move_clock(day * 2)
    expect verdict(sale) == ("real", 3_500, 5_000, 30)
  })
}
