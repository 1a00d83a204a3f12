// What a strike does to offers, histories and verdicts.
import server/scenarios { TestClient, anonymous, day, kill, move_clock, start, stored_rows }
import ../main { with_server }
import ./steps {
  Raise, Shift, add_product, amend, announce, bargain, flags_in, history, id_of, log_in, lowest,
  moment, new_seller, periods, post_offer, sale_path, says_struck, strike, strikes_on, verdict,
}

with scenarios

// Ann sells water at 5,000 and rice at 20,000, and Bo water at 10,000. A day then passes.
fn open_market() -> (Text, Text, TestClient) {
  (water, rice, ann) = (add_product(), add_product(), new_seller("ann"))
  post_offer(ann, water, 5_000)
  post_offer(ann, rice, 20_000)
  post_offer(new_seller("bo"), water, 10_000)
  move_clock(day)
  (water, rice, ann)
}

fn offer_count(product: Str) -> Int { anonymous().get("{product}/offers").int_at("count") }

// Ann charges 10,000 and Bo 10,500, but for a minute on day 20, Ann posts 100. It's then day 25.
// Returns the product, and the times of her three posts.
fn mistype() -> (Text, Moment, Moment, Moment) {
  (product, _, _) = (add_product(), new_seller("ann"), new_seller("bo"))
  first = post_offer(log_in("ann"), product, 10_000)
  post_offer(log_in("bo"), product, 10_500)
  move_clock(day * 20)
  typo = post_offer(log_in("ann"), product, 100)
  move_clock(1m)
  mended = post_offer(log_in("ann"), product, 10_000)
  move_clock(day * 5)
  (product, first, typo, mended)
}

fn low(product: Str, query: Str = "") -> (Int, Moment) {
  found = history(product, query)
  (found.int_at("low.bill.delivered"), moment(found, "low.at"))
}

test "a strike on a seller takes all of their offers off the market, but lets them post" {
  with_server(() => {
    (water, rice, ann) = open_market()
    expect not says_struck(ann.get("{water}/offer"))
    made = strike("ann")
    expect lowest(water) == ("bo", 10_000) and offer_count(water) == 1 and offer_count(rice) == 0
    expect says_struck(ann.get("{water}/offer"))
      and not says_struck(log_in("bo").get("{water}/offer"))

    expect says_struck(ann.patch("{water}/offer", `{"price":9000}`))
    tea = add_product()
    expect says_struck(ann.put("{tea}/offer", bargain)) and offer_count(tea) == 0
    refused = announce(ann, water, 10)
    expect refused.status() == 403 and refused.text_at("error") == "struck"
    expect stored_rows("sales").is_empty()

    move_clock(day)
    _ = amend(made, "end")
    expect periods(history(water)) == [("ann", 5_000), ("bo", 10_000), ("ann", 9_000)]
    expect lowest(water) == ("ann", 9_000) and not says_struck(ann.get("{water}/offer"))
    expect strikes_on(anonymous().get("/strikes?product={tea.trim_prefix("/products/")}")) == [made]
    expect strikes_on(anonymous().get("/strikes?seller={id_of("bo")}")) == []
  })
}

test "a strike on one offer leaves the others, and runs out by itself" {
  with_server(() => {
    (water, rice, ann) = open_market()
    to = Clock.now() + day * 7
    made = strike("ann", water, to: to)
    expect lowest(rice) == ("ann", 20_000) and announce(ann, rice, 10).status() == 201
    expect not says_struck(ann.patch("{rice}/offer", `{"stock":5}`))
    move_clock(day * 6)
    expect lowest(water) == ("bo", 10_000)
    move_clock(day * 2)
    expect lowest(water) == ("ann", 5_000)
    expect moment(amend(made, "end"), "to") == to
  })
}

test "an offer is struck until it's withdrawn, even if the clock was set back" {
  with_server(() => {
    (water, _, _) = open_market()
    made = strike("ann", water)
    _ = strike("bo", water, Clock.now() - 2m, Clock.now() - 1m)
    move_clock(each(0s, -5s, -1h))
    expect lowest(water) == ("bo", 10_000)
    _ = amend(made, "withdraw")
    expect lowest(water) == ("ann", 5_000)
  })
}

test "a struck seller's sale that's wrong in another way is refused for that" {
  with_server(() => {
    (water, rice, ann) = open_market()
    expect announce(ann, water, 10).status() == 201
    _ = strike("ann")
    expect announce(ann, add_product(), 10).status() == 404
    expect announce(ann, rice, 10, lasts: day * 300).status() == 400
    expect announce(ann, water, 10).status() == 409
  })
}

test "a mistyped price that's struck sets no low, except in the history as posted" {
  with_server(() => {
    (product, first, typo, mended) = mistype()
    expect low(product) == (100, typo)
    _ = strike("ann", product, typo, mended)
    expect periods(history(product)) == [("ann", 10_000), ("bo", 10_500), ("ann", 10_000)]
    found = history(product)
    expect (moment(found, "periods.1.from"), moment(found, "periods.1.to")) == (typo, mended)
    expect low(product) == (10_000, first) and low(product, "as_posted=false") == (10_000, first)
    expect periods(history(product, "seller={id_of("ann")}")) == [("ann", 10_000), ("ann", 10_000)]
    expect periods(history(product, "seller={id_of("bo")}")) == [("bo", 10_500)]

    expect low(product, "as_posted=true") == (100, typo)
    expect periods(history(product, "as_posted=true"))
      == [("ann", 10_000), ("ann", 100), ("ann", 10_000)]
  })
}

test "what a strike leaves of a price's time still counts" {
  with_server(() => {
    (product, _, typo, mended) = mistype()
    _ = strike("ann", product, typo, mended - 1ms)
    expect low(product) == (100, mended - 1ms)
  })
}

test "time is struck until every strike on it is withdrawn" {
  with_server(() => {
    (product, first, typo, mended) = mistype()
    (one, other) = (
      strike("ann", product, typo, mended),
      strike("ann", each(none, some(product[..])), typo, mended),
    )
    withdrawn = amend(one, "withdraw")
    expect low(product) == (10_000, first)
    also_withdrawn = amend(other, "withdraw")
    expect low(product) == (100, typo)

    kill()
    start([])
    expect low(product) == (100, typo)
    record = anonymous().get("/strikes")
    expect strikes_on(record) == [other, one]
    expect moment(record, "strikes.0.withdrawn_at") == moment(also_withdrawn, "withdrawn_at")
    expect moment(record, "strikes.1.withdrawn_at") == moment(withdrawn, "withdrawn_at")
  })
}

test "struck time doesn't count toward a history's usual price" {
  with_server(() => {
    (product, _) = (add_product(), new_seller("ann"))
    post_offer(log_in("ann"), product, 10_000)
    move_clock(day * 10)
    bait = post_offer(log_in("ann"), product, 100)
    move_clock(day * 15)
    _ = strike("ann", from: bait + day * 2, to: bait + day * 8)
    expect history(product).int_at("usual") == 10_000
    expect history(product, "as_posted=true").int_at("usual") == 100
  })
}

test "a finished sale is judged by its time that isn't struck" {
  with_server(() => {
    (product, _) = (add_product(), new_seller("ann"))
    post_offer(log_in("ann"), product, 10_000)
    move_clock(day * 40)
    post_offer(log_in("ann"), product, 5_000)
    announced = announce(log_in("ann"), product, 50)
    (sale, starts_at) = (sale_path(announced), moment(announced, "starts_at"))
    move_clock(day * 4)
    post_offer(log_in("ann"), product, 9_000)
    move_clock(day * 4)
    expect verdict(sale) == ("real", 5_000, 10_000, 50)

    two_days = strike("ann", product, starts_at, starts_at + day * 2)
    expect verdict(sale) == ("overstated", 9_000, 10_000, 10)
    all_week = strike("ann", product, starts_at, starts_at + day * 7)
    expect verdict(sale) == ("unavailable", none, none, none)
    expect anonymous().get("{product}/sales").json_at("sales.0") == anonymous().get(sale).body

    for made in [two_days, all_week] { _ = amend(made, "withdraw") }
    expect verdict(sale) == ("real", 5_000, 10_000, 50)
  })
}

test "struck time doesn't count toward a verdict's usual price, but a raise from it is flagged" {
  with_server(() => {
    (product, _) = (add_product(), new_seller("ann"))
    post_offer(log_in("ann"), product, 10_000)
    move_clock(day * 60)
    typo = post_offer(log_in("ann"), product, 1_000)
    move_clock(day * 16)
    mended = post_offer(log_in("ann"), product, 8_000)
    sale = sale_path(announce(log_in("ann"), product, 20))
    flags = log_in("mod").get("/flags")
    expect verdict(sale) == ("fake", 8_000, 1_000, 0)
    expect flags_in(flags, "flags.0.").raise
      == Raise { at: mended, usual_price: 1_000, raised_price: 8_000, with_shipping: false }

    _ = strike("ann", product, typo, mended)
    expect verdict(sale) == ("real", 8_000, 10_000, 20)
    expect log_in("mod").get("/flags").body == flags.body
    _ = strike("ann", product, typo - day * 8, typo)
    expect verdict(sale) == ("unproven", 8_000, none, none)
    expect log_in("mod").get("/flags").body == flags.body
  })
}

test "a running sale that's struck is unavailable, and keeps its flag" {
  with_server(() => {
    (product, _) = (add_product(), new_seller("ann"))
    first = post_offer(log_in("ann"), product, 10_000)
    move_clock(day * 40)
    post_offer(log_in("ann"), product, 7_000, fee: 3_000)
    sale = sale_path(announce(log_in("ann"), product, 30))
    expect verdict(sale) == ("fake", 10_000, 10_000, 0)
    flags = log_in("mod").get("/flags")
    expect flags_in(flags, "flags.0.").shift
      is some(Shift { usual_goods: 10_000, goods: 7_000, usual_shipping: 0, shipping: 3_000, .. })

    _ = strike("ann", from: first - 1h)
    expect verdict(sale) == ("unavailable", none, none, none)
    expect anonymous().get(sale).json_at("is_running") == "true"
    expect history(product).json_at("low") == "null"
    expect log_in("mod").get("/flags").body == flags.body
  })
}

test "a strike changes the pack that a finished sale is judged for, but not the one that's flagged" {
  with_server(() => {
    (product, _) = (add_product(), new_seller("ann"))
    post_offer(log_in("ann"), product, 10_000)
    move_clock(day * 40)
    post_offer(log_in("ann"), product, 900_000, pack_size: 100)
    sale = sale_path(announce(log_in("ann"), product, 10))
    move_clock(day * 2)
    swapped = post_offer(log_in("ann"), product, 7_000, fee: 3_000)
    move_clock(day * 6)
    flags = log_in("mod").get("/flags")
    expect flags.int_at("flags.0.shipping_shift.shipping") == 3_000
    expect anonymous().get(sale).int_at("quantity") == 1

    _ = strike("ann", from: swapped)
    expect anonymous().get(sale).int_at("quantity") == 100
    expect verdict(sale) == ("real", 900_000, 1_000_000, 10)
    expect log_in("mod").get("/flags").body == flags.body
  })
}
