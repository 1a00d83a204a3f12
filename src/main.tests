// These tests run the real server on a simulated network, disk and clock.
import json
import tasks
import time
import server/access_test { Customer }
import server/request_search
import server/scenarios {
  TestClient, anonymous, as_user, checkpoint, day, fill_in_path, kill, move_clock, served_routes,
  start, stored_rows,
}
import ./scenes/steps {
  add_product, amend, announce, approve, bargain, change, first_raise, id_of, join, listed, log_in,
  lowest, moment, periods, post_offer, post_price, says_struck, sign_up, strike, strike_body,
  verdict, week_of_sale,
}

with scenarios

pub fn with_server(scene: fn()) {
  scenarios.run(main, settings: ["MODERATOR_NAME=mod", "MODERATOR_PASSWORD=mod password"], scene)
}

test "a seller can't become a moderator by asking, or by taking a name that's later given to one" {
  with_server(() => {
    asking = anonymous().post("/join", "name=ann&password=ann+password&role=1", :form)
    expect as_user("ann").with_login(asking).get("/flags").status() == 403

    _ = sign_up("bo")
    kill()
    start(["MODERATOR_NAME=bo", "MODERATOR_PASSWORD=bo password"])
    expect log_in("bo").get("/flags").status() == 403

    kill()
    start(["MODERATOR_NAME=cy", "MODERATOR_PASSWORD=cy password"])
    for name in ["mod", "cy"] { expect log_in(name).get("/flags").status() == 200 }
  })
}

test "a strike is on the public record as it was made, even after a crash" {
  with_server(() => {
    (product, moderator) = (add_product(), log_in("mod"))
    post_offer(sign_up("ann"), product, 100)
    plain = moderator.post("/strikes", strike_body("ann"))
    expect plain.status() == 201 and plain.text_at("reason") == "Orders were cancelled"
    expect plain.text_at("seller.id") == id_of("ann") and plain.text_at("seller.name") == "ann"
    expect plain.is_time_near("from", 0s) and plain.text_at("made_at") == plain.text_at("from")
    for field in ["product", "to", "withdrawn_at"] { expect plain.json_at(field) == "null" }

    reason = "값".repeat(200)
    body = strike_body("ann", product, Moment.epoch(), Moment.epoch() + 1us, reason)
    full = moderator.post("/strikes", body)
    expect "/products/{full.text_at("product")}" == product and full.text_at("reason") == reason
    expect full.text_at("from") == "1970-01-01T00:00:00.000Z" and full.is_time_near("made_at", 0s)
    expect full.text_at("to") == "1970-01-01T00:00:00.000001Z"

    kill()
    start([])
    expect anonymous().get("/strikes").json_at("strikes") == "[{full.body},{plain.body}]"
  })
}

test "the record is narrowed by seller and by product, and comes in pages" {
  with_server(() => {
    (water, rice, ann, bo) = (add_product(), add_product(), sign_up("ann"), sign_up("bo"))
    for product in [water, rice] { post_offer(ann, product, 100) }
    post_offer(bo, water, 100)
    (anns, anns_water) = (strike("ann"), strike("ann", water))
    (bos, anns_rice) = (strike("bo"), strike("ann", rice))

    (water_id, rice_id) = (water.trim_prefix("/products/"), rice.trim_prefix("/products/"))
    cases: List<(Text, List<Text>)> = [
      ("", [anns_rice, bos, anns_water, anns]),
      ("seller={id_of("ann")}", [anns_rice, anns_water, anns]),
      ("product={water_id}", [bos, anns_water, anns]),
      ("product={rice_id}", [anns_rice, anns]),
      ("product={water_id}&seller={id_of("bo")}", [bos]),
      ("product={rice_id}&seller={id_of("bo")}", []),
      ("product=nothing", []),
      ("seller=nobody", []),
    ]

    for (query, expected) in cases {
      expect listed(anonymous().get("/strikes?{query}")) == expected
      var cursor = ""
      for i in 0..expected.size {
        page = anonymous().get("/strikes?{query}&limit=1&cursor={cursor}")
        expect listed(page) == [expected[i]]
        expect (page.json_at("next") == "null") == (i + 1 == expected.size)
        if i + 1 < expected.size { cursor = page.text_at("next") }
      }
    }
  })
}

test "a strike needs a moderator, a reason, an offer, and a time that has begun" {
  with_server(() => {
    (water, rice, ann, _) = (add_product(), add_product(), sign_up("ann"), sign_up("bo"))
    post_offer(ann, water, 100)
    expect anonymous().post("/strikes", strike_body("ann")).status() == 401
    expect ann.post("/strikes", strike_body("ann")).status() == 403

    (moderator, earlier) = (log_in("mod"), Clock.now() - 1h)
    for (body, status) in [
      (strike_body("ann", from: Clock.now() + day), 400),
      (strike_body("ann", from: earlier, to: earlier), 400),
      (strike_body("ann", to: earlier), 400),
      (strike_body("ann", reason: "   "), 400),
      (strike_body("ann", reason: "값".repeat(201)), 400),
      (strike_body("ann", rice), 404),
      (strike_body("ann", ""), 404),
      (strike_body("bo"), 404),
      (strike_body("mod"), 403),
    ] {
      expect moderator.post("/strikes", body).status() == status
    }

    expect moderator.post("/strikes", `{"seller":"nobody","reason":"Bait"}`).status() == 404
    expect anonymous().get("/strikes").body == `{"strikes":[],"next":null}`
  })
}

test "a strike is ended once and withdrawn once, and stays on the record" {
  with_server(() => {
    product = add_product()
    post_offer(sign_up("ann"), product, 100)
    to = each(none, some(Clock.now() + day * 7))
    (first, second) = (strike("ann", to: to), strike("ann", to: to))
    move_clock(1h)
    ended = amend(first, "end")
    expect ended.is_time_near("to", 0s) and ended.json_at("withdrawn_at") == "null"
    withdrawn = amend(second, "withdraw")
    expect withdrawn.is_time_near("withdrawn_at", 0s)
    expect time.parse(withdrawn.json_at("to").trim_chars(`"`)) == to

    move_clock(1h)
    expect amend(first, "end").body == ended.body
    for action in ["end", "withdraw"] { expect amend(second, action).body == withdrawn.body }
    both = amend(first, "withdraw")
    expect both.is_time_near("withdrawn_at", 0s) and both.text_at("to") == ended.text_at("to")
    expect anonymous().get("/strikes").json_at("strikes") == "[{withdrawn.body},{both.body}]"
  })
}

test "ending a strike keeps the time that it had covered, even if the clock was set back" {
  with_server(() => {
    product = add_product()
    post_offer(sign_up("ann"), product, 100)
    made = strike("ann", from: each(none, some(Clock.now() - day)))
    move_clock(-1h)
    ended = amend(made, "end")
    expect moment(ended, "to") == max(moment(ended, "made_at"), moment(ended, "from") + 1ms)
  })
}

test "only a moderator ends or withdraws a strike, and none decides their own case" {
  with_server(() => {
    (product, ann) = (add_product(), sign_up("ann"))
    kill()
    start(["MODERATOR_NAME=cy", "MODERATOR_PASSWORD=cy password"])
    cy = log_in("cy")
    expect approve(cy, "cy").status() == 200
    for seller in [ann, cy] { post_offer(seller, product, 100) }
    (anns, cys) = (strike("ann"), strike("cy"))
    record = anonymous().get("/strikes").body

    expect cy.post("/strikes", strike_body("cy")).status() == 403
    for action in ["end", "withdraw"] {
      expect anonymous().post("{anns}/{action}", "").status() == 401
      for made in [anns, cys] { expect ann.post("{made}/{action}", "").status() == 403 }
      expect cy.post("{cys}/{action}", "").status() == 403
      expect cy.post("/strikes/nothing/{action}", "").status() == 404
    }

    expect anonymous().get("/strikes").body == record
    expect cy.post("{anns}/end", "").status() == 200
  })
}

test "a strike that's ended and withdrawn at once stays withdrawn" {
  with_server(() => {
    post_offer(sign_up("ann"), add_product(), 100)
    (made, moderator) = (strike("ann"), log_in("mod"))
    actions = ["withdraw", "end", "withdraw"]
    replies =
      simulate(only: [], () => tasks.map_index(3, i => moderator.post("{made}/{actions[i]}", "")))
    expect replies.all(reply => reply.status() == 200) and replies[0].body == replies[2].body
    expect anonymous().get("/strikes").json_at("strikes.0") == replies[0].body
  })
}

// Ann sells water at 5,000 and rice at 20,000, and Bo water at 10,000. A day then passes.
fn open_market() -> (Text, Text, TestClient) {
  (water, rice, ann) = (add_product(), add_product(), sign_up("ann"))
  post_offer(ann, water, 5_000)
  post_offer(ann, rice, 20_000)
  post_offer(sign_up("bo"), water, 10_000)
  move_clock(day)
  (water, rice, ann)
}

fn offer_count(product: Str) -> Int { anonymous().get("{product}/offers").int_at("count") }

test "a strike on a seller takes all of their offers off the market, but lets them post" {
  with_server(() => {
    (water, rice, ann) = open_market()
    expect not says_struck(ann.get("{water}/offer"))
    made = strike("ann")
    expect lowest(water) == ("bo", 10_000) and offer_count(water) == 1 and offer_count(rice) == 0
    expect says_struck(ann.get("{water}/offer"))
      and not says_struck(log_in("bo").get("{water}/offer"))

    expect says_struck(ann.patch("{water}/offer", `{"price":9000}`))
    tea = add_product()
    expect says_struck(ann.put("{tea}/offer", bargain)) and offer_count(tea) == 0
    refused = announce(ann, water, 10)
    expect refused.status() == 403 and refused.text_at("error") == "struck"
    expect stored_rows("sales").is_empty()

    move_clock(day)
    _ = amend(made, "end")
    expect periods(water) == [("ann", 5_000), ("bo", 10_000), ("ann", 9_000)]
    expect lowest(water) == ("ann", 9_000) and not says_struck(ann.get("{water}/offer"))
    expect listed(anonymous().get("/strikes?product={tea.trim_prefix("/products/")}")) == [made]
    expect listed(anonymous().get("/strikes?seller={id_of("bo")}")) == []
  })
}

test "a strike on one offer leaves the others, and runs out by itself" {
  with_server(() => {
    (water, rice, ann) = open_market()
    to = Clock.now() + day * 7
    made = strike("ann", water, to: to)
    expect lowest(rice) == ("ann", 20_000) and announce(ann, rice, 10).status() == 201
    expect not says_struck(ann.patch("{rice}/offer", `{"stock":5}`))
    move_clock(day * 6)
    expect lowest(water) == ("bo", 10_000)
    move_clock(day * 2)
    expect lowest(water) == ("ann", 5_000)
    expect moment(amend(made, "end"), "to") == to
  })
}

test "an offer is struck until it's withdrawn, even if the clock was set back" {
  with_server(() => {
    (water, _, _) = open_market()
    made = strike("ann", water)
    _ = strike("bo", water, Clock.now() - 2m, Clock.now() - 1m)
    move_clock(each(0s, -5s, -1h))
    expect lowest(water) == ("bo", 10_000)
    _ = amend(made, "withdraw")
    expect lowest(water) == ("ann", 5_000)
  })
}

test "a struck seller's sale that's wrong in another way is refused for that" {
  with_server(() => {
    (water, rice, ann) = open_market()
    expect announce(ann, water, 10).status() == 201
    _ = strike("ann")
    expect announce(ann, add_product(), 10).status() == 404
    expect announce(ann, rice, 10, ends_on: "2028-01-01").status() == 400
    expect announce(ann, water, 10).status() == 409
  })
}

// Ann charges 10,000 and Bo 10,500, but for a minute on day 20, Ann posts 100. It's then day 25.
// Returns the product, and the times of her three posts.
fn mistype() -> (Text, Moment, Moment, Moment) {
  (product, _, _) = (add_product(), sign_up("ann"), sign_up("bo"))
  first = post_price("ann", product, 10_000)
  _ = post_price("bo", product, 10_500)
  move_clock(day * 20)
  typo = post_price("ann", product, 100)
  move_clock(1m)
  mended = post_price("ann", product, 10_000)
  move_clock(day * 5)
  (product, first, typo, mended)
}

fn low(product: Str, query: Str = "") -> (Int, Moment) {
  history = anonymous().get("{product}/history?{query}")
  (history.int_at("low.bill.delivered"), moment(history, "low.at"))
}

test "a mistyped price that's struck sets no low, except in the history as posted" {
  with_server(() => {
    (product, first, typo, mended) = mistype()
    expect low(product) == (100, typo)
    _ = strike("ann", product, typo, mended)
    expect periods(product) == [("ann", 10_000), ("bo", 10_500), ("ann", 10_000)]
    history = anonymous().get("{product}/history")
    expect (moment(history, "periods.1.from"), moment(history, "periods.1.to")) == (typo, mended)
    expect low(product) == (10_000, first) and low(product, "as_posted=false") == (10_000, first)
    expect periods(product, "seller={id_of("ann")}") == [("ann", 10_000), ("ann", 10_000)]
    expect periods(product, "seller={id_of("bo")}") == [("bo", 10_500)]

    expect low(product, "as_posted=true") == (100, typo)
    expect periods(product, "as_posted=true") == [("ann", 10_000), ("ann", 100), ("ann", 10_000)]
  })
}

test "what a strike leaves of a price's time still counts" {
  with_server(() => {
    (product, _, typo, mended) = mistype()
    _ = strike("ann", product, typo, mended - 1ms)
    expect low(product) == (100, mended - 1ms)
  })
}

test "time is struck until every strike on it is withdrawn" {
  with_server(() => {
    (product, first, typo, mended) = mistype()
    (one, other) = (
      strike("ann", product, typo, mended),
      strike("ann", each(none, some(product[..])), typo, mended),
    )
    withdrawn = amend(one, "withdraw")
    expect low(product) == (10_000, first)
    also_withdrawn = amend(other, "withdraw")
    expect low(product) == (100, typo)

    kill()
    start([])
    expect low(product) == (100, typo)
    record = anonymous().get("/strikes")
    expect listed(record) == [other, one]
    expect moment(record, "strikes.0.withdrawn_at") == moment(also_withdrawn, "withdrawn_at")
    expect moment(record, "strikes.1.withdrawn_at") == moment(withdrawn, "withdrawn_at")
  })
}

test "struck time doesn't count toward a history's usual price" {
  with_server(() => {
    (product, _) = (add_product(), sign_up("ann"))
    _ = post_price("ann", product, 10_000)
    move_clock(day * 10)
    bait = post_price("ann", product, 100)
    move_clock(day * 15)
    _ = strike("ann", from: bait + day * 2, to: bait + day * 8)
    expect anonymous().get("{product}/history").int_at("usual") == 10_000
    expect anonymous().get("{product}/history?as_posted=true").int_at("usual") == 100
  })
}

test "a finished sale is judged by its time that isn't struck" {
  with_server(() => {
    (product, _) = (add_product(), sign_up("ann"))
    _ = post_price("ann", product, 10_000)
    move_clock(day * 40)
    _ = post_price("ann", product, 5_000)
    (sale, starts_at) = week_of_sale(product, 50)
    move_clock(day * 4)
    _ = post_price("ann", product, 9_000)
    move_clock(day * 4)
    expect verdict(sale) == ("real", 5_000, 10_000, 50)

    two_days = strike("ann", product, starts_at, starts_at + day * 2)
    expect verdict(sale) == ("overstated", 9_000, 10_000, 10)
    all_week = strike("ann", product, starts_at, starts_at + day * 7)
    expect verdict(sale) == ("unavailable", none, none, none)
    expect anonymous().get("{product}/sales").json_at("sales.0") == anonymous().get(sale).body

    for made in [two_days, all_week] { _ = amend(made, "withdraw") }
    expect verdict(sale) == ("real", 5_000, 10_000, 50)
  })
}

test "struck time doesn't count toward a verdict's usual price, but a raise from it is flagged" {
  with_server(() => {
    (product, _) = (add_product(), sign_up("ann"))
    _ = post_price("ann", product, 10_000)
    move_clock(day * 60)
    typo = post_price("ann", product, 1_000)
    move_clock(day * 16)
    mended = post_price("ann", product, 8_000)
    (sale, _) = week_of_sale(product, 20)
    flags = log_in("mod").get("/flags")
    expect verdict(sale) == ("fake", 8_000, 1_000, 0)
      and first_raise(flags) == (1_000, 8_000, "false")

    _ = strike("ann", product, typo, mended)
    expect verdict(sale) == ("real", 8_000, 10_000, 20)
    expect log_in("mod").get("/flags").body == flags.body
    _ = strike("ann", product, typo - day * 8, typo)
    expect verdict(sale) == ("unproven", 8_000, none, none)
    expect log_in("mod").get("/flags").body == flags.body
  })
}

test "a running sale that's struck is unavailable, and keeps its flag" {
  with_server(() => {
    (product, _) = (add_product(), sign_up("ann"))
    first = post_price("ann", product, 10_000)
    move_clock(day * 40)
    _ = post_price("ann", product, 7_000, fee: 3_000)
    (sale, _) = week_of_sale(product, 30)
    expect verdict(sale) == ("fake", 10_000, 10_000, 0)
    flags = log_in("mod").get("/flags")
    for (field, won) in [
      ("usual_goods", 10_000),
      ("goods", 7_000),
      ("usual_shipping", 0),
      ("shipping", 3_000),
    ] {
      expect flags.int_at("flags.0.shipping_shift.{field}") == won
    }

    _ = strike("ann", from: first - 1h)
    expect verdict(sale) == ("unavailable", none, none, none)
    expect anonymous().get(sale).json_at("is_running") == "true"
    expect anonymous().get("{product}/history").json_at("low") == "null"
    expect log_in("mod").get("/flags").body == flags.body
  })
}

test "a strike changes the pack that a finished sale is judged for, but not the one that's flagged" {
  with_server(() => {
    (product, _) = (add_product(), sign_up("ann"))
    _ = post_price("ann", product, 10_000)
    move_clock(day * 40)
    _ = post_price("ann", product, 900_000, pack_size: 100)
    (sale, _) = week_of_sale(product, 10)
    move_clock(day * 2)
    swapped = post_price("ann", product, 7_000, fee: 3_000)
    move_clock(day * 6)
    flags = log_in("mod").get("/flags")
    expect flags.int_at("flags.0.shipping_shift.shipping") == 3_000
    expect anonymous().get(sale).int_at("quantity") == 1

    _ = strike("ann", from: swapped)
    expect anonymous().get(sale).int_at("quantity") == 100
    expect verdict(sale) == ("real", 900_000, 1_000_000, 10)
    expect log_in("mod").get("/flags").body == flags.body
  })
}

const replacing_mod: List<Text> = [
  "REMOVE_MODERATOR=MOD",
  "MODERATOR_NAME=mod2",
  "MODERATOR_PASSWORD=mod2 password",
]

test "a moderator who's removed is refused with any token, for good, and what they did stays" {
  with_server(() => {
    (product, ann, stolen) = (add_product(), sign_up("ann"), log_in("mod"))
    post_offer(ann, product, 10_000)
    (sale, _) = week_of_sale(product, 10)
    made = strike("ann", product)

    start(replacing_mod)
    for former in [stolen, log_in("mod")] {
      expect former.get("/flags").status() == 403
      expect former.post("/strikes", strike_body("ann")).status() == 403
      expect approve(former, "mod").status() == 403
      expect former.post("/products", `{"name":"Tea","unit":"bag"}`).status() == 403
      verdict = former.get(sale)
      expect verdict.status() == 200
      expect not verdict.contains("raise") and not verdict.contains("shipping_shift")
    }

    expect says_struck(ann.patch("{product}/offer", `{"price":9000}`))
    expect log_in("mod2").post("{made}/withdraw", "").status() == 200
    expect lowest(product) == ("ann", 9_000)

    start(replacing_mod)
    expect log_in("mod2").get("/flags").status() == 200
    kill()
    start(["REMOVE_MODERATOR=", "MODERATOR_NAME=mod", "MODERATOR_PASSWORD=mod password"])
    for former in [stolen, log_in("mod")] { expect former.get("/flags").status() == 403 }
  })
}

// This finds new routes by itself.
test "on every route, a moderator who's removed gets what an ordinary account gets" {
  with_server(() => {
    name = each("mod", "boss@example.com", "한")
    start(["MODERATOR_NAME={name}", "MODERATOR_PASSWORD={name} password"])
    (product, ann, eve) = (add_product(), sign_up("ann"), join("eve"))
    post_offer(ann, product, 10_000)
    (sale, _) = week_of_sale(product, 10)
    post_offer(ann, product, 20_000)
    ids = [product, sale, strike("ann")].map(path => copy (path.cut_last('/').1 else path))

    // A repeat with its key would get the saved reply.
    (stolen, body) = (log_in(name), strike_body("ann"))
    keyed = stolen.with_header("idempotency-key", "once")
    expect keyed.post("/strikes", body).status() == 201

    start(["REMOVE_MODERATOR= {name.upper_ascii()} "])
    expect keyed.post("/strikes", body).status() == 403
    formers = [stolen, log_in(name)]
    for (method, pattern) in served_routes().filter(((_, pattern)) => pattern != "/logout") {
      for path in fill_in_path(pattern, ids).flat_map(path => [path, path + "?flagged=true"]) {
        sent = if method == "GET" { "" } else { "\{}" }
        ordinary = eve.call(method, path, sent)
        for former in formers {
          reply = former.call(method, path, sent)
          expect reply.status() == ordinary.status() and not reply.contains("raise")
        }
      }
    }
  })
}

test "an account that's added and removed at one start is an ordinary one" {
  with_server(() => {
    start(["REMOVE_MODERATOR=cy", "MODERATOR_NAME=cy", "MODERATOR_PASSWORD=cy password"])
    expect log_in("cy").get("/flags").status() == 403
    expect log_in("mod").get("/flags").status() == 200
  })
}

test "whatever fails while a moderator is removed, they're never served as one" {
  with_server(() => {
    stolen = log_in("mod")
    kill()
    reply = simulate(() => {
      start(["REMOVE_MODERATOR=mod"])
      stolen.get("/flags")
    })

    expect reply.end is not :status(200)
    expect stolen.get("/flags").status() == 403
  })
}

test "removing an ordinary account changes nothing, and an unknown one stops the server" {
  with_server(() => {
    (product, ann, moderator) = (add_product(), sign_up("ann"), log_in("mod"))
    accounts = stored_rows("kit_people")
    start(["REMOVE_MODERATOR=ann"])
    expect accounts.size == 2 and stored_rows("kit_people") == accounts
    post_offer(ann, product, 10_000)
    expect moderator.get("/flags").status() == 200

    kill()
    since = checkpoint()
    start(["REMOVE_MODERATOR=nobody"])
    expect since.exit_codes() == [2] and since.was_logged("REMOVE_MODERATOR")
  })
}

type TimeField =
  | strike_from
  | strike_to
  | put_starts_at
  | put_ends_at
  | patch_starts_at
  | patch_ends_at

// Sends a time about Ann's offer. Returns the time that comes back, or none for a 400 that saves
// nothing.
fn send_time(product: Str, field: TimeField, sent: Str) -> Text? {
  name = field.name.cut('_').1 else panic("it has a route and a name")
  coupons =
    "\"coupons\":[\{\"code\":\"A\",\"kind\":\"cart\",\"off\":\{\"won\":1},\"{name}\":\"{sent}\"}]"
  saved = stored_rows("strikes") + stored_rows("revisions")
  (reply, at) = match field {
    :strike_from | :strike_to => {
      body = json.object().put("seller", id_of("ann")).put("reason", "Bait").put(name, sent)
      (log_in("mod").post("/strikes", body.finish()), name)
    }
    :put_starts_at | :put_ends_at => {
      body = "{bargain.trim_suffix("}")},{coupons}}"
      (log_in("ann").put("{product}/offer", body), "terms.coupons.0.{name}")
    }
    :patch_starts_at | :patch_ends_at => {
      (log_in("ann").patch("{product}/offer", "\{{coupons}}"), "terms.coupons.0.{name}")
    }
  }

  if reply.status() != 400 { return reply.text_at(at) }
  expect stored_rows("strikes") + stored_rows("revisions") == saved
  none
}

test "a time that's outside the years 0000 to 9999 in UTC is refused" {
  with_server(() => {
    product = add_product()
    post_offer(sign_up("ann"), product, 100)
    for field in [TimeField.strike_to, :put_ends_at, :patch_ends_at] {
      expect send_time(product, field, "9999-12-31T23:59:59-09:00") is none
      expect send_time(product, field, "+010000-01-01T08:59:59.000Z") is none
      expect send_time(product, field, "9999-12-31T23:59:59+09:00") == "9999-12-31T14:59:59.000Z"
    }

    for field in [TimeField.strike_from, :put_starts_at, :patch_starts_at] {
      expect send_time(product, field, "0000-01-01T00:00:00+09:00") is none
    }
  })
}

test "wherever a time is sent, it comes back in RFC 3339, or is refused if it can't" {
  with_server(() => {
    product = add_product()
    post_offer(sign_up("ann"), product, 100)
    field = each(TimeField.all)

    // Each edge of the years is tried from both sides, in zones that are behind UTC and ahead of
    // it.
    for local in [
      "0000-01-01T00:00:00",
      "0000-01-01T00:00:59.999999",
      "0000-01-01T00:01:00",
      "9999-12-31T23:58:59.999999",
      "9999-12-31T23:59:00",
      "9999-12-31T23:59:59.999999",
    ] {
      for (zone, ahead) in [
        ("Z", 0m),
        ("+00:01", 1m),
        ("-00:01", -1m),
        ("+23:59", 1_439m),
        ("-23:59", -1_439m),
      ] {
        meant = (time.parse("{local}Z") else panic("it's a time")) - ahead
        suits_strike = match field {
          :strike_from => meant < Clock.now()
          :strike_to => meant > Clock.now()
          else => true
        }

        expected = if suits_strike and time.parse("{meant}") is not none {
          some("{meant}")
        } else {
          none
        }

        expect send_time(product, field, "{local}{zone}") == expected
        expect send_time(product, field, "{meant}") == expected
      }
    }
  })
}

fn set_up_seller(name: Str) -> Customer {
  (product, seller, spare) = (add_product(), sign_up(name), log_in(name))
  post_offer(seller, product, 5_900, fee: 3_000)
  change(seller, product, `{"coupons":[{"code":"A","kind":"cart","off":{"percent":10}}]}`)
  expect announce(seller, product, 10).status() == 201
  _ = strike(name, product, Clock.now() - 1h, Clock.now() - 1m)
  Customer {
    people: [seller],
    staff: [log_in("mod")],
    staff_only: ["POST /products", "POST /approvals", "GET /flags", "POST /strikes/*"],
    leavers: [(spare, spare.new_request("POST", "/logout", ""))],
  }
}

test "no seller can change another's data, or use a moderator's routes" {
  set_time_limit(5m)

  // The catalog, its prices and the strikes are public, and any seller may offer any product.
  access_test.run(with_server, set_up_seller, [
    :shared("GET /products"),
    :shared("GET /products/:product/offers"),
    :shared("GET /products/:product/history"),
    :shared("GET /products/:product/sales"),
    :shared("GET /sales/:id"),
    :shared("GET /strikes"),
    :shared_input("/products/:product/offer", "product"),
    :shared_input("POST /products/:product/sales", "product"),
  ])
}

// This sends thousands of generated requests, and fails if one breaks a rule in state.stet, causes
// a panic or gets a 500.
test "no sequence of requests breaks a rule" (seed: request_search.Seed) {
  request_search.run(with_server, seed, set_up_seller)
}
