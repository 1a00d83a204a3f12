// Making, ending and withdrawing strikes, and the public record of them.
import tasks
import time
import server/scenarios { anonymous, day, kill, move_clock, start }
import ../main { with_server }
import ./steps {
  add_product, amend, approve, id_of, log_in, moment, new_seller, post_offer, strike, strike_body,
  strikes_on,
}

with scenarios

test "a strike is on the public record as it was made, even after a crash" {
  with_server(() => {
    (product, moderator) = (add_product(), log_in("mod"))
    post_offer(new_seller("ann"), product, 100)
    plain = moderator.post("/strikes", strike_body("ann"))
    expect plain.status() == 201 and plain.text_at("reason") == "Orders were cancelled"
    expect plain.text_at("seller.id") == id_of("ann") and plain.text_at("seller.name") == "ann"
    expect plain.is_time_near("from", 0s) and plain.text_at("made_at") == plain.text_at("from")
    for field in ["product", "to", "withdrawn_at"] { expect plain.json_at(field) == "null" }

    reason = "값".repeat(200)
    body = strike_body("ann", product, Moment.epoch(), Moment.epoch() + 1us, reason)
    full = moderator.post("/strikes", body)
    expect "/products/{full.text_at("product")}" == product and full.text_at("reason") == reason
    expect full.text_at("from") == "1970-01-01T00:00:00.000Z" and full.is_time_near("made_at", 0s)
    expect full.text_at("to") == "1970-01-01T00:00:00.000001Z"

    kill()
    start([])
    expect anonymous().get("/strikes").json_at("strikes") == "[{full.body},{plain.body}]"
  })
}

test "the record is narrowed by seller and by product, and comes in pages" {
  with_server(() => {
    (water, rice, ann, bo) = (add_product(), add_product(), new_seller("ann"), new_seller("bo"))
    for product in [water, rice] { post_offer(ann, product, 100) }
    post_offer(bo, water, 100)
    (anns, anns_water) = (strike("ann"), strike("ann", water))
    (bos, anns_rice) = (strike("bo"), strike("ann", rice))

    (water_id, rice_id) = (water.trim_prefix("/products/"), rice.trim_prefix("/products/"))
    cases: List<(Text, List<Text>)> = [
      ("", [anns_rice, bos, anns_water, anns]),
      ("seller={id_of("ann")}", [anns_rice, anns_water, anns]),
      ("product={water_id}", [bos, anns_water, anns]),
      ("product={rice_id}", [anns_rice, anns]),
      ("product={water_id}&seller={id_of("bo")}", [bos]),
      ("product={rice_id}&seller={id_of("bo")}", []),
      ("product=nothing", []),
      ("seller=nobody", []),
    ]

    for (query, expected) in cases {
      expect strikes_on(anonymous().get("/strikes?{query}")) == expected
      var cursor = ""
      for i in 0..expected.size {
        page = anonymous().get("/strikes?{query}&limit=1&cursor={cursor}")
        expect strikes_on(page) == [expected[i]]
        expect (page.json_at("next") == "null") == (i + 1 == expected.size)
        if i + 1 < expected.size { cursor = page.text_at("next") }
      }
    }
  })
}

test "a strike needs a moderator, a reason, an offer, and a time that has begun" {
  with_server(() => {
    (water, rice, ann, _) = (add_product(), add_product(), new_seller("ann"), new_seller("bo"))
    post_offer(ann, water, 100)
    expect anonymous().post("/strikes", strike_body("ann")).status() == 401
    expect ann.post("/strikes", strike_body("ann")).status() == 403

    (moderator, earlier) = (log_in("mod"), Clock.now() - 1h)
    for (body, status) in [
      (strike_body("ann", from: Clock.now() + day), 400),
      (strike_body("ann", from: earlier, to: earlier), 400),
      (strike_body("ann", to: earlier), 400),
      (strike_body("ann", reason: "   "), 400),
      (strike_body("ann", reason: "값".repeat(201)), 400),
      (strike_body("ann", rice), 404),
      (strike_body("ann", ""), 404),
      (strike_body("bo"), 404),
      (strike_body("mod"), 403),
    ] {
      expect moderator.post("/strikes", body).status() == status
    }

    expect moderator.post("/strikes", `{"seller":"nobody","reason":"Bait"}`).status() == 404
    expect anonymous().get("/strikes").body == `{"strikes":[],"next":null}`
  })
}

test "a strike is ended once and withdrawn once, and stays on the record" {
  with_server(() => {
    product = add_product()
    post_offer(new_seller("ann"), product, 100)
    to = each(none, some(Clock.now() + day * 7))
    (first, second) = (strike("ann", to: to), strike("ann", to: to))
    move_clock(1h)
    ended = amend(first, "end")
    expect ended.is_time_near("to", 0s) and ended.json_at("withdrawn_at") == "null"
    withdrawn = amend(second, "withdraw")
    expect withdrawn.is_time_near("withdrawn_at", 0s)
    expect time.parse(withdrawn.json_at("to").trim_chars(`"`)) == to

    move_clock(1h)
    expect amend(first, "end").body == ended.body
    for action in ["end", "withdraw"] { expect amend(second, action).body == withdrawn.body }
    both = amend(first, "withdraw")
    expect both.is_time_near("withdrawn_at", 0s) and both.text_at("to") == ended.text_at("to")
    expect anonymous().get("/strikes").json_at("strikes") == "[{withdrawn.body},{both.body}]"
  })
}

test "ending a strike keeps the time that it had covered, even if the clock was set back" {
  with_server(() => {
    product = add_product()
    post_offer(new_seller("ann"), product, 100)
    made = strike("ann", from: each(none, some(Clock.now() - day)))
    move_clock(-1h)
    ended = amend(made, "end")
    expect moment(ended, "to") == max(moment(ended, "made_at"), moment(ended, "from") + 1ms)
  })
}

test "only a moderator ends or withdraws a strike, and none decides their own case" {
  with_server(() => {
    (product, ann) = (add_product(), new_seller("ann"))
    kill()
    start(["MODERATOR_NAME=cy", "MODERATOR_PASSWORD=cy password"])
    cy = log_in("cy")
    expect approve(cy, "cy").status() == 200
    for seller in [ann, cy] { post_offer(seller, product, 100) }
    (anns, cys) = (strike("ann"), strike("cy"))
    record = anonymous().get("/strikes").body

    expect cy.post("/strikes", strike_body("cy")).status() == 403
    for action in ["end", "withdraw"] {
      expect anonymous().post("{anns}/{action}", "").status() == 401
      for made in [anns, cys] { expect ann.post("{made}/{action}", "").status() == 403 }
      expect cy.post("{cys}/{action}", "").status() == 403
      expect cy.post("/strikes/nothing/{action}", "").status() == 404
    }

    expect anonymous().get("/strikes").body == record
    expect cy.post("{anns}/end", "").status() == 200
  })
}

test "a strike that's ended and withdrawn at once stays withdrawn" {
  with_server(() => {
    post_offer(new_seller("ann"), add_product(), 100)
    (made, moderator) = (strike("ann"), log_in("mod"))
    actions = ["withdraw", "end", "withdraw"]
    replies =
      simulate(only: [], () => tasks.map_index(3, i => moderator.post("{made}/{actions[i]}", "")))
    expect replies.all(reply => reply.status() == 200) and replies[0].body == replies[2].body
    expect anonymous().get("/strikes").json_at("strikes.0") == replies[0].body
  })
}
