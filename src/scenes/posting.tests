// Posting and changing an offer's terms.
import tasks
import server/scenarios { anonymous, move_clock, stored_rows, wait }
import ../main { with_server }
import ./steps { add_product, bargain, change, lowest, new_seller, post_offer }

with scenarios

test "a seller changes part of an offer, and posting the same terms again adds nothing" {
  with_server(() => {
    (product, ann) = (add_product(), new_seller("ann"))
    post_offer(ann, product, 5_900, fee: 3_000)
    since = ann.get("{product}/offer").text_at("since")
    wait(1h)
    post_offer(ann, product, 5_900, fee: 3_000)
    expect ann.get("{product}/offer").text_at("since") == since

    change(ann, product, `{"shipping":{"free_from":30000}}`)
    offer = ann.get("{product}/offer")
    expect offer.int_at("terms.price") == 5_900 and offer.text_at("since") != since
    expect offer.json_at("terms.shipping") == `{"fee":3000,"free_from":30000}`
    expect stored_rows("revisions").size == 2
  })
}

test "bad terms are refused" {
  with_server(() => {
    (product, ann) = (add_product(), new_seller("ann"))
    expect ann.patch("{product}/offer", `{"price":1}`).status() == 404
    terms = `{"price":1,"pack_size":1,"stock":1,"shipping":{"fee":0}}`
    expect ann.put("/products/nothing/offer", terms).status() == 404
    expect anonymous().put("{product}/offer", terms).status() == 401

    post_offer(ann, product, 5_900)
    coupon = `{"code":"A","kind":"cart","off":{"won":1}}`
    for patch in [
      `{"price":0}`,
      `{"price":99.5}`,
      `{"price":1000000001}`,
      `{"pack_size":0}`,
      `{"stock":-1}`,
      `{"since":"2020-01-01T00:00:00Z"}`,
      `{"coupons":[{"code":"A","kind":"cart","off":{"percent":101}}]}`,
      "\{\"coupons\":[{coupon},{coupon}]}",
    ] {
      expect ann.patch("{product}/offer", patch).status() == 400
    }
  })
}

test "changes that arrive together are all kept" {
  with_server(() => {
    (product, ann) = (add_product(), new_seller("ann"))
    post_offer(ann, product, 5_900)
    patches = [`{"price":4900}`, `{"stock":7}`, `{"pack_size":6}`]
    _ = simulate(only: [], () => tasks.map_index(3, i => change(ann, product, patches[i])))
    expect ann.get("{product}/offer").json_at("terms")
      == `{"price":4900,"pack_size":6,"stock":7,"shipping":{"fee":0},"coupons":[]}`
  })
}

test "whatever fails, an acknowledged change is kept, and a retry doesn't save it twice" {
  with_server(() => {
    (product, ann) = (add_product(), new_seller("ann"))
    post_offer(ann, product, 5_900)
    reply = simulate(() => ann.patch("{product}/offer", `{"price":4900}`))
    if reply.end is :status(200) {
      expect ann.get("{product}/offer").int_at("terms.price") == 4_900
    }

    change(ann, product, `{"price":4900}`)
    expect stored_rows("revisions").size == 2
  })
}

test "the last change wins even if the clock was set back" {
  with_server(() => {
    (product, ann) = (add_product(), new_seller("ann"))
    post_offer(ann, product, 5_900)
    move_clock(-1h)
    change(ann, product, `{"price":4900}`)
    expect ann.get("{product}/offer").int_at("terms.price") == 4_900
  })
}

test "a seller who has posted 500 changes of stock can still change their price" {
  with_server(() => {
    (product, ann) = (add_product(), new_seller("ann"))
    offer = "{product}/offer"
    expect ann.put(offer, `{"price":10000,"pack_size":1,"stock":1000,"shipping":{"fee":0}}`)
        .status()
      == 200
    for sold in 1..=499 { change(ann, product, "\{\"stock\":{1_000 - sold}}") }
    expect ann.patch(offer, `{"stock":500}`).status() == 429

    for cut in 1..=100 { change(ann, product, "\{\"price\":{10_000 - cut}}") }
    expect lowest(product) == ("ann", 9_900)
    expect ann.patch(offer, `{"price":9000}`).status() == 429
    change(ann, product, `{"stock":0}`)
  })
}

test "terms may have 20 coupons, and a code 64 bytes" {
  with_server(() => {
    (product, ann) = (add_product(), new_seller("ann"))
    cases: List<(List<Text>, Int)> = [
      (List.filled_by(20, i => "C{i}"), 200),
      (List.filled_by(21, i => "C{i}"), 400),
      (["가".repeat(21)], 200),
      (["가".repeat(22)], 400),
    ]

    for (codes, status) in cases {
      coupons = codes.map(code => "\{\"code\":\"{code}\",\"kind\":\"cart\",\"off\":\{\"won\":1}}")
      terms = "{bargain.trim_suffix("}")},\"coupons\":[{coupons.join(",")}]}"
      expect ann.put("{product}/offer", terms).status() == status
    }
  })
}
