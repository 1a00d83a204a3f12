// These tests run the real server on a simulated network, disk and clock.
import json
import time
import server/access_test { Customer }
import server/request_search
import server/scenarios {
  anonymous, as_user, checkpoint, fill_in_path, kill, served_routes, start, stored_rows,
}
import ./scenes/steps {
  add_product, announce, approve, bargain, change, id_of, join, log_in, lowest, post_offer,
  says_struck, sign_up, strike, strike_body, week_of_sale,
}

with scenarios

pub fn with_server(scene: fn()) {
  scenarios.run(main, settings: ["MODERATOR_NAME=mod", "MODERATOR_PASSWORD=mod password"], scene)
}

test "a seller can't become a moderator by asking, or by taking a name that's later given to one" {
  with_server(() => {
    asking = anonymous().post("/join", "name=ann&password=ann+password&role=1", :form)
    expect as_user("ann").with_login(asking).get("/flags").status() == 403

    _ = sign_up("bo")
    kill()
    start(["MODERATOR_NAME=bo", "MODERATOR_PASSWORD=bo password"])
    expect log_in("bo").get("/flags").status() == 403

    kill()
    start(["MODERATOR_NAME=cy", "MODERATOR_PASSWORD=cy password"])
    for name in ["mod", "cy"] { expect log_in(name).get("/flags").status() == 200 }
  })
}

const replacing_mod: List<Text> = [
  "REMOVE_MODERATOR=MOD",
  "MODERATOR_NAME=mod2",
  "MODERATOR_PASSWORD=mod2 password",
]

test "a moderator who's removed is refused with any token, for good, and what they did stays" {
  with_server(() => {
    (product, ann, stolen) = (add_product(), sign_up("ann"), log_in("mod"))
    post_offer(ann, product, 10_000)
    (sale, _) = week_of_sale(product, 10)
    made = strike("ann", product)

    start(replacing_mod)
    for former in [stolen, log_in("mod")] {
      expect former.get("/flags").status() == 403
      expect former.post("/strikes", strike_body("ann")).status() == 403
      expect approve(former, "mod").status() == 403
      expect former.post("/products", `{"name":"Tea","unit":"bag"}`).status() == 403
      verdict = former.get(sale)
      expect verdict.status() == 200
      expect not verdict.contains("raise") and not verdict.contains("shipping_shift")
    }

    expect says_struck(ann.patch("{product}/offer", `{"price":9000}`))
    expect log_in("mod2").post("{made}/withdraw", "").status() == 200
    expect lowest(product) == ("ann", 9_000)

    start(replacing_mod)
    expect log_in("mod2").get("/flags").status() == 200
    kill()
    start(["REMOVE_MODERATOR=", "MODERATOR_NAME=mod", "MODERATOR_PASSWORD=mod password"])
    for former in [stolen, log_in("mod")] { expect former.get("/flags").status() == 403 }
  })
}

// This finds new routes by itself.
test "on every route, a moderator who's removed gets what an ordinary account gets" {
  with_server(() => {
    name = each("mod", "boss@example.com", "한")
    start(["MODERATOR_NAME={name}", "MODERATOR_PASSWORD={name} password"])
    (product, ann, eve) = (add_product(), sign_up("ann"), join("eve"))
    post_offer(ann, product, 10_000)
    (sale, _) = week_of_sale(product, 10)
    post_offer(ann, product, 20_000)
    ids = [product, sale, strike("ann")].map(path => copy (path.cut_last('/').1 else path))

    // A repeat with its key would get the saved reply.
    (stolen, body) = (log_in(name), strike_body("ann"))
    keyed = stolen.with_header("idempotency-key", "once")
    expect keyed.post("/strikes", body).status() == 201

    start(["REMOVE_MODERATOR= {name.upper_ascii()} "])
    expect keyed.post("/strikes", body).status() == 403
    formers = [stolen, log_in(name)]
    for (method, pattern) in served_routes().filter(((_, pattern)) => pattern != "/logout") {
      for path in fill_in_path(pattern, ids).flat_map(path => [path, path + "?flagged=true"]) {
        sent = if method == "GET" { "" } else { "\{}" }
        ordinary = eve.call(method, path, sent)
        for former in formers {
          reply = former.call(method, path, sent)
          expect reply.status() == ordinary.status() and not reply.contains("raise")
        }
      }
    }
  })
}

test "an account that's added and removed at one start is an ordinary one" {
  with_server(() => {
    start(["REMOVE_MODERATOR=cy", "MODERATOR_NAME=cy", "MODERATOR_PASSWORD=cy password"])
    expect log_in("cy").get("/flags").status() == 403
    expect log_in("mod").get("/flags").status() == 200
  })
}

test "whatever fails while a moderator is removed, they're never served as one" {
  with_server(() => {
    stolen = log_in("mod")
    kill()
    reply = simulate(() => {
      start(["REMOVE_MODERATOR=mod"])
      stolen.get("/flags")
    })

    expect reply.end is not :status(200)
    expect stolen.get("/flags").status() == 403
  })
}

test "removing an ordinary account changes nothing, and an unknown one stops the server" {
  with_server(() => {
    (product, ann, moderator) = (add_product(), sign_up("ann"), log_in("mod"))
    accounts = stored_rows("kit_people")
    start(["REMOVE_MODERATOR=ann"])
    expect accounts.size == 2 and stored_rows("kit_people") == accounts
    post_offer(ann, product, 10_000)
    expect moderator.get("/flags").status() == 200

    kill()
    since = checkpoint()
    start(["REMOVE_MODERATOR=nobody"])
    expect since.exit_codes() == [2] and since.was_logged("REMOVE_MODERATOR")
  })
}

type TimeField =
  | strike_from
  | strike_to
  | put_starts_at
  | put_ends_at
  | patch_starts_at
  | patch_ends_at

// Sends a time about Ann's offer. Returns the time that comes back, or none for a 400 that saves
// nothing.
fn send_time(product: Str, field: TimeField, sent: Str) -> Text? {
  name = field.name.cut('_').1 else panic("it has a route and a name")
  coupons =
    "\"coupons\":[\{\"code\":\"A\",\"kind\":\"cart\",\"off\":\{\"won\":1},\"{name}\":\"{sent}\"}]"
  saved = stored_rows("strikes") + stored_rows("revisions")
  (reply, at) = match field {
    :strike_from | :strike_to => {
      body = json.object().put("seller", id_of("ann")).put("reason", "Bait").put(name, sent)
      (log_in("mod").post("/strikes", body.finish()), name)
    }
    :put_starts_at | :put_ends_at => {
      body = "{bargain.trim_suffix("}")},{coupons}}"
      (log_in("ann").put("{product}/offer", body), "terms.coupons.0.{name}")
    }
    :patch_starts_at | :patch_ends_at => {
      (log_in("ann").patch("{product}/offer", "\{{coupons}}"), "terms.coupons.0.{name}")
    }
  }

  if reply.status() != 400 { return reply.text_at(at) }
  expect stored_rows("strikes") + stored_rows("revisions") == saved
  none
}

test "a time that's outside the years 0000 to 9999 in UTC is refused" {
  with_server(() => {
    product = add_product()
    post_offer(sign_up("ann"), product, 100)
    for field in [TimeField.strike_to, :put_ends_at, :patch_ends_at] {
      expect send_time(product, field, "9999-12-31T23:59:59-09:00") is none
      expect send_time(product, field, "+010000-01-01T08:59:59.000Z") is none
      expect send_time(product, field, "9999-12-31T23:59:59+09:00") == "9999-12-31T14:59:59.000Z"
    }

    for field in [TimeField.strike_from, :put_starts_at, :patch_starts_at] {
      expect send_time(product, field, "0000-01-01T00:00:00+09:00") is none
    }
  })
}

test "wherever a time is sent, it comes back in RFC 3339, or is refused if it can't" {
  with_server(() => {
    product = add_product()
    post_offer(sign_up("ann"), product, 100)
    field = each(TimeField.all)

    // Each edge of the years is tried from both sides, in zones that are behind UTC and ahead of
    // it.
    for local in [
      "0000-01-01T00:00:00",
      "0000-01-01T00:00:59.999999",
      "0000-01-01T00:01:00",
      "9999-12-31T23:58:59.999999",
      "9999-12-31T23:59:00",
      "9999-12-31T23:59:59.999999",
    ] {
      for (zone, ahead) in [
        ("Z", 0m),
        ("+00:01", 1m),
        ("-00:01", -1m),
        ("+23:59", 1_439m),
        ("-23:59", -1_439m),
      ] {
        meant = (time.parse("{local}Z") else panic("it's a time")) - ahead
        suits_strike = match field {
          :strike_from => meant < Clock.now()
          :strike_to => meant > Clock.now()
          else => true
        }

        expected = if suits_strike and time.parse("{meant}") is not none {
          some("{meant}")
        } else {
          none
        }

        expect send_time(product, field, "{local}{zone}") == expected
        expect send_time(product, field, "{meant}") == expected
      }
    }
  })
}

fn set_up_seller(name: Str) -> Customer {
  (product, seller, spare) = (add_product(), sign_up(name), log_in(name))
  post_offer(seller, product, 5_900, fee: 3_000)
  change(seller, product, `{"coupons":[{"code":"A","kind":"cart","off":{"percent":10}}]}`)
  expect announce(seller, product, 10).status() == 201
  _ = strike(name, product, Clock.now() - 1h, Clock.now() - 1m)
  Customer {
    people: [seller],
    staff: [log_in("mod")],
    staff_only: ["POST /products", "POST /approvals", "GET /flags", "POST /strikes/*"],
    leavers: [(spare, spare.new_request("POST", "/logout", ""))],
  }
}

test "no seller can change another's data, or use a moderator's routes" {
  set_time_limit(5m)

  // The catalog, its prices and the strikes are public, and any seller may offer any product.
  access_test.run(with_server, set_up_seller, [
    :shared("GET /products"),
    :shared("GET /products/:product/offers"),
    :shared("GET /products/:product/history"),
    :shared("GET /products/:product/sales"),
    :shared("GET /sales/:id"),
    :shared("GET /strikes"),
    :shared_input("/products/:product/offer", "product"),
    :shared_input("POST /products/:product/sales", "product"),
  ])
}

// This sends thousands of generated requests, and fails if one breaks a rule in state.stet, causes
// a panic or gets a 500.
test "no sequence of requests breaks a rule" (seed: request_search.Seed) {
  request_search.run(with_server, seed, set_up_seller)
}
