// Who becomes a moderator, and removing one.
import server/scenarios {
  anonymous, as_user, checkpoint, fill_in_path, kill, served_routes, start, stored_rows,
}
import ../main { with_server }
import ./steps {
  add_product, announce, approve, change, join, log_in, lowest, new_seller, post_offer, sale_path,
  says_struck, strike, strike_body,
}

with scenarios

test "a seller can't become a moderator by asking, or by taking a name that's later given to one" {
  with_server(() => {
    asking = anonymous().post("/join", "name=ann&password=ann+password&role=1", :form)
    expect as_user("ann").with_login(asking).get("/flags").status() == 403

    _ = new_seller("bo")
    kill()
    start(["MODERATOR_NAME=bo", "MODERATOR_PASSWORD=bo password"])
    expect log_in("bo").get("/flags").status() == 403

    kill()
    start(["MODERATOR_NAME=cy", "MODERATOR_PASSWORD=cy password"])
    for name in ["mod", "cy"] { expect log_in(name).get("/flags").status() == 200 }
  })
}

const replacing_mod: List<Text> = [
  "REMOVE_MODERATOR=MOD",
  "MODERATOR_NAME=mod2",
  "MODERATOR_PASSWORD=mod2 password",
]

test "a moderator who's removed is refused with any token, for good, and what they did stays" {
  with_server(() => {
    (product, ann, stolen) = (add_product(), new_seller("ann"), log_in("mod"))
    post_offer(ann, product, 10_000)
    sale = sale_path(announce(ann, product, 10))
    made = strike("ann", product)

    start(replacing_mod)
    for former in [stolen, log_in("mod")] {
      expect former.get("/flags").status() == 403
      expect former.post("/strikes", strike_body("ann")).status() == 403
      expect approve(former, "mod").status() == 403
      expect former.post("/products", `{"name":"Tea","unit":"bag"}`).status() == 403
      verdict = former.get(sale)
      expect verdict.status() == 200
      expect not verdict.contains("raise") and not verdict.contains("shipping_shift")
    }

    expect says_struck(ann.patch("{product}/offer", `{"price":9000}`))
    expect log_in("mod2").post("{made}/withdraw", "").status() == 200
    expect lowest(product) == ("ann", 9_000)

    start(replacing_mod)
    expect log_in("mod2").get("/flags").status() == 200
    kill()
    start(["REMOVE_MODERATOR=", "MODERATOR_NAME=mod", "MODERATOR_PASSWORD=mod password"])
    for former in [stolen, log_in("mod")] { expect former.get("/flags").status() == 403 }
  })
}

// This finds new routes by itself.
test "on every route, a moderator who's removed gets what an ordinary account gets" {
  with_server(() => {
    name = each("mod", "boss@example.com", "한")
    start(["MODERATOR_NAME={name}", "MODERATOR_PASSWORD={name} password"])
    (product, ann, eve) = (add_product(), new_seller("ann"), join("eve"))
    post_offer(ann, product, 10_000)
    sale = sale_path(announce(ann, product, 10))
    post_offer(ann, product, 20_000)
    ids = [product, sale, strike("ann")].map(path => copy (path.cut_last('/').1 else path))

    // A repeat with its key would get the saved reply.
    (stolen, body) = (log_in(name), strike_body("ann"))
    keyed = stolen.with_header("idempotency-key", "once")
    expect keyed.post("/strikes", body).status() == 201

    start(["REMOVE_MODERATOR= {name.upper_ascii()} "])
    expect keyed.post("/strikes", body).status() == 403
    formers = [stolen, log_in(name)]
    for (method, pattern) in served_routes().filter(((_, pattern)) => pattern != "/logout") {
      for path in fill_in_path(pattern, ids).flat_map(path => [path, path + "?flagged=true"]) {
        sent = if method == "GET" { "" } else { "\{}" }
        ordinary = eve.call(method, path, sent)
        for former in formers {
          reply = former.call(method, path, sent)
          expect reply.status() == ordinary.status() and not reply.contains("raise")
        }
      }
    }
  })
}

test "an account that's added and removed at one start is an ordinary one" {
  with_server(() => {
    start(["REMOVE_MODERATOR=cy", "MODERATOR_NAME=cy", "MODERATOR_PASSWORD=cy password"])
    expect log_in("cy").get("/flags").status() == 403
    expect log_in("mod").get("/flags").status() == 200
  })
}

test "whatever fails while a moderator is removed, they're never served as one" {
  with_server(() => {
    stolen = log_in("mod")
    kill()
    reply = simulate(() => {
      start(["REMOVE_MODERATOR=mod"])
      stolen.get("/flags")
    })

    expect reply.end is not :status(200)
    expect stolen.get("/flags").status() == 403
  })
}

test "removing an ordinary account changes nothing, and an unknown one stops the server" {
  with_server(() => {
    (product, ann, moderator) = (add_product(), new_seller("ann"), log_in("mod"))
    accounts = stored_rows("kit_people")
    start(["REMOVE_MODERATOR=ann"])
    expect accounts.size == 2 and stored_rows("kit_people") == accounts
    post_offer(ann, product, 10_000)
    expect moderator.get("/flags").status() == 200

    kill()
    since = checkpoint()
    start(["REMOVE_MODERATOR=nobody"])
    expect since.exit_codes() == [2] and since.was_logged("REMOVE_MODERATOR")
  })
}

test "a new moderator is added even if the name to remove then stops the start" {
  with_server(() => {
    kill()
    since = checkpoint()
    start(["REMOVE_MODERATOR=nobody", "MODERATOR_NAME=mod2", "MODERATOR_PASSWORD=mod2 password"])
    expect since.exit_codes() == [2]

    start(["REMOVE_MODERATOR=", "MODERATOR_NAME=mod", "MODERATOR_PASSWORD=mod password"])
    for name in ["mod", "mod2"] { expect log_in(name).get("/flags").status() == 200 }
  })
}

test "a moderator who's removed can still sell, until they're struck" {
  with_server(() => {
    (product, ann, former) = (add_product(), new_seller("ann"), log_in("mod"))
    start(["MODERATOR_NAME=mod2", "MODERATOR_PASSWORD=mod2 password"])
    expect approve(former, "mod").status() == 200
    post_offer(former, product, 9_000)
    post_offer(ann, product, 10_000)

    start(["REMOVE_MODERATOR=mod"])
    change(former, product, `{"price":8000}`)
    expect lowest(product) == ("mod", 8_000)
    expect log_in("mod2").post("/strikes", strike_body("mod")).status() == 201
    expect lowest(product) == ("ann", 10_000)
  })
}
