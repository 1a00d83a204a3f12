// A scene runs the real server on a simulated network, disk and clock. The ones here are about
// the server as a whole, and those on a single topic are in scenes/.
import server/access_test { Customer }
import server/request_search
import server/scenarios { anonymous, day }
import ./scenes/steps { add_product, announce, change, log_in, new_seller, post_offer, strike }

with scenarios

pub fn with_server(scene: fn()) {
  scenarios.run(main, settings: ["MODERATOR_NAME=mod", "MODERATOR_PASSWORD=mod password"], scene)
}

test "anyone can ask whether the server is up" {
  with_server(() => { expect anonymous().get("/healthz").status() == 200 })
}

fn set_up_seller(name: Str) -> Customer {
  (product, seller, spare) = (add_product(), new_seller(name), log_in(name))
  post_offer(seller, product, 5_900, fee: 3_000)
  change(seller, product, `{"coupons":[{"code":"A","kind":"cart","off":{"percent":10}}]}`)
  expect announce(seller, product, 10, lasts: day * 61).status() == 201
  _ = strike(name, product, Clock.now() - 1h, Clock.now() - 1m)
  Customer {
    people: [seller],
    staff: [log_in("mod")],
    staff_only: ["POST /products", "POST /approvals", "GET /flags", "POST /strikes/*"],
    leavers: [(spare, spare.new_request("POST", "/logout", ""))],
  }
}

test "no seller can change another's data, or use a moderator's routes" {
  set_time_limit(5m)

  // The catalog, its prices and the strikes are public, and any seller may offer any product.
  access_test.run(with_server, set_up_seller, [
    :shared("GET /products"),
    :shared("GET /products/:product/offers"),
    :shared("GET /products/:product/history"),
    :shared("GET /products/:product/sales"),
    :shared("GET /sales/:id"),
    :shared("GET /strikes"),
    :shared_input("/products/:product/offer", "product"),
    :shared_input("POST /products/:product/sales", "product"),
  ])
}

// This sends thousands of generated requests, and fails if one breaks a rule in state.stet, causes
// a panic or gets a 500.
test "no sequence of requests breaks a rule" (seed: request_search.Seed) {
  request_search.run(with_server, seed, set_up_seller)
}
