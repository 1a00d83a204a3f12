// These tests run the real server on a simulated network, disk and clock.
import server/access_test { Customer }
import server/request_search
import server/scenarios { Reply, TestClient, anonymous, as_user, day, kill, start, wait }

with scenarios

fn with_server(scene: fn()) {
  scenarios.run(main, settings: ["MODERATOR_NAME=mod", "MODERATOR_PASSWORD=mod password"], scene)
}

fn sign_up(name: Str) -> TestClient {
  as_user(name).with_login(anonymous().post("/join", "name={name}&password={name}+password", :form))
}

fn log_in(name: Str) -> TestClient {
  as_user(name)
    .with_login(anonymous().post("/login", "name={name}&password={name}+password", :form))
}

// Returns the new product's path.
fn add_product() -> Text {
  id = log_in("mod").post("/products", `{"name":"생수 2L","unit":"병"}`).text_at("id")
  "/products/{id}"
}

test "moderators add products, and anyone can page through them after a crash" {
  with_server(() => {
    tea = `{"name":"Tea","unit":"bag"}`
    expect anonymous().post("/products", tea).status() == 401
    expect sign_up("ann").post("/products", tea).status() == 403
    expect log_in("mod").post("/products", `{"name":" ","unit":"bag"}`).status() == 400
    _ = add_product()
    expect log_in("mod").post("/products", tea).status() == 201

    kill()
    start([])
    first = anonymous().get("/products?limit=1")
    expect first.text_at("products.0.name") == "생수 2L"
    second = anonymous().get("/products?limit=1&cursor={first.text_at("next")}")
    expect second.text_at("products.0.name") == "Tea" and second.json_at("next") == "null"
  })
}

fn set_up_seller(name: Str) -> Customer {
  _ = add_product()
  Customer { people: [sign_up(name)], staff: [log_in("mod")], staff_only: ["POST /products"] }
}

test "no seller can change another's data, or use a moderator's routes" {
  set_time_limit(5m)
  access_test.run(with_server, set_up_seller, [:shared("GET /products")])
}

// This sends thousands of generated requests, and fails if one breaks a rule in state.stet, causes
// a panic or gets a 500.
test "no sequence of requests breaks a rule" (seed: request_search.Seed) {
  request_search.run(with_server, seed, set_up_seller)
}
