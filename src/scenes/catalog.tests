// Adding products and listing them.
import server/scenarios { anonymous, kill, start }
import ../main { with_server }
import ./steps { add_product, log_in, new_seller }

with scenarios

test "moderators add products, and anyone can page through them after a crash" {
  with_server(() => {
    tea = `{"name":"Tea","unit":"bag"}`
    expect anonymous().post("/products", tea).status() == 401
    expect new_seller("ann").post("/products", tea).status() == 403
    expect log_in("mod").post("/products", `{"name":" ","unit":"bag"}`).status() == 400
    _ = add_product()
    expect log_in("mod").post("/products", tea).status() == 201

    kill()
    start([])
    first = anonymous().get("/products?limit=1")
    expect first.text_at("products.0.name") == "생수 2L"
    second = anonymous().get("/products?limit=1&cursor={first.text_at("next")}")
    expect second.text_at("products.0.name") == "Tea" and second.json_at("next") == "null"
  })
}
