// Uses all of a seller's quota for a day on the built server, first on stock and then on prices.
import json
import tasks
import web
import ./harness { add_product, check, log_in, new_seller, offer_path, start, status_of, stop }

const offers = 120
const first_terms = `{"price":10000,"pack_size":1,"stock":1000,"shipping":{"fee":0}}`

// Makes this many changes to a field, to each offer in turn. Each is one under that offer's last.
fn count_down(seller: web.Client, products: [Text], changes: Int, field: Literal, from: Int) {
  _ = tasks.map_index(offers, offer => {
    for n in offer..changes by offers {
      patch = json.object().put(field, from - n / offers).finish()
      check(
        "a change within the quota",
        status_of(seller, "PATCH", offer_path(products[offer]), patch) == 200,
      )
    }
  })
}

fn main() {
  server = start()
  moderator = log_in("mod")
  cy = new_seller(moderator, "cy")
  var products = List<Text>()
  for _ in 0..offers {
    product = add_product(moderator)
    check("the first terms", status_of(cy, "PUT", offer_path(product), first_terms) == 200)
    products.push(product)
  }

  tea = products[0]
  count_down(cy, products, 50_000 - offers, "stock", from: 999)
  check("another move of stock", status_of(cy, "PATCH", offer_path(tea), `{"stock":1}`) == 429)
  check("a new price", status_of(cy, "PATCH", offer_path(tea), `{"price":12000}`) == 200)
  shown = json.parse(moderator.get("/products/{tea}/offers").body)
  check("the price that's shown", shown.at("lowest").at("bill").at("delivered").int() == 12_000)

  count_down(cy, products, 9_999, "price", from: 11_999)
  check("another new price", status_of(cy, "PATCH", offer_path(tea), `{"price":13000}`) == 429)
  check("selling out", status_of(cy, "PATCH", offer_path(tea), `{"stock":0}`) == 200)

  stop(server)
}
