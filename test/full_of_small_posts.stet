// Fills the built server's memory with posts that are small enough for its reserve, to check that
// they leave the reserve for selling out, and for removing a moderator.
import tasks
import web
import ./harness {
  add_product, check, kill, log_in, new_seller, offer_path, start, status_of, stop,
}

const rivals = 32
const daily_changes = 600

// The memory in use wavers, so a few offers could sell out even with the reserve used up.
const offers = 500

const coupon = `{"code":"A","kind":"cart","off":{"won":1}}`

fn small_terms(price: Int) -> Text {
  "\{\"price\":{price},\"pack_size\":1,\"stock\":1,\"shipping\":\{\"fee\":0},\"coupons\":[{coupon}]}"
}

// Posts new prices for one offer after another, within their quotas, until one gets 507.
fn fill(seller: web.Client, method: Literal, products: [Text]) {
  for product in products {
    for price in 1..daily_changes {
      status = status_of(seller, method, offer_path(product), small_terms(price))
      if status == 507 { return }
      if status != 200 { panic("a post got {status} while there was room") }
    }
  }

  panic("the server never filled up")
}

fn main() {
  var server = start(memory: "64M")
  moderator = log_in("mod")
  ann = new_seller(moderator, "ann")
  var products = List<Text>()
  for _ in 0..offers {
    product = add_product(moderator)
    check("the first terms", status_of(ann, "PUT", offer_path(product), small_terms(10_000)) == 200)
    products.push(product)
  }

  others = List.filled_by(rivals, number => new_seller(moderator, "rival{number}"))
  _ = tasks.map_index(rivals, number => fill(others[number], "PUT", products))

  // Ann's new price is refused too, once she's taken any room that has been freed since.
  fill(ann, "PATCH", products)
  for product in products {
    check(
      "selling out with no room",
      status_of(ann, "PATCH", offer_path(product), `{"stock":0}`) == 200,
    )
  }

  kill(server)
  server = start(memory: "64M", removed_moderator: "mod")
  check("removing a moderator with no room", status_of(moderator, "GET", "/flags") == 403)

  stop(server)
}
