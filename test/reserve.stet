// Fills the built server's memory with posts that are small enough for its reserve, to check that
// they leave the reserve for selling out, and for removing a moderator.
import exec
import settings
import tasks
import web
import ./harness { Created, check, new_seller, signed_in, start, status_of }

const rivals = 32
const daily_changes = 600

// The memory in use wavers, so a few offers could sell out even with the reserve used up.
const offers = 500

const coupon = `{"code":"A","kind":"cart","off":{"won":1}}`

fn small_terms(price: Int) -> Text {
  "\{\"price\":{price},\"pack_size\":1,\"stock\":1,\"shipping\":\{\"fee\":0},\"coupons\":[{coupon}]}"
}

// Posts new prices for one offer after another, within their quotas, until one gets 507.
fn fill(seller: web.Client, method: Literal, products: [Text]) {
  for product in products {
    for price in 1..daily_changes {
      status = status_of(seller, method, product, small_terms(price))
      if status == 507 { return }
      if status != 200 { panic("a post got {status} while there was room") }
    }
  }

  panic("the server never filled up")
}

fn main() {
  url = settings.url("URL") else panic("URL isn't set")
  var server = start(memory: "64M")
  moderator = signed_in(url, "/login", "mod")
  ann = new_seller(url, moderator, "ann")
  var products = List<Text>()
  for _ in 0..offers {
    product = moderator.post_json<Created>("/products", `{"name":"Tea","unit":"bag"}`).id
    check("the first terms", status_of(ann, "PUT", product, small_terms(10_000)) == 200)
    products.push(product)
  }

  others = List.filled_by(rivals, number => new_seller(url, moderator, "rival{number}"))
  _ = tasks.map_index(rivals, number => fill(others[number], "PUT", products))

  // Ann's new price is refused too, once she's taken any room that has been freed since.
  fill(ann, "PATCH", products)
  for product in products {
    check("selling out with no room", status_of(ann, "PATCH", product, `{"stock":0}`) == 200)
  }

  _ = exec.stop(server, :kill, 0s)
  server = start(memory: "64M", removed_moderator: "mod")
  :response(flags) =
    moderator.send("/flags", web.Request {}) else panic("the server didn't respond")
  check("removing a moderator with no room", flags.status == 403)

  if exec.stop(server, :term, 10s) is not :exited(0) { panic("the server didn't stop cleanly") }
}
