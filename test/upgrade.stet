// Starts the built server on data that was saved by the last build before approvals. There Ann has
// an offer of the first of two products, and Bo has only an account.
import exec
import io
import json
import settings
import ./harness { check, signed_in, start, status_of }

const old_data = embed "before_approvals/"
const terms = `{"price":9000,"pack_size":1,"stock":1,"shipping":{"fee":0}}`

fn main() {
  io.make_folders("data")
  for (name, bytes) in old_data { io.save("data/{name}", bytes) }

  url = settings.url("URL") else panic("URL isn't set")
  server = start()
  (ann, bo) = (signed_in(url, "/login", "ann"), signed_in(url, "/login", "bo"))
  catalog = json.parse(ann.get("/products").body)
  water = catalog.at("products").item(0).at("id").text()
  tea = catalog.at("products").item(1).at("id").text()

  check("a change to an old offer", status_of(ann, "PATCH", water, `{"price":9000}`) == 200)
  check("an old seller's new offer", status_of(ann, "PUT", tea, terms) == 200)
  check("an old account that never sold", status_of(bo, "PUT", water, terms) == 403)

  if exec.stop(server, :term, 10s) is not :exited(0) { panic("the server didn't stop cleanly") }
}
