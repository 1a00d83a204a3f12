// Starts the built server on data that was saved by the last build before approvals. There Ann has
// an offer of the first of two products, and Bo has only an account.
import json
import ./harness { check, log_in, offer_path, restore, start, status_of, stop }

const old_data = embed "before_approvals/"
const terms = `{"price":9000,"pack_size":1,"stock":1,"shipping":{"fee":0}}`

fn main() {
  restore(old_data)
  server = start()
  (ann, bo) = (log_in("ann"), log_in("bo"))
  catalog = json.parse(ann.get("/products").body)
  water = catalog.at("products").item(0).at("id").text()
  tea = catalog.at("products").item(1).at("id").text()

  check(
    "a change to an old offer",
    status_of(ann, "PATCH", offer_path(water), `{"price":9000}`) == 200,
  )
  check("an old seller's new offer", status_of(ann, "PUT", offer_path(tea), terms) == 200)
  check("an old account that never sold", status_of(bo, "PUT", offer_path(water), terms) == 403)

  stop(server)
}
