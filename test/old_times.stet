// Starts the built server on data that was saved by the last build that took any year. There Ann's
// offer has a coupon and a strike, which both run from the year -1 to the year 10000.
import exec
import io
import json
import settings
import ./harness { Created, check, signed_in, start, status_of }

const old_data = embed "before_year_limit/"
const early = "-000001-12-31T15:00:00.000Z"
const late = "+010000-01-01T08:59:59.000Z"

fn main() {
  io.make_folders("data")
  for (name, bytes) in old_data { io.save("data/{name}", bytes) }

  url = settings.url("URL") else panic("URL isn't set")
  server = start()
  (ann, moderator) = (signed_in(url, "/login", "ann"), signed_in(url, "/login", "mod"))
  water = json.parse(ann.get("/products").body).at("products").item(0).at("id").text()

  check("a new price", status_of(ann, "PATCH", water, `{"price":9000}`) == 200)
  offer = json.parse(ann.get("/products/{water}/offer").body)
  coupons = offer.at("terms").at("coupons")
  check("the coupon's start", coupons.item(0).at("starts_at").text() == early)
  check("the coupon's end", coupons.item(0).at("ends_at").text() == late)

  check("the same terms", status_of(ann, "PUT", water, offer.at("terms").json()) == 400)
  resent = "\{\"coupons\":{coupons.json()}}"
  check("the same coupons", status_of(ann, "PATCH", water, resent) == 400)
  check("selling out", status_of(ann, "PATCH", water, `{"stock":0}`) == 200)

  record = json.parse(ann.get("/strikes").body)
  strike = record.at("strikes").item(0)
  check("the strike's start", strike.at("from").text() == early)
  check("the strike's end", strike.at("to").text() == late)
  id = strike.at("id").text()
  _ = moderator.post_json<Created>("/strikes/{id}/end", "\{}")
  _ = moderator.post_json<Created>("/strikes/{id}/withdraw", "\{}")

  if exec.stop(server, :term, 10s) is not :exited(0) { panic("the server didn't stop cleanly") }
}
