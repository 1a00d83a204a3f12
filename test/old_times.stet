// Starts the built server on data that was saved by the last build that took any year. There Ann's
// offer has a coupon and a strike, which both run from the year -1 to the year 10000.
import json
import ./harness { Created, check, log_in, offer_path, restore, start, status_of, stop }

const old_data = embed "before_year_limit/"
const early = "-000001-12-31T15:00:00.000Z"
const late = "+010000-01-01T08:59:59.000Z"

fn main() {
  restore(old_data)
  server = start()
  (ann, moderator) = (log_in("ann"), log_in("mod"))
  water = json.parse(ann.get("/products").body).at("products").item(0).at("id").text()

  check("a new price", status_of(ann, "PATCH", offer_path(water), `{"price":9000}`) == 200)
  offer = json.parse(ann.get("/products/{water}/offer").body)
  coupons = offer.at("terms").at("coupons")
  check("the coupon's start", coupons.item(0).at("starts_at").text() == early)
  check("the coupon's end", coupons.item(0).at("ends_at").text() == late)

  check("the same terms", status_of(ann, "PUT", offer_path(water), offer.at("terms").json()) == 400)
  resent = "\{\"coupons\":{coupons.json()}}"
  check("the same coupons", status_of(ann, "PATCH", offer_path(water), resent) == 400)
  check("selling out", status_of(ann, "PATCH", offer_path(water), `{"stock":0}`) == 200)

  record = json.parse(ann.get("/strikes").body)
  strike = record.at("strikes").item(0)
  check("the strike's start", strike.at("from").text() == early)
  check("the strike's end", strike.at("to").text() == late)
  id = strike.at("id").text()
  _ = moderator.post_json<Created>("/strikes/{id}/end", "\{}")
  _ = moderator.post_json<Created>("/strikes/{id}/withdraw", "\{}")

  stop(server)
}
