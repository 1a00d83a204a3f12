// Fills the built server's memory with the largest posts. The cheapest seller of a product then
// sells out, and the next is struck.
import json
import ./harness { add_product, check, log_in, new_seller, offer_path, start, status_of, stop }
import ./largest_market { daily_changes, largest_terms, save_market, sellers, strike_lowest }

fn main() {
  product = save_market()
  server = start(memory: "64M")
  moderator = log_in("mod")
  cheapest = log_in("seller{sellers - 1}")
  rival = new_seller(moderator, "rival")
  var other = "", posts = 0
  loop {
    if posts % daily_changes == 0 { other = add_product(moderator) }

    posts += 1
    status = status_of(rival, "PUT", offer_path(other), json.encode(largest_terms(posts)))
    if status == 507 { break }
    check("a post while there's room", status == 200)
  }

  // The store's reserve is only for small rows, and these coupons are the largest.
  sold_out = `{"stock":0,"coupons":[]}`
  check(
    "selling out with no room",
    status_of(cheapest, "PATCH", offer_path(product), sold_out) == 200,
  )
  offers = json.parse(moderator.get("/products/{product}/offers").body)
  check("the offers that are left", offers.at("count").int() == sellers - 1)

  _ = strike_lowest(moderator, product)
  left = json.parse(moderator.get("/products/{product}/offers").body)
  check("a strike with no room", left.at("count").int() == sellers - 2)

  stop(server)
}
