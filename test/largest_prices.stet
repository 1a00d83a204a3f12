// Checks the built server's offers, histories, verdicts and strikes at the largest amounts.
import json
import web
import ./harness { Created, check, log_in, start, stop }
import ./largest_market { daily_changes, largest, perk, save_market, sellers, strike_lowest }

fn low_of(client: web.Client, product: Str, as_posted: Bool = false) -> Int {
  history =
    client.get("/products/{product}/history?quantity=10000&limit=5000&as_posted={as_posted}")
  json.parse(history.body).at("low").at("bill").at("delivered").int()
}

fn main() {
  product = save_market()
  server = start()
  moderator = log_in("mod")

  cheapest = (2 * largest - (sellers - 1)) * 10_000
  offers = json.parse(
    moderator.get(
      "/products/{product}/offers?quantity=10000&perk={perk(17)}&perk={perk(18)}&perk={perk(19)}"
    ).body
  )
  check("the lowest offer", offers.at("lowest").at("bill").at("delivered").int() == cheapest - 57)

  low = low_of(moderator, product)
  check("the historic low", low == cheapest - (daily_changes - 1) * 1_000_000 * 10_000)

  sales = json.parse(moderator.get("/products/{product}/sales?quantity=10000").body)
  check(
    "a new seller's verdict",
    sales.at("sales").item(sellers - 1).at("verdict").text() == "unproven",
  )

  strike = strike_lowest(moderator, product)
  check("the next seller's low", low_of(moderator, product) == low + 10_000)
  check("the low as posted", low_of(moderator, product, as_posted: true) == low)
  _ = moderator.post_json<Created>("/strikes/{strike}/withdraw", "\{}")
  check("the low once it's withdrawn", low_of(moderator, product) == low)

  stop(server)
}
