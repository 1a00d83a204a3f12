// Checks the built server's flags at the largest amounts, and that a shopper sees none.
import json
import ./harness { anonymous, check, log_in, start, stop }
import ./largest_market { largest, save_market, sellers }

fn main() {
  product = save_market()
  server = start()
  moderator = log_in("mod")

  flags = json.parse(moderator.get("/flags").body)
  check(
    "the last flag",
    flags.at("flags").item(sellers - 1).at("raise").at("raised_price").int() > largest - sellers,
  )

  flagged: Url = "/products/{product}/sales?flagged=true&limit=50&quantity=10000"
  reports = json.parse(moderator.get(flagged).body)
  for i in 0..sellers {
    beside = reports.at("sales").item(i).at("raise").json()
    check("the raise beside a verdict", beside == flags.at("flags").item(i).at("raise").json())
  }

  shopper = anonymous()
  public = json.parse(shopper.get("/products/{product}/sales?limit=50").body)
  check(
    "no raise for a shopper",
    public.at("sales").item(0).at("raise").at("at").opt_text() is none,
  )

  stop(server)
}
