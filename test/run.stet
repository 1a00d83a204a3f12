// Checks the built server, for what a simulation can't show: real sockets and files, with
// the largest amounts, sellers who use a whole day's quota with as many coupons as they may, and
// memory that fills up.
import json { Json }
import tasks
import web
import ./harness {
  Created, add_product, anonymous, check, kill, log_in, new_seller, offer_path, start, status_of,
  stop,
}

data Off { won: Int }
data Coupon { code: Text, kind: Text, off: Off, stacks: Bool, requires: Text }
data Shipping { fee: Int, packs_per_parcel: Int }

data Terms is Json {
  price: Int,
  pack_size: Int,
  stock: Int,
  shipping: Shipping,
  coupons: List<Coupon>,
}

const sellers = 8
const daily_changes = 600
const largest = 1_000_000_000

fn perk(number: Int) -> Text { number.zero_pad(64) }

// Each coupon needs a perk of its own. The best three take 19, 20 and 18 won off.
fn largest_terms(price: Int) -> Terms {
  coupons = List.filled_by(20, i => {
    kind = ["item", "cart", "shipping"][i % 3]
    Coupon { code: perk(i), kind, off: Off { won: i + 1 }, stacks: true, requires: perk(i) }
  })

  shipping = Shipping { fee: largest, packs_per_parcel: 1 }
  Terms { price, pack_size: 1, stock: largest, shipping, coupons }
}

// Raises the price by steps to the largest, less `number` won, and then announces a sale.
fn sell(moderator: web.Client, product: Str, number: Int) {
  seller = new_seller(moderator, "seller{number}")
  for step in reverse 0..daily_changes {
    body = json.encode(largest_terms(largest - number - step * 1_000_000))
    _ = seller.request("/products/{product}/offer", web.Request {
      method: "PUT",
      body: :json(body),
    })
  }

  sale = json.object().put("percent_off", 50).put("ends_at", Clock.now() + 1h).finish()
  _ = seller.post_json<Created>("/products/{product}/sales", sale)
}

fn low_of(api: web.Client, product: Str, as_posted: Bool = false) -> Int {
  history = api.get("/products/{product}/history?quantity=10000&limit=5000&as_posted={as_posted}")
  json.parse(history.body).at("low").at("bill").at("delivered").int()
}

// Strikes all that the seller of the lowest offer ever posted, for the longest reason.
fn strike_lowest(moderator: web.Client, product: Str) -> Text {
  offers = json.parse(moderator.get("/products/{product}/offers").body)
  strike = json.object()
    .put("seller", offers.at("lowest").at("seller").at("id").text())
    .put("from", Moment.epoch())
    .put("reason", "\u{1F4B8}".repeat(200))
  moderator.post_json<Created>("/strikes", strike.finish()).id
}

// A rival posts until there's no room. The cheapest seller of the product then sells out, and the
// next is struck.
fn sell_out_when_full(product: Str) {
  moderator = log_in("mod")
  cheapest = log_in("seller{sellers - 1}")
  rival = new_seller(moderator, "rival")
  var other = "", posts = 0
  loop {
    if posts % daily_changes == 0 { other = add_product(moderator) }

    posts += 1
    status = status_of(rival, "PUT", offer_path(other), json.encode(largest_terms(posts)))
    if status == 507 { break }
    check("a post while there's room", status == 200)
  }

  // The store's reserve is only for small rows, and these coupons are the largest.
  sold_out = `{"stock":0,"coupons":[]}`
  check(
    "selling out with no room",
    status_of(cheapest, "PATCH", offer_path(product), sold_out) == 200,
  )
  offers = json.parse(moderator.get("/products/{product}/offers").body)
  check("the offers that are left", offers.at("count").int() == sellers - 1)

  _ = strike_lowest(moderator, product)
  left = json.parse(moderator.get("/products/{product}/offers").body)
  check("a strike with no room", left.at("count").int() == sellers - 2)
}

fn main() {
  var server = start()
  api = log_in("mod")
  product = add_product(api)
  _ = tasks.map_index(sellers, number => sell(api, product, number))

  kill(server)
  server = start()

  cheapest = (2 * largest - (sellers - 1)) * 10_000
  offers = json.parse(
    api.get(
      "/products/{product}/offers?quantity=10000&perk={perk(17)}&perk={perk(18)}&perk={perk(19)}"
    ).body
  )
  check("the lowest offer", offers.at("lowest").at("bill").at("delivered").int() == cheapest - 57)

  low = low_of(api, product)
  check("the historic low", low == cheapest - (daily_changes - 1) * 1_000_000 * 10_000)

  sales = json.parse(api.get("/products/{product}/sales?quantity=10000").body)
  check(
    "a new seller's verdict",
    sales.at("sales").item(sellers - 1).at("verdict").text() == "unproven",
  )

  flags = json.parse(api.get("/flags").body)
  check(
    "the last flag",
    flags.at("flags").item(sellers - 1).at("raise").at("raised_price").int() > largest - sellers,
  )

  flagged: Url = "/products/{product}/sales?flagged=true&limit=50&quantity=10000"
  reports = json.parse(api.get(flagged).body)
  for i in 0..sellers {
    beside = reports.at("sales").item(i).at("raise").json()
    check("the raise beside a verdict", beside == flags.at("flags").item(i).at("raise").json())
  }

  shopper = anonymous()
  public = json.parse(shopper.get("/products/{product}/sales?limit=50").body)
  check(
    "no raise for a shopper",
    public.at("sales").item(0).at("raise").at("at").opt_text() is none,
  )

  strike = strike_lowest(api, product)
  check("the next seller's low", low_of(api, product) == low + 10_000)
  check("the low as posted", low_of(api, product, as_posted: true) == low)
  _ = api.post_json<Created>("/strikes/{strike}/withdraw", "\{}")
  check("the low once it's withdrawn", low_of(api, product) == low)

  kill(server)
  server = start(memory: "64M")
  sell_out_when_full(product)

  stop(server)
}
