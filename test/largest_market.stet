// What three scripts start from: sellers who use an offer's whole quota for a day, at the largest
// amounts and with as many coupons as they may.
import json { Json }
import tasks
import web
import ./harness { Created, add_product, kill, log_in, new_seller, offer_path, start }

pub data Off { won: Int }
pub data Coupon { code: Text, kind: Text, off: Off, stacks: Bool, requires: Text }
pub data Shipping { fee: Int, packs_per_parcel: Int }

pub data Terms is Json {
  price: Int,
  pack_size: Int,
  stock: Int,
  shipping: Shipping,
  coupons: List<Coupon>,
}

pub const sellers = 8
pub const daily_changes = 600
pub const largest = 1_000_000_000

pub fn perk(number: Int) -> Text { number.zero_pad(64) }

// Each coupon needs a perk of its own. The best three take 19, 20 and 18 won off.
pub fn largest_terms(price: Int) -> Terms {
  coupons = List.filled_by(20, i => {
    kind = ["item", "cart", "shipping"][i % 3]
    Coupon { code: perk(i), kind, off: Off { won: i + 1 }, stacks: true, requires: perk(i) }
  })

  shipping = Shipping { fee: largest, packs_per_parcel: 1 }
  Terms { price, pack_size: 1, stock: largest, shipping, coupons }
}

// Raises the price by steps to the largest, less `number` won, and then announces a sale.
fn sell(moderator: web.Client, product: Str, number: Int) {
  seller = new_seller(moderator, "seller{number}")
  for step in reverse 0..daily_changes {
    body = json.encode(largest_terms(largest - number - step * 1_000_000))
    _ = seller.request(offer_path(product), web.Request { method: "PUT", body: :json(body) })
  }

  sale = json.object().put("percent_off", 50).put("ends_at", Clock.now() + 1h).finish()
  _ = seller.post_json<Created>("/products/{product}/sales", sale)
}

// Fills a new server with those sellers, and kills it, so that the next start has to read them
// back. Returns their product's id.
pub fn save_market() -> Text {
  server = start()
  moderator = log_in("mod")
  product = add_product(moderator)
  _ = tasks.map_index(sellers, number => sell(moderator, product, number))
  kill(server)
  product
}

// Strikes all that the seller of the lowest offer ever posted, for the longest reason.
pub fn strike_lowest(moderator: web.Client, product: Str) -> Text {
  offers = json.parse(moderator.get("/products/{product}/offers").body)
  strike = json.object()
    .put("seller", offers.at("lowest").at("seller").at("id").text())
    .put("from", Moment.epoch())
    .put("reason", "\u{1F4B8}".repeat(200))
  moderator.post_json<Created>("/strikes", strike.finish()).id
}
