// The steps that scenes on several topics share. A product, a sale or a strike is known by its
// path.
import json { Json }
import time
import server/scenarios { Reply, TestClient, anonymous, as_user, day }

// Accounts.

// `path` is /join or /login.
fn send_password(path: Str, name: Str) -> Reply {
  anonymous().post(path, "name={name}&password={name}+password", :form)
}

pub fn join(name: Str) -> TestClient { as_user(name).with_login(send_password("/join", name)) }

// A scene that lets a month pass has to log in again, since a session expires.
pub fn log_in(name: Str) -> TestClient { as_user(name).with_login(send_password("/login", name)) }

pub fn id_of(name: Str) -> Text { send_password("/login", name).text_at("id") }

pub fn approve(moderator: TestClient, name: Str) -> Reply {
  moderator.post("/approvals", json.object().put("name", name).finish())
}

// Joins, and is approved to sell.
pub fn new_seller(name: Str) -> TestClient {
  seller = join(name)
  expect approve(log_in("mod"), name).status() == 200
  seller
}

// Selling.

// Returns the new product's path.
pub fn add_product() -> Text {
  id = log_in("mod").post("/products", `{"name":"생수 2L","unit":"병"}`).text_at("id")
  "/products/{id}"
}

pub const bargain = `{"price":100,"pack_size":1,"stock":1,"shipping":{"fee":0}}`

pub const card_coupon =
  `{"coupons":[{"code":"CARD","kind":"cart","off":{"percent":10},"requires":"card"}]}`

// Posts all of an offer's terms, with 100 packs in stock. Returns the time from which they apply.
pub fn post_offer(
  seller: TestClient,
  product: Str,
  price: Int,
  fee: Int = 0,
  pack_size: Int = 1,
) -> ignorable Moment {
  body = json.object()
    .put("price", price)
    .put("pack_size", pack_size)
    .put("stock", 100)
    .object("shipping", json.object().put("fee", fee))

  posted = seller.put("{product}/offer", body.finish())
  expect posted.status() == 200
  moment(posted, "since")
}

// Changes some of an offer's terms. Returns the time from which they apply.
pub fn change(seller: TestClient, product: Str, patch: Str) -> ignorable Moment {
  changed = seller.patch("{product}/offer", patch)
  expect changed.status() == 200
  moment(changed, "since")
}

pub fn announce(
  seller: TestClient,
  product: Str,
  percent_off: Int,
  lasts: Duration = day * 7,
) -> Reply {
  body = json.object().put("percent_off", percent_off).put("ends_at", Clock.now() + lasts)
  seller.post("{product}/sales", body.finish())
}

pub fn sale_path(announced: Reply) -> Text {
  expect announced.status() == 201
  "/sales/{announced.text_at("id")}"
}

// Strikes.

// `product` is a path.
pub fn strike_body(
  seller: Str,
  product: Str? = none,
  from: Moment? = none,
  to: Moment? = none,
  reason: Str = "Orders were cancelled",
) -> Text {
  var body = json.object().put("seller", id_of(seller)).put("reason", reason)
  if product is some(path) { body = body.put("product", path.trim_prefix("/products/")) }
  if from is some(start) { body = body.put("from", start) }
  if to is some(end) { body = body.put("to", end) }
  body.finish()
}

// Returns the new strike's path.
pub fn strike(seller: Str, product: Str? = none, from: Moment? = none, to: Moment? = none) -> Text {
  made = log_in("mod").post("/strikes", strike_body(seller, product, from, to))
  expect made.status() == 201
  "/strikes/{made.text_at("id")}"
}

// `action` is "end" or "withdraw".
pub fn amend(strike: Str, action: Str) -> Reply {
  amended = log_in("mod").post("{strike}/{action}", "")
  expect amended.status() == 200
  amended
}

// Reading replies.

pub fn history(product: Str, query: Str = "") -> Reply {
  anonymous().get("{product}/history?{query}")
}

pub fn moment(reply: Reply, field: Str) -> Moment {
  time.parse(reply.text_at(field)) else panic("it isn't a time")
}

// The seller and the delivered price of the lowest offer.
pub fn lowest(product: Str, query: Str = "") -> (Text, Int) {
  reply = anonymous().get("{product}/offers?{query}")
  (reply.text_at("lowest.seller.name"), reply.int_at("lowest.bill.delivered"))
}

// The seller and the delivered price of each period of a history.
pub fn periods(history: Reply) -> List<(Text, Int)> {
  List.filled_by(history.int_at("periods.size"), i => {
    (history.text_at("periods.{i}.seller.name"), history.int_at("periods.{i}.bill.delivered"))
  })
}

// A sale's verdict, bill, usual price and percent saved.
pub fn verdict(sale: Str) -> (Text, Int?, Int?, Int?) {
  found = anonymous().get(sale)
  (
    found.text_at("verdict"),
    if found.json_at("bill") == "null" { none } else { found.int_at("bill.delivered") },
    found.json_at("usual").to_int(),
    found.json_at("percent_saved").to_int(),
  )
}

// These are declared again here, so that a change to the server's replies can't go unnoticed.
pub data Raise is Json { at: Moment, usual_price: Int, raised_price: Int, with_shipping: Bool }

pub data Shift is Json {
  at: Moment,
  usual_goods: Int,
  goods: Int,
  usual_shipping: Int,
  shipping: Int,
}

pub data Flags { raise: Raise? = none, shift: Shift? = none }

// The flags beside a moderator's verdict, or those of a list's item such as "flags.0.".
pub fn flags_in(reply: Reply, item: Str = "") -> Flags {
  Flags {
    raise: json.decode_strict<Raise?>(reply.json_at("{item}raise")),
    shift: json.decode_strict<Shift?>(reply.json_at("{item}shipping_shift")),
  }
}

pub fn says_struck(reply: Reply) -> Bool {
  expect reply.status() == 200
  json.decode<Bool>(reply.json_at("struck"))
}

// The paths of the strikes on a page of the record.
pub fn strikes_on(page: Reply) -> List<Text> {
  List.filled_by(page.int_at("strikes.size"), i => "/strikes/{page.text_at("strikes.{i}.id")}")
}
