// Announcing a sale, and how long it runs.
import json
import tasks
import server/scenarios { anonymous, day, move_clock, wait }
import ../main { with_server }
import ./steps { add_product, announce, new_seller, post_offer, sale_path }

with scenarios

test "a sale needs an offer and a near end, and an offer runs one at a time, up to 20 a day" {
  with_server(() => {
    (product, ann) = (add_product(), new_seller("ann"))
    expect announce(ann, product, 10).status() == 404
    post_offer(ann, product, 10_000)
    expect announce(ann, product, 0).status() == 400
    for ends_at in ["2027-03-01T08:00:00Z", "2027-05-31T09:00:00Z", "9999-01-01T00:00:00Z"] {
      body = json.object().put("percent_off", 10).put("ends_at", ends_at).finish()
      expect ann.post("{product}/sales", body).status() == 400
    }

    for _ in 0..20 {
      sale = sale_path(announce(ann, product, 10))
      expect announce(ann, product, 10).status() == 409
      expect ann.post("{sale}/end", "").status() == 200
      wait(1s)
    }

    expect announce(ann, product, 10).status() == 429
    move_clock(23h)
    expect announce(ann, product, 10).status() == 429
    move_clock(1h)
    expect announce(ann, product, 10).status() == 201
  })
}

test "a banner of nearly 90 days is shown as it was announced, under its own product alone" {
  with_server(() => {
    (product, other, ann) = (add_product(), add_product(), new_seller("ann"))
    for path in [product, other] { post_offer(ann, path, 10_000, pack_size: 6) }
    banner = ann.post("{product}/sales", `{"percent_off":35,"ends_at":"2027-05-30T09:00:00Z"}`)
    expect banner.int_at("percent_off") == 35 and banner.is_time_near("starts_at", 0s)
    expect banner.text_at("ends_at") == "2027-05-30T09:00:00.000Z"
    expect "/products/{banner.text_at("product")}" == product

    expect anonymous().get("{product}/sales").json_at("sales.0.sale") == banner.body
    expect anonymous().get("{other}/sales").int_at("sales.size") == 0
    expect ann.post("{other}/sales", `{"percent_off":35,"ends_at":"2027-05-30T10:00:00Z"}`).status()
      == 400
    expect announce(ann, other, 10).status() == 201
  })
}

test "of two sales that are announced at once, only one starts" {
  with_server(() => {
    (product, ann) = (add_product(), new_seller("ann"))
    post_offer(ann, product, 10_000)
    statuses =
      simulate(only: [], () => tasks.map_index(2, _ => announce(ann, product, 10).status()))
    expect statuses.sorted() == [201, 409]
  })
}

test "a sale is running until its end" {
  with_server(() => {
    (product, ann) = (add_product(), new_seller("ann"))
    post_offer(ann, product, 10_000)
    sale = sale_path(announce(ann, product, 10, lasts: day * 61))
    expect anonymous().get(sale).json_at("is_running") == "true"
    move_clock(day * 61 - 1h)
    expect anonymous().get(sale).json_at("is_running") == "true"
    move_clock(1h)
    expect anonymous().get(sale).json_at("is_running") == "false"
    expect anonymous().get("/sales/nothing").status() == 404
    expect anonymous().get("/products/nothing/sales").status() == 404
  })
}

test "a page has up to 50 of a product's sales" {
  with_server(() => {
    product = add_product()
    expect anonymous().get("{product}/sales?limit=50").status() == 200
    expect anonymous().get("{product}/sales?limit=51").status() == 400
  })
}
