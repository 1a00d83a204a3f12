// A product's lowest price over time, its low and its usual price.
import json
import server/scenarios { day, move_clock, wait }
import ../main { with_server }
import ./steps { add_product, change, history, new_seller, periods, post_offer }

with scenarios

test "the history follows the lowest offer, and one that's out of stock sets no low" {
  with_server(() => {
    (product, ann, bo) = (add_product(), new_seller("ann"), new_seller("bo"))
    expect history(product).json_at("low") == "null"
    post_offer(ann, product, 10_000, fee: 2_500)
    wait(1h)
    post_offer(bo, product, 12_000)
    wait(1h)
    change(bo, product, `{"price":100,"stock":0}`)
    wait(1h)
    change(ann, product, `{"price":11000}`)

    all = history(product)
    expect periods(all) == [("ann", 12_500), ("bo", 12_000), ("ann", 12_500), ("ann", 13_500)]
    expect all.int_at("low.bill.delivered") == 12_000 and all.text_at("low.seller.name") == "bo"
    expect all.text_at("low.at") == all.text_at("periods.1.from")
    for i in 0..3 {
      expect all.text_at("periods.{i}.to") == all.text_at("periods.{i + 1}.from")
    }

    anns = history(product, "quantity=2&seller={all.text_at("periods.0.seller.id")}")
    expect periods(anns) == [("ann", 22_500), ("ann", 24_500)] and anns.int_at("quantity") == 2

    recent = history(product, "from=2027-03-01T11:30:00Z&to=2999-01-01T00:00:00Z")
    expect periods(recent) == [("ann", 12_500), ("ann", 13_500)]
    expect recent.int_at("low.bill.delivered") == 12_500
    expect recent.is_time_near("periods.1.to", 0s)

    latest = history(product, "limit=2")
    rest = history(product, "limit=2&to={latest.text_at("earlier")}")
    expect periods(rest) + periods(latest) == periods(all)
    expect latest.json_at("low") == all.json_at("low") and rest.json_at("earlier") == "null"

    expect history(product, "seller=nobody").status() == 404
    expect history(product, "to=1969-01-01T00:00:00Z").status() == 400
  })
}

test "a seller's usual price goes by time in stock over 30 days, and not by posts" {
  with_server(() => {
    (product, ann) = (add_product(), new_seller("ann"))
    post_offer(ann, product, 10_000)
    move_clock(day * 5)
    for stock in 1..=20 {
      change(ann, product, json.object().put("price", 20_000).put("stock", stock).finish())
      move_clock(1h)
    }

    change(ann, product, `{"stock":0}`)
    move_clock(day * 20)
    expect history(product).int_at("usual") == 10_000
    move_clock(day * 9)
    expect history(product).int_at("usual") == 20_000
    move_clock(day * 2)
    expect history(product).json_at("usual") == "null"
  })
}
