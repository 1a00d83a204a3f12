// Which sales have a raise or a shift, and with what amounts.
import server/scenarios { anonymous, day, move_clock }
import ../main { with_server }
import ./steps {
  Flags, Raise, Shift, add_product, announce, change, flags_in, log_in, moment, new_seller,
  post_offer, sale_path, verdict,
}

with scenarios

// Each sale's flags in `GET /flags`.
fn listed_flags(query: Str = "") -> List<Flags> {
  page = log_in("mod").get("/flags?{query}")
  List.filled_by(page.int_at("flags.size"), i => flags_in(page, "flags.{i}."))
}

test "a raise is held against all of the 30 days before it" {
  with_server(() => {
    (product, ann) = (add_product(), new_seller("ann"))
    post_offer(ann, product, 10_000)
    move_clock(day * 10 + 3h)  // 8,000 would be usual before the raise, but for these 3 hours.
    change(ann, product, `{"price":9000}`)
    move_clock(day * 15 - 2h)
    change(ann, product, `{"price":8000}`)
    move_clock(day * 15 - 1h)
    change(log_in("ann"), product, `{"price":20000}`)
    move_clock(day * 14 - 1h)
    expect announce(log_in("ann"), product, 10).status() == 201
    expect log_in("mod").get("/flags").int_at("flags.0.raise.usual_price") == 9_000
  })
}

test "a fee that's added just before a sale is a raise" {
  with_server(() => {
    product = add_product()
    post_offer(new_seller("ann"), product, 10_000)
    move_clock(day * 40)
    ann = log_in("ann")
    at = post_offer(ann, product, 10_000, fee: 5_000)
    move_clock(day * 10)
    post_offer(ann, product, 10_000)
    expect anonymous().get(sale_path(announce(ann, product, 30))).text_at("verdict") == "fake"

    raise = Raise { at, usual_price: 10_000, raised_price: 15_000, with_shipping: true }
    expect listed_flags(each("", "quantity=10")) == [Flags { raise }]
  })
}

test "a raise with shipping needs 5% of the whole, and one of the label comes first" {
  with_server(() => {
    (price, fee) = each((10_000, 3_650), (10_000, 3_649), (10_500, 3_650))
    product = add_product()
    post_offer(new_seller("ann"), product, 10_000, fee: 3_000)
    move_clock(day * 40)
    ann = log_in("ann")
    at = post_offer(ann, product, price, fee)
    move_clock(day * 5)
    post_offer(ann, product, 10_000, fee: 3_000)
    expect announce(ann, product, 10).status() == 201

    expect listed_flags() == match (price, fee) {
      (10_000, 3_650) => [
        Flags {
          raise: Raise { at, usual_price: 13_000, raised_price: 13_650, with_shipping: true },
        },
      ]
      (10_000, 3_649) => []
      else => [
        Flags {
          raise: Raise { at, usual_price: 10_000, raised_price: 10_500, with_shipping: false },
        },
      ]
    }
  })
}

test "the 5% goes by exact prices, though the ones that are shown are rounded down" {
  with_server(() => {
    // Each is a pack's size and its price.
    (before, after, expected) = each(
      ((500, 4_990), (1, 10), none),
      ((6, 5_999), (1, 1_049), none),
      ((6, 5_999), (1, 1_050), some((999, 1_050))),
      ((3, 1_000), (1, 350), some((333, 350))),
    )

    (product, _) = (add_product(), new_seller("ann"))
    post_offer(log_in("ann"), product, before.1, pack_size: before.0)
    move_clock(day * 40)
    at = post_offer(log_in("ann"), product, after.1, pack_size: after.0)
    expect announce(log_in("ann"), product, 10).status() == 201
    move_clock(day)
    if expected is some((usual_price, raised_price)) {
      raise = Raise { at, usual_price, raised_price, with_shipping: false }
      expect listed_flags() == [Flags { raise }]
    } else {
      expect listed_flags() == []
    }
  })
}

test "a shift is looked for in one of the packs that a sale advertised" {
  with_server(() => {
    (product, ann) = (add_product(), new_seller("ann"))
    post_offer(ann, product, 12_000, pack_size: 6)
    move_clock(day * 20)
    change(ann, product, `{"price":9000,"shipping":{"fee":1500}}`)
    expect announce(ann, product, 25).status() == 201

    moderator = log_in("mod")
    found = moderator.get("/flags")
    expect found.int_at("flags.0.shipping_shift.usual_goods") == 12_000
    expect found.int_at("flags.0.shipping_shift.goods") == 9_000
    expect moderator.get("/flags?quantity=1").body == found.body  // One unit takes a whole pack.
  })
}

test "a banner that goes up over another pack changes no verdict, and hides no flag" {
  with_server(() => {
    (product, ann, bo) = (add_product(), new_seller("ann"), new_seller("bo"))
    post_offer(ann, product, 10_000)
    post_offer(bo, product, 4_500, pack_size: 500)
    move_clock(day * 20)

    pack_size = each(100, 10_000)
    post_offer(ann, product, 10_000 * pack_size, pack_size: pack_size)
    sale = sale_path(announce(ann, product, 30))
    post_offer(ann, product, 7_000, fee: 3_000)

    change(bo, product, `{"price":4990}`)  // It's still under 10 won a sheet.
    post_offer(bo, product, 9)
    expect announce(bo, product, 10).status() == 201
    post_offer(bo, product, 4_490, pack_size: 500)

    move_clock(each(1h, day * 365))
    verdict = anonymous().get(sale)
    expect verdict.text_at("verdict") == "fake" and verdict.int_at("quantity") == 1
    found = log_in("mod").get("/flags")
    expect found.int_at("flags.0.raise.raised_price") == 4_990
    expect found.int_at("flags.1.shipping_shift.shipping") == 3_000
  })
}

// Bo sells 6 at 5,000 for 99 days, announces 19% off, and a minute later sells 12 at 8,000. A day
// then passes. Returns the sale's path, and the time of that change.
fn move_to_twelve(old_shipping: Str, new_fee: Int) -> (Text, Moment) {
  (product, bo) = (add_product(), new_seller("bo"))
  terms = "\{\"price\":5000,\"pack_size\":6,\"stock\":100,\"shipping\":{old_shipping}}"
  expect bo.put("{product}/offer", terms).status() == 200
  move_clock(day * 99)
  sale = sale_path(announce(log_in("bo"), product, 19))
  move_clock(1m)
  patch = "\{\"price\":8000,\"pack_size\":12,\"shipping\":\{\"fee\":{new_fee}}}"
  at = change(log_in("bo"), product, patch)
  move_clock(day)
  (sale, at)
}

test "a larger pack that cuts both goods and shipping isn't flagged" {
  with_server(() => {
    (sale, _) = move_to_twelve(`{"fee":3000,"packs_per_parcel":1}`, 5_000)
    move_clock(each(0s, day * 7))
    expect verdict(sale) == ("real", 13_000, 16_000, 19)

    // An order for 6 now has to pay for 12.
    for (query, judged) in [("", "real"), ("quantity=6", "fake"), ("quantity=12", "real")] {
      found = log_in("mod").get("{sale}?{query}")
      expect found.text_at("verdict") == judged and flags_in(found) == Flags {}
      expect listed_flags(query) == []
    }
  })
}

test "a larger pack has a shift only for the orders whose units ship for more" {
  with_server(() => {
    (sale, at) = move_to_twelve(`{"fee":3000}`, 5_000)
    shift = Shift { at, usual_goods: 10_000, goods: 8_000, usual_shipping: 3_000, shipping: 5_000 }
    for query in ["", "quantity=12"] {
      found = log_in("mod").get("{sale}?{query}")
      expect found.text_at("verdict") == "fake" and flags_in(found) == Flags { shift }
    }

    expect flags_in(log_in("mod").get("{sale}?quantity=6")) == Flags {}
  })
}

test "a larger pack that no longer ships free has a shift, and no raise" {
  with_server(() => {
    (sale, at) = move_to_twelve(`{"fee":0}`, 2_000)
    shift = Shift { at, usual_goods: 10_000, goods: 8_000, usual_shipping: 0, shipping: 2_000 }
    for query in ["", "quantity=6"] {
      found = log_in("mod").get("{sale}?{query}")
      expect found.text_at("verdict") == "fake" and flags_in(found) == Flags { shift }
    }
  })
}

test "a shift's usual goods are rounded down at a rate for 20,000 units, and then up to the won" {
  with_server(() => {
    product = add_product()
    post_offer(new_seller("ann"), product, 5_000, pack_size: 333)
    post_offer(new_seller("bo"), product, 1_000, pack_size: 3)
    move_clock(day * 40)
    (ann, bo) = (log_in("ann"), log_in("bo"))
    anns = sale_path(announce(ann, product, 20))
    move_clock(1m)
    at = post_offer(ann, product, 12_000, fee: 3_000, pack_size: 1_000)
    post_offer(bo, product, 200, fee: 100)
    bos = announce(bo, product, 20)
    move_clock(day)

    // In exact fractions these would be 15,015.015 and 333.33.
    moderator = log_in("mod")
    expect flags_in(moderator.get(anns)) == Flags {
      shift: Shift { at, usual_goods: 15_015, goods: 12_000, usual_shipping: 0, shipping: 3_000 },
    }

    expect flags_in(moderator.get(sale_path(bos))) == Flags {
      shift: Shift {
        at: moment(bos, "starts_at"),
        usual_goods: 334,
        goods: 200,
        usual_shipping: 0,
        shipping: 100,
      },
    }
  })
}

test "a larger pack that adds a fee and cuts nothing has a raise with shipping, and no shift" {
  with_server(() => {
    product = add_product()
    post_offer(new_seller("ann"), product, 6_000, pack_size: 6)
    move_clock(day * 40)
    ann = log_in("ann")
    sale = sale_path(announce(ann, product, 10))
    move_clock(1m)
    at = post_offer(ann, product, 12_000, fee: 2_000, pack_size: 12)
    move_clock(day)

    expect verdict(sale) == ("fake", 14_000, 12_000, 0)
    raise = Raise { at, usual_price: 6_000, raised_price: 8_000, with_shipping: true }
    for query in ["", "quantity=12"] {
      expect flags_in(log_in("mod").get("{sale}?{query}")) == Flags { raise }
    }
  })
}

test "a raise with shipping that only the median pack has is shown" {
  with_server(() => {
    product = add_product()
    post_offer(new_seller("ann"), product, 10_000)
    move_clock(day * 40)
    ann = log_in("ann")
    post_offer(ann, product, 1_000_000, pack_size: 100)
    sale = sale_path(announce(ann, product, 10))
    move_clock(1m)
    at = post_offer(ann, product, 10_000, fee: 1_000)
    move_clock(day)

    expect flags_in(log_in("mod").get(sale)).raise
      == Raise { at, usual_price: 10_000, raised_price: 11_000, with_shipping: true }
  })
}
