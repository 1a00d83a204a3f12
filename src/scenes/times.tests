// The years that a time may be in.
import json
import time
import server/scenarios { stored_rows }
import ../main { with_server }
import ./steps { add_product, bargain, id_of, log_in, new_seller, post_offer }

with scenarios

type TimeField =
  | strike_from
  | strike_to
  | put_starts_at
  | put_ends_at
  | patch_starts_at
  | patch_ends_at

// Sends a time about Ann's offer. Returns the time that comes back, or none for a 400 that saves
// nothing.
fn send_time(product: Str, field: TimeField, sent: Str) -> Text? {
  name = field.name.cut('_').1 else panic("it has a route and a name")
  coupons =
    "\"coupons\":[\{\"code\":\"A\",\"kind\":\"cart\",\"off\":\{\"won\":1},\"{name}\":\"{sent}\"}]"
  saved = stored_rows("strikes") + stored_rows("revisions")
  (reply, at) = match field {
    :strike_from | :strike_to => {
      body = json.object().put("seller", id_of("ann")).put("reason", "Bait").put(name, sent)
      (log_in("mod").post("/strikes", body.finish()), name)
    }
    :put_starts_at | :put_ends_at => {
      body = "{bargain.trim_suffix("}")},{coupons}}"
      (log_in("ann").put("{product}/offer", body), "terms.coupons.0.{name}")
    }
    :patch_starts_at | :patch_ends_at => {
      (log_in("ann").patch("{product}/offer", "\{{coupons}}"), "terms.coupons.0.{name}")
    }
  }

  if reply.status() != 400 { return reply.text_at(at) }
  expect stored_rows("strikes") + stored_rows("revisions") == saved
  none
}

test "a time that's outside the years 0000 to 9999 in UTC is refused" {
  with_server(() => {
    product = add_product()
    post_offer(new_seller("ann"), product, 100)
    for field in [TimeField.strike_to, :put_ends_at, :patch_ends_at] {
      expect send_time(product, field, "9999-12-31T23:59:59-09:00") is none
      expect send_time(product, field, "+010000-01-01T08:59:59.000Z") is none
      expect send_time(product, field, "9999-12-31T23:59:59+09:00") == "9999-12-31T14:59:59.000Z"
    }

    for field in [TimeField.strike_from, :put_starts_at, :patch_starts_at] {
      expect send_time(product, field, "0000-01-01T00:00:00+09:00") is none
    }
  })
}

test "wherever a time is sent, it comes back in RFC 3339, or is refused if it can't" {
  with_server(() => {
    product = add_product()
    post_offer(new_seller("ann"), product, 100)
    field = each(TimeField.all)

    // Each edge of the years is tried from both sides, in zones that are behind UTC and ahead of
    // it.
    for local in [
      "0000-01-01T00:00:00",
      "0000-01-01T00:00:59.999999",
      "0000-01-01T00:01:00",
      "9999-12-31T23:58:59.999999",
      "9999-12-31T23:59:00",
      "9999-12-31T23:59:59.999999",
    ] {
      for (zone, ahead) in [
        ("Z", 0m),
        ("+00:01", 1m),
        ("-00:01", -1m),
        ("+23:59", 1_439m),
        ("-23:59", -1_439m),
      ] {
        meant = (time.parse("{local}Z") else panic("it's a time")) - ahead
        suits_strike = match field {
          :strike_from => meant < Clock.now()
          :strike_to => meant > Clock.now()
          else => true
        }

        expected = if suits_strike and time.parse("{meant}") is not none {
          some("{meant}")
        } else {
          none
        }

        expect send_time(product, field, "{local}{zone}") == expected
        expect send_time(product, field, "{meant}") == expected
      }
    }
  })
}

test "a refusal names the field and the years" {
  with_server(() => {
    (product, ann) = (add_product(), new_seller("ann"))
    post_offer(ann, product, 100)
    late = "9999-12-31T23:59:59-09:00"
    strike = json.object().put("seller", id_of("ann")).put("reason", "Bait").put("to", late)
    expect log_in("mod").post("/strikes", strike.finish()).text_at("message")
      == "to: must be in the years 0000 to 9999, in UTC"

    coupon = "\{\"code\":\"A\",\"kind\":\"cart\",\"off\":\{\"won\":1},\"ends_at\":\"{late}\"}"
    expect ann.patch("{product}/offer", "\{\"coupons\":[{coupon}]}").text_at("message")
      == "coupons: must have times in the years 0000 to 9999, in UTC"
  })
}
