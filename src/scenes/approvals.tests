// Who may sell.
import json
import tasks
import server/scenarios { Reply, anonymous, kill, start, stored_rows }
import ../main { with_server }
import ./steps {
  add_product, announce, approve, bargain, change, join, log_in, new_seller, post_offer,
}

with scenarios

fn is_not_approved(reply: Reply) -> Bool {
  reply.status() == 403 and reply.text_at("error") == "not_approved"
}

test "a stranger can't sell until a moderator approves them" {
  with_server(() => {
    (product, eve, moderator) = (add_product(), join("eve"), log_in("mod"))
    expect is_not_approved(eve.put("{product}/offer", bargain))
    expect anonymous().get("{product}/offers").int_at("count") == 0

    expect approve(anonymous(), "eve").status() == 401
    expect approve(eve, "eve").status() == 403
    expect approve(moderator, "nobody").status() == 404
    first = approve(moderator, "eve")
    expect first.status() == 200 and first.text_at("name") == "eve"
    saved = stored_rows("approvals")
    again = approve(moderator, "eve")
    expect again.status() == 200 and again.body == first.body and stored_rows("approvals") == saved

    kill()
    start([])
    expect eve.put("{product}/offer", bargain).status() == 200
    expect anonymous().get("{product}/offers").json_at("lowest.seller") == first.body
  })
}

test "until then, nothing that they post is saved, even if they're a moderator" {
  with_server(() => {
    (product, _) = (add_product(), new_seller("ann"))
    (name, stranger) = each(("eve", join("eve")), ("mod", log_in("mod")))
    for path in [product, "/products/nothing"] {
      expect is_not_approved(stranger.put("{path}/offer", bargain))
      expect is_not_approved(stranger.patch("{path}/offer", `{"price":100}`))
      expect is_not_approved(announce(stranger, path, 10))
    }

    for table in ["offers", "revisions", "sales"] { expect stored_rows(table).is_empty() }
    expect approve(log_in("mod"), name).status() == 200
    post_offer(stranger, product, 100)
    change(stranger, product, `{"price":90}`)
    expect announce(stranger, product, 10).status() == 201
  })
}

// The password is the same for every spelling of a name.
fn credentials(name: Str) -> Text {
  json.object().put("name", name).put("password", "a long password").finish()
}

test "an approval finds the account that logs in by that name, however it's typed" {
  with_server(() => {
    // The last is typed as separate letters, as a Mac may send it.
    (name, typed) = each(
      ("Ann", "aNN"),
      ("ann", " ann "),
      ("ann@example.com", "ann@example.com"),
      ("한", "\u{1112}\u{1161}\u{11AB}"),
    )

    id = anonymous().post("/join", credentials(name)).text_at("id")
    expect anonymous().post("/login", credentials(typed)).text_at("id") == id
    approved = approve(log_in("mod"), typed)
    expect approved.text_at("id") == id and approved.text_at("name") == name
  })
}

test "approvals that arrive together are saved once" {
  with_server(() => {
    (_, moderator) = (join("eve"), log_in("mod"))
    statuses = simulate(only: [], () => tasks.map_index(2, _ => approve(moderator, "eve").status()))
    expect statuses == [200, 200] and stored_rows("approvals").size == 1
  })
}
