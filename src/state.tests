// These tests break each rule in `State.rules` on purpose. The routes never do, so nothing else
// would notice if a rule were weakened or removed.
import ./amounts
import ./pricing

const now = Moment.from_seconds(1_000)
const posted = now - 1s

fn terms(price: pricing.Price = 100) -> Frozen<Terms> {
  Frozen.of(Terms { price, pack_size: 1, stock: 1, shipping: pricing.Shipping { fee: 0 } })
}

fn sale(starts_at: Moment, ends_at: Moment, percent_off: amounts.Percent = 50) -> Sale {
  Sale {
    product: "water",
    seller: "ann",
    banner: Banner { percent_off, pack_size: 1, starts_at, ends_at },
  }
}

const made = Strike {
  seller: "ann",
  seller_name: "Ann",
  product: "water",
  from: now - 1h,
  to: now + 1h,
  reason: "Bait",
  made_at: posted,
}

const withdrawn = Strike { ..made, withdrawn_at: posted }

// Whether the rules let `user_id` make this edit to a State in which Ann has water on sale, from
// before there were approvals, and Bo is approved. Her water is struck for another hour.
fn is_allowed(user_id: Str, make_edit: fn(edit State), role: Int = 0) -> Bool {
  var before = State {}
  before.approvals.insert("bo", Approval {})
  before.offers.insert(("water", "ann"), Offer { seller_name: "Ann" })
  before.revisions.insert(("water", "ann", posted), terms())
  before.revisions.insert(("water", "ann", now + 1ms), terms())  // A burst of posts runs ahead.
  before.sales.insert("running", sale(posted, now + 1h))
  before.strikes.insert("made", made)
  before.strikes.insert("withdrawn", withdrawn)
  var after = copy before, tx = saved_state.fake_tx(user_id, now, role)
  make_edit(edit after)
  saved_state.run_rules(before, after, edit tx)
  tx.broken_rule is none
}

test "only a moderator changes the catalog" {
  tea = Product { name: "Tea", unit: "bag" }
  expect is_allowed("mod", state => state.products.insert("tea", tea), role: moderator_role)
  expect not is_allowed("ann", state => state.products.insert("tea", tea))
}

test "only a moderator approves a seller, and for good" {
  expect is_allowed(
    "mod",
    state => state.approvals.insert("eve", Approval {}),
    role: moderator_role,
  )
  expect not is_allowed("eve", state => state.approvals.insert("eve", Approval {}))
  expect not is_allowed("mod", state => state.approvals.remove("bo"), role: moderator_role)
}

test "only an approved seller posts terms or puts up a banner, whatever their role" {
  (seller, is_approved) = each(("ann", true), ("bo", true), ("eve", false))
  role = each(0, moderator_role)
  (offer, banner) = (Offer { seller_name: seller }, Sale { ..sale(now, now + 1h), seller })
  expect is_allowed(seller, state => state.offers.insert(("tea", seller), offer), role)
    == is_approved
  expect is_allowed(seller, state => state.revisions.insert(("tea", seller, now), terms()), role)
    == is_approved
  expect is_allowed(seller, state => state.sales.insert("new", banner), role) == is_approved
}

test "a seller can only add offers, and only their own" {
  offer = Offer { seller_name: "Bo" }
  expect is_allowed("bo", state => state.offers.insert(("water", "bo"), offer))
  expect not is_allowed("ann", state => state.offers.insert(("water", "bo"), offer))
  expect not is_allowed("ann", state => state.offers.remove(("water", "ann")))
}

test "only its seller adds to a history, and never in the past" {
  expect is_allowed("ann", state => state.revisions.insert(("water", "ann", now), terms()))
  expect not is_allowed("bo", state => state.revisions.insert(("water", "ann", now), terms()))
  expect not is_allowed(
    "ann",
    state => state.revisions.insert(("water", "ann", now - 1ms), terms()),
  )
  expect not is_allowed("ann", state => state.revisions.remove(("water", "ann", posted)))

  expect not is_allowed("ann", state => state.revisions.put(("water", "ann", posted), terms(200)))
  ahead: RevisionKey = ("water", "ann", now + 1ms)
  expect not is_allowed("ann", state => state.revisions.put(ahead, terms(200)))
  expect not is_allowed("ann", state => state.revisions.remove(ahead))
}

test "a seller can only start their own sale, or cut it short" {
  expect is_allowed("ann", state => state.sales.insert("new", sale(now, now + 1h)))
  expect not is_allowed("bo", state => state.sales.insert("new", sale(now, now + 1h)))
  expect not is_allowed("ann", state => state.sales.insert("new", sale(posted, now + 1h)))

  expect is_allowed("ann", state => state.sales.put("running", sale(posted, now)))
  expect not is_allowed("bo", state => state.sales.put("running", sale(posted, now)))
  expect not is_allowed("ann", state => state.sales.put("running", sale(posted, now - 1ms)))
  expect not is_allowed("ann", state => state.sales.put("running", sale(posted, now + 2h)))
  expect not is_allowed("ann", state => state.sales.put("running", sale(posted, now, 10)))
  expect not is_allowed("ann", state => state.sales.remove("running"))
}

test "only a moderator saves a strike, and never one against themselves" {
  (id, strike) = each(
    ("new", Strike { ..made, made_at: now }),
    ("made", Strike { ..made, to: now }),
    ("made", Strike { ..made, withdrawn_at: now }),
  )

  expect may_save(id, strike)
  expect not is_allowed("bo", state => state.strikes.put(id, strike))
  expect not is_allowed("ann", state => state.strikes.put(id, strike), role: moderator_role)
}

fn may_save(id: Str, strike: Strike) -> Bool {
  is_allowed("mod", state => state.strikes.put(id, strike), role: moderator_role)
}

test "a strike can only be made now, ended or withdrawn" {
  expect not may_save("new", made)
  expect not may_save("new", Strike { ..made, made_at: now, withdrawn_at: now })
  expect not is_allowed("mod", state => state.strikes.remove("made"), role: moderator_role)
  for changed in [
    Strike { ..made, seller: "bo" },
    Strike { ..made, product: none },
    Strike { ..made, from: posted },
    Strike { ..made, reason: "A typo" },
    Strike { ..made, made_at: now },
    Strike { ..made, to: now - 1ms },
    Strike { ..made, to: now + 2h },
    Strike { ..made, to: none },
    Strike { ..made, to: now, from: posted },
    Strike { ..made, withdrawn_at: now, to: now },
    withdrawn,
  ] {
    expect not may_save("made", changed)
  }

  expect may_save("made", Strike { ..made, to: now })
  expect may_save("made", Strike { ..made, withdrawn_at: now })
  for changed in [made, Strike { ..withdrawn, to: now }, Strike { ..made, withdrawn_at: now }] {
    expect not may_save("withdrawn", changed)
  }
}
