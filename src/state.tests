// These tests break each rule in `State.rules` on purpose. The routes never do, so nothing else
// would notice if a rule were weakened or removed.

const now = Moment.from_seconds(1_000)

fn is_allowed(user_id: Str, make_edit: fn(edit State), role: Int = 0) -> Bool {
  before = State {}
  var after = copy before, tx = saved_state.fake_tx(user_id, now, role)
  make_edit(edit after)
  saved_state.run_rules(before, after, edit tx)
  tx.broken_rule is none
}

test "only a moderator changes the catalog" {
  tea = Product { name: "Tea", unit: "bag" }
  expect is_allowed("mod", state => state.products.insert("tea", tea), role: moderator_role)
  expect not is_allowed("ann", state => state.products.insert("tea", tea))
}
