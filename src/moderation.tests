import ./state { Offer }
import ./stories { offer }

test "paging reaches every flagged sale once, however soon each page stops" {
  var state = State {}
  for seller in ["a", "b", "c", "d", "e"] {
    price = if seller == "b" or seller == "c" { 9_000 } else { 20_000 }
    for revision in stories.revisions([(0, offer(10_000)), (99, offer(price))]) {
      state.revisions.insert(("water", seller, revision.at), revision.terms)
    }

    state.offers.insert(("water", seller), Offer { seller_name: seller })
    state.sales.insert(seller, Sale { product: "water", seller, banner: stories.banner(50) })
  }

  max_rows = each(1, 4, 100)
  var query = FlagsQuery { limit: each(1, 2, 50) }, found = List<Text>()
  loop {
    page = flagged_sales(state, query, stories.day(100) + 1ms, max_rows)
    expect page.flags.size <= min(query.limit, max_rows)
    found.append(page.flags.map(flag => copy flag.sale.seller.name))
    query.cursor = page.next else break
  }

  expect found == ["e", "d", "a"]
}
