import ./state { Offer, Sale }
import ./stories { offer }

test "paging reaches every flagged sale once, however soon each page stops" {
  var state = State {}
  for seller in ["a", "b", "c", "d", "e"] {
    price = if seller == "b" or seller == "c" { 9_000 } else { 20_000 }
    for revision in stories.revisions([(0, offer(10_000)), (99, offer(price))]) {
      state.revisions.insert(("water", seller, revision.at), revision.terms)
    }

    state.offers.insert(("water", seller), Offer { seller_name: seller })
    state.sales.insert(seller, Sale { product: "water", seller, banner: stories.banner(50) })
  }

  max_rows = each(1, 4, 100)
  var query = FlagsQuery { limit: each(1, 2, 50) }, found = List<Text>()
  loop {
    page = flagged_sales(state, query, stories.present_on(100), max_rows)
    expect page.flags.size <= min(query.limit, max_rows)
    found.append(page.flags.map(flag => copy flag.sale.seller.name))
    query.cursor = page.next else break
  }

  expect found == ["e", "d", "a"]
}

fn findings(state: State, announced: Count, present: Span) -> Findings {
  sale = Sale { product: "water", seller: "ann", banner: stories.banner(50, announced) }
  examine(state, sale, none, present)
}

type Few = Int where 1 <= it <= 20

test "whatever pack the banner went up over, a sale has the flags of the one that it's sold in" (
  announced: Count,
  sold: Count,
  prices: [Few; 3],
  fee: Few,
) {
  var state = State {}
  for revision in stories.revisions([
    (0, offer(100 * prices[0], pack_size: sold)),
    (95, offer(100 * prices[1], pack_size: sold)),
    (101, offer(100 * prices[2], 100 * fee, sold)),
  ]) {
    state.revisions.insert(("water", "ann", revision.at), revision.terms)
  }

  present = stories.present_on(each(105, 200))
  (honest, swapped) = (findings(state, sold, present), findings(state, announced, present))
  expect honest.raise is none or swapped.raise is not none
  expect honest.shipping_shift is none or swapped.shipping_shift is not none
}
