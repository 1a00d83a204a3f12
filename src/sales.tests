import ./pricing { Terms }
import ./state { Offer }
import ./stories { day, offer }
import ./strikes { Strike }

type Few = Int where 1 <= it <= 4
type Day = Int where 0 <= it <= 20

// The days go by fives up to the sale, and then one at a time.
fn day_of(drawn: Day) -> Int {
  if drawn < 10 { 50 + 5 * drawn } else { 90 + drawn }
}

data DrawnPost { day: Day, price: Few, pack_size: Few }
data DrawnStrike { is_anns: Bool, from: Day, to: Day?, is_withdrawn: Bool }

fn DrawnStrike.last_day(self) -> Int? { max(day_of(@from), day_of(try @to)) }

fn with_offer(posts: [(Int, Terms)]) -> State {
  var state = State {}
  state.offers.insert(("water", "ann"), Offer { seller_name: "Ann" })
  for revision in stories.revisions(posts) {
    state.revisions.put(("water", "ann", revision.at), revision.terms)
  }

  state
}

test "a verdict is what it would be if the seller had sold out on each day that's struck" (
  drawn_posts: List<DrawnPost>,
  drawn_strikes: [DrawnStrike?; 3],
  quantity: Few?,
) {
  today = each(105, 111)
  var posts: List<(Int, Terms)> = [(0, offer(4_000))]
  for post in drawn_posts.filter(post => day_of(post.day) <= today).sorted_by(post => post.day) {
    posts.push((day_of(post.day), offer(1_000 * post.price, pack_size: post.pack_size)))
  }

  var struck = with_offer(posts), days = Set<Int>()
  for id, drawn in drawn_strikes.filter_map(slot => slot) {
    struck.strikes.insert("{id}", Strike {
      seller: if drawn.is_anns { "ann" } else { "bo" },
      seller_name: "",
      product: "water",
      from: day(min(day_of(drawn.from), today)),
      to: drawn.last_day().map(last => day(last + 1)),
      reason: "Bait",
      made_at: day(today),
      withdrawn_at: if drawn.is_withdrawn { day(today) } else { none },
    })

    if drawn.is_anns and not drawn.is_withdrawn {
      for n in min(day_of(drawn.from), today)..=(drawn.last_day() else today) { days.add(n) }
    }
  }

  sold_out = with_offer(List.filled_by(today + 1, n => {
    terms = (posts.last_where(((since, _)) => since <= n) else panic("day 0 has a post")).1
    (Int(n), Terms { ..terms, stock: if days.has(n) { 0 } else { terms.stock } })
  }))

  sale = Sale { product: "water", seller: "ann", banner: stories.banner(25) }
  shopper = Shopper { quantity: quantity.map(units => Count(units)) }
  expect verdict_view(struck, "sale", sale, shopper, day(today))
    == verdict_view(sold_out, "sale", sale, shopper, day(today))
}
