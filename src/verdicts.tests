import ./pricing { Terms }
import ./stories { offer, sold_out, with_coupon }

fn verdict(
  posts: [(Int, Terms)],
  claimed: Percent,
  quantity: Count = 1,
  today: Int = 100,
) -> Verdict {
  so_far = stories.revisions(posts.filter(((day, _)) => day <= today))
  present = Present { at: stories.day(today), terms: so_far[so_far.size - 1].terms }
  judge(so_far, Order { quantity }, stories.banner(claimed), present).verdict
}

test "a discount is real, overstated or fake by what it saves, to the nearest percent" {
  expect verdict([(0, offer(10_000)), (100, offer(8_050))], 20) == :real
  expect verdict([(0, offer(10_000)), (100, offer(8_051))], 20) == :overstated
  expect verdict([(0, offer(10_000)), (100, offer(9_999))], 1) == :overstated
  expect verdict([(0, offer(10_000))], 1) == :fake
  expect verdict([(0, with_coupon(offer(10_000), 100))], 100) == :fake
}

test "a price that was raised for the sale isn't the usual one" {
  expect verdict([(0, offer(10_000)), (90, offer(20_000)), (100, offer(10_000))], 50) == :fake
}

test "nor is one that nobody could buy at" {
  expect verdict([(0, offer(10_000)), (78, sold_out(20_000)), (100, offer(10_000))], 50) == :fake
}

test "nor is a dearer one from more than 30 days before" {
  expect verdict([(0, offer(20_000)), (85, offer(10_000))], 50) == :fake
  expect verdict([(0, offer(20_000)), (86, offer(10_000))], 50) == :real
}

test "a raised price becomes the usual one only once it's been held for over 30 days" {
  expect verdict([(0, offer(10_000)), (70, offer(20_000)), (100, offer(10_000))], 50) == :fake
  expect verdict([(0, offer(10_000)), (69, offer(20_000)), (100, offer(10_000))], 50) == :real
}

test "shipping and coupons count on both sides" {
  posts = [(0, offer(10_000)), (100, offer(7_000, fee: 3_000))]
  expect verdict(posts, 30) == :fake
  expect verdict(posts, 30, quantity: 10) == :overstated
  expect verdict([(0, offer(10_000)), (100, with_coupon(offer(10_000), 30))], 30) == :real
  expect verdict([(0, with_coupon(offer(10_000), 30)), (100, offer(7_000))], 30) == :fake
}

test "a change of pack size isn't a discount" {
  smaller = [(0, offer(12_000, pack_size: 12)), (100, offer(10_000, pack_size: 10))]
  larger = [(0, offer(6_000, pack_size: 6)), (100, offer(10_000, pack_size: 10))]
  quantity = each(1, 10, 11, 12, 60)
  expect verdict(smaller, 10, quantity) == :fake
  expect verdict(larger, 10, quantity) == :fake
}

test "a usual price needs seven days in stock" {
  expect verdict([(100, offer(5_000))], 50) == :unproven
  expect verdict([(94, offer(10_000)), (100, offer(5_000))], 50) == :unproven
  expect verdict([(93, offer(10_000)), (100, offer(5_000))], 50) == :real
}

test "a running sale is judged by its price now, and a past one by its usual price" {
  late_cut = [(0, offer(10_000)), (109, offer(5_000))]
  expect verdict(late_cut, 50, today: 108) == :fake
  expect verdict(late_cut, 50, today: 109) == :real
  expect verdict(late_cut, 50, today: 110) == :fake

  gone = [(0, offer(10_000)), (100, offer(5_000)), (101, sold_out(5_000))]
  expect verdict(gone, 50, today: 105) == :unavailable
  expect verdict(gone, 50, today: 200) == :real
  expect verdict([(0, offer(10_000)), (100, sold_out(5_000))], 50, today: 200) == :unavailable
}

test "a short spell in a larger pack doesn't clear a finished sale" {
  (before, bait) = (offer(20_000, pack_size: 12), offer(10_000, pack_size: 12))
  first = [(0, before), (100, bait), (101, offer(10_000, pack_size: 6))]
  expect verdict(first, 50, quantity: 6, today: 200) == :fake

  (under, over) = (offer(9_999, pack_size: 6), offer(10_001, pack_size: 6))
  between = [(0, before), (100, under), (104, bait), (105, over)]
  expect verdict(between, 50, quantity: 6, today: 200) == :overstated  // It saves 1 won.
}

type Few = Int where 1 <= it <= 6

data Drawn { price: Few, pack_size: Few, has_fee: Bool }

// Any number of units that these orders bring divides this, so no share is rounded.
const step = 27_720

fn Drawn.terms(self) -> Terms {
  offer(@price * step, fee: if @has_fee { step } else { 0 }, pack_size: @pack_size)
}

test "a finished sale gets the best verdict that it had for half of its days in stock" (
  before: Drawn,
  days: [Drawn?; 10],
  claimed: Percent,
  quantity: Few,
) {
  var posts: List<(Int, Terms)> = [(0, before.terms())]
  for i, drawn in days { posts.push((100 + i, drawn?.terms() else sold_out(1))) }

  best_first = List
    .filled_by(10, i => verdict(posts, claimed, quantity, today: 100 + i))
    .filter(daily => daily != :unavailable)
    .sorted_by(daily => Int(daily))
  expect verdict(posts, claimed, quantity, today: 200)
    == (best_first.get((best_first.size - 1) / 2) else :unavailable)
}

// The lower median of the days that had stock.
fn median_day(prices: [Int?]) -> Int? {
  in_stock = prices.filter_map(price => price).sorted()
  in_stock.get((in_stock.size - 1) / 2)
}

type Days = Int where 1 <= it <= 25

test "the usual price is the lower of the median days of the last 30 and the last 60" (
  stretches: [(Few?, Days); 6],
) {
  var daily = List<Int?>()
  for (drawn, days) in stretches { daily.grow_by(days, drawn.map(price => 1_000 * price)) }

  var posts = List<(Int, Terms)>()
  for i, price in daily {
    posts.push((100 - daily.size + i, if price is some(won) { offer(won) } else { sold_out(1) }))
  }

  present = Present { at: stories.day(100), terms: Frozen.of(offer(500)) }
  found = judge(stories.revisions(posts), Order { quantity: 1 }, stories.banner(50), present).usual
  if daily.last_items(30).count(price => price is not none) < 7 {
    expect found is none
  } else {
    expect found == [30, 60].filter_map(days => median_day(daily.last_items(days))).min()
  }
}
