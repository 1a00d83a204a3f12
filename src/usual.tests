import ./exact { Trillionths }

fn usual(lasted: [(Trillionths, Micros)]) -> Trillionths? {
  median(lasted.map(((price, micros)) => Spell { value: price, micros }))
}

test "the usual price is the median by time" {
  expect usual([]) is none
  expect usual([(0, 1)]) == 0
  expect usual([(20_000, 9), (10_000, 21)]) == 10_000
  expect usual([(3_000, 10), (1_000, 10), (2_000, 1)]) == 2_000
}

test "an even split goes to the lower price" { expect usual([(2_000, 15), (1_000, 15)]) == 1_000 }

test "a thousand short posts don't outweigh one long one" {
  expect usual(List.filled(1_000, (20_000, 1)) + [(10_000, 1_001)]) == 10_000
}

test "the usual price is one that was asked" (prices: List<(Trillionths, u8)>) {
  if usual(prices.map(((price, length)) => (price, Int(length) + 1))) is some(found) {
    expect prices.any(((price, _)) => price == found)
  }
}
