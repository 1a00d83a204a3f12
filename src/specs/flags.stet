// Where flags are looked for, and which is shown, as the claims know it.
part of flags

spec fn search_for(sale: Sale, pack_size: Count, kind: Kind) -> Search {
  Search { sale: Span { from: sale.banner.starts_at, to: sale.banner.ends_at }, pack_size, kind }
}

spec fn order_for(quantity: Count?, pack_size: Count) -> Order {
  Order { quantity: quantity else pack_size, perks: [] }
}

// The first of two packs' raises, unless its amounts are under 5% apart and there's a second.
spec fn clearer(first: Raise?, second: Raise?) -> Raise? {
  claim (result is none) == (first is none and second is none)
  claim result == first or result == second

  Raise { usual_price, raised_price, .. } = first else return second
  is_hidden = raised_price <= usual_price or 100 * raised_price < 105 * usual_price
  if is_hidden and second is not none { second } else { first }
}
