// From spells to the time that was spent at each price, microsecond by microsecond.
part of usual

// Time at one price, or with none, counts all together or not at all.
proof fn steady_time(
  from: Moment,
  added: Span,
  price_at: fn(Moment) -> Int?,
  price: Int?,
  limit: Int?,
) {
  require from <= added.from <= added.to
  require every at: Moment {
    if added.has(at) { price_at(at) == price }
  }

  decreases length(added)
  claim time_within(Span { from, to: added.to }, price_at, limit)
    == time_within(Span { from, to: added.from }, price_at, limit)
      + if is_within(price, limit) { length(added) } else { 0 }

  if added.from < added.to {
    steady_time(from, Span { from: added.from, to: added.to - 1us }, price_at, price, limit)
  }
}

pub proof fn add_gap<T: Measured + Plain>(
  lasted: [Spell<T>],
  from: Moment,
  gap: Span,
  price_at: fn(Moment) -> Int?,
) {
  require from <= gap.from <= gap.to and account_for(lasted, Span { from, to: gap.from }, price_at)
  require every at: Moment {
    if gap.has(at) { price_at(at) is none }
  }

  claim account_for(lasted, Span { from, to: gap.to }, price_at)

  steady_time(from, gap, price_at, none, none)
  prove every limit: i128 {
    time_at_or_under(lasted, limit) == time_within(Span { from, to: gap.to }, price_at, limit)
  } by {
    steady_time(from, gap, price_at, none, limit)
  }
}

pub proof fn add_spell<T: Measured + Plain>(
  lasted: [Spell<T>],
  next: Spell<T>,
  from: Moment,
  span: Span,
  price_at: fn(Moment) -> Int?,
) {
  require from <= span.from and account_for(lasted, Span { from, to: span.from }, price_at)
  require next.micros == length(span)
  require every at: Moment {
    if span.has(at) { price_at(at) == next.value.number() }
  }

  claim account_for(lasted + [next], Span { from, to: span.to }, price_at)

  steady_time(from, span, price_at, next.value.number(), none)
}

// A spell for each period accounts for the span, if there was no price outside the periods.
pub proof fn add_periods<T: Measured + Plain>(
  lasted: [Spell<T>],
  periods: [Period],
  within: Span,
  price_at: fn(Moment) -> Int?,
) {
  require timeline.are_laid_out(periods, within) and lasted.size == periods.size
  require every i, period in periods {
    lasted[i].micros == length(period.span) and every at: Moment {
      if period.span.has(at) { price_at(at) == lasted[i].value.number() }
    }
  }

  require every at: Moment {
    if within.has(at) and price_at(at) is not none {
      any period in periods { period.span.has(at) }
    }
  }

  decreases periods.size
  claim account_for(lasted, within, price_at)

  from = within.from
  if periods.size > 0 {
    n = periods.size - 1
    last = periods[n].span
    add_periods(lasted[..n], periods[..n], Span { from, to: last.from }, price_at)

    // The last period adds its spell, and the time after it adds nothing.
    add_spell(lasted[..n], lasted[n], from, last, price_at)
    add_gap(lasted, from, Span { from: last.to, to: within.to }, price_at)
  } else if from < within.to {
    add_gap(lasted, from, within, price_at)
  }
}

// Spells that account for two spans, one after the other, account for the whole.
pub proof fn add_spans<T: Measured + Plain>(
  earlier: [Spell<T>],
  later: [Spell<T>],
  first: Span,
  second: Span,
  price_at: fn(Moment) -> Int?,
) {
  require first.from <= first.to and first.to == second.from and second.from <= second.to
  require account_for(earlier, first, price_at) and account_for(later, second, price_at)
  claim account_for(earlier + later, Span { from: first.from, to: second.to }, price_at)

  time_adds_up(first, second, price_at, none)
}

proof fn time_adds_up(first: Span, second: Span, price_at: fn(Moment) -> Int?, limit: Int?) {
  require first.from <= first.to and first.to == second.from and second.from <= second.to
  decreases length(second)
  claim time_within(Span { from: first.from, to: second.to }, price_at, limit)
    == time_within(first, price_at, limit) + time_within(second, price_at, limit)

  if second.from < second.to {
    time_adds_up(first, Span { from: second.from, to: second.to - 1us }, price_at, limit)
  }
}

// What was usual in a span depends on nothing but the price at each of its moments.
pub proof fn same_prices(span: Span, a: fn(Moment) -> Int?, b: fn(Moment) -> Int?) {
  require every at: Moment {
    if span.has(at) { a(at) == b(at) }
  }

  claim time_priced(span, a) == time_priced(span, b)
  claim every price: i128 { was_usual(span, a, price) == was_usual(span, b, price) }

  same_time(span, a, b, none)
  prove every price: i128 { was_usual(span, a, price) == was_usual(span, b, price) } by {
    same_time(span, a, b, price - 1)
    same_time(span, a, b, price)
  }
}

proof fn same_time(span: Span, a: fn(Moment) -> Int?, b: fn(Moment) -> Int?, limit: Int?) {
  require every at: Moment {
    if span.has(at) { a(at) == b(at) }
  }

  decreases length(span)
  claim time_within(span, a, limit) == time_within(span, b, limit)

  if span.from < span.to {
    same_time(Span { from: span.from, to: span.to - 1us }, a, b, limit)
  }
}

pub proof fn only_one_is_usual(span: Span, price_at: fn(Moment) -> Int?, a: Int, b: Int) {
  require was_usual(span, price_at, a) and was_usual(span, price_at, b)
  claim a == b

  if a < b { higher_limit(span, price_at, a, b - 1) }
  if b < a { higher_limit(span, price_at, b, a - 1) }
}

proof fn higher_limit(span: Span, price_at: fn(Moment) -> Int?, low: Int, high: Int) {
  require low <= high
  decreases length(span)
  claim time_within(span, price_at, low) <= time_within(span, price_at, high)

  if span.from < span.to {
    higher_limit(Span { from: span.from, to: span.to - 1us }, price_at, low, high)
  }
}

// The median of spells that account for a span is its one usual price, if it has any.
pub proof fn median_by_time<T: Measured + Plain>(
  lasted: [Spell<T>],
  span: Span,
  price_at: fn(Moment) -> Int?,
) {
  require account_for(lasted, span, price_at)
  claim every price: i128 {
    was_usual(span, price_at, price) == (median(lasted)?.number() == price)
  }

  // The median is a usual price, and there can't be two.
  if median(lasted)?.number() is some(found) {
    prove every price: i128 {
      if was_usual(span, price_at, price) { price == found }
    } by {
      only_one_is_usual(span, price_at, price, found)
    }
  }
}

// So is the median of a spell for each period, if there was no price outside the periods.
pub proof fn median_of_periods<T: Measured + Plain>(
  lasted: [Spell<T>],
  periods: [Period],
  within: Span,
  price_at: fn(Moment) -> Int?,
) {
  require timeline.are_laid_out(periods, within) and lasted.size == periods.size
  require every i, period in periods {
    lasted[i].micros == length(period.span) and every at: Moment {
      if period.span.has(at) { price_at(at) == lasted[i].value.number() }
    }
  }

  require every at: Moment {
    if within.has(at) and price_at(at) is not none {
      any period in periods { period.span.has(at) }
    }
  }

  claim account_for(lasted, within, price_at)
  claim every price: i128 {
    was_usual(within, price_at, price) == (median(lasted)?.number() == price)
  }

  add_periods(lasted, periods, within, price_at)
  median_by_time(lasted, within, price_at)
}

// What's true of each price up to the usual one is true for at least half of the time.
pub proof fn holds_mostly(
  span: Span,
  price_at: fn(Moment) -> Int?,
  price: Int,
  amount_at: fn(Moment) -> Int?,
  limit: Int,
) {
  require was_usual(span, price_at, price)
  require every at: Moment {
    (price_at(at) is none) == (amount_at(at) is none)
      and (not is_within(price_at(at), price) or is_within(amount_at(at), limit))
  }

  claim was_mostly_within(span, amount_at, limit)

  no_less_time(span, price_at, price, amount_at, limit)
}

proof fn no_less_time(
  span: Span,
  a: fn(Moment) -> Int?,
  a_limit: Int,
  b: fn(Moment) -> Int?,
  b_limit: Int,
) {
  require every at: Moment {
    (a(at) is none) == (b(at) is none)
      and (not is_within(a(at), a_limit) or is_within(b(at), b_limit))
  }

  decreases length(span)
  claim time_priced(span, a) == time_priced(span, b)
  claim time_within(span, a, a_limit) <= time_within(span, b, b_limit)

  if span.from < span.to {
    no_less_time(Span { from: span.from, to: span.to - 1us }, a, a_limit, b, b_limit)
  }
}
