// From a seller's posts to the label that stood at each moment.
part of flags

proof fn before_first_label(revisions: [Revision], pack_size: Count, month: Span) {
  require timeline.is_in_order(revisions)
  claim usual.account_for(
    [],
    timeline.done_before(revisions, 0, month),
    at => label_at(revisions, pack_size, at),
  )

  usual.add_periods(
    [],
    [],
    timeline.done_before(revisions, 0, month),
    at => label_at(revisions, pack_size, at),
  )
}

proof fn next_label(
  lasted: [usual.Spell],
  revisions: [Revision],
  index: Size,
  pack_size: Count,
  month: Span,
) {
  require timeline.is_in_order(revisions) and index < revisions.size
  require usual.account_for(
    lasted,
    timeline.done_before(revisions, index, month),
    at => label_at(revisions, pack_size, at),
  )
  claim usual.account_for(
    if usual.spell(
      label_price(revisions[index], pack_size),
      timeline.span_of(revisions, index, month),
    ) is some(next) {
      lasted + [next]
    } else {
      lasted
    },
    timeline.done_before(revisions, index + 1, month),
    at => label_at(revisions, pack_size, at),
  )

  span = timeline.span_of(revisions, index, month)
  if usual.spell(label_price(revisions[index], pack_size), span) is some(next) {
    prove every at: Moment {
      if span.has(at) { label_at(revisions, pack_size, at) == next.price }
    } by {
      timeline.in_force(revisions, index, at)
    }

    usual.add_spell(lasted, next, month.from, span, at => label_at(revisions, pack_size, at))
  }
}

// The price that this post put the label up to, if it did so while that's watched.
spec fn posted_rise(revisions: [Revision], banner: Banner, index: Int) -> Int? {
  was = label_price(try revisions.get(index - 1), banner.pack_size)
  revision = try revisions.get(index)
  price = label_price(revision, banner.pack_size)
  if banner.starts_at - lead_up <= revision.at < banner.ends_at and price > was {
    price
  } else {
    none
  }
}

proof fn rises_are_posts(revisions: [Revision], banner: Banner) {
  require timeline.is_in_order(revisions)
  claim every i in 1..revisions.size {
    posted_rise(revisions, banner, i) == rise_at(revisions, banner, revisions[i].at)
  }

  claim every at: Moment {
    if rise_at(revisions, banner, at) is not none {
      any i in 1..revisions.size { revisions[i].at == at }
    }
  }

  prove every i in 1..revisions.size {
    posted_rise(revisions, banner, i) == rise_at(revisions, banner, revisions[i].at)
  } by {
    timeline.in_force(revisions, i, revisions[i].at)
    timeline.in_force(revisions, i - 1, revisions[i].at - 1us)
  }
}
