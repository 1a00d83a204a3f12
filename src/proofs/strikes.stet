// What the sweep over an offer's posts and its struck spans has done so far.
part of strikes

// `counted` is right for all of `done` and goes no further, and the spans before `next` are over.
spec fn is_swept(
  counted: [Revision],
  posted: [Revision],
  struck: [Span],
  next: Int,
  done: Span,
) -> Bool {
  timeline.is_in_order(counted)
    and (every revision in counted { done.has(revision.at) })
    and 0 <= next <= struck.size
    and (every i in 0..next { struck[i].to <= done.to })
    and every at: Moment {
      if done.has(at) {
        counts_right(counted, posted, at, any span in struck { span.has(at) })
      }
    }
}

// One more revision takes the sweep on to `to`, if it's right until then.
proof fn add_stretch(
  counted: [Revision],
  posted: [Revision],
  struck: [Span],
  next: Int,
  from: Moment,
  added: Revision,
  to: Moment,
  is_struck: Bool,
) {
  require from <= added.at < to
    and is_swept(counted, posted, struck, next, Span { from, to: added.at })
  require every at: Moment {
    if added.at <= at < to {
      is_struck == (any span in struck { span.has(at) })
        and if is_struck {
          added.terms.stock == 0
        } else {
          timeline.terms_at(posted, at) == added.terms
        }
    }
  }

  claim is_swept(counted + [added], posted, struck, next, Span { from, to })
}
