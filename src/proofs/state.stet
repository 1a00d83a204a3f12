// Why a walk back from a span's end finds all that the span needs.
part of state

// This is how a walk's `before` compares keys.
spec fn is_before(key: RevisionKey, end: store.Prefix<RevisionKey>) -> Bool { end.follows(key) }

proof fn keys_go_by_time(product: Text, seller: Text, at: Moment, to: Moment) {
  require at < to
  claim is_before((product, seller, at), (product, seller, to))
}

// These revisions were really posted, and any other came after the span or was replaced before it.
spec fn State.covers(self, found: [Revision], product: Str, seller: Str, span: Span) -> Bool {
  timeline.is_in_order(found)
    and (every revision in found { @posted(product, seller, revision.at) == revision.terms })
    and every at: Moment {
      if at < span.to and @posted(product, seller, at) is not none {
        any revision in found { revision.at == at or at < revision.at <= span.from }
      }
    }
}
