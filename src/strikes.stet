// Time in which a moderator found that nobody could buy what a seller had posted.

pub type Reason = Text where not it.is_blank() and it.char_count() <= 200

pub data Strike {
  seller: Text,
  seller_name: Text,  // It never changes.
  product: Text?,     // Without one, it covers all of the seller's offers, including later ones.
  from: Moment,
  to: Moment?,  // It no longer covers this moment. Without one, it goes on until it's ended.
  reason: Reason,
  made_at: Moment,
  withdrawn_at: Moment? = none,
} where from <= made_at and (if to is some(end) { from < end } else { true })
