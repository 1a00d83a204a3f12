// Helpers for telling an offer's story in days. The sale always runs from day 100 to day 110.
import ./amounts { Count, Percent, Won }
import ./coupons { Coupon }
import ./pricing { Price, Shipping, Terms }
import ./timeline { Revision }
import ./verdicts { Banner }

pub fn day(n: Int) -> Moment { Moment.from_seconds(n * 86_400) }

pub fn offer(price: Price, fee: Won = 0, pack_size: Count = 1) -> Terms {
  Terms { price, pack_size, stock: 100, shipping: Shipping { fee } }
}

pub fn sold_out(price: Price) -> Terms { Terms { ..offer(price), stock: 0 } }

pub fn with_coupon(terms: Terms, percent: Percent) -> Terms {
  Terms { ..terms, coupons: [Coupon { code: "A", kind: :item, off: :percent(percent) }] }
}

pub fn revisions(posts: [(Int, Terms)]) -> List<Revision> {
  posts.map(((n, terms)) => Revision { at: day(n), terms: Frozen.of(terms) })
}

pub fn banner(percent_off: Percent, pack_size: Count = 1) -> Banner {
  Banner { percent_off, pack_size, starts_at: day(100), ends_at: day(110) }
}
