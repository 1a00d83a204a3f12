// The routes by which shoppers compare prices.
import error
import json { Json }
import server/http { Anyone, Request }
import server/verbs { Verbs }
import ./amounts { Count }
import ./market
import ./pricing { Order }
import ./state { database, State }
import ./timeline { Revision, Span }
import ./times
import ./views { BillView, PageSize, Perks, SellerView }

pub fn add_routes(edit router: http.Router<Text>) {
  router.read("GET /products/:product/offers", list_offers)
  router.with(views.long_read, group => group.read("GET /products/:product/history", show_history))
}

data OffersQuery is http.Query {
  quantity: Count = 1,
  perk: Perks = [],
  offset: Size = 0,
  limit: PageSize = 50,
}

data OfferView is Json { seller: SellerView, bill: BillView, coupons: List<Text> }
data OffersView { quantity: Int, lowest: OfferView?, count: Int, offers: List<OfferView> }
OffersView is Json { writes_null = true }

// The lowest offer isn't stored, since it differs by quantity and perks, and changes without any
// post when a coupon starts or ends.
fn list_offers(_: Anyone, request: Request, product: Str, query: OffersQuery) -> OffersView {
  now = Clock.now()
  database.read(request, state => {
    if not state.products.has(product) { fail error.not_found() }
    offers_view(state, product, query, now)
  })
}

fn offers_view(state: State, product: Str, query: OffersQuery, now: Moment) -> OffersView {
  spec asked = Order { quantity: query.quantity, perks: query.perk }

  // The lowest offer is what its seller's latest terms would charge this shopper.
  claim if result.lowest is some(lowest) {
    any latest: Revision {
      state.is_latest(latest, product, lowest.seller.id)
        and pricing.quote(latest.terms, asked, now) is some(bill)
        and lowest.bill == views.bill_view(bill)
    }
  }

  // No offer that's struck is the lowest, or is listed.
  claim if result.lowest is some(lowest) { not state.is_struck(product, lowest.seller.id, now) }
  claim every listed in result.offers { not state.is_struck(product, listed.seller.id, now) }

  // No other seller of the product would charge less.
  claim every seller: Text {
    every latest: Revision {
      if state.sells(product, seller)
          and not state.is_struck_now(product, seller, now)
          and state.is_latest(latest, product, seller)
          and pricing.quote(latest.terms, asked, now) is some(bill) {
        result.lowest is some(lowest) and lowest.bill.delivered <= bill.total()
      }
    }
  }

  order = Order { quantity: query.quantity, perks: query.perk }
  sellers = state.sellers(product)
  offers = sellers.map(seller => state.on_offer(product, seller, now))
  ranked = market.rank(offers, order, now).map(entry => OfferView {
    seller: views.seller_view(state, product, sellers[entry.seller]),
    bill: views.bill_view(entry.bill),
    coupons: entry.bill.savings.choice.codes(offers[entry.seller].coupons),
  })

  page = ranked[min(query.offset, ranked.size)..].first_items(query.limit)
  OffersView { quantity: order.quantity, lowest: ranked.first(), count: ranked.size, offers: page }
}

type HistorySize = Int where 1 <= it <= 5_000

data HistoryQuery is http.Query {
  quantity: Count = 1,
  perk: Perks = [],
  seller: Text? = none,
  from: Moment = Moment.epoch(),
  to: Moment? = none,
  limit: HistorySize = 500,
  as_posted: Bool = false,  // This ignores strikes.
}

data PeriodView is Json { from: Moment, to: Moment, seller: SellerView, bill: BillView }
data LowView is Json { at: Moment, seller: SellerView, bill: BillView }

// `usual` is for the span's last 30 days.
// `periods` are the latest, oldest first. If there are more, `earlier` is the `to` that gets them.
data HistoryView {
  quantity: Int,
  low: LowView?,
  usual: Int?,
  periods: List<PeriodView>,
  earlier: Moment?,
}

HistoryView is Json { writes_null = true }

fn show_history(_: Anyone, request: Request, product: Str, query: HistoryQuery) -> HistoryView {
  if query.to is some(to) and to < query.from { fail error.bad_request("`to` is before `from`.") }
  until = times.end_of_millisecond(Clock.now())
  database.read(request, state => {
    if not state.products.has(product) { fail error.not_found() }
    if query.seller is some(seller) and not state.offers.has((product, seller)) {
      fail error.not_found()
    }

    history_view(state, product, query, until)
  })
}

// The sellers that a history is of: the one that's asked for, or else all of the product's.
fn compared(state: State, product: Str, wanted: Text?) -> List<Text> {
  claim every seller: Text {
    result.has(seller) == (state.sells(product, seller) and (wanted is none or wanted == seller))
  }

  state.sellers(product).filter(seller => wanted is none or wanted == seller)
}

// These are the whole stored histories of those sellers, as posted or without their struck time.
spec fn are_histories(
  wholes: [List<Revision>],
  state: State,
  product: Str,
  sellers: [Text],
  as_posted: Bool,
) -> Bool {
  wholes.size == sellers.size
    and every i, seller in sellers { state.is_counted(wholes[i], product, seller, as_posted) }
}

// At this moment the named seller charged this bill.
spec fn charged(
  wholes: [List<Revision>],
  sellers: [Text],
  seller: SellerView,
  shown: BillView,
  order: Order,
  at: Moment,
) -> Bool {
  any i, whole in wholes {
    sellers.get(i) == seller.id
      and timeline.bill_at(whole, order, at) is some(bill)
      and shown == views.bill_view(bill)
  }
}

fn history_view(state: State, product: Str, query: HistoryQuery, until: Moment) -> HistoryView {
  spec asked = Order { quantity: query.quantity, perks: query.perk }
  spec so_far = Span { from: query.from, to: min(query.to else until, until) }
  spec ids = compared(state, product, query.seller)

  // The low was really charged, and nobody charged this shopper less at any moment of the span.
  claim every wholes: List<List<Revision>> {
    if are_histories(wholes, state, product, ids, query.as_posted) and result.low is some(low) {
      so_far.has(low.at) and charged(wholes, ids, low.seller, low.bill, asked, low.at)
    }
  }

  claim every wholes: List<List<Revision>> {
    every whole in wholes {
      every at: Moment {
        if are_histories(wholes, state, product, ids, query.as_posted)
            and so_far.has(at)
            and timeline.bill_at(whole, asked, at) is some(bill) {
          result.low is some(low) and low.bill.delivered <= bill.total()
        }
      }
    }
  }

  // Each period's bill is what its seller charged all through it, and nobody charged less then.
  claim every wholes: List<List<Revision>> {
    every period in result.periods {
      every at: Moment {
        if are_histories(wholes, state, product, ids, query.as_posted)
            and period.from <= at < period.to {
          charged(wholes, ids, period.seller, period.bill, asked, at) and every whole in wholes {
            if timeline.bill_at(whole, asked, at) is some(bill) {
              period.bill.delivered <= bill.total()
            }
          }
        }
      }
    }
  }

  // Struck time gives no low and no period, unless the history was asked for as posted.
  claim if result.low is some(low) {
    query.as_posted or not state.is_struck(product, low.seller.id, low.at)
  }

  claim every period in result.periods {
    every at: Moment {
      if period.from <= at < period.to {
        query.as_posted or not state.is_struck(product, period.seller.id, at)
      }
    }
  }

  // The usual price is the one that the whole histories give.
  claim every wholes: List<List<Revision>> {
    if are_histories(wholes, state, product, ids, query.as_posted)
        and market.history(wholes, asked, so_far) returns full {
      result.usual == full.usual
    }
  }

  order = Order { quantity: query.quantity, perks: query.perk }
  span = Span { from: query.from, to: min(query.to else until, until) }
  sellers = compared(state, product, query.seller)
  revisions = sellers.map(seller => state.counted_during(product, seller, span, query.as_posted))
  history = market.history(revisions, order, span)
  prove every wholes: List<List<Revision>> {
    if are_histories(wholes, state, product, sellers, query.as_posted) {
      every i in 0..sellers.size { timeline.bill_alike(revisions[i], wholes[i], order, span) }
    }
  }

  prove every wholes: List<List<Revision>> {
    if are_histories(wholes, state, product, sellers, query.as_posted)
        and market.history(wholes, order, span) returns full {
      history.usual == full.usual
    }
  } by {
    market.same_bills_same_usual(revisions, wholes, order, span)
  }

  shown = history.lowest.last_items(query.limit)
  HistoryView {
    quantity: order.quantity,
    low: history.low.map(low => LowView {
      at: low.period.span.from,
      seller: views.seller_view(state, product, sellers[low.seller]),
      bill: views.bill_view(low.period.bill),
    }),
    usual: history.usual,
    periods: shown.map(offered => PeriodView {
      from: offered.period.span.from,
      to: offered.period.span.to,
      seller: views.seller_view(state, product, sellers[offered.seller]),
      bill: views.bill_view(offered.period.bill),
    }),
    earlier: if shown.size < history.lowest.size { shown[0].period.span.from } else { none },
  }
}
