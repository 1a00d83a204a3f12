// The routes by which shoppers compare prices.
import error
import json { Json }
import server/http { Anyone, Request }
import server/verbs { Verbs }
import ./amounts { Count }
import ./market
import ./pricing { Order }
import ./state { database }
import ./views { BillView, PageSize, Perks, SellerView }

pub fn add_routes(edit router: http.Router<Text>) {
  router.read("GET /products/:product/offers", list_offers)
}

data OffersQuery is http.Query {
  quantity: Count = 1,
  perk: Perks = [],
  offset: Size = 0,
  limit: PageSize = 50,
}

data OfferView is Json { seller: SellerView, bill: BillView, coupons: List<Text> }
data OffersView { quantity: Int, lowest: OfferView?, count: Int, offers: List<OfferView> }
OffersView is Json { writes_null = true }

// The lowest offer isn't stored, since it differs by quantity and perks, and changes without any
// post when a coupon starts or ends.
fn list_offers(_: Anyone, request: Request, product: Str, query: OffersQuery) -> OffersView {
  (order, now) = (Order { quantity: query.quantity, perks: query.perk }, Clock.now())
  database.read(request, state => {
    if not state.products.has(product) { fail error.not_found() }
    sellers = state.sellers(product)
    offers = sellers.map(seller => {
      (state.latest(product, seller) else panic("an offer is saved with its first terms")).terms
    })

    ranked = market.rank(offers, order, now).map(entry => OfferView {
      seller: views.seller_view(state, product, sellers[entry.seller]),
      bill: views.bill_view(entry.bill),
      coupons: entry.bill.savings.choice.codes(offers[entry.seller].coupons),
    })

    page = ranked[min(query.offset, ranked.size)..].first_items(query.limit)
    OffersView {
      quantity: order.quantity,
      lowest: ranked.first(),
      count: ranked.size,
      offers: page,
    }
  })
}
