// The parts of requests and replies that several routes share.
import json { Json }
import server/http
import ./coupons { Label }
import ./pricing { Bill }
import ./state { Sale, State }

pub type PageSize = Int where 1 <= it <= 200
pub type Perks = List<Label> where it.size <= 20

// For the routes that work through histories, which may be years long.
pub const long_read = http.Options { slow: :cut, memory: 1 << 30 }

pub data SellerView is Json { id: Text, name: Text }

pub fn seller_view(state: State, product: Str, seller: Str) -> SellerView {
  offer = state.offers.get((product, seller)) else panic("an offer is never removed")
  SellerView { id: seller, name: offer.seller_name }
}

pub data BillView is Json {
  delivered: Int,
  packs: Int,
  units: Int,
  goods: Int,
  shipping: Int,
  coupon_savings: Int,
}

pub fn bill_view(bill: Bill) -> BillView {
  claim result.delivered == bill.total()
  claim result.delivered == result.goods + result.shipping - result.coupon_savings
  claim result.packs == bill.packs and result.units == bill.units
  claim result.goods == bill.goods and result.shipping == bill.shipping

  Bill { packs, units, goods, shipping, savings } = bill
  BillView {
    delivered: bill.total(),
    packs,
    units,
    goods,
    shipping,
    coupon_savings: savings.total(),
  }
}

pub data SaleView is Json {
  id: Text,
  product: Text,
  seller: SellerView,
  percent_off: Int,
  starts_at: Moment,
  ends_at: Moment,
}

pub fn sale_view(state: State, id: Str, sale: Sale) -> SaleView {
  SaleView {
    id,
    product: sale.product,
    seller: seller_view(state, sale.product, sale.seller),
    percent_off: sale.banner.percent_off,
    starts_at: sale.banner.starts_at,
    ends_at: sale.banner.ends_at,
  }
}
