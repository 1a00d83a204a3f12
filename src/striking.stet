// The routes by which moderators strike a seller's prices, and anyone reads the record of that.
import error
import json { Json }
import server/http { Anyone, Created, Reply, Request, Response, Staff }
import server/verbs { Verbs }
import ./state { database, State }
import ./strikes { Reason, Strike }
import ./times { SentTime }
import ./views { PageSize, SellerView }

pub fn add_routes(edit router: http.Router<Text>) {
  claim before http.Router.adds(_, route, _) { route.entry is :staff or not route.writes }

  router.write("POST /strikes", create)
  router.write("POST /strikes/:id/end", end)
  router.write("POST /strikes/:id/withdraw", withdraw)
  router.read("GET /strikes", list)
}

data StrikeView {
  id: Text,
  seller: SellerView,
  product: Text?,
  from: Moment,
  to: Moment?,
  reason: Text,
  made_at: Moment,
  withdrawn_at: Moment?,
}

StrikeView is Json { writes_null = true }

fn view(id: Str, strike: Strike) -> StrikeView {
  Strike { seller, seller_name, product, from, to, reason, made_at, withdrawn_at } = strike
  StrikeView {
    id,
    seller: SellerView { id: seller, name: seller_name },
    product,
    from,
    to,
    reason,
    made_at,
    withdrawn_at,
  }
}

data NewStrike is Json {
  seller: Text,
  reason: Reason,
  product: Text? = none,
  from: SentTime? = none,
  to: SentTime? = none,
}

fn create(caller: Staff<Text>, request: Request, new: NewStrike) -> Response {
  database.write(request, caller, (state, tx) => {
    NewStrike { seller, reason, product, to, .. } = new
    check_impartial(tx.user_id, seller)
    from = new.from else tx.now
    if from > tx.now {
      fail error.with_field(error.bad_request("A strike can't begin in the future."), "from")
    }

    if to is some(until) and until <= from {
      fail error.with_field(error.bad_request("A strike has to end after it begins."), "to")
    }

    seller_name = error.found(name_on_offer(state, seller, product))
    id = tx.new_id()
    strike = Strike { seller, seller_name, product, from, to, reason, made_at: tx.now }
    state.strikes.insert(id, strike)
    Created(view(id, strike)).respond()
  })
}

fn end(caller: Staff<Text>, request: Request, id: Str) -> Response {
  amend(caller, request, id, (strike, now) => strike.end(now))
}

fn withdraw(caller: Staff<Text>, request: Request, id: Str) -> Response {
  amend(caller, request, id, (strike, now) => strike.withdraw(now))
}

fn amend(
  caller: Staff<Text>,
  request: Request,
  id: Str,
  change: fn(edit Strike, Moment),
) -> Response {
  database.write(request, caller, (state, tx) => {
    var strike = error.found(state.strikes.get(id))
    check_impartial(tx.user_id, strike.seller)
    change(edit strike, tx.now)
    state.strikes.put(id, strike)
    http.json_of(200, view(id, strike))
  })
}

fn check_impartial(moderator: Str, seller: Str) {
  if moderator == seller {
    fail error.forbidden("A strike on your own account is for another moderator to decide.")
  }
}

// Returns none if the seller has no offer, or none of this product.
fn name_on_offer(state: State, seller: Str, product: Text?) -> Text? {
  if product is some(id) { return state.offers.get((id, seller))?.seller_name }
  state.offers.all_with_key(it => it.by_seller, seller).limit(1).values().first()?.seller_name
}

data StrikesQuery is http.Query {
  seller: Text? = none,
  product: Text? = none,
  cursor: Text = "",
  limit: PageSize = 50,
}

data StrikesPage { strikes: List<StrikeView>, next: Text? }
StrikesPage is Json { writes_null = true }

fn list(_: Anyone, request: Request, query: StrikesQuery) -> StrikesPage {
  database.read(request, state => {
    page = state.strikes.all().reversed().page(query.cursor, query.limit, (id, strike) => {
      if is_asked_for(state, strike, query) { view(id, strike) } else { none }
    })

    StrikesPage { strikes: page.items, next: page.next }
  })
}

fn is_asked_for(state: State, strike: Strike, query: StrikesQuery) -> Bool {
  if query.seller is some(seller) and seller != strike.seller { return false }
  product = query.product else return true
  named = strike.product else return state.offers.has((product, strike.seller))
  named == product
}
