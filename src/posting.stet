// The routes by which a seller posts their terms. A change applies from when it arrives.
import error
import json { Json }
import server/http { Request, Response, SignedIn }
import server/saved_state { Tx }
import server/verbs { Verbs }
import ./pricing { Terms }
import ./state { database, Offer, State }
import ./timeline { Revision }
import ./times

pub fn add_routes(edit router: http.Router<Text>) {
  router.read("GET /products/:product/offer", show)

  // allow(mass-assignment): Terms holds only what a seller chooses.
  router.write("PUT /products/:product/offer", put)
  router.write("PATCH /products/:product/offer", patch)
}

// How many changes in a day it takes for another to be refused. A move of stock is refused sooner,
// so that posting each order's stock can't leave a stale price.
data Quota { per_offer: Int, per_seller: Int }
const for_stock_moves = Quota { per_offer: 500, per_seller: 50_000 }
const for_other_changes = Quota { per_offer: 600, per_seller: 60_000 }

data OfferView is Json { since: Moment, terms: Terms, struck: Bool }

fn view(state: State, product: Str, seller: Str, latest: Revision, now: Moment) -> OfferView {
  OfferView {
    since: latest.at,
    terms: latest.terms,
    struck: state.is_struck_now(product, seller, now),
  }
}

fn show(caller: SignedIn<Text>, product: Str) -> OfferView {
  state = database.state()
  view(state, product, caller.id, error.found(state.latest(product, caller.id)), Clock.now())
}

fn put(caller: SignedIn<Text>, request: Request, product: Str, terms: Terms) -> Response {
  check_coupon_times(terms)
  database.write(request, caller, (state, tx) => {
    state.check_approved(tx.user_id)
    if not state.products.has(product) { fail error.not_found() }
    if not state.offers.has((product, tx.user_id)) {
      seller = tx.members.get(tx.user_id) else panic("a signed-in caller is a member")
      state.offers.insert((product, tx.user_id), Offer { seller_name: seller.name })
    }

    latest = revise(edit state, edit tx, product, terms)
    http.json_of(200, view(state, product, tx.user_id, latest, tx.now))
  })
}

fn patch(
  caller: SignedIn<Text>,
  request: Request,
  product: Str,
  changes: http.Patch<Terms>,
) -> Response {
  database.write(request, caller, (state, tx) => {
    state.check_approved(tx.user_id)
    current = error.found(state.latest(product, tx.user_id)).terms

    // Only the coupons that are sent are checked, so that an old one can't block a sell-out.
    // allow(mass-assignment): this isn't saved.
    check_coupon_times(changes.applied_to(Terms { ..current.value, coupons: [] }))

    // allow(mass-assignment): Terms holds only what a seller chooses.
    terms = changes.applied_to(current)
    latest = revise(edit state, edit tx, product, terms)
    http.json_of(200, view(state, product, tx.user_id, latest, tx.now))
  })
}

fn check_coupon_times(sent: Terms) {
  for coupon in sent.coupons {
    times.check_sent("coupons", coupon.starts_at)
    times.check_sent("coupons", coupon.ends_at)
  }
}

// It only moves a stock between two amounts above zero, as the claims know it.
spec fn is_stock_move(was: Revision?, terms: Terms) -> Bool {
  before = was?.terms else return false
  before.stock > 0 and terms.stock > 0 and before.value == Terms { ..terms, stock: before.stock }
}

// Makes these the caller's terms, and returns the revision that's then in force.
fn revise(edit state: State, edit tx: Tx, product: Str, terms: Terms) -> Revision {
  claim if succeeds {
    result.terms.value == terms and state.is_latest(result, product, tx.user_id)
  }

  // A post is turned away exactly if it's a change that's over a quota, and doesn't sell out.
  spec was = (old state).latest(product, (old tx).user_id)
  spec is_selling_out = was is some(before) and before.terms.stock > 0 and terms.stock == 0
  spec of_offer = offer_changes(old state, product, (old tx).user_id, (old tx).now)
  spec of_seller = seller_changes(old state, (old tx).user_id, (old tx).now)
  spec is_over_quota = if is_stock_move(was, terms) {
    of_offer >= 500 or of_seller >= 50_000
  } else {
    of_offer >= 600 or of_seller >= 60_000
  }

  claim fails == (is_over_quota and not is_selling_out and was?.terms.value != terms)

  // A full server's reserve is for selling out, and any other post could use it up.
  claim (Tx.allow_when_full called) == is_selling_out

  latest = state.latest(product, tx.user_id)
  match change_from(latest, terms) {
    :same(current) => return current

    // Refusing to hear that an offer has sold out would leave a price that nobody can pay.
    :sell_out => tx.allow_when_full()
    :stock_move => check_quota(state, product, tx.user_id, tx.now, for_stock_moves)
    :other => check_quota(state, product, tx.user_id, tx.now, for_other_changes)
  }

  // Revisions stay in order when two share a millisecond, or the clock is set back.
  at = if latest is some(last) { max(tx.now, last.at + 1ms) } else { tx.now }
  revision = Revision { at, terms: Frozen.of(terms) }
  state.revisions.insert((product, tx.user_id, at), revision.terms)
  revision
}

type Change =
  | same(Revision)  // The offer has these terms already.
  | sell_out        // Its stock goes to zero, whatever else changes.
  | stock_move      // Only its stock changes, between two amounts above zero.
  | other           // This includes an offer's first terms.

fn change_from(latest: Revision?, terms: Terms) -> Change {
  current = latest else return :other
  if current.terms.value == terms { return :same(current) }
  if current.terms.stock == 0 { return :other }
  if terms.stock == 0 { return :sell_out }
  if terms == Terms { ..current.terms.value, stock: terms.stock } { :stock_move } else { :other }
}

fn check_quota(state: State, product: Str, seller: Str, now: Moment, quota: Quota) {
  if offer_changes(state, product, seller, now) >= quota.per_offer
      or seller_changes(state, seller, now) >= quota.per_seller {
    fail error.new(429, "You've posted too many changes in the last day.", code: "too_many_changes")
  }
}

// These count the changes in the 24 hours before `now`.
fn offer_changes(state: State, product: Str, seller: Str, now: Moment) -> Int {
  state.revisions.all().under((product, seller)).after((product, seller, now - 24h)).count()
}

fn seller_changes(state: State, seller: Str, now: Moment) -> Int {
  state.revisions.all_by(it => it.by_seller).under(seller).after((seller, now - 24h)).count()
}
