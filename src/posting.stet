// The routes by which a seller posts their terms. A change applies from when it arrives.
import error
import json { Json }
import server/http { Request, Response, SignedIn }
import server/saved_state { Tx }
import server/verbs { Verbs }
import ./pricing { Terms }
import ./state { database, Offer, State }
import ./timeline { Revision }

pub fn add_routes(edit router: http.Router<Text>) {
  router.read("GET /products/:product/offer", show)

  // allow(mass-assignment): Terms holds only what a seller chooses.
  router.write("PUT /products/:product/offer", put)
  router.write("PATCH /products/:product/offer", patch)
}

const daily_changes_per_offer = 500
const daily_changes_per_seller = 50_000

data OfferView is Json { since: Moment, terms: Terms }

fn view(revision: Revision) -> OfferView { OfferView { since: revision.at, terms: revision.terms } }

fn show(caller: SignedIn<Text>, product: Str) -> OfferView {
  view(error.found(database.state().latest(product, caller.id)))
}

fn put(caller: SignedIn<Text>, request: Request, product: Str, terms: Terms) -> Response {
  database.write(request, caller, (state, tx) => {
    state.check_approved(tx.user_id)
    if not state.products.has(product) { fail error.not_found() }
    if not state.offers.has((product, tx.user_id)) {
      seller = tx.members.get(tx.user_id) else panic("a signed-in caller is a member")
      state.offers.insert((product, tx.user_id), Offer { seller_name: seller.name })
    }

    http.json_of(200, view(revise(edit state, edit tx, product, terms)))
  })
}

fn patch(
  caller: SignedIn<Text>,
  request: Request,
  product: Str,
  changes: http.Patch<Terms>,
) -> Response {
  database.write(request, caller, (state, tx) => {
    state.check_approved(tx.user_id)

    // allow(mass-assignment): Terms holds only what a seller chooses.
    terms = changes.applied_to(error.found(state.latest(product, tx.user_id)).terms)
    http.json_of(200, view(revise(edit state, edit tx, product, terms)))
  })
}

// Makes these the caller's terms, and returns the revision that's then in force.
fn revise(edit state: State, edit tx: Tx, product: Str, terms: Terms) -> Revision {
  claim if succeeds {
    result.terms.value == terms and state.is_latest(result, product, tx.user_id)
  }

  // Only a quota turns a post away, and never one that sells an offer out.
  claim if fails { is_at_quota(old state, product, tx.user_id, tx.now) }
  claim if (old state).latest(product, tx.user_id) is some(was)
      and was.terms.stock > 0
      and terms.stock == 0 {
    succeeds
  }

  var at: Moment = tx.now, sells_out = false
  if state.latest(product, tx.user_id) is some(latest) {
    if latest.terms.value == terms { return latest }

    // Revisions stay in order when two share a millisecond, or the clock is set back.
    at = max(at, latest.at + 1ms)
    sells_out = latest.terms.stock > 0 and terms.stock == 0
  }

  // Refusing to hear that an offer has sold out would leave a price that nobody can pay.
  if sells_out {
    tx.allow_when_full()
  } else if is_at_quota(state, product, tx.user_id, tx.now) {
    fail error.new(429, "You've posted too many changes in the last day.", code: "too_many_changes")
  }

  revision = Revision { at, terms: Frozen.of(terms) }
  state.revisions.insert((product, tx.user_id, at), revision.terms)
  revision
}

fn is_at_quota(state: State, product: Str, seller: Str, now: Moment) -> Bool {
  since = now - 24h
  of_offer = state.revisions.all().under((product, seller)).after((product, seller, since))
  of_seller = state.revisions.all_by(it => it.by_seller).under(seller).after((seller, since))
  of_offer.count() >= daily_changes_per_offer or of_seller.count() >= daily_changes_per_seller
}
