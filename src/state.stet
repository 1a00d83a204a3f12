// The stored data, and the rules that every change to it follows. All of it is public to read.
part proofs/state

import error
import server/saved_state { Tx }
import server/store
import ./pricing { Order, Terms }
import ./strikes { Strike }
import ./timeline { Revision, Span }
import ./verdicts { Banner }

pub const moderator_role = 1

pub type Name = Text where not it.is_blank() and it.char_count() <= 200

// An entry in the catalog. Quantities and pack sizes count its `unit`, such as "bottle".
pub data Product { name: Name, unit: Name }

// A seller has one offer of a product, whatever its pack size, so relisting can't shed a history.
// The seller's name is copied here, since it never changes.
pub data Offer { seller_name: Text }
pub data OfferIndexes { by_seller: store.Index<Text> }

pub OfferIndexes is store.Indexes<(Text, Text), Offer> {
  fn add_keys(edit self, key: (Text, Text), _offer: Offer) { @by_seller.add(key.1) }
}

// A moderator has let this member sell.
pub data Approval {}

// A product's id, a seller's id, and the moment from which some terms applied.
pub type RevisionKey = (Text, Text, Moment)

pub data RevisionIndexes { by_seller: store.Index<(Text, Moment)> }

pub RevisionIndexes is store.Indexes<RevisionKey, Frozen<Terms>> {
  fn add_keys(edit self, key: RevisionKey, _terms: Frozen<Terms>) { @by_seller.add((key.1, key.2)) }
}

pub data Sale { product: Text, seller: Text, banner: Banner }
pub data SaleIndexes { by_product: store.Index<Text>, by_offer: store.Index<(Text, Text, Moment)> }

pub SaleIndexes is store.Indexes<Text, Sale> {
  fn add_keys(edit self, _id: Text, sale: Sale) {
    @by_product.add(sale.product)
    @by_offer.add((sale.product, sale.seller, sale.banner.starts_at))
  }
}

// These leave out the strikes that were withdrawn.
pub data StrikeIndexes { on_offer: store.Index<(Text, Text)>, on_seller: store.Index<Text> }

pub StrikeIndexes is store.Indexes<Text, Strike> {
  fn add_keys(edit self, _id: Text, strike: Strike) {
    if strike.withdrawn_at is not none { return }
    if strike.product is some(product) {
      @on_offer.add((product, strike.seller))
    } else {
      @on_seller.add(strike.seller)
    }
  }
}

pub type State {
  pub products: store.Table<Text, Product> = store.Table(),
  pub approvals: store.Table<Text, Approval> = store.Table(),  // by member

  // By product and seller.
  pub offers: store.Table<(Text, Text), Offer, store.InMemory, OfferIndexes> = store.Table(),
  pub sales: store.Table<Text, Sale, store.InMemory, SaleIndexes> = store.Table(),

  // The terms are Frozen so that reading a long history doesn't copy its coupons.
  pub revisions: store.Table<RevisionKey, Frozen<Terms>, store.InMemory, RevisionIndexes> =
    store.Table(),

  pub strikes: store.Table<Text, Strike, store.InMemory, StrikeIndexes> = store.Table(),
}

pub State is store.Tables

// An offer needs an approval, so a seller who has one without it was selling before there were any.
pub fn State.is_approved(self, seller: Str) -> Bool {
  @approvals.has(seller) or @offers.count_by(it => it.by_seller, seller) > 0
}

pub fn State.check_approved(self, seller: Str) {
  if not @is_approved(seller) {
    fail error.forbidden(
      "A moderator has to approve you before you can sell.",
      code: "not_approved",
    )
  }
}

pub spec fn State.sells(self, product: Str, seller: Str) -> Bool {
  @offers.row((product, seller)) is not none
}

pub fn State.sellers(self, product: Str) -> List<Text> {
  claim every seller: Text { result.has(seller) == @sells(product, seller) }

  @offers.all().under(product).keys().map(key => copy key.1)
}

// This is the last revision that the seller posted.
pub spec fn State.is_latest(self, revision: Revision, product: Str, seller: Str) -> Bool {
  identical(@posted(product, seller, revision.at), some(revision.terms)) and every at: Moment {
    if @posted(product, seller, at) is not none { at <= revision.at }
  }
}

pub fn State.latest(self, product: Str, seller: Str) -> Revision? {
  claim if result is some(revision) {
    @is_latest(revision, product, seller)
  } else {
    every at: Moment { @posted(product, seller, at) is none }
  }

  for row in @revisions.all().under((product, seller)).reversed() {
    return Revision { at: row.key().2, terms: row.value() }
  }

  none
}

// The terms that the seller posted at exactly this moment.
spec fn State.posted(self, product: Str, seller: Str, at: Moment) -> Frozen<Terms>? {
  @revisions.row((product, seller, at))
}

// These are all of an offer's stored revisions, oldest first.
pub spec fn State.is_history(self, whole: [Revision], product: Str, seller: Str) -> Bool {
  timeline.is_in_order(whole)
    and (every revision in whole { @posted(product, seller, revision.at) == revision.terms })
    and every at: Moment {
      if @posted(product, seller, at) is not none {
        any revision in whole { revision.at == at }
      }
    }
}

// The revisions that were in force at some time in the span, oldest first.
pub fn State.revisions_during(self, product: Str, seller: Str, span: Span) -> List<Revision> {
  claim timeline.is_in_order(result)
  claim every whole: List<Revision> {
    if @is_history(whole, product, seller) { timeline.terms_alike(result, whole, span) }
  }

  // The walk starts with every post from before the span's end.
  prove every at: Moment {
    if at < span.to { is_before((product, seller, at), (product, seller, span.to)) }
  } by {
    keys_go_by_time(product, seller, at, span.to)
  }

  var found = List<Revision>()
  for row in @revisions.all()
      .under((product, seller))
      .before((product, seller, span.to))
      .reversed() {
    // It goes from the newest, and skips none.
    invariant every j in 0..found.size {
      every i in 0..j { found[j].at < found[i].at }
    }

    invariant every at: Moment {
      if _rest.rows_left().has((product, seller, at)) {
        every revision in found { at < revision.at }
      }
    }

    invariant every revision in found { @posted(product, seller, revision.at) == revision.terms }
    invariant every at: Moment {
      if at < span.to
          and is_before((product, seller, at), (product, seller, span.to))
          and @posted(product, seller, at) is not none {
        _rest.rows_left().has((product, seller, at)) or any revision in found { revision.at == at }
      }
    }

    at = row.key().2
    found.push(Revision { at, terms: row.value() })
    if at <= span.from { break }
  }

  found.reverse()
  prove @covers(found, product, seller, span)
  found
}

// A strike on this offer covers this moment, and hasn't been withdrawn.
pub spec fn State.is_struck(self, product: Str, seller: Str, at: Moment) -> Bool {
  any id: Text {
    @strikes.row(id) is some(strike)
      and strikes.stands_on(strike, product, seller)
      and strikes.is_in_time(strike, at)
  }
}

// The strikes on this offer that haven't been withdrawn.
fn State.strikes_on(self, product: Str, seller: Str) -> List<Strike> {
  claim every strike in result {
    strikes.stands_on(strike, product, seller) and any id: Text { @strikes.row(id) == strike }
  }

  claim every id: Text {
    if @strikes.row(id) is some(strike) and strikes.stands_on(strike, product, seller) {
      result.has(strike)
    }
  }

  @strikes.all_with_key(it => it.on_offer, (product, seller)).values()
    + @strikes.all_with_key(it => it.on_seller, seller).values()
}

// Setting the clock back to before a strike was made doesn't lift it, since the latest terms would
// then be on offer.
pub fn State.is_struck_now(self, product: Str, seller: Str, now: Moment) -> Bool {
  claim if @is_struck(product, seller, now) { result }
  claim result == any id: Text {
    @strikes.row(id) is some(strike)
      and strikes.stands_on(strike, product, seller)
      and (strikes.is_in_time(strike, now)
        or (now < strike.made_at and strikes.is_in_time(strike, strike.made_at)))
  }

  @strikes_on(product, seller)
    .any(strike => strike.covers(now) or strike.covers(max(now, strike.made_at)))
}

// The seller's latest terms, which have no stock while the offer is struck.
pub fn State.on_offer(self, product: Str, seller: Str, now: Moment) -> Frozen<Terms> {
  latest = @latest(product, seller) else panic("an offer is saved with its first terms")
  if @is_struck_now(product, seller, now) {
    Frozen.of(latest.terms.sold_out())
  } else {
    latest.terms
  }
}

// This is the offer's whole history, and unless it's `as_posted`, is out of stock in struck time.
pub spec fn State.is_counted(
  self,
  whole: [Revision],
  product: Str,
  seller: Str,
  as_posted: Bool,
) -> Bool {
  if as_posted { return @is_history(whole, product, seller) }
  timeline.is_in_order(whole) and any posted: List<Revision> {
    @is_history(posted, product, seller) and every at: Moment {
      strikes.counts_right(whole, posted, at, @is_struck(product, seller, at))
    }
  }
}

// The span's revisions, which unless they're `as_posted`, are out of stock in struck time.
pub fn State.counted_during(
  self,
  product: Str,
  seller: Str,
  span: Span,
  as_posted: Bool,
) -> List<Revision> {
  claim timeline.is_in_order(result)
  claim every whole: List<Revision> {
    if @is_counted(whole, product, seller, as_posted) {
      every order: Order { timeline.bill_alike(result, whole, order, span) }
    }
  }

  claim every whole: List<Revision> {
    every at: Moment {
      if @is_history(whole, product, seller) and span.has(at) {
        strikes.counts_right(result, whole, at, not as_posted and @is_struck(product, seller, at))
      }
    }
  }

  claim every at: Moment {
    if not as_posted and span.has(at) and @is_struck(product, seller, at) {
      every order: Order { timeline.bill_at(result, order, at) is none }
    }
  }

  posted = @revisions_during(product, seller, span)
  if as_posted { return posted }
  struck = @strikes_on(product, seller)
    .map(strike => Span { from: strike.from, to: strike.to else span.to })
  strikes.strike_out(posted, struck, span)
}

// A strike that's withdrawn, or is on another seller or product, leaves an offer as it was posted.
pub proof fn other_strikes_change_nothing(
  state: State,
  whole: List<Revision>,
  product: Text,
  seller: Text,
  now: Moment,
) {
  require state.is_history(whole, product, seller)
  require every id: Text {
    if state.strikes.row(id) is some(strike) {
      strike.withdrawn_at is not none
        or strike.seller != seller
        or (strike.product is some(named) and named != product)
    }
  }

  claim state.is_counted(whole, product, seller, as_posted: false)
  claim not state.is_struck_now(product, seller, now)
}

pub const database = saved_state.Database<State>.new()

pub State is saved_state.Stored {
  keeps_members = true

  fn rules(before: State, after: State, edit tx: Tx) {
    // A new table won't compile until it's listed here.
    State { products, approvals, offers, sales, revisions, strikes } = after

    by_moderator = products.all_changes(before.products, (_, _, _) => tx.role >= moderator_role)
    tx.guard_rule("only a moderator changes the catalog", by_moderator)

    for_good = approvals.all_changes(before.approvals, (_, was, _) => {
      was is none and tx.role >= moderator_role
    })

    tx.guard_rule("only a moderator approves a seller, and for good", for_good)

    by_approved = offers.all_changes(
      before.offers,
      ((_, seller), _, _) => before.is_approved(seller),
    )
      and revisions.all_changes(
        before.revisions,
        ((_, seller, _), _, _) => before.is_approved(seller),
      )
      and sales.all_new_values(
        before.sales,
        sale => sale.seller,
        seller => before.is_approved(seller),
      )

    kept_approved =
      tx.keeps_rule("only an approved seller posts terms or puts up a banner", by_approved)
    proved require kept_approved

    own_offers = offers.all_changes(before.offers, ((_, seller), was, _) => {
      was is none and seller == tx.user_id
    })

    kept_own_offers = tx.keeps_rule("a seller can only add offers, and only their own", own_offers)
    proved require kept_own_offers

    only_added = revisions.all_changes(before.revisions, ((_, seller, at), was, _) => {
      was is none and seller == tx.user_id and at >= tx.now
    })

    kept_history =
      tx.keeps_rule("only its seller adds to a history, and never in the past", only_added)
    proved require kept_history

    on_record = sales.all_changes(before.sales, (_, was, is_now) => {
      is_now is some(sale) and may_save_sale(was, sale, tx.user_id, tx.now)
    })

    kept_sales = tx.keeps_rule("a seller can only start their own sale, or cut it short", on_record)
    proved require kept_sales

    impartial = strikes.all_changes(before.strikes, (_, _, is_now) => {
      tx.role >= moderator_role and is_now?.seller != tx.user_id
    })

    tx.guard_rule("only a moderator saves a strike, and never one against themselves", impartial)

    in_public = strikes.all_changes(before.strikes, (_, was, is_now) => {
      is_now is some(strike) and may_save_strike(was, strike, tx.now)
    })

    kept_strikes = tx.keeps_rule("a strike can only be made now, ended or withdrawn", in_public)
    proved require kept_strikes
  }
}

fn may_save_sale(was: Sale?, sale: Sale, user_id: Str, now: Moment) -> Bool {
  earlier = was else return sale.seller == user_id and sale.banner.starts_at == now
  if sale == earlier { return true }

  ends_at = sale.banner.ends_at
  sale.seller == user_id
    and now <= ends_at < earlier.banner.ends_at
    and earlier
      == Sale { ..sale, banner: Banner { ..sale.banner, ends_at: earlier.banner.ends_at } }
}

fn may_save_strike(was: Strike?, strike: Strike, now: Moment) -> Bool {
  earlier = was else return strike.made_at == now and strike.withdrawn_at is none
  if strike == earlier { return true }
  if earlier.withdrawn_at is not none { return false }
  if strike == Strike { ..earlier, withdrawn_at: now } { return true }

  to = strike.to else return false
  now <= to <= (earlier.to else to) and strike == Strike { ..earlier, to }
}
