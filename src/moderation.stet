// The routes by which moderators approve sellers, and find those who rigged a sale.
import error
import json { Json }
import server/http { IfSignedIn, Request, Response, Staff }
import server/verbs { Verbs }
import ./accounts
import ./amounts { Count }
import ./raises { Raise }
import ./packs
import ./pricing { Order }
import ./shifts { Shift }
import ./state { Approval, database, moderator_role, Sale, State }
import ./timeline { Revision }
import ./times
import ./verdicts { Banner }
import ./views { PageSize, SaleView, SellerView }

pub fn add_routes(edit router: http.Router<Text>) {
  claim before http.Router.adds(_, route, _) { route.entry is :staff }

  router.write("POST /approvals", approve)
  router.with(views.long_read, group => group.read("GET /flags", list))
}

data NewApproval is Json { name: Text }

fn approve(caller: Staff<Text>, request: Request, new: NewApproval) -> Response {
  database.write(request, caller, (state, tx) => {
    // A name with an @ in it is only a login here, and `by_name` would wait for it to be confirmed.
    member = error.found(tx.members.any_by_name(new.name))
    if not state.is_approved(member.id) { state.approvals.insert(member.id, Approval {}) }
    http.json_of(200, SellerView { id: member.id, name: member.name })
  })
}

// A page stops after it has read about this many rows, even if it has found nothing yet.
const rows_per_page = 500_000

// Without a quantity, shipping is checked for one pack.
data FlagsQuery is http.Query {
  quantity: Count? = none,
  cursor: Text? = none,
  limit: PageSize = 50,
}

data FlagView { sale: SaleView, raise: Raise?, shipping_shift: Shift? }
FlagView is Json { writes_null = true }

data FlagsPage { flags: List<FlagView> = [], next: Text? = none }
FlagsPage is Json { writes_null = true }

fn list(_: Staff<Text>, request: Request, query: FlagsQuery) -> FlagsPage {
  until = times.end_of_millisecond(Clock.now())
  database.read(request, state => flagged_sales(state, query, until, rows_per_page))
}

// Goes through the sales from the newest. The cursor is the id of the last one that was looked at.
fn flagged_sales(state: State, query: FlagsQuery, until: Moment, max_rows: Int) -> FlagsPage {
  // They're the flags that flags_for gives for that sale.
  claim every flag in result.flags {
    state.sales.row(flag.sale.id) is some(sale)
      and flag.raise == examine(state, sale, query.quantity, until).raise
      and flag.shipping_shift == examine(state, sale, query.quantity, until).shipping_shift
  }

  var found = List<FlagView>(), rows_read = 0, last_seen: Text? = none
  for row in state.sales.all().before(query.cursor).reversed() {
    if found.size == query.limit or rows_read >= max_rows {
      return FlagsPage { flags: found, next: last_seen }
    }

    (id, sale) = (row.key(), row.value())
    Findings { raise, shipping_shift, revisions_read } = examine(state, sale, query.quantity, until)
    if raise is not none or shipping_shift is not none {
      found.push(FlagView { sale: views.sale_view(state, id, sale), raise, shipping_shift })
    }

    rows_read += 1 + revisions_read
    last_seen = id
  }

  FlagsPage { flags: found }
}

// A sale's flags for a public route, or none if its reader may not see them.
pub fn flags_for(
  reader: IfSignedIn<Text>,
  state: State,
  sale: Sale,
  quantity: Count?,
  until: Moment,
) -> Findings? {
  claim (result is not none) == (reader.caller is some(caller) and caller.role >= moderator_role)
  claim if result is some(found) { found == examine(state, sale, quantity, until) }

  if not accounts.is_moderator(reader) { return none }
  examine(state, sale, quantity, until)
}

pub data Findings { raise: Raise?, shipping_shift: Shift?, revisions_read: Size }

// Looks at the pack that the banner went up over, and at the one that the sale is usually sold in.
// Flags go by what was posted, and ignore strikes.
fn examine(state: State, sale: Sale, quantity: Count?, until: Moment) -> Findings {
  claim if examine_pack(state, sale, quantity, until) returns announced
      and packs.usual_size(state, sale, until, as_posted: true) returns size
      and examine_pack(state, in_packs_of(sale, size), quantity, until) returns sold {
    result.shipping_shift == (announced.shipping_shift else sold.shipping_shift)
  }

  // A raise of the label in either pack is shown before any that's found with shipping.
  claim every whole: List<Revision> {
    if state.is_history(whole, sale.product, sale.seller)
        and packs.usual_size(state, sale, until, as_posted: true) returns size
        and in_packs_of(sale, size) returns sold
        and raises.find(whole, sale.banner, :on_label) returns first
        and raises.find(whole, sold.banner, :on_label) returns second
        and raises.find(whole, sale.banner, :with_shipping) returns third
        and raises.find(whole, sold.banner, :with_shipping) returns fourth {
      result.raise == (clearer(first, second) else clearer(third, fourth))
    }
  }

  announced = examine_pack(state, sale, quantity, until)
  size = packs.usual_size(state, sale, until, as_posted: true)
  if size == sale.banner.pack_size { return announced }

  sold = examine_pack(state, in_packs_of(sale, size), quantity, until)
  Findings {
    raise: clearer(of_label(announced.raise), of_label(sold.raise))
      else clearer(announced.raise, sold.raise),
    shipping_shift: announced.shipping_shift else sold.shipping_shift,
    revisions_read: announced.revisions_read + sold.revisions_read,
  }
}

// The first of two packs' raises, unless rounding hides its 5%, as when 9 won goes to 9.98.
fn clearer(first: Raise?, second: Raise?) -> Raise? {
  claim (result is none) == (first is none and second is none)
  claim result == first or result == second

  shown = first else return second
  is_clear =
    shown.raised_price > shown.usual_price and 100 * shown.raised_price >= 105 * shown.usual_price
  if is_clear { first } else { second else first }
}

// The raise, unless it took shipping to find it.
fn of_label(raise: Raise?) -> Raise? {
  if (try raise).with_shipping { none } else { raise }
}

fn in_packs_of(sale: Sale, pack_size: Count) -> Sale {
  Sale { ..sale, banner: Banner { ..sale.banner, pack_size } }
}

fn examine_pack(state: State, sale: Sale, quantity: Count?, until: Moment) -> Findings {
  // They're the flags that the seller's whole history gives.
  spec asked = Order { quantity: quantity else sale.banner.pack_size, perks: [] }
  claim every whole: List<Revision> {
    if state.is_history(whole, sale.product, sale.seller)
        and raises.find(whole, sale.banner, :on_label) returns on_label
        and raises.find(whole, sale.banner, :with_shipping) returns shipped {
      result.raise == (on_label else shipped)
    }
  }

  claim every whole: List<Revision> {
    if state.is_history(whole, sale.product, sale.seller)
        and shifts.find(whole, asked, sale.banner, until) returns shift {
      result.shipping_shift == shift
    }
  }

  Sale { product, seller, banner } = sale
  revisions = state.revisions_during(product, seller, raises.needed_span(banner))
  order = Order { quantity: quantity else banner.pack_size }
  raise =
    raises.find(revisions, banner, :on_label) else raises.find(revisions, banner, :with_shipping)
  shipping_shift = shifts.find(revisions, order, banner, until)
  prove every whole: List<Revision> {
    if state.is_history(whole, product, seller)
        and raises.find(whole, banner, :on_label) returns on_label
        and raises.find(whole, banner, :with_shipping) returns shipped {
      (on_label else shipped) == raise
    }
  } by {
    // Each kind of raise is the same as in the whole history.
    raises.same_prices_same_raise(revisions, whole, banner, :on_label)
    raises.same_prices_same_raise(revisions, whole, banner, :with_shipping)
  }

  prove every whole: List<Revision> {
    if state.is_history(whole, product, seller)
        and shifts.find(whole, order, banner, until) returns whole_shift {
      whole_shift == shipping_shift
    }
  } by {
    shifts.same_bills_same_shift(revisions, whole, order, banner, until)
  }

  Findings { raise, shipping_shift, revisions_read: revisions.size }
}
