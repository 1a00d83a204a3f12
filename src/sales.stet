// The routes by which sellers advertise discounts, and shoppers get verdicts on them.
import error
import format { Flat }
import json { Json }
import server/http { Created, IfSignedIn, Reply, Request, Response, SignedIn }
import server/verbs { Verbs }
import ./accounts
import ./amounts { Count, Percent }
import ./raises { Raise }
import ./moderation
import ./packs
import ./pricing { Order }
import ./shifts { Shift }
import ./state { database, Sale, State }
import ./timeline { Revision }
import ./times
import ./verdicts { Banner, Present }
import ./views { BillView, Perks, SaleView }

pub fn add_routes(edit router: http.Router<Text>) {
  router.write("POST /products/:product/sales", announce)
  router.write("POST /sales/:id/end", end)
  router.with(views.long_read, group => {
    group.read("GET /sales/:id", show)
    group.read("GET /products/:product/sales", list)
  })
}

const longest_sale = 2_160h  // 90 days
const daily_sales_per_offer = 20

data NewSale is Json { percent_off: Percent, ends_at: Moment }

fn announce(caller: SignedIn<Text>, request: Request, product: Str, new: NewSale) -> Response {
  database.write(request, caller, (state, tx) => {
    state.check_approved(tx.user_id)
    pack_size = error.found(state.latest(product, tx.user_id)).terms.pack_size
    if not (tx.now < new.ends_at <= tx.now + longest_sale) {
      fail error.with_field(
        error.bad_request("A sale has to end within the next 90 days."),
        "ends_at",
      )
    }

    check_room_for_sale(state, product, tx.user_id, tx.now)
    if state.is_struck_now(product, tx.user_id, tx.now) {
      fail error.forbidden("A moderator has struck this offer.", code: "struck")
    }

    banner = Banner {
      percent_off: new.percent_off,
      pack_size,
      starts_at: tx.now,
      ends_at: new.ends_at,
    }

    (id, sale) = (tx.new_id(), Sale { product, seller: tx.user_id, banner })
    state.sales.insert(id, sale)
    Created(views.sale_view(state, id, sale)).respond()
  })
}

fn check_room_for_sale(state: State, product: Str, seller: Str, now: Moment) {
  last = state.sales.all_by(it => it.by_offer).under((product, seller)).reversed().limit(1).values()
  if last.any(sale => now < sale.banner.ends_at) {
    fail error.conflict("This offer already has a sale running.", code: "sale_running")
  }

  recent = state.sales
    .all_by(it => it.by_offer)
    .under((product, seller))
    .after((product, seller, now - 24h))
  if recent.count() >= daily_sales_per_offer {
    fail error.new(
      429,
      "This offer has had too many sales in the last day.",
      code: "too_many_sales",
    )
  }
}

// The sale stays on record, with its verdict. Ending one that's over changes nothing.
fn end(caller: SignedIn<Text>, request: Request, id: Str) -> Response {
  database.write(request, caller, (state, tx) => {
    var sale = error.found(state.sales.get(id))
    if sale.seller != tx.user_id { fail error.forbidden() }
    sale.banner.ends_at = min(sale.banner.ends_at, max(tx.now, sale.banner.starts_at + 1ms))
    state.sales.put(id, sale)
    http.json_of(200, views.sale_view(state, id, sale))
  })
}

// Without a quantity, each sale is judged for one of the packs that it's sold in.
data Shopper is http.Query { quantity: Count? = none, perk: Perks = [] }

data VerdictView {
  sale: SaleView,
  is_running: Bool,
  quantity: Count,
  verdict: Text,
  bill: BillView?,
  usual: Int?,
  percent_saved: Int?,
}

VerdictView is Json { writes_null = true }

fn verdict_view(state: State, id: Str, sale: Sale, shopper: Shopper, now: Moment) -> VerdictView {
  claim result.is_running == (now < sale.banner.ends_at)
  claim if shopper.quantity is some(quantity) { result.quantity == quantity }

  // It's the verdict that the seller's whole history gives without its struck time, for this
  // shopper's order.
  spec asked = Order { quantity: result.quantity, perks: shopper.perk }
  claim every whole: List<Revision> {
    if state.is_counted(whole, sale.product, sale.seller, as_posted: false)
        and state.on_offer(sale.product, sale.seller, now) returns terms
        and verdicts.judge(whole, asked, sale.banner, Present { at: now, terms }) returns fair {
      result.verdict == fair.verdict.name
        and result.bill == fair.bill.map(bill => views.bill_view(bill))
        and result.usual == fair.usual
        and result.percent_saved == fair.percent_saved()
    }
  }

  // While it runs, its bill is the one in the list of offers, whenever those terms were posted.
  claim every latest: Revision {
    if result.is_running and state.is_latest(latest, sale.product, sale.seller) {
      if state.is_struck_now(sale.product, sale.seller, now) {
        result.bill is none
      } else {
        result.bill == pricing.quote(latest.terms, asked, now).map(bill => views.bill_view(bill))
      }
    }
  }

  // Once it's over, its bill was due at a moment of the sale that isn't struck.
  claim if not result.is_running and result.bill is some(shown) {
    every posted: List<Revision> {
      if state.is_history(posted, sale.product, sale.seller) {
        any at: Moment {
          sale.banner.starts_at <= at < sale.banner.ends_at
            and not state.is_struck(sale.product, sale.seller, at)
            and timeline.bill_at(posted, asked, at) is some(bill)
            and shown == views.bill_view(bill)
        }
      }
    }
  }

  // Unless the shopper says otherwise, it's judged for the pack on offer, or once it's over, its
  // usual one.
  claim every latest: Revision {
    if result.is_running
        and shopper.quantity is none
        and state.is_latest(latest, sale.product, sale.seller) {
      result.quantity == latest.terms.pack_size
    }
  }

  claim if not result.is_running and shopper.quantity is none {
    result.quantity == packs.usual_size(state, sale, now, as_posted: false)
  }

  Sale { product, seller, banner } = sale
  present = Present { at: now, terms: state.on_offer(product, seller, now) }
  is_running = now < banner.ends_at
  quantity = shopper.quantity
    else if is_running {
      present.terms.pack_size
    } else {
      packs.usual_size(state, sale, now, as_posted: false)
    }

  order = Order { quantity, perks: shopper.perk }
  revisions = state.counted_during(product, seller, verdicts.needed_span(banner), as_posted: false)
  judged = verdicts.judge(revisions, order, banner, present)
  prove every whole: List<Revision> {
    if state.is_counted(whole, product, seller, as_posted: false)
        and verdicts.judge(whole, order, banner, present) returns fair {
      fair == judged
    }
  } by {
    verdicts.same_bills_same_verdict(revisions, whole, order, banner, present, present)
  }

  VerdictView {
    sale: views.sale_view(state, id, sale),
    is_running,
    quantity,
    verdict: judged.verdict.name,
    bill: judged.bill.map(bill => views.bill_view(bill)),
    usual: judged.usual,
    percent_saved: judged.percent_saved(),
  }
}

// A verdict, and for a moderator its sale's flags. For anyone else they're left out, since null
// says that the sale has none.
data Report { verdict: Flat<VerdictView>, raise: Raise??, shipping_shift: Shift?? }
Report is Json { writes_null = true }

fn Report.is_flagged(self) -> Bool { @raise is some(some(_)) or @shipping_shift is some(some(_)) }

spec fn Report.says_nothing_of_flags(self) -> Bool { @raise is none and @shipping_shift is none }

fn report(
  reader: IfSignedIn<Text>,
  state: State,
  id: Str,
  sale: Sale,
  shopper: Shopper,
  now: Moment,
) -> Report {
  claim accounts.is_moderator(reader) or result.says_nothing_of_flags()

  // The verdict is the same whoever reads it.
  claim result.verdict.value == verdict_view(state, id, sale, shopper, now)

  // The flags go by the quantity that was asked about, and not by the verdict's, or by a perk.
  claim if moderation.flags_for(
    reader,
    state,
    sale,
    shopper.quantity,
    times.end_of_millisecond(now),
  ) is some(found) {
    result.raise == some(found.raise) and result.shipping_shift == some(found.shipping_shift)
  }

  found = moderation.flags_for(reader, state, sale, shopper.quantity, times.end_of_millisecond(now))
  Report {
    verdict: Flat(verdict_view(state, id, sale, shopper, now)),
    raise: found.map(findings => findings.raise),
    shipping_shift: found.map(findings => findings.shipping_shift),
  }
}

fn show(reader: IfSignedIn<Text>, request: Request, id: Str, shopper: Shopper) -> Report {
  claim if succeeds {
    accounts.is_moderator(reader) or result.says_nothing_of_flags()
  }

  now = Clock.now()
  database.read(request, state => {
    report(reader, state, id, error.found(state.sales.get(id)), shopper, now)
  })
}

type SalesPerPage = Int where 1 <= it <= 50
data PageQuery is http.Query { cursor: Text = "", limit: SalesPerPage = 20, flagged: Bool = false }
data SalesPage { sales: List<Report>, next: Text? }
SalesPage is Json { writes_null = true }

fn list(
  reader: IfSignedIn<Text>,
  request: Request,
  product: Str,
  shopper: Shopper,
  query: PageQuery,
) -> SalesPage {
  now = Clock.now()
  database.read(request, state => {
    if not state.products.has(product) { fail error.not_found() }
    sales_page(reader, state, product, shopper, query, now)
  })
}

fn sales_page(
  reader: IfSignedIn<Text>,
  state: State,
  product: Str,
  shopper: Shopper,
  query: PageQuery,
  now: Moment,
) -> SalesPage {
  // Only a moderator learns of a flag, from a sale's fields or from which sales are listed.
  claim fails == (query.flagged and not accounts.is_moderator(reader))
  claim if succeeds and not accounts.is_moderator(reader) {
    every item in result.sales { item.says_nothing_of_flags() }
  }

  claim if succeeds and query.flagged {
    every item in result.sales {
      item.raise is some(some(_)) or item.shipping_shift is some(some(_))
    }
  }

  if query.flagged { check_may_filter(reader) }
  newest_first = state.sales.all_with_key(it => it.by_product, product).reversed()
  page = newest_first.page<(Text, Sale)>(query.cursor, query.limit, (id, sale) => (id, sale))
  reports = page.items.map(((id, sale)) => report(reader, state, id, sale, shopper, now))

  // Filtering a page, and not the walk, keeps a request's work to `limit` sales.
  sales = reports.filter(item => not query.flagged or item.is_flagged())
  SalesPage { sales, next: page.next }
}

// Being on a list of flagged sales gives a flag away, even without its amounts.
fn check_may_filter(reader: IfSignedIn<Text>) {
  if accounts.is_moderator(reader) { return }
  if reader.caller is none {
    fail error.new(401, "Sign in as a moderator to list flagged sales.")
  }

  fail error.forbidden("Only a moderator can list flagged sales.")
}
