// The routes by which moderators approve sellers, and find those who rigged a sale.
import error
import json { Json }
import server/http { IfSignedIn, Request, Response, Staff }
import server/verbs { Verbs }
import ./accounts
import ./amounts { Count }
import ./flags { Findings }
import ./raises { Raise }
import ./shifts { Shift }
import ./state { Approval, database, moderator_role, Sale, State }
import ./times
import ./views { PageSize, SaleView, SellerView }

pub fn add_routes(edit router: http.Router<Text>) {
  claim before http.Router.adds(_, route, _) { route.entry is :staff }

  router.write("POST /approvals", approve)
  router.with(views.long_read, group => group.read("GET /flags", list))
}

data NewApproval is Json { name: Text }

fn approve(caller: Staff<Text>, request: Request, new: NewApproval) -> Response {
  database.write(request, caller, (state, tx) => {
    // A name with an @ in it is only a login here, and `by_name` would wait for it to be confirmed.
    member = error.found(tx.members.any_by_name(new.name))
    if not state.is_approved(member.id) { state.approvals.insert(member.id, Approval {}) }
    http.json_of(200, SellerView { id: member.id, name: member.name })
  })
}

// A page stops after it has read about this many rows, even if it has found nothing yet.
const rows_per_page = 500_000

// Without a quantity, shipping is checked for one pack.
data FlagsQuery is http.Query {
  quantity: Count? = none,
  cursor: Text? = none,
  limit: PageSize = 50,
}

data FlagView { sale: SaleView, raise: Raise?, shipping_shift: Shift? }
FlagView is Json { writes_null = true }

data FlagsPage { flags: List<FlagView> = [], next: Text? = none }
FlagsPage is Json { writes_null = true }

fn list(_: Staff<Text>, request: Request, query: FlagsQuery) -> FlagsPage {
  until = times.end_of_millisecond(Clock.now())
  database.read(request, state => flagged_sales(state, query, until, rows_per_page))
}

// Goes through the sales from the newest. The cursor is the id of the last one that was looked at.
fn flagged_sales(state: State, query: FlagsQuery, until: Moment, max_rows: Int) -> FlagsPage {
  // They're the flags that flags_for gives for that sale.
  claim every flag in result.flags {
    state.sales.row(flag.sale.id) is some(sale)
      and flag.raise == flags.examine(state, sale, query.quantity, until).raise
      and flag.shipping_shift == flags.examine(state, sale, query.quantity, until).shipping_shift
  }

  var found = List<FlagView>(), rows_read = 0, last_seen: Text? = none
  for row in state.sales.all().before(query.cursor).reversed() {
    if found.size == query.limit or rows_read >= max_rows {
      return FlagsPage { flags: found, next: last_seen }
    }

    (id, sale) = (row.key(), row.value())
    Findings { raise, shipping_shift, revisions_read } =
      flags.examine(state, sale, query.quantity, until)
    if raise is not none or shipping_shift is not none {
      found.push(FlagView { sale: views.sale_view(state, id, sale), raise, shipping_shift })
    }

    rows_read += 1 + revisions_read
    last_seen = id
  }

  FlagsPage { flags: found }
}

// A sale's flags for a public route, or none if its reader may not see them.
pub fn flags_for(
  reader: IfSignedIn<Text>,
  state: State,
  sale: Sale,
  quantity: Count?,
  until: Moment,
) -> Findings? {
  claim (result is not none) == (reader.caller is some(caller) and caller.role >= moderator_role)
  claim if result is some(found) { found == flags.examine(state, sale, quantity, until) }

  if not accounts.is_moderator(reader) { return none }
  flags.examine(state, sale, quantity, until)
}
