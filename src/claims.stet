// The routes for claims.
import error
import format
import json { Json }
import server/http { Created, Reply, Request, Response }
import server/verbs { Verbs }
import ./access { Checker }
import ./paging { Listing, Wanted }
import ./state { Claim, Prose, Stance, State, database }
import ./upstream

pub fn add_routes(edit router: http.Router<Text>) {
  router.write("POST /claims", submit)
  router.read("GET /claims", list)
  router.read("GET /claims/:id", show)
}

data ClaimView is Json { id: Text, text: Text, submitted_by: Text, submitted_at: Moment }

fn view(id: Str, row: Claim) -> ClaimView {
  ClaimView { id, text: row.text, submitted_by: row.submitted_by, submitted_at: row.submitted_at }
}

data NewClaim is Json { text: Prose }

fn submit(caller: Checker, request: Request, new: NewClaim) -> Response {
  database.write(request, caller, (state, tx) => {
    id = tx.new_id()
    row = Claim { text: new.text, submitted_by: tx.user_id, submitted_at: tx.now }
    state.claims.insert(id, row)
    Created(view(id, row)).respond()
  })
}

fn list(_: Checker, request: Request, wanted: Wanted) -> Listing<ClaimView> {
  database.read(request, state => {
    page = state.claims.all().page(wanted.from, wanted.limit, (id, row) => view(id, row))
    Listing { items: page.items, next: page.next }
  })
}

data SupportView { count: Int, sources: List<Text>, exact: Bool }

fn support_view(state: State, id: Str, stance: Stance) -> SupportView {
  found = upstream.support_for(state, id, stance)
  SupportView { count: found.sources.size, sources: found.sources, exact: found.is_exact }
}

data WeighedClaim is Json {
  summary: format.Flat<ClaimView>,
  support_for: SupportView,
  support_against: SupportView,
}

fn show(_: Checker, request: Request, id: Str) -> WeighedClaim {
  database.read(request, state => WeighedClaim {
    summary: format.Flat(view(id, error.found(state.claims.get(id)))),
    support_for: support_view(state, id, :supports),
    support_against: support_view(state, id, :refutes),
  })
}
