// The routes for claims.
import error
import format
import json { Json }
import server/http { Created, Reply, Request, Response }
import server/verbs { Verbs }
import ./access { Checker }
import ./paging { Listing, Wanted }
import ./state { Claim, VisibleProse, Stance, State, database }
import ./upstream
import ./verdicts { VerdictView }

pub fn add_routes(edit router: http.Router<Text>) {
  router.write("POST /claims", submit)
  router.read("GET /claims", list)
  router.read("GET /claims/:id", show)
}

type Status = open | published | reopened

fn status_of(state: State, id: Str) -> Status {
  if state.verdicts.has(id) { return :published }
  if state.history.count_under(id) > 0 { :reopened } else { :open }
}

data ClaimView {
  id: Text,
  text: Text,
  submitted_by: Text,
  submitted_at: Moment,
  status: Status,
  verdict: VerdictView?,
}

ClaimView is Json { writes_null = true }

fn view(state: State, id: Str, row: Claim) -> ClaimView {
  Claim { text, submitted_by, submitted_at } = row
  verdict = state.verdicts.get(id).map(published => verdicts.view(published))
  ClaimView { id, text, submitted_by, submitted_at, status: status_of(state, id), verdict }
}

data NewClaim is Json { text: VisibleProse }

fn submit(caller: Checker, request: Request, new: NewClaim) -> Response {
  database.write(request, caller, (state, tx) => {
    id = tx.new_id()
    row = Claim { text: new.text, submitted_by: tx.user_id, submitted_at: tx.now }
    state.claims.insert(id, row)
    Created(view(state, id, row)).respond()
  })
}

data Filter is http.Query { status: Status? }

fn list(_: Checker, request: Request, wanted: Wanted, filter: Filter) -> Listing<ClaimView> {
  database.read(request, state => {
    batch = state.claims.all().page(wanted.from, wanted.limit, (id, row) => {
      if filter.status is some(status) and status_of(state, id) != status { return none }
      some(view(state, id, row))
    })

    Listing { items: batch.items, next: batch.next }
  })
}

data SupportView { count: Int, sources: List<Text>, exact: Bool }

fn support_view(state: State, id: Str, stance: Stance) -> SupportView {
  found = upstream.support_for(state, id, stance)
  SupportView { count: found.sources.size, sources: found.sources, exact: found.is_exact }
}

data WeighedClaim is Json {
  summary: format.Flat<ClaimView>,
  support_for: SupportView,
  support_against: SupportView,
}

fn show(_: Checker, request: Request, id: Str) -> WeighedClaim {
  database.read(request, state => WeighedClaim {
    summary: format.Flat(view(state, id, error.found(state.claims.get(id)))),
    support_for: support_view(state, id, :supports),
    support_against: support_view(state, id, :refutes),
  })
}
