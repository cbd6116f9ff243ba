// The routes for a claim's evidence.
import error
import json { Json }
import server/http { Created, Reply, Request, Response }
import server/verbs { Verbs }
import ./access { Checker }
import ./paging { Listing, Wanted }
import ./state { Evidence, Prose, Stance, State, database, max_evidence }

pub fn add_routes(edit router: http.Router<Text>) {
  router.write("POST /claims/:id/evidence", attach)
  router.read("GET /claims/:id/evidence", list)
}

data EvidenceView {
  id: Text,
  source: Text,
  stance: Stance,
  note: Text?,
  added_by: Text,
  added_at: Moment,
}

EvidenceView is Json { writes_null = true }

fn view(id: Str, row: Evidence) -> EvidenceView {
  Evidence { source, stance, note, added_by, added_at } = row
  EvidenceView { id, source, stance, note, added_by, added_at }
}

fn has_room(state: State, claim_id: Str, stance: Stance) -> Bool {
  state.evidence.count_by(it => it.side, (claim_id, stance.name)) < max_evidence
}

fn add_piece(edit state: State, claim_id: Str, id: Str, row: Evidence) {
  claim succeeds == has_room(old state, claim_id, row.stance)

  // Evidence on one side never shuts out the other side's.
  claim every side: Stance {
    if side != row.stance and has_room(old state, claim_id, side) {
      has_room(state, claim_id, side)
    }
  }

  if not has_room(state, claim_id, row.stance) {
    fail error.conflict(
      "a claim may have at most {max_evidence} pieces of evidence on each side",
      code: "too_much_evidence",
    )
  }

  state.evidence.insert((claim_id, id), row)
}

data NewEvidence is Json { source: Text, stance: Stance, note: Prose? }

fn attach(caller: Checker, request: Request, id: Str, new: NewEvidence) -> Response {
  database.write(request, caller, (state, tx) => {
    if not state.claims.has(id) { fail error.not_found() }
    error.check(state.sources.has(new.source), "the source doesn't exist", code: "unknown_source")

    // Otherwise an editor could prop up their own verdict, by publishing first.
    if state.verdicts.get(id)?.published_by == tx.user_id {
      fail error.forbidden("you published this claim's verdict", code: "own_verdict")
    }

    NewEvidence { source, stance, note } = new
    row = Evidence { source, stance, note, added_by: tx.user_id, added_at: tx.now }
    evidence_id = tx.new_id()
    add_piece(edit state, id, evidence_id, row)
    Created(view(evidence_id, row)).respond()
  })
}

fn list(_: Checker, request: Request, id: Str, wanted: Wanted) -> Listing<EvidenceView> {
  database.read(request, state => {
    if not state.claims.has(id) { fail error.not_found() }
    rows = state.evidence.all().under(id)
    page = rows.page(wanted.from, wanted.limit, ((_, evidence_id), row) => view(evidence_id, row))
    Listing { items: page.items, next: page.next }
  })
}
