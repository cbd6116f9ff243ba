// The routes for a claim's evidence.
import error
import format
import json { Json }
import server/http { Created, Reply, Request, Response }
import server/saved_state { Tx }
import server/verbs { Verbs }
import ./access { Checker }
import ./paging { Listing, Wanted }
import ./reopening
import ./state { Evidence, VisibleProse, Stance, State, database, max_evidence }
import ./strikes { NewStrike, StrikeView }

pub fn add_routes(edit router: http.Router<Text>) {
  router.write("POST /claims/:id/evidence", attach)
  router.read("GET /claims/:id/evidence", list)
  router.write("POST /claims/:id/evidence/:piece/strike", strike)
}

data EvidenceView {
  id: Text,
  source: Text,
  stance: Stance,
  note: Text?,
  added_by: Text,
  added_at: Moment,
  struck: StrikeView?,
}

EvidenceView is Json { writes_null = true }

fn view(id: Str, row: Evidence) -> EvidenceView {
  Evidence { source, stance, note, added_by, added_at, struck } = row
  EvidenceView { id, source, stance, note, added_by, added_at, struck: strikes.view(struck) }
}

fn has_room(state: State, claim_id: Str, stance: Stance) -> Bool {
  state.evidence.count_by(it => it.side, (claim_id, stance.name)) < max_evidence
}

fn add_piece(edit state: State, claim_id: Str, id: Str, row: Evidence) {
  claim succeeds == has_room(old state, claim_id, row.stance)

  // Evidence on one side never shuts out the other side's.
  claim every side: Stance {
    if side != row.stance and has_room(old state, claim_id, side) {
      has_room(state, claim_id, side)
    }
  }

  if not has_room(state, claim_id, row.stance) {
    fail error.conflict(
      "a claim may have at most {max_evidence} pieces of evidence on each side",
      code: "too_much_evidence",
    )
  }

  state.evidence.insert((claim_id, id), row)
}

// Otherwise an editor could shape the evidence for their own verdict, by publishing first.
fn refuse_publisher(state: State, tx: Tx, claim_id: Str) {
  if state.verdicts.get(claim_id)?.published_by == tx.user_id {
    fail error.forbidden("you published this claim's verdict", code: "own_verdict")
  }
}

data NewEvidence is Json { source: Text, stance: Stance, note: VisibleProse? }

fn attach(caller: Checker, request: Request, id: Str, new: NewEvidence) -> Response {
  database.write(request, caller, (state, tx) => {
    if not state.claims.has(id) { fail error.not_found() }
    error.check(state.sources.has(new.source), "the source doesn't exist", code: "unknown_source")
    refuse_publisher(state, tx, id)

    NewEvidence { source, stance, note } = new
    row = Evidence { source, stance, note, added_by: tx.user_id, added_at: tx.now }
    evidence_id = tx.new_id()
    add_piece(edit state, id, evidence_id, row)
    Created(view(evidence_id, row)).respond()
  })
}

fn list(_: Checker, request: Request, id: Str, wanted: Wanted) -> Listing<EvidenceView> {
  database.read(request, state => {
    if not state.claims.has(id) { fail error.not_found() }
    rows = state.evidence.all().under(id)
    batch = rows.page(wanted.from, wanted.limit, ((_, evidence_id), row) => view(evidence_id, row))
    Listing { items: batch.items, next: batch.next }
  })
}

data StruckPiece is Json { piece: format.Flat<EvidenceView>, reopened_claims: List<Text> }

fn strike(caller: Checker, request: Request, id: Str, piece: Str, new: NewStrike) -> Response {
  database.write(request, caller, (state, tx) => {
    var row = error.found(state.evidence.get((id, piece)))
    if row.struck is not none {
      fail error.conflict("the piece is already struck", code: "already_struck")
    }

    row.struck = new.sign(tx, row.added_by)
    refuse_publisher(state, tx, id)
    state.evidence.put((id, piece), row)
    reopened_claims = reopening.after_piece_strike(edit state, tx, id, row.source)
    http.json_of(200, StruckPiece { piece: format.Flat(view(piece, row)), reopened_claims })
  })
}
