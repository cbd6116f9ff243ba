// The routes for sources. A source belongs to the whole desk, so many claims can use one.
import error
import format
import json { Json }
import server/http { Created, Reply, Request, Response }
import server/saved_state { Tx }
import server/verbs { Verbs }
import ./access { Checker, Editor }
import ./backing
import ./paging { Listing, Wanted }
import ./reopening
import ./state {
  Cause, Citation, CitationChange, OtherUrl, VisibleProse, Retraction, Source, State, database,
  max_citations, max_listed_citations, max_other_urls,
}
import ./strikes { NewStrike, StrikeView }
import ./upstream { Upstream }
import ./urls

pub fn add_routes(edit router: http.Router<Text>) {
  router.write("POST /sources", register)
  router.read("GET /sources", list)
  router.read("GET /sources/:id", show)
  router.write("POST /sources/:id/urls", add_url)
  router.write("POST /sources/:id/citations", add_citation)
  router.write("POST /sources/:id/citations/:cited/strike", strike)
  router.write("POST /sources/:id/retraction", retract)
}

data CitationView { source: Text, recorded_by: Text, recorded_at: Moment, struck: StrikeView? }
CitationView is Json { writes_null = true }

data RetractionView { reason: Text, retracted_by: Text, retracted_at: Moment }

data OtherUrlView { url: Text, added_by: Text, added_at: Moment }

data SourceView {
  id: Text,
  title: Text,
  url: Text?,
  other_urls: List<OtherUrlView>,
  added_by: Text,
  added_at: Moment,
  cites: List<CitationView>,
  retraction: RetractionView?,
}

SourceView is Json { writes_null = true }

fn view(id: Str, row: Source) -> SourceView {
  Source { title, url, added_by, added_at, .. } = row
  other_urls = row.other_urls.map(other => OtherUrlView {
    url: other.url,
    added_by: other.added_by,
    added_at: other.added_at,
  })

  cites = row.cites.map((Citation { source, recorded_by, recorded_at, struck }) => CitationView {
    source,
    recorded_by,
    recorded_at,
    struck: strikes.view(struck),
  })

  retraction = row.retraction.map(
    (Retraction { reason, retracted_by, retracted_at }) => RetractionView {
      reason,
      retracted_by,
      retracted_at,
    }
  )
  SourceView { id, title, url, other_urls, added_by, added_at, cites, retraction }
}

// Fails if a source has this address's page, as its own or as an added address.
fn check_page_is_free(state: State, address: Str) {
  if state.sources.count_by(it => it.url, urls.page_of_accepted(address)) > 0 {
    fail error.conflict("a source already has this URL", code: "duplicate_source")
  }
}

// Records that the source `id` got its information from `cited`, unless that's already known.
fn cite(state: State, tx: Tx, id: Str, edit row: Source, cited: Str) {
  error.check(cited != id, "a source can't cite itself", code: "cites_itself")
  error.check(state.sources.has(cited), "the cited source doesn't exist", code: "unknown_source")
  if row.cites.any(citation => citation.source == cited and citation.struck is none) { return }
  if row.cites.count(citation => citation.struck is none) >= max_citations {
    fail error.conflict(
      "a source may cite at most {max_citations} others",
      code: "too_many_citations",
    )
  }

  if row.cites.size >= max_listed_citations {
    fail error.conflict(
      "a source may list at most {max_listed_citations} citations, including struck ones",
      code: "too_many_citations",
    )
  }

  row.cites.push(Citation { source: cited, recorded_by: tx.user_id, recorded_at: tx.now })
}

data NewSource is Json { title: VisibleProse, url: urls.Given?, cites: List<Text> = [] }

fn register(caller: Checker, request: Request, new: NewSource) -> Response {
  address = new.url.map(given => urls.read(given))
  database.write(request, caller, (state, tx) => {
    id = tx.new_id()
    var row = Source { title: new.title, url: address, added_by: tx.user_id, added_at: tx.now }
    if address is some(own) { check_page_is_free(state, own) }

    for cited in new.cites {
      invariant every citation in row.cites { state.sources.has(citation.source) }

      cite(state, tx, id, edit row, cited)
    }

    spec before = state
    state.sources.insert(id, row)
    proof backing.new_source_spares_all(before, state, id)
    Created(view(id, row)).respond()
  })
}

// An empty `url` is a bad one, and not one that was left out, or it would match every source.
data Filter { url: urls.Given? }
Filter is http.Query { null_is_none = false }

fn list(_: Checker, request: Request, wanted: Wanted, filter: Filter) -> Listing<SourceView> {
  address = filter.url.map(given => urls.read(given))
  database.read(request, state => {
    batch = if address is some(sought) {
      state.sources
        .all_with_key(it => it.url, urls.page_of_accepted(sought))
        .page(wanted.from, wanted.limit, (id, row) => view(id, row))
    } else {
      state.sources.all().page(wanted.from, wanted.limit, (id, row) => view(id, row))
    }

    Listing { items: batch.items, next: batch.next }
  })
}

data TracedSource is Json { source: format.Flat<SourceView>, stands: Bool, origins: List<Text> }

fn show(_: Checker, request: Request, id: Str) -> TracedSource {
  database.read(request, state => {
    source = format.Flat(view(id, error.found(state.sources.get(id))))
    traced = Upstream(state, [id])
    TracedSource { source, stands: traced.stands(id), origins: traced.origins(id) }
  })
}

data NewUrl is Json { url: urls.Given }

// An address isn't evidence, so this rechecks no verdict and involves nobody.
fn add_url(caller: Checker, request: Request, id: Str, new: NewUrl) -> Response {
  address = urls.read(new.url)
  database.write(request, caller, (state, tx) => {
    var row = error.found(state.sources.get(id))
    if row.pages().has(urls.page_of_accepted(address)) { return http.json_of(200, view(id, row)) }
    if row.other_urls.size >= max_other_urls {
      fail error.conflict(
        "a source may have at most {max_other_urls} added addresses",
        code: "too_many_urls",
      )
    }

    check_page_is_free(state, address)
    row.other_urls.push(OtherUrl { url: address, added_by: tx.user_id, added_at: tx.now })
    spec before = state
    state.sources.put(id, row)
    proof backing.new_address_spares_all(before, state)
    http.json_of(200, view(id, row))
  })
}

// Saves an edited source. Returns the ids of the claims that this reopened.
fn save_edit(edit state: State, tx: Tx, id: Text, row: Source, cause: Cause) -> List<Text> {
  claim if backing.all_are_backed(old state) { backing.all_are_backed(state) }

  state.sources.put(id, row)
  proof backing.edit_spares_the_others(old state, state, id)
  reopening.after_source_edit(edit state, tx, id, cause)
}

data ChangedSource is Json { source: format.Flat<SourceView>, reopened_claims: List<Text> }

// Recording a further citation for `source`, or striking any of its citations, counts as adding
// evidence to each claim that draws on it now.
fn record_citation_change(edit state: State, tx: Tx, source: Text) {
  claim every id: Text {
    if succeeds and (old state).draws_on(id, source) {
      is_involved_with_no_verdict(state, tx.user_id, id)
    }
  }

  claim only_adds_rows_for(tx.user_id, old state, state)

  claim_ids = state.claims_drawing_on(source)
  for done, claim_id in claim_ids {
    invariant every id in claim_ids[..done] { is_involved_with_no_verdict(state, tx.user_id, id) }

    if state.verdicts.get(claim_id)?.published_by == tx.user_id {
      fail error.forbidden(
        "you published the verdict on a claim whose evidence draws on this source",
        code: "own_verdict",
      )
    }

    if not state.citation_changes.has((claim_id, tx.user_id)) {
      state.citation_changes.insert((claim_id, tx.user_id), CitationChange { source })
    }
  }
}

spec fn is_involved_with_no_verdict(state: State, name: Text, claim_id: Text) -> Bool {
  state.citation_changes.has((claim_id, name))
    and state.verdicts.row(claim_id)?.published_by != name
}

spec fn only_adds_rows_for(name: Text, before: State, after: State) -> Bool {
  every key: (Text, Text) {
    after.citation_changes.row(key) == before.citation_changes.row(key)
      or (key.1 == name and not before.citation_changes.has(key))
  }
}

data NewCitation is Json { source: Text }

fn add_citation(caller: Checker, request: Request, id: Str, new: NewCitation) -> Response {
  database.write(request, caller, (state, tx) => {
    earlier = error.found(state.sources.get(id))
    var row = copy earlier
    cite(state, tx, id, edit row, new.source)
    if row.cites_further(earlier) { record_citation_change(edit state, tx, id) }
    reopened_claims = save_edit(edit state, tx, id, row, :citation)
    http.json_of(200, ChangedSource { source: format.Flat(view(id, row)), reopened_claims })
  })
}

// Returns the position of the unstruck citation of `cited`. There may be struck ones before it.
fn citation_to_strike(row: Source, cited: Str) -> Size {
  if not row.cites.any(citation => citation.source == cited) { fail error.not_found() }
  row.cites.find_where(citation => citation.source == cited and citation.struck is none)
    else fail error.conflict("the citation is already struck", code: "already_struck")
}

fn strike(caller: Checker, request: Request, id: Str, cited: Str, new: NewStrike) -> Response {
  database.write(request, caller, (state, tx) => {
    var row = error.found(state.sources.get(id))
    at = citation_to_strike(row, cited)
    row.cites[at].struck = new.sign(tx, row.cites[at].recorded_by)
    record_citation_change(edit state, tx, id)
    reopened_claims = save_edit(edit state, tx, id, row, :citation_struck)
    http.json_of(200, ChangedSource { source: format.Flat(view(id, row)), reopened_claims })
  })
}

data NewRetraction is Json { reason: VisibleProse }

fn retract(editor: Editor, request: Request, id: Str, new: NewRetraction) -> Response {
  database.write(request, editor.caller, (state, tx) => {
    var row = error.found(state.sources.get(id))
    if row.retraction is not none {
      fail error.conflict("the source is already retracted", code: "already_retracted")
    }

    row.retraction = Retraction {
      reason: new.reason,
      retracted_by: tx.user_id,
      retracted_at: tx.now,
    }

    reopened_claims = save_edit(edit state, tx, id, row, :retraction)
    http.json_of(200, ChangedSource { source: format.Flat(view(id, row)), reopened_claims })
  })
}
