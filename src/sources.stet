// The routes for sources. A source belongs to the whole desk, so many claims can use one.
import error
import json { Json }
import url
import server/http { Created, Reply, Request, Response }
import server/verbs { Verbs }
import ./access { Checker }
import ./paging { Listing, Wanted }
import ./state { Prose, Source, database }

pub fn add_routes(edit router: http.Router<Text>) {
  router.write("POST /sources", register)
  router.read("GET /sources", list)
  router.read("GET /sources/:id", show)
}

data SourceView { id: Text, title: Text, url: Text?, added_by: Text, added_at: Moment }
SourceView is Json { writes_null = true }

fn view(id: Str, row: Source) -> SourceView {
  SourceView { id, title: row.title, url: row.url, added_by: row.added_by, added_at: row.added_at }
}

type Address = Text where it.size <= 4_000

// Drops the differences that never make it another page, so that one page isn't two sources.
fn normalize(address: Str) -> Text? {
  parts = try url.parse(address)
  scheme = try parts.normalized_scheme()
  if scheme != "http" and scheme != "https" { return none }
  host = try parts.normalized_host()
  path = if parts.path.is_empty() { "/" } else { parts.path }
  url.Parts { ..parts, raw_host: host, path, fragment: none }.text()
}

fn read_url(given: Address?) -> Text? {
  error.check_field("url", normalize(try given), "must be an http or https URL")
}

data NewSource is Json { title: Prose, url: Address? }

fn register(caller: Checker, request: Request, new: NewSource) -> Response {
  address = read_url(new.url)
  database.write(request, caller, (state, tx) => {
    id = tx.new_id()
    row = Source { title: new.title, url: address, added_by: tx.user_id, added_at: tx.now }
    if state.sources.has_conflict(id, row) {
      fail error.conflict("a source already has this URL", code: "duplicate_source")
    }

    state.sources.insert(id, row)
    Created(view(id, row)).respond()
  })
}

data Filter is http.Query { url: Address? }

fn list(_: Checker, request: Request, wanted: Wanted, filter: Filter) -> Listing<SourceView> {
  address = read_url(filter.url)
  database.read(request, state => {
    page = if address is some(key) {
      state.sources
        .all_with_key(it => it.url, key)
        .page(wanted.from, wanted.limit, (id, row) => view(id, row))
    } else {
      state.sources.all().page(wanted.from, wanted.limit, (id, row) => view(id, row))
    }

    Listing { items: page.items, next: page.next }
  })
}

fn show(_: Checker, request: Request, id: Str) -> SourceView {
  database.read(request, state => view(id, error.found(state.sources.get(id))))
}
