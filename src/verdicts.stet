// The routes for verdicts.
import error
import json { Json }
import server/http { Created, Reply, Request, Response }
import server/verbs { Verbs }
import ./access { Checker, Editor }
import ./paging { Listing, Wanted }
import ./state { Cause, Event, Reopening, Stance, Verdict, database }
import ./upstream

pub fn add_routes(edit router: http.Router<Text>) {
  router.write("POST /claims/:id/verdicts", publish)
  router.read("GET /claims/:id/history", history)
}

pub data VerdictView is Json {
  is_true: Bool,
  published_by: Text,
  published_at: Moment,
  minimum_sources: Int,
  sources: List<Text>,
}

pub fn view(row: Verdict) -> VerdictView {
  Verdict { is_true, published_by, published_at, minimum, backing } = row
  VerdictView { is_true, published_by, published_at, minimum_sources: minimum, sources: backing }
}

data NewVerdict is Json { is_true: Bool }

// The opposite of a published verdict replaces it, which is how the desk corrects itself.
fn publish(editor: Editor, request: Request, id: Str, new: NewVerdict) -> Response {
  database.write(request, editor.caller, (state, tx) => {
    if not state.claims.has(id) { fail error.not_found() }
    if state.is_involved(tx.user_id, id) {
      fail error.forbidden(
        "you submitted this claim, or changed its evidence or where that came from",
        code: "involved",
      )
    }

    if state.verdicts.get(id)?.is_true == new.is_true {
      fail error.conflict("this verdict is already published", code: "already_published")
    }

    backing = upstream.support_for(state, id, Stance.backing(new.is_true)).sources
    minimum = state.minimum
    if backing.size < minimum {
      fail error.conflict(
        "the verdict needs {minimum} independent sources, and has {backing.size}",
        code: "too_little_support",
      )
    }

    verdict = Verdict {
      is_true: new.is_true,
      published_by: tx.user_id,
      published_at: tx.now,
      minimum,
      backing,
    }

    state.verdicts.put(id, verdict)
    state.add_to_history(id, :published(verdict))
    Created(view(verdict)).respond()
  })
}

data ReopeningView {
  cause: Cause,
  source: Text,
  reopened_by: Text,
  reopened_at: Moment,
  sources_left: List<Text>,
}

type EventView = published(VerdictView) | reopened(ReopeningView)
EventView is Json { tag = :member("event") }

fn event_view(event: Event) -> EventView {
  match event {
    :published(verdict) => :published(view(verdict))
    :reopened(Reopening { cause, source, reopened_by, reopened_at, sources_left }) =>
      :reopened(ReopeningView { cause, source, reopened_by, reopened_at, sources_left })
  }
}

fn history(_: Checker, request: Request, id: Str, wanted: Wanted) -> Listing<EventView> {
  database.read(request, state => {
    if not state.claims.has(id) { fail error.not_found() }
    events = state.history.all().under(id)
    batch = events.page(wanted.from, wanted.limit, (_, event) => event_view(event))
    Listing { items: batch.items, next: batch.next }
  })
}
