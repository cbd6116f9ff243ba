// A fact-checking desk's HTTP service. state.stet has the stored data, rules.stet has the rules on
// every change to it, and access.stet says who may do what. NOTES.md lists what must always hold.

import cores
import settings
import system
import server/auth
import server/config
import server/http
import server/saved_state
import ./claims
import ./evidence
import ./policy
import ./sources
import ./state { database }
import ./verdicts

// Tracing sources can take far more than a request gets by default, and a retraction can't be sent
// in smaller parts. A `time_limit` also has a long change share its core, so that reads go on.
fn add_routes(edit router: http.Router<Text>, time_limit: http.TimeLimit) {
  router.with(http.Options { time_limit, cpu: 60s, memory: 4 << 30 }, for_staff => {
    claims.add_routes(edit for_staff)
    evidence.add_routes(edit for_staff)
    policy.add_routes(edit for_staff)
    sources.add_routes(edit for_staff)
    verdicts.add_routes(edit for_staff)
  })

  router.health("/healthz", () => true)
}

// The library stops a request at 40 times its `cpu`, whatever its time limit is.
fn read_time_limit() -> http.TimeLimit {
  limit = settings.duration("TIME_LIMIT") else 5m
  if not 1s <= limit <= 40m {
    fail settings.invalid("TIME_LIMIT", "must be from 1s to 40m")
  }

  limit
}

// STAFF is the file of names, roles and tokens, and DATA is the folder for the desk's data.
fn main() {
  system.private_file_modes()  // so that this machine's other users can't read what it saves
  host = settings.host("HOST") else "127.0.0.1"
  port = settings.port("PORT") else 8080
  staff = config.tokens_from_file(settings.path("STAFF") else "staff.txt")
  time_limit = read_time_limit()
  http_config = http.Config { max_body: 65_536, logged_params: ["id"] }

  // A retraction rewrites every verdict that rests on its source, and has to be saved whole.
  store_options = saved_state.Options { max_change_bytes: system.no_limit }

  // Check the settings first, since opening the data may upgrade it, and that can't be undone.
  http_config.validate(host)
  with saved_state.Store = database.open(store_options) {
    cores.each(config.core_count(port), _ => {
      http.serve(
        host,
        port,
        http_config,
        request => auth.by_token(request.bearer(), staff),
        http.coded_errors,
        router => add_routes(edit router, time_limit),
        store: database.upkeep(),
      )
    })
  }
}
