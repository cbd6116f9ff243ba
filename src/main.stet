// A fact-checking desk's HTTP service. state.stet has the stored data and the rules on every change
// to it, and access.stet says who may do what. NOTES.md lists what must always hold.

import cores
import settings
import system
import server/auth
import server/config
import server/http
import server/saved_state
import ./claims
import ./evidence
import ./policy
import ./sources
import ./state { database }
import ./verdicts

fn add_routes(edit router: http.Router<Text>) {
  claims.add_routes(edit router)
  evidence.add_routes(edit router)
  policy.add_routes(edit router)
  sources.add_routes(edit router)
  verdicts.add_routes(edit router)
  router.health("/healthz", () => true)
}

// STAFF is the file of names, roles and tokens, and DATA is the folder for the desk's data.
fn main() {
  system.private_file_modes()  // so that this machine's other users can't read what it saves
  host = settings.host("HOST") else "127.0.0.1"
  port = settings.port("PORT") else 8080
  staff = config.tokens_from_file(settings.path("STAFF") else "staff.txt")
  http_config = http.Config { max_body: 65_536, logged_params: ["id"] }

  // Check the settings first, since opening the data may upgrade it, and that can't be undone.
  http_config.validate(host)
  with saved_state.Store = database.open() {
    cores.each(config.core_count(port), _ => {
      http.serve(
        host,
        port,
        http_config,
        request => auth.by_token(request.bearer(), staff),
        http.coded_errors,
        add_routes,
        store: database.upkeep(),
      )
    })
  }
}
