// The routes for the desk's minimum number of independent sources.
import json { Json }
import server/http { Request, Response }
import server/verbs { Verbs }
import ./access { Checker, Chief }
import ./state { Minimum, database }

pub fn add_routes(edit router: http.Router<Text>) {
  router.read("GET /policy", show)
  router.write("PUT /policy", set)
}

data Policy is Json { minimum_sources: Minimum }

fn show(_: Checker) -> Policy { Policy { minimum_sources: database.state().minimum } }

fn set(chief: Chief, request: Request, policy: Policy) -> Response {
  database.write(request, chief.caller, (state, _) => {
    state.minimum = policy.minimum_sources
    http.json_of(200, policy)
  })
}
