// What the scripts share. Each runs in an empty folder, with the built program's path in PROGRAM
// and its address in URL.
import exec
import io
import json { Json }
import settings
import web

data Created is Json { id: Text }
data Published is Json { sources: List<Text> }
data Listed is Json { items: List<Created> }
data Changed is Json { reopened_claims: List<Text> }

pub data Counted is Json { count: Int }
pub data ShownClaim is Json { status: Text, support_for: Counted, support_against: Counted }

const checker_token = "token-of-cy-0123456789"
const editor_token = "token-of-ed-0123456789"
const retractor_token = "token-of-flo-0123456789"

pub data Desk { checker: web.Client, editor: web.Client, retractor: web.Client }

pub fn Desk.new(reply_limit: Duration? = none) -> Desk {
  timeout = reply_limit else usual_reply_limit()
  Desk {
    checker: client(checker_token, timeout),
    editor: client(editor_token, timeout),
    retractor: client(retractor_token, timeout),
  }
}

pub fn Desk.source(self, cites: [Text] = []) -> Text {
  body = json.object().put("title", "A source").put("cites", cites).finish()
  @checker.post_json<Created>("/sources", body).id
}

pub fn Desk.add_address(self, source: Str, address: Str) {
  body = json.object().put("url", address).finish()
  _ = @checker.post_json<Created>("/sources/{source}/urls", body)
}

pub fn Desk.sources_at(self, address: Str) -> List<Text> {
  @checker.get_json<Listed>("/sources?url={address}").items.map(item => copy item.id)
}

pub fn Desk.attach(self, claim_id: Str, sources: [Text], stance: Str = "for") {
  for source in sources {
    body = json.object().put("source", source).put("stance", stance).finish()
    _ = @checker.post_json<Created>("/claims/{claim_id}/evidence", body)
  }
}

// Submits the longest claim, with these sources for it. Returns its id.
pub fn Desk.submit(self, sources: [Text]) -> Text {
  text = json.object().put("text", "🌉".repeat(4_000)).finish()
  id = @checker.post_json<Created>("/claims", text).id
  @attach(id, sources)
  id
}

// Submits a claim and publishes it. Returns its id, and how many of the sources counted.
pub fn Desk.publish(self, sources: [Text]) -> (Text, Int) {
  id = @submit(sources)
  (id, @editor.post_json<Published>("/claims/{id}/verdicts", `{"is_true":true}`).sources.size)
}

pub fn Desk.show_claim(self, id: Str) -> ShownClaim {
  @checker.get_json<ShownClaim>("/claims/{id}")
}

// This and the next three return the claims that they reopened.
pub fn Desk.retract(self, source: Str) -> List<Text> {
  @retractor.post_json<Changed>("/sources/{source}/retraction", `{"reason":"No"}`).reopened_claims
}

pub fn Desk.cite(self, source: Str, cited: Str) -> List<Text> {
  body = json.object().put("source", cited).finish()
  @checker.post_json<Changed>("/sources/{source}/citations", body).reopened_claims
}

pub fn Desk.strike_citation(self, source: Str, cited: Str) -> List<Text> {
  @strike("/sources/{source}/citations/{cited}/strike")
}

pub fn Desk.strike_first_piece(self, claim_id: Str) -> List<Text> {
  piece = @checker.get_json<Listed>("/claims/{claim_id}/evidence").items[0].id
  @strike("/claims/{claim_id}/evidence/{piece}/strike")
}

fn Desk.strike(self, path: Url) -> List<Text> {
  longest = json.object().put("reason", "🌉".repeat(4_000)).finish()
  @checker.post_json<Changed>(path, longest).reopened_claims
}

// Returns 200 papers. Tracing one of them follows 200,000 citations, back to a single original.
pub fn Desk.papers(self) -> List<Text> {
  var papers = List<Text>()
  for _ in 0..1_200 { papers.push(@source(papers.last_items(200))) }
  papers.last_items(200)
}

pub fn save_staff_file() {
  io.save("staff.txt", "cy 0 {checker_token}\ned 1 {editor_token}\nflo 1 {retractor_token}\n")
}

// Starts the server, and waits until it says that it's ready.
pub fn start(variables: [exec.EnvVar] = []) -> exec.Child {
  save_staff_file()
  program = settings.program("PROGRAM") else panic("PROGRAM isn't set")
  options = exec.Start { output: :pipe, settings: variables, overrides: exec.any_environment() }
  :started(server) = exec.start(program, options) else panic("the server didn't start")
  if Exec.stream(server, :output)?.next() is none { panic("the server didn't start") }
  server
}

// Asks the server to stop, and checks that it does so cleanly.
pub fn stop(server: exec.Child, grace: Duration = 10s) {
  if exec.stop(server, :term, grace) is not :exited(0) { panic("the server didn't stop cleanly") }
}

// How long a reply may take. A full build, which `--thorough` tests, has a .needs file beside it.
// A development build has none, and runs several times slower.
fn usual_reply_limit() -> Duration {
  program = settings.path("PROGRAM") else panic("PROGRAM isn't set")
  if io.exists("{program}.needs") { 10s } else { 60s }
}

fn client(token: Str, timeout: Duration) -> web.Client {
  url = settings.url("URL") else panic("URL isn't set")
  web.Client { site: web.site(url), auth: web.bearer_from_secret(copy token, url), timeout }
}
