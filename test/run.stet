// Tries the built server on real sockets and files, at sizes that the simulated tests don't reach.
// It runs in an empty folder, with the program's path in PROGRAM and its address in URL.
import exec
import io
import json { Json }
import settings
import web

data Created is Json { id: Text }
data Published is Json { sources: List<Text> }
data Retracted is Json { reopened_claims: List<Text> }
data Shown is Json { status: Text }

const checker_token = "token-of-cy-0123456789"
const editor_token = "token-of-ed-0123456789"

type Desk { checker: web.Client, editor: web.Client }

fn Desk.source(self, cites: [Text] = []) -> Text {
  body = json.object().put("title", "A source").put("cites", cites).finish()
  @checker.post_json<Created>("/sources", body).id
}

fn Desk.attach(self, claim_id: Str, sources: [Text]) {
  for source in sources {
    body = json.object().put("source", source).put("stance", "for").finish()
    _ = @checker.post_json<Created>("/claims/{claim_id}/evidence", body)
  }
}

// Publishes the longest claim on these sources. Returns its id, and how many of them counted.
fn Desk.publish(self, sources: [Text]) -> (Text, Int) {
  text = json.object().put("text", "🌉".repeat(4_000)).finish()
  id = @checker.post_json<Created>("/claims", text).id
  @attach(id, sources)
  (id, @editor.post_json<Published>("/claims/{id}/verdicts", `{"is_true":true}`).sources.size)
}

// Returns these pages as the server shows them now.
fn Desk.pages(self, paths: [Url]) -> List<List<u8>> {
  paths.map(path => copy @checker.request(path, web.Request {}).body)
}

fn Desk.expect_too_slow(self, path: Url, body: Str) {
  call = web.Request { method: "POST", body: :bytes("application/json", body.bytes) }
  :response(response) = @editor.send(path, call) else panic("a slow change got no reply")
  if response.status != 422 { panic("a slow change got {response.status}") }
}

// Starts the server, and waits until it says that it's ready.
fn start() -> exec.Child {
  program = settings.program("PROGRAM") else panic("PROGRAM isn't set")
  options = exec.Start { output: :pipe, overrides: exec.any_environment() }
  :started(server) = exec.start(program, options) else panic("the server didn't start")
  if Exec.stream(server, :output)?.next() is none { panic("the server didn't start") }
  server
}

fn client(token: Str) -> web.Client {
  url = settings.url("URL") else panic("URL isn't set")
  web.Client { site: web.site(url), auth: web.bearer_from_secret(copy token, url) }
}

// Sends a retraction and a citation that each need many times the limit on a change's CPU time, and
// checks that neither leaves a trace. Returns the pages that would show one.
fn go_past_the_limit(desk: Desk) -> List<Url> {
  // Tracing one of the last of these follows 200,000 citations.
  var dense = List<Text>()
  for _ in 0..1_200 { dense.push(desk.source(dense.last_items(200))) }

  // The first verdict is reopened at once, and each of the others has 200 such sources to try.
  (release, witness) = (desk.source(), desk.source())
  ids = List.filled_by(31, _ => desk.publish([release, witness]).0)
  for id in ids[1..] { desk.attach(id, dense.last_items(200)) }

  var paths: List<Url> = ["/sources/{release}", "/claims/{ids[0]}"]
  for id in ids { paths.push("/claims/{id}/history") }
  before = desk.pages(paths)
  desk.expect_too_slow("/sources/{release}/retraction", `{"reason":"No"}`)
  desk.expect_too_slow(
    "/sources/{release}/citations",
    json.object().put("source", witness).finish(),
  )
  if desk.pages(paths) != before { panic("part of a slow change was saved") }
  paths
}

fn main() {
  io.save("staff.txt", "cy 0 {checker_token}\ned 1 {editor_token}\n")
  var server = start()
  desk = Desk { checker: client(checker_token), editor: client(editor_token) }

  // The most evidence that a claim may have, nearly all at the end of one long chain.
  (release, witness) = (desk.source(), desk.source())
  var repeat = copy release
  for _ in 0..2_000 { repeat = desk.source([repeat]) }
  (chained, count) = desk.publish(List.filled_by(499, _ => desk.source([repeat])) + [witness])
  if count != 2 { panic("a long chain didn't count once") }

  // As much again, too tangled for the search to finish. No more than 20 can be independent.
  origins = List.filled_by(60, _ => desk.source())
  tangle = List.filled_by(500, at => {
    desk.source([origins[at % 20], origins[20 + at / 25], origins[40 + at * 7 / 3 % 20]])
  })

  if not 2 <= desk.publish(tangle).1 <= 20 { panic("a tangle was miscounted") }

  // One retraction reaches 300 more verdicts, of which every other has enough without it.
  var short: List<Text> = [chained]
  spare = desk.source()
  for _ in 0..150 {
    short.push(desk.publish([repeat, witness]).0)
    _ = desk.publish([repeat, witness, spare])
  }

  retracted = desk.editor.post_json<Retracted>("/sources/{release}/retraction", `{"reason":"No"}`)
  if retracted.reopened_claims != short { panic("the wrong verdicts were reopened") }

  untouched = go_past_the_limit(desk)
  pages = desk.pages(untouched)
  _ = desk.source()  // The store still takes changes.

  // That's really what is on the disk.
  _ = exec.stop(server, :kill, 0s)
  server = start()
  if desk.checker.get_json<Shown>("/claims/{chained}").status != "reopened" {
    panic("a reopening is lost")
  }

  if desk.pages(untouched) != pages { panic("part of a slow change was on the disk") }
  if exec.stop(server, :term, 10s) is not :exited(0) { panic("the server didn't stop cleanly") }
}
