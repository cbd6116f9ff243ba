// Checks on the built server that a large retraction is saved with all of its reopenings, and that
// a change which runs past TIME_LIMIT saves nothing. Both still hold after the server is killed.
import exec
import json
import web
import ./desk { Desk, start, stop }

// Returns what the server now shows at these paths.
fn replies(desk: Desk, paths: [Url]) -> List<List<u8>> {
  paths.map(path => copy desk.checker.request(path, web.Request {}).body)
}

fn expect_too_slow(desk: Desk, path: Url, body: Str) {
  call = web.Request { method: "POST", body: :bytes("application/json", body.bytes) }
  :response(response) = desk.editor.send(path, call) else panic("a slow change got no reply")
  if response.status != 503 { panic("a slow change got {response.status}") }
}

// Sends a retraction and a citation that each need many times the shortest time limit, and checks
// that neither leaves a trace. Returns the paths that would show one.
fn go_past_the_limit(desk: Desk, edit server: exec.Child) -> List<Url> {
  papers = desk.papers()

  // The first verdict is reopened at once, and each of the others has ten of those papers to try.
  (release, witness) = (desk.source(), desk.source())
  ids = List.filled_by(601, _ => desk.publish([release, witness]).0)
  for id in ids[1..] { desk.attach(id, papers[..10]) }

  var paths: List<Url> = ["/sources/{release}", "/claims/{ids[0]}"]
  for id in ids { paths.push("/claims/{id}/history") }
  before = replies(desk, paths)

  _ = exec.stop(server, :kill, 0s)
  server = start([exec.EnvVar { name: "TIME_LIMIT", value: "1s" }])
  expect_too_slow(desk, "/sources/{release}/retraction", `{"reason":"No"}`)
  expect_too_slow(
    desk,
    "/sources/{release}/citations",
    json.object().put("source", witness).finish(),
  )
  if replies(desk, paths) != before { panic("part of a slow change was saved") }
  paths
}

fn main() {
  var server = start()
  desk = Desk()

  // The most evidence that a side may have, nearly all at the end of one long chain.
  (release, witness) = (desk.source(), desk.source())
  var repeat = copy release
  for _ in 0..2_000 { repeat = desk.source([repeat]) }
  (chained, count) = desk.publish(List.filled_by(499, _ => desk.source([repeat])) + [witness])
  if count != 2 { panic("a long chain didn't count once") }

  // As much again, too tangled for the search to finish. No more than 20 can be independent.
  origins = List.filled_by(60, _ => desk.source())
  tangle = List.filled_by(500, at => {
    desk.source([origins[at % 20], origins[20 + at / 25], origins[40 + at * 7 / 3 % 20]])
  })

  if not 2 <= desk.publish(tangle).1 <= 20 { panic("a tangle was miscounted") }

  // One retraction reaches 300 more verdicts, of which every other has enough without it.
  var short: List<Text> = [chained]
  spare = desk.source()
  for _ in 0..150 {
    short.push(desk.publish([repeat, witness]).0)
    _ = desk.publish([repeat, witness, spare])
  }

  if desk.retract(release) != short { panic("the wrong verdicts were reopened") }

  untouched = go_past_the_limit(desk, edit server)
  before = replies(desk, untouched)
  _ = desk.source()  // The store still takes changes.

  // That's really what is on the disk.
  _ = exec.stop(server, :kill, 0s)
  server = start()
  if desk.show_claim(chained).status != "reopened" { panic("a reopening is lost") }

  if replies(desk, untouched) != before { panic("part of a slow change was on the disk") }
  stop(server)
}
