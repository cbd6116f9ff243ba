// Tries the built server on a retraction that recounts many full claims, while an editor sends a
// verdict on the source that's being withdrawn.
import exec
import json { Json }
import tasks
import web
import ./desk { Desk, start }

data Counted is Json { count: Int }
data Shown is Json { status: Text, support_for: Counted }
data Refusal is Json { error: Text }

// Returns 249 articles on one story, which cites 200 papers that each cite 25 originals.
fn articles_on_a_story(desk: Desk) -> List<Text> {
  papers = tasks.map_index(200, max_tasks: 16, _ => {
    desk.source(List.filled_by(25, _ => desk.source()))
  })

  story = desk.source(papers)
  List.filled_by(249, _ => desk.source([story]))
}

fn expect_too_little_support(desk: Desk, claim_id: Str) {
  call = web.Request { method: "POST", body: :bytes("application/json", `{"is_true":true}`.bytes) }
  :response(response) = desk.editor.send("/claims/{claim_id}/verdicts", call)
    else panic("a verdict behind a retraction got no reply")
  if response.status != 409 or json.decode<Refusal>(response.body).error != "too_little_support" {
    panic("a verdict behind a retraction got {response.status}")
  }
}

// A reply may take 10 s, which is as long as other writes are sure to wait under a low TIME_LIMIT.
fn retract_under(desk: Desk, articles: [Text], claim_count: Int) {
  (release, witness) = (desk.source(), desk.source())
  full = tasks.map_index(claim_count, _ => {
    (id, _) = desk.publish([release, witness])
    desk.attach(id, articles)
    id
  })

  (short, _) = desk.publish([release, witness])
  late = desk.submit([release, witness])
  (reopened, _) = tasks.all(
    () => desk.retract(release),
    () => {
      _ = tasks.sleep(1s)
      expect_too_little_support(desk, late)
    },
  )

  if reopened != [short] { panic("a retraction reopened the wrong verdicts") }
  for id in full {
    shown = desk.checker.get_json<Shown>("/claims/{id}")
    if shown.status != "published" or shown.support_for.count != 3 {
      panic("a full claim was miscounted")
    }
  }
}

fn main() {
  var server = start([exec.EnvVar { name: "TIME_LIMIT", value: "60s" }])
  desk = Desk()
  articles = articles_on_a_story(desk) + articles_on_a_story(desk)
  retract_under(desk, articles, 5)

  _ = exec.stop(server, :kill, 0s)
  server = start()
  retract_under(desk, articles, 60)
  if exec.stop(server, :term, 10s) is not :exited(0) { panic("the server didn't stop cleanly") }
}
