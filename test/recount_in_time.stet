// Checks that the built server recounts many full claims in time for a retraction to be saved. It
// has to reopen just the verdict that's short, and a verdict on its source that's sent 1 s later
// has to be refused. The retraction normally ends well before that, so this doesn't show that
// writes wait.
import exec
import json { Json }
import tasks
import web
import ./desk { Desk, start, stop }

data Refusal is Json { error: Text }

// Returns 249 articles on one story, which cites 200 papers that each cite 25 originals.
fn articles_on_a_story(desk: Desk) -> List<Text> {
  papers = tasks.map_index(200, max_tasks: 16, _ => {
    desk.source(List.filled_by(25, _ => desk.source()))
  })

  story = desk.source(papers)
  List.filled_by(249, _ => desk.source([story]))
}

fn expect_too_little_support(desk: Desk, claim_id: Str) {
  call = web.Request { method: "POST", body: :bytes("application/json", `{"is_true":true}`.bytes) }
  :response(response) = desk.editor.send("/claims/{claim_id}/verdicts", call)
    else panic("a verdict after a retraction got no reply")
  if response.status != 409 or json.decode<Refusal>(response.body).error != "too_little_support" {
    panic("a verdict after a retraction got {response.status}")
  }
}

// The clients give a full build 10 s to reply. Under a low TIME_LIMIT, a retraction that took
// longer could be overtaken by another write, and refused.
fn retract_under(desk: Desk, articles: [Text], claim_count: Int) {
  (release, witness) = (desk.source(), desk.source())
  full = tasks.map_index(claim_count, _ => {
    (id, _) = desk.publish([release, witness])
    desk.attach(id, articles)
    id
  })

  (short, _) = desk.publish([release, witness])
  late = desk.submit([release, witness])
  (reopened, _) = tasks.all(
    () => desk.retract(release),
    () => {
      _ = tasks.sleep(1s)
      expect_too_little_support(desk, late)
    },
  )

  if reopened != [short] { panic("a retraction reopened the wrong verdicts") }
  for id in full {
    shown = desk.show_claim(id)
    if shown.status != "published" or shown.support_for.count != 3 {
      panic("a full claim was miscounted")
    }
  }
}

fn main() {
  var server = start([exec.EnvVar { name: "TIME_LIMIT", value: "60s" }])
  desk = Desk()
  articles = articles_on_a_story(desk) + articles_on_a_story(desk)
  retract_under(desk, articles, 5)

  _ = exec.stop(server, :kill, 0s)
  server = start()
  retract_under(desk, articles, 60)
  stop(server)
}
