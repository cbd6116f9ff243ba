// Retracts a source that 4,300 full verdicts rest on. It takes minutes to set up, so it's run by
// hand, from the top of the project:
//
//     stet build && stet build slow/widely_used.stet -o tmp/slow
//     top=$PWD; cd "$(mktemp -d)"
//     PROGRAM=$top/tmp/main PORT=8091 URL=http://127.0.0.1:8091 "$top/tmp/slow"
import exec
import json { Json }
import tasks
import ../test/desk { Desk, start, stop }

data Verdict is Json { sources: List<Text> }
data Claim is Json { status: Text, verdict: Verdict }
data Source is Json { stands: Bool }

fn main() {
  var server = start()
  desk = Desk(reply_limit: 2m)
  originals = List.filled_by(500, _ => desk.source())
  ids = tasks.map_index(4_300, max_tasks: 64, _ => desk.publish(originals).0)
  if desk.retract(originals[0]) != [] { panic("a verdict that had enough was reopened") }

  _ = exec.stop(server, :kill, 0s)
  server = start()
  if desk.checker.get_json<Source>("/sources/{originals[0]}").stands {
    panic("the retraction is lost")
  }

  for id in ids {
    shown = desk.checker.get_json<Claim>("/claims/{id}")
    if shown.status != "published" or shown.verdict.sources != originals[1..] {
      panic("a verdict doesn't rest on the sources that are left")
    }
  }

  stop(server, grace: 60s)
}
