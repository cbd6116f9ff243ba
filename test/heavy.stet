// Tries the built server on requests that take it seconds, which still have to get their answers.
import exec
import ./desk { Desk, start }

// Each verdict that the retraction reaches has many papers to try in place of the press release.
fn retract_under(desk: Desk, papers: [Text]) {
  (release, witness) = (desk.source(), desk.source())
  ids = List.filled_by(7, _ => desk.publish([release, witness]).0)
  for id in ids[1..] { desk.attach(id, papers) }
  if desk.retract(release) != [ids[0]] { panic("a retraction reopened the wrong verdicts") }
}

fn main() {
  server = start()
  desk = Desk()
  retract_under(desk, desk.papers())
  if exec.stop(server, :term, 10s) is not :exited(0) { panic("the server didn't stop cleanly") }
}
