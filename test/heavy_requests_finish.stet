// Checks that the built server's heaviest requests finish with the right answers: those on full
// claims with a large upstream, and on a source with all the citations and addresses it may have.
import tasks
import ./desk { Desk, start, stop }

// Each verdict that the retraction reaches has many papers to try in place of the press release.
fn retract_under(desk: Desk, papers: [Text]) {
  (release, witness) = (desk.source(), desk.source())
  ids = List.filled_by(7, _ => desk.publish([release, witness]).0)
  for id in ids[1..] { desk.attach(id, papers) }
  if desk.retract(release) != [ids[0]] { panic("a retraction reopened the wrong verdicts") }
}

// Returns a source that has 30,000 others upstream, in long chains from one original.
fn end_of_chains(desk: Desk) -> Text {
  original = desk.source()
  desk.source(tasks.map_index(30, _ => {
    var repeat = copy original
    for _ in 0..1_000 { repeat = desk.source([repeat]) }
    repeat
  }))
}

// Takes a full claim, nearly all of it repeats of `upstream`, through each route that counts it.
fn count_everywhere(desk: Desk, upstream: Text) {
  (witness, other) = (desk.source(), desk.source())
  wire = desk.source([upstream])
  evidence = List.filled_by(498, _ => desk.source([wire])) + [witness, other]
  (id, count) = desk.publish(evidence)
  desk.attach(id, evidence, "against")
  shown = desk.show_claim(id)
  if [count, shown.support_for.count, shown.support_against.count] != [3, 3, 3] {
    panic("repeats didn't count once")
  }

  slip = desk.source()
  if desk.cite(wire, slip) != [] { panic("a further origin reopened a verdict") }
  if desk.strike_citation(wire, slip) != [] { panic("losing a spare origin reopened a verdict") }
  if desk.strike_first_piece(id) != [] { panic("no repeat took a struck one's place") }
  if desk.cite(other, upstream) != [] { panic("a verdict that had enough was reopened") }
  if desk.retract(witness) != [id] { panic("a verdict that was short wasn't reopened") }
}

fn fill_addresses(desk: Desk, source: Text) {
  for number in 0..20 {
    longest = "https://archive.example/{number}?".pad_end(4_000, '/')
    desk.add_address(source, longest)
    if desk.sources_at(longest) != [source] { panic("an address didn't find its source") }
  }
}

// Strikes all of a full source's citations while a verdict rests on it, and records as many again
// as it may list.
fn strike_everything(desk: Desk) {
  originals = List.filled_by(200, _ => desk.source())
  survey = desk.source(originals)
  (id, _) = desk.publish([survey, desk.source()])
  for at, original in originals {
    var reopened = desk.strike_citation(survey, original)
    if at < 100 { reopened += desk.cite(survey, original) }
    if reopened != [] { panic("a verdict that had enough was reopened") }
  }

  fill_addresses(desk, survey)
  if desk.retract(survey) != [id] { panic("a much corrected source wasn't retracted") }
}

fn main() {
  server = start()
  desk = Desk()
  papers = desk.papers()
  retract_under(desk, papers)

  // The first of these takes the most time, and the second the most memory.
  count_everywhere(desk, desk.source(papers))
  count_everywhere(desk, end_of_chains(desk))
  strike_everything(desk)
  stop(server)
}
