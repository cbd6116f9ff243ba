// Runs generated actions on the server and on a slow, plain model of the desk, and compares the two
// after each. The model is written from SPEC.md and NOTES.md, and calls none of the server's code.
import server/scenarios { kill, start }
import ./desk {
  add_evidence, give_verdict, new_claim, new_source, record_citation, record_retraction,
  set_minimum, staff,
}
import ./main { with_server }

const source_count = 6

type SourceNumber = Int where 0 <= it < source_count
type ClaimNumber = Int where 0 <= it < 2
type Needed = Int where 1 <= it <= 3
type Person = cy | ed | eve | chief

type Action =
  | cite(SourceNumber, SourceNumber)
  | retract(SourceNumber)
  | attach(Person, ClaimNumber, SourceNumber, Bool)
  | publish(Person, ClaimNumber, Bool)
  | need(Needed)
  | crash

type Actions = List<Action> where it.size <= 24

data Piece { by: Person, source: Int, is_for: Bool }
data Ruling { by: Person, is_true: Bool, needed: Int }

data Case {
  by: Person,
  evidence: List<Piece> = [],
  ruling: Ruling? = none,
  events: List<Text> = [],
}

data Model {
  cases: List<Case>,
  citations: List<(Int, Int)> = [],
  retracted: List<Int> = [],
  needed: Int = 2,
}

fn Model.cited_by(self, source: Int) -> List<Int> {
  @citations.filter(((from, _)) => from == source).map(((_, to)) => to)
}

// No chain needs more links than there are sources, so `links` ends the circles.
fn Model.comes_from(self, source: Int, origin: Int, links: Int = source_count) -> Bool {
  source == origin
    or (links > 0 and @cited_by(source).any(next => @comes_from(next, origin, links - 1)))
}

fn Model.counts(self, source: Int, links: Int = source_count) -> Bool {
  cited = @cited_by(source)
  not @retracted.has(source)
    and (cited.is_empty() or (links > 0 and cited.any(next => @counts(next, links - 1))))
}

// Tries every subset of the sources.
fn Model.support(self, case: Case, is_for: Bool) -> Int {
  everything = List.filled_by(source_count, at => Int(at))
  usable = everything.map(source => {
    @counts(source)
      and case.evidence.any(piece => piece.source == source and piece.is_for == is_for)
  })

  heirs = everything.map(origin => everything.filter(source => @comes_from(source, origin)))
  var most = 0
  for bits in 0..(1 << source_count) {
    group = everything.filter(source => ((bits >> source) & 1) == 1)
    is_independent = heirs.all(related => related.count(source => group.has(source)) <= 1)
    if is_independent and group.all(source => usable[source]) { most = max(most, group.size) }
  }

  most
}

// Returns the status that the server should answer with.
fn Model.apply(edit self, action: Action) -> Int {
  match action {
    :cite(source, cited) => {
      if source == cited { return 400 }
      @citations.push_unique((source, cited))
    }
    :retract(source) => {
      if @retracted.has(source) { return 409 }
      @retracted.push(source)
    }
    :attach(by, number, source, is_for) => {
      if @cases[number].ruling?.by == by { return 403 }
      @cases[number].evidence.push(Piece { by, source, is_for })
      return 201
    }
    :publish(by, number, is_true) => {
      case = @cases[number]
      if by is :cy or case.by == by or case.evidence.any(piece => piece.by == by) { return 403 }
      if case.ruling?.is_true == is_true or @support(case, is_true) < @needed { return 409 }
      @cases[number].ruling = Ruling { by, is_true, needed: @needed }
      @cases[number].events.push("published")
      return 201
    }
    :need(needed) => @needed = needed
    :crash => {}
  }

  200
}

fn Model.reopen_what_is_short(edit self) {
  for number in 0..@cases.size {
    ruling = @cases[number].ruling else continue
    if @support(@cases[number], ruling.is_true) >= ruling.needed { continue }
    @cases[number].ruling = none
    @cases[number].events.push("reopened")
  }
}

fn send(action: Action, claims: [Text], sources: [Text]) -> Int {
  match action {
    :cite(source, cited) => record_citation(sources[source], sources[cited]).status()
    :retract(source) => record_retraction(sources[source]).status()
    :attach(by, number, source, is_for) => add_evidence(
      claims[number],
      sources[source],
      if is_for { "for" } else { "against" },
      by.name,
    ).status()
    :publish(by, number, is_true) => give_verdict(claims[number], is_true, by.name).status()
    :need(needed) => set_minimum(needed).status()
    :crash => {
      kill()
      start([])
      staff("cy").get("/policy").status()
    }
  }
}

fn expect_agreement(model: Model, case: Case, id: Str) {
  shown = staff("cy").get("/claims/{id}")
  expect shown.int_at("support_for.count") == model.support(case, true)
  expect shown.int_at("support_against.count") == model.support(case, false)
  expect shown.text_at("status") == (case.events.last() else "open")
  if case.ruling is some(ruling) {
    expect shown.json_at("verdict.is_true") == "{ruling.is_true}"
  }

  history = staff("cy").get("/claims/{id}/history")
  expect List.filled_by(history.int_at("items.size"), at => history.text_at("items.{at}.event"))
    == case.events
}

// Every run begins with two published verdicts, so that even a few actions can upset one.
const opening: List<Action> = [
  :attach(:cy, 0, 0, true),
  :attach(:cy, 0, 1, true),
  :publish(:ed, 0, true),
  :attach(:cy, 0, 2, true),
  :attach(:cy, 1, 1, false),
  :attach(:cy, 1, 3, false),
  :attach(:cy, 1, 4, false),
  :publish(:eve, 1, false),
]

test "the server agrees with a plain model of the desk" (actions: Actions) with scenarios {
  set_time_limit(120s)
  with_server(() => {
    claims = [new_claim("cy"), new_claim("ed")]
    sources = List.filled_by(source_count, _ => new_source())
    var model = Model { cases: [Case { by: :cy }, Case { by: :ed }] }
    for action in opening { expect send(action, claims, sources) == model.apply(action) }

    for action in actions {
      expect send(action, claims, sources) == model.apply(action)
      model.reopen_what_is_short()
      for number, case in model.cases { expect_agreement(model, case, claims[number]) }
    }
  })
}
