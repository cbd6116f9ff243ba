// Runs generated actions on the server and on a slow, plain model of the desk, and compares the two
// after each. The model is written from SPEC.md and NOTES.md, and calls none of the server's code.
import json
import server/scenarios { Reply, kill, start }
import ./desk {
  add_address, add_evidence, evidence_of, give_verdict, history_of, new_claim, new_source,
  record_citation, record_retraction, set_minimum, show_claim, show_source, sources_at, staff,
  strike_citation, strike_piece, with_server,
}

const source_count = 6
const page_count = 3

type SourceNumber = Int where 0 <= it < source_count
type PageNumber = Int where 0 <= it < page_count
type ClaimNumber = Int where 0 <= it < 2
type Needed = Int where 1 <= it <= 3
type Place = Int where 0 <= it < 6
type Person = cy | di | ed | eve | chief

type Action =
  | cite(Person, SourceNumber, SourceNumber)
  | retract(SourceNumber)
  | attach(Person, ClaimNumber, SourceNumber, Bool)
  | publish(Person, ClaimNumber, Bool)
  | strike_piece(Person, ClaimNumber, Place)
  | strike_citation(Person, SourceNumber, SourceNumber)
  | add_address(Alias)
  | need(Needed)
  | crash

type Actions = List<Action> where it.size <= 24

data Piece { by: Person, source: Int, is_for: Bool, struck_by: Person? = none }
data Link { by: Person, from: Int, to: Int, struck_by: Person? = none }
data Alias { by: Person, source: SourceNumber, page: PageNumber, is_plain: Bool }
data Ruling { by: Person, is_true: Bool, needed: Int }

// A reopening has the action that caused it, and how many sources were left.
type Entry = published(Ruling) | reopened(Action, Int)

data Case {
  by: Person,
  evidence: List<Piece> = [],
  further_citers: List<Person> = [],
  strikers: List<Person> = [],
  ruling: Ruling? = none,
  events: List<Entry> = [],
}

data Model {
  cases: List<Case>,
  citations: List<Link> = [],
  retracted: List<Int> = [],
  aliases: List<Alias> = [],
  needed: Int = 2,
}

fn Case.unstruck(self) -> List<Piece> { @evidence.filter(piece => piece.struck_by is none) }

fn Model.cited_by(self, source: Int) -> List<Int> {
  @citations.filter(link => link.from == source and link.struck_by is none).map(link => link.to)
}

// No chain needs more links than there are sources, so `links` ends the circles.
fn Model.comes_from(self, source: Int, origin: Int, links: Int = source_count) -> Bool {
  source == origin
    or (links > 0 and @cited_by(source).any(next => @comes_from(next, origin, links - 1)))
}

fn Model.counts(self, source: Int, links: Int = source_count) -> Bool {
  cited = @cited_by(source)
  not @retracted.has(source)
    and (cited.is_empty() or (links > 0 and cited.any(next => @counts(next, links - 1))))
}

fn everything() -> List<Int> { List.filled_by(source_count, at => Int(at)) }

fn Model.origins(self, source: Int) -> List<Int> {
  everything().filter(origin => @comes_from(source, origin) and @cited_by(origin).is_empty())
}

// Tries every subset of the sources, and returns those that would count for this side.
fn Model.groups(self, case: Case, is_for: Bool) -> List<List<Int>> {
  all = everything()
  usable = all.map(source => {
    @counts(source)
      and case.unstruck().any(piece => piece.source == source and piece.is_for == is_for)
  })

  heirs = all.map(origin => all.filter(source => @comes_from(source, origin)))
  List
    .filled_by(1 << source_count, bits => all.filter(source => ((bits >> source) & 1) == 1))
    .filter(group => group.all(source => usable[source]))
    .filter(group => heirs.all(related => related.count(source => group.has(source)) <= 1))
}

fn Model.support(self, case: Case, is_for: Bool) -> Int {
  @groups(case, is_for).map(group => group.size).max() else panic("the empty group always counts")
}

fn Model.reached_by(self, source: Int) -> List<Int> {
  [0, 1].filter(number => @cases[number].unstruck().any(piece => @comes_from(piece.source, source)))
}

// Returns the status that the server should answer with.
fn Model.apply(edit self, action: Action) -> Int {
  match action {
    :cite(by, source, cited) => {
      if source == cited { return 400 }
      known = @cited_by(source)
      if not known.is_empty() and not known.has(cited) {
        reached = @reached_by(source)
        if reached.any(number => @cases[number].ruling?.by == by) { return 403 }
        for number in reached { @cases[number].further_citers.push(by) }
      }

      if not known.has(cited) { @citations.push(Link { by, from: source, to: cited }) }
    }
    :strike_citation(by, source, cited) => {
      at = @citations.find_last_where(link => link.from == source and link.to == cited)
        else return 404
      if @citations[at].struck_by is not none { return 409 }
      if by is :cy | :di and @citations[at].by != by { return 403 }
      reached = @reached_by(source)
      if reached.any(number => @cases[number].ruling?.by == by) { return 403 }
      for number in reached { @cases[number].strikers.push(by) }
      @citations[at].struck_by = by
    }
    :strike_piece(by, number, at) => {
      piece = @cases[number].evidence.get(at) else return 404
      if piece.struck_by is not none { return 409 }
      if (by is :cy | :di and piece.by != by) or @cases[number].ruling?.by == by { return 403 }
      @cases[number].strikers.push(by)
      @cases[number].evidence[at].struck_by = by
    }
    :retract(source) => {
      if @retracted.has(source) { return 409 }
      @retracted.push(source)
    }
    :attach(by, number, source, is_for) => {
      if @cases[number].ruling?.by == by { return 403 }
      @cases[number].evidence.push(Piece { by, source, is_for })
      return 201
    }
    :publish(by, number, is_true) => {
      case = @cases[number]
      if by is :cy | :di or case.by == by or case.evidence.any(piece => piece.by == by) {
        return 403
      }

      if case.further_citers.has(by) or case.strikers.has(by) { return 403 }
      if case.ruling?.is_true == is_true or @support(case, is_true) < @needed { return 409 }
      ruling = Ruling { by, is_true, needed: @needed }
      @cases[number].ruling = ruling
      @cases[number].events.push(:published(ruling))
      return 201
    }
    :add_address(alias) => {
      if @aliases.first_where(known => known.page == alias.page) is some(known) {
        return if known.source == alias.source { 200 } else { 409 }
      }

      @aliases.push(alias)
    }
    :need(needed) => @needed = needed
    :crash => {}
  }

  200
}

// Returns the numbers of the claims that it reopened.
fn Model.reopen_what_is_short(edit self, cause: Action) -> List<Int> {
  var reopened = List<Int>()
  for number in 0..@cases.size {
    ruling = @cases[number].ruling else continue
    left = @support(@cases[number], ruling.is_true)
    if left >= ruling.needed { continue }
    @cases[number].ruling = none
    @cases[number].events.push(:reopened(cause, left))
    reopened.push(number)
  }

  reopened
}

// The server's ids for the model's claims and sources, and each claim's history as it was last
// seen.
data Server { claims: List<Text>, sources: List<Text>, histories: List<List<Text>> = [[], []] }

fn link_to(page: Int, is_plain: Bool) -> Text {
  if is_plain { "https://city.example/{page}" } else { "http://www.city.example/{page}/?gclid=1" }
}

fn Server.send(self, action: Action) -> Reply {
  match action {
    :cite(by, source, cited) => record_citation(@sources[source], @sources[cited], by.name)
    :retract(source) => record_retraction(@sources[source])
    :attach(by, number, source, is_for) => add_evidence(
      @claims[number],
      @sources[source],
      if is_for { "for" } else { "against" },
      by.name,
    )
    :publish(by, number, is_true) => give_verdict(@claims[number], is_true, by.name)
    :strike_citation(by, source, cited) =>
      strike_citation(@sources[source], @sources[cited], by.name)
    :strike_piece(by, number, at) => {
      listed = evidence_of(@claims[number])
      piece = if at < listed.int_at("items.size") {
        listed.text_at("items.{at}.id")
      } else {
        "none"
      }

      strike_piece(@claims[number], piece, by.name)
    }
    :add_address(Alias { by, source, page, is_plain }) =>
      add_address(@sources[source], link_to(page, is_plain), by.name)
    :need(needed) => set_minimum(needed)
    :crash => {
      kill()
      start([])
      staff("cy").get("/policy")
    }
  }
}

// Reads a list of sources from a reply, as the model's numbers.
fn Server.sources_at(self, reply: Reply, path: Str) -> List<Int> {
  json.decode<List<Text>>(reply.json_at(path)).map(id => @sources.find(id) else panic("no source"))
}

// Compares a list of pieces or citations with each one's source, and whoever struck it.
fn Server.expect_listed(self, reply: Reply, path: Str, entries: [(Int, Person?)]) {
  expect reply.int_at("{path}.size") == entries.size
  for at, (source, struck_by) in entries {
    expect reply.text_at("{path}.{at}.source") == @sources[source]
    if struck_by is some(person) {
      expect reply.text_at("{path}.{at}.struck.struck_by") == person.name
    } else {
      expect reply.json_at("{path}.{at}.struck") == "null"
    }
  }
}

fn Server.expect_sources(self, model: Model) {
  for source, id in @sources {
    shown = show_source(id)
    expect shown.json_at("stands") == "{model.counts(source)}"
    expect @sources_at(shown, "origins") == model.origins(source)
    links = model.citations.filter(link => link.from == source)
    @expect_listed(shown, "cites", links.map(link => (link.to, link.struck_by)))
  }
}

fn Server.expect_addresses(self, model: Model) {
  listed = staff("cy").get("/sources")
  for source in 0..source_count {
    path = "items.{source}.other_urls"
    aliases = model.aliases.filter(alias => alias.source == source)
    expect listed.int_at("{path}.size") == aliases.size
    for at, alias in aliases {
      expect listed.text_at("{path}.{at}.url") == link_to(alias.page, alias.is_plain)
      expect listed.text_at("{path}.{at}.added_by") == alias.by.name
    }
  }

  for page in 0..page_count {
    aliases = model.aliases.filter(alias => alias.page == page)
    expect sources_at(link_to(page, true)) == aliases.map(alias => copy @sources[alias.source])
  }
}

fn expect_ruling(reply: Reply, path: Str, ruling: Ruling) {
  expect reply.json_at("{path}.is_true") == "{ruling.is_true}"
  expect reply.text_at("{path}.published_by") == ruling.by.name
  expect reply.int_at("{path}.minimum_sources") == ruling.needed
}

// Where several groups of sources would do, the server may show any of them.
fn Server.expect_claim(self, model: Model, number: Int) {
  case = model.cases[number]
  pieces = case.evidence.map(piece => (piece.source, piece.struck_by))
  @expect_listed(evidence_of(@claims[number]), "items", pieces)

  shown = show_claim(@claims[number])
  for (side, is_for) in [("support_for", true), ("support_against", false)] {
    counted = @sources_at(shown, "{side}.sources")
    expect shown.int_at("{side}.count") == model.support(case, is_for)
    expect shown.int_at("{side}.count") == counted.size and shown.json_at("{side}.exact") == "true"
    expect model.groups(case, is_for).has(counted)
  }

  if case.ruling is some(ruling) {
    expect shown.text_at("status") == "published"
    expect_ruling(shown, "verdict", ruling)
    backing = @sources_at(shown, "verdict.sources")
    expect model.groups(case, ruling.is_true).has(backing) and backing.size >= ruling.needed
  } else {
    expect shown.text_at("status") == if case.events.is_empty() { "open" } else { "reopened" }
    expect shown.json_at("verdict") == "null"
  }
}

// Each entry is compared with the model when it's new, and has to stay the same from then on.
fn Server.expect_history(edit self, model: Model, number: Int) {
  case = model.cases[number]
  shown = history_of(@claims[number])
  entries = List.filled_by(shown.int_at("items.size"), at => shown.json_at("items.{at}"))
  seen = @histories[number].size
  expect entries.size == case.events.size and entries.first_items(seen) == @histories[number]
  for at in seen..entries.size { @expect_entry(model, case, shown, at) }
  @histories[number] = entries
}

fn Server.expect_entry(self, model: Model, case: Case, history: Reply, at: Int) {
  path = "items.{at}"
  match case.events[at] {
    :published(ruling) => {
      expect history.text_at("{path}.event") == "published"
      expect_ruling(history, path, ruling)
      backing = @sources_at(history, "{path}.sources")
      expect model.groups(case, ruling.is_true).has(backing)
      expect backing.size == model.support(case, ruling.is_true)
    }
    :reopened(action, count) => {
      expect history.text_at("{path}.event") == "reopened"
      said = ["cause", "source", "reopened_by"].map(field => history.text_at("{path}.{field}"))
      expect said == match action {
        :cite(by, source, _) => ["citation", @sources[source], by.name]
        :retract(source) => ["retraction", @sources[source], "eve"]
        :strike_citation(by, source, _) => ["citation_struck", @sources[source], by.name]
        :strike_piece(by, _, place) => [
          "evidence_struck",
          @sources[case.evidence[place].source],
          by.name,
        ]
        else => panic("nothing else takes support away")
      }

      :published(ruling) = case.events[at - 1] else panic("only a verdict is reopened")
      left = @sources_at(history, "{path}.sources_left")
      expect model.groups(case, ruling.is_true).has(left) and left.size == count
    }
  }
}

// Takes an action in both, and compares its reply and the entries that it added to the histories.
fn Server.take_step(edit self, edit model: Model, action: Action) {
  reply = @send(action)
  expect reply.status() == model.apply(action)
  reopened = model.reopen_what_is_short(action).map(number => copy @claims[number])
  if action is :add_address(_) {
    @expect_addresses(model)
  } else if action is not :need(_) | :crash and reply.status() == 200 {
    expect reply.json_at("reopened_claims") == json.encode(reopened)
    @expect_sources(model)
  }

  for number in 0..@claims.size { @expect_history(model, number) }
}

// Every run begins with two published verdicts, so that even a few actions can upset one.
const opening: List<Action> = [
  :attach(:cy, 0, 0, true),
  :attach(:cy, 0, 1, true),
  :publish(:ed, 0, true),
  :attach(:cy, 0, 2, true),
  :attach(:cy, 1, 1, false),
  :attach(:cy, 1, 3, false),
  :attach(:cy, 1, 4, false),
  :publish(:eve, 1, false),
]

fn compare(actions: [Action]) {
  with_server(() => {
    claims = [new_claim("cy"), new_claim("ed")]
    var server = Server { claims, sources: List.filled_by(source_count, _ => new_source()) }
    var model = Model { cases: [Case { by: :cy }, Case { by: :ed }] }
    for action in opening { server.take_step(edit model, action) }

    for action in actions {
      server.take_step(edit model, action)
      for number in 0..claims.size { server.expect_claim(model, number) }
    }

    server.expect_sources(model)
    server.expect_addresses(model)
  })
}

test "the server agrees with a plain model of the desk" (actions: Actions) with scenarios {
  set_time_limit(120s)
  compare(actions)
}

fn every_editor_publishes() -> List<Action> {
  var actions = List<Action>()
  for by in [Person.ed, :eve, :chief] {
    actions.extend([:publish(by, 0, true), :publish(by, 1, false)])
  }

  actions
}

type Citations = List<(Person, SourceNumber, SourceNumber)> where it.size <= 8

// Mixed actions seldom give one source several citations, and then have the same editor publish.
test "they agree on who may publish after any citations" (citations: Citations) with scenarios {
  set_time_limit(120s)
  actions = citations.map(((by, source, cited)) => Action.cite(by, source, cited))
  compare(actions + every_editor_publishes())
}

// A strike needs something to strike, so each turn adds an entry, and may then strike one.
data Turn { entry: Addition, strike: (Person, Place)? }

type Addition =
  | link(Person, SourceNumber, SourceNumber)
  | piece(Person, ClaimNumber, SourceNumber, Bool)

type Turns = List<Turn> where it.size <= 6

fn actions_of(turns: [Turn]) -> List<Action> {
  var actions = List<Action>()
  for at, turn in turns {
    actions.push(match turn.entry {
      :link(by, source, cited) => :cite(by, source, cited)
      :piece(by, number, source, is_for) => :attach(by, number, source, is_for)
    })

    if turn.strike is some((by, place)) {
      actions.push(match turns[place % (at + 1)].entry {
        :link(_, source, cited) => :strike_citation(by, source, cited)
        :piece(_, number, _, _) => :strike_piece(by, number, place)
      })
    }
  }

  actions
}

test "they agree on what counts, and on who may publish, after any strikes" (
  turns: Turns,
  retracted: SourceNumber,
) with scenarios {
  set_time_limit(120s)
  compare([Action.retract(retracted)] + actions_of(turns) + every_editor_publishes())
}
