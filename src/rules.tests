// These tests break each rule on purpose. The routes never do, so nothing else would notice if a
// rule were weakened or removed.

const now = Moment.epoch()

// Returns the name of the rule that refuses this change, or none if it's allowed.
fn broken_rule(before: State, user: Str, role: Int, change: fn(edit State)) -> Text? {
  var after = copy before, tx = saved_state.fake_tx(user, now, role)
  change(edit after)
  saved_state.run_rules(before, after, edit tx)
  tx.broken_rule.map(rule => "{rule.text()}")
}

fn claim_by(name: Str) -> Claim {
  Claim { text: "a claim", submitted_by: name, submitted_at: now }
}

fn source_citing(cited: [Str]) -> Source {
  cites = cited.map(source => Citation { source, recorded_by: "cy", recorded_at: now })
  Source { title: "a source", url: none, added_by: "cy", added_at: now, cites }
}

// A desk where Cy has submitted the claim "c", and an article repeats a press release.
fn desk() -> State {
  var state = State {}
  state.claims.insert("c", claim_by("cy"))
  for original in ["release", "witness"] { state.sources.insert(original, source_citing([])) }
  state.sources.insert("article", source_citing(["release"]))
  state
}

test "a claim names its submitter, and is never changed" {
  rule = "a claim names its submitter, and is never changed"
  expect broken_rule(desk(), "ed", 1, state => state.claims.insert("d", claim_by("ed"))) is none
  expect broken_rule(desk(), "ed", 1, state => state.claims.insert("d", claim_by("cy"))) == rule
  expect broken_rule(desk(), "ed", 1, state => state.claims.put("c", claim_by("ed"))) == rule
  expect broken_rule(desk(), "cy", 0, state => state.claims.remove("c")) == rule
}

test "what's known of a source is never taken back" {
  rule = "what's known of a source is never taken back"
  more = source_citing(["release", "witness"])
  other = source_citing(["witness"])
  expect broken_rule(desk(), "cy", 0, state => state.sources.put("article", more)) is none
  expect broken_rule(desk(), "cy", 0, state => state.sources.put("article", other)) == rule
  expect broken_rule(desk(), "cy", 0, state => state.sources.remove("article")) == rule
}

test "a source keeps the details that it was registered with" {
  was = source_citing([])
  for edited in [
    Source { ..was, title: "another" },
    Source { ..was, url: "https://city.example/" },
    Source { ..was, added_by: "ed" },
    Source { ..was, added_at: now + 1s },
  ] {
    expect broken_rule(desk(), "ed", 1, state => state.sources.put("release", edited))
      == "a source keeps the details that it was registered with"
  }
}

test "a citation names whoever recorded it" {
  (id, by_cy) = (each("article", "blog"), source_citing(["release", "witness"]))
  expect broken_rule(desk(), "cy", 0, state => state.sources.put(id, by_cy)) is none
  expect broken_rule(desk(), "ed", 1, state => state.sources.put(id, by_cy))
    == "a citation names whoever recorded it"
}

fn source_at(url: Str) -> Source { Source { ..source_citing([]), url } }

test "a page is registered once" {
  var before = desk()
  before.sources.insert("old", source_at("https://city.example:443/a"))
  for (url, rule) in [
    ("https://city.example/a", some("a page is registered once")),
    ("http://www.city.example/a/?gclid=1", some("a page is registered once")),
    ("https://city.example/b", none),
  ] {
    expect broken_rule(before, "cy", 0, state => state.sources.insert("new", source_at(url)))
      == rule
  }

  // If a page was already there twice, either of them can still be retracted.
  before.sources.insert(
    "twin",
    source_at(each("https://city.example/a", "http://www.city.example/a/")),
  )
  expect broken_rule(before, "ed", 1, state => retract(edit state, "twin")) is none
}

fn address_by(name: Str, url: Str = "https://archive.example/a") -> OtherUrl {
  OtherUrl { url, added_by: name, added_at: now }
}

fn set_addresses(edit state: State, id: Str, addresses: [OtherUrl]) {
  expect state.sources.update(id, source => { source.other_urls = copy addresses })
}

test "an added address registers its page too" {
  rule = "a page is registered once"
  var before = desk()
  for id in ["old", "twin"] {
    before.sources.insert(id, source_at("https://city.example/a"))
  }

  set_addresses(edit before, "release", [address_by("cy")])
  for url in ["http://www.city.example/a/", "http://www.archive.example/a/"] {
    added = [address_by("cy", url)]
    expect broken_rule(before, "cy", 0, state => set_addresses(edit state, "witness", added))
      == rule
    expect broken_rule(before, "cy", 0, state => state.sources.insert("new", source_at(url)))
      == rule
  }

  // A source whose page was already there twice can still be given another.
  fresh = [address_by("cy", "https://city.example/b")]
  expect broken_rule(before, "cy", 0, state => set_addresses(edit state, "twin", fresh)) is none
}

test "an added address is signed and dated, and never changed or removed" {
  rule = "an added address is signed and dated, and never changed or removed"
  (first, second) = (address_by("di"), address_by("cy", "https://m.city.example/a"))
  var before = desk()
  set_addresses(edit before, "release", [first])
  cases: List<(List<OtherUrl>, Text?)> = [
    ([first, second], none),
    ([first, OtherUrl { ..second, added_by: "di" }], rule),
    ([first, OtherUrl { ..second, added_at: now + 1s }], rule),
    ([OtherUrl { ..first, url: second.url }], rule),
    ([OtherUrl { ..first, added_by: "cy" }], rule),
    ([OtherUrl { ..first, added_at: now + 1s }], rule),
    ([second, first], rule),
    ([], rule),
  ]

  for (addresses, broken) in cases {
    expect broken_rule(before, "cy", 0, state => set_addresses(edit state, "release", addresses))
      == broken
  }

  forged = Source { ..source_citing([]), other_urls: [second] }
  expect broken_rule(before, "di", 0, state => state.sources.insert("new", forged)) == rule
}

fn retract(edit state: State, id: Str) {
  retraction = Retraction { reason: "wrong", retracted_by: "ed", retracted_at: now }
  expect state.sources.update(id, source => { source.retraction = retraction })
}

test "a retraction is never undone" {
  var before = desk()
  retract(edit before, "release")
  expect broken_rule(before, "ed", 1, state => state.sources.put("release", source_citing([])))
    == "what's known of a source is never taken back"
}

test "a source is retracted by an editor, in their own name" {
  rule = "a source is retracted by an editor, in their own name"
  expect broken_rule(desk(), "ed", each(1, 2), state => retract(edit state, "release")) is none
  expect broken_rule(desk(), "ed", 0, state => retract(edit state, "release")) == rule
  expect broken_rule(desk(), "eve", 1, state => retract(edit state, "release")) == rule
  expect broken_rule(desk(), "ed", 0, state => {
    state.sources.insert("rumor", source_citing([]))
    retract(edit state, "rumor")
  }) == rule
}

test "a checker can still record where a retracted source got its information" {
  var before = desk()
  retract(edit before, "witness")
  expect broken_rule(before, "cy", 0, state => {
    _ = state.sources.update("witness", row => { row.cites = source_citing(["release"]).cites })
  }) is none
}

fn evidence_by(name: Str, source: Str = "article") -> Evidence {
  Evidence { source, stance: :supports, note: none, added_by: name, added_at: now }
}

test "evidence names who added it, and only changes by one strike" {
  rule = "evidence names who added it, and only changes by one strike"
  var before = desk()
  before.evidence.insert(("c", "1"), evidence_by("ed"))
  expect broken_rule(before, "cy", 0, state => state.evidence.insert(("c", "2"), evidence_by("cy")))
    is none
  expect broken_rule(before, "ed", 1, state => state.evidence.insert(("c", "2"), evidence_by("cy")))
    == rule
  expect broken_rule(before, "cy", 0, state => state.evidence.put(("c", "1"), evidence_by("cy")))
    == rule
  expect broken_rule(before, "ed", 1, state => state.evidence.remove(("c", "1"))) == rule
}

test "citations and evidence name sources that exist" {
  rule = "citations and evidence name sources that exist"
  (id, cites) = (each("article", "blog"), source_citing(["release", "rumor"]))
  expect broken_rule(desk(), "cy", 0, state => state.sources.put(id, cites)) == rule
  expect broken_rule(
    desk(),
    "cy",
    0,
    state => state.evidence.put(("c", "1"), evidence_by("cy", "rumor")),
  ) == rule
}

test "only a chief sets the minimum" {
  expect broken_rule(desk(), "chief", 2, state => state.minimum = 1) is none
  expect broken_rule(desk(), "ed", 1, state => state.minimum = 1) == "only a chief sets the minimum"
}

// The desk, with evidence from Cy for "c" in the article, the press release and the witness.
fn researched() -> State {
  var state = desk()
  for source in ["article", "release", "witness"] {
    state.evidence.insert(("c", source), evidence_by("cy", source))
  }

  state
}

fn publish(
  edit state: State,
  name: Str,
  backing: [Text] = ["article", "witness"],
  minimum: Minimum = 2,
) {
  require backing.size >= minimum

  verdict = Verdict { is_true: true, published_by: name, published_at: now, minimum, backing }
  state.verdicts.put("c", verdict)
  state.add_to_history("c", :published(verdict))
}

fn published() -> State {
  var state = researched()
  publish(edit state, "ed")
  state
}

test "a verdict is published by an editor, under the desk's minimum" {
  rule = "a verdict is published by an editor, under the desk's minimum"
  expect broken_rule(researched(), "ed", 1, state => publish(edit state, "ed")) is none
  expect broken_rule(researched(), "cleo", 0, state => publish(edit state, "cleo")) == rule
  expect broken_rule(researched(), "eve", 1, state => publish(edit state, "ed")) == rule
  expect broken_rule(researched(), "ed", 1, state => publish(edit state, "ed", minimum: 1)) == rule
}

test "a verdict's editor isn't involved in its claim" {
  rule = "a verdict's editor isn't involved in its claim"
  var (submitted, contributed, cited) = (researched(), researched(), researched())
  submitted.claims.put("c", claim_by("ed"))
  contributed.evidence.insert(("c", "1"), evidence_by("ed"))
  involve(edit cited, "ed")
  for before in [submitted, contributed, cited] {
    expect broken_rule(before, "ed", 1, state => publish(edit state, "ed")) == rule
  }

  expect broken_rule(
    published(),
    "ed",
    1,
    state => state.evidence.insert(("c", "1"), evidence_by("ed")),
  ) == rule
}

// Has `name` record that a source cites a new original.
fn give_origin(edit state: State, id: Str, name: Str) {
  origin = "origin {state.sources.size()}"
  state.sources.insert(origin, source_citing([]))
  citation = Citation { source: origin, recorded_by: name, recorded_at: now }
  expect state.sources.update(id, source => source.cites.push(citation))
}

fn involve(edit state: State, name: Str, source: Str = "article") {
  state.citation_changes.put(("c", name), CitationChange { source })
}

test "a further citation counts as adding evidence" {
  rule = "a further or struck citation counts as adding evidence"
  expect broken_rule(published(), "ed", 1, state => give_origin(edit state, "witness", "ed"))
    is none
  expect broken_rule(published(), "eve", 1, state => give_origin(edit state, "article", "eve"))
    == rule
  expect broken_rule(published(), "eve", 1, state => {
    for _ in 0..2 { give_origin(edit state, "witness", "eve") }
  }) == rule

  for (name, broken) in [("ed", some(rule)), ("eve", none)] {
    expect broken_rule(published(), name, 1, state => {
      give_origin(edit state, "article", name)
      involve(edit state, name)
    }) == broken
  }
}

test "a citation change names who made it, and stays on the record" {
  rule = "a citation change names who made it, and stays on the record"
  var before = researched()
  involve(edit before, "ed")
  expect broken_rule(before, "ed", 1, state => involve(edit state, "eve")) == rule
  expect broken_rule(before, "ed", 1, state => involve(edit state, "ed", "witness")) == rule
  expect broken_rule(before, "ed", 1, state => state.citation_changes.remove(("c", "ed"))) == rule
}

test "a change of verdict is added to the history" {
  expect broken_rule(researched(), "ed", 1, state => {
    publish(edit state, "ed")
    state.history.clear()
  }) == "a change of verdict is added to the history"
}

test "a verdict is only removed along with a reopening" {
  expect broken_rule(published(), "ed", 1, state => state.verdicts.remove("c"))
    == "a change of verdict is added to the history"
}

test "the history is never rewritten" {
  expect broken_rule(published(), "chief", 2, state => state.history.remove(("c", 0)))
    == "the history is never rewritten"
}

const support_rule = "a published verdict has its support"

test "a verdict can't be published on sources that don't support it" {
  var before = researched()
  before.sources.insert("unused", source_citing([]))
  before.sources.insert("denial", source_citing([]))
  before.evidence.insert(("c", "denial"), Evidence {
    ..evidence_by("cy", "denial"),
    stance: :refutes,
  })

  other = each("article", "release", "unused", "denial")
  expect broken_rule(before, "ed", 1, state => publish(edit state, "ed", ["article", other]))
    == support_rule
}

test "a source can't be changed under a verdict that needs it" {
  source = each("release", "article", "witness")
  expect broken_rule(published(), "ed", 1, state => retract(edit state, source)) == support_rule

  repeat = source_citing(["release"])
  expect broken_rule(published(), "cy", 0, state => state.sources.put("witness", repeat))
    == support_rule
}

fn reopen(edit state: State, source: Str) {
  reopening = Reopening {
    cause: :retraction,
    source,
    reopened_by: "ed",
    reopened_at: now,
    sources_left: [],
  }

  state.verdicts.remove("c")
  state.add_to_history("c", :reopened(reopening))
}

// Has Ed retract a source and reopen the verdict, and returns the rule that refuses that.
fn reopening_breaks(before: State, source: Str) -> Text? {
  broken_rule(before, "ed", 1, state => {
    retract(edit state, source)
    reopen(edit state, source)
  })
}

test "a verdict with enough support stays published" {
  rule = "a verdict with enough support stays published"
  expect broken_rule(published(), "ed", 1, state => reopen(edit state, "witness")) == rule
  expect reopening_breaks(published(), each("release", "witness")) is none

  // The press release is evidence too, and can take the article's place.
  expect reopening_breaks(published(), "article") == rule
}

test "whether a reopening is needed goes by the verdict's own side and minimum" {
  var before = published()
  before.sources.insert("denial", source_citing([]))
  before.evidence.insert(("c", "denial"), Evidence {
    ..evidence_by("cy", "denial"),
    stance: :refutes,
  })

  before.minimum = each(1, 3)
  expect reopening_breaks(before, "witness") is none
  expect reopening_breaks(before, "article") == "a verdict with enough support stays published"
}

fn strike_by(name: Str) -> Strike { Strike { reason: "a slip", struck_by: name, struck_at: now } }

fn strike_piece(edit state: State, id: Str, struck: Strike?) {
  expect state.evidence.update(("c", id), row => { row.struck = struck })
}

// The ways to undo or alter a strike of Cy's.
fn altered_strikes() -> List<Strike?> {
  was = strike_by("cy")
  [
    none,
    strike_by("ed"),
    Strike { ..was, reason: "another" },
    Strike { ..was, struck_at: now + 1s },
  ]
}

test "a struck piece is never erased, altered or restored" {
  rule = "evidence names who added it, and only changes by one strike"
  var before = researched()
  strike_piece(edit before, "article", strike_by("cy"))
  expect broken_rule(before, "ed", 1, state => state.evidence.remove(("c", "article"))) == rule
  for struck in altered_strikes() {
    expect broken_rule(before, "ed", 1, state => strike_piece(edit state, "article", struck))
      == rule
  }

  taken_over = Evidence { ..evidence_by("ed"), struck: strike_by("ed") }
  expect broken_rule(
    researched(),
    "ed",
    1,
    state => state.evidence.put(("c", "article"), taken_over),
  ) == rule
}

// `strike` strikes an entry of Cy's.
fn expect_proper_strikes(before: State, strike: fn(edit State, Strike)) {
  rule = "a strike is signed and dated by the entry's maker or an editor"
  cases: List<(Text, Int, Strike, Text?)> = [
    ("di", 0, strike_by("di"), rule),
    ("ed", 1, strike_by("cy"), rule),
    ("cy", 0, Strike { ..strike_by("cy"), struck_at: now + 1s }, rule),
    ("cy", 0, strike_by("cy"), none),
    ("ed", 1, strike_by("ed"), none),
  ]

  for (name, role, struck, broken) in cases {
    expect broken_rule(before, name, role, state => strike(edit state, struck)) == broken
  }
}

test "a piece's strike is signed and dated by whoever added it or an editor" {
  expect_proper_strikes(
    researched(),
    (state, struck) => strike_piece(edit state, "article", struck),
  )
}

test "a verdict's editor strikes none of its claim's evidence, before or after" {
  rule = "a verdict's editor isn't involved in its claim"
  var before = researched()
  strike_piece(edit before, "release", strike_by("ed"))
  expect broken_rule(before, "ed", 1, state => publish(edit state, "ed")) == rule
  expect broken_rule(published(), "ed", 1, state => {
    strike_piece(edit state, "witness", strike_by("ed"))
    reopen(edit state, "witness")
  }) == rule
}

test "striking a piece reopens its verdict just if that needed it" {
  cases: List<(Text, Bool, Text?)> = [
    ("witness", false, support_rule),
    ("witness", true, none),
    ("release", false, none),
    ("article", true, "a verdict with enough support stays published"),
  ]

  for (piece, reopens, broken) in cases {
    expect broken_rule(published(), "cy", 0, state => {
      strike_piece(edit state, piece, strike_by("cy"))
      if reopens { reopen(edit state, piece) }
    }) == broken
  }
}

// Sets the strike on the article's citation of the press release.
fn strike_citation(edit state: State, struck: Strike?) {
  expect state.sources.update("article", row => { row.cites[0].struck = struck })
}

test "a struck citation is never erased, altered or restored" {
  rule = "what's known of a source is never taken back"
  var before = desk()
  strike_citation(edit before, strike_by("cy"))
  expect broken_rule(before, "ed", 1, state => state.sources.put("article", source_citing([])))
    == rule
  for struck in altered_strikes() {
    expect broken_rule(before, "ed", 1, state => strike_citation(edit state, struck)) == rule
  }

  expect broken_rule(desk(), "cy", 0, state => {
    state.sources.put("article", source_citing(["witness"]))
    strike_citation(edit state, strike_by("cy"))
  }) == rule
}

test "a citation's strike is signed and dated by whoever recorded it or an editor" {
  expect_proper_strikes(desk(), (state, struck) => strike_citation(edit state, struck))
}

test "striking a citation counts as adding evidence" {
  rule = "a further or struck citation counts as adding evidence"
  expect broken_rule(published(), "eve", 1, state => strike_citation(edit state, strike_by("eve")))
    == rule
  for (name, broken) in [("ed", some(rule)), ("eve", none)] {
    expect broken_rule(published(), name, 1, state => {
      strike_citation(edit state, strike_by(name))
      involve(edit state, name)
    }) == broken
  }
}

test "a citation can't be struck under a verdict that needs it" {
  var before = published()
  give_origin(edit before, "article", "cy")
  retract(edit before, "origin 3")
  expect broken_rule(before, "cy", 0, state => {
    strike_citation(edit state, strike_by("cy"))
    involve(edit state, "cy")
  }) == support_rule
}

test "a new text has something to see" {
  (text, rule): (Prose, Text?) =
    each(("\u{200b}", some("a new text has something to see")), ("\u{200b}Yes", none))
  (original, struck) = (source_citing([]), Strike { ..strike_by("ed"), reason: text })
  retraction = Retraction { reason: text, retracted_by: "ed", retracted_at: now }
  for kind in 0..6 {
    expect broken_rule(researched(), "ed", 1, state => match kind {
      0 => state.claims.insert("d", Claim { ..claim_by("ed"), text })
      1 => state.sources.insert("blog", Source { ..original, title: text })
      2 => state.sources.put("witness", Source { ..original, retraction })
      3 => state.evidence.insert(("c", "1"), Evidence { ..evidence_by("ed"), note: text })
      4 => strike_piece(edit state, "article", struck)
      else => {
        strike_citation(edit state, struck)
        involve(edit state, "ed")
      }
    }) == rule
  }
}
