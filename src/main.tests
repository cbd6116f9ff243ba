// These tests run the real server on a simulated network, disk and clock.
import tasks
import server/access_test { Customer }
import server/request_search
import server/rules
import server/scenarios { Reply, anonymous }
import server/store
import ./desk {
  add_address, add_evidence, claim_backed_by, evidence_of, expect_reopened, give_verdict,
  history_of, is_published, new_claim, new_source, piece_at, published_on, record_citation,
  record_retraction, register_url, set_minimum, show_claim, show_source, sources_at, staff,
  staff_file, strike_citation, strike_piece,
}
import ./state { Citation, Claim, Evidence, Prose, Retraction, Source, Strike, Verdict }

with scenarios

pub fn with_server(scene: fn()) {
  scenarios.run(main, files: [("staff.txt", staff_file)], scene)
}

// The store as an older build wrote it, without today's rules.
type OlderState {
  claims: store.Table<Text, Claim> = store.Table(),
  sources: store.Table<Text, Source> = store.Table(),
  evidence: store.Table<(Text, Text), Evidence> = store.Table(),
  verdicts: store.Table<Text, Verdict> = store.Table(),
}

OlderState is store.Tables

OlderState is saved_state.Stored {
  fn rules(_before: OlderState, _after: OlderState, edit _tx: saved_state.Tx) {}
}

const older_database = saved_state.Database<OlderState>.new()

// Adds what no route would now: "corrected" cites "release", after 350 struck citations of it.
fn add_older_rows(edit state: OlderState, tx: saved_state.Tx) {
  original = Source { title: "A source", url: none, added_by: tx.user_id, added_at: tx.now }
  citation = Citation { source: "release", recorded_by: tx.user_id, recorded_at: tx.now }
  struck = Strike { reason: "A slip", struck_by: tx.user_id, struck_at: tx.now }
  cites = List.filled(350, Citation { ..citation, struck }) + [citation]
  state.sources.insert("release", original)
  state.sources.insert("corrected", Source { ..original, cites })
}

// Adds a text of each kind that's only a zero-width space.
fn add_unseen_texts(edit state: OlderState, now: Moment) {
  text: Prose = "\u{200b}"
  source = Source { title: text, url: none, added_by: "cy", added_at: now }
  citation = Citation { source: "release", recorded_by: "cy", recorded_at: now }
  struck = Strike { reason: text, struck_by: "cy", struck_at: now }
  retraction = Retraction { reason: text, retracted_by: "ed", retracted_at: now }
  piece = Evidence {
    source: "unseen",
    stance: :supports,
    note: text,
    added_by: "cy",
    added_at: now,
  }

  state.claims.insert("unseen", Claim { text, submitted_by: "cy", submitted_at: now })
  state.sources.insert("unseen", Source { ..source, cites: [Citation { ..citation, struck }] })
  state.sources.insert("withdrawn", Source { ..source, cites: [citation], retraction })
  state.evidence.insert(("unseen", "noted"), piece)
  state.evidence.insert(("unseen", "struck"), Evidence { ..piece, struck })
}

fn save_older_data() {
  with saved_state.Store = older_database.open() {
    older_database.change(rules.no_caller(), (state, tx) => {
      add_older_rows(edit state, tx)
      add_unseen_texts(edit state, tx.now)
    })
  }
}

fn main_on_older_data() -> u8 {
  save_older_data() catch _ { panic("the older data wasn't saved") }
  main()
}

pub fn with_older_data(scene: fn()) {
  scenarios.run(main_on_older_data, files: [("staff.txt", staff_file)], scene)
}

// Saves 200 verdicts that each rest on "article" and on the same 99 originals. Those have long ids,
// so that the verdicts take 80 MB, as 4,300 full ones do.
fn save_large_verdicts() {
  with saved_state.Store = older_database.open() {
    now = Clock.now()
    original = Source { title: "A source", url: none, added_by: "cy", added_at: now }
    citation = Citation { source: "release", recorded_by: "cy", recorded_at: now }
    backing = List.filled_by(99, at => "{at}".pad_start(4_000, '0')) + ["article"]
    older_database.change(rules.no_caller(), (state, _) => {
      for id in backing + ["release"] { state.sources.insert(id, original) }
      state.sources.put("article", Source { ..original, cites: [citation] })
    })

    verdict = Verdict { is_true: true, published_by: "ed", published_at: now, minimum: 2, backing }
    for number in 0..200 {
      older_database.change(rules.no_caller(), (state, _) => {
        id = "{number}"
        state.claims.insert(id, Claim { text: "A claim", submitted_by: "cy", submitted_at: now })
        state.verdicts.insert(id, verdict)
        for at, source in backing {
          piece = Evidence { source, stance: :supports, note: none, added_by: "cy", added_at: now }
          state.evidence.insert((id, "{at}"), piece)
        }
      })
    }
  }
}

fn main_on_large_verdicts() -> u8 {
  save_large_verdicts() catch _ { panic("the large verdicts weren't saved") }
  main()
}

test "a retraction is saved, however large the verdicts that it has to rewrite" {
  set_time_limit(120s)
  scenarios.run(main_on_large_verdicts, files: [("staff.txt", staff_file)], () => {
    expect_reopened(record_retraction("release", "flo"), [])
    expect staff("cy").get("/claims/199").int_at("verdict.sources.size") == 99
  })
}

test "only the desk's staff can sign in" {
  with_server(() => {
    expect anonymous().post("/claims", `{"text":"a"}`).status() == 401
    expect staff("stranger").post("/claims", `{"text":"a"}`).status() == 401
    expect staff("cy").post("/claims", `{"text":"a"}`).status() == 201
  })
}

// One newsroom shares everything, so this gives each route a request that works, and says what each
// role is refused.
fn set_up_desk(name: Str) -> Customer {
  (release, witness) = (new_source(), new_source())
  article = new_source([release])
  id = new_claim("cy", "{name} closed the bridge")
  for source in [article, witness, new_source()] { _ = add_evidence(id, source) }
  _ = give_verdict(id)
  _ = record_citation(witness, new_source())
  _ = add_address(article, "https://paper.example/{name}")
  _ = record_retraction(release)
  _ = strike_piece(id, add_evidence(id, witness, "against").text_at("id"))
  _ = strike_citation(article, release)
  _ = set_minimum(2)

  Customer {
    people: [staff("chief"), staff("ed"), staff("cy")],
    refused: [
      (staff("cy"), "POST /claims/:id/verdicts"),
      (staff("cy"), "POST /sources/:id/retraction"),
      (staff("cy"), "PUT /policy"),
      (staff("ed"), "PUT /policy"),
    ],
  }
}

test "each route refuses strangers, and roles that are too low" {
  set_time_limit(5m)
  access_test.run(with_server, set_up_desk, [:shared("/*")])
}

// This sends thousands of generated requests, and fails if one breaks a rule in state.stet, causes
// a panic or gets a 500.
test "no sequence of requests breaks a rule" (seed: request_search.Seed) {
  request_search.run(with_server, seed, set_up_desk)
}

// With `only: []` there are no faults, and just the order of the server's tasks changes.
test "a verdict that races a retraction doesn't stay published" {
  with_server(() => {
    release = new_source()
    id = claim_backed_by([release, new_source()])
    statuses = simulate(only: [], () => tasks.map_index(2, at => {
      if at == 0 { give_verdict(id).status() } else { record_retraction(release).status() }
    }))

    status = show_claim(id).text_at("status")
    expect (statuses == [201, 200] and status == "reopened")
      or (statuses == [409, 200] and status == "open")
  })
}

test "an editor who adds evidence and publishes at once does only one of them" {
  with_server(() => {
    (id, source) = (claim_backed_by([new_source(), new_source()]), new_source())
    statuses = simulate(only: [], () => tasks.map_index(2, at => {
      if at == 0 {
        give_verdict(id).status()
      } else {
        add_evidence(id, source, name: "ed").status()
      }
    }))

    expect statuses.sorted() == [201, 403]
  })
}

test "an editor who gives a further origin and publishes at once does only one of them" {
  with_server(() => {
    (article, origin) = (new_source([new_source()]), new_source())
    id = claim_backed_by([article, new_source()])
    statuses = simulate(only: [], () => tasks.map_index(2, at => {
      if at == 0 {
        give_verdict(id).status()
      } else {
        record_citation(article, origin, "ed").status()
      }
    }))

    expect statuses == [201, 403] or statuses == [403, 200]
  })
}

test "two retractions at once reopen a verdict that either would leave published" {
  with_server(() => {
    sources = [new_source(), new_source(), new_source()]
    id = published_on(sources)
    replies = simulate(only: [], () => tasks.map_index(2, at => record_retraction(sources[at])))
    expect replies.sum(reply => reply.int_at("reopened_claims.size")) == 1 and not is_published(id)
  })
}

// This runs many times, each with a crash, a power loss or a disk fault at a different point.
test "whatever fails, a retraction and its reopenings are saved together" {
  with_server(() => {
    release = new_source()
    ids = [published_on([release, new_source()]), published_on([release, new_source()])]
    reply = simulate(() => record_retraction(release))

    is_retracted = show_source(release).json_at("retraction") != "null"
    if reply.end is :status(200) { expect is_retracted }
    for id in ids {
      expect is_published(id) == not is_retracted
      expect history_of(id).int_at("items.size") == if is_retracted { 2 } else { 1 }
    }
  })
}

test "whatever fails, a further citation and its involvement are saved together" {
  with_server(() => {
    (article, origin) = (new_source([new_source()]), new_source())
    id = claim_backed_by([article, new_source()])
    reply = simulate(() => record_citation(article, origin, "ed"))

    is_cited = show_source(article).int_at("cites.size") == 2
    if reply.end is :status(200) { expect is_cited }
    expect give_verdict(id).status() == if is_cited { 403 } else { 201 }
  })
}

// A claim with just enough support, which it loses if the article's piece or its citation of the
// witness is struck. A test that makes one runs once for each of those.
data Slip { claim_id: Text, piece: Text, article: Text, witness: Text, is_piece: Bool }

fn Slip.new() -> Slip {
  (release, witness) = (new_source(), new_source())
  article = new_source([witness, release])
  _ = record_retraction(release)
  claim_id = claim_backed_by([article, new_source()])
  Slip { claim_id, piece: piece_at(claim_id, 0), article, witness, is_piece: each(true, false) }
}

fn Slip.strike(self, name: Str) -> Reply {
  if @is_piece {
    strike_piece(@claim_id, @piece, name)
  } else {
    strike_citation(@article, @witness, name)
  }
}

fn Slip.is_struck(self) -> Bool {
  if @is_piece {
    return evidence_of(@claim_id).json_at("items.0.struck") != "null"
  }

  show_source(@article).json_at("cites.0.struck") != "null"
}

test "an editor who strikes and publishes at once does only one of them" {
  with_server(() => {
    slip = Slip()
    statuses = simulate(only: [], () => tasks.map_index(2, at => {
      if at == 0 { give_verdict(slip.claim_id).status() } else { slip.strike("ed").status() }
    }))

    expect statuses == [201, 403] or statuses == [403, 200]
  })
}

test "of two strikes that race a verdict, one is saved, and the verdict doesn't stay published" {
  with_server(() => {
    slip = Slip()
    statuses = simulate(only: [], () => tasks.map_index(3, at => {
      if at == 2 {
        give_verdict(slip.claim_id).status()
      } else {
        slip.strike(["cy", "eve"][at]).status()
      }
    }))

    expect statuses[..2].sorted() == [200, 409]
    status = show_claim(slip.claim_id).text_at("status")
    expect (statuses[2] == 201 and status == "reopened")
      or (statuses[2] == 409 and status == "open")
  })
}

test "whatever fails, a strike, its reopening and its involvement are saved together" {
  with_server(() => {
    slip = Slip()
    expect give_verdict(slip.claim_id).status() == 201
    reply = simulate(() => slip.strike("eve"))

    is_struck = slip.is_struck()
    if reply.end is :status(200) { expect is_struck }
    expect is_published(slip.claim_id) == not is_struck
    expect give_verdict(slip.claim_id, name: "eve").text_at("error")
      == if is_struck { "involved" } else { "already_published" }
  })
}

test "of three sources that are given one page at once, just one gets it" {
  with_server(() => {
    (sources, link) = ([new_source(), new_source()], "https://city.example/a")
    replies = simulate(only: [], () => tasks.map_index(3, at => {
      if at == 2 { register_url(link) } else { add_address(sources[at], link) }
    }))

    accepted = replies.filter(reply => reply.status() != 409)
    expect accepted.size == 1 and sources_at(link) == [accepted[0].text_at("id")]
  })
}

test "of two addresses that race a retraction for a source's last place, one is saved" {
  with_server(() => {
    source = new_source()
    for number in 2..=20 { _ = add_address(source, "https://wire.example/{number}") }
    statuses = simulate(only: [], () => tasks.map_index(3, at => {
      if at == 2 {
        record_retraction(source).status()
      } else {
        add_address(source, "https://wire.example/{at}").status()
      }
    }))

    expect statuses[..2].sorted() == [200, 409] and statuses[2] == 200
    shown = show_source(source)
    expect shown.int_at("other_urls.size") == 20 and shown.json_at("retraction") != "null"
  })
}

test "whatever fails, an address is found just if it's listed" {
  with_server(() => {
    (source, link) = (new_source(), "https://city.example/a")
    reply = simulate(() => add_address(source, link))

    is_listed = show_source(source).int_at("other_urls.size") == 1
    if reply.end is :status(200) { expect is_listed }
    expect sources_at(link).has(source) == is_listed
  })
}
