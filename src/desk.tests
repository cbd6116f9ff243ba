// What the tests share: a server, its staff, their requests, and what's expected of the replies.
import json
import server/scenarios { Reply, TestClient, as_user }
import ./main

pub const staff_file = """
  cy 0 token-of-cy-0123456789
  cleo 0 token-of-cleo-0123456789
  di 0 token-of-di-0123456789
  ed 1 token-of-ed-0123456789
  eve 1 token-of-eve-0123456789
  flo 1 token-of-flo-0123456789
  gus 1 token-of-gus-0123456789
  hal 2 token-of-hal-0123456789
  chief 2 token-of-chief-0123456789

  """

// Runs a scene against the real server, on a simulated network, disk and clock.
pub fn with_server(scene: fn()) {
  scenarios.run(main.main, files: [("staff.txt", staff_file)], scene)
}

pub fn staff(name: Str) -> TestClient {
  as_user(name).with_header("authorization", "Bearer token-of-{name}-0123456789")
}

// Returns the new claim's id.
pub fn new_claim(name: Str, text: Str = "The bridge is closed") -> Text {
  staff(name).post("/claims", json.object().put("text", text).finish()).text_at("id")
}

// Returns the new source's id.
pub fn new_source(cites: [Text] = []) -> Text {
  body = json.object().put("title", "A source").put("cites", cites).finish()
  staff("cy").post("/sources", body).text_at("id")
}

pub fn register_url(address: Str) -> Reply {
  staff("cy").post("/sources", json.object().put("title", "A page").put("url", address).finish())
}

pub fn add_address(source: Str, address: Str, name: Str = "cy") -> Reply {
  staff(name).post("/sources/{source}/urls", json.object().put("url", address).finish())
}

pub fn ids_in(list: Reply) -> List<Text> {
  List.filled_by(list.int_at("items.size"), at => list.text_at("items.{at}.id"))
}

// Returns the ids that a search by this address lists.
pub fn sources_at(address: Str) -> List<Text> {
  ids_in(staff("cy").get("/sources?url={address.percent_encode()}"))
}

pub fn record_citation(source: Str, cited: Str, name: Str = "cy") -> Reply {
  staff(name).post("/sources/{source}/citations", json.object().put("source", cited).finish())
}

pub fn strike_citation(source: Str, cited: Str, name: Str = "cy", reason: Str = "A slip") -> Reply {
  body = json.object().put("reason", reason).finish()
  staff(name).post("/sources/{source}/citations/{cited}/strike", body)
}

pub fn record_retraction(source: Str, name: Str = "eve") -> Reply {
  staff(name).post("/sources/{source}/retraction", `{"reason":"Withdrawn"}`)
}

pub fn add_evidence(claim_id: Str, source: Str, stance: Str = "for", name: Str = "cy") -> Reply {
  body = json.object().put("source", source).put("stance", stance).finish()
  staff(name).post("/claims/{claim_id}/evidence", body)
}

pub fn show_claim(id: Str) -> Reply { staff("cy").get("/claims/{id}") }
pub fn show_source(id: Str) -> Reply { staff("cy").get("/sources/{id}") }
pub fn history_of(claim_id: Str) -> Reply { staff("cy").get("/claims/{claim_id}/history") }
pub fn evidence_of(claim_id: Str) -> Reply { staff("cy").get("/claims/{claim_id}/evidence") }

// Returns the id of the piece at this position in a claim's evidence.
pub fn piece_at(claim_id: Str, at: Int) -> Text { evidence_of(claim_id).text_at("items.{at}.id") }

pub fn strike_piece(claim_id: Str, piece: Str, name: Str = "cy", reason: Str = "A slip") -> Reply {
  body = json.object().put("reason", reason).finish()
  staff(name).post("/claims/{claim_id}/evidence/{piece}/strike", body)
}

// Has Cy submit a claim and add each of these sources as evidence for it. Returns its id.
pub fn claim_backed_by(sources: [Text]) -> Text {
  id = new_claim("cy")
  for source in sources { expect add_evidence(id, source).status() == 201 }
  id
}

pub fn set_minimum(minimum: Int, name: Str = "chief") -> Reply {
  staff(name).put("/policy", json.object().put("minimum_sources", minimum).finish())
}

pub fn give_verdict(claim_id: Str, is_true: Bool = true, name: Str = "ed") -> Reply {
  staff(name).post("/claims/{claim_id}/verdicts", json.object().put("is_true", is_true).finish())
}

// Like `claim_backed_by`, and then Ed publishes it as true.
pub fn published_on(sources: [Text]) -> Text {
  id = claim_backed_by(sources)
  expect give_verdict(id).status() == 201
  id
}

pub fn is_published(claim_id: Str) -> Bool { show_claim(claim_id).json_at("verdict") != "null" }

pub fn expect_refusal(reply: Reply, status: Int, code: Str) {
  expect reply.status() == status and reply.text_at("error") == code
}

pub fn expect_reopened(reply: Reply, claim_ids: [Text]) {
  expect reply.status() == 200 and reply.json_at("reopened_claims") == json.encode(claim_ids)
}

// 48 independent reports, and 64 round-ups that mislead the search for them. For each three reports
// there's one that looks like the best start but rules out all three, and three that aren't better.
pub data Tangle { reports: List<Text> = [], round_ups: List<Text> = [] }

pub fn new_tangle() -> Tangle {
  var tangle = Tangle {}
  for _ in 0..16 {
    (left, right) = (List.filled_by(3, _ => new_source()), List.filled_by(3, _ => new_source()))
    for at in 0..3 { tangle.reports.push(new_source([left[at], right[at]])) }
    for cited in [left, right, right, right] { tangle.round_ups.push(new_source(cited)) }
  }

  tangle
}

// Three independent reports, and 480 round-ups that each have something in common with all three.
// The round-ups overlap in a ring of five, so the first and third are independent, but no three
// are.
pub fn new_ring() -> Tangle {
  links = List.filled_by(5, _ => new_source())
  shared_with_reports = List.filled_by(5, _ => List.filled_by(3, _ => new_source()))
  Tangle {
    reports: List.filled_by(3, at => new_source(shared_with_reports.map(row => copy row[at]))),
    round_ups: List.filled_by(480, at => {
      new_source(shared_with_reports[at % 5] + [links[at % 5], links[(at + 1) % 5]])
    }),
  }
}

// A claim with just enough support, which it loses if the article's piece or its citation of the
// witness is struck. A test that makes one runs once for each of those.
pub data Slip { claim_id: Text, piece: Text, article: Text, witness: Text, is_piece: Bool }

pub fn Slip.new() -> Slip {
  (release, witness) = (new_source(), new_source())
  article = new_source([witness, release])
  _ = record_retraction(release)
  claim_id = claim_backed_by([article, new_source()])
  Slip { claim_id, piece: piece_at(claim_id, 0), article, witness, is_piece: each(true, false) }
}

pub fn Slip.strike(self, name: Str) -> Reply {
  if @is_piece {
    strike_piece(@claim_id, @piece, name)
  } else {
    strike_citation(@article, @witness, name)
  }
}

pub fn Slip.is_struck(self) -> Bool {
  if @is_piece {
    return evidence_of(@claim_id).json_at("items.0.struck") != "null"
  }

  show_source(@article).json_at("cites.0.struck") != "null"
}
