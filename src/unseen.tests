// Characters that can't be seen, in URLs and in what people write.
import json
import server/scenarios { Reply }
import ./desk {
  claim_backed_by, evidence_of, new_source, piece_at, record_retraction, register_url, sources_at,
  staff, strike_citation, strike_piece,
}
import ./main { with_older_data, with_server }

with scenarios

test "unseen characters at a URL's ends don't make another page" {
  with_server(() => {
    link = "https://z.example/x"
    id = register_url(link).text_at("id")
    for pasted in ["{link}\u{a0}", "{link}\u{200b} ", "\u{feff}{link}"] {
      again = register_url(pasted)
      expect again.status() == 409 and again.text_at("error") == "duplicate_source"
      expect sources_at(pasted) == [id]
    }

    for (given, saved) in [
      ("https://z.example/y\u{200e}", "https://z.example/y"),
      ("https://z.example/a\u{200c}b", "https://z.example/a%E2%80%8Cb"),
      ("{link}%C2%A0", "{link}%C2%A0"),
    ] {
      reply = register_url(given)
      expect reply.status() == 201 and reply.text_at("url") == saved
    }

    expect register_url("\u{200b}").status() == 400
  })
}

// Sends this text everywhere that people write one. Returns each reply, with its field's path.
fn write_everywhere(text: Str, claim_id: Str, article: Str, release: Str) -> List<(Reply, Text)> {
  cy = staff("cy")
  noted = json.object().put("source", release).put("stance", "for").put("note", text).finish()
  reason = json.object().put("reason", text).finish()
  [
    (cy.post("/claims", json.object().put("text", text).finish()), "text"),
    (cy.post("/sources", json.object().put("title", text).finish()), "title"),
    (cy.post("/claims/{claim_id}/evidence", noted), "note"),
    (strike_piece(claim_id, piece_at(claim_id, 0), reason: text), "struck.reason"),
    (strike_citation(article, release, reason: text), "cites.0.struck.reason"),
    (staff("flo").post("/sources/{release}/retraction", reason), "retraction.reason"),
  ]
}

fn all_that_is_saved(claim_id: Str) -> List<Text> {
  [staff("cy").get("/claims"), staff("cy").get("/sources"), evidence_of(claim_id)].map(
    reply => copy reply.body
  )
}

fn expect_refused_everywhere(text: Str) {
  release = new_source()
  (article, id) = (new_source([release]), claim_backed_by([release]))
  before = all_that_is_saved(id)
  for (reply, _) in write_everywhere(text, id, article, release) { expect reply.status() == 400 }
  expect all_that_is_saved(id) == before
}

fn expect_saved_everywhere(text: Str) {
  release = new_source()
  (article, id) = (new_source([release]), claim_backed_by([release]))
  for (reply, path) in write_everywhere(text, id, article, release) {
    expect reply.text_at(path) == text
  }
}

test "a text that has only unseen characters is refused, and any other is saved whole" {
  with_server(() => {
    for text in ["\u{200b}", "\u{0}", "\u{2060} \u{ad}"] { expect_refused_everywhere(text) }
    expect_saved_everywhere("\u{200b}Yes")
  })
}

test "unseen texts that are already saved still show, and can be struck and retracted" {
  with_older_data(() => {
    expect staff("cy").get("/claims/unseen").text_at("text") == "\u{200b}"
    expect staff("cy").get("/sources/unseen").text_at("title") == "\u{200b}"
    expect evidence_of("unseen").text_at("items.1.struck.reason") == "\u{200b}"
    expect strike_piece("unseen", "noted", "flo").text_at("note") == "\u{200b}"

    retracted = record_retraction("unseen", "flo")
    expect retracted.status() == 200 and retracted.text_at("title") == "\u{200b}"
    expect retracted.text_at("cites.0.struck.reason") == "\u{200b}"
    expect strike_citation("withdrawn", "release", "flo").text_at("retraction.reason") == "\u{200b}"
  })
}
