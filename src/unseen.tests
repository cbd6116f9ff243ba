// Characters that can't be seen, in URLs and in what people write.
import json
import server/scenarios { Reply }
import ./desk {
  add_address, claim_backed_by, evidence_of, expect_refusal, new_source, piece_at,
  record_retraction, register_url, sources_at, staff, strike_citation, strike_piece, with_server,
}
import ./seeded { with_older_data }

with scenarios

test "unseen characters at a URL's ends don't make another page" {
  with_server(() => {
    link = "https://z.example/x"
    id = register_url(link).text_at("id")
    for pasted in ["{link}\u{a0}", "{link}\u{200b} ", "\u{feff}{link}"] {
      expect_refusal(register_url(pasted), 409, "duplicate_source")
      expect sources_at(pasted) == [id]
    }

    for (given, saved) in [
      ("https://z.example/y\u{200e}", "https://z.example/y"),
      ("https://z.example/a\u{200c}b", "https://z.example/a%E2%80%8Cb"),
      ("{link}%C2%A0", "{link}%C2%A0"),
    ] {
      reply = register_url(given)
      expect reply.status() == 201 and reply.text_at("url") == saved
    }

    expect register_url("\u{200b}").status() == 400
  })
}

test "inside a URL, an ASCII control character is refused and a no-break space is escaped" {
  with_server(() => {
    for control in ["\t", "\u{0}"] {
      expect register_url("https://z.example/a{control}b").status() == 400
    }

    reply = register_url("https://z.example/a\u{a0}b")
    expect reply.status() == 201 and reply.text_at("url") == "https://z.example/a%C2%A0b"
  })
}

// Sends this text everywhere that people write one. Returns each reply, with its field's path.
fn write_everywhere(text: Str, claim_id: Str, article: Str, release: Str) -> List<(Reply, Text)> {
  cy = staff("cy")
  noted = json.object().put("source", release).put("stance", "for").put("note", text).finish()
  reason = json.object().put("reason", text).finish()
  [
    (cy.post("/claims", json.object().put("text", text).finish()), "text"),
    (cy.post("/sources", json.object().put("title", text).finish()), "title"),
    (cy.post("/claims/{claim_id}/evidence", noted), "note"),
    (strike_piece(claim_id, piece_at(claim_id, 0), reason: text), "struck.reason"),
    (strike_citation(article, release, reason: text), "cites.0.struck.reason"),
    (staff("flo").post("/sources/{release}/retraction", reason), "retraction.reason"),
  ]
}

fn all_that_is_saved(claim_id: Str) -> List<Text> {
  [staff("cy").get("/claims"), staff("cy").get("/sources"), evidence_of(claim_id)].map(
    reply => copy reply.body
  )
}

fn expect_refused_everywhere(text: Str) {
  release = new_source()
  (article, id) = (new_source([release]), claim_backed_by([release]))
  before = all_that_is_saved(id)
  for (reply, _) in write_everywhere(text, id, article, release) { expect reply.status() == 400 }
  expect all_that_is_saved(id) == before
}

fn expect_saved_everywhere(text: Str) {
  release = new_source()
  (article, id) = (new_source([release]), claim_backed_by([release]))
  for (reply, path) in write_everywhere(text, id, article, release) {
    expect reply.text_at(path) == text
  }
}

test "a text that has only unseen characters is refused, and any other is saved whole" {
  with_server(() => {
    for text in ["\u{200b}", "\u{0}", "\u{2060} \u{ad}"] { expect_refused_everywhere(text) }
    expect_saved_everywhere("\u{200b}Yes")
  })
}

test "unseen texts that are already saved still show, and can be struck and retracted" {
  with_older_data(() => {
    expect staff("cy").get("/claims/unseen").text_at("text") == "\u{200b}"
    expect staff("cy").get("/sources/unseen").text_at("title") == "\u{200b}"
    expect evidence_of("unseen").text_at("items.1.struck.reason") == "\u{200b}"
    expect strike_piece("unseen", "noted", "flo").text_at("note") == "\u{200b}"

    retracted = record_retraction("unseen", "flo")
    expect retracted.status() == 200 and retracted.text_at("title") == "\u{200b}"
    expect retracted.text_at("cites.0.struck.reason") == "\u{200b}"
    expect strike_citation("withdrawn", "release", "flo").text_at("retraction.reason") == "\u{200b}"
  })
}

// White space, Cc and Cf, from the Unicode standard's own lists.
const unseen_ranges: List<(Int, Int)> = [
  (0x0, 0x20),
  (0x7f, 0xa0),
  (0xad, 0xad),
  (0x600, 0x605),
  (0x61c, 0x61c),
  (0x6dd, 0x6dd),
  (0x70f, 0x70f),
  (0x890, 0x891),
  (0x8e2, 0x8e2),
  (0x1680, 0x1680),
  (0x180e, 0x180e),
  (0x2000, 0x200f),
  (0x2028, 0x202f),
  (0x205f, 0x2064),
  (0x2066, 0x206f),
  (0x3000, 0x3000),
  (0xfeff, 0xfeff),
  (0xfff9, 0xfffb),
  (0x110bd, 0x110bd),
  (0x110cd, 0x110cd),
  (0x13430, 0x1343f),
  (0x1bca0, 0x1bca3),
  (0x1d173, 0x1d17a),
  (0xe0001, 0xe0001),
  (0xe0020, 0xe007f),
]

fn chars_from(first: Int, last: Int) -> List<Char> {
  List.filled_by(last - first + 1, at => Char.of(u32(first + at))).filter_map(c => c)
}

const unseen_chars: List<Char> = unseen_ranges.flat_map(((first, last)) => chars_from(first, last))

test "just white space and control and format characters are unseen" {
  expect chars_from(0, 0x10ffff).filter(c => is_blank("{c}")) == unseen_chars
}

data Padding { places: List<u8> } where 1 <= places.size <= 4

fn Padding.text(self) -> Text {
  @places.map(at => "{unseen_chars[at % unseen_chars.size]}").join("")
}

test "whatever is unseen around a URL, it's the same link" (before: Padding, after: Padding) {
  with_server(() => {
    source = new_source()

    // The longest of these is only within the limit without them.
    for link in [
      "https://z.example/",
      "https://z.example/#/a",
      "https://z.example/".pad_end(4_000, 'a'),
    ] {
      pasted = before.text() + link + after.text()
      expect add_address(source, pasted).status() == 200
      expect sources_at(link) == [source] and sources_at(pasted) == [source]
      expect_refusal(register_url(pasted), 409, "duplicate_source")
    }
  })
}

test "no text of unseen characters is saved, and none are lost from another" (padding: Padding) {
  with_server(() => {
    expect_refused_everywhere(padding.text())
    expect_saved_everywhere("{padding.text()}.{padding.text()}")
  })
}
