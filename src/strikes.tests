import server/scenarios { Reply, kill, start }
import ./desk {
  add_evidence, claim_backed_by, evidence_of, expect_refusal, expect_reopened, give_verdict,
  history_of, is_published, new_claim, new_source, piece_at, published_on, record_citation,
  record_retraction, show_claim, show_source, strike_citation, strike_piece, with_server,
}
import ./seeded { with_older_data }

with scenarios

test "striking a piece reopens its own claim alone, and stays on the record" {
  with_server(() => {
    (w, x) = (new_source(), new_source())
    (c, d) = (published_on([w, x]), published_on([w, x]))
    before = evidence_of(c)
    reply = strike_piece(c, piece_at(c, 1), reason: "Wrong side")
    expect_reopened(reply, [c])
    kill()
    start([])

    listed = evidence_of(c)
    expect listed.int_at("items.size") == 2 and listed.json_at("items.0.struck") == "null"
    expect listed.text_at("items.1.struck.struck_by") == "cy"
    expect listed.text_at("items.1.struck.reason") == "Wrong side"
    expect listed.json_at("items.1.struck") == reply.json_at("struck")
    for field in ["id", "source", "stance", "note", "added_by", "added_at"] {
      was = before.json_at("items.1.{field}")
      expect listed.json_at("items.1.{field}") == was and reply.json_at(field) == was
    }

    expect show_claim(c).int_at("support_for.count") == 1
    history = history_of(c)
    expect history.int_at("items.size") == 2 and history.text_at("items.0.event") == "published"
    said = ["cause", "source", "reopened_by"].map(field => history.text_at("items.1.{field}"))
    expect said == ["evidence_struck", x, "cy"]
    expect history.json_at("items.1.sources_left") == json.encode([w])
    expect history.text_at("items.1.reopened_at") == reply.text_at("struck.struck_at")
    expect show_source(x).json_at("stands") == "true" and is_published(d)
  })
}

test "a source that's attached twice counts until both are struck, and its verdict then moves on" {
  with_server(() => {
    (w, x, y) = (new_source(), new_source(), new_source())
    c = published_on([w, x, x])
    expect_reopened(strike_piece(c, piece_at(c, 1)), [])
    expect add_evidence(c, y).status() == 201
    expect_reopened(strike_piece(c, piece_at(c, 2)), [])

    expect show_claim(c).json_at("verdict.sources") == json.encode([w, y])
    expect history_of(c).int_at("items.size") == 1
    expect history_of(c).json_at("items.0.sources") == json.encode([w, x])
  })
}

test "a struck piece involves who added it and who struck it, and no citation reaches through it" {
  with_server(() => {
    (c, r) = (claim_backed_by([new_source(), new_source()]), new_source())
    a = new_source([r])
    expect_reopened(strike_piece(c, add_evidence(c, a, "against", "ed").text_at("id"), "flo"), [])
    expect show_claim(c).int_at("support_against.count") == 0
    expect record_citation(a, new_source(), "gus").status() == 200
    for name in ["ed", "flo"] { expect_refusal(give_verdict(c, true, name), 403, "involved") }
    expect give_verdict(c, true, "gus").status() == 201

    piece = add_evidence(c, r, "against", "di").text_at("id")
    expect_refusal(strike_piece(c, piece, "gus"), 403, "own_verdict")

    // That goes for a strike that would reopen the verdict too, but not for one that's too late.
    expect_refusal(strike_piece(c, piece_at(c, 0), "gus"), 403, "own_verdict")
    expect_refusal(strike_piece(c, piece_at(c, 2), "gus"), 409, "already_struck")
  })
}

// Tries an entry of Cy's. `strike` takes a name and a reason, and `shown` reads its `struck`.
fn expect_one_strike(strike: fn(Str, Str) -> Reply, shown: fn() -> Text) {
  for name in ["cy", "di"] { expect strike(name, " ").status() == 400 }
  expect strike("cy", "a".repeat(4_001)).status() == 400
  expect_refusal(strike("di", "A slip"), 403, "forbidden")
  expect shown() == "null"

  expect_reopened(strike("cy", "A slip"), [])
  struck = shown()
  for name in ["cy", "di", "ed"] { expect_refusal(strike(name, "Again"), 409, "already_struck") }
  expect strike("cy", "").status() == 400
  expect struck != "null" and shown() == struck
}

test "a piece is struck once, with a reason, under its own claim and not by another checker" {
  with_server(() => {
    c = claim_backed_by([new_source()])
    piece = piece_at(c, 0)
    for other in [new_claim("cy"), "unknown"] { expect strike_piece(other, piece).status() == 404 }
    expect strike_piece(c, "unknown", "di").status() == 404
    expect strike_piece("unknown", piece, reason: "").status() == 400
    expect_one_strike(
      (name, reason) => strike_piece(c, piece, name, reason),
      () => evidence_of(c).json_at("items.0.struck"),
    )

    for _ in 0..2 { expect add_evidence(c, new_source()).status() == 201 }
    expect give_verdict(c).status() == 201
  })
}

test "striking a wrong citation makes an original again, and its claim waits for an editor" {
  with_server(() => {
    (r, w) = (new_source(), new_source())
    expect record_retraction(r, "flo").status() == 200
    c = published_on([w, new_source()])
    cited = record_citation(w, r, "di")
    expect_reopened(cited, [c])
    struck = strike_citation(w, r, "di", "Wrong source")
    expect_reopened(struck, [])
    expect show_source(w).json_at("stands") == "true"
    expect show_source(w).json_at("origins") == json.encode([w])
    expect show_claim(c).int_at("support_for.count") == 2
    expect show_claim(c).text_at("status") == "reopened" and history_of(c).int_at("items.size") == 2

    expect give_verdict(c).status() == 201
    expect_reopened(record_citation(w, r, "ed"), [c])
    shown = show_source(w)
    expect shown.int_at("cites.size") == 2 and shown.json_at("cites.1.struck") == "null"
    expect shown.text_at("cites.1.source") == r and shown.text_at("cites.1.recorded_by") == "ed"
    expect struck.text_at("id") == w and struck.json_at("cites.0") == shown.json_at("cites.0")
    fields = ["source", "recorded_by", "recorded_at", "struck.struck_by", "struck.reason"]
    expect fields.map(field => shown.text_at("cites.0.{field}"))
      == [r, "di", cited.text_at("cites.0.recorded_at"), "di", "Wrong source"]

    // The new entry is Ed's, so having recorded the old one gives Di no say in it.
    expect_refusal(strike_citation(w, r, "di"), 403, "forbidden")
    again = strike_citation(w, r, "ed")
    expect again.json_at("cites.0") == shown.json_at("cites.0")
    expect again.text_at("cites.1.struck.struck_by") == "ed"
  })
}

test "striking the citation that a source stood on reopens the verdicts downstream" {
  with_server(() => {
    (r, x) = (new_source(), new_source())
    a = new_source([r, x])
    b = new_source([a])
    expect record_retraction(r, "flo").status() == 200
    c = published_on([b, new_source()])
    expect_refusal(strike_citation(a, x, "ed"), 403, "own_verdict")
    expect show_source(a).json_at("cites.1.struck") == "null"

    expect_reopened(strike_citation(a, x, "flo"), [c])
    said = ["cause", "source", "reopened_by"].map(field => history_of(c).text_at("items.1.{field}"))
    expect said == ["citation_struck", a, "flo"]
    for source in [a, b] { expect show_source(source).json_at("stands") == "false" }

    expect add_evidence(c, new_source()).status() == 201
    expect_refusal(give_verdict(c, true, "flo"), 403, "involved")
    expect give_verdict(c).status() == 201
  })
}

test "striking a citation involves the striker in just the claims that it reaches at that moment" {
  with_server(() => {
    r = new_source()
    (a, b) = (new_source([r]), new_source([r]))
    c = claim_backed_by([a, b])
    expect show_claim(c).int_at("support_for.count") == 1
    expect_reopened(strike_citation(b, r, "ed"), [])
    expect show_claim(c).int_at("support_for.count") == 2
    d = claim_backed_by([a, b])
    kill()
    start([])

    expect_refusal(give_verdict(c), 403, "involved")
    expect give_verdict(d).status() == 201 and give_verdict(c, true, "flo").status() == 201
  })
}

test "a citation is struck once, with a reason, if it was recorded and not by another checker" {
  with_server(() => {
    (r, w) = (new_source(), new_source())
    a = new_source([r])
    for (source, cited) in [(a, w), (r, a), (a, "unknown"), ("unknown", r)] {
      expect strike_citation(source, cited).status() == 404
      expect strike_citation(source, cited, reason: "").status() == 400
    }

    expect_one_strike(
      (name, reason) => strike_citation(a, r, name, reason),
      () => show_source(a).json_at("cites.0.struck"),
    )
  })
}

test "a struck citation makes room for one more, and is still listed" {
  with_server(() => {
    originals = List.filled_by(200, _ => new_source())
    a = new_source(originals)
    expect strike_citation(a, originals[7]).status() == 200
    expect record_citation(a, new_source()).status() == 200
    expect_refusal(record_citation(a, new_source()), 409, "too_many_citations")
    expect show_source(a).int_at("cites.size") == 201
  })
}

test "a retracted source stays retracted when its citations are struck" {
  with_server(() => {
    r = new_source()
    a = new_source([r])
    retraction = record_retraction(a).json_at("retraction")
    expect strike_citation(a, r).json_at("retraction") == retraction
    expect show_source(a).json_at("stands") == "false"
  })
}

test "a struck citation still involves whoever recorded it, and nothing reaches through it" {
  with_server(() => {
    (a, wire) = (new_source([new_source()]), new_source([new_source()]))
    c = claim_backed_by([a, new_source()])
    expect record_citation(a, wire, "ed").status() == 200
    expect strike_citation(a, wire, "flo").status() == 200
    expect record_citation(wire, new_source(), "gus").status() == 200
    for name in ["ed", "flo"] { expect_refusal(give_verdict(c, true, name), 403, "involved") }
    expect give_verdict(c, true, "gus").status() == 201
  })
}

test "a strike that's refused for one claim's verdict involves its striker in no other" {
  with_server(() => {
    (r, w) = (new_source(), new_source())
    a = new_source([r])
    (earlier, _, later) = (claim_backed_by([a, w]), published_on([a, w]), claim_backed_by([a, w]))
    expect_refusal(strike_citation(a, r, "ed"), 403, "own_verdict")
    for id in [earlier, later] { expect give_verdict(id).status() == 201 }
  })
}

// Returns an original that lists this many struck citations of `cited`.
fn much_corrected(cited: Str, times: Int) -> Text {
  source = new_source()
  for _ in 0..times {
    expect record_citation(source, cited).status() == 200
    expect strike_citation(source, cited).status() == 200
  }

  source
}

test "a source lists at most 300 citations, struck ones included, and can still be retracted" {
  set_time_limit(120s)
  with_server(() => {
    y = new_source()
    f = much_corrected(y, 299)
    for _ in 0..2 {
      reply = record_citation(f, y)
      expect reply.status() == 200 and reply.int_at("cites.size") == 300
    }

    expect_refusal(record_citation(f, new_source()), 409, "too_many_citations")
    expect strike_citation(f, y).status() == 200
    expect_refusal(record_citation(f, y), 409, "too_many_citations")
    expect show_source(f).int_at("cites.size") == 300
    expect record_retraction(f, "flo").status() == 200
  })
}

test "a source that was saved with over 300 citations is only refused a new one" {
  with_older_data(() => {
    expect_refusal(record_citation("corrected", new_source()), 409, "too_many_citations")
    expect record_citation("corrected", "release").status() == 200
    expect strike_citation("corrected", "release", "ed").status() == 200
    expect_refusal(record_citation("corrected", "release"), 409, "too_many_citations")
    expect record_retraction("corrected").status() == 200
    expect show_source("corrected").int_at("cites.size") == 351
  })
}
