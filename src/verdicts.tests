import codec
import sha256
import server/scenarios { as_user, kill, start, wait, write_file }
import ./desk {
  add_evidence, claim_backed_by, expect_refusal, give_verdict, history_of, is_published, new_claim,
  new_source, published_on, record_citation, record_retraction, set_minimum, show_claim,
  show_source, staff, staff_file, with_server,
}

with scenarios

test "a verdict needs the desk's minimum of independent sources on its own side" {
  with_server(() => {
    release = new_source()
    id = claim_backed_by([new_source([release]), new_source([release]), new_source([release])])
    _ = add_evidence(id, new_source(), "against")
    expect give_verdict(id).text_at("message")
      == "the verdict needs 2 independent sources, and has 1"

    _ = add_evidence(id, new_source())
    expect_refusal(give_verdict(id, false), 409, "too_little_support")
    _ = set_minimum(3)
    expect_refusal(give_verdict(id), 409, "too_little_support")
    _ = set_minimum(2)
    expect give_verdict(id).int_at("sources.size") == 2
    expect show_claim(id).text_at("verdict.published_by") == "ed"
  })
}

test "only an editor who isn't involved may publish" {
  with_server(() => {
    id = new_claim("ed")
    for _ in 0..2 { _ = add_evidence(id, new_source()) }
    _ = add_evidence(id, new_source(), "against", "chief")

    expect give_verdict(id, name: "cleo").status() == 403
    for name in ["ed", "chief"] {
      expect_refusal(give_verdict(id, name: name), 403, "involved")
    }

    expect give_verdict("unknown").status() == 404
    expect give_verdict(id, name: "eve").status() == 201
  })
}

test "an editor can't add evidence under their own verdict" {
  with_server(() => {
    id = claim_backed_by([new_source(), new_source()])
    expect give_verdict(id).status() == 201
    expect_refusal(add_evidence(id, new_source(), name: "ed"), 403, "own_verdict")
    expect add_evidence(id, new_source(), name: "eve").status() == 201
  })
}

test "an editor who gave a claim's evidence a further origin can't publish on it" {
  with_server(() => {
    release = new_source()
    article = new_source([release])
    id = claim_backed_by([new_source([article]), new_source()])
    expect record_retraction(release).status() == 200
    expect record_citation(article, new_source(), "ed").status() == 200
    expect show_claim(id).int_at("support_for.count") == 2

    kill()
    start([])
    expect_refusal(give_verdict(id), 403, "involved")
    expect give_verdict(id, name: "eve").status() == 201
    expect staff("cy").get("/claims/{id}/evidence").int_at("items.size") == 2
  })
}

test "under their own verdict, an editor can record any citation but a further one" {
  with_server(() => {
    (release, witness) = (new_source(), new_source())
    article = new_source([release])
    id = published_on([article, witness])

    expect_refusal(record_citation(article, new_source(), "ed"), 403, "own_verdict")
    shown = show_source(article)
    expect shown.int_at("cites.size") == 1 and shown.text_at("cites.0.source") == release

    expect record_citation(article, release, "ed").status() == 200
    expect record_citation(witness, release, "ed").status() == 200
    expect show_claim(id).text_at("status") == "reopened"
    expect add_evidence(id, new_source()).status() == 201
    expect give_verdict(id).status() == 201
  })
}

test "a further citation goes by the evidence at that moment, on either side" {
  with_server(() => {
    (id, article, witness) = (new_claim("cy"), new_source([new_source()]), new_source())
    expect add_evidence(id, article, "against").status() == 201
    expect record_citation(article, new_source(), "ed").status() == 200

    for source in [witness, new_source()] { expect add_evidence(id, source).status() == 201 }
    expect_refusal(give_verdict(id), 403, "involved")
    expect give_verdict(claim_backed_by([article, witness])).status() == 201
  })
}

test "a further citation is refused whole, even if it would reopen its editor's verdict" {
  with_server(() => {
    (article, witness) = (new_source([new_source()]), new_source())
    (waiting, own) = (claim_backed_by([article, witness]), published_on([article, witness]))
    expect record_citation(article, witness, "ed").status() == 403
    expect is_published(own) and give_verdict(waiting).status() == 201
  })
}

test "the citations that a source is registered with involve nobody" {
  with_server(() => {
    (release, witness) = (new_source([new_source()]), new_source())
    id = claim_backed_by([release, witness])
    body = json.object().put("title", "A round-up").put("cites", [release, witness]).finish()
    expect add_evidence(id, staff("ed").post("/sources", body).text_at("id")).status() == 201
    expect give_verdict(id).status() == 201
  })
}

test "a verdict can be corrected, but not published twice" {
  with_server(() => {
    id = claim_backed_by([new_source(), new_source()])
    expect give_verdict(id).status() == 201
    expect_refusal(give_verdict(id, name: "eve"), 409, "already_published")

    for _ in 0..2 { _ = add_evidence(id, new_source(), "against") }
    expect give_verdict(id, false, "eve").status() == 201
    expect show_claim(id).json_at("verdict.is_true") == "false"
  })
}

test "a claim's history has each verdict, in order" {
  with_server(() => {
    id = claim_backed_by([new_source(), new_source()])
    for _ in 0..2 { _ = add_evidence(id, new_source(), "against") }
    _ = [give_verdict(id), give_verdict(id), give_verdict(id, false, "eve")]

    listed = history_of(id)
    expect listed.int_at("items.size") == 2 and listed.text_at("items.0.event") == "published"
    expect listed.json_at("items.0.is_true") == "true"
    expect listed.text_at("items.1.published_by") == "eve"
    expect staff("cy").get("/claims/unknown/history").status() == 404
  })
}

test "a long history is read a few entries at a time, in the order that it happened" {
  with_server(() => {
    id = claim_backed_by([new_source(), new_source()])
    for _ in 0..2 {
      expect add_evidence(id, new_source(), "against").status() == 201
    }

    published = List.filled_by(12, at => {
      wait(1s)
      give_verdict(id, at % 2 == 0).json_at("published_at")
    })

    var from = ""
    for (first, size) in [(0, 5), (5, 5), (10, 2)] {
      listed = staff("cy").get("/claims/{id}/history?limit=5&from={from}")
      expect listed.int_at("items.size") == size
      for at in 0..size {
        expect listed.json_at("items.{at}.is_true") == "{(first + at) % 2 == 0}"
        expect listed.json_at("items.{at}.published_at") == published[first + at]
      }

      if size == 5 {
        from = listed.text_at("next")
      } else {
        expect listed.json_at("next") == "null"
      }
    }
  })
}

test "a new token takes a restart, and its owner stays involved" {
  with_server(() => {
    id = new_claim("ed")
    for _ in 0..2 { expect add_evidence(id, new_source()).status() == 201 }

    token = "new-token-of-ed-0123456789"
    hashed = "sha256:{codec.hex(sha256.sha256(token))}"
    write_file("staff.txt", staff_file.replace("token-of-ed-0123456789", hashed))
    renewed = as_user("ed").with_header("authorization", "Bearer {token}")
    expect renewed.post("/claims/{id}/verdicts", `{"is_true":true}`).status() == 401
    expect_refusal(give_verdict(id), 403, "involved")

    start([])
    expect give_verdict(id).status() == 401
    expect_refusal(renewed.post("/claims/{id}/verdicts", `{"is_true":true}`), 403, "involved")
    expect give_verdict(id, name: "flo").status() == 201
  })
}
