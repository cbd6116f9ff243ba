import server/scenarios
import ./desk {
  add_evidence, claim_backed_by, expect_refusal, give_verdict, new_claim, new_source, piece_at,
  staff, strike_piece, with_server,
}

with scenarios

test "evidence for and against is listed under its own claim" {
  with_server(() => {
    (id, other) = (new_claim("cy"), new_claim("cy"))
    expect add_evidence(id, new_source(), "for", "cleo").status() == 201
    expect add_evidence(id, new_source(), "against", "ed").status() == 201

    listed = staff("eve").get("/claims/{id}/evidence")
    expect listed.text_at("items.0.stance") == "for"
      and listed.text_at("items.0.added_by") == "cleo"
    expect listed.text_at("items.1.stance") == "against"
    expect staff("eve").get("/claims/{other}/evidence").int_at("items.size") == 0
  })
}

test "evidence needs a claim, a source and a side" {
  with_server(() => {
    (id, source) = (new_claim("cy"), new_source())
    expect add_evidence("unknown", source).status() == 404
    expect_refusal(add_evidence(id, "unknown"), 400, "unknown_source")
    expect add_evidence(id, source, "maybe").status() == 400
    expect staff("cy").get("/claims/unknown/evidence").status() == 404
  })
}

test "a side has at most 500 pieces of evidence" {
  with_server(() => {
    (id, source) = (new_claim("cy"), new_source())
    for _ in 0..500 { expect add_evidence(id, source).status() == 201 }
    expect_refusal(add_evidence(id, source), 409, "too_much_evidence")
  })
}

fn expect_full(claim_id: Str, stance: Str) {
  expect_refusal(add_evidence(claim_id, new_source(), stance), 409, "too_much_evidence")
}

fn count_listed(claim_id: Str) -> Int {
  var count = 0, from = ""
  loop {
    batch = staff("cy").get("/claims/{claim_id}/evidence?limit=200&from={from}")
    count += batch.int_at("items.size")
    if batch.json_at("next") == "null" { return count }
    from = batch.text_at("next")
  }
}

test "a claim that's full on one side can still be corrected" {
  set_time_limit(120s)
  with_server(() => {
    id = claim_backed_by([new_source()] + List.filled(499, new_source()))
    expect give_verdict(id).status() == 201
    expect_full(id, "for")

    denial = new_source()
    for source in [denial, new_source()] {
      expect add_evidence(id, source, "against").status() == 201
    }

    expect give_verdict(id, false, "eve").status() == 201
    for _ in 0..498 { expect add_evidence(id, denial, "against").status() == 201 }
    expect_full(id, "against")
    expect count_listed(id) == 1_000
  })
}

test "each side takes just 500 pieces, however many the other has" {
  set_time_limit(120s)
  lead = each(0, 1, 250, 499, 500)
  (first, second) = each(("for", "against"), ("against", "for"))
  with_server(() => {
    (id, source) = (new_claim("cy"), new_source())
    for _ in 0..lead { expect add_evidence(id, source, first).status() == 201 }
    for (stance, room) in [(second, 500), (first, 500 - lead)] {
      for _ in 0..room { expect add_evidence(id, source, stance).status() == 201 }
      expect_full(id, stance)
    }
  })
}

test "a struck piece makes room for one more, and is still listed" {
  with_server(() => {
    id = claim_backed_by(List.filled(500, new_source()))
    expect strike_piece(id, piece_at(id, 7)).status() == 200
    expect add_evidence(id, new_source()).status() == 201
    expect_full(id, "for")
    expect count_listed(id) == 501
  })
}
