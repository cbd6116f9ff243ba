// Tests of the server as a whole: who may call each route, and that no requests break a rule.
import server/access_test { Customer }
import server/request_search
import server/scenarios { anonymous }
import ./desk {
  add_address, add_evidence, give_verdict, new_claim, new_source, record_citation,
  record_retraction, set_minimum, staff, strike_citation, strike_piece, with_server,
}

with scenarios

test "only the desk's staff can sign in" {
  with_server(() => {
    expect anonymous().post("/claims", `{"text":"a"}`).status() == 401
    expect staff("stranger").post("/claims", `{"text":"a"}`).status() == 401
    expect staff("cy").post("/claims", `{"text":"a"}`).status() == 201
  })
}

// One newsroom shares everything, so this gives each route a request that works, and says what each
// role is refused.
fn set_up_desk(name: Str) -> Customer {
  (release, witness) = (new_source(), new_source())
  article = new_source([release])
  id = new_claim("cy", "{name} closed the bridge")
  for source in [article, witness, new_source()] { _ = add_evidence(id, source) }
  _ = give_verdict(id)
  _ = record_citation(witness, new_source())
  _ = add_address(article, "https://paper.example/{name}")
  _ = record_retraction(release)
  _ = strike_piece(id, add_evidence(id, witness, "against").text_at("id"))
  _ = strike_citation(article, release)
  _ = set_minimum(2)

  Customer {
    people: [staff("chief"), staff("ed"), staff("cy")],
    refused: [
      (staff("cy"), "POST /claims/:id/verdicts"),
      (staff("cy"), "POST /sources/:id/retraction"),
      (staff("cy"), "PUT /policy"),
      (staff("ed"), "PUT /policy"),
    ],
  }
}

test "each route refuses strangers, and roles that are too low" {
  set_time_limit(5m)
  access_test.run(with_server, set_up_desk, [:shared("/*")])
}

// This sends thousands of generated requests, and fails if one breaks a rule in rules.stet, causes
// a panic or gets a 500.
test "no sequence of requests breaks a rule" (seed: request_search.Seed) {
  request_search.run(with_server, seed, set_up_desk)
}
