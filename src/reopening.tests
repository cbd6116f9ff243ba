import json
import server/scenarios { kill, start }
import ./desk {
  Tangle, add_evidence, claim_backed_by, expect_refusal, expect_reopened, give_verdict, history_of,
  is_published, new_ring, new_source, new_tangle, published_on, record_citation, record_retraction,
  set_minimum, show_claim, staff, with_server,
}
import ./seeded { with_large_verdicts }

with scenarios

test "a retraction reopens every verdict that it leaves short, and no other" {
  with_server(() => {
    (release, witness) = (new_source(), new_source())
    short = [
      published_on([release, witness]),
      published_on([new_source([new_source([release])]), witness]),
    ]
    enough = [
      published_on([release, witness, new_source()]),
      published_on([new_source([release, new_source()]), witness]),
      published_on([new_source(), witness]),
    ]

    expect_reopened(record_retraction(release), short)
    expect not short.any(id => is_published(id)) and enough.all(id => is_published(id))
  })
}

test "a verdict moves on to its other evidence, and is reopened when that goes too" {
  with_server(() => {
    (first, second, later) = (new_source(), new_source(), new_source())
    id = published_on([first, second])
    _ = add_evidence(id, later)
    _ = add_evidence(id, new_source(), "against")

    _ = record_retraction(first)
    expect show_claim(id).json_at("verdict.sources") == json.encode([second, later])
    expect history_of(id).text_at("items.0.sources.0") == first
    _ = record_retraction(later)
    expect not is_published(id)
  })
}

test "a citation that shows two sources to be one reopens their verdict" {
  with_server(() => {
    (release, wire) = (new_source(), new_source())
    id = published_on([release, new_source([wire])])
    expect_reopened(record_citation(wire, release), [id])
    expect history_of(id).text_at("items.1.cause") == "citation"
  })
}

test "a reopened claim keeps its history, and waits for an editor to publish it again" {
  with_server(() => {
    release = new_source()
    id = published_on([release, new_source()])
    _ = record_retraction(release)
    expect_refusal(give_verdict(id), 409, "too_little_support")

    _ = add_evidence(id, new_source(), name: "ed")
    expect not is_published(id)
    expect_refusal(give_verdict(id), 403, "involved")
    expect give_verdict(id, name: "eve").status() == 201

    history = history_of(id)
    events = List.filled_by(history.int_at("items.size"), at => history.text_at("items.{at}.event"))
    expect events == ["published", "reopened", "published"]
    expect history.text_at("items.1.source") == release
  })
}

test "a reopening lists the sources that were left, from all of its side's evidence" {
  with_server(() => {
    (release, witness, later) = (new_source(), new_source(), new_source())
    _ = set_minimum(3)
    id = published_on([new_source([release]), witness, new_source([new_source([later])])])
    survey = new_source()
    _ = [
      add_evidence(id, release),
      add_evidence(id, survey),
      add_evidence(id, new_source(), "against"),
    ]
    _ = [record_retraction(later), record_retraction(release)]

    history = history_of(id)
    expect history.json_at("items.1.sources_left") == json.encode([witness, survey])
    expect history.text_at("items.1.cause") == "retraction"
      and history.text_at("items.1.reopened_by") == "eve"
  })
}

test "a verdict is held to the minimum that it was published under" {
  with_server(() => {
    release = new_source()
    under_two = published_on([release, new_source(), new_source()])
    _ = set_minimum(3)
    under_three = published_on([release, new_source(), new_source()])

    _ = set_minimum(each(1, 3, 4))
    expect is_published(under_two) and is_published(under_three)
    _ = record_retraction(release)
    expect is_published(under_two) and not is_published(under_three)
  })
}

test "evidence that tangles the search doesn't reopen a verdict that has enough" {
  with_server(() => {
    Tangle { reports, round_ups } = new_tangle()
    _ = set_minimum(47)
    id = published_on(reports)
    for source in round_ups { _ = add_evidence(id, source) }
    expect show_claim(id).json_at("support_for.exact") == "false"

    // Two of its 48 reports turn out to be one, which leaves enough.
    expect_reopened(record_citation(reports[0], reports[3]), [])

    // It loses another, and a new witness makes up for that.
    witness = new_source()
    _ = add_evidence(id, witness)
    expect_reopened(record_retraction(reports[6]), [])
    expect show_claim(id).text_at("verdict.sources.46") == witness

    expect_reopened(record_retraction(witness), [id])
    expect history_of(id).int_at("items.1.sources_left.size") == 46
  })
}

test "a verdict that needs three sources isn't reopened while three are hidden in its evidence" {
  set_time_limit(120s)
  with_server(() => {
    Tangle { reports, round_ups } = new_ring()
    witness = new_source()
    _ = set_minimum(3)
    id = published_on([round_ups[0], round_ups[2], witness])
    for source in round_ups + reports { _ = add_evidence(id, source) }

    expect_reopened(record_retraction(witness), [])
    expect show_claim(id).json_at("verdict.sources") == json.encode(reports)
  })
}

test "a retraction that's retried with its key gets the first reply, even after a crash" {
  with_server(() => {
    release = new_source()
    id = published_on([release, new_source()])
    eve = staff("eve").with_header("idempotency-key", "retraction-1")
    for _ in 0..2 {
      reply = eve.post("/sources/{release}/retraction", `{"reason":"Withdrawn"}`)
      expect_reopened(reply, [id])
      kill()
      start([])
    }

    expect history_of(id).int_at("items.size") == 2
  })
}

test "a retraction is saved, however large the verdicts that it has to rewrite" {
  set_time_limit(120s)
  with_large_verdicts(() => {
    expect_reopened(record_retraction("release", "flo"), [])
    expect staff("cy").get("/claims/199").int_at("verdict.sources.size") == 99
  })
}

// The claim has 16 sources or 17, which is on each side of where they start to be traced together.
test "a circle counts once with its original, and falls with it" {
  others = each(13, 14)
  with_server(() => {
    original = new_source()
    p = new_source([original])
    q = new_source([p])
    expect_reopened(record_citation(p, q), [])
    id = claim_backed_by([original, p, q] + List.filled_by(others, _ => new_source()))
    expect_exact_count(id, others + 1)

    expect set_minimum(others + 1, "hal").status() == 200
    expect give_verdict(id).status() == 201
    expect_reopened(record_retraction(original, "flo"), [id])
    expect_exact_count(id, others)
  })
}

fn expect_exact_count(claim_id: Str, count: Int) {
  shown = show_claim(claim_id)
  expect shown.int_at("support_for.count") == count and shown.json_at("support_for.exact") == "true"
}
