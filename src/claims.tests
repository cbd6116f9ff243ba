import json { Json }
import server/scenarios { kill, start }
import ./desk {
  add_evidence, claim_backed_by, expect_refusal, give_verdict, new_claim, new_source, new_tangle,
  published_on, record_retraction, set_minimum, show_claim, show_source, staff, with_server,
}

with scenarios

test "a claim names whoever submitted it" {
  with_server(() => {
    reply = staff("cy").post("/claims", `{"text":"The bridge is closed"}`)
    expect reply.status() == 201 and reply.text_at("submitted_by") == "cy"
    expect staff("cy").post("/claims", `{"text":"a","submitted_by":"ed"}`).status() == 400
  })
}

test "a claim can't be blank or too long" {
  with_server(() => {
    for (text, status) in [
      ("", 400),
      (" \u{a0}", 400),
      ("é".repeat(4_000), 201),
      ("a".repeat(4_001), 400),
    ] {
      expect staff("cy").post("/claims", "\{\"text\":\"{text}\"}").status() == status
    }
  })
}

test "a claim can be read by its id, and survives a crash" {
  with_server(() => {
    id = new_claim("cy", "The river is dry")
    kill()
    start([])
    expect staff("ed").get("/claims/{id}").text_at("text") == "The river is dry"
    expect staff("ed").get("/claims/unknown").status() == 404
  })
}

test "claims are listed in pages, oldest first" {
  with_server(() => {
    ids = [new_claim("cy"), new_claim("ed"), new_claim("cy")]
    first = staff("cy").get("/claims?limit=2")
    expect first.int_at("items.size") == 2 and first.text_at("items.0.id") == ids[0]

    second = staff("cy").get("/claims?limit=2&from={first.text_at("next")}")
    expect second.text_at("items.0.id") == ids[2] and second.json_at("next") == "null"
  })
}

fn count_for(id: Str) -> Int { show_claim(id).int_at("support_for.count") }

test "three articles that repeat one press release count once" {
  with_server(() => {
    release = new_source()
    far_down = new_source([new_source([new_source([release])])])
    id = claim_backed_by([new_source([release]), new_source([release]), far_down, far_down])
    expect count_for(id) == 1

    _ = add_evidence(id, new_source())
    expect count_for(id) == 2
  })
}

test "each side has its own support" {
  with_server(() => {
    id = claim_backed_by([new_source(), new_source()])
    denial = new_source()
    _ = add_evidence(id, denial, "against")
    against = show_claim(id).json_at("support_against")
    expect against == "\{\"count\":1,\"sources\":[\"{denial}\"],\"exact\":true}"
      and count_for(id) == 2
  })
}

test "two sources don't become independent when what they share is retracted" {
  with_server(() => {
    release = new_source()
    id = claim_backed_by([new_source([release, new_source()]), new_source([release, new_source()])])
    _ = record_retraction(release)
    expect count_for(id) == 1
  })
}

data Counted is Json { count: Int, sources: List<Text>, exact: Bool }

test "a count that may be too low says so, and still has only independent sources" {
  with_server(() => {
    tangle = new_tangle()
    id = claim_backed_by(tangle.reports + tangle.round_ups)
    shown = show_claim(id)
    counted = json.decode<Counted>(shown.json_at("support_for"))
    expect not counted.exact and shown.json_at("support_against.exact") == "true"

    // Any group that can't be added to has two of every three reports' worth.
    expect counted.count == counted.sources.size and 32 <= counted.count < 48
    origins = counted.sources.flat_map(source => {
      json.decode<List<Text>>(show_source(source).json_at("origins"))
    })

    expect Set.of(origins).size == origins.size

    // Only what was found can be published on.
    _ = set_minimum(counted.count + 1)
    expect_refusal(give_verdict(id), 409, "too_little_support")
    _ = set_minimum(counted.count)
    expect give_verdict(id).json_at("sources") == json.encode(counted.sources)
  })
}

test "claims can be listed by status" {
  with_server(() => {
    release = new_source()
    claims = [
      ("open", new_claim("cy")),
      ("published", published_on([new_source(), new_source()])),
      ("reopened", published_on([release, new_source()])),
    ]

    _ = record_retraction(release)
    for (status, id) in claims {
      listed = staff("cy").get("/claims?status={status}")
      expect listed.int_at("items.size") == 1 and listed.text_at("items.0.id") == id
      expect listed.text_at("items.0.status") == status
    }

    for status in ["closed", "Open"] {
      expect staff("cy").get("/claims?status={status}").status() == 400
    }

    // An empty status asks for any.
    all = staff("cy").get("/claims?status=")
    expect all.int_at("items.size") == 3
    for at, (status, id) in claims {
      expect all.text_at("items.{at}.id") == id and all.text_at("items.{at}.status") == status
    }
  })
}
