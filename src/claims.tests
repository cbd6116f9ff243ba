import server/scenarios { kill, start }
import ./desk { new_claim, staff }
import ./main { with_server }

with scenarios

test "a claim names whoever submitted it" {
  with_server(() => {
    reply = staff("cy").post("/claims", `{"text":"The bridge is closed"}`)
    expect reply.status() == 201 and reply.text_at("submitted_by") == "cy"
    expect staff("cy").post("/claims", `{"text":"a","submitted_by":"ed"}`).status() == 400
  })
}

test "a claim can't be blank or too long" {
  with_server(() => {
    for (text, status) in [
      ("", 400),
      (" \u{a0}", 400),
      ("é".repeat(4_000), 201),
      ("a".repeat(4_001), 400),
    ] {
      expect staff("cy").post("/claims", "\{\"text\":\"{text}\"}").status() == status
    }
  })
}

test "a claim can be read by its id, and survives a crash" {
  with_server(() => {
    id = new_claim("cy", "The river is dry")
    kill()
    start([])
    expect staff("ed").get("/claims/{id}").text_at("text") == "The river is dry"
    expect staff("ed").get("/claims/unknown").status() == 404
  })
}

test "claims are listed in pages, oldest first" {
  with_server(() => {
    ids = [new_claim("cy"), new_claim("ed"), new_claim("cy")]
    first = staff("cy").get("/claims?limit=2")
    expect first.int_at("items.size") == 2 and first.text_at("items.0.id") == ids[0]

    second = staff("cy").get("/claims?limit=2&from={first.text_at("next")}")
    expect second.text_at("items.0.id") == ids[2] and second.json_at("next") == "null"
  })
}
