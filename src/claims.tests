import server/scenarios
import ./desk { staff }
import ./main { with_server }

with scenarios

test "a claim names whoever submitted it" {
  with_server(() => {
    reply = staff("cy").post("/claims", `{"text":"The bridge is closed"}`)
    expect reply.status() == 201 and reply.text_at("submitted_by") == "cy"
    expect staff("cy").post("/claims", `{"text":"a","submitted_by":"ed"}`).status() == 400
  })
}

test "a claim can't be blank or too long" {
  with_server(() => {
    for (text, status) in [
      ("", 400),
      (" \u{a0}", 400),
      ("é".repeat(4_000), 201),
      ("a".repeat(4_001), 400),
    ] {
      expect staff("cy").post("/claims", "\{\"text\":\"{text}\"}").status() == status
    }
  })
}
