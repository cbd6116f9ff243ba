// These tests run the real server on a simulated network, disk and clock.
import server/scenarios { anonymous }
import ./desk { staff, staff_file }

with scenarios

pub fn with_server(scene: fn()) {
  scenarios.run(main, files: [("staff.txt", staff_file)], scene)
}

test "only the desk's staff can sign in" {
  with_server(() => {
    expect anonymous().post("/claims", `{"text":"a"}`).status() == 401
    expect staff("stranger").post("/claims", `{"text":"a"}`).status() == 401
    expect staff("cy").post("/claims", `{"text":"a"}`).status() == 201
  })
}
