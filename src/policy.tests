import server/scenarios { kill, start }
import ./desk { set_minimum, staff, with_server }

test "the minimum is 2 until a chief changes it" with scenarios {
  with_server(() => {
    for name in ["cy", "ed"] { expect set_minimum(1, name).status() == 403 }
    for minimum in [-1, 0, 501] { expect set_minimum(minimum).status() == 400 }
    expect staff("cy").get("/policy").int_at("minimum_sources") == 2

    expect set_minimum(3).status() == 200
    kill()
    start([])
    expect staff("cy").get("/policy").int_at("minimum_sources") == 3
  })
}
