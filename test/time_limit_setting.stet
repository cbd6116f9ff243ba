// Checks that the built server refuses a bad TIME_LIMIT before it touches its data, and starts with
// the lowest and the highest good one.
import exec
import io
import settings
import web
import ./desk { save_staff_file, start, stop }

fn expect_refused(value: Setting) {
  program = settings.program("PROGRAM") else panic("PROGRAM isn't set")
  variables = [exec.EnvVar { name: "TIME_LIMIT", value }]
  options = exec.Start { settings: variables, overrides: exec.any_environment() }
  ended = exec.run(program, options, timeout: 10s)
  if ended.status is not :exited(2) { panic("a bad TIME_LIMIT wasn't refused") }
  if not ended.error.contains("TIME_LIMIT") { panic("the refusal didn't name TIME_LIMIT") }
  if io.exists("data") { panic("a refused start made a data folder") }
}

fn expect_accepted(value: Setting) {
  server = start([exec.EnvVar { name: "TIME_LIMIT", value }])
  stranger = web.Client { site: web.site(settings.url("URL") else panic("URL isn't set")) }
  if stranger.request("/healthz", web.Request {}).status != 200 { panic("the server isn't up") }
  stop(server)
}

fn main() {
  save_staff_file()
  expect_refused("500ms")
  expect_refused("41m")
  expect_refused("soon")
  expect_accepted("1s")
  expect_accepted("40m")
}
