// Helpers for the scripts that drive the built server. A script needs the program's path in
// PROGRAM, a free port in PORT and that port's address in URL.
import exec
import json
import settings
import web

// Starts the server, and waits until it says that it's ready.
pub fn start() -> exec.Child {
  program = settings.program("PROGRAM") else panic("PROGRAM isn't set")
  options = exec.Start { output: :pipe, error: :discard, overrides: exec.any_environment() }
  :started(server) = exec.start(program, options) else panic("the server didn't start")
  if Exec.stream(server, :output)?.next() is none { panic("the server didn't start") }
  server
}

pub fn sign_up(name: Str) -> web.Client {
  url = settings.url("URL") else panic("URL isn't set")
  var client = web.Client { site: web.site(url) }
  login = json.object().put("name", name).put("password", "a long password").finish()
  token = json.parse(client.post("/join", :json(login)).body).at("token").text()
  client.auth = web.bearer_from_secret(copy token, url)
  client
}

// Fails unless the server accepts it.
pub fn write(client: web.Client, method: Str, path: Url, body: Str = "") -> web.Response {
  client.request(path, web.Request { method, body: :bytes("application/json", body) })
}

pub fn check_over_quota(client: web.Client, method: Str, path: Url, body: Str = "") {
  check_refused(client, method, path, body, "over_quota")
}

pub fn check_refused(client: web.Client, method: Str, path: Url, body: Str, code: Str) {
  sent = client.send(path, web.Request { method, body: :bytes("application/json", body) })
  :response(response) = sent else panic("there was no response")
  check(
    json.parse(response.body).at("error").text() == code,
    "a request is refused as it should be",
  )
}

pub fn check(holds: Bool, what: Literal) {
  if not holds { fail Failed { what } }
}

data Failed { what: Text }

pub const study_body = `
  {"name": "Faces", "protocol": {
  "max_glance_ms": 200,
  "min_agreement_percent": 90,
  "habituation": {"baseline_trials": 3, "window_trials": 3, "share_percent": 50},
  "exclusion": {"max_uncodable_percent": 25, "min_test_looking_ms": 1000, "max_codings": 10}}}
  `

// Returns the study's id.
pub fn add_study(lead: web.Client) -> Text {
  json.parse(write(lead, "POST", "/studies", study_body).body).at("id").text()
}

// `count` presses, `gap_ms` apart, which alternate between left and away. The latest comes first.
pub fn events_body(count: Int, gap_ms: Int) -> Text {
  events = List.filled_by(count, at => {
    gaze = if at % 2 == 0 { "left" } else { "away" }
    json.object().put("at_ms", at * gap_ms).put("gaze", gaze).finish()
  })

  "\{\"events\": [{events.reversed().join(",")}]}"
}
