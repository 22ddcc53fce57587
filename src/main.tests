// These tests run the real server on a simulated network, disk and clock.
import json
import server/access_test { Customer }
import server/request_search
import server/scenarios { TestClient, anonymous, as_user, kill, start }
import ./samples { usual }

fn with_server(scenario: fn()) { scenarios.run(main, scenario) }

fn sign_up(name: Str) -> TestClient {
  as_user(name).with_login(anonymous().post("/join", "name={name}&password={name}+password", :form))
}

fn study_body(name: Str) -> Text {
  json.object().put("name", name).put("protocol", usual).finish()
}

test "a study is saved once for each idempotency key, even across a crash" with scenarios {
  with_server(() => {
    lead = sign_up("lea").with_header("idempotency-key", "k")
    first = lead.post("/studies", study_body("Faces"))
    expect first.status() == 201 and first.json_at("protocol") == json.encode(usual)

    kill()
    start([])
    expect lead.post("/studies", study_body("Faces")).text_at("id") == first.text_at("id")
  })
}

test "a study needs a name and every setting, each in its range" with scenarios {
  with_server(() => {
    (lead, body) = (sign_up("lea"), study_body("Faces"))
    expect anonymous().post("/studies", body).status() == 401
    expect lead.post("/studies", study_body(" ")).status() == 400
    expect lead.post("/studies", body.replace(`"max_glance_ms":200,`, "")).status() == 400
    expect lead.post("/studies", body.replace(":90", ":101")).status() == 400
    expect lead.post("/studies", body.replace(`"max_codings":3`, `"max_codings":1`)).status() == 400
  })
}

// A customer is one study and its people. The tests below find each route by themselves.
fn set_up_customer(name: Str) -> Customer {
  lead = sign_up(name)
  expect lead.post("/studies", study_body("{name} faces")).status() == 201
  Customer { people: [lead] }
}

test "each route keeps studies apart" with scenarios {
  set_time_limit(5m)
  access_test.run(with_server, set_up_customer)
}

test "no sequence of requests breaks a rule" (seed: request_search.Seed) with scenarios {
  request_search.run(with_server, seed, set_up_customer)
}
