// Nobody sees a coding too soon, or anyone else's draft.
import json
import server/scenarios { TestClient, served_routes }
import ../looks { Gaze }
import ../main { with_server }
import ../protocol { Ms }
import ../samples { events }
import ./lab { Lab, code, codings_of, expect_same, finish, lab_with_trial, new_lab, press }

test "an observer sees the others' codings only after finishing their own" with scenarios {
  with_server(() => {
    (lab, trial) = lab_with_trial()
    _ = code(lab.bo, trial, [(0, :left), (5000, :away)])
    expect codings_of(lab.ann, trial).status() == 403
    _ = press(lab.ann, trial, [(0, :left), (6000, :away)])
    expect codings_of(lab.ann, trial).status() == 403
    expect lab.trials(lab.ann).json_at("items.0")
      == `{"infant":"B01","trial":1,"duration_ms":10000,"finished_codings":1,"your_coding":"draft"}`

    // Ann's draft is hers alone.
    for other in [lab.lead, lab.bo] { expect codings_of(other, trial).int_at("codings.size") == 1 }

    _ = finish(lab.ann, trial)
    expect codings_of(lab.ann, trial).json_at("agreement")
      == `[{"first":"lab-bo","second":"lab-ann","score":{"compared_ms":10000,"agreed_ms":9000,"percent":90,"look_percent":83.33,"kappa":0.8}}]`
  })
}

// ## On every route
// These do by hand what server/two_worlds would, which outgrows its limits on paths with three
// inputs. Each sets up labs that differ only in a secret, and compares what someone is sent. They
// find the routes by themselves.

// Ann and Bo have finished trial 1 of infant B1, and Di may have a draft of each trial. Cy has
// finished all the others, whose keys are as close to it as can be.
data Secrets { ann: List<(Ms, Gaze)>, bo: List<(Ms, Gaze)>, di_draft: List<(Ms, Gaze)> }

const plain = Secrets { ann: [(0, :left)], bo: [(0, :left)], di_draft: [] }

// Returns the lab, and Cy.
fn lab_with_secrets(name: Str, secrets: Secrets) -> (Lab, TestClient) {
  lab = new_lab(name)
  (cy, di) = (lab.invite("{name}-cy"), lab.invite("{name}-di"))
  trials = lab.add_infant("B1", "6 months", [:repeated, :new_left])
    + lab.add_infant("B10", "6 months", [:new_left])
  for trial in trials[1..] { _ = code(cy, trial, [(0, :left)]) }
  _ = code(lab.ann, trials[0], secrets.ann)
  _ = code(lab.bo, trials[0], secrets.bo)
  if not secrets.di_draft.is_empty() {
    for trial in trials { expect press(di, trial, secrets.di_draft).status() == 204 }
  }

  (lab, cy)
}

// Sends the request to each of the route's paths. Each line has the lab's name and id taken out.
fn try_route(
  lab: Lab,
  name: Str,
  caller: TestClient,
  route: (Text, Text),
  body: Str,
) -> List<Text> {
  (method, pattern) = route
  lab.paths(name, pattern).map(path => {
    reply = caller.call(method, path, body)
    "{method} {path} {reply.status()} {reply.body}".replace(lab.id(), "").replace(name, "")
  })
}

fn read_everything(lab: Lab, name: Str, caller: TestClient) -> List<Text> {
  reads = served_routes().filter(route => route.0 == "GET")
  reads.flat_map(route => try_route(lab, name, caller, route, ""))
}

// Cy reads everything, and again after trying each write to the study. Finishing comes last, since
// after that there's no secret.
fn sent_to_unfinished(name: Str, secrets: Secrets) -> List<Text> {
  (lab, cy) = lab_with_secrets(name, secrets)
  writes = served_routes().filter(route => route.0 != "GET" and route.1.starts_with("/studies/"))
  body = json.object().put("events", events([(0, :right)])).finish()

  var sent = read_everything(lab, name, cy)
  for route in writes { sent += try_route(lab, name, cy, route, "") }  // Cy has no draft yet.
  for route in writes.filter(route => not route.1.ends_with("/finish")) {
    _ = press(cy, lab.trial_path("B1", 1), [(0, :left)])
    for each in [body, ""] { sent += try_route(lab, name, cy, route, each) }
    sent += read_everything(lab, name, cy)
  }

  sent + [code(cy, lab.trial_path("B1", 1), [(0, :left)]).body]
}

test "an observer who hasn't finished is sent the same, whatever the others coded" with scenarios {
  with_server(() => {
    agreeing = sent_to_unfinished("lab1", plain)
    expect agreeing.any(line => line.starts_with("GET /studies//infants/B10/trials/1/codings 200"))

    disputed = Secrets { ..plain, bo: [(0, :right), (700, :away)] }
    expect_same(agreeing, sent_to_unfinished("lab2", disputed))
    unseen = Secrets { ..plain, bo: [(0, :uncodable)] }
    expect_same(agreeing, sent_to_unfinished("lab3", unseen))
    excluded = Secrets { ..unseen, ann: [(0, :uncodable)] }
    expect_same(agreeing, sent_to_unfinished("lab4", excluded))
    drafted = Secrets { ..plain, di_draft: [(0, :right), (700, :away)] }
    expect_same(agreeing, sent_to_unfinished("lab5", drafted))
  })
}

// What the lead and an observer who has finished the trial can read.
fn sent_to_finished(name: Str, secrets: Secrets) -> List<Text> {
  (lab, _) = lab_with_secrets(name, secrets)
  read_everything(lab, name, lab.lead) + read_everything(lab, name, lab.ann)
}

test "nobody else is sent anything that depends on a draft" with scenarios {
  with_server(() => {
    undrafted = sent_to_finished("lab1", plain)
    expect_same(undrafted, sent_to_finished("lab2", Secrets { ..plain, di_draft: [(0, :right)] }))

    // They can tell when a finished coding differs, so the comparison does notice.
    expect undrafted != sent_to_finished("lab3", Secrets { ..plain, bo: [(0, :right)] })
  })
}
