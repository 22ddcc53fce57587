// No write ignores the key presses in its body.
import json
import server/scenarios { BodyType, TestClient, served_routes }
import ../main { with_server }
import ../samples { usual }
import ./lab { brief_protocol, new_lab, own_coding, press }

test "key presses that are sent with a write that takes no body are refused, and not lost"
    with scenarios {
  with_server(() => {
    lab = new_lab().with_new_study(brief_protocol)
    trial = lab.add_infant("D1", "6 months", [:new_left])[0]
    _ = lab.add_infant("B1", "6 months", [:repeated, :repeated])
    _ = press(lab.ann, trial, [(0, :left)])

    presses = `{"events": [{"at_ms": 3000, "gaze": "right"}]}`
    expect lab.ann.post("{trial}/coding/finish", presses).status() == 400
    expect lab.ann.post("{trial}/coding/finish", "done").status() == 400
    expect lab.ann.call("DELETE", "{trial}/coding", presses).status() == 400
    draft = own_coding(lab.ann, trial)
    expect draft.json_at("is_finished") == "false" and draft.int_at("events.size") == 1

    _ = press(lab.ann, trial, [(3000, :right)])
    finished = lab.ann.post("{trial}/coding/finish", `{}`)
    expect finished.status() == 200
    expect finished.int_at("times.left_ms") == 3000 and finished.int_at("times.right_ms") == 7000

    expect lab.lead.call("DELETE", "{lab.path}/infants/B1", `{"trial": 2}`).status() == 400
    lab.expect_trials("B1", [(:repeated, 10_000), (:repeated, 10_000)])
  })
}

test "each write that takes no body accepts an empty object, and refuses any other" with scenarios {
  with_server(() => {
    lab = new_lab()
    trials = lab.add_infant("B1", "6 months", [:new_left, :new_left])
    _ = lab.add_infant("B2", "6 months", [])
    for trial in trials { _ = press(lab.ann, trial, [(0, :left)]) }
    writes: List<(TestClient, Text, Text, Int)> = [
      (lab.ann, "POST", "{trials[0]}/coding/finish", 200),
      (lab.ann, "DELETE", "{trials[1]}/coding", 204),
      (lab.lead, "DELETE", trials[1], 204),
      (lab.lead, "DELETE", "{lab.path}/infants/B2", 204),
      (lab.lead, "DELETE", "{lab.path}/observers/lab-bo", 204),
      (lab.lead, "PUT", "{lab.path}/observers/lab-bo", 204),
    ]

    // curl calls its data a form unless it's told otherwise.
    (empty, body_type) = each((`{}`, BodyType.json), (" \{ }\r\n", BodyType.form))
    for (caller, method, path, status) in writes {
      saved = scenarios.stored_rows()
      for body in [" ", "null", "[]", `""`, "0", "a=b", `{`, `{}{}`, `{"events":[]}`, `{"":null}`] {
        expect caller.call(method, path, body, body_type).status() == 400
      }

      expect scenarios.stored_rows() == saved
      expect caller.call(method, path, empty, body_type).status() == status
    }
  })
}

// ## On every route

// The members of each body that a write takes. The first is for those that take none.
fn body_members() -> List<List<Text>> {
  [
    [],
    [`"group":"6 months"`],
    [`"duration_ms":5000`, `"shows":"new_left"`],
    [`"name":"Faces"`, "\"protocol\":{json.encode(usual)}"],
  ]
}

// Sends a key press along with these members, and returns whether it was accepted.
fn keeps_press(caller: TestClient, method: Str, path: Str, members: [Text], at_ms: Int) -> Bool {
  event = json.object().put("at_ms", at_ms).put("gaze", "right").finish()
  saved = scenarios.stored_rows()
  reply = caller.call(method, path, "\{{(members + ["\"events\":[{event}]"]).join(",")}}")
  if reply.status() >= 400 {
    expect reply.status() is 400 | 403 and scenarios.stored_rows() == saved
    return false
  }

  expect scenarios.stored_rows().any(row => row.value.contains(event))
  true
}

// It finds the writes by itself, and each has a path that the lead or Ann may use.
test "every write in a study either keeps the key presses that it's sent, or changes nothing"
    with scenarios {
  with_server(() => {
    lab = new_lab()
    for infant in ["B1", "B10"] {
      _ = lab.add_infant(infant, "6 months", [:new_left, :new_left])
    }

    _ = press(lab.ann, lab.trial_path("B1", 1), [(0, :left)])

    writes = served_routes().filter(route => route.0 != "GET" and route.1.starts_with("/studies"))
    var kept = 0
    for (method, pattern) in writes {
      for path in lab.paths("lab", pattern) {
        for members in body_members() {
          for caller in [lab.lead, lab.ann] {
            if keeps_press(caller, method, path, members, at_ms: kept + 1) { kept += 1 }
          }
        }
      }
    }

    expect kept == 4  // Ann's, for each trial.
  })
}
