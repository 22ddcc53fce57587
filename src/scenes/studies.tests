// Creating a study, and choosing its observers.
import json
import tasks
import server/scenarios { anonymous, kill, start }
import ../habituation
import ../main { with_server }
import ../protocol { HabituationRule, TrialCount, max_trials_per_infant }
import ../samples { usual }
import ./lab {
  Lab, code, expect_refusal, finish, habituating_over, lab_with_trial, new_lab, own_coding,
  post_study, press, sign_up, study_body,
}

// ## Studies

test "a study is saved once for each idempotency key, even across a crash" with scenarios {
  with_server(() => {
    lead = sign_up("lea").with_header("idempotency-key", "k")
    first = post_study(lead, "Faces")
    expect first.status() == 201 and first.json_at("protocol") == json.encode(usual)

    kill()
    start([])
    expect post_study(lead, "Faces").text_at("id") == first.text_at("id")
  })
}

test "studies are listed in pages" with scenarios {
  with_server(() => {
    lead = sign_up("lea")
    for name in ["One", "Two"] { _ = post_study(lead, name) }
    first = lead.get("/studies?limit=1")
    second = lead.get("/studies?limit=1&from={first.text_at("next")}")
    expect first.text_at("items.0.name") == "One" and second.text_at("items.0.name") == "Two"
    expect second.json_at("next") == "null"
  })
}

// ## Protocols

test "a study needs a name and every setting, each in its range" with scenarios {
  with_server(() => {
    (lead, body) = (sign_up("lea"), study_body("Faces"))
    expect anonymous().post("/studies", body).status() == 401
    expect post_study(lead, " ").status() == 400
    expect lead.post("/studies", body.replace(`"max_glance_ms":200,`, "")).status() == 400
    expect lead.post("/studies", body.replace(":90", ":101")).status() == 400
    expect lead.post("/studies", body.replace(`"max_codings":3`, `"max_codings":1`)).status() == 400
  })
}

test "a study's minimum look agreement is 0 to 100, and is 0 if it's left out" with scenarios {
  with_server(() => {
    (lead, setting) = (sign_up("lea"), `"min_look_agreement_percent":`)
    body = study_body("Faces")
    cases: List<(Text, Int)> = [("", 0), ("{setting}100,", 100)]
    for (sent, shown) in cases {
      created = lead.post("/studies", body.replace("{setting}0,", sent))
      expect created.int_at("protocol.min_look_agreement_percent") == shown
    }

    for bad in ["-1", "101", "70.5"] {
      expect lead.post("/studies", body.replace("{setting}0", "{setting}{bad}")).status() == 400
    }
  })
}

test "a new study's baseline and window add up to at most 100 trials" with scenarios {
  with_server(() => {
    lead = sign_up("lea")
    expect post_study(lead, "Faces", habituating_over(50, 50)).status() == 201
    for too_long in [habituating_over(50, 51), habituating_over(100, 1)] {
      refused = post_study(lead, "Too long", too_long)
      expect refused.status() == 400 and refused.text_at("message").contains("100")
    }

    expect lead.get("/studies").int_at("items.size") == 1
  })
}

// Whether an infant habituates who has the most trials, and stops looking after the baseline.
fn can_habituate(rule: HabituationRule) -> Bool {
  trials = List.filled_by(max_trials_per_infant, at => {
    samples.included(:repeated, if at < rule.baseline_trials { 10_000 } else { 0 })
  })

  habituation.find(rule, trials) is :habituated(_)
}

test "a baseline and a window are accepted exactly when an infant could get through them"
    with scenarios {
  with_server(() => {
    lead = sign_up("lea")
    lengths: List<TrialCount> = [1, 2, 3, 30, 49, 50, 51, 70, 71, 97, 98, 99, 100]
    for protocol in lengths.flat_map(first => lengths.map(last => habituating_over(first, last))) {
      expect post_study(lead, "Faces", protocol).status()
        == if can_habituate(protocol.habituation) { 201 } else { 400 }
    }
  })
}

test "each criterion for infants is optional, and has its range" with scenarios {
  with_server(() => {
    (lead, body) = (sign_up("lea"), study_body("Faces"))
    defaults = `{"must_habituate":false,"min_test_trials":0,"max_side_percent":100}`
    for bad in [
      `{"max_side_percent":49}`,
      `{"max_side_percent":101}`,
      `{"min_test_trials":-1}`,
      `{"min_test_trials":101}`,
      `{"must_habituate":1}`,
    ] {
      expect lead.post("/studies", body.replace(defaults, bad)).status() == 400
    }

    expect lead.get("/studies").int_at("items.size") == 0

    strictest = `{"must_habituate":true,"min_test_trials":100,"max_side_percent":50}`
    cases: List<(Text, Text)> = [
      (body.replace(",\"infant_exclusion\":{defaults}", ""), defaults),
      (body.replace(defaults, `{}`), defaults),
      (body.replace(defaults, `{"max_side_percent":90}`), defaults.replace("100", "90")),
      (body.replace(defaults, strictest), strictest),
    ]

    for (sent, shown) in cases {
      expect sent != body
      expect lead.post("/studies", sent).json_at("protocol.infant_exclusion") == shown
    }
  })
}

// ## Observers

test "an observer is in a study from when the lead adds them until the lead removes them"
    with scenarios {
  with_server(() => {
    lab = new_lab()
    Lab { path, lead, ann, bo } = lab
    expect lead.get("{path}/observers").json_at("observers") == `["lab-ann","lab-bo"]`
    expect lead.get(path).text_at("your_role") == "lead"
    expect ann.get("/studies").text_at("items.0.your_role") == "observer"
    expect bo.delete("{path}/observers/lab-ann").status() == 403

    expect lab.remove_observer("lab-ann").status() == 204
    expect ann.get(path).status() == 404
    expect ann.get("/studies").int_at("items.size") == 0
  })
}

test "the lead can't be an observer, and nor can someone with no account" with scenarios {
  with_server(() => {
    lab = new_lab()
    expect lab.add_observer("lab").status() == 409
    expect lab.remove_observer("lab").status() == 409
    expect lab.add_observer("nobody").status() == 404
  })
}

test "removing an observer discards their drafts in that study, and nothing else" with scenarios {
  with_server(() => {
    (lab, finished) = lab_with_trial()
    drafted = lab.add_infant("B02", "6 months", [:new_left])[0]
    by_both = lab.add_infant("B03", "6 months", [:new_left])[0]
    elsewhere = lab.with_new_study(usual).add_infant("B02", "6 months", [:new_left])[0]
    coding = code(lab.ann, finished, [(0, :left)])
    for trial in [drafted, by_both, elsewhere] { _ = press(lab.ann, trial, [(0, :left)]) }
    _ = press(lab.bo, by_both, [(0, :right)])

    expect lab.remove_observer("lab-ann").status() == 204
    expect lab.put_trial("B02", 1, :new_left, duration_ms: 8000).status() == 204
    expect lab.put_infant("B02", "9 months").status() == 204
    for infant in ["B01", "B03"] {
      expect_refusal(lab.put_trial(infant, 1, :new_left, duration_ms: 8000), 409, "coding_begun")
    }

    expect lab.add_observer("lab-ann").status() == 204
    for trial in [drafted, by_both] { expect own_coding(lab.ann, trial).status() == 404 }
    expect own_coding(lab.ann, finished).body == coding.body
    expect own_coding(lab.ann, elsewhere).int_at("times.left_ms") == 10_000
    expect own_coding(lab.bo, by_both).int_at("times.right_ms") == 10_000
  })
}

test "an observer who's removed as they code leaves no draft, and keeps what they finished"
    with scenarios {
  with_server(() => {
    lab = new_lab()
    trials = lab.add_infant("B01", "6 months", [:new_left, :new_left])
    _ = press(lab.ann, trials[0], [(0, :left)])
    replies = simulate(only: [], () => tasks.map_index(3, i => match i {
      0 => finish(lab.ann, trials[0])
      1 => press(lab.ann, trials[1], [(0, :left)])
      else => lab.remove_observer("lab-ann")
    }))

    expect replies[2].status() == 204
    _ = lab.add_observer("lab-ann")
    listed = lab.trials(lab.ann)
    expect listed.text_at("items.0.your_coding")
      == if replies[0].status() == 200 { "finished" } else { "not_begun" }
    expect listed.text_at("items.1.your_coding") == "not_begun"
  })
}

test "a removed observer can't get their coding back by repeating a request" with scenarios {
  with_server(() => {
    (lab, trial) = lab_with_trial()
    _ = press(lab.ann, trial, [(0, :left)])
    ann = lab.ann.with_header("idempotency-key", "k")
    expect finish(ann, trial).body == finish(ann, trial).body

    _ = lab.remove_observer("lab-ann")
    expect finish(ann, trial).text_at("error") == "already_done"
  })
}
