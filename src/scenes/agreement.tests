// How well observers agree. saved.tests uses the `pub` helpers too, on studies that an earlier
// build saved.
import server/scenarios { TestClient }
import ../looks { Gaze }
import ../main { with_server }
import ../protocol { Ms, Protocol }
import ./lab { Lab, code, codings_of, lax_protocol, new_lab }

// ## A whole study

test "a study's agreement counts a dispute that was later settled, whoever finished first"
    with scenarios {
  with_server(() => {
    lab = new_lab()
    expect lab.agreement().json_at("overall.percent") == "null"

    trials = lab.add_infant("B01", "6 months", [:repeated, :repeated, :repeated])
    ann_presses: List<(Ms, Gaze)> = [(0, :left), (5000, :away)]
    bo_presses: List<(Ms, Gaze)> = [(0, :left), (8000, :away)]
    _ = code(lab.ann, trials[0], ann_presses)
    _ = code(lab.bo, trials[0], bo_presses)
    _ = code(lab.invite("cy"), trials[0], bo_presses)
    _ = code(lab.bo, trials[1], bo_presses)
    _ = code(lab.ann, trials[1], ann_presses)
    _ = code(lab.ann, trials[2], ann_presses)

    score = `{"compared_ms":20000,"agreed_ms":14000,"percent":70,"look_percent":62.5,"kappa":0.4}`
    reply = lab.agreement()
    expect reply.json_at("overall") == score and reply.json_at("pairs.0.score") == score
    expect reply.int_at("pairs.size") == 1 and reply.text_at("pairs.0.first") == "lab-ann"
  })
}

test "two pairs of observers with the same kappa give the study that kappa" with scenarios {
  with_server(() => {
    lab = new_lab()
    trials = lab.add_infant("B01", "6 months", [:repeated, :repeated])

    // Bo's name comes after one partner's, and before the other's.
    for at, partner in [lab.ann, lab.invite("lab-cy")] {
      _ = code(partner, trials[at], [(0, :left), (9000, :away)])
      _ = code(lab.bo, trials[at], [(0, :left), (5000, :away)])
    }

    reply = lab.agreement()
    for score in ["pairs.0.score", "pairs.1.score", "overall"] {
      expect reply.json_at("{score}.kappa") == "0.2"
    }
  })
}

// ## Look agreement

// A study that asks for 70% look agreement, and its third observer.
fn strict_lab() -> (Lab, TestClient) {
  lab = new_lab().with_new_study(Protocol { ..lax_protocol, min_look_agreement_percent: 70 })
  (lab, lab.invite("lab-cy"))
}

// The observers saw one second of looking, on opposite sides. Returns the trial's path.
pub fn code_opposite_sides(lab: Lab) -> Text {
  trial = lab.add_infant("B01", "6 months", [:new_left])[0]
  _ = code(lab.ann, trial, [(0, :left), (1000, :away)])
  _ = code(lab.bo, trial, [(0, :right), (1000, :away)])
  trial
}

pub fn expect_opposite_sides_included(lab: Lab) {
  expect lab.lead.get(lab.path).int_at("protocol.min_look_agreement_percent") == 0
  results = lab.results()
  expect results.text_at("items.0.status") == "included"
  expect results.text_at("items.0.accepted_observer") == "lab-ann"
  expect results.json_at("items.0.agreement.look_percent") == "0"
}

test "opposite sides don't pass for agreement, if the study asks for look agreement"
    with scenarios {
  with_server(() => {
    (lab, cy) = strict_lab()
    trial = code_opposite_sides(lab)
    disputed = lab.results()
    expect disputed.text_at("items.0.status") == "disputed"
    expect disputed.json_at("items.0.agreement.percent") == "90"
    expect disputed.json_at("items.0.agreement.look_percent") == "0"

    _ = code(cy, trial, [(0, :right), (1100, :away)])
    expect lab.results().text_at("items.0.status") == "included"
    expect lab.results().text_at("items.0.accepted_observer") == "lab-bo"
    totals = lab.totals()
    expect totals.int_at("overall.test_totals.new_ms") == 0
    expect totals.int_at("overall.test_totals.familiar_ms") == 1000

    lax = lab.with_new_study(lax_protocol)
    _ = code_opposite_sides(lax)
    expect_opposite_sides_included(lax)
  })
}

test "look agreement is met exactly at its limit, and by seeing no look" with scenarios {
  with_server(() => {
    (lab, cy) = strict_lab()
    trials = lab.add_infant("B01", "6 months", [:new_left, :new_left, :new_left])
    for trial in trials[..2] { _ = code(lab.ann, trial, [(0, :left), (2000, :away)]) }
    _ = code(lab.bo, trials[0], [(0, :left), (1400, :away)])
    _ = code(lab.bo, trials[1], [(0, :left), (1399, :away)])
    lab.agree_on(trials[2], [(0, :away)])

    results = lab.results()
    for at, (status, look_percent) in [
      ("included", "70"),
      ("disputed", "69.95"),
      ("excluded", "null"),
    ] {
      expect results.text_at("items.{at}.status") == status
      expect results.json_at("items.{at}.agreement.look_percent") == look_percent
    }

    expect results.json_at("items.2.reasons")
      == `[{"criterion":"min_test_looking_ms","looking_ms":0,"limit":1000}]`

    _ = code(cy, trials[1], [(0, :right)])
    expect lab.results().json_at("items.1.reasons")
      == `[{"criterion":"max_codings","min_agreement_percent":90,"min_look_agreement_percent":70,"limit":3}]`
  })
}

test "the accepted coding is the closest of only those that the later one agrees with"
    with scenarios {
  with_server(() => {
    (lab, cy) = strict_lab()
    trial = lab.add_infant("B01", "6 months", [:new_left])[0]
    _ = code(lab.ann, trial, [(0, :left), (650, :away)])
    _ = code(lab.bo, trial, [(0, :left), (1400, :away)])
    _ = code(cy, trial, [(0, :left), (1000, :away)])

    compared = codings_of(lab.lead, trial)
    expect compared.int_at("agreement.1.score.agreed_ms") == 9650
    expect compared.json_at("agreement.1.score.look_percent") == "65"
    expect compared.int_at("agreement.2.score.agreed_ms") == 9600

    results = lab.results()
    expect results.text_at("items.0.status") == "included"
    expect results.text_at("items.0.accepted_observer") == "lab-bo"
    expect results.int_at("items.0.times.left_ms") == 1400
  })
}

// ## Time that nobody could see

// The observers agree on 60% of one trial, and neither could see the other.
pub fn code_with_unseen_trial(lab: Lab) {
  trials = lab.add_infant("B01", "6 months", [:new_left, :new_left])
  _ = code(lab.ann, trials[0], [(0, :left), (5000, :right)])
  _ = code(lab.bo, trials[0], [(0, :left), (3000, :right), (8000, :left)])
  lab.agree_on(trials[1], [(0, :uncodable)])
}

pub fn expect_unseen_trial_reports(lab: Lab) {
  score = `{"compared_ms":20000,"agreed_ms":16000,"percent":80,"look_percent":60,"kappa":0.2}`
  agreement = lab.agreement()
  expect agreement.json_at("overall") == score and agreement.json_at("pairs.0.score") == score

  results = lab.results()
  expect results.json_at("items.1.agreement")
    == `{"compared_ms":10000,"agreed_ms":10000,"percent":100,"look_percent":null,"kappa":null}`
  expect results.text_at("items.1.status") == "excluded"
  expect results.text_at("items.1.reasons.0.criterion") == "max_uncodable_percent"
  expect results.text_at("items.1.reasons.1.criterion") == "min_test_looking_ms"
}

test "a trial that nobody could see doesn't raise the study's kappa" with scenarios {
  with_server(() => {
    lab = new_lab().with_new_study(lax_protocol)
    code_with_unseen_trial(lab)
    expect_unseen_trial_reports(lab)
  })
}
