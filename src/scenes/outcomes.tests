// Infants' outcomes and preferences, in their reports, the totals and the export.
import server/scenarios
import ../main { with_server }
import ../model
import ../protocol { InfantCriteria, Ms }
import ./lab { Lab, Looked, expect_refusal, habituates, new_lab, side_biased, sign_up }

const every_criterion = InfantCriteria {
  must_habituate: true,
  min_test_trials: 2,
  max_side_percent: 90,
}

// A3 looks far longer than the others, and mostly at the familiar picture.
fn add_six_month_olds(lab: Lab) {
  looking: List<(Text, Ms, Ms)> = [("A1", 1500, 500), ("A2", 1000, 500), ("A3", 2000, 8000)]
  for (infant, new_ms, familiar_ms) in looking {
    tests: List<Looked> = [(:new_left, new_ms, familiar_ms), (:new_right, familiar_ms, new_ms)]
    lab.add_coded_infant(infant, "6 months", habituates + tests)
  }
}

// The last trial is excluded for too little looking.
const loses_a_trial: List<Looked> = [
  (:new_both, 3000, 3000),
  (:familiar_both, 2000, 2000),
  (:new_both, 3000, 3000),
  (:familiar_both, 400, 400),
]

fn lab_with_two_groups() -> Lab {
  lab = new_lab().with_criteria(every_criterion)
  lab.add_coded_infant("C1", "9 months", side_biased)
  lab.add_coded_infant("B1", "9 months", habituates + loses_a_trial)
  add_six_month_olds(lab)
  lab
}

test "each infant has their own preference, however long they looked" with scenarios {
  with_server(() => {
    lab = new_lab().with_criteria(every_criterion)
    add_six_month_olds(lab)
    for (infant, percent) in [("A1", "75"), ("A2", "66.66"), ("A3", "20")] {
      lab.expect_outcome(infant, "included", percent)
    }

    lab.expect_preference("groups.6 months", 3, "53.8867 29.6415")
    expect lab.totals().int_at("groups.6 months.test_totals.new_ms") == 9000
    expect lab.totals().int_at("groups.6 months.test_totals.familiar_ms") == 18_000
  })
}

test "losing a familiar trial doesn't pass for liking the new picture" with scenarios {
  with_server(() => {
    lab = new_lab().with_criteria(every_criterion)
    lab.add_coded_infant("B1", "9 months", habituates + loses_a_trial)
    lab.expect_outcome("B1", "included", "60")
    lab.expect_preference("groups.9 months", 1, "60.0000 null")
  })
}

// README.md warns of this.
test "the last key press lasts to the trial's end, even if its duration was mistyped"
    with scenarios {
  with_server(() => {
    lab = new_lab()
    for (infant, duration_ms, percent) in [("A1", 10_000, "30"), ("A2", 100_000, "93")] {
      _ = lab.add_infant(infant, "6 months", [])
      expect lab.put_trial(infant, 1, :new_left, duration_ms).status() == 204
      lab.agree_on(lab.trial_path(infant, 1), [(0, :right), (7000, :left)])
      lab.expect_outcome(infant, "included", percent)
    }

    expect_refusal(lab.put_trial("A2", 1, :new_left, 10_000), 409, "coding_begun")
  })
}

test "an infant is unsettled from when a trial is entered until it's coded" with scenarios {
  with_server(() => {
    lab = new_lab().with_criteria(every_criterion)
    add_six_month_olds(lab)
    expect lab.put_trial("A1", 5, :new_left).status() == 204
    lab.expect_outcome("A1", "unsettled", "null")
    expect lab.totals().int_at("groups.6 months.preference.unsettled_infants") == 1
    lab.expect_preference("groups.6 months", 2, "43.3300 32.9936")

    lab.agree_on(lab.trial_path("A1", 5), [(0, :left), (1000, :right), (2000, :away)])
    lab.expect_outcome("A1", "included", "66.66")
    lab.expect_preference("groups.6 months", 3, "51.1067 26.9392")
  })
}

test "an excluded infant has a reason for each criterion failed, and keeps their trials"
    with scenarios {
  with_server(() => {
    lab = new_lab().with_criteria(every_criterion)
    lab.add_coded_infant("C1", "9 months", side_biased)
    report = lab.infant("C1")
    expect report.text_at("status") == "excluded" and report.int_at("reasons.size") == 3
    expect report.json_at("reasons.0") == `{"criterion":"must_habituate"}`
    expect report.json_at("reasons.1")
      == `{"criterion":"min_test_trials","included_trials":1,"limit":2}`
    expect report.json_at("reasons.2")
      == `{"criterion":"max_side_percent","left_ms":13500,"right_ms":500,"limit":90}`
    expect report.json_at("novelty_percent") == "90"
    for at in 0..3 { expect report.text_at("trials.{at}.status") == "included" }
  })
}

test "an excluded infant is left out of the preference, but not the test totals" with scenarios {
  with_server(() => {
    lab = lab_with_two_groups()
    totals = lab.totals()
    expect totals.int_at("groups.9 months.test_totals.new_ms") == 16_500
    expect totals.int_at("groups.9 months.test_totals.familiar_ms") == 4500
    expect totals.json_at("groups.9 months.preference")
      == `{"included_infants":1,"excluded_infants":1,"unsettled_infants":0,"n":1,"mean":60,"sd":null}`
    lab.expect_preference("overall", 4, "55.4150 24.3944")
  })
}

test "only the lead gets the export, which has a row for every infant in order" with scenarios {
  with_server(() => {
    lab = lab_with_two_groups()
    _ = lab.add_infant("D1", `twins, "late"`, [:repeated])
    expect lab.put_trial("A1", 5, :new_left).status() == 204
    expect lab.export().body.contains("\nA1,6 months,unsettled,,2,3000,2,1000,2,\r\n")

    lab.agree_on(lab.trial_path("A1", 5), [(0, :left), (1000, :right), (2000, :away)])
    expect lab.ann.get("{lab.path}/export").status() == 403
    expect sign_up("outsider").get("{lab.path}/export").status() == 404

    export = lab.export()
    expect export.status() == 200 and export.header("content-type") == "text/csv; charset=utf-8"
    rows = [
      "A1,6 months,included,,2,4000,3,2000,3,66.66",
      "A2,6 months,included,,2,2000,2,1000,2,66.66",
      "A3,6 months,included,,2,4000,2,16000,2,20.00",
      "B1,9 months,included,,2,12000,2,4000,1,60.00",
      "C1,9 months,excluded,must_habituate;min_test_trials;max_side_percent,,4500,1,500,1,90.00",
      `D1,"twins, ""late""",unsettled,,,0,0,0,0,`,
    ]

    expect export.body == "{model.export_header}{rows.join("\r\n")}\r\n"
  })
}

test "a study that limits only side bias keeps an infant who's exactly at the limit"
    with scenarios {
  with_server(() => {
    lab = new_lab().with_criteria(InfantCriteria { max_side_percent: 90 })
    expect lab.export().body == model.export_header
    lab.expect_preference("overall", 0, "null null")

    lab.add_coded_infant("E1", "6 months", [(:repeated, 500, 4500), (:new_left, 500, 4500)])
    lab.add_coded_infant("E2", "6 months", [(:repeated, 500, 4501), (:new_left, 500, 4500)])
    lab.add_coded_infant("E3", "6 months", [(:new_both, 2000, 2000)])
    lab.add_coded_infant("E4", "6 months", [])
    lab.expect_outcome("E1", "included", "10")
    for infant in ["E3", "E4"] { lab.expect_outcome(infant, "included", "null") }
    expect lab.infant("E2").text_at("status") == "excluded"
    expect lab.infant("E2").json_at("reasons")
      == `[{"criterion":"max_side_percent","left_ms":1000,"right_ms":9001,"limit":90}]`
    expect lab.totals().int_at("overall.preference.included_infants") == 3
    lab.expect_preference("overall", 1, "10.0000 null")
  })
}
