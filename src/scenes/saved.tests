// Today's build opens the data that earlier builds saved.
import json
import server/scenarios { TestClient, start }
import ../looks { Gaze }
import ../main { with_saved_data }
import ../model
import ../protocol { Ms, Shows }
import ./agreement {
  code_opposite_sides, code_with_unseen_trial, expect_opposite_sides_included,
  expect_unseen_trial_reports,
}
import ./lab {
  Lab, code, codings_of, expect_same, habituating_over, lax_protocol, log_in, own_coding, press,
  side_biased,
}

// Logs everyone in to one of the saved studies, in the order that they were made. The one at 0 is
// `new_lab`'s own, which is empty.
fn saved_study(at: Int) -> Lab {
  (lead, ann, bo) = (log_in("lab"), log_in("lab-ann"), log_in("lab-bo"))
  Lab { path: "/studies/{lead.get("/studies").text_at("items.{at}.id")}", lead, ann, bo }
}

// ## From before look agreement

// The data folder that `enter_samples` left in a scene at commit 15cfa90, before there was any look
// agreement. No later build can make it, so neither it nor the samples may change.
const saved_v1 = embed "../../test/saved_v1/"

data Samples { unseen: Lab, opposite: Lab, under_way: Lab }

// This has bridged glances, habituation, a dispute that's settled and one that isn't, and a trial
// with one coding. Cy leaves with a draft. `second_group` is B02's.
fn code_under_way(lab: Lab, cy: TestClient, second_group: Str) {
  expect lab.add_observer("lab-cy").status() == 204
  first =
    lab.add_infant("B01", "6 months", List.filled(6, Shows.repeated) + [:new_right, :new_left])
  for at in 0..6 {
    end: Ms = if at < 3 { 8000 } else { 3000 }
    _ = code(lab.bo, first[at], [(500, :left), (1000, :away), (1150, :left), (end, :away)])
    _ = code(lab.ann, first[at], [(300, :left), (end + 100, :away)])
  }

  _ = code(cy, first[6], [(0, :left), (2000, :right)])
  _ = code(lab.bo, first[6], [(400, :left), (6000, :right)])
  _ = code(lab.ann, first[6], [(200, :left), (5800, :right)])
  for at, observer in [lab.ann, lab.bo, cy] { _ = code(observer, first[7], [(0, Gaze.all[at])]) }

  second = lab.add_infant("B02", second_group, [:new_left, :new_left])
  _ = code(lab.ann, second[0], [(1000, :left), (5000, :away)])
  expect press(cy, second[1], [(0, :left)]).status() == 204
  expect lab.remove_observer("lab-cy").status() == 204
}

// The saved ones have "6 Months" as their `second_group`.
fn enter_samples(people: Lab, cy: TestClient, second_group: Str) -> Samples {
  labs = List.filled_by(3, _ => people.with_new_study(lax_protocol))
  code_with_unseen_trial(labs[0])
  _ = code_opposite_sides(labs[1])
  code_under_way(labs[2], cy, second_group)
  Samples { unseen: labs[0], opposite: labs[1], under_way: labs[2] }
}

fn saved_samples() -> Samples {
  Samples { unseen: saved_study(1), opposite: saved_study(2), under_way: saved_study(3) }
}

// Every report that rests on the panels, apart from the names of groups.
fn Samples.reports(self) -> List<Text> {
  var reports = List<Text>()
  for lab in [@unseen, @opposite, @under_way] {
    for report in ["results", "needs-coding", "agreement", "infants/B01"] {
      reply = lab.lead.get("{lab.path}/{report}")
      expect reply.status() == 200
      reports.push(reply.body)
    }

    reports.push(lab.totals().json_at("overall"))
    listed = lab.trials(lab.lead)
    for at in 0..listed.int_at("items.size") {
      trial = lab.trial_path(listed.text_at("items.{at}.infant"), listed.int_at("items.{at}.trial"))
      reports.push(codings_of(lab.lead, trial).body)
    }
  }

  reports
}

test "saved studies get the new scores, and ask for no look agreement" with scenarios {
  with_saved_data(saved_v1, () => {
    for _ in 0..2 {
      start([])
      saved = saved_samples()
      expect_unseen_trial_reports(saved.unseen)
      expect_opposite_sides_included(saved.opposite)
    }
  })
}

test "saved studies report what they would if they were coded today" with scenarios {
  with_saved_data(saved_v1, () => {
    start([])
    saved = saved_samples()
    expect_same(
      saved.reports(),
      enter_samples(saved.unseen, log_in("lab-cy"), "9 months").reports(),
    )
  })
}

test "an upgrade that's cut short is finished by the next start" with scenarios {
  with_saved_data(saved_v1, () => {
    simulate(() => start([]))
    start([])
    panels = scenarios.stored_rows("panels")
    expect panels.size == 12 and panels.all(row => not row.value.contains(`"is_stale":true`))
    expect panels[0].value.contains(`"same_side_ms":6000`)
  })
}

// These are the answers of the build that saved it.
test "a saved study keeps its verdicts, its habituation trial and its looking totals"
    with scenarios {
  with_saved_data(saved_v1, () => {
    start([])
    lab = saved_samples().under_way
    results = lab.results()
    for at in 0..7 {
      expect results.text_at("items.{at}.status") == "included"
      expect results.text_at("items.{at}.accepted_observer") == "lab-bo"
    }

    expect results.text_at("items.7.reasons.0.criterion") == "max_codings"
    expect lab.infant("B01").json_at("habituation")
      == `{"status":"habituated","trial":6,"baseline_ms":22500,"window_ms":7500}`
    expect lab.totals().json_at("overall.test_totals")
      == `{"new_ms":4000,"familiar_ms":5600,"included_trials":1,"excluded_trials":1,"unsettled_trials":2}`
  })
}

test "each spelling of a group that was already split is still accepted" with scenarios {
  with_saved_data(saved_v1, () => {
    start([])
    lab = saved_samples().under_way
    expect lab.put_infant("B02", "6 Months").status() == 204  // This one changes nothing.
    expect lab.put_infant("B02", "6 MONTHS").contains("coding_begun")
    expect lab.put_infant("B03", "6 MONTHS").contains("similar_group")
    for group in ["6 Months", "6 months"] { expect lab.put_infant("B03", group).status() == 204 }
  })
}

test "a draft that outlasted its observer goes when they're added and removed again"
    with scenarios {
  with_saved_data(saved_v1, () => {
    start([])
    lab = saved_samples().under_way
    expect lab.put_trial("B02", 2, :new_right).contains("coding_begun")
    expect lab.add_observer("lab-cy").status() == 204
    expect lab.remove_observer("lab-cy").status() == 204
    expect lab.put_trial("B02", 2, :new_right).status() == 204
  })
}

// ## From before infants had criteria

// The data folder that a scene left at commit 941e46d, before any infant could be excluded. Its
// second study has `brief_protocol`, and C1 with the trials of `side_biased`. No later build can
// make it.
const saved_v2 = embed "../../test/saved_v2/"

// These are the answers of the build that saved it.
test "a study from before infants had criteria excludes none, and keeps every figure"
    with scenarios {
  with_saved_data(saved_v2, () => {
    start([])
    lab = saved_study(1)
    (infant, totals) = (lab.infant("C1"), lab.totals())
    expect lab.lead.get(lab.path).json_at("protocol.infant_exclusion")
      == `{"must_habituate":false,"min_test_trials":0,"max_side_percent":100}`
    expect infant.text_at("status") == "included" and infant.json_at("novelty_percent") == "90"
    expect infant.json_at("trials") == lab.results().json_at("items")
    for at, (_, left_ms, right_ms) in side_biased {
      expect infant.text_at("trials.{at}.status") == "included"
      expect infant.int_at("trials.{at}.times.left_ms") == left_ms
      expect infant.int_at("trials.{at}.times.right_ms") == right_ms
    }

    test_totals = `{"new_ms":4500,"familiar_ms":500,"included_trials":1,"excluded_trials":0,"unsettled_trials":0}`
    expect infant.json_at("habituation") == `{"status":"not_habituated"}`
    expect infant.json_at("test_totals") == test_totals
    for cohort in ["overall", "groups.9 months"] {
      expect totals.int_at("{cohort}.infants") == 1
      expect totals.int_at("{cohort}.habituated_infants") == 0
      expect totals.int_at("{cohort}.waiting_infants") == 0
      expect totals.json_at("{cohort}.test_totals") == test_totals
    }

    expect lab.agreement().json_at("overall")
      == `{"compared_ms":30000,"agreed_ms":30000,"percent":100,"look_percent":100,"kappa":1}`
  })
}

// ## From before anything could be taken back

// The data folder that a scene left at commit 8bc6340, before anything could be taken back. In its
// second study, C1 has 100 uncoded `repeated` trials, of 1,001 to 1,100 ms.
const saved_v3 = embed "../../test/saved_v3/"

test "a study from before anything could be taken back keeps its trials in order" with scenarios {
  with_saved_data(saved_v3, () => {
    start([])
    saved_study(1).expect_trials("C1", List.filled_by(100, at => (Shows.repeated, 1001 + at)))
  })
}

test "taking back the first of a saved infant's 100 trials makes room for another" with scenarios {
  with_saved_data(saved_v3, () => {
    start([])
    lab = saved_study(1)
    expect lab.take_back("C1/trials/1").status() == 204
    left = List.filled_by(99, at => (Shows.repeated, 1002 + at))
    lab.expect_trials("C1", left)

    expect lab.put_trial("C1", 100, :new_left).status() == 204
    start([])
    lab.expect_trials("C1", left + [(Shows.new_left, 10_000)])
  })
}

// ## From before five slips were refused

// The data folder that a scene left at commit 2b29575, which no later build can make. Its second
// study needs 120 trials for habituation. F1's coded trial was their second, until the first was
// taken back, and F2's group is F1's with two spaces.
const saved_v4 = embed "../../test/saved_v4/"

// These are the answers of the build that saved it.
test "a saved study with slips that are now refused reports what it did" with scenarios {
  with_saved_data(saved_v4, () => {
    start([])
    lab = saved_study(1)
    expect lab.lead.get(lab.path).json_at("protocol") == json.encode(habituating_over(60, 60))
    expect lab.results().json_at("items")
      == `[{"infant":"F1","trial":1,"shows":"repeated","status":"included","coded_by":["lab-ann","lab-bo"],"agreement":{"compared_ms":10000,"agreed_ms":10000,"percent":100,"look_percent":100,"kappa":1},"accepted_observer":"lab-ann","times":{"duration_ms":10000,"left_ms":8000,"right_ms":0,"away_ms":2000,"uncodable_ms":0},"reasons":[]}]`
    expect own_coding(lab.ann, lab.trial_path("F1", 1)).int_at("times.left_ms") == 8000
    expect lab.export().body
      == "{model.export_header}F1,6 months,included,,,0,0,0,0,\r\nF2,6  months,included,,,0,0,0,0,\r\n"

    group = `{"infants":1,"habituated_infants":0,"waiting_infants":0,"test_totals":{"new_ms":0,"familiar_ms":0,"included_trials":0,"excluded_trials":0,"unsettled_trials":0},"preference":{"included_infants":1,"excluded_infants":0,"unsettled_infants":0,"n":0,"mean":null,"sd":null}}`
    expect lab.totals().json_at("groups") == "\{\"6 months\":{group},\"6  months\":{group}}"
    expect lab.totals().json_at("overall") == group.replace(`infants":1`, `infants":2`)

    _ = lab.add_infant("F3", "6 months", [:repeated])
    _ = lab.add_infant("F4", "6  months", [:repeated])
  })
}
