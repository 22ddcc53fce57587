// Taking back an infant or a trial that was entered by mistake.
import tasks
import server/scenarios { kill, start }
import ../looks { Gaze }
import ../main { with_server }
import ../model
import ../protocol { Criteria, InfantCriteria, Protocol, Shows }
import ../samples { usual }
import ./lab {
  Lab, brief_protocol, code, codings_of, discard, expect_refusal, finish, habituates,
  lab_with_trial, new_lab, own_coding, press, sign_up,
}

// The lead is told why, and nothing is saved.
fn expect_too_late(lab: Lab, entry: Str) {
  saved = scenarios.stored_rows()
  expect_refusal(lab.take_back(entry), 409, "coding_begun")
  expect scenarios.stored_rows() == saved
}

// The lead is told that it's a later trial's coding that's in the way, and nothing is saved.
fn expect_later_coding(lab: Lab, trial: Str) {
  expect_too_late(lab, trial)
  expect lab.take_back(trial).text_at("message").contains("later trial")
}

// ## Infants

test "taking back an infant leaves the store as if they'd never been entered" with scenarios {
  with_server(() => {
    lab = new_lab()
    for infant in ["B", "B10"] { lab.add_coded_infant(infant, "6 months", habituates) }
    lab.with_new_study(usual).add_coded_infant("B1", "6 months", habituates)
    saved = scenarios.stored_rows()

    _ = lab.add_infant("B1", "9 months", [:repeated, :new_left])
    expect lab.take_back("B1").status() == 204
    expect scenarios.stored_rows() == saved
    expect lab.take_back("B1").status() == 404
  })
}

test "an infant can't be taken back while any of their trials has a draft or a coding"
    with scenarios {
  with_server(() => {
    lab = new_lab()
    drafted = lab.add_infant("B1", "6 months", [:repeated, :new_left])[1]
    _ = press(lab.ann, drafted, [(0, :left)])
    expect_too_late(lab, "B1")
    expect discard(lab.ann, drafted).status() == 204
    expect lab.take_back("B1").status() == 204

    coded = lab.add_infant("B2", "6 months", [:repeated, :new_left])[1]
    _ = code(lab.ann, coded, [(0, :left)])
    expect lab.remove_observer("lab-ann").status() == 204
    expect_too_late(lab, "B2")
  })
}

test "an infant who's taken back as they're coded or given a trial leaves nothing behind"
    with scenarios {
  with_server(() => {
    (lab, trial) = lab_with_trial()
    replies = simulate(only: [], () => tasks.map_index(3, i => match i {
      0 => lab.take_back("B01")
      1 => press(lab.ann, trial, [(0, :left)])
      else => lab.put_trial("B01", 2, :new_left)
    }))

    statuses = replies.map(reply => Int(reply.status()))
    rows = ["infants", "trials", "drafts"].map(name => scenarios.stored_rows(name).size)
    if statuses[0] == 204 {
      expect statuses[1] == 404 and rows == [0, 0, 0]
    } else {
      expect statuses == [409, 204, 204] and rows == [1, 2, 1]
    }
  })
}

// ## Trials

test "a trial can't be taken back while it has a draft or a coding" with scenarios {
  with_server(() => {
    lab = new_lab()
    trials = lab.add_infant("B1", "6 months", List.filled(4, Shows.new_left))
    lab.agree_on(trials[0], [(0, :left)])
    lab.agree_on(trials[1], [(0, :uncodable)])
    _ = code(lab.ann, trials[2], [(0, :left)])
    _ = press(lab.bo, trials[3], [(0, :left)])
    for number in 1..=4 { expect_too_late(lab, "B1/trials/{number}") }

    expect lab.remove_observer("lab-bo").status() == 204
    expect lab.take_back("B1/trials/4").status() == 204
  })
}

test "trials that have moved down are coded under their new numbers, and stay hidden"
    with scenarios {
  with_server(() => {
    lab = new_lab()
    trials = lab.add_infant("B1", "6 months", [:repeated, :new_left, :new_right])
    expect lab.take_back("B1/trials/1").status() == 204
    coding = code(lab.ann, trials[0], [(0, :left)])
    _ = code(lab.bo, trials[1], [(0, :right)])
    _ = press(lab.ann, trials[1], [(500, :right)])

    lab.expect_trials("B1", [(:new_left, 10_000), (:new_right, 10_000)])
    expect lab.listed_trials(lab.ann, "B1").filter_map(listed => listed.your_coding)
      == [:finished, :draft]
    expect own_coding(lab.ann, trials[0]).body == coding.body
    expect own_coding(lab.ann, trials[2]).status() == 404
    expect codings_of(lab.bo, trials[0]).status() == 403
    expect codings_of(lab.ann, trials[1]).status() == 403

    expect press(lab.ann, trials[0], [(0, :right)]).status() == 409
    expect lab.put_trial("B1", 1, :new_both).contains("coding_begun")
    expect_too_late(lab, "B1/trials/1")
    expect finish(lab.ann, trials[1]).int_at("times.right_ms") == 9500
    expect lab.infant("B1").int_at("test_totals.new_ms") == 10_000
  })
}

test "a trial can't be taken back from under observers who are coding a later one" with scenarios {
  with_server(() => {
    lab = new_lab().with_new_study(brief_protocol)
    trials = lab.add_infant("A1", "6 months", [:repeated, :new_left, :new_right])
    for observer in [lab.ann, lab.bo] { _ = press(observer, trials[1], [(0, :left)]) }
    expect_later_coding(lab, "A1/trials/1")

    lab.agree_on(trials[1], [(2000, :right), (9000, :away)])
    expect lab.infant("A1").int_at("test_totals.new_ms") == 2000
    expect lab.infant("A1").int_at("test_totals.familiar_ms") == 7000
    expect lab.take_back("A1/trials/3").status() == 204
  })
}

test "a later trial's draft is in the way until it's discarded, or its observer is removed"
    with scenarios {
  with_server(() => {
    lab = new_lab().with_new_study(brief_protocol)
    trials = lab.add_infant("B1", "6 months", List.filled(3, Shows.repeated))
    for at in 1..3 {
      _ = lab.put_trial("B1", at + 1, :repeated, 10_000 - 1000 * at)
    }

    _ = press(lab.ann, trials[2], [(0, :left)])
    for number in 1..=2 { expect_later_coding(lab, "B1/trials/{number}") }

    expect discard(lab.ann, trials[2]).status() == 204
    _ = press(lab.bo, trials[1], [(0, :left)])
    expect_later_coding(lab, "B1/trials/1")

    expect lab.remove_observer("lab-bo").status() == 204
    expect lab.add_observer("lab-bo").status() == 204
    expect lab.take_back("B1/trials/1").status() == 204
    lab.expect_trials("B1", [(:repeated, 9000), (:repeated, 8000)])
  })
}

test "a trial between coded ones can't be taken back, but is settled as uncodable" with scenarios {
  with_server(() => {
    lab = new_lab().with_new_study(brief_protocol)
    trials = lab.add_infant("C1", "6 months", List.filled(3, Shows.repeated))
    lab.agree_on(trials[0], [(0, :left), (8000, :away)])
    lab.agree_on(trials[2], [(0, :left), (2000, :away)])
    expect_later_coding(lab, "C1/trials/2")
    lab.expect_outcome("C1", "unsettled", "null")

    lab.agree_on(trials[1], [(0, :uncodable)])
    lab.expect_outcome("C1", "included", "null")
    expect lab.infant("C1").text_at("trials.1.status") == "excluded"
    expect lab.infant("C1").json_at("habituation")
      == `{"status":"habituated","trial":3,"baseline_ms":8000,"window_ms":2000}`
  })
}

test "a study that keeps uncodable trials excludes a stray only when its codings disagree"
    with scenarios {
  with_server(() => {
    exclusion = Criteria { ..usual.exclusion, max_uncodable_percent: 100, max_codings: 2 }
    lab = new_lab().with_new_study(Protocol { ..brief_protocol, exclusion })
    for (infant, second_gaze) in [("C1", Gaze.uncodable), ("C2", :away)] {
      trials = lab.add_infant(infant, "6 months", List.filled(3, Shows.repeated))
      for at in [0, 2] { lab.agree_on(trials[at], [(0, :left)]) }
      _ = code(lab.ann, trials[1], [(0, :uncodable)])
      _ = code(lab.bo, trials[1], [(0, second_gaze)])
    }

    // README.md warns of the first.
    expect lab.infant("C1").text_at("habituation.status") == "habituated"
    expect lab.infant("C2").text_at("trials.1.reasons.0.criterion") == "max_codings"
    expect lab.infant("C2").text_at("habituation.status") == "not_habituated"
  })
}

test "an infant stays with no trials left, and can be given new ones" with scenarios {
  with_server(() => {
    lab = new_lab()
    _ = lab.add_infant("B1", "6 months", [:new_left, :new_left])
    for _ in 0..2 { expect lab.take_back("B1/trials/1").status() == 204 }
    expect lab.infant("B1").json_at("trials") == "[]"

    expect lab.put_trial("B1", 2, :new_left).contains("trial_skipped")
    expect lab.put_trial("B1", 1, :repeated).status() == 204
    lab.expect_trials("B1", [(:repeated, 10_000)])
  })
}

test "whatever fails, each retried request takes back just one trial" with scenarios {
  with_server(() => {
    lab = new_lab()
    _ = lab.add_infant("B1", "6 months", [:repeated, :repeated, :new_left])
    keys = ["one", "two", "one"]
    replies = simulate(() => tasks.map_index(3, i => lab.take_back_once("B1/trials/1", keys[i])))
    if replies[0].end is :status(204) and replies[1].end is :status(204) {
      lab.expect_trials("B1", [(:new_left, 10_000)])
    }

    for key in keys {
      expect lab.take_back_once("B1/trials/1", key).status() == 204
    }

    lab.expect_trials("B1", [(:new_left, 10_000)])
  })
}

test "a trial that's taken back as it's coded either goes or keeps its draft" with scenarios {
  with_server(() => {
    (lab, trial) = lab_with_trial()
    replies = simulate(only: [], () => tasks.map_index(2, i => match i {
      0 => lab.take_back("B01/trials/1")
      else => press(lab.ann, trial, [(0, :left)])
    }))

    statuses = replies.map(reply => Int(reply.status()))
    rows = ["trials", "drafts"].map(name => scenarios.stored_rows(name).size)
    expect (statuses == [204, 404] and rows == [0, 0])
      or (statuses == [409, 204] and rows == [1, 1])
  })
}

test "a trial that's taken back as a later one is coded never moves a draft" with scenarios {
  with_server(() => {
    lab = new_lab()
    trials = lab.add_infant("B1", "6 months", [:repeated, :new_left, :new_right])
    replies = simulate(only: [], () => tasks.map_index(3, i => match i {
      0 => lab.take_back("B1/trials/1")
      1 => press(lab.ann, trials[1], [(0, :left)])
      else => press(lab.bo, trials[1], [(0, :left)])
    }))

    expect replies[0].status() is 204 | 409
    expect lab.listed_trials(lab.lead, "B1").size == if replies[0].status() == 204 { 2 } else { 3 }
    for observer in [lab.ann, lab.bo] {
      expect finish(observer, trials[1]).int_at("times.left_ms") == 10_000
    }
  })
}

// ## A whole study

test "a study's slips are taken back one by one, and stay so after a restart" with scenarios {
  with_server(() => {
    lab = new_lab().with_criteria(InfantCriteria { must_habituate: true })

    // A1 is given a fifth trial that never ran.
    lab.add_coded_infant(
      "A1",
      "6 months",
      habituates + [(:new_left, 1500, 500), (:new_right, 500, 1500)],
    )
    agreement = lab.agreement().body
    expect lab.put_trial("A1", 5, :new_left).status() == 204
    lab.expect_outcome("A1", "unsettled", "null")
    lab.expect_preference("groups.6 months", 0, "null null")

    expect lab.take_back("A1/trials/5").status() == 204
    lab.expect_outcome("A1", "included", "75")
    lab.expect_preference("groups.6 months", 1, "75.0000 null")
    expect lab.needs_coding().int_at("items.size") == 0
    expect lab.agreement().body == agreement
    expect lab.take_back("A1/trials/5").status() == 404

    // Two of B1's habituation trials go, the second by a request that's repeated.
    _ = lab.add_infant("B1", "6 months", [])
    for at, shows in [Shows.repeated, :repeated, :repeated, :new_left] {
      expect lab.put_trial("B1", at + 1, shows, 10_000 - 1000 * at).status() == 204
    }

    expect lab.take_back("B1/trials/2").status() == 204
    lab.expect_trials("B1", [(:repeated, 10_000), (:repeated, 8000), (:new_left, 7000)])

    for _ in 0..2 {
      expect lab.take_back_once("B1/trials/1", "k").status() == 204
    }

    lab.expect_trials("B1", [(:repeated, 8000), (:new_left, 7000)])

    // B10 is first entered with a letter O, and with their group misspelled.
    _ = lab.add_infant("B1O", "9 Months", [])
    expect lab.totals().int_at("overall.preference.excluded_infants") == 1
    expect_refusal(lab.put_infant("B10", "9 months"), 409, "similar_group")

    expect lab.take_back("B1O").status() == 204
    expect lab.infant("B1O").status() == 404
    expect not lab.totals().contains("9 Months")
    expect lab.totals().int_at("overall.preference.excluded_infants") == 0
    _ = lab.add_infant("B10", "9 months", [:repeated])

    // Only the lead can take anything back, and only what's there.
    outsider = sign_up("outsider")
    saved = scenarios.stored_rows()
    for entry in ["B10", "B10/trials/1"] {
      expect lab.ann.delete("{lab.path}/infants/{entry}").status() == 403
      expect outsider.delete("{lab.path}/infants/{entry}").status() == 404
    }

    for entry in ["B10/trials/2", "Z9", "Z9/trials/1"] {
      expect lab.take_back(entry).status() == 404
    }

    expect scenarios.stored_rows() == saved

    // B1's code can be used again, and brings none of the old trials with it.
    expect lab.take_back("B1").status() == 204
    waiting = lab.needs_coding()
    expect waiting.int_at("items.size") == 1 and waiting.text_at("items.0.infant") == "B10"
    _ = lab.add_infant("B1", "9 months", [])
    lab.expect_trials("B1", [])

    rows = [
      "A1,6 months,included,,2,3000,2,1000,2,75.00",
      "B1,9 months,excluded,must_habituate,,0,0,0,0,",
      "B10,9 months,unsettled,,,0,0,0,0,",
    ]

    export = "{model.export_header}{rows.join("\r\n")}\r\n"
    expect lab.export().body == export
    kill()
    start([])
    expect lab.export().body == export
  })
}
