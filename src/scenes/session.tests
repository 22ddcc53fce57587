// One session that crosses several topics, in which each step builds on those before it.
import json
import server/scenarios { anonymous }
import ../main { with_server }
import ../protocol { HabituationRule, InfantCriteria, Protocol, Shows }
import ./lab {
  Lab, brief_protocol, code, expect_refusal, log_in, new_lab, post_study, press, sign_up,
}

fn expect_export_row(lab: Lab, row: Str) { expect lab.export().body.contains("\n{row}\r\n") }

test "a lab's session gives the same answers from its first slip to its last study" with scenarios {
  with_server(() => {
    protocol = Protocol { ..brief_protocol, min_look_agreement_percent: 70 }
    lab = new_lab().with_new_study(protocol)

    // Each bad entry, and each late take-back, is refused for its own reason.
    drafted = lab.add_infant("A1", "6 months", [:repeated, :new_left, :new_right])
    for trial in drafted[1..] { expect press(lab.ann, trial, [(0, :left)]).status() == 204 }
    for (number, error) in [(5, "trial_skipped"), (3, "out_of_order"), (2, "coding_begun")] {
      expect_refusal(lab.put_trial("A1", number, :repeated), 409, error)
    }

    for number in [2, 3] {
      refused = lab.take_back("A1/trials/{number}")
      expect_refusal(refused, 409, "coding_begun")
      expect refused.text_at("message").contains("later trial") == (number == 2)
    }

    // B1's trials end up in slots that aren't their numbers.
    trials = lab.add_infant("B1", "6 months", List.filled(3, Shows.new_left))
    for number in [1, 2] { expect lab.take_back("B1/trials/{number}").status() == 204 }
    expect lab.put_trial("B1", 1, :repeated, 9000).status() == 204
    expect lab.put_trial("B1", 2, :new_right, 8000).status() == 204
    for observer in [lab.ann, lab.bo] {
      expect code(observer, trials[1], [(0, :left), (2000, :right), (8000, :away)]).json_at("times")
        == `{"duration_ms":8000,"left_ms":2000,"right_ms":6000,"away_ms":0,"uncodable_ms":0}`
    }

    expect lab.infant("B1").text_at("trials.0.status") == "too_few_codings"
    expect lab.infant("B1").text_at("trials.1.status") == "included"
    waiting = lab.needs_coding()  // A1's three come first.
    expect waiting.int_at("items.size") == 4 and waiting.text_at("items.2.infant") == "A1"
    expect waiting.text_at("items.3.infant") == "B1" and waiting.int_at("items.3.trial") == 1

    // The export, B1's report and the totals agree.
    expect_export_row(lab, "B1,6 months,unsettled,,,6000,1,2000,1,")
    lab.agree_on(trials[0], [(0, :left)])
    expect_export_row(lab, "B1,6 months,included,,,6000,1,2000,1,75.00")
    lab.expect_outcome("B1", "included", "75")
    lab.expect_preference("overall", 1, "75.0000 null")
    expect lab.totals().int_at("overall.preference.unsettled_infants") == 1

    // A bad body or query is refused before anything else is looked at.
    outsider = sign_up("outsider")
    expect outsider.call("DELETE", "{lab.path}/infants/A1", `{"trial": 1}`).status() == 400
    expect outsider.delete("{lab.path}/infants/A1").status() == 404
    large = json.object().put("note", "x".repeat(69_989)).finish()
    expect large.size == 70_000
    expect lab.lead.call("DELETE", drafted[0], large).status() == 413
    expect lab.ann.post("{drafted[1]}/coding/finish", large).status() == 400
    for query in ["limit=0", "limit=1001", "status=settled"] {
      expect lab.lead.get("{lab.path}/results?{query}").status() == 400
    }

    // Logging out ends only that token.
    again = log_in("lab")
    expect again.post("/logout", "").status() == 204
    expect again.get("/studies").status() == 401 and lab.lead.get("/studies").status() == 200
    expect anonymous().get("/healthz").status() == 200

    // Two protocols that no infant can meet are accepted. README.md warns of them.
    no_share = HabituationRule { ..protocol.habituation, share_percent: 0 }
    second = lab.with_new_study(Protocol { ..protocol, habituation: no_share })
    repeated = second.add_infant("C1", "6 months", [:repeated, :repeated])
    second.agree_on(repeated[0], [(0, :left)])
    second.agree_on(repeated[1], [(0, :away)])
    expect second.infant("C1").text_at("habituation.status") == "not_habituated"

    infant_exclusion = InfantCriteria { must_habituate: true, min_test_trials: 100 }
    expect post_study(lab.lead, "Third", Protocol { ..protocol, infant_exclusion }).status() == 201
  })
}
