// Entering and correcting infants and their trials.
import tasks
import server/scenarios
import ../main { with_server }
import ../samples { usual }
import ./lab { discard, expect_refusal, lab_with_trial, new_lab, press }

test "observers see the trials, but not what they show or an infant's group" with scenarios {
  with_server(() => {
    lab = new_lab()
    _ = lab.add_infant("B01", "6 months", [:repeated, :new_left])
    expect lab.trials(lab.lead).text_at("items.1.shows") == "new_left"
    expect lab.infants().text_at("items.0.group") == "6 months"

    listed = lab.trials(lab.ann)
    expect listed.int_at("items.1.duration_ms") == 10_000 and not listed.contains("shows")
    expect lab.ann.get("{lab.path}/infants").status() == 403
  })
}

test "trials are entered with no gaps, and habituation trials come first" with scenarios {
  with_server(() => {
    lab = new_lab()
    _ = lab.add_infant("B01", "6 months", [:repeated, :repeated, :new_left])
    expect lab.put_trial("B02", 1, :repeated).status() == 404
    expect lab.put_trial("B01", 4, :new_left, duration_ms: 0).status() == 400
    expect lab.put_trial("B01", 5, :new_left).contains("trial_skipped")
    expect lab.put_trial("B01", 4, :repeated).contains("out_of_order")
    expect lab.put_trial("B01", 1, :new_left).contains("out_of_order")
    expect lab.put_trial("B01", 2, :new_right).status() == 204
  })
}

test "a trial or a group can be corrected only while nobody is coding it" with scenarios {
  with_server(() => {
    (lab, trial) = lab_with_trial()
    _ = press(lab.ann, trial, [(9000, :left)])
    expect lab.put_trial("B01", 1, :new_left).status() == 204  // This one changes nothing.
    expect lab.put_trial("B01", 1, :new_left, duration_ms: 8000).contains("coding_begun")
    expect lab.put_infant("B01", "other").contains("coding_begun")

    expect discard(lab.ann, trial).status() == 204
    expect lab.put_trial("B01", 1, :new_left, duration_ms: 8000).status() == 204
    expect lab.put_infant("B01", "other").status() == 204
  })
}

// ## Similar groups

test "a group that differs from another infant's only by case or spacing is refused"
    with scenarios {
  with_server(() => {
    lab = new_lab()
    _ = lab.add_infant("B01", "6 months", [])
    typed = [`"6 Months"`, `"6 months "`, `"  6 MONTHS "`, `"6  Months"`, `"6 Months\t"`]
    pasted = [`"6\u00a0months"`, `"6  months"`, `"6 months\t"`, `"\u00a06 Months\r\n"`]
    for slip in typed[..] + pasted {
      refused = lab.lead.put("{lab.path}/infants/B02", "\{\"group\": {slip}}")
      expect_refusal(refused, 409, "similar_group")
      expect refused.text_at("message").contains(`"6 months"`)
    }

    expect lab.infants().int_at("items.size") == 1

    // Leaving the space out makes another word.
    expect lab.put_infant("B02", "6months").status() == 204
    expect lab.take_back("B02").status() == 204

    // The only infant in a group can respell it, and another study has its own groups.
    expect lab.put_infant("B01", "6 Months").status() == 204
    expect lab.with_new_study(usual).put_infant("B02", "6 months").status() == 204
    expect lab.put_infant("B02", "6 Months").status() == 204
    expect lab.put_infant("B01", "6 months").contains("similar_group")

    for at, group in ["6Months", "été", "ÉTÉ", " old "] {
      expect lab.put_infant("C{at}", group).status() == 204
    }

    expect lab.put_infant("B03", "old").text_at("message").contains(`" old "`)
  })
}

test "of several spellings that are entered at the same time, one is accepted" with scenarios {
  with_server(() => {
    lab = new_lab()
    spellings = ["6 months", "6 Months", "6 months "]
    replies =
      simulate(only: [], () => tasks.map_index(3, i => lab.put_infant("B{i}", spellings[i])))
    expect replies.map(reply => Int(reply.status())).sorted() == [204, 409, 409]
  })
}
