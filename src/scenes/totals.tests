// A study's totals, overall and for each group.
import server/scenarios
import ../main { with_server }
import ../protocol { Shows }
import ./lab { code, new_lab }

test "each group's totals have the included test trials of its own infants" with scenarios {
  with_server(() => {
    lab = new_lab()
    first = lab.add_infant("B1", "young", List.filled(4, Shows.repeated) + [Shows.new_left])
    for at in 0..4 {
      lab.agree_on(first[at], [(0, :left), (if at < 2 { 8000 } else { 500 }, :away)])
    }

    lab.agree_on(first[4], [(0, :left), (6000, :right), (8000, :away)])

    second = lab.add_infant("B10", "young", [:new_right, :new_left, :new_left])
    lab.agree_on(second[0], [(0, :left), (100, :right), (1100, :away)])
    lab.agree_on(second[1], [(5000, :left)])
    _ = code(lab.ann, second[2], [(0, :left)])

    third = lab.add_infant("B2", "old", [:familiar_both])
    lab.agree_on(third[0], [(0, :right)])

    reply = lab.totals()
    expect reply.int_at("groups.young.infants") == 2
      and reply.int_at("groups.young.habituated_infants") == 1
    expect reply.json_at("groups.young.test_totals")
      == `{"new_ms":7000,"familiar_ms":2100,"included_trials":2,"excluded_trials":1,"unsettled_trials":1}`
    expect reply.int_at("groups.old.test_totals.familiar_ms") == 10_000
    expect reply.int_at("overall.infants") == 3
      and reply.int_at("overall.test_totals.familiar_ms") == 12_100
    expect lab.infant("B10").int_at("test_totals.new_ms") == 1000
  })
}

test "the totals count the infants whose habituation is waiting for a coding" with scenarios {
  with_server(() => {
    lab = new_lab()
    trial = lab.add_infant("B01", "young", [:repeated])[0]
    waiting = lab.totals()
    for cohort in ["overall", "groups.young"] {
      expect waiting.int_at("{cohort}.infants") == 1
      expect waiting.int_at("{cohort}.habituated_infants") == 0
      expect waiting.int_at("{cohort}.waiting_infants") == 1
    }

    // A test trial that needs coding doesn't hold up habituation.
    _ = lab.add_infant("B02", "old", [:new_left])
    expect lab.totals().int_at("groups.old.waiting_infants") == 0

    lab.agree_on(trial, [(0, :left)])
    expect lab.totals().int_at("overall.waiting_infants") == 0
  })
}
