import ./samples { disputed, excluded, included, usual }

fn reasons_for(criteria: InfantCriteria, trials: [JudgedTrial]) -> List<Reason> {
  assess(Protocol { ..usual, infant_exclusion: criteria }, trials).reasons
}

const strict = InfantCriteria { must_habituate: true, min_test_trials: 2, max_side_percent: 90 }

test "an infant isn't excluded while any trial needs coding" {
  waiting = disputed(each(:repeated, :new_left))
  outcome =
    assess(Protocol { ..usual, infant_exclusion: strict }, [included(:repeated, 900), waiting])
  expect outcome.status == :unsettled and outcome.reasons.is_empty()
}

test "an infant with no trials hasn't habituated, and favors no side" {
  expect reasons_for(strict, [])
    == [:must_habituate, :min_test_trials(TestTrials { included_trials: 0, limit: 2 })]
}

test "only included test trials count toward the minimum" {
  criteria = InfantCriteria { min_test_trials: 2 }
  trials = [included(:repeated, 1000), included(:new_left, 1000), excluded(:new_right)]
  expect reasons_for(criteria, trials)
    == [:min_test_trials(TestTrials { included_trials: 1, limit: 2 })]
  expect reasons_for(criteria, trials + [included(:familiar_both, 1000)]).is_empty()
}

test "a side's share leaves out excluded trials, and passes exactly at its limit" {
  criteria = InfantCriteria { max_side_percent: 50 }
  even = [included(:repeated, 1000), excluded(:repeated), included(:new_left, 0, 1000)]
  expect reasons_for(criteria, even).is_empty()
  expect reasons_for(criteria, even + [included(:new_both, 1)])
    == [:max_side_percent(Sides { left_ms: 1001, right_ms: 1000, limit: 50 })]
}
