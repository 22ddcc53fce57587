import ./samples { disputed, excluded, included, usual }

fn reasons_for(criteria: InfantCriteria, trials: [JudgedTrial]) -> List<Reason> {
  assess(Protocol { ..usual, infant_exclusion: criteria }, trials).reasons
}

const strict = InfantCriteria { must_habituate: true, min_test_trials: 2, max_side_percent: 90 }

test "an infant isn't excluded while any trial needs coding" {
  waiting = disputed(each(:repeated, :new_left))
  outcome =
    assess(Protocol { ..usual, infant_exclusion: strict }, [included(:repeated, 900), waiting])
  expect outcome.status == :unsettled and outcome.reasons.is_empty()
}

test "an infant with no trials hasn't habituated, and favors no side" {
  expect reasons_for(strict, [])
    == [:must_habituate, :min_test_trials(TestTrials { included_trials: 0, limit: 2 })]
}

test "only included test trials count toward the minimum" {
  criteria = InfantCriteria { min_test_trials: 2 }
  trials = [included(:repeated, 1000), included(:new_left, 1000), excluded(:new_right)]
  expect reasons_for(criteria, trials)
    == [:min_test_trials(TestTrials { included_trials: 1, limit: 2 })]
  expect reasons_for(criteria, trials + [included(:familiar_both, 1000)]).is_empty()
}

test "a side's share leaves out excluded trials, and passes exactly at its limit" {
  criteria = InfantCriteria { max_side_percent: 50 }
  even = [included(:repeated, 1000), excluded(:repeated), included(:new_left, 0, 1000)]
  expect reasons_for(criteria, even).is_empty()
  expect reasons_for(criteria, even + [included(:new_both, 1)])
    == [:max_side_percent(Sides { left_ms: 1001, right_ms: 1000, limit: 50 })]
}

fn novelty_in(trials: [JudgedTrial]) -> F64? { assess(usual, trials).novelty_percent() }

test "there's no novelty preference unless both pictures were shown, and one got a look" {
  expect novelty_in([included(:repeated, 1000), included(:new_both, 1000)]) is none
  expect novelty_in([excluded(:new_left), included(:familiar_both, 1000)]) is none
  expect novelty_in([included(:new_left, 0)]) is none
  expect novelty_in([included(:new_left, 1)]) == 100.0
  expect novelty_in([included(:new_right, 1)]) == 0.0
}

test "nothing is rounded before the share is" {
  // N is 1/3 and F is 1/2.
  new = [included(:new_both, 1), included(:new_both, 0), included(:new_both, 0)]
  expect novelty_in(new + [included(:familiar_both, 1), included(:familiar_both, 0)]) == 40.0
}

type Few = Int where 1 <= it <= 5
type Brief = Int where 1 <= it <= 10_000

test "equal looking is no preference, however many trials each picture lost" (
  looking_ms: Brief,
  new_trials: Few,
  familiar_trials: Few,
) {
  trials = List.filled(new_trials, included(:new_both, looking_ms))
    + List.filled(familiar_trials, included(:familiar_both, 0, looking_ms))
    + [excluded(:new_both), excluded(:familiar_both)]
  expect novelty_in(trials) == 50.0
}
