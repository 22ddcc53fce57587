// Decides whether an infant is included. Like a trial's verdict, an outcome is never stored, so
// nobody can set one by hand.
import json { Json }
import ./habituation { Habituation }
import ./protocol { InfantCriteria, Protocol }
import ./totals { Totals }
import ./verdicts { JudgedTrial }

pub type Status = unsettled | included | excluded
pub Status is Json

// Each reason is named for the criterion that the infant failed.
pub type Reason = must_habituate | min_test_trials(TestTrials) | max_side_percent(Sides)

pub data TestTrials { included_trials: Int, limit: Int }
pub data Sides { left_ms: Int, right_ms: Int, limit: Int }
pub Reason is Json { tag = :member("criterion") }

// All that the reports say of one infant, apart from their trials.
pub data Outcome {
  habituation: Habituation,
  test_totals: Totals,
  status: Status,
  reasons: List<Reason>,
}

spec fn has_unsettled(trials: [JudgedTrial]) -> Bool {
  any trial in trials { trial.verdict is :too_few_codings | :disputed }
}

spec fn included_tests(trials: [JudgedTrial]) -> Int {
  trials.count(trial => trial.shows != :repeated and trial.verdict is :included(_))
}

spec fn left_ms_of(trials: [JudgedTrial]) -> Int {
  trials.sum(trial => if trial.verdict is :included(coding) { coding.times.left_ms } else { 0 })
}

spec fn right_ms_of(trials: [JudgedTrial]) -> Int {
  trials.sum(trial => if trial.verdict is :included(coding) { coding.times.right_ms } else { 0 })
}

spec fn favors_a_side(criteria: InfantCriteria, trials: [JudgedTrial]) -> Bool {
  allowed = criteria.max_side_percent * (left_ms_of(trials) + right_ms_of(trials))
  left_ms_of(trials) * 100 > allowed or right_ms_of(trials) * 100 > allowed
}

// Whether there's one reason for each criterion that the infant failed, in the criteria's order,
// with the right numbers, and no other.
spec fn are_reasons_for(
  reasons: [Reason],
  criteria: InfantCriteria,
  found: Habituation,
  trials: [JudgedTrial],
) -> Bool {
  unhabituated = Int(criteria.must_habituate and found is :not_habituated)
  too_few = Int(included_tests(trials) < criteria.min_test_trials)
  reasons.size == unhabituated + too_few + Int(favors_a_side(criteria, trials))
    and every at, reason in reasons {
      if at < unhabituated {
        reason is :must_habituate
      } else if at < unhabituated + too_few {
        reason is :min_test_trials(tests)
          and tests.included_trials == included_tests(trials)
          and tests.limit == criteria.min_test_trials
      } else {
        reason is :max_side_percent(sides)
          and sides.left_ms == left_ms_of(trials)
          and sides.right_ms == right_ms_of(trials)
          and sides.limit == criteria.max_side_percent
      }
    }
}

// `trials` are all of one infant's, in order.
pub fn assess(protocol: Protocol, trials: [JudgedTrial]) -> Outcome {
  claim result.habituation == habituation.find(protocol.habituation, trials)
  claim (result.status == :unsettled) == has_unsettled(trials)
  claim (result.status == :excluded) == (result.reasons.size > 0)
  claim if result.status != :unsettled {
    are_reasons_for(result.reasons, protocol.infant_exclusion, result.habituation, trials)
  }

  // A study that set no criteria, as no older one did, never loses an infant.
  claim if protocol.infant_exclusion == InfantCriteria {} { result.status != :excluded }

  var test_totals = Totals {}
  test_totals.add(trials)
  found = habituation.find(protocol.habituation, trials)
  outcome = Outcome { habituation: found, test_totals, status: :unsettled, reasons: [] }
  if trials.any(trial => trial.verdict.needs_coding()) { return outcome }

  reasons = failed_criteria(protocol.infant_exclusion, found, test_totals.included_trials, trials)
  Outcome { ..outcome, status: if reasons.is_empty() { :included } else { :excluded }, reasons }
}

fn failed_criteria(
  criteria: InfantCriteria,
  found: Habituation,
  included_trials: Int,
  trials: [JudgedTrial],
) -> List<Reason> {
  var reasons = List<Reason>()
  if criteria.must_habituate and found is :not_habituated { reasons.push(:must_habituate) }
  if included_trials < criteria.min_test_trials {
    reasons.push(:min_test_trials(TestTrials { included_trials, limit: criteria.min_test_trials }))
  }

  // With no looking, this is 0 > 0.
  (left_ms, right_ms) = looking_by_side(trials)
  if max(left_ms, right_ms) * 100 > criteria.max_side_percent * (left_ms + right_ms) {
    reasons.push(:max_side_percent(Sides { left_ms, right_ms, limit: criteria.max_side_percent }))
  }

  reasons
}

fn looking_by_side(trials: [JudgedTrial]) -> (Int, Int) {
  var left_ms = 0, right_ms = 0
  for trial in trials {
    :included(coding) = trial.verdict else continue
    left_ms += coding.times.left_ms
    right_ms += coding.times.right_ms
  }

  (left_ms, right_ms)
}
