// Decides whether an infant is included, and how much they preferred the new picture. Like a
// trial's verdict, an outcome is never stored, so nobody can set one by hand.
import json { Json }
import ./habituation { Habituation }
import ./protocol { InfantCriteria, Picture, Protocol }
import ./totals { Totals, new_ms_of, test_looking_ms_of }
import ./verdicts { JudgedTrial }

pub type Status = unsettled | included | excluded
pub Status is Json

// Each reason is named for the criterion that the infant failed.
pub type Reason = must_habituate | min_test_trials(TestTrials) | max_side_percent(Sides)

pub data TestTrials { included_trials: Int, limit: Int }
pub data Sides { left_ms: Int, right_ms: Int, limit: Int }
pub Reason is Json { tag = :member("criterion") }

// A percent with two places, which is exact so that every report rounds it in the same way.
pub type Novelty = Decimal(2) where 0 <= it <= 100

// All that the reports say of one infant, apart from their trials. `new_trials` and
// `familiar_trials` count the included test trials that show that picture.
pub data Outcome {
  habituation: Habituation,
  test_totals: Totals,
  new_trials: Int,
  familiar_trials: Int,
  status: Status,
  reasons: List<Reason>,
  novelty: Novelty?,
}

pub fn Outcome.novelty_percent(self) -> F64? { @novelty.map(percent => F64(percent.units) / 100.0) }

spec fn has_unsettled(trials: [JudgedTrial]) -> Bool {
  any trial in trials { trial.verdict is :too_few_codings | :disputed }
}

spec fn included_tests(trials: [JudgedTrial]) -> Int {
  trials.count(trial => trial.shows != :repeated and trial.verdict is :included(_))
}

spec fn left_ms_of(trials: [JudgedTrial]) -> Int {
  trials.sum(trial => if trial.verdict is :included(coding) { coding.times.left_ms } else { 0 })
}

spec fn right_ms_of(trials: [JudgedTrial]) -> Int {
  trials.sum(trial => if trial.verdict is :included(coding) { coding.times.right_ms } else { 0 })
}

spec fn favors_a_side(criteria: InfantCriteria, trials: [JudgedTrial]) -> Bool {
  allowed = criteria.max_side_percent * (left_ms_of(trials) + right_ms_of(trials))
  left_ms_of(trials) * 100 > allowed or right_ms_of(trials) * 100 > allowed
}

// Whether there's one reason for each criterion that the infant failed, in the criteria's order,
// with the right numbers, and no other.
spec fn are_reasons_for(
  reasons: [Reason],
  criteria: InfantCriteria,
  found: Habituation,
  trials: [JudgedTrial],
) -> Bool {
  unhabituated = Int(criteria.must_habituate and found is :not_habituated)
  too_few = Int(included_tests(trials) < criteria.min_test_trials)
  reasons.size == unhabituated + too_few + Int(favors_a_side(criteria, trials))
    and every at, reason in reasons {
      if at < unhabituated {
        reason is :must_habituate
      } else if at < unhabituated + too_few {
        reason is :min_test_trials(tests)
          and tests.included_trials == included_tests(trials)
          and tests.limit == criteria.min_test_trials
      } else {
        reason is :max_side_percent(sides)
          and sides.left_ms == left_ms_of(trials)
          and sides.right_ms == right_ms_of(trials)
          and sides.limit == criteria.max_side_percent
      }
    }
}

// Whether this is N as a share of N + F, rounded down. N and F are both multiplied by the two
// counts of trials here, which leaves the share as it is.
spec fn has_true_novelty(outcome: Outcome) -> Bool {
  new = outcome.test_totals.new_ms * outcome.familiar_trials
  both = new + outcome.test_totals.familiar_ms * outcome.new_trials
  is_measurable = outcome.new_trials > 0
    and outcome.familiar_trials > 0
    and outcome.test_totals.new_ms + outcome.test_totals.familiar_ms > 0
  match outcome.novelty {
    some(percent) =>
      is_measurable and percent.units * both <= 10_000 * new < (percent.units + 1) * both
    none => not is_measurable
  }
}

// `trials` are all of one infant's, in order.
pub fn assess(protocol: Protocol, trials: [JudgedTrial]) -> Outcome {
  claim result.habituation == habituation.find(protocol.habituation, trials)
  claim (result.status == :unsettled) == has_unsettled(trials)
  claim (result.status == :excluded) == (result.reasons.size > 0)
  claim if result.status != :unsettled {
    are_reasons_for(result.reasons, protocol.infant_exclusion, result.habituation, trials)
  }

  // A study that sets no criteria, such as one that an earlier build saved, excludes nobody.
  claim if protocol.infant_exclusion == InfantCriteria {} { result.status != :excluded }

  // One that asks for habituation never includes an infant who hasn't been seen to habituate.
  claim if protocol.infant_exclusion.must_habituate and result.status == :included {
    result.habituation is :habituated(_)
  }

  // Novelty rests on the included test trials alone.
  claim result.test_totals.new_ms == trials.sum(trial => new_ms_of(trial))
  claim result.test_totals.new_ms + result.test_totals.familiar_ms
    == trials.sum(trial => test_looking_ms_of(trial))
  claim result.new_trials == trials.count(trial => {
    trial.verdict is :included(_) and trial.shows is :new_left | :new_right | :new_both
  })

  claim result.familiar_trials == trials.count(trial => {
    trial.verdict is :included(_) and trial.shows is :new_left | :new_right | :familiar_both
  })

  claim if result.status == :unsettled { result.novelty is none } else { has_true_novelty(result) }

  // A group's totals are pooled from these, so each test trial is counted under its own verdict.
  claim result.test_totals.included_trials == included_tests(trials)
  claim result.test_totals.excluded_trials
    == trials.count(trial => trial.shows != :repeated and trial.verdict is :excluded(_, _))
  claim result.test_totals.included_trials
      + result.test_totals.excluded_trials
      + result.test_totals.unsettled_trials
    == trials.count(trial => trial.shows != :repeated)

  var test_totals = Totals {}
  test_totals.add(trials)
  found = habituation.find(protocol.habituation, trials)
  (new_trials, familiar_trials) = (tests_showing(:new, trials), tests_showing(:familiar, trials))
  outcome = Outcome {
    habituation: found,
    test_totals,
    new_trials,
    familiar_trials,
    status: :unsettled,
    reasons: [],
    novelty: none,
  }

  if trials.any(trial => trial.verdict.needs_coding()) { return outcome }

  reasons = failed_criteria(protocol.infant_exclusion, found, test_totals.included_trials, trials)
  Outcome {
    ..outcome,
    status: if reasons.is_empty() { :included } else { :excluded },
    reasons,
    novelty: novelty_of(test_totals, new_trials, familiar_trials),
  }
}

fn tests_showing(picture: Picture, trials: [JudgedTrial]) -> Int {
  trials.count(trial => {
    trial.shows.is_test()
      and trial.verdict is :included(_)
      and (trial.shows.on_left == picture or trial.shows.on_right == picture)
  })
}

// This compares mean looking per trial. It multiplies across, so that only the share is rounded.
fn novelty_of(test_totals: Totals, new_trials: Int, familiar_trials: Int) -> Novelty? {
  if new_trials == 0 or familiar_trials == 0 { return none }
  (new, familiar) = (test_totals.new_ms * familiar_trials, test_totals.familiar_ms * new_trials)
  if new + familiar == 0 { return none }
  Novelty.units(new * 10_000 / (new + familiar))
}

fn failed_criteria(
  criteria: InfantCriteria,
  found: Habituation,
  included_trials: Int,
  trials: [JudgedTrial],
) -> List<Reason> {
  var reasons = List<Reason>()
  if criteria.must_habituate and found is :not_habituated { reasons.push(:must_habituate) }
  if included_trials < criteria.min_test_trials {
    reasons.push(:min_test_trials(TestTrials { included_trials, limit: criteria.min_test_trials }))
  }

  // With no looking, this is 0 > 0.
  (left_ms, right_ms) = looking_by_side(trials)
  if max(left_ms, right_ms) * 100 > criteria.max_side_percent * (left_ms + right_ms) {
    reasons.push(:max_side_percent(Sides { left_ms, right_ms, limit: criteria.max_side_percent }))
  }

  reasons
}

fn looking_by_side(trials: [JudgedTrial]) -> (Int, Int) {
  var left_ms = 0, right_ms = 0
  for trial in trials {
    :included(coding) = trial.verdict else continue
    left_ms += coding.times.left_ms
    right_ms += coding.times.right_ms
  }

  (left_ms, right_ms)
}
