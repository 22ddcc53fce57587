// Adds up looking at new and familiar pictures, over test trials.
import json { Json }
import ./protocol { Picture }
import ./verdicts { JudgedTrial }

pub data Totals {
  new_ms: Int = 0,
  familiar_ms: Int = 0,
  included_trials: Int = 0,
  excluded_trials: Int = 0,
  unsettled_trials: Int = 0,
}

pub Totals is Json

// What a trial should add to each total. These don't use the columns of `Shows`, so that a slip
// there is caught.
pub spec fn new_ms_of(trial: JudgedTrial) -> Int {
  :included(coding) = trial.verdict else return 0
  match trial.shows {
    :new_left => coding.times.left_ms
    :new_right => coding.times.right_ms
    :new_both => coding.times.left_ms + coding.times.right_ms
    :familiar_both | :repeated => 0
  }
}

pub spec fn test_looking_ms_of(trial: JudgedTrial) -> Int {
  :included(coding) = trial.verdict else return 0
  if trial.shows == :repeated { 0 } else { coding.times.left_ms + coding.times.right_ms }
}

pub fn Totals.add(edit self, trials: [JudgedTrial]) {
  claim @new_ms == old @new_ms + trials.sum(trial => new_ms_of(trial))

  // No looking is lost or counted twice, and nor is any test trial.
  claim @new_ms + @familiar_ms
    == old @new_ms + old @familiar_ms + trials.sum(trial => test_looking_ms_of(trial))
  claim @trial_count() == (old self).trial_count() + trials.count(trial => trial.shows != :repeated)

  // Each test trial is counted under its own verdict.
  claim @included_trials
    == old @included_trials
      + trials.count(trial => trial.shows != :repeated and trial.verdict is :included(_))
  claim @excluded_trials
    == old @excluded_trials
      + trials.count(trial => trial.shows != :repeated and trial.verdict is :excluded(_, _))

  for trial in trials {
    if not trial.shows.is_test() { continue }
    match trial.verdict {
      :included(coding) => {
        @included_trials += 1
        @add_looking(trial.shows.on_left, coding.times.left_ms)
        @add_looking(trial.shows.on_right, coding.times.right_ms)
      }
      :excluded(_, _) => @excluded_trials += 1
      :too_few_codings | :disputed => @unsettled_trials += 1
    }
  }
}

spec fn Totals.trial_count(self) -> Int { @included_trials + @excluded_trials + @unsettled_trials }

fn Totals.add_looking(edit self, picture: Picture, ms: Int) {
  match picture {
    :new => @new_ms += ms
    :familiar => @familiar_ms += ms
  }
}

// The totals of several infants together.
pub fn pooled(parts: [Totals]) -> Totals {
  claim result.new_ms == parts.sum(part => part.new_ms)
  claim result.familiar_ms == parts.sum(part => part.familiar_ms)
  claim result.included_trials == parts.sum(part => part.included_trials)
  claim result.excluded_trials == parts.sum(part => part.excluded_trials)
  claim result.unsettled_trials == parts.sum(part => part.unsettled_trials)

  var all = Totals {}
  for part in parts {
    all.new_ms += part.new_ms
    all.familiar_ms += part.familiar_ms
    all.included_trials += part.included_trials
    all.excluded_trials += part.excluded_trials
    all.unsettled_trials += part.unsettled_trials
  }

  all
}
