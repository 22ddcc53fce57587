// Finds when an infant lost interest in the repeated picture.
import json { Json }
import ./protocol { HabituationRule }
import ./verdicts { JudgedTrial }

// `not_habituated` is true of the trials so far. Trials are numbered from 1.
pub type Habituation = habituated(Drop) | not_habituated | waiting_for_coding(Unsettled)

// `trial` is the last one of the window. The times are totals over the baseline and the window.
pub data Drop { trial: Int, baseline_ms: Int, window_ms: Int }
pub data Unsettled { trial: Int }
pub Habituation is Json { tag = :member("status") }

// The looking time of each included trial of the repeated picture.
spec fn looking_times(trials: [JudgedTrial]) -> [Int] {
  last = trials.last() else return []
  before = looking_times(trials[..trials.size - 1])
  if last.shows == :repeated and last.verdict is :included(coding) {
    before + [coding.times.left_ms + coding.times.right_ms]
  } else {
    before
  }
}

// Whether these end with a window, apart from the baseline, whose mean is below the set share of
// the baseline's mean.
spec fn ends_low(rule: HabituationRule, looking: [Int]) -> Bool {
  looking.size >= rule.baseline_trials + rule.window_trials
    and looking[looking.size - rule.window_trials..].sum() * rule.baseline_trials * 100
      < looking[..rule.baseline_trials].sum() * rule.window_trials * rule.share_percent
}

spec fn is_unsettled(trial: JudgedTrial) -> Bool {
  trial.shows == :repeated and trial.verdict is :too_few_codings | :disputed
}

// Whether each of the first `count` trials is settled, and none of them ends a low window.
spec fn stays_interested(rule: HabituationRule, trials: [JudgedTrial], count: Int) -> Bool {
  0 <= count <= trials.size and every at in 0..count {
    not is_unsettled(trials[at]) and not ends_low(rule, looking_times(trials[..at + 1]))
  }
}

// `trials` are one infant's, in order. A window skips the excluded ones. The search stops at one
// that still needs coding, since its looking time could change the answer.
pub fn find(rule: HabituationRule, trials: [JudgedTrial]) -> Habituation {
  claim match result {
    :habituated(drop) => stays_interested(rule, trials, drop.trial - 1)
      and drop.trial <= trials.size
      and trials[drop.trial - 1].verdict is :included(_)
      and ends_low(rule, looking_times(trials[..drop.trial]))
    :waiting_for_coding(next) => stays_interested(rule, trials, next.trial - 1)
      and next.trial <= trials.size
      and is_unsettled(trials[next.trial - 1])
    :not_habituated => stays_interested(rule, trials, trials.size)
  }

  // The times that it reports are those of the baseline, and of the window that ends at that trial.
  claim if result is :habituated(drop) {
    counted = looking_times(trials[..drop.trial])
    trials[drop.trial - 1].shows == :repeated
      and drop.baseline_ms == counted[..rule.baseline_trials].sum()
      and drop.window_ms == counted[counted.size - rule.window_trials..].sum()
  }

  var looking = List<Int>()
  for at, trial in trials {
    invariant looking == looking_times(trials[..at])
    invariant stays_interested(rule, trials, at) and not ends_low(rule, looking)

    if trial.shows.is_test() { continue }
    if trial.verdict.needs_coding() { return :waiting_for_coding(Unsettled { trial: at + 1 }) }
    :included(coding) = trial.verdict else continue
    looking.push(coding.times.looking_ms())
    if looking.size < rule.baseline_trials + rule.window_trials { continue }

    baseline_ms = looking[..rule.baseline_trials].sum()
    window_ms = looking[looking.size - rule.window_trials..].sum()
    if window_ms * rule.baseline_trials * 100
        < baseline_ms * rule.window_trials * rule.share_percent {
      return :habituated(Drop { trial: at + 1, baseline_ms, window_ms })
    }
  }

  :not_habituated
}
