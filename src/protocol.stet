// The settings that a study begins with. Each is a scientific choice that the lead has to make
// before there's any data, so the only defaults are for those that older studies didn't have.
import json { Json }

pub const max_trial_ms = 3_600_000
pub const max_trials_per_infant = 100
pub const max_codings_per_trial = 10

pub type Ms = Int where 0 <= it <= max_trial_ms
pub type TrialMs = Int where 1 <= it <= max_trial_ms
pub type Percent = Int where 0 <= it <= 100
pub type TrialCount = Int where 1 <= it <= max_trials_per_infant
pub type TrialNumber = Int where 1 <= it <= max_trials_per_infant  // An infant's first trial is 1.
pub type CodingCount = Int where 2 <= it <= max_codings_per_trial

// An infant has habituated when mean looking over `window_trials` trials in a row is below
// `share_percent` of the mean over the first `baseline_trials`.
pub data HabituationRule {
  baseline_trials: TrialCount,
  window_trials: TrialCount,
  share_percent: Percent,
}

// The only grounds for excluding a trial.
pub data Criteria {
  max_uncodable_percent: Percent,
  min_test_looking_ms: Ms,
  max_codings: CodingCount,  // A trial is given up once this many codings have no two that agree.
}

pub type TrialMinimum = Int where 0 <= it <= max_trials_per_infant
pub type SidePercent = Int where 50 <= it <= 100

// The only grounds for excluding an infant. The defaults exclude nobody.
pub data InfantCriteria {
  must_habituate: Bool = false,
  min_test_trials: TrialMinimum = 0,
  max_side_percent: SidePercent = 100,
}

pub data Protocol {
  max_glance_ms: Ms,  // A glance away that's this long or shorter doesn't end a look.
  min_agreement_percent: Percent,
  min_look_agreement_percent: Percent = 0,
  habituation: HabituationRule,
  exclusion: Criteria,
  infant_exclusion: InfantCriteria = InfantCriteria {},
}

pub Protocol is Json

pub type Picture = new | familiar

// What a trial has on each side. A `repeated` one is for habituation, and the others are tests.
pub table Shows | on_left: Picture | on_right: Picture {
  repeated      | :familiar        | :familiar
  new_left      | :new             | :familiar
  new_right     | :familiar        | :new
  new_both      | :new             | :new
  familiar_both | :familiar        | :familiar
}

pub Shows is Json

pub fn Shows.is_test(self) -> Bool { self != :repeated }
