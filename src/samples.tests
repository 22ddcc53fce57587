// Values that several modules' tests share.
import ./protocol { Criteria, HabituationRule, Protocol }

pub const usual = Protocol {
  max_glance_ms: 200,
  min_agreement_percent: 90,
  habituation: HabituationRule { baseline_trials: 2, window_trials: 2, share_percent: 50 },
  exclusion: Criteria { max_uncodable_percent: 25, min_test_looking_ms: 1000, max_codings: 3 },
}
