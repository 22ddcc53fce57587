// The rules that every change has to follow, whichever route makes it. Each is a function that
// compares the State before the change with the one after it. A new one has to be listed in
// `State.rules`, and broken on purpose in state.tests.
//
// Each rule is both checked and proved. `proved require` has the prover show that no route can
// break it, so no request gets a 500 for it. `keeps_rule` still refuses a bad change where the
// proof doesn't reach, as in a build that hasn't been proved, or if the library isn't as it
// assumes.
//
// Don't move those two lines into a shared helper. A failed proof then doesn't say which rule is
// broken, and `stet review` doesn't notice when one is dropped.
part of state

// ## Studies and their people

fn studies_are_preset(before: State, after: State, edit tx: Tx) {
  holds = after.studies.all_changes(before.studies, (_, old_study, new_study) => {
    old_study is none and new_study?.lead_id == tx.user_id
  })

  kept = tx.keeps_rule("a study is made by its lead, and never changes", holds)
  proved require kept
}

// This asks `after` who the lead is, since their own seat comes in the same change as the study.
fn lead_chooses_seats(before: State, after: State, edit tx: Tx) {
  holds = after.seats.all_changes(
    before.seats,
    ((study_id, _), _, _) => after.leads(tx.user_id, study_id),
  )

  kept = tx.keeps_rule("only its lead chooses who's in a study", holds)
  proved require kept
}

// ## Infants and trials

fn lead_makes_entries(before: State, after: State, edit tx: Tx) {
  of_infants = after.infants.all_changes(before.infants, ((study_id, _), _, _) => {
    before.leads(tx.user_id, study_id)
  })

  of_trials = after.trials.all_changes(before.trials, ((study_id, _, _), _, _) => {
    before.leads(tx.user_id, study_id)
  })

  kept = tx.keeps_rule(
    "only the lead enters infants and trials, or takes them back",
    of_infants and of_trials,
  )
  proved require kept
}

// This covers removing one too, which would exclude its results with no reason.
fn coded_entries_are_fixed(before: State, after: State, edit tx: Tx) {
  of_infants = after.infants.all_changes(before.infants, (infant_key, old_infant, _) => {
    old_infant is none or not before.infant_is_begun(infant_key)
  })

  of_trials = after.trials.all_changes(before.trials, (key, old_trial, _) => {
    old_trial is none or not before.trial_is_begun(key)
  })

  kept = tx.keeps_rule(
    "an infant or a trial doesn't change once its coding has begun",
    of_infants and of_trials,
  )
  proved require kept
}

// Or they'd be inherited by the next infant with that code.
fn trials_leave_with_infant(before: State, after: State, edit tx: Tx) {
  holds = after.infants.all_changes(before.infants, (infant_key, _, infant) => {
    infant is not none or after.trials.count_under(infant_key) == 0
  })

  kept = tx.keeps_rule("an infant's trials leave with them", holds)
  proved require kept
}

fn trials_are_in_sequence(before: State, after: State, edit tx: Tx) {
  holds = after.trials.all_changes(before.trials, (key, old_trial, trial) => {
    trial is none
      or (after.is_in_sequence(key) and (old_trial is not none or after.is_appended(before, key)))
  })

  kept = tx.keeps_rule("a new trial is its infant's next, and habituation trials come first", holds)
  proved require kept
}

// Whether this trial is of an infant, and is on the right side of each of their other trials.
fn State.is_in_sequence(self, key: TrialKey) -> Bool {
  claim result == @is_in_sequence_spec(key)

  (study_id, infant, slot) = key
  trial = @trials.get(key) else return false
  @infants.has((study_id, infant)) and @trials_of(study_id, infant).all(((other_key, other)) => {
    if trial.shows == :repeated {
      other.shows == :repeated or slot_of(other_key) > slot
    } else {
      other.shows != :repeated or slot_of(other_key) < slot
    }
  })
}

spec fn State.is_in_sequence_spec(self, key: TrialKey) -> Bool {
  @trials.row(key) is some(trial)
    and @infants.row((key.0, key.1)) is not none
    and every other in @keys_of(key.0, key.1) {
      is_repeated = @trials.row(other)?.shows == :repeated
      if trial.shows == :repeated {
        is_repeated or slot_of(other) > slot_of(key)
      } else {
        not is_repeated or slot_of(other) < slot_of(key)
      }
    }
}

// Whether this new trial comes straight after the infant's others, and so renumbers none of them.
fn State.is_appended(self, before: State, key: TrialKey) -> Bool {
  claim result == @is_appended_spec(before, key)

  (study_id, infant, slot) = key
  (slot == 1 or @trials.has((study_id, infant, slot - 1)))
    and @trials_of(study_id, infant).size <= max_trials_per_infant
    and before.trials_of(study_id, infant).all(((other_key, _)) => slot_of(other_key) < slot)
}

spec fn State.is_appended_spec(self, before: State, key: TrialKey) -> Bool {
  (slot_of(key) == 1 or @trials.row((key.0, key.1, slot_of(key) - 1)) is not none)
    and @keys_of(key.0, key.1).size <= max_trials_per_infant
    and every other in before.keys_of(key.0, key.1) { slot_of(other) < slot_of(key) }
}

// Observers go on posting to the number that they began with.
fn coded_trials_keep_numbers(before: State, after: State, edit tx: Tx) {
  holds = after.trials.all_changes(before.trials, ((study_id, infant, _), _, _) => {
    after.keeps_coded_numbers(before, study_id, infant)
  })

  kept = tx.keeps_rule("a trial keeps its number while it has a draft or a coding", holds)
  proved require kept
}

fn State.keeps_coded_numbers(self, before: State, study_id: Str, infant: Str) -> Bool {
  claim result == every number: Int {
    if before.key_at(study_id, infant, number) is some(key) and before.trial_is_begun(key) {
      @key_at(study_id, infant, number) == key
    }
  }

  now = @trials_of(study_id, infant)
  for at, (key, _) in before.trials_of(study_id, infant) {
    if now.get(at)?.0 != key and before.trial_is_begun(key) { return false }
  }

  true
}

// ## Coding

fn drafts_are_own(before: State, after: State, edit tx: Tx) {
  holds = after.drafts.all_changes(before.drafts, (coding_key, _, _) => {
    before.may_code(tx.user_id, coding_key) or leaves_with_observer(before, after, coding_key)
  })

  kept = tx.keeps_rule(
    "only an observer codes, and only as themselves, but their drafts may leave with them",
    holds,
  )
  proved require kept
}

// Whether this draft is gone, in the same change that takes its observer out of the study.
fn leaves_with_observer(before: State, after: State, coding_key: CodingKey) -> Bool {
  seat_key = seat_key_of(coding_key)
  not after.drafts.has(coding_key) and before.seats.has(seat_key) and not after.seats.has(seat_key)
}

fn codings_are_final(before: State, after: State, edit tx: Tx) {
  holds = after.codings.all_changes(before.codings, (coding_key, old_coding, _) => {
    old_coding is none and before.may_code(tx.user_id, coding_key)
  })

  kept = tx.keeps_rule("an observer finishes only their own coding, and it never changes", holds)
  proved require kept
}

// Verdicts come from panels, so this keeps anyone from changing one by hand.
fn panels_only_grow(before: State, after: State, edit tx: Tx) {
  holds = after.panels.all_changes(before.panels, (key, old_panel, new_panel) => {
    earlier = old_panel else Panel()
    panel = new_panel else return false
    is_reworked(earlier, panel)
      or gains_coding(before, after, coding_key_of(key, tx.user_id), earlier, panel)
  })

  kept = tx.keeps_rule(
    "a panel only gains a newly finished coding of the whole trial, unless it's stale",
    holds,
  )
  proved require kept
}

// Whether this is the one change that upgrade.stet may make to a panel that an earlier build saved.
fn is_reworked(earlier: Panel, panel: Panel) -> Bool {
  earlier.is_stale and not panel.is_stale and panel.observers() == earlier.observers()
}

// Whether `panel` is `earlier` with one more coding, which covers the whole trial and is newly
// finished under this key.
fn gains_coding(
  before: State,
  after: State,
  coding_key: CodingKey,
  earlier: Panel,
  panel: Panel,
) -> Bool {
  after.codings.has(coding_key)
    and not before.codings.has(coding_key)
    and panel.is_stale == earlier.is_stale
    and panel.codings.last() is some(added)
    and panel.codings[..panel.codings.size - 1] == earlier.codings
    and after.trials.get(trial_key_of(coding_key))?.duration_ms == added.times.duration_ms
}

fn codings_are_as_drafted(before: State, after: State, edit tx: Tx) {
  holds = after.codings.all_changes(
    before.codings,
    (coding_key, _, _) => after.has_filed(before, coding_key),
  )

  kept = tx.keeps_rule(
    "a finished coding is its observer's draft, and is next in its panel under their name",
    holds,
  )
  proved require kept
}

// Whether this coding's draft has become the last coding of its trial.
fn State.has_filed(self, before: State, coding_key: CodingKey) -> Bool {
  key = trial_key_of(coding_key)
  @codings.get(coding_key) is some(coding)
    and before.drafts.get(coding_key)?.events == coding.events
    and not @drafts.has(coding_key)
    and coding.turn == before.panel_of(key).codings.size
    and @panel_of(key).codings.get(coding.turn) is some(summary)
    and before.seats.get(seat_key_of(coding_key))?.name == summary.observer
}
