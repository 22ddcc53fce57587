// The stored data, and the rules that every change has to follow. The tables are private, so routes
// read them through access.stet and change them through changes.stet.
part access, changes, numbering, upgrade, valid

import error
import json { Json }
import server/http
import server/members
import server/rules
import server/saved_state { Tx }
import server/store
import ./agreement { is_overlap_of }
import ./looks { Event, Gaze, Timeline, are_times_of, as_coded, by_ms }
import ./protocol {
  Protocol, Shows, TrialCount, TrialMs, max_codings_per_trial, max_trials_per_infant,
}
import ./verdicts { JudgedTrial, Panel, Summary, Verdict }

pub type Label = Text where not it.is_blank() and it.size <= 200, "must have 1 to 200 bytes of text"

pub data Study { name: Label, lead_id: Text, protocol: Protocol }

data StudyIndexes { lead: store.Index<Text> }

StudyIndexes is store.Indexes<Text, Study> {
  fn add_keys(edit self, _id: Text, study: Study) { @lead.add(study.lead_id) }
}

// A member's place in a study. Everyone but its lead is an observer.
data Seat { name: Text }

data SeatIndexes { member: store.Index<Text> }

SeatIndexes is store.Indexes<(Text, Text), Seat> {
  fn add_keys(edit self, key: (Text, Text), _seat: Seat) { @member.add(key.1) }
}

// The lab's own code for an infant. Observers see it, so it shouldn't be a name.
pub type InfantCode = Text
  where 1 <= it.size <= 64
    and it.bytes.all(byte => byte is 'a'..='z' | 'A'..='Z' | '0'..='9' | '-' | '_')

pub data Infant { group: Label }
pub data Trial { duration_ms: TrialMs, shows: Shows }

// Where a trial is stored. It keeps its slot for good, so its codings never have to move. Slots may
// have gaps, so they aren't the numbers that people see, and using one as the other doesn't
// compile. A trial's number is its position among the infant's trials, which numbering.stet works
// out.
type Slot = distinct Int

// A study's id, an infant's code and a slot.
type TrialKey = (Text, Text, Slot)

fn slot_of(key: TrialKey) -> Slot { key.2 }

// The same, and then an observer's id.
type CodingKey = (Text, Text, Slot, Text)

// The code and its claims both use the next two, so each has a claim of its own.
fn coding_key_of(key: TrialKey, observer_id: Str) -> CodingKey {
  claim (result.0, result.1, result.2) == key and result.3 == observer_id

  (study_id, infant, slot) = key
  (study_id, infant, slot, observer_id)
}

fn trial_key_of(coding_key: CodingKey) -> TrialKey {
  claim result == (coding_key.0, coding_key.1, coding_key.2)

  (study_id, infant, slot, _) = coding_key
  (study_id, infant, slot)
}

// The study and the observer that a draft or a coding belongs to, which is their key in `seats`.
fn seat_key_of(coding_key: CodingKey) -> (Text, Text) {
  (study_id, _, _, observer_id) = coding_key
  (study_id, observer_id)
}

// A coding that isn't finished. Its events are kept as they were posted.
data Draft { events: List<Event> }

data DraftIndexes { seat: store.Index<(Text, Text)> }

DraftIndexes is store.Indexes<CodingKey, Draft> {
  fn add_keys(edit self, coding_key: CodingKey, _draft: Draft) {
    @seat.add(seat_key_of(coding_key))
  }
}

// A finished coding. `turn` is the position of its summary in the trial's panel.
data Coding { turn: Size, events: List<Event> }

pub type State {
  studies: store.Table<Text, Study, store.InMemory, StudyIndexes> = store.Table(),
  // by study and member
  seats: store.Table<(Text, Text), Seat, store.InMemory, SeatIndexes> = store.Table(),
  infants: store.Table<(Text, Text), Infant> = store.Table(),  // by study and code
  trials: store.Table<TrialKey, Trial> = store.Table(),
  drafts: store.Table<CodingKey, Draft, store.InMemory, DraftIndexes> = store.Table(),
  codings: store.Table<CodingKey, Coding> = store.Table(),
  panels: store.Table<TrialKey, Panel> = store.Table(),  // so that reports needn't read any events
}

pub State is store.Tables

pub const database = saved_state.Database<State>.new()

pub State is saved_state.Stored {
  keeps_members = true

  fn rules(before: State, after: State, edit tx: Tx) {
    // A new table won't compile until it's listed here.
    State { studies, seats, infants, trials, drafts, codings, panels } = after

    is_preset = studies.all_changes(before.studies, (_, old_study, new_study) => {
      old_study is none and new_study?.lead_id == tx.user_id
    })

    kept_preset = tx.keeps_rule("a study is made by its lead, and never changes", is_preset)
    proved require kept_preset

    lead_seats =
      seats.all_changes(before.seats, ((study_id, _), _, _) => after.leads(tx.user_id, study_id))
    kept_lead_seats = tx.keeps_rule("only its lead chooses who's in a study", lead_seats)
    proved require kept_lead_seats

    lead_sets_up = infants.all_changes(before.infants, ((study_id, _), _, _) => {
      before.leads(tx.user_id, study_id)
    })
      and trials.all_changes(before.trials, ((study_id, _, _), _, _) => {
        before.leads(tx.user_id, study_id)
      })

    kept_lead_sets_up =
      tx.keeps_rule("only the lead enters infants and trials, or takes them back", lead_sets_up)
    proved require kept_lead_sets_up

    // This covers removing one too, which would exclude its results with no reason.
    is_fixed = infants.all_changes(
      before.infants,
      (key, old_infant, _) => old_infant is none or not before.infant_is_begun(key),
    )
      and trials.all_changes(
        before.trials,
        (key, old_trial, _) => old_trial is none or not before.trial_is_begun(key),
      )
    kept_fixed =
      tx.keeps_rule("an infant or a trial doesn't change once its coding has begun", is_fixed)
    proved require kept_fixed

    // Or they'd be inherited by the next infant with that code.
    none_left = infants.all_changes(
      before.infants,
      (key, _, infant) => infant is not none or trials.count_under(key) == 0,
    )
    kept_none_left = tx.keeps_rule("an infant's trials leave with them", none_left)
    proved require kept_none_left

    in_sequence = trials.all_changes(before.trials, (key, old_trial, trial) => {
      trial is none
        or (after.is_in_sequence(key) and (old_trial is not none or after.is_appended(before, key)))
    })

    kept_in_sequence = tx.keeps_rule(
      "a new trial is its infant's next, and habituation trials come first",
      in_sequence,
    )
    proved require kept_in_sequence

    // Observers go on posting to the number that they began with.
    same_numbers = trials.all_changes(before.trials, ((study_id, infant, _), _, _) => {
      after.keeps_coded_numbers(before, study_id, infant)
    })

    kept_same_numbers =
      tx.keeps_rule("a trial keeps its number while it has a draft or a coding", same_numbers)
    proved require kept_same_numbers

    own_drafts = drafts.all_changes(before.drafts, (coding_key, _, draft) => {
      seat = seat_key_of(coding_key)
      before.may_code(tx.user_id, coding_key)
        or (draft is none and before.seats.has(seat) and not seats.has(seat))
    })

    kept_own_drafts = tx.keeps_rule(
      "only an observer codes, and only as themselves, but their drafts may leave with them",
      own_drafts,
    )
    proved require kept_own_drafts

    is_final = codings.all_changes(
      before.codings,
      (coding_key, old_coding, _) => old_coding is none and before.may_code(tx.user_id, coding_key),
    )
    kept_final =
      tx.keeps_rule("an observer finishes only their own coding, and it never changes", is_final)
    proved require kept_final

    // Verdicts come from panels, so this keeps anyone from changing one by hand.
    panels_grow = panels.all_changes(before.panels, (key, old_panel, new_panel) => {
      if old_panel is some(stale)
          and stale.is_stale
          and new_panel is some(reworked)
          and not reworked.is_stale {
        return reworked.observers() == stale.observers()
      }

      coding_key = coding_key_of(key, tx.user_id)
      codings.has(coding_key)
        and not before.codings.has(coding_key)
        and new_panel is some(panel)
        and panel.is_stale == (old_panel else Panel()).is_stale
        and panel.codings.last() is some(added)
        and panel.codings[..panel.codings.size - 1] == (old_panel else Panel()).codings
        and trials.get(key)?.duration_ms == added.times.duration_ms
    })

    kept_panels_grow = tx.keeps_rule(
      "a panel only gains a newly finished coding of the whole trial, unless it's stale",
      panels_grow,
    )
    proved require kept_panels_grow

    as_drafted =
      codings.all_changes(before.codings, (coding_key, _, _) => after.has_filed(before, coding_key))
    kept_as_drafted = tx.keeps_rule(
      "a finished coding is its observer's draft, and is next in its panel under their name",
      as_drafted,
    )
    proved require kept_as_drafted

    // Testing this would repeat the work of each change, so it's only proved.
    if not tx.skips_proof {
      proved require if before.has_true_panels() { after.has_true_panels() }
    }
  }
}

fn State.leads(self, member_id: Str, study_id: Str) -> Bool {
  @studies.get(study_id)?.lead_id == member_id
}

fn State.may_code(self, member_id: Str, coding_key: CodingKey) -> Bool {
  (study_id, _, _, observer_id) = coding_key
  observer_id == member_id and @seats.has((study_id, member_id)) and not @leads(member_id, study_id)
}

// Whether this trial is of an infant, and is on the right side of each of their other trials.
fn State.is_in_sequence(self, key: TrialKey) -> Bool {
  claim result == @is_in_sequence_spec(key)

  (study_id, infant, slot) = key
  trial = @trials.get(key) else return false
  @infants.has((study_id, infant)) and @trials_of(study_id, infant).all(((other_key, other)) => {
    if trial.shows == :repeated {
      other.shows == :repeated or slot_of(other_key) > slot
    } else {
      other.shows != :repeated or slot_of(other_key) < slot
    }
  })
}

spec fn State.is_in_sequence_spec(self, key: TrialKey) -> Bool {
  @trials.row(key) is some(trial)
    and @infants.row((key.0, key.1)) is not none
    and every other in @keys_of(key.0, key.1) {
      is_repeated = @trials.row(other)?.shows == :repeated
      if trial.shows == :repeated {
        is_repeated or slot_of(other) > slot_of(key)
      } else {
        not is_repeated or slot_of(other) < slot_of(key)
      }
    }
}

// Whether this new trial comes straight after the infant's others, and so renumbers none of them.
fn State.is_appended(self, before: State, key: TrialKey) -> Bool {
  claim result == @is_appended_spec(before, key)

  (study_id, infant, slot) = key
  (slot == 1 or @trials.has((study_id, infant, slot - 1)))
    and @trials_of(study_id, infant).size <= max_trials_per_infant
    and before.trials_of(study_id, infant).all(((other_key, _)) => slot_of(other_key) < slot)
}

spec fn State.is_appended_spec(self, before: State, key: TrialKey) -> Bool {
  (slot_of(key) == 1 or @trials.row((key.0, key.1, slot_of(key) - 1)) is not none)
    and @keys_of(key.0, key.1).size <= max_trials_per_infant
    and every other in before.keys_of(key.0, key.1) { slot_of(other) < slot_of(key) }
}

fn State.keeps_coded_numbers(self, before: State, study_id: Str, infant: Str) -> Bool {
  claim result == every number: Int {
    if before.key_at(study_id, infant, number) is some(key) and before.trial_is_begun(key) {
      @key_at(study_id, infant, number) == key
    }
  }

  now = @trials_of(study_id, infant)
  for at, (key, _) in before.trials_of(study_id, infant) {
    if now.get(at)?.0 != key and before.trial_is_begun(key) { return false }
  }

  true
}

// Whether this coding's draft has become the last coding of its trial.
fn State.has_filed(self, before: State, coding_key: CodingKey) -> Bool {
  key = trial_key_of(coding_key)
  @codings.get(coding_key) is some(coding)
    and before.drafts.get(coding_key)?.events == coding.events
    and not @drafts.has(coding_key)
    and coding.turn == before.panel_of(key).codings.size
    and @panel_of(key).codings.get(coding.turn) is some(summary)
    and before.seats.get(seat_key_of(coding_key))?.name == summary.observer
}

// The rules and the routes both rely on these two, so a slip in one needs a claim to catch it.
fn State.infant_is_begun(self, infant_key: (Text, Text)) -> Bool {
  claim result == any coding_key: CodingKey {
    (coding_key.0, coding_key.1) == infant_key and @has_presses(coding_key)
  }

  @drafts.count_under(infant_key) > 0 or @codings.count_under(infant_key) > 0
}

fn State.trial_is_begun(self, key: TrialKey) -> Bool {
  claim result
    == any coding_key: CodingKey { trial_key_of(coding_key) == key and @has_presses(coding_key) }

  @drafts.count_under(key) > 0 or @codings.count_under(key) > 0
}

spec fn State.has_presses(self, coding_key: CodingKey) -> Bool {
  @drafts.row(coding_key) is not none or @codings.row(coding_key) is not none
}
