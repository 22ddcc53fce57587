// The stored data. The tables are private, so routes read them through access.stet and lists.stet,
// and change them through changes.stet. rules.stet has the rules that every change has to follow.
part access, changes, groups, lists, numbering, rules, secrets, upgrade, valid

import error
import json { Json }
import server/http
import server/members
import server/rules
import server/saved_state { Tx }
import server/store
import ./agreement { is_overlap_of }
import ./looks { Event, Gaze, Timeline, are_times_of, as_coded, by_ms }
import ./outcomes { Outcome }
import ./protocol {
  Protocol, Shows, TrialMs, TrialNumber, max_codings_per_trial, max_trials_per_infant,
}
import ./verdicts { JudgedTrial, Panel, Summary, Verdict }

pub type Label = Text where not it.is_blank() and it.size <= 200, "must have 1 to 200 bytes of text"

pub data Study { name: Label, lead_id: Text, protocol: Protocol }

data StudyIndexes { lead: store.Index<Text> }

StudyIndexes is store.Indexes<Text, Study> {
  fn add_keys(edit self, _id: Text, study: Study) { @lead.add(study.lead_id) }
}

// A member's place in a study. Everyone but its lead is an observer.
data Seat { name: Text }

data SeatIndexes { member: store.Index<Text> }

SeatIndexes is store.Indexes<(Text, Text), Seat> {
  fn add_keys(edit self, key: (Text, Text), _seat: Seat) { @member.add(key.1) }
}

// The lab's own code for an infant. Observers see it, so it shouldn't be a name.
pub type InfantCode = Text
  where 1 <= it.size <= 64
    and it.bytes.all(byte => byte is 'a'..='z' | 'A'..='Z' | '0'..='9' | '-' | '_')

pub data Infant { group: Label }
pub data Trial { duration_ms: TrialMs, shows: Shows }

// Where a trial is stored. It keeps its slot for good, so its codings never have to move. Slots may
// have gaps, so they aren't the numbers that people see, and using one as the other doesn't
// compile. A trial's number is its position among the infant's trials, which numbering.stet works
// out.
type Slot = distinct Int

// A study's id, an infant's code and a slot.
type TrialKey = (Text, Text, Slot)

fn slot_of(key: TrialKey) -> Slot { key.2 }

// The same, and then an observer's id.
type CodingKey = (Text, Text, Slot, Text)

// The code and its claims both use the next two, so each has a claim of its own.
fn coding_key_of(key: TrialKey, observer_id: Str) -> CodingKey {
  claim (result.0, result.1, result.2) == key and result.3 == observer_id

  (study_id, infant, slot) = key
  (study_id, infant, slot, observer_id)
}

fn trial_key_of(coding_key: CodingKey) -> TrialKey {
  claim result == (coding_key.0, coding_key.1, coding_key.2)

  (study_id, infant, slot, _) = coding_key
  (study_id, infant, slot)
}

// The study and the observer that a draft or a coding belongs to, which is their key in `seats`.
fn seat_key_of(coding_key: CodingKey) -> (Text, Text) {
  (study_id, _, _, observer_id) = coding_key
  (study_id, observer_id)
}

// A coding that isn't finished. Its events are kept as they were posted.
data Draft { events: List<Event> }

data DraftIndexes { seat: store.Index<(Text, Text)> }

DraftIndexes is store.Indexes<CodingKey, Draft> {
  fn add_keys(edit self, coding_key: CodingKey, _draft: Draft) {
    @seat.add(seat_key_of(coding_key))
  }
}

// A finished coding. `turn` is the position of its summary in the trial's panel.
data Coding { turn: Size, events: List<Event> }

pub type State {
  studies: store.Table<Text, Study, store.InMemory, StudyIndexes> = store.Table(),
  // by study and member
  seats: store.Table<(Text, Text), Seat, store.InMemory, SeatIndexes> = store.Table(),
  infants: store.Table<(Text, Text), Infant> = store.Table(),  // by study and code
  trials: store.Table<TrialKey, Trial> = store.Table(),
  drafts: store.Table<CodingKey, Draft, store.InMemory, DraftIndexes> = store.Table(),
  codings: store.Table<CodingKey, Coding> = store.Table(),
  panels: store.Table<TrialKey, Panel> = store.Table(),  // so that reports needn't read any events
}

pub State is store.Tables

pub const database = saved_state.Database<State>.new()

pub State is saved_state.Stored {
  keeps_members = true

  fn rules(before: State, after: State, edit tx: Tx) {
    // A new table won't compile until it's listed here. Give it a rule in rules.stet.
    State { studies: _, seats: _, infants: _, trials: _, drafts: _, codings: _, panels: _ } = after

    // If a change breaks several rules, the log names the first.
    studies_are_preset(before, after, edit tx)
    lead_chooses_seats(before, after, edit tx)
    lead_makes_entries(before, after, edit tx)
    coded_entries_are_fixed(before, after, edit tx)
    trials_leave_with_infant(before, after, edit tx)
    trials_are_in_sequence(before, after, edit tx)
    coded_trials_keep_numbers(before, after, edit tx)
    drafts_are_own(before, after, edit tx)
    codings_are_final(before, after, edit tx)
    panels_only_grow(before, after, edit tx)
    codings_are_as_drafted(before, after, edit tx)

    // Testing this would repeat the work of each change, so it's only proved.
    if not tx.skips_proof {
      proved require if before.has_true_panels() { after.has_true_panels() }
    }
  }
}

// The rules and the routes both rely on these two, so a slip in one needs a claim to catch it.
fn State.infant_is_begun(self, infant_key: (Text, Text)) -> Bool {
  claim result == any coding_key: CodingKey {
    (coding_key.0, coding_key.1) == infant_key and @has_presses(coding_key)
  }

  @drafts.count_under(infant_key) > 0 or @codings.count_under(infant_key) > 0
}

fn State.trial_is_begun(self, key: TrialKey) -> Bool {
  claim result
    == any coding_key: CodingKey { trial_key_of(coding_key) == key and @has_presses(coding_key) }

  @drafts.count_under(key) > 0 or @codings.count_under(key) > 0
}

spec fn State.has_presses(self, coding_key: CodingKey) -> Bool {
  @drafts.row(coding_key) is not none or @codings.row(coding_key) is not none
}
