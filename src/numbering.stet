// Turns a trial's number into its key, and back. The number is the trial's position among its
// infant's trials, counting from 1, so numbers have no gaps even where slots do.
part of state

spec fn has_earlier_slot(one: TrialKey, other: TrialKey) -> Bool {
  ((_, _, slot), (_, _, other_slot)) = (one, other)
  slot < other_slot
}

// The keys of an infant's trials, in order.
spec fn State.keys_of(self, study_id: Str, infant: Str) -> [TrialKey] {
  opaque

  claim result.strictly_sorted((a, b) => has_earlier_slot(a, b))
  claim every key in result {
    key.0 == study_id and key.1 == infant and @trials.row(key) is not none
  }

  claim every key: TrialKey {
    if key.0 == study_id and key.1 == infant and @trials.row(key) is not none { result.has(key) }
  }

  @trials.entries().map(row => row.0).filter(key => key.0 == study_id and key.1 == infant)
}

// The key of the trial that has this number now.
pub spec fn State.key_at(self, study_id: Str, infant: Str, number: Int) -> TrialKey? {
  @keys_of(study_id, infant).get(number - 1)
}

fn State.trials_of(self, study_id: Str, infant: Str) -> List<(TrialKey, Trial)> {
  claim result.size == @keys_of(study_id, infant).size
  claim every at, (key, trial) in result {
    key == @keys_of(study_id, infant)[at] and @trials.row(key) == some(trial)
  }

  rows = @trials.all().under((study_id, infant)).to_list()
  proof same_members_sorted(
    rows.map(row => row.0),
    @keys_of(study_id, infant),
    (a, b) => has_earlier_slot(a, b),
  )
  rows
}

fn State.trial_at(self, study_id: Str, infant: Str, number: Int) -> (TrialKey, Trial)? {
  claim (result is none) == (@key_at(study_id, infant, number) is none)
  claim if result is some((key, trial)) {
    @key_at(study_id, infant, number) == key
      and key.0 == study_id
      and key.1 == infant
      and @trials.row(key) == some(trial)
  }

  @trials_of(study_id, infant).get(number - 1)
}

fn State.number_of(self, key: TrialKey) -> Int {
  claim if @trials.row(key) is not none { @key_at(key.0, key.1, result) == key }

  @trials_of(key.0, key.1).partition_point(((other, _)) => slot_of(other) <= slot_of(key))
}

// Where to put the trial with this number, which is one of `entered` or the next. A correction
// keeps its slot, and a new trial gets the one after the last, so it never fills a gap.
fn key_for_number(
  entered: [(TrialKey, Trial)],
  study_id: Str,
  infant: Str,
  number: Int,
) -> TrialKey {
  if entered.get(number - 1) is some((key, _)) { return key }
  next_slot: Slot = if entered.last() is some((last, _)) { slot_of(last) + 1 } else { 1 }
  (study_id, infant, next_slot)
}

// ## Lemmas
// Each shows what an edit does to `keys_of`, since two lists in order of slot that have the same
// keys are the same list.

// Putting a trial where `key_for_number` says gives it that number, and moves no other.
proof fn put_keeps_numbers(before: State, after: State, key: TrialKey, number: Int) {
  spec keys = before.keys_of(key.0, key.1)

  require keys.get(number - 1) == key
    or (number == keys.size + 1 and every other in keys { has_earlier_slot(other, key) })
  require after.trials.row(key) is not none and after.trials.differs_only_at(before.trials, key)

  claim after.keys_of(key.0, key.1) == if number > keys.size { keys + [key] } else { keys }

  same_members_sorted(
    after.keys_of(key.0, key.1),
    if number > keys.size { keys + [key] } else { keys },
    (a, b) => has_earlier_slot(a, b),
  )
}

// Removing a trial moves each later one down by one.
proof fn later_trials_move_down(before: State, after: State, key: TrialKey, number: Int) {
  require before.key_at(key.0, key.1, number) == key
  require after.trials.row(key) is none and after.trials.differs_only_at(before.trials, key)
  claim after.keys_of(key.0, key.1)
    == before.keys_of(key.0, key.1)[..number - 1] + before.keys_of(key.0, key.1)[number..]

  keys = before.keys_of(key.0, key.1)
  same_members_sorted(
    after.keys_of(key.0, key.1),
    keys[..number - 1] + keys[number..],
    (a, b) => has_earlier_slot(a, b),
  )
}
