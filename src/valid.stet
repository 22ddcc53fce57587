// What's true of every State that the server can reach. A new one starts out so, and `State.rules`
// has it proved that every change keeps it so. None of this runs.
part of state

pub spec fn State.summaries(self, key: TrialKey) -> [Summary] {
  panel = @panels.row(key) else return []
  panel.codings
}

// What these key presses mean in this trial, by its own length and its own study's limit.
pub spec fn State.gazes(self, key: TrialKey, events: [Event]) -> [Gaze] {
  trial = @trials.row(key) else return []
  study = @studies.row(key.0) else return []
  as_coded(events, trial.duration_ms, study.protocol.max_glance_ms)
}

// The finished coding that's stored under `coding_key`, if it's one of this trial.
spec fn State.coding_in(self, key: TrialKey, coding_key: CodingKey) -> Coding? {
  if trial_key_of(coding_key) == key { @codings.row(coding_key) } else { none }
}

// Every number in a panel is the one that the stored key presses give.
pub spec fn State.has_true_panels(self) -> Bool {
  every key: TrialKey { @has_true_panel(key) }
}

spec fn State.has_true_panel(self, key: TrialKey) -> Bool {
  @has_coding_for_each_turn(key) and @has_true_times(key) and @has_true_agreement(key)
}

spec fn State.has_coding_for_each_turn(self, key: TrialKey) -> Bool {
  @codings.count_in(:under(key)) == @summaries(key).size and every turn in 0..@summaries(key).size {
    any coding_key: CodingKey { @coding_in(key, coding_key)?.turn == turn }
  }
}

spec fn State.has_true_times(self, key: TrialKey) -> Bool {
  every coding_key: CodingKey {
    if @coding_in(key, coding_key) is some(coding) {
      @trials.row(key) is not none
        and @studies.row(key.0) is not none
        and @summaries(key).get(coding.turn) is some(summary)
        and are_times_of(summary.times, @gazes(key, coding.events))
    }
  }
}

spec fn State.has_true_agreement(self, key: TrialKey) -> Bool {
  every earlier_key: CodingKey {
    every later_key: CodingKey {
      if @coding_in(key, earlier_key) is some(earlier)
          and @coding_in(key, later_key) is some(later)
          and earlier.turn < later.turn {
        (first, second) = (@gazes(key, earlier.events), @gazes(key, later.events))
        @summaries(key).get(later.turn) is some(summary)
          and summary.overlaps.get(earlier.turn) is some(overlap)
          and is_overlap_of(overlap, first, second, first.size)
      }
    }
  }
}

// Whether these are the trial's finished codings, each at the position of its summary.
spec fn State.are_codings_of(self, codings: [Coding], key: TrialKey) -> Bool {
  codings.size == @summaries(key).size
    and every turn, coding in codings { coding.turn == turn }
    and every coding in codings {
      any coding_key: CodingKey { @coding_in(key, coding_key) == some(coding) }
    }
    and every coding_key: CodingKey {
      if @coding_in(key, coding_key) is some(coding) { codings.get(coding.turn) == some(coding) }
    }
}

// If there are as many codings as turns, and each turn has one, sorting puts each at its turn.
proof fn turns_are_positions(codings: [Coding]) {
  require codings.sorted((a, b) => a.turn < b.turn)
  require every turn in 0..codings.size {
    any coding in codings { coding.turn == turn }
  }

  claim every at, coding in codings { coding.turn == at }

  prove every turn in 0..codings.size {
    every at in 0..codings.size {
      if codings[at].turn == turn { at >= turn }
    }
  }
}

pub proof fn new_state_is_valid() { claim State {}.has_true_panels() }

// Whether the coder's copies of the trial and the protocol are those that are stored.
pub spec fn State.is_current(self, coder: Coder) -> Bool {
  @trials.row(coder.trial_key) == some(coder.trial)
    and @studies.row(coder.trial_key.0)?.protocol == coder.protocol
}

// The same for a viewer's copy of the study.
pub spec fn State.is_in(self, viewer: Viewer) -> Bool {
  @studies.row(viewer.study_id) == some(viewer.study)
}
