// What's true of every State that the server can reach. A new one starts out so, and `State.rules`
// has it proved that every change keeps it so. None of this runs.
part of state

pub spec fn State.has_no_gaps(self) -> Bool {
  every key: TrialKey {
    if @trials.row(key) is not none {
      key.2 == 1 or (key.2 > 1 and @trials.row((key.0, key.1, key.2 - 1)) is not none)
    }
  }
}

spec fn State.summaries(self, key: TrialKey) -> [Summary] {
  panel = @panels.row(key) else return []
  panel.codings
}

pub proof fn new_state_is_valid() { claim State {}.has_no_gaps() }
