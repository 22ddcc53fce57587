// What's hidden from whom, for the proofs of blindness. It's part of state because it names the
// tables, and none of it runs.
part of state

// Whether two states differ only in what this member mustn't learn. That's anyone else's drafts,
// and for an observer, what's in the codings of a trial that they haven't finished. How many there
// are isn't a secret. blindness.stet proves that they're sent the same in both.
pub spec fn State.differs_only_in_secrets(self, other: State, member_id: Text) -> Bool {
  identical(@studies, other.studies)
    and identical(@seats, other.seats)
    and identical(@infants, other.infants)
    and identical(@trials, other.trials)
    and every coding_key: CodingKey {
      (_, _, _, observer_id) = coding_key
      if observer_id == member_id {
        @drafts.row(coding_key) == other.drafts.row(coding_key)
          and @codings.row(coding_key) == other.codings.row(coding_key)
      }
    }
    and every key: TrialKey {
      is_open = @studies.row(key.0)?.lead_id == member_id
        or @codings.row(coding_key_of(key, member_id)) is not none
      @codings.count_in(:under(key)) == other.codings.count_in(:under(key))
        and if is_open {
          identical(@panels.row(key), other.panels.row(key)) and every coding_key: CodingKey {
            @coding_in(key, coding_key) == other.coding_in(key, coding_key)
          }
        }
    }
}

// A proof can't compare two pages, so for the list of trials this compares each item.
pub proof fn listed_trial_is_blind(
  one: State,
  other: State,
  viewer: Viewer,
  key: TrialKey,
  trial: Trial,
) {
  require one.differs_only_in_secrets(other, viewer.id)
  claim one.listed(viewer, key, trial) == other.listed(viewer, key, trial)
}
