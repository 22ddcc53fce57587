// Every change that a route can make.
part of state

const max_studies_per_lead = 1_000
const max_observers_per_study = 100
const max_infants_per_study = 2_000
const max_events_per_coding = 5_000

fn over_quota(limit: Int, things: Literal) -> error.Error {
  error.conflict("there can be at most {limit} {things}", code: "over_quota")
}

// ## Studies and their people

// Returns the new study's id.
pub fn State.add_study(edit self, edit tx: Tx, name: Label, protocol: Protocol) -> Text {
  // This isn't a `where` on the protocol, since a saved study may need more.
  error.check(
    protocol.habituation.baseline_trials + protocol.habituation.window_trials
      <= max_trials_per_infant,
    "baseline_trials and window_trials can add up to at most {max_trials_per_infant}, the most trials that an infant can have",
  )

  if @studies.count_by(it => it.lead, tx.user_id) >= max_studies_per_lead {
    fail over_quota(max_studies_per_lead, "studies for one lead")
  }

  lead = error.found(tx.members.get(tx.user_id))
  id = tx.new_id()
  @studies.insert(id, Study { name, lead_id: tx.user_id, protocol })
  @seats.put((id, tx.user_id), Seat { name: lead.name })
  id
}

pub fn State.add_observer(edit self, lead: Lead, member: members.Member) {
  @refuse_lead_as_observer(lead, member)
  if @seats.has((lead.study_id, member.id)) { return }

  observer_count = @seats.count_under(lead.study_id) - 1
  if observer_count >= max_observers_per_study {
    fail over_quota(max_observers_per_study, "observers in a study")
  }

  @seats.insert((lead.study_id, member.id), Seat { name: member.name })
}

// Their drafts go, since those would lock trials that they can't finish. Their finished codings
// stay, or removing an observer would be a way to drop data.
pub fn State.remove_observer(edit self, edit tx: Tx, lead: Lead, member: members.Member) {
  claim identical(@codings, old @codings) and identical(@panels, old @panels)
  claim every coding_key: CodingKey {
    (study_id, _, _, observer_id) = coding_key
    if succeeds and study_id == lead.study_id and observer_id == member.id {
      @drafts.row(coding_key) is none
    } else {
      @drafts.row(coding_key) == (old @drafts).row(coding_key)
    }
  }

  @refuse_lead_as_observer(lead, member)
  if not @seats.has((lead.study_id, member.id)) { fail error.not_found() }

  @seats.remove((lead.study_id, member.id))
  theirs = @drafts.all_with_key(it => it.seat, (lead.study_id, member.id)).keys()
  for done, coding_key in theirs {
    invariant every other: CodingKey {
      @drafts.row(other) == if theirs[..done].has(other) { none } else { (old @drafts).row(other) }
    }

    @drafts.remove(coding_key)
  }

  tx.withhold_stored_responses(member.id)
}

fn State.refuse_lead_as_observer(self, lead: Lead, member: members.Member) {
  if @leads(member.id, lead.study_id) {
    fail error.conflict("the lead sees every coding, so can't be an observer", code: "is_lead")
  }
}

// ## Infants and trials

pub fn State.put_infant(edit self, lead: Lead, code: InfantCode, infant: Infant) {
  infant_key = (lead.study_id, code)
  if not @infants.has(infant_key) and @infants.count_under(lead.study_id) >= max_infants_per_study {
    fail over_quota(max_infants_per_study, "infants in a study")
  }

  if @infants.get(infant_key) == some(infant) { return }
  if @infant_is_begun(infant_key) { fail coding_has_begun() }
  if @similar_group(lead, code, infant.group) is some(existing) { fail SimilarGroup { existing } }
  @infants.put(infant_key, infant)
}

// Their trials go too.
pub fn State.take_back_infant(edit self, lead: Lead, code: InfantCode) {
  claim succeeds
    == ((old @infants).has((lead.study_id, code))
      and not (old self).infant_is_begun((lead.study_id, code)))
  claim if fails { identical(self, old self) }
  claim identical(self, State { ..old self, infants: @infants, trials: @trials })
  claim @infants.differs_only_at(old @infants, (lead.study_id, code))
  claim if succeeds { not @infants.has((lead.study_id, code)) }
  claim if succeeds {
    every other: TrialKey {
      @trials.row(other)
        == if other.0 == lead.study_id and other.1 == code {
          none
        } else {
          (old @trials).row(other)
        }
    }
  }

  infant_key = (lead.study_id, code)
  if not @infants.has(infant_key) { fail error.not_found() }
  if @infant_is_begun(infant_key) { fail too_late_to_take_back() }

  @infants.remove(infant_key)
  theirs = @trials.keys_in(:under(infant_key))
  for done, key in theirs {
    invariant every other: TrialKey {
      @trials.row(other) == if theirs[..done].has(other) { none } else { (old @trials).row(other) }
    }

    @trials.remove(key)
  }
}

// Adds an infant's next trial, or corrects an earlier one.
pub fn State.put_trial(edit self, lead: Lead, code: InfantCode, number: TrialNumber, trial: Trial) {
  // It gets the number that was asked for, and every other trial keeps its own.
  claim if succeeds {
    @key_at(lead.study_id, code, number) is some(named)
      and @trials.row(named) == some(trial)
      and @trials.differs_only_at(old @trials, named)
      and every other: Int {
        other == number
          or @key_at(lead.study_id, code, other) == (old self).key_at(lead.study_id, code, other)
      }
  }

  claim identical(self, State { ..old self, trials: @trials })

  // The proof that trials stay in sequence, in `State.rules`, rests on this.
  claim if succeeds {
    @key_at(lead.study_id, code, number) is some(named)
      and @is_in_sequence_spec(named)
      and ((old @trials).row(named) is not none or @is_appended_spec(old self, named))
  }

  if not @infants.has((lead.study_id, code)) { fail error.not_found() }

  entered = @trials_of(lead.study_id, code)
  refuse_if_misplaced(entered, number, trial.shows)
  key = key_for_number(entered, lead.study_id, code, number)
  if @trials.get(key) != some(trial) and @trial_is_begun(key) { fail coding_has_begun() }

  spec before = self
  @trials.put(key, trial)
  proof put_keeps_numbers(before, self, key, number)
}

// `entered` are the infant's trials so far. The one that has this number, if any, is being
// replaced.
fn refuse_if_misplaced(entered: [(TrialKey, Trial)], number: TrialNumber, shows: Shows) {
  if number > entered.size + 1 {
    fail error.conflict("trial {number - 1} has to be entered first", code: "trial_skipped")
  }

  is_out_of_order = if shows.is_test() {
    entered[min(number, entered.size)..].any(((_, later)) => not later.shows.is_test())
  } else {
    entered[..number - 1].any(((_, earlier)) => earlier.shows.is_test())
  }

  if is_out_of_order {
    fail error.conflict("habituation trials come before test trials", code: "out_of_order")
  }
}

// The later trials' numbers fall by one, since those are positions. No other row changes.
pub fn State.take_back_trial(edit self, lead: Lead, code: InfantCode, number: TrialNumber) {
  spec named = (old self).key_at(lead.study_id, code, number)
  claim succeeds
    == (named is not none and every other: Int {
      if other >= number and (old self).key_at(lead.study_id, code, other) is some(key) {
        not (old self).trial_is_begun(key)
      }
    })

  claim if fails { identical(self, old self) }
  claim identical(self, State { ..old self, trials: @trials })
  claim if succeeds {
    named is some(key) and @trials.row(key) is none and @trials.differs_only_at(old @trials, key)
  }

  // Each later trial moves down by one, and each earlier one keeps its number.
  claim if succeeds {
    every other: Int {
      @key_at(lead.study_id, code, other)
        == (old self).key_at(lead.study_id, code, if other < number { other } else { other + 1 })
    }
  }

  (key, _) = error.found(@trial_at(lead.study_id, code, number))
  if @trials_of(lead.study_id, code)[number..].any(((later, _)) => @trial_is_begun(later)) {
    fail later_coding_has_begun()
  }

  if @trial_is_begun(key) { fail too_late_to_take_back() }
  spec before = self
  @trials.remove(key)
  proof later_trials_move_down(before, self, key, number)
}

// A correction after that could move a trial in or out of the results, once they could be seen.
fn coding_has_begun() -> error.Error {
  error.conflict("it can't be changed once its coding has begun", code: "coding_begun")
}

// That would erase observers' key presses, and let the lead drop a result that they've seen.
fn too_late_to_take_back() -> error.Error {
  error.conflict("it can't be taken back once its coding has begun", code: "coding_begun")
}

// That would renumber a trial under its observers, or drop one from between results.
fn later_coding_has_begun() -> error.Error {
  error.conflict(
    "it can't be taken back while a later trial of this infant has a draft or a finished coding",
    code: "coding_begun",
  )
}

// ## Coding

spec fn State.drafted(self, coding_key: CodingKey) -> [Event] {
  draft = @drafts.row(coding_key) else return []
  draft.events
}

pub fn State.add_events(edit self, coder: Coder, events: [Event]) {
  // The order matters, since the later of two presses at one millisecond wins.
  claim if succeeds {
    @drafted(coder.coding_key()) == (old self).drafted(coder.coding_key()) + events
  }

  @refuse_if_finished(coder)
  duration_ms = coder.trial.duration_ms
  error.check(not events.is_empty(), "there has to be at least one event", code: "no_events")
  error.check(
    events.all(event => event.at_ms <= duration_ms),
    "the trial ends at {duration_ms} ms",
    code: "after_end",
  )

  var draft = @drafts.get(coder.coding_key()) else Draft { events: [] }
  if draft.events.size + events.size > max_events_per_coding {
    fail over_quota(max_events_per_coding, "events in a coding")
  }

  draft.events.extend(events)
  @drafts.put(coder.coding_key(), draft)
}

pub fn State.discard_draft(edit self, coder: Coder) {
  @refuse_if_finished(coder)
  if not @drafts.has(coder.coding_key()) { fail error.not_found() }
  @drafts.remove(coder.coding_key())
}

pub fn State.finish_coding(edit self, coder: Coder) {
  claim if succeeds and (old self).has_true_panels() and (old self).is_current(coder) {
    @has_true_panels()
  }

  spec before = self
  @refuse_if_finished(coder)
  draft = @drafts.get(coder.coding_key())
    else fail error.conflict("post its events first", code: "no_events")

  var panel = @panel_of(coder.trial_key)
  turn = panel.codings.size
  if turn >= max_codings_per_trial { fail over_quota(max_codings_per_trial, "codings of a trial") }

  timeline = coder.timeline(draft.events)
  earlier_codings = @codings_of(coder.trial_key)
  overlaps =
    earlier_codings.map(earlier => agreement.overlap_of(coder.timeline(earlier.events), timeline))
  prove every at, earlier in earlier_codings {
    first = as_coded(earlier.events, coder.trial.duration_ms, coder.protocol.max_glance_ms)
    is_overlap_of(overlaps[at], first, by_ms(timeline.spans), coder.trial.duration_ms)
  }

  seat = error.found(@seats.get((coder.trial_key.0, coder.id)))
  panel.add(Summary { observer: seat.name, times: timeline.times(), overlaps })

  @panels.put(coder.trial_key, panel)
  @codings.insert(coder.coding_key(), Coding { turn, events: draft.events })
  @drafts.remove(coder.coding_key())

  // This trial has gained one coding and its summary, and no other trial has changed.
  prove @codings.count_in(:under(coder.trial_key))
    == before.codings.count_in(:under(coder.trial_key)) + 1
  prove every key: TrialKey {
    if key != coder.trial_key {
      @codings.count_in(:under(key)) == before.codings.count_in(:under(key))
    }
  }

  prove every key: TrialKey {
    if key != coder.trial_key and before.has_true_panel(key) { @has_true_panel(key) }
  }

  spec is_true = before.has_true_panel(coder.trial_key) and before.is_current(coder)
  prove @coding_in(coder.trial_key, coder.coding_key())?.turn == turn
  prove if is_true { @has_coding_for_each_turn(coder.trial_key) }
  prove if is_true { @has_true_times(coder.trial_key) }
  prove if is_true { @has_true_agreement(coder.trial_key) }
}

fn State.refuse_if_finished(self, coder: Coder) {
  if @codings.has(coder.coding_key()) {
    fail error.conflict("a finished coding can't be changed", code: "finished")
  }
}
