// Who may see what. Routes get every row from these functions, or by passing a `Viewer` or a `Lead`
// to those in lists.stet, and don't test the caller themselves.
part of state

pub type Role = lead | observer

// Someone who's in a study. Only this module can make a check, so a route can't skip the test, or
// ask as someone else.
pub check Viewer { pub readonly study_id: Text, pub readonly study: Study, id: Text }
pub check Lead { pub readonly study_id: Text, pub readonly protocol: Protocol }

pub fn State.viewer_for(self, caller: http.SignedIn<Text>, study_id: Str) -> Viewer {
  claim if succeeds { result.id == caller.id }
  claim if succeeds {
    result.study_id == study_id and @studies.row(study_id) == some(result.study)
  }

  @admit(caller.id, study_id)
}

// Use this inside a change, so that a proof of the rules knows who it's for.
pub fn State.writer_for(self, tx: Tx, study_id: Str) -> Viewer {
  claim if succeeds { result.id == tx.user_id }

  @admit(tx.user_id, study_id)
}

// An outsider gets 404, as if the study didn't exist.
fn State.admit(self, member_id: Str, study_id: Str) -> Viewer {
  claim succeeds == (@studies.has(study_id) and @seats.has((study_id, member_id)))
  claim if succeeds {
    result.study_id == study_id and @studies.get(study_id) == some(result.study)
  }

  if not @seats.has((study_id, member_id)) { fail error.not_found() }
  Viewer { study_id, study: error.found(@studies.get(study_id)), id: member_id }
}

pub fn Viewer.role(self) -> Role {
  if @study.lead_id == @id { :lead } else { :observer }
}

pub fn Viewer.as_lead(self) -> Lead {
  claim succeeds == (@id == @study.lead_id)
  claim if succeeds {
    result.study_id == @study_id and result.protocol == @study.protocol
  }

  if @role() != :lead {
    fail error.forbidden("only the study's lead may do that", code: "lead_only")
  }

  Lead { study_id: @study_id, protocol: @study.protocol }
}

fn State.leads(self, member_id: Str, study_id: Str) -> Bool {
  @studies.get(study_id)?.lead_id == member_id
}

fn State.may_code(self, member_id: Str, coding_key: CodingKey) -> Bool {
  (study_id, _, _, observer_id) = coding_key
  observer_id == member_id and @seats.has((study_id, member_id)) and not @leads(member_id, study_id)
}

// ## Studies and their people

// One page of the studies that the caller is in.
pub fn State.studies_of<T: Owned>(
  self,
  caller: http.SignedIn<Text>,
  cursor: Str,
  limit: Int,
  to_item: fn(Viewer) -> T,
) -> store.Page<T> {
  seats = @seats.all_with_key(it => it.member, caller.id)
  seats.page(cursor, limit, ((study_id, _), _) => some(to_item(@viewer_for(caller, study_id))))
}

pub fn State.observer_names(self, lead: Lead) -> List<Text> {
  var names = List<Text>()
  for row in @seats.all().under(lead.study_id) {
    if not @leads(row.key().1, lead.study_id) { names.push(row.value().name) }
  }

  names.sorted()
}

// ## Infants and trials
// Observers aren't told an infant's group, or what a trial shows, since that could sway them.

pub fn State.infants_of(self, lead: Lead) -> store.Iter<(Text, Text), Infant, store.InMemory> {
  from self
  claim not result.has_started

  @infants.all().under(lead.study_id)
}

pub fn State.infant(self, lead: Lead, code: Str) -> Infant {
  error.found(@infants.get((lead.study_id, code)))
}

fn Viewer.shows_of(self, trial: Trial) -> Shows? {
  if @role() == :lead { trial.shows } else { none }
}

// ## Codings

pub type Progress = not_begun | draft | finished

// The lead has none, since they don't code.
fn State.own_progress(self, viewer: Viewer, key: TrialKey) -> Progress? {
  if viewer.role() == :observer { @progress(coding_key_of(key, viewer.id)) } else { none }
}

fn State.progress(self, coding_key: CodingKey) -> Progress {
  if @codings.has(coding_key) {
    :finished
  } else if @drafts.has(coding_key) {
    :draft
  } else {
    :not_begun
  }
}

// An observer at one trial.
pub check Coder { id: Text, pub readonly trial_key: TrialKey, trial: Trial, protocol: Protocol }

pub fn State.coder(self, viewer: Viewer, infant: Str, number: Int) -> Coder {
  claim if succeeds { result.id == viewer.id and viewer.id != viewer.study.lead_id }
  claim if succeeds {
    @key_at(viewer.study_id, infant, number) == result.trial_key
      and @trials.row(result.trial_key) == some(result.trial)
      and result.protocol == viewer.study.protocol
  }

  if viewer.role() != :observer {
    fail error.forbidden("only an observer codes", code: "observers_only")
  }

  (trial_key, trial) = error.found(@trial_at(viewer.study_id, infant, number))
  Coder { id: viewer.id, trial_key, trial, protocol: viewer.study.protocol }
}

fn Coder.coding_key(self) -> CodingKey { coding_key_of(@trial_key, @id) }

pub fn Coder.timeline(self, events: [Event]) -> Timeline {
  claim result.duration_ms == @trial.duration_ms
  claim by_ms(result.spans) == as_coded(events, @trial.duration_ms, @protocol.max_glance_ms)

  Timeline(events, @trial.duration_ms, @protocol.max_glance_ms)
}

pub data OwnCoding { is_finished: Bool, events: List<Event> }

pub spec fn State.is_own(self, key: TrialKey, observer_id: Text, events: [Event]) -> Bool {
  coding_key = coding_key_of(key, observer_id)
  @codings.row(coding_key)?.events == events or @drafts.row(coding_key)?.events == events
}

pub fn State.own_coding(self, coder: Coder) -> OwnCoding {
  claim if succeeds { @is_own(coder.trial_key, coder.id, result.events) }
  claim if succeeds {
    result.is_finished == (@codings.row(coder.coding_key()) is not none)
  }

  if @codings.get(coder.coding_key()) is some(coding) {
    return OwnCoding { is_finished: true, events: coding.events }
  }

  OwnCoding { is_finished: false, events: error.found(@drafts.get(coder.coding_key())).events }
}

// `codings` are in the same order as the panel's summaries of them.
pub data FinishedCodings { panel: Panel, codings: List<FinishedCoding> }
pub data FinishedCoding { events: List<Event>, timeline: Timeline }

pub spec fn State.is_finished_in(self, key: TrialKey, events: [Event]) -> Bool {
  any coding_key: CodingKey {
    @coding_in(key, coding_key) is some(coding) and coding.events == events
  }
}

// Whether these are the key presses of the coding that was finished at this turn.
pub spec fn State.is_turn_of(self, key: TrialKey, turn: Int, events: [Event]) -> Bool {
  any coding_key: CodingKey {
    @coding_in(key, coding_key) is some(coding) and coding.turn == turn and coding.events == events
  }
}

// This is the only way for an observer to see another's coding. Nobody sees another's draft.
pub fn State.finished_codings(self, viewer: Viewer, infant: Str, number: Int) -> FinishedCodings {
  claim succeeds
    == (@key_at(viewer.study_id, infant, number) is some(asked)
      and (viewer.id == viewer.study.lead_id or @codings.has(coding_key_of(asked, viewer.id))))

  // What it returns is all from the trial that was asked for.
  claim if succeeds {
    @key_at(viewer.study_id, infant, number) is some(asked)
      and result.panel.codings == @summaries(asked)
      and every coding in result.codings { @is_finished_in(asked, coding.events) }
  }

  claim if succeeds and @has_true_panels() and @is_in(viewer) {
    @key_at(viewer.study_id, infant, number) is some(asked)
      and result.codings.size == result.panel.codings.size
      and every turn, coding in result.codings {
        @is_turn_of(asked, turn, coding.events)
          and by_ms(coding.timeline.spans) == @gazes(asked, coding.events)
          and are_times_of(result.panel.codings[turn].times, @gazes(asked, coding.events))
      }
  }

  (key, trial) = error.found(@trial_at(viewer.study_id, infant, number))
  if viewer.role() == :observer and not @codings.has(coding_key_of(key, viewer.id)) {
    fail error.forbidden("finish your own coding of this trial first", code: "finish_first")
  }

  codings = @codings_of(key).map(coding => FinishedCoding {
    events: coding.events,
    timeline: Timeline(coding.events, trial.duration_ms, viewer.study.protocol.max_glance_ms),
  })

  FinishedCodings { panel: @panel_of(key), codings }
}

// These two don't test who's asking, so they have to stay private.
fn State.panel_of(self, key: TrialKey) -> Panel { @panels.get(key) else Panel() }

fn State.codings_of(self, key: TrialKey) -> List<Coding> {
  claim every coding in result {
    any coding_key: CodingKey { @coding_in(key, coding_key) == some(coding) }
  }

  claim if @has_coding_for_each_turn(key) { @are_codings_of(result, key) }

  stored = @codings.all().under(key).values()
  prove every coding in stored {
    any coding_key: CodingKey { @coding_in(key, coding_key) == some(coding) }
  }

  prove every coding_key: CodingKey {
    if @coding_in(key, coding_key) is some(coding) { stored.has(coding) }
  }

  in_turn = stored.sorted_by(coding => coding.turn)
  prove every coding_key: CodingKey {
    if @coding_in(key, coding_key) is some(coding) { in_turn.has(coding) }
  }

  prove if @has_coding_for_each_turn(key) {
    every at, coding in in_turn { coding.turn == at }
  } by {
    turns_are_positions(in_turn)
  }

  in_turn
}
