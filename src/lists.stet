// Builds the list of trials, each trial's result and each infant's outcome, for a caller whom
// access.stet has admitted.
part of state

// One page of the study's trials. A proof can't follow a function through the store's `page`, so
// this only chooses the rows, and each list then makes its items from them.
fn State.page_of_trials(
  self,
  study_id: Str,
  cursor: Str,
  limit: Int,
  is_wanted: fn(TrialKey, Trial) -> Bool,
) -> store.Page<(TrialKey, Trial)> {
  @trials.all().under(study_id).page(cursor, limit, (key, trial) => {
    if is_wanted(key, trial) { some((key, trial)) } else { none }
  })
}

// ## The list of trials

// Only the lead gets `shows`, and only an observer `your_coding`. There's no verdict here, since
// that would tell an observer something of the others' codings.
pub data ListedTrial {
  infant: Text,
  trial: Int,
  duration_ms: Int,
  finished_codings: Int,
  shows: Shows? = none,
  your_coding: Progress? = none,
}

pub ListedTrial is Json

// Whether this item describes the trial that its number reaches.
spec fn State.is_listing(self, item: ListedTrial, viewer: Viewer) -> Bool {
  @key_at(viewer.study_id, item.infant, item.trial) is some(key)
    and @trials.row(key) is some(trial)
    and item.duration_ms == trial.duration_ms
    and item.finished_codings == @codings.count_in(:under(key))
    and if viewer.id == viewer.study.lead_id {
      item.shows == trial.shows
    } else {
      item.your_coding == @progress(coding_key_of(key, viewer.id))
    }
}

pub fn State.list_trials(self, viewer: Viewer, cursor: Str, limit: Int) -> store.Page<ListedTrial> {
  claim every item in result.items { @is_listing(item, viewer) }

  rows = @page_of_trials(viewer.study_id, cursor, limit, (_, _) => true)
  store.Page {
    items: rows.items.map(((key, trial)) => @listed(viewer, key, trial)),
    next: rows.next,
  }
}

fn State.listed(self, viewer: Viewer, key: TrialKey, trial: Trial) -> ListedTrial {
  claim if viewer.id != viewer.study.lead_id { result.shows is none }
  claim result.infant == key.1
    and result.trial == @number_of(key)
    and result.duration_ms == trial.duration_ms
  claim if @trials.row(key) is not none { @key_at(key.0, key.1, result.trial) == key }
  claim result.finished_codings == @codings.count_in(:under(key))
  claim if viewer.id == viewer.study.lead_id {
    result.shows == trial.shows and result.your_coding is none
  } else {
    result.your_coding == @progress(coding_key_of(key, viewer.id))
  }

  ListedTrial {
    infant: key.1,
    trial: @number_of(key),
    duration_ms: trial.duration_ms,
    finished_codings: @codings.count_under(key),
    shows: viewer.shows_of(trial),
    your_coding: @own_progress(viewer, key),
  }
}

// ## Results
// These come from every observer's codings, so they're for the lead alone.

pub data TrialResult { infant: Text, number: Int, shows: Shows, panel: Panel, verdict: Verdict }

// Whether this is the result of the trial that it names, from that trial's own panel.
pub spec fn State.is_result(self, trial_result: TrialResult, lead: Lead) -> Bool {
  @key_at(lead.study_id, trial_result.infant, trial_result.number) is some(key)
    and @trials.row(key)?.shows == trial_result.shows
    and trial_result.panel.codings == @summaries(key)
    and trial_result.verdict
      == verdicts.judge(lead.protocol, trial_result.shows, trial_result.panel)
}

// Whether these are all of the infant's results, with trial 1 first, trial 2 second and so on.
pub spec fn State.are_results_of(self, results: [TrialResult], lead: Lead, infant: Str) -> Bool {
  every at, trial_result in results {
    trial_result.infant == infant
      and trial_result.number == at + 1
      and @is_result(trial_result, lead)
  }
    and every slot: Slot {
      key: TrialKey = (lead.study_id, infant, slot)
      if @trials.row(key) is not none {
        any trial_result in results { @key_at(lead.study_id, infant, trial_result.number) == key }
      }
    }
}

// One infant's results, in order.
pub fn State.results_of(self, lead: Lead, infant: Str) -> List<TrialResult> {
  claim @are_results_of(result, lead, infant)

  rows = @trials_of(lead.study_id, infant)
  List.filled_by(rows.size, at => @result_of(lead, rows[at].0, at + 1, rows[at].1))
}

// One page of the study's results. It may pass over every trial, so it numbers only those wanted.
pub fn State.results_page(
  self,
  lead: Lead,
  cursor: Str,
  limit: Int,
  is_wanted: fn(Verdict) -> Bool,
) -> store.Page<TrialResult> {
  claim every trial_result in result.items { @is_result(trial_result, lead) }

  rows = @page_of_trials(lead.study_id, cursor, limit, (key, trial) => {
    is_wanted(verdicts.judge(lead.protocol, trial.shows, @panel_of(key)))
  })

  // This judges each trial on the page again, since a proof would know nothing of a verdict that
  // came through `page`.
  items = rows.items.map(((key, trial)) => @result_of(lead, key, @number_of(key), trial))
  store.Page { items, next: rows.next }
}

fn State.result_of(self, lead: Lead, key: TrialKey, number: Int, trial: Trial) -> TrialResult {
  claim result.verdict == verdicts.judge(lead.protocol, trial.shows, @panels.get(key) else Panel())
  claim result.infant == key.1 and result.number == number
  claim if @key_at(lead.study_id, key.1, number) == key and @trials.row(key) == some(trial) {
    @is_result(result, lead)
  }

  panel = @panel_of(key)
  verdict = verdicts.judge(lead.protocol, trial.shows, panel)
  TrialResult { infant: key.1, number, shows: trial.shows, panel, verdict }
}

// ## An infant's outcome

fn TrialResult.judged(self) -> JudgedTrial { JudgedTrial { shows: @shows, verdict: @verdict } }

// An infant's outcome, and the results that it rests on.
pub data Assessment { results: List<TrialResult>, outcome: Outcome }

// The infant's report, the totals and the export all get an outcome here, so they can't disagree.
pub fn State.assessment_of(self, lead: Lead, infant: Str) -> Assessment {
  claim @are_results_of(result.results, lead, infant)
  claim result.outcome
    == outcomes.assess(lead.protocol, result.results.map(trial => trial.judged()))

  results = @results_of(lead, infant)
  outcome = outcomes.assess(lead.protocol, results.map(trial => trial.judged()))
  Assessment { results, outcome }
}
