// Works out again, from their key presses, the panels that an earlier build saved. To change what a
// panel holds or means, give `Panel` a new version, whose `upgrade` marks it as stale.
part of state

const panels_per_change = 500

// Call this before serving. If it's cut short, the next start does the panels that are left.
pub fn rework_stale_panels() {
  for keys in database.state().stale_panel_keys().chunks(panels_per_change) {
    database.change(rules.no_caller(), (state, tx) => {
      tx.allow_when_full()  // A store that's short of memory still has to open.
      state.rework_panels(keys)
    })
  }
}

spec fn State.is_stale(self, key: TrialKey) -> Bool { @panels.row(key)?.is_stale == true }

// Whether this trial's panel is as it was, or was stale and has been worked out from the key
// presses.
spec fn State.is_kept_or_reworked(self, before: State, key: TrialKey) -> Bool {
  identical(@panels.row(key), before.panels.row(key))
    or (before.panels.row(key) is some(stale)
      and @panels.row(key) is some(panel)
      and stale.is_stale
      and not panel.is_stale
      and panel.observers() == stale.observers()
      and if before.has_coding_for_each_turn(key) { @has_true_panel(key) })
}

fn State.stale_panel_keys(self) -> List<TrialKey> {
  claim every key: TrialKey {
    if @is_stale(key) { result.has(key) }
  }

  var keys = List<TrialKey>()
  for row in @panels.all() {
    if row.value().is_stale { keys.push(row.key()) }
  }

  keys
}

fn State.rework_panels(edit self, keys: [TrialKey]) {
  claim identical(self, State { ..old self, panels: @panels })
  claim every key in keys { not @is_stale(key) }
  claim every key: TrialKey { @is_kept_or_reworked(old self, key) }
  claim if (old self).has_true_panels() { @has_true_panels() }

  for done, key in keys {
    invariant identical(self, State { ..old self, panels: @panels })
    invariant every earlier in keys[..done] { not @is_stale(earlier) }
    invariant every other: TrialKey { @is_kept_or_reworked(old self, other) }

    @rework_panel(key)
  }
}

// Only the observers' names are taken from the stale panel, since one may have left the study.
fn State.rework_panel(edit self, key: TrialKey) {
  claim identical(self, State { ..old self, panels: @panels })
  claim @panels.differs_only_at(old @panels, key)
  claim not @is_stale(key) and @is_kept_or_reworked(old self, key)

  stale = @panel_of(key)
  if not stale.is_stale { return }

  trial = @trials.get(key) else panic("a panel has a trial")
  study = @studies.get(key.0) else panic("a trial has a study")
  timelines = @codings_of(key)
    .map(coding => Timeline(coding.events, trial.duration_ms, study.protocol.max_glance_ms))

  var panel = Panel()
  for turn, summary in stale.codings {
    invariant panel.codings.size == turn and not panel.is_stale
    invariant every at, made in panel.codings {
      made.observer == stale.codings[at].observer and summarizes(made, timelines, at)
    }

    timeline = timelines[turn]
    overlaps = timelines[..turn].map(earlier => agreement.overlap_of(earlier, timeline))
    panel.add(Summary { observer: summary.observer, times: timeline.times(), overlaps })
  }

  @panels.put(key, panel)
}

// Whether these are the figures of the timeline at this turn.
spec fn summarizes(summary: Summary, timelines: [Timeline], turn: Int) -> Bool {
  timelines.get(turn) is some(timeline)
    and are_times_of(summary.times, by_ms(timeline.spans))
    and every at, overlap in summary.overlaps {
      timelines.get(at) is some(earlier)
        and is_overlap_of(overlap, by_ms(earlier.spans), by_ms(timeline.spans), earlier.duration_ms)
    }
}
