// Works out again, from their key presses, the panels that an earlier build saved. To change what a
// panel holds or means, give `Panel` a new version, whose `upgrade` marks it as stale.
part of state

const panels_per_change = 500

// Call this before serving. If it's cut short, the next start does the panels that are left.
pub fn rework_stale_panels() {
  for keys in database.state().stale_panel_keys().chunks(panels_per_change) {
    database.change(rules.no_caller(), (state, tx) => {
      tx.allow_when_full()  // A store that's short of memory still has to open.
      for key in keys { state.rework_panel(key) }
    })
  }
}

fn State.stale_panel_keys(self) -> List<TrialKey> {
  var keys = List<TrialKey>()
  for row in @panels.all() {
    if row.value().is_stale { keys.push(row.key()) }
  }

  keys
}

// Only the observers' names are taken from the stale panel, since one may have left the study.
fn State.rework_panel(edit self, key: TrialKey) {
  stale = @panel_of(key)
  if not stale.is_stale { return }

  trial = @trials.get(key) else panic("a panel has a trial")
  study = @studies.get(key.0) else panic("a trial has a study")
  timelines = @codings_of(key)
    .map(coding => Timeline(coding.events, trial.duration_ms, study.protocol.max_glance_ms))

  var panel = Panel()
  for turn, summary in stale.codings {
    timeline = timelines[turn]
    overlaps = timelines[..turn].map(earlier => agreement.overlap_of(earlier, timeline))
    panel.add(Summary { observer: summary.observer, times: timeline.times(), overlaps })
  }

  @panels.put(key, panel)
}
