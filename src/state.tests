// These tests break each rule in `State.rules` on purpose. The routes never do, so nothing else
// would notice if a rule were weakened or removed.
import ./samples { events, overlap, times, usual }

const faces = Study { name: "Faces", lead_id: "lea", protocol: usual }
const infant = Infant { group: "6 months" }
const trial = Trial { duration_ms: 10_000, shows: :new_left }
const repeated = Trial { ..trial, shows: :repeated }
const draft = Draft { events: events([(0, :left)]) }

// Returns the first rule that `user_id` breaks by this edit to a State in which Lea leads study
// "s", and nobody has coded B05's, B07's or B09's trials. Ann has a draft of B01's, and Di has
// finished it. `is_stale` says whether its panel is. Of three trials each, only the second has a
// draft for C01, and a finished coding for C02.
fn broken_rule(user_id: Str, make_edit: fn(edit State), is_stale: Bool = false) -> Text? {
  var before = State {}
  before.studies.put("s", faces)
  for code in ["B01", "B09"] {
    before.infants.put(("s", code), infant)
    before.trials.put(("s", code, 1), trial)
  }

  before.infants.put(("s", "B05"), infant)
  for slot in 1..=2 { before.trials.put(("s", "B05", Slot(slot)), repeated) }
  before.infants.put(("s", "B07"), infant)
  for slot in [2, 4] { before.trials.put(("s", "B07", Slot(slot)), trial) }

  for code in ["C01", "C02"] {
    before.infants.put(("s", code), infant)
    for slot in 1..=3 { before.trials.put(("s", code, Slot(slot)), trial) }
  }

  before.drafts.put(("s", "C01", 2, "bo"), draft)
  before.codings.put(("s", "C02", 2, "bo"), Coding { turn: 0, events: draft.events })
  for name in ["lea", "ann", "bo", "di"] { before.seats.put(("s", name), Seat { name }) }
  before.drafts.put(("s", "B01", 1, "ann"), draft)
  finish(edit before, "di", ["di"])
  if is_stale { mark_stale(edit before) }
  var after = copy before, tx = saved_state.fake_tx(user_id, Moment.epoch())
  make_edit(edit after)
  saved_state.run_rules(before, after, edit tx)
  tx.broken_rule.map(broken => "{broken.text()}")
}

fn mark_stale(edit state: State) {
  key: TrialKey = ("s", "B01", 1)
  state.panels.put(key, state.panel_of(key).as_stale())
}

fn is_allowed(user_id: Str, make_edit: fn(edit State)) -> Bool {
  broken_rule(user_id, make_edit) is none
}

// Naming the rule keeps a later one from hiding that it's been weakened.
fn breaks(rule: Str, user_id: Str, make_edit: fn(edit State)) -> Bool {
  broken_rule(user_id, make_edit) is some(broken) and broken.contains(rule)
}

// Saves a finished coding of B01's trial, and a panel with these observers' codings.
fn finish(edit state: State, observer_id: Str, panel_names: [Str]) {
  var panel = Panel()
  for turn, observer in panel_names {
    panel.add(Summary { observer, times: times(5000), overlaps: List.filled(turn, overlap(0)) })
  }

  state.panels.put(("s", "B01", 1), panel)
  state.codings.put(("s", "B01", 1, observer_id), Coding {
    turn: panel_names.size - 1,
    events: draft.events,
  })

  state.drafts.remove(("s", "B01", 1, observer_id))
}

test "a study is made by its lead, and never changes" {
  rule = "made by its lead"
  expect is_allowed("lea", state => state.studies.put("t", faces))
  expect breaks(rule, "ann", state => state.studies.put("t", faces))
  expect breaks(rule, "lea", state => state.studies.remove("s"))

  laxer = Study { ..faces, protocol: Protocol { ..usual, min_agreement_percent: 10 } }
  expect breaks(rule, "lea", state => state.studies.put("s", laxer))
}

test "only its lead chooses who's in a study" {
  rule = "who's in a study"
  expect is_allowed("lea", state => state.seats.put(("s", "cy"), Seat { name: "cy" }))
  expect breaks(rule, "cy", state => state.seats.put(("s", "cy"), Seat { name: "cy" }))
}

// Removes an infant who has one trial, along with it.
fn take_back(edit state: State, code: Str) {
  state.infants.remove(("s", code))
  state.trials.remove(("s", code, 1))
}

test "only the lead enters infants and trials, or takes them back" {
  rule = "only the lead enters"
  expect is_allowed("lea", state => state.infants.put(("s", "B02"), infant))
  expect is_allowed("lea", state => state.trials.put(("s", "B01", 2), trial))
  expect breaks(rule, "ann", state => state.infants.put(("s", "B02"), infant))
  expect breaks(rule, "ann", state => state.trials.put(("s", "B01", 2), trial))
  expect is_allowed("lea", state => take_back(edit state, "B09"))
  expect is_allowed("lea", state => state.trials.remove(("s", "B05", 1)))
  expect breaks(rule, "ann", state => state.infants.remove(("s", "B09")))
  expect breaks(rule, "ann", state => state.trials.remove(("s", "B09", 1)))
}

test "an infant's trials leave with them" {
  expect breaks("leave with them", "lea", state => state.infants.remove(("s", "B09")))
  expect breaks("leave with them", "lea", state => take_back(edit state, "B05"))
}

test "an infant or a trial doesn't change once its coding has begun" {
  rule = "coding has begun"
  expect breaks(rule, "lea", state => state.infants.put(("s", "B01"), Infant { group: "other" }))
  expect breaks(rule, "lea", state => state.trials.put(("s", "B01", 1), Trial {
    ..trial,
    shows: :new_right,
  }))

  expect breaks(rule, "lea", state => state.infants.remove(("s", "B01")))
  expect breaks(rule, "lea", state => state.trials.remove(("s", "B01", 1)))
}

test "a new trial is its infant's next, and habituation trials come first" {
  rule = "its infant's next"
  expect is_allowed("lea", state => state.trials.put(("s", "B09", 1), repeated))
  expect breaks(rule, "lea", state => state.trials.put(("s", "B09", 3), trial))
  expect breaks(rule, "lea", state => state.trials.put(("s", "B09", 0), trial))
  expect breaks(rule, "lea", state => state.trials.put(("s", "B02", 1), trial))
  expect breaks(rule, "lea", state => state.trials.put(("s", "B09", 2), repeated))
  expect breaks(rule, "lea", state => state.trials.put(("s", "B05", 1), trial))

  // B07 has no trial in slots 1 and 3.
  expect is_allowed("lea", state => state.trials.put(("s", "B07", 5), trial))
  expect is_allowed("lea", state => state.trials.put(("s", "B07", 2), repeated))
  expect breaks(rule, "lea", state => state.trials.put(("s", "B07", 4), repeated))
  for slot in [1, 3] {
    expect breaks(rule, "lea", state => state.trials.put(("s", "B07", Slot(slot)), trial))
  }

  for last_slot in [100, 101] {
    expect (last_slot == 100) == is_allowed("lea", state => {
      for slot in 2..=last_slot { state.trials.put(("s", "B09", Slot(slot)), trial) }
    })
  }
}

test "a trial keeps its number while it has a draft or a coding" {
  for code in ["C01", "C02"] {
    expect breaks("keeps its number", "lea", state => state.trials.remove(("s", code, 1)))
    expect is_allowed("lea", state => state.trials.remove(("s", code, 3)))
    expect is_allowed("lea", state => state.trials.put(("s", code, 1), repeated))
    expect is_allowed("lea", state => state.trials.put(("s", code, 4), trial))
  }
}

test "only an observer codes, and only as themselves" {
  rule = "only as themselves"
  expect is_allowed("bo", state => state.drafts.put(("s", "B01", 1, "bo"), draft))
  expect breaks(rule, "bo", state => state.drafts.remove(("s", "B01", 1, "ann")))
  expect breaks(rule, "lea", state => state.drafts.put(("s", "B01", 1, "lea"), draft))
  expect breaks(rule, "eve", state => state.drafts.put(("s", "B01", 1, "eve"), draft))
}

test "a draft may leave with its own observer, and with nobody else" {
  rule = "may leave with them"
  coding_key: CodingKey = ("s", "B01", 1, "ann")
  expect breaks(rule, "lea", state => state.drafts.remove(coding_key))
  for leaver in ["ann", "bo"] {
    expect (leaver == "ann") == is_allowed("lea", state => {
      state.seats.remove(("s", leaver))
      state.drafts.remove(coding_key)
    })
  }

  expect breaks(rule, "lea", state => {
    state.seats.remove(("s", "ann"))
    state.drafts.put(coding_key, Draft { events: [] })
  })
}

test "an observer finishes only their own coding, and it never changes" {
  rule = "only their own coding"
  coding = Coding { turn: 0, events: [] }
  expect is_allowed("ann", state => finish(edit state, "ann", ["di", "ann"]))
  expect breaks(rule, "bo", state => state.codings.put(("s", "B01", 1, "ann"), coding))
  expect breaks(rule, "di", state => state.codings.put(("s", "B01", 1, "di"), coding))
  expect breaks(rule, "di", state => state.codings.remove(("s", "B01", 1, "di")))
}

test "a panel only gains a newly finished coding of the whole trial" {
  rule = "only gains"
  expect is_allowed("ann", state => finish(edit state, "ann", ["di", "ann"]))
  expect breaks(rule, "ann", state => finish(edit state, "ann", ["ann"]))
  expect breaks(rule, "ann", state => finish(edit state, "ann", ["bo", "ann"]))
  expect breaks(rule, "lea", state => state.panels.remove(("s", "B01", 1)))
  expect breaks(rule, "ann", state => {
    finish(edit state, "ann", ["di", "ann"])
    state.codings.remove(("s", "B01", 1, "ann"))
  })

  expect breaks(rule, "ann", state => {
    finish(edit state, "ann", ["di"])
    var panel = state.panel_of(("s", "B01", 1))
    panel.add(Summary {
      observer: "ann",
      times: Timeline([], 9999, 0).times(),
      overlaps: [overlap(0)],
    })

    state.panels.put(("s", "B01", 1), panel)
  })
}

test "only a stale panel is worked out again, and it keeps its observers" {
  rule = "unless it's stale"
  key: TrialKey = ("s", "B01", 1)
  expect broken_rule("", state => state.rework_panel(key), is_stale: true) is none
  expect broken_rule("", state => state.panels.put(key, Panel()), is_stale: true) is some(broken)
    and broken.contains(rule)

  // A panel can't be made stale, as a way to change it.
  expect breaks(rule, "lea", state => mark_stale(edit state))
  expect breaks(rule, "lea", state => {
    mark_stale(edit state)
    state.rework_panel(key)
  })

  expect breaks(rule, "ann", state => {
    finish(edit state, "ann", ["di", "ann"])
    mark_stale(edit state)
  })
}

test "a finished coding is its observer's draft, and is next in its panel under their name" {
  rule = "its observer's draft"
  coding_key: CodingKey = ("s", "B01", 1, "ann")
  expect breaks(rule, "ann", state => finish(edit state, "ann", ["di", "bo"]))
  expect breaks(rule, "bo", state => finish(edit state, "bo", ["di", "bo"]))  // Bo has no draft.

  for coding in [Coding { turn: 1, events: [] }, Coding { turn: 0, events: draft.events }] {
    expect breaks(rule, "ann", state => {
      finish(edit state, "ann", ["di", "ann"])
      state.codings.put(coding_key, coding)
    })
  }

  expect breaks(rule, "ann", state => {
    finish(edit state, "ann", ["di", "ann"])
    state.drafts.put(coding_key, draft)
  })

  // This one leaves the panel as it was.
  expect breaks(rule, "ann", state => {
    state.codings.put(coding_key, Coding { turn: 1, events: draft.events })
    state.drafts.remove(coding_key)
  })
}

test "a trial's number is its position among its own infant's trials, whatever their slots" {
  var state = State {}
  keys: List<TrialKey> = [("s", "B1", 2), ("s", "B1", 9), ("s", "B1", 300)]
  neighbors: List<TrialKey> = [("r", "B1", 1), ("s", "B", 1), ("s", "B10", 1)]
  for key in keys + neighbors { state.trials.put(key, trial) }
  for at, key in keys {
    expect state.number_of(key) == at + 1
      and state.trial_at("s", "B1", at + 1) == some((key, trial))
  }

  for number in [0, 4, 9] { expect state.trial_at("s", "B1", number) is none }
}

test "any trial is found again by its number" (drawn: List<(Bool, Bool, Slot)>) {
  var state = State {}
  for (is_first_study, is_first_infant, slot) in drawn {
    key: TrialKey =
      (if is_first_study { "s" } else { "s1" }, if is_first_infant { "B1" } else { "B10" }, slot)
    state.trials.put(key, trial)
  }

  for key in state.trials.all().keys() {
    expect state.trial_at(key.0, key.1, state.number_of(key)) == some((key, trial))
  }
}
