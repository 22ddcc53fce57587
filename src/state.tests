// These tests break each rule in `State.rules` on purpose. The routes never do, so nothing else
// would notice if a rule were weakened or removed.
import ./samples { events, usual }

const faces = Study { name: "Faces", lead_id: "lea", protocol: usual }
const infant = Infant { group: "6 months" }
const trial = Trial { duration_ms: 10_000, shows: :new_left }
const draft = Draft { events: events([(0, :left)]) }

// Returns whether the rules let `user_id` make this edit to a State in which Lea leads study "s",
// and Ann has begun to code infant B01's trial, but not B09's.
fn is_allowed(user_id: Str, make_edit: fn(edit State)) -> Bool {
  var before = State {}
  before.studies.put("s", faces)
  for code in ["B01", "B09"] {
    before.infants.put(("s", code), infant)
    before.trials.put(("s", code, 1), trial)
  }

  for name in ["lea", "ann", "bo"] { before.seats.put(("s", name), Seat { name }) }
  before.drafts.put(("s", "B01", 1, "ann"), draft)
  var after = copy before, tx = saved_state.fake_tx(user_id, Moment.epoch())
  make_edit(edit after)
  saved_state.run_rules(before, after, edit tx)
  tx.broken_rule is none
}

test "a study is made by its lead, and never changes" {
  expect is_allowed("lea", state => state.studies.put("t", faces))
  expect not is_allowed("ann", state => state.studies.put("t", faces))
  expect not is_allowed("lea", state => state.studies.remove("s"))

  laxer = Study { ..faces, protocol: Protocol { ..usual, min_agreement_percent: 10 } }
  expect not is_allowed("lea", state => state.studies.put("s", laxer))
}

test "only its lead chooses who's in a study" {
  expect is_allowed("lea", state => state.seats.put(("s", "cy"), Seat { name: "cy" }))
  expect not is_allowed("cy", state => state.seats.put(("s", "cy"), Seat { name: "cy" }))
}

test "only the lead enters infants and trials, and nobody removes one" {
  expect is_allowed("lea", state => state.infants.put(("s", "B02"), infant))
  expect is_allowed("lea", state => state.trials.put(("s", "B01", 2), trial))
  expect not is_allowed("ann", state => state.infants.put(("s", "B02"), infant))
  expect not is_allowed("ann", state => state.trials.put(("s", "B01", 2), trial))
  expect not is_allowed("lea", state => state.infants.remove(("s", "B09")))
  expect not is_allowed("lea", state => state.trials.remove(("s", "B09", 1)))
}

test "an infant or a trial doesn't change once its coding has begun" {
  expect not is_allowed("lea", state => state.infants.put(("s", "B01"), Infant { group: "other" }))
  expect not is_allowed("lea", state => state.trials.put(("s", "B01", 1), Trial {
    ..trial,
    shows: :new_right,
  }))
}

test "only an observer codes, and only as themselves" {
  expect is_allowed("bo", state => state.drafts.put(("s", "B01", 1, "bo"), draft))
  expect not is_allowed("bo", state => state.drafts.remove(("s", "B01", 1, "ann")))
  expect not is_allowed("lea", state => state.drafts.put(("s", "B01", 1, "lea"), draft))
  expect not is_allowed("eve", state => state.drafts.put(("s", "B01", 1, "eve"), draft))
}
