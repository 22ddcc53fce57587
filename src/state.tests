// These tests break each rule in `State.rules` on purpose. The routes never do, so nothing else
// would notice if a rule were weakened or removed.
import ./samples { usual }

const faces = Study { name: "Faces", lead_id: "lea", protocol: usual }
const infant = Infant { group: "6 months" }
const trial = Trial { duration_ms: 10_000, shows: :new_left }

// Returns whether the rules let `user_id` make this edit to a State in which Lea leads study "s".
fn is_allowed(user_id: Str, make_edit: fn(edit State)) -> Bool {
  var before = State {}
  before.studies.put("s", faces)
  before.infants.put(("s", "B01"), infant)
  before.trials.put(("s", "B01", 1), trial)
  var after = copy before, tx = saved_state.fake_tx(user_id, Moment.epoch())
  make_edit(edit after)
  saved_state.run_rules(before, after, edit tx)
  tx.broken_rule is none
}

test "a study is made by its lead, and never changes" {
  expect is_allowed("lea", state => state.studies.put("t", faces))
  expect not is_allowed("ann", state => state.studies.put("t", faces))
  expect not is_allowed("lea", state => state.studies.remove("s"))

  laxer = Study { ..faces, protocol: Protocol { ..usual, min_agreement_percent: 10 } }
  expect not is_allowed("lea", state => state.studies.put("s", laxer))
}

test "only its lead chooses who's in a study" {
  expect is_allowed("lea", state => state.seats.put(("s", "cy"), Seat { name: "cy" }))
  expect not is_allowed("cy", state => state.seats.put(("s", "cy"), Seat { name: "cy" }))
}

test "only the lead enters infants and trials, and nobody removes one" {
  expect is_allowed("lea", state => state.infants.put(("s", "B02"), infant))
  expect is_allowed("lea", state => state.trials.put(("s", "B01", 2), trial))
  expect not is_allowed("ann", state => state.infants.put(("s", "B02"), infant))
  expect not is_allowed("ann", state => state.trials.put(("s", "B01", 2), trial))
  expect not is_allowed("lea", state => state.infants.remove(("s", "B01")))
  expect not is_allowed("lea", state => state.trials.remove(("s", "B01", 1)))
}
