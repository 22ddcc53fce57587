// These tests break each rule in `State.rules` on purpose. The routes never do, so nothing else
// would notice if a rule were weakened or removed.
import ./samples { usual }

const faces = Study { name: "Faces", lead_id: "lea", protocol: usual }

// Returns whether the rules let `user_id` make this edit to a State in which Lea leads study "s".
fn is_allowed(user_id: Str, make_edit: fn(edit State)) -> Bool {
  var before = State {}
  before.studies.put("s", faces)
  var after = copy before, tx = saved_state.fake_tx(user_id, Moment.epoch())
  make_edit(edit after)
  saved_state.run_rules(before, after, edit tx)
  tx.broken_rule is none
}

test "a study is made by its lead, and never changes" {
  expect is_allowed("lea", state => state.studies.put("t", faces))
  expect not is_allowed("ann", state => state.studies.put("t", faces))
  expect not is_allowed("lea", state => state.studies.remove("s"))

  laxer = Study { ..faces, protocol: Protocol { ..usual, min_agreement_percent: 10 } }
  expect not is_allowed("lea", state => state.studies.put("s", laxer))
}

test "only its lead chooses who's in a study" {
  expect is_allowed("lea", state => state.seats.put(("s", "cy"), Seat { name: "cy" }))
  expect not is_allowed("cy", state => state.seats.put(("s", "cy"), Seat { name: "cy" }))
}
