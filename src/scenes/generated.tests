// Whole studies with generated protocols and key presses, compared with the slow model in
// model.tests.
import json
import server/scenarios { Reply, TestClient }
import ../main { with_server }
import ../model
import ../protocol {
  Criteria, HabituationRule, InfantCriteria, Percent, Protocol, Shows, SidePercent,
}
import ../samples { Press, events_within }
import ./lab { Lab, codings_of, discard, finish, infant_codes, new_lab, press, sign_up }

// ## Plans

// A generated study is tiny, so that limits are met exactly, and codings often tie or agree.
type Few = Int where 1 <= it <= 2
type Short = Int where 0 <= it <= 6
type Length = Int where 1 <= it <= 24
type Seat = Int where 0 <= it <= 3
type Tries = Int where 2 <= it <= 4
type TestCount = Int where 0 <= it <= 2

data Settings {
  max_glance_ms: Short,
  min_agreement_percent: Percent,
  min_look_agreement_percent: Percent?,  // Leaving it out keeps settled trials common.
  baseline_trials: Few,
  window_trials: Few,
  share_percent: Percent,
  max_uncodable_percent: Percent,
  min_test_looking_ms: Short,
  max_codings: Tries,
  must_habituate: Bool,
  min_test_trials: TestCount,
  max_side_percent: SidePercent?,
}

fn Settings.protocol(self) -> Protocol {
  Protocol {
    max_glance_ms: @max_glance_ms,
    min_agreement_percent: @min_agreement_percent,
    min_look_agreement_percent: @min_look_agreement_percent else 0,
    habituation: HabituationRule {
      baseline_trials: @baseline_trials,
      window_trials: @window_trials,
      share_percent: @share_percent,
    },
    exclusion: Criteria {
      max_uncodable_percent: @max_uncodable_percent,
      min_test_looking_ms: @min_test_looking_ms,
      max_codings: @max_codings,
    },
    infant_exclusion: InfantCriteria {
      must_habituate: @must_habituate,
      min_test_trials: @min_test_trials,
      max_side_percent: @max_side_percent else 100,
    },
  }
}

// Each observer presses what they all saw, and then one key of their own. Of those who don't
// finish, the first keeps a draft.
data TrialPlan {
  duration_ms: Length,
  seen: [Press; 5],
  own: [Press; 4],
  first: Seat,
  finishers: Finishers,
}

table Finishers | count: Int {
  two           | 2
  three         | 3
  four          | 4
  two_again     | 2
  one           | 1
  nobody        | 0
}

data InfantPlan { is_older: Bool, repeated: [TrialPlan; 4], tests: [(TrialPlan, Shows); 2] }
data StudyPlan { settings: Settings, infants: [InfantPlan; 3] }

const observer_names: List<Text> = ["lab-ann", "lab-bo", "lab-cy", "lab-di"]

fn InfantPlan.group(self) -> Text {
  if @is_older { "9 months" } else { "6 months" }
}

fn InfantPlan.trials(self) -> List<(TrialPlan, Shows)> {
  (@repeated.map(trial => (trial, Shows.repeated)) + @tests[..]).sorted_by(
    trial => trial.1 != :repeated
  )
}

// Most generated infants have a trial that needs coding, which leaves no preference to compare.
fn StudyPlan.fully_coded(take self) -> StudyPlan {
  for edit infant in @infants {
    for edit trial in infant.repeated { trial.finishers = :four }
    for edit (trial, _) in infant.tests { trial.finishers = :four }
  }

  self
}

// Whether a trial was entered twice, and if so when the lead tries to take back the first entry.
type Slip = no_slip | seen_at_once | seen_after_a_draft

// ## Carrying one out

// Runs a scene that's given a lab, and the accounts of `observer_names` in that order.
fn with_four_observers(scene: fn(Lab, [TestClient])) {
  with_server(() => {
    lab = new_lab()
    scene(lab, [lab.ann, lab.bo, sign_up("lab-cy"), sign_up("lab-di")])
  })
}

// Returns each infant's trials, as the model has them. `slips` has one for each of an infant's
// trials.
fn carry_out(
  lab: Lab,
  plan: StudyPlan,
  observers: [TestClient],
  slips: [Slip] = [],
) -> List<List<model.Trial>> {
  for name in observer_names { expect lab.add_observer(name).status() == 204 }

  var infants = List<List<model.Trial>>()
  for at, infant in infant_codes {
    _ = lab.add_infant(infant, plan.infants[at].group(), [])
    var trials = List<model.Trial>()
    for (trial, shows) in plan.infants[at].trials() {
      number = trials.size + 1
      slip = slips.get(trials.size) else Slip.no_slip
      enter_trial(lab, infant, number, shows, trial.duration_ms, slip)
      path = lab.trial_path(infant, number)
      codings = code_as_planned(path, trial, plan.settings.protocol(), observers)
      trials.push(model.Trial { infant, number, shows, codings })
    }

    infants.push(trials)
  }

  infants
}

// Whatever the slip, the trial ends up with this number.
fn enter_trial(lab: Lab, infant: Str, number: Int, shows: Shows, duration_ms: Int, slip: Slip) {
  if slip == :no_slip {
    expect lab.put_trial(infant, number, shows, duration_ms).status() == 204
    return
  }

  expect lab.put_trial(infant, number, shows).status() == 204
  expect lab.put_trial(infant, number + 1, shows, duration_ms).status() == 204
  if slip == :seen_after_a_draft {
    drafted = lab.trial_path(infant, number + 1)
    expect press(lab.ann, drafted, [(0, :left)]).status() == 204
    expect lab.take_back("{infant}/trials/{number}").status() == 409
    expect discard(lab.ann, drafted).status() == 204
  }

  expect lab.take_back("{infant}/trials/{number}").status() == 204
}

fn code_as_planned(
  path: Str,
  plan: TrialPlan,
  protocol: Protocol,
  observers: [TestClient],
) -> List<model.Coding> {
  var codings = List<model.Coding>()
  for turn, own in plan.own {
    seat = (plan.first + turn) % observers.size
    pressed = events_within(plan.seen[..] + [own], plan.duration_ms)
    expect press(observers[seat], path, pressed.map(event => (event.at_ms, event.gaze))).status()
      == 204
    if turn == plan.finishers.count { break }

    coding = model.coding(protocol, plan.duration_ms, observer_names[seat], pressed)
    expect_coding(finish(observers[seat], path), "", coding)
    codings.push(coding)
  }

  codings
}

fn expect_coding(reply: Reply, prefix: Str, coding: model.Coding) {
  expect reply.json_at("{prefix}events") == json.encode(coding.events)
  expect reply.json_at("{prefix}looks") == json.encode(coding.looks())
  expect reply.json_at("{prefix}times") == json.encode(coding.times())
}

fn expect_reports(lab: Lab, plan: StudyPlan, infants: [List<model.Trial>]) {
  (protocol, trials) = (plan.settings.protocol(), infants.flat_map(each => each))
  for trial in trials {
    reply = codings_of(lab.lead, lab.trial_path(trial.infant, trial.number))
    expect reply.int_at("codings.size") == trial.codings.size
    expect reply.json_at("agreement") == json.encode(trial.pairs())
    for turn, coding in trial.codings {
      expect reply.text_at("codings.{turn}.observer") == coding.observer
      expect_coding(reply, "codings.{turn}.", coding)
    }
  }

  results = trials.map(trial => trial.result(protocol))
  expect lab.results().json_at("items") == json.encode(results)
  expect lab.needs_coding().json_at("items")
    == json.encode(results.filter(each => each.needs_coding()))
  for status in ["too_few_codings", "disputed", "included", "excluded"] {
    expect lab.results_with(status).json_at("items")
      == json.encode(results.filter(each => each.status == status))
  }

  expect lab.agreement().body == json.encode(model.agreement_of(trials))

  by_infant = infant_codes.map(infant => results.filter(each => each.infant == infant))
  var groups = Map<Text, List<List<model.Result>>>(), export: Text = model.export_header
  for at, own in by_infant {
    reply = lab.infant(infant_codes[at])
    expect reply.json_at("trials") == json.encode(own)
    expect reply.json_at("habituation") == json.encode(model.habituation_of(protocol, own))
    expect reply.json_at("test_totals") == json.encode(model.totals_of(own))
    infant = model.infant_of(protocol, own)
    expect reply.text_at("status") == infant.status
    expect reply.json_at("reasons") == json.encode(infant.reasons)
    expect reply.json_at("novelty_percent") == json.encode(infant.novelty_percent())
    groups.get_or_insert(plan.infants[at].group(), []).push(own)
    export.add(model.export_row(protocol, infant_codes[at], plan.infants[at].group(), own))
  }

  expect lab.export().body == export

  totals = lab.totals()
  expect totals.json_at("overall") == json.encode(model.cohort_of(protocol, by_infant))
  expect totals.json_at("groups") == json.encode(
    Map.of_pairs(groups.map((group, own) => (group, model.cohort_of(protocol, own))))
  )
}

// ## Tests

test "two studies with the same people and any protocols report what the model does" (
  plans: [StudyPlan; 2],
) with scenarios {
  set_time_limit(5m)
  with_four_observers((first, observers) => {
    labs = plans.map(plan => first.with_new_study(plan.settings.protocol()))
    coded = List.filled_by(2, at => carry_out(labs[at], plans[at], observers))
    for at, lab in labs { expect_reports(lab, plans[at], coded[at]) }
  })
}

test "a study whose infants are all settled reports what the model does" (drawn: StudyPlan)
    with scenarios {
  set_time_limit(5m)
  with_four_observers((first, observers) => {
    plan = drawn.fully_coded()
    lab = first.with_new_study(plan.settings.protocol())
    expect_reports(lab, plan, carry_out(lab, plan, observers))
  })
}

// The model is told of no slip.
test "a study whose slips were taken back reports what it would without them" (
  plan: StudyPlan,
  slips: [Slip; 6],
) with scenarios {
  set_time_limit(5m)
  with_four_observers((first, observers) => {
    lab = first.with_new_study(plan.settings.protocol())
    _ = lab.add_infant("B1O", "older", Shows.all)
    infants = carry_out(lab, plan, observers, slips)
    expect lab.take_back("B1O").status() == 204

    expect_reports(lab, plan, infants)
    for at, infant in infant_codes {
      trials = plan.infants[at].trials().map(((trial, shows)) => (shows, Int(trial.duration_ms)))
      lab.expect_trials(infant, trials)
    }
  })
}

type Shift = Int where 1 <= it <= 3

test "a study's overall numbers are the same whatever its observers are called" (
  plan: StudyPlan,
  shift: Shift,
) with scenarios {
  set_time_limit(5m)
  with_four_observers((first, observers) => {
    labs = List.filled_by(2, _ => first.with_new_study(plan.settings.protocol()))
    _ = carry_out(labs[0], plan, observers)
    _ = carry_out(labs[1], plan, observers[shift..] + observers[..shift])
    for report in ["agreement", "totals"] {
      replies = labs.map(lab => lab.lead.get("{lab.path}/{report}"))
      expect replies[0].json_at("overall") == replies[1].json_at("overall")
    }
  })
}
