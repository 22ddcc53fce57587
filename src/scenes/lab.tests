// The helpers that the scenes share, including every method of a Lab. One that serves a single
// topic is in that topic's file.
import json
import server/scenarios { Reply, TestClient, anonymous, as_user }
import ../looks { Gaze }
import ../protocol { HabituationRule, InfantCriteria, Ms, Protocol, Shows, TrialCount }
import ../samples { events, usual }
import ../state

// ## Protocols and infants that several files use

pub fn habituating_over(baseline_trials: TrialCount, window_trials: TrialCount) -> Protocol {
  Protocol {
    ..usual,
    habituation: HabituationRule { baseline_trials, window_trials, share_percent: 50 },
  }
}

pub const brief_protocol = Protocol {
  ..usual,
  habituation: HabituationRule { baseline_trials: 1, window_trials: 1, share_percent: 50 },
}

// It asks for no look agreement. The samples in test/saved_v1 have it, so it mustn't change.
pub const lax_protocol = Protocol {
  ..usual,
  habituation: HabituationRule { baseline_trials: 3, window_trials: 3, share_percent: 50 },
}

// One of these begins with another, so that their keys are as close as can be.
pub const infant_codes: List<Text> = ["B1", "B10", "B2"]

// What a trial shows, and how long the infant looks left and then right. The rest is away.
pub type Looked = (Shows, Ms, Ms)

pub const habituates: List<Looked> = [(:repeated, 4000, 4000), (:repeated, 1000, 1000)]

pub const side_biased: List<Looked> = [
  (:repeated, 5000, 0),
  (:repeated, 4000, 0),
  (:new_left, 4500, 500),
]

// ## Setting up

pub fn sign_up(name: Str) -> TestClient {
  as_user(name).with_login(anonymous().post("/join", "name={name}&password={name}+password", :form))
}

pub fn log_in(name: Str) -> TestClient {
  as_user(name)
    .with_login(anonymous().post("/login", "name={name}&password={name}+password", :form))
}

pub fn study_body(name: Str, protocol: Protocol = usual) -> Text {
  json.object().put("name", name).put("protocol", protocol).finish()
}

pub fn post_study(lead: TestClient, name: Str, protocol: Protocol = usual) -> Reply {
  lead.post("/studies", study_body(name, protocol))
}

// A study with its lead and two observers. `path` is the study's own.
pub data Lab { path: Text, lead: TestClient, ann: TestClient, bo: TestClient }

// The lead's account is called `name`, and the observers' are that with "-ann" and "-bo".
pub fn new_lab(name: Str = "lab") -> Lab {
  lead = sign_up(name)
  path = "/studies/{post_study(lead, "{name} faces").text_at("id")}"
  lab = Lab { path, lead, ann: sign_up("{name}-ann"), bo: sign_up("{name}-bo") }
  for observer in ["ann", "bo"] { expect lab.add_observer("{name}-{observer}").status() == 204 }
  lab
}

// A lab with one test trial, and that trial's path.
pub fn lab_with_trial() -> (Lab, Text) {
  lab = new_lab()
  trials = lab.add_infant("B01", "6 months", [:new_left])
  (lab, trials[0])
}

// Another study with the same people.
pub fn Lab.with_new_study(self, protocol: Protocol) -> Lab {
  lab = Lab { ..self, path: "/studies/{post_study(@lead, "Another", protocol).text_at("id")}" }
  for name in ["lab-ann", "lab-bo"] { expect lab.add_observer(name).status() == 204 }
  lab
}

pub fn Lab.with_criteria(self, infant_exclusion: InfantCriteria) -> Lab {
  @with_new_study(Protocol { ..brief_protocol, infant_exclusion })
}

pub fn Lab.id(self) -> Text { @path.trim_prefix("/studies/") }

// Every path of this lab that a route matches.
pub fn Lab.paths(self, name: Str, pattern: Str) -> List<Text> {
  var paths: List<Text> = [""]
  for segment in pattern[1..].split('/') {
    values: List<Text> = match segment {
      ":study" => [@id()]
      ":infant" => ["B1", "B10"]
      ":trial" => ["1", "2"]
      ":name" => ["{name}-bo", "{name}-di"]
      else => [segment]
    }

    expect not values[0].starts_with(":") and not values[0].has('*')  // A new input needs values.
    paths = paths.flat_map(path => values.map(value => "{path}/{value}"))
  }

  paths
}

// ## Observers

pub fn Lab.add_observer(self, name: Str) -> Reply {
  @lead.put("{@path}/observers/{name.percent_encode()}", "")
}

pub fn Lab.remove_observer(self, name: Str) -> Reply {
  @lead.delete("{@path}/observers/{name.percent_encode()}")
}

// Signs up a new observer, and adds them to the study.
pub fn Lab.invite(self, name: Str) -> TestClient {
  observer = sign_up(name)
  expect @add_observer(name).status() == 204
  observer
}

// ## Infants and trials

pub fn Lab.trial_path(self, infant: Str, number: Int) -> Text {
  "{@path}/infants/{infant}/trials/{number}"
}

pub fn Lab.put_infant(self, infant: Str, group: Str) -> Reply {
  @lead.put("{@path}/infants/{infant}", json.object().put("group", group).finish())
}

pub fn Lab.put_trial(
  self,
  infant: Str,
  number: Int,
  shows: Shows,
  duration_ms: Int = 10_000,
) -> Reply {
  body = json.object().put("duration_ms", duration_ms).put("shows", shows).finish()
  @lead.put(@trial_path(infant, number), body)
}

// Adds an infant whose trials last 10 seconds, and returns each trial's path.
pub fn Lab.add_infant(self, infant: Str, group: Str, trials: [Shows]) -> List<Text> {
  expect @put_infant(infant, group).status() == 204
  for at, shows in trials { expect @put_trial(infant, at + 1, shows).status() == 204 }
  List.filled_by(trials.size, at => @trial_path(infant, at + 1))
}

// `entry` is an infant, as in "B1", or a trial, as in "B1/trials/2".
pub fn Lab.take_back(self, entry: Str) -> Reply { @lead.delete("{@path}/infants/{entry}") }

pub fn Lab.take_back_once(self, entry: Str, key: Str) -> Reply {
  @lead.with_header("idempotency-key", key).delete("{@path}/infants/{entry}")
}

// ## Coding

pub fn press(observer: TestClient, trial: Str, presses: [(Ms, Gaze)]) -> Reply {
  observer.post("{trial}/coding/events", json.object().put("events", events(presses)).finish())
}

pub fn finish(observer: TestClient, trial: Str) -> Reply {
  observer.post("{trial}/coding/finish", "")
}

pub fn discard(observer: TestClient, trial: Str) -> Reply { observer.delete("{trial}/coding") }

pub fn own_coding(observer: TestClient, trial: Str) -> Reply { observer.get("{trial}/coding") }

pub fn codings_of(reader: TestClient, trial: Str) -> Reply { reader.get("{trial}/codings") }

// Posts a whole coding, and finishes it.
pub fn code(observer: TestClient, trial: Str, presses: [(Ms, Gaze)]) -> Reply {
  expect press(observer, trial, presses).status() == 204
  finished = finish(observer, trial)
  expect finished.status() == 200
  finished
}

// Ann and Bo both code the trial in this way.
pub fn Lab.agree_on(self, trial: Str, presses: [(Ms, Gaze)]) {
  for observer in [@ann, @bo] { _ = code(observer, trial, presses) }
}

pub fn Lab.add_coded_infant(self, infant: Str, group: Str, trials: [Looked]) {
  for at, path in @add_infant(infant, group, trials.map(trial => trial.0)) {
    (_, left_ms, right_ms) = trials[at]
    @agree_on(path, [(0, :left), (left_ms, :right), (left_ms + right_ms, :away)])
  }
}

// ## Lists and reports

pub fn Lab.infants(self) -> Reply { @lead.get("{@path}/infants") }

pub fn Lab.trials(self, reader: TestClient) -> Reply { reader.get("{@path}/trials") }

pub fn Lab.listed_trials(self, reader: TestClient, infant: Str) -> List<state.ListedTrial> {
  items = reader.get("{@path}/trials?limit=1000").json_at("items")
  json.decode<List<state.ListedTrial>>(items).filter(listed => listed.infant == infant)
}

pub fn Lab.results(self) -> Reply { @lead.get("{@path}/results") }

pub fn Lab.results_with(self, status: Str) -> Reply { @lead.get("{@path}/results?status={status}") }

pub fn Lab.needs_coding(self) -> Reply { @lead.get("{@path}/needs-coding") }

pub fn Lab.agreement(self) -> Reply { @lead.get("{@path}/agreement") }

pub fn Lab.infant(self, infant: Str) -> Reply { @lead.get("{@path}/infants/{infant}") }

pub fn Lab.totals(self) -> Reply { @lead.get("{@path}/totals") }

pub fn Lab.export(self) -> Reply { @lead.get("{@path}/export") }

// ## Expectations

pub fn expect_refusal(reply: Reply, status: Int, error: Str) {
  expect reply.status() == status and reply.text_at("error") == error
}

// The lead and an observer are both told that the infant has just these trials, numbered from 1.
// Each is what it shows, and its duration.
pub fn Lab.expect_trials(self, infant: Str, trials: [(Shows, Int)]) {
  (for_lead, for_ann) = (@listed_trials(@lead, infant), @listed_trials(@ann, infant))
  expect for_lead.size == trials.size and for_ann.size == trials.size
  for at, (shows, duration_ms) in trials {
    expect for_lead[at].shows == shows
    for listed in [for_lead[at], for_ann[at]] {
      expect listed.trial == at + 1 and listed.duration_ms == duration_ms
    }
  }
}

pub fn Lab.expect_outcome(self, infant: Str, status: Str, novelty_percent: Str) {
  report = @infant(infant)
  expect report.text_at("status") == status and report.json_at("novelty_percent") == novelty_percent
  expect (report.int_at("reasons.size") > 0) == (status == "excluded")
}

// `spread` is the mean and the sd, to four places.
pub fn Lab.expect_preference(self, cohort: Str, n: Int, spread: Str) {
  totals = @totals()
  expect totals.int_at("{cohort}.preference.n") == n
  figures = ["mean", "sd"].map(name => totals.json_at("{cohort}.preference.{name}"))
  expect figures.map(shown => shown.to_float().map(x => x.to_fixed(4)) else shown).join(" ")
    == spread
}

pub fn expect_same(first: [Text], second: [Text]) {
  expect first.size == second.size
  for at, line in first { expect line == second[at] }
}
