// A service that turns observers' key presses into infants' looking times.
//
// What must never happen, and what stops it:
// - An observer sees another's coding before finishing their own. The tables are private, and
//   access.stet gives codings out only through `finished_codings`, or to a `Lead`. blindness.stet
//   proves that the coding routes' replies don't depend on one.
// - A protocol or a finished coding changes, or an infant or a trial is removed once its coding has
//   begun. `State.rules` refuses that.
// - Taking back an entry removes more than it names. See the claims on `take_back_trial` and
//   `take_back_infant`.
// - Trial numbers have a gap. A number is a position (numbering.stet).
// - A trial is listed under a number that reaches another. See the claims on `list_trials`, and on
//   `page_of` and `infant_reply` in results.stet.
// - A trial's number changes while it has a draft or a finished coding. `State.rules` refuses that.
// - A write succeeds, and ignores key presses that it was sent. Each takes a record, which refuses
//   unknown fields, or else a `NoBody`. main.tests sends a key press to every write.
// - A test trial comes before a habituation trial. `State.rules` refuses that.
// - A coding's times don't add up to its trial. `looks.Times` claims that they do.
// - A time or an agreement isn't what the key presses give. See the claims on `Timeline.new`, and
//   `has_true_panels` in valid.stet. upgrade.stet works out again what an earlier build saved.
// - A trial is excluded by hand, or with no reason. Only `verdicts.judge` excludes one.
// - A trial is included on a coding that no other meets both minimums with. See the claims on
//   `judge`.
// - Removing an observer loses a finished coding or another's draft. `State.rules` refuses that.
// - Habituation or a total rests on the wrong trials. See the claims on `habituation.find` and
//   `Totals.add`, and on `results_of`.
// - An infant is excluded by hand, while unsettled, or with a false reason. Only `outcomes.assess`
//   excludes one. See its claims.
// - A group's preference counts the wrong infants. See the claims in preference.stet.
// - The export, an infant's report and the totals disagree. Each takes an infant's figures from
//   `outcomes.assess`, and main.tests compares all three with one model.
// - An outsider sees or changes a study. Every read and change of one begins with a `Viewer`.
// - A stranger signs up without the join code. See the claim on `accounts.join`.

import cores
import settings
import system
import server/auth
import server/config
import server/http
import server/members
import server/saved_state
import ./accounts
import ./blindness
import ./codings
import ./export
import ./results
import ./state { database }
import ./studies
import ./summaries
import ./trials

fn add_routes(edit router: http.Router<Text>) {
  accounts.add_routes(edit router)
  studies.add_routes(edit router)
  trials.add_routes(edit router)
  codings.add_routes(edit router)
  results.add_routes(edit router)
  summaries.add_routes(edit router)
  export.add_routes(edit router)
  router.health("/healthz", () => true)
}

fn sign_in(request: http.SignInRequest) -> auth.SignIn<Text> {
  members.identify_caller(request, database.members())
}

// HOSTS lists the names that the server answers to, DATA is the folder for its data, and JOIN_CODE
// is what signing up needs.
fn main() {
  system.private_file_modes()  // so that this machine's other users can't read what it saves
  host = settings.host("HOST") else "127.0.0.1"
  port = settings.port("PORT") else 8080
  join_code = accounts.JoinCode.from_env()
  http_config = http.Config { max_body: 65_536 }

  // Check the settings first, since opening the data may upgrade it, and that can't be undone.
  http_config.validate(host)
  with settings.Given = settings.give(join_code), saved_state.Store = database.open() {
    state.rework_stale_panels()
    cores.each(config.core_count(port), _ => {
      http.serve(
        host,
        port,
        http_config,
        sign_in,
        http.coded_errors,
        add_routes,
        store: database.upkeep(),
      )
    })
  }
}
