// A service that turns observers' key presses into infants' looking times.
//
// What keeps each of the rules in NOTES.md, under its number there:
// 1. Outsiders. Every read and change of a study begins with a `Viewer`.
// 2. Blindness. The tables are private, and codings are given out only through `finished_codings`,
//    or to a `Lead`. blindness.stet proves that the coding routes' replies don't depend on one.
// 3. Finished codings. `State.rules` refuses a change to one, or to its trial.
// 4. Times that add up. `looks.Times` claims that they do. The claims on `Timeline.new`, and
//    `has_true_panels`, say that they're the times that the key presses give.
// 5. Including a trial. See the claims on `verdicts.judge`.
// 6. Exclusions. Only `verdicts.judge` excludes a trial, and only `outcomes.assess` an infant. See
//    their claims. `State.rules` refuses a change to a protocol.
// 7. Habituation. See the claims on `habituation.find` and `results_of`.
// 8. Group totals. See the claims in totals.stet, and on `outcomes.assess`.
// 9. A group's preference. See the claims in preference.stet.
// 10. Reports that agree. Each takes an infant's figures from `assessment_of`, and
//     scenes/generated.tests compares all three with one model.
// 11. Trials in order. A number is a position (numbering.stet), and `State.rules` refuses a test
//     trial before a habituation trial.
// 12. Codings that stay with their trials. `State.rules` refuses to renumber a trial that has one.
//     The claims on `list_trials`, `page_of` and `infant_reply` say that each trial is listed under
//     the number that reaches it.
// 13. Taking back. See the claims on `take_back_trial` and `take_back_infant`. `State.rules`
//     refuses to remove an entry whose coding has begun.
// 14. Removing an observer. See the claims on `remove_observer`, which `State.rules` backs up.
// 15. Writes. Each takes a record, which refuses unknown fields, or else a `NoBody`, and
//     scenes/bodies.tests sends a key press to every one. The store saves none of a refused change.
// 16. Upgrades. upgrade.stet works out again what an earlier build saved, and scenes/saved.tests
//     opens the data of four such builds.

import cores
import settings
import system
import server/auth
import server/config
import server/http
import server/members
import server/saved_state
import ./accounts
import ./blindness
import ./codings
import ./export
import ./results
import ./state { database }
import ./studies
import ./study_reports
import ./trials

fn add_routes(edit router: http.Router<Text>) {
  accounts.add_routes(edit router)
  studies.add_routes(edit router)
  trials.add_routes(edit router)
  codings.add_routes(edit router)
  results.add_routes(edit router)
  study_reports.add_routes(edit router)
  export.add_routes(edit router)
  router.health("/healthz", () => true)
}

fn sign_in(request: http.SignInRequest) -> auth.SignIn<Text> {
  members.identify_caller(request, database.members())
}

// HOSTS lists the names that the server answers to, DATA is the folder for its data, and JOIN_CODE
// is what signing up needs.
fn main() {
  system.private_file_modes()  // so that this machine's other users can't read what it saves
  host = settings.host("HOST") else "127.0.0.1"
  port = settings.port("PORT") else 8080
  join_code = accounts.JoinCode.from_env()
  http_config = http.Config { max_body: 65_536 }

  // Check the settings first, since opening the data may upgrade it, and that can't be undone.
  http_config.validate(host)
  with settings.Given = settings.give(join_code), saved_state.Store = database.open() {
    state.rework_stale_panels()
    cores.each(config.core_count(port), _ => {
      http.serve(
        host,
        port,
        http_config,
        sign_in,
        http.coded_errors,
        add_routes,
        store: database.upkeep(),
      )
    })
  }
}
