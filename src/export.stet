// The route by which the lead gets a row for each infant, as CSV for a statistics package.
import server/http { Request, Response, SignedIn }
import server/verbs { Verbs }
import ./outcomes { Outcome, Reason }
import ./state { database, Lead, State }

pub fn add_routes(edit router: http.Router<Text>) {
  router.read("GET /studies/:study/export", show_export)
}

fn show_export(caller: SignedIn<Text>, request: Request, study: Str) -> Response {
  database.read(request, state => {
    text = export_of(state, state.viewer_for(caller, study).as_lead())
    http.bytes(200, "text/csv; charset=utf-8", text.into_bytes())
  })
}

const header: List<Text> = [
  "infant",
  "group",
  "status",
  "reasons",
  "habituation_trial",
  "new_ms",
  "new_trials",
  "familiar_ms",
  "familiar_trials",
  "novelty_percent",
]

fn export_of(state: State, lead: Lead) -> Text {
  var text = line(header)
  for row in state.infants_of(lead) {
    infant = row.key().1
    outcome = state.assessment_of(lead, infant).outcome
    text.add(line(fields_of(infant, row.value().group, outcome)))
  }

  text
}

fn fields_of(infant: Str, group: Str, outcome: Outcome) -> List<Text> {
  [
    infant,
    group,
    outcome.status.name,
    outcome.reasons.map(reason => criterion(reason)).join(";"),
    if outcome.habituation is :habituated(drop) { "{drop.trial}" } else { "" },
    "{outcome.test_totals.new_ms}",
    "{outcome.new_trials}",
    "{outcome.test_totals.familiar_ms}",
    "{outcome.familiar_trials}",
    if outcome.novelty is some(percent) { percent.text() } else { "" },
  ]
}

table criterion(reason: Reason) -> Str {
  :must_habituate      => "must_habituate"
  :min_test_trials(_)  => "min_test_trials"
  :max_side_percent(_) => "max_side_percent"
}

fn line(fields: [Text]) -> Text { "{fields.map(field => escaped(field)).join(",")}\r\n" }

const needs_quotes = ascii_set(",\"\r\n")

// The csv library would also quote a group that begins with a byte-order mark, which the export's
// format doesn't allow.
fn escaped(field: Str) -> Text {
  if field.find_in(needs_quotes) is none { return field }
  "\"{field.replace(`"`, `""`)}\""
}
