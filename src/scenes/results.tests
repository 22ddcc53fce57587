// The lead's view of each trial, and of an infant's habituation.
import server/scenarios { TestClient }
import ../main { with_server }
import ../protocol { Shows }
import ./lab { code, infant_codes, lab_with_trial, new_lab }

test "a disputed trial needs coding until a third observer settles it" with scenarios {
  with_server(() => {
    (lab, trial) = lab_with_trial()
    cy = lab.invite("cy")
    _ = code(lab.ann, trial, [(0, :left), (3000, :away)])
    expect lab.needs_coding().text_at("items.0.status") == "too_few_codings"

    _ = code(lab.bo, trial, [(0, :left), (6000, :away)])
    waiting = lab.needs_coding()
    expect waiting.text_at("items.0.status") == "disputed"
      and waiting.json_at("items.0.times") == "null"
    expect waiting.json_at("items.0.coded_by") == `["lab-ann","lab-bo"]`
    expect waiting.json_at("items.0.agreement.percent") == "70"

    _ = code(cy, trial, [(0, :left), (5800, :away)])
    expect lab.needs_coding().int_at("items.size") == 0
    settled = lab.results()
    expect settled.text_at("items.0.accepted_observer") == "lab-bo"
    expect settled.int_at("items.0.times.left_ms") == 6000
  })
}

test "the lead gets the reason for each exclusion" with scenarios {
  with_server(() => {
    lab = new_lab()
    trials = lab.add_infant("B01", "6 months", [:new_left, :new_left, :new_left, :new_left])
    lab.agree_on(trials[0], [(0, :left)])
    lab.agree_on(trials[1], [(3000, :left)])
    lab.agree_on(trials[2], [(0, :left), (400, :away)])
    _ = code(lab.ann, trials[3], [(0, :left)])
    _ = code(lab.bo, trials[3], [(0, :right)])
    _ = code(lab.invite("cy"), trials[3], [(0, :away)])

    excluded = lab.results_with("excluded")
    expect excluded.int_at("items.size") == 3
    expect excluded.json_at("items.0.reasons")
      == `[{"criterion":"max_uncodable_percent","uncodable_ms":3000,"duration_ms":10000,"limit":25}]`
    expect excluded.json_at("items.1.reasons")
      == `[{"criterion":"min_test_looking_ms","looking_ms":400,"limit":1000}]`
    expect excluded.json_at("items.2.reasons")
      == `[{"criterion":"max_codings","min_agreement_percent":90,"min_look_agreement_percent":0,"limit":3}]`
  })
}

test "an infant's habituation follows the order of the trials, and not of their coding"
    with scenarios {
  with_server(() => {
    lab = new_lab()
    trials = lab.add_infant("B01", "6 months", List.filled(11, Shows.repeated))
    for at in reverse 1..11 {
      lab.agree_on(trials[at], [(0, :left), (if at < 8 { 8000 } else { 3000 }, :away)])
    }

    expect lab.infant("B01").json_at("habituation") == `{"status":"waiting_for_coding","trial":1}`

    lab.agree_on(trials[0], [(0, :left), (5000, :right)])
    expect lab.infant("B01").json_at("habituation")
      == `{"status":"habituated","trial":10,"baseline_ms":18000,"window_ms":6000}`
  })
}

// Follows `next` to the list's end, two items at a time. `list` is a path and its query.
fn paged_items(reader: TestClient, list: Str) -> List<Text> {
  var items = List<Text>(), from = ""
  loop {
    page = reader.get("{list}&limit=2&from={from}")
    expect page.int_at("items.size") <= 2
    for at in 0..page.int_at("items.size") { items.push(page.json_at("items.{at}")) }
    if page.json_at("next") == "null" { return items }

    expect page.text_at("next") != from
    from = page.text_at("next")
  }
}

test "each list's pages add up to the whole of it" with scenarios {
  with_server(() => {
    lab = new_lab()
    for infant in infant_codes {
      trials = lab.add_infant(infant, "6 months", [:repeated, :new_left])
      lab.agree_on(trials[0], [(0, :left)])
    }

    for list in ["infants?", "trials?", "results?", "results?status=included", "needs-coding?"] {
      items = paged_items(lab.lead, "{lab.path}/{list}")
      expect items.size > 2
      expect "[{items.join(",")}]" == lab.lead.get("{lab.path}/{list}").json_at("items")
    }
  })
}
