// Fills the built server to each quota, and codes the longest trial with the most events and
// observers. slow/full_study.stet does the same for the number of trials.
import csv
import exec
import json
import tasks
import ./support/lab { check, check_over_quota, check_refused, write }

fn main() {
  var server = lab.start()
  lead = lab.sign_up("lea")
  study = lab.add_study(lead)
  _ = tasks.map_index(999, 16, _ => lab.add_study(lead))
  check_over_quota(lead, "POST", "/studies", lab.study_body)

  observers = List.filled_by(101, number => lab.sign_up("observer{number}"))
  for number in 0..100 {
    _ = write(lead, "PUT", "/studies/{study}/observers/observer{number}")
  }

  check_over_quota(lead, "PUT", "/studies/{study}/observers/observer100")

  // This is the longest group, and doubles in the export.
  quotes = `"`.repeat(200)
  group = json.object().put("group", quotes).finish()
  _ = tasks.map_index(
    2000,
    16,
    number => write(lead, "PUT", "/studies/{study}/infants/B{number}", group).status,
  )
  check_over_quota(lead, "PUT", "/studies/{study}/infants/B2000", group)

  // Taking back a trial, or an infant with the most trials, makes room for another.
  slip: Url = "/studies/{study}/infants/B1"
  repeated = `{"duration_ms": 3600000, "shows": "repeated"}`
  for number in 1..=100 { _ = write(lead, "PUT", "{slip}/trials/{number}", repeated) }
  _ = write(lead, "DELETE", "{slip}/trials/1")
  _ = write(lead, "PUT", "{slip}/trials/100", repeated)
  _ = write(lead, "DELETE", slip)
  _ = write(lead, "PUT", "/studies/{study}/infants/B2000", group)
  check_over_quota(lead, "PUT", slip, group)

  // Each observer presses at their own pace, so no two agree.
  trial: Url = "/studies/{study}/infants/B0/trials/2"
  _ = write(lead, "PUT", "/studies/{study}/infants/B0/trials/1", repeated)
  _ = write(lead, "PUT", trial, `{"duration_ms": 3600000, "shows": "new_left"}`)
  for number, observer in observers[..11] {
    _ = write(observer, "POST", "{trial}/coding/events", lab.events_body(5000, 720 - 31 * number))
    check_over_quota(observer, "POST", "{trial}/coding/events", lab.events_body(1, 0))
  }

  longest = lab.events_body(5000, 720)
  check_refused(observers[0], "POST", "{trial}/coding/finish", longest, "bad_request")
  check_refused(observers[0], "DELETE", "{trial}/coding", longest, "bad_request")
  for observer in observers[..10] { _ = write(observer, "POST", "{trial}/coding/finish") }
  check_over_quota(observers[10], "POST", "{trial}/coding/finish")

  check_refused(lead, "DELETE", "/studies/{study}/infants/B0/trials/1", "", "coding_begun")

  // It's all really on the disk.
  _ = exec.stop(server, :kill, 0s)
  server = lab.start()
  compared = json.parse(lead.get("{trial}/codings").body)
  check(compared.at("agreement").items().count() == 45, "every pair is compared")
  check(compared.at("codings").item(0).at("times").at("left_ms").int() == 1_800_000, "half is left")

  reason = json.parse(lead.get("/studies/{study}/results").body)
    .at("items")
    .item(1)
    .at("reasons")
    .item(0)
    .at("criterion")
    .text()
  check(reason == "max_codings", "the trial is excluded for disagreement")
  rows = csv.rows(lead.get("/studies/{study}/export").body.utf8_lossy(), ',')
  check(rows[1..].count(row => row[1] == quotes) == 2000, "the export has every infant's group")
  check(
    json.parse(lead.get("/studies?limit=1000").body).at("items").items().count() == 1000,
    "every study is kept",
  )
  check(exec.stop(server, :term, 10s) is :exited(0), "the server stops cleanly")
}
