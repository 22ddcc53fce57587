// Fills a study with the most infants and trials, has two observers code them all, and times each
// report. A third has a draft of every trial, and is removed. It's over a million writes, so it
// takes minutes. Run it in an empty folder.
import csv
import exec
import json
import tasks
import web
import /test/support/lab { check, write }

const infants = 2000
const trials = 100

fn main() {
  server = lab.start()
  lead = lab.sign_up("lea")
  study = lab.add_study(lead)
  observers = [lab.sign_up("ann"), lab.sign_up("bo")]
  leaver = lab.sign_up("cy")
  for name in ["ann", "bo", "cy"] { _ = write(lead, "PUT", "/studies/{study}/observers/{name}") }

  events = lab.events_body(20, 500)
  _ = tasks.map_index(infants, 64, number => {
    infant: Url = "/studies/{study}/infants/B{number}"
    _ = write(lead, "PUT", infant, json.object().put("group", "group {number}").finish())
    for trial in 1..=trials {
      shows = if trial < trials { "repeated" } else { "new_left" }
      body = json.object().put("duration_ms", 10_000).put("shows", shows).finish()
      _ = write(lead, "PUT", "{infant}/trials/{trial}", body)
      _ = write(leaver, "POST", "{infant}/trials/{trial}/coding/events", events)
      for observer in observers {
        _ = write(observer, "POST", "{infant}/trials/{trial}/coding/events", events)
        _ = write(observer, "POST", "{infant}/trials/{trial}/coding/finish")
      }
    }
  })

  totals = json.parse(timed(lead, "/studies/{study}/totals"))
  check(
    totals.at("overall").at("test_totals").at("new_ms").int() == infants * 5000,
    "the totals add up",
  )
  check(totals.at("overall").at("preference").at("n").int() == infants, "every infant is counted")
  rows = csv.rows(timed(lead, "/studies/{study}/export").utf8_lossy(), ',')
  check(rows.count(row => row.last() == "100.00") == infants, "every infant is exported")
  agreement = json.parse(timed(lead, "/studies/{study}/agreement"))
  check(
    agreement.at("overall").at("agreed_ms").int() == infants * trials * 10_000,
    "every trial is compared",
  )
  check(
    json.parse(timed(lead, "/studies/{study}/needs-coding")).at("items").items().count() == 0,
    "every trial is settled",
  )
  _ = timed(lead, "/studies/{study}/results?status=excluded")
  _ = timed(lead, "/studies/{study}/results?limit=1000")
  _ = timed(lead, "/studies/{study}/infants?limit=1000")
  _ = timed(lead, "/studies/{study}/infants/B0")
  _ = timed(observers[0], "/studies/{study}/trials?limit=1000")

  began = Clock.monotonic()
  _ = write(lead, "DELETE", "/studies/{study}/observers/cy")
  Console.print("{Clock.monotonic() - began} removing an observer")
  _ = write(lead, "PUT", "/studies/{study}/observers/cy")
  listed = leaver.get("/studies/{study}/trials?limit=1000")
  check(not listed.body.contains(`"draft"`), "their drafts are gone")
  check(exec.stop(server, :term, 60s) is :exited(0), "the server stops cleanly")
}

fn timed(client: web.Client, path: Url) -> List<u8> {
  began = Clock.monotonic()
  response = client.get(path)
  took = Clock.monotonic() - began
  Console.print("{took} {Str(path)}")
  check(took < 1s, "a page or a report takes under a second")
  response.body
}
