// Posting key presses, and finishing a coding.
import tasks
import server/scenarios { Reply, TestClient }
import ../looks { Gaze }
import ../main { with_server }
import ../protocol { Ms, Protocol }
import ../samples { usual }
import ./lab { code, codings_of, discard, finish, lab_with_trial, new_lab, own_coding, press }

// ## Drafts

test "events from several requests become looks and times" with scenarios {
  with_server(() => {
    (lab, trial) = lab_with_trial()
    expect press(lab.ann, trial, [(4150, :left), (6000, :away), (7000, :right)]).status() == 204
    expect press(lab.ann, trial, [(500, :left), (4000, :away)]).status() == 204

    coding = own_coding(lab.ann, trial)
    expect coding.json_at("looks")
      == `[{"side":"left","start_ms":500,"end_ms":6000},{"side":"right","start_ms":7000,"end_ms":10000}]`
    expect coding.json_at("times")
      == `{"duration_ms":10000,"left_ms":5500,"right_ms":3000,"away_ms":1000,"uncodable_ms":500}`
    expect own_coding(lab.bo, trial).status() == 404
  })
}

test "of two presses at one millisecond, the one in the later request wins" with scenarios {
  with_server(() => {
    (lab, trial) = lab_with_trial()
    _ = press(lab.ann, trial, [(0, :left)])
    expect code(lab.ann, trial, [(0, :right)]).int_at("times.right_ms") == 10_000
  })
}

test "an observer is told whether their own coding is begun or finished" with scenarios {
  with_server(() => {
    (lab, trial) = lab_with_trial()
    expect lab.trials(lab.ann).text_at("items.0.your_coding") == "not_begun"

    _ = press(lab.ann, trial, [(0, :left)])
    expect lab.trials(lab.ann).text_at("items.0.your_coding") == "draft"
    expect own_coding(lab.ann, trial).json_at("is_finished") == "false"

    _ = finish(lab.ann, trial)
    expect lab.trials(lab.ann).text_at("items.0.your_coding") == "finished"
    expect own_coding(lab.ann, trial).json_at("is_finished") == "true"
  })
}

test "a request with a bad event saves none of its events" with scenarios {
  with_server(() => {
    (lab, trial) = lab_with_trial()
    expect press(lab.ann, trial, [(0, :left), (10_001, :away)]).contains("after_end")
    expect press(lab.ann, trial, []).contains("no_events")
    expect lab.ann.post("{trial}/coding/events", `{"events":[{"at_ms":-1,"gaze":"left"}]}`).status()
      == 400
    expect press(lab.lead, trial, [(0, :left)]).status() == 403
    expect own_coding(lab.ann, trial).status() == 404
  })
}

test "every route bridges by its own study's limit" with scenarios {
  with_server(() => {
    // The glances away last 50, 300 and 1000 ms.
    presses: List<(Ms, Gaze)> = [
      (0, :left),
      (1000, :away),
      (1050, :left),
      (2000, :away),
      (2300, :left),
      (3000, :away),
      (4000, :left),
    ]

    // The limit, and the looks and the time away that it leaves.
    cases: List<(Ms, Int, Int)> = [(0, 4, 1350), (299, 3, 1300), (300, 2, 1000), (1000, 1, 0)]
    first = new_lab()
    labs = cases.map(case => first.with_new_study(Protocol { ..usual, max_glance_ms: case.0 }))
    for at, lab in labs {
      (_, looks, away_ms) = cases[at]
      trial = lab.add_infant("B01", "6 months", [:new_left])[0]
      expect press(lab.ann, trial, presses).status() == 204
      for own in [own_coding(lab.ann, trial), finish(lab.ann, trial)] {
        expect own.int_at("looks.size") == looks and own.int_at("times.away_ms") == away_ms
      }

      _ = code(lab.bo, trial, [(0, :left)])
      compared = codings_of(lab.bo, trial)
      expect compared.int_at("codings.0.looks.size") == looks
      expect compared.int_at("codings.0.times.away_ms") == away_ms
      expect compared.int_at("agreement.0.score.agreed_ms") == 10_000 - away_ms
    }
  })
}

fn press_once(observer: TestClient, trial: Str, at_ms: Ms) -> Reply {
  press(observer.with_header("idempotency-key", "key-{at_ms}"), trial, [(at_ms, :left)])
}

test "whatever fails, acknowledged events are kept and a retry doesn't add them twice"
    with scenarios {
  with_server(() => {
    (lab, trial) = lab_with_trial()
    replies = simulate(() => tasks.map_index(3, i => press_once(lab.ann, trial, i)))

    saved = own_coding(lab.ann, trial)
    for i, reply in replies {
      if reply.end is :status(204) { expect saved.contains("\"at_ms\":{i},") }
    }

    expect tasks
      .map_index(3, i => press_once(lab.ann, trial, i))
      .all(reply => reply.status() == 204)
    expect own_coding(lab.ann, trial).int_at("events.size") == 3
  })
}

// ## Finishing

test "a finished coding is final, even if its observer leaves and comes back" with scenarios {
  with_server(() => {
    (lab, trial) = lab_with_trial()
    expect finish(lab.ann, trial).contains("no_events")
    finished = code(lab.ann, trial, [(0, :left)])
    _ = lab.remove_observer("lab-ann")
    expect codings_of(lab.lead, trial).text_at("codings.0.observer") == "lab-ann"
    _ = lab.add_observer("lab-ann")

    expect press(lab.ann, trial, [(0, :right)]).status() == 409
    expect discard(lab.ann, trial).status() == 409
    expect finish(lab.ann, trial).status() == 409
    expect lab.put_trial("B01", 1, :new_right).status() == 409
    expect lab.put_infant("B01", "other").contains("coding_begun")
    expect own_coding(lab.ann, trial).body == finished.body
  })
}

test "observers who finish at the same time are each counted once, whatever fails" with scenarios {
  with_server(() => {
    (lab, trial) = lab_with_trial()
    observers = [lab.ann, lab.bo, lab.ann]
    _ = press(lab.ann, trial, [(0, :left)])
    _ = press(lab.bo, trial, [(0, :left), (7000, :away)])
    replies = simulate(() => tasks.map_index(3, i => finish(observers[i], trial)))

    for i, observer in observers {
      retry = finish(observer, trial)
      if replies[i].end is :status(200) { expect retry.status() == 409 }
    }

    compared = codings_of(lab.lead, trial)
    expect compared.int_at("codings.size") == 2
      and compared.int_at("agreement.0.score.agreed_ms") == 7000
  })
}
